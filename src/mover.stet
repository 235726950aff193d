// Carries out a plan's steps on the real disks.
import error
import ./catalog { Tile, work_folder }
import ./plan { Step }
import ./stock
import ./store { Store }
import ./transfer

// Other programs may add files during a long run, so a disk is measured again before a copy, as
// often as keeps that to this fraction of the time.
const measuring_share = 10

type Gauge { used: Int, trusted_until: MonotonicTime }

pub type Mover {
  pub readonly survey: Store,
  limits: List<Int>,
  linger: Duration,
  gauges: List<Gauge?>,
}

pub fn Mover.new(take survey: Store, take limits: List<Int>, linger: Duration) -> Mover {
  require limits.size == survey.disks.size

  for disk in survey.disks {
    if not disk.is_enrolled() {
      fail error.other("is {disk.root} mounted? If it's a new disk, run the link command first")
    }
  }

  survey.links.folder.make_folders(work_folder)
  for disk in survey.disks { transfer.remove_drafts(disk) }
  gauges = List<Gauge?>.filled(limits.size, none)
  Mover { survey, limits, linger, gauges }
}

// `sizes` are those that the plan was made for.
pub fn Mover.carry_out(edit self, step: Step, tiles: [Tile], sizes: [Size]) {
  name = tiles[step.tile].name

  // Try to refuse a swap before its first half, rather than between the two.
  @confirm(name, sizes[step.tile], step.from, step.to, freed: 0)
  if step.partner is some(partner) {
    @confirm(tiles[partner].name, sizes[partner], step.to, step.from, freed: sizes[step.tile])
  }

  @move_tile(name, sizes[step.tile], step.from, step.to)
  if step.partner is some(partner) {
    @move_tile(tiles[partner].name, sizes[partner], step.to, step.from)
  }
}

// Fails if something has changed, so that this move is no longer the one that was planned.
fn Mover.confirm(edit self, name: Str, size: Size, from: Size, to: Size, freed: Size) {
  location = @survey.locate(name) catch store.Fault(fault) {
    fail error.other("the tile {name} {fault.message}")
  }

  if location.disk != from or location.size != size or @survey.disks[to].folder.exists(name) {
    fail error.other("the tile {name} has changed since the plan was made")
  }

  if not @has_room(to, size - freed) { fail @no_room(name, to) }
}

fn Mover.no_room(self, name: Str, disk: Size) -> error.Error {
  error.other("the disk {@survey.disks[disk].root} no longer has room for {name}")
}

fn Mover.has_room(edit self, disk: Size, bytes: Int) -> Bool {
  began = Clock.monotonic()
  if @gauges[disk] is some(gauge) and began < gauge.trusted_until {
    return bytes <= @limits[disk] - gauge.used
  }

  used = stock.bytes_on(@survey.disks[disk])
  @gauges[disk] = Gauge {
    used,
    trusted_until: began + (Clock.monotonic() - began) * measuring_share,
  }

  bytes <= @limits[disk] - used
}

fn Mover.move_tile(edit self, name: Str, size: Size, from: Size, to: Size) {
  if not @has_room(to, size) { fail @no_room(name, to) }

  transfer.copy_tile(name, size, @survey.disks[from], @survey.disks[to])
  if edit @gauges[to] is some(gauge) { gauge.used += size }

  transfer.settle(name, @survey.links, @survey.disks[to], @survey.disks[from], @linger)
  if edit @gauges[from] is some(gauge) { gauge.used -= size }
}
