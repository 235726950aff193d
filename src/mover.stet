// Carries out a plan's steps on the real disks.
part mover/old_copies, mover/recovery

import error
import io
import ./catalog { Tile, work_folder }
import ./failures { Failures }
import ./gauges { Gauge, is_known_to_hold }
import ./identity { Trail }
import ./journal { Intent, Move, Pending, Record }
import ./plan { Step }
import ./stock
import ./store { Location, Store }
import ./tile_paths { Twins }
import ./transfer { Choice, Spare }

pub type Mover {
  pub readonly survey: Store,
  limits: List<Int>,
  linger: Duration,
  gauges: List<Gauge>,
  pub readonly got_copy: List<Bool>,  // by disk
  record: Record,
  pub readonly lingering: Deque<Spare>,  // the old copies that have yet to go, oldest first
  leaving: List<Int>,                    // their bytes, by disk
}
  claim @limits.size == @survey.disks.size and @gauges.size == @limits.size
  claim @got_copy.size == @limits.size and @leaving.size == @limits.size
  claim every method {
    identical(@survey, old @survey) and @limits == old @limits and @linger == old @linger
  }
  claim every method {
    every disk, had_copy in old @got_copy {
      if had_copy { @got_copy[disk] }
    }
  }

// Whether `got_copy` is true of each disk that a tile has been moved to.
pub spec fn tracks_targets(got_copy: [Bool]) -> Bool {
  every Mover.move_tile(_, _, _, _, to) returned _ { got_copy.get(to) == true }
}

pub fn Mover.new(take survey: Store, take limits: List<Int>, linger: Duration) -> Mover {
  require limits.size == survey.disks.size
  claim if succeeds {
    result.limits == old limits and result.gauges.all(gauge => gauge.used() is none)
  }

  for disk in survey.disks {
    if not disk.is_enrolled() {
      fail error.other("is {disk.root} mounted? If it's a new disk, run the link command first")
    }
  }

  survey.links.folder.make_folders(work_folder)
  gauges = List.filled(limits.size, Gauge())
  got_copy = List.filled(limits.size, false)
  leaving = List.filled(limits.size, 0)
  Mover { survey, limits, linger, gauges, got_copy, record: Record(), lingering: Deque(), leaving }
}

// `sizes` are those that the plan was made for. The step's old copies are left to linger.
pub fn Mover.carry_out(edit self, step: Step, tiles: [Tile], sizes: [Size]) {
  // Nothing moves until both tiles are confirmed, and the step is on record.
  claim before Record.begin(_, _, intent) {
    intent.tile == tiles[step.tile].name
      and intent.from == (old @survey).disks[step.from].root
      and intent.to == (old @survey).disks[step.to].root
      and Mover.confirm(_, intent.tile, sizes[step.tile], step.from, step.to, 0) returned _
      and if step.partner is some(partner) {
        intent.partner == tiles[partner].name
          and any Mover.confirm(mover, name, size, from, to, freed) returned _ {
            name == tiles[partner].name
              and size == sizes[partner]
              and from == step.to
              and to == step.from
              and freed == sizes[step.tile] + mover.leaving[step.from]
          }
      } else {
        intent.partner is none
      }
  }

  // The moves are the step's, in its order.
  claim before Mover.move_tile(_, name, size, from, to) {
    Record.begin returned _ and Mover.move_tile never failed and match Mover.move_tile.calls.size {
      0 => name == tiles[step.tile].name
        and size == sizes[step.tile]
        and from == step.from
        and to == step.to
      1 => step.partner is some(partner)
        and name == tiles[partner].name
        and size == sizes[partner]
        and from == step.to
        and to == step.from
      else => false
    }
  }

  claim if succeeds {
    Mover.move_tile never failed
      and Mover.move_tile.calls.size == 1 + Int(step.partner is not none)
      and tracks_targets(@got_copy)
  }

  claim if succeeds {
    forgets_none(old @lingering, @lingering) and tracks_switches(@lingering)
  }

  name = tiles[step.tile].name
  @close_due_moves()
  @wait_for_room(step.to, sizes[step.tile])

  // Try to refuse a swap before its first half, rather than between the two.
  @confirm(name, sizes[step.tile], step.from, step.to, freed: 0)
  if step.partner is some(partner) {
    freed = sizes[step.tile] + @leaving[step.from]
    @confirm(tiles[partner].name, sizes[partner], step.to, step.from, freed)
  }

  @record.begin(@survey.links, Intent {
    tile: name,
    from: @survey.disks[step.from].root,
    to: @survey.disks[step.to].root,
    partner: step.partner.map(partner => tiles[partner].name),
    notes_copies: true,
  })

  @move_tile(name, sizes[step.tile], step.from, step.to)
  if step.partner is some(partner) {
    @wait_for_room(step.from, sizes[partner])
    @move_tile(tiles[partner].name, sizes[partner], step.to, step.from)
  }
}

// Fails if something has changed, so that this move is no longer the one that was planned.
fn Mover.confirm(edit self, name: Str, size: Size, from: Size, to: Size, freed: Int) {
  claim if succeeds {
    any Store.locate(_, located) returned location {
      located == name and location == Location { disk: from, size }
    }
      and io.Folder.exists(@survey.disks[to].folder, name) returned false
      and transfer.refuse_if_mismatched(name, @survey.disks[from], @survey.disks[to]) returned _
      and Mover.has_room(_, to, size - freed) returned true
  }

  transfer.refuse_if_replaced(@survey.links, @survey.disks[from], @survey.disks[to])
  if @locate(name) != Location { disk: from, size } or @survey.disks[to].folder.exists(name) {
    fail has_changed(name)
  }

  transfer.refuse_if_being_written(name, @survey.disks[from])
  transfer.refuse_if_mismatched(name, @survey.disks[from], @survey.disks[to])
  if not @has_room(to, size - freed) { fail @no_room(name, to) }
}

fn Mover.move_tile(edit self, name: Str, size: Size, from: Size, to: Size) {
  require from != to

  // The copy goes to the disk that had room for it.
  claim before transfer.copy_tile(tile, bytes, source, target, _, _) {
    tile == name
      and bytes == size
      and identical(source, (old @survey).disks[from])
      and identical(target, (old @survey).disks[to])
      and last Mover.has_room(_, to, size) returned true
  }

  claim transfer.copy_tile.calls.size <= 1

  // The link goes to the disk that got the copy, and the spare is the one that it was made from.
  claim before transfer.switch_link(survey, purpose, choice, linger) {
    any transfer.copy_tile(tile, bytes, source, target, _, _) returned original {
      tile == choice.name
        and bytes == size
        and identical(source, survey.disks[choice.spare])
        and identical(target, survey.disks[choice.kept])
        and purpose == :move(original)
    }
      and choice.kept == to
      and choice.spare == from
      and identical(survey, old @survey)
      and linger == old @linger
  }

  claim if succeeds {
    @got_copy[to]
      and any transfer.switch_link(_, _, _, _) returned spare { @lingering.last() == spare }
  }

  claim every earlier in old @lingering { @lingering.has(earlier) }
  claim if succeeds { tracks_switches(@lingering) }

  // The gauge follows the copy, so a later test for room is right without a new measurement.
  claim if succeeds {
    @gauges[to].used() is some(used)
      and is_known_to_hold(@survey.disks[to], old @gauges[to], used - size)
      and used <= @limits[to]
  }

  claim every other in 0..@gauges.size { other == to or @gauges[other] == old @gauges[other] }

  if not @has_room(to, size) { fail @no_room(name, to) }

  original = transfer.copy_tile(
    name,
    size,
    @survey.disks[from],
    @survey.disks[to],
    @survey.links,
    edit @record,
  )
  @got_copy[to] = true
  @gauges[to].count_copy(size)

  choice = Choice { name, kept: to, spare: from }
  @let_linger(transfer.switch_link(@survey, :move(original), choice, @linger))
}

fn Mover.has_room(edit self, disk: Size, bytes: Int) -> Bool {
  claim if succeeds {
    @gauges[disk].used() is some(used)
      and is_known_to_hold(@survey.disks[disk], old @gauges[disk], used)
      and result == (used + bytes <= @limits[disk])
  }

  claim every other in 0..@gauges.size { other == disk or @gauges[other] == old @gauges[other] }

  used = @gauges[disk].read(@survey.disks[disk])
  bytes <= @limits[disk] - used
}

// Returns the bytes that are now on each disk that got a copy, and none for the others. A gauge
// won't do, since it misses what other programs have added.
pub fn Mover.measure_targets(self) -> List<Int?> {
  claim if succeeds {
    result.size == @got_copy.size and every disk, bytes in result {
      if bytes is some(used) {
        stock.bytes_on(@survey.disks[disk]) returned used
      } else {
        not @got_copy[disk]
      }
    }
  }

  var measured = List<Int?>()
  for number, disk in @survey.disks {
    measured.push(if @got_copy[number] { stock.bytes_on(disk) } else { none })
  }

  measured
}

fn Mover.locate(self, name: Str) -> Location {
  @survey.locate(name) catch store.Fault(fault) {
    fail error.other("the tile {name} {fault.message}")
  }
}

fn has_changed(name: Str) -> error.Error {
  error.other("the tile {name} has changed since its move was planned")
}

fn Mover.no_room(self, name: Str, disk: Size) -> error.Error {
  error.other("the disk {@survey.disks[disk].root} no longer has room for {name}")
}
