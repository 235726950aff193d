import clock { FakeClock }
import file_details
import io
import sim
import system { FakeDisk }
import tasks
import ./publish

with Fs, Disk, FileInfo, FileControl = FakeDisk.new(), Clock = FakeClock.new()

const names: List<Text> = ["r/t0", "r/t1", "t2", "t3"]
const sizes: List<Size> = [1, 2, 4, 8]
const disk_names: List<Text> = ["a", "b"]

fn tiles() -> List<Tile> { names.map(name => Tile { name, ra: 0.0, dec: 0.0 }) }

// The first two tiles are on disk a, and the others on disk b.
fn mover_with(limits: List<Int>) -> Mover {
  for tile, name in names {
    Fs.write_file("{disk_names[tile / 2]}/{name}", "x".repeat(sizes[tile]))
  }

  io.make_folders("sky")
  survey = store.open("sky", ["a", "b"], :change)
  survey.enroll_disks()
  expect publish.link_tiles(survey, tiles()).faults.is_empty()
  Mover(survey, limits, 0s)
}

// Returns the failure's message, if there is one.
fn Mover.refusal(edit self, step: Step) -> Text? {
  @carry_out(step, tiles(), sizes) catch e { return "{e}" }
  @close_all_moves() catch e { return "{e}" }
  none
}

fn Mover.homes(self) -> List<Size> { names.map(name => @locate(name).disk) }

// The simulated disks take no time to measure, so their gauges are otherwise never used.
fn Mover.measure_slowly(edit self, took: Duration) {
  Clock.step = took.ms()
  for disk in 0..2 { _ = @has_room(disk, 0) }
  Clock.step = 0
}

type TileNumber = Size where it < 4
type Limit = Int where 0 <= it <= 16
type Requests = List<(TileNumber, TileNumber)> where it.size <= 12

test "a step is made just if it fits, by a gauge or a new measurement" (
  limits: [Limit; 2],
  requests: Requests,
  uses_gauges: Bool,
) {
  var mover = mover_with([limits[0], limits[1]]), homes: List<Size> = [0, 0, 1, 1]
  if uses_gauges { mover.measure_slowly(1h) }

  for (tile, other) in requests {
    (from, to) = (homes[tile], 1 - homes[tile])
    var step = Step { tile, from, to }, after = copy homes
    after[tile] = to
    var fits = held(after, to) <= limits[to]
    if homes[other] == to {
      step.partner = other
      after[other] = from
      fits = fits and held(after, from) <= limits[from]
    }

    refusal = mover.refusal(step)
    expect if fits { refusal is none } else { refusal is some(why) and why.contains("has room") }
    if fits { homes = after }
    expect mover.homes() == homes
    for disk in 0..2 {
      expect stock.bytes_on(mover.survey.disks[disk]) == held(homes, disk)
    }
  }
}

fn held(homes: [Size], disk: Size) -> Int {
  var total = 0
  for tile, home in homes {
    if home == disk { total += sizes[tile] }
  }

  total
}

test "a gauge counts each copy that arrives, and each that leaves" {
  var mover = mover_with([3, 14])
  mover.measure_slowly(1h)
  expect mover.refusal(Step { tile: 1, from: 0, to: 1 }) is none
  expect mover.has_room(0, 2) and not mover.has_room(0, 3)
  expect mover.refusal(Step { tile: 0, from: 0, to: 1 })
    == "the disk /here/b no longer has room for r/t0"
}

test "a gauge counts an old copy until it goes, and doesn't drop twice if I remove it" {
  var mover = mover_with([3, 14])
  mover.measure_slowly(1h)
  mover.carry_out(Step { tile: 1, from: 0, to: 1 }, tiles(), sizes)
  expect not mover.has_room(0, 1)

  if each(false, true) { io.remove("a/r/t1") }
  if each(false, true) {
    _ = tasks.sleep(24h)
    mover.measure_slowly(1h)
  }

  mover.close_all_moves()
  expect mover.has_room(0, 2) and not mover.has_room(0, 3)
}

test "a gauge is trusted for ten times as long as its measurement took" {
  sim.set_max_delay(0ms)  // A delay would make the measurement longer.
  var mover = mover_with([3, 13])
  mover.measure_slowly(1s)
  Fs.write_file("b/new", "x")
  _ = tasks.sleep(8s)  // The measurement itself took the first of the ten.
  expect mover.has_room(1, 1)
  _ = tasks.sleep(1s)
  expect not mover.has_room(1, 1)
}

test "a disk that got a copy is measured again, even while its gauge is trusted" {
  var mover = mover_with([99, 99])
  mover.measure_slowly(1h)
  expect mover.measure_targets() == [none, none]
  expect mover.refusal(Step { tile: 1, from: 0, to: 1 }) is none
  Fs.write_file("b/new", "x")
  expect mover.measure_targets() == [none, 15]
}

const swap = Step { tile: 0, from: 0, to: 1, partner: 2 }

type Change = grown | removed | name_taken | relinked

test "a swap isn't begun if either tile has changed since it was planned" {
  var mover = mover_with([99, 99])
  (name, home, other) = each(("r/t0", 0, 1), ("t2", 1, 0))
  match each(Change.all) {
    :grown => Fs.write_file("{disk_names[home]}/{name}", "a longer tile")
    :removed => mover.survey.disks[home].folder.remove(name)
    :name_taken => Fs.write_file("{disk_names[other]}/{name}", "mine")
    :relinked => {
      mover.survey.links.folder.remove(name)
      mover.survey.links.make_link(name, "/elsewhere")
    }
  }

  changes = Fs.changes_tried
  expect mover.refusal(swap) is some(why) and why.starts_with("the tile {name} has ")
  expect Fs.changes_tried == changes
}

test "a swap isn't begun if its second half wouldn't fit" {
  var mover = mover_with([5, 99])
  changes = Fs.changes_tried
  expect mover.refusal(swap) == "the disk /here/a no longer has room for t2"
  expect Fs.changes_tried == changes
}

test "a swap isn't begun if the folders of either half have stopped matching" {
  var mover = mover_with([99, 99])
  io.make_folders("b/r")
  file_details.chmod("b/r", 0o700)
  changes = Fs.changes_tried
  expect mover.refusal(each(swap, Step { tile: 2, from: 1, to: 0, partner: 0 }))
    == "the tile r/t0 can't move, since /here/a/r and /here/b/r now differ in who may enter"
  expect Fs.changes_tried == changes
}

test "a swap isn't begun while either tile is open for writing" {
  var mover = mover_with([99, 99])
  path = each("a/r/t0", "b/t2")
  writer = io.open_to_write(system.any_path(path))
  expect mover.refusal(swap) == "another program is writing to /here/{path}"
  expect mover.homes() == [0, 0, 1, 1]
  writer.close()
  expect mover.refusal(swap) is none
}

test "a tile that's open for writing gets no link" {
  mover = mover_with([99, 99])
  writer = io.open_to_write("a/late")
  late = [Tile { name: "late", ra: 0.0, dec: 0.0 }]
  expect publish.link_tiles(mover.survey, late).faults == [("late", :being_written)]
  expect not io.exists("sky/late")
  writer.close()
  expect publish.link_tiles(mover.survey, late).new_links == 1
}
