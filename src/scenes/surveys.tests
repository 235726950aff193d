// The sample surveys, and how a scene sets one up and runs the program on it.
import io
import system
import server/scenarios {
  CommandResult, HostProcess, main_host, read_file, run_command, start_command, write_file,
}
import ../main { on_a_new_machine }
import ./machine { bytes_on, files_on, names_on, on_machine, through_link }

pub data SampleTile { name: Text, ra: F64, disk: Text, contents: Text }
pub data SampleDisk { folder: Text, limit: Int, is_mount_point: Bool = false }

// The tables are tiles.csv and log.csv, and the tree is sky.
pub data Survey { tiles: List<SampleTile>, disks: List<SampleDisk>, log: Text }

// The tiles lie along the equator. Each holds its name, and then dots up to `size`.
pub fn tiles_on(disk: Str, size: Size, places: [(Str, F64)]) -> List<SampleTile> {
  places.map(((name, ra)) => SampleTile { name, ra, disk, contents: name.pad_end(size, '.') })
}

pub fn Survey.with_limits(self, limits: [Int]) -> Survey {
  var changed = self
  for disk, limit in limits { changed.disks[disk].limit = limit }
  changed
}

pub fn Survey.with_disk(self, folder: Str) -> Survey {
  Survey { ..self, disks: @disks + [SampleDisk { folder, limit: 1_000_000 }] }
}

pub fn Survey.with_tiles_on(self, disk: Str, moved: [Str]) -> Survey {
  var changed = self
  for edit tile in changed.tiles {
    if moved.has(tile.name) { tile.disk = disk }
  }

  changed
}

pub fn Survey.with_tile_size(self, size: Size) -> Survey {
  var changed = self
  for edit tile in changed.tiles { tile.contents = tile.name.pad_end(size, '.') }
  changed
}

pub fn Survey.names(self) -> List<Text> { @tiles.map(tile => tile.name) }

pub fn Survey.contents_of(self, name: Str) -> Text {
  @tiles.first_where(tile => tile.name == name)?.contents else panic("it's one of the tiles")
}

pub fn Survey.tiles_table(self) -> Text {
  "name,ra,dec\n" + @tiles.map(tile => "{tile.name},{tile.ra},0\n").join("")
}

// Runs the scene on a new machine that has the tables and the disks, but no tree.
pub fn Survey.before_link(self, scene: fn()) {
  on_a_new_machine([("tiles.csv", @tiles_table()), ("log.csv", @log)], () => {
    for disk in @disks {
      on_machine(() => io.make_folders(system.any_path(disk.folder)))
      if disk.is_mount_point {
        main_host().edit_disk((edit fake) => fake.mount(disk.folder))
      }
    }

    for tile in @tiles { write_file("{tile.disk}/{tile.name}", tile.contents) }
    scene()
  })
}

pub fn Survey.after_link(self, scene: fn()) {
  @before_link(() => {
    expect @run("link").exit_code == 0
    scene()
  })
}

pub fn Survey.arguments(self, command: Str) -> Text {
  disks = @disks.map(disk => " --disk {disk.folder} --limit {disk.limit}").join("")
  "{command} --tiles tiles.csv --links sky{disks}"
}

pub fn Survey.run(self, command: Str) -> CommandResult { run_command(@arguments(command)) }

pub fn Survey.start(self, command: Str) -> HostProcess { start_command(@arguments(command)) }

pub fn Survey.expect_whole_tiles(self) {
  for tile in @tiles { expect through_link(tile.name) == tile.contents }
}

pub fn Survey.expect_rules_hold(self) {
  @expect_whole_tiles()
  for disk in @disks { expect bytes_on(disk.folder) <= disk.limit }
}

pub fn Survey.expect_no_old_copies(self) {
  @expect_rules_hold()
  expect @disks.sum(disk => files_on(disk.folder).size) == @tiles.size
  expect read_file("sky/.skyspread/step.json") is none
}

pub const only_recover = "apply --patches log.csv --budget 0"

// Four neighbors around right ascension 0, and a tile that nobody asks for. Disk b is empty.
pub const small = Survey {
  tiles: tiles_on("a", 10, [
    ("r/w2", 358.5),
    ("r/w1", 359.5),
    ("r/e1", 0.5),
    ("e2", 1.5),
    ("far", 180.0),
  ]),
  disks: [
    SampleDisk { folder: "a", limit: 100 },
    SampleDisk { folder: "b", limit: 100, is_mount_point: true },
  ],
  log: "ra,dec,radius,count\n0,0,2,1\n0,0,1,5\n",
}

// Disk b has room for just the two moves.
pub const snug = small.with_limits([50, 20])

// Disk b is full, with the tile that nobody reads, and disk a has room for just that tile. So the
// plan is a swap of far with r/w1, whose second half has to wait for room.
pub const tight = small.with_tiles_on("b", ["far"]).with_limits([50, 10])

pub const plan_all = "plan --patches log.csv --budget 1k"
pub const apply_all = "apply --patches log.csv --budget 1k"

// This only moves r/w1, from a to b.
pub const apply_one_move = "apply --patches log.csv --budget 10"

pub const small_report = """
  move r/w1 from a to b (10 bytes, score 3)
  move r/w2 from a to b (10 bytes, score 2)

  disk  tiles  bytes  limit
  a         3     30    100
  b         2     20    100

  steps: 2 moves, 0 swaps
  bytes copied: 20 of 1,000
  crowding score: 11 -> 2 (-81.8%)
  reads from each request's busiest disk: 14 -> 7 (-50.0%)

  """

// README.md's example.
pub const example = Survey {
  tiles: tiles_on("old", 1000, [("r/w2", 358.5), ("r/w1", 359.5), ("r/e1", 0.5), ("r/e2", 1.5)]),
  disks: [
    SampleDisk { folder: "old", limit: 1_000_000 },
    SampleDisk { folder: "new", limit: 1_000_000 },
  ],
  log: "ra,dec,radius,count\n0,0,2,1\n0,0,1,5\n",
}

pub const plan_example = "plan --patches log.csv --budget 5k"
pub const apply_example = "apply --patches log.csv --budget 5k"
pub const slow_example = "{apply_example} --linger 3s"

pub const example_report = """
  move r/w1 from old to new (1,000 bytes, score 3)
  move r/w2 from old to new (1,000 bytes, score 2)

  disk  tiles  bytes      limit
  old       2  2,000  1,000,000
  new       2  2,000  1,000,000

  steps: 2 moves, 0 swaps
  bytes copied: 2,000 of 5,000
  crowding score: 11 -> 2 (-81.8%)
  reads from each request's busiest disk: 14 -> 7 (-50.0%)

  """

pub fn expect_example_is_spread() {
  expect names_on("old") == "r/e1 r/e2" and names_on("new") == "r/w1 r/w2"
  example.expect_no_old_copies()
}

// The plan is a swap of r/w2 on `old` with r/e1 on `new`.
pub const swap_example = Survey {
  ..example.with_tiles_on("new", ["r/e1", "r/e2"]),
  log: "ra,dec,radius,count\n359,0,0.6,1\n1,0,0.6,1\n0,0,2,5\n",
}

// With two tiles on each disk, a swap's second half has to wait for the first's old copy to go.
pub const old_is_full = [2000, 1_000_000]

// These are for generated surveys.
pub const three_disks: List<Text> = ["a", "b", "c"]
pub type OneOfThree = Size where it < 3
