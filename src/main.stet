import cli
import error
import io
import settings
import system
import ./catalog { Tile }
import ./publish
import ./report { DiskRow }
import ./stock
import ./store { Fault, Store }

// Spreads a survey's sky tiles over disks, behind a stable tree of links.
data Options {
  tiles: cli.File,          // a CSV file with the columns name, ra, dec and perhaps radius
  links: cli.File,          // the tree of public links
  disks: List<cli.File>,    // a storage folder
  limits: List<ByteCount>,  // the most that it may hold, such as 500G or 4TiB
  command: Command,
}
  where disks.size > 0 and limits.size == disks.size,
    "give at least one --disk, and one --limit for each"

type Command =
  | link   // enroll new disks, and link the tiles that have no link yet
  | check  // check every link and limit

Options is cli.Cli {
  tiles as "--tiles FILE",
  links as "--links DIR",
  disks as "--disk DIR",
  limits as "--limit SIZE",
  command as "COMMAND"
}

type ByteCount { bytes: Int } where bytes >= 0

ByteCount is Shown {
  fn text(self) -> Text { "{@bytes}" }
}

ByteCount is FromText {
  misfit = "must be a size such as 4096, 500G or 4TiB"
  fn read(text: Str) -> ByteCount? {
    ByteCount { bytes: try settings.SizeBase.decimal.parse_size(text) }
  }
}

// A table that can't be used, which is found before anything is changed.
type BadInput { message: Text }

fn read_table<T: Owned, E: Shown>(path: Path, parse: fn(Str) -> T fails E) -> T {
  text = io.read_text(path) catch e { fail BadInput { message: e.unquoted() } }
  parse(text) catch e { fail BadInput { message: "{path}: {e}" } }
}

fn open_store(options: Options, access: store.Access) -> Store {
  store.open(options.links.path(), options.disks.map(disk => disk.path()), access)
}

fn fail_for_faults(faults: [(Text, Fault)]) {
  for (name, fault) in faults { Log.line("skyspread: {name} {fault.message}") }
  if faults.size > 0 {
    fail error.other("tiles without a sound link: {faults.size}")
  }
}

fn link(options: Options, tiles: [Tile]) {
  // A disk is never a place for the tree, so don't leave a folder there before saying so.
  if not options.disks.any(disk => io.is_within(options.links.path(), disk.path())) {
    io.make_folders(options.links.path())
  }

  survey = open_store(options, :change)
  survey.enroll_disks()
  outcome = publish.link_tiles(survey, tiles)
  io.write_stdout("linked {outcome.new_links.with_noun("new tile", "new tiles")}\n")
  fail_for_faults(outcome.faults)
}

fn disk_rows(options: Options, homes: [Size], used: [Int]) -> List<DiskRow> {
  List.filled_by(options.disks.size, disk => DiskRow {
    folder: options.disks[disk].text(),
    tiles: homes.count(home => home == disk),
    used: used[disk],
    limit: options.limits[disk].bytes,
  })
}

fn check(options: Options, tiles: [Tile]) {
  found = stock.take_stock(open_store(options, :look), tiles)
  rows = disk_rows(options, found.locations.map(location => location.disk), found.used)
  io.write_stdout(report.disk_table(rows))
  fail_for_faults(found.faults)
  if rows.any(row => row.used > row.limit) { fail error.other("a disk is over its limit") }
  io.write_stdout("every link leads to its tile\n")
}

fn run(options: Options) {
  tiles = read_table(options.tiles.path(), text => catalog.read_tiles(text))
  match options.command {
    :link => link(options, tiles)
    :check => check(options, tiles)
  }
}

fn main() -> u8 {
  options = cli.read<Options>("skyspread") catch e { return cli.report(e) }
  run(options) catch e {
    return match e {
      BadInput(bad) => io.report(2, "skyspread: {system.unquoted_line(bad.message)}")
      io.Error(failure) => io.report(1, "skyspread: {failure}")
      error.Error(failure) => io.report(1, "skyspread: {failure}")
    }
  }

  0
}
