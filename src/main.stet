import cli
import error
import io
import system
import ./catalog { Tile }
import ./publish
import ./store { Fault, Store }

// Spreads a survey's sky tiles over disks, behind a stable tree of links.
data Options {
  tiles: cli.File,        // a CSV file with the columns name, ra, dec and perhaps radius
  links: cli.File,        // the tree of public links
  disks: List<cli.File>,  // a storage folder
  command: Command,
} where disks.size > 0, "give at least one --disk"

type Command =
  | link  // enroll new disks, and link the tiles that have no link yet

Options is cli.Cli {
  tiles as "--tiles FILE", links as "--links DIR", disks as "--disk DIR", command as "COMMAND"
}

// A table that can't be used, which is found before anything is changed.
type BadInput { message: Text }

fn read_table<T: Owned, E: Shown>(path: Path, parse: fn(Str) -> T fails E) -> T {
  text = io.read_text(path) catch e { fail BadInput { message: e.unquoted() } }
  parse(text) catch e { fail BadInput { message: "{path}: {e}" } }
}

fn open_store(options: Options, access: store.Access) -> Store {
  store.open(options.links.path(), options.disks.map(disk => disk.path()), access)
}

fn fail_for_faults(faults: [(Text, Fault)]) {
  for (name, fault) in faults { Log.line("skyspread: {name} {fault.message}") }
  if faults.size > 0 {
    fail error.other("tiles without a sound link: {faults.size}")
  }
}

fn link(options: Options, tiles: [Tile]) {
  // A disk is never a place for the tree, so don't leave a folder there before saying so.
  if not options.disks.any(disk => io.is_within(options.links.path(), disk.path())) {
    io.make_folders(options.links.path())
  }

  survey = open_store(options, :change)
  survey.enroll_disks()
  outcome = publish.link_tiles(survey, tiles)
  io.write_stdout("linked {outcome.new_links.with_noun("new tile", "new tiles")}\n")
  fail_for_faults(outcome.faults)
}

fn run(options: Options) {
  tiles = read_table(options.tiles.path(), text => catalog.read_tiles(text))
  match options.command {
    :link => link(options, tiles)
  }
}

fn main() -> u8 {
  options = cli.read<Options>("skyspread") catch e { return cli.report(e) }
  run(options) catch e {
    return match e {
      BadInput(bad) => io.report(2, "skyspread: {system.unquoted_line(bad.message)}")
      io.Error(failure) => io.report(1, "skyspread: {failure}")
      error.Error(failure) => io.report(1, "skyspread: {failure}")
    }
  }

  0
}
