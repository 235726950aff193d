// These tests run the real main on a simulated machine.
import io
import server/scenarios {
  CommandResult, main_host, read_file, remove_file, run_command, write_file,
}

// Four neighbors around right ascension 0, and a tile that nobody asks for.
const tiles_csv = "name,ra,dec\nr/w2,358.5,0\nr/w1,359.5,0\nr/e1,0.5,0\ne2,1.5,0\nfar,180,0\n"
const names: List<Text> = ["r/w2", "r/w1", "r/e1", "e2", "far"]
const folders = "--tiles tiles.csv --links sky --disk a --disk b"

// Every tile has 10 bytes.
fn contents_of(name: Str) -> Text { name.pad_end(10, '.') }

// Starts with every tile on disk a, and disk b new and empty.
fn with_disks(scene: fn()) {
  scenarios.run(main, autostart: false, files: [("tiles.csv", tiles_csv)], () => {
    for name in names { write_file("a/{name}", contents_of(name)) }
    main_host().run_function(() => must(() => io.make_folders("b")))
    main_host().edit_disk((edit disk) => disk.mount("b"))
    scene()
  })
}

fn must<T: Owned>(work: fn() -> T fails io.Error) -> T {
  work() catch e { panic("{e}") }
}

fn skyspread(command: Str) -> CommandResult { run_command("{command} {folders}") }

// Reads a tile as an astronomer would.
fn through_link(name: Str) -> Text? {
  main_host().run_function(() => {
    io.read_text(system.any_path("sky/{name}")) catch _ { return none }
  })
}

fn expect_whole_tiles() {
  for name in names { expect through_link(name) == contents_of(name) }
}

test "link publishes each tile once" with scenarios {
  with_disks(() => {
    expect skyspread("link") == CommandResult { stdout: "linked 5 new tiles\n" }
    expect_whole_tiles()
    expect skyspread("link") == CommandResult { stdout: "linked 0 new tiles\n" }
  })
}

test "link doesn't guess, and never replaces what's in the tree" with scenarios {
  with_disks(() => {
    remove_file("a/far")
    write_file("b/e2", "another e2")
    write_file("sky/r/e1", "mine")
    expect skyspread("link") == CommandResult {
      exit_code: 1,
      stdout: "linked 2 new tiles\n",
      stderr: """
        skyspread: r/e1 is in the tree, but isn't a link
        skyspread: e2 is on more than one disk, so it's not clear which to link
        skyspread: far isn't on any disk
        skyspread: tiles without a sound link: 3

        """,
    }

    expect read_file("sky/r/e1") == "mine"
  })
}

test "a disk belongs to one tree of links" with scenarios {
  with_disks(() => {
    expect skyspread("link").exit_code == 0
    expect run_command("link --tiles tiles.csv --links other --disk a").stderr
      == "skyspread: the disk /here/a belongs to another tree of links, /here/sky\n"
  })
}

test "folders that overlap are refused" with scenarios {
  with_disks(() => {
    places =
      each("sky --disk a --disk ./a", "sky --disk a/r --disk a", "a/sky --disk a", ". --disk a")
    result = run_command("link --tiles tiles.csv --links {places}")
    expect result.exit_code == 1 and result.stderr.contains("have to be separate folders")
  })
}

test "a bad table or command line exits with 2" with scenarios {
  with_disks(() => {
    expect run_command("link --tiles tiles.csv --links sky").exit_code == 2
    write_file("tiles.csv", "name,ra\n")
    expect skyspread("link") == CommandResult {
      exit_code: 2,
      stderr: "skyspread: tiles.csv: the first line has no column named dec\n",
    }
  })
}
