// How `link` publishes the tiles, and how `check` reports on them.
import file_details
import io
import server/scenarios { CommandResult, main_host, power_loss, read_file, remove_file, write_file }
import ./machine { on_machine, through_link }
import ./surveys { apply_all, small }

test "link publishes each tile once" with scenarios {
  small.before_link(() => {
    expect small.run("link") == CommandResult { stdout: "linked 5 new tiles\n" }
    small.expect_whole_tiles()
    expect small.run("link") == CommandResult { stdout: "linked 0 new tiles\n" }
  })
}

test "link doesn't guess, and never replaces what's in the tree" with scenarios {
  small.before_link(() => {
    remove_file("a/far")
    write_file("b/e2", "another e2")
    write_file("sky/r/e1", "mine")
    expect small.run("link") == CommandResult {
      exit_code: 1,
      stdout: "linked 2 new tiles\n",
      stderr: """
        skyspread: r/e1 is in the tree, but isn't a link
        skyspread: e2 is on more than one disk, so it's not clear which to link
        skyspread: far isn't on any disk
        skyspread: tiles without a sound link: 3

        """,
    }

    expect read_file("sky/r/e1") == "mine"
  })
}

test "a link doesn't outlast a tile that had only just arrived" with scenarios {
  small.after_link(() => {
    write_file("tiles.csv", "{small.tiles_table()}g/new/t,90,0\n")
    on_machine(() => {
      io.make_folders("b/g/new", durable: false)
      io.create_new("b/g/new/t", replacing: none).add("not yet synced")
    })

    expect small.run("link").stdout == "linked 1 new tile\n"
    main_host().edit_disk((edit disk) => disk.restart(0))  // All that wasn't synced is lost.
    expect through_link("g/new/t") == "not yet synced"
  })
}

test "whatever fails in link, the next run finishes" with scenarios {
  small.before_link(() => {
    _ = simulate(() => small.run("link"))
    expect small.run("link").exit_code == 0
    power_loss()
    small.expect_whole_tiles()
    expect small.run(apply_all).exit_code == 0
  })
}

test "check counts every file toward a disk's limit" with scenarios {
  small.after_link(() => {
    write_file("b/notes/readme", "not a tile")
    expect small.with_limits([50, 10]).run("check") == CommandResult {
      stdout: """
        disk  tiles  bytes  limit
        a         5     50     50
        b         0     10     10
        every link leads to its tile

        """,
    }

    over = small.with_limits([50, 9]).run("check")
    expect over.exit_code == 1 and over.stdout.ends_with("9  over its limit\n")
  })
}

test "check names each tile whose link is unsound" with scenarios {
  small.after_link(() => {
    remove_file("a/r/w1")
    on_machine(() => {
      io.remove("sky/e2")
      io.remove("sky/far")
      file_details.make_symlink("/here/a/e2", "sky/far")
    })

    result = small.run("check")
    expect result.exit_code == 1
    expect result.stderr == """
      skyspread: r/w1 has a link that leads to no file
      skyspread: e2 has no link yet
      skyspread: far has a link that doesn't lead to its name on a listed disk
      skyspread: tiles without a sound link: 3

      """
  })
}
