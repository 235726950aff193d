// A scene is a test that runs the real main on a simulated machine. Those here are about all the
// commands, and the rest are in scenes/, by subject.
import io
import server/scenarios { CommandResult, check_concurrent, main_host, run_command, write_file }
import ./scenes/machine { on_machine }
import ./scenes/surveys { apply_all, apply_example, example, plan_all, small }

pub fn on_a_new_machine(files: [(Str, [u8])], scene: fn()) {
  scenarios.run(main, autostart: false, files: files, scene)
}

test "a bad table or command line exits with 2" with scenarios {
  small.before_link(() => {
    disks = each("", "--disk a", "--disk a --limit lots", "--disk a --limit=-1")
    expect run_command("link --tiles tiles.csv --links sky {disks}").exit_code == 2
    write_file("tiles.csv", "name,ra\n")
    expect small.run("link") == CommandResult {
      exit_code: 2,
      stderr: "skyspread: tiles.csv: the first line has no column named dec\n",
    }
  })
}

test "two commands at once act as if one ran after the other" with scenarios {
  small.after_link(() => {
    other = small.arguments(each(apply_all, "check", "link"))
    check_concurrent(small.arguments(apply_all), other, reads: [small.arguments("check")], busy: [
      "another run",
    ])
  })
}

test "no command reads a file that lies beside the disks" with scenarios {
  survey = example.with_disk("more")
  example.after_link(() => {
    on_machine(() => io.make_folders("more"))

    // From here on, a run that touched the file would wait for ever.
    write_file("private.txt", "secret")
    expect main_host().edit_disk((edit disk) => disk.stall("private.txt"))
    for command in ["link", "check", plan_all, apply_example] {
      expect survey.start(command).wait_for_exit(1m) == 0
    }

    second_tree = run_command("link --tiles tiles.csv --links other --disk old/r --limit 1M")
    expect second_tree.exit_code == 1 and second_tree.stderr.contains("overlaps /here/old/")
  })
}
