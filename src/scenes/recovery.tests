// Clearing up after an interrupted run, or abandoning its steps.
import io
import server/scenarios { CommandResult, main_host, read_file, run_command, wait, write_file }
import ./interruptions {
  interrupt_and_rerun, with_half_a_swap, with_half_a_swap_and_its_old_copy, with_old_copies,
}
import ./machine { exit_after, names_on, on_machine, point_link }
import ./surveys {
  Survey, apply_all, apply_one_move, example, expect_example_is_spread, only_recover, slow_example,
  small, small_report, snug, tiles_on,
}

test "the old copies of a killed run are cleared up together" with scenarios {
  example.after_link(() => {
    killed = example.start(slow_example)
    wait(1500ms)
    killed.signal(:kill)
    run = example.start("{only_recover} --linger 3s")
    expect exit_after(run, 3s) == 0
    expect run.stdout().starts_with("cleared up after an interrupted step\ndisk ")
    expect run.stdout().contains("crowding score: 2, unchanged\n")
    expect_example_is_spread()
  })
}

// One of each pair moves.
const three_pairs = Survey {
  ..small,
  tiles: tiles_on("a", 10, [
    ("r/w1", 10.0),
    ("r/e1", 10.0),
    ("r/w2", 20.0),
    ("r/e2", 20.0),
    ("top", 30.0),
    ("far", 30.0),
  ]),
  log: "ra,dec,radius,count\n10,0,1,3\n20,0,1,2\n30,0,1,1\n",
}

test "several old copies are cleared up with one wait" with scenarios {
  with_old_copies(three_pairs, ["r/w1", "r/w2", "top"], () => {
    run = three_pairs.start("{only_recover} --linger 10s")
    wait(9900ms)
    expect names_on("a") == "far r/e1 r/e2 r/w1 r/w2 top"
    expect run.wait_for_exit(1s) == 0 and names_on("a") == "far r/e1 r/e2"
    expect run.stdout().starts_with("cleared up after an interrupted step\ndisk ")
    expect read_file("sky/.skyspread/step.json") is none
  })
}

test "a recovery lingers too, since the link may have only just changed" with scenarios {
  with_half_a_swap_and_its_old_copy(() => {
    run = small.start("{only_recover} --linger 10s")
    wait(9s)
    expect read_file("b/far") == small.contents_of("far")
    expect run.wait_for_exit(1m) == 0 and read_file("b/far") is none
  })
}

test "an old copy that has to stay doesn't hold up the others" with scenarios {
  with_old_copies(three_pairs, ["r/w1", "r/w2", "top"], () => {
    stuck = each("r/w1", "r/w2", "top")
    if each(false, true) { write_file("a/{stuck}", "edited") } else { point_link(stuck, "c") }
    result = three_pairs.run(apply_all)
    expect result.exit_code == 1 and result.stdout == "" and result.stderr.contains(stuck)
    for name in ["r/w1", "r/w2", "top"] {
      expect (read_file("a/{name}") is not none) == (name == stuck)
    }

    expect three_pairs.run("check").stderr
      .starts_with("skyspread: the move of {stuck} was interrupted")
  })
}

test "a second copy is kept if it differs from the linked one" with scenarios {
  with_half_a_swap(() => {
    write_file("b/far", "far......!")
    expect small.run(only_recover) == CommandResult {
      exit_code: 1,
      stderr: "skyspread: both /here/a/far and /here/b/far were kept: they differ\n",
    }

    expect read_file("b/far") == "far......!" and names_on("b") == "far"
  })
}

test "old copies are cleared up after they have filled the file system" with scenarios {
  survey = small.with_tile_size(5000).with_limits([99_000, 99_000])
  survey.after_link(() => {
    main_host().edit_disk((edit disk) => disk.free_bytes = 8000)
    command = "apply --patches log.csv --budget 1M"
    result = survey.run(command)
    expect result.exit_code == 1 and result.stderr.contains("full") and names_on("b") == "r/w1"
    expect survey.run(command).exit_code == 0
    expect names_on("a") == "e2 far r/e1" and names_on("b") == "r/w1 r/w2"
  })
}

test "whatever fails as several old copies are cleared up, the next run finishes" with scenarios {
  with_old_copies(small, ["r/w1", "r/w2"], () => {
    interrupt_and_rerun(snug)
    expect names_on("a") == "e2 far r/e1" and names_on("b") == "r/w1 r/w2"
  })
}

test "a step is recovered on its own disks, in whatever order they're listed" with scenarios {
  with_half_a_swap_and_its_old_copy(() => {
    disks = "--disk b --limit 10 --disk a --limit 50"
    expect run_command("{only_recover} --tiles tiles.csv --links sky {disks}").exit_code == 0
    expect names_on("a") == "e2 far r/e1 r/w2" and names_on("b") == "r/w1"
    small.expect_whole_tiles()
  })
}

test "a step isn't recovered without both of its disks" with scenarios {
  with_half_a_swap(() => {
    record = read_file("sky/.skyspread/step.json")
    expect run_command("{only_recover} --tiles tiles.csv --links sky --disk a --limit 99")
      == CommandResult {
        exit_code: 1,
        stderr: "skyspread: an interrupted step needs the disk /here/b, which isn't listed\n",
      }

    expect read_file("sky/.skyspread/step.json") == record and record is not none
  })
}

test "a damaged record stops the run, and is kept" with scenarios {
  small.after_link(() => {
    record = each(
      "",
      `{"tile":"far","from":"/here/a","to":"/here/a"}`,
      `{"tile":"../far","from":"/here/a","to":"/here/b"}`,
    )
    write_file("sky/.skyspread/step.json", record)
    result = small.run(apply_all)
    expect result.exit_code == 1 and result.stderr.contains("step.json can't be read")
    expect read_file("sky/.skyspread/step.json") == record and names_on("b") == ""
  })
}

test "the draft of an abandoned step doesn't stop the next run" with scenarios {
  small.after_link(() => {
    write_file("b/r/.skyspread-draft", "r/w1.")
    expect small.run(apply_all) == CommandResult { stdout: small_report }
  })
}

test "wherever a step is abandoned, the next run succeeds" with scenarios {
  small.after_link(() => {
    _ = simulate(() => small.run(apply_one_move))
    on_machine(() => io.remove("sky/.skyspread/step.json"))
    expect small.run(apply_all).exit_code == 0
    small.expect_whole_tiles()
    expect not names_on("b").contains(".skyspread")
  })
}
