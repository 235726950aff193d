// Recovering from the records that earlier versions of the program left. Those have no marks, so an
// original is known only by being older than the record. The first version's has one step, and no
// end to its line.
import io
import server/scenarios { CommandResult, read_file, remove_file, wait, write_file }
import ./interruptions { expect_only_my_copies_stay, interrupt_and_rerun }
import ./machine { back_up, kept_line, names_on, on_machine, point_link }
import ./pauses { after_each_kill }
import ./surveys { only_recover, small, snug, tight }

const older_swap = `{"tile":"far","from":"/here/b","to":"/here/a","partner":"r/w1"}`

// far has gone from b to a, and r/w1 is next.
fn with_older_half_swap(has_old_copy: Bool, scene: fn()) {
  small.after_link(() => {
    if has_old_copy { write_file("b/far", small.contents_of("far")) }
    write_file("sky/.skyspread/step.json", older_swap)
    scene()
  })
}

// These tiles have gone from a to b, and their old copies linger.
fn with_older_moves(moved: [Str], scene: fn()) {
  small.after_link(() => {
    var record = ""
    for name in moved {
      write_file("b/{name}", small.contents_of(name))
      point_link(name, "b")
      record.add("\{\"tile\":\"{name}\",\"from\":\"/here/a\",\"to\":\"/here/b\"}\n")
    }

    write_file("sky/.skyspread/step.json", record)
    on_machine(() => io.sync_all(["a/r", "b", "b/r", "sky", "sky/r"]))
    scene()
  })
}

test "half a swap is finished from an older record" with scenarios {
  with_older_half_swap(each(false, true), () => {
    expect tight.run("check").stderr
      == "skyspread: the move of far was interrupted, and apply will deal with it\n"
    result = tight.run(only_recover)
    expect result.exit_code == 0 and result.stderr == ""
    expect result.stdout.starts_with(
      "finished an interrupted swap (10 bytes, outside the budget)\n"
    )
    expect names_on("b") == "r/w1"
    tight.expect_no_old_copies()
  })
}

test "an older record's old copies are cleared up with one wait" with scenarios {
  with_older_moves(["r/w1", "r/w2", "e2"], () => {
    run = small.start("{only_recover} --linger 10s")
    wait(9900ms)
    expect names_on("a") == "e2 far r/e1 r/w1 r/w2"
    expect run.wait_for_exit(1s) == 0 and names_on("a") == "far r/e1"
    expect run.stdout().starts_with("cleared up after an interrupted step\ndisk ")
    small.expect_no_old_copies()
  })
}

test "an older record's old copy stays if it differs, and doesn't hold up the others"
    with scenarios {
  with_older_moves(["r/w1", "r/w2"], () => {
    write_file("a/r/w1", "edited")
    expect small.run(only_recover) == CommandResult {
      exit_code: 1,
      stderr: "skyspread: both /here/b/r/w1 and /here/a/r/w1 were kept: they differ\n",
    }

    expect read_file("a/r/w1") == "edited" and read_file("a/r/w2") is none
  })
}

test "a copy of mine is kept and named if it's newer than an older record" with scenarios {
  with_older_moves(["r/w1", "r/w2"], () => {
    wait(1s)
    remove_file("a/r/w1")
    back_up("r/w1", "a")
    result = small.run(only_recover)
    expect result.exit_code == 0 and result.stderr == kept_line("a/r/w1")
    expect names_on("a") == "e2 far r/e1 r/w1"
  })
}

test "a new copy is kept and named if an earlier version's record doesn't say whose it is"
    with scenarios {
  tight.after_link(() => {
    write_file("a/far", small.contents_of("far"))
    write_file("sky/.skyspread/step.json", older_swap)
    result = small.run(only_recover)
    expect result.stdout.starts_with("cleared up after an interrupted step\n")
    expect result.exit_code == 0 and result.stderr == kept_line("a/far")
    expect names_on("a") == "e2 far r/e1 r/w1 r/w2" and names_on("b") == "far"
    tight.expect_whole_tiles()
  })
}

test "whatever fails as an older record's swap is finished, the next run finishes" with scenarios {
  with_older_half_swap(has_old_copy: true, () => {
    interrupt_and_rerun(tight)
    expect names_on("a") == "e2 far r/e1 r/w2" and names_on("b") == "r/w1"
  })
}

test "whatever fails as an older record's old copies go, the next run finishes" with scenarios {
  with_older_moves(["r/w1", "r/w2"], () => {
    interrupt_and_rerun(snug)
    expect names_on("a") == "e2 far r/e1" and names_on("b") == "r/w1 r/w2"
  })
}

test "wherever the recovery of an older record is killed, the next removes none of my copies"
    with scenarios {
  after_each_kill(
    scene => with_older_half_swap(has_old_copy: false, scene),
    small.arguments(only_recover),
    expect_only_my_copies_stay,
  )
}
