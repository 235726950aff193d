// Moves and swaps, and the disks' limits, whatever fails or arrives meanwhile.
import server/scenarios { CommandResult, main_host, power_loss, wait, write_file }
import ./interruptions { Work, interrupt_and_rerun, survey_for, with_work }
import ./machine { bytes_on, disk_of, names_on, row_of, through_link }
import ./pauses { at_each_operation, between_moves }
import ./surveys {
  SampleDisk, apply_all, apply_example, example, example_report, expect_example_is_spread,
  only_recover, small, small_report, snug, tight,
}

test "apply makes the moves that plan printed, and then has nothing to do" with scenarios {
  small.after_link(() => {
    expect small.run(apply_all) == CommandResult { stdout: small_report }
    power_loss()
    small.expect_whole_tiles()
    expect names_on("a") == "e2 far r/e1" and names_on("b") == "r/w1 r/w2"
    expect small.run(apply_all).stdout.contains("crowding score: 2, unchanged\n")
  })
}

test "apply swaps in the order that fits" with scenarios {
  tight.after_link(() => {
    expect tight.run(apply_all).stdout
      .starts_with("swap far on b with r/w1 on a (20 bytes, score 3)\n")
    tight.expect_whole_tiles()
    expect names_on("a") == "e2 far r/e1 r/w2" and names_on("b") == "r/w1"
  })
}

test "a copy that fails leaves nothing behind" with scenarios {
  survey = small.with_tile_size(5000).with_limits([99_000, 99_000])
  survey.after_link(() => {
    main_host().edit_disk((edit disk) => disk.free_bytes = 3000)
    result = survey.run("apply --patches log.csv --budget 1M")
    expect result.exit_code == 1 and result.stdout == "" and result.stderr.contains("full")
    expect names_on("b") == "" and through_link("r/w1")?.size == 5000
  })
}

test "the rules hold at every moment of a swap" with scenarios {
  at_each_operation(
    scene => tight.after_link(scene),
    tight.arguments(apply_all),
    () => tight.expect_rules_hold(),
    (result, _) => { expect result.exit_code == 0 },
  )
}

test "whatever fails in a move, the links hold and the next run finishes" with scenarios {
  small.after_link(() => {
    interrupt_and_rerun(snug)
    expect names_on("a") == "e2 far r/e1" and names_on("b") == "r/w1 r/w2"
  })
}

test "whatever fails in a swap, the links hold and the next run finishes" with scenarios {
  tight.after_link(() => {
    interrupt_and_rerun(tight)
    expect names_on("a") == "e2 far r/e1 r/w2" and names_on("b") == "r/w1"
  })
}

test "a file that arrives during one move counts toward the limit in the next" with scenarios {
  survey = small.with_limits([100, 20])
  between_moves(
    survey,
    apply_all,
    () => write_file("b/new", "x"),
    result => {
      expect result.exit_code == 1
      expect result.stderr == "skyspread: the disk /here/b no longer has room for r/w2\n"
      survey.expect_rules_hold()
    },
  )
}

test "a file that arrives during the last move is in the report, and fails the run" with scenarios {
  survey = example.with_limits([1_000_000, 2500])
  survey.after_link(() => {
    run = survey.start("{apply_example} --linger 10s")
    wait(5s)
    write_file("new/other", "x".repeat(1000))
    expect run.wait_for_exit(1m) == 1
    expect run.stdout() == example_report.replace(
      "new       2  2,000  1,000,000",
      "new       2  3,000      2,500  over its limit",
    )

    expect run.stderr() == "skyspread: the disk new got a copy, and is now over its limit\n"
    survey.expect_whole_tiles()
    again = survey.run(only_recover)
    expect again.exit_code == 0 and again.stdout.contains("bytes copied: 0 of 0\n")
  })
}

test "whatever arrives, the report is true of each disk that got a copy" with scenarios {
  work = each(Work.all)
  with_work(work, () => {
    survey = survey_for(work)
    names = survey.names()
    homes = names.map(name => disk_of(name))
    command = if work is :second_half { only_recover } else { apply_all }
    run = survey.start("{command} --linger 10s")

    // This is in the last move's linger. The swap's second half first waits for room.
    wait(if work is :one_swap { 15s } else { 5s })
    expect run.exit_code() is none
    for disk in ["a", "b"] {
      write_file("{disk}/other", "x".repeat(each(0, 1, 10, 11, 21)))
    }

    exit_code = run.wait_for_exit(1m)

    var first_over: Text? = none
    for SampleDisk { folder: disk, limit, .. } in survey.disks {
      got_copy = any tile in 0..names.size { homes[tile] != disk and disk_of(names[tile]) == disk }
      if not got_copy { continue }
      row = run.stdout().lines().first_where(line => line.starts_with("{disk} "))
        else panic("no row")
      expect row.words().get(2) == "{bytes_on(disk)}"
      expect row.ends_with("over its limit") == (bytes_on(disk) > limit)
      if bytes_on(disk) > limit and first_over is none { first_over = disk }
    }

    expect run.stdout().contains("\nreads from each request's busiest disk: ")
    if first_over is some(disk) {
      expect exit_code == 1
      expect run.stderr() == "skyspread: the disk {disk} got a copy, and is now over its limit\n"
    } else {
      expect exit_code == 0 and run.stderr() == ""
    }
  })
}

test "a tile that's taken out of the table stays, and still counts toward its disk" with scenarios {
  example.after_link(() => {
    write_file("tiles.csv", example.tiles_table().replace("r/e2,1.5,0\n", ""))
    result = example.run(apply_example)
    expect result.exit_code == 0 and result.stdout.contains("crowding score: 8 -> 1 (-87.5%)\n")
    expect row_of("old", result.stdout) == "old 2 3,000 1,000,000"
    expect names_on("new") == "r/w1" and disk_of("r/e2") == "old"
  })
}

test "a disk that's over its limit doesn't fail a run that only takes from it" with scenarios {
  survey = example.with_limits([1500, 1_000_000])
  survey.after_link(() => {
    result = survey.run(apply_example)
    expect result.exit_code == 0 and result.stderr == ""
    expect row_of("old", result.stdout) == "old 2 2,000 1,500 over its limit"
    expect_example_is_spread()
    expect survey.run("check").exit_code == 1
  })
}
