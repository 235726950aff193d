// What `plan` prints for a log.
import server/scenarios { CommandResult, main_host, run_command, write_file }
import ./surveys { example, example_report, plan_all, small, small_report, tight }

test "plan prints the moves and the improvement, and changes nothing" with scenarios {
  small.after_link(() => {
    changes = main_host().edit_disk((edit disk) => disk.changes_tried)
    expect small.run(plan_all) == CommandResult { stdout: small_report }
    expect main_host().edit_disk((edit disk) => disk.changes_tried) == changes
  })
}

test "plan keeps to the budget, and to the room that other files leave" with scenarios {
  small.after_link(() => {
    expect small.run("plan --patches log.csv --budget 19").stdout.contains("copied: 10 of 19\n")
    expect small.run("plan --patches log.csv --budget 0").stdout.contains("score: 11, unchanged\n")
    write_file("b/other", "x")
    expect small.with_limits([100, 20]).run(plan_all).stdout.contains("steps: 1 move, 0 swaps\n")
  })
}

test "plan scores a tile that only reaches into a patch" with scenarios {
  small.after_link(() => {
    write_file("tiles.csv", "name,ra,dec,radius\nr/w2,358.5,0,1\ne2,1.5,0,1\nfar,180,0,1\n")
    write_file("log.csv", "ra,dec,radius,count\n0,0,0.6,7\n")
    expect small.run(plan_all).stdout.contains("crowding score: 7 -> 0 (-100.0%)\n")
  })
}

test "plan has the exact score for the most requests that it accepts" with scenarios {
  tight.after_link(() => {
    most = Int.max_value() / 32
    write_file("log.csv", "ra,dec,radius,count\n0,0,2,{most}\n")
    expect tight.run(plan_all).stdout
      .contains("score: {(6 * most).with_commas()} -> {(3 * most).with_commas()} (-50.0%)\n")

    write_file("log.csv", "ra,dec,radius,count\n0,0,2,{most + 1}\n")
    expect tight.run(plan_all) == CommandResult {
      exit_code: 2,
      stderr: "skyspread: log.csv: line 2: the crowding score could overflow 63 bits\n",
    }
  })
}

test "plan sends no tile to a name that's taken" with scenarios {
  small.after_link(() => {
    write_file("b/r", "a file, where the tiles would need a folder")
    write_file("b/e2/mine", "")
    expect small.run(plan_all).stdout.contains("steps: 0 moves, 0 swaps\n")
  })
}

test "plan refuses a survey with an unsound link, as when a disk was left out" with scenarios {
  small.after_link(() => {
    result = run_command("{plan_all} --tiles tiles.csv --links sky --disk b --limit 1k")
    expect result.exit_code == 1 and result.stdout == ""
    expect result.stderr.ends_with("tiles without a sound link: 5\n")
  })
}

test "a budget may have a fraction, or a binary unit" with scenarios {
  example.after_link(() => {
    one = example.run("plan --patches log.csv --budget 1.5k").stdout
    expect one.starts_with("move r/w1 from old to new (1,000 bytes, score 3)\n\n")
    expect one.contains("bytes copied: 1,000 of 1,500\ncrowding score: 11 -> 3 (-72.7%)\n")
    expect example.run("plan --patches log.csv --budget 2KiB").stdout
      == example_report.replace("2,000 of 5,000", "2,000 of 2,048")
  })
}
