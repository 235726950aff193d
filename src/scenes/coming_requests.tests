// Planning for the requests to come, with --trial, --widest and --neighbors.
import server/scenarios { CommandResult, main_host, wait, write_file }
import ./machine { names_on }
import ./surveys {
  Survey, apply_example, example, example_report, old_is_full, only_recover, plan_example, tiles_on,
}

const next_csv = "ra,dec,radius,count\n359,0,0.6,2\n1,0,0.6,1\n"

test "a trial log adds a line to the report, and changes no step" with scenarios {
  example.after_link(() => {
    (log, reads) = each(
      (next_csv, "6, unchanged"),
      (example.log, "14 -> 7 (-50.0%)"),
      ("ra,dec,radius,count\n0,0,180,1000\n", "4,000 -> 2,000 (-50.0%)"),
      ("ra,dec,radius\n", "0, unchanged"),
    )
    write_file("next.csv", log)
    expect example.run("{each(plan_example, apply_example)} --trial next.csv")
      == CommandResult { stdout: "{example_report}reads in the trial log: {reads}\n" }
  })
}

test "a trial log that's missing or bad exits with 2" with scenarios {
  example.after_link(() => {
    write_file("bad.csv", "ra,dec,radius\n0,91,1\n")
    write_file("huge.csv", "ra,dec,radius,count\n0,0,2,{Int.max_value()}\n")
    file = each("missing.csv", "bad.csv", "huge.csv")
    result = example.run("{each(plan_example, apply_example)} --trial {file}")
    expect result.exit_code == 2 and result.stdout == "" and result.stderr.contains(file)
    expect names_on("new") == ""
  })
}

test "every request of a trial log counts, however wide" with scenarios {
  example.after_link(() => {
    expect example.run("{plan_example} --widest 1 --trial log.csv").stdout
      .ends_with("disk: 14 -> 8 (-42.9%)\nreads in the trial log: 14 -> 8 (-42.9%)\n")
  })
}

// Two neighbors are on `old`, and one logged request has them and the two tiles on `new`.
const balanced = Survey {
  ..example,
  tiles: tiles_on("old", 1000, [("r/w2", 0.0), ("r/w1", 0.5)])
    + tiles_on("new", 1000, [("r/e1", 10.0), ("r/e2", 20.0)]),
  log: "ra,dec,radius,count\n10,0,11,1\n",
}

test "whatever the trial log, the steps and the rest of the report are the same" (
  rows: List<(u8, u8, u16)>,
) with scenarios {
  balanced.after_link(() => {
    var log = "ra,dec,radius,count\n"
    for (ra, radius, count) in rows { log.add("{ra % 24},0,{radius % 24},{Int(count) + 1}\n") }
    write_file("next.csv", log)
    options = each("", "--neighbors 1", "--neighbors 1 --widest 10")
    without = balanced.run("{plan_example} {options}").stdout
    expect balanced.run("{apply_example} {options} --trial next.csv").stdout
      .starts_with("{without}reads in the trial log: ")
  })
}

test "a request that's too wide is left out of the score, but not of the reads" with scenarios {
  example.after_link(() => {
    (widest, steps, bytes, left_out, score, reads) = each(
      ("1", "1 move", "1,000", 1, "5 -> 0 (-100.0%)", "14 -> 8 (-42.9%)"),
      ("0.5", "0 moves", "0", 6, "0, unchanged", "14, unchanged"),
      ("2", "2 moves", "2,000", 0, "11 -> 2 (-81.8%)", "14 -> 7 (-50.0%)"),
    )
    result = example.run("{each(plan_example, apply_example)} --widest {widest}")
    expect result.exit_code == 0 and result.stdout.ends_with("""
      steps: {steps}, 0 swaps
      bytes copied: {bytes} of 5,000
      requests left out as too wide: {left_out}
      crowding score: {score}
      reads from each request's busiest disk: {reads}

      """)
  })
}

test "an angle is from 0 to 180 degrees" with scenarios {
  example.after_link(() => {
    command = "{apply_example} {each("--widest", "--neighbors")}"
    for angle in ["-1", "181", "180.001", "NaN", "inf", "wide"] {
      expect example.run("{command} {angle}").exit_code == 2 and names_on("new") == ""
    }

    expect example.run("{command} {each(0, 180)}").exit_code == 0
  })
}

test "a survey with no log is spread by its neighbors, wherever it lies" with scenarios {
  example.after_link(() => {
    over_the_pole = "name,ra,dec\nr/w2,0,88.5\nr/w1,0,89.5\nr/e1,180,89.5\nr/e2,180,88.5\n"
    write_file("tiles.csv", each(example.tiles_table(), over_the_pole))
    result = example.run("apply --neighbors 1 --budget 5k")
    lines = result.stdout.lines()
    expect lines[0].ends_with(" score 3)") and lines[1].ends_with(" score 2)")
    expect result.exit_code == 0 and result.stdout.ends_with("""
      steps: 2 moves, 0 swaps
      bytes copied: 2,000 of 5,000
      crowding score: 8 -> 2 (-75.0%)
      of which logged: 0, unchanged
      reads from each request's busiest disk: 0, unchanged

      """)
    example.expect_whole_tiles()
  })
}

test "the three options work together" with scenarios {
  example.after_link(() => {
    write_file("next.csv", next_csv)
    options = "--neighbors 1 --widest 2 --trial next.csv"
    planned = example.run("{plan_example} {options}")
    expect example.run("{apply_example} {options}") == planned
    lines = planned.stdout.lines()
    expect lines[0].ends_with(" score 6)") and lines[1].ends_with(" score 4)")
    expect planned.exit_code == 0 and planned.stdout.ends_with("""
      steps: 2 moves, 0 swaps
      bytes copied: 2,000 of 5,000
      requests left out as too wide: 0
      crowding score: 19 -> 4 (-78.9%)
      of which logged: 11 -> 2 (-81.8%)
      reads from each request's busiest disk: 14 -> 7 (-50.0%)
      reads in the trial log: 6 -> 3 (-50.0%)

      """)
    expect names_on("old") == "r/e1 r/w2" and names_on("new") == "r/e2 r/w1"
  })
}

test "an assumed request is never left out as too wide" with scenarios {
  example.after_link(() => {
    expect example.run("plan --neighbors 1 --widest 0 --budget 5k").stdout
      .contains("too wide: 0\ncrowding score: 8 -> 2 (-75.0%)\n")
  })
}

test "a move that would raise the logged part isn't made, but a swap is" with scenarios {
  balanced.after_link(() => {
    barred = balanced.run("apply --patches log.csv --neighbors 1 --budget 1000").stdout
    expect barred.contains("steps: 0 moves, 0 swaps\n") and barred.contains("score: 4, unchanged\n")

    swapped = balanced.run("{apply_example} --neighbors 1").stdout
    expect swapped.contains("steps: 0 moves, 1 swap\n")
    expect swapped.contains("crowding score: 4 -> 2 (-50.0%)\nof which logged: 2, unchanged\n")
    balanced.expect_whole_tiles()
  })
}

test "a request that's left out bars no move, and its reads may rise" with scenarios {
  balanced.after_link(() => {
    result = balanced.run("apply --patches log.csv --neighbors 1 --widest 10 --budget 1000")
    expect result.exit_code == 0 and result.stdout.ends_with("""
      steps: 1 move, 0 swaps
      bytes copied: 1,000 of 1,000
      requests left out as too wide: 1
      crowding score: 2 -> 0 (-100.0%)
      of which logged: 0, unchanged
      reads from each request's busiest disk: 2 -> 3 (+50.0%)

      """)
  })
}

test "the logged and the assumed requests count together toward an overflow" with scenarios {
  example.after_link(() => {
    // The four assumed requests have the same tiles as the logged ones.
    most = Int.max_value() / 32
    write_file("log.csv", "ra,dec,radius,count\n0,0,2,{most - 4}\n")
    expect example.run("{plan_example} --neighbors 3").stdout
      .contains("score: {(6 * most).with_commas()} -> {(2 * most).with_commas()} (-66.7%)\n")

    write_file("log.csv", "ra,dec,radius,count\n0,0,2,{most - 3}\n")
    expect example.run("{plan_example} --neighbors 3") == CommandResult {
      exit_code: 2,
      stderr: "skyspread: --neighbors: the crowding score could overflow 63 bits\n",
    }
  })
}

test "a plan needs a log or neighbors" with scenarios {
  example.after_link(() => {
    others = each("", "--widest 2 --trial log.csv")
    result = example.run("{each("plan", "apply")} --budget 5k {others}")
    expect result.exit_code == 2 and result.stderr.contains("give --patches, --neighbors or both")
  })
}

test "an assumed request may have 512 tiles, and the first with more is named" with scenarios {
  example.after_link(() => {
    count = each(512, 513)
    var table_text = example.tiles_table()
    for number in reverse 0..count {
      table_text.add("pile/{number},90,45\n")
      write_file("old/pile/{number}", "x")
    }

    write_file("tiles.csv", table_text)
    expect example.run("link").exit_code == 0
    result = example.run("plan --neighbors 0 --budget 5k")
    if count == 512 {
      expect result.exit_code == 0 and result.stdout.contains("steps: 256 moves, 0 swaps\n")
    } else {
      expect result == CommandResult {
        exit_code: 2,
        stderr: "skyspread: --neighbors: the request around pile/512 would have over 512 tiles\n",
      }
    }
  })
}

test "bad input leaves half a swap as it is, and other options finish it" with scenarios {
  balanced.after_link(() => {
    run = balanced.with_limits(old_is_full).start("{apply_example} --neighbors 1 --linger 10s")
    wait(5s)
    run.signal(:kill)
    _ = run.wait_for_exit(1m)

    write_file("bad.csv", "ra,dec,radius\n0,91,1\n")
    write_file("huge.csv", "ra,dec,radius,count\n10,0,11,{Int.max_value() / 32}\n")
    changes = main_host().edit_disk((edit disk) => disk.changes_tried)
    bad = each("log.csv --trial bad.csv", "log.csv --widest 181", "huge.csv --neighbors 20")
    expect balanced.run("apply --budget 5k --patches {bad}").exit_code == 2
    expect main_host().edit_disk((edit disk) => disk.changes_tried) == changes

    result = balanced.run(only_recover)
    expect result.exit_code == 0 and result.stdout.starts_with("finished an interrupted swap (")
    expect result.stdout.contains("crowding score: 2, unchanged\n")
    balanced.expect_whole_tiles()
  })
}
