// How long old copies stay, and how their waits overlap.
import io
import server/scenarios { read_file, remove_file, wait }
import ./machine {
  bytes_on, disk_of, exit_after, names_on, on_machine, overwrite_old_copy, point_link, replace_file,
}
import ./pauses { between_moves }
import ./surveys {
  SampleTile, Survey, apply_all, apply_one_move, example, example_report, expect_example_is_spread,
  only_recover, slow_example, small, swap_example,
}

test "the old copy lingers for a reader who has only read the link" with scenarios {
  small.after_link(() => {
    (option, nearly_over) = each(("--linger 10s", 9900ms), ("", 90ms))
    run = small.start("{apply_all} {option}")
    while on_machine(() => io.real_path("sky/r/w1")) != "/here/b/r/w1" { wait(1ms) }
    wait(nearly_over)
    expect read_file("a/r/w1") == small.contents_of("r/w1")
    expect run.wait_for_exit(1m) == 0
  })
}

test "two old copies linger at once" with scenarios {
  example.after_link(() => {
    run = example.start(slow_example)
    wait(1500ms)
    for name in ["r/w1", "r/w2"] {
      expect disk_of(name) == "new" and read_file("old/{name}") == example.contents_of(name)
    }

    expect exit_after(run, 1500ms) == 0 and run.stdout() == example_report and run.stderr() == ""
    expect_example_is_spread()
  })
}

test "twenty moves take one linger" with scenarios {
  tiles = List.filled_by(40, tile => SampleTile {
    name: "t{tile}",
    ra: F64(tile / 2),
    disk: "old",
    contents: "{tile}".pad_end(1000, '.'),
  })

  survey = Survey { ..example, tiles }
  survey.after_link(() => {
    run = survey.start("apply --neighbors 0 --budget 1M --linger 2s")
    expect exit_after(run, 2s) == 0 and run.stdout().contains("steps: 20 moves, 0 swaps\n")
    expect run.stdout().contains("crowding score: 40 -> 0 (-100.0%)\n")
    expect bytes_on("old") == 20_000 and bytes_on("new") == 20_000
  })
}

test "a swap takes one linger, or two if its second half needs the first's room" with scenarios {
  swap_example.after_link(() => {
    (limit, time) = each((1_000_000, 3s), (3000, 3s), (2999, 6s))
    survey = swap_example.with_limits([limit, 1_000_000])
    run = survey.start(slow_example)
    expect exit_after(run, time) == 0 and run.stdout().contains("steps: 0 moves, 1 swap\n")
    expect run.stdout().contains("crowding score: 12 -> 10 (-16.7%)\n")
    expect bytes_on("old") == 2000 and bytes_on("new") == 2000
  })
}

type LinkChange = pointed_back | back_and_forth | saved_over | removed

test "an old copy stays if its link hasn't led to the new one for the whole linger" with scenarios {
  small.after_link(() => {
    run = small.start("{apply_one_move} --linger 10s")
    wait(5s)
    change = each(LinkChange.all)
    match change {
      :pointed_back | :back_and_forth => point_link("r/w1", "a")
      :saved_over => replace_file("sky/r/w1", "mine")
      :removed => on_machine(() => io.remove("sky/r/w1"))
    }

    wait(3s)
    if change is :back_and_forth { point_link("r/w1", "b") }
    expect run.wait_for_exit(1m) == 1
    expect run.stderr()
      == "skyspread: the link /here/sky/r/w1 was replaced during its move, so both copies were kept\n"
    expect read_file("a/r/w1") == small.contents_of("r/w1")
      and read_file("b/r/w1") == small.contents_of("r/w1")

    point_link("r/w1", "a")
    expect small.run(only_recover).exit_code == 0 and names_on("b") == ""
    small.expect_whole_tiles()
  })
}

test "an old copy that's changed while it lingers is kept" with scenarios {
  example.after_link(() => {
    run = example.start(slow_example)
    wait(1500ms)
    on_machine(() => io.open_to_write("old/r/w1", create: false).write_at(0, "!"))
    expect run.wait_for_exit(1m) == 1
    expect run.stderr()
      == "skyspread: both /here/new/r/w1 and /here/old/r/w1 were kept: they differ\n"
    expect read_file("old/r/w1") == "!/w1".pad_end(1000, '.') and disk_of("r/w1") == "new"
    example.expect_whole_tiles()

    remove_file("old/r/w1")
    expect example.run(slow_example).exit_code == 0
    expect_example_is_spread()
  })
}

test "no further step begins once two copies are found to differ" with scenarios {
  between_moves(small, "{apply_all} --linger 0s", overwrite_old_copy, result => {
    expect result.exit_code == 1 and result.stderr.ends_with("/a/r/w1 were kept: they differ\n")
    expect names_on("b") == "r/w1" and read_file("a/r/w1") == "new text!!"
  })
}
