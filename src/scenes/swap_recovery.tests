// Recovering from an interrupted swap: finishing half of one, and clearing up each tile.
import io
import system
import server/scenarios { read_file, remove_file, wait, write_file }
import ./interruptions { interrupt_and_rerun, with_half_a_swap, with_half_a_swap_and_its_old_copy }
import ./machine {
  back_up, disk_of, exit_after, files_on, kept_line, names_on, on_machine, other_disk, point_link,
  replace_file, set_folder, through_link,
}
import ./pauses { after_each_kill, kill_at, try_operations }
import ./surveys {
  apply_all, apply_example, old_is_full, only_recover, slow_example, small, swap_example, tight,
}

test "half a swap is finished, on the budget of the run that began it" with scenarios {
  with_half_a_swap(() => {
    expect small.run("check").stderr
      == "skyspread: the move of far was interrupted, and apply will deal with it\n"
    expect small.run(only_recover).stdout
      .starts_with("finished an interrupted swap (10 bytes, outside the budget)\n")
    expect names_on("b") == "r/w1"
    small.expect_whole_tiles()
  })
}

test "the copy that finishes a swap is reported, outside the budget" with scenarios {
  swap_example.after_link(() => {
    planned = swap_example.run("plan --patches log.csv --budget 5k").stdout
    expect planned.contains("steps: 0 moves, 1 swap\n") and planned.contains("score: 12 -> 10 ")

    run = swap_example.with_limits(old_is_full).start("{apply_example} --linger 10s")
    wait(5s)
    run.signal(:kill)
    result = swap_example.run(only_recover)
    expect result.stdout.starts_with(
      "finished an interrupted swap (1,000 bytes, outside the budget)\n"
    )
    expect result.stdout.contains("bytes copied: 0 of 0\ncrowding score: 10, unchanged\n")
    expect result.exit_code == 0
    swap_example.expect_whole_tiles()
  })
}

// Adds up the N of each "(N bytes, …)" in these lines.
fn bytes_listed(lines: [Str]) -> Int {
  lines.filter(line => line.contains(" bytes, ")).sum(line => {
    line.cut('(').1?.cut(' ').0.to_int() else panic("a size follows the bracket")
  })
}

test "wherever a swap was stopped, the next run reports each byte that it copies" with scenarios {
  tight.before_link(() => {
    // The swap's tiles differ in size, so the report can't give one for the other.
    write_file("b/far", "thirteen long")
    survey = tight.with_limits([53, 13])
    expect survey.run("link").exit_code == 0
    _ = simulate(() => survey.run(apply_all))

    homes = survey.names().map(name => disk_of(name))
    result = survey.run(each(apply_all, only_recover))
    var copied = 0
    for tile, name in survey.names() {
      if disk_of(name) != homes[tile] {
        copied += through_link(name)?.size else panic("it's whole")
      }
    }

    lines = result.stdout.lines()
    expect result.exit_code == 0 and bytes_listed(lines) == copied
    outside = bytes_listed(lines.filter(line => line.ends_with("outside the budget)")))
    expect result.stdout.contains("bytes copied: {copied - outside} of ")
  })
}

test "a recovery finishes half a swap during its one wait, if there's room" with scenarios {
  with_half_a_swap_and_its_old_copy(() => {
    (limit, time) = each((20, 10s), (19, 20s))
    run = small.with_limits([50, limit]).start("{only_recover} --linger 10s")
    expect exit_after(run, time) == 0 and run.stdout().starts_with("finished an interrupted swap")
    expect names_on("a") == "e2 far r/e1 r/w2" and names_on("b") == "r/w1"
  })
}

test "half a swap is left if the rest would break a limit" with scenarios {
  with_half_a_swap(() => {
    expect small.with_limits([50, 9])
      .run(only_recover).stdout
      .starts_with("left an interrupted swap half made")
    small.with_limits([50, 9]).expect_rules_hold()
  })
}

test "half a swap is left if its second half no longer matches" with scenarios {
  tight.after_link(() => {
    run = tight.start("{apply_all} --linger 10s")
    wait(5s)
    set_folder("b/r", 0o700)
    if each(false, true) { run.signal(:kill) } else { expect run.wait_for_exit(1m) == 1 }

    result = tight.run(only_recover)
    expect result.exit_code == 0
    expect result.stdout.lines()[0]
      == "left an interrupted swap half made, since /here/a/r and /here/b/r differ in who may enter"
    expect names_on("b") == "" and read_file("sky/.skyspread/step.json") is none
    tight.expect_whole_tiles()
  })
}

test "half a swap is left if a copy of mine has its second tile's new name" with scenarios {
  with_half_a_swap(() => {
    back_up("r/w1", "b")
    result = small.run(only_recover)
    expect result.exit_code == 0 and result.stderr == kept_line("b/r/w1")
    expect result.stdout.lines()[0]
      == "left an interrupted swap half made, since /here/b/r/w1 is in the way"
    expect names_on("b") == "r/w1" and disk_of("r/w1") == "a"
  })
}

test "a swap that can't be finished doesn't keep an old copy from going" with scenarios {
  with_half_a_swap_and_its_old_copy(() => {
    write_file("b/r/w1", "mine")
    expect small.run(only_recover).exit_code == 1
    expect names_on("b") == "r/w1" and read_file("b/r/w1") == "mine"
  })
}

test "a swap whose first link hadn't changed is undone, and not finished" with scenarios {
  after_each_kill(scene => tight.after_link(scene), tight.arguments(apply_all), () => {
    if disk_of("far") != "b" { return }
    result = small.run(only_recover)
    expect result.stdout.starts_with("cleared up after an interrupted step\n")
      and result.stderr == ""
    expect names_on("a") == "e2 r/e1 r/w1 r/w2" and names_on("b") == "far"
    tight.expect_whole_tiles()
  })
}

test "whatever fails in a recovery, the next one finishes" with scenarios {
  with_half_a_swap_and_its_old_copy(() => {
    interrupt_and_rerun(tight)
    expect names_on("a") == "e2 far r/e1 r/w2" and names_on("b") == "r/w1"
  })
}

// Both old copies of the swap are lingering when its run is killed.
fn with_a_killed_swap(scene: fn()) {
  swap_example.after_link(() => {
    run = swap_example.start(slow_example)
    wait(1s)
    expect run.stdout().starts_with("swap r/w2 on old with r/e1 on new ")
    run.signal(:kill)
    _ = run.wait_for_exit(1m)
    scene()
  })
}

test "a swap's second old copy goes, though I've pointed its first link back" with scenarios {
  with_a_killed_swap(() => {
    point_link("r/w2", "old")
    result = swap_example.run(only_recover)
    expect result.exit_code == 0 and result.stdout.contains("crowding score: 16, unchanged\n")
    expect result.stdout.starts_with("cleared up after an interrupted step\n")
    expect names_on("old") == "r/e1 r/w1 r/w2" and names_on("new") == "r/e2"
  })
}

test "a swap's second old copy goes, though I've removed its first link" with scenarios {
  with_a_killed_swap(() => {
    on_machine(() => io.remove("sky/r/w2"))
    result = swap_example.run(only_recover)
    expect result.exit_code == 1 and result.stderr == "skyspread: the tile r/w2 has no link yet\n"
    expect names_on("old") == "r/e1 r/w1 r/w2" and names_on("new") == "r/e2 r/w2"
    expect disk_of("r/e1") == "old"
  })
}

type Mishap = pointed_back | pointed_elsewhere | unlinked | saved_over | copy_removed | copy_edited

fn befall(name: Str, mishap: Mishap) {
  linked = "{disk_of(name)}/{name}"
  match mishap {
    :pointed_back => point_link(name, other_disk(name))
    :pointed_elsewhere => point_link(name, "c")
    :unlinked => on_machine(() => io.remove(system.any_path("sky/{name}")))
    :saved_over => replace_file("sky/{name}", "mine")
    :copy_removed => remove_file(linked)
    :copy_edited => write_file(linked, "edited")
  }
}

// Returns the first file operation of a swap at which each arrangement of its files is found.
fn stages_of_a_swap() -> List<Int> {
  var stages = Map<Text, Int>()
  try_operations(
    scene => swap_example.after_link(scene),
    operation => {
      was_killed = kill_at(operation, swap_example.arguments(apply_example))
      if read_file("sky/.skyspread/step.json")?.lines().size is some(lines) {
        stage = "{lines} {files_on("old")} {files_on("new")} {disk_of("r/w2")} {disk_of("r/e1")}"
        _ = stages.get_or_insert(stage, operation)
        expect was_killed  // A run that ends leaves no record.
      }

      was_killed
    },
  )

  stages.values()
}

fn expect_other_is_cleared(operation: Int, victim: Str, mishap: Mishap, other: Str) {
  swap_example.after_link(() => {
    kill_at(operation, swap_example.arguments(apply_example))
    befall(victim, mishap)
    _ = swap_example.run(only_recover)
    expect through_link(other) == swap_example.contents_of(other)
    expect read_file("{other_disk(other)}/{other}") is none
    expect not "{names_on("old")} {names_on("new")}".contains(".skyspread")
  })
}

test "wherever a swap is killed, each tile is cleared up whatever becomes of the other"
    with scenarios {
  for operation in stages_of_a_swap() {
    for mishap in Mishap.all {
      expect_other_is_cleared(operation, "r/w2", mishap, "r/e1")
      expect_other_is_cleared(operation, "r/e1", mishap, "r/w2")
    }
  }
}
