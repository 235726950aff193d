// These tests run the real main on a simulated machine.
import file_details
import io
import system
import server/scenarios {
  CommandResult, check_concurrent, main_host, read_file, remove_file, run_command, start_command,
  wait, write_file,
}
import ./scenes/interruptions {
  Work, expect_only_my_copies_stay, interrupt_and_rerun, kill_after, with_half_a_swap,
  with_half_a_swap_and_its_old_copy, with_old_copies, with_work,
}
import ./scenes/machine {
  back_up, change_times, disk_of, exit_after, files_on, kept_line, names_on, on_machine, other_disk,
  point_link, replace_file, set_folder, through_link,
}
import ./scenes/pauses { after_each_kill, kill_at, try_operations }
import ./scenes/surveys {
  Survey, apply_all, apply_example, apply_one_move, example, expect_example_is_spread, old_is_full,
  only_recover, plan_all, slow_example, small, small_report, snug, swap_example, tight, tiles_on,
}

pub fn on_a_new_machine(files: [(Str, [u8])], scene: fn()) {
  scenarios.run(main, autostart: false, files: files, scene)
}

test "a bad table or command line exits with 2" with scenarios {
  small.before_link(() => {
    disks = each("", "--disk a", "--disk a --limit lots", "--disk a --limit=-1")
    expect run_command("link --tiles tiles.csv --links sky {disks}").exit_code == 2
    write_file("tiles.csv", "name,ra\n")
    expect small.run("link") == CommandResult {
      exit_code: 2,
      stderr: "skyspread: tiles.csv: the first line has no column named dec\n",
    }
  })
}

test "two commands at once act as if one ran after the other" with scenarios {
  small.after_link(() => {
    other = small.arguments(each(apply_all, "check", "link"))
    check_concurrent(small.arguments(apply_all), other, reads: [small.arguments("check")], busy: [
      "another run",
    ])
  })
}

test "half a swap is finished, on the budget of the run that began it" with scenarios {
  with_half_a_swap(() => {
    expect small.run("check").stderr
      == "skyspread: the move of far was interrupted, and apply will deal with it\n"
    expect small.run(only_recover).stdout
      .starts_with("finished an interrupted swap (10 bytes, outside the budget)\n")
    expect names_on("b") == "r/w1"
    small.expect_whole_tiles()
  })
}

test "half a swap is left if the rest would break a limit" with scenarios {
  with_half_a_swap(() => {
    expect small.with_limits([50, 9])
      .run(only_recover).stdout
      .starts_with("left an interrupted swap half made")
    small.with_limits([50, 9]).expect_rules_hold()
  })
}

test "a swap whose first link hadn't changed is undone, and not finished" with scenarios {
  after_each_kill(scene => tight.after_link(scene), tight.arguments(apply_all), () => {
    if disk_of("far") != "b" { return }
    result = small.run(only_recover)
    expect result.stdout.starts_with("cleared up after an interrupted step\n")
      and result.stderr == ""
    expect names_on("a") == "e2 r/e1 r/w1 r/w2" and names_on("b") == "far"
    tight.expect_whole_tiles()
  })
}

test "a step is recovered on its own disks, in whatever order they're listed" with scenarios {
  with_half_a_swap_and_its_old_copy(() => {
    disks = "--disk b --limit 10 --disk a --limit 50"
    expect run_command("{only_recover} --tiles tiles.csv --links sky {disks}").exit_code == 0
    expect names_on("a") == "e2 far r/e1 r/w2" and names_on("b") == "r/w1"
    small.expect_whole_tiles()
  })
}

test "a step isn't recovered without both of its disks" with scenarios {
  with_half_a_swap(() => {
    record = read_file("sky/.skyspread/step.json")
    expect run_command("{only_recover} --tiles tiles.csv --links sky --disk a --limit 99")
      == CommandResult {
        exit_code: 1,
        stderr: "skyspread: an interrupted step needs the disk /here/b, which isn't listed\n",
      }

    expect read_file("sky/.skyspread/step.json") == record and record is not none
  })
}

test "a damaged record stops the run, and is kept" with scenarios {
  small.after_link(() => {
    record = each(
      "",
      `{"tile":"far","from":"/here/a","to":"/here/a"}`,
      `{"tile":"../far","from":"/here/a","to":"/here/b"}`,
    )
    write_file("sky/.skyspread/step.json", record)
    result = small.run(apply_all)
    expect result.exit_code == 1 and result.stderr.contains("step.json can't be read")
    expect read_file("sky/.skyspread/step.json") == record and names_on("b") == ""
  })
}

test "a recovery lingers too, since the link may have only just changed" with scenarios {
  with_half_a_swap_and_its_old_copy(() => {
    run = small.start("{only_recover} --linger 10s")
    wait(9s)
    expect read_file("b/far") == small.contents_of("far")
    expect run.wait_for_exit(1m) == 0 and read_file("b/far") is none
  })
}

test "whatever fails in a recovery, the next one finishes" with scenarios {
  with_half_a_swap_and_its_old_copy(() => {
    interrupt_and_rerun(tight)
    expect names_on("a") == "e2 far r/e1 r/w2" and names_on("b") == "r/w1"
  })
}

test "a second copy is kept if it differs from the linked one" with scenarios {
  with_half_a_swap(() => {
    write_file("b/far", "far......!")
    expect small.run(only_recover) == CommandResult {
      exit_code: 1,
      stderr: "skyspread: both /here/a/far and /here/b/far were kept: they differ\n",
    }

    expect read_file("b/far") == "far......!" and names_on("b") == "far"
  })
}

// One of each pair moves.
const three_pairs = Survey {
  ..small,
  tiles: tiles_on("a", 10, [
    ("r/w1", 10.0),
    ("r/e1", 10.0),
    ("r/w2", 20.0),
    ("r/e2", 20.0),
    ("top", 30.0),
    ("far", 30.0),
  ]),
  log: "ra,dec,radius,count\n10,0,1,3\n20,0,1,2\n30,0,1,1\n",
}

test "several old copies are cleared up with one wait" with scenarios {
  with_old_copies(three_pairs, ["r/w1", "r/w2", "top"], () => {
    run = three_pairs.start("{only_recover} --linger 10s")
    wait(9900ms)
    expect names_on("a") == "far r/e1 r/e2 r/w1 r/w2 top"
    expect run.wait_for_exit(1s) == 0 and names_on("a") == "far r/e1 r/e2"
    expect run.stdout().starts_with("cleared up after an interrupted step\ndisk ")
    expect read_file("sky/.skyspread/step.json") is none
  })
}

test "an old copy that has to stay doesn't hold up the others" with scenarios {
  with_old_copies(three_pairs, ["r/w1", "r/w2", "top"], () => {
    stuck = each("r/w1", "r/w2", "top")
    if each(false, true) { write_file("a/{stuck}", "edited") } else { point_link(stuck, "c") }
    result = three_pairs.run(apply_all)
    expect result.exit_code == 1 and result.stdout == "" and result.stderr.contains(stuck)
    for name in ["r/w1", "r/w2", "top"] {
      expect (read_file("a/{name}") is not none) == (name == stuck)
    }

    expect three_pairs.run("check").stderr
      .starts_with("skyspread: the move of {stuck} was interrupted")
  })
}

test "a copy of mine is kept, even where an old one was cleared up" with scenarios {
  with_old_copies(small, ["r/w1", "r/w2"], () => {
    write_file("a/r/w2", "edited")
    expect small.run(only_recover).exit_code == 1

    write_file("a/r/w1", small.contents_of("r/w1"))
    if each(false, true) { remove_file("a/r/w2") } else { remove_file("sky/.skyspread/step.json") }
    expect small.run(only_recover).exit_code == 0
      and read_file("a/r/w1") == small.contents_of("r/w1")
  })
}

test "old copies are cleared up after they have filled the file system" with scenarios {
  survey = small.with_tile_size(5000).with_limits([99_000, 99_000])
  survey.after_link(() => {
    main_host().edit_disk((edit disk) => disk.free_bytes = 8000)
    command = "apply --patches log.csv --budget 1M"
    result = survey.run(command)
    expect result.exit_code == 1 and result.stderr.contains("full") and names_on("b") == "r/w1"
    expect survey.run(command).exit_code == 0
    expect names_on("a") == "e2 far r/e1" and names_on("b") == "r/w1 r/w2"
  })
}

test "whatever fails as several old copies are cleared up, the next run finishes" with scenarios {
  with_old_copies(small, ["r/w1", "r/w2"], () => {
    interrupt_and_rerun(snug)
    expect names_on("a") == "e2 far r/e1" and names_on("b") == "r/w1 r/w2"
  })
}

test "the draft of an abandoned step doesn't stop the next run" with scenarios {
  small.after_link(() => {
    write_file("b/r/.skyspread-draft", "r/w1.")
    expect small.run(apply_all) == CommandResult { stdout: small_report }
  })
}

test "wherever a step is abandoned, the next run succeeds" with scenarios {
  small.after_link(() => {
    _ = simulate(() => small.run(apply_one_move))
    on_machine(() => io.remove("sky/.skyspread/step.json"))
    expect small.run(apply_all).exit_code == 0
    small.expect_whole_tiles()
    expect not names_on("b").contains(".skyspread")
  })
}

test "half a swap is left if its second half no longer matches" with scenarios {
  tight.after_link(() => {
    run = tight.start("{apply_all} --linger 10s")
    wait(5s)
    set_folder("b/r", 0o700)
    if each(false, true) { run.signal(:kill) } else { expect run.wait_for_exit(1m) == 1 }

    result = tight.run(only_recover)
    expect result.exit_code == 0
    expect result.stdout.lines()[0]
      == "left an interrupted swap half made, since /here/a/r and /here/b/r differ in who may enter"
    expect names_on("b") == "" and read_file("sky/.skyspread/step.json") is none
    tight.expect_whole_tiles()
  })
}

test "the copy that finishes a swap is reported, outside the budget" with scenarios {
  swap_example.after_link(() => {
    planned = swap_example.run("plan --patches log.csv --budget 5k").stdout
    expect planned.contains("steps: 0 moves, 1 swap\n") and planned.contains("score: 12 -> 10 ")

    run = swap_example.with_limits(old_is_full).start("{apply_example} --linger 10s")
    wait(5s)
    run.signal(:kill)
    result = swap_example.run(only_recover)
    expect result.stdout.starts_with(
      "finished an interrupted swap (1,000 bytes, outside the budget)\n"
    )
    expect result.stdout.contains("bytes copied: 0 of 0\ncrowding score: 10, unchanged\n")
    expect result.exit_code == 0
    swap_example.expect_whole_tiles()
  })
}

// Adds up the N of each "(N bytes, …)" in these lines.
fn bytes_listed(lines: [Str]) -> Int {
  lines.filter(line => line.contains(" bytes, ")).sum(line => {
    line.cut('(').1?.cut(' ').0.to_int() else panic("a size follows the bracket")
  })
}

test "wherever a swap was stopped, the next run reports each byte that it copies" with scenarios {
  tight.before_link(() => {
    // The swap's tiles differ in size, so the report can't give one for the other.
    write_file("b/far", "thirteen long")
    survey = tight.with_limits([53, 13])
    expect survey.run("link").exit_code == 0
    _ = simulate(() => survey.run(apply_all))

    homes = survey.names().map(name => disk_of(name))
    result = survey.run(each(apply_all, only_recover))
    var copied = 0
    for tile, name in survey.names() {
      if disk_of(name) != homes[tile] {
        copied += through_link(name)?.size else panic("it's whole")
      }
    }

    lines = result.stdout.lines()
    expect result.exit_code == 0 and bytes_listed(lines) == copied
    outside = bytes_listed(lines.filter(line => line.ends_with("outside the budget)")))
    expect result.stdout.contains("bytes copied: {copied - outside} of ")
  })
}

test "no command reads a file that lies beside the disks" with scenarios {
  survey = example.with_disk("more")
  example.after_link(() => {
    on_machine(() => io.make_folders("more"))

    // From here on, a run that touched the file would wait for ever.
    write_file("private.txt", "secret")
    expect main_host().edit_disk((edit disk) => disk.stall("private.txt"))
    for command in ["link", "check", plan_all, apply_example] {
      expect survey.start(command).wait_for_exit(1m) == 0
    }

    second_tree = run_command("link --tiles tiles.csv --links other --disk old/r --limit 1M")
    expect second_tree.exit_code == 1 and second_tree.stderr.contains("overlaps /here/old/")
  })
}

test "a recovery finishes half a swap during its one wait, if there's room" with scenarios {
  with_half_a_swap_and_its_old_copy(() => {
    (limit, time) = each((20, 10s), (19, 20s))
    run = small.with_limits([50, limit]).start("{only_recover} --linger 10s")
    expect exit_after(run, time) == 0 and run.stdout().starts_with("finished an interrupted swap")
    expect names_on("a") == "e2 far r/e1 r/w2" and names_on("b") == "r/w1"
  })
}

test "a swap that can't be finished doesn't keep an old copy from going" with scenarios {
  with_half_a_swap_and_its_old_copy(() => {
    write_file("b/r/w1", "mine")
    expect small.run(only_recover).exit_code == 1
    expect names_on("b") == "r/w1" and read_file("b/r/w1") == "mine"
  })
}

test "the old copies of a killed run are cleared up together" with scenarios {
  example.after_link(() => {
    killed = example.start(slow_example)
    wait(1500ms)
    killed.signal(:kill)
    run = example.start("{only_recover} --linger 3s")
    expect exit_after(run, 3s) == 0
    expect run.stdout().starts_with("cleared up after an interrupted step\ndisk ")
    expect run.stdout().contains("crowding score: 2, unchanged\n")
    expect_example_is_spread()
  })
}

test "my own copy stays, after a run was killed as it copied that tile" with scenarios {
  after_each_kill(scene => example.after_link(scene), example.arguments(apply_example), () => {
    if read_file("new/r/.skyspread-draft") is none or read_file("new/r/w1") is not none { return }
    for name in ["r/w1", "r/w2"] { write_file("new/{name}", example.contents_of(name)) }
    result = example.run(only_recover)
    expect result.exit_code == 0 and result.stdout.contains("crowding score: 11, unchanged\n")
    expect names_on("new") == "r/w1 r/w2" and example.names().all(name => disk_of(name) == "old")
  })
}

test "wherever a run is killed, the next removes its copies and none of mine" with scenarios {
  work = each(Work.all)
  command = if work is :second_half { only_recover } else { "apply --patches log.csv --budget 20" }
  survey = if work is :one_swap { tight } else { small }
  after_each_kill(
    scene => with_work(work, scene),
    survey.arguments(command),
    expect_only_my_copies_stay,
  )
}

type Meanwhile = first_run | no_run | recovery

test "a copy of mine that takes the place of an old one is kept, and named" with scenarios {
  small.after_link(() => {
    (command, meanwhile) = (small.arguments("{apply_all} --linger 10s"), each(Meanwhile.all))
    if meanwhile is not :first_run { kill_after(3s, command) }
    running = if meanwhile is :no_run { none } else { some(start_command(command)) }
    wait(3s)
    remove_file("a/r/w1")
    back_up("r/w1", "a")
    run = running else start_command(command)
    expect run.wait_for_exit(1m) == 0 and run.stderr() == kept_line("a/r/w1")
    expect names_on("a") == "e2 far r/e1 r/w1" and names_on("b") == "r/w1 r/w2"
    expect small.run(only_recover).stderr == "" and read_file("a/r/w1") is not none
  })
}

test "the original stays if I finish a killed run's move myself" with scenarios {
  after_each_kill(scene => small.after_link(scene), small.arguments(apply_one_move), () => {
    if read_file("b/r/.skyspread-draft") != "" { return }
    back_up("r/w1", "b")
    point_link("r/w1", "b")
    result = small.run(only_recover)
    expect result.exit_code == 0 and result.stderr == kept_line("a/r/w1")
    expect names_on("a") == "e2 far r/e1 r/w1 r/w2" and names_on("b") == "r/w1"
  })
}

test "half a swap is left if a copy of mine has its second tile's new name" with scenarios {
  with_half_a_swap(() => {
    back_up("r/w1", "b")
    result = small.run(only_recover)
    expect result.exit_code == 0 and result.stderr == kept_line("b/r/w1")
    expect result.stdout.lines()[0]
      == "left an interrupted swap half made, since /here/b/r/w1 is in the way"
    expect names_on("b") == "r/w1" and disk_of("r/w1") == "a"
  })
}

test "an old copy that a power cut brings back is removed, or named if it looks newer"
    with scenarios {
  small.after_link(() => {
    kill_after(3s, small.arguments("{apply_all} --linger 10s"))
    before = change_times(["a"])
    on_machine(() => io.remove("a/r/w1", durable: false))
    seed = each(0..8)
    main_host().edit_disk((edit disk) => disk.restart(seed))
    is_newer =
      change_times(["a"]).get("a/r/w1") is some(time) and some(time) != before.get("a/r/w1")

    result = small.run(only_recover)
    expect result.exit_code == 0 and (read_file("a/r/w1") is not none) == is_newer
    expect result.stderr == if is_newer { kept_line("a/r/w1") } else { "" }
  })
}

test "two tiles that are one file both lose their old copies" with scenarios {
  small.after_link(() => {
    remove_file("a/r/w2")
    on_machine(() => file_details.make_hard_link("a/r/w1", "a/r/w2"))
    expect small.run(apply_all) == CommandResult { stdout: small_report }
    expect names_on("a") == "e2 far r/e1"
  })
}

// Both old copies of the swap are lingering when its run is killed.
fn with_a_killed_swap(scene: fn()) {
  swap_example.after_link(() => {
    run = swap_example.start(slow_example)
    wait(1s)
    expect run.stdout().starts_with("swap r/w2 on old with r/e1 on new ")
    run.signal(:kill)
    _ = run.wait_for_exit(1m)
    scene()
  })
}

test "a swap's second old copy goes, though I've pointed its first link back" with scenarios {
  with_a_killed_swap(() => {
    point_link("r/w2", "old")
    result = swap_example.run(only_recover)
    expect result.exit_code == 0 and result.stdout.contains("crowding score: 16, unchanged\n")
    expect result.stdout.starts_with("cleared up after an interrupted step\n")
    expect names_on("old") == "r/e1 r/w1 r/w2" and names_on("new") == "r/e2"
  })
}

test "a swap's second old copy goes, though I've removed its first link" with scenarios {
  with_a_killed_swap(() => {
    on_machine(() => io.remove("sky/r/w2"))
    result = swap_example.run(only_recover)
    expect result.exit_code == 1 and result.stderr == "skyspread: the tile r/w2 has no link yet\n"
    expect names_on("old") == "r/e1 r/w1 r/w2" and names_on("new") == "r/e2 r/w2"
    expect disk_of("r/e1") == "old"
  })
}

type Mishap = pointed_back | pointed_elsewhere | unlinked | saved_over | copy_removed | copy_edited

fn befall(name: Str, mishap: Mishap) {
  linked = "{disk_of(name)}/{name}"
  match mishap {
    :pointed_back => point_link(name, other_disk(name))
    :pointed_elsewhere => point_link(name, "c")
    :unlinked => on_machine(() => io.remove(system.any_path("sky/{name}")))
    :saved_over => replace_file("sky/{name}", "mine")
    :copy_removed => remove_file(linked)
    :copy_edited => write_file(linked, "edited")
  }
}

// Returns the first file operation of a swap at which each arrangement of its files is found.
fn stages_of_a_swap() -> List<Int> {
  var stages = Map<Text, Int>()
  try_operations(
    scene => swap_example.after_link(scene),
    operation => {
      was_killed = kill_at(operation, swap_example.arguments(apply_example))
      if read_file("sky/.skyspread/step.json")?.lines().size is some(lines) {
        stage = "{lines} {files_on("old")} {files_on("new")} {disk_of("r/w2")} {disk_of("r/e1")}"
        _ = stages.get_or_insert(stage, operation)
        expect was_killed  // A run that ends leaves no record.
      }

      was_killed
    },
  )

  stages.values()
}

fn expect_other_is_cleared(operation: Int, victim: Str, mishap: Mishap, other: Str) {
  swap_example.after_link(() => {
    kill_at(operation, swap_example.arguments(apply_example))
    befall(victim, mishap)
    _ = swap_example.run(only_recover)
    expect through_link(other) == swap_example.contents_of(other)
    expect read_file("{other_disk(other)}/{other}") is none
    expect not "{names_on("old")} {names_on("new")}".contains(".skyspread")
  })
}

test "wherever a swap is killed, each tile is cleared up whatever becomes of the other"
    with scenarios {
  for operation in stages_of_a_swap() {
    for mishap in Mishap.all {
      expect_other_is_cleared(operation, "r/w2", mishap, "r/e1")
      expect_other_is_cleared(operation, "r/e1", mishap, "r/w2")
    }
  }
}
