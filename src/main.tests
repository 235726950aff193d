// These tests run the real main on a simulated machine.
import file_details
import io
import system
import unix { FileControl, FileInfo }
import server/scenarios {
  CommandResult, check_concurrent, main_host, power_loss, read_file, remove_file, run_command,
  start_command, wait, write_file,
}
import ./scenes/interruptions {
  Work, expect_only_my_copies_stay, interrupt_and_rerun, kill_after, survey_for, with_half_a_swap,
  with_half_a_swap_and_its_old_copy, with_old_copies, with_work,
}
import ./scenes/machine {
  back_up, bytes_on, change_times, disk_of, exit_after, files_on, finish_torn_removal,
  has_drafted_link, kept_line, names_on, on_machine, other_disk, overwrite_old_copy, point_link,
  replace_file, set_folder, through_link,
}
import ./scenes/pauses {
  after_each_kill, at_each_operation, between_moves, disturb_a_move, kill_at, try_operations,
}
import ./scenes/surveys {
  OneOfThree, SampleDisk, SampleTile, Survey, apply_all, apply_example, apply_one_move, example,
  example_report, expect_example_is_spread, old_is_full, only_recover, plan_all, slow_example,
  small, small_report, snug, swap_example, three_disks, tight, tiles_on,
}

pub fn on_a_new_machine(files: [(Str, [u8])], scene: fn()) {
  scenarios.run(main, autostart: false, files: files, scene)
}

test "a bad table or command line exits with 2" with scenarios {
  small.before_link(() => {
    disks = each("", "--disk a", "--disk a --limit lots", "--disk a --limit=-1")
    expect run_command("link --tiles tiles.csv --links sky {disks}").exit_code == 2
    write_file("tiles.csv", "name,ra\n")
    expect small.run("link") == CommandResult {
      exit_code: 2,
      stderr: "skyspread: tiles.csv: the first line has no column named dec\n",
    }
  })
}

test "apply makes the moves that plan printed, and then has nothing to do" with scenarios {
  small.after_link(() => {
    expect small.run(apply_all) == CommandResult { stdout: small_report }
    power_loss()
    small.expect_whole_tiles()
    expect names_on("a") == "e2 far r/e1" and names_on("b") == "r/w1 r/w2"
    expect small.run(apply_all).stdout.contains("crowding score: 2, unchanged\n")
  })
}

test "apply swaps in the order that fits" with scenarios {
  tight.after_link(() => {
    expect tight.run(apply_all).stdout
      .starts_with("swap far on b with r/w1 on a (20 bytes, score 3)\n")
    tight.expect_whole_tiles()
    expect names_on("a") == "e2 far r/e1 r/w2" and names_on("b") == "r/w1"
  })
}

test "whatever fails, a moved tile keeps its permissions and its time" with scenarios {
  small.after_link(() => {
    old_time = system.FileTime.of(Moment.from_seconds(1_000_000))
    on_machine(() => {
      file_details.set_times("a/r/w1", old_time, old_time)
      file_details.chmod("a/r/w1", 0o464)
      file_details.chmod("a/r", 0o771)
    })

    on_machine(() => io.sync_tree("a"))
    _ = simulate(() => small.run(apply_all))
    expect small.run(apply_all).exit_code == 0
    power_loss()
    tile = on_machine(() => file_details.metadata("b/r/w1", false))
    expect tile?.mode == 0o464 and tile?.modified == old_time
    expect on_machine(() => file_details.metadata("b/r", false))?.mode == 0o771
  })
}

test "a copy that fails leaves nothing behind" with scenarios {
  survey = small.with_tile_size(5000).with_limits([99_000, 99_000])
  survey.after_link(() => {
    main_host().edit_disk((edit disk) => disk.free_bytes = 3000)
    result = survey.run("apply --patches log.csv --budget 1M")
    expect result.exit_code == 1 and result.stdout == "" and result.stderr.contains("full")
    expect names_on("b") == "" and through_link("r/w1")?.size == 5000
  })
}

test "two commands at once act as if one ran after the other" with scenarios {
  small.after_link(() => {
    other = small.arguments(each(apply_all, "check", "link"))
    check_concurrent(small.arguments(apply_all), other, reads: [small.arguments("check")], busy: [
      "another run",
    ])
  })
}

test "whatever fails in a move, the links hold and the next run finishes" with scenarios {
  small.after_link(() => {
    interrupt_and_rerun(snug)
    expect names_on("a") == "e2 far r/e1" and names_on("b") == "r/w1 r/w2"
  })
}

test "whatever fails in a swap, the links hold and the next run finishes" with scenarios {
  tight.after_link(() => {
    interrupt_and_rerun(tight)
    expect names_on("a") == "e2 far r/e1 r/w2" and names_on("b") == "r/w1"
  })
}

test "half a swap is finished, on the budget of the run that began it" with scenarios {
  with_half_a_swap(() => {
    expect small.run("check").stderr
      == "skyspread: the move of far was interrupted, and apply will deal with it\n"
    expect small.run(only_recover).stdout
      .starts_with("finished an interrupted swap (10 bytes, outside the budget)\n")
    expect names_on("b") == "r/w1"
    small.expect_whole_tiles()
  })
}

test "half a swap is left if the rest would break a limit" with scenarios {
  with_half_a_swap(() => {
    expect small.with_limits([50, 9])
      .run(only_recover).stdout
      .starts_with("left an interrupted swap half made")
    small.with_limits([50, 9]).expect_rules_hold()
  })
}

test "a swap whose first link hadn't changed is undone, and not finished" with scenarios {
  after_each_kill(scene => tight.after_link(scene), tight.arguments(apply_all), () => {
    if disk_of("far") != "b" { return }
    result = small.run(only_recover)
    expect result.stdout.starts_with("cleared up after an interrupted step\n")
      and result.stderr == ""
    expect names_on("a") == "e2 r/e1 r/w1 r/w2" and names_on("b") == "far"
    tight.expect_whole_tiles()
  })
}

test "a step is recovered on its own disks, in whatever order they're listed" with scenarios {
  with_half_a_swap_and_its_old_copy(() => {
    disks = "--disk b --limit 10 --disk a --limit 50"
    expect run_command("{only_recover} --tiles tiles.csv --links sky {disks}").exit_code == 0
    expect names_on("a") == "e2 far r/e1 r/w2" and names_on("b") == "r/w1"
    small.expect_whole_tiles()
  })
}

test "a step isn't recovered without both of its disks" with scenarios {
  with_half_a_swap(() => {
    record = read_file("sky/.skyspread/step.json")
    expect run_command("{only_recover} --tiles tiles.csv --links sky --disk a --limit 99")
      == CommandResult {
        exit_code: 1,
        stderr: "skyspread: an interrupted step needs the disk /here/b, which isn't listed\n",
      }

    expect read_file("sky/.skyspread/step.json") == record and record is not none
  })
}

test "a damaged record stops the run, and is kept" with scenarios {
  small.after_link(() => {
    record = each(
      "",
      `{"tile":"far","from":"/here/a","to":"/here/a"}`,
      `{"tile":"../far","from":"/here/a","to":"/here/b"}`,
    )
    write_file("sky/.skyspread/step.json", record)
    result = small.run(apply_all)
    expect result.exit_code == 1 and result.stderr.contains("step.json can't be read")
    expect read_file("sky/.skyspread/step.json") == record and names_on("b") == ""
  })
}

test "a recovery lingers too, since the link may have only just changed" with scenarios {
  with_half_a_swap_and_its_old_copy(() => {
    run = small.start("{only_recover} --linger 10s")
    wait(9s)
    expect read_file("b/far") == small.contents_of("far")
    expect run.wait_for_exit(1m) == 0 and read_file("b/far") is none
  })
}

test "whatever fails in a recovery, the next one finishes" with scenarios {
  with_half_a_swap_and_its_old_copy(() => {
    interrupt_and_rerun(tight)
    expect names_on("a") == "e2 far r/e1 r/w2" and names_on("b") == "r/w1"
  })
}

test "a second copy is kept if it differs from the linked one" with scenarios {
  with_half_a_swap(() => {
    write_file("b/far", "far......!")
    expect small.run(only_recover) == CommandResult {
      exit_code: 1,
      stderr: "skyspread: both /here/a/far and /here/b/far were kept: they differ\n",
    }

    expect read_file("b/far") == "far......!" and names_on("b") == "far"
  })
}

// One of each pair moves.
const three_pairs = Survey {
  ..small,
  tiles: tiles_on("a", 10, [
    ("r/w1", 10.0),
    ("r/e1", 10.0),
    ("r/w2", 20.0),
    ("r/e2", 20.0),
    ("top", 30.0),
    ("far", 30.0),
  ]),
  log: "ra,dec,radius,count\n10,0,1,3\n20,0,1,2\n30,0,1,1\n",
}

test "several old copies are cleared up with one wait" with scenarios {
  with_old_copies(three_pairs, ["r/w1", "r/w2", "top"], () => {
    run = three_pairs.start("{only_recover} --linger 10s")
    wait(9900ms)
    expect names_on("a") == "far r/e1 r/e2 r/w1 r/w2 top"
    expect run.wait_for_exit(1s) == 0 and names_on("a") == "far r/e1 r/e2"
    expect run.stdout().starts_with("cleared up after an interrupted step\ndisk ")
    expect read_file("sky/.skyspread/step.json") is none
  })
}

test "an old copy that has to stay doesn't hold up the others" with scenarios {
  with_old_copies(three_pairs, ["r/w1", "r/w2", "top"], () => {
    stuck = each("r/w1", "r/w2", "top")
    if each(false, true) { write_file("a/{stuck}", "edited") } else { point_link(stuck, "c") }
    result = three_pairs.run(apply_all)
    expect result.exit_code == 1 and result.stdout == "" and result.stderr.contains(stuck)
    for name in ["r/w1", "r/w2", "top"] {
      expect (read_file("a/{name}") is not none) == (name == stuck)
    }

    expect three_pairs.run("check").stderr
      .starts_with("skyspread: the move of {stuck} was interrupted")
  })
}

test "a copy of mine is kept, even where an old one was cleared up" with scenarios {
  with_old_copies(small, ["r/w1", "r/w2"], () => {
    write_file("a/r/w2", "edited")
    expect small.run(only_recover).exit_code == 1

    write_file("a/r/w1", small.contents_of("r/w1"))
    if each(false, true) { remove_file("a/r/w2") } else { remove_file("sky/.skyspread/step.json") }
    expect small.run(only_recover).exit_code == 0
      and read_file("a/r/w1") == small.contents_of("r/w1")
  })
}

test "old copies are cleared up after they have filled the file system" with scenarios {
  survey = small.with_tile_size(5000).with_limits([99_000, 99_000])
  survey.after_link(() => {
    main_host().edit_disk((edit disk) => disk.free_bytes = 8000)
    command = "apply --patches log.csv --budget 1M"
    result = survey.run(command)
    expect result.exit_code == 1 and result.stderr.contains("full") and names_on("b") == "r/w1"
    expect survey.run(command).exit_code == 0
    expect names_on("a") == "e2 far r/e1" and names_on("b") == "r/w1 r/w2"
  })
}

test "whatever fails as several old copies are cleared up, the next run finishes" with scenarios {
  with_old_copies(small, ["r/w1", "r/w2"], () => {
    interrupt_and_rerun(snug)
    expect names_on("a") == "e2 far r/e1" and names_on("b") == "r/w1 r/w2"
  })
}

test "the rules hold at every moment of a swap" with scenarios {
  at_each_operation(
    scene => tight.after_link(scene),
    tight.arguments(apply_all),
    () => tight.expect_rules_hold(),
    (result, _) => { expect result.exit_code == 0 },
  )
}

test "a file that appears at the tile's new name is never replaced or removed" with scenarios {
  disturb_a_move(
    () => {
      if read_file("b/r/w1") is not none { return false }
      write_file("b/r/w1", "mine")
      true
    },
    was_written => {
      _ = small.run(apply_all)
      small.expect_whole_tiles()
      if was_written { expect read_file("b/r/w1") == "mine" }
    },
  )
}

test "a file that arrives during one move counts toward the limit in the next" with scenarios {
  survey = small.with_limits([100, 20])
  between_moves(
    survey,
    apply_all,
    () => write_file("b/new", "x"),
    result => {
      expect result.exit_code == 1
      expect result.stderr == "skyspread: the disk /here/b no longer has room for r/w2\n"
      survey.expect_rules_hold()
    },
  )
}

test "the old copy lingers for a reader who has only read the link" with scenarios {
  small.after_link(() => {
    (option, nearly_over) = each(("--linger 10s", 9900ms), ("", 90ms))
    run = small.start("{apply_all} {option}")
    while on_machine(() => io.real_path("sky/r/w1")) != "/here/b/r/w1" { wait(1ms) }
    wait(nearly_over)
    expect read_file("a/r/w1") == small.contents_of("r/w1")
    expect run.wait_for_exit(1m) == 0
  })
}

type LinkChange = pointed_back | back_and_forth | saved_over | removed

test "an old copy stays if its link hasn't led to the new one for the whole linger" with scenarios {
  small.after_link(() => {
    run = small.start("{apply_one_move} --linger 10s")
    wait(5s)
    change = each(LinkChange.all)
    match change {
      :pointed_back | :back_and_forth => point_link("r/w1", "a")
      :saved_over => replace_file("sky/r/w1", "mine")
      :removed => on_machine(() => io.remove("sky/r/w1"))
    }

    wait(3s)
    if change is :back_and_forth { point_link("r/w1", "b") }
    expect run.wait_for_exit(1m) == 1
    expect run.stderr()
      == "skyspread: the link /here/sky/r/w1 was replaced during its move, so both copies were kept\n"
    expect read_file("a/r/w1") == small.contents_of("r/w1")
      and read_file("b/r/w1") == small.contents_of("r/w1")

    point_link("r/w1", "a")
    expect small.run(only_recover).exit_code == 0 and names_on("b") == ""
    small.expect_whole_tiles()
  })
}

test "a tile that's edited during its move keeps the edit" with scenarios {
  disturb_a_move(
    () => on_machine(() => {
      io.open_to_write("sky/r/w1", create: false).add("!")
      true
    }),
    was_edited => {
      edited = "{small.contents_of("r/w1")}!"
      if was_edited {
        expect read_file("a/r/w1") == edited or read_file("b/r/w1") == edited
      }

      expect through_link("r/w1") is some(text) and text.starts_with(small.contents_of("r/w1"))
    },
  )
}

test "a file that's saved in place of the link during a copy is kept" with scenarios {
  disturb_a_move(
    () => {
      if has_drafted_link() { return false }
      replace_file("sky/r/w1", "mine")
      true
    },
    was_saved => {
      _ = small.run(apply_all)
      if was_saved { expect read_file("sky/r/w1") == "mine" }
    },
  )
}

// Counts the file operations of a move before which `meddle` goes unnoticed, so that the old copy
// is still removed. Those between the program's last look and the removal always are.
fn count_losses(meddle: concurrent fn()) -> Int {
  var losses = 0
  disturb_a_move(
    () => {
      had_both = read_file("a/r/w1") is not none and read_file("b/r/w1") is not none
      if had_both { meddle() }
      had_both
    },
    has_meddled => {
      if has_meddled and read_file("a/r/w1") is none { losses += 1 }
    },
  )

  losses
}

test "an old copy that's replaced during the comparison is kept" with scenarios {
  // The removal takes two operations: it opens the folder, and unlinks the name.
  expect count_losses(() => replace_file("a/r/w1", "new text!!")) == 2
}

test "an old copy is kept if the new one is removed during the comparison" with scenarios {
  // The last look at the old copy comes after the one at the new copy.
  expect count_losses(() => remove_file("b/r/w1")) == 3
}

test "an old copy that's overwritten during the comparison is kept" with scenarios {
  expect count_losses(overwrite_old_copy) == 2
}

test "the link isn't pointed at a copy that was overwritten as it was read" with scenarios {
  disturb_a_move(
    () => {
      if bytes_on("b") > 0 { return false }
      overwrite_old_copy()
      true
    },
    was_overwritten => {
      if was_overwritten { expect through_link("r/w1") == "new text!!" }
    },
  )
}

test "a version that's renamed over a tile during its copy stays the public one" with scenarios {
  disturb_a_move(
    () => {
      if read_file("b/r/.skyspread-draft") != "" { return false }
      replace_file("a/r/w1", "version two")
      true
    },
    was_replaced => {
      if was_replaced {
        expect through_link("r/w1") == "version two" and names_on("b") == ""
        expect small.run(apply_all).exit_code == 0 and through_link("r/w1") == "version two"
      }
    },
  )
}

type TileChange = replaced | overwritten | restored | extended | made_private | given_away | removed

fn change_old_copy(change: TileChange) {
  match change {
    :replaced => replace_file("a/r/w1", "new text!!")
    :overwritten => overwrite_old_copy()
    :restored => {
      // As with cp -p, the size and the time are what they were.
      was = on_machine(() => file_details.metadata("a/r/w1", false)) else panic("it's there")
      overwrite_old_copy()
      on_machine(() => file_details.set_times("a/r/w1", was.modified, was.accessed))
    }
    :extended => on_machine(() => io.open_to_write("a/r/w1", create: false).add("!"))
    :made_private => on_machine(() => file_details.chmod("a/r/w1", 0o600))
    :given_away => on_machine(() => file_details.chown("a/r/w1", none, 77))
    :removed => remove_file("a/r/w1")
  }
}

// The tile's text, mode and group, as a reader finds them.
fn as_published() -> (Text?, Int?, Int?) {
  details = on_machine(() => file_details.metadata(system.any_path("sky/r/w1"), true))
  (through_link("r/w1"), details?.mode, details?.group)
}

test "a move undoes no change that readers have seen" with scenarios {
  change = each(TileChange.all)
  at_each_operation(
    scene => small.after_link(scene),
    small.arguments(apply_one_move),
    () => {
      if has_drafted_link() or disk_of("r/w1") != "a" { return none }
      change_old_copy(change)
      some(as_published())
    },
    (_, paused) => {
      some(some(seen)) = paused else return
      expect as_published() == seen
      _ = small.run(apply_all)
      expect as_published() == seen
    },
  )
}

test "a new folder gets the whole mode of its twin" with scenarios {
  small.after_link(() => {
    mode = 0o1000 * each(0..8) + each(0o777, 0o750)
    on_machine(() => file_details.chmod("a/r", mode))
    expect small.run(apply_all).exit_code == 0
    power_loss()
    expect on_machine(() => file_details.metadata("b/r", false))?.mode == mode
  })
}

test "the draft of an abandoned step doesn't stop the next run" with scenarios {
  small.after_link(() => {
    write_file("b/r/.skyspread-draft", "r/w1.")
    expect small.run(apply_all) == CommandResult { stdout: small_report }
  })
}

test "wherever a step is abandoned, the next run succeeds" with scenarios {
  small.after_link(() => {
    _ = simulate(() => small.run(apply_one_move))
    on_machine(() => io.remove("sky/.skyspread/step.json"))
    expect small.run(apply_all).exit_code == 0
    small.expect_whole_tiles()
    expect not names_on("b").contains(".skyspread")
  })
}

fn mismatch_line(a: Str, b: Str) -> Text {
  "skyspread: {a} and {b} differ in who may enter, so no tile moves between them\n"
}

test "no tile moves between a private folder and a public one" with scenarios {
  example.after_link(() => {
    set_folder("new/r", 0o755)
    set_folder(each("old/r", "new/r"), 0o700)
    result = example.run("{each("plan", "apply")} --patches log.csv --budget 5k")
    expect result.stdout.contains("steps: 0 moves, 0 swaps\n")
    expect result.stdout.contains("crowding score: 11, unchanged\n")
    expect result.exit_code == 0 and result.stderr == mismatch_line("old/r", "new/r")
    expect names_on("new") == ""
  })
}

test "a disk whose top folder is private is passed over for another" with scenarios {
  survey = example.with_disk("more")
  survey.after_link(() => {
    set_folder("new", 0o700)
    result = survey.run(apply_example)
    expect names_on("new") == "" and names_on("more") == "r/w1 r/w2"
    expect result.stdout.contains("crowding score: 11 -> 2 ")
    expect result.exit_code == 0 and result.stderr == mismatch_line("old", "new")
  })
}

test "folders that let the same people in needn't be alike otherwise" with scenarios {
  example.after_link(() => {
    (old_mode, new_mode, group) = each((0o755, 0o775, 77), (0o750, 0o750, 0), (0o700, 0o740, 77))
    set_folder("old/r", old_mode)
    set_folder("new/r", new_mode, group: group)
    expect example.run(apply_example) == CommandResult { stdout: example_report }
  })
}

test "no tile moves to a folder of the same mode that's for other people" with scenarios {
  example.after_link(() => {
    (mode, user, group) = each((0o750, 0, 77), (0o700, 1000, 0))
    set_folder("old/r", mode)
    set_folder("new/r", mode, user, group)
    result = example.run(apply_example)
    expect names_on("new") == ""
    expect result.exit_code == 0 and result.stderr == mismatch_line("old/r", "new/r")
  })
}

// The mode of the folder that the tile's link leads into.
fn folder_mode(name: Str) -> Int? {
  on_machine(() => {
    folder = store.folder_of(io.real_path(system.any_path("sky/{name}")))
    file_details.metadata(system.any_path(folder), false)?.mode
  })
}

test "a folder that's made for a private tile gets no public one, or the reverse" with scenarios {
  survey = example.with_disk("other").with_tiles_on("other", ["r/e1", "r/e2"])
  survey.after_link(() => {
    write_file("log.csv", "ra,dec,radius,count\n359,0,0.6,1\n1,0,0.6,1\n")
    (west, east) = each((0o700, 0o755), (0o755, 0o700))
    set_folder("old/r", west)
    set_folder("other/r", east)
    result = survey.run(apply_example)
    expect example.names().map(name => folder_mode(name) else 0) == [west, west, east, east]
    expect result.exit_code == 0 and result.stdout.contains("steps: 1 move, 0 swaps\n")
    survey.expect_whole_tiles()
  })
}

// The simulated disk has no ACLs, so test/attributes.py tries those.
data Rights { owner: Bool, group: Bool, others: Bool, uid: Bool, gid: Bool }

fn give_rights(path: Str, rights: Rights) {
  mode = 0o644 + 0o100 * Int(rights.owner) + 0o010 * Int(rights.group) + Int(rights.others)
  set_folder(path, mode, user: 1000 * Int(rights.uid), group: 77 * Int(rights.gid))
}

// Returns none if there's no such folder.
fn rights_at(path: Str) -> Rights? {
  on_machine(() => {
    found = file_details.metadata(system.any_path(path), false) else return none
    Rights {
      owner: (found.mode & 0o100) != 0,
      group: (found.mode & 0o010) != 0,
      others: (found.mode & 0o001) != 0,
      uid: found.user == 1000,
      gid: found.group == 77,
    }
  })
}

// The rule, as README.md gives it.
fn model_match(a: Rights, b: Rights) -> Bool {
  if (a.owner, a.group, a.others) != (b.owner, b.group, b.others) { return false }
  if a.owner and a.group and a.others { return true }
  if a.owner and not a.group and not a.others { return a.uid == b.uid }
  a.gid == b.gid
}

// Those of the disk's top folder, and of each folder on the way down to the tile.
fn rights_above(disk: Str, name: Str) -> List<Rights?> {
  store.folders_above("{disk}/{name}").map(folder => rights_at(folder))
}

// Whether a member of the first group, of the second or of neither can reach the tile.
fn readers_of(name: Str) -> List<Bool> {
  folders = rights_above(disk_of(name), name).map(rights => rights else panic("the tile is in it"))
  gids: List<Bool?> = [false, true, none]
  gids.map(gid => folders.all(folder => if folder.gid == gid {
    folder.group
  } else {
    folder.others
  }))
}

const nested_names: List<Text> = ["top", "r/t1", "r/t2", "r/deep/t3", "r/deep/t4", "s/t5"]
const nested_folders: List<Text> = ["", "/r", "/r/deep", "/s"]

// Folders take their rights from a few kinds, or they would seldom match.
data Layout {
  usual: Rights,
  unusual: [Rights; 3],
  exceptions: List<(OneOfThree, FolderNumber, OneOfThree)>,  // a disk, a folder and its kind
  homes: [OneOfThree; 6],
  is_full: [Bool; 3],
}

type FolderNumber = Size where it < 4

fn Layout.survey(self) -> Survey {
  tiles = List.filled_by(nested_names.size, tile => SampleTile {
    name: nested_names[tile],
    ra: F64(tile),
    disk: three_disks[@homes[tile]],
    contents: nested_names[tile].pad_end(10, '.'),
  })

  disks = List.filled_by(3, disk => SampleDisk {
    folder: three_disks[disk],
    limit: if @is_full[disk] { 10 * @homes.count(home => home == disk) } else { 99 },
  })

  Survey { tiles, disks, log: "ra,dec,radius,count\n2,0,9,2\n1.5,0,1,1\n3.5,0,1,1\n" }
}

fn Layout.set_folders(self) {
  main_host().edit_disk((edit disk) => disk.ignores_modes = true)
  var chosen = Map<Text, Rights>()
  for (disk, folder, kind) in @exceptions.first_items(4) {
    chosen["{three_disks[disk]}{nested_folders[folder]}"] = @unusual[kind]
  }

  for path in three_disks + chosen.keys() { set_folder(path, 0o755) }
  for disk in three_disks {
    for folder in nested_folders {
      path = "{disk}{folder}"
      if rights_at(path) is not none { give_rights(path, chosen.get(path) else @usual) }
    }
  }
}

test "whatever the folders, each tile keeps its readers" (layout: Layout) with scenarios {
  survey = layout.survey()
  survey.before_link(() => {
    layout.set_folders()
    expect survey.run("link").exit_code == 0
    homes = nested_names.map(name => disk_of(name))
    readers = nested_names.map(name => readers_of(name))

    planned = survey.run(plan_all)
    expect planned.exit_code == 0 and survey.run(apply_all) == planned
    expect nested_names.map(name => readers_of(name)) == readers

    // Emptied folders stay, so each tile's old ones can still be compared with any disk's.
    var mismatched = Set<(Size, Size)>()
    for tile, name in nested_names {
      at_home = rights_above(homes[tile], name)
      for number, disk in three_disks {
        for depth, found in rights_above(disk, name) {
          if found is some(a) and at_home[depth] is some(b) and not model_match(a, b) {
            expect disk_of(name) != disk
            mismatched.add((min(number, layout.homes[tile]), max(number, layout.homes[tile])))
          }
        }
      }
    }

    expect planned.stderr.lines().size == mismatched.size
  })
}

test "a folder that's made private during a move doesn't change a tile's readers" with scenarios {
  folder = each("a", "a/r", "b", "b/r")
  at_each_operation(
    scene => small.after_link(() => {
      set_folder("b/r", 0o755)
      scene()
    }),
    small.arguments(apply_one_move),
    () => {
      if has_drafted_link() or disk_of("r/w1") != "a" { return none }
      set_folder(folder, 0o700)
      some(readers_of("r/w1"))
    },
    (_, paused) => {
      some(some(readers)) = paused else return
      expect readers_of("r/w1") == readers
      expect small.run(apply_all).exit_code == 0
      expect readers_of("r/w1") == readers and not names_on("b").contains("r/")
    },
  )
}

test "no copy is left in a public folder if its twin is made private meanwhile" with scenarios {
  disturb_a_move(
    () => {
      if read_file("b/r/.skyspread-draft") != "" { return false }
      set_folder("a/r", 0o700)
      true
    },
    was_made_private => {
      if was_made_private { expect names_on("b") == "" and disk_of("r/w1") == "a" }
    },
  )
}

test "apply stops before a step whose folders have stopped matching" with scenarios {
  linger = each("0s", "10s")
  between_moves(
    example,
    "{apply_example} --linger {linger}",
    () => set_folder("old/r", 0o700),
    result => {
      expect result.exit_code == 1
      expect result.stderr
        == "skyspread: the tile r/w2 can't move, "
          + "since /here/old/r and /here/new/r now differ in who may enter\n"
      if linger != "0s" { expect example.run(only_recover).exit_code == 0 }
      expect names_on("new") == "r/w1" and read_file("sky/.skyspread/step.json") is none
      expect names_on("old") == "r/e1 r/e2 r/w2"
      example.expect_whole_tiles()
    },
  )
}

test "half a swap is left if its second half no longer matches" with scenarios {
  tight.after_link(() => {
    run = tight.start("{apply_all} --linger 10s")
    wait(5s)
    set_folder("b/r", 0o700)
    if each(false, true) { run.signal(:kill) } else { expect run.wait_for_exit(1m) == 1 }

    result = tight.run(only_recover)
    expect result.exit_code == 0
    expect result.stdout.lines()[0]
      == "left an interrupted swap half made, since /here/a/r and /here/b/r differ in who may enter"
    expect names_on("b") == "" and read_file("sky/.skyspread/step.json") is none
    tight.expect_whole_tiles()
  })
}

test "a file that arrives during the last move is in the report, and fails the run" with scenarios {
  survey = example.with_limits([1_000_000, 2500])
  survey.after_link(() => {
    run = survey.start("{apply_example} --linger 10s")
    wait(5s)
    write_file("new/other", "x".repeat(1000))
    expect run.wait_for_exit(1m) == 1
    expect run.stdout() == example_report.replace(
      "new       2  2,000  1,000,000",
      "new       2  3,000      2,500  over its limit",
    )

    expect run.stderr() == "skyspread: the disk new got a copy, and is now over its limit\n"
    survey.expect_whole_tiles()
    again = survey.run(only_recover)
    expect again.exit_code == 0 and again.stdout.contains("bytes copied: 0 of 0\n")
  })
}

test "whatever arrives, the report is true of each disk that got a copy" with scenarios {
  work = each(Work.all)
  with_work(work, () => {
    survey = survey_for(work)
    names = survey.names()
    homes = names.map(name => disk_of(name))
    command = if work is :second_half { only_recover } else { apply_all }
    run = survey.start("{command} --linger 10s")

    // This is in the last move's linger. The swap's second half first waits for room.
    wait(if work is :one_swap { 15s } else { 5s })
    expect run.exit_code() is none
    for disk in ["a", "b"] {
      write_file("{disk}/other", "x".repeat(each(0, 1, 10, 11, 21)))
    }

    exit_code = run.wait_for_exit(1m)

    var first_over: Text? = none
    for SampleDisk { folder: disk, limit, .. } in survey.disks {
      got_copy = any tile in 0..names.size { homes[tile] != disk and disk_of(names[tile]) == disk }
      if not got_copy { continue }
      row = run.stdout().lines().first_where(line => line.starts_with("{disk} "))
        else panic("no row")
      expect row.words().get(2) == "{bytes_on(disk)}"
      expect row.ends_with("over its limit") == (bytes_on(disk) > limit)
      if bytes_on(disk) > limit and first_over is none { first_over = disk }
    }

    expect run.stdout().contains("\nreads from each request's busiest disk: ")
    if first_over is some(disk) {
      expect exit_code == 1
      expect run.stderr() == "skyspread: the disk {disk} got a copy, and is now over its limit\n"
    } else {
      expect exit_code == 0 and run.stderr() == ""
    }
  })
}

test "the copy that finishes a swap is reported, outside the budget" with scenarios {
  swap_example.after_link(() => {
    planned = swap_example.run("plan --patches log.csv --budget 5k").stdout
    expect planned.contains("steps: 0 moves, 1 swap\n") and planned.contains("score: 12 -> 10 ")

    run = swap_example.with_limits(old_is_full).start("{apply_example} --linger 10s")
    wait(5s)
    run.signal(:kill)
    result = swap_example.run(only_recover)
    expect result.stdout.starts_with(
      "finished an interrupted swap (1,000 bytes, outside the budget)\n"
    )
    expect result.stdout.contains("bytes copied: 0 of 0\ncrowding score: 10, unchanged\n")
    expect result.exit_code == 0
    swap_example.expect_whole_tiles()
  })
}

// Adds up the N of each "(N bytes, …)" in these lines.
fn bytes_listed(lines: [Str]) -> Int {
  lines.filter(line => line.contains(" bytes, ")).sum(line => {
    line.cut('(').1?.cut(' ').0.to_int() else panic("a size follows the bracket")
  })
}

test "wherever a swap was stopped, the next run reports each byte that it copies" with scenarios {
  tight.before_link(() => {
    // The swap's tiles differ in size, so the report can't give one for the other.
    write_file("b/far", "thirteen long")
    survey = tight.with_limits([53, 13])
    expect survey.run("link").exit_code == 0
    _ = simulate(() => survey.run(apply_all))

    homes = survey.names().map(name => disk_of(name))
    result = survey.run(each(apply_all, only_recover))
    var copied = 0
    for tile, name in survey.names() {
      if disk_of(name) != homes[tile] {
        copied += through_link(name)?.size else panic("it's whole")
      }
    }

    lines = result.stdout.lines()
    expect result.exit_code == 0 and bytes_listed(lines) == copied
    outside = bytes_listed(lines.filter(line => line.ends_with("outside the budget)")))
    expect result.stdout.contains("bytes copied: {copied - outside} of ")
  })
}

fn set_attribute(path: Str, name: Str, value: [u8]) {
  on_machine(() => {
    file = io.open_to_write(system.any_path(path), create: false)
    expect FileControl.set_attribute(file.handle, name, value) is :done
    file.sync()
  })
}

fn attribute_of(path: Str, name: Str) -> List<u8>? {
  on_machine(() => {
    file = io.open(system.any_path(path))
    :ok(value) = FileInfo.get_attribute(file.handle, name) else return none
    value
  })
}

test "a moved tile keeps an extended attribute" with scenarios {
  example.after_link(() => {
    set_attribute("old/r/w1", "user.sum", "abc")
    expect example.run(apply_example) == CommandResult { stdout: example_report }
    expect attribute_of("new/r/w1", "user.sum") == "abc".bytes
  })
}

test "whatever fails in a swap, both tiles keep all their extended attributes" with scenarios {
  tight.after_link(() => {
    for name in small.names() {
      set_attribute("sky/{name}", "user.name", name)
      set_attribute("sky/{name}", "user.empty", [])
    }

    before = change_times(["a", "b"])
    _ = simulate(() => tight.run(apply_all))
    finish_torn_removal(before, ["a", "b"])
    expect tight.run(apply_all).exit_code == 0 and names_on("b") == "r/w1"
    power_loss()
    for name in small.names() {
      expect attribute_of("sky/{name}", "user.name") == name.bytes
      expect attribute_of("sky/{name}", "user.empty")?.size == 0
    }
  })
}

test "no command reads a file that lies beside the disks" with scenarios {
  survey = example.with_disk("more")
  example.after_link(() => {
    on_machine(() => io.make_folders("more"))

    // From here on, a run that touched the file would wait for ever.
    write_file("private.txt", "secret")
    expect main_host().edit_disk((edit disk) => disk.stall("private.txt"))
    for command in ["link", "check", plan_all, apply_example] {
      expect survey.start(command).wait_for_exit(1m) == 0
    }

    second_tree = run_command("link --tiles tiles.csv --links other --disk old/r --limit 1M")
    expect second_tree.exit_code == 1 and second_tree.stderr.contains("overlaps /here/old/")
  })
}

test "two old copies linger at once" with scenarios {
  example.after_link(() => {
    run = example.start(slow_example)
    wait(1500ms)
    for name in ["r/w1", "r/w2"] {
      expect disk_of(name) == "new" and read_file("old/{name}") == example.contents_of(name)
    }

    expect exit_after(run, 1500ms) == 0 and run.stdout() == example_report and run.stderr() == ""
    expect_example_is_spread()
  })
}

test "twenty moves take one linger" with scenarios {
  tiles = List.filled_by(40, tile => SampleTile {
    name: "t{tile}",
    ra: F64(tile / 2),
    disk: "old",
    contents: "{tile}".pad_end(1000, '.'),
  })

  survey = Survey { ..example, tiles }
  survey.after_link(() => {
    run = survey.start("apply --neighbors 0 --budget 1M --linger 2s")
    expect exit_after(run, 2s) == 0 and run.stdout().contains("steps: 20 moves, 0 swaps\n")
    expect run.stdout().contains("crowding score: 40 -> 0 (-100.0%)\n")
    expect bytes_on("old") == 20_000 and bytes_on("new") == 20_000
  })
}

test "a swap takes one linger, or two if its second half needs the first's room" with scenarios {
  swap_example.after_link(() => {
    (limit, time) = each((1_000_000, 3s), (3000, 3s), (2999, 6s))
    survey = swap_example.with_limits([limit, 1_000_000])
    run = survey.start(slow_example)
    expect exit_after(run, time) == 0 and run.stdout().contains("steps: 0 moves, 1 swap\n")
    expect run.stdout().contains("crowding score: 12 -> 10 (-16.7%)\n")
    expect bytes_on("old") == 2000 and bytes_on("new") == 2000
  })
}

test "a recovery finishes half a swap during its one wait, if there's room" with scenarios {
  with_half_a_swap_and_its_old_copy(() => {
    (limit, time) = each((20, 10s), (19, 20s))
    run = small.with_limits([50, limit]).start("{only_recover} --linger 10s")
    expect exit_after(run, time) == 0 and run.stdout().starts_with("finished an interrupted swap")
    expect names_on("a") == "e2 far r/e1 r/w2" and names_on("b") == "r/w1"
  })
}

test "a swap that can't be finished doesn't keep an old copy from going" with scenarios {
  with_half_a_swap_and_its_old_copy(() => {
    write_file("b/r/w1", "mine")
    expect small.run(only_recover).exit_code == 1
    expect names_on("b") == "r/w1" and read_file("b/r/w1") == "mine"
  })
}

test "the old copies of a killed run are cleared up together" with scenarios {
  example.after_link(() => {
    killed = example.start(slow_example)
    wait(1500ms)
    killed.signal(:kill)
    run = example.start("{only_recover} --linger 3s")
    expect exit_after(run, 3s) == 0
    expect run.stdout().starts_with("cleared up after an interrupted step\ndisk ")
    expect run.stdout().contains("crowding score: 2, unchanged\n")
    expect_example_is_spread()
  })
}

test "an old copy that's changed while it lingers is kept" with scenarios {
  example.after_link(() => {
    run = example.start(slow_example)
    wait(1500ms)
    on_machine(() => io.open_to_write("old/r/w1", create: false).write_at(0, "!"))
    expect run.wait_for_exit(1m) == 1
    expect run.stderr()
      == "skyspread: both /here/new/r/w1 and /here/old/r/w1 were kept: they differ\n"
    expect read_file("old/r/w1") == "!/w1".pad_end(1000, '.') and disk_of("r/w1") == "new"
    example.expect_whole_tiles()

    remove_file("old/r/w1")
    expect example.run(slow_example).exit_code == 0
    expect_example_is_spread()
  })
}

test "no further step begins once two copies are found to differ" with scenarios {
  between_moves(small, "{apply_all} --linger 0s", overwrite_old_copy, result => {
    expect result.exit_code == 1 and result.stderr.ends_with("/a/r/w1 were kept: they differ\n")
    expect names_on("b") == "r/w1" and read_file("a/r/w1") == "new text!!"
  })
}

type TileSize = Size where it <= 9

// Eight tiles in a row, on three disks that have little room to spare.
data Crowd { homes: [OneOfThree; 8], sizes: [TileSize; 8], spare_room: [TileSize; 3] }

fn Crowd.held(self, disk: Size) -> Int {
  var total = 0
  for tile in 0..8 {
    if @homes[tile] == disk { total += @sizes[tile] }
  }

  total
}

fn Crowd.limit(self, disk: Size) -> Int { @held(disk) + @spare_room[disk] }

fn Crowd.survey(self) -> Survey {
  tiles = List.filled_by(8, tile => SampleTile {
    name: "t{tile}",
    ra: F64(tile),
    disk: three_disks[@homes[tile]],
    contents: "{tile}".repeat(@sizes[tile]),
  })

  disks = List.filled_by(3, disk => SampleDisk { folder: three_disks[disk], limit: @limit(disk) })
  Survey { tiles, disks, log: "" }
}

// Returns each move in a report, as a tile and the disks that it goes from and to.
fn moves_in(report: Str) -> List<(Size, Size, Size)> {
  var moves = List<(Size, Size, Size)>()
  for line in report.lines() {
    match line.words().list() {
      ["move", tile, _, from, _, to, ..] => moves.push(numbered(tile, from, to))
      ["swap", tile, _, from, _, partner, _, to, ..] =>
        moves.extend([numbered(tile, from, to), numbered(partner, to, from)])
      else => {}
    }
  }

  moves
}

fn numbered(tile: Str, from: Str, to: Str) -> (Size, Size, Size) {
  (Size(tile[1] - '0'), Size(from[0] - 'a'), Size(to[0] - 'a'))
}

// Copying takes no time here. So the moves come in rounds, each of as many as fit before any of its
// old copies go, and a round takes one linger.
fn model_rounds(crowd: Crowd, moves: [(Size, Size, Size)]) -> List<List<(Size, Size, Size)>> {
  var rounds = List<List<(Size, Size, Size)>>(), used = List.filled_by(3, disk => crowd.held(disk))
  for (tile, from, to) in moves {
    if rounds.is_empty() or used[to] + crowd.sizes[tile] > crowd.limit(to) {
      if rounds.last() is some(round) {
        for (moved, left, _) in round { used[left] -= crowd.sizes[moved] }
      }

      rounds.push([])
    }

    used[to] += crowd.sizes[tile]
    rounds[rounds.size - 1].push((tile, from, to))
  }

  rounds
}

const spread_crowd = "--neighbors 2 --budget 1k --linger 1m"

test "each old copy has its whole linger, and a move only waits for room" (crowd: Crowd)
    with scenarios {
  survey = crowd.survey()
  survey.after_link(() => {
    planned = survey.run("plan {spread_crowd}").stdout
    rounds = model_rounds(crowd, moves_in(planned))
    run = survey.start("apply {spread_crowd}")
    wait(1s)
    for number, round in rounds {
      for pause in [58s, 2s] {
        survey.expect_rules_hold()
        for (tile, from, to) in round {
          expect disk_of("t{tile}") == three_disks[to]
          expect read_file("{three_disks[from]}/t{tile}") == survey.tiles[tile].contents
        }

        if rounds.get(number + 1)?.first() is some((tile, from, _)) {
          expect disk_of("t{tile}") == three_disks[from]
        }

        wait(pause)
      }
    }

    expect run.exit_code() == 0 and run.stdout() == planned
    survey.expect_no_old_copies()
  })
}

test "wherever runs are killed, the next clears up their old copies" (
  crowd: Crowd,
  stops: [(u8, u8, Bool); 3],
) with scenarios {
  survey = crowd.survey()
  survey.after_link(() => {
    for (coarse, fine, cuts_power) in stops {
      kill_at(1 + 4 * Int(coarse) + fine % 4, survey.arguments("apply {spread_crowd}"))
      if cuts_power { power_loss() }
      survey.expect_rules_hold()
    }

    expect survey.run("apply --neighbors 2 --budget 0").exit_code == 0
    power_loss()
    survey.expect_no_old_copies()
  })
}

test "whatever fails as moves and swaps overlap, the next run clears up" with scenarios {
  crowd = Crowd {
    homes: [1, 2, 1, 2, 0, 2, 2, 0],
    sizes: [3, 3, 3, 3, 3, 3, 3, 3],
    spare_room: [6, 0, 3],
  }

  survey = crowd.survey()
  survey.after_link(() => {
    planned = survey.run("plan {spread_crowd}").stdout
    rounds = model_rounds(crowd, moves_in(planned))
    expect planned.starts_with("move ") and planned.contains("\nswap ")
    expect rounds.size > 1 and rounds[0].size > 1

    before = change_times(["a", "b", "c"])
    _ = simulate(() => survey.run("apply {spread_crowd}"))
    survey.expect_rules_hold()
    finish_torn_removal(before, ["a", "b", "c"])
    expect survey.run("apply --neighbors 2 --budget 0").exit_code == 0
    power_loss()
    survey.expect_no_old_copies()
  })
}

// As `mv folder folder.was` does.
fn take_away(folder: Str) {
  on_machine(() => io.rename(system.any_path(folder), system.any_path("{folder}.was")))
}

// As `cp -a` does.
fn copy_folder(from: Str, to: Str) {
  on_machine(() => {
    io.make_folders(system.any_path(to))
    for entry in io.walk(system.any_path(from), _ => true) {
      (old_path, new_path) =
        (system.any_path("{from}/{entry.name}"), system.any_path("{to}/{entry.name}"))
      match entry.stat.kind {
        :folder => io.make_folders(new_path)
        :link => {
          target = system.decode_file_name(file_details.link_target(old_path))
          file_details.make_symlink(system.any_path(target), new_path)
        }
        else => file_details.copy_with_times(old_path, new_path)
      }
    }
  })
}

fn replace_with_copy(folder: Str) {
  take_away(folder)
  copy_folder("{folder}.was", folder)
}

fn replaced_line(folder: Str) -> Text {
  "skyspread: the folder /here/{folder} is no longer the one that this run opened\n"
}

test "a run stops if a copy is put in place of its new disk or its tree" with scenarios {
  example.after_link(() => {
    kill_after(1s, example.arguments("apply --patches log.csv --budget 1k --linger 3s"))
    run = example.start(slow_example)
    wait(1s)
    folder = each("new", "sky")
    replace_with_copy(folder)
    exit_code = run.wait_for_exit(1m)
    example.expect_whole_tiles()
    expect exit_code == 1 and run.stderr() == replaced_line(folder)
    expect read_file("old/r/w2") is not none

    expect example.run(apply_example).exit_code == 0
    expect_example_is_spread()
  })
}

test "the old copies stay while their new disk is away from its path" with scenarios {
  example.after_link(() => {
    run = example.start(slow_example)
    wait(1s)
    take_away("new")
    expect run.wait_for_exit(1m) == 1 and run.stderr() == replaced_line("new")
    expect names_on("old") == "r/e1 r/e2 r/w1 r/w2"

    on_machine(() => io.rename("new.was", "new"))
    expect example.run(apply_example).exit_code == 0
    expect_example_is_spread()
  })
}

table Root {
  sky
  a
  b
}

test "whenever a folder is replaced by a copy, the links hold and the next run clears up"
    with scenarios {
  set_time_limit(120s)
  (work, root) = (each(Work.all), each(Root.all).name)
  survey = survey_for(work)
  at_each_operation(
    scene => with_work(work, scene),
    survey.arguments(apply_all),
    () => replace_with_copy(root),
    (_, _) => {
      survey.expect_rules_hold()
      result = survey.run(only_recover)
      expect result.exit_code == 0
      survey.expect_rules_hold()

      // On a disk that was copied, no file is one that the run left.
      for name in survey.names() {
        second = "{other_disk(name)}/{name}"
        if read_file(second) is none { continue }
        expect other_disk(name) == root and result.stderr.contains(kept_line(second))
      }
    },
  )
}

// Whether the link of r/w1 has changed, and whether its old copy has gone.
fn progress_of_move(tree: Str, old_disk: Str) -> (Bool, Bool) {
  target = on_machine(() => file_details.link_target(system.any_path("{tree}/r/w1")))
  (target.utf8() != "/here/a/r/w1", read_file("{old_disk}/r/w1") is none)
}

test "once a folder has left its path, a move stops, unless that's in its last instant"
    with scenarios {
  root = each(Root.all).name
  (tree, old_disk) =
    (if root == "sky" { "sky.was" } else { "sky" }, if root == "a" { "a.was" } else { "a" })
  var switches = 0, removals = 0
  at_each_operation(
    scene => small.after_link(scene),
    small.arguments(apply_one_move),
    () => {
      has_begun = read_file("sky/.skyspread/step.json") is not none
      progress = progress_of_move("sky", "a")
      take_away(root)
      (has_begun, progress)
    },
    (result, paused) => {
      (has_begun, (had_switched, had_removed)) = paused else return
      (has_switched, has_removed) = progress_of_move(tree, old_disk)
      switches += Int(has_switched and not had_switched)
      removals += Int(has_removed and not had_removed)
      if not has_removed { expect result.exit_code == 1 }
      if has_begun and not has_removed { expect result.stderr == replaced_line(root) }
    },
  )

  // The run has hundreds of file operations. These few are its last looks, and the change itself.
  expect switches <= 20 and removals <= 20
}

test "a run doesn't forget an old copy whose disk is replaced just as it's removed" with scenarios {
  disturb_a_move(
    () => {
      is_lingering = disk_of("r/w1") == "b" and read_file("a/r/w1") is not none
      if is_lingering { replace_with_copy("a") }
      is_lingering
    },
    was_replaced => {
      if was_replaced { expect small.run(only_recover).stderr == kept_line("a/r/w1") }
    },
  )
}

test "a folder that's named by a link has to stay at both of its paths" with scenarios {
  small.after_link(() => {
    root = each(Root.all).name
    on_machine(() => file_details.make_symlink(system.any_path("/here/{root}"), "alias"))
    run = start_command(small.arguments("{apply_all} --linger 10s").replace(" {root} ", " alias "))
    wait(5s)

    // One of the two paths still leads to the folder that the run opened.
    if each(false, true) { replace_with_copy(root) } else { copy_folder(root, "{root}.was") }
    on_machine(() => {
      io.remove("alias")
      file_details.make_symlink(system.any_path("/here/{root}.was"), "alias")
    })

    expect run.wait_for_exit(1m) == 1 and run.stderr() == replaced_line(root)
    expect names_on("a") == "e2 far r/e1 r/w1 r/w2"
  })
}

test "whichever call fails, a tile keeps its attributes and its owner" with scenarios {
  small.after_link(() => {
    on_machine(() => file_details.chown("a/r/w1", 1234, none))
    for name in ["user.first", "user.second"] { set_attribute("a/r/w1", name, name) }
    calls = each(0..=400)
    main_host().edit_disk((edit disk) => disk.failing_calls = [calls])
    result = small.run(apply_one_move)
    unused = main_host().edit_disk((edit disk) => replace(edit disk.failing_calls, []))
    if calls == 400 { expect not unused.is_empty() }  // So no call was left out.

    if result.exit_code == 0 { expect disk_of("r/w1") == "b" }
    expect small.run(apply_all).exit_code == 0 and disk_of("r/w1") == "b"
    expect owner_of("sky/r/w1") == 1234
    for name in ["user.first", "user.second"] {
      expect attribute_of("sky/r/w1", name) == name.bytes
    }
  })
}

fn owner_of(path: Str) -> Int? {
  on_machine(() => file_details.metadata(system.any_path(path), true))?.user
}

// The disks take root to be this user, as NFS does with root_squash.
fn squash_root(user: Int?) {
  main_host().edit_disk((edit disk) => disk.mapped_user = user)
}

test "whoever owns a tile and its folder, root's move shuts neither of them out" with scenarios {
  small.after_link(() => {
    (tile_owner, folder_owner) = (each(0, 1234, 65534), each(0, 1234, 65534))
    (tile_mode, mode) = (each(0o600, 0o644), each(0o700, 0o750, 0o755))
    set_folder("a/r", mode, folder_owner)
    on_machine(() => {
      file_details.chown("a/r/w1", tile_owner, none)
      file_details.chmod("a/r/w1", tile_mode)
    })

    squash_root(65534)
    result = small.run(apply_one_move)
    expect owner_of("sky/r/w1") == tile_owner
    if tile_owner == 65534 and (folder_owner == 65534 or mode == 0o755) {
      expect result.exit_code == 0 and disk_of("r/w1") == "b"
    } else {
      expect result.exit_code == 1 and result.stderr.contains("r/w1") and disk_of("r/w1") == "a"
      expect names_on("b") == "" and not on_machine(() => io.exists("b/.skyspread-draft"))
    }

    squash_root(none)
    expect small.run(apply_all).exit_code == 0 and names_on("b") == "r/w1 r/w2"
    expect owner_of("sky/r/w1") == tile_owner
    expect mode == 0o755 or owner_of("b/r") == folder_owner
  })
}

test "a tile that's refused again doesn't keep an earlier move's old copy from going"
    with scenarios {
  (work, refused, moved) = each((Work.two_moves, "r/w2", "r/w1"), (Work.one_swap, "r/w1", "far"))
  with_work(work, () => {
    survey = survey_for(work)
    home = disk_of(moved)
    on_machine(() => file_details.chown(system.any_path("{home}/{moved}"), 65534, none))
    squash_root(65534)
    for _ in 0..2 {
      result = survey.run(apply_all)
      expect result.exit_code == 1
        and result.stderr
          == "skyspread: the tile {refused} can't move, since its copy on /here/b can't have its owner\n"
      expect disk_of(refused) == "a" and read_file("b/{refused}") is none
    }

    expect disk_of(moved) != home and files_on("a").size + files_on("b").size == small.names().size
    squash_root(none)
    expect survey.run(apply_all).exit_code == 0 and disk_of(refused) == "b"
  })
}

test "my own copy stays, after a run was killed as it copied that tile" with scenarios {
  after_each_kill(scene => example.after_link(scene), example.arguments(apply_example), () => {
    if read_file("new/r/.skyspread-draft") is none or read_file("new/r/w1") is not none { return }
    for name in ["r/w1", "r/w2"] { write_file("new/{name}", example.contents_of(name)) }
    result = example.run(only_recover)
    expect result.exit_code == 0 and result.stdout.contains("crowding score: 11, unchanged\n")
    expect names_on("new") == "r/w1 r/w2" and example.names().all(name => disk_of(name) == "old")
  })
}

test "wherever a run is killed, the next removes its copies and none of mine" with scenarios {
  work = each(Work.all)
  command = if work is :second_half { only_recover } else { "apply --patches log.csv --budget 20" }
  survey = if work is :one_swap { tight } else { small }
  after_each_kill(
    scene => with_work(work, scene),
    survey.arguments(command),
    expect_only_my_copies_stay,
  )
}

type Meanwhile = first_run | no_run | recovery

test "a copy of mine that takes the place of an old one is kept, and named" with scenarios {
  small.after_link(() => {
    (command, meanwhile) = (small.arguments("{apply_all} --linger 10s"), each(Meanwhile.all))
    if meanwhile is not :first_run { kill_after(3s, command) }
    running = if meanwhile is :no_run { none } else { some(start_command(command)) }
    wait(3s)
    remove_file("a/r/w1")
    back_up("r/w1", "a")
    run = running else start_command(command)
    expect run.wait_for_exit(1m) == 0 and run.stderr() == kept_line("a/r/w1")
    expect names_on("a") == "e2 far r/e1 r/w1" and names_on("b") == "r/w1 r/w2"
    expect small.run(only_recover).stderr == "" and read_file("a/r/w1") is not none
  })
}

test "the original stays if I finish a killed run's move myself" with scenarios {
  after_each_kill(scene => small.after_link(scene), small.arguments(apply_one_move), () => {
    if read_file("b/r/.skyspread-draft") != "" { return }
    back_up("r/w1", "b")
    point_link("r/w1", "b")
    result = small.run(only_recover)
    expect result.exit_code == 0 and result.stderr == kept_line("a/r/w1")
    expect names_on("a") == "e2 far r/e1 r/w1 r/w2" and names_on("b") == "r/w1"
  })
}

test "half a swap is left if a copy of mine has its second tile's new name" with scenarios {
  with_half_a_swap(() => {
    back_up("r/w1", "b")
    result = small.run(only_recover)
    expect result.exit_code == 0 and result.stderr == kept_line("b/r/w1")
    expect result.stdout.lines()[0]
      == "left an interrupted swap half made, since /here/b/r/w1 is in the way"
    expect names_on("b") == "r/w1" and disk_of("r/w1") == "a"
  })
}

test "an old copy that a power cut brings back is removed, or named if it looks newer"
    with scenarios {
  small.after_link(() => {
    kill_after(3s, small.arguments("{apply_all} --linger 10s"))
    before = change_times(["a"])
    on_machine(() => io.remove("a/r/w1", durable: false))
    seed = each(0..8)
    main_host().edit_disk((edit disk) => disk.restart(seed))
    is_newer =
      change_times(["a"]).get("a/r/w1") is some(time) and some(time) != before.get("a/r/w1")

    result = small.run(only_recover)
    expect result.exit_code == 0 and (read_file("a/r/w1") is not none) == is_newer
    expect result.stderr == if is_newer { kept_line("a/r/w1") } else { "" }
  })
}

test "two tiles that are one file both lose their old copies" with scenarios {
  small.after_link(() => {
    remove_file("a/r/w2")
    on_machine(() => file_details.make_hard_link("a/r/w1", "a/r/w2"))
    expect small.run(apply_all) == CommandResult { stdout: small_report }
    expect names_on("a") == "e2 far r/e1"
  })
}

// Both old copies of the swap are lingering when its run is killed.
fn with_a_killed_swap(scene: fn()) {
  swap_example.after_link(() => {
    run = swap_example.start(slow_example)
    wait(1s)
    expect run.stdout().starts_with("swap r/w2 on old with r/e1 on new ")
    run.signal(:kill)
    _ = run.wait_for_exit(1m)
    scene()
  })
}

test "a swap's second old copy goes, though I've pointed its first link back" with scenarios {
  with_a_killed_swap(() => {
    point_link("r/w2", "old")
    result = swap_example.run(only_recover)
    expect result.exit_code == 0 and result.stdout.contains("crowding score: 16, unchanged\n")
    expect result.stdout.starts_with("cleared up after an interrupted step\n")
    expect names_on("old") == "r/e1 r/w1 r/w2" and names_on("new") == "r/e2"
  })
}

test "a swap's second old copy goes, though I've removed its first link" with scenarios {
  with_a_killed_swap(() => {
    on_machine(() => io.remove("sky/r/w2"))
    result = swap_example.run(only_recover)
    expect result.exit_code == 1 and result.stderr == "skyspread: the tile r/w2 has no link yet\n"
    expect names_on("old") == "r/e1 r/w1 r/w2" and names_on("new") == "r/e2 r/w2"
    expect disk_of("r/e1") == "old"
  })
}

type Mishap = pointed_back | pointed_elsewhere | unlinked | saved_over | copy_removed | copy_edited

fn befall(name: Str, mishap: Mishap) {
  linked = "{disk_of(name)}/{name}"
  match mishap {
    :pointed_back => point_link(name, other_disk(name))
    :pointed_elsewhere => point_link(name, "c")
    :unlinked => on_machine(() => io.remove(system.any_path("sky/{name}")))
    :saved_over => replace_file("sky/{name}", "mine")
    :copy_removed => remove_file(linked)
    :copy_edited => write_file(linked, "edited")
  }
}

// Returns the first file operation of a swap at which each arrangement of its files is found.
fn stages_of_a_swap() -> List<Int> {
  var stages = Map<Text, Int>()
  try_operations(
    scene => swap_example.after_link(scene),
    operation => {
      was_killed = kill_at(operation, swap_example.arguments(apply_example))
      if read_file("sky/.skyspread/step.json")?.lines().size is some(lines) {
        stage = "{lines} {files_on("old")} {files_on("new")} {disk_of("r/w2")} {disk_of("r/e1")}"
        _ = stages.get_or_insert(stage, operation)
        expect was_killed  // A run that ends leaves no record.
      }

      was_killed
    },
  )

  stages.values()
}

fn expect_other_is_cleared(operation: Int, victim: Str, mishap: Mishap, other: Str) {
  swap_example.after_link(() => {
    kill_at(operation, swap_example.arguments(apply_example))
    befall(victim, mishap)
    _ = swap_example.run(only_recover)
    expect through_link(other) == swap_example.contents_of(other)
    expect read_file("{other_disk(other)}/{other}") is none
    expect not "{names_on("old")} {names_on("new")}".contains(".skyspread")
  })
}

test "wherever a swap is killed, each tile is cleared up whatever becomes of the other"
    with scenarios {
  for operation in stages_of_a_swap() {
    for mishap in Mishap.all {
      expect_other_is_cleared(operation, "r/w2", mishap, "r/e1")
      expect_other_is_cleared(operation, "r/e1", mishap, "r/w2")
    }
  }
}
