// These tests run the real main on a simulated machine.
import file_details
import io
import system
import unix { FileControl, FileInfo }
import server/scenarios {
  CommandResult, check_concurrent, main_host, power_loss, read_file, remove_file, run_command,
  start_command, wait, write_file,
}
import ./scenes/interruptions {
  Work, expect_only_my_copies_stay, interrupt_and_rerun, kill_after, survey_for, with_half_a_swap,
  with_half_a_swap_and_its_old_copy, with_old_copies, with_work,
}
import ./scenes/machine {
  back_up, change_times, disk_of, exit_after, files_on, finish_torn_removal, has_drafted_link,
  kept_line, names_on, on_machine, other_disk, point_link, replace_file, set_folder, through_link,
}
import ./scenes/pauses {
  after_each_kill, at_each_operation, between_moves, disturb_a_move, kill_at, try_operations,
}
import ./scenes/surveys {
  OneOfThree, SampleDisk, SampleTile, Survey, apply_all, apply_example, apply_one_move, example,
  example_report, expect_example_is_spread, old_is_full, only_recover, plan_all, slow_example,
  small, small_report, snug, swap_example, three_disks, tight, tiles_on,
}

pub fn on_a_new_machine(files: [(Str, [u8])], scene: fn()) {
  scenarios.run(main, autostart: false, files: files, scene)
}

test "a bad table or command line exits with 2" with scenarios {
  small.before_link(() => {
    disks = each("", "--disk a", "--disk a --limit lots", "--disk a --limit=-1")
    expect run_command("link --tiles tiles.csv --links sky {disks}").exit_code == 2
    write_file("tiles.csv", "name,ra\n")
    expect small.run("link") == CommandResult {
      exit_code: 2,
      stderr: "skyspread: tiles.csv: the first line has no column named dec\n",
    }
  })
}

test "whatever fails, a moved tile keeps its permissions and its time" with scenarios {
  small.after_link(() => {
    old_time = system.FileTime.of(Moment.from_seconds(1_000_000))
    on_machine(() => {
      file_details.set_times("a/r/w1", old_time, old_time)
      file_details.chmod("a/r/w1", 0o464)
      file_details.chmod("a/r", 0o771)
    })

    on_machine(() => io.sync_tree("a"))
    _ = simulate(() => small.run(apply_all))
    expect small.run(apply_all).exit_code == 0
    power_loss()
    tile = on_machine(() => file_details.metadata("b/r/w1", false))
    expect tile?.mode == 0o464 and tile?.modified == old_time
    expect on_machine(() => file_details.metadata("b/r", false))?.mode == 0o771
  })
}

test "two commands at once act as if one ran after the other" with scenarios {
  small.after_link(() => {
    other = small.arguments(each(apply_all, "check", "link"))
    check_concurrent(small.arguments(apply_all), other, reads: [small.arguments("check")], busy: [
      "another run",
    ])
  })
}

test "half a swap is finished, on the budget of the run that began it" with scenarios {
  with_half_a_swap(() => {
    expect small.run("check").stderr
      == "skyspread: the move of far was interrupted, and apply will deal with it\n"
    expect small.run(only_recover).stdout
      .starts_with("finished an interrupted swap (10 bytes, outside the budget)\n")
    expect names_on("b") == "r/w1"
    small.expect_whole_tiles()
  })
}

test "half a swap is left if the rest would break a limit" with scenarios {
  with_half_a_swap(() => {
    expect small.with_limits([50, 9])
      .run(only_recover).stdout
      .starts_with("left an interrupted swap half made")
    small.with_limits([50, 9]).expect_rules_hold()
  })
}

test "a swap whose first link hadn't changed is undone, and not finished" with scenarios {
  after_each_kill(scene => tight.after_link(scene), tight.arguments(apply_all), () => {
    if disk_of("far") != "b" { return }
    result = small.run(only_recover)
    expect result.stdout.starts_with("cleared up after an interrupted step\n")
      and result.stderr == ""
    expect names_on("a") == "e2 r/e1 r/w1 r/w2" and names_on("b") == "far"
    tight.expect_whole_tiles()
  })
}

test "a step is recovered on its own disks, in whatever order they're listed" with scenarios {
  with_half_a_swap_and_its_old_copy(() => {
    disks = "--disk b --limit 10 --disk a --limit 50"
    expect run_command("{only_recover} --tiles tiles.csv --links sky {disks}").exit_code == 0
    expect names_on("a") == "e2 far r/e1 r/w2" and names_on("b") == "r/w1"
    small.expect_whole_tiles()
  })
}

test "a step isn't recovered without both of its disks" with scenarios {
  with_half_a_swap(() => {
    record = read_file("sky/.skyspread/step.json")
    expect run_command("{only_recover} --tiles tiles.csv --links sky --disk a --limit 99")
      == CommandResult {
        exit_code: 1,
        stderr: "skyspread: an interrupted step needs the disk /here/b, which isn't listed\n",
      }

    expect read_file("sky/.skyspread/step.json") == record and record is not none
  })
}

test "a damaged record stops the run, and is kept" with scenarios {
  small.after_link(() => {
    record = each(
      "",
      `{"tile":"far","from":"/here/a","to":"/here/a"}`,
      `{"tile":"../far","from":"/here/a","to":"/here/b"}`,
    )
    write_file("sky/.skyspread/step.json", record)
    result = small.run(apply_all)
    expect result.exit_code == 1 and result.stderr.contains("step.json can't be read")
    expect read_file("sky/.skyspread/step.json") == record and names_on("b") == ""
  })
}

test "a recovery lingers too, since the link may have only just changed" with scenarios {
  with_half_a_swap_and_its_old_copy(() => {
    run = small.start("{only_recover} --linger 10s")
    wait(9s)
    expect read_file("b/far") == small.contents_of("far")
    expect run.wait_for_exit(1m) == 0 and read_file("b/far") is none
  })
}

test "whatever fails in a recovery, the next one finishes" with scenarios {
  with_half_a_swap_and_its_old_copy(() => {
    interrupt_and_rerun(tight)
    expect names_on("a") == "e2 far r/e1 r/w2" and names_on("b") == "r/w1"
  })
}

test "a second copy is kept if it differs from the linked one" with scenarios {
  with_half_a_swap(() => {
    write_file("b/far", "far......!")
    expect small.run(only_recover) == CommandResult {
      exit_code: 1,
      stderr: "skyspread: both /here/a/far and /here/b/far were kept: they differ\n",
    }

    expect read_file("b/far") == "far......!" and names_on("b") == "far"
  })
}

// One of each pair moves.
const three_pairs = Survey {
  ..small,
  tiles: tiles_on("a", 10, [
    ("r/w1", 10.0),
    ("r/e1", 10.0),
    ("r/w2", 20.0),
    ("r/e2", 20.0),
    ("top", 30.0),
    ("far", 30.0),
  ]),
  log: "ra,dec,radius,count\n10,0,1,3\n20,0,1,2\n30,0,1,1\n",
}

test "several old copies are cleared up with one wait" with scenarios {
  with_old_copies(three_pairs, ["r/w1", "r/w2", "top"], () => {
    run = three_pairs.start("{only_recover} --linger 10s")
    wait(9900ms)
    expect names_on("a") == "far r/e1 r/e2 r/w1 r/w2 top"
    expect run.wait_for_exit(1s) == 0 and names_on("a") == "far r/e1 r/e2"
    expect run.stdout().starts_with("cleared up after an interrupted step\ndisk ")
    expect read_file("sky/.skyspread/step.json") is none
  })
}

test "an old copy that has to stay doesn't hold up the others" with scenarios {
  with_old_copies(three_pairs, ["r/w1", "r/w2", "top"], () => {
    stuck = each("r/w1", "r/w2", "top")
    if each(false, true) { write_file("a/{stuck}", "edited") } else { point_link(stuck, "c") }
    result = three_pairs.run(apply_all)
    expect result.exit_code == 1 and result.stdout == "" and result.stderr.contains(stuck)
    for name in ["r/w1", "r/w2", "top"] {
      expect (read_file("a/{name}") is not none) == (name == stuck)
    }

    expect three_pairs.run("check").stderr
      .starts_with("skyspread: the move of {stuck} was interrupted")
  })
}

test "a copy of mine is kept, even where an old one was cleared up" with scenarios {
  with_old_copies(small, ["r/w1", "r/w2"], () => {
    write_file("a/r/w2", "edited")
    expect small.run(only_recover).exit_code == 1

    write_file("a/r/w1", small.contents_of("r/w1"))
    if each(false, true) { remove_file("a/r/w2") } else { remove_file("sky/.skyspread/step.json") }
    expect small.run(only_recover).exit_code == 0
      and read_file("a/r/w1") == small.contents_of("r/w1")
  })
}

test "old copies are cleared up after they have filled the file system" with scenarios {
  survey = small.with_tile_size(5000).with_limits([99_000, 99_000])
  survey.after_link(() => {
    main_host().edit_disk((edit disk) => disk.free_bytes = 8000)
    command = "apply --patches log.csv --budget 1M"
    result = survey.run(command)
    expect result.exit_code == 1 and result.stderr.contains("full") and names_on("b") == "r/w1"
    expect survey.run(command).exit_code == 0
    expect names_on("a") == "e2 far r/e1" and names_on("b") == "r/w1 r/w2"
  })
}

test "whatever fails as several old copies are cleared up, the next run finishes" with scenarios {
  with_old_copies(small, ["r/w1", "r/w2"], () => {
    interrupt_and_rerun(snug)
    expect names_on("a") == "e2 far r/e1" and names_on("b") == "r/w1 r/w2"
  })
}

test "a new folder gets the whole mode of its twin" with scenarios {
  small.after_link(() => {
    mode = 0o1000 * each(0..8) + each(0o777, 0o750)
    on_machine(() => file_details.chmod("a/r", mode))
    expect small.run(apply_all).exit_code == 0
    power_loss()
    expect on_machine(() => file_details.metadata("b/r", false))?.mode == mode
  })
}

test "the draft of an abandoned step doesn't stop the next run" with scenarios {
  small.after_link(() => {
    write_file("b/r/.skyspread-draft", "r/w1.")
    expect small.run(apply_all) == CommandResult { stdout: small_report }
  })
}

test "wherever a step is abandoned, the next run succeeds" with scenarios {
  small.after_link(() => {
    _ = simulate(() => small.run(apply_one_move))
    on_machine(() => io.remove("sky/.skyspread/step.json"))
    expect small.run(apply_all).exit_code == 0
    small.expect_whole_tiles()
    expect not names_on("b").contains(".skyspread")
  })
}

fn mismatch_line(a: Str, b: Str) -> Text {
  "skyspread: {a} and {b} differ in who may enter, so no tile moves between them\n"
}

test "no tile moves between a private folder and a public one" with scenarios {
  example.after_link(() => {
    set_folder("new/r", 0o755)
    set_folder(each("old/r", "new/r"), 0o700)
    result = example.run("{each("plan", "apply")} --patches log.csv --budget 5k")
    expect result.stdout.contains("steps: 0 moves, 0 swaps\n")
    expect result.stdout.contains("crowding score: 11, unchanged\n")
    expect result.exit_code == 0 and result.stderr == mismatch_line("old/r", "new/r")
    expect names_on("new") == ""
  })
}

test "a disk whose top folder is private is passed over for another" with scenarios {
  survey = example.with_disk("more")
  survey.after_link(() => {
    set_folder("new", 0o700)
    result = survey.run(apply_example)
    expect names_on("new") == "" and names_on("more") == "r/w1 r/w2"
    expect result.stdout.contains("crowding score: 11 -> 2 ")
    expect result.exit_code == 0 and result.stderr == mismatch_line("old", "new")
  })
}

test "folders that let the same people in needn't be alike otherwise" with scenarios {
  example.after_link(() => {
    (old_mode, new_mode, group) = each((0o755, 0o775, 77), (0o750, 0o750, 0), (0o700, 0o740, 77))
    set_folder("old/r", old_mode)
    set_folder("new/r", new_mode, group: group)
    expect example.run(apply_example) == CommandResult { stdout: example_report }
  })
}

test "no tile moves to a folder of the same mode that's for other people" with scenarios {
  example.after_link(() => {
    (mode, user, group) = each((0o750, 0, 77), (0o700, 1000, 0))
    set_folder("old/r", mode)
    set_folder("new/r", mode, user, group)
    result = example.run(apply_example)
    expect names_on("new") == ""
    expect result.exit_code == 0 and result.stderr == mismatch_line("old/r", "new/r")
  })
}

// The mode of the folder that the tile's link leads into.
fn folder_mode(name: Str) -> Int? {
  on_machine(() => {
    folder = store.folder_of(io.real_path(system.any_path("sky/{name}")))
    file_details.metadata(system.any_path(folder), false)?.mode
  })
}

test "a folder that's made for a private tile gets no public one, or the reverse" with scenarios {
  survey = example.with_disk("other").with_tiles_on("other", ["r/e1", "r/e2"])
  survey.after_link(() => {
    write_file("log.csv", "ra,dec,radius,count\n359,0,0.6,1\n1,0,0.6,1\n")
    (west, east) = each((0o700, 0o755), (0o755, 0o700))
    set_folder("old/r", west)
    set_folder("other/r", east)
    result = survey.run(apply_example)
    expect example.names().map(name => folder_mode(name) else 0) == [west, west, east, east]
    expect result.exit_code == 0 and result.stdout.contains("steps: 1 move, 0 swaps\n")
    survey.expect_whole_tiles()
  })
}

// The simulated disk has no ACLs, so test/attributes.py tries those.
data Rights { owner: Bool, group: Bool, others: Bool, uid: Bool, gid: Bool }

fn give_rights(path: Str, rights: Rights) {
  mode = 0o644 + 0o100 * Int(rights.owner) + 0o010 * Int(rights.group) + Int(rights.others)
  set_folder(path, mode, user: 1000 * Int(rights.uid), group: 77 * Int(rights.gid))
}

// Returns none if there's no such folder.
fn rights_at(path: Str) -> Rights? {
  on_machine(() => {
    found = file_details.metadata(system.any_path(path), false) else return none
    Rights {
      owner: (found.mode & 0o100) != 0,
      group: (found.mode & 0o010) != 0,
      others: (found.mode & 0o001) != 0,
      uid: found.user == 1000,
      gid: found.group == 77,
    }
  })
}

// The rule, as README.md gives it.
fn model_match(a: Rights, b: Rights) -> Bool {
  if (a.owner, a.group, a.others) != (b.owner, b.group, b.others) { return false }
  if a.owner and a.group and a.others { return true }
  if a.owner and not a.group and not a.others { return a.uid == b.uid }
  a.gid == b.gid
}

// Those of the disk's top folder, and of each folder on the way down to the tile.
fn rights_above(disk: Str, name: Str) -> List<Rights?> {
  store.folders_above("{disk}/{name}").map(folder => rights_at(folder))
}

// Whether a member of the first group, of the second or of neither can reach the tile.
fn readers_of(name: Str) -> List<Bool> {
  folders = rights_above(disk_of(name), name).map(rights => rights else panic("the tile is in it"))
  gids: List<Bool?> = [false, true, none]
  gids.map(gid => folders.all(folder => if folder.gid == gid {
    folder.group
  } else {
    folder.others
  }))
}

const nested_names: List<Text> = ["top", "r/t1", "r/t2", "r/deep/t3", "r/deep/t4", "s/t5"]
const nested_folders: List<Text> = ["", "/r", "/r/deep", "/s"]

// Folders take their rights from a few kinds, or they would seldom match.
data Layout {
  usual: Rights,
  unusual: [Rights; 3],
  exceptions: List<(OneOfThree, FolderNumber, OneOfThree)>,  // a disk, a folder and its kind
  homes: [OneOfThree; 6],
  is_full: [Bool; 3],
}

type FolderNumber = Size where it < 4

fn Layout.survey(self) -> Survey {
  tiles = List.filled_by(nested_names.size, tile => SampleTile {
    name: nested_names[tile],
    ra: F64(tile),
    disk: three_disks[@homes[tile]],
    contents: nested_names[tile].pad_end(10, '.'),
  })

  disks = List.filled_by(3, disk => SampleDisk {
    folder: three_disks[disk],
    limit: if @is_full[disk] { 10 * @homes.count(home => home == disk) } else { 99 },
  })

  Survey { tiles, disks, log: "ra,dec,radius,count\n2,0,9,2\n1.5,0,1,1\n3.5,0,1,1\n" }
}

fn Layout.set_folders(self) {
  main_host().edit_disk((edit disk) => disk.ignores_modes = true)
  var chosen = Map<Text, Rights>()
  for (disk, folder, kind) in @exceptions.first_items(4) {
    chosen["{three_disks[disk]}{nested_folders[folder]}"] = @unusual[kind]
  }

  for path in three_disks + chosen.keys() { set_folder(path, 0o755) }
  for disk in three_disks {
    for folder in nested_folders {
      path = "{disk}{folder}"
      if rights_at(path) is not none { give_rights(path, chosen.get(path) else @usual) }
    }
  }
}

test "whatever the folders, each tile keeps its readers" (layout: Layout) with scenarios {
  survey = layout.survey()
  survey.before_link(() => {
    layout.set_folders()
    expect survey.run("link").exit_code == 0
    homes = nested_names.map(name => disk_of(name))
    readers = nested_names.map(name => readers_of(name))

    planned = survey.run(plan_all)
    expect planned.exit_code == 0 and survey.run(apply_all) == planned
    expect nested_names.map(name => readers_of(name)) == readers

    // Emptied folders stay, so each tile's old ones can still be compared with any disk's.
    var mismatched = Set<(Size, Size)>()
    for tile, name in nested_names {
      at_home = rights_above(homes[tile], name)
      for number, disk in three_disks {
        for depth, found in rights_above(disk, name) {
          if found is some(a) and at_home[depth] is some(b) and not model_match(a, b) {
            expect disk_of(name) != disk
            mismatched.add((min(number, layout.homes[tile]), max(number, layout.homes[tile])))
          }
        }
      }
    }

    expect planned.stderr.lines().size == mismatched.size
  })
}

test "a folder that's made private during a move doesn't change a tile's readers" with scenarios {
  folder = each("a", "a/r", "b", "b/r")
  at_each_operation(
    scene => small.after_link(() => {
      set_folder("b/r", 0o755)
      scene()
    }),
    small.arguments(apply_one_move),
    () => {
      if has_drafted_link() or disk_of("r/w1") != "a" { return none }
      set_folder(folder, 0o700)
      some(readers_of("r/w1"))
    },
    (_, paused) => {
      some(some(readers)) = paused else return
      expect readers_of("r/w1") == readers
      expect small.run(apply_all).exit_code == 0
      expect readers_of("r/w1") == readers and not names_on("b").contains("r/")
    },
  )
}

test "no copy is left in a public folder if its twin is made private meanwhile" with scenarios {
  disturb_a_move(
    () => {
      if read_file("b/r/.skyspread-draft") != "" { return false }
      set_folder("a/r", 0o700)
      true
    },
    was_made_private => {
      if was_made_private { expect names_on("b") == "" and disk_of("r/w1") == "a" }
    },
  )
}

test "apply stops before a step whose folders have stopped matching" with scenarios {
  linger = each("0s", "10s")
  between_moves(
    example,
    "{apply_example} --linger {linger}",
    () => set_folder("old/r", 0o700),
    result => {
      expect result.exit_code == 1
      expect result.stderr
        == "skyspread: the tile r/w2 can't move, "
          + "since /here/old/r and /here/new/r now differ in who may enter\n"
      if linger != "0s" { expect example.run(only_recover).exit_code == 0 }
      expect names_on("new") == "r/w1" and read_file("sky/.skyspread/step.json") is none
      expect names_on("old") == "r/e1 r/e2 r/w2"
      example.expect_whole_tiles()
    },
  )
}

test "half a swap is left if its second half no longer matches" with scenarios {
  tight.after_link(() => {
    run = tight.start("{apply_all} --linger 10s")
    wait(5s)
    set_folder("b/r", 0o700)
    if each(false, true) { run.signal(:kill) } else { expect run.wait_for_exit(1m) == 1 }

    result = tight.run(only_recover)
    expect result.exit_code == 0
    expect result.stdout.lines()[0]
      == "left an interrupted swap half made, since /here/a/r and /here/b/r differ in who may enter"
    expect names_on("b") == "" and read_file("sky/.skyspread/step.json") is none
    tight.expect_whole_tiles()
  })
}

test "the copy that finishes a swap is reported, outside the budget" with scenarios {
  swap_example.after_link(() => {
    planned = swap_example.run("plan --patches log.csv --budget 5k").stdout
    expect planned.contains("steps: 0 moves, 1 swap\n") and planned.contains("score: 12 -> 10 ")

    run = swap_example.with_limits(old_is_full).start("{apply_example} --linger 10s")
    wait(5s)
    run.signal(:kill)
    result = swap_example.run(only_recover)
    expect result.stdout.starts_with(
      "finished an interrupted swap (1,000 bytes, outside the budget)\n"
    )
    expect result.stdout.contains("bytes copied: 0 of 0\ncrowding score: 10, unchanged\n")
    expect result.exit_code == 0
    swap_example.expect_whole_tiles()
  })
}

// Adds up the N of each "(N bytes, …)" in these lines.
fn bytes_listed(lines: [Str]) -> Int {
  lines.filter(line => line.contains(" bytes, ")).sum(line => {
    line.cut('(').1?.cut(' ').0.to_int() else panic("a size follows the bracket")
  })
}

test "wherever a swap was stopped, the next run reports each byte that it copies" with scenarios {
  tight.before_link(() => {
    // The swap's tiles differ in size, so the report can't give one for the other.
    write_file("b/far", "thirteen long")
    survey = tight.with_limits([53, 13])
    expect survey.run("link").exit_code == 0
    _ = simulate(() => survey.run(apply_all))

    homes = survey.names().map(name => disk_of(name))
    result = survey.run(each(apply_all, only_recover))
    var copied = 0
    for tile, name in survey.names() {
      if disk_of(name) != homes[tile] {
        copied += through_link(name)?.size else panic("it's whole")
      }
    }

    lines = result.stdout.lines()
    expect result.exit_code == 0 and bytes_listed(lines) == copied
    outside = bytes_listed(lines.filter(line => line.ends_with("outside the budget)")))
    expect result.stdout.contains("bytes copied: {copied - outside} of ")
  })
}

fn set_attribute(path: Str, name: Str, value: [u8]) {
  on_machine(() => {
    file = io.open_to_write(system.any_path(path), create: false)
    expect FileControl.set_attribute(file.handle, name, value) is :done
    file.sync()
  })
}

fn attribute_of(path: Str, name: Str) -> List<u8>? {
  on_machine(() => {
    file = io.open(system.any_path(path))
    :ok(value) = FileInfo.get_attribute(file.handle, name) else return none
    value
  })
}

test "a moved tile keeps an extended attribute" with scenarios {
  example.after_link(() => {
    set_attribute("old/r/w1", "user.sum", "abc")
    expect example.run(apply_example) == CommandResult { stdout: example_report }
    expect attribute_of("new/r/w1", "user.sum") == "abc".bytes
  })
}

test "whatever fails in a swap, both tiles keep all their extended attributes" with scenarios {
  tight.after_link(() => {
    for name in small.names() {
      set_attribute("sky/{name}", "user.name", name)
      set_attribute("sky/{name}", "user.empty", [])
    }

    before = change_times(["a", "b"])
    _ = simulate(() => tight.run(apply_all))
    finish_torn_removal(before, ["a", "b"])
    expect tight.run(apply_all).exit_code == 0 and names_on("b") == "r/w1"
    power_loss()
    for name in small.names() {
      expect attribute_of("sky/{name}", "user.name") == name.bytes
      expect attribute_of("sky/{name}", "user.empty")?.size == 0
    }
  })
}

test "no command reads a file that lies beside the disks" with scenarios {
  survey = example.with_disk("more")
  example.after_link(() => {
    on_machine(() => io.make_folders("more"))

    // From here on, a run that touched the file would wait for ever.
    write_file("private.txt", "secret")
    expect main_host().edit_disk((edit disk) => disk.stall("private.txt"))
    for command in ["link", "check", plan_all, apply_example] {
      expect survey.start(command).wait_for_exit(1m) == 0
    }

    second_tree = run_command("link --tiles tiles.csv --links other --disk old/r --limit 1M")
    expect second_tree.exit_code == 1 and second_tree.stderr.contains("overlaps /here/old/")
  })
}

test "a recovery finishes half a swap during its one wait, if there's room" with scenarios {
  with_half_a_swap_and_its_old_copy(() => {
    (limit, time) = each((20, 10s), (19, 20s))
    run = small.with_limits([50, limit]).start("{only_recover} --linger 10s")
    expect exit_after(run, time) == 0 and run.stdout().starts_with("finished an interrupted swap")
    expect names_on("a") == "e2 far r/e1 r/w2" and names_on("b") == "r/w1"
  })
}

test "a swap that can't be finished doesn't keep an old copy from going" with scenarios {
  with_half_a_swap_and_its_old_copy(() => {
    write_file("b/r/w1", "mine")
    expect small.run(only_recover).exit_code == 1
    expect names_on("b") == "r/w1" and read_file("b/r/w1") == "mine"
  })
}

test "the old copies of a killed run are cleared up together" with scenarios {
  example.after_link(() => {
    killed = example.start(slow_example)
    wait(1500ms)
    killed.signal(:kill)
    run = example.start("{only_recover} --linger 3s")
    expect exit_after(run, 3s) == 0
    expect run.stdout().starts_with("cleared up after an interrupted step\ndisk ")
    expect run.stdout().contains("crowding score: 2, unchanged\n")
    expect_example_is_spread()
  })
}

// As `mv folder folder.was` does.
fn take_away(folder: Str) {
  on_machine(() => io.rename(system.any_path(folder), system.any_path("{folder}.was")))
}

// As `cp -a` does.
fn copy_folder(from: Str, to: Str) {
  on_machine(() => {
    io.make_folders(system.any_path(to))
    for entry in io.walk(system.any_path(from), _ => true) {
      (old_path, new_path) =
        (system.any_path("{from}/{entry.name}"), system.any_path("{to}/{entry.name}"))
      match entry.stat.kind {
        :folder => io.make_folders(new_path)
        :link => {
          target = system.decode_file_name(file_details.link_target(old_path))
          file_details.make_symlink(system.any_path(target), new_path)
        }
        else => file_details.copy_with_times(old_path, new_path)
      }
    }
  })
}

fn replace_with_copy(folder: Str) {
  take_away(folder)
  copy_folder("{folder}.was", folder)
}

fn replaced_line(folder: Str) -> Text {
  "skyspread: the folder /here/{folder} is no longer the one that this run opened\n"
}

test "a run stops if a copy is put in place of its new disk or its tree" with scenarios {
  example.after_link(() => {
    kill_after(1s, example.arguments("apply --patches log.csv --budget 1k --linger 3s"))
    run = example.start(slow_example)
    wait(1s)
    folder = each("new", "sky")
    replace_with_copy(folder)
    exit_code = run.wait_for_exit(1m)
    example.expect_whole_tiles()
    expect exit_code == 1 and run.stderr() == replaced_line(folder)
    expect read_file("old/r/w2") is not none

    expect example.run(apply_example).exit_code == 0
    expect_example_is_spread()
  })
}

test "the old copies stay while their new disk is away from its path" with scenarios {
  example.after_link(() => {
    run = example.start(slow_example)
    wait(1s)
    take_away("new")
    expect run.wait_for_exit(1m) == 1 and run.stderr() == replaced_line("new")
    expect names_on("old") == "r/e1 r/e2 r/w1 r/w2"

    on_machine(() => io.rename("new.was", "new"))
    expect example.run(apply_example).exit_code == 0
    expect_example_is_spread()
  })
}

table Root {
  sky
  a
  b
}

test "whenever a folder is replaced by a copy, the links hold and the next run clears up"
    with scenarios {
  set_time_limit(120s)
  (work, root) = (each(Work.all), each(Root.all).name)
  survey = survey_for(work)
  at_each_operation(
    scene => with_work(work, scene),
    survey.arguments(apply_all),
    () => replace_with_copy(root),
    (_, _) => {
      survey.expect_rules_hold()
      result = survey.run(only_recover)
      expect result.exit_code == 0
      survey.expect_rules_hold()

      // On a disk that was copied, no file is one that the run left.
      for name in survey.names() {
        second = "{other_disk(name)}/{name}"
        if read_file(second) is none { continue }
        expect other_disk(name) == root and result.stderr.contains(kept_line(second))
      }
    },
  )
}

// Whether the link of r/w1 has changed, and whether its old copy has gone.
fn progress_of_move(tree: Str, old_disk: Str) -> (Bool, Bool) {
  target = on_machine(() => file_details.link_target(system.any_path("{tree}/r/w1")))
  (target.utf8() != "/here/a/r/w1", read_file("{old_disk}/r/w1") is none)
}

test "once a folder has left its path, a move stops, unless that's in its last instant"
    with scenarios {
  root = each(Root.all).name
  (tree, old_disk) =
    (if root == "sky" { "sky.was" } else { "sky" }, if root == "a" { "a.was" } else { "a" })
  var switches = 0, removals = 0
  at_each_operation(
    scene => small.after_link(scene),
    small.arguments(apply_one_move),
    () => {
      has_begun = read_file("sky/.skyspread/step.json") is not none
      progress = progress_of_move("sky", "a")
      take_away(root)
      (has_begun, progress)
    },
    (result, paused) => {
      (has_begun, (had_switched, had_removed)) = paused else return
      (has_switched, has_removed) = progress_of_move(tree, old_disk)
      switches += Int(has_switched and not had_switched)
      removals += Int(has_removed and not had_removed)
      if not has_removed { expect result.exit_code == 1 }
      if has_begun and not has_removed { expect result.stderr == replaced_line(root) }
    },
  )

  // The run has hundreds of file operations. These few are its last looks, and the change itself.
  expect switches <= 20 and removals <= 20
}

test "a run doesn't forget an old copy whose disk is replaced just as it's removed" with scenarios {
  disturb_a_move(
    () => {
      is_lingering = disk_of("r/w1") == "b" and read_file("a/r/w1") is not none
      if is_lingering { replace_with_copy("a") }
      is_lingering
    },
    was_replaced => {
      if was_replaced { expect small.run(only_recover).stderr == kept_line("a/r/w1") }
    },
  )
}

test "a folder that's named by a link has to stay at both of its paths" with scenarios {
  small.after_link(() => {
    root = each(Root.all).name
    on_machine(() => file_details.make_symlink(system.any_path("/here/{root}"), "alias"))
    run = start_command(small.arguments("{apply_all} --linger 10s").replace(" {root} ", " alias "))
    wait(5s)

    // One of the two paths still leads to the folder that the run opened.
    if each(false, true) { replace_with_copy(root) } else { copy_folder(root, "{root}.was") }
    on_machine(() => {
      io.remove("alias")
      file_details.make_symlink(system.any_path("/here/{root}.was"), "alias")
    })

    expect run.wait_for_exit(1m) == 1 and run.stderr() == replaced_line(root)
    expect names_on("a") == "e2 far r/e1 r/w1 r/w2"
  })
}

test "whichever call fails, a tile keeps its attributes and its owner" with scenarios {
  small.after_link(() => {
    on_machine(() => file_details.chown("a/r/w1", 1234, none))
    for name in ["user.first", "user.second"] { set_attribute("a/r/w1", name, name) }
    calls = each(0..=400)
    main_host().edit_disk((edit disk) => disk.failing_calls = [calls])
    result = small.run(apply_one_move)
    unused = main_host().edit_disk((edit disk) => replace(edit disk.failing_calls, []))
    if calls == 400 { expect not unused.is_empty() }  // So no call was left out.

    if result.exit_code == 0 { expect disk_of("r/w1") == "b" }
    expect small.run(apply_all).exit_code == 0 and disk_of("r/w1") == "b"
    expect owner_of("sky/r/w1") == 1234
    for name in ["user.first", "user.second"] {
      expect attribute_of("sky/r/w1", name) == name.bytes
    }
  })
}

fn owner_of(path: Str) -> Int? {
  on_machine(() => file_details.metadata(system.any_path(path), true))?.user
}

// The disks take root to be this user, as NFS does with root_squash.
fn squash_root(user: Int?) {
  main_host().edit_disk((edit disk) => disk.mapped_user = user)
}

test "whoever owns a tile and its folder, root's move shuts neither of them out" with scenarios {
  small.after_link(() => {
    (tile_owner, folder_owner) = (each(0, 1234, 65534), each(0, 1234, 65534))
    (tile_mode, mode) = (each(0o600, 0o644), each(0o700, 0o750, 0o755))
    set_folder("a/r", mode, folder_owner)
    on_machine(() => {
      file_details.chown("a/r/w1", tile_owner, none)
      file_details.chmod("a/r/w1", tile_mode)
    })

    squash_root(65534)
    result = small.run(apply_one_move)
    expect owner_of("sky/r/w1") == tile_owner
    if tile_owner == 65534 and (folder_owner == 65534 or mode == 0o755) {
      expect result.exit_code == 0 and disk_of("r/w1") == "b"
    } else {
      expect result.exit_code == 1 and result.stderr.contains("r/w1") and disk_of("r/w1") == "a"
      expect names_on("b") == "" and not on_machine(() => io.exists("b/.skyspread-draft"))
    }

    squash_root(none)
    expect small.run(apply_all).exit_code == 0 and names_on("b") == "r/w1 r/w2"
    expect owner_of("sky/r/w1") == tile_owner
    expect mode == 0o755 or owner_of("b/r") == folder_owner
  })
}

test "a tile that's refused again doesn't keep an earlier move's old copy from going"
    with scenarios {
  (work, refused, moved) = each((Work.two_moves, "r/w2", "r/w1"), (Work.one_swap, "r/w1", "far"))
  with_work(work, () => {
    survey = survey_for(work)
    home = disk_of(moved)
    on_machine(() => file_details.chown(system.any_path("{home}/{moved}"), 65534, none))
    squash_root(65534)
    for _ in 0..2 {
      result = survey.run(apply_all)
      expect result.exit_code == 1
        and result.stderr
          == "skyspread: the tile {refused} can't move, since its copy on /here/b can't have its owner\n"
      expect disk_of(refused) == "a" and read_file("b/{refused}") is none
    }

    expect disk_of(moved) != home and files_on("a").size + files_on("b").size == small.names().size
    squash_root(none)
    expect survey.run(apply_all).exit_code == 0 and disk_of(refused) == "b"
  })
}

test "my own copy stays, after a run was killed as it copied that tile" with scenarios {
  after_each_kill(scene => example.after_link(scene), example.arguments(apply_example), () => {
    if read_file("new/r/.skyspread-draft") is none or read_file("new/r/w1") is not none { return }
    for name in ["r/w1", "r/w2"] { write_file("new/{name}", example.contents_of(name)) }
    result = example.run(only_recover)
    expect result.exit_code == 0 and result.stdout.contains("crowding score: 11, unchanged\n")
    expect names_on("new") == "r/w1 r/w2" and example.names().all(name => disk_of(name) == "old")
  })
}

test "wherever a run is killed, the next removes its copies and none of mine" with scenarios {
  work = each(Work.all)
  command = if work is :second_half { only_recover } else { "apply --patches log.csv --budget 20" }
  survey = if work is :one_swap { tight } else { small }
  after_each_kill(
    scene => with_work(work, scene),
    survey.arguments(command),
    expect_only_my_copies_stay,
  )
}

type Meanwhile = first_run | no_run | recovery

test "a copy of mine that takes the place of an old one is kept, and named" with scenarios {
  small.after_link(() => {
    (command, meanwhile) = (small.arguments("{apply_all} --linger 10s"), each(Meanwhile.all))
    if meanwhile is not :first_run { kill_after(3s, command) }
    running = if meanwhile is :no_run { none } else { some(start_command(command)) }
    wait(3s)
    remove_file("a/r/w1")
    back_up("r/w1", "a")
    run = running else start_command(command)
    expect run.wait_for_exit(1m) == 0 and run.stderr() == kept_line("a/r/w1")
    expect names_on("a") == "e2 far r/e1 r/w1" and names_on("b") == "r/w1 r/w2"
    expect small.run(only_recover).stderr == "" and read_file("a/r/w1") is not none
  })
}

test "the original stays if I finish a killed run's move myself" with scenarios {
  after_each_kill(scene => small.after_link(scene), small.arguments(apply_one_move), () => {
    if read_file("b/r/.skyspread-draft") != "" { return }
    back_up("r/w1", "b")
    point_link("r/w1", "b")
    result = small.run(only_recover)
    expect result.exit_code == 0 and result.stderr == kept_line("a/r/w1")
    expect names_on("a") == "e2 far r/e1 r/w1 r/w2" and names_on("b") == "r/w1"
  })
}

test "half a swap is left if a copy of mine has its second tile's new name" with scenarios {
  with_half_a_swap(() => {
    back_up("r/w1", "b")
    result = small.run(only_recover)
    expect result.exit_code == 0 and result.stderr == kept_line("b/r/w1")
    expect result.stdout.lines()[0]
      == "left an interrupted swap half made, since /here/b/r/w1 is in the way"
    expect names_on("b") == "r/w1" and disk_of("r/w1") == "a"
  })
}

test "an old copy that a power cut brings back is removed, or named if it looks newer"
    with scenarios {
  small.after_link(() => {
    kill_after(3s, small.arguments("{apply_all} --linger 10s"))
    before = change_times(["a"])
    on_machine(() => io.remove("a/r/w1", durable: false))
    seed = each(0..8)
    main_host().edit_disk((edit disk) => disk.restart(seed))
    is_newer =
      change_times(["a"]).get("a/r/w1") is some(time) and some(time) != before.get("a/r/w1")

    result = small.run(only_recover)
    expect result.exit_code == 0 and (read_file("a/r/w1") is not none) == is_newer
    expect result.stderr == if is_newer { kept_line("a/r/w1") } else { "" }
  })
}

test "two tiles that are one file both lose their old copies" with scenarios {
  small.after_link(() => {
    remove_file("a/r/w2")
    on_machine(() => file_details.make_hard_link("a/r/w1", "a/r/w2"))
    expect small.run(apply_all) == CommandResult { stdout: small_report }
    expect names_on("a") == "e2 far r/e1"
  })
}

// Both old copies of the swap are lingering when its run is killed.
fn with_a_killed_swap(scene: fn()) {
  swap_example.after_link(() => {
    run = swap_example.start(slow_example)
    wait(1s)
    expect run.stdout().starts_with("swap r/w2 on old with r/e1 on new ")
    run.signal(:kill)
    _ = run.wait_for_exit(1m)
    scene()
  })
}

test "a swap's second old copy goes, though I've pointed its first link back" with scenarios {
  with_a_killed_swap(() => {
    point_link("r/w2", "old")
    result = swap_example.run(only_recover)
    expect result.exit_code == 0 and result.stdout.contains("crowding score: 16, unchanged\n")
    expect result.stdout.starts_with("cleared up after an interrupted step\n")
    expect names_on("old") == "r/e1 r/w1 r/w2" and names_on("new") == "r/e2"
  })
}

test "a swap's second old copy goes, though I've removed its first link" with scenarios {
  with_a_killed_swap(() => {
    on_machine(() => io.remove("sky/r/w2"))
    result = swap_example.run(only_recover)
    expect result.exit_code == 1 and result.stderr == "skyspread: the tile r/w2 has no link yet\n"
    expect names_on("old") == "r/e1 r/w1 r/w2" and names_on("new") == "r/e2 r/w2"
    expect disk_of("r/e1") == "old"
  })
}

type Mishap = pointed_back | pointed_elsewhere | unlinked | saved_over | copy_removed | copy_edited

fn befall(name: Str, mishap: Mishap) {
  linked = "{disk_of(name)}/{name}"
  match mishap {
    :pointed_back => point_link(name, other_disk(name))
    :pointed_elsewhere => point_link(name, "c")
    :unlinked => on_machine(() => io.remove(system.any_path("sky/{name}")))
    :saved_over => replace_file("sky/{name}", "mine")
    :copy_removed => remove_file(linked)
    :copy_edited => write_file(linked, "edited")
  }
}

// Returns the first file operation of a swap at which each arrangement of its files is found.
fn stages_of_a_swap() -> List<Int> {
  var stages = Map<Text, Int>()
  try_operations(
    scene => swap_example.after_link(scene),
    operation => {
      was_killed = kill_at(operation, swap_example.arguments(apply_example))
      if read_file("sky/.skyspread/step.json")?.lines().size is some(lines) {
        stage = "{lines} {files_on("old")} {files_on("new")} {disk_of("r/w2")} {disk_of("r/e1")}"
        _ = stages.get_or_insert(stage, operation)
        expect was_killed  // A run that ends leaves no record.
      }

      was_killed
    },
  )

  stages.values()
}

fn expect_other_is_cleared(operation: Int, victim: Str, mishap: Mishap, other: Str) {
  swap_example.after_link(() => {
    kill_at(operation, swap_example.arguments(apply_example))
    befall(victim, mishap)
    _ = swap_example.run(only_recover)
    expect through_link(other) == swap_example.contents_of(other)
    expect read_file("{other_disk(other)}/{other}") is none
    expect not "{names_on("old")} {names_on("new")}".contains(".skyspread")
  })
}

test "wherever a swap is killed, each tile is cleared up whatever becomes of the other"
    with scenarios {
  for operation in stages_of_a_swap() {
    for mishap in Mishap.all {
      expect_other_is_cleared(operation, "r/w2", mishap, "r/e1")
      expect_other_is_cleared(operation, "r/e1", mishap, "r/w2")
    }
  }
}
