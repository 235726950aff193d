// Who can read a tile: it only moves between folders that match.
import file_details
import io
import system
import server/scenarios { CommandResult, main_host, read_file, write_file }
import ./machine { disk_of, has_drafted_link, names_on, on_machine, set_folder }
import ./pauses { at_each_operation, between_moves, disturb_a_move }
import ./surveys {
  OneOfThree, SampleDisk, SampleTile, Survey, apply_all, apply_example, apply_one_move, example,
  example_report, only_recover, plan_all, small, three_disks,
}
import ../tile_paths

fn mismatch_line(a: Str, b: Str) -> Text {
  "skyspread: {a} and {b} differ in who may enter, so no tile moves between them\n"
}

test "no tile moves between a private folder and a public one" with scenarios {
  example.after_link(() => {
    set_folder("new/r", 0o755)
    set_folder(each("old/r", "new/r"), 0o700)
    result = example.run("{each("plan", "apply")} --patches log.csv --budget 5k")
    expect result.stdout.contains("steps: 0 moves, 0 swaps\n")
    expect result.stdout.contains("crowding score: 11, unchanged\n")
    expect result.exit_code == 0 and result.stderr == mismatch_line("old/r", "new/r")
    expect names_on("new") == ""
  })
}

test "a disk whose top folder is private is passed over for another" with scenarios {
  survey = example.with_disk("more")
  survey.after_link(() => {
    set_folder("new", 0o700)
    result = survey.run(apply_example)
    expect names_on("new") == "" and names_on("more") == "r/w1 r/w2"
    expect result.stdout.contains("crowding score: 11 -> 2 ")
    expect result.exit_code == 0 and result.stderr == mismatch_line("old", "new")
  })
}

test "folders that let the same people in needn't be alike otherwise" with scenarios {
  example.after_link(() => {
    (old_mode, new_mode, group) = each((0o755, 0o775, 77), (0o750, 0o750, 0), (0o700, 0o740, 77))
    set_folder("old/r", old_mode)
    set_folder("new/r", new_mode, group: group)
    expect example.run(apply_example) == CommandResult { stdout: example_report }
  })
}

test "no tile moves to a folder of the same mode that's for other people" with scenarios {
  example.after_link(() => {
    (mode, user, group) = each((0o750, 0, 77), (0o700, 1000, 0))
    set_folder("old/r", mode)
    set_folder("new/r", mode, user, group)
    result = example.run(apply_example)
    expect names_on("new") == ""
    expect result.exit_code == 0 and result.stderr == mismatch_line("old/r", "new/r")
  })
}

// The mode of the folder that the tile's link leads into.
fn folder_mode(name: Str) -> Int? {
  on_machine(() => {
    folder = tile_paths.folder_of(io.real_path(system.any_path("sky/{name}")))
    file_details.metadata(system.any_path(folder), false)?.mode
  })
}

test "a folder that's made for a private tile gets no public one, or the reverse" with scenarios {
  survey = example.with_disk("other").with_tiles_on("other", ["r/e1", "r/e2"])
  survey.after_link(() => {
    write_file("log.csv", "ra,dec,radius,count\n359,0,0.6,1\n1,0,0.6,1\n")
    (west, east) = each((0o700, 0o755), (0o755, 0o700))
    set_folder("old/r", west)
    set_folder("other/r", east)
    result = survey.run(apply_example)
    expect example.names().map(name => folder_mode(name) else 0) == [west, west, east, east]
    expect result.exit_code == 0 and result.stdout.contains("steps: 1 move, 0 swaps\n")
    survey.expect_whole_tiles()
  })
}

// The simulated disk has no ACLs, so test/attributes.py tries those.
data Rights { owner: Bool, group: Bool, others: Bool, uid: Bool, gid: Bool }

fn give_rights(path: Str, rights: Rights) {
  mode = 0o644 + 0o100 * Int(rights.owner) + 0o010 * Int(rights.group) + Int(rights.others)
  set_folder(path, mode, user: 1000 * Int(rights.uid), group: 77 * Int(rights.gid))
}

// Returns none if there's no such folder.
fn rights_at(path: Str) -> Rights? {
  on_machine(() => {
    found = file_details.metadata(system.any_path(path), false) else return none
    Rights {
      owner: (found.mode & 0o100) != 0,
      group: (found.mode & 0o010) != 0,
      others: (found.mode & 0o001) != 0,
      uid: found.user == 1000,
      gid: found.group == 77,
    }
  })
}

// The rule, as README.md gives it.
fn model_match(a: Rights, b: Rights) -> Bool {
  if (a.owner, a.group, a.others) != (b.owner, b.group, b.others) { return false }
  if a.owner and a.group and a.others { return true }
  if a.owner and not a.group and not a.others { return a.uid == b.uid }
  a.gid == b.gid
}

// Those of the disk's top folder, and of each folder on the way down to the tile.
fn rights_above(disk: Str, name: Str) -> List<Rights?> {
  tile_paths.folders_above("{disk}/{name}").map(folder => rights_at(folder))
}

// Whether a member of the first group, of the second or of neither can reach the tile.
fn readers_of(name: Str) -> List<Bool> {
  folders = rights_above(disk_of(name), name).map(rights => rights else panic("the tile is in it"))
  gids: List<Bool?> = [false, true, none]
  gids.map(gid => folders.all(folder => if folder.gid == gid {
    folder.group
  } else {
    folder.others
  }))
}

const nested_names: List<Text> = ["top", "r/t1", "r/t2", "r/deep/t3", "r/deep/t4", "s/t5"]

const nested_folders: List<Text> = ["", "/r", "/r/deep", "/s"]

// Folders take their rights from a few kinds, or they would seldom match.
data Layout {
  usual: Rights,
  unusual: [Rights; 3],
  exceptions: List<(OneOfThree, FolderNumber, OneOfThree)>,  // a disk, a folder and its kind
  homes: [OneOfThree; 6],
  is_full: [Bool; 3],
}

type FolderNumber = Size where it < 4

fn Layout.survey(self) -> Survey {
  tiles = List.filled_by(nested_names.size, tile => SampleTile {
    name: nested_names[tile],
    ra: F64(tile),
    disk: three_disks[@homes[tile]],
    contents: nested_names[tile].pad_end(10, '.'),
  })

  disks = List.filled_by(3, disk => SampleDisk {
    folder: three_disks[disk],
    limit: if @is_full[disk] { 10 * @homes.count(home => home == disk) } else { 99 },
  })

  Survey { tiles, disks, log: "ra,dec,radius,count\n2,0,9,2\n1.5,0,1,1\n3.5,0,1,1\n" }
}

fn Layout.set_folders(self) {
  main_host().edit_disk((edit disk) => disk.ignores_modes = true)
  var chosen = Map<Text, Rights>()
  for (disk, folder, kind) in @exceptions.first_items(4) {
    chosen["{three_disks[disk]}{nested_folders[folder]}"] = @unusual[kind]
  }

  for path in three_disks + chosen.keys() { set_folder(path, 0o755) }
  for disk in three_disks {
    for folder in nested_folders {
      path = "{disk}{folder}"
      if rights_at(path) is not none { give_rights(path, chosen.get(path) else @usual) }
    }
  }
}

test "whatever the folders, each tile keeps its readers" (layout: Layout) with scenarios {
  survey = layout.survey()
  survey.before_link(() => {
    layout.set_folders()
    expect survey.run("link").exit_code == 0
    homes = nested_names.map(name => disk_of(name))
    readers = nested_names.map(name => readers_of(name))

    planned = survey.run(plan_all)
    expect planned.exit_code == 0 and survey.run(apply_all) == planned
    expect nested_names.map(name => readers_of(name)) == readers

    // Emptied folders stay, so each tile's old ones can still be compared with any disk's.
    var mismatched = Set<(Size, Size)>()
    for tile, name in nested_names {
      at_home = rights_above(homes[tile], name)
      for number, disk in three_disks {
        for depth, found in rights_above(disk, name) {
          if found is some(a) and at_home[depth] is some(b) and not model_match(a, b) {
            expect disk_of(name) != disk
            mismatched.add((min(number, layout.homes[tile]), max(number, layout.homes[tile])))
          }
        }
      }
    }

    expect planned.stderr.lines().size == mismatched.size
  })
}

test "a folder that's made private during a move doesn't change a tile's readers" with scenarios {
  folder = each("a", "a/r", "b", "b/r")
  at_each_operation(
    scene => small.after_link(() => {
      set_folder("b/r", 0o755)
      scene()
    }),
    small.arguments(apply_one_move),
    () => {
      if has_drafted_link() or disk_of("r/w1") != "a" { return none }
      set_folder(folder, 0o700)
      some(readers_of("r/w1"))
    },
    (_, paused) => {
      some(some(readers)) = paused else return
      expect readers_of("r/w1") == readers
      expect small.run(apply_all).exit_code == 0
      expect readers_of("r/w1") == readers and not names_on("b").contains("r/")
    },
  )
}

test "no copy is left in a public folder if its twin is made private meanwhile" with scenarios {
  disturb_a_move(
    () => {
      if read_file("b/r/.skyspread-draft") != "" { return false }
      set_folder("a/r", 0o700)
      true
    },
    was_made_private => {
      if was_made_private { expect names_on("b") == "" and disk_of("r/w1") == "a" }
    },
  )
}

test "apply stops before a step whose folders have stopped matching" with scenarios {
  linger = each("0s", "10s")
  between_moves(
    example,
    "{apply_example} --linger {linger}",
    () => set_folder("old/r", 0o700),
    result => {
      expect result.exit_code == 1
      expect result.stderr
        == "skyspread: the tile r/w2 can't move, "
          + "since /here/old/r and /here/new/r now differ in who may enter\n"
      if linger != "0s" { expect example.run(only_recover).exit_code == 0 }
      expect names_on("new") == "r/w1" and read_file("sky/.skyspread/step.json") is none
      expect names_on("old") == "r/e1 r/e2 r/w2"
      example.expect_whole_tiles()
    },
  )
}
