// What a moved tile and a new folder keep: modes, times, attributes and owners.
import file_details
import io
import system
import unix { FileControl, FileInfo }
import server/scenarios { CommandResult, main_host, power_loss, read_file }
import ./interruptions { Work, survey_for, with_work }
import ./machine {
  change_times, disk_of, files_on, finish_torn_removal, names_on, on_machine, set_folder,
}
import ./surveys {
  apply_all, apply_example, apply_one_move, example, example_report, expect_example_is_spread,
  only_recover, small, tight,
}

test "whatever fails, a moved tile keeps its permissions and its time" with scenarios {
  small.after_link(() => {
    old_time = system.FileTime.of(Moment.from_seconds(1_000_000))
    on_machine(() => {
      file_details.set_times("a/r/w1", old_time, old_time)
      file_details.chmod("a/r/w1", 0o464)
      file_details.chmod("a/r", 0o771)
    })

    on_machine(() => io.sync_tree("a"))
    _ = simulate(() => small.run(apply_all))
    expect small.run(apply_all).exit_code == 0
    power_loss()
    tile = on_machine(() => file_details.metadata("b/r/w1", false))
    expect tile?.mode == 0o464 and tile?.modified == old_time
    expect on_machine(() => file_details.metadata("b/r", false))?.mode == 0o771
  })
}

test "a new folder gets the whole mode of its twin" with scenarios {
  small.after_link(() => {
    mode = 0o1000 * each(0..8) + each(0o777, 0o750)
    on_machine(() => file_details.chmod("a/r", mode))
    expect small.run(apply_all).exit_code == 0
    power_loss()
    expect on_machine(() => file_details.metadata("b/r", false))?.mode == mode
  })
}

fn set_attribute(path: Str, name: Str, value: [u8]) {
  on_machine(() => {
    file = io.open_to_write(system.any_path(path), create: false)
    expect FileControl.set_attribute(file.handle, name, value) is :done
    file.sync()
  })
}

fn attribute_of(path: Str, name: Str) -> List<u8>? {
  on_machine(() => {
    file = io.open(system.any_path(path))
    :ok(value) = FileInfo.get_attribute(file.handle, name) else return none
    value
  })
}

test "a moved tile keeps an extended attribute" with scenarios {
  example.after_link(() => {
    set_attribute("old/r/w1", "user.sum", "abc")
    expect example.run(apply_example) == CommandResult { stdout: example_report }
    expect attribute_of("new/r/w1", "user.sum") == "abc".bytes
  })
}

test "whatever fails in a swap, both tiles keep all their extended attributes" with scenarios {
  tight.after_link(() => {
    for name in small.names() {
      set_attribute("sky/{name}", "user.name", name)
      set_attribute("sky/{name}", "user.empty", [])
    }

    before = change_times(["a", "b"])
    _ = simulate(() => tight.run(apply_all))
    finish_torn_removal(before, ["a", "b"])
    expect tight.run(apply_all).exit_code == 0 and names_on("b") == "r/w1"
    power_loss()
    for name in small.names() {
      expect attribute_of("sky/{name}", "user.name") == name.bytes
      expect attribute_of("sky/{name}", "user.empty")?.size == 0
    }
  })
}

fn owner_of(path: Str) -> Int? {
  on_machine(() => file_details.metadata(system.any_path(path), true))?.user
}

test "whichever call fails, a tile keeps its attributes and its owner" with scenarios {
  small.after_link(() => {
    on_machine(() => file_details.chown("a/r/w1", 1234, none))
    for name in ["user.first", "user.second"] { set_attribute("a/r/w1", name, name) }
    calls = each(0..=400)
    main_host().edit_disk((edit disk) => disk.failing_calls = [calls])
    result = small.run(apply_one_move)
    unused = main_host().edit_disk((edit disk) => replace(edit disk.failing_calls, []))
    if calls == 400 { expect not unused.is_empty() }  // So no call was left out.

    if result.exit_code == 0 { expect disk_of("r/w1") == "b" }
    expect small.run(apply_all).exit_code == 0 and disk_of("r/w1") == "b"
    expect owner_of("sky/r/w1") == 1234
    for name in ["user.first", "user.second"] {
      expect attribute_of("sky/r/w1", name) == name.bytes
    }
  })
}

// The disks take root to be this user, as NFS does with root_squash.
fn squash_root(user: Int?) {
  main_host().edit_disk((edit disk) => disk.mapped_user = user)
}

test "whoever owns a tile and its folder, root's move shuts neither of them out" with scenarios {
  small.after_link(() => {
    (tile_owner, folder_owner) = (each(0, 1234, 65534), each(0, 1234, 65534))
    (tile_mode, mode) = (each(0o600, 0o644), each(0o700, 0o750, 0o755))
    set_folder("a/r", mode, folder_owner)
    on_machine(() => {
      file_details.chown("a/r/w1", tile_owner, none)
      file_details.chmod("a/r/w1", tile_mode)
    })

    squash_root(65534)
    result = small.run(apply_one_move)
    expect owner_of("sky/r/w1") == tile_owner
    if tile_owner == 65534 and (folder_owner == 65534 or mode == 0o755) {
      expect result.exit_code == 0 and disk_of("r/w1") == "b"
    } else {
      expect result.exit_code == 1 and result.stderr.contains("r/w1") and disk_of("r/w1") == "a"
      expect names_on("b") == "" and not on_machine(() => io.exists("b/.skyspread-draft"))
    }

    squash_root(none)
    expect small.run(apply_all).exit_code == 0 and names_on("b") == "r/w1 r/w2"
    expect owner_of("sky/r/w1") == tile_owner
    expect mode == 0o755 or owner_of("b/r") == folder_owner
  })
}

test "a tile that's refused again doesn't keep an earlier move's old copy from going"
    with scenarios {
  (work, refused, moved) = each((Work.two_moves, "r/w2", "r/w1"), (Work.one_swap, "r/w1", "far"))
  with_work(work, () => {
    survey = survey_for(work)
    home = disk_of(moved)
    on_machine(() => file_details.chown(system.any_path("{home}/{moved}"), 65534, none))
    squash_root(65534)
    for _ in 0..2 {
      result = survey.run(apply_all)
      expect result.exit_code == 1
        and result.stderr
          == "skyspread: the tile {refused} can't move, since its copy on /here/b can't have its owner\n"
      expect disk_of(refused) == "a" and read_file("b/{refused}") is none
    }

    expect disk_of(moved) != home and files_on("a").size + files_on("b").size == small.names().size
    squash_root(none)
    expect survey.run(apply_all).exit_code == 0 and disk_of(refused) == "b"
  })
}

fn mode_of(path: Str) -> Int? {
  on_machine(() => file_details.metadata(system.any_path(path), true))?.mode
}

test "my umask applies to the tree's folders, and not to a disk's or to a tile" with scenarios {
  example.before_link(() => {
    expect mode_of("old/r") == 0o755 and mode_of("old/r/w1") == 0o644
    main_host().edit_disk((edit disk) => disk.default_umask = 0o077)
    expect example.run("link").exit_code == 0
    expect example.run(apply_example) == CommandResult { stdout: example_report }
    expect mode_of("sky") == 0o700 and mode_of("sky/r") == 0o700 and mode_of("new/r") == 0o755
    expect mode_of("new/r/w1") == 0o644 and mode_of("new/r/w2") == 0o644
  })
}

test "old copies stay until I may write to their folder" with scenarios {
  example.before_link(() => {
    for folder in ["old", "new", "new/r"] { set_folder(folder, 0o755, user: 1000, group: 1000) }
    set_folder("old/r", 0o555, user: 1000, group: 1000)
    for name in example.names() {
      on_machine(() => file_details.chown(system.any_path("old/{name}"), 1000, 1000))
    }

    main_host().edit_disk((edit disk) => (disk.user, disk.group) = (1000, 1000))
    expect example.run("link").exit_code == 0
    result = example.run(apply_example)
    expect result.exit_code == 1 and result.stdout.lines() == example_report.lines()[..2]
    expect result.stderr.contains("old/r/w1") and result.stderr.contains("denied")
    expect disk_of("r/w1") == "new" and disk_of("r/w2") == "new"
    expect names_on("old") == "r/e1 r/e2 r/w1 r/w2"

    on_machine(() => file_details.chmod("old/r", 0o755))
    again = example.run(only_recover)
    expect again.exit_code == 0
    expect again.stdout.starts_with("cleared up after an interrupted step\n")
    expect_example_is_spread()
  })
}
