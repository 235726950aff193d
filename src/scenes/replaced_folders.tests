// The tree or a disk leaves its path during a run.
import file_details
import io
import system
import server/scenarios { read_file, start_command, wait }
import ./interruptions { Work, kill_after, survey_for, with_work }
import ./machine { disk_of, kept_line, names_on, on_machine, other_disk }
import ./pauses { at_each_operation, disturb_a_move }
import ./surveys {
  apply_all, apply_example, apply_one_move, example, expect_example_is_spread, only_recover,
  slow_example, small,
}

// As `mv folder folder.was` does.
fn take_away(folder: Str) {
  on_machine(() => io.rename(system.any_path(folder), system.any_path("{folder}.was")))
}

// As `cp -a` does.
fn copy_folder(from: Str, to: Str) {
  on_machine(() => {
    io.make_folders(system.any_path(to))
    for entry in io.walk(system.any_path(from), _ => true) {
      (old_path, new_path) =
        (system.any_path("{from}/{entry.name}"), system.any_path("{to}/{entry.name}"))
      match entry.stat.kind {
        :folder => io.make_folders(new_path)
        :link => {
          target = system.decode_file_name(file_details.link_target(old_path))
          file_details.make_symlink(system.any_path(target), new_path)
        }
        else => file_details.copy_with_times(old_path, new_path)
      }
    }
  })
}

fn replace_with_copy(folder: Str) {
  take_away(folder)
  copy_folder("{folder}.was", folder)
}

fn replaced_line(folder: Str) -> Text {
  "skyspread: the folder /here/{folder} is no longer the one that this run opened\n"
}

test "a run stops if a copy is put in place of its new disk or its tree" with scenarios {
  example.after_link(() => {
    kill_after(1s, example.arguments("apply --patches log.csv --budget 1k --linger 3s"))
    run = example.start(slow_example)
    wait(1s)
    folder = each("new", "sky")
    replace_with_copy(folder)
    exit_code = run.wait_for_exit(1m)
    example.expect_whole_tiles()
    expect exit_code == 1 and run.stderr() == replaced_line(folder)
    expect read_file("old/r/w2") is not none

    expect example.run(apply_example).exit_code == 0
    expect_example_is_spread()
  })
}

test "the old copies stay while their new disk is away from its path" with scenarios {
  example.after_link(() => {
    run = example.start(slow_example)
    wait(1s)
    take_away("new")
    expect run.wait_for_exit(1m) == 1 and run.stderr() == replaced_line("new")
    expect names_on("old") == "r/e1 r/e2 r/w1 r/w2"

    on_machine(() => io.rename("new.was", "new"))
    expect example.run(apply_example).exit_code == 0
    expect_example_is_spread()
  })
}

table Root {
  sky
  a
  b
}

// The links hold, and the next run clears up.
fn replace_at_each_operation(work: Work, root: Str) {
  survey = survey_for(work)
  at_each_operation(
    scene => with_work(work, scene),
    survey.arguments(apply_all),
    () => replace_with_copy(root),
    (_, _) => {
      survey.expect_rules_hold()
      result = survey.run(only_recover)
      expect result.exit_code == 0
      survey.expect_rules_hold()

      // On a disk that was copied, no file is one that the run left.
      for name in survey.names() {
        second = "{other_disk(name)}/{name}"
        if read_file(second) is none { continue }
        expect other_disk(name) == root and result.stderr.contains(kept_line(second))
      }
    },
  )
}

test "whenever a folder is replaced by a copy during two moves, no harm is done" with scenarios {
  set_time_limit(120s)
  replace_at_each_operation(:two_moves, each(Root.all).name)
}

test "whenever a folder is replaced by a copy during a swap, no harm is done" with scenarios {
  set_time_limit(120s)
  replace_at_each_operation(:one_swap, each(Root.all).name)
}

test "whenever a folder is replaced by a copy during a recovery, no harm is done" with scenarios {
  set_time_limit(120s)
  replace_at_each_operation(:second_half, each(Root.all).name)
}

// Whether the link of r/w1 has changed, and whether its old copy has gone.
fn progress_of_move(tree: Str, old_disk: Str) -> (Bool, Bool) {
  target = on_machine(() => file_details.link_target(system.any_path("{tree}/r/w1")))
  (target.utf8() != "/here/a/r/w1", read_file("{old_disk}/r/w1") is none)
}

test "once a folder has left its path, a move stops, unless that's in its last instant"
    with scenarios {
  root = each(Root.all).name
  (tree, old_disk) =
    (if root == "sky" { "sky.was" } else { "sky" }, if root == "a" { "a.was" } else { "a" })
  var switches = 0, removals = 0
  at_each_operation(
    scene => small.after_link(scene),
    small.arguments(apply_one_move),
    () => {
      has_begun = read_file("sky/.skyspread/step.json") is not none
      progress = progress_of_move("sky", "a")
      take_away(root)
      (has_begun, progress)
    },
    (result, paused) => {
      (has_begun, (had_switched, had_removed)) = paused else return
      (has_switched, has_removed) = progress_of_move(tree, old_disk)
      switches += Int(has_switched and not had_switched)
      removals += Int(has_removed and not had_removed)
      if not has_removed { expect result.exit_code == 1 }
      if has_begun and not has_removed { expect result.stderr == replaced_line(root) }
    },
  )

  // The run has hundreds of file operations. These few are its last looks, and the change itself.
  expect switches <= 20 and removals <= 20
}

test "a run doesn't forget an old copy whose disk is replaced just as it's removed" with scenarios {
  disturb_a_move(
    () => {
      is_lingering = disk_of("r/w1") == "b" and read_file("a/r/w1") is not none
      if is_lingering { replace_with_copy("a") }
      is_lingering
    },
    was_replaced => {
      if was_replaced { expect small.run(only_recover).stderr == kept_line("a/r/w1") }
    },
  )
}

test "a folder that's named by a link has to stay at both of its paths" with scenarios {
  small.after_link(() => {
    root = each(Root.all).name
    on_machine(() => file_details.make_symlink(system.any_path("/here/{root}"), "alias"))
    run = start_command(small.arguments("{apply_all} --linger 10s").replace(" {root} ", " alias "))
    wait(5s)

    // One of the two paths still leads to the folder that the run opened.
    if each(false, true) { replace_with_copy(root) } else { copy_folder(root, "{root}.was") }
    on_machine(() => {
      io.remove("alias")
      file_details.make_symlink(system.any_path("/here/{root}.was"), "alias")
    })

    expect run.wait_for_exit(1m) == 1 and run.stderr() == replaced_line(root)
    expect names_on("a") == "e2 far r/e1 r/w1 r/w2"
  })
}
