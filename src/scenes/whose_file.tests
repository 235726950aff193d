// A run removes only the two files of a move, and never a copy of mine.
import file_details
import io
import server/scenarios {
  CommandResult, main_host, read_file, remove_file, start_command, wait, write_file,
}
import ./interruptions { Work, expect_only_my_copies_stay, kill_after, with_old_copies, with_work }
import ./machine { back_up, change_times, disk_of, kept_line, names_on, on_machine, point_link }
import ./pauses { after_each_kill }
import ./surveys {
  apply_all, apply_example, apply_one_move, example, only_recover, small, small_report, tight,
}

test "my own copy stays, after a run was killed as it copied that tile" with scenarios {
  after_each_kill(scene => example.after_link(scene), example.arguments(apply_example), () => {
    if read_file("new/r/.skyspread-draft") is none or read_file("new/r/w1") is not none { return }
    for name in ["r/w1", "r/w2"] { write_file("new/{name}", example.contents_of(name)) }
    result = example.run(only_recover)
    expect result.exit_code == 0 and result.stdout.contains("crowding score: 11, unchanged\n")
    expect names_on("new") == "r/w1 r/w2" and example.names().all(name => disk_of(name) == "old")
  })
}

test "wherever a run is killed, the next removes its copies and none of mine" with scenarios {
  work = each(Work.all)
  command = if work is :second_half { only_recover } else { "apply --patches log.csv --budget 20" }
  survey = if work is :one_swap { tight } else { small }
  after_each_kill(
    scene => with_work(work, scene),
    survey.arguments(command),
    expect_only_my_copies_stay,
  )
}

type Meanwhile = first_run | no_run | recovery

test "a copy of mine that takes the place of an old one is kept, and named" with scenarios {
  small.after_link(() => {
    (command, meanwhile) = (small.arguments("{apply_all} --linger 10s"), each(Meanwhile.all))
    if meanwhile is not :first_run { kill_after(3s, command) }
    running = if meanwhile is :no_run { none } else { some(start_command(command)) }
    wait(3s)
    remove_file("a/r/w1")
    back_up("r/w1", "a")
    run = running else start_command(command)
    expect run.wait_for_exit(1m) == 0 and run.stderr() == kept_line("a/r/w1")
    expect names_on("a") == "e2 far r/e1 r/w1" and names_on("b") == "r/w1 r/w2"
    expect small.run(only_recover).stderr == "" and read_file("a/r/w1") is not none
  })
}

test "the original stays if I finish a killed run's move myself" with scenarios {
  after_each_kill(scene => small.after_link(scene), small.arguments(apply_one_move), () => {
    if read_file("b/r/.skyspread-draft") != "" { return }
    back_up("r/w1", "b")
    point_link("r/w1", "b")
    result = small.run(only_recover)
    expect result.exit_code == 0 and result.stderr == kept_line("a/r/w1")
    expect names_on("a") == "e2 far r/e1 r/w1 r/w2" and names_on("b") == "r/w1"
  })
}

test "a copy of mine is kept, even where an old one was cleared up" with scenarios {
  with_old_copies(small, ["r/w1", "r/w2"], () => {
    write_file("a/r/w2", "edited")
    expect small.run(only_recover).exit_code == 1

    write_file("a/r/w1", small.contents_of("r/w1"))
    if each(false, true) { remove_file("a/r/w2") } else { remove_file("sky/.skyspread/step.json") }
    expect small.run(only_recover).exit_code == 0
      and read_file("a/r/w1") == small.contents_of("r/w1")
  })
}

test "an old copy that a power cut brings back is removed, or named if it looks newer"
    with scenarios {
  small.after_link(() => {
    kill_after(3s, small.arguments("{apply_all} --linger 10s"))
    before = change_times(["a"])
    on_machine(() => io.remove("a/r/w1", durable: false))
    seed = each(0..8)
    main_host().edit_disk((edit disk) => disk.restart(seed))
    is_newer =
      change_times(["a"]).get("a/r/w1") is some(time) and some(time) != before.get("a/r/w1")

    result = small.run(only_recover)
    expect result.exit_code == 0 and (read_file("a/r/w1") is not none) == is_newer
    expect result.stderr == if is_newer { kept_line("a/r/w1") } else { "" }
  })
}

test "two tiles that are one file both lose their old copies" with scenarios {
  small.after_link(() => {
    remove_file("a/r/w2")
    on_machine(() => file_details.make_hard_link("a/r/w1", "a/r/w2"))
    expect small.run(apply_all) == CommandResult { stdout: small_report }
    expect names_on("a") == "e2 far r/e1"
  })
}
