// Interrupted runs for scenes to start from. Each is a real run, so it leaves today's record.
import io
import system
import server/scenarios { power_loss, read_file, remove_file, start_command, wait }
import ./machine {
  back_up, change_times, disk_of, finish_torn_removal, names_on, on_machine, other_disk,
}
import ./surveys { Survey, apply_all, only_recover, small, snug, tight }

pub fn kill_after(time: Duration, arguments: Str) {
  run = start_command(arguments)
  wait(time)
  run.signal(:kill)
  _ = run.wait_for_exit(1m)
}

fn kill_in_first_linger(survey: Survey) {
  kill_after(5s, survey.arguments("{apply_all} --linger 10s"))

  // Or a power cut could put back a new copy's time of change, which `finish_torn_removal` goes by.
  on_machine(() => {
    for disk in survey.disks { io.sync_tree(system.any_path(disk.folder)) }
  })
}

// Kills the swap of `tight` as it waits for room. The tile far has gone to a, and r/w1 is next.
pub fn with_half_a_swap_and_its_old_copy(scene: fn()) {
  tight.after_link(() => {
    kill_in_first_linger(tight)
    expect disk_of("far") == "a" and names_on("b") == "far"
    scene()
  })
}

// The same, as if the run had lasted just long enough to remove that old copy.
pub fn with_half_a_swap(scene: fn()) {
  with_half_a_swap_and_its_old_copy(() => {
    remove_file("b/far")
    scene()
  })
}

// Kills a run once it has moved these tiles from a to b, while all their old copies linger.
pub fn with_old_copies(survey: Survey, moved: [Str], scene: fn()) {
  survey.after_link(() => {
    kill_in_first_linger(survey)
    for name in survey.names() {
      expect (disk_of(name) == "b") == moved.has(name) and read_file("a/{name}") is not none
    }

    scene()
  })
}

// `simulate` kills the run, cuts the power or fails the disk at each of its file operations.
pub fn interrupt_and_rerun(survey: Survey) {
  before = change_times(["a", "b"])
  _ = simulate(() => survey.run(apply_all))
  survey.expect_rules_hold()
  if each(false, true) {
    power_loss()
    survey.expect_rules_hold()
  }

  finish_torn_removal(before, ["a", "b"])
  expect survey.run(apply_all).exit_code == 0
  power_loss()
  survey.expect_rules_hold()
  expect read_file("sky/.skyspread/step.json") is none
}

// What the next `apply` has to do.
pub type Work = two_moves | one_swap | second_half

pub fn survey_for(work: Work) -> Survey {
  if work is :one_swap { tight } else { snug }
}

pub fn with_work(work: Work, scene: fn()) {
  match work {
    :two_moves => small.after_link(scene)
    :one_swap => tight.after_link(scene)
    :second_half => with_half_a_swap(scene)
  }
}

// Backs up each tile of `small` that has no second copy, and then recovers.
pub fn expect_only_my_copies_stay() {
  mine = small.names().filter(name => read_file("{other_disk(name)}/{name}") is none)
  for name in mine { back_up(name, other_disk(name)) }
  result = small.with_limits([200, 200]).run(only_recover)
  expect result.exit_code == 0 and read_file("sky/.skyspread/step.json") is none
  small.expect_whole_tiles()
  for name in small.names() {
    expect (read_file("{other_disk(name)}/{name}") is not none) == mine.has(name)
  }
}
