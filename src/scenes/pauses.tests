// Stops a run just before one of its file operations, so that a scene can act at that moment.
//
// `set_up` makes a new machine for each run, and runs its argument there. `arguments` is the run's
// whole command line.
import sim
import server/scenarios { CommandResult, read_file, run_command, wait }
import ./machine { disk_of }
import ./surveys { Survey, apply_one_move, small }

// Returns the run's result and `act`'s, which is none if the run ended before that operation. `act`
// gets the paused process.
fn pause_at<T: Owned>(
  operation: Int,
  arguments: Str,
  act: concurrent fn(Int) -> T,
) -> (CommandResult, T?) {
  sim.pause_at_file_operation(operation, 1m, () => run_command(arguments), act)
}

// Returns false if the run ended before that operation.
pub fn kill_at(operation: Int, arguments: Str) -> ignorable Bool {
  pause_at(operation, arguments, process => { sim.kill(process) }).1 is not none
}

// Tries the operations in order, for as long as `attempt` returns true.
pub fn try_operations(set_up: fn(fn()), attempt: fn(Int) -> Bool) {
  var operation = 0, goes_on = true
  while goes_on {
    operation += 1
    Log.line("file operation {operation}")  // After a failure, -v shows which one it was.
    set_up(() => goes_on = attempt(operation))
  }
}

// Calls `act` before each operation in turn, and `check` once that run is over. The last run is the
// one that ends before its pause, so none is left out.
pub fn at_each_operation<T: Owned>(
  set_up: fn(fn()),
  arguments: Str,
  act: concurrent fn() -> T,
  check: fn(CommandResult, T?),
) {
  try_operations(set_up, operation => {
    (result, acted) = pause_at(operation, arguments, _ => act())
    check(result, acted)
    acted is not none
  })
}

// Does that for one move, of r/w1 to disk b. `check` is told whether `disturb` says that it did
// anything.
pub fn disturb_a_move(disturb: concurrent fn() -> Bool, check: fn(Bool)) {
  at_each_operation(
    scene => small.after_link(scene),
    small.arguments(apply_one_move),
    disturb,
    (_, acted) => check(acted == true),
  )
}

// Calls `meddle` just after the link of r/w1 has changed, before the run's next move.
pub fn between_moves(
  survey: Survey,
  command: Str,
  meddle: concurrent fn(),
  check: fn(CommandResult),
) {
  try_operations(
    scene => survey.after_link(scene),
    operation => {
      home = disk_of("r/w1")
      (result, acted) = pause_at(operation, survey.arguments(command), _ => {
        has_moved = disk_of("r/w1") != home
        if has_moved { meddle() }
        has_moved
      })

      has_acted = acted else panic("the tile moves")
      if has_acted { check(result) }
      not has_acted
    },
  )
}

// Kills the run before each operation in turn, and runs the scene after each kill that leaves a
// record.
pub fn after_each_kill(set_up: fn(fn()), arguments: Str, scene: fn()) {
  try_operations(set_up, operation => {
    was_killed = kill_at(operation, arguments)
    wait(1s)
    if read_file("sky/.skyspread/step.json") is not none { scene() }
    was_killed
  })
}
