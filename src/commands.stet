// The four commands: link, check, plan and apply.
import error
import io
import ./catalog { Patch, Tile }
import ./crowding { Crowding }
import ./inputs { is_score_of_run, read_requests }
import ./journal
import ./mover { Mover }
import ./options { Goal, Options }
import ./plan { Plan, Storage }
import ./publish
import ./report { Extras }
import ./search
import ./stock
import ./store { Fault, Store }
import ./transfer

fn open_store(options: Options, access: store.Access) -> Store {
  store.open(options.links.path(), options.disks.map(disk => disk.path()), access)
}

fn open_to_look(options: Options) -> Store {
  survey = open_store(options, :look)
  if journal.pending(survey.links) is some(pending) {
    tile = pending.steps[pending.steps.size - 1].tile
    Log.line("skyspread: the move of {tile} was interrupted, and apply will deal with it")
  }

  survey
}

fn fail_for_faults(faults: [(Text, Fault)]) {
  for (name, fault) in faults { Log.line("skyspread: {name} {fault.message}") }
  if faults.size > 0 {
    fail error.other("tiles without a sound link: {faults.size}")
  }
}

pub fn link(options: Options, tiles: [Tile]) {
  // A disk is never a place for the tree, so don't leave a folder there before saying so.
  if not options.disks.any(disk => io.is_within(options.links.path(), disk.path())) {
    io.make_folders(options.links.path())
  }

  survey = open_store(options, :change)
  survey.enroll_disks()
  outcome = publish.link_tiles(survey, tiles)
  io.write_stdout("linked {outcome.new_links.with_noun("new tile", "new tiles")}\n")
  fail_for_faults(outcome.faults)
}

pub fn check(options: Options, tiles: [Tile]) {
  claim never uses files except [files.read, store.open]

  found = stock.take_stock(open_to_look(options), tiles)
  rows = report.disk_rows(options, found.locations.map(location => location.disk), found.used)
  io.write_stdout(report.disk_table(rows))
  fail_for_faults(found.faults)
  if rows.any(row => row.used > row.limit) { fail error.other("a disk is over its limit") }
  io.write_stdout("every link leads to its tile\n")
}

// Returns a plan with no steps, for the survey as it is now.
fn starting_point(
  options: Options,
  survey: Store,
  tiles: [Tile],
  take patches: List<Patch>,
  budget: Int,
) -> Plan {
  claim if succeeds {
    result.budget == budget
      and result.outset.patches == old patches
      and any stock.take_stock(_, _) returned stocked {
        stocked.faults.is_empty()
          and result.outset.sizes == stocked.locations.map(location => location.size)
          and result.outset.homes == stocked.locations.map(location => location.disk)
          and result.outset.gates == stocked.gates
          and result.outset.room.size == stocked.used.size
          and every disk, used in stocked.used {
            result.outset.room[disk] == options.limits[disk].bytes - used
          }
      }
  }

  found = stock.take_stock(survey, tiles)
  fail_for_faults(found.faults)

  storage = Storage {
    sizes: found.locations.map(location => location.size),
    room: List.filled_by(found.used.size, disk => options.limits[disk].bytes - found.used[disk]),
    barred: found.barred,
    gates: found.gates,
  }

  homes = found.locations.map(location => location.disk)
  Plan(Crowding(patches, homes, survey.disks.size), storage, budget)
}

// Returns the starting point, and the plan that the search makes from there.
fn make_plan(
  options: Options,
  goal: Goal,
  survey: Store,
  tiles: [Tile],
  take patches: List<Patch>,
) -> (Plan, Plan) {
  start = starting_point(options, survey, tiles, patches, goal.budget.bytes)
  chosen = search.best_plan(start)
  report.warn_of_mismatches(options.disk_names(), start, chosen)
  (start, chosen)
}

// Returns the bytes that the plan leaves on each disk.
fn planned_bytes(options: Options, chosen: Plan) -> List<Int> {
  room = chosen.storage.room
  List.filled_by(room.size, disk => options.limits[disk].bytes - room[disk])
}

pub fn preview(options: Options, goal: Goal, tiles: [Tile]) {
  claim never uses files except [files.read, store.open]
  claim before starting_point(_, _, _, scored, _) { is_score_of_run(scored) }

  (patches, extras) = read_requests(goal, tiles)
  (start, chosen) = make_plan(options, goal, open_to_look(options), tiles, patches)
  disks = options.disk_names()
  for entry in chosen.entries { io.write_stdout(report.step_line(entry, tiles, disks)) }
  io.write_stdout(report.outcome(options, start, chosen, extras, planned_bytes(options, chosen)))
}

pub fn apply(options: Options, goal: Goal, tiles: [Tile]) {
  // The steps that are made are one plan's, in its order. That plan is for the user's budget, and
  // for the survey as the recovery left it.
  claim before Mover.carry_out(_, step, named, sizes) {
    Mover.carry_out never failed
      and identical(named, tiles)
      and any search.best_plan(_) returned planned {
        planned.budget == goal.budget.bytes
          and planned.entries.get(Mover.carry_out.calls.size)?.step == step
          and planned.outset.sizes == sizes
          and any starting_point(_, _, _, _, _) returned measured {
            planned.outset == measured.outset
          }
      }
  }

  claim search.best_plan.calls.size <= 1
  claim before starting_point(_, _, _, scored, _) {
    Mover.recover returned _ and is_score_of_run(scored)
  }

  // Bad input is found before anything changes, even an interrupted step.
  claim before open_store(_, _) { read_requests returned _ }
  claim before Mover.new(_, given, _) { given == options.limits.map(limit => limit.bytes) }
  claim if succeeds {
    any search.best_plan(_) returned planned { Mover.carry_out.calls.size == planned.entries.size }
  }

  // The run succeeds only once all of its old copies have gone, and those that it took over.
  claim if succeeds {
    after transfer.switch_link(_, _, _, _) returned spare {
      transfer.remove_spare(_, spare) returned _
    }
  }

  // Each disk that got a copy, even in the recovery, is later measured and found within its limit.
  claim if succeeds {
    after Mover.move_tile(_, _, _, _, to) returned _ {
      any Mover.measure_targets(_) returned measured {
        measured.get(to) is some(some(used)) and used <= options.limits[to].bytes
      }
    }
  }

  (patches, extras) = read_requests(goal, tiles)
  limits = options.limits.map(limit => limit.bytes)
  var worker = Mover(open_store(options, :change), limits, goal.linger)
  if worker.recover() is some(recovery) { io.write_stdout("{recovery.message()}\n") }

  (start, chosen) = make_plan(options, goal, worker.survey, tiles, patches)
  disks = options.disk_names()
  for done, entry in chosen.entries {
    invariant Mover.carry_out.calls.size == done and Mover.carry_out never failed
    invariant mover.tracks_targets(worker.got_copy)
    invariant mover.tracks_switches(worker.lingering)

    worker.carry_out(entry.step, tiles, chosen.storage.sizes)
    io.write_stdout(report.step_line(entry, tiles, disks))
  }

  worker.close_all_moves()
  report_run(options, worker, start, chosen, extras)
}

fn report_run(options: Options, worker: Mover, start: Plan, chosen: Plan, extras: Extras) {
  claim if succeeds {
    any Mover.measure_targets(_) returned measured {
      every disk, got_copy in worker.got_copy {
        if got_copy {
          measured.get(disk) is some(some(used)) and used <= options.limits[disk].bytes
        }
      }
    }
  }

  measured = worker.measure_targets()
  planned = planned_bytes(options, chosen)
  shown = List.filled_by(planned.size, disk => measured[disk] else planned[disk])
  io.write_stdout(report.outcome(options, start, chosen, extras, shown))
  for disk, bytes in measured {
    if bytes is some(used) and used > options.limits[disk].bytes {
      fail error.other(
        "the disk {options.disks[disk].text()} got a copy, and is now over its limit"
      )
    }
  }
}
