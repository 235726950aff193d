import cli
import error
import file_details
import io
import settings
import system
import unix { FileControl, FileInfo }
import ./catalog { Patch, RequestLog, Tile }
import ./crowding { Crowding }
import ./journal { Record }
import ./mover { Mover }
import ./plan { Plan, Storage }
import ./publish
import ./report { DiskRow, Extras }
import ./search
import ./sky
import ./stock
import ./store { Fault, Store }
import ./transfer
import ./tile_paths { Twins }

// These are the only ways in which a file is changed. Those that are ours have claims of their own.
claim never uses files except [
  files.read,
  io.make_folders,
  io.Folder.make_folders,
  store.open,
  Store.enroll_disks,
  publish.link_tiles,
  Record.begin,
  Record.cross_off,
  Record.end,
  transfer.copy_tile,
  transfer.switch_link,
  transfer.remove_spare,
  transfer.remove_drafts,
]

claim never uses transfer.copy_tile except [Mover.move_tile]
claim never uses transfer.switch_link except [Mover.move_tile, Mover.keep_linked_copy]
claim never uses transfer.remove_spare except [Mover.remove_spare]
claim never uses Record.cross_off except [Mover.clear]
claim never uses Record.end except [Record.cross_off, Mover.recover]
claim never uses Mover.move_tile except [Mover.carry_out, Mover.recover]
claim never uses Mover.keep_linked_copy except [Mover.recover]
claim never uses Mover.carry_out except [apply]

// The program reads only its tables, its tree and its disks, apart from the look for a mark above a
// new disk. package.stet has to allow any read for that look, so these claims limit the rest.
claim never uses files except [
  // These can't leave a folder or a file that's already open.
  io.File.read_exact,
  io.File.size,
  io.File.sync,
  io.File.write_at,
  io.Folder.append_lines,
  io.Folder.create_new,
  io.Folder.exists,
  io.Folder.is_open_for_writing,
  io.Folder.lock,
  io.Folder.make_folders,
  io.Folder.open,
  io.Folder.read,
  io.Folder.remove,
  io.Folder.rename,
  io.Folder.rename_new,
  io.Folder.save,
  io.Folder.stat,
  io.Folder.subfolder,
  io.Folder.sync,
  io.Folder.sync_all,
  io.Folder.sync_tree,
  io.Folder.walk,
  io.Folder.with_parent,
  file_details.attributes,
  file_details.copy_permissions,
  file_details.link_target_in,
  file_details.metadata_in,
  file_details.metadata_of,
  file_details.set_metadata,
  FileControl.symlink_in,
  FileInfo.get_attribute,
  FileInfo.id_of,

  // These take a path, so each has a rule below.
  file_details.metadata,
  io.Folder.open_to_edit,
  io.Folder.open_to_read,
  io.exists,
  io.is_same_file,
  io.is_within,
  io.make_folders,
  io.read_text,
  io.real_path,
]

claim before io.read_text(path, _) { is_table(path) }
claim before io.Folder.open_to_edit(path) { is_tree_or_disk(path) }
claim before io.Folder.open_to_read(path) { is_tree_or_disk(path) }
claim before io.is_same_file(a, b) { is_tree_or_disk(a) and is_tree_or_disk(b) }
claim before io.is_within(a, b) { is_tree_or_disk(a) and is_tree_or_disk(b) }
claim before io.make_folders(path, _) { is_tree_or_disk(path) }
claim before io.real_path(path) { is_tree_or_disk(path) }
claim never uses file_details.metadata except [store.Place.refuse_if_replaced]
claim never uses io.exists except [store.has_mark]
claim never uses store.has_mark except [Store.enroll_disks]

spec fn is_table(path: Path) -> Bool {
  any cli.read<Options>(_, _, _, _, _) returned options {
    path == options.tiles.path() or match options.command {
      :plan(goal) | :apply(goal) => (goal.patches is some(log) and path == log.path())
        or (goal.trial is some(trial) and path == trial.path())
      :link | :check => false
    }
  }
}

spec fn is_tree_or_disk(path: Path) -> Bool {
  any cli.read<Options>(_, _, _, _, _) returned options {
    path == options.links.path() or any disk in options.disks { path == disk.path() }
  }
}

// Spreads a survey's sky tiles over disks, behind a stable tree of links.
data Options {
  tiles: cli.File,          // a CSV file with the columns name, ra, dec and perhaps radius
  links: cli.File,          // the tree of public links
  disks: List<cli.File>,    // a storage folder
  limits: List<ByteCount>,  // the most that it may hold, such as 500G or 4TiB
  command: Command,
}
  where disks.size > 0 and limits.size == disks.size,
    "give at least one --disk, and one --limit for each"

type Command =
  | link         // enroll new disks, and link the tiles that have no link yet
  | check        // check every link and limit
  | plan(Goal)   // print the moves that would be made, and change nothing
  | apply(Goal)  // make those moves

data Goal {
  patches: cli.File?,        // a CSV file with the columns ra, dec, radius and perhaps count
  neighbors: sky.Radius?,    // assume a request of this radius around each tile
  widest: sky.Radius?,       // leave logged requests of a greater radius out of the score
  trial: cli.File?,          // a second log, which is only reported on
  budget: ByteCount,         // the most to copy, such as 200G
  linger: Duration = 100ms,  // how long an old copy stays after its link has changed
} where patches is not none or neighbors is not none, "give --patches, --neighbors or both"

Goal is cli.Cli {
  patches as "--patches FILE",
  neighbors as "--neighbors DEGREES",
  widest as "--widest DEGREES",
  trial as "--trial FILE",
  budget as "--budget SIZE",
  linger as "--linger TIME"
}

Options is cli.Cli {
  tiles as "--tiles FILE",
  links as "--links DIR",
  disks as "--disk DIR",
  limits as "--limit SIZE",
  command as "COMMAND"
}

type ByteCount { bytes: Int } where bytes >= 0

ByteCount is Shown {
  fn text(self) -> Text { "{@bytes}" }
}

ByteCount is FromText {
  misfit = "must be a size such as 4096, 500G or 4TiB"
  fn read(text: Str) -> ByteCount? {
    ByteCount { bytes: try settings.SizeBase.decimal.parse_size(text) }
  }
}

// Input that can't be used, which is found before anything is changed.
type BadInput { message: Text }

fn read_table<T: Owned, E: Shown>(path: Path, parse: fn(Str) -> T fails E) -> T {
  text = io.read_text(path) catch e { fail BadInput { message: e.unquoted() } }
  parse(text) catch e { fail BadInput { message: "{path}: {e}" } }
}

fn open_store(options: Options, access: store.Access) -> Store {
  store.open(options.links.path(), options.disks.map(disk => disk.path()), access)
}

fn open_to_look(options: Options) -> Store {
  survey = open_store(options, :look)
  if journal.pending(survey.links) is some(pending) {
    tile = pending.steps[pending.steps.size - 1].tile
    Log.line("skyspread: the move of {tile} was interrupted, and apply will deal with it")
  }

  survey
}

fn fail_for_faults(faults: [(Text, Fault)]) {
  for (name, fault) in faults { Log.line("skyspread: {name} {fault.message}") }
  if faults.size > 0 {
    fail error.other("tiles without a sound link: {faults.size}")
  }
}

fn link(options: Options, tiles: [Tile]) {
  // A disk is never a place for the tree, so don't leave a folder there before saying so.
  if not options.disks.any(disk => io.is_within(options.links.path(), disk.path())) {
    io.make_folders(options.links.path())
  }

  survey = open_store(options, :change)
  survey.enroll_disks()
  outcome = publish.link_tiles(survey, tiles)
  io.write_stdout("linked {outcome.new_links.with_noun("new tile", "new tiles")}\n")
  fail_for_faults(outcome.faults)
}

fn disk_rows(options: Options, homes: [Size], used: [Int]) -> List<DiskRow> {
  List.filled_by(options.disks.size, disk => DiskRow {
    folder: options.disks[disk].text(),
    tiles: homes.count(home => home == disk),
    used: used[disk],
    limit: options.limits[disk].bytes,
  })
}

fn check(options: Options, tiles: [Tile]) {
  claim never uses files except [files.read, store.open]

  found = stock.take_stock(open_to_look(options), tiles)
  rows = disk_rows(options, found.locations.map(location => location.disk), found.used)
  io.write_stdout(report.disk_table(rows))
  fail_for_faults(found.faults)
  if rows.any(row => row.used > row.limit) { fail error.other("a disk is over its limit") }
  io.write_stdout("every link leads to its tile\n")
}

fn read_log(goal: Goal, tiles: [Tile]) -> RequestLog {
  claim before io.read_text(path, _) { goal.patches is some(log) and path == log.path() }

  file = goal.patches else return RequestLog {}
  widest = goal.widest else 180.0
  read_table(file.path(), text => catalog.read_log(text, tiles, widest))
}

fn assume_requests(goal: Goal, tiles: [Tile], logged: [Patch]) -> List<Patch> uses nothing {
  radius = goal.neighbors else return []
  catalog.assume_requests(tiles, radius, logged) catch e {
    fail BadInput { message: "--neighbors: {e}" }
  }
}

fn read_trial(goal: Goal, tiles: [Tile]) -> List<Patch>? {
  file = try goal.trial
  read_table(file.path(), text => catalog.read_trial(text, tiles))
}

// Returns the patches of the score, and apart from them what's only reported on.
fn read_requests(goal: Goal, tiles: [Tile]) -> (List<Patch>, Extras) {
  // Nothing of the trial log is in the score.
  claim if succeeds {
    any read_log(_, _) returned log {
      any assume_requests(_, _, _) returned guessed { result.0 == log.patches + guessed }
    }
  }

  RequestLog { patches: logged, too_wide, left_out } = take read_log(goal, tiles)
  assumed = assume_requests(goal, tiles, logged)
  extras = Extras {
    too_wide,
    left_out: goal.widest.map(_ => left_out),
    shows_logged: goal.neighbors is not none,
    trial: read_trial(goal, tiles),
  }

  (logged + assumed, extras)
}

spec fn is_score_of_run(patches: [Patch]) -> Bool {
  any read_requests(_, _) returned requests { patches == requests.0 }
}

// Returns a plan with no steps, for the survey as it is now.
fn starting_point(
  options: Options,
  survey: Store,
  tiles: [Tile],
  take patches: List<Patch>,
  budget: Int,
) -> Plan {
  claim if succeeds {
    result.budget == budget
      and result.outset.patches == old patches
      and any stock.take_stock(_, _) returned stocked {
        stocked.faults.is_empty()
          and result.outset.sizes == stocked.locations.map(location => location.size)
          and result.outset.homes == stocked.locations.map(location => location.disk)
          and result.outset.gates == stocked.gates
          and result.outset.room.size == stocked.used.size
          and every disk, used in stocked.used {
            result.outset.room[disk] == options.limits[disk].bytes - used
          }
      }
  }

  found = stock.take_stock(survey, tiles)
  fail_for_faults(found.faults)

  storage = Storage {
    sizes: found.locations.map(location => location.size),
    room: List.filled_by(found.used.size, disk => options.limits[disk].bytes - found.used[disk]),
    barred: found.barred,
    gates: found.gates,
  }

  homes = found.locations.map(location => location.disk)
  Plan(Crowding(patches, homes, survey.disks.size), storage, budget)
}

// The plan's gates are used, since a folder that it makes for one disk's tiles may bar another's.
fn warn_of_mismatches(disks: [Str], start: Plan, chosen: Plan) {
  for mismatch in chosen.storage.gates.mismatches(start.crowding.homes, disks.size) {
    Twins { a, b } = Twins(mismatch.folder, disks[mismatch.disks.0], disks[mismatch.disks.1])
    Log.line("skyspread: {a} and {b} differ in who may enter, so no tile moves between them")
  }
}

// A disk that wasn't `measured` is shown as the plan leaves it.
fn print_outcome(options: Options, start: Plan, chosen: Plan, extras: Extras, measured: [Int?]) {
  room = chosen.storage.room
  used =
    List.filled_by(room.size, disk => measured[disk] else (options.limits[disk].bytes - room[disk]))
  disks = report.disk_table(disk_rows(options, chosen.crowding.homes, used))
  gap = if chosen.entries.is_empty() { "" } else { "\n" }
  io.write_stdout("{gap}{disks}\n{report.improvement(start.crowding, chosen, extras)}")
}

fn preview(options: Options, goal: Goal, tiles: [Tile]) {
  claim never uses files except [files.read, store.open]
  claim before starting_point(_, _, _, scored, _) { is_score_of_run(scored) }

  (patches, extras) = read_requests(goal, tiles)
  start = starting_point(options, open_to_look(options), tiles, patches, goal.budget.bytes)
  chosen = search.best_plan(start)
  disks = options.disks.map(disk => disk.text())
  warn_of_mismatches(disks, start, chosen)
  for entry in chosen.entries { io.write_stdout(report.step_line(entry, tiles, disks)) }
  print_outcome(options, start, chosen, extras, measured: List<Int?>.filled(disks.size, none))
}

fn apply(options: Options, goal: Goal, tiles: [Tile]) {
  // The steps that are made are one plan's, in its order. That plan is for the user's budget, and
  // for the survey as the recovery left it.
  claim before Mover.carry_out(_, step, named, sizes) {
    Mover.carry_out never failed
      and identical(named, tiles)
      and any search.best_plan(_) returned planned {
        planned.budget == goal.budget.bytes
          and planned.entries.get(Mover.carry_out.calls.size)?.step == step
          and planned.outset.sizes == sizes
          and any starting_point(_, _, _, _, _) returned measured {
            planned.outset == measured.outset
          }
      }
  }

  claim search.best_plan.calls.size <= 1
  claim before starting_point(_, _, _, scored, _) {
    Mover.recover returned _ and is_score_of_run(scored)
  }

  // Bad input is found before anything changes, even an interrupted step.
  claim before open_store(_, _) { read_requests returned _ }
  claim before Mover.new(_, given, _) { given == options.limits.map(limit => limit.bytes) }
  claim if succeeds {
    any search.best_plan(_) returned planned { Mover.carry_out.calls.size == planned.entries.size }
  }

  // The run succeeds only once all of its old copies have gone, and those that it took over.
  claim if succeeds {
    after transfer.switch_link(_, _, _, _, _, _, _) returned spare {
      transfer.remove_spare(_, spare) returned _
    }
  }

  // Each disk that got a copy, even in the recovery, is later measured and found within its limit.
  claim if succeeds {
    after Mover.move_tile(_, _, _, _, to) returned _ {
      any Mover.measure_targets(_) returned measured {
        measured.get(to) is some(some(used)) and used <= options.limits[to].bytes
      }
    }
  }

  (patches, extras) = read_requests(goal, tiles)
  limits = options.limits.map(limit => limit.bytes)
  var worker = Mover(open_store(options, :change), limits, goal.linger)
  if worker.recover() is some(recovery) { io.write_stdout("{recovery.message()}\n") }

  start = starting_point(options, worker.survey, tiles, patches, goal.budget.bytes)
  chosen = search.best_plan(start)
  disks = options.disks.map(disk => disk.text())
  warn_of_mismatches(disks, start, chosen)
  for done, entry in chosen.entries {
    invariant Mover.carry_out.calls.size == done and Mover.carry_out never failed
    invariant mover.marks_targets(worker.got_copy)
    invariant mover.tracks_switches(worker.lingering)

    worker.carry_out(entry.step, tiles, chosen.storage.sizes)
    io.write_stdout(report.step_line(entry, tiles, disks))
  }

  worker.clear_all()
  report_run(options, worker, start, chosen, extras)
}

fn report_run(options: Options, worker: Mover, start: Plan, chosen: Plan, extras: Extras) {
  claim if succeeds {
    any Mover.measure_targets(_) returned measured {
      every disk, got_copy in worker.got_copy {
        if got_copy {
          measured.get(disk) is some(some(used)) and used <= options.limits[disk].bytes
        }
      }
    }
  }

  measured = worker.measure_targets()
  print_outcome(options, start, chosen, extras, measured)
  for disk, bytes in measured {
    if bytes is some(used) and used > options.limits[disk].bytes {
      fail error.other(
        "the disk {options.disks[disk].text()} got a copy, and is now over its limit"
      )
    }
  }
}

fn run(options: Options) {
  tiles = read_table(options.tiles.path(), text => catalog.read_tiles(text))
  match options.command {
    :link => link(options, tiles)
    :check => check(options, tiles)
    :plan(goal) => preview(options, goal, tiles)
    :apply(goal) => apply(options, goal, tiles)
  }
}

fn main() -> u8 {
  options = cli.read<Options>("skyspread") catch e { return cli.report(e) }
  run(options) catch e {
    return match e {
      BadInput(bad) => io.report(2, "skyspread: {system.unquoted_line(bad.message)}")
      io.Error(failure) => io.report(1, "skyspread: {failure}")
      error.Error(failure) => io.report(1, "skyspread: {failure}")
    }
  }

  0
}
