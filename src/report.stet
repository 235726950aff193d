// The text that the commands print.
import unicode
import ./catalog { Patch, Tile }
import ./crowding { Crowding }
import ./options { Options }
import ./plan { Entry, Plan }
import ./tile_paths { Twins }

pub data DiskRow { folder: Text, tiles: Int, used: Int, limit: Int }

pub fn disk_rows(options: Options, homes: [Size], used: [Int]) -> List<DiskRow> {
  List.filled_by(options.disks.size, disk => DiskRow {
    folder: options.disks[disk].text(),
    tiles: homes.count(home => home == disk),
    used: used[disk],
    limit: options.limits[disk].bytes,
  })
}

pub fn disk_table(disks: [DiskRow]) -> Text {
  var rows: List<List<Text>> = [["disk", "tiles", "bytes", "limit"]]
  for disk in disks {
    var row: List<Text> = [disk.folder]
    for number in [disk.tiles, disk.used, disk.limit] { row.push(number.with_commas()) }
    if disk.used > disk.limit { row.push("over its limit") }
    rows.push(row)
  }

  unicode.format_table(rows, [:left, :right, :right, :right])
}

// The plan's gates are used, since a folder that it makes for one disk's tiles may bar another's.
pub fn warn_of_mismatches(disks: [Str], start: Plan, chosen: Plan) {
  for mismatch in chosen.storage.gates.mismatches(start.crowding.homes, disks.size) {
    Twins { a, b } = Twins(mismatch.folder, disks[mismatch.disks.0], disks[mismatch.disks.1])
    Log.line("skyspread: {a} and {b} differ in who may enter, so no tile moves between them")
  }
}

pub fn step_line(entry: Entry, tiles: [Tile], disks: [Str]) -> Text {
  step = entry.step
  (name, from, to) = (tiles[step.tile].name, disks[step.from], disks[step.to])
  action = if step.partner is some(partner) {
    "swap {name} on {from} with {tiles[partner].name} on {to}"
  } else {
    "move {name} from {from} to {to}"
  }

  "{action} ({entry.bytes.with_commas()} bytes, score {entry.score.with_commas()})\n"
}

// What the report tells of besides the plan. A line is printed only if its option was given.
pub data Extras { too_wide: List<Patch>, left_out: Int?, shows_logged: Bool, trial: List<Patch>? }

// What follows the lines of the steps. `used` has each disk's bytes.
pub fn outcome(options: Options, start: Plan, chosen: Plan, extras: Extras, used: [Int]) -> Text {
  disks = disk_table(disk_rows(options, chosen.crowding.homes, used))
  gap = if chosen.entries.is_empty() { "" } else { "\n" }
  "{gap}{disks}\n{improvement(start.crowding, chosen, extras)}"
}

fn improvement(before: Crowding, plan: Plan, extras: Extras) -> Text {
  after = plan.crowding
  swaps = plan.entries.count(entry => entry.step.partner is not none)
  moves = plan.entries.size - swaps
  var text = "steps: {moves.with_noun("move", "moves")}, {swaps.with_noun("swap", "swaps")}\n"
  text.add("bytes copied: {plan.spent.with_commas()} of {plan.budget.with_commas()}\n")
  if extras.left_out is some(count) {
    text.add("requests left out as too wide: {count.with_commas()}\n")
  }

  text.add("crowding score: {change(before.score, after.score)}\n")
  if extras.shows_logged {
    text.add("of which logged: {change(before.logged, after.logged)}\n")
  }

  reads = change(logged_reads(before, extras.too_wide), logged_reads(after, extras.too_wide))
  text.add("reads from each request's busiest disk: {reads}\n")
  if extras.trial is some(trial) {
    trial_reads = change(before.slowest_reads(trial), after.slowest_reads(trial))
    text.add("reads in the trial log: {trial_reads}\n")
  }

  text
}

fn logged_reads(crowding: Crowding, too_wide: [Patch]) -> Int {
  crowding.slowest_reads(crowding.patches) + crowding.slowest_reads(too_wide)
}

fn change(before: Int, after: Int) -> Text {
  if before == after { return "{before.with_commas()}, unchanged" }
  percent = 100.0 * F64(after - before) / F64(before)
  sign = if after > before { "+" } else { "" }
  "{before.with_commas()} -> {after.with_commas()} ({sign}{percent.to_fixed(1)}%)"
}

expect change(8, 10) == "8 -> 10 (+25.0%)" and change(0, 0) == "0, unchanged"
