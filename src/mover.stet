// Carries out a plan's steps on the real disks.
import error
import io
import ./catalog { Tile, work_folder }
import ./gauges { Gauge, is_known_to_hold }
import ./identity { Trail }
import ./journal { Intent, Pending, Record }
import ./plan { Step }
import ./stock
import ./store { Location, Store }
import ./transfer { Choice, Spare }
import ./tile_paths { Twins }

pub type Mover {
  pub readonly survey: Store,
  limits: List<Int>,
  linger: Duration,
  gauges: List<Gauge>,
  pub readonly got_copy: List<Bool>,  // by disk
  record: Record,
  pub readonly lingering: Deque<Spare>,  // the old copies that have yet to go, oldest first
  leaving: List<Int>,                    // their bytes, by disk
}
  claim @limits.size == @survey.disks.size and @gauges.size == @limits.size
  claim @got_copy.size == @limits.size and @leaving.size == @limits.size
  claim every method {
    identical(@survey, old @survey) and @limits == old @limits and @linger == old @linger
  }
  claim every method {
    every disk, had_copy in old @got_copy {
      if had_copy { @got_copy[disk] }
    }
  }

// Whether `got_copy` is true of each disk that a tile has been moved to.
pub spec fn tracks_targets(got_copy: [Bool]) -> Bool {
  every Mover.move_tile(_, _, _, _, to) returned _ { got_copy.get(to) == true }
}

// Whether each of the `earlier` old copies is still lingering, or has been removed.
spec fn forgets_none(earlier: Deque<Spare>, lingering: Deque<Spare>) -> Bool {
  every spare in earlier {
    lingering.has(spare) or transfer.remove_spare(_, spare) returned _
  }
}

// The same, of each whose link has been switched.
pub spec fn tracks_switches(lingering: Deque<Spare>) -> Bool {
  after transfer.switch_link(_, _, _, _) returned spare {
    lingering.has(spare) or transfer.remove_spare(_, spare) returned _
  }
}

pub fn Mover.new(take survey: Store, take limits: List<Int>, linger: Duration) -> Mover {
  require limits.size == survey.disks.size
  claim if succeeds {
    result.limits == old limits and result.gauges.all(gauge => gauge.used() is none)
  }

  for disk in survey.disks {
    if not disk.is_enrolled() {
      fail error.other("is {disk.root} mounted? If it's a new disk, run the link command first")
    }
  }

  survey.links.folder.make_folders(work_folder)
  gauges = List.filled(limits.size, Gauge())
  got_copy = List.filled(limits.size, false)
  leaving = List.filled(limits.size, 0)
  Mover { survey, limits, linger, gauges, got_copy, record: Record(), lingering: Deque(), leaving }
}

// `sizes` are those that the plan was made for. The step's old copies are left to linger.
pub fn Mover.carry_out(edit self, step: Step, tiles: [Tile], sizes: [Size]) {
  // Nothing moves until both tiles are confirmed, and the step is on record.
  claim before Record.begin(_, _, intent) {
    intent.tile == tiles[step.tile].name
      and intent.from == (old @survey).disks[step.from].root
      and intent.to == (old @survey).disks[step.to].root
      and Mover.confirm(_, intent.tile, sizes[step.tile], step.from, step.to, 0) returned _
      and if step.partner is some(partner) {
        intent.partner == tiles[partner].name
          and any Mover.confirm(mover, name, size, from, to, freed) returned _ {
            name == tiles[partner].name
              and size == sizes[partner]
              and from == step.to
              and to == step.from
              and freed == sizes[step.tile] + mover.leaving[step.from]
          }
      } else {
        intent.partner is none
      }
  }

  // The moves are the step's, in its order.
  claim before Mover.move_tile(_, name, size, from, to) {
    Record.begin returned _ and Mover.move_tile never failed and match Mover.move_tile.calls.size {
      0 => name == tiles[step.tile].name
        and size == sizes[step.tile]
        and from == step.from
        and to == step.to
      1 => step.partner is some(partner)
        and name == tiles[partner].name
        and size == sizes[partner]
        and from == step.to
        and to == step.from
      else => false
    }
  }

  claim if succeeds {
    Mover.move_tile never failed
      and Mover.move_tile.calls.size == 1 + Int(step.partner is not none)
      and tracks_targets(@got_copy)
  }

  claim if succeeds {
    forgets_none(old @lingering, @lingering) and tracks_switches(@lingering)
  }

  name = tiles[step.tile].name
  @clear_due()
  @wait_for_room(step.to, sizes[step.tile])

  // Try to refuse a swap before its first half, rather than between the two.
  @confirm(name, sizes[step.tile], step.from, step.to, freed: 0)
  if step.partner is some(partner) {
    freed = sizes[step.tile] + @leaving[step.from]
    @confirm(tiles[partner].name, sizes[partner], step.to, step.from, freed)
  }

  @record.begin(@survey.links, Intent {
    tile: name,
    from: @survey.disks[step.from].root,
    to: @survey.disks[step.to].root,
    partner: step.partner.map(partner => tiles[partner].name),
    notes_copies: true,
  })

  @move_tile(name, sizes[step.tile], step.from, step.to)
  if step.partner is some(partner) {
    @wait_for_room(step.from, sizes[partner])
    @move_tile(tiles[partner].name, sizes[partner], step.to, step.from)
  }
}

fn Mover.clear_due(edit self) {
  claim if succeeds { forgets_none(old @lingering, @lingering) }

  while @lingering.first() is some(oldest) and oldest.due <= Clock.monotonic() { @clear_oldest() }
}

// The plan counts on the room that earlier moves leave, but an old copy takes it up until it goes.
fn Mover.wait_for_room(edit self, disk: Size, bytes: Size) {
  claim if succeeds { forgets_none(old @lingering, @lingering) }

  while @leaving[disk] > 0 and not @has_room(disk, bytes) { @clear_oldest() }
}

fn Mover.let_linger(edit self, spare: Spare) {
  claim @lingering.has(spare)
  claim every earlier in old @lingering { @lingering.has(earlier) }

  @leaving[spare.disk] += spare.size else 0
  @lingering.push_back(spare)
}

fn Mover.clear_oldest(edit self) {
  claim if succeeds { forgets_none(old @lingering, @lingering) }

  spare = @lingering.pop_front() else panic("an old copy is lingering")
  @leaving[spare.disk] -= spare.size else 0
  @clear(spare)
}

// Waits for each old copy, and removes it. One that has to stay doesn't hold up the others, since
// the user may then abandon the record, and nothing would ever remove them.
pub fn Mover.clear_all(edit self) {
  claim if succeeds {
    @lingering.is_empty() and forgets_none(old @lingering, @lingering)
  }

  var failure: error.Error? = none
  while not @lingering.is_empty() {
    invariant failure is not none or forgets_none(old @lingering, @lingering)

    @clear_oldest() catch e {
      if failure is none { failure = error.other("{e}") }
    }
  }

  if failure is some(first) { fail first }
}

fn Mover.clear(edit self, spare: Spare) {
  // A tile stays on record until its old copy has gone.
  claim before Record.cross_off(_, _, name) {
    name == spare.name and transfer.remove_spare(_, spare) returned _
  }

  @remove_spare(spare)
  @record.cross_off(@survey.links, spare.name)
}

fn Mover.remove_spare(edit self, spare: Spare) {
  claim before transfer.remove_spare(survey, removed) {
    identical(survey, old @survey) and removed == spare
  }

  // The gauge follows the removal, or else is dropped.
  claim if succeeds and @gauges[spare.disk].used() is some(used) {
    (old @gauges[spare.disk]).used() is some(earlier)
      and any transfer.remove_spare(_, _) returned :removed(some(size)) { used == earlier - size }
  }

  claim every other in 0..@gauges.size {
    other == spare.disk or @gauges[other] == old @gauges[other]
  }

  match transfer.remove_spare(@survey, spare) {
    :removed(some(size)) => @gauges[spare.disk].count_removal(size)

    // Another program may have removed or replaced the file, and the gauge may not have seen that.
    :removed(none) | :already_gone | :kept => @gauges[spare.disk].forget()
  }
}

// Returns the bytes that are now on each disk that got a copy, and none for the others. A gauge
// won't do, since it misses what other programs have added.
pub fn Mover.measure_targets(self) -> List<Int?> {
  claim if succeeds {
    result.size == @got_copy.size and every disk, bytes in result {
      if bytes is some(used) {
        stock.bytes_on(@survey.disks[disk]) returned used
      } else {
        not @got_copy[disk]
      }
    }
  }

  var measured = List<Int?>()
  for number, disk in @survey.disks {
    measured.push(if @got_copy[number] { stock.bytes_on(disk) } else { none })
  }

  measured
}

pub type Recovery =
  | tidied
  | finished_swap(bytes: Size)
  | no_room
  | name_taken(path: Text)
  | mismatch(Twins)

pub fn Recovery.message(self) -> Text {
  left_half = "left an interrupted swap half made"
  match self {
    :tidied => "cleared up after an interrupted step"
    :finished_swap(bytes) =>
      "finished an interrupted swap ({bytes.with_commas()} bytes, outside the budget)"
    :no_room => "{left_half}, since its second tile no longer fits"
    :name_taken(path) => "{left_half}, since {path} is in the way"
    :mismatch(Twins { a, b }) => "{left_half}, since {a} and {b} differ in who may enter"
  }
}

// Deals with the steps that an earlier run didn't finish, if there are any. A move stands if its
// link has changed, and is otherwise undone. Half a swap may have raised the score, so that's
// finished.
pub fn Mover.recover(edit self) -> Recovery? {
  // Only tiles that are on record are touched, and only the last swap's second tile is copied.
  claim before Mover.keep_linked_copy(_, name, _, _, _) {
    any journal.pending(_) returned some(found) { found.record.open.has(name) }
  }

  claim before Mover.move_tile(_, name, _, _, _) {
    any journal.pending(_) returned some(found) { found.steps.last()?.partner == name }
  }

  claim Mover.move_tile.calls.size <= 1
  claim if succeeds { tracks_targets(@got_copy) and tracks_switches(@lingering) }

  pending = journal.pending(@survey.links) else {
    // The last run may have removed its record without making that durable.
    @record.end(@survey.links)

    // Or the user may have removed it, to abandon its steps.
    for disk in @survey.disks { transfer.remove_all_drafts(disk) }
    return none
  }

  @record = pending.record
  recovery = @resume(pending) catch e {
    @clear_all()
    fail e
  }

  @clear_all()
  @record.end(@survey.links)
  recovery
}

// Starts the linger of every copy that's left over, and finishes half a swap meanwhile.
fn Mover.resume(edit self, pending: Pending) -> Recovery {
  claim if succeeds { tracks_switches(@lingering) }

  var failure: error.Error? = none, is_half_made = false
  for number, step in pending.steps {
    invariant failure is not none or tracks_switches(@lingering)

    // Only the last step can have been cut short. A tile that fails doesn't hold up any other.
    is_last = number == pending.steps.size - 1
    @take_over_tile(step, pending, is_last) catch e {
      if failure is none { failure = error.other("{e}") }
    }

    is_half_made = @take_over_partner(step, pending, is_last) catch e {
      if failure is none { failure = error.other("{e}") }
      false
    }
  }

  if failure is some(first) { fail first }
  swap = pending.steps[pending.steps.size - 1]
  partner = swap.partner else return :tidied
  if not is_half_made { return :tidied }

  // Nothing more is copied while two copies differ.
  for spare in @lingering { transfer.refuse_if_different(@survey, spare) }
  @finish_swap(partner, @locate(partner).size, @disk_at(swap.to), @disk_at(swap.from))
}

fn Mover.take_over_tile(edit self, step: Intent, pending: Pending, is_last: Bool) {
  claim if succeeds {
    forgets_none(old @lingering, @lingering) and tracks_switches(@lingering)
  }

  (from, to) = (@disk_at(step.from), @disk_at(step.to))
  if is_last { transfer.remove_drafts(step.tile, @survey.disks[to]) }
  if not pending.record.open.has(step.tile) { return }
  @let_go(@keep_linked_copy(step.tile, from, to, pending.trail_of(step, step.tile)))
}

// Does the same for a swap's second tile. Returns true if only the first half has been made.
fn Mover.take_over_partner(edit self, step: Intent, pending: Pending, is_last: Bool) -> Bool {
  claim if succeeds {
    forgets_none(old @lingering, @lingering) and tracks_switches(@lingering)
  }

  partner = step.partner else return false
  (from, to) = (@disk_at(step.to), @disk_at(step.from))
  if is_last { transfer.remove_drafts(partner, @survey.disks[to]) }
  if not pending.record.open.has(partner) { return false }

  // A tile that was never copied is left alone, unless it has yet to move.
  trail = pending.trail_of(step, partner)
  if trail.original is :nothing and @locate(step.tile).disk != from { return false }

  spare = @keep_linked_copy(partner, from, to, trail)
  if not is_last or spare.kept == to {
    @let_go(spare)
    return false
  }

  // It stays on record, so that the swap can be finished.
  @remove_spare(spare)
  @locate(step.tile).disk == from
}

fn Mover.let_go(edit self, spare: Spare) {
  if spare.size is none { @clear(spare) } else { @let_linger(spare) }
}

// Makes the second move of a swap, if it's still allowed.
fn Mover.finish_swap(edit self, name: Str, size: Size, from: Size, to: Size) -> Recovery {
  if store.mismatched_folder(name, @survey.disks[from], @survey.disks[to]) is some(twins) {
    return :mismatch(twins)
  }

  if @survey.disks[to].folder.exists(name) { return :name_taken(@survey.disks[to].path_of(name)) }

  @wait_for_room(to, size)
  if not @has_room(to, size) { return :no_room }
  @move_tile(name, size, from, to)
  :finished_swap(bytes: size)
}

fn Mover.disk_at(self, root: Str) -> Size {
  @survey.disks.find_where(disk => disk.root == root)
    else fail error.other("an interrupted step needs the disk {root}, which isn't listed")
}

// This settles the tile even if it has only one copy, since the run that changed its link or
// removed the other may have been killed before that was durable.
fn Mover.keep_linked_copy(self, name: Str, from: Size, to: Size, trail: Trail) -> Spare {
  // The copy that stays is the one that the link already leads to.
  claim before transfer.switch_link(survey, purpose, choice, linger) {
    choice.name == name
      and (linger == @linger
        or io.Folder.exists(@survey.disks[choice.spare].folder, name) returned false)
      and identical(survey, @survey)
      and ((choice.kept == from and choice.spare == to and purpose == :recovery(trail.new_copy))
        or (choice.kept == to and choice.spare == from and purpose == :recovery(trail.original)))
      and any Store.locate(_, located) returned location {
        located == name and location.disk == choice.kept
      }
  }

  location = @locate(name)
  if location.disk != from and location.disk != to { fail has_changed(name) }
  (spare, evidence) = if location.disk == from {
    (to, trail.new_copy)
  } else {
    (from, trail.original)
  }

  linger = if @survey.disks[spare].folder.exists(name) { @linger } else { 0s }
  choice = Choice { name, kept: location.disk, spare }
  transfer.switch_link(@survey, :recovery(evidence), choice, linger)
}

// Fails if something has changed, so that this move is no longer the one that was planned.
fn Mover.confirm(edit self, name: Str, size: Size, from: Size, to: Size, freed: Int) {
  claim if succeeds {
    any Store.locate(_, located) returned location {
      located == name and location == Location { disk: from, size }
    }
      and io.Folder.exists(@survey.disks[to].folder, name) returned false
      and transfer.refuse_if_mismatched(name, @survey.disks[from], @survey.disks[to]) returned _
      and Mover.has_room(_, to, size - freed) returned true
  }

  transfer.refuse_if_replaced(@survey.links, @survey.disks[from], @survey.disks[to])
  if @locate(name) != Location { disk: from, size } or @survey.disks[to].folder.exists(name) {
    fail has_changed(name)
  }

  transfer.refuse_if_being_written(name, @survey.disks[from])
  transfer.refuse_if_mismatched(name, @survey.disks[from], @survey.disks[to])
  if not @has_room(to, size - freed) { fail @no_room(name, to) }
}

fn Mover.locate(self, name: Str) -> Location {
  @survey.locate(name) catch store.Fault(fault) {
    fail error.other("the tile {name} {fault.message}")
  }
}

fn has_changed(name: Str) -> error.Error {
  error.other("the tile {name} has changed since its move was planned")
}

fn Mover.no_room(self, name: Str, disk: Size) -> error.Error {
  error.other("the disk {@survey.disks[disk].root} no longer has room for {name}")
}

fn Mover.has_room(edit self, disk: Size, bytes: Int) -> Bool {
  claim if succeeds {
    @gauges[disk].used() is some(used)
      and is_known_to_hold(@survey.disks[disk], old @gauges[disk], used)
      and result == (used + bytes <= @limits[disk])
  }

  claim every other in 0..@gauges.size { other == disk or @gauges[other] == old @gauges[other] }

  used = @gauges[disk].read(@survey.disks[disk])
  bytes <= @limits[disk] - used
}

fn Mover.move_tile(edit self, name: Str, size: Size, from: Size, to: Size) {
  require from != to

  // The copy goes to the disk that had room for it.
  claim before transfer.copy_tile(tile, bytes, source, target, _, _) {
    tile == name
      and bytes == size
      and identical(source, (old @survey).disks[from])
      and identical(target, (old @survey).disks[to])
      and last Mover.has_room(_, to, size) returned true
  }

  claim transfer.copy_tile.calls.size <= 1

  // The link goes to the disk that got the copy, and the spare is the one that it was made from.
  claim before transfer.switch_link(survey, purpose, choice, linger) {
    any transfer.copy_tile(tile, bytes, source, target, _, _) returned original {
      tile == choice.name
        and bytes == size
        and identical(source, survey.disks[choice.spare])
        and identical(target, survey.disks[choice.kept])
        and purpose == :move(original)
    }
      and choice.kept == to
      and choice.spare == from
      and identical(survey, old @survey)
      and linger == old @linger
  }

  claim if succeeds {
    @got_copy[to]
      and any transfer.switch_link(_, _, _, _) returned spare { @lingering.last() == spare }
  }

  claim every earlier in old @lingering { @lingering.has(earlier) }
  claim if succeeds { tracks_switches(@lingering) }

  // The gauge follows the copy, so a later test for room is right without a new measurement.
  claim if succeeds {
    @gauges[to].used() is some(used)
      and is_known_to_hold(@survey.disks[to], old @gauges[to], used - size)
      and used <= @limits[to]
  }

  claim every other in 0..@gauges.size { other == to or @gauges[other] == old @gauges[other] }

  if not @has_room(to, size) { fail @no_room(name, to) }

  original = transfer.copy_tile(
    name,
    size,
    @survey.disks[from],
    @survey.disks[to],
    @survey.links,
    edit @record,
  )
  @got_copy[to] = true
  @gauges[to].count_copy(size)

  choice = Choice { name, kept: to, spare: from }
  @let_linger(transfer.switch_link(@survey, :move(original), choice, @linger))
}
