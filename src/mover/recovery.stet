// Takes over from a run that was interrupted.
part of mover

pub type Recovery =
  | tidied
  | finished_swap(bytes: Size)
  | no_room
  | name_taken(path: Text)
  | mismatch(Twins)

pub fn Recovery.message(self) -> Text {
  left_half = "left an interrupted swap half made"
  match self {
    :tidied => "cleared up after an interrupted step"
    :finished_swap(bytes) =>
      "finished an interrupted swap ({bytes.with_commas()} bytes, outside the budget)"
    :no_room => "{left_half}, since its second tile no longer fits"
    :name_taken(path) => "{left_half}, since {path} is in the way"
    :mismatch(Twins { a, b }) => "{left_half}, since {a} and {b} differ in who may enter"
  }
}

// Deals with the steps that an earlier run didn't finish, if there are any. A move stands if its
// link has changed, and is otherwise undone. Half a swap may have raised the score, so that's
// finished.
pub fn Mover.recover(edit self) -> Recovery? {
  // Only tiles that are on record are touched, and only the last swap's second tile is copied.
  claim before Mover.keep_linked_copy(_, name, _, _, _) {
    any journal.pending(_) returned some(found) { found.record.open.has(name) }
  }

  claim before Mover.move_tile(_, name, _, _, _) {
    any journal.pending(_) returned some(found) { found.steps.last()?.partner == name }
  }

  claim Mover.move_tile.calls.size <= 1
  claim if succeeds { tracks_targets(@got_copy) and tracks_switches(@lingering) }

  pending = journal.pending(@survey.links) else {
    // The last run may have removed its record without making that durable.
    @record.end(@survey.links)

    // Or the user may have removed it, to abandon its steps.
    for disk in @survey.disks { transfer.remove_all_drafts(disk) }
    return none
  }

  @record = pending.record
  recovery = @resume(pending) catch e {
    @close_all_moves()
    fail e
  }

  @close_all_moves()
  @record.end(@survey.links)
  recovery
}

// Starts the linger of every copy that's left over, and finishes half a swap meanwhile.
fn Mover.resume(edit self, pending: Pending) -> Recovery {
  claim if succeeds { tracks_switches(@lingering) }

  // A tile that fails doesn't hold up any other.
  var failures = Failures(), second_half: Move? = none
  for move in pending.moves() {
    invariant failures.first is not none or tracks_switches(@lingering)
    invariant if second_half is some(half) { pending.steps.last()?.partner == half.tile }

    takeover = @take_over(move, pending) catch e {
      failures.note(e)
      continue
    }

    if takeover is :yet_to_move { second_half = move }
  }

  failures.fail_if_any()
  move = second_half else return :tidied

  // Nothing more is copied while two copies differ.
  for spare in @lingering { transfer.refuse_if_different(@survey, spare) }
  @finish_swap(move.tile, @locate(move.tile).size, @disk_at(move.from), @disk_at(move.to))
}

// Only the second tile of a swap that's half made has `yet_to_move`.
type Takeover = settled | yet_to_move

// Removes the tile's drafts, and sees to the copy that its link doesn't lead to.
fn Mover.take_over(edit self, move: Move, pending: Pending) -> Takeover {
  claim if succeeds {
    forgets_none(old @lingering, @lingering) and tracks_switches(@lingering)
  }

  claim if succeeds and result is :yet_to_move { move.follows is not none and move.is_in_last_step }

  (from, to) = (@disk_at(move.from), @disk_at(move.to))
  if move.is_in_last_step { transfer.remove_drafts(move.tile, @survey.disks[to]) }
  if not pending.record.open.has(move.tile) { return :settled }

  // A swap's second tile is left alone if it was never copied, unless the first has moved.
  if move.follows is some(first)
      and move.trail.original is :nothing
      and @locate(first).disk != from {
    return :settled
  }

  spare = @keep_linked_copy(move.tile, from, to, move.trail)
  if move.follows is some(first) and move.is_in_last_step and spare.kept == from {
    // Its move stays open, so that the swap can be finished.
    @reclaim_room(spare)
    return if @locate(first).disk == from { :yet_to_move } else { :settled }
  }

  if spare.size is none { @close_move(spare) } else { @let_linger(spare) }
  :settled
}

// This settles the tile even if it has only one copy, since the run that changed its link or
// removed the other may have been killed before that was durable.
fn Mover.keep_linked_copy(self, name: Str, from: Size, to: Size, trail: Trail) -> Spare {
  // The copy that stays is the one that the link already leads to.
  claim before transfer.switch_link(survey, purpose, choice, linger) {
    choice.name == name
      and (linger == @linger
        or io.Folder.exists(@survey.disks[choice.spare].folder, name) returned false)
      and identical(survey, @survey)
      and ((choice.kept == from and choice.spare == to and purpose == :recovery(trail.new_copy))
        or (choice.kept == to and choice.spare == from and purpose == :recovery(trail.original)))
      and any Store.locate(_, located) returned location {
        located == name and location.disk == choice.kept
      }
  }

  location = @locate(name)
  if location.disk != from and location.disk != to { fail has_changed(name) }
  (spare, evidence) = if location.disk == from {
    (to, trail.new_copy)
  } else {
    (from, trail.original)
  }

  linger = if @survey.disks[spare].folder.exists(name) { @linger } else { 0s }
  choice = Choice { name, kept: location.disk, spare }
  transfer.switch_link(@survey, :recovery(evidence), choice, linger)
}

// Makes the second move of a swap, if it's still allowed.
fn Mover.finish_swap(edit self, name: Str, size: Size, from: Size, to: Size) -> Recovery {
  if store.mismatched_folder(name, @survey.disks[from], @survey.disks[to]) is some(twins) {
    return :mismatch(twins)
  }

  if @survey.disks[to].folder.exists(name) { return :name_taken(@survey.disks[to].path_of(name)) }

  @wait_for_room(to, size)
  if not @has_room(to, size) { return :no_room }
  @move_tile(name, size, from, to)
  :finished_swap(bytes: size)
}

fn Mover.disk_at(self, root: Str) -> Size {
  @survey.disks.find_where(disk => disk.root == root)
    else fail error.other("an interrupted step needs the disk {root}, which isn't listed")
}
