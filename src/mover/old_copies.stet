// The old copies that linger. A move stays open until its old copy has gone, and closing it removes
// that copy and crosses the tile off the record.
part of mover

// Whether each of the `earlier` old copies is still lingering, or has been removed.
spec fn forgets_none(earlier: Deque<Spare>, lingering: Deque<Spare>) -> Bool {
  every spare in earlier {
    lingering.has(spare) or transfer.remove_spare(_, spare) returned _
  }
}

// The same, of each whose link has been switched.
pub spec fn tracks_switches(lingering: Deque<Spare>) -> Bool {
  after transfer.switch_link(_, _, _, _) returned spare {
    lingering.has(spare) or transfer.remove_spare(_, spare) returned _
  }
}

fn Mover.let_linger(edit self, spare: Spare) {
  claim @lingering.has(spare)
  claim every earlier in old @lingering { @lingering.has(earlier) }

  @leaving[spare.disk] += spare.size else 0
  @lingering.push_back(spare)
}

fn Mover.close_due_moves(edit self) {
  claim if succeeds { forgets_none(old @lingering, @lingering) }

  while @lingering.first() is some(oldest) and oldest.due <= Clock.monotonic() {
    @close_oldest_move()
  }
}

// The plan counts on the room that earlier moves leave, but an old copy takes it up until it goes.
fn Mover.wait_for_room(edit self, disk: Size, bytes: Size) {
  claim if succeeds { forgets_none(old @lingering, @lingering) }

  while @leaving[disk] > 0 and not @has_room(disk, bytes) { @close_oldest_move() }
}

// Waits for each old copy, and removes it. One that has to stay doesn't hold up the others, since
// the user may then abandon the record, and nothing would ever remove them.
pub fn Mover.close_all_moves(edit self) {
  claim if succeeds {
    @lingering.is_empty() and forgets_none(old @lingering, @lingering)
  }

  var failures = Failures()
  while not @lingering.is_empty() {
    invariant failures.first is not none or forgets_none(old @lingering, @lingering)

    @close_oldest_move() catch e { failures.note(e) }
  }

  failures.fail_if_any()
}

fn Mover.close_oldest_move(edit self) {
  claim if succeeds { forgets_none(old @lingering, @lingering) }

  spare = @lingering.pop_front() else panic("an old copy is lingering")
  @leaving[spare.disk] -= spare.size else 0
  @close_move(spare)
}

fn Mover.close_move(edit self, spare: Spare) {
  // A tile stays on record until its old copy has gone.
  claim before Record.cross_off(_, _, name) {
    name == spare.name and transfer.remove_spare(_, spare) returned _
  }

  @reclaim_room(spare)
  @record.cross_off(@survey.links, spare.name)
}

// Removes the spare copy and takes it off its disk's gauge, but leaves the move open.
fn Mover.reclaim_room(edit self, spare: Spare) {
  claim before transfer.remove_spare(survey, removed) {
    identical(survey, old @survey) and removed == spare
  }

  // The gauge follows the removal, or else is dropped.
  claim if succeeds and @gauges[spare.disk].used() is some(used) {
    (old @gauges[spare.disk]).used() is some(earlier)
      and any transfer.remove_spare(_, _) returned :removed(some(size)) { used == earlier - size }
  }

  claim every other in 0..@gauges.size {
    other == spare.disk or @gauges[other] == old @gauges[other]
  }

  match transfer.remove_spare(@survey, spare) {
    :removed(some(size)) => @gauges[spare.disk].count_removal(size)

    // Another program may have removed or replaced the file, and the gauge may not have seen that.
    :removed(none) | :already_gone | :kept => @gauges[spare.disk].forget()
  }
}
