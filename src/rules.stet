// The rules that a plan's steps have to keep, for claims. None of this runs.
import ./catalog { Patch }
import ./gates { Gates }
import ./plan { Entry, Step }
import ./score { logged_part, score_of }

// The survey before any step. `room` is each disk's limit, less the bytes that it holds.
pub data Outset {
  patches: List<Patch>,
  sizes: List<Size>,
  homes: List<Size>,
  room: List<Int>,
  gates: Gates,
}

// Whether each step keeps the rules, when it's made after those before it.
pub spec fn is_sound(outset: Outset, entries: [Entry]) -> Bool {
  last = entries.last() else return true
  earlier = entries[..entries.size - 1]
  (before, after) = (homes_after(outset, earlier), homes_after(outset, entries))
  is_sound(outset, earlier)
    and starts_from(before, last.step)
    and fits(outset, earlier, last.step)
    and score_of(outset.patches, after) < score_of(outset.patches, before)
    and logged_part(outset.patches, after) <= logged_part(outset.patches, before)
    and last.score == score_of(outset.patches, after)
    and last.bytes == bytes_copied(outset, last.step)
}

spec fn starts_from(homes: [Size], step: Step) -> Bool {
  step.from != step.to
    and homes.get(step.tile) == step.from
    and if step.partner is some(partner) { homes.get(partner) == step.to } else { true }
}

// A disk is fullest just after a copy arrives, and it's within its limit then.
spec fn fits(outset: Outset, earlier: [Entry], step: Step) -> Bool {
  size = size_of(outset, step.tile)
  room_after(outset, earlier, step.to) - size >= 0
    and (step.partner is none
      or room_after(outset, earlier, step.from) + size - size_of(outset, step.partner) >= 0)
}

// Whether one set of gates, `now`, has all that were there at the outset, and puts each tile that
// has moved behind the same ones as before. So two tiles can't disagree about a new folder either.
pub spec fn keeps_readers(outset: Outset, entries: [Entry], now: Gates) -> Bool {
  adds_to(outset.gates, now)
    and every entry in entries { keeps_gates(outset.gates, now, entry.step) }
}

pub spec fn keeps_gates(before: Gates, now: Gates, step: Step) -> Bool {
  has_same_gates(before, now, step.tile, step.from, step.to)
    and if step.partner is some(partner) {
      has_same_gates(before, now, partner, step.to, step.from)
    } else {
      true
    }
}

pub spec fn adds_to(before: Gates, now: Gates) -> Bool {
  identical(now.above, before.above)
    and every place, gate in before.at { now.at.get(place) == gate }
}

pub spec fn has_same_gates(before: Gates, now: Gates, tile: Size, from: Size, to: Size) -> Bool {
  folders = before.above.get(tile) else return true
  every folder in folders {
    if before.at.get((folder, from)) is some(gate) {
      now.at.get((folder, to)) == gate
    } else {
      true
    }
  }
}

pub proof fn readers_after_step(
  outset: Outset,
  entries: [Entry],
  last: Entry,
  before: Gates,
  now: Gates,
) {
  require keeps_readers(outset, entries, before),
    adds_to(before, now),
    keeps_gates(before, now, last.step)
  claim keeps_readers(outset, entries + [last], now)
}

pub spec fn homes_after(outset: Outset, entries: [Entry]) -> [Size] {
  claim result.size == outset.homes.size

  last = entries.last() else return outset.homes
  halfway = moved(homes_after(outset, entries[..entries.size - 1]), last.step.tile, last.step.to)
  if last.step.partner is some(partner) { moved(halfway, partner, last.step.from) } else { halfway }
}

spec fn moved(homes: [Size], tile: Size, to: Size) -> [Size] {
  if tile < homes.size { homes.with_item_at(tile, to) } else { homes }
}

pub spec fn room_after(outset: Outset, entries: [Entry], disk: Int) -> Int {
  (outset.room.get(disk) else 0) + entries.sum(entry => room_gained(outset, entry.step, disk))
}

spec fn room_gained(outset: Outset, step: Step, disk: Int) -> Int {
  carried = size_of(outset, step.tile) - size_of(outset, step.partner)
  (if disk == step.from { carried } else { 0 }) - (if disk == step.to { carried } else { 0 })
}

pub spec fn bytes_copied(outset: Outset, step: Step) -> Int {
  size_of(outset, step.tile) + size_of(outset, step.partner)
}

spec fn size_of(outset: Outset, tile: Size?) -> Int {
  if tile is some(number) and number < outset.sizes.size { outset.sizes[number] } else { 0 }
}

// The harm that the rules are for: however early a run stops, the survey is no worse off.
pub proof fn stopping_does_no_harm(outset: Outset, entries: [Entry], done: Int, disk: Int) {
  require is_sound(outset, entries), 0 <= done <= entries.size
  claim room_after(outset, entries[..done], disk) >= min(0, outset.room.get(disk) else 0)
  claim score_of(outset.patches, homes_after(outset, entries[..done])) + done
    <= score_of(outset.patches, outset.homes)
  claim logged_part(outset.patches, homes_after(outset, entries[..done]))
    <= logged_part(outset.patches, outset.homes)

  if entries.size > 0 {
    stopping_does_no_harm(outset, entries[..entries.size - 1], min(done, entries.size - 1), disk)
  }
}
