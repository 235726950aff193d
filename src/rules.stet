// The rules that a plan's steps have to keep, for claims. None of this runs.
import ./catalog { Patch }
import ./plan { Entry, Step }
import ./score { score_of }

// The survey before any step. `room` is each disk's limit, less the bytes that it holds.
pub data Outset { patches: List<Patch>, sizes: List<Size>, homes: List<Size>, room: List<Int> }

// Whether each step keeps the rules, when it's made after those before it.
pub spec fn is_sound(outset: Outset, entries: [Entry]) -> Bool {
  last = entries.last() else return true
  earlier = entries[..entries.size - 1]
  (before, after) = (homes_after(outset, earlier), homes_after(outset, entries))
  is_sound(outset, earlier)
    and starts_from(before, last.step)
    and fits(outset, earlier, last.step)
    and score_of(outset.patches, after) < score_of(outset.patches, before)
    and last.score == score_of(outset.patches, after)
    and last.bytes == bytes_copied(outset, last.step)
}

spec fn starts_from(homes: [Size], step: Step) -> Bool {
  step.from != step.to
    and homes.get(step.tile) == step.from
    and if step.partner is some(partner) { homes.get(partner) == step.to } else { true }
}

// A disk is fullest just after a copy arrives, and it's within its limit then.
spec fn fits(outset: Outset, earlier: [Entry], step: Step) -> Bool {
  size = size_of(outset, step.tile)
  room_after(outset, earlier, step.to) - size >= 0
    and (step.partner is none
      or room_after(outset, earlier, step.from) + size - size_of(outset, step.partner) >= 0)
}

pub spec fn homes_after(outset: Outset, entries: [Entry]) -> [Size] {
  claim result.size == outset.homes.size

  last = entries.last() else return outset.homes
  halfway = moved(homes_after(outset, entries[..entries.size - 1]), last.step.tile, last.step.to)
  if last.step.partner is some(partner) { moved(halfway, partner, last.step.from) } else { halfway }
}

spec fn moved(homes: [Size], tile: Size, to: Size) -> [Size] {
  if tile < homes.size { homes.with_item_at(tile, to) } else { homes }
}

pub spec fn room_after(outset: Outset, entries: [Entry], disk: Int) -> Int {
  (outset.room.get(disk) else 0) + entries.sum(entry => room_gained(outset, entry.step, disk))
}

spec fn room_gained(outset: Outset, step: Step, disk: Int) -> Int {
  carried = size_of(outset, step.tile) - size_of(outset, step.partner)
  (if disk == step.from { carried } else { 0 }) - (if disk == step.to { carried } else { 0 })
}

pub spec fn bytes_copied(outset: Outset, step: Step) -> Int {
  size_of(outset, step.tile) + size_of(outset, step.partner)
}

spec fn size_of(outset: Outset, tile: Size?) -> Int {
  if tile is some(number) and number < outset.sizes.size { outset.sizes[number] } else { 0 }
}

// The harm that the rules are for: however early a run stops, the survey is no worse off.
pub proof fn stopping_does_no_harm(outset: Outset, entries: [Entry], done: Int, disk: Int) {
  require is_sound(outset, entries), 0 <= done <= entries.size
  claim room_after(outset, entries[..done], disk) >= min(0, outset.room.get(disk) else 0)
  claim score_of(outset.patches, homes_after(outset, entries[..done])) + done
    <= score_of(outset.patches, outset.homes)

  if entries.size > 0 {
    stopping_does_no_harm(outset, entries[..entries.size - 1], min(done, entries.size - 1), disk)
  }
}
