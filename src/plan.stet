// A list of moves and swaps that keeps the rules. The search proposes steps, and `Plan.accept`, the
// only way to add one, decides.
import ./crowding { Crowding, Relief }
import ./gates { Gates }
import ./rules {
  Outset, adds_to, bytes_copied, homes_after, is_sound, keeps_gates, keeps_readers, room_after,
}
import ./score { score_of }

// `tile` moves. In a swap, `partner` then moves the other way, into the room that it left.
pub data Step { tile: Size, from: Size, to: Size, partner: Size? = none }

// A step, the bytes that it copies, and the score after it.
pub data Entry { step: Step, bytes: Int, score: Int }

pub data Storage {
  sizes: List<Size>,                  // each tile's bytes
  room: List<Int>,                    // each disk's bytes to spare, below 0 if it's over its limit
  barred: Set<(Size, Size)> = Set(),  // a tile, and a disk where something else has its name
  gates: Gates = Gates {},
}

// Whether the tile may go to the disk, if there's room.
pub fn Storage.admits(self, tile: Size, from: Size, to: Size) -> Bool {
  not @barred.has((tile, to)) and @gates.admits(tile, from, to)
}

pub type Plan {
  pub readonly crowding: Crowding,
  pub readonly storage: Storage,  // as it is after the last step
  pub readonly budget: Int,
  pub readonly spent: Int,
  pub readonly entries: List<Entry>,

  // A tile moves at most once in a plan. Moving tiles again copies a great deal for little relief.
  pub readonly has_moved: List<Bool>,
  pub readonly outset: ProofOnly<Outset>,
}
  // Every step fits its disks, and strictly lowers the score without raising its logged part.
  // Together they fit the budget.
  claim is_sound(@outset, @entries)
  claim @spent == @entries.sum(entry => bytes_copied(@outset, entry.step)) and @spent <= @budget

  // No tile goes between folders that don't match, even one that an earlier step makes.
  claim keeps_readers(@outset, @entries, @storage.gates)

  // The rest describes the survey after those steps.
  claim @crowding.patches == @outset.patches and @storage.sizes == @outset.sizes
  claim @crowding.homes == homes_after(@outset, @entries)
  claim @storage.room.size == @crowding.disk_count and every disk in 0..@storage.room.size {
    @storage.room[disk] == room_after(@outset, @entries, disk)
  }

pub fn Plan.new(take crowding: Crowding, take storage: Storage, budget: Int) -> Plan {
  require storage.sizes.size == crowding.homes.size, storage.room.size == crowding.disk_count
  require budget >= 0
  claim result.outset == Outset {
    patches: old crowding.patches,
    sizes: old storage.sizes,
    homes: old crowding.homes,
    room: old storage.room,
    gates: old storage.gates,
  }

  claim result.budget == budget

  spec outset = Outset {
    patches: crowding.patches,
    sizes: storage.sizes,
    homes: crowding.homes,
    room: storage.room,
    gates: storage.gates,
  }

  has_moved = List.filled(storage.sizes.size, false)
  Plan { crowding, storage, budget, spent: 0, entries: [], has_moved, outset: proof_only(outset) }
}

pub fn Plan.bytes_of(self, step: Step) -> Int {
  sizes = @storage.sizes
  if step.partner is some(partner) { sizes[step.tile] + sizes[partner] } else { sizes[step.tile] }
}

// Whether the step starts from where the tiles are now, and fits the disks and the budget.
pub fn Plan.allows(self, step: Step) -> Bool {
  if not @can_take(step.to, step.tile, step.from, freed: 0) { return false }
  if step.partner is some(partner) {
    if not @can_take(step.from, partner, step.to, freed: @storage.sizes[step.tile]) { return false }
  }

  @bytes_of(step) <= @budget - @spent
}

// The copy is made before the original is removed, so the disk needs room for all of it.
fn Plan.can_take(self, disk: Size, tile: Size, from: Size, freed: Size) -> Bool {
  @crowding.homes[tile] == from
    and not @has_moved[tile]
    and disk != from
    and @storage.sizes[tile] - freed <= @storage.room[disk]
    and @storage.admits(tile, from, disk)
}

// Returns the relief of an allowed step. It changes nothing.
pub fn Plan.relief(edit self, step: Step) -> Relief {
  claim identical(@outset, old @outset) and @budget == old @budget and @entries == old @entries
  claim identical(@storage, old @storage)

  partner = step.partner else return @crowding.relief(step.tile, step.to)
  @crowding.swap_relief(step.tile, partner)
}

// Adds the step, if it's allowed and is a gain.
pub fn Plan.accept(edit self, step: Step) -> Bool {
  claim identical(@outset, old @outset) and @budget == old @budget
  claim @entries.size == old @entries.size + Int(result)

  if not @allows(step) or not @relief(step).is_gain() { return false }

  bytes = @bytes_of(step)
  add_folders(edit @storage.gates, step)
  carry(edit @crowding, edit @storage, step.tile, step.to)
  @has_moved[step.tile] = true
  if step.partner is some(partner) {
    carry(edit @crowding, edit @storage, partner, step.from)
    @has_moved[partner] = true
  }

  @spent += bytes
  @entries.push(Entry { step, bytes, score: @crowding.score })
  proof rules.readers_after_step(
    @outset,
    old @entries,
    Entry { step, bytes, score: @crowding.score },
    old @storage.gates,
    @storage.gates,
  )
  prove @entries[..@entries.size - 1] == old @entries
  prove @crowding.homes == homes_after(@outset, @entries)
  prove @crowding.score < old @crowding.score
  prove score_of(@outset.patches, homes_after(@outset, old @entries)) == old @crowding.score
  prove bytes == bytes_copied(@outset, step)
  true
}

fn add_folders(edit gates: Gates, step: Step) {
  proved require gates.admits(step.tile, step.from, step.to)
  proved require if step.partner is some(partner) { gates.admits(partner, step.to, step.from) }
  claim adds_to(old gates, gates) and keeps_gates(old gates, gates, step)

  gates.carry(step.tile, step.from, step.to)
  if step.partner is some(partner) { gates.carry(partner, step.to, step.from) }
}

fn carry(edit crowding: Crowding, edit storage: Storage, tile: Size, to: Size) {
  storage.room[to] -= storage.sizes[tile]
  storage.room[crowding.homes[tile]] += storage.sizes[tile]
  crowding.shift(tile, to)
}
