// Finds the swaps that can do what single moves can't. There are three kinds: two neighbors trade
// places, a tile leaves a full disk to make room for another, or one move makes up for what another
// adds to the logged part. Any other swap is only worth as much as its two moves.
import ./catalog { Patch }
import ./crowding { Relief }
import ./plan { Plan, Step }
import ./tournament { Tournament }

// A swap that the plan allows and that's a gain, and a lower bound on the score's relief.
pub data Swap { step: Step, relief: Int }

// Pairing the tiles of a patch takes the square of its size, so a wider one makes no neighbors.
const widest_neighborhood = 512

// `reliefs` is by tile and then by disk, for the tiles that haven't moved.
pub fn find(plan: Plan, reliefs: [List<Relief>]) -> List<Swap> {
  disk_count = plan.crowding.disk_count
  var tiles_on = List.filled(disk_count, List<Size>())
  for tile, home in plan.crowding.homes {
    if not plan.has_moved[tile] { tiles_on[home].push(tile) }
  }

  var swaps = between_neighbors(plan, reliefs)
  for full in 0..disk_count {
    for other in 0..disk_count {
      if other != full {
        swaps.append(unblocking(plan, reliefs, tiles_on, full, other))
      }
    }
  }

  swaps
}

// What a swap gains over its two moves, given the requests that have both tiles. Each move alone
// would put the two on one disk, which the swap doesn't.
fn swap_bonus(requests: Int, assumed: Int) -> Relief {
  Relief { score: 2 * requests, logged: 2 * (requests - assumed) }
}

fn makes_neighbors(patch: Patch) -> Bool {
  patch.tiles.size <= widest_neighborhood and patch.tiles.first() != patch.tiles.last()
}

// Returns each tile's best swap with a neighbor.
fn between_neighbors(plan: Plan, reliefs: [List<Relief>]) -> List<Swap> {
  (homes, patches) = (plan.crowding.homes, plan.crowding.patches)
  var swaps = List<Swap>(), neighbors = List<Size>()
  var together = List.filled(homes.size, 0), assumed = List.filled(homes.size, 0)
  for tile, from in homes {
    if plan.has_moved[tile] { continue }

    // Filtering first lets the processor fetch all of the tile's patches at once.
    numbers = plan.crowding.patches_of[tile].filter(number => makes_neighbors(patches[number]))
    for number in numbers {
      patch = patches[number]
      for neighbor in patch.tiles {
        if together[neighbor] == 0 { neighbors.push(neighbor) }
        together[neighbor] += patch.requests
      }

      if patch.is_assumed {
        for neighbor in patch.tiles { assumed[neighbor] += patch.requests }
      }
    }

    var best: Swap? = none
    for partner in neighbors {
      to = homes[partner]
      bonus = swap_bonus(replace(edit together[partner], 0), replace(edit assumed[partner], 0))
      if to == from or plan.has_moved[partner] { continue }

      relief = reliefs[tile][to].plus(reliefs[partner][from]).plus(bonus)
      step = Step { tile, from, to, partner }
      if relief.score > (best?.relief else 0) and relief.is_gain() and plan.allows(step) {
        best = Swap { step, relief: relief.score }
      }
    }

    neighbors.clear()
    if best is some(swap) { swaps.push(swap) }
  }

  swaps
}

// Pairs each tile that wants to go from `other` to `target`, but doesn't fit or would raise the
// logged part, with the tile there that loses least by leaving.
fn unblocking(
  plan: Plan,
  reliefs: [List<Relief>],
  tiles_on: [List<Size>],
  target: Size,
  other: Size,
) -> List<Swap> {
  sizes = plan.storage.sizes
  room = plan.storage.room[target]
  var waiting = tiles_on[other].filter(tile => {
    needs_partner(reliefs[tile][target], fits: sizes[tile] <= room)
      and plan.storage.admits(tile, other, target)
  })

  if waiting.is_empty() { return [] }

  var leavers = tiles_on[target].filter(tile => plan.allows(Step { tile, from: target, to: other }))
  leavers.sort_by_int(tile => sizes[tile])
  var losses = Tournament(leavers.map(tile => -reliefs[tile][other].score)), swaps = List<Swap>()

  // Each leaver is offered once, so the tiles with the most to gain choose first. They go by the
  // logged part before the score, so that a leaver that's barred with one is barred with the rest.
  waiting.sort_by_int(tile => -reliefs[tile][target].score)
  waiting.sort_by_int(tile => -reliefs[tile][target].logged)
  for partner in waiting {
    // A leaver has to be large enough to free the room, and small enough for the budget.
    low = leavers.partition_point(tile => sizes[partner] - sizes[tile] > room)
    high = leavers.partition_point(tile => sizes[partner] + sizes[tile] <= plan.budget - plan.spent)
    while losses.least_in(low, high) is some(least) {
      tile = leavers[least.at]
      relief = reliefs[partner][target].plus(reliefs[tile][other])
      if relief.score <= 0 { break }

      losses.remove(least.at)
      if relief.is_gain() {
        step = Step { tile, from: target, to: other, partner }
        swaps.push(Swap { step, relief: relief.score })
        break
      }
    }
  }

  swaps
}

// A move that doesn't fit is also worth a swap if it only lowers the logged part, since that may
// make up for the leaver's.
fn needs_partner(relief: Relief, fits: Bool) -> Bool {
  if fits { relief.score > 0 and relief.logged < 0 } else { relief.score > 0 or relief.logged > 0 }
}
