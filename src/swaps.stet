// Finds the swaps that can do what single moves can't. There are two kinds: two neighbors trade
// places, or a tile leaves a full disk to make room for another. Any other swap is only worth as
// much as its two moves.
import ./plan { Plan, Step }
import ./tournament { Tournament }

// A swap that the plan allows, and a lower bound on its relief, which is above 0.
pub data Swap { step: Step, relief: Int }

// Pairing the tiles of a patch takes the square of its size, so a wider one makes no neighbors.
const widest_neighborhood = 512

pub fn find(plan: Plan) -> List<Swap> {
  disk_count = plan.crowding.disk_count
  var reliefs = List.filled(plan.crowding.homes.size, List<Int>())
  var tiles_on = List.filled(disk_count, List<Size>())
  for tile, home in plan.crowding.homes {
    if plan.has_moved[tile] { continue }
    reliefs[tile] = List.filled_by(disk_count, disk => plan.crowding.relief(tile, disk).score)
    tiles_on[home].push(tile)
  }

  var swaps = between_neighbors(plan, reliefs)
  for full in 0..disk_count {
    for other in 0..disk_count {
      if other != full {
        swaps.append(making_room(plan, reliefs, tiles_on, full, other))
      }
    }
  }

  swaps
}

// Returns each tile's best swap with a neighbor. `reliefs` is by tile, and then by disk.
fn between_neighbors(plan: Plan, reliefs: [List<Int>]) -> List<Swap> {
  homes = plan.crowding.homes
  var swaps = List<Swap>(), together = List.filled(homes.size, 0), neighbors = List<Size>()
  for tile, from in homes {
    if plan.has_moved[tile] { continue }
    for number in plan.crowding.patches_of[tile] {
      patch = plan.crowding.patches[number]
      if patch.tiles.size > widest_neighborhood { continue }
      for neighbor in patch.tiles {
        if together[neighbor] == 0 { neighbors.push(neighbor) }
        together[neighbor] += patch.requests
      }
    }

    var best: Swap? = none
    for partner in neighbors {
      (to, requests) = (homes[partner], replace(edit together[partner], 0))
      if to == from or plan.has_moved[partner] { continue }

      // Each move alone would put the two on one disk, which the swap doesn't.
      relief = reliefs[tile][to] + reliefs[partner][from] + 2 * requests
      step = Step { tile, from, to, partner }
      if relief > (best?.relief else 0) and plan.allows(step) { best = Swap { step, relief } }
    }

    neighbors.clear()
    if best is some(swap) { swaps.push(swap) }
  }

  swaps
}

// Pairs each tile that wants to go from `other` to `full`, but doesn't fit, with the tile there
// that loses least by leaving.
fn making_room(
  plan: Plan,
  reliefs: [List<Int>],
  tiles_on: [List<Size>],
  full: Size,
  other: Size,
) -> List<Swap> {
  sizes = plan.storage.sizes
  room = plan.storage.room[full]
  var waiting = tiles_on[other].filter(tile => {
    sizes[tile] > room and reliefs[tile][full] > 0 and plan.storage.admits(tile, other, full)
  })

  if waiting.is_empty() { return [] }

  var leavers = tiles_on[full].filter(tile => plan.allows(Step { tile, from: full, to: other }))
  leavers.sort_by_int(tile => sizes[tile])
  var losses = Tournament(leavers.map(tile => -reliefs[tile][other])), swaps = List<Swap>()

  // Each leaver is offered once, so the tiles with the most to gain choose first.
  waiting.sort_by_int(tile => -reliefs[tile][full])
  for partner in waiting {
    // A leaver has to be large enough to free the room, and small enough for the budget.
    low = leavers.partition_point(tile => sizes[partner] - sizes[tile] > room)
    high = leavers.partition_point(tile => sizes[partner] + sizes[tile] <= plan.budget - plan.spent)
    least = losses.least_in(low, high) else continue
    relief = reliefs[partner][full] - least.value
    if relief <= 0 { continue }

    step = Step { tile: leavers[least.at], from: full, to: other, partner }
    swaps.push(Swap { step, relief })
    losses.remove(least.at)
  }

  swaps
}
