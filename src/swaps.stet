// Finds the swaps that can do what single moves can't. There are three kinds: two neighbors trade
// places, a tile leaves a full disk to make room for another, or one move makes up for what another
// adds to the logged part. Any other swap is only worth as much as its two moves.
import ./catalog { Patch }
import ./crowding { Crowding, Relief, no_relief }
import ./plan { Plan, Step }
import ./tournament { Tournament }

// A swap that the plan allows and that's a gain, and a lower bound on the score's relief.
pub data Swap { step: Step, relief: Int }

// Pairing the tiles of a patch takes the square of its size, so a wider one makes no neighbors.
const widest_neighborhood = 512

// `reliefs` is by tile and then by disk, for the tiles that haven't moved.
pub fn find(plan: Plan, reliefs: [List<Relief>]) -> List<Swap> {
  unmoved =
    List.filled_by(reliefs.size, tile => Size(tile)).filter(tile => not plan.has_moved[tile])
  wide_of = wide_patches_of(plan.crowding)
  var swaps = between_neighbors(plan, reliefs, wide_of)
  swaps.append(among(plan, reliefs, unmoved, no_relief))
  in_wide = unmoved.filter(tile => wide_of[tile].size > 0)
  for wide, tiles in in_wide.group_by(tile => wide_of[tile]) {
    swaps.append(among(plan, reliefs, tiles, shared_bonus(plan.crowding.patches, wide, wide)))
  }

  swaps
}

// Returns each tile's patches that are too wide to make neighbors. Once one of those is evenly
// spread, every move within it raises the logged part, though a swap doesn't. Only a guess can be
// barred in that way, so a plan with none doesn't look at them.
fn wide_patches_of(crowding: Crowding) -> List<List<Size>> {
  var wide_of = List.filled(crowding.homes.size, List<Size>())
  if not crowding.patches.any(patch => patch.is_assumed) { return wide_of }

  for number, patch in crowding.patches {
    if patch.tiles.size <= widest_neighborhood { continue }
    for tile in patch.tiles { wide_of[tile].push(number) }
  }

  wide_of
}

// What a swap gains over its two moves, given the requests that have both tiles. Each move alone
// would put the two on one disk, which the swap doesn't.
fn swap_bonus(requests: Int, assumed: Int) -> Relief {
  Relief { score: 2 * requests, logged: 2 * (requests - assumed) }
}

// Returns the bonus from the patches that are in both of these rising lists.
fn shared_bonus(patches: [Patch], a: [Size], b: [Size]) -> Relief {
  var requests = 0, logged = 0, at = 0
  for number in a {
    while at < b.size and b[at] < number { at += 1 }
    if b.get(at) != number { continue }
    requests += patches[number].requests
    logged += patches[number].logged_requests()
  }

  swap_bonus(requests, assumed: requests - logged)
}

fn makes_neighbors(patch: Patch) -> Bool {
  patch.tiles.size <= widest_neighborhood and patch.tiles.first() != patch.tiles.last()
}

// Returns each tile's best swap with a neighbor.
fn between_neighbors(plan: Plan, reliefs: [List<Relief>], wide_of: [List<Size>]) -> List<Swap> {
  (homes, patches) = (plan.crowding.homes, plan.crowding.patches)
  var swaps = List<Swap>(), neighbors = List<Size>()
  var together = List.filled(homes.size, 0), assumed = List.filled(homes.size, 0)
  for tile, from in homes {
    if plan.has_moved[tile] { continue }

    // Filtering first lets the processor fetch all of the tile's patches at once.
    numbers = plan.crowding.patches_of[tile].filter(number => makes_neighbors(patches[number]))
    for number in numbers {
      patch = patches[number]
      for neighbor in patch.tiles {
        if together[neighbor] == 0 { neighbors.push(neighbor) }
        together[neighbor] += patch.requests
      }

      if patch.is_assumed {
        for neighbor in patch.tiles { assumed[neighbor] += patch.requests }
      }
    }

    var best: Swap? = none
    most_wide_bonus = shared_bonus(patches, wide_of[tile], wide_of[tile])
    for partner in neighbors {
      to = homes[partner]
      bonus = swap_bonus(replace(edit together[partner], 0), replace(edit assumed[partner], 0))
      if to == from or plan.has_moved[partner] { continue }

      least = reliefs[tile][to].plus(reliefs[partner][from]).plus(bonus)
      if least.score + most_wide_bonus.score <= (best?.relief else 0) { continue }

      relief = least.plus(shared_bonus(patches, wide_of[tile], wide_of[partner]))
      step = Step { tile, from, to, partner }
      if relief.score > (best?.relief else 0) and relief.is_gain() and plan.allows(step) {
        best = Swap { step, relief: relief.score }
      }
    }

    neighbors.clear()
    if best is some(swap) { swaps.push(swap) }
  }

  swaps
}

// Returns swaps between any of these tiles, each pair of which has at least this bonus.
fn among(plan: Plan, reliefs: [List<Relief>], tiles: [Size], bonus: Relief) -> List<Swap> {
  tiles_on = tiles.group_by(tile => plan.crowding.homes[tile])
  disks = tiles_on.keys().sorted()
  var swaps = List<Swap>()
  for target in disks {
    for other in disks {
      if other != target {
        swaps.append(unblocking(plan, reliefs, tiles_on, target, other, bonus))
      }
    }
  }

  swaps
}

// Pairs each tile that wants to go from `other` to `target`, but doesn't fit or would raise the
// logged part, with the tile there that loses least by leaving.
fn unblocking(
  plan: Plan,
  reliefs: [List<Relief>],
  tiles_on: Map<Size, List<Size>>,
  target: Size,
  other: Size,
  bonus: Relief,
) -> List<Swap> {
  sizes = plan.storage.sizes
  room = plan.storage.room[target]
  var waiting = tiles_on[other].filter(tile => {
    needs_partner(reliefs[tile][target], bonus, fits: sizes[tile] <= room)
      and plan.storage.admits(tile, other, target)
  })

  if waiting.is_empty() { return [] }

  var leavers = tiles_on[target].filter(tile => plan.allows(Step { tile, from: target, to: other }))
  leavers.sort_by_int(tile => sizes[tile])
  var losses = Tournament(leavers.map(tile => -reliefs[tile][other].score)), swaps = List<Swap>()

  // Each leaver is offered once, so the tiles with the most to gain choose first. They go by the
  // logged part before the score, so that a leaver that's barred with one is barred with the rest.
  waiting.sort_by_int(tile => -reliefs[tile][target].score)
  waiting.sort_by_int(tile => -reliefs[tile][target].logged)
  for partner in waiting {
    // A leaver has to be large enough to free the room, and small enough for the budget.
    low = leavers.partition_point(tile => sizes[partner] - sizes[tile] > room)
    high = leavers.partition_point(tile => sizes[partner] + sizes[tile] <= plan.budget - plan.spent)
    while losses.least_in(low, high) is some(least) {
      tile = leavers[least.at]
      relief = reliefs[partner][target].plus(reliefs[tile][other]).plus(bonus)
      if relief.score <= 0 { break }

      losses.remove(least.at)
      if relief.is_gain() {
        step = Step { tile, from: target, to: other, partner }
        swaps.push(Swap { step, relief: relief.score })
        break
      }
    }
  }

  swaps
}

// A move that doesn't fit is also worth a swap if it only lowers the logged part, since that may
// make up for the leaver's.
fn needs_partner(alone: Relief, bonus: Relief, fits: Bool) -> Bool {
  paired = alone.plus(bonus)
  if fits {
    paired.score > 0 and not alone.is_gain()
  } else {
    paired.score > 0 or paired.logged > 0
  }
}
