// Chooses the steps of a plan, greedily. Nothing here can break a rule, since `Plan.accept`
// decides.
//
// The search goes in rounds. Each one lists the best steps for every tile, and takes them from the
// best down. An offer goes stale as its neighbors move, so it's priced again just before it's
// taken.
import ./plan { Plan, Step }
import ./swaps

type Ranking = relief_per_byte | relief

type Offer { step: Step, worth: F64 }

// An offer that has kept this share of its worth is taken, though another may now be a little
// better. Otherwise a patch of the whole sky would have every offer priced again after every step.
const fresh_enough = 0.97

// A round ends when its offers fall to this share of its first, since better ones may have arisen.
const round_floor = 0.5

pub fn best_plan(start: Plan) -> Plan {
  claim result.outset == start.outset and result.budget == start.budget

  thrifty = search(start, :relief_per_byte)

  // Relief per byte can spend a tight budget on a small tile, and leave too little for a large one
  // that matters far more. That can't have happened if the largest swap would still fit.
  largest = start.storage.sizes.max() else 0
  if thrifty.budget - thrifty.spent >= 2 * largest { return thrifty }

  bold = search(start, :relief)
  is_better = (bold.crowding.score, bold.spent) < (thrifty.crowding.score, thrifty.spent)
  if is_better { bold } else { thrifty }
}

fn search(take plan: Plan, ranking: Ranking) -> Plan {
  loop {
    steps_before = plan.entries.size
    take_offers(edit plan, list_offers(plan, ranking), ranking)
    if plan.entries.size == steps_before { return plan }
  }
}

fn list_offers(plan: Plan, ranking: Ranking) -> List<Offer> {
  var offers = swaps.find(plan).map(swap => offer(plan, swap.step, swap.relief, ranking))
  for tile in 0..plan.crowding.homes.size {
    if best_move(plan, tile) is some(step) {
      offers.push(offer(plan, step, plan.crowding.relief(tile, step.to), ranking))
    }
  }

  offers
}

fn take_offers(edit plan: Plan, take offers: List<Offer>, ranking: Ranking) {
  var queue = Heap.of(offers, goes_first)
  first = queue.peek()?.worth else return
  while queue.pop(goes_first) is some(listed) and listed.worth >= first * round_floor {
    current = reprice(edit plan, listed.step, ranking) else continue
    if current.worth < listed.worth * fresh_enough {
      queue.push(current, goes_first)
    } else if not plan.accept(current.step) {
      panic("a step that was just priced is allowed, and lowers the score")
    }
  }
}

fn reprice(edit plan: Plan, listed: Step, ranking: Ranking) -> Offer? {
  step = if listed.partner is none { try best_move(plan, listed.tile) } else { listed }
  if not plan.allows(step) { return none }
  relief = plan.relief(step)
  if relief <= 0 { return none }
  offer(plan, step, relief, ranking)
}

// Of the disks that would bring the most relief, this picks the one with the most room.
fn best_move(plan: Plan, tile: Size) -> Step? {
  var best: Step? = none, best_relief = 0
  for to, room in plan.storage.room {
    step = Step { tile, from: plan.crowding.homes[tile], to }
    if not plan.allows(step) { continue }
    relief = plan.crowding.relief(tile, to)
    is_roomier = best is some(rival) and room > plan.storage.room[rival.to]
    if relief > best_relief or (relief == best_relief and is_roomier) {
      (best, best_relief) = (step, relief)
    }
  }

  best
}

fn offer(plan: Plan, step: Step, relief: Int, ranking: Ranking) -> Offer {
  worth = match ranking {
    :relief_per_byte => F64(relief) / F64(max(plan.bytes_of(step), 1))  // A tile may be empty.
    :relief => F64(relief)
  }

  Offer { step, worth }
}

// In a tie, a move goes before a swap, and then they go by the catalog's order.
fn goes_first(a: Offer, b: Offer) -> Bool {
  if a.worth != b.worth { return a.worth > b.worth }
  (a.step.partner is not none, a.step.tile) < (b.step.partner is not none, b.step.tile)
}
