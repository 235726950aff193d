// Chooses the steps of a plan, greedily. Nothing here can break a rule, since `Plan.accept`
// decides.
//
// The search goes in rounds. Each one lists the best steps for every tile, and takes them from the
// best down. An offer goes stale as its neighbors move, so it's priced again just before it's
// taken.
import ./crowding { Relief }
import ./plan { Plan, Step }
import ./swaps
import ./tournament { Tournament }

type Ranking = relief_per_byte | relief

type Offer { step: Step, worth: F64 }

// An offer that has kept this share of its worth is taken, though another may now be a little
// better. Otherwise a patch of the whole sky would have every offer priced again after every step.
const fresh_enough = 0.97

// A round ends when its offers fall to this share of its first, since better ones may have arisen.
const round_floor = 0.5

pub fn best_plan(start: Plan) -> Plan {
  claim result.outset == start.outset and result.budget == start.budget

  thrifty = search(start, :relief_per_byte)

  // Relief per byte can spend a tight budget on a small tile, and leave too little for a large one
  // that matters far more. That can't have happened if the largest swap would still fit.
  largest = start.storage.sizes.max() else 0
  if thrifty.budget - thrifty.spent >= 2 * largest { return thrifty }

  bold = search(start, :relief)
  is_better = (bold.crowding.score, bold.spent) < (thrifty.crowding.score, thrifty.spent)
  if is_better { bold } else { thrifty }
}

fn search(take plan: Plan, ranking: Ranking) -> Plan {
  loop {
    steps_before = plan.entries.size
    take_offers(edit plan, list_offers(plan, ranking), ranking)
    if plan.entries.size == steps_before { return plan }
  }
}

// Returns the tile's relief on each disk, or nothing once it has moved.
fn reliefs_left(plan: Plan, tile: Size) -> List<Relief> {
  if plan.has_moved[tile] { return [] }
  List.filled_by(plan.crowding.disk_count, disk => plan.crowding.relief(tile, disk))
}

fn list_offers(plan: Plan, ranking: Ranking) -> List<Offer> {
  reliefs = List.filled_by(plan.has_moved.size, tile => reliefs_left(plan, tile))
  var offers = swaps.find(plan, reliefs).map(swap => offer(plan, swap.step, swap.relief, ranking))
  for tile in 0..plan.crowding.homes.size {
    if best_move(plan, tile, reliefs[tile]) is some(step) {
      offers.push(offer(plan, step, reliefs[tile][step.to].score, ranking))
    }
  }

  offers
}

fn take_offers(edit plan: Plan, take offers: List<Offer>, ranking: Ranking) {
  var queue = Heap.of(offers, goes_first)
  first = queue.peek()?.worth else return
  while queue.pop(goes_first) is some(listed) and listed.worth >= first * round_floor {
    current = reprice(edit plan, listed.step, ranking) else continue
    if current.worth < listed.worth * fresh_enough {
      queue.push(current, goes_first)
    } else {
      accept(edit plan, current)
    }
  }

  largest = plan.storage.sizes.max() else 0
  if plan.storage.room.any(room => room < largest) {
    pass_room_on(edit plan, first * round_floor, ranking)
  }
}

fn accept(edit plan: Plan, priced: Offer) {
  if not plan.accept(priced.step) {
    panic("a step that was just priced is allowed, and is a gain")
  }
}

// When disks are nearly full, each move leaves room for one that didn't fit when the round began.
// This takes those too, down to the round's floor, or it would need a round for every few moves.
fn pass_room_on(edit plan: Plan, floor: F64, ranking: Ranking) {
  var lines = List.filled_by(plan.storage.room.size, disk => Line(plan, disk, ranking))
  loop {
    var heads = List<Offer>()
    for edit line in lines {
      if line.head(plan, ranking) is some(head) { heads.push(head) }
    }

    best = heads.min_by(head => -head.worth) else return
    if best.worth < floor { return }
    accept(edit plan, best)
  }
}

// The moves to one disk that would bring relief, smallest first, whether or not they fit yet.
type Line { disk: Size, offers: List<Offer>, places: Tournament }

fn Line.new(plan: Plan, disk: Size, ranking: Ranking) -> Line {
  var offers = List<Offer>()
  for tile, from in plan.crowding.homes {
    if plan.has_moved[tile] { continue }
    relief = plan.crowding.relief(tile, disk)
    if relief.is_gain() {
      offers.push(offer(plan, Step { tile, from, to: disk }, relief.score, ranking))
    }
  }

  offers.sort_by_int(listed => plan.bytes_of(listed.step))
  places = Tournament(offers.map(listed => place_of(listed)))
  Line { disk, offers, places }
}

// The most worth has the least place. Floats above 0 are in the same order as their bits.
fn place_of(listed: Offer) -> Int { -Int(listed.worth.bits()) }

// Returns the best move that fits now.
fn Line.head(edit self, plan: Plan, ranking: Ranking) -> Offer? {
  most_bytes = min(plan.storage.room[@disk], plan.budget - plan.spent)
  fitting = @offers.partition_point(listed => plan.bytes_of(listed.step) <= most_bytes)
  while @places.least_in(0, fitting) is some(first) {
    listed = @offers[first.at]
    relief = plan.crowding.relief(listed.step.tile, @disk)
    if not relief.is_gain() or not plan.allows(listed.step) {
      @places.remove(first.at)
      continue
    }

    current = offer(plan, listed.step, relief.score, ranking)
    if current.worth >= listed.worth * fresh_enough { return current }
    @offers[first.at] = current
    @places.change(first.at, place_of(current))
  }

  none
}

fn reprice(edit plan: Plan, listed: Step, ranking: Ranking) -> Offer? {
  step = if listed.partner is none {
    try best_move(plan, listed.tile, reliefs_left(plan, listed.tile))
  } else {
    listed
  }

  if not plan.allows(step) { return none }
  relief = plan.relief(step)
  if not relief.is_gain() { return none }
  offer(plan, step, relief.score, ranking)
}

// Of the disks that would bring the most relief, this picks the one with the most room.
fn best_move(plan: Plan, tile: Size, reliefs: [Relief]) -> Step? {
  var best: Step? = none, best_relief = 0
  for to, relief in reliefs {
    step = Step { tile, from: plan.crowding.homes[tile], to }
    if not relief.is_gain() or not plan.allows(step) { continue }
    room = plan.storage.room[to]
    is_roomier = best is some(rival) and room > plan.storage.room[rival.to]
    if relief.score > best_relief or (relief.score == best_relief and is_roomier) {
      (best, best_relief) = (step, relief.score)
    }
  }

  best
}

fn offer(plan: Plan, step: Step, relief: Int, ranking: Ranking) -> Offer {
  worth = match ranking {
    :relief_per_byte => F64(relief) / F64(max(plan.bytes_of(step), 1))  // A tile may be empty.
    :relief => F64(relief)
  }

  Offer { step, worth }
}

// In a tie, a move goes before a swap, and then they go by the catalog's order.
fn goes_first(a: Offer, b: Offer) -> Bool {
  if a.worth != b.worth { return a.worth > b.worth }
  (a.step.partner is not none, a.step.tile) < (b.step.partner is not none, b.step.tile)
}
