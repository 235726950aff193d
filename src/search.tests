import ./catalog { Patch }
import ./crowding { Crowding }
import ./gates { Gate, Gates }
import ./plan { Storage }
import ./samples {
  DiskNumber, SamplePatch, TileNumber, assumed_from, disk_count, model_logged_part, model_score,
  patches_from,
}

fn plan_for(
  patches: List<Patch>,
  homes: List<Size>,
  sizes: List<Size>,
  room: List<Int>,
  budget: Int = 1000,
) -> Plan {
  best_plan(Plan(Crowding(patches, homes, room.size), Storage { sizes, room }, budget))
}

fn steps_of(plan: Plan) -> List<Step> { plan.entries.map(entry => entry.step) }
fn pair(a: Size, b: Size, requests: Int) -> Patch { Patch { tiles: [a, b], requests } }

test "new disks are used, and no more tiles move than have to" {
  patch = Patch { tiles: [0, 1, 2, 3, 4, 5], requests: 1 }
  plan = plan_for([patch], List.filled(7, 0), List.filled(7, 10), [0, 100, 100])
  expect plan.crowding.score == 3 and plan.spent == 40
  expect plan.crowding.homes == [1, 2, 1, 2, 0, 0, 0]
}

test "a tight budget goes to the busiest patch, and moves its smaller tile" {
  plan = plan_for([pair(0, 1, 1), pair(2, 3, 9)], [0, 0, 0, 0], [5, 5, 6, 5], [0, 99], budget: 6)
  expect steps_of(plan) == [Step { tile: 3, from: 0, to: 1 }]
}

test "a cheap move doesn't crowd out one that matters far more" {
  plan =
    plan_for([pair(0, 1, 2), pair(2, 3, 99)], [0, 0, 0, 0], [1, 1, 99, 99], [0, 999], budget: 99)
  expect plan.crowding.score == 2
}

test "two neighbors trade places when neither gains by moving alone" {
  patches: List<Patch> = [pair(0, 1, 1), pair(2, 3, 1), pair(0, 2, 5), pair(1, 3, 5)]
  plan = plan_for(patches, [0, 0, 1, 1], [1, 1, 1, 1], [9, 9])
  expect steps_of(plan) == [Step { tile: 0, from: 0, to: 1, partner: 2 }]
  expect plan.crowding.score == 0
}

test "tiles are neighbors for a swap in a patch of up to 512" {
  // The wide patch is evenly spread, so only a swap can part the crowded pairs.
  size = each(512, 514)
  homes = List.filled_by(size, tile => Size(tile % 2))
  wide = Patch { tiles: List.filled_by(size, tile => tile), requests: 5 }
  plan = plan_for([wide, pair(0, 2, 1), pair(1, 3, 1)], homes, List.filled(size, 1), [9, 9])
  expect plan.entries.size == if size == 512 { 1 } else { 0 }
}

test "a tile that nobody reads leaves a full disk, to make room for one that's crowded" {
  plan = plan_for([pair(0, 1, 1)], [0, 0, 1, 1, 1], [5, 6, 4, 5, 9], [9, 0])
  expect steps_of(plan) == [Step { tile: 3, from: 1, to: 0, partner: 0 }]
}

test "the one place on a full disk goes to the tile that gains most" {
  plan = plan_for([pair(0, 1, 1), pair(2, 3, 9)], [0, 0, 0, 0, 1], [5, 5, 5, 5, 5], [5, 0])
  expect steps_of(plan) == [Step { tile: 4, from: 1, to: 0, partner: 2 }]
}

test "that place isn't kept for a tile whose folders don't match" {
  private: Map<Text, Gate> = Map.of_pairs([("p", :owner(user: 0))])
  public: Map<Text, Gate> = Map.of_pairs([("p", :everyone)])
  gates = Gates(["a", "b", "p/c", "p/d", "e"], [private, public])
  crowding = Crowding([pair(0, 1, 1), pair(2, 3, 9)], [0, 0, 0, 0, 1], 2)
  plan = best_plan(Plan(crowding, Storage { sizes: List.filled(5, 5), room: [5, 0], gates }, 1000))
  expect steps_of(plan) == [Step { tile: 4, from: 1, to: 0, partner: 0 }]
}

test "one round passes the only room from disk to disk" {
  // Each full disk has a crowded pair, and the first to be parted makes room for the next.
  patches: List<Patch> = [pair(0, 1, 5), pair(2, 3, 4), pair(4, 5, 3)]
  storage = Storage { sizes: List.filled(6, 5), room: [5, 0, 0, 0] }
  var plan = Plan(Crowding(patches, [1, 1, 2, 2, 3, 3], 4), storage, 1000)
  take_offers(edit plan, list_offers(plan, :relief), :relief)
  expect plan.crowding.homes == [0, 1, 1, 2, 2, 3]
}

test "two full disks can't swap, since a copy would have nowhere to go" {
  plan = plan_for([pair(0, 1, 1), pair(2, 3, 1)], [0, 0, 1, 1], [5, 5, 5, 5], [4, 4])
  expect plan.entries.is_empty()
}

test "a survey with no tiles needs no steps" { expect plan_for([], [], [], [0]).spent == 0 }

type TileBytes = Size where it <= 6
type Room = Int where -3 <= it <= 12

data Sample {
  log: List<SamplePatch>,
  assumed: List<SamplePatch>,
  homes: [DiskNumber; 8],
  sizes: [TileBytes; 8],
  room: [Room; 3],
  barred: List<(TileNumber, DiskNumber)>,
  private: List<(FolderNumber, DiskNumber)>,  // the other folders are public
  budget: u8,
}

fn Sample.patches(self) -> List<Patch> { patches_from(@log) + assumed_from(@assumed) }

// Tile t is in folder t % 3, and a disk starts with just the folders that its tiles are in.
type FolderNumber = Size where it < 3

fn Sample.gates_on(self, disk: Size) -> Map<Text, Gate> {
  var gates = Map<Text, Gate>()
  for tile, home in @homes {
    is_private = @private.any(place => place.0 == tile % 3 and place.1 == disk)
    if home == disk {
      gates["{tile % 3}"] = if is_private { :owner(user: 0) } else { :everyone }
    }
  }

  gates
}

// The rules, in the spec's words. `room` is a disk's limit less what it holds.
type Model {
  sample: Sample,
  homes: List<Size>,
  room: List<Int>,
  gates_on: List<Map<Text, Gate>>,
  spent: Int = 0,
}

fn Model.score(self) -> Int { model_score(@sample.patches(), @homes) }
fn Model.logged_part(self) -> Int { model_logged_part(@sample.patches(), @homes) }

// Only a tile that's still where it began may move.
fn Model.moved(self, tile: Size, from: Size, to: Size) -> Model? {
  if @homes[tile] != from or from == to or from != @sample.homes[tile] { return none }
  if @sample.barred.any(bar => bar.0 == tile and bar.1 == to) { return none }

  var next = copy self
  gate = @gates_on[from].get("{tile % 3}") else panic("a tile's folder is on its disk")
  if next.gates_on[to].get_or_insert("{tile % 3}", gate) != gate { return none }
  next.room[to] -= @sample.sizes[tile]
  next.spent += @sample.sizes[tile]
  if next.room[to] < 0 or next.spent > @sample.budget { return none }
  next.homes[tile] = to
  next.room[from] += @sample.sizes[tile]
  next
}

// Returns none if the step breaks a rule.
fn Model.after(self, step: Step) -> Model? {
  var next = try @moved(step.tile, step.from, step.to)
  if step.partner is some(partner) {
    if partner == step.tile { return none }
    next = try next.moved(partner, step.to, step.from)
  }

  if next.score() < @score() and next.logged_part() <= @logged_part() { next } else { none }
}

test "each step keeps the rules, and the search stops only when no step is left" (sample: Sample) {
  expect_sound_and_complete(each(sample, Sample { ..sample, assumed: [] }))
}

// With patches of two tiles, the logged part is often all that bars a step.
test "it does so when the logged and the assumed requests disagree" (
  sample: Sample,
  pairs: [(TileNumber, TileNumber, Weight, Bool); 16],
  sky_requests: Weight?,
) {
  var log = List<SamplePatch>(), guesses = List<SamplePatch>()
  for (a, b, requests, is_logged) in pairs {
    var has_tile = [false; 8]
    (has_tile[a], has_tile[b]) = (true, true)
    edit patches = if is_logged { log } else { guesses }
    patches.push(SamplePatch { has_tile, requests })
  }

  if sky_requests is some(requests) {
    log.push(SamplePatch { has_tile: [true; 8], requests })
    guesses.push(SamplePatch { has_tile: [false; 8], requests })  // So the plan has a guess.
  }

  fillers = if sky_requests is none { 0 } else { 171 * disk_count }
  expect_sound_and_complete(
    Sample { ..sample, log, assumed: guesses, budget: each(4, 12, 99) },
    fillers,
  )
}

type Weight = u8 where it < 4

// `fillers` are more tiles, which are too large to move, and widen each patch that has all eight.
// They're evenly spread, so the model can ignore them: they add the same to every score.
fn expect_sound_and_complete(sample: Sample, fillers: Size = 0) {
  var model = Model {
    sample,
    homes: List.filled_by(8, tile => Size(sample.homes[tile])),
    room: List.filled_by(disk_count, disk => Int(sample.room[disk])),
    gates_on: List.filled_by(disk_count, disk => sample.gates_on(disk)),
  }

  names = List.filled_by(8, tile => "{tile % 3}/{tile}")

  storage = Storage {
    sizes: List.filled_by(8, tile => Size(sample.sizes[tile])) + List<Size>.filled(fillers, 999),
    room: model.room,
    barred: Set.of(sample.barred.map(bar => (Size(bar.0), Size(bar.1)))),
    gates: Gates(names.map(name => name[..]), model.gates_on),
  }

  var patches = sample.patches()
  for edit patch in patches {
    if patch.tiles.size == 8 { patch.tiles = List.filled_by(8 + fillers, tile => tile) }
  }

  filler_homes = List.filled_by(fillers, filler => Size(filler % disk_count))
  crowding = Crowding(patches, model.homes + filler_homes, disk_count)
  filler_score = if fillers == 0 { 0 } else { crowding.score - model.score() }
  plan = best_plan(Plan(crowding, storage, sample.budget))

  for entry in plan.entries {
    model = model.after(entry.step) else panic("the step breaks a rule")
    expect entry.score == model.score() + filler_score
  }

  expect plan.spent == model.spent and plan.crowding.homes == model.homes + filler_homes
  for tile, from in model.homes {
    for to in 0..disk_count { expect model.after(Step { tile, from, to }) is none }
    for partner, to in model.homes { expect model.after(Step { tile, from, to, partner }) is none }
  }
}

fn assumed(a: Size, b: Size, requests: Int) -> Patch {
  Patch { tiles: [a, b], requests, is_assumed: true }
}

test "a tile that's barred from its best disk goes to its next best" {
  // Tile 0 would gain 8 on disk 1, at the cost of a logged pair, and gains 4 on disk 2.
  patches: List<Patch> = [assumed(0, 1, 9), pair(0, 2, 1), assumed(0, 3, 5)]
  plan = plan_for(patches, [0, 0, 1, 2], [1, 99, 99, 99], [0, 1, each(1, 999)], budget: 1)
  expect steps_of(plan) == [Step { tile: 0, from: 0, to: 2 }]
}

// Moving tile 0 lowers the score by 8, and raises the logged part by 1. Tiles 1 and 2 are too large
// for the budget, and so are 4 and 5. Moving tile 3 lowers the logged part, but raises the score.
const standoff: List<Patch> = [assumed(0, 1, 9), pair(0, 2, 1), pair(3, 4, 1), assumed(3, 5, 2)]
const standoff_homes: List<Size> = [0, 0, 1, 1, 1, 0, 1]
const standoff_sizes: List<Size> = [1, 99, 99, 1, 99, 99, 1]

test "a distant tile's move makes up for one that's barred, whichever has to go first" {
  // Tile 6, which nobody reads, would lose less by leaving than tile 3, but makes up for nothing.
  room: List<Int> = each([9, 9], [9, 0], [0, 9])
  plan = plan_for(standoff, standoff_homes, standoff_sizes, room, budget: 2)
  expect plan.crowding.homes == [1, 0, 1, 0, 1, 0, 1] and plan.entries.size == 1
}

test "neighbors swap within a wide patch, though only one of them is in another" {
  // Each wide patch is as even as it can be. Only tiles 0 and 3 fit the budget.
  homes = List.filled_by(1200, tile => Size(tile % 2))
  sky = Patch { tiles: List.filled_by(1200, tile => tile), requests: 5 }
  half = Patch { tiles: List.filled_by(601, tile => tile + 3), requests: 1 }
  sizes = List.filled_by(1200, tile => Size(if tile == 0 or tile == 3 { 1 } else { 99 }))
  plan = plan_for([sky, half, assumed(0, 2, 1), assumed(0, 3, 1)], homes, sizes, [9, 9], budget: 2)
  expect steps_of(plan) == [Step { tile: 0, from: 0, to: 1, partner: 3 }]
}

test "a tile that needs more made up for doesn't hide the partner from one that needs less" {
  // Tile 7 would gain more than tile 0, but raises the logged part by 2.
  patches = standoff + [assumed(1, 7, 99), pair(2, 7, 2)]
  plan = plan_for(patches, standoff_homes + [0], standoff_sizes + [1], [9, 9], budget: 2)
  expect steps_of(plan) == [Step { tile: 3, from: 1, to: 0, partner: 0 }]
}

test "a barred swap with one neighbor doesn't hide a swap with another" {
  // Tiles 0 and 2 would each gain more with tile 3 or 1, whose moves raise the logged part.
  patches: List<Patch> = [
    Patch { tiles: [0, 1, 2, 3], requests: 50 },
    assumed(0, 4, 1),
    assumed(1, 4, 9),
    pair(1, 5, 1),
    assumed(3, 5, 9),
    pair(3, 4, 1),
  ]
  plan = plan_for(patches, [0, 0, 1, 1, 0, 1], [1, 1, 1, 1, 99, 99], [9, 9], budget: 4)
  expect plan.crowding.homes == [1, 0, 0, 1, 0, 1]
}

test "a move that's waiting for room is dropped if another move bars it" {
  // Tile 0 leaves room on disk 1 for tiles 2 and 4, but those two are read together.
  patches: List<Patch> = [assumed(0, 1, 99), assumed(2, 3, 99), assumed(4, 5, 99), pair(2, 4, 1)]
  storage = Storage {
    sizes: [2, 99, 1, 99, 1, 99],
    room: [2, 0, 0, 0],
    barred: Set.of([(2, 0), (4, 0), (4, 2)]),
  }

  var plan = Plan(Crowding(patches, [1, 1, 2, 2, 3, 3], 4), storage, 9)
  take_offers(edit plan, list_offers(plan, :relief), :relief)
  expect plan.crowding.homes == [0, 1, 1, 2, 3, 3]
}
