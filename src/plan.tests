import ./catalog { Patch }

// Tiles 0 and 1 crowd disk 0, and tiles 2 and 3 crowd disk 1. They have 10, 10, 30 and 5 bytes.
fn two_pairs(room: List<Int>, budget: Int, barred: Set<(Size, Size)> = Set()) -> Plan {
  patches: List<Patch> = [
    Patch { tiles: [0, 1], requests: 3 },
    Patch { tiles: [2, 3], requests: 1 },
  ]
  Plan(Crowding(patches, [0, 0, 1, 1], 2), Storage { sizes: [10, 10, 30, 5], room, barred }, budget)
}

const first_move = Step { tile: 0, from: 0, to: 1 }

test "a move may use the last byte of a disk and of the budget" {
  var plan = two_pairs([0, 10], 10)
  expect plan.accept(first_move)
  expect plan.entries == [Entry { step: first_move, bytes: 10, score: 1 }]
  expect plan.storage.room == [10, 0] and plan.spent == 10
}

test "a move is refused if it's a byte over, or its name is taken" {
  var plan =
    each(two_pairs([0, 9], 10), two_pairs([0, 10], 9), two_pairs([0, 10], 10, Set.of([(0, 1)])))
  expect not plan.accept(first_move)
  expect plan.entries.is_empty() and plan.crowding.score == 4
}

test "a move is refused if it's stale or doesn't lower the score" {
  var plan = two_pairs([99, 99], 99)
  expect plan.accept(first_move)
  expect not plan.accept(first_move)
  expect not plan.accept(Step { tile: 1, from: 0, to: 1 })
  expect not plan.accept(Step { tile: 2, from: 1, to: 1 })
}

test "a swap needs room at each moment, and not just at its end" {
  swap = Step { tile: 0, from: 0, to: 1, partner: 2 }
  var full = two_pairs([20, 9], 99)
  var tight = two_pairs([19, 10], 99)
  var enough = two_pairs([20, 10], 40)
  expect not full.accept(swap) and not tight.accept(swap)
  expect enough.accept(swap)
  expect enough.crowding.score == 0 and enough.storage.room == [0, 30] and enough.spent == 40
}

test "a swap that leaves the score as it was is refused" {
  crowding = Crowding([Patch { tiles: [0, 1], requests: 1 }], [0, 1], 2)
  var plan = Plan(crowding, Storage { sizes: [1, 1], room: [9, 9] }, 9)
  expect not plan.accept(Step { tile: 0, from: 0, to: 1, partner: 1 })
  expect plan.crowding.homes == [0, 1]
}

test "a tile doesn't move twice, even if that would lower the score" {
  crowding = Crowding([Patch { tiles: [0, 1, 2, 3], requests: 1 }], [0, 0, 0, 1], 3)
  var plan = Plan(crowding, Storage { sizes: [1, 1, 1, 1], room: [9, 9, 9] }, 9)
  expect plan.accept(first_move)
  expect not plan.accept(Step { tile: 0, from: 1, to: 2 })
  expect plan.accept(Step { tile: 3, from: 1, to: 2 })
}

test "a step may leave the logged part equal but not raise it, and a swap is judged whole" {
  patches: List<Patch> = [
    Patch { tiles: [0, 1, 2, 3], requests: 1 },
    Patch { tiles: [0, 1], requests: 2, is_assumed: true },
  ]
  var plan =
    Plan(Crowding(patches, [0, 0, 1, 1], 2), Storage { sizes: [1, 1, 1, 1], room: [9, 9] }, 9)
  expect plan.relief(first_move) == Relief { score: 1, logged: -1 }
  expect not plan.accept(first_move)
  expect plan.accept(Step { ..first_move, partner: 2 })
  expect plan.crowding.score == 2 and plan.crowding.logged == 2
}
