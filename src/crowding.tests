import ./samples {
  DiskNumber, SamplePatch, TileNumber, assumed_from, disk_count, model_logged_part, model_score,
  patches_from,
}

test "four tiles on a disk are six pairs, for each request" {
  var crowding = Crowding([Patch { tiles: [0, 1, 2, 3], requests: 10 }], [0, 0, 0, 0, 0], 2)
  expect crowding.score == 60 and crowding.slowest_reads(crowding.patches) == 40
  expect crowding.relief(0, 1).score == 30
  expect crowding.relief(0, 0).score == 0 and crowding.relief(4, 1).score == 0

  crowding.shift(0, 1)
  crowding.shift(1, 1)
  expect crowding.score == 20 and crowding.slowest_reads(crowding.patches) == 20
  expect crowding.relief(2, 1).score == -10
}

test "a logged request waits for its own busiest disk" {
  patches: List<Patch> = [
    Patch { tiles: [0, 1, 2], requests: 1 },
    Patch { tiles: [2, 3, 4, 5], requests: 10 },
    Patch { tiles: [0, 1], requests: 100, is_assumed: true },
  ]
  expect Crowding([], [1, 1, 2, 2, 2, 0], 3).slowest_reads(patches) == 2 + 30
}

test "the running score is what counting every pair gives" (
  log: List<SamplePatch>,
  assumed: List<SamplePatch>,
  start: [DiskNumber; 8],
  moves: List<(TileNumber, DiskNumber)>,
) {
  patches = patches_from(log) + assumed_from(assumed)
  var homes = List.filled_by(8, tile => Size(start[tile]))
  var crowding = Crowding(patches, homes, disk_count)
  expect crowding.score == model_score(patches, homes)
  expect crowding.logged == model_logged_part(patches, homes)

  for (tile, disk) in moves {
    (before, logged_before) = (model_score(patches, homes), model_logged_part(patches, homes))
    homes[tile] = disk
    expect crowding.relief(tile, disk) == Relief {
      score: before - model_score(patches, homes),
      logged: logged_before - model_logged_part(patches, homes),
    }

    crowding.shift(tile, disk)
    expect crowding.score == model_score(patches, homes)
    expect crowding.logged == model_logged_part(patches, homes)
  }
}
