// Generated surveys on nearly full disks, whose moves and swaps overlap.
import server/scenarios { power_loss, read_file, wait }
import ./machine { change_times, disk_of, finish_torn_removal }
import ./pauses { kill_at }
import ./surveys { OneOfThree, SampleDisk, SampleTile, Survey, three_disks }

type TileSize = Size where it <= 9

// Eight tiles in a row, on three disks that have little room to spare.
data Crowd { homes: [OneOfThree; 8], sizes: [TileSize; 8], spare_room: [TileSize; 3] }

fn Crowd.held(self, disk: Size) -> Int {
  var total = 0
  for tile in 0..8 {
    if @homes[tile] == disk { total += @sizes[tile] }
  }

  total
}

fn Crowd.limit(self, disk: Size) -> Int { @held(disk) + @spare_room[disk] }

fn Crowd.survey(self) -> Survey {
  tiles = List.filled_by(8, tile => SampleTile {
    name: "t{tile}",
    ra: F64(tile),
    disk: three_disks[@homes[tile]],
    contents: "{tile}".repeat(@sizes[tile]),
  })

  disks = List.filled_by(3, disk => SampleDisk { folder: three_disks[disk], limit: @limit(disk) })
  Survey { tiles, disks, log: "" }
}

// Returns each move in a report, as a tile and the disks that it goes from and to.
fn moves_in(report: Str) -> List<(Size, Size, Size)> {
  var moves = List<(Size, Size, Size)>()
  for line in report.lines() {
    match line.words().list() {
      ["move", tile, _, from, _, to, ..] => moves.push(numbered(tile, from, to))
      ["swap", tile, _, from, _, partner, _, to, ..] =>
        moves.extend([numbered(tile, from, to), numbered(partner, to, from)])
      else => {}
    }
  }

  moves
}

fn numbered(tile: Str, from: Str, to: Str) -> (Size, Size, Size) {
  (Size(tile[1] - '0'), Size(from[0] - 'a'), Size(to[0] - 'a'))
}

// Copying takes no time here. So the moves come in rounds, each of as many as fit before any of its
// old copies go, and a round takes one linger.
fn model_rounds(crowd: Crowd, moves: [(Size, Size, Size)]) -> List<List<(Size, Size, Size)>> {
  var rounds = List<List<(Size, Size, Size)>>(), used = List.filled_by(3, disk => crowd.held(disk))
  for (tile, from, to) in moves {
    if rounds.is_empty() or used[to] + crowd.sizes[tile] > crowd.limit(to) {
      if rounds.last() is some(round) {
        for (moved, left, _) in round { used[left] -= crowd.sizes[moved] }
      }

      rounds.push([])
    }

    used[to] += crowd.sizes[tile]
    rounds[rounds.size - 1].push((tile, from, to))
  }

  rounds
}

const spread_crowd = "--neighbors 2 --budget 1k --linger 1m"

test "each old copy has its whole linger, and a move only waits for room" (crowd: Crowd)
    with scenarios {
  survey = crowd.survey()
  survey.after_link(() => {
    planned = survey.run("plan {spread_crowd}").stdout
    rounds = model_rounds(crowd, moves_in(planned))
    run = survey.start("apply {spread_crowd}")
    wait(1s)
    for number, round in rounds {
      for pause in [58s, 2s] {
        survey.expect_rules_hold()
        for (tile, from, to) in round {
          expect disk_of("t{tile}") == three_disks[to]
          expect read_file("{three_disks[from]}/t{tile}") == survey.tiles[tile].contents
        }

        if rounds.get(number + 1)?.first() is some((tile, from, _)) {
          expect disk_of("t{tile}") == three_disks[from]
        }

        wait(pause)
      }
    }

    expect run.exit_code() == 0 and run.stdout() == planned
    survey.expect_no_old_copies()
  })
}

test "wherever runs are killed, the next clears up their old copies" (
  crowd: Crowd,
  stops: [(u8, u8, Bool); 3],
) with scenarios {
  survey = crowd.survey()
  survey.after_link(() => {
    for (coarse, fine, cuts_power) in stops {
      kill_at(1 + 4 * Int(coarse) + fine % 4, survey.arguments("apply {spread_crowd}"))
      if cuts_power { power_loss() }
      survey.expect_rules_hold()
    }

    expect survey.run("apply --neighbors 2 --budget 0").exit_code == 0
    power_loss()
    survey.expect_no_old_copies()
  })
}

test "whatever fails as moves and swaps overlap, the next run clears up" with scenarios {
  crowd = Crowd {
    homes: [1, 2, 1, 2, 0, 2, 2, 0],
    sizes: [3, 3, 3, 3, 3, 3, 3, 3],
    spare_room: [6, 0, 3],
  }

  survey = crowd.survey()
  survey.after_link(() => {
    planned = survey.run("plan {spread_crowd}").stdout
    rounds = model_rounds(crowd, moves_in(planned))
    expect planned.starts_with("move ") and planned.contains("\nswap ")
    expect rounds.size > 1 and rounds[0].size > 1

    before = change_times(["a", "b", "c"])
    _ = simulate(() => survey.run("apply {spread_crowd}"))
    survey.expect_rules_hold()
    finish_torn_removal(before, ["a", "b", "c"])
    expect survey.run("apply --neighbors 2 --budget 0").exit_code == 0
    power_loss()
    survey.expect_no_old_copies()
  })
}
