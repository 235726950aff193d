import ./samples { Degrees, model_patch }

const three_tiles = "name,ra,dec\nwest,359.5,0\nr/east.fits,0.5,0\nfar,180,0\n"

fn tile_problem(text: Str) -> Text {
  _ = read_tiles(text) catch e { return "{e}" }
  "accepted"
}

fn patches_for(text: Str) -> List<Patch> { read_log(text, read_tiles(three_tiles)).patches }

test "columns are found by name, and others are ignored" {
  expect read_tiles("band, DEC ,Name,RA,radius\r\nr, -30.5 ,a/b.fits,12,0.7\r\n")
    == [Tile { name: "a/b.fits", ra: 12.0, dec: -30.5, radius: 0.7 }]
}

test "a name can't leave its folder or clash with the program's own files" {
  name = each(
    "",
    "/etc/passwd",
    "../a",
    "a/../b",
    "a//b",
    "a/",
    "./a",
    ".skyspread/step",
    "r/.skyspread-draft",
    "a\tb",
  )
  expect tile_problem("name,ra,dec\n{name},0,0\n").contains("line 2")
}

test "a position has to be on the sky" {
  row = each("a,361,0,0", "a,0,90.1,0", "a,NaN,0,0", "a,0,inf,0", "a,0,0,-1", "a,,0,0", "a,0")
  expect tile_problem("name,ra,dec,radius\n{row}\n").contains("line 2")
}

test "a table needs its header, and a tile a name of its own" {
  expect tile_problem(each("a,1,2\n", "")) == "the first line has no column named name"
  expect tile_problem("name,ra,dec\na,1,2\na,3,4\n") == "line 3: an earlier tile has that name"
}

test "requests for the same tiles are added up" {
  expect patches_for("ra,dec,radius,count\n0,0,1,3\n90,0,1,9\n180,0,0,1\n359.9,0.1,2,4\n")
    == [Patch { tiles: [0, 1], requests: 7 }, Patch { tiles: [2], requests: 1 }]
  expect patches_for("ra,dec,radius\n0,0,1\n0,0,1\n") == [Patch { tiles: [0, 1], requests: 2 }]
  expect patches_for("ra,dec,radius\n").is_empty()
}

test "a count that's too small or too large is refused" {
  expect patches_for("ra,dec,radius,count\n0,0,1,0\n") fails csv.RecordError { line: 2, .. }
  expect patches_for(
    "ra,dec,radius,count\n0,0,1,9223372036854775807\n"
  ) fails Problem.too_many_requests(line: 2)
}

test "a patch has a tile that only reaches into it" {
  tiles = read_tiles("name,ra,dec,radius\nwide,357,0,2.5\nnarrow,357,0,1.5\npolar,180,88,3\n")
  expect read_log("ra,dec,radius\n0,0,1\n0,89.5,0\n", tiles).patches
    == [Patch { tiles: [0], requests: 1 }, Patch { tiles: [2], requests: 1 }]
}

test "the patches of any two tables are what trying every tile would give" (
  tiles: List<Degrees>,
  log: List<(Degrees, u8)>,
) {
  var tiles_csv = "name,ra,dec,radius\n", log_csv = "ra,dec,radius,count\n"
  for number, tile in tiles { tiles_csv.add("t{number},{tile.cells()}\n") }

  var expected = Map<List<Size>, Int>()
  for (patch, repeats) in log {
    log_csv.add("{patch.cells()},{Int(repeats) + 1}\n")
    inside = model_patch(tiles, patch)
    if inside.size > 0 { expected.get_or_insert(inside, 0) += Int(repeats) + 1 }
  }

  patches = read_log(log_csv, read_tiles(tiles_csv)).patches
  expect patches.size == expected.size
  expect Map.of(patches, patch => (patch.tiles, patch.requests)) == expected
}

test "the requests of the whole log count toward an overflow" {
  // Two tiles allow just under 2^60 requests in all.
  half = 1 << 59
  expect patches_for("ra,dec,radius,count\n0,0,1,{half}\n0,0,1,{half - 1}\n") succeeds
  expect patches_for(
    "ra,dec,radius,count\n0,0,1,{half}\n0,0,1,{half}\n"
  ) fails Problem.too_many_requests(line: 3)
}

test "a trial log is refused only if its reads could overflow" {
  most = Int.max_value() / 2
  log = "ra,dec,radius,count\n90,0,1,{Int.max_value()}\n0,0,1,{most}\n"
  tiles = read_tiles(three_tiles)
  expect read_trial(log, tiles) == [Patch { tiles: [0, 1], requests: most }]
  expect read_trial("{log}0,0,1,1\n", tiles) fails Problem.too_many_to_report(line: 4)
}

fn log_within_2(rows: Str) -> RequestLog {
  read_log("ra,dec,radius,count\n{rows}", read_tiles(three_tiles), widest: 2.0)
}

test "a request is left out by its radius, whatever tiles it has" {
  expect log_within_2("0,0,2,1\n0,0,2.000001,10\n90,0,3,100\n0,0,180,1000\n") == RequestLog {
    patches: [Patch { tiles: [0, 1], requests: 1 }],
    too_wide: [Patch { tiles: [0, 1], requests: 10 }, Patch { tiles: [0, 1, 2], requests: 1000 }],
    left_out: 1110,
  }
}

test "a request that's left out is refused only if the report could overflow" {
  most = Int.max_value() / 2
  expect log_within_2("0,0,3,{most}\n").left_out == most
  rows = each("0,0,3,{most}\n0,0,1,1\n", "90,0,3,{Int.max_value()}\n90,0,3,1\n")
  expect log_within_2(rows) fails Problem.too_many_to_report(line: 3)
}

test "the assumed requests are those of a log with a row at each tile" (
  tiles: List<Degrees>,
  around: Degrees,
) {
  var tiles_csv = "name,ra,dec,radius\n", expected = Map<List<Size>, Int>()
  for number, tile in tiles {
    tiles_csv.add("t{number},{tile.cells()}\n")
    expected.increment(model_patch(tiles, Degrees { ..tile, radius: around.radius }))
  }

  patches = assume_requests(read_tiles(tiles_csv), around.reach(), [])
  expect patches.size == expected.size and patches.all(patch => patch.is_assumed)
  expect Map.of(patches, patch => (patch.tiles, patch.requests)) == expected
}

// Four tiles in a row, a degree apart, have the same neighbors wherever the row lies.
fn expect_row_of_four(positions: [(Int, F64)]) {
  var text = "name,ra,dec\n"
  for number, (ra, dec) in positions { text.add("t{number},{ra % 360},{dec}\n") }
  expected: List<List<Size>> = [[0, 1], [0, 1, 2], [1, 2, 3], [2, 3]]
  expect assume_requests(read_tiles(text), 1.0, []).map(patch => patch.tiles) == expected
}

test "a tile has the same neighbors at any right ascension, and over either pole" {
  ra = each(0..360)
  expect_row_of_four([(ra, 0.0), (ra + 1, 0.0), (ra + 2, 0.0), (ra + 3, 0.0)])
  for sign in [1.0, -1.0] {
    (near, far) = (sign * 89.5, sign * 88.5)
    expect_row_of_four([(ra, far), (ra, near), (ra + 180, near), (ra + 180, far)])
  }
}
