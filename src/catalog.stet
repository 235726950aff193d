// Reads the two tables that describe a survey: its tiles, and the log of requested patches.
import csv
import ./sky

// The program keeps its own files in a folder of this name, on each disk and in the tree of links.
// Its drafts' names begin with it too.
pub const work_folder = ".skyspread"

// A tile's path, which is the same below its disk and in the tree of links.
pub type TileName = Text
  where is_tile_name(it),
    "must be a relative path such as r/0412.fits, with no part that's ., .. or .skyspread*"

fn is_tile_name(name: Str) -> Bool {
  name.split('/').all(
    part => part != "" and part != "." and part != ".." and not part.starts_with(work_folder)
  ) and not name.chars.any(c => c.is_unsafe_to_print())
}

pub data Tile {
  name: TileName,
  ra: sky.RightAscension,
  dec: sky.Declination,
  radius: sky.Radius = 0.0,
}

Tile is csv.Csv

type Count = Int where it >= 1, "must be at least 1"
data Request { ra: sky.RightAscension, dec: sky.Declination, radius: sky.Radius, count: Count = 1 }

Request is csv.Csv

// Tiles that are read together, by their rising positions in the catalog, and how often they were.
// The requests are either all logged or all assumed.
pub data Patch { tiles: List<Size>, requests: Int, is_assumed: Bool = false }

pub fn Patch.logged_requests(self) -> Int {
  if @is_assumed { 0 } else { @requests }
}

// The most tiles in an assumed request, counting the one at its center.
const most_neighbors = 512

pub type Problem =
  | missing_column(Text)
  | repeated_name(line: Int)
  | too_many_requests(line: Int)
  | too_many_to_report(line: Int)
  | too_many_neighbors(tile: Text)
  | too_many_assumed

pub Problem is Shown {
  fn text(self) -> LogLine {
    match self {
      :missing_column(name) => "the first line has no column named {name}"
      :repeated_name(line) => "line {line}: an earlier tile has that name"
      :too_many_requests(line) => "line {line}: the crowding score could overflow 63 bits"
      :too_many_to_report(line) => "line {line}: a total in the report could overflow 63 bits"
      :too_many_neighbors(tile) =>
        "the request around {tile} would have over {most_neighbors} tiles"
      :too_many_assumed => "the crowding score could overflow 63 bits"
    }
  }
}

// Tests the header here, or a file with no header would lose its only row without a word.
fn open_table(text: Str, columns: [Str]) -> csv.Reader {
  var reader = csv.named_reader(text, ',')
  reader.rename_columns(name => name.trim().lower_ascii())
  for column in columns {
    if not reader.names.has(column) { fail Problem.missing_column(column) }
  }

  reader
}

pub fn read_tiles(text: Str) -> List<Tile> {
  var reader = open_table(text, ["name", "ra", "dec"]), tiles = List<Tile>(), names = Set<Text>()
  while reader.next() {
    tile = reader.decode<Tile>(csv.RecordOptions { allow_missing: ["radius"], trim_cells: true })
    if names.has(tile.name) { fail Problem.repeated_name(line: reader.line) }
    names.add(tile.name)
    tiles.push(tile)
  }

  tiles
}

fn index_of(tiles: [Tile]) -> sky.Index {
  sky.Index(tiles.map(tile => sky.Circle(tile.ra, tile.dec, tile.radius)))
}

// Passes on each row of a log, with the tiles that it touches and its line.
fn each_request(text: Str, tiles: [Tile], handle: fn(Request, List<Size>, Int) fails Problem) {
  index = index_of(tiles)
  var reader = open_table(text, ["ra", "dec", "radius"])
  while reader.next() {
    row = reader.decode<Request>(csv.RecordOptions { allow_missing: ["count"], trim_cells: true })
    handle(row, index.overlapping(sky.Circle(row.ra, row.dec, row.radius)), reader.line)
  }
}

// Requests for the same tiles become one patch, and those that touch no tile make none.
type Tally { requests: Map<List<Size>, Int> = Map() }

fn Tally.add(edit self, found: List<Size>, count: Int) {
  if found.size > 0 { @requests.get_or_insert(found, 0) += count }
}

fn Tally.patches(self, is_assumed: Bool = false) -> List<Patch> {
  @requests.map((tiles, requests) => Patch { tiles, requests, is_assumed })
}

pub data RequestLog {
  patches: List<Patch> = [],   // those that count in the score
  too_wide: List<Patch> = [],  // the others
  left_out: Int = 0,           // the requests that are too wide, even those that touch no tile
}

pub fn read_log(text: Str, tiles: [Tile], widest: sky.Radius = 180.0) -> RequestLog {
  var scored = Tally {}, too_wide = Tally {}, ceiling = 0, left_out = 0, reads = 0
  each_request(text, tiles, (row, found, line) => {
    is_scored = row.radius <= widest
    if is_scored {
      ceiling = raised(ceiling, found.size, row.count) else fail Problem.too_many_requests(line)
    } else {
      left_out = left_out.checked_add(row.count) else fail Problem.too_many_to_report(line)
    }

    reads = more_reads(reads, found.size, row.count) else fail Problem.too_many_to_report(line)
    edit tally = if is_scored { scored } else { too_wide }
    tally.add(found, row.count)
  })

  RequestLog { patches: scored.patches(), too_wide: too_wide.patches(), left_out }
}

// A trial log has no score, so only its reads have to fit.
pub fn read_trial(text: Str, tiles: [Tile]) -> List<Patch> {
  var trial = Tally {}, reads = 0
  each_request(text, tiles, (row, found, line) => {
    reads = more_reads(reads, found.size, row.count) else fail Problem.too_many_to_report(line)
    trial.add(found, row.count)
  })

  trial.patches()
}

// Assumes one request around each tile. `logged` has the other patches of the score.
pub fn assume_requests(tiles: [Tile], radius: sky.Radius, logged: [Patch]) -> List<Patch> {
  index = index_of(tiles)
  var assumed = Tally {}
  for tile in tiles {
    found = index.overlapping(sky.Circle(tile.ra, tile.dec, radius))
    if found.size > most_neighbors { fail Problem.too_many_neighbors(tile: tile.name) }
    assumed.add(found, 1)
  }

  patches = assumed.patches(is_assumed: true)
  var ceiling = 0
  for part in [logged, patches[..]] {
    for patch in part {
      ceiling = raised(ceiling, patch.tiles.size, patch.requests) else fail Problem.too_many_assumed
    }
  }

  patches
}

// A ceiling is more than any score, and any sum that's worked out on the way to one.
fn raised(ceiling: Int, tile_count: Int, requests: Int) -> Int? {
  square = try tile_count.checked_mul(2 * tile_count)
  ceiling.checked_add(try square.checked_mul(requests))
}

fn more_reads(reads: Int, tile_count: Int, requests: Int) -> Int? {
  reads.checked_add(try tile_count.checked_mul(requests))
}
