// Reads the two tables that describe a survey: its tiles, and the log of requested patches.
import csv
import ./sky

// The program keeps its own files in a folder of this name, on each disk and in the tree of links.
// Its drafts' names begin with it too.
pub const work_folder = ".skyspread"

// A tile's path, which is the same below its disk and in the tree of links.
pub type TileName = Text
  where is_tile_name(it),
    "must be a relative path such as r/0412.fits, with no part that's ., .. or .skyspread*"

fn is_tile_name(name: Str) -> Bool {
  name.split('/').all(
    part => part != "" and part != "." and part != ".." and not part.starts_with(work_folder)
  ) and not name.chars.any(c => c.is_unsafe_to_print())
}

pub data Tile {
  name: TileName,
  ra: sky.RightAscension,
  dec: sky.Declination,
  radius: sky.Radius = 0.0,
}

Tile is csv.Csv

type Count = Int where it >= 1, "must be at least 1"
data Request { ra: sky.RightAscension, dec: sky.Declination, radius: sky.Radius, count: Count = 1 }

Request is csv.Csv

// Tiles that are read together, by their rising positions in the catalog, and how often they were.
pub data Patch { tiles: List<Size>, requests: Int }

pub type Problem = missing_column(Text) | repeated_name(line: Int) | too_many_requests(line: Int)

pub Problem is Shown {
  fn text(self) -> LogLine {
    match self {
      :missing_column(name) => "the first line has no column named {name}"
      :repeated_name(line) => "line {line}: an earlier tile has that name"
      :too_many_requests(line) => "line {line}: the crowding score could overflow 63 bits"
    }
  }
}

// Tests the header here, or a file with no header would lose its only row without a word.
fn open_table(text: Str, columns: [Str]) -> csv.Reader {
  var reader = csv.named_reader(text, ',')
  reader.rename_columns(name => name.trim().lower_ascii())
  for column in columns {
    if not reader.names.has(column) { fail Problem.missing_column(column) }
  }

  reader
}

pub fn read_tiles(text: Str) -> List<Tile> {
  var reader = open_table(text, ["name", "ra", "dec"]), tiles = List<Tile>(), names = Set<Text>()
  while reader.next() {
    tile = reader.decode<Tile>(csv.RecordOptions { allow_missing: ["radius"], trim_cells: true })
    if names.has(tile.name) { fail Problem.repeated_name(line: reader.line) }
    names.add(tile.name)
    tiles.push(tile)
  }

  tiles
}

// Requests for the same tiles become one patch, and those that touch no tile are left out.
pub fn read_patches(text: Str, tiles: [Tile]) -> List<Patch> {
  index = sky.Index(tiles.map(tile => sky.Circle(tile.ra, tile.dec, tile.radius)))
  var reader = open_table(text, ["ra", "dec", "radius"]), requests = Map<List<Size>, Int>()

  // This is more than any score, and any sum that's worked out on the way to one.
  var ceiling = 0
  while reader.next() {
    row = reader.decode<Request>(csv.RecordOptions { allow_missing: ["count"], trim_cells: true })
    found = index.overlapping(sky.Circle(row.ra, row.dec, row.radius))
    if found.is_empty() { continue }

    ceiling =
      raised(ceiling, found.size, row.count) else fail Problem.too_many_requests(line: reader.line)
    requests.get_or_insert(found, 0) += row.count
  }

  requests.map((found, count) => Patch { tiles: found, requests: count })
}

fn raised(ceiling: Int, tile_count: Int, requests: Int) -> Int? {
  square = try tile_count.checked_mul(2 * tile_count)
  ceiling.checked_add(try square.checked_mul(requests))
}
