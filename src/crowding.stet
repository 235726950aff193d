// The crowding score: for each request, the number of pairs of its tiles that share a disk.
//
// Tiles, patches and disks are known by their positions, and `homes` has each tile's disk.
import ./catalog { Patch }

pub spec fn score_of(patches: [Patch], homes: [Size]) -> Int {
  patches.sum(patch => patch.requests * pairs(patch.tiles, homes))
}

// Each tile makes a pair with every earlier one on its disk.
spec fn pairs(tiles: [Size], homes: [Size]) -> Int {
  last = tiles.last() else return 0
  earlier = tiles[..tiles.size - 1]
  pairs(earlier, homes) + count_on(earlier, homes, home_of(last, homes))
}

spec fn count_on(tiles: [Size], homes: [Size], disk: Int) -> Int {
  tiles.count(tile => home_of(tile, homes) == disk)
}

spec fn home_of(tile: Int, homes: [Size]) -> Int {
  if 0 <= tile < homes.size { homes[tile] } else { -1 }
}

// Keeps the score up to date as tiles move, by counting each patch's tiles on each disk.
pub type Crowding {
  pub readonly patches: List<Patch>,
  pub readonly disk_count: Size,
  pub readonly homes: List<Size>,
  pub readonly patches_of: List<List<Size>>,  // for each tile, the patches that it's in
  counts: List<List<Int>>,                    // by patch, and then by disk
  pub readonly score: Int,
}

pub fn Crowding.new(
  take patches: List<Patch>,
  take homes: List<Size>,
  disk_count: Size,
) -> Crowding {
  require homes.all(home => home < disk_count)
  require patches.all(patch => is_rising_below(patch.tiles, homes.size))

  var counts = List<List<Int>>(), score = 0
  for patch in patches {
    (on_disk, pair_count) = tally(patch.tiles, homes, disk_count)
    counts.push(on_disk)
    score += patch.requests * pair_count
  }

  patches_of = find_patches(patches, homes.size)
  Crowding { patches, disk_count, homes, patches_of, counts, score }
}

fn is_rising_below(tiles: [Size], end: Size) -> Bool {
  every i in 0..tiles.size { tiles[i] < end and (i == 0 or tiles[i - 1] < tiles[i]) }
}

// Returns how many of the tiles are on each disk, and how many pairs share one.
fn tally(tiles: [Size], homes: [Size], disk_count: Size) -> (List<Int>, Int) {
  var on_disk = List.filled(disk_count, 0), pair_count = 0
  for tile in tiles {
    pair_count += on_disk[homes[tile]]
    on_disk[homes[tile]] += 1
  }

  (on_disk, pair_count)
}

fn find_patches(patches: [Patch], tile_count: Size) -> List<List<Size>> {
  var patches_of = List.filled(tile_count, List<Size>())
  for number, patch in patches {
    for tile in patch.tiles { patches_of[tile].push(number) }
  }

  patches_of
}

// Returns how much the score would fall if the tile moved to this disk.
pub fn Crowding.relief(self, tile: Size, disk: Size) -> Int {
  home = @homes[tile]
  if disk == home { return 0 }

  var total = 0
  for number in @patches_of[tile] {
    total += @patches[number].requests * (@counts[number][home] - 1 - @counts[number][disk])
  }

  total
}

pub fn Crowding.shift(edit self, tile: Size, disk: Size) {
  require tile < @homes.size, disk < @disk_count

  home = @homes[tile]
  @score -= @relief(tile, disk)
  for number in @patches_of[tile] {
    @counts[number][home] -= 1
    @counts[number][disk] += 1
  }

  @homes[tile] = disk
}

// Adds up, over the requests, the tiles on each one's busiest disk. That's how many reads they wait
// for, if the disks work side by side.
pub fn Crowding.slowest_reads(self) -> Int {
  var total = 0
  for number, patch in @patches { total += patch.requests * (@counts[number].max() else 0) }
  total
}

// Returns how much the score would fall if two tiles traded disks. It leaves them where they were.
pub fn Crowding.swap_relief(edit self, tile: Size, partner: Size) -> Int {
  (from, to, before) = (@homes[tile], @homes[partner], @score)
  @shift(tile, to)
  total = before - @score + @relief(partner, from)
  @shift(tile, from)
  total
}
