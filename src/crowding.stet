// Keeps the crowding score up to date as tiles move, by counting each patch's tiles on each disk.
import ./catalog { Patch }
import ./score {
  count_on, is_rising, logged_part, logged_relief_in, pairs, patches_with, relief_in, score_of,
}

// How much a step would lower the score, and its logged part.
pub data Relief { score: Int, logged: Int }

pub const no_relief = Relief { score: 0, logged: 0 }

// A guess mustn't cost real readers anything.
pub fn Relief.is_gain(self) -> Bool { @score > 0 and @logged >= 0 }

pub fn Relief.plus(self, other: Relief) -> Relief {
  Relief { score: @score + other.score, logged: @logged + other.logged }
}

spec fn is_relief(relief: Relief, patches: [Patch], before: [Size], after: [Size]) -> Bool {
  relief.score == score_of(patches, before) - score_of(patches, after)
    and relief.logged == logged_part(patches, before) - logged_part(patches, after)
}

pub type Crowding {
  pub readonly patches: List<Patch>,
  pub readonly disk_count: Size,
  pub readonly homes: List<Size>,
  pub readonly patches_of: List<List<Size>>,  // for each tile, the patches that it's in
  counts: List<List<Int>>,                    // by patch, and then by disk
  pub readonly score: Int,
  pub readonly logged: Int,  // the logged requests' part of the score
}
  claim @score == score_of(@patches, @homes) and @logged == logged_part(@patches, @homes)
  claim every home in @homes { home < @disk_count }
  claim every patch in @patches { is_rising(patch.tiles) }
  claim @patches_of.size == @homes.size
    and every tile in 0..@homes.size { @patches_of[tile] == patches_with(@patches, tile) }
  claim @counts.size == @patches.size and every number in 0..@patches.size {
    is_tally(@counts[number], @patches[number].tiles, @homes, @disk_count)
  }

spec fn is_tally(on_disk: [Int], tiles: [Size], homes: [Size], disk_count: Int) -> Bool {
  on_disk.size == disk_count
    and every disk in 0..disk_count { on_disk[disk] == count_on(tiles, homes, disk) }
}

pub fn Crowding.new(
  take patches: List<Patch>,
  take homes: List<Size>,
  disk_count: Size,
) -> Crowding {
  require homes.all(home => home < disk_count)
  require patches.all(patch => is_rising_below(patch.tiles, homes.size))
  claim result.patches == old patches
    and result.homes == old homes
    and result.disk_count == disk_count

  var counts = List<List<Int>>(), total = 0, logged = 0
  for patch in patches {
    (on_disk, pair_count) = tally(patch.tiles, homes, disk_count)
    counts.push(on_disk)
    total += patch.requests * pair_count
    logged += patch.logged_requests() * pair_count
  }

  patches_of = find_patches(patches, homes.size)
  Crowding { patches, disk_count, homes, patches_of, counts, score: total, logged }
}

fn is_rising_below(tiles: [Size], end: Size) -> Bool {
  claim if result { is_rising(tiles) }

  every i in 0..tiles.size { tiles[i] < end and (i == 0 or tiles[i - 1] < tiles[i]) }
}

// Returns how many of the tiles are on each disk, and how many pairs share one.
fn tally(tiles: [Size], homes: [Size], disk_count: Size) -> (List<Int>, Int) {
  claim is_tally(result.0, tiles, homes, disk_count) and result.1 == pairs(tiles, homes)

  var on_disk = List.filled(disk_count, 0), pair_count = 0
  for tile in tiles {
    pair_count += on_disk[homes[tile]]
    on_disk[homes[tile]] += 1
  }

  (on_disk, pair_count)
}

fn find_patches(patches: [Patch], tile_count: Size) -> List<List<Size>> {
  proved require every patch in patches { is_rising(patch.tiles) }
  claim result.size == tile_count
  claim every tile in 0..tile_count { result[tile] == patches_with(patches, tile) }

  var patches_of = List.filled(tile_count, List<Size>())
  for number, patch in patches {
    for at, member in patch.tiles {
      invariant every tile in 0..tile_count {
        earlier = patches_with(patches[..number], tile)
        patches_of[tile] == if patch.tiles[..at].has(tile) { earlier + [number] } else { earlier }
      }

      patches_of[member].push(number)
    }
  }

  patches_of
}

// Returns the relief of moving the tile to this disk.
pub fn Crowding.relief(self, tile: Size, disk: Size) -> Relief {
  require tile < @homes.size, disk < @disk_count
  claim is_relief(result, @patches, @homes, @homes.with_item_at(tile, disk))

  home = @homes[tile]
  if disk == home { return no_relief }

  proof score.score_after_move(@patches, @homes, tile, disk)
  proof score.logged_after_move(@patches, @homes, tile, disk)
  var total = 0, logged = 0
  for at, number in @patches_of[tile] {
    invariant total
      == patches_with(@patches, tile)[..at].sum(n => relief_in(@patches, n, @homes, home, disk))
    invariant logged == patches_with(@patches, tile)[..at]
      .sum(n => logged_relief_in(@patches, n, @homes, home, disk))

    fall = @patches[number].requests * (@counts[number][home] - 1 - @counts[number][disk])
    total += fall
    if not @patches[number].is_assumed { logged += fall }
  }

  Relief { score: total, logged }
}

pub fn Crowding.shift(edit self, tile: Size, disk: Size) {
  require tile < @homes.size, disk < @disk_count
  claim @homes == (old @homes).with_item_at(tile, disk)
  claim @patches == old @patches and @disk_count == old @disk_count

  relief = @relief(tile, disk)
  @score -= relief.score
  @logged -= relief.logged
  recount(edit @counts, @patches_of[tile], @homes[tile], disk)
  prove every number in 0..@patches.size {
    every other in 0..@disk_count {
      @counts[number][other]
        == count_on(@patches[number].tiles, @homes.with_item_at(tile, disk), other)
    }
  } by {
    score.count_after_move(@patches[number].tiles, @homes, tile, disk, other)
  }

  @homes[tile] = disk
}

fn recount(edit counts: [List<Int>], numbers: [Size], from: Size, to: Size) {
  claim is_recounted(old counts, counts, numbers, from, to)

  for number in numbers {
    counts[number][from] -= 1
    counts[number][to] += 1
  }
}

spec fn is_recounted(
  before: [List<Int>],
  after: [List<Int>],
  numbers: [Size],
  from: Size,
  to: Size,
) -> Bool {
  after.size == before.size and every number in 0..before.size {
    times = numbers.count_of(number)
    after[number].size == before[number].size and every disk in 0..before[number].size {
      after[number][disk]
        == before[number][disk]
          + (if disk == to { times } else { 0 })
          - (if disk == from { times } else { 0 })
    }
  }
}

// Adds up, over the logged requests, the tiles on each one's busiest disk. That's how many reads
// they wait for, if the disks work side by side. The patches needn't be those of the score.
pub fn Crowding.slowest_reads(self, patches: [Patch]) -> Int {
  var total = 0
  for patch in patches {
    (on_disk, _) = tally(patch.tiles, @homes, @disk_count)
    total += patch.logged_requests() * (on_disk.max() else 0)
  }

  total
}

// Returns the relief of having two tiles trade disks. It leaves them where they were.
pub fn Crowding.swap_relief(edit self, tile: Size, partner: Size) -> Relief {
  require tile < @homes.size, partner < @homes.size
  claim @homes == old @homes and @patches == old @patches and @disk_count == old @disk_count
  claim is_relief(
    result,
    @patches,
    @homes,
    @homes.with_item_at(tile, @homes[partner]).with_item_at(partner, @homes[tile]),
  )

  (from, to, before, logged_before) = (@homes[tile], @homes[partner], @score, @logged)
  @shift(tile, to)
  first_half = Relief { score: before - @score, logged: logged_before - @logged }
  total = first_half.plus(@relief(partner, from))
  @shift(tile, from)
  total
}
