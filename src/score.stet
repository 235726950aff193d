// What the crowding score is, for claims: for each request, the number of pairs of its tiles that
// share a disk. None of this runs.
//
// Tiles, patches and disks are known by their positions, and `homes` has each tile's disk.
import ./catalog { Patch }

pub spec fn score_of(patches: [Patch], homes: [Size]) -> Int {
  patches.sum(patch => patch.requests * pairs(patch.tiles, homes))
}

// What the logged requests add to the score.
pub spec fn logged_part(patches: [Patch], homes: [Size]) -> Int {
  patches.sum(patch => if patch.is_assumed {
    0
  } else {
    patch.requests * pairs(patch.tiles, homes)
  })
}

// Each tile makes a pair with every earlier one on its disk.
pub spec fn pairs(tiles: [Size], homes: [Size]) -> Int {
  last = tiles.last() else return 0
  earlier = tiles[..tiles.size - 1]
  pairs(earlier, homes) + count_on(earlier, homes, home_of(last, homes))
}

pub spec fn count_on(tiles: [Size], homes: [Size], disk: Int) -> Int {
  tiles.count(tile => home_of(tile, homes) == disk)
}

pub spec fn home_of(tile: Int, homes: [Size]) -> Int {
  if 0 <= tile < homes.size { homes[tile] } else { -1 }
}

pub spec fn is_rising(numbers: [Size]) -> Bool {
  every j in 0..numbers.size {
    every i in 0..j { numbers[i] < numbers[j] }
  }
}

// The positions of the patches that a tile is in.
pub spec fn patches_with(patches: [Patch], tile: Size) -> [Int] {
  claim every number in result { 0 <= number < patches.size }
  claim every number in 0..patches.size {
    result.count_of(number) == Int(patches[number].tiles.has(tile))
  }

  last = patches.last() else return []
  earlier = patches_with(patches[..patches.size - 1], tile)
  if last.tiles.has(tile) { earlier + [patches.size - 1] } else { earlier }
}

// A tile that leaves a disk ends a pair with each of the others there, and begins one with each
// tile where it arrives.
pub spec fn relief_in(patches: [Patch], number: Int, homes: [Size], from: Int, to: Int) -> Int {
  patch = patches.get(number) else return 0
  patch.requests * (count_on(patch.tiles, homes, from) - 1 - count_on(patch.tiles, homes, to))
}

pub spec fn logged_relief_in(
  patches: [Patch],
  number: Int,
  homes: [Size],
  from: Int,
  to: Int,
) -> Int {
  patch = patches.get(number) else return 0
  if patch.is_assumed { 0 } else { relief_in(patches, number, homes, from, to) }
}

pub proof fn count_after_move(tiles: [Size], homes: [Size], tile: Size, to: Size, disk: Int) {
  require is_rising(tiles), tile < homes.size
  claim count_on(tiles, homes.with_item_at(tile, to), disk)
    == count_on(tiles, homes, disk)
      + if tiles.has(tile) { Int(to == disk) - Int(homes[tile] == disk) } else { 0 }

  if tiles.size > 0 {
    count_after_move(tiles[..tiles.size - 1], homes, tile, to, disk)
  }
}

proof fn pairs_after_move(tiles: [Size], homes: [Size], tile: Size, to: Size) {
  require is_rising(tiles), tile < homes.size, homes[tile] != to
  claim pairs(tiles, homes) - pairs(tiles, homes.with_item_at(tile, to))
    == if tiles.has(tile) {
      count_on(tiles, homes, homes[tile]) - 1 - count_on(tiles, homes, to)
    } else {
      0
    }

  if tiles.last() is some(last) {
    earlier = tiles[..tiles.size - 1]
    pairs_after_move(earlier, homes, tile, to)
    count_after_move(earlier, homes, tile, to, home_of(last, homes.with_item_at(tile, to)))
  }
}

// Only the patches that a tile is in need to be looked at.
pub proof fn score_after_move(patches: [Patch], homes: [Size], tile: Size, to: Size) {
  require every patch in patches { is_rising(patch.tiles) }
  require tile < homes.size, homes[tile] != to
  claim score_of(patches, homes) - score_of(patches, homes.with_item_at(tile, to))
    == patches_with(patches, tile).sum(number => relief_in(patches, number, homes, homes[tile], to))

  if patches.last() is some(last) {
    earlier = patches[..patches.size - 1]
    score_after_move(earlier, homes, tile, to)
    pairs_after_move(last.tiles, homes, tile, to)
    sum_same(
      patches_with(earlier, tile),
      number => relief_in(earlier, number, homes, homes[tile], to),
      number => relief_in(patches, number, homes, homes[tile], to),
    )
  }
}

pub proof fn logged_after_move(patches: [Patch], homes: [Size], tile: Size, to: Size) {
  require every patch in patches { is_rising(patch.tiles) }
  require tile < homes.size, homes[tile] != to
  claim logged_part(patches, homes) - logged_part(patches, homes.with_item_at(tile, to))
    == patches_with(patches, tile).sum(n => logged_relief_in(patches, n, homes, homes[tile], to))

  if patches.last() is some(last) {
    earlier = patches[..patches.size - 1]
    logged_after_move(earlier, homes, tile, to)
    pairs_after_move(last.tiles, homes, tile, to)
    sum_same(
      patches_with(earlier, tile),
      number => logged_relief_in(earlier, number, homes, homes[tile], to),
      number => logged_relief_in(patches, number, homes, homes[tile], to),
    )
  }
}
