// Small generated surveys, and a slow and obvious model of the score, for other modules' tests.
import ./catalog { Patch }

pub type TileNumber = Size where it < 8
pub type DiskNumber = Size where it < 3
pub const disk_count = 3

pub data SamplePatch { has_tile: [Bool; 8], requests: u8 }

pub fn patches_from(samples: [SamplePatch]) -> List<Patch> {
  samples.map(sample => {
    var tiles = List<Size>()
    for tile in 0..8 {
      if sample.has_tile[tile] { tiles.push(tile) }
    }

    Patch { tiles, requests: Int(sample.requests) + 1 }
  })
}

pub fn model_score(patches: [Patch], homes: [Size]) -> Int {
  var score = 0
  for patch in patches {
    for a in patch.tiles {
      for b in patch.tiles {
        if a < b and homes[a] == homes[b] { score += patch.requests }
      }
    }
  }

  score
}
