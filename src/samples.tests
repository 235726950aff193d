// Small generated surveys, and slow, obvious models of the score and of a patch, for other
// modules' tests.
import ./catalog { Patch }

pub type TileNumber = Size where it < 8
pub type DiskNumber = Size where it < 3
pub const disk_count = 3

pub data SamplePatch { has_tile: [Bool; 8], requests: u8 }

pub fn patches_from(samples: [SamplePatch]) -> List<Patch> {
  samples.map(sample => {
    var tiles = List<Size>()
    for tile in 0..8 {
      if sample.has_tile[tile] { tiles.push(tile) }
    }

    Patch { tiles, requests: Int(sample.requests) + 1 }
  })
}

pub fn model_score(patches: [Patch], homes: [Size]) -> Int {
  var score = 0
  for patch in patches {
    for a in patch.tiles {
      for b in patch.tiles {
        if a < b and homes[a] == homes[b] { score += patch.requests }
      }
    }
  }

  score
}

pub fn model_logged_part(patches: [Patch], homes: [Size]) -> Int {
  model_score(patches.filter(patch => not patch.is_assumed), homes)
}

pub fn assumed_from(samples: [SamplePatch]) -> List<Patch> {
  patches_from(samples).map(patch => Patch { ..patch, is_assumed: true })
}

pub data Degrees { ra: u16, dec: u8, radius: u8 }

pub fn Degrees.longitude(self) -> F64 { F64(@ra % 360) }
pub fn Degrees.latitude(self) -> F64 { F64(Int(@dec) % 181 - 90) }
pub fn Degrees.reach(self) -> F64 { F64(@radius % 80) + 0.123 }
pub fn Degrees.cells(self) -> Text { "{@longitude()},{@latitude()},{@reach()}" }

// The spherical law of cosines, which shares nothing with sky.stet's vectors and chords.
fn model_overlaps(a: Degrees, b: Degrees) -> Bool {
  (first, second) = (a.latitude().to_radians(), b.latitude().to_radians())
  across = (a.longitude() - b.longitude()).to_radians()
  cosine = first.sin() * second.sin() + first.cos() * second.cos() * across.cos()
  cosine >= (a.reach() + b.reach()).to_radians().cos()
}

pub fn model_patch(tiles: [Degrees], patch: Degrees) -> List<Size> {
  var inside = List<Size>()
  for number, tile in tiles {
    if model_overlaps(tile, patch) { inside.push(number) }
  }

  inside
}
