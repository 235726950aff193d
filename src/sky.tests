import ./samples { Degrees, model_patch }

fn point(ra: F64, dec: F64) -> Circle { Circle(ra, dec, 0.0) }

test "a patch reaches across right ascension 0" {
  index = Index([point(358.0, 0.0), point(359.5, 0.0), point(0.5, 0.0), point(180.0, 0.0)])
  expect index.overlapping(Circle(each(0.0, 360.0, -360.0, -0.25), 0.0, 1.0)) == [1, 2]
}

test "a patch reaches over either pole" {
  sign = each(1.0, -1.0)
  index = Index([point(10.0, sign * 89.0), point(190.0, sign * 89.0), point(190.0, sign * 87.0)])
  expect index.overlapping(Circle(10.0, sign * 89.5, 2.0)) == [0, 1]
}

test "a tile that just touches a patch is in it, at any right ascension" {
  ra = F64(each(0..360))
  expect Circle(ra, 0.0, 1.0).overlaps(point(ra - 1.0, 0.0))
  expect Circle(ra, 0.0, 0.75).overlaps(Circle(ra + 1.0, 0.0, 0.25))
  expect not Circle(ra, 0.0, 0.999999).overlaps(point(ra - 1.0, 0.0))
}

test "the widest patch is the whole sky" {
  expect Circle(33.0, 21.0, 180.0).overlaps(point(213.0, -21.0))
  expect Index([]).overlapping(Circle(0.0, 0.0, 180.0)).is_empty()
}

fn circle(at: Degrees) -> Circle { Circle(at.longitude(), at.latitude(), at.reach()) }

test "the index finds what trying every tile would" (tiles: List<Degrees>, patch: Degrees) {
  expect Index(tiles.map(tile => circle(tile))).overlapping(circle(patch))
    == model_patch(tiles, patch)
}

test "the index finds a patch's small tiles among thousands, wherever it lies" {
  var tiles = List<Degrees>()
  for ra in 0..360 by 5 {
    for dec in 0..=180 by 5 {
      tiles.push(Degrees { ra: u16(ra), dec: u8(dec), radius: u8((ra + dec) % 4) })
    }
  }

  index = Index(tiles.map(tile => circle(tile)))
  for ra in [0, 1, 89, 180, 271, 359] {
    for dec in [0, 2, 47, 90, 133, 178, 180] {
      patch = Degrees { ra: u16(ra), dec: u8(dec), radius: 6 }
      expect index.overlapping(circle(patch)) == model_patch(tiles, patch)
    }
  }
}
