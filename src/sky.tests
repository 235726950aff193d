fn point(ra: F64, dec: F64) -> Circle { Circle(ra, dec, 0.0) }

test "a patch reaches across right ascension 0" {
  index = Index([point(358.0, 0.0), point(359.5, 0.0), point(0.5, 0.0), point(180.0, 0.0)])
  expect index.overlapping(Circle(each(0.0, 360.0, -360.0, -0.25), 0.0, 1.0)) == [1, 2]
}

test "a patch reaches over either pole" {
  sign = each(1.0, -1.0)
  index = Index([point(10.0, sign * 89.0), point(190.0, sign * 89.0), point(190.0, sign * 87.0)])
  expect index.overlapping(Circle(10.0, sign * 89.5, 2.0)) == [0, 1]
}

test "a tile that just touches a patch is in it, at any right ascension" {
  ra = F64(each(0..360))
  expect Circle(ra, 0.0, 1.0).overlaps(point(ra - 1.0, 0.0))
  expect Circle(ra, 0.0, 0.75).overlaps(Circle(ra + 1.0, 0.0, 0.25))
  expect not Circle(ra, 0.0, 0.999999).overlaps(point(ra - 1.0, 0.0))
}

test "the widest patch is the whole sky" {
  expect Circle(33.0, 21.0, 180.0).overlaps(point(213.0, -21.0))
  expect Index([]).overlapping(Circle(0.0, 0.0, 180.0)).is_empty()
}

data Degrees { ra: u16, dec: u8, radius: u8 }

fn Degrees.longitude(self) -> F64 { F64(@ra % 360) }
fn Degrees.latitude(self) -> F64 { F64(Int(@dec) % 181 - 90) }
fn Degrees.reach(self) -> F64 { F64(@radius % 80) + 0.123 }
fn Degrees.circle(self) -> Circle { Circle(@longitude(), @latitude(), @reach()) }

// The spherical law of cosines, which shares nothing with the vectors and chords above.
fn model_overlaps(a: Degrees, b: Degrees) -> Bool {
  (first, second) = (a.latitude().to_radians(), b.latitude().to_radians())
  across = (a.longitude() - b.longitude()).to_radians()
  cosine = first.sin() * second.sin() + first.cos() * second.cos() * across.cos()
  cosine >= (a.reach() + b.reach()).to_radians().cos()
}

test "the index finds what trying every tile would" (tiles: List<Degrees>, patch: Degrees) {
  var expected = List<Size>()
  for number, tile in tiles {
    if model_overlaps(tile, patch) { expected.push(number) }
  }

  expect Index(tiles.map(tile => tile.circle())).overlapping(patch.circle()) == expected
}
