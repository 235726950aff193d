// Circles on the celestial sphere, and an index that finds the ones that overlap another.
//
// A position is kept as a unit vector. That has no seam at right ascension 0 and no special case at
// the poles, so nothing below has to handle the wrap.

// These are in degrees. A right ascension may be written from -180 to 180 or from 0 to 360.
pub type RightAscension = F64 where -360.0 <= it <= 360.0, "must be from -360 to 360 degrees"
pub type Declination = F64 where -90.0 <= it <= 90.0, "must be from -90 to 90 degrees"
pub type Radius = F64 where 0.0 <= it <= 180.0, "must be from 0 to 180 degrees"

// Circles that just touch overlap. Rounding would decide that case, so allow this many degrees.
const tolerance = 1e-9

pub type Circle { center: [F64; 3], radius: Radius }

pub fn Circle.new(ra: RightAscension, dec: Declination, radius: Radius) -> Circle {
  (longitude, latitude) = (ra.to_radians(), dec.to_radians())
  Circle {
    center: [latitude.cos() * longitude.cos(), latitude.cos() * longitude.sin(), latitude.sin()],
    radius,
  }
}

pub fn Circle.overlaps(self, other: Circle) -> Bool {
  distance(@center, other.center) <= chord(@radius + other.radius)
}

fn distance(a: [F64; 3], b: [F64; 3]) -> F64 {
  (x, y, z) = (a[0] - b[0], a[1] - b[1], a[2] - b[2])
  (x * x + y * y + z * z).sqrt()
}

// Returns the longest straight line between two unit vectors that are within this angle.
fn chord(degrees: F64) -> F64 {
  if degrees >= 180.0 { return F64.infinity() }
  2.0 * ((degrees + tolerance) / 2.0).to_radians().sin()
}

type Node { number: Size, circle: Circle }

// A k-d tree in a list: the middle node of each range splits it, along each axis in turn.
type Tree { nodes: List<Node>, largest_radius: F64 }

fn Tree.new(take nodes: List<Node>) -> Tree {
  arrange(edit nodes, 0)

  var largest_radius = 0.0
  for node in nodes {
    if node.circle.radius > largest_radius { largest_radius = node.circle.radius }
  }

  Tree { nodes, largest_radius }
}

// A search has to reach as far as a tree's widest circle could, so each tree has circles of about
// one size.
pub type Index { trees: List<Tree> }

pub fn Index.new(circles: [Circle]) -> Index {
  nodes = List.filled_by(circles.size, number => Node { number, circle: circles[number] })
  Index { trees: nodes.group_by(node => size_class(node.circle)).map((_, alike) => Tree(alike)) }
}

// The class goes up by one each time that the radius doubles, from a thousandth of a degree.
fn size_class(circle: Circle) -> Int { (circle.radius * 1000.0).log2().to_int_clamped(0, 20) }

fn arrange(edit nodes: [Node], axis: Int) {
  if nodes.size <= 1 { return }
  nodes.sort_by(node => node.circle.center[axis])
  middle = nodes.size / 2
  arrange(edit nodes[..middle], (axis + 1) % 3)
  arrange(edit nodes[middle + 1..], (axis + 1) % 3)
}

// Returns the positions of the indexed circles that overlap `patch`, in rising order.
pub fn Index.overlapping(self, patch: Circle) -> List<Size> {
  var found = List<Size>()
  for tree in @trees {
    collect(tree.nodes, 0, patch, chord(patch.radius + tree.largest_radius), edit found)
  }

  found.sort()
  found
}

fn collect(nodes: [Node], axis: Int, patch: Circle, reach: F64, edit found: List<Size>) {
  if nodes.is_empty() { return }
  middle = nodes.size / 2
  node = nodes[middle]

  // The first test only saves the second one's sine.
  if distance(node.circle.center, patch.center) <= reach and patch.overlaps(node.circle) {
    found.push(node.number)
  }

  offset = patch.center[axis] - node.circle.center[axis]
  if offset <= reach {
    collect(nodes[..middle], (axis + 1) % 3, patch, reach, edit found)
  }

  if -offset <= reach {
    collect(nodes[middle + 1..], (axis + 1) % 3, patch, reach, edit found)
  }
}
