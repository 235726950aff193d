// Finds the least number in any range of a list, as numbers are removed from it.

pub data Entrant { value: Int, at: Size }

// The list is the second half of `nodes`, and node n holds the lesser of nodes 2n and 2n + 1.
pub type Tournament { nodes: List<Entrant?> }

pub fn Tournament.new(values: [Int]) -> Tournament {
  var nodes = List<Entrant?>.filled(values.size, none)
  for at, value in values { nodes.push(Entrant { value, at }) }
  for node in reverse 1..values.size { nodes[node] = lesser(nodes[2 * node], nodes[2 * node + 1]) }
  Tournament { nodes }
}

// Looks from `low` up to but not including `high`. In a tie, it returns the earliest.
pub fn Tournament.least_in(self, low: Int, high: Int) -> Entrant? {
  var left = @nodes.size / 2 + low, right = @nodes.size / 2 + high
  var least: Entrant? = none
  while left < right {
    if left % 2 == 1 { least = lesser(least, @nodes[left]) }
    if right % 2 == 1 { least = lesser(least, @nodes[right - 1]) }
    (left, right) = ((left + 1) / 2, right / 2)
  }

  least
}

pub fn Tournament.remove(edit self, at: Size) {
  var node = @nodes.size / 2 + at
  @nodes[node] = none
  while node > 1 {
    node /= 2
    @nodes[node] = lesser(@nodes[2 * node], @nodes[2 * node + 1])
  }
}

fn lesser(a: Entrant?, b: Entrant?) -> Entrant? {
  first = a else return b
  second = b else return a
  if (first.value, first.at) <= (second.value, second.at) { a } else { b }
}

test "it finds what a scan would" (values: List<i8>, ranges: List<(u8, u8)>) {
  var tournament = Tournament(values.map(value => Int(value)))
  var left = List.filled_by(values.size, at => Entrant { value: values[at], at })
  for (a, b) in ranges {
    (low, high) = (Int(a) % (values.size + 1), Int(b) % (values.size + 1))
    expected = left.filter(entrant => low <= entrant.at < high).min_by(entrant => entrant.value)
    expect tournament.least_in(low, high) == expected
    if expected is some(least) {
      tournament.remove(least.at)
      left.retain(entrant => entrant.at != least.at)
    }
  }
}
