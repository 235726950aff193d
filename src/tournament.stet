// Finds the least number in any range of a list, as numbers are changed or removed.

pub data Entrant { value: Int, at: Size }

// The list is the second half of `nodes`, and node n holds the lesser of nodes 2n and 2n + 1.
pub type Tournament { nodes: List<Entrant?> }

pub fn Tournament.new(values: [Int]) -> Tournament {
  var nodes = List<Entrant?>.filled(values.size, none)
  for at, value in values { nodes.push(Entrant { value, at }) }
  for node in reverse 1..values.size { nodes[node] = lesser(nodes[2 * node], nodes[2 * node + 1]) }
  Tournament { nodes }
}

// Looks from `low` up to but not including `high`. In a tie, it returns the earliest.
pub fn Tournament.least_in(self, low: Int, high: Int) -> Entrant? {
  var left = @nodes.size / 2 + low, right = @nodes.size / 2 + high
  var least: Entrant? = none
  while left < right {
    if left % 2 == 1 { least = lesser(least, @nodes[left]) }
    if right % 2 == 1 { least = lesser(least, @nodes[right - 1]) }
    (left, right) = ((left + 1) / 2, right / 2)
  }

  least
}

pub fn Tournament.remove(edit self, at: Size) { @put(at, none) }
pub fn Tournament.change(edit self, at: Size, value: Int) { @put(at, Entrant { value, at }) }

fn Tournament.put(edit self, at: Size, entrant: Entrant?) {
  var node = @nodes.size / 2 + at
  @nodes[node] = entrant
  while node > 1 {
    node /= 2
    @nodes[node] = lesser(@nodes[2 * node], @nodes[2 * node + 1])
  }
}

fn lesser(a: Entrant?, b: Entrant?) -> Entrant? {
  first = a else return b
  second = b else return a
  if (first.value, first.at) <= (second.value, second.at) { a } else { b }
}

test "it finds what a scan would" (values: List<i8>, ranges: List<(u8, u8, i8?)>) {
  var tournament = Tournament(values.map(value => Int(value)))
  var left = List.filled_by(values.size, at => Entrant { value: values[at], at })
  for (a, b, new_value) in ranges {
    (low, high) = (Int(a) % (values.size + 1), Int(b) % (values.size + 1))
    expected = left.filter(entrant => low <= entrant.at < high).min_by(entrant => entrant.value)
    expect tournament.least_in(low, high) == expected
    if expected is some(least) {
      left.retain(entrant => entrant.at != least.at)
      if new_value is some(value) {
        tournament.change(least.at, value)
        left.push(Entrant { value, at: least.at })
        left.sort_by_int(entrant => entrant.at)
      } else {
        tournament.remove(least.at)
      }
    }
  }
}
