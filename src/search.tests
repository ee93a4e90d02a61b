type Household = Int where 0 <= it < 7
type Limit = Int where 2 <= it <= 7

fn graph(size: Size, edges: [(Size, Size)]) -> List<BitSet> {
  var wants = List.filled(size, BitSet.new())
  for (taker, giver) in edges { wants[taker].add(giver) }
  wants
}

test "a household can't swap with itself" {
  expect disjoint_cycles(graph(1, [(0, 0)]), 4).is_empty()
}

test "the household that's first gets its ring, even if that breaks up a shorter one" {
  wants = graph(4, [(0, 1), (1, 2), (2, 0), (2, 3), (3, 2)])
  expect disjoint_cycles(wants, 3) == [[0, 1, 2]]
  expect disjoint_cycles(wants, 2) == [[2, 3]]
}

test "a limit far above the number of households costs nothing" {
  expect disjoint_cycles(graph(3, [(0, 1), (2, 0)]), Int.max_value()).is_empty()
}

// Tries every way to extend `start` to a cycle of exactly this size, in dictionary order.
fn first_cycle(edges: [(Size, Size)], start: [Size], size: Int, used: [Size]) -> List<Size>? {
  last = start[start.size - 1]
  if start.size == size {
    return if edges.has((last, start[0])) { copy start } else { none }
  }

  for next in 0..7 {
    if start.has(next) or used.has(next) or not edges.has((last, next)) { continue }
    var longer = copy start
    longer.push(next)
    if first_cycle(edges, longer, size, used) is some(cycle) { return cycle }
  }

  none
}

test "it finds the rings that trying every path does" (
  drawn: [(Household, Household); 14],
  more: List<(Household, Household)>,
  limit: Limit,
) {
  var edges = List<(Size, Size)>()
  for (taker, giver) in drawn { edges.push((taker, giver)) }
  for (taker, giver) in more { edges.push((taker, giver)) }

  var expected = List<List<Size>>(), used = List<Size>()
  for first in 0..7 {
    for size in 2..=limit {
      if used.has(first) { break }
      cycle = first_cycle(edges, [first], size, used) else continue
      used.extend(cycle)
      expected.push(cycle)
    }
  }

  expect disjoint_cycles(graph(7, edges), limit) == expected
}
