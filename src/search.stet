// Finds short cycles in a graph of who would take whose home. Households are numbered from 0, in
// order of priority, and `wants[a]` has b if a would take b's home.
import bitset { BitSet }

// Returns cycles that share no household. In each, a household takes the home of the next, and the
// last takes the first one's. Each household in turn gets the shortest cycle that's left for it,
// and among those, the one whose next households come first.
pub fn disjoint_cycles(wants: [BitSet], max_size: Int) -> List<List<Size>> {
  var cycles = List<List<Size>>(), free = BitSet.new().complement(wants.size)
  for first in 0..wants.size {
    // If this household has no cycle now, it won't have one later, so it's never put back.
    if not free.remove(first) { continue }

    cycle = shortest_cycle(wants, first, free, max_size) else continue
    for household in cycle { free.remove(household) }
    cycles.push(cycle)
  }

  cycles
}

// A breadth-first search from `first`, through the households in `free`.
fn shortest_cycle(wants: [BitSet], first: Size, free: BitSet, max_size: Int) -> List<Size>? {
  // Without this, each home that nobody wants would cost a search of the whole graph.
  if not free.iter().any(household => wants[household].has(first)) { return none }

  var unseen = copy free, taken_by = List.filled(wants.size, first), frontier: List<Size> = [first]
  for _ in 1..max_size {
    var next = List<Size>()
    for taker in frontier {
      if not wants[taker].has_any(unseen) { continue }

      var reached = copy wants[taker]
      reached.retain_all(unseen)
      unseen.remove_all(reached)
      for household in reached.iter() {
        taken_by[household] = taker
        if wants[household].has(first) { return path(taken_by, first, household) }
        next.push(household)
      }
    }

    if next.is_empty() { break }
    frontier = next
  }

  none
}

fn path(taken_by: [Size], first: Size, last: Size) -> List<Size> {
  var backward: List<Size> = [last], household = last
  while household != first {
    household = taken_by[household]
    backward.push(household)
  }

  backward.reversed()
}
