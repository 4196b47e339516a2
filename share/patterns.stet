// Finding a copy of a forbidden pattern in a network.
import ./network { Network }
import ./shapes { is_renumbering }

// Each linked point `p` of the pattern is matched with the network's point `matches[p]`, and an
// unlinked one with none.
pub spec fn is_copy(pattern: Network, network: Network, matches: [Int?]) -> Bool {
  fits(pattern, network, matches)
    and every p in 0..matches.size { (matches[p] is not none) == pattern.is_linked(p) }
}

// The points that have a match so far have different ones, with every link that the pattern has
// among them. The network may have other links there too.
spec fn fits(pattern: Network, network: Network, matches: [Int?]) -> Bool {
  matches.size == pattern.point_count() and every p in 0..matches.size {
    every q in 0..matches.size {
      if p != q and matches[p] is some(a) and matches[q] is some(b) {
        a != b and (network.has_link(a, b) or not pattern.has_link(p, q))
      }
    }
  }
}

pub spec fn contains(network: Network, pattern: Network) -> Bool {
  any matches: List<Int?> { is_copy(pattern, network, matches) }
}

// Returns the matches of one copy, or none if the network doesn't contain the pattern.
pub fn find_copy(pattern: Network, network: Network) -> List<Int?>? {
  claim if result is some(matches) { is_copy(pattern, network, matches) }
  claim (result is not none) == contains(network, pattern)

  // The points with most links are the hardest to match, so a wrong start is soon given up.
  busiest_first = pattern.linked_points().sorted_by(point => -pattern.degree(point))
  complete(pattern, network, List<Int?>.filled(pattern.point_count(), none), busiest_first)
}

// Tries every way to match the points that are `waiting`.
fn complete(pattern: Network, network: Network, chosen: [Int?], waiting: [Int]) -> List<Int?>? {
  proved require fits(pattern, network, chosen)
  proved require every p in waiting { 0 <= p < chosen.size }
  proved require every p in 0..chosen.size {
    (chosen[p] is not none or waiting.has(p)) == pattern.is_linked(p)
  }

  claim if result is some(matches) { is_copy(pattern, network, matches) }
  claim if result is none {
    every matches: List<Int?> {
      not (is_copy(pattern, network, matches) and keeps(matches, chosen))
    }
  }

  claim terminates
  decreases waiting.size

  point = waiting.first() else return chosen
  for candidate in 0..network.point_count() {
    invariant every matches: List<Int?> {
      if is_copy(pattern, network, matches) and keeps(matches, chosen) {
        matches[point] is some(right) and candidate <= right < network.point_count()
      }
    }

    if not could_match(pattern, network, chosen, point, candidate) { continue }

    var more: List<Int?> = chosen
    more[point] = candidate

    // allow(deep-input): Each call matches one more point, and there are at most ten.
    if complete(pattern, network, more, waiting[1..]) is some(matches) { return matches }
  }

  none
}

spec fn keeps(matches: [Int?], chosen: [Int?]) -> Bool {
  matches.size == chosen.size
    and every p in 0..chosen.size { chosen[p] is none or matches[p] == chosen[p] }
}

fn could_match(
  pattern: Network,
  network: Network,
  chosen: [Int?],
  point: Int,
  candidate: Int,
) -> Bool {
  for other, matched in chosen {
    taken = matched else continue
    if other == point { continue }
    if taken == candidate { return false }
    if pattern.has_link(point, other) and not network.has_link(candidate, taken) { return false }
  }

  true
}

// ## What must make no difference

pub proof fn renumbering_an_entry_hides_nothing(
  pattern: Network,
  network: Network,
  disguised: Network,
  numbers: List<Int>,
) {
  require is_renumbering(network, disguised, numbers)
  claim if find_copy(pattern, network) is not none { find_copy(pattern, disguised) is not none }

  if find_copy(pattern, network) is some(matches) {
    prove is_copy(pattern, disguised, matches.map(it => numbers.get(try it)))
  }
}

pub proof fn renumbering_a_pattern_changes_nothing(
  pattern: Network,
  redrawn: Network,
  network: Network,
  numbers: List<Int>,
) {
  require is_renumbering(redrawn, pattern, numbers)
  claim if find_copy(pattern, network) is not none { find_copy(redrawn, network) is not none }

  if find_copy(pattern, network) is some(matches) {
    pigeonhole_in_range(numbers, number => number, 0, numbers.size)
    prove is_copy(redrawn, network, numbers.map(number => matches.get(number) else none))
  }
}

pub proof fn more_links_never_excuse_a_copy(pattern: Network, network: Network, fuller: Network) {
  require every a: Int {
    every b: Int { fuller.has_link(a, b) or not network.has_link(a, b) }
  }

  claim if find_copy(pattern, network) is not none { find_copy(pattern, fuller) is not none }
}
