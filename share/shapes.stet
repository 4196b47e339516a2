// Deciding whether two networks have the same shape.
import ./loops { begins_with }
import ./network { each_link_has_two_ends, Network }

// Giving each point `p` of `first` the number `numbers[p]` turns it into `second`.
pub spec fn is_renumbering(first: Network, second: Network, numbers: [Int]) -> Bool {
  numbers.size == first.point_count() == second.point_count() and agrees(first, second, numbers)
}

// The points that have been renumbered so far have different numbers, and the same links as before.
pub spec fn agrees(first: Network, second: Network, numbers: [Int]) -> Bool {
  (every p in 0..numbers.size { 0 <= numbers[p] < second.point_count() })
    and every p in 0..numbers.size {
      every q in 0..numbers.size {
        (p == q or numbers[p] != numbers[q])
          and first.has_link(p, q) == second.has_link(numbers[p], numbers[q])
      }
    }
}

pub spec fn same_shape(first: Network, second: Network) -> Bool {
  any numbers: List<Int> { is_renumbering(first, second, numbers) }
}

// Returns a renumbering that turns `first` into `second`, or none if their shapes differ.
pub fn find_renumbering(first: Network, second: Network) -> List<Int>? {
  claim if result is some(numbers) { is_renumbering(first, second, numbers) }
  claim (result is not none) == same_shape(first, second)

  proof keeps_profile(first, second)
  if first.point_count() != second.point_count() or profile(first) != profile(second) {
    return none
  }

  complete(first, second, [])
}

// For each network, the position of the first that has its shape.
pub fn group(networks: [Network]) -> List<Int> {
  claim result.size == networks.size
  claim every i in 0..networks.size { is_first_like(networks, i, result[i]) }

  profiles = networks.map(profile)
  var firsts = List<Int>()
  for i in 0..networks.size { firsts.push(first_like(networks, profiles, firsts)) }

  firsts
}

pub spec fn is_first_like(networks: [Network], i: Int, first: Int) -> Bool {
  0 <= first <= i < networks.size
    and same_shape(networks[i], networks[first])
    and every j in 0..first { not same_shape(networks[i], networks[j]) }
}

// Groups the next network after those that `firsts` covers. A search can be slow to fail, so this
// makes at most one for each shape so far, and none for a shape that has another profile.
fn first_like(networks: [Network], profiles: [List<Int>], firsts: [Int]) -> Int {
  proved require firsts.size < networks.size == profiles.size
  proved require every j in 0..networks.size { profiles[j] == profile(networks[j]) }
  proved require every j in 0..firsts.size { is_first_like(networks, j, firsts[j]) }
  claim is_first_like(networks, firsts.size, result)

  next = firsts.size
  for j, first in firsts {
    // A network that's skipped has the shape of one that has already been ruled out.
    invariant every k in 0..j { not same_shape(networks[next], networks[k]) }

    proof carries_over(networks[next], networks[j], networks[first])
    proof keeps_profile(networks[next], networks[j])
    if first != j or profiles[next] != profiles[j] { continue }
    if find_renumbering(networks[next], networks[j]) is not none { return j }
  }

  next
}

// Numbers that no renumbering changes. They tell most shapes apart without a search.
fn profile(network: Network) -> List<Int> { weights(network).sorted() }

fn weights(network: Network) -> List<Int> {
  claim result == range_list(0, network.point_count()).map(point => weight(network, point))

  network.points().map(point => weight(network, point))
}

// Each of a point's links weighs 100, and a little more for the degree at its other end.
fn weight(network: Network, point: Int) -> Int {
  network.points().sum(other => link_weight(network, point, other))
}

fn link_weight(network: Network, point: Int, other: Int) -> Int {
  claim 0 <= result <= 110

  if network.has_link(point, other) { 100 + network.degree(other) } else { 0 }
}

// Tries every way to renumber the points that `chosen` hasn't reached.
fn complete(first: Network, second: Network, chosen: [Int]) -> List<Int>? {
  proved require chosen.size <= first.point_count() == second.point_count()
  proved require agrees(first, second, chosen)
  claim if result is some(numbers) { is_renumbering(first, second, numbers) }
  claim if result is none {
    every numbers: List<Int> {
      not (is_renumbering(first, second, numbers) and begins_with(numbers, chosen))
    }
  }

  claim terminates
  decreases first.point_count() - chosen.size

  if chosen.size == first.point_count() { return chosen }

  for number in 0..second.point_count() {
    invariant every numbers: List<Int> {
      if is_renumbering(first, second, numbers) and begins_with(numbers, chosen) {
        numbers[chosen.size] >= number
      }
    }

    if not could_be_next(first, second, chosen, number) { continue }

    // allow(deep-input): Each call renumbers one more point, and there are at most ten.
    if complete(first, second, chosen + [number]) is some(numbers) { return numbers }
  }

  none
}

// Whether the next point could be given this number. Comparing weights and shared neighbors only
// saves time, by ruling a wrong choice out before the points that would show it are reached.
fn could_be_next(first: Network, second: Network, chosen: [Int], number: Int) -> Bool {
  proved require chosen.size < first.point_count()
  claim every numbers: List<Int> {
    if is_renumbering(first, second, numbers)
        and begins_with(numbers, chosen)
        and numbers[chosen.size] == number {
      result
    }
  } by {
    keeps_weights(first, second, numbers, chosen.size)
    prove every p in 0..chosen.size {
      shared_neighbors(first, p, chosen.size) == shared_neighbors(second, chosen[p], number)
    } by {
      keeps_shared_neighbors(first, second, numbers, p, chosen.size)
    }
  }

  point = chosen.size
  not chosen.has(number)
    and first.points()
      .all(p => p >= point or first.has_link(p, point) == second.has_link(chosen[p], number))
    and weight(first, point) == weight(second, number)
    and first.points().all(
      p => p >= point
        or shared_neighbors(first, p, point) == shared_neighbors(second, chosen[p], number)
    )
}

fn shared_neighbors(network: Network, a: Int, b: Int) -> Int {
  network.points().count(other => network.has_link(a, other) and network.has_link(b, other))
}

// ## What a renumbering leaves as it was

proof fn appears_once(numbers: [Int], number: Int) {
  require every p in 0..numbers.size {
    every q in 0..p { numbers[p] != numbers[q] }
  }

  claim numbers.count_of(number) == if numbers.has(number) { 1 } else { 0 }

  if numbers.size > 0 { appears_once(numbers[..numbers.size - 1], number) }
}

proof fn uses_every_number(first: Network, second: Network, numbers: [Int]) {
  require is_renumbering(first, second, numbers)
  claim is_permutation(numbers, range_list(0, numbers.size))

  points = range_list(0, numbers.size)
  pigeonhole_in_range(numbers, number => number, 0, numbers.size)
  prove every number: Int { numbers.count_of(number) == points.count_of(number) } by {
    appears_once(numbers, number)
    appears_once(points, number)
  }
}

proof fn keeps_degrees(first: Network, second: Network, numbers: [Int], point: Int) {
  require is_renumbering(first, second, numbers) and 0 <= point < numbers.size
  claim first.degree(point) == second.degree(numbers[point])

  points = range_list(0, numbers.size)
  uses_every_number(first, second, numbers)
  prove numbers.count(other => second.has_link(numbers[point], other))
    == second.degree(numbers[point])
  prove every n in 0..=numbers.size {
    points[..n].count(other => first.has_link(point, other))
      == numbers[..n].count(other => second.has_link(numbers[point], other))
  }
}

proof fn keeps_shared_neighbors(first: Network, second: Network, numbers: [Int], a: Int, b: Int) {
  require is_renumbering(first, second, numbers) and 0 <= a < numbers.size and 0 <= b < numbers.size
  claim shared_neighbors(first, a, b) == shared_neighbors(second, numbers[a], numbers[b])

  uses_every_number(first, second, numbers)
  prove numbers.count(
    other => second.has_link(numbers[a], other) and second.has_link(numbers[b], other)
  ) == shared_neighbors(second, numbers[a], numbers[b])
}

proof fn keeps_weights(first: Network, second: Network, numbers: [Int], point: Int) {
  require is_renumbering(first, second, numbers) and 0 <= point < numbers.size
  claim weight(first, point) == weight(second, numbers[point])

  uses_every_number(first, second, numbers)
  prove numbers.sum(other => link_weight(second, numbers[point], other))
    == weight(second, numbers[point])
  prove every other in 0..numbers.size {
    link_weight(first, point, other) == link_weight(second, numbers[point], numbers[other])
  } by {
    keeps_degrees(first, second, numbers, other)
  }
}

proof fn keeps_profile(first: Network, second: Network) {
  claim if same_shape(first, second) { profile(first) == profile(second) }

  prove every numbers: List<Int> {
    if is_renumbering(first, second, numbers) { profile(first) == profile(second) }
  } by {
    uses_every_number(first, second, numbers)
    prove every point in 0..numbers.size {
      weight(first, point) == weight(second, numbers[point])
    } by {
      keeps_weights(first, second, numbers, point)
    }

    prove weights(first) == numbers.map(point => weight(second, point))
    prove is_permutation(weights(first), weights(second))
  }
}

pub proof fn keeps_link_count(first: Network, second: Network, numbers: [Int]) {
  require is_renumbering(first, second, numbers)
  claim first.link_count() == second.link_count()

  points = range_list(0, numbers.size)
  uses_every_number(first, second, numbers)
  prove numbers.sum(point => second.degree(point)) == points.sum(point => second.degree(point))
  prove every point in 0..numbers.size { first.degree(point) == second.degree(numbers[point]) } by {
    keeps_degrees(first, second, numbers, point)
  }

  prove every n in 0..=numbers.size {
    points[..n].sum(point => first.degree(point)) == numbers[..n].sum(point => second.degree(point))
  }

  // The degrees add up to the same total, which is twice the links of each.
  each_link_has_two_ends(first)
  each_link_has_two_ends(second)
}

// ## Having the same shape is an equivalence

pub proof fn is_own_shape(network: Network) {
  claim same_shape(network, network)

  prove is_renumbering(network, network, network.points())
}

pub proof fn is_mutual(first: Network, second: Network) {
  claim if same_shape(first, second) { same_shape(second, first) }

  prove every numbers: List<Int> {
    if is_renumbering(first, second, numbers) { same_shape(second, first) }
  } by {
    pigeonhole_in_range(numbers, number => number, 0, numbers.size)
    prove is_renumbering(
      second,
      first,
      range_list(0, numbers.size).map(number => numbers.find(number) else 0),
    )
  }
}

pub proof fn carries_over(first: Network, second: Network, third: Network) {
  claim if same_shape(first, second) and same_shape(second, third) { same_shape(first, third) }

  prove every numbers: List<Int> {
    every next: List<Int> {
      if is_renumbering(first, second, numbers) and is_renumbering(second, third, next) {
        same_shape(first, third)
      }
    }
  } by {
    prove is_renumbering(first, third, numbers.map(number => next.get(number) else 0))
  }
}

// Two networks are put in one group exactly when they have the same shape.
pub proof fn share_a_first(networks: [Network], a: Int, like_a: Int, b: Int, like_b: Int) {
  require is_first_like(networks, a, like_a) and is_first_like(networks, b, like_b)
  claim (like_a == like_b) == same_shape(networks[a], networks[b])

  is_mutual(networks[a], networks[b])
  carries_over(networks[a], networks[like_b], networks[b])
}
