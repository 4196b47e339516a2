// Deciding whether two networks have the same shape.
import ./loops { begins_with }
import ./network { Network }

// Giving each point `p` of `first` the number `numbers[p]` turns it into `second`.
pub spec fn is_renumbering(first: Network, second: Network, numbers: [Int]) -> Bool {
  numbers.size == first.point_count() == second.point_count() and agrees(first, second, numbers)
}

// The points that have been renumbered so far have different numbers, and the same links as before.
pub spec fn agrees(first: Network, second: Network, numbers: [Int]) -> Bool {
  (every p in 0..numbers.size { 0 <= numbers[p] < second.point_count() })
    and every p in 0..numbers.size {
      every q in 0..numbers.size {
        (p == q or numbers[p] != numbers[q])
          and first.has_link(p, q) == second.has_link(numbers[p], numbers[q])
      }
    }
}

pub spec fn same_shape(first: Network, second: Network) -> Bool {
  any numbers: List<Int> { is_renumbering(first, second, numbers) }
}

// Returns a renumbering that turns `first` into `second`, or none if their shapes differ.
pub fn find_renumbering(first: Network, second: Network) -> List<Int>? {
  claim if result is some(numbers) { is_renumbering(first, second, numbers) }
  claim (result is not none) == same_shape(first, second)

  if first.point_count() != second.point_count() { return none }
  complete(first, second, [])
}

// Tries every way to renumber the points that `chosen` hasn't reached.
fn complete(first: Network, second: Network, chosen: [Int]) -> List<Int>? {
  proved require chosen.size <= first.point_count() == second.point_count()
  proved require agrees(first, second, chosen)
  claim if result is some(numbers) { is_renumbering(first, second, numbers) }
  claim if result is none {
    every numbers: List<Int> {
      not (is_renumbering(first, second, numbers) and begins_with(numbers, chosen))
    }
  }

  claim terminates
  decreases first.point_count() - chosen.size

  if chosen.size == first.point_count() { return chosen }

  for number in 0..second.point_count() {
    invariant every numbers: List<Int> {
      if is_renumbering(first, second, numbers) and begins_with(numbers, chosen) {
        numbers[chosen.size] >= number
      }
    }

    if not could_be_next(first, second, chosen, number) { continue }

    // allow(deep-input): Each call renumbers one more point, and there are at most ten.
    if complete(first, second, chosen + [number]) is some(numbers) { return numbers }
  }

  none
}

// Whether the next point could be given this number. Comparing degrees only saves time.
fn could_be_next(first: Network, second: Network, chosen: [Int], number: Int) -> Bool {
  proved require chosen.size < first.point_count()
  claim every numbers: List<Int> {
    if is_renumbering(first, second, numbers)
        and begins_with(numbers, chosen)
        and numbers[chosen.size] == number {
      result
    }
  } by {
    keeps_degrees(first, second, numbers, chosen.size)
  }

  point = chosen.size
  not chosen.has(number)
    and first.points()
      .all(p => p >= point or first.has_link(p, point) == second.has_link(chosen[p], number))
    and first.degree(point) == second.degree(number)
}

// ## Why degrees can be compared

proof fn appears_once(numbers: [Int], number: Int) {
  require every p in 0..numbers.size {
    every q in 0..p { numbers[p] != numbers[q] }
  }

  claim numbers.count_of(number) == if numbers.has(number) { 1 } else { 0 }

  if numbers.size > 0 { appears_once(numbers[..numbers.size - 1], number) }
}

proof fn uses_every_number(first: Network, second: Network, numbers: [Int]) {
  require is_renumbering(first, second, numbers)
  claim is_permutation(numbers, range_list(0, numbers.size))

  points = range_list(0, numbers.size)
  pigeonhole_in_range(numbers, number => number, 0, numbers.size)
  prove every number: Int { numbers.count_of(number) == points.count_of(number) } by {
    appears_once(numbers, number)
    appears_once(points, number)
  }
}

proof fn keeps_degrees(first: Network, second: Network, numbers: [Int], point: Int) {
  require is_renumbering(first, second, numbers) and 0 <= point < numbers.size
  claim first.degree(point) == second.degree(numbers[point])

  points = range_list(0, numbers.size)
  uses_every_number(first, second, numbers)
  prove numbers.count(other => second.has_link(numbers[point], other))
    == second.degree(numbers[point])
  prove every n in 0..=numbers.size {
    points[..n].count(other => first.has_link(point, other))
      == numbers[..n].count(other => second.has_link(numbers[point], other))
  }
}

// ## Having the same shape is an equivalence

pub proof fn is_own_shape(network: Network) {
  claim same_shape(network, network)

  prove is_renumbering(network, network, network.points())
}

pub proof fn is_mutual(first: Network, second: Network) {
  claim if same_shape(first, second) { same_shape(second, first) }

  prove every numbers: List<Int> {
    if is_renumbering(first, second, numbers) { same_shape(second, first) }
  } by {
    pigeonhole_in_range(numbers, number => number, 0, numbers.size)
    prove is_renumbering(
      second,
      first,
      range_list(0, numbers.size).map(number => numbers.find(number) else 0),
    )
  }
}

pub proof fn carries_over(first: Network, second: Network, third: Network) {
  claim if same_shape(first, second) and same_shape(second, third) { same_shape(first, third) }

  prove every numbers: List<Int> {
    every next: List<Int> {
      if is_renumbering(first, second, numbers) and is_renumbering(second, third, next) {
        same_shape(first, third)
      }
    }
  } by {
    prove is_renumbering(first, third, numbers.map(number => next.get(number) else 0))
  }
}
