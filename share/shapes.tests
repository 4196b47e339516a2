import random
import ./network { drawn, every_order, from_bits, petersen }

pub fn renumbered(network: Network, numbers: [Int]) -> Network {
  var result = Network.unlinked(network.point_count())
  for (a, b) in network.links() { result.toggle(numbers[a], numbers[b]) }
  result
}

test "a renumbered copy is always recognized" (ticks: u64, seed: u64) {
  original = from_bits(10, ticks)
  var numbers = original.points(), shuffler = random.new(seed)
  shuffler.shuffle(edit numbers)
  disguised = renumbered(original, numbers)
  expect find_renumbering(original, disguised) is some(found)
    and renumbered(original, found) == disguised
}

test "shapes differ even when every point has the same number of links" {
  prism = "1-2-3-4-5-1 1-6 2-7 3-8 4-9 5-10 6-7-8-9-10-6"
  expect find_renumbering(drawn(10, petersen), drawn(10, prism)) is none
  expect find_renumbering(drawn(8, "1-2-3-1 4-5-6-4"), drawn(8, "1-2-3-4-5-6-1")) is none
}

test "which points are left unlinked makes no difference to a shape" {
  expect find_renumbering(drawn(8, "1-2-3-1"), drawn(8, "8-4-6-8")) is not none
}

test "the search for a renumbering agrees with trying every order" (a: u16, b: u16) {
  (first, second) = (from_bits(5, a), from_bits(5, b))
  exists = every_order(5).any(numbers => renumbered(first, numbers) == second)
  expect (find_renumbering(first, second) is not none) == exists
}

// That's sequence A000088 in the On-Line Encyclopedia of Integer Sequences.
test "the 1,024 networks on five points have 34 shapes" {
  var found = List<Network>()
  for ticks in 0..1024 {
    network = from_bits(5, u64(ticks))
    if found.all(other => find_renumbering(network, other) is none) { found.push(network) }
  }

  expect found.size == 34
  expect Set.of(group(List.filled_by(1024, ticks => from_bits(5, u64(ticks))))).size == 34
}

test "networks that share a profile are still grouped by their shapes" {
  networks = ["5-6-7-8-9-10-5", "5-6-7-5 8-9-10-8", "1-2", "1-3-5-1 2-4-6-2", "1-3-5-7-9-2-1"].map(
    routes => drawn(10, routes)
  )
  expect profile(networks[0]) == profile(networks[1])
  expect group(networks) == [0, 1, 2, 1, 0]
}

// Judging would still be right without this, but slow.
test "a profile tells apart shapes that differ in their degrees, or in their neighbors'" {
  expect profile(drawn(10, "1-2")) != profile(drawn(10, "7-8 9-10"))
  expect profile(drawn(10, "1-2-3 4-5-6")) != profile(drawn(10, "1-2-3-4 5-6"))
}
