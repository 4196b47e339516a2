import random
import ./network { drawn, every_order, from_bits, petersen }
import ./shapes { renumbered }

pub const all_of_four = "1-2-3-4-1-3 2-4"

// Every pair of six points but 1–2, 3–4 and 5–6.
pub const octahedron = "1-3-2-4-1-5-2-6-1 3-5-4-6-3"

fn has(points: Int, routes: Str, pattern: Str) -> Bool {
  find_copy(drawn(6, pattern), drawn(points, routes)) is not none
}

test "other links among a copy's points don't excuse it" {
  expect has(8, each("5-6-7-8", "5-6-7-8-5", all_of_four), "1-2-3-4")
}

test "two points of a pattern can't share a match" {
  expect not has(8, "1-2-3-1 4-5 4-6 4-7 4-8", "1-2-3-4")
  expect not has(5, "1-2 1-3 1-4 1-5", "1-2 5-6")
}

test "a pattern's unlinked points need no match" {
  expect find_copy(drawn(6, "1-2 5-6"), drawn(4, "1-2-3-4"))
    == [some(0), some(1), none, none, some(2), some(3)]
}

test "the Petersen graph has loops of 5 and 6, but no triangle and no point with four links" {
  expect has(10, petersen, "1-3-5-2-6-1") and has(10, petersen, "1-2-3-4-5-6-1")
  expect not has(10, petersen, "2-4-6-2") and not has(10, petersen, "1-6-2 3-6-4")
}

// A slow model, which lays the pattern on the network's points in every order.
pub fn has_copy_in_some_order(pattern: Network, network: Network) -> Bool {
  links = pattern.links()
  every_order(max(pattern.point_count(), network.point_count()))
    .any(order => links.all(((a, b)) => network.has_link(order[a], order[b])))
}

test "the search for a pattern agrees with trying every order" (a: u16, b: u32) {
  (pattern, network) = (from_bits(6, a), from_bits(each(4, 6, 7), b))
  expect (find_copy(pattern, network) is not none) == has_copy_in_some_order(pattern, network)
}

test "a pattern's copy is found however it's numbered, and whatever surrounds it" (
  a: u16,
  extra: u64,
  seed: u64,
) {
  var numbers = drawn(10, "").points(), shuffler = random.new(seed)
  shuffler.shuffle(edit numbers)
  var network = renumbered(from_bits(10, a % (1 << 15)), numbers)
  for (p, q) in from_bits(10, extra).links() {
    if not network.has_link(p, q) { network.toggle(p, q) }
  }

  pattern = from_bits(6, a)
  matches = find_copy(pattern, network) else panic("it was put there")
  expect Set.of(matches.filter_map(it => it)).size == pattern.linked_points().size
  for (p, q) in pattern.links() {
    expect (matches[p], matches[q]) is (some(from), some(to)) and network.has_link(from, to)
  }
}
