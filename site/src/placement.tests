import ../../share/network { drawn, from_bits }

test "a circle starts at the top, and goes clockwise" {
  rounded = circle(4).map(spot => (spot.x.round(), spot.y.round()))
  expect rounded == [(0.0, -84.0), (84.0, 0.0), (0.0, 84.0), (-84.0, 0.0)]
}

test "a five-pointed star is untangled into a pentagon" {
  star = drawn(5, "1-3-5-2-4-1")
  expect crossings(star, spots(star, :circle)) == 5
  expect crossings(star, spots(star, :untangled)) == 0
}

test "a point that lies on someone else's link isn't legible" {
  in_line = [-50.0, 0.0, 50.0].map(x => Spot { x, y: 0.0 })
  expect is_legible(drawn(3, "1-2-3"), in_line) and not is_legible(drawn(3, "1-3"), in_line)
}

test "every drawing is legible, and stays in its frame" (ticks: u64, arrangement: Arrangement) {
  network = from_bits(each(4, 10), ticks)
  placed = spots(network, arrangement)
  expect is_legible(network, placed)
  expect placed.all(spot => max(spot.x.abs(), spot.y.abs()).round() <= reach)
}

fn expect_centered_and_filling(network: Network) {
  placed = shape_spots(network)
  linked = network.linked_points().map(point => placed[point])
  (xs, ys) = (linked.map(spot => spot.x).sorted(), linked.map(spot => spot.y).sorted())
  (left, right, top, bottom) = (xs[0], xs[xs.size - 1], ys[0], ys[ys.size - 1])
  expect (left + right).abs() < 0.001 and (top + bottom).abs() < 0.001
  expect max(right, bottom).round() == reach
  expect is_legible(just(network, network.linked_points()), linked)

  // A point is drawn with a radius of 9, in a frame of 200 by 240.
  for point in network.points().filter(it => not network.is_linked(it)) {
    spot = placed[point]
    expect spot.x.abs() <= 90.0 and bottom + 20.0 <= spot.y <= 110.0
    expect placed.count(other => other.distance_to(spot) < 20.0) == 1
  }
}

test "a shape's linked points are centered and fill its drawing, clear of the rest" (ticks: u64) {
  network = from_bits(each(4, 10), ticks)
  if network.link_count() > 0 { expect_centered_and_filling(network) }
}

test "one link, separate parts, and a shape that only fits a circle are each centered" {
  expect_centered_and_filling(drawn(10, each("4-9", "2-3-5-2 7-8", "1-2-3-4-5-6-7-8-9")))
  expect_centered_and_filling(from_bits(10, (1 << 36) - 1))
}

test "a pattern is drawn with room for its larger points" (ticks: u16) {
  pattern = from_bits(6, each(ticks, ~ticks))
  linked = pattern.linked_points()
  placed = shape_spots(pattern, clearance: pattern_clearance)
  expect is_legible(just(pattern, linked), linked.map(point => placed[point]), clearance: 22.0)
}
