import ../../share/network { drawn, from_bits }

test "a circle starts at the top, and goes clockwise" {
  rounded = circle(4).map(spot => (spot.x.round(), spot.y.round()))
  expect rounded == [(0.0, -84.0), (84.0, 0.0), (0.0, 84.0), (-84.0, 0.0)]
}

test "a five-pointed star is untangled into a pentagon" {
  star = drawn(5, "1-3-5-2-4-1")
  expect crossings(star, spots(star, :circle)) == 5
  expect crossings(star, spots(star, :untangled)) == 0
}

test "a point that lies on someone else's link isn't legible" {
  in_line = [-50.0, 0.0, 50.0].map(x => Spot { x, y: 0.0 })
  expect is_legible(drawn(3, "1-2-3"), in_line) and not is_legible(drawn(3, "1-3"), in_line)
}

test "every drawing is legible, and stays in its frame" (ticks: u64, arrangement: Arrangement) {
  network = from_bits(each(4, 10), ticks)
  placed = spots(network, arrangement)
  expect is_legible(network, placed)
  expect placed.all(spot => max(spot.x.abs(), spot.y.abs()).round() <= reach)
}
