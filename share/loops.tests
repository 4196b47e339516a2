import ./network { drawn, every_order, from_bits, petersen }

fn found_text(network: Network, lengths: [LoopLength]) -> Text? {
  loop_text(try find_forbidden(network, lengths))
}

test "a loop of four is found, even with a link across it" {
  expect found_text(drawn(8, each("2-5-8-7-2", "2-5-8-7-2 2-8")), [4]) == "2–5–8–7–2"
}

test "only the ticked lengths are forbidden" {
  expect found_text(drawn(8, "1-2-3-1 4-5-6-7-8-4"), [4, 6, 7, 8]) is none
  expect found_text(drawn(8, "1-2-3-1 4-5-6-7-8-4"), [4, 5]) == "4–5–6–7–8–4"
}

test "a route that passes a point twice isn't a loop" {
  expect found_text(drawn(6, "1-2-3-1-4-5-1"), [4, 5, 6]) is none
}

test "the Petersen graph has loops of 5, 6 and 8, but not of 3, 4 or 7" (length: LoopLength) {
  expect (found_text(drawn(10, petersen), [length]) is not none) == (length is 5 | 6 | 8)
}

test "on five points, the search for a loop agrees with trying every order" {
  orders = every_order(5)
  for ticks in 0..1024 {
    network = from_bits(5, u64(ticks))
    for length in 3..=5 {
      exists = orders.any(order => {
        List.filled_by(length, i => i).all(i => network.has_link(order[i], order[(i + 1) % length]))
      })

      expect (find_forbidden(network, [length]) is not none) == exists
    }
  }
}
