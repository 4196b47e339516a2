import ../share/network { drawn }

fn judged(networks: [Str]) -> List<Placing> {
  judge(networks.map(routes => Submission { member_id: "someone", network: drawn(8, routes) }), 2)
}

test "links decide the places, and only a shape that's alone earns the bonus" {
  placings = judged([
    "1-2-3-4",    // a path
    "1-2-3-1-4",  // a triangle with a tail
    "5-6-7-5",    // a triangle
    "8-7-6-5-7",  // the triangle with a tail, renumbered
    "1-2",
  ])
  expect placings.map(it => it.place) == [3, 1, 3, 1, 5]
  expect placings.map(it => it.shape) == [0, 1, 2, 1, 4]
  expect placings.map(it => it.has_bonus) == [true, false, true, false, true]
  expect placings.map(it => it.score) == [5, 4, 5, 4, 3]
}

test "a lone entry wins and earns the bonus, and identical entries don't earn it" {
  expect judged([]).is_empty()
  expect judged(["1-2"]).map(it => (it.place, it.score)) == [(1, 3)]
  expect judged(["1-2", "1-2", "1-2"]).all(it => it.place == 1 and it.score == 1)
}
