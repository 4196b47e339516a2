import ./network { drawn, from_bits }
import ./patterns { has_copy_in_some_order }
import ./terms { terms_with }

test "the lowest-numbered point over the cap is reported, and not the fullest" {
  expect find(terms_with(8, cap: 2), drawn(8, "2-1-3 5-4-6 4-8 1-8-2 3-8-5"))
    == Objection.over_cap(0, 3, 2)
  expect find(terms_with(8, cap: 2), drawn(8, "2-1-3 5-4-6 4-8 7-8-2 3-8-5"))
    == Objection.over_cap(3, 3, 2)
}

test "a point may have exactly as many links as the cap" {
  expect find(terms_with(5, cap: 3), drawn(5, "1-5-2 3-5")) is none
  expect find(terms_with(5, cap: 3), drawn(5, "1-5-2 3-5-4")) == Objection.over_cap(4, 4, 3)
}

test "the first pattern by letter is reported, wherever its copy is" {
  terms = terms_with(8, patterns: ["1-2-3-4-1", "1-2-3-1", "1-2 3-4"])
  expect find(terms, drawn(8, "1-2-3-1 5-6-7-8-5")) is some(:forbidden_pattern(0, _))
  expect find(terms, drawn(8, "1-2-3-1 5-6-7-8")) is some(:forbidden_pattern(1, _))
  expect find(terms, drawn(8, "1-2-3 5-6-7-8")) is some(:forbidden_pattern(2, _))
}

type Finding = fair | empty | looped | crowded(Int) | copied(Int)

test "on five points, every network gets the objection that a plain model gives it" {
  terms = terms_with(5, forbidden: [5], cap: 3, patterns: ["1-2-3-1 3-6", "2-4-6 1-5"])
  for ticks in 0..1024 {
    network = from_bits(5, u64(ticks))
    links = network.links()
    crowded = [0, 1, 2, 3, 4].first_where(p => links.count(((a, b)) => a == p or b == p) > 3)
    expected = if links.is_empty() {
      Finding.empty
    } else if has_copy_in_some_order(drawn(5, "1-2-3-4-5-1"), network) {
      :looped
    } else if crowded is some(point) {
      :crowded(point)
    } else if terms.patterns.find_where(it => has_copy_in_some_order(it, network)) is some(first) {
      :copied(first)
    } else {
      :fair
    }

    expect expected == match find(terms, network) {
      none => Finding.fair
      some(:no_links | :wrong_points) => :empty
      some(:forbidden_loop(_)) => :looped
      some(:over_cap(point, _, _)) => :crowded(point)
      some(:forbidden_pattern(position, _)) => :copied(position)
    }
  }
}
