import ./network { drawn }

// A challenge with a bonus of 2, whose patterns are written as `drawn` takes them.
pub fn terms_with(
  points: PointCount,
  forbidden: List<LoopLength> = [],
  cap: Int? = none,
  patterns: [Str] = [],
) -> Terms {
  Terms { points, forbidden, bonus: 2, cap, patterns: patterns.map(routes => pattern(routes)) }
}

fn pattern(routes: Str) -> Pattern { drawn(6, routes) }

// A forbidden loop, a cap and a pattern.
pub fn one_of_each() -> Terms { terms_with(8, forbidden: [4], cap: 3, patterns: ["1-2-3-1"]) }

// A wheel, a link apart from four points that are all linked, and six points that are all linked.
pub fn largest_terms() -> Terms {
  terms_with(10, patterns: [
    "1-2-3-4-5-1-6-2 3-6-4 5-6",
    "1-2 3-4-5-6-3-5 4-6",
    "1-2-3-4-5-6-1-3-5-1-4-2-6-4 2-5 3-6",
  ])
}

test "the question states each rule" {
  start = "Join up to 8 points with as many links as you can, "
  expect terms_with(8, forbidden: [4]).question() == "{start}without a loop of 4."
  expect terms_with(8, cap: 6).question() == "{start}with at most 6 links at any one point."
  expect terms_with(8, patterns: ["1-2-3"]).question() == "{start}without pattern A."
  expect terms_with(8, forbidden: [3], cap: 3).question()
    == "{start}without a loop of 3, and with at most 3 links at any one point."
  expect terms_with(8, forbidden: [3, 5], cap: 4, patterns: ["1-2-3", "1-2 3-4", "1-2-3-4"])
      .question()
    == "{start}without a loop of 3 or 5, with at most 4 links at any one point, and without pattern A, B or C."
}
