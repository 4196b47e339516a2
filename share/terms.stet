// The mathematical part of a challenge, which never changes once it's posed.
import ./network { Network }

pub const min_points = 4
pub const max_points = 10
pub const shortest_loop = 3
pub const longest_loop = 8
pub const max_bonus = 5
pub const max_patterns = 3
pub const pattern_points = 6

pub type PointCount = Int where min_points <= it <= max_points, "Choose from 4 to 10 points."
pub type LoopLength = Int where shortest_loop <= it <= longest_loop, "Choose loops of 3 to 8."
pub type Bonus = Int where 1 <= it <= max_bonus, "Choose a bonus from 1 to 5."

// A pattern keeps the numbers that its setter drew it with. Its unlinked points don't count.
pub type Pattern = Network where it.rows.size == pattern_points, "Draw a pattern on six points."

pub data Terms {
  points: PointCount,
  forbidden: List<LoopLength>,
  bonus: Bonus,
  cap: Int? = none,  // The most links that any one point may have.
  patterns: List<Pattern> = [],
}
  where not forbidden.is_empty() or cap is not none or not patterns.is_empty(),
    "Forbid a loop, set a cap or draw a pattern.",
    every length in forbidden { length <= points }, "A loop can't need more points than there are.",
    every i in 1..forbidden.size { forbidden[i - 1] < forbidden[i] },
    "List each loop once, shortest first.",
    patterns.size <= max_patterns, "Draw at most three patterns."

// The challenge in one sentence.
pub fn Terms.question(self) -> Text {
  var rules = List<Text>()
  if not @forbidden.is_empty() { rules.push("without a loop of {@lengths()}") }
  if @cap is some(cap) { rules.push("with at most {cap} links at any one point") }
  if not @patterns.is_empty() {
    rules.push("without pattern {listed(List.filled_by(@patterns.size, i => letter(i)), " or ")}")
  }

  "Join up to {@points} points with as many links as you can, {listed(rules, ", and ")}."
}

// The forbidden lengths, as in "3, 4 or 6".
pub fn Terms.lengths(self) -> Text { listed(@forbidden.map(length => "{length}"), " or ") }

// What people call the pattern at this position.
pub fn letter(position: Int) -> Text { "ABC"[position..position + 1] }

fn listed(items: [Text], before_last: Str) -> Text {
  var text = ""
  for i, item in items {
    separator = if i == 0 { "" } else if i == items.size - 1 { before_last } else { ", " }
    text.add("{separator}{item}")
  }

  text
}

expect Terms { points: 8, forbidden: [4], bonus: 2 }.lengths() == "4"
expect Terms { points: 8, forbidden: [3, 4, 6], bonus: 2 }.lengths() == "3, 4 or 6"
