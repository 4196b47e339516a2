// The mathematical part of a challenge, which never changes once it's posed.

pub const min_points = 4
pub const max_points = 10
pub const shortest_loop = 3
pub const longest_loop = 8
pub const max_bonus = 5

pub type PointCount = Int where min_points <= it <= max_points, "Choose from 4 to 10 points."
pub type LoopLength = Int where shortest_loop <= it <= longest_loop, "Choose loops of 3 to 8."
pub type Bonus = Int where 1 <= it <= max_bonus, "Choose a bonus from 1 to 5."

pub data Terms { points: PointCount, forbidden: List<LoopLength>, bonus: Bonus }
  where not forbidden.is_empty(), "Forbid at least one loop.",
    every length in forbidden { length <= points }, "A loop can't need more points than there are.",
    every i in 1..forbidden.size { forbidden[i - 1] < forbidden[i] },
    "List each loop once, shortest first."

// The challenge in one sentence.
pub fn Terms.question(self) -> Text {
  "Join up to {@points} points with as many links as you can, without a loop of {@lengths()}."
}

// The forbidden lengths, as in "3, 4 or 6".
pub fn Terms.lengths(self) -> Text {
  var text = ""
  for i, length in @forbidden {
    separator = if i == 0 { "" } else if i == @forbidden.size - 1 { " or " } else { ", " }
    text.add("{separator}{length}")
  }

  text
}

expect Terms { points: 8, forbidden: [4], bonus: 2 }.lengths() == "4"
expect Terms { points: 8, forbidden: [3, 4, 6], bonus: 2 }.lengths() == "3, 4 or 6"
