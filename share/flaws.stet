// Why a challenge's cap or patterns can't be posed. The form says so, and the server refuses them.
import ./shapes { same_shape }
import ./terms { letter, Terms }

pub const lowest_cap = 2

// A point can have one link fewer than there are points, so a higher cap would forbid nothing.
pub fn highest_cap(points: Int) -> Int { points - 2 }

// A pattern is given by its position.
pub type Flaw = cap_out_of_range | too_few_links(Int) | too_many_points(Int) | same_shapes(Int, Int)

pub fn find(terms: Terms) -> Flaw? {
  claim (result is none) == are_within_limits(terms)

  if terms.cap is some(cap) and not (lowest_cap <= cap <= highest_cap(terms.points)) {
    return :cap_out_of_range
  }

  for position, pattern in terms.patterns {
    if pattern.link_count() < 2 { return :too_few_links(position) }
    if pattern.linked_points().size > terms.points { return :too_many_points(position) }
    for earlier in 0..position {
      if shapes.find_renumbering(terms.patterns[earlier], pattern) is not none {
        return :same_shapes(earlier, position)
      }
    }
  }

  none
}

// This doesn't use the limits above, or a mistake there would change the claim too.
spec fn are_within_limits(terms: Terms) -> Bool {
  (if terms.cap is some(cap) { 2 <= cap <= terms.points - 2 } else { true })
    and every i in 0..terms.patterns.size {
      terms.patterns[i].link_count() >= 2
        and range_list(0, 6).count(point => terms.patterns[i].is_linked(point)) <= terms.points
        and every j in 0..i { not same_shape(terms.patterns[j], terms.patterns[i]) }
    }
}

// Tells the setter what to change.
pub fn Flaw.message(self, points: Int) -> Text {
  match self {
    :cap_out_of_range => if highest_cap(points) == lowest_cap {
      "With {points} points, the cap can only be {lowest_cap}."
    } else {
      "With {points} points, choose a cap from {lowest_cap} to {highest_cap(points)}."
    }
    :too_few_links(position) => "Give pattern {letter(position)} at least two links, or remove it."
    :too_many_points(position) => "Pattern {letter(position)} links more than {points} points. Link fewer, or give the challenge more."
    :same_shapes(first, second) =>
      "Patterns {letter(first)} and {letter(second)} have the same shape. Change or remove one."
  }
}
