// Why a network can't be entered in a challenge.
import ./loops { is_loop, loop_text }
import ./network { Network }
import ./patterns { contains, is_copy }
import ./terms { letter, Terms }

pub type Objection =
  | wrong_points
  | no_links
  | forbidden_loop(List<Int>)
  | over_cap(point: Int, links: Int, cap: Int)
  | forbidden_pattern(position: Int, matches: List<Int?>)

// Returns none if the network is a fair entry. If it breaks several rules, this gives a loop, or
// else the first point that's over the cap, or else the first pattern.
pub fn find(terms: Terms, network: Network) -> Objection? {
  spec is_drawn = network.point_count() == terms.points and network.link_count() > 0
  spec keeps_loops = every points: List<Int> { not is_forbidden_loop(terms, network, points) }
  spec is_capped = keeps_cap(terms, network)
  spec is_clear = keeps_patterns(terms, network)
  claim (result is none) == (is_drawn and keeps_loops and is_capped and is_clear)
  claim (result is some(:wrong_points)) == (network.point_count() != terms.points)
  claim (result is some(:forbidden_loop(_))) == (is_drawn and not keeps_loops)
  claim (result is some(:over_cap(_, _, _))) == (is_drawn and keeps_loops and not is_capped)
  claim (result is some(:forbidden_pattern(_, _)))
    == (is_drawn and keeps_loops and is_capped and not is_clear)

  claim if result is some(:forbidden_loop(points)) { is_forbidden_loop(terms, network, points) }
  claim if result is some(:over_cap(point, links, cap)) {
    is_first_over_cap(terms, network, point, links, cap)
  }

  claim if result is some(:forbidden_pattern(position, matches)) {
    is_first_pattern(terms, network, position, matches)
  }

  if network.point_count() != terms.points { return :wrong_points }
  if network.link_count() == 0 { return :no_links }
  if loops.find_forbidden(network, terms.forbidden) is some(points) {
    return :forbidden_loop(points)
  }

  if first_over_cap(terms, network) is some(objection) { return objection }
  first_pattern(terms, network)
}

fn first_over_cap(terms: Terms, network: Network) -> Objection? {
  claim match result {
    none => keeps_cap(terms, network)
    some(:over_cap(point, links, cap)) =>
      is_first_over_cap(terms, network, point, links, cap) and not keeps_cap(terms, network)
    else => false
  }

  cap = try terms.cap
  for point in 0..network.point_count() {
    links = network.degree(point)
    if links > cap { return :over_cap(point, links, cap) }
  }

  none
}

fn first_pattern(terms: Terms, network: Network) -> Objection? {
  claim match result {
    none => keeps_patterns(terms, network)
    some(:forbidden_pattern(position, matches)) =>
      is_first_pattern(terms, network, position, matches) and not keeps_patterns(terms, network)
    else => false
  }

  for position, pattern in terms.patterns {
    if patterns.find_copy(pattern, network) is some(matches) {
      return :forbidden_pattern(position, matches)
    }
  }

  none
}

spec fn is_forbidden_loop(terms: Terms, network: Network, points: [Int]) -> Bool {
  is_loop(network, points) and any length in terms.forbidden { points.size == length }
}

spec fn keeps_cap(terms: Terms, network: Network) -> Bool {
  cap = terms.cap else return true
  every point in 0..network.point_count() { links_at(network, point) <= cap }
}

spec fn is_first_over_cap(
  terms: Terms,
  network: Network,
  point: Int,
  links: Int,
  cap: Int,
) -> Bool {
  terms.cap == cap
    and links == links_at(network, point)
    and links > cap
    and every earlier in 0..point { links_at(network, earlier) <= cap }
}

spec fn keeps_patterns(terms: Terms, network: Network) -> Bool {
  every pattern in terms.patterns { not contains(network, pattern) }
}

spec fn is_first_pattern(terms: Terms, network: Network, position: Int, matches: [Int?]) -> Bool {
  0 <= position < terms.patterns.size
    and is_copy(terms.patterns[position], network, matches)
    and every earlier in 0..position { not contains(network, terms.patterns[earlier]) }
}

// This doesn't call `degree`, or a mistake there would change the claims too.
spec fn links_at(network: Network, point: Int) -> Int {
  range_list(0, network.point_count()).count(other => network.has_link(point, other))
}

pub fn Objection.message(self) -> Text {
  match self {
    :wrong_points => "That network doesn't have this challenge's number of points."
    :no_links => "Link at least one pair of points."
    :forbidden_loop(points) =>
      "That can't be sealed, because {loop_text(points)} is a loop of {points.size}."
    :over_cap(point, links, cap) =>
      "That can't be sealed, because point {point + 1} has {links} links, and the cap is {cap}."
    :forbidden_pattern(position, matches) => "That can't be sealed, because it contains pattern {letter(position)}: {matches_text(matches)}."
  }
}

// Says which point stands for which, as in "its 1 is your 5, its 2 is your 3".
pub fn matches_text(matches: [Int?]) -> Text {
  var pairs = List<Text>()
  for point, matched in matches {
    if matched is some(yours) { pairs.push("its {point + 1} is your {yours + 1}") }
  }

  pairs.join(", ")
}
