// Why a network can't be entered in a challenge.
import ./loops { is_loop, loop_text }
import ./network { Network }
import ./terms { Terms }

pub type Objection = wrong_points | no_links | forbidden_loop(List<Int>)

// Returns none if the network is a fair entry.
pub fn find(terms: Terms, network: Network) -> Objection? {
  claim (result is none)
    == (network.point_count() == terms.points
      and network.link_count() > 0
      and every points: List<Int> { not is_forbidden_loop(terms, network, points) })
  claim if result is some(:forbidden_loop(points)) { is_forbidden_loop(terms, network, points) }

  if network.point_count() != terms.points { return :wrong_points }
  if network.link_count() == 0 { return :no_links }
  :forbidden_loop(try loops.find_forbidden(network, terms.forbidden))
}

spec fn is_forbidden_loop(terms: Terms, network: Network, points: [Int]) -> Bool {
  is_loop(network, points) and any length in terms.forbidden { points.size == length }
}

pub fn Objection.message(self) -> Text {
  match self {
    :wrong_points => "That network doesn't have this challenge's number of points."
    :no_links => "Link at least one pair of points."
    :forbidden_loop(points) =>
      "That can't be sealed, because {loop_text(points)} is a loop of {points.size}."
  }
}
