// The points and links of a network that break a rule.
import ./network { Network }
import ./objections { Objection }
import ./patterns { is_copy }
import ./terms { Terms }

// Each link has its lower point first.
pub data Highlight { points: List<Int> = [], links: List<(Int, Int)> = [] }

pub fn Highlight.has_link(self, a: Int, b: Int) -> Bool { @links.has((min(a, b), max(a, b))) }

pub fn of(objection: Objection, terms: Terms, network: Network) -> Highlight {
  match objection {
    :wrong_points | :no_links => Highlight {}
    :forbidden_loop(points) => Highlight {
      points,
      links: network.links().filter(((a, b)) => is_on_loop(points, a, b)),
    }
    :over_cap(point, _, _) => Highlight {
      points: [point],
      links: network.links().filter(((a, b)) => a == point or b == point),
    }
    :forbidden_pattern(position, matches) => of_copy(terms.patterns[position], network, matches)
  }
}

// A link that cuts across the loop isn't part of it.
fn is_on_loop(points: [Int], a: Int, b: Int) -> Bool {
  (some(i), some(j)) = (points.find(a), points.find(b)) else return false
  gap = (i - j).abs()
  gap == 1 or gap == points.size - 1
}

fn of_copy(pattern: Network, network: Network, matches: [Int?]) -> Highlight {
  claim if is_copy(pattern, network, matches) { shows_just(result, pattern, matches) }

  links = network.links().filter(((a, b)) => is_in_copy(pattern, matches, a, b))
  prove every a: Int {
    every b: Int {
      links.has((a, b)) == (a < b and network.has_link(a, b) and is_in_copy(pattern, matches, a, b))
    }
  }

  prove if is_copy(pattern, network, matches) {
    every p in 0..matches.size {
      if matches[p] is some(a) { matches.find(a) == p }
    }
  }

  Highlight { points: network.points().filter(point => matches.has(point)), links }
}

// A link isn't part of a copy just because both of its points are.
fn is_in_copy(pattern: Network, matches: [Int?], a: Int, b: Int) -> Bool {
  (some(p), some(q)) = (matches.find(a), matches.find(b)) else return false
  pattern.has_link(p, q)
}

// The highlight has the matched points, a link for each of the pattern's, and nothing else.
spec fn shows_just(shown: Highlight, pattern: Network, matches: [Int?]) -> Bool {
  (every point: Int { shown.points.has(point) == matches.has(point) })
    and (every p in 0..matches.size {
      every q in 0..matches.size {
        if matches[p] is some(a) and matches[q] is some(b) {
          shown.has_link(a, b) == pattern.has_link(p, q)
        }
      }
    })
    and every link in shown.links { matches.has(link.0) and matches.has(link.1) }
}

pub proof fn a_patterns_highlight_is_a_copy(
  terms: Terms,
  network: Network,
  position: Int,
  matches: List<Int?>,
) {
  require objections.find(terms, network) == Objection.forbidden_pattern(position, matches)
  claim is_copy(terms.patterns[position], network, matches)
  claim shows_just(
    of(:forbidden_pattern(position, matches), terms, network),
    terms.patterns[position],
    matches,
  )
}

pub proof fn a_caps_highlight_is_one_points_links(
  terms: Terms,
  network: Network,
  point: Int,
  links: Int,
  cap: Int,
) {
  spec shown = of(:over_cap(point, links, cap), terms, network)
  claim shown.points == [point]
  claim every a: Int {
    every b: Int {
      shown.has_link(a, b) == (network.has_link(a, b) and (a == point or b == point))
    }
  }
}
