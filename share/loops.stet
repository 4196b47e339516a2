// Finding a forbidden loop. The page uses this to highlight one, and the server to refuse it.
import ./network { Network, route_text }
import ./terms { LoopLength }

// A path is a list of different points, each linked to the next.
spec fn is_path(network: Network, points: [Int]) -> Bool {
  (every i in 0..points.size {
    every j in 0..i { points[j] != points[i] }
  }) and (every i in 1..points.size { network.has_link(points[i - 1], points[i]) })
}

// A loop is a path of three or more points, whose last is linked to its first.
pub spec fn is_loop(network: Network, points: [Int]) -> Bool {
  points.size >= 3
    and is_path(network, points)
    and network.has_link(points[points.size - 1], points[0])
}

pub spec fn begins_with(points: [Int], start: [Int]) -> Bool {
  start.size <= points.size and every i in 0..start.size { points[i] == start[i] }
}

// Returns the points of a loop that has one of these lengths, or none if there's no such loop.
pub fn find_forbidden(network: Network, lengths: [LoopLength]) -> List<Int>? {
  claim if result is some(found) {
    is_loop(network, found) and any length in lengths { found.size == length }
  }

  claim if result is none {
    every length in lengths {
      every points: List<Int> { not (is_loop(network, points) and points.size == length) }
    }
  }

  for length in lengths {
    if find(network, length) is some(found) { return found }
  }

  none
}

fn find(network: Network, length: LoopLength) -> List<Int>? {
  claim if result is some(found) { is_loop(network, found) and found.size == length }
  claim if result is none {
    every points: List<Int> { not (is_loop(network, points) and points.size == length) }
  }

  for start in 0..network.point_count() {
    if complete(network, length, [start]) is some(found) { return found }
  }

  none
}

// Tries every way to continue `path` into a loop of this length.
fn complete(network: Network, length: LoopLength, path: [Int]) -> List<Int>? {
  proved require 1 <= path.size <= length and is_path(network, path)
  claim if result is some(found) { is_loop(network, found) and found.size == length }
  claim if result is none {
    every points: List<Int> {
      not (is_loop(network, points) and points.size == length and begins_with(points, path))
    }
  }

  claim terminates
  decreases length - path.size

  last = path[path.size - 1]
  if path.size == length {
    return if network.has_link(last, path[0]) { path } else { none }
  }

  for next in 0..network.point_count() {
    if not network.has_link(last, next) or path.has(next) { continue }

    // allow(deep-input): Each call adds a point to the path, which never has more than eight.
    if complete(network, length, path + [next]) is some(found) { return found }
  }

  none
}

// Names a loop for people, as in "1–4–2–1".
pub fn loop_text(points: [Int]) -> Text {
  require not points.is_empty()

  route_text(points + [points[0]])
}
