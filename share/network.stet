// Points, and the links between them. Points are numbered from 0 here, and from 1 for people.
import json { Json }
import ./terms { max_points }

// `rows[high][low]` says whether those two points are linked. Each pair has exactly one place in
// that triangle, so there's no way to count a link twice, or to link a point to itself.
pub data Network { rows: List<List<Bool>> }
  where rows.size <= max_points and every high in 0..rows.size { rows[high].size == high }

pub Network is Json

pub fn Network.unlinked(points: Int) -> Network {
  require 0 <= points <= max_points

  Network { rows: List.filled_by(points, high => List.filled(high, false)) }
}

pub fn Network.point_count(self) -> Int { @rows.size }

pub fn Network.points(self) -> List<Int> {
  claim result == range_list(0, @point_count())

  List.filled_by(@rows.size, point => point)
}

pub fn Network.has_link(self, a: Int, b: Int) -> Bool {
  (low, high) = (min(a, b), max(a, b))
  0 <= low < high < @rows.size and @rows[high][low]
}

// Links two points, or unlinks them if they were linked.
pub fn Network.toggle(edit self, a: Int, b: Int) {
  require 0 <= min(a, b) < max(a, b) < @rows.size

  (low, high) = (min(a, b), max(a, b))
  @rows[high][low] = not @rows[high][low]
}

pub fn Network.link_count(self) -> Int { @rows.sum(row => row.count(is_linked => is_linked)) }

// Each link once, with its lower point first.
pub fn Network.links(self) -> List<(Int, Int)> {
  var found = List<(Int, Int)>()
  for low in 0..@rows.size {
    for high in low + 1..@rows.size {
      if @has_link(low, high) { found.push((low, high)) }
    }
  }

  found
}

// How many links a point has.
pub fn Network.degree(self, point: Int) -> Int { @points().count(other => @has_link(point, other)) }

// Names the points of a link or a loop for people, as in "1–4–2".
pub fn route_text(points: [Int]) -> Text { points.map(point => "{point + 1}").join("–") }
