// Points, and the links between them. Points are numbered from 0 here, and from 1 for people.
import json { Json }
import ./terms { max_points }

// `rows[high][low]` says whether those two points are linked. Each pair has exactly one place in
// that triangle, so there's no way to count a link twice, or to link a point to itself.
pub data Network { rows: List<List<Bool>> }
  where rows.size <= max_points and every high in 0..rows.size { rows[high].size == high }

pub Network is Json

pub fn Network.unlinked(points: Int) -> Network {
  require 0 <= points <= max_points
  claim result.point_count() == points and result.link_count() == 0
  claim every a: Int {
    every b: Int { not result.has_link(a, b) }
  }

  Network { rows: List.filled_by(points, high => List.filled(high, false)) }
}

pub fn Network.point_count(self) -> Int { @rows.size }

pub fn Network.points(self) -> List<Int> {
  claim result == range_list(0, @point_count())

  List.filled_by(@rows.size, point => point)
}

pub fn Network.has_link(self, a: Int, b: Int) -> Bool {
  (low, high) = (min(a, b), max(a, b))
  0 <= low < high < @rows.size and @rows[high][low]
}

// Links two points, or unlinks them if they were linked.
pub fn Network.toggle(edit self, a: Int, b: Int) {
  require 0 <= min(a, b) < max(a, b) < @rows.size
  claim @point_count() == old @point_count()
  claim every p: Int {
    every q: Int {
      (@has_link(p, q) != (old self).has_link(p, q)) == ((p == a and q == b) or (p == b and q == a))
    }
  }

  claim @link_count() == old @link_count() + (if @has_link(a, b) { 1 } else { -1 })

  (low, high) = (min(a, b), max(a, b))
  @rows[high][low] = not @rows[high][low]
}

// Places and scores rest on this. It counts each pair of points that's linked, once.
pub fn Network.link_count(self) -> Int {
  claim result == range_list(0, @point_count()).sum(high => @links_below(high))

  prove every high in 0..@rows.size {
    @rows[high].count(is_linked => is_linked) == @links_below(high)
  } by {
    prove every n in 0..=high {
      @rows[high][..n].count(is_linked => is_linked)
        == range_list(0, high)[..n].count(low => @has_link(low, high))
    }
  }

  @rows.sum(row => row.count(is_linked => is_linked))
}

pub spec fn Network.links_below(self, high: Int) -> Int {
  range_list(0, high).count(low => @has_link(low, high))
}

// Each link once, with its lower point first.
pub fn Network.links(self) -> List<(Int, Int)> {
  claim every low: Int {
    every high: Int {
      result.has((low, high)) == (low < high and @has_link(low, high))
    }
  }

  var found = List<(Int, Int)>()
  for low in 0..@rows.size {
    for high in low + 1..@rows.size {
      invariant every a: Int {
        every b: Int {
          found.has((a, b)) == (a < b and @has_link(a, b) and (a < low or (a == low and b < high)))
        }
      }

      if @has_link(low, high) { found.push((low, high)) }
    }
  }

  found
}

// How many links a point has.
pub fn Network.degree(self, point: Int) -> Int { @points().count(other => @has_link(point, other)) }

pub fn Network.is_linked(self, point: Int) -> Bool {
  claim result == any other: Int { @has_link(point, other) }

  @points().any(other => @has_link(point, other))
}

pub fn Network.linked_points(self) -> List<Int> { @points().filter(point => @is_linked(point)) }

// Adding up the degrees counts every link at both of its ends.
pub proof fn each_link_has_two_ends(network: Network) {
  claim 2 * network.link_count()
    == range_list(0, network.point_count()).sum(point => network.degree(point))

  points = range_list(0, network.point_count())
  prove every point in points {
    network.links_below(point) == points.sum(low => network.link_down(point, low))
      and network.degree(point)
        == network.links_below(point) + points.sum(high => network.link_down(high, point))
  } by {
    prove every n in 0..=points.size {
      points[..n].sum(low => network.link_down(point, low))
        == points[..min(n, point)].count(low => network.has_link(low, point))
    }

    prove every n in 0..=points.size {
      points[..n].count(other => network.has_link(point, other))
        == points[..n].sum(low => network.link_down(point, low))
          + points[..n].sum(high => network.link_down(high, point))
    }
  }

  sum_by_rows_or_columns(
    points,
    points,
    (high, low) => network.link_down(high, low),
    high => network.links_below(high),
    low => network.degree(low) - network.links_below(low),
  )
}

spec fn Network.link_down(self, high: Int, low: Int) -> Int {
  Int(low < high and @has_link(low, high))
}

// Names the points of a link or a loop for people, as in "1–4–2".
pub fn route_text(points: [Int]) -> Text { points.map(point => "{point + 1}").join("–") }
