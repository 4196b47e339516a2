// Where a drawing puts each point. The middle of the drawing is (0, 0).
import random
import ../../share/network { Network }

pub data Spot { x: F64, y: F64 }

pub table Arrangement | label: Str {
  circle              | "Circle"
  untangled           | "Untangled"
}

// No point is further than this from the middle, across or down.
const reach = 84.0

// A point that's nearer than this to someone else's link would seem to be on it.
const usual_clearance = 13.0
pub const pattern_clearance = 22.0  // Its points are drawn larger.

// How far down a shape's unlinked points are, and how far apart.
const spare_row = 110.0
const spare_gap = 22.0

const full_turn = 6.283185307179586
const attempts = 12
const rounds = 60

pub fn spots(network: Network, arrangement: Arrangement) -> List<Spot> {
  match arrangement {
    :circle => circle(network.point_count())
    :untangled => untangle(network, usual_clearance)
  }
}

// The linked points are untangled as if there were no others, so that they're centered and fill the
// drawing. The unlinked ones go in a row below that.
pub fn shape_spots(network: Network, clearance: F64 = usual_clearance) -> List<Spot> {
  linked = network.linked_points()
  spare = network.points().filter(point => not linked.has(point))
  var placed = List.filled(network.point_count(), Spot { x: 0.0, y: 0.0 })
  for i, spot in fitted(untangle(just(network, linked), clearance)) { placed[linked[i]] = spot }
  for i, point in spare {
    placed[point] = Spot { x: spare_gap * (F64(i) - F64(spare.size - 1) / 2.0), y: spare_row }
  }

  placed
}

// The network of those points alone, numbered by their positions.
fn just(network: Network, points: [Int]) -> Network {
  Network {
    rows: List.filled_by(
      points.size,
      high => points[..high].map(low => network.has_link(low, points[high])),
    ),
  }
}

// The first point is at the top, and the rest follow clockwise.
fn circle(count: Int) -> List<Spot> {
  List.filled_by(count, point => {
    angle = full_turn * F64(point) / F64(count)
    Spot { x: reach * angle.sin(), y: -reach * angle.cos() }
  })
}

// Lets the points settle from several starts, and keeps the legible drawing with fewest crossings.
// The seed is fixed, so that a network is always drawn in the same way.
fn untangle(network: Network, clearance: F64) -> List<Spot> {
  wanted = steps_between(network)
  var shuffler = random.new(1), candidates = List<List<Spot>>()
  for _ in 0..attempts {
    var start = circle(network.point_count())
    if not candidates.is_empty() { shuffler.shuffle(edit start) }
    candidates.push(fitted(settled(start, wanted)))
  }

  candidates.retain(candidate => is_legible(network, candidate, clearance: clearance))
  candidates.min_by(candidate => crossings(network, candidate)) else circle(network.point_count())
}

// How many links it takes to get from each point to each other. Points with no route between them
// count as the furthest apart, which sets them to one side.
fn steps_between(network: Network) -> List<List<Int>> {
  (points, no_route) = (network.points(), network.point_count())
  var steps = points.map(a => points.map(b => if a == b {
    0
  } else if network.has_link(a, b) {
    1
  } else {
    no_route
  }))

  for via in points {
    for a in points {
      for b in points {
        steps[a][b] = min(steps[a][b], steps[a][via] + steps[via][b])
      }
    }
  }

  furthest = max(2, steps.flat_map(row => row.filter(count => count < no_route)).max() else 0)
  steps.map(row => row.map(count => min(count, furthest)))
}

// Moves each point, again and again, until its distances are close to those that are wanted.
fn settled(start: [Spot], wanted: [List<Int>]) -> List<Spot> {
  var placed: List<Spot> = start
  for _ in 0..rounds {
    for point in 0..placed.size { placed[point] = best_spot(placed, point, wanted[point]) }
  }

  placed
}

// The average of where the others would like this point to be. Its neighbors have the most say.
fn best_spot(placed: [Spot], point: Int, steps: [Int]) -> Spot {
  here = placed[point]
  var x = 0.0, y = 0.0, total_weight = 0.0
  for other, there in placed {
    if other == point { continue }
    wanted = F64(steps[other])
    weight = 1.0 / (wanted * wanted)
    stretch = wanted / max(here.distance_to(there), 0.001)
    x += weight * (there.x + (here.x - there.x) * stretch)
    y += weight * (there.y + (here.y - there.y) * stretch)
    total_weight += weight
  }

  Spot { x: x / total_weight, y: y / total_weight }
}

// Centers the points, and scales them to fill the drawing.
fn fitted(placed: [Spot]) -> List<Spot> {
  (xs, ys) = (placed.map(spot => spot.x), placed.map(spot => spot.y))
  (left, right) = (xs.min() else 0.0, xs.max() else 0.0)
  (top, bottom) = (ys.min() else 0.0, ys.max() else 0.0)
  scale = 2.0 * reach / max(right - left, bottom - top)
  placed.map(spot => Spot {
    x: (spot.x - (left + right) / 2.0) * scale,
    y: (spot.y - (top + bottom) / 2.0) * scale,
  })
}

fn is_legible(network: Network, placed: [Spot], clearance: F64 = usual_clearance) -> Bool {
  (points, links) = (network.points(), network.links())
  points.all(p => {
    points.all(q => p == q or placed[p].distance_to(placed[q]) >= 2.0 * clearance)
      and links.all(
        ((a, b)) => p == a
          or p == b
          or placed[p].distance_to_link(placed[a], placed[b]) >= clearance
      )
  })
}

fn crossings(network: Network, placed: [Spot]) -> Int {
  lines = network.links().map(((a, b)) => (placed[a], placed[b]))
  lines.sum(one => lines.count(other => separates(one, other) and separates(other, one))) / 2
}

// Whether the two ends are on opposite sides of the line.
fn separates(line: (Spot, Spot), ends: (Spot, Spot)) -> Bool {
  ends.0.side_of(line.0, line.1) * ends.1.side_of(line.0, line.1) < 0.0
}

fn Spot.side_of(self, a: Spot, b: Spot) -> F64 {
  (b.x - a.x) * (@y - a.y) - (b.y - a.y) * (@x - a.x)
}

fn Spot.distance_to(self, other: Spot) -> F64 {
  (across, down) = (@x - other.x, @y - other.y)
  (across * across + down * down).sqrt()
}

fn Spot.distance_to_link(self, a: Spot, b: Spot) -> F64 {
  (across, down) = (b.x - a.x, b.y - a.y)
  along = ((@x - a.x) * across + (@y - a.y) * down) / (across * across + down * down)
  nearest = along.clamp(0.0, 1.0)
  @distance_to(Spot { x: a.x + across * nearest, y: a.y + down * nearest })
}
