// Builds a network as people number it. Each word is a route, so "1-2-3-1 4-5" is a triangle and a
// separate link.
pub fn drawn(points: Int, routes: Str) -> Network {
  var network = Network.unlinked(points)
  for route in routes.words() {
    stops = route.split('-').list().map(stop => (stop.to_int() else panic("not a point")) - 1)
    for i in 1..stops.size { network.toggle(stops[i - 1], stops[i]) }
  }

  network
}

// Each bit of `ticks` stands for one pair, so counting up goes through every network.
pub fn from_bits(points: Int, ticks: u64) -> Network {
  var network = Network.unlinked(points), rest = ticks
  for high in 0..points {
    for low in 0..high {
      if rest % 2 == 1 { network.toggle(low, high) }
      rest /= 2
    }
  }

  network
}

// Every order of the points, for tests that try them all.
pub fn every_order(points: Int) -> List<List<Int>> {
  var orders: List<List<Int>> = [[]]
  for point in 0..points {
    orders =
      orders.flat_map(order => List.filled_by(point + 1, at => order[..at] + [point] + order[at..]))
  }

  orders
}

pub const petersen = "1-2-3-4-5-1 1-6 2-7 3-8 4-9 5-10 6-8-10-7-9-6"

test "a link has no direction, and ticking it again removes it" {
  var network = drawn(5, "4-1-2 5-1")
  expect network.links() == [(0, 1), (0, 3), (0, 4)] and network.link_count() == 3
  expect network.points().map(point => network.degree(point)) == [3, 1, 0, 1, 1]
  network.toggle(0, 3)
  expect network == drawn(5, "2-1-5")
}

test "the links that are counted are the ones that are listed" (ticks: u64) {
  network = from_bits(10, ticks)
  expect network.link_count() == network.links().size
}

expect Set.of(every_order(4)).size == 24
expect route_text([0, 9, 3]) == "1–10–4"
