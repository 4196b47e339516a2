// A picture of a network.
import ../../share/highlights { Highlight }
import ../../share/network { Network, route_text }
import ./placement { Arrangement, Spot }

// A drawing that's only to look at.
pub view Drawing(network: Network, arrangement: Arrangement = :untangled) {
  live spots = placement.spots(network, arrangement)

  <Picture network={network} spots={@spots} frame="-100 -100 200 200"/>
}

// A network's shape, which fills the drawing. Any unlinked points are set aside below it.
pub view ShapeDrawing(network: Network) {
  live spots = placement.shape_spots(network)

  <Picture network={network} spots={@spots} frame="-100 -120 200 240"/>
}

// A forbidden pattern, without its unlinked points.
pub view PatternDrawing(pattern: Network) {
  live spots = placement.shape_spots(pattern, clearance: placement.pattern_clearance)

  <Picture network={pattern} spots={@spots} frame="-104 -104 208 208" is_pattern={true}/>
}

// An unlinked point is dimmed, or in a pattern, left out.
view Picture(network: Network, spots: [Spot], frame: Str, is_pattern: Bool = false) {
  <svg
    class="drawing"
    class.pattern={is_pattern}
    viewBox={frame}
    role="img"
    aria-label={description(network)}
  >
    <Links network={network} spots={spots}/>
    for point, spot in spots key point {
      is_spare = not network.is_linked(point)
      if is_spare and is_pattern { continue }
      <Point point={point} spot={spot} is_spare={is_spare}/>
    }
  </svg>
}

// A drawing in which pressing two points links or unlinks them.
pub view DrawingBoard(
  network: Network,
  arrangement: Arrangement,
  forbidden: Highlight,
  on.toggle: (Int, Int),
) {
  live spots = placement.spots(network, arrangement)
  var picked: Int? = none

  fn press(point: Int) {
    first = @picked
    @picked = if first is none { point } else { none }
    if first is some(other) and other != point { on.toggle((other, point)) }
  }

  <svg
    class="drawing board"
    viewBox="-100 -100 200 200"
    role="group"
    aria-label="Your drawing"
    on.keydown.escape={@picked = none}
  >
    <Links network={network} spots={@spots} forbidden={forbidden}/>
    for point, spot in @spots key point {
      <Point
        point={point}
        spot={spot}
        is_forbidden={forbidden.points.has(point)}
        role="button"
        tabindex="0"
        aria-label="Point {point + 1}"
        aria-pressed={@picked == point}
        on.click={press(point)}
        on.keydown.enter={press(point)}
        on.keydown.space.prevent={press(point)}
      />
    }
  </svg>
}

pub view ArrangementSwitch(edit arrangement: Arrangement) {
  <div class="segmented" role="group" aria-label="Arrangement">
    for choice in Arrangement.all {
      <button type="button" aria-pressed={choice == @arrangement} on.click={@arrangement = choice}>
        {choice.label}
      </button>
    }
  </div>
}

view Links(network: Network, spots: [Spot], forbidden: Highlight = Highlight {}) {
  <g>
    for (a, b) in network.links() key (a, b) {
      <path
        class="edge"
        class.forbidden={forbidden.has_link(a, b)}
        data-link={route_text([a, b])}
        d="M {spots[a].x.round()} {spots[a].y.round()} L {spots[b].x.round()} {spots[b].y.round()}"
      />
    }
  </g>
}

view Point(point: Int, spot: Spot, is_spare: Bool = false, is_forbidden: Bool = false, ...g) {
  <g
    class="point"
    class.spare={is_spare}
    class.forbidden={is_forbidden}
    transform="translate({spot.x.round()} {spot.y.round()})"
    ...
  >
    <circle r="9"/>
    <text dy=".35em">"{point + 1}"</text>
  </g>
}

fn description(network: Network) -> Text {
  links = network.links().map(((a, b)) => route_text([a, b]))
  if links.is_empty() {
    "{network.point_count()} unlinked points"
  } else {
    "Links {links.join(", ")}"
  }
}
