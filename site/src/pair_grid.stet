// A triangle of checkboxes, with one for each pair of points.
import ../../share/highlights { Highlight }
import ../../share/network { Network }

// `name` tells this grid from the others on its screen, if there are any.
pub view PairGrid(
  network: Network,
  forbidden: Highlight = Highlight {},
  name: Text? = none,
  on.toggle: (Int, Int),
) {
  live heading = name else "Pairs to link"
  live suffix = name.map(it => " in {it}") else ""

  <div class="card pairs" role="group" aria-label={@heading} style.--points={network.point_count()}>
    <h2>{@heading}</h2>
    for high in 1..network.point_count() {
      <span class="row-number">"{high + 1}"</span>
      for low in 0..high {
        <input
          type="checkbox"
          class.forbidden={forbidden.has_link(low, high)}
          aria-label="Link {low + 1} and {high + 1}{@suffix}"
          title="{low + 1}–{high + 1}"
          checked={network.has_link(low, high)}
          on.change={on.toggle((low, high))}
          data-never-store=""
        />
      }
    }
    <span class="row-number"></span>
    for low in 1..network.point_count() { <span>"{low}"</span> }
  </div>
}
