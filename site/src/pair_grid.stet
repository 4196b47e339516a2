// A triangle of checkboxes, with one for each pair of points.
import ../../share/highlights { Highlight }
import ../../share/network { Network }

pub view PairGrid(network: Network, forbidden: Highlight, on.toggle: (Int, Int)) {
  <div
    class="card pairs"
    role="group"
    aria-labelledby="pairs-heading"
    style.--points={network.point_count()}
  >
    <h2 id="pairs-heading">"Pairs to link"</h2>
    for high in 1..network.point_count() {
      <span class="row-number">"{high + 1}"</span>
      for low in 0..high {
        <input
          type="checkbox"
          class.forbidden={forbidden.has_link(low, high)}
          aria-label="Link {low + 1} and {high + 1}"
          title="{low + 1}–{high + 1}"
          checked={network.has_link(low, high)}
          on.change={on.toggle((low, high))}
          data-never-store=""
        />
      }
    }
    <span class="row-number"></span>
    for low in 1..network.point_count() { <span>"{low}"</span> }
  </div>
}
