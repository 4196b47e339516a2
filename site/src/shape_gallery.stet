// A card for each shape that was found, which opens to show why its entries count as the same.
import icons { Icon }
import locale
import widgets/dialog
import ../../share/shapes
import ../../share/wording { shown_name }
import ../../src/results { Placing }
import ./drawing { Drawing, ShapeDrawing }

pub view ShapeGallery(placings: List<Placing>) {
  live shape_count = placings.map(it => it.shape).max() else 0

  <div class="gallery">
    for shape in 1..=@shape_count {
      <ShapeCard finders={placings.filter(it => it.shape == shape)}/>
    }
  </div>
}

view ShapeCard(finders: List<Placing>) {
  live names = locale.list(finders.map(it => shown_name(it.name)))
  var is_open = false

  first = finders.first() else return

  <button class="plain card tile" class.unique={first.has_bonus} on.click={@is_open = true}>
    <ShapeDrawing network={first.network}/>
    <strong>{first.links.with_noun("link", "links")}</strong>
    if first.has_bonus {
      <span class="gold"><Icon name={icons.sparkles}/>" Only {@names}"</span>
    } else {
      <span class="muted">{@names}</span>
    }
  </button>
  if @is_open {
    <dialog.Dialog
      class="comparison"
      aria-label="Entries with this shape"
      on.close={@is_open = false}
    >
      <div class="stack">
        if first.has_bonus {
          <h2>"Nobody else found this shape"</h2>
          <div class="pair">
            <AsSealed placing={first}/>
            <figure>
              <ShapeDrawing network={first.network}/><figcaption>"Untangled"</figcaption>
            </figure>
          </div>
        } else {
          <h2>"{finders.size} entries have this shape"</h2>
          <Comparison first={first} others={finders[1..]}/>
        }
        <div class="row"><button class="end" on.click={@is_open = false}>"Close"</button></div>
      </div>
    </dialog.Dialog>
  }
}

// This starts with the reader's own entry, if that's among the others.
view Comparison(first: Placing, others: [Placing]) {
  var chosen: Int = others.find_where(it => it.is_mine) else 0

  if others.size > 1 {
    <label>
      "Compare {shown_name(first.name)}'s with"
      <select value={edit @chosen}>
        for i, other in others { <option value={i}>{shown_name(other.name)}</option> }
      </select>
    </label>
  }

  second = others.get(@chosen) else return
  numbers = shapes.find_renumbering(first.network, second.network)
    else panic("judging gave them the same shape")

  <div class="pair"><AsSealed placing={first}/><AsSealed placing={second}/></div>
  <p>
    "Renumber {shown_name(first.name)}'s points like this, "
    "and you get {shown_name(second.name)}'s entry."
  </p>
  <ul class="renumbering">
    for point, number in numbers key point {
      <li class="badge">"{point + 1} → {number + 1}"</li>
    }
  </ul>
}

view AsSealed(placing: Placing) {
  <figure>
    <Drawing network={placing.network} arrangement={:circle}/>
    <figcaption>"As {shown_name(placing.name)} sealed it"</figcaption>
  </figure>
}
