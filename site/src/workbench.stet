// Where a member builds a network, and seals it.
import icons { Icon }
import storage
import extra/undo
import ../../share/loops { loop_text }
import ../../share/network { Network }
import ../../share/terms { Terms }
import ../../src/challenges { Challenge }
import ../../src/entries { Entry }
import ./drawing { ArrangementSwitch, Drawing, DrawingBoard }
import ./envelope { Envelope }
import ./pair_grid { PairGrid }
import ./placement { Arrangement }

// Work that isn't sealed stays on this device, until the member signs out.
fn sketch_key(challenge_id: Str) -> Text { "sketch {challenge_id}" }

pub view Workbench(challenge: Challenge, entry: Entry?) {
  live sketch = storage.slot<Network?>(sketch_key(challenge.id), none)
  live blank = Network.unlinked(challenge.terms.points)
  live network = @sketch.value else entry?.network else @blank
  live forbidden = loops.find_forbidden(@network, challenge.terms.forbidden)
  var history = undo.History<Network>.new()
  var arrangement = Arrangement.circle

  fn show(take next: Network) {
    @history.record(@network)
    @sketch.set(next)
  }

  fn toggle(pair: (Int, Int)) {
    var next = copy @network
    next.toggle(pair.0, pair.1)
    show(next)
  }

  fn step_back() {
    var earlier = copy @network
    if @history.undo(edit earlier) { @sketch.set(earlier) }
  }

  <div class="workbench">
    <div class="card stack sheet">
      <div class="row">
        <ArrangementSwitch arrangement={edit @arrangement}/>
        <button
          class="ghost small end"
          aria-label="Undo"
          disabled={not @history.can_undo()}
          on.click={step_back()}
        >
          <Icon name={icons.undo_2}/>
          <span class="wide-only">"Undo"</span>
        </button>
        <button
          class="ghost small"
          aria-label="Clear"
          disabled={@network == @blank}
          on.click={show(@blank)}
        >
          <Icon name={icons.eraser}/>
          <span class="wide-only">"Clear"</span>
        </button>
      </div>
      <div class="paper">
        <DrawingBoard
          network={@network}
          arrangement={@arrangement}
          forbidden={@forbidden else []}
          on.toggle={toggle(value)}
        />
      </div>
      <Verdict terms={challenge.terms} links={@network.link_count()} forbidden={@forbidden}/>
    </div>
    <div class="stack">
      <PairGrid network={@network} forbidden={@forbidden else []} on.toggle={toggle(value)}/>
      if challenge.may_enter {
        <Envelope
          challenge_id={challenge.id}
          entry={entry}
          network={@network}
          on.sealed={if @sketch.value == value { @sketch.set(none) }}
          on.load={show(value)}
        />
      } else {
        <p class="alert">"You posed this challenge, so you can try it here but not enter it."</p>
      }
    </div>
  </div>
}

// What was on the workbench at closing, if that isn't the member's entry.
pub view LeftoverSketch(challenge_id: Text, entry: Entry?) {
  live sketch = storage.slot<Network?>(sketch_key(challenge_id), none)

  if @sketch.value is some(network) and network.link_count() > 0 and network != entry?.network {
    <aside class="card leftover">
      <Drawing network={network} arrangement={:circle}/>
      <div>
        <h2>"This drawing wasn't entered"</h2>
        <p class="muted">
          "It wasn't sealed when the challenge closed. It stays on this device until you sign out."
        </p>
      </div>
    </aside>
  }
}

view Verdict(terms: Terms, links: Int, forbidden: List<Int>?) {
  <p class="verdict" role="status">
    <strong>{links.with_noun("link", "links")}</strong>
    if forbidden is some(points) {
      <span class="danger">"Forbidden loop of {points.size}: {loop_text(points)}"</span>
    } else if links == 0 {
      <span class="muted">"Tick a pair, or press two points."</span>
    } else {
      <span class="success">"No loop of {terms.lengths()}"</span>
    }
  </p>
}
