// Where a member builds a network, and seals it.
import icons { Icon }
import extra/undo
import ../../share/highlights { Highlight }
import ../../share/loops { loop_text }
import ../../share/network { Network }
import ../../share/objections { matches_text, Objection }
import ../../share/terms { letter, Terms }
import ../../src/challenges { Challenge }
import ../../src/entries { Entry }
import ./drawing { ArrangementSwitch, Drawing, DrawingBoard }
import ./envelope { Envelope }
import ./pair_grid { PairGrid }
import ./placement { Arrangement }
import ./unsealed_work { unsealed_drawing }

pub view Workbench(challenge: Challenge, entry: Entry?) {
  live unsealed = unsealed_drawing(challenge.id)
  live blank = Network.unlinked(challenge.terms.points)

  // With `@unsealed.value` written straight into `network`, Stet 56's build wrongly refuses the
  // claims of `people.set_disabled`.
  live drawing = @unsealed.value
  live network = @drawing else entry?.network else @blank
  live objection = objections.find(challenge.terms, @network)
  live forbidden = @objection.map(it => highlights.of(it, challenge.terms, @network))
    else Highlight {}
  var history = undo.History<Network>.new()
  var arrangement = Arrangement.circle

  fn show(take next: Network) {
    @history.record(@network)
    @unsealed.set(next)
  }

  fn toggle(pair: (Int, Int)) {
    var next = copy @network
    next.toggle(pair.0, pair.1)
    show(next)
  }

  fn step_back() {
    var earlier = copy @network
    if @history.undo(edit earlier) { @unsealed.set(earlier) }
  }

  <div class="workbench">
    <div class="card stack sheet">
      <div class="row">
        <ArrangementSwitch arrangement={edit @arrangement}/>
        <button
          class="ghost small end"
          aria-label="Undo"
          disabled={not @history.can_undo()}
          on.click={step_back()}
        >
          <Icon name={icons.undo_2}/>
          <span class="wide-only">"Undo"</span>
        </button>
        <button
          class="ghost small"
          aria-label="Clear"
          disabled={@network == @blank}
          on.click={show(@blank)}
        >
          <Icon name={icons.eraser}/>
          <span class="wide-only">"Clear"</span>
        </button>
      </div>
      <div class="paper">
        <DrawingBoard
          network={@network}
          arrangement={@arrangement}
          forbidden={@forbidden}
          on.toggle={toggle(value)}
        />
      </div>
      <Verdict terms={challenge.terms} links={@network.link_count()} objection={@objection}/>
    </div>
    <div class="stack">
      <PairGrid network={@network} forbidden={@forbidden} on.toggle={toggle(value)}/>
      if challenge.may_enter {
        <Envelope
          challenge_id={challenge.id}
          entry={entry}
          network={@network}
          objection={@objection}
          on.sealed={if @drawing == value { @unsealed.set(none) }}
          on.load={show(value)}
        />
      } else {
        <p class="alert">"You posed this challenge, so you can try it here but not enter it."</p>
      }
    </div>
  </div>
}

// What was on the workbench at closing, if that isn't the member's entry.
pub view LeftoverDrawing(challenge_id: Text, entry: Entry?) {
  live unsealed = unsealed_drawing(challenge_id)

  if @unsealed.value is some(network) and network.link_count() > 0 and network != entry?.network {
    <aside class="card leftover">
      <Drawing network={network} arrangement={:circle}/>
      <div>
        <h2>"This drawing wasn't entered"</h2>
        <p class="muted">
          "It wasn't sealed when the challenge closed. It stays on this device until you sign out."
        </p>
      </div>
    </aside>
  }
}

view Verdict(terms: Terms, links: Int, objection: Objection?) {
  <p class="verdict" class.roomy={not terms.patterns.is_empty()} role="status">
    <strong>{links.with_noun("link", "links")}</strong>
    match objection {
      none => if terms.cap is none and terms.patterns.is_empty() {
        <span class="success">"No loop of {terms.lengths()}"</span>
      } else {
        <span class="success">"No rule is broken"</span>
      }
      some(:no_links | :wrong_points) => <span class="muted">
        "Tick a pair, or press two points."
      </span>
      some(:forbidden_loop(points)) => <span class="danger">
        "Forbidden loop of {points.size}: {loop_text(points)}"
      </span>
      some(:over_cap(point, count, cap)) => <span class="danger">
        "Point {point + 1} has {count} links, and the cap is {cap}"
      </span>
      some(:forbidden_pattern(position, matches)) => <span class="danger">
        "Forbidden pattern {letter(position)}: {matches_text(matches)}"
      </span>
    }
  </p>
}
