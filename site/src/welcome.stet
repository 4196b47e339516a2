// What a visitor sees: the idea of the contest, and a way in.
import ../../share/network { Network }
import ./drawing { Drawing }
import ./sign_in { SignInForm }

pub view Welcome() {
  <main class="flow welcome">
    <div class="stack">
      <h1>"Sealed Graph Constructions"</h1>
      <p class="question">
        "Draw as many links as you can without a forbidden loop. Seal your entry, and hope that nobody else has found its shape."
      </p>
      <figure>
        <div class="pair">
          <Drawing network={ring(1)} arrangement={:circle}/>
          <Drawing network={ring(2)} arrangement={:circle}/>
        </div>
        <figcaption class="muted">
          "These two are the same shape, so neither would earn the bonus."
        </figcaption>
      </figure>
    </div>
    <SignInForm/>
  </main>
}

// A loop of five, in which each point is linked to the one that's `stride` further round.
fn ring(stride: Int) -> Network {
  var network = Network.unlinked(5)
  for point in 0..5 { network.toggle(point, (point + stride) % 5) }
  network
}
