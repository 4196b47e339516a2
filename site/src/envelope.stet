// A member's sealed entry, and the buttons that seal, replace and withdraw it.
import calls
import icons { Icon }
import locale
import widgets/dialog
import widgets/toasts
import ../../share/network { Network }
import ../../share/objections { Objection }
import ../../src/entries { Entry }
import ./drawing { Drawing }

// `network` is the one on the workbench, and `on.load` puts another there.
pub view Envelope(
  challenge_id: Text,
  entry: Entry?,
  network: Network,
  objection: Objection?,
  on.sealed: Network,
  on.load: Network,
) {
  live decision = calls.deciding_on(entry)
  live has_changes = entry?.network != network
  live broken_rule = if objection is some(:no_links) { none } else { objection?.message() }
  var refusal: Text? = none

  // A save names the entry that it replaces, which isn't known until the one before it has ended.
  // So the buttons wait their turn. They say so by aria-disabled, which lets them keep the focus.
  live is_saving = seal.running or withdraw.running

  task clear_refusal {
    restart on network

    @refusal = none
  }

  action seal() {
    skip if running

    if withdraw.running or objection is not none { return }
    sent = copy network
    @refusal = none
    await Server.entries.seal(challenge_id, @decision.seen, sent) catch error {
      @refusal = error.message
      return
    }

    toasts.show("Your entry is sealed.", kind: :success)
    await on.sealed(sent)
  }

  action withdraw() {
    skip if running

    @refusal = none
    await on.load(network)  // This keeps the drawing on the workbench once the entry has gone.
    await Server.entries.withdraw(challenge_id, @decision.seen)
  }

  <form class="card envelope" tabindex="-1" on.submit={seal()}>
    if entry is some(sealed) {
      <div class="sealed">
        <Drawing network={sealed.network} arrangement={:circle}/>
        <div>
          <h2>"Sealed with {sealed.network.link_count().with_noun("link", "links")}"</h2>
          <p class="muted">{locale.date_time(sealed.sealed_at)}</p>
          <div class="row">
            if @has_changes {
              <button type="button" class="link" on.click={on.load(sealed.network)}>
                "Go back to it"
              </button>
            }
            <button
              type="button"
              class="link"
              aria-disabled={@is_saving}
              on.click={
                if @is_saving { return }
                if await dialog.confirm(
                  "Withdraw your entry?",
                  detail: "You can seal another until closing.",
                  accept: "Withdraw it",
                  is_destructive: true,
                ) {
                  withdraw()
                }
              }
            >
              "Withdraw"
            </button>
          </div>
        </div>
      </div>
    }
    if @has_changes {
      <button
        class="primary"
        disabled={network.link_count() == 0}
        aria-disabled={@is_saving or @broken_rule is not none}
        aria-describedby={if @broken_rule is not none { "broken-rule" }}
      >
        <Icon name={icons.stamp}/>
        if entry is none { "Seal my entry" } else { "Seal this one instead" }
      </button>
      if @broken_rule is some(reason) { <p id="broken-rule" class="danger">{reason}</p> }
    }
    <small class="muted">
      "Until closing, only you can see your entry, and you can replace it."
    </small>
    if @refusal is some(refusal) { <p class="form-error" role="alert">{refusal}</p> }
  </form>
}
