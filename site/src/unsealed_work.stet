// Unsealed drawings and an unposed challenge stay on the device until their author presses
// "Sign out". Both are in the storage area `:unsent`, since Stet erases an account's `:local` at
// any sign-out, and when another account signs in.
import browser
import calls
import storage
import ../../share/network { Network }

// A drawing's key is this and its challenge's id. Devices already have them under this word, though
// a sketch is now a setter's pattern.
const drawing_prefix = "sketch "

// What the member has drawn for that challenge and not sealed, if anything.
pub helper unsealed_drawing(challenge_id: Str) {
  live slot = storage.slot<Network?>("{drawing_prefix}{challenge_id}", none, area: :unsent)
  pub live value = @slot.value

  pub fn set(drawing: Network?) { @slot.set(drawing) }
}

var is_discarding = false

// This is for the "Sign out" button alone. `Server.sign_out` by itself discards nothing.
pub fn discard_and_sign_out() {
  @is_discarding = true
  discard()
  Server.sign_out("/")
}

// A sign-out waits for this tab's saves, and one that ends meanwhile may store its draft again.
task discard_after_saves {
  await calls.at_sign_out(() => {
    if @is_discarding { discard() }
  })
}

fn discard() {
  for key in Storage.keys(:unsent) { _ = Storage.set(:unsent, key, none) }
}

// ## Drawings that an earlier release kept in `:local`

task move_at_start { move_earlier_drawings() }

// A tab that was opened before the upgrade goes on storing them there.
live earlier_tabs = storage.watch(drawing_prefix, on.outside_change: move_earlier_drawings())

// If the browser refuses, a drawing stays where it is, for the next page to move.
fn move_earlier_drawings() {
  move_in(window.local_storage) catch _ { return }
}

// Those of a member whose session has expired have to move before anyone else signs in, and
// `Storage` only reaches the account that's signed in. So this goes by the browser's own keys,
// which Stet writes as "stet-account/ID/KEY" for `:local`, and "stet-account/ID:unsent/KEY" for
// `:unsent`.
fn move_in(stored: browser.Storage) {
  for key in List.filled_by(stored.length, i => stored.key(i)).filter_map(it => it) {
    ["stet-account", account, name] = key.split('/').list() else continue
    if account.has(':') or not name.starts_with(drawing_prefix) { continue }
    drawing = stored.get_item(key) else continue
    stored.set_item("stet-account/{account}:unsent/{name}", drawing)
    stored.remove_item(key)
  }
}
