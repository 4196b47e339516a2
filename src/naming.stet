// Which names and titles are accepted. share/wording.stet says how they're shown.
import calls
import json { Json }
import ../share/direction
import ../share/wording

// A form shows the message that follows each `where`. Earlier releases saved some that look blank,
// so these types have to allow those, and it's `check` that refuses a new one.
pub type UserName = Text
  where not it.is_blank() and it.char_count() <= 100, "Enter a name of up to 100 characters."

pub type Title = Text
  where not it.is_blank() and it.char_count() <= 80, "Enter a title of up to 80 characters."

// Refuses a UserName or a Title that looks blank, in the words that its type has for an empty one.
pub fn check<T: Json + Owned>(text: Str, field: Str? = none) {
  claim succeeds == not wording.looks_blank(text)

  if wording.looks_blank(text) { fail calls.invalid(message_of<T>(), field: field) }
}

// Returns what to save for an edited UserName or Title, given that type's `of`. It has no direction
// controls, since a form in another tab may quote it, and the page has no say in how.
pub inline fn edited<T: Json + Owned>(text: Str, of: fn(Text) -> T?, field: Str? = none) -> T {
  plain = direction.without_controls(text)
  check<T>(plain, field: field)
  of(plain) else panic("it isn't blank, and it's no longer than what was sent")
}

// A `where` can't take its message from a constant, so this reads an empty text to be told it.
fn message_of<T: Json + Owned>() -> Text {
  _ = json.decode<T>(`""`) catch refusal { return refusal.public_message() }
  panic("no name or title is empty")
}
