// What a reader makes of a name or a title.
import unicode
import ./direction { contained, without_controls }

// Show every name and title through one of these three, wherever it goes, apart from the field that
// edits it. Earlier releases saved blank ones.
pub fn shown_name(name: Str) -> Text {
  if looks_blank(name) { "(no name)" } else { contained(name) }
}

pub fn shown_title(title: Str) -> Text {
  if looks_blank(title) { "(no title)" } else { contained(title) }
}

// The name that an avatar takes its initials from. It has no text beside it to be set apart from.
pub fn name_for_initials(name: Str) -> Text {
  if looks_blank(name) { "?" } else { without_controls(name) }
}

// Whether it would be shown as nothing, which is what README.md calls blank. `Str.is_blank` knows
// only a few of these characters.
pub fn looks_blank(text: Str) -> Bool {
  for c in text.chars {
    if not c.is_space() and not is_invisible(c) { return false }
  }

  true
}

// Drops the invisible characters, and leaves just one space between words.
pub fn tidied(text: Str) -> Text {
  var kept = ""
  for c in text.chars {
    if c.is_space() or not is_invisible(c) { kept.push_char(c) }
  }

  unicode.words(kept).join(" ")
}

expect tidied(" \u{200e} Big\t\u{a0}t\u{ad}op ") == "Big top"

// U+2800 is the Braille cell that has no dots.
fn is_invisible(c: Char) -> Bool {
  c is '\u{0}'..='\u{1f}' | '\u{7f}'..='\u{9f}' | '\u{2800}' or unicode.is_default_ignorable(c)
}
