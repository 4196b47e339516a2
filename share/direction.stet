// Keeps a name or a title from changing how the text around it reads.

// Drops the invisible characters that start or end a stretch of one direction. Wrapping the text in
// <bdi> wouldn't do, since a U+2069 inside it ends that wrapping.
pub fn without_controls(text: Str) -> Text {
  var kept = ""
  for c in text.chars {
    if c is not '\u{202a}'..='\u{202e}' | '\u{2066}'..='\u{2069}' { kept.push_char(c) }
  }

  kept
}

// Gives the text in a form that can stand beside any other.
pub fn contained(text: Str) -> Text {
  plain = without_controls(text)

  // Right-to-left text is set apart, or it would draw in the commas and the names beside it.
  for c in plain.chars {
    if is_right_to_left(c) { return "\u{2068}{plain}\u{2069}" }
  }

  plain
}

// The blocks that Unicode keeps for right-to-left scripts, and the right-to-left mark.
table is_right_to_left(c: Char) -> Bool {
  '\u{590}'..='\u{8ff}'     => true
  '\u{200f}'                => true
  '\u{fb1d}'..='\u{fdff}'   => true
  '\u{fe70}'..='\u{fefe}'   => true
  '\u{10800}'..='\u{10fff}' => true
  '\u{1e800}'..='\u{1efff}' => true
  else                      => false
}

expect contained("Zoë 李") == "Zoë 李"
expect contained("Ann\u{2069}\u{202e}") == "Ann"
expect contained("\u{202b}דנה\u{2069}\u{202e}") == "\u{2068}דנה\u{2069}"

// Persian is spelled with an invisible non-joiner, which has to stay.
expect contained("علی\u{200c}رضا") == "\u{2068}علی\u{200c}رضا\u{2069}"
