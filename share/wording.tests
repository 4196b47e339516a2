// Unicode's White_Space, Cc and Default_Ignorable_Code_Point, and U+2800, written out by hand.
const unseen_ranges: List<(Int, Int)> = [
  (0x0, 0x20), (0x7f, 0xa0), (0xad, 0xad), (0x34f, 0x34f), (0x61c, 0x61c), (0x115f, 0x1160),
  (0x1680, 0x1680), (0x17b4, 0x17b5), (0x180b, 0x180f), (0x2000, 0x200f), (0x2028, 0x202f),
  (0x205f, 0x206f), (0x2800, 0x2800), (0x3000, 0x3000), (0x3164, 0x3164), (0xfe00, 0xfe0f),
  (0xfeff, 0xfeff), (0xffa0, 0xffa0), (0xfff0, 0xfff8), (0x1bca0, 0x1bca3), (0x1d173, 0x1d17a),
  (0xe0000, 0xe0fff),
]

// Draws a character from any of those ranges.
pub data Unseen { range: u8, offset: u16 }

pub fn Unseen.text(self) -> Text {
  (first, last) = unseen_ranges[@range % unseen_ranges.size]
  "{Char.of(first + @offset % (last - first + 1)) else panic("not a character")}"
}

test "a character is blank exactly when Unicode lists it as unseen, or it's U+2800" {
  for code in 0..=0x10ffff {
    c = Char.of(code) else continue
    is_unseen = unseen_ranges.any(((first, last)) => first <= code <= last)
    expect looks_blank("{c}") == is_unseen

    // The saved types refuse what `Str.is_blank` calls blank, so that mustn't be anything more.
    expect is_unseen or not "{c}".is_blank()
  }
}
