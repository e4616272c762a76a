pub table Unseen   | text: Str {
  zero_width_space | "\u{200b}"
  word_joiner      | "\u{2060}"
  byte_order_mark  | "\u{feff}"
  soft_hyphen      | "\u{ad}"
  direction_mark   | "\u{200e}"
  hangul_filler    | "\u{3164}"
  control          | "\u{1}"
}

pub table Gap | text: Str {
  space       | " "
  line        | "\n"
  no_break    | "\u{a0}"
  wide        | "\u{3000}"
  braille     | "\u{2800}"
}

// Returns a text that shows as nothing but white space.
pub fn filler(parts: [(Unseen, Gap?)]) -> Text {
  parts.map(((unseen, gap)) => unseen.text + (gap?.text else "")).join("")
}

test "a text has ink just when something in it can be seen" (parts: List<(Unseen, Gap?)>) {
  blank = filler(parts)
  expect not has_ink(blank)
  for mark in ["a", "7", "?", "語", "🚚", "\u{2801}", "\u{28ff}"] {
    expect has_ink("{blank}{mark}{blank}")
  }
}

test "any gap can stand for a space in a name, and no other Braille can" (gap: Gap) {
  expect name_key("{gap.text}Big{gap.text}Co{gap.text}") == name_key("Big Co")
  for code in 0x2801..=0x28ff { expect name_key("Big{Char(code)}Co") != name_key("Big Co") }
}

test "whatever the page leaves out as blank has no ink" {
  for code in 0..=0xffff {
    if Char.of(code) is some(char) and "{char}".is_blank() { expect not has_ink("{char}") }
  }
}
