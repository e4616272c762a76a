// Direction controls, which are saved as they came, and taken out of whatever is shown.

// Returns the text without its direction controls, which would turn around whatever is drawn after
// them. Hebrew and Arabic letters have their own direction, and need none.
pub fn undirected(text: Str) -> Text {
  // Every control starts with this byte. A home screen can bring 200 whole sheets through here.
  if not text.bytes.has(0xe2) { return text }

  var kept = ""
  for char in text.chars {
    if not is_direction_control(char) { kept.push_char(char) }
  }

  kept
}

// Stands for a name or a title that an earlier release took, and that's blank without its controls.
// Their types refuse an empty text and a space. They do take U+2800, the Braille blank, which is
// drawn as a space, and which `visible.has_ink` knows to be blank.
pub const blank_name = "\u{2800}"

fn is_direction_control(char: Char) -> Bool {
  char is '\u{202a}'..='\u{202e}' | '\u{2066}'..='\u{2069}'
}
