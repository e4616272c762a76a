// What a reader can see of a text. Pasting often brings characters that take up no room.
import unicode

// Ask this whether a text is blank, since `is_blank` knows fewer ways to be.
pub fn has_ink(text: Str) -> Bool {
  text.chars.any(char => not is_gap(char) and not is_invisible(char))
}

// Names share a key if they differ only in case, in the width of their gaps, or invisibly.
pub fn name_key(name: Str) -> Text {
  var seen = ""
  for char in name.chars {
    if is_gap(char) { seen.push(' ') } else if not is_invisible(char) { seen.push_char(char) }
  }

  unicode.name_key(unicode.words(seen).join(" "))
}

// Unicode calls the Braille blank a symbol, but it's drawn as a space.
fn is_gap(char: Char) -> Bool { char.is_space() or char == '\u{2800}' }

fn is_invisible(char: Char) -> Bool {
  unicode.is_default_ignorable(char) or char is '\0'..='\u{1f}' | '\u{7f}'..='\u{9f}'
}
