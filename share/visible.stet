// What a reader can see of a text. Pasting often brings characters that take up no room.
import unicode

// Ask this whether a text is blank, since `is_blank` knows fewer ways to be.
pub fn has_ink(text: Str) -> Bool {
  text.chars.any(char => not is_gap(char) and not is_invisible(char))
}

// Names share a key if they differ only in case, in the width of their gaps, or invisibly.
pub fn name_key(name: Str) -> Text {
  var seen = ""
  for char in name.chars {
    if is_gap(char) { seen.push(' ') } else if not is_invisible(char) { seen.push_char(char) }
  }

  unicode.name_key(unicode.words(seen).join(" "))
}

// The label of the team's row of weights.
pub const combined_label = "Combined"

// Returns the people's names that need an address beside them. Those could be taken for each other,
// for the team's row, or for a name that has its address already.
pub fn ambiguous_names(names: [Text]) -> List<Text> {
  claim every name in names {
    result.has(name)
      == (names.count(other => name_key(other) == name_key(name)) > 1
        or name_key(name) == name_key(combined_label)
        or (name.has('(') and name.has('@')))
  }

  shared_names(names + [combined_label]) + names.filter(name => name.has('(') and name.has('@'))
}

// Returns each name that could be taken for another in the list.
pub fn shared_names(names: [Text]) -> List<Text> {
  claim result == names.filter(name => names.count(other => name_key(other) == name_key(name)) > 1)

  var counts = Map<Text, Int>()
  for at, name in names {
    invariant every key: Text {
      (counts.get(key) else 0) == names[..at].count(other => name_key(other) == key)
    }

    counts.get_or_insert(name_key(name), 0) += 1
  }

  names.filter(name => counts.get(name_key(name)) is some(count) and count > 1)
}

// Returns the text without its direction controls, which would turn around whatever is drawn after
// them. Hebrew and Arabic letters have their own direction, and need none.
pub fn undirected(text: Str) -> Text {
  // Every control starts with this byte. A home screen can bring 200 whole sheets through here.
  if not text.bytes.has(0xe2) { return text }

  var kept = ""
  for char in text.chars {
    if not is_direction_control(char) { kept.push_char(char) }
  }

  kept
}

// Direction controls don't count toward a text's limit. They're saved, though, so they get the same
// allowance again.
pub fn fits(text: Str, limit: Size) -> Bool {
  size = text.char_count()
  size <= limit or (size <= 2 * limit and undirected(text).char_count() <= limit)
}

// Stands for a name that an earlier release took, and that's blank without its controls.
pub const blank_name = "\u{2800}"

fn is_direction_control(char: Char) -> Bool {
  char is '\u{202a}'..='\u{202e}' | '\u{2066}'..='\u{2069}'
}

// Unicode calls the Braille blank a symbol, but it's drawn as a space.
fn is_gap(char: Char) -> Bool { char.is_space() or char == '\u{2800}' }

fn is_invisible(char: Char) -> Bool {
  unicode.is_default_ignorable(char) or char is '\0'..='\u{1f}' | '\u{7f}'..='\u{9f}'
}
