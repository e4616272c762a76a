pub const direction_controls: [Str] = [
  "\u{202a}", "\u{202b}", "\u{202c}", "\u{202d}", "\u{202e}",
  "\u{2066}", "\u{2067}", "\u{2068}", "\u{2069}",
]

test "just the direction controls are taken out of a text" {
  for code in 0..=0xffff {
    char = Char.of(code) else continue
    kept: Text = if direction_controls.has("{char}") { "" } else { "{char}" }
    expect undirected("שלום{char}🚚{char}") == "שלום{kept}🚚{kept}"
  }
}
