// Showing a name so that it reads as its letters do, and turns nothing beside it around. Names are
// saved as they were typed, so every one that's shown goes through one of these.

// For a name in a screen's text. One that runs from right to left is isolated, or else it would
// pull a score or a neighboring name over to its other side.
pub fn shown_name(name: Str) -> Text {
  plain = plain_name(name)
  for c in plain.chars {
    if is_right_to_left(c) { return "\u{2068}{plain}\u{2069}" }
  }

  plain
}

// For a name that stands alone where its first letter matters, or that isn't drawn as text: a
// field, an avatar or a label for a screen reader.
pub fn plain_name(name: Str) -> Text {
  var plain = ""
  for c in name.chars {
    match c {
      // These steer the direction of text.
      '\u{61c}' | '\u{200e}' | '\u{200f}' | '\u{202a}'..='\u{202e}' | '\u{2066}'..='\u{2069}' => {}

      // These end a paragraph, and so would end the isolation. The last three aren't spaces.
      '\n' | '\r' | '\u{85}' | '\u{2029}' => plain.add(" ")
      '\u{1c}'..='\u{1e}' => plain.add("\u{fffd}")
      else => plain.push_char(c)
    }
  }

  plain
}

// Unicode keeps these blocks for the alphabets that run from right to left.
fn is_right_to_left(c: Char) -> Bool {
  c is '\u{590}'..='\u{8ff}' | '\u{fb1d}'..='\u{fdff}' | '\u{fe70}'..='\u{fefe}'
    | '\u{10800}'..='\u{10fff}' | '\u{1e800}'..='\u{1efff}'
}

expect shown_name("\u{202e}nnA") == "nnA" and shown_name("Zoë O’Brien") == "Zoë O’Brien"
expect shown_name("\u{2069}דנה\u{2029}כ.") == "\u{2068}דנה כ.\u{2069}"
