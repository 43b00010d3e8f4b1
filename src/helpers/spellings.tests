// Ways to type or paste a name that a person would read as the same.
import random
import unicode

// Ways to write two words that read the same as with one space between them.
pub fn look_alikes(first: Str, second: Str) -> List<Text> {
  spaced = characters("White_Space").flat_map(c => ["{first}{c}{second}", "{first} {c}{second}{c}"])
  hidden = characters("Default_Ignorable_Code_Point")
    .flat_map(c => ["{first}{c} {second}", "{c} {first} {second}"])
  spaced + hidden
}

// The pieces in a row read the same as each other, and not as any in another row.
const pieces: List<List<Text>> = [
  ["e", "E", "é", "È", "e\u{301}", "\u{200b}e", "e\u{ad}"],
  ["oe", "œ", "Øe"],
  ["ss", "ß", "SS"],
  ["σ", "ς", "Σ"],
  ["й", "Й", "и\u{306}"],
  ["ガ", "カ\u{3099}"],
  ["ש"],
  ["'", "’", "‘", "\u{2bc}"],
  ["n'n", "nŉ", "N’N"],
]

const gaps: List<Text> = [
  " ",
  "  ",
  "\u{a0}",
  "\u{3000}",
  "\u{2800}",
  "-",
  " - ",
  "‐",
  "‑",
  "‒",
  "–",
  "—",
  "−",
]

// A name, as the rows that its words' pieces come from.
pub data Reading { words: List<List<Int>> }

pub fn any_reading(edit rng: random.Rng) -> Reading {
  Reading {
    words: List.filled_by(1 + rng.below(3), _ => {
      List.filled_by(1 + rng.below(2), _ => rng.below(pieces.size))
    }),
  }
}

// One of the ways to type it.
pub fn Reading.spell(self, edit rng: random.Rng) -> Text {
  var typed = ""
  for i, word in @words {
    if i > 0 or rng.below(4) == 0 { typed.add(gaps[rng.below(gaps.size)]) }
    for row in word { typed.add(pieces[row][rng.below(pieces[row].size)]) }
  }

  if rng.below(4) == 0 { typed.add(gaps[rng.below(gaps.size)]) }
  typed
}

// The first and the last of each run of characters that have this property.
fn characters(property: Str) -> List<Char> {
  (unicode.property_ranges(property) else panic("not a property")).map(code => Char(u32(code)))
}

// Each Latin letter that has an accent, with the plain letter under it. Unicode takes most of them
// apart, but not those with a stroke.
pub fn accented_letters() -> List<(Text, Text)> {
  var letters: List<(Text, Text)> = [("Ø", "O"), ("ł", "l"), ("Đ", "D"), ("ħ", "h")]
  for code in 0xc0..0x1f00 {
    letter: Text = "{Char(u32(code))}"
    parts = unicode.nfd(letter)
    if parts[0] is 'a'..='z' | 'A'..='Z' { letters.push((letter, Text(parts[..1]))) }
  }

  letters
}
