// The code that lets a taster take a seat at an evening.
import clock
import ../share/typed_text

// It's read across a dim room, so it has no letters or digits that are easily mixed up.
const alphabet = "ACDEFHJKMNPQRTUVWXY34679"

// A seat key is a longer one of these.
pub fn random(length: Int = 6) -> Text {
  var code = ""
  for _ in 0..length { code.push(alphabet[clock.random_id(alphabet.size)]) }
  code
}

// Forgives small letters, spaces and hyphens in a code that someone has typed.
pub fn tidy(typed: Str) -> Text {
  typed_text.words(typed).join("").upper_ascii().replace("-", "")
}

expect tidy(" k7q-m 3x") == "K7QM3X"
