// Text that someone has typed or pasted, as another person would read it.
import text_search
import unicode

// Any run of spaces parts two words, and invisible characters are left out.
pub fn words(typed: Str) -> List<Text> {
  visible = unicode.split_where(typed, unicode.is_default_ignorable).join("")
  unicode.words(visible).map(word => Text(word))
}

expect words(" New\u{a0} Zea\u{ad}land\u{200b}") == ["New", "Zealand"]

// Names of places and tasters are compared and sorted by this. It's the same for two that differ
// only in capitals, in spaces and dashes, in the kind of apostrophe, in accents on Latin letters
// or in what can't be seen.
pub fn name_key(typed: Str) -> Text {
  var visible = ""
  for c in typed.chars {
    match c {
      '‘' | '’' | '\u{2bc}' => visible.add("'")
      'ŉ' => visible.add("'n")
      '\u{2800}' => visible.add(" ")  // the braille pattern with no dots
      _ if is_dash(c) => visible.add(" ")
      else => if not unicode.is_default_ignorable(c) { visible.push_char(c) }
    }
  }

  unicode.name_key(without_latin_accents(unicode.words(visible).join(" ")))
}

// Unicode's property Dash, which adds the swung dash and the minus signs to the category.
fn is_dash(c: Char) -> Bool {
  unicode.category(c) is :dash_punctuation or c is '⁓' | '⁻' | '₋' | '−'
}

// In other alphabets, a mark is often part of the spelling.
fn without_latin_accents(text: Str) -> Text {
  var plain = "", is_latin = false
  for c in text.chars {
    is_mark = unicode.mark_category(c) is not none
    if not is_mark { is_latin = unicode.script(c) is :latin }
    if not is_latin or c is 'a'..='z' | 'A'..='Z' {
      plain.push_char(c)
    } else if not is_mark {
      plain.add(text_search.fold(unicode.name_key("{c}")))
    }
  }

  plain
}
