// Text that someone has typed or pasted, as another person would read it.
import unicode

// Any run of spaces parts two words, and invisible characters are left out.
pub fn words(typed: Str) -> List<Text> {
  visible = unicode.split_where(typed, unicode.is_default_ignorable).join("")
  unicode.words(visible).map(word => Text(word))
}

expect words(" New\u{a0} Zea\u{ad}land\u{200b}") == ["New", "Zealand"]

// This is the same for two names that differ only in capitals or in what can't be seen.
pub fn name_key(typed: Str) -> Text { unicode.name_key(words(typed).join(" ")) }
