import ../src/helpers/spellings { accented_letters }

test "an accent on a Latin letter makes no difference to a name, however it's typed" {
  for (accented, plain) in accented_letters() {
    for typed in [copy accented, unicode.nfd(accented)] {
      expect name_key("{typed}b{typed}") == name_key("{plain}b{plain}")
    }
  }
}

test "nor does any mark that's put on one" {
  for code in 0x300..0x1_0000 {
    mark = Char.of(code) else continue
    if unicode.mark_category(mark) == some(:nonspacing_mark) {
      expect name_key("An{mark}n") == name_key("Ann")
    }
  }
}

test "any hyphen or dash counts as a space" {
  for run in (unicode.property_ranges("Dash") else panic("not a property")).chunks(2) {
    for code in run[0]..=run[1] {
      c = Char(u32(code))
      expect name_key("{c}Anne{c}Marie {c}") == name_key("Anne Marie")
    }
  }

  expect name_key("Anne-Marie") != name_key("Annemarie")
}

test "other letters still count, and so do the marks of other alphabets" {
  for (one, other) in [
    ("Rhône", "Rhine"), ("Май", "Маи"), ("Νεμέα", "Νεμεα"), ("ガ", "カ"), ("कुल", "कल"),
  ] {
    expect name_key(one) != name_key(other)
  }
}
