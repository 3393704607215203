import unicode

test "a name is short and printable" {
  expect Name.of(each("a", "Zürich 2", "é".repeat(64))) is not none
}

test "a name that could confuse a router or a reader is refused" {
  expect Name.of(each("", " ", " a", "a ", "a\nb", "a\rb", "a\tb", "a\u{0}", "a".repeat(65)))
    is none
}

fn every_char() -> List<Char> {
  List.filled_by(0x11_0000, at => u32(at)).filter_map(code => Char.of(code))
}

fn is_seen(char: Char) -> Bool {
  unicode.is_printable(char) and not unicode.is_default_ignorable(char) and not char.is_space()
}

test "no character that can't be seen fits in a name, but for a space between words" {
  for char in every_char().filter(char => not is_seen(char)) {
    expect Name.of("{char}a") is none and Name.of("a{char}") is none
    expect (Name.of("a{char}b") is not none) == (char == ' ')
  }
}

test "a name may have any script's letters and digits" {
  for char in every_char().filter(char => is_seen(char)) {
    if unicode.is_letter(char) or unicode.is_digit(char) { expect Name.of("{char}") is not none }
  }

  // Persian is written with a non-joiner inside some words.
  expect Name.of(each("می\u{200c}خواهم", "हिन्दी", "Zu\u{308}rich", "af41 (video) #2/b")) is not none
}

test "a comment is written like a name, but may have 200 characters" {
  expect Comment.of(each("a", "é".repeat(200))) is not none
  expect Comment.of(each("", "a".repeat(201))) is none
}

test "a comment may have just the characters that a name may" {
  for char in every_char() {
    for text in ["{char}", "a{char}b"] {
      expect (Comment.of(text) is none) == (Name.of(text) is none)
    }
  }
}
