test "case and spacing make no difference to a name" {
  name = each("lab1", "lab 1", "lab  1", " L a B 1 ", "lab\t1", "lab\u{a0}1", "lab\u{200b}1")
  expect key_of(name) == "lab1"
}

test "anything else does" {
  names = ["lab1", "lab-1", "lab_1", "lab.1", "lab01", "láb1"]
  expect Set.of(names.map(name => key_of(name))).size == names.size
}

test "a control character or a hidden one before an accent doesn't make another name" {
  expect key_of(each("é1\u{1}", "é\u{7f}1", "e\u{200b}\u{301}1")) == key_of("é1")
}

test "no character that doesn't show changes a name, wherever it's put" {
  parts = ["E", "\u{323}", "\u{302}", "ß", "\u{1112}", "\u{1161}", "1"]
  key = key_of(parts.join(""))
  for code in 0..=0x10ffff {
    hidden = Char.of(u32(code)) else continue
    is_gap = unicode.category(hidden) is :control | :space_separator | :line_separator
      | :paragraph_separator
    if not is_gap and not unicode.is_default_ignorable(hidden) { continue }
    for at in 0..=parts.size {
      expect key_of("{parts[..at].join("")}{hidden}{parts[at..].join("")}") == key
    }
  }
}
