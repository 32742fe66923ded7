// When two names for a person, a machine or a build are the same name.
import unicode

// Names have the same key if they differ only in case or in spacing. Dropping the spacing can bring
// a letter and its accent together, so they're composed afterward.
pub fn key_of(name: Str) -> Text { unicode.nfc(without_spacing(unicode.name_key(name))) }

// This also drops the characters that don't show, such as a zero-width space that was pasted in.
pub fn without_spacing(name: Str) -> Text {
  unicode.split_where(name, c => c.is_space() or is_hidden(c)).join("")
}

fn is_hidden(c: Char) -> Bool {
  is_control = c is '\u{0}'..='\u{1f}' | '\u{7f}'..='\u{9f}'
  is_control or unicode.is_default_ignorable(c)
}
