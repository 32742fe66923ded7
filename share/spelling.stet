// When two names for a machine or a build are the same name.
import unicode

// Names have the same key if they differ only in case or in spacing.
pub fn key_of(name: Str) -> Text { without_spacing(unicode.name_key(name)) }

// This also drops the characters that don't show, such as a zero-width space that was pasted in.
pub fn without_spacing(name: Str) -> Text {
  unicode.split_where(name, c => c.is_space() or unicode.is_default_ignorable(c)).join("")
}
