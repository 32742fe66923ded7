// The ids and the typed values that the server and the page both use. A form shows the message that
// follows each `where`.

// Ids count up from 1, so a higher one is newer.
pub type MachineId = distinct Int
pub type SetupId = distinct Int
pub type BuildId = distinct Int
pub type TimingId = distinct Int

pub type Name = Text
  where not it.is_blank() and it.char_count() <= 60, "Enter a name of up to 60 characters."

pub type Description = Text
  where not it.is_blank() and it.char_count() <= 500, "Describe it, in up to 500 characters."

pub type Note = Text where it.char_count() <= 300, "Keep it to 300 characters."
