// The rows that the server saves. A form shows the message that follows each `where`.

pub type UserName = Text
  where not it.is_blank() and it.char_count() <= 100, "Enter a name of up to 100 characters."

pub type Name = Text
  where not it.is_blank() and it.char_count() <= 160, "Enter a name of up to 160 characters."

pub type Note = Text where it.char_count() <= 2_000, "Keep this to 2,000 characters."

pub type SourceKind = study | organization

// `relies_on` has the ids of other sources. Following those may lead back to this one.
pub data Source { name: Name, kind: SourceKind, note: Note, relies_on: List<Text> }
