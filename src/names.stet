// The federation already numbers its licenses and matches, so the registrar chooses every id.
const id_characters = ascii_set_where(c => c is 'a'..='z' | 'A'..='Z' | '0'..='9' | '-' | '_')

pub type Id = Text
  where 1 <= it.size <= 64 and it.skip(0, id_characters) == it.size,
    "must be 1 to 64 letters, digits, hyphens or underscores"

pub type Name = Text where not it.is_blank() and it.size <= 200, "must be a name of up to 200 bytes"
