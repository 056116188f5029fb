// The kinds of text that callers send.
import unicode

// The bank's own id for a person or a contract. It can go in a path as it is.
pub type Code = Text
  where is_code(it), "must be 1 to 64 letters, digits or any of _.@- and not begin with a dot"

// A name that's stored, or that's sent to look one up. Those that earlier builds saved may not be
// NewNames.
pub type Name = Text
  where 1 <= it.char_count() <= 100 and it == it.trim(),
    "must have 1 to 100 characters, and no space at either end"

// A name that's being loaded. Names are compared exactly, so a stray space would make another team,
// job or feature.
pub type NewName = Name
  where it == unicode.trim_where(it, char => char.is_space() or char is '\u{200B}' | '\u{FEFF}'),
    "must have 1 to 100 characters, and no space at either end"

fn is_code(text: Str) -> Bool {
  1 <= text.size <= 64
    and not text.starts_with(".")
    and text.bytes.all(byte => byte.is_letter() or byte.is_digit() or byte is '_' | '.' | '@' | '-')
}

expect is_code("E-1042") and is_code("ann.lee@bank")
expect not is_code(each("", "..", "a/b", "a b"))
