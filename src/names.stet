// The kinds of text that callers send.

// The bank's own id for a person or a contract. It can go in a path as it is.
pub type Code = Text
  where is_code(it), "must be 1 to 64 letters, digits or any of _.@- and not begin with a dot"

// Names are compared exactly, so a stray space would make another team, job or feature.
pub type Name = Text
  where 1 <= it.char_count() <= 100 and it == it.trim(),
    "must have 1 to 100 characters, and no space at either end"

fn is_code(text: Str) -> Bool {
  1 <= text.size <= 64
    and not text.starts_with(".")
    and text.bytes.all(byte => byte.is_letter() or byte.is_digit() or byte is '_' | '.' | '@' | '-')
}

expect is_code("E-1042") and is_code("ann.lee@bank")
expect not is_code(each("", "..", "a/b", "a b"))
