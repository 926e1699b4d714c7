// The kinds of value that callers send. Each is checked as it's read.
import unicode

// A name or a title. Postgres can't store a NUL.
pub type Name = Text
  where not unicode.trim(it).is_empty() and it.char_count() <= 200 and not it.has(0),
    "must have 1 to 200 characters, and can't be blank"
