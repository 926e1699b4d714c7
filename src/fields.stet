// The kinds of value that callers send. Each is checked as it's read.
import time { Date }
import unicode

// A name or a title. Postgres can't store a NUL.
pub type Name = Text
  where not unicode.trim(it).is_empty() and it.char_count() <= 200 and not it.has(0),
    "must have 1 to 200 characters, and can't be blank"

// Identifies a department or a position. Planners choose these, so that one bundle can open a
// position and also refer to it.
pub type Code = Text
  where 1 <= it.size <= 64 and it.bytes.all(c => c is 'a'..='z' | '0'..='9' | '-' | '_'),
    "must have 1 to 64 lower-case letters, digits, hyphens or underscores"

pub type PersonId = Int

// Postgres has no year 0, and the day before a Day has to be one that it knows too.
pub type Day = Date where it.year >= 2, "must be in the year 2 or later"

pub fn day_before(day: Day) -> Date {
  // No date lies between the two, so a replay that starts from it skips nothing.
  claim every other: Date { (other <= result) == (other < day) }

  eve = day.plus_days(-1) else panic("a Day is after the year 0")
  prove every other: Date { (other <= eve) == (other < day) } by {
    time.epoch_day_is_monotonic(other, day)
  }

  eve
}

// None is later than any date.
pub fn earlier(first: Date?, second: Date?) -> Date? {
  (some(a), some(b)) = (first, second) else return first else second
  min(a, b)
}

// In UTC.
pub fn today() -> Date { time.date(Clock.now()) }
