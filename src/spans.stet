// A run of days.
import sql
import time { Date }
import ./fields { earlier }

// It lasts from `starts_on` until the day before `ends_on`, or forever if that's none.
pub data Span is sql.Row { starts_on: Date, ends_on: Date? }
  where if ends_on is some(end) { starts_on < end }

pub fn Span.has_ended_by(self, day: Date) -> Bool { @ends_on is some(end) and end <= day }

pub fn Span.covers(self, day: Date) -> Bool { @starts_on <= day and not @has_ended_by(day) }

// Whether it covers any day from `from` through `to`.
pub fn Span.overlaps(self, from: Date, to: Date) -> Bool {
  @starts_on <= to and not @has_ended_by(from)
}

// The days that both cover, if there are any.
pub fn Span.shared_with(self, other: Span) -> Span? {
  (starts_on, ends_on) = (max(@starts_on, other.starts_on), earlier(@ends_on, other.ends_on))
  if ends_on is some(end) and end <= starts_on { return none }
  Span { starts_on, ends_on }
}

// It's none if the span has no end.
pub fn Span.last_day(self) -> Date? {
  claim every day: Date {
    @covers(day) == (@starts_on <= day and not (result is some(last) and last < day))
  }

  end = try @ends_on
  eve = end.plus_days(-1) else panic("a span ends after it starts")
  prove every day: Date { (day <= eve) == (day < end) } by { time.epoch_day_is_monotonic(day, end) }
  eve
}
