// A run of days.
import sql
import time { Date }
import ./fields { earlier }

// It lasts from `starts_on` until the day before `ends_on`, or forever if that's none.
pub data Span is sql.Row { starts_on: Date, ends_on: Date? }
  where if ends_on is some(end) { starts_on < end }

pub fn Span.has_ended_by(self, day: Date) -> Bool { @ends_on is some(end) and end <= day }

pub fn Span.covers(self, day: Date) -> Bool { @starts_on <= day and not @has_ended_by(day) }

// Whether it covers any day from `from` through `to`.
pub fn Span.overlaps(self, from: Date, to: Date) -> Bool {
  @starts_on <= to and not @has_ended_by(from)
}

// The days that both cover, if there are any.
pub fn Span.shared_with(self, other: Span) -> Span? {
  (starts_on, ends_on) = (max(@starts_on, other.starts_on), earlier(@ends_on, other.ends_on))
  if ends_on is some(end) and end <= starts_on { return none }
  Span { starts_on, ends_on }
}

// It's none if the span has no end.
pub fn Span.last_day(self) -> Date? {
  claim every day: Date {
    @covers(day) == (@starts_on <= day and not (result is some(last) and last < day))
  }

  end = try @ends_on
  eve = end.plus_days(-1) else panic("a span ends after it starts")
  prove every day: Date { (day <= eve) == (day < end) } by { time.epoch_day_is_monotonic(day, end) }
  eve
}

// ## Joining spans that touch

// Something that stays the same over a span.
pub data Run<T> { span: Span, value: T }

pub spec fn count_on<T>(runs: [Run<T>], day: Date) -> Int {
  runs.count(run => run.span.covers(day))
}

// Whether a run of that day has this value.
pub spec fn say<T: Equal>(runs: [Run<T>], day: Date, value: T) -> Bool {
  any run in runs { run.span.covers(day) and run.value == value }
}

pub spec fn are_oldest_first<T>(runs: [Run<T>]) -> Bool {
  every i in 0..runs.size {
    every j in 0..i { runs[j].span.starts_on <= runs[i].span.starts_on }
  }
}

// None just carries on from the one before.
pub spec fn are_whole<T: Equal>(runs: [Run<T>]) -> Bool {
  every i in 1..runs.size {
    runs[i - 1].span.ends_on != runs[i].span.starts_on or runs[i - 1].value != runs[i].value
  }
}

// Joins each run to the one before it, if it has the same value and starts as that one ends.
pub fn joined<T: Equal + Copy>(runs: [Run<T>]) -> List<Run<T>> {
  claim are_whole(result)
  claim if are_oldest_first(runs) { are_oldest_first(result) }
  claim every day: Date { count_on(result, day) == count_on(runs, day) }
  claim every day: Date {
    every value: T { say(result, day, value) == say(runs, day, value) }
  }

  var whole = List<Run<T>>()
  for at, run in runs {
    invariant if are_oldest_first(runs) {
      are_oldest_first(whole) and every done in whole {
        every later in runs[at..] { done.span.starts_on <= later.span.starts_on }
      }
    }

    invariant every day: Date { count_on(whole, day) == count_on(runs[..at], day) }
    invariant every day: Date {
      every value: T { say(whole, day, value) == say(runs[..at], day, value) }
    }

    if whole.last() is some(last)
        and last.span.ends_on == run.span.starts_on
        and last.value == run.value {
      whole[whole.size - 1].span.ends_on = run.span.ends_on
    } else {
      whole.push(run)
    }
  }

  whole
}
