// One position's history, as the runs of days over which it stays the same.
import time { Date }
import ./dated_rows { PositionRow }
import ./sketch { Position }
import ./spans { Span }

pub spec fn count_on(rows: [PositionRow], day: Date) -> Int {
  rows.count(row => row.span.covers(day))
}

// Whether a row of that day has the position as this.
pub spec fn say(rows: [PositionRow], day: Date, position: Position) -> Bool {
  any row in rows { row.span.covers(day) and row.position == position }
}

// On each day from `first` until the day before `end`.
pub spec fn is_open_throughout(rows: [PositionRow], first: Date, end: Date) -> Bool {
  every day: Date {
    if first <= day < end {
      any row in rows { row.span.covers(day) }
    }
  }
}

// The oldest is first, and none just carries on from the one before.
spec fn are_whole_runs(spells: [PositionRow]) -> Bool {
  every i in 1..spells.size {
    spells[i - 1].span.starts_on <= spells[i].span.starts_on
      and (spells[i - 1].span.ends_on != spells[i].span.starts_on
        or spells[i - 1].position != spells[i].position)
  }
}

// Puts a position's rows in order, and joins each to the one before if it only restates it.
pub fn joined(rows: [PositionRow]) -> List<PositionRow> {
  claim are_whole_runs(result)
  claim every day: Date {
    every position: Position { say(result, day, position) == say(rows, day, position) }
  }

  // So no two overlap, unless two rows do.
  claim every day: Date { count_on(result, day) == count_on(rows, day) }

  in_order = rows.sorted_by(row => row.span.starts_on)
  var spells = List<PositionRow>()
  for at, row in in_order {
    invariant if spells.last() is some(last) {
      every later in in_order[at..] { last.span.starts_on <= later.span.starts_on }
    }

    invariant every day: Date {
      every position: Position {
        say(spells, day, position) == say(in_order[..at], day, position)
      }
    }

    invariant every day: Date { count_on(spells, day) == count_on(in_order[..at], day) }

    if spells.last() is some(last)
        and last.span.ends_on == row.span.starts_on
        and last.position == row.position {
      spells[spells.size - 1] = PositionRow {
        ..last,
        span: Span { ..last.span, ends_on: row.span.ends_on },
      }
    } else {
      spells.push(row)
    }
  }

  spells
}

// The day on which the position that's open today opened. A code is closed for at least a day
// between two positions, so any row that starts before then is of an earlier one.
pub fn last_opening(rows: [PositionRow], today: Date) -> Date {
  claim result <= today and is_open_throughout(rows, result, today)
  claim every row in rows {
    if row.span.starts_on < result { row.span.ends_on is some(end) and end < result }
  }

  newest_last = rows.sorted_by(row => row.span.starts_on)
  var opened = today
  for at, row in reverse newest_last {
    invariant every later in newest_last[at..] {
      if later.span.starts_on < opened { later.span.ends_on is some(end) and end < opened }
    }

    if not (row.span.ends_on is some(end) and end < opened) {
      opened = min(opened, row.span.starts_on)
    }
  }

  opened
}
