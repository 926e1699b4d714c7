// One position's history, as the runs of days over which it stays the same.
import time { Date }
import ./dated_rows { PositionRow }
import ./sketch { Position }

pub spec fn count_on(rows: [PositionRow], day: Date) -> Int { rows.count(row => row.covers(day)) }

// Whether a row of that day has the position as this.
pub spec fn say(rows: [PositionRow], day: Date, position: Position) -> Bool {
  any row in rows { row.covers(day) and row.position == position }
}

// On each day from `first` until the day before `end`.
pub spec fn is_open_throughout(rows: [PositionRow], first: Date, end: Date) -> Bool {
  every day: Date {
    if first <= day < end {
      any row in rows { row.covers(day) }
    }
  }
}

// The oldest is first, and none just carries on from the one before.
spec fn are_whole_runs(spells: [PositionRow]) -> Bool {
  every i in 1..spells.size {
    spells[i - 1].starts_on <= spells[i].starts_on
      and (spells[i - 1].ends_on != spells[i].starts_on
        or spells[i - 1].position != spells[i].position)
  }
}

// Puts a position's rows in order, and joins each to the one before if it only restates it.
pub fn joined(rows: [PositionRow]) -> List<PositionRow> {
  claim are_whole_runs(result)
  claim every day: Date {
    every position: Position { say(result, day, position) == say(rows, day, position) }
  }

  // So no two overlap, unless two rows do.
  claim every day: Date { count_on(result, day) == count_on(rows, day) }

  in_order = rows.sorted_by(row => row.starts_on)
  var spells = List<PositionRow>()
  for at, row in in_order {
    invariant if spells.last() is some(last) {
      every later in in_order[at..] { last.starts_on <= later.starts_on }
    }

    invariant every day: Date {
      every position: Position {
        say(spells, day, position) == say(in_order[..at], day, position)
      }
    }

    invariant every day: Date { count_on(spells, day) == count_on(in_order[..at], day) }

    if spells.last() is some(last)
        and last.ends_on == row.starts_on
        and last.position == row.position {
      spells[spells.size - 1] = PositionRow { ..last, ends_on: row.ends_on }
    } else {
      spells.push(row)
    }
  }

  spells
}

// The day on which the position that's open today opened. A code is closed for at least a day
// between two positions, so any row that starts before then is of an earlier one.
pub fn last_opening(rows: [PositionRow], today: Date) -> Date {
  claim result <= today and is_open_throughout(rows, result, today)
  claim every row in rows {
    if row.starts_on < result { row.ends_on is some(end) and end < result }
  }

  newest_last = rows.sorted_by(row => row.starts_on)
  var opened = today
  for at, row in reverse newest_last {
    invariant every later in newest_last[at..] {
      if later.starts_on < opened { later.ends_on is some(end) and end < opened }
    }

    if not (row.ends_on is some(end) and end < opened) { opened = min(opened, row.starts_on) }
  }

  opened
}

// It's none if the spell has no end.
pub fn last_day(spell: PositionRow) -> Date? {
  claim every day: Date {
    spell.covers(day) == (spell.starts_on <= day and not (result is some(last) and last < day))
  }

  end = try spell.ends_on
  eve = end.plus_days(-1) else panic("a row ends after it starts")
  prove every day: Date { (day <= eve) == (day < end) } by { time.epoch_day_is_monotonic(day, end) }
  eve
}
