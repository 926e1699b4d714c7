// One position's history, as the runs of days over which it stays the same.
import time { Date }
import ./history { PositionRecord }
import ./sketch { Position }

pub spec fn count_on(records: [PositionRecord], day: Date) -> Int {
  records.count(record => record.covers(day))
}

// Whether a record of that day has the position as this.
pub spec fn say(records: [PositionRecord], day: Date, position: Position) -> Bool {
  any record in records { record.covers(day) and record.position == position }
}

// On each day from `first` until the day before `end`.
pub spec fn is_open_throughout(records: [PositionRecord], first: Date, end: Date) -> Bool {
  every day: Date {
    if first <= day < end {
      any record in records { record.covers(day) }
    }
  }
}

// The oldest is first, and none just carries on from the one before.
spec fn are_whole_runs(spells: [PositionRecord]) -> Bool {
  every i in 1..spells.size {
    spells[i - 1].starts_on <= spells[i].starts_on
      and (spells[i - 1].ends_on != spells[i].starts_on
        or spells[i - 1].position != spells[i].position)
  }
}

// Puts a position's records in order, and joins each to the one before if it only restates it.
pub fn joined(records: [PositionRecord]) -> List<PositionRecord> {
  claim are_whole_runs(result)
  claim every day: Date {
    every position: Position { say(result, day, position) == say(records, day, position) }
  }

  // So no two overlap, unless two records do.
  claim every day: Date { count_on(result, day) == count_on(records, day) }

  in_order = records.sorted_by(record => record.starts_on)
  var spells = List<PositionRecord>()
  for at, record in in_order {
    invariant if spells.last() is some(last) {
      every later in in_order[at..] { last.starts_on <= later.starts_on }
    }

    invariant every day: Date {
      every position: Position {
        say(spells, day, position) == say(in_order[..at], day, position)
      }
    }

    invariant every day: Date { count_on(spells, day) == count_on(in_order[..at], day) }

    if spells.last() is some(last)
        and last.ends_on == record.starts_on
        and last.position == record.position {
      spells[spells.size - 1] = PositionRecord { ..last, ends_on: record.ends_on }
    } else {
      spells.push(record)
    }
  }

  spells
}

// The day on which the position that's open today opened. A code is closed for at least a day
// between two positions, so any record that starts before then is of an earlier one.
pub fn last_opening(records: [PositionRecord], today: Date) -> Date {
  claim result <= today and is_open_throughout(records, result, today)
  claim every record in records {
    if record.starts_on < result { record.ends_on is some(end) and end < result }
  }

  newest_last = records.sorted_by(record => record.starts_on)
  var opened = today
  for at, record in reverse newest_last {
    invariant every later in newest_last[at..] {
      if later.starts_on < opened { later.ends_on is some(end) and end < opened }
    }

    if not (record.ends_on is some(end) and end < opened) { opened = min(opened, record.starts_on) }
  }

  opened
}

// It's none if the spell has no end.
pub fn last_day(spell: PositionRecord) -> Date? {
  claim every day: Date {
    spell.covers(day) == (spell.starts_on <= day and not (result is some(last) and last < day))
  }

  end = try spell.ends_on
  eve = end.plus_days(-1) else panic("a record ends after it starts")
  prove every day: Date { (day <= eve) == (day < end) } by { time.epoch_day_is_monotonic(day, end) }
  eve
}
