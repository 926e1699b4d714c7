// One position's history, as the runs of days over which it stays the same.
import time { Date }
import ./history { PositionRecord }

// Puts a position's records in order, and joins each to the one before if it only restates it.
pub fn joined(records: [PositionRecord]) -> List<PositionRecord> {
  in_order = records.sorted_by(record => record.starts_on)
  var spells = List<PositionRecord>()
  for record in in_order {
    if spells.last() is some(last)
        and last.ends_on == record.starts_on
        and last.position == record.position {
      spells[spells.size - 1] = PositionRecord { ..last, ends_on: record.ends_on }
    } else {
      spells.push(record)
    }
  }

  spells
}

// It's none if the spell has no end.
pub fn last_day(spell: PositionRecord) -> Date? {
  end = try spell.ends_on
  end.plus_days(-1) else panic("a record ends after it starts")
}
