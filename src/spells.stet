// One position's history, as the runs of days over which it stays the same.
import time { Date }
import ./dated_rows { PositionRow }
import ./sketch { Position }
import ./spans { Run }

pub spec fn count_on(rows: [PositionRow], day: Date) -> Int {
  rows.count(row => row.span.covers(day))
}

// Whether a row of that day has the position as this.
pub spec fn say(rows: [PositionRow], day: Date, position: Position) -> Bool {
  any row in rows { row.span.covers(day) and row.details == position }
}

pub type Spell = Run<Position>

// Puts a position's rows in order, and joins each to the one before if it only restates it.
pub fn of_rows(rows: [PositionRow]) -> List<Spell> {
  claim spans.are_oldest_first(result) and spans.are_whole(result)
  claim every day: Date {
    every position: Position { spans.say(result, day, position) == say(rows, day, position) }
  }

  // So no two overlap, unless two rows do.
  claim every day: Date { spans.count_on(result, day) == count_on(rows, day) }

  pieces = rows.map(row => Spell { span: row.span, value: row.details })
  spans.joined(pieces.sorted_by(piece => piece.span.starts_on))
}
