// The dated rows as values, and the chart that they give for a day.
import sql { Row }
import time { Date }
import ./chart { Chart }
import ./fields { Code, Name }
import ./problem { Problem }
import ./sketch { Position }

// It holds from `starts_on` until the day before `ends_on`, or forever if that's none.
pub data PositionRow is Row { code: Code, starts_on: Date, ends_on: Date?, position: Position }
  where if ends_on is some(end) { starts_on < end }

pub fn PositionRow.covers(self, day: Date) -> Bool {
  @starts_on <= day and not (@ends_on is some(end) and end <= day)
}

// The chart has a position for each row of that day, just as the row says, and no others.
pub spec fn has_just(chart: Chart, rows: [PositionRow], day: Date) -> Bool {
  current = rows.filter(row => row.covers(day))
  chart.positions().keys() == current.map(row => row.code)
    and chart.positions().values() == current.map(row => row.position)
}

// It fails if the rows of that day break any of a chart's rules.
pub fn chart_of(take departments: Map<Code, Name>, rows: [PositionRow], day: Date) -> Chart {
  claim if succeeds { has_just(result, rows, day) }

  var positions = Map<Code, Position>()
  for at, row in rows {
    invariant positions.keys() == rows[..at].filter(each => each.covers(day)).map(each => each.code)
    invariant positions.values()
      == rows[..at].filter(each => each.covers(day)).map(each => each.position)

    if not row.covers(day) { continue }
    if positions.has(row.code) {
      fail Problem { reason: :position_already_open, positions: [row.code] }
    }

    positions[row.code] = row.position
  }

  Chart.of(departments, positions)
}
