// The dated rows as values, and the chart that they give for a day.
import sql
import time { Date }
import ./chart { Chart }
import ./fields { Code, Name }
import ./problem { Problem }
import ./sketch { Position }
import ./spans { Span }

// What a department or a position is like over a span of days.
pub data DatedRow<T> { code: Code, span: Span, details: T }

// A department's details are one column, and each field of a Position is a column of its own.
pub DatedRow<T: sql.Row> is sql.Row { details as "name" }

pub type DepartmentRow = DatedRow<Name>
pub type PositionRow = DatedRow<Position>

// The chart has a position for each row of that day, just as the row says, and no others.
pub spec fn has_just(chart: Chart, rows: [PositionRow], day: Date) -> Bool {
  current = rows.filter(row => row.span.covers(day))
  chart.positions().keys() == current.map(row => row.code)
    and chart.positions().values() == current.map(row => row.details)
}

// It fails if the rows of that day break any of a chart's rules.
pub fn chart_of(take departments: Map<Code, Name>, rows: [PositionRow], day: Date) -> Chart {
  claim if succeeds { has_just(result, rows, day) }

  var positions = Map<Code, Position>()
  for at, row in rows {
    invariant positions.keys()
      == rows[..at].filter(each => each.span.covers(day)).map(each => each.code)
    invariant positions.values()
      == rows[..at].filter(each => each.span.covers(day)).map(each => each.details)

    if not row.span.covers(day) { continue }
    if positions.has(row.code) {
      fail Problem { reason: :position_already_open, positions: [row.code] }
    }

    positions[row.code] = row.details
  }

  Chart.of(departments, positions)
}
