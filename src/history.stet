// The dated records as values, and the chart that they give for a day.
import sql { Row }
import time { Date }
import ./chart { Chart }
import ./fields { Code, Name }
import ./problem { Problem }
import ./sketch { Position }

// It holds from `starts_on` until the day before `ends_on`, or forever if that's none.
pub data PositionRecord is Row { code: Code, starts_on: Date, ends_on: Date?, position: Position }
  where if ends_on is some(end) { starts_on < end }

pub fn PositionRecord.covers(self, day: Date) -> Bool {
  @starts_on <= day and not (@ends_on is some(end) and end <= day)
}

// The chart has a position for each record of that day, just as the record says, and no others.
pub spec fn has_just(chart: Chart, records: [PositionRecord], day: Date) -> Bool {
  current = records.filter(record => record.covers(day))
  chart.positions().keys() == current.map(record => record.code)
    and chart.positions().values() == current.map(record => record.position)
}

// It fails if the records of that day break any of a chart's rules.
pub fn chart_of(take departments: Map<Code, Name>, records: [PositionRecord], day: Date) -> Chart {
  claim if succeeds { has_just(result, records, day) }

  var positions = Map<Code, Position>()
  for at, record in records {
    invariant positions.keys()
      == records[..at].filter(each => each.covers(day)).map(each => each.code)
    invariant positions.values()
      == records[..at].filter(each => each.covers(day)).map(each => each.position)

    if not record.covers(day) { continue }
    if positions.has(record.code) {
      fail Problem { reason: :position_already_open, positions: [record.code] }
    }

    positions[record.code] = record.position
  }

  Chart.of(departments, positions)
}
