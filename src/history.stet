// The dated records as values, and the chart that they give for a day.
import sql { Row }
import time { Date }
import ./chart { Chart }
import ./fields { Code, Name }
import ./problem { Problem }
import ./sketch { Position }

// It holds from `starts_on` until the day before `ends_on`, or forever if that's none.
pub data PositionRecord is Row { code: Code, starts_on: Date, ends_on: Date?, position: Position }
  where if ends_on is some(end) { starts_on < end }

pub fn PositionRecord.covers(self, day: Date) -> Bool {
  @starts_on <= day and not (@ends_on is some(end) and end <= day)
}

// It fails if the records of that day break any of a chart's rules.
pub fn chart_of(take departments: Map<Code, Name>, records: [PositionRecord], day: Date) -> Chart {
  // It has a position for each record of that day, just as the record says, and no others.
  claim if succeeds {
    result.positions().keys()
      == records.filter(record => record.covers(day)).map(record => record.code)
  }

  claim if succeeds {
    result.positions().values()
      == records.filter(record => record.covers(day)).map(record => record.position)
  }

  var positions = Map<Code, Position>()
  for at, record in records {
    invariant positions.keys()
      == records[..at].filter(each => each.covers(day)).map(each => each.code)
    invariant positions.values()
      == records[..at].filter(each => each.covers(day)).map(each => each.position)

    if not record.covers(day) { continue }
    if positions.has(record.code) {
      fail Problem { reason: :position_already_open, positions: [record.code] }
    }

    positions[record.code] = record.position
  }

  Chart.of(departments, positions)
}
