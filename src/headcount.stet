// Counts a department's people, and those who came and went.
import format
import json { Json }
import time { Date }
import ./fields { Code, Name, PersonId }
import ./history { PositionRecord }

pub data Tally is Json { starting: Int, arrivals: Int, departures: Int, ending: Int }

pub spec fn Tally.adds_up(self) -> Bool { @starting + @arrivals - @departures == @ending }

pub data Line is Json { code: Code, name: Text, tally: format.Flat<Tally> }

// The filled positions that these records give a department on one day.
pub spec fn staff_on(records: [PositionRecord], department: Code, day: Date) -> Int {
  records.count(record => {
    record.covers(day)
      and record.position.department == department
      and record.position.holder is not none
  })
}

// That's the number in the day's chart.
pub proof fn staff_are_in_chart(
  departments: Map<Code, Name>,
  records: [PositionRecord],
  department: Code,
  day: Date,
) {
  claim if history.chart_of(departments, records, day) returns chart {
    staff_on(records, department, day) == chart.positions().values().count(position => {
      position.department == department and position.holder is not none
    })
  }
}

pub spec fn Line.is_right(self, records: [PositionRecord], from: Date, to: Date) -> Bool {
  @tally.value.adds_up()
    and @tally.value.starting == staff_on(records, @code, from)
    and @tally.value.ending == staff_on(records, @code, to)
}

// `records` has to have all that hold on any day of the period.
pub fn report(
  departments: [(Code, Name)],
  records: [PositionRecord],
  from: Date,
  to: Date,
) -> List<Line> {
  proved require from <= to
  claim result.map(line => line.code) == departments.map(department => department.0)
  claim every line in result { line.is_right(records, from, to) }

  pieces = stints_by_department(records)
  departments.map(((code, name)) => {
    Line { code, name, tally: format.Flat(tally(joined(pieces.get(code) else []), from, to)) }
  })
}

// A time that one person spends in one department. `ends_on` is the first day that they aren't
// there.
data Stint { person: PersonId, starts_on: Date, ends_on: Date? }
  where if ends_on is some(end) { starts_on < end }

spec fn present(stints: [Stint], day: Date) -> Int { stints.count(stint => stint.covers(day)) }

// A stint for each record of a filled position.
fn stints_by_department(records: [PositionRecord]) -> Map<Code, List<Stint>> {
  claim every code: Code {
    every day: Date {
      present(result.get(code) else [], day) == staff_on(records, code, day)
    }
  }

  var stints = Map<Code, List<Stint>>()
  for at, record in records {
    invariant every code: Code {
      every day: Date {
        present(stints.get(code) else [], day) == staff_on(records[..at], code, day)
      }
    }

    person = record.position.holder else continue
    stint = Stint { person, starts_on: record.starts_on, ends_on: record.ends_on }
    stints.get_or_insert(record.position.department, []).push(stint)
  }

  stints
}

// Joins a person's stints where one begins as another ends. So a new title, or a move within the
// department, is neither a departure nor an arrival.
fn joined(pieces: [Stint]) -> List<Stint> {
  claim every day: Date { present(result, day) == present(pieces, day) }

  in_order = pieces.sorted_by(piece => (piece.person, piece.starts_on))
  var whole = List<Stint>()
  for at, piece in in_order {
    invariant every day: Date { present(whole, day) == present(in_order[..at], day) }

    if whole.last() is some(last)
        and last.person == piece.person
        and last.ends_on == piece.starts_on {
      whole[whole.size - 1] = Stint { ..last, ends_on: piece.ends_on }
    } else {
      whole.push(piece)
    }
  }

  whole
}

// A change takes effect at the start of its day. So one on `from` is already in `starting`, and one
// on `to` is counted as an arrival or a departure.
fn tally(stints: [Stint], from: Date, to: Date) -> Tally {
  proved require from <= to
  claim result.adds_up()
  claim result.starting == present(stints, from) and result.ending == present(stints, to)

  // Each number is counted by itself, and none is worked out from the others.
  Tally {
    starting: stints.count(stint => stint.covers(from)),
    arrivals: stints.count(stint => from < stint.starts_on <= to),
    departures: stints.count(stint => stint.ends_on is some(end) and from < end <= to),
    ending: stints.count(stint => stint.covers(to)),
  }
}

fn Stint.covers(self, day: Date) -> Bool {
  @starts_on <= day and not (@ends_on is some(end) and end <= day)
}
