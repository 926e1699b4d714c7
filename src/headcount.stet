// Counts a department's people, and those who came and went.
import format
import json { Json }
import time { Date }
import ./dated_rows { PositionRow }
import ./departments { Department }
import ./fields { Code, Name, PersonId }
import ./spans { Run, count_on }

pub data Tally is Json { starting: Int, arrivals: Int, departures: Int, ending: Int }

pub spec fn Tally.adds_up(self) -> Bool { @starting + @arrivals - @departures == @ending }

pub data Line is Json { code: Code, name: Text, tally: format.Flat<Tally> }

// The filled positions that these rows give a department on one day.
pub spec fn staff_on(rows: [PositionRow], department: Code, day: Date) -> Int {
  rows.count(row => {
    row.span.covers(day) and row.details.department == department and row.details.holder is not none
  })
}

// That's the number in the day's chart.
pub proof fn staff_are_in_chart(
  departments: Map<Code, Name>,
  rows: [PositionRow],
  department: Code,
  day: Date,
) {
  claim if dated_rows.chart_of(departments, rows, day) returns chart {
    staff_on(rows, department, day) == chart.positions().values().count(position => {
      position.department == department and position.holder is not none
    })
  }
}

// Whoever works under its code on a day when it's closed belongs to another department.
spec fn own_staff_on(rows: [PositionRow], department: Department, day: Date) -> Int {
  if department.is_open_on(day) { staff_on(rows, department.code, day) } else { 0 }
}

spec fn Tally.is_right(
  self,
  department: Department,
  rows: [PositionRow],
  from: Date,
  to: Date,
) -> Bool {
  @adds_up()
    and @starting == own_staff_on(rows, department, from)
    and @ending == own_staff_on(rows, department, to)
    and (@arrivals + @departures == 0 or any day: Date { own_staff_on(rows, department, day) > 0 })
}

pub spec fn are_right(
  lines: [Line],
  departments: [Department],
  rows: [PositionRow],
  from: Date,
  to: Date,
) -> Bool {
  lines.size == departments.size and every i, department in departments {
    lines[i].code == department.code
      and lines[i].name == department.name
      and lines[i].tally.value.is_right(department, rows, from, to)
  }
}

// `rows` has to have all that hold on any day of the period.
pub fn report(departments: [Department], rows: [PositionRow], from: Date, to: Date) -> List<Line> {
  proved require from <= to
  claim are_right(result, departments, rows, from, to)

  pieces = stints_by_department(rows)
  departments.map(department => {
    own = whole_stays(within(department, pieces.get(department.code) else []))
    Line { code: department.code, name: department.name, tally: format.Flat(tally(own, from, to)) }
  })
}

// A time that one person spends in one department.
type Stint = Run<PersonId>

// A stint for each row of a filled position.
fn stints_by_department(rows: [PositionRow]) -> Map<Code, List<Stint>> {
  claim every code: Code {
    every day: Date {
      count_on(result.get(code) else [], day) == staff_on(rows, code, day)
    }
  }

  var stints = Map<Code, List<Stint>>()
  for at, row in rows {
    invariant every code: Code {
      every day: Date {
        count_on(stints.get(code) else [], day) == staff_on(rows[..at], code, day)
      }
    }

    person = row.details.holder else continue
    stint = Stint { span: row.span, value: person }
    stints.get_or_insert(row.details.department, []).push(stint)
  }

  stints
}

// What there is of these stints while the department is open.
fn within(department: Department, stints: [Stint]) -> List<Stint> {
  claim every day: Date {
    count_on(result, day) == if department.is_open_on(day) { count_on(stints, day) } else { 0 }
  }

  var own = List<Stint>()
  for at, stint in stints {
    invariant every day: Date {
      count_on(own, day) == if department.is_open_on(day) { count_on(stints[..at], day) } else { 0 }
    }

    span = stint.span.shared_with(department.span) else continue
    own.push(Stint { ..stint, span })
  }

  own
}

// Joins a person's stints where they touch. So a new title, or a move within the department, is
// neither a departure nor an arrival.
fn whole_stays(pieces: [Stint]) -> List<Stint> {
  claim every day: Date { count_on(result, day) == count_on(pieces, day) }

  spans.joined(pieces.sorted_by(piece => (piece.value, piece.span.starts_on)))
}

// A change takes effect at the start of its day. So one on `from` is already in `starting`, and one
// on `to` is counted as an arrival or a departure.
fn tally(stints: [Stint], from: Date, to: Date) -> Tally {
  proved require from <= to
  claim result.adds_up()
  claim result.starting == count_on(stints, from) and result.ending == count_on(stints, to)
  claim result.arrivals + result.departures == 0 or any day: Date { count_on(stints, day) > 0 }

  // Each number is counted by itself, and none is worked out from the others.
  Tally {
    starting: stints.count(stint => stint.span.covers(from)),
    arrivals: stints.count(stint => from < stint.span.starts_on <= to),
    departures: stints.count(stint => stint.span.ends_on is some(end) and from < end <= to),
    ending: stints.count(stint => stint.span.covers(to)),
  }
}
