// Counts a department's people, and those who came and went.
import format
import json { Json }
import time { Date }
import ./dated_rows { PositionRow }
import ./departments { Department }
import ./fields { Code, Name, PersonId }
import ./spans { Span }

pub data Tally is Json { starting: Int, arrivals: Int, departures: Int, ending: Int }

pub spec fn Tally.adds_up(self) -> Bool { @starting + @arrivals - @departures == @ending }

pub data Line is Json { code: Code, name: Text, tally: format.Flat<Tally> }

// The filled positions that these rows give a department on one day.
pub spec fn staff_on(rows: [PositionRow], department: Code, day: Date) -> Int {
  rows.count(row => {
    row.span.covers(day)
      and row.position.department == department
      and row.position.holder is not none
  })
}

// That's the number in the day's chart.
pub proof fn staff_are_in_chart(
  departments: Map<Code, Name>,
  rows: [PositionRow],
  department: Code,
  day: Date,
) {
  claim if dated_rows.chart_of(departments, rows, day) returns chart {
    staff_on(rows, department, day) == chart.positions().values().count(position => {
      position.department == department and position.holder is not none
    })
  }
}

// Whoever works under its code on a day when it's closed belongs to another department.
spec fn own_staff_on(rows: [PositionRow], department: Department, day: Date) -> Int {
  if department.is_open_on(day) { staff_on(rows, department.code, day) } else { 0 }
}

spec fn Tally.is_right(
  self,
  department: Department,
  rows: [PositionRow],
  from: Date,
  to: Date,
) -> Bool {
  @adds_up()
    and @starting == own_staff_on(rows, department, from)
    and @ending == own_staff_on(rows, department, to)
    and (@arrivals + @departures == 0 or any day: Date { own_staff_on(rows, department, day) > 0 })
}

pub spec fn are_right(
  lines: [Line],
  departments: [Department],
  rows: [PositionRow],
  from: Date,
  to: Date,
) -> Bool {
  lines.size == departments.size and every i, department in departments {
    lines[i].code == department.code
      and lines[i].name == department.name
      and lines[i].tally.value.is_right(department, rows, from, to)
  }
}

// `rows` has to have all that hold on any day of the period.
pub fn report(departments: [Department], rows: [PositionRow], from: Date, to: Date) -> List<Line> {
  proved require from <= to
  claim are_right(result, departments, rows, from, to)

  pieces = stints_by_department(rows)
  departments.map(department => {
    own = joined(within(department, pieces.get(department.code) else []))
    Line { code: department.code, name: department.name, tally: format.Flat(tally(own, from, to)) }
  })
}

// A time that one person spends in one department.
data Stint { person: PersonId, span: Span }

spec fn present(stints: [Stint], day: Date) -> Int { stints.count(stint => stint.span.covers(day)) }

// A stint for each row of a filled position.
fn stints_by_department(rows: [PositionRow]) -> Map<Code, List<Stint>> {
  claim every code: Code {
    every day: Date {
      present(result.get(code) else [], day) == staff_on(rows, code, day)
    }
  }

  var stints = Map<Code, List<Stint>>()
  for at, row in rows {
    invariant every code: Code {
      every day: Date {
        present(stints.get(code) else [], day) == staff_on(rows[..at], code, day)
      }
    }

    person = row.position.holder else continue
    stint = Stint { person, span: row.span }
    stints.get_or_insert(row.position.department, []).push(stint)
  }

  stints
}

// What there is of these stints while the department is open.
fn within(department: Department, stints: [Stint]) -> List<Stint> {
  claim every day: Date {
    present(result, day) == if department.is_open_on(day) { present(stints, day) } else { 0 }
  }

  var own = List<Stint>()
  for at, stint in stints {
    invariant every day: Date {
      present(own, day) == if department.is_open_on(day) { present(stints[..at], day) } else { 0 }
    }

    span = stint.span.shared_with(department.span) else continue
    own.push(Stint { ..stint, span })
  }

  own
}

// Joins a person's stints where one begins as another ends. So a new title, or a move within the
// department, is neither a departure nor an arrival.
fn joined(pieces: [Stint]) -> List<Stint> {
  claim every day: Date { present(result, day) == present(pieces, day) }

  in_order = pieces.sorted_by(piece => (piece.person, piece.span.starts_on))
  var whole = List<Stint>()
  for at, piece in in_order {
    invariant every day: Date { present(whole, day) == present(in_order[..at], day) }

    if whole.last() is some(last)
        and last.person == piece.person
        and last.span.ends_on == piece.span.starts_on {
      whole[whole.size - 1] = Stint {
        ..last,
        span: Span { ..last.span, ends_on: piece.span.ends_on },
      }
    } else {
      whole.push(piece)
    }
  }

  whole
}

// A change takes effect at the start of its day. So one on `from` is already in `starting`, and one
// on `to` is counted as an arrival or a departure.
fn tally(stints: [Stint], from: Date, to: Date) -> Tally {
  proved require from <= to
  claim result.adds_up()
  claim result.starting == present(stints, from) and result.ending == present(stints, to)
  claim result.arrivals + result.departures == 0 or any day: Date { present(stints, day) > 0 }

  // Each number is counted by itself, and none is worked out from the others.
  Tally {
    starting: stints.count(stint => stint.span.covers(from)),
    arrivals: stints.count(stint => from < stint.span.starts_on <= to),
    departures: stints.count(stint => stint.span.ends_on is some(end) and from < end <= to),
    ending: stints.count(stint => stint.span.covers(to)),
  }
}
