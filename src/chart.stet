// The organization on one day. The only way to change a Chart is `after`, which keeps its rules.
import ./change { Change }
import ./fields { Code, Name, PersonId }
import ./loops { Positions, is_loop }
import ./problem { Problem }
import ./sketch { Position, Sketch }

pub type Chart { sketch: Sketch }
  // Nobody reports to themselves, directly or through others.
  claim every ring: List<Code> { not is_loop(@sketch.positions, ring) }
  claim every _, position in @sketch.positions { is_attached(@sketch, position) }

// It's in an open department, and reports to an open position or to none.
spec fn is_attached(sketch: Sketch, position: Position) -> Bool {
  sketch.departments.has(position.department)
    and if position.reports_to is some(boss) { sketch.positions.has(boss) }
}

pub fn Chart.empty() -> Chart { Chart { sketch: Sketch() } }
pub fn Chart.departments(self) -> read Map<Code, Name> { @sketch.departments }
pub fn Chart.positions(self) -> read Positions { @sketch.positions }

// It fails if these break any of the rules.
pub fn Chart.of(take departments: Map<Code, Name>, take positions: Positions) -> Chart {
  claim if succeeds {
    identical(result.departments(), old departments)
      and identical(result.positions(), old positions)
  }

  sketch = Sketch.of(departments, positions)
  check_all_attached(sketch)
  codes = sketch.positions.keys()
  if loops.find_loop(sketch.positions, codes) is some(ring) {
    fail Problem { reason: :reporting_loop, positions: ring }
  }

  Chart { sketch }
}

pub fn Chart.position_of(self, person: PersonId) -> Code? {
  // So nobody holds two positions.
  claim every code, position in @positions() { (position.holder == person) == (result == code) }

  @sketch.seats.get(person)
}

// Returns the chart once all of these changes have taken effect together. If any of them can't, it
// fails, and there's no chart that has only some of them.
pub fn Chart.after(take self, changes: [Change]) -> Chart {
  claim if succeeds {
    every change in changes { result.shows(change) }
  }

  // What no change names is left alone.
  claim if succeeds {
    every code: Code {
      (changes.filter_map(Change.position).has(code)
          or result.positions().get(code) == (old self).positions().get(code))
        and (changes.filter_map(Change.department).has(code)
          or result.departments().get(code) == (old self).departments().get(code))
    }
  }

  var sketch = take @sketch
  spec before = sketch.positions
  sketch.apply_together(changes)

  if changes.first_where(change => not shows(sketch, change)) is some(undone) {
    fail Problem.about(undone.subject(), :contradiction)
  }

  // Only a position that has changed can be adrift, unless something was closed.
  changed = changes.filter_map(Change.position)
  if changes.any(Change.closes) {
    check_all_attached(sketch)
  } else {
    for code in changed {
      if why_adrift(sketch, code, sketch.positions[code]) is some(problem) { fail problem }
    }
  }

  if loops.find_loop(sketch.positions, changed) is some(ring) {
    fail Problem { reason: :reporting_loop, positions: ring }
  }

  proof loops.none_is_new(before, sketch.positions, changed)
  Chart { sketch }
}

pub spec fn Chart.shows(self, change: Change) -> Bool { shows(@sketch, change) }

// Whether a change's effect can be seen. What a department or a position opens with is only a
// starting point, which another change may amend on the same day, as far as openings.stet allows.
fn shows(sketch: Sketch, change: Change) -> Bool {
  positions = sketch.positions
  match change {
    :open_department(new) => sketch.departments.has(new.department)
    :rename_department(new) => sketch.departments.get(new.department) == new.name
    :close_department(closed) => not sketch.departments.has(closed.department)
    :open_position(new) => positions.has(new.position)
    :retitle_position(new) => positions.get(new.position)?.title == new.title
    :move_position(new) => positions.get(new.position)?.department == new.department
    :set_reporting_line(new) =>
      positions.get(new.position) is some(position) and position.reports_to == new.reports_to
    :fill_position(seat) => positions.get(seat.position)?.holder == seat.person
    :vacate_position(seat) => positions.get(seat.position)?.holder != seat.person
    :close_position(closed) => not positions.has(closed.position)
  }
}

// The positions are in whatever order they were read, so of several it reports the lowest code's.
fn check_all_attached(sketch: Sketch) {
  claim succeeds == every _, position in sketch.positions { is_attached(sketch, position) }

  problems = sketch.positions.filter_map((code, position) => why_adrift(sketch, code, position))
  if problems.min_by(problem => problem.positions[0][..]) is some(first) { fail first }
}

fn why_adrift(sketch: Sketch, code: Code, position: Position) -> Problem? {
  claim (result is none) == is_attached(sketch, position)

  if not sketch.departments.has(position.department) {
    return Problem {
      reason: :department_not_open,
      department: position.department,
      positions: [code],
    }
  }

  if position.reports_to is some(boss) and not sketch.positions.has(boss) {
    return Problem { reason: :superior_not_open, positions: [code, boss] }
  }

  none
}
