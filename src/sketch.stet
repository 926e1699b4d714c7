// An org chart that's being changed. Partway through a day's changes, its reporting lines may loop
// or lead nowhere.
import sql
import ./change { Change, Seat }
import ./fields { Code, Name, PersonId }
import ./problem { Problem }

pub data Position { title: Name, department: Code, reports_to: Code?, holder: PersonId? }
pub Position is sql.Row

pub type Sketch {
  pub readonly departments: Map<Code, Name> = Map(),
  pub readonly positions: Map<Code, Position> = Map(),
  pub readonly seats: Map<PersonId, Code> = Map(),  // The position that each person holds.
}
  // `seats` agrees with `positions` both ways, so nobody holds two positions.
  claim every code, position in @positions {
    if position.holder is some(person) { @seats.get(person) == code }
  }
  claim every person, code in @seats { @positions.get(code)?.holder == person }

pub fn Sketch.new() -> Sketch { Sketch {} }

pub fn Sketch.of(take departments: Map<Code, Name>, take positions: Map<Code, Position>) -> Sketch {
  claim if succeeds {
    identical(result.departments, old departments) and identical(result.positions, old positions)
  }

  var seats = Map<PersonId, Code>()
  for code, position in positions {
    invariant every person, held in seats { positions.get(held)?.holder == person }

    person = position.holder else continue
    if seats.get(person) is some(held) {
      fail Problem { reason: :holds_two_positions, positions: [held, code], person }
    }

    seats[person] = code
  }

  Sketch { departments, positions, seats }
}

pub fn Sketch.apply_together(edit self, changes: [Change]) {
  // A position that no change names is left alone.
  claim every code: Code {
    changes.filter_map(Change.position).has(code)
      or @positions.get(code) == (old @positions).get(code)
  }

  // So is a department.
  claim every code: Code {
    changes.filter_map(Change.department).has(code)
      or @departments.get(code) == (old @departments).get(code)
  }

  // Only closing something removes it.
  claim if not changes.any(Change.closes) {
    (every code, _ in old @positions { @positions.has(code) })
      and every code, _ in old @departments { @departments.has(code) }
  }

  for change in changes.sorted_by(Change.phase) { @apply(change) }
}

fn Sketch.apply(edit self, change: Change) {
  // It alters nothing but its subject.
  claim every code: Code {
    change.position() == code or @positions.get(code) == (old @positions).get(code)
  }

  claim every code: Code {
    change.subject() == :department(code) or @departments.get(code) == (old @departments).get(code)
  }

  match change {
    :open_department(new) => {
      if @departments.has(new.department) {
        fail Problem { reason: :department_already_open, department: new.department }
      }

      @departments[new.department] = new.name
    }
    :rename_department(new) => {
      @check_department(new.department)
      @departments[new.department] = new.name
    }
    :close_department(closed) => {
      @check_department(closed.department)
      _ = @departments.swap_remove(closed.department)
    }
    :open_position(new) => {
      if @positions.has(new.position) {
        fail Problem { reason: :position_already_open, positions: [new.position] }
      }

      @positions[new.position] = Position {
        title: new.title,
        department: new.department,
        reports_to: new.reports_to,
        holder: none,
      }
    }
    :retitle_position(new) => @positions[new.position] = Position {
      ..@position(new.position),
      title: new.title,
    }
    :move_position(new) => @positions[new.position] = Position {
      ..@position(new.position),
      department: new.department,
    }
    :set_reporting_line(new) => @positions[new.position] = Position {
      ..@position(new.position),
      reports_to: new.reports_to,
    }
    :fill_position(seat) => @fill(seat)
    :vacate_position(seat) => @vacate(seat)
    :close_position(closed) => {
      @check_vacant(closed.position)
      _ = @positions.swap_remove(closed.position)
    }
  }
}

fn Sketch.fill(edit self, seat: Seat) {
  Seat { position, person } = seat
  @check_vacant(position)
  if @seats.get(person) is some(held) {
    fail Problem { reason: :holds_two_positions, positions: [held, position], person }
  }

  @positions[position] = Position { ..@position(position), holder: person }
  @seats[person] = position
}

// It names the person, so that an earlier change of holder can't make it dismiss someone else.
fn Sketch.vacate(edit self, seat: Seat) {
  Seat { position, person } = seat
  held = @position(position)
  if held.holder != person {
    fail Problem { reason: :not_the_holder, positions: [position], person }
  }

  @positions[position] = Position { ..held, holder: none }
  _ = @seats.swap_remove(person)
}

fn Sketch.position(self, code: Code) -> Position {
  @positions.get(code) else fail Problem { reason: :position_not_open, positions: [code] }
}

fn Sketch.check_vacant(self, code: Code) {
  if @position(code).holder is some(person) {
    fail Problem { reason: :position_filled, positions: [code], person }
  }
}

fn Sketch.check_department(self, code: Code) {
  if not @departments.has(code) {
    fail Problem { reason: :department_not_open, department: code }
  }
}
