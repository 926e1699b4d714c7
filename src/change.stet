// The changes that a bundle is made of. In JSON, the field "type" says which one it is.
import json { Json }
import ./fields { Code, Name, PersonId }

pub type Change =
  | open_department(NamedDepartment)
  | rename_department(NamedDepartment)
  | close_department(ClosedDepartment)
  | open_position(NewPosition)
  | retitle_position(NewTitle)
  | move_position(Move)
  | set_reporting_line(ReportingLine)
  | fill_position(Seat)
  | vacate_position(Seat)
  | close_position(ClosedPosition)

pub Change is Json { tag = :member("type") }

// A bundle's changes, as the database keeps them.
pub type Changes = distinct List<Change>
pub Changes is Json { is_saved = true }

pub data NamedDepartment { department: Code, name: Name }
pub data ClosedDepartment { department: Code }
pub data NewPosition { position: Code, title: Name, department: Code, reports_to: Code? }
pub data NewTitle { position: Code, title: Name }
pub data Move { position: Code, department: Code }
pub data ReportingLine { position: Code, reports_to: Code? }
pub data Seat { position: Code, person: PersonId }
pub data ClosedPosition { position: Code }

// The one department or position that a change alters.
pub type Subject = department(Code) | position(Code)

pub fn Change.subject(self) -> Subject {
  match self {
    :open_department(named) | :rename_department(named) => :department(named.department)
    :close_department(closed) => :department(closed.department)
    :open_position(new) => :position(new.position)
    :retitle_position(new) => :position(new.position)
    :move_position(new) => :position(new.position)
    :set_reporting_line(new) => :position(new.position)
    :fill_position(seat) | :vacate_position(seat) => :position(seat.position)
    :close_position(closed) => :position(closed.position)
  }
}

pub fn Change.department(self) -> Code? {
  if @subject() is :department(code) { code } else { none }
}

pub fn Change.position(self) -> Code? {
  if @subject() is :position(code) { code } else { none }
}

pub fn Change.person(self) -> PersonId? {
  if self is :fill_position(seat) | :vacate_position(seat) { seat.person } else { none }
}

pub fn Change.closes(self) -> Bool { self is :close_position(_) | :close_department(_) }

// Changes that take effect together are applied in this order, so it doesn't matter how they were
// listed.
pub fn Change.phase(self) -> Int {
  match self {
    :open_department(_) | :open_position(_) => 0
    :rename_department(_) | :retitle_position(_) | :move_position(_) | :set_reporting_line(_) => 1
    :vacate_position(_) => 2
    :fill_position(_) => 3
    :close_position(_) | :close_department(_) => 4
  }
}
