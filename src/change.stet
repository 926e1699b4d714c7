// The changes that a bundle is made of. In JSON, the field "type" says which one it is.
import json { Json }
import ./fields { Code, Name, PersonId }

pub type Change =
  | open_department(NamedDepartment)
  | rename_department(NamedDepartment)
  | close_department(ClosedDepartment)
  | open_position(NewPosition)
  | retitle_position(NewTitle)
  | move_position(Move)
  | set_reporting_line(ReportingLine)
  | fill_position(Seat)
  | vacate_position(Seat)
  | close_position(ClosedPosition)

pub Change is Json { tag = :member("type") }

pub data NamedDepartment { department: Code, name: Name }
pub data ClosedDepartment { department: Code }
pub data NewPosition { position: Code, title: Name, department: Code, reports_to: Code? }
pub data NewTitle { position: Code, title: Name }
pub data Move { position: Code, department: Code }
pub data ReportingLine { position: Code, reports_to: Code? }
pub data Seat { position: Code, person: PersonId }
pub data ClosedPosition { position: Code }
