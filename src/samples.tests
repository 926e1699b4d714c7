// Short ways to write changes, dates and rows, and a small company to try them on.
import time { Date }
import ./change {
  Change, ClosedDepartment, ClosedPosition, Move, NamedDepartment, NewPosition, NewTitle,
  ReportingLine, Seat,
}
import ./dated_rows { PositionRow }
import ./fields { Code, Name }
import ./sketch { Position }
import ./spans { Span }

pub fn open_department(department: Code) -> Change {
  :open_department(NamedDepartment { department, name: department.upper_ascii() })
}

pub fn rename(department: Code, name: Name) -> Change {
  :rename_department(NamedDepartment { department, name })
}

pub fn close_department(department: Code) -> Change {
  :close_department(ClosedDepartment { department })
}

pub fn open(position: Code, department: Code, reports_to: Code?) -> Change {
  :open_position(NewPosition { position, title: position.upper_ascii(), department, reports_to })
}

pub fn retitle(position: Code, title: Name) -> Change {
  :retitle_position(NewTitle { position, title })
}

pub fn move(position: Code, department: Code) -> Change {
  :move_position(Move { position, department })
}

pub fn report(position: Code, reports_to: Code?) -> Change {
  :set_reporting_line(ReportingLine { position, reports_to })
}

pub fn fill(position: Code, person: Int) -> Change { :fill_position(Seat { position, person }) }
pub fn vacate(position: Code, person: Int) -> Change { :vacate_position(Seat { position, person }) }
pub fn close(position: Code) -> Change { :close_position(ClosedPosition { position }) }

pub fn in_april(day: Int) -> Date { Date.of(2027, 4, day) else panic("April has 30 days") }

pub fn april(from: Int, until: Int?) -> Span {
  Span { starts_on: in_april(from), ends_on: until.map(in_april) }
}

// A row of a position in hq, between two days of April.
pub fn clerk(
  code: Code,
  holder: Int?,
  from: Int = 1,
  until: Int? = 20,
  reports_to: Code? = none,
) -> PositionRow {
  position = Position { title: "Clerk", department: "hq", reports_to, holder }
  PositionRow { code, span: april(from, until), details: position }
}

pub const ada = 1
pub const bo = 2
pub const cy = 3
pub const di = 4
pub const ed = 5  // He has no position.

// ceo (Ada, hq)
//   cfo (Di, hq)
//   cto (Bo, eng)
//     lead (vacant, eng)
//       dev (Cy, eng)
pub fn founding() -> List<Change> {
  [
    open_department("hq"),
    open_department("eng"),
    open("ceo", "hq", none),
    open("cfo", "hq", "ceo"),
    open("cto", "eng", "ceo"),
    open("lead", "eng", "cto"),
    open("dev", "eng", "lead"),
    fill("ceo", ada),
    fill("cto", bo),
    fill("dev", cy),
    fill("cfo", di),
  ]
}
