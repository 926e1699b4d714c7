// Tells apart the departments that have had one code. It's closed for at least a day between two.
import time { Date }
import ./dated_rows { DepartmentRow }
import ./fields { Code, Name }
import ./spans { Run, Span }

// The days of all of one department's rows, with the last one's name.
pub data Department { code: Code, span: Span, name: Name }

pub spec fn Department.is_open_on(self, day: Date) -> Bool {
  @span.starts_on <= day and not (@span.ends_on is some(end) and end <= day)
}

// A code's departments are open on just the days of its rows, so none reaches across a closure.
spec fn have_the_days_of(found: [Department], rows: [DepartmentRow]) -> Bool {
  every code: Code {
    every day: Date {
      (any department in found { department.code == code and department.is_open_on(day) })
        == any row in rows { row.code == code and row.span.covers(day) }
    }
  }
}

// They're in order of their codes, and those of one code are oldest first.
pub fn from_rows(rows: [DepartmentRow]) -> List<Department> {
  claim have_the_days_of(result, rows)

  names_by_end = Map.of(rows, row => ((row.code[..], row.span.ends_on), row.details[..]))
  var pieces = rows.map(row => Run { span: row.span, value: row.code[..] })
  pieces.sort_by(piece => (piece.value, piece.span.starts_on))
  runs = spans.joined(pieces)
  prove every code: Code {
    every day: Date {
      spans.say(pieces, day, code[..])
        == any row in rows { row.code == code and row.span.covers(day) }
    }
  }

  prove every code: Code {
    every day: Date {
      spans.say(runs, day, code[..]) == spans.say(pieces, day, code[..])
    }
  }

  runs.map((Run { span, value: code }) => {
    Department { code, span, name: names_by_end[(code, span.ends_on)] }
  })
}
