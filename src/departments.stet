// Tells apart the departments that have had one code. It's closed for at least a day between two.
import sql { Row }
import time { Date }
import ./fields { Code, Name }
import ./spans { Span }

pub data DepartmentRow is Row { code: Code, span: Span, name: Name }

// The days of all of one department's rows, with the last one's name.
pub data Department { code: Code, span: Span, name: Name }

pub spec fn Department.is_open_on(self, day: Date) -> Bool {
  @span.starts_on <= day and not (@span.ends_on is some(end) and end <= day)
}

// A code's departments are open on just the days of its rows, so none reaches across a closure.
spec fn have_the_days_of(found: [Department], rows: [DepartmentRow]) -> Bool {
  every code: Code {
    every day: Date {
      (any department in found { department.code == code and department.is_open_on(day) })
        == any row in rows { row.code == code and row.span.covers(day) }
    }
  }
}

// They're in order of their codes, and those of one code are oldest first.
pub fn from_rows(rows: [DepartmentRow]) -> List<Department> {
  claim have_the_days_of(result, rows)

  in_order = rows.sorted_by(row => (row.code[..], row.span.starts_on))
  var found = List<Department>()
  for at, row in in_order {
    invariant have_the_days_of(found, in_order[..at])

    DepartmentRow { code, span, name } = row
    if found.last() is some(last) and last.code == code and last.span.ends_on == span.starts_on {
      whole = Span { ..last.span, ends_on: span.ends_on }
      found[found.size - 1] = Department { code, span: whole, name }
    } else {
      found.push(Department { code, span, name })
    }
  }

  found
}
