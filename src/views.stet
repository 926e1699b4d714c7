// How parts of a chart are shown to callers. Departments and positions are in order of their codes.
import json { Json }
import time { Date }
import server/db { Tx }
import ./chart { Chart }
import ./dated_rows { PositionRow }
import ./fields { Code, PersonId }
import ./people
import ./sketch { Position }
import ./spells { Spell }

pub data PersonView is Json { id: PersonId, name: Text }
pub data DepartmentView is Json { code: Code, name: Text }

pub data PositionView {
  code: Code,
  title: Text,
  department: Code,
  reports_to: Code?,
  holder: PersonView?,
}

pub PositionView is Json { writes_null = true }

pub fn departments(chart: Chart) -> List<DepartmentView> {
  chart.departments()
    .map((code, name) => DepartmentView { code, name })
    .sorted_by(view => view.code[..])
}

// There's a view for each of `codes` and for nothing else, and it says what the chart does.
pub spec fn shows_just(shown: [PositionView], chart: Chart, codes: [Code]) -> Bool {
  is_permutation(shown.map(view => view.code), codes) and every view in shown {
    chart.positions().get(view.code) is some(position)
      and view.title == position.title
      and view.department == position.department
      and view.reports_to == position.reports_to
      and view.holder?.id == position.holder
  }
}

// Each of `codes` has to be open in the chart.
pub fn positions(edit tx: Tx, chart: Chart, codes: [Code]) -> List<PositionView> {
  claim if succeeds { shows_just(result, chart, codes) }

  names = people.names(edit tx, codes.filter_map(code => chart.positions()[code].holder))
  codes.sorted().map(code => {
    Position { title, department, reports_to, holder } = chart.positions()[code]
    person = holder.map(id => PersonView { id, name: names[id] })
    PositionView { code, title, department, reports_to, holder: person }
  })
}

pub data SpellView {
  from: Date,
  through: Date?,
  title: Text,
  department: Code,
  reports_to: Code?,
  holder: PersonView?,
}

pub SpellView is Json { writes_null = true }

spec fn SpellView.shows(self, spell: Spell) -> Bool {
  @title == spell.value.title
    and @department == spell.value.department
    and @reports_to == spell.value.reports_to
    and @holder?.id == spell.value.holder
    and every day: Date {
      spell.span.covers(day) == (@from <= day and not (@through is some(last) and last < day))
    }
}

// `rows` are those of one position.
pub fn spells_of(edit tx: Tx, rows: [PositionRow]) -> List<SpellView> {
  claim if succeeds {
    any spells.of_rows(given) returned runs {
      given == rows
        and result.size == runs.size
        and every i in 0..runs.size { result[i].shows(runs[i]) }
    }
  }

  names = people.names(edit tx, rows.filter_map(row => row.details.holder))
  spells.of_rows(rows).map(spell => {
    Position { title, department, reports_to, holder } = spell.value
    SpellView {
      from: spell.span.starts_on,
      through: spell.span.last_day(),
      title,
      department,
      reports_to,
      holder: holder.map(id => PersonView { id, name: names[id] }),
    }
  })
}
