// Reads and writes the dated rows of departments and positions, which follow from the approved
// bundles.
import error
import json
import time { Date }
import server/db { Tx }
import ./access { Personnel }
import ./change { Change }
import ./chart { Chart }
import ./dated_rows { PositionRow }
import ./departments { Department, DepartmentRow, from_rows }
import ./fields { Code, Day, Name }
import ./membership { Link }
import ./spans { Span }
import ./timeline { Scheduled, Turn }

pub fn chart_on(edit tx: Tx, day: Date) -> Chart {
  claim if succeeds {
    any positions_during(_, from, to) returned saved {
      from == day and to == day and dated_rows.has_just(result, saved, day)
    }
  }

  departments = department_rows_during(edit tx, day, day)
  positions = positions_during(edit tx, day, day)
  chart_of(departments, positions, day)
}

// `departments` are just those of that day.
fn chart_of(departments: [DepartmentRow], positions: [PositionRow], day: Date) -> Chart {
  names = Map.of(departments, row => (row.code, row.name))
  if names.size < departments.size {
    fail error.other("the rows for {day} are damaged: a department has two")
  }

  dated_rows.chart_of(names, positions, day) catch problem {
    fail error.other("the rows for {day} are damaged: {problem.reason}")
  }
}

// The rows that hold on any day of the period.
pub fn positions_during(edit tx: Tx, from: Date, to: Date) -> List<PositionRow> {
  tx.all<PositionRow>("""
    select * from {access.position_rows()}
    where starts_on <= {to} and (ends_on is null or ends_on > {from})
    """)
}

// All the rows of one code. This scans the table, since an index by code would slow every write,
// and the largest replan has no time to spare.
pub fn of_position(edit tx: Tx, code: Code) -> List<PositionRow> {
  tx.all<PositionRow>("select * from {access.position_rows()} where code = {code}")
}

// Every position's links that hold on that day or later. A run of rows that only differ in their
// titles or departments gives one link, since a replan may leave millions of those.
pub fn links_from(edit tx: Tx, day: Date) -> List<Link> {
  tx.all<Link>("""
    select code, lower(run) as starts_on, upper(run) as ends_on, reports_to, holder
    from (
      select code collate "C", reports_to, holder,
        unnest(range_agg(daterange(starts_on, ends_on))) as run
      from {access.position_rows()}
      where ends_on is null or ends_on > {day}
      group by 1, 2, 3) as runs
    """)
}

// Each department that's open on any day of the period, with the last name that it has then.
pub fn departments_during(edit tx: Tx, from: Date, to: Date) -> List<Department> {
  from_rows(department_rows_during(edit tx, from, to))
}

fn department_rows_during(edit tx: Tx, from: Date, to: Date) -> List<DepartmentRow> {
  tx.all<DepartmentRow>("""
    select * from {access.department_rows()}
    where starts_on <= {to} and (ends_on is null or ends_on > {from})
    """)
}

// ## The rows that a replay gives

// The rows that start at some turns. `first_change` says when each of the eve's rows ends.
data Fresh<R> { rows: List<R>, first_change: Map<Code, Date> }

// A row ends at its subject's next change, so this goes through the turns from the last.
fn fresh_departments(turns: [Turn], is_wanted: fn(Code) -> Bool) -> Fresh<DepartmentRow> {
  var fresh = List<DepartmentRow>(), next_change = Map<Code, Date>()
  for turn in reverse turns {
    for code, outcome in turn.departments {
      if not is_wanted(code) { continue }
      if outcome is some(name) {
        fresh.push(DepartmentRow {
          code,
          span: Span { starts_on: turn.on, ends_on: next_change.get(code) },
          name,
        })
      }

      next_change[code] = turn.on
    }
  }

  Fresh { rows: fresh, first_change: next_change }
}

fn fresh_positions(turns: [Turn], is_wanted: fn(Code) -> Bool) -> Fresh<PositionRow> {
  var fresh = List<PositionRow>(), next_change = Map<Code, Date>()
  for turn in reverse turns {
    for code, outcome in turn.positions {
      if not is_wanted(code) { continue }
      if outcome is some(position) {
        fresh.push(PositionRow {
          code,
          span: Span { starts_on: turn.on, ends_on: next_change.get(code) },
          position,
        })
      }

      next_change[code] = turn.on
    }
  }

  Fresh { rows: fresh, first_change: next_change }
}

// ## Saving them

// Saves the turns from the day `from` on, once `bundles` have been approved or withdrawn. A change
// alters nothing but its subject, so the rows of all else are already right.
pub fn rewrite(edit tx: Tx, staff: Personnel, from: Date, bundles: [Scheduled], turns: [Turn]) {
  var departments = Set<Code>(), positions = Set<Code>()
  for bundle in bundles {
    departments.extend(bundle.changes.filter_map(Change.department))
    positions.extend(bundle.changes.filter_map(Change.position))
  }

  rewrite_departments(edit tx, staff, from, departments, turns)
  rewrite_positions(edit tx, staff, from, positions, turns)
}

fn rewrite_departments(edit tx: Tx, staff: Personnel, from: Date, codes: Set<Code>, turns: [Turn]) {
  fresh = fresh_departments(turns, code => codes.has(code))
  rows = access.editable_department_rows(staff)
  stale = rows.where("code = any({codes.keys()})")
  ends = json.encode(fresh.first_change)
  tx.execute("delete from {stale} where starts_on >= {from}")
  tx.execute("""
    update {stale} set ends_on = ((select {ends}::text::jsonb) ->> code)::date
    where ends_on is null or ends_on >= {from}
    """)
  _ = tx.insert_all(rows, fresh.rows)
}

fn rewrite_positions(edit tx: Tx, staff: Personnel, from: Date, codes: Set<Code>, turns: [Turn]) {
  fresh = fresh_positions(turns, code => codes.has(code))
  rows = access.editable_position_rows(staff)
  stale = rows.where("code = any({codes.keys()})")
  ends = json.encode(fresh.first_change)
  tx.execute("delete from {stale} where starts_on >= {from}")
  tx.execute("""
    update {stale} set ends_on = ((select {ends}::text::jsonb) ->> code)::date
    where ends_on is null or ends_on >= {from}
    """)
  _ = tx.insert_all(rows, fresh.rows)
}

// ## Reading them as if they had been saved

// What `departments_during` and `positions_during` would give for a period, and `chart_on` for its
// last day. `positions` may have rows from outside the period too.
pub data Forecast { departments: List<Department>, positions: List<PositionRow>, chart: Chart }

// `turns` take the place of all that's rowed from the day `since` on.
pub fn forecast(edit tx: Tx, since: Day, turns: [Turn], from: Date, to: Date) -> Forecast {
  // A row of the eve may now last into the period, even if the one that's stored ends before it.
  eve = fields.day_before(since)
  (first, last) = (min(from, eve), min(to, eve))

  new_departments = fresh_departments(turns, _ => true)
  var departments = department_rows_during(edit tx, first, last)
  for edit row in departments {
    if row.span.covers(eve) {
      row.span.ends_on = new_departments.first_change.get(row.code)
    }
  }

  departments.append(new_departments.rows)
  departments.retain(row => row.span.overlaps(from, to))

  new_positions = fresh_positions(turns, _ => true)
  var positions = positions_during(edit tx, first, last)
  for edit row in positions {
    if row.span.covers(eve) { row.span.ends_on = new_positions.first_change.get(row.code) }
  }

  positions.append(new_positions.rows)
  chart = chart_of(departments.filter(row => row.span.covers(to)), positions, to)
  Forecast { departments: from_rows(departments), positions, chart }
}
