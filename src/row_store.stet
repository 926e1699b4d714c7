// Reads and writes the dated rows of departments and positions, which follow from the approved
// bundles.
import error
import json
import sql
import time { Date }
import server/db { Tx }
import ./access { Personnel }
import ./change { Change }
import ./chart { Chart }
import ./dated_rows { DatedRow, DepartmentRow, PositionRow }
import ./departments { Department, from_rows }
import ./fields { Code, Day }
import ./membership { Link }
import ./spans { Span }
import ./timeline { Scheduled, Turn }

pub fn chart_on(edit tx: Tx, day: Date) -> Chart {
  claim if succeeds {
    any positions_during(_, from, to) returned saved {
      from == day and to == day and dated_rows.has_just(result, saved, day)
    }
  }

  departments = department_rows_during(edit tx, day, day)
  positions = positions_during(edit tx, day, day)
  chart_of(departments, positions, day)
}

// `departments` are just those of that day.
fn chart_of(departments: [DepartmentRow], positions: [PositionRow], day: Date) -> Chart {
  names = Map.of(departments, row => (row.code, row.details))
  if names.size < departments.size {
    fail error.other("the rows for {day} are damaged: a department has two")
  }

  dated_rows.chart_of(names, positions, day) catch problem {
    fail error.other("the rows for {day} are damaged: {problem.reason}")
  }
}

// The rows that hold on any day of the period.
pub fn positions_during(edit tx: Tx, from: Date, to: Date) -> List<PositionRow> {
  tx.all<PositionRow>("""
    select * from {access.position_rows()}
    where starts_on <= {to} and (ends_on is null or ends_on > {from})
    """)
}

// All the rows of one code. This scans the table, since an index by code would slow every write,
// and the largest replan has no time to spare.
pub fn of_position(edit tx: Tx, code: Code) -> List<PositionRow> {
  tx.all<PositionRow>("select * from {access.position_rows()} where code = {code}")
}

// Every position's links that hold on that day or later. A run of rows that only differ in their
// titles or departments gives one link, since a replan may leave millions of those.
pub fn links_from(edit tx: Tx, day: Date) -> List<Link> {
  tx.all<Link>("""
    select code, lower(run) as starts_on, upper(run) as ends_on, reports_to, holder
    from (
      select code collate "C", reports_to, holder,
        unnest(range_agg(daterange(starts_on, ends_on))) as run
      from {access.position_rows()}
      where ends_on is null or ends_on > {day}
      group by 1, 2, 3) as runs
    """)
}

// Each department that's open on any day of the period, with the last name that it has then.
pub fn departments_during(edit tx: Tx, from: Date, to: Date) -> List<Department> {
  from_rows(department_rows_during(edit tx, from, to))
}

fn department_rows_during(edit tx: Tx, from: Date, to: Date) -> List<DepartmentRow> {
  tx.all<DepartmentRow>("""
    select * from {access.department_rows()}
    where starts_on <= {to} and (ends_on is null or ends_on > {from})
    """)
}

// ## The rows that a replay gives

// The rows that start at some turns. `first_change` says when each of the eve's rows ends.
data Fresh<T> { rows: List<DatedRow<T>>, first_change: Map<Code, Date> }

// `changed_in` picks a turn's departments or its positions. A row ends at its subject's next
// change, so this goes through the turns from the last.
fn fresh_rows<T: Copy>(
  turns: [Turn],
  changed_in: fn(Turn) -> read Map<Code, T?>,
  is_wanted: fn(Code) -> Bool,
) -> Fresh<T> {
  var rows = List<DatedRow<T>>(), next_change = Map<Code, Date>()
  for turn in reverse turns {
    for code, outcome in changed_in(turn) {
      if not is_wanted(code) { continue }
      if outcome is some(details) {
        span = Span { starts_on: turn.on, ends_on: next_change.get(code) }
        rows.push(DatedRow { code, span, details })
      }

      next_change[code] = turn.on
    }
  }

  Fresh { rows, first_change: next_change }
}

// ## Saving them

// Saves the turns from the day `from` on, once `bundles` have been approved or withdrawn. A change
// alters nothing but its subject, so the rows of all else are already right.
pub fn rewrite(edit tx: Tx, staff: Personnel, from: Date, bundles: [Scheduled], turns: [Turn]) {
  var departments = Set<Code>(), positions = Set<Code>()
  for bundle in bundles {
    departments.extend(bundle.changes.filter_map(Change.department))
    positions.extend(bundle.changes.filter_map(Change.position))
  }

  department_rows = access.editable_department_rows(staff)
  rewrite_table(edit tx, department_rows, from, departments, turns, turn => turn.departments)
  position_rows = access.editable_position_rows(staff)
  rewrite_table(edit tx, position_rows, from, positions, turns, turn => turn.positions)
}

fn rewrite_table<Table: sql.Named, T: sql.Row + Copy>(
  edit tx: Tx,
  rows: sql.Writable<Table, sql.Everyone>,
  from: Date,
  codes: Set<Code>,
  turns: [Turn],
  changed_in: fn(Turn) -> read Map<Code, T?>,
) {
  fresh = fresh_rows(turns, changed_in, code => codes.has(code))
  stale = rows.where("code = any({codes.keys()})")
  tx.execute("delete from {stale} where starts_on >= {from}")

  // Each code's row of the eve now ends at its first change. The dates are sent as one JSON object
  // and looked up by code, because the library lets no update join a list, and a statement for each
  // of 20,000 codes would be slow. The subquery has Postgres parse it just once.
  // A code that isn't in it has no change left from that day on, as after a withdrawal. It gets
  // null, which is right, since its row now lasts forever.
  ends = json.encode(fresh.first_change)
  tx.execute("""
    update {stale} set ends_on = ((select {ends}::text::jsonb) ->> code)::date
    where ends_on is null or ends_on >= {from}
    """)
  _ = tx.insert_all(rows, fresh.rows)
}

// ## Reading them as if they had been saved

// What `departments_during` and `positions_during` would give for a period, and `chart_on` for its
// last day. `positions` may have rows from outside the period too.
pub data Forecast { departments: List<Department>, positions: List<PositionRow>, chart: Chart }

// `turns` take the place of all that's stored from the day `since` on.
pub fn forecast(edit tx: Tx, since: Day, turns: [Turn], from: Date, to: Date) -> Forecast {
  // A row of the eve may now last into the period, even if the one that's stored ends before it.
  eve = fields.day_before(since)
  (first, last) = (min(from, eve), min(to, eve))

  stored_departments = department_rows_during(edit tx, first, last)
  var departments = as_if_saved(stored_departments, eve, turns, turn => turn.departments)
  departments.retain(row => row.span.overlaps(from, to))

  stored_positions = positions_during(edit tx, first, last)
  positions = as_if_saved(stored_positions, eve, turns, turn => turn.positions)
  chart = chart_of(departments.filter(row => row.span.covers(to)), positions, to)
  Forecast { departments: from_rows(departments), positions, chart }
}

// What `rewrite_table` would make of these rows, which all start by the eve.
fn as_if_saved<T: Copy>(
  take rows: List<DatedRow<T>>,
  eve: Date,
  turns: [Turn],
  changed_in: fn(Turn) -> read Map<Code, T?>,
) -> List<DatedRow<T>> {
  fresh = fresh_rows(turns, changed_in, _ => true)
  for edit row in rows {
    if row.span.covers(eve) { row.span.ends_on = fresh.first_change.get(row.code) }
  }

  rows.append(fresh.rows)
  rows
}
