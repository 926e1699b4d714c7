// The dated records of departments and positions, which follow from the approved bundles. A record
// holds from `starts_on` until the day before `ends_on`, or forever if that's null.
import error
import json
import time { Date }
import server/db { Tx }
import ./access { Personnel }
import ./change { Change }
import ./chart { Chart }
import ./departments { Department, DepartmentRecord, from_records }
import ./fields { Code, Day, Name }
import ./history { PositionRecord }
import ./membership { Link }
import ./timeline { Scheduled, Turn }

pub fn chart_on(edit tx: Tx, day: Date) -> Chart {
  claim if succeeds {
    any positions_during(_, from, to) returned saved {
      from == day and to == day and history.has_just(result, saved, day)
    }
  }

  departments = department_records_during(edit tx, day, day)
  positions = positions_during(edit tx, day, day)
  chart_of(departments, positions, day)
}

// `departments` are just those of that day.
fn chart_of(departments: [DepartmentRecord], positions: [PositionRecord], day: Date) -> Chart {
  names = Map.of(departments, record => (record.code, record.name))
  if names.size < departments.size {
    fail error.other("the records for {day} are damaged: a department has two")
  }

  history.chart_of(names, positions, day) catch problem {
    fail error.other("the records for {day} are damaged: {problem.reason}")
  }
}

// The records that hold on any day of the period.
pub fn positions_during(edit tx: Tx, from: Date, to: Date) -> List<PositionRecord> {
  tx.all<PositionRecord>("""
    select * from {access.position_records()}
    where starts_on <= {to} and (ends_on is null or ends_on > {from})
    """)
}

// All the records of one code. This scans the table, since an index by code would slow every write,
// and the largest replan has no time to spare.
pub fn of_position(edit tx: Tx, code: Code) -> List<PositionRecord> {
  tx.all<PositionRecord>("select * from {access.position_records()} where code = {code}")
}

// Every position's links that hold on that day or later. A run of records that only differ in their
// titles or departments gives one link, since a replan may leave millions of those.
pub fn links_from(edit tx: Tx, day: Date) -> List<Link> {
  tx.all<Link>("""
    select code, lower(run) as starts_on, upper(run) as ends_on, reports_to, holder
    from (
      select code collate "C", reports_to, holder,
        unnest(range_agg(daterange(starts_on, ends_on))) as run
      from {access.position_records()}
      where ends_on is null or ends_on > {day}
      group by 1, 2, 3) as runs
    """)
}

// Each department that's open on any day of the period, with the last name that it has then.
pub fn departments_during(edit tx: Tx, from: Date, to: Date) -> List<Department> {
  from_records(department_records_during(edit tx, from, to))
}

fn department_records_during(edit tx: Tx, from: Date, to: Date) -> List<DepartmentRecord> {
  tx.all<DepartmentRecord>("""
    select * from {access.department_records()}
    where starts_on <= {to} and (ends_on is null or ends_on > {from})
    """)
}

// ## The records that a replay gives

// The records that start at some turns. `first_change` says when each of the eve's records ends.
data Fresh<R> { records: List<R>, first_change: Map<Code, Date> }

// A record ends at its subject's next change, so this goes through the turns from the last.
fn fresh_departments(turns: [Turn], is_wanted: fn(Code) -> Bool) -> Fresh<DepartmentRecord> {
  var fresh = List<DepartmentRecord>(), next_change = Map<Code, Date>()
  for turn in reverse turns {
    for code, outcome in turn.departments {
      if not is_wanted(code) { continue }
      if outcome is some(name) {
        fresh.push(DepartmentRecord {
          code,
          starts_on: turn.on,
          ends_on: next_change.get(code),
          name,
        })
      }

      next_change[code] = turn.on
    }
  }

  Fresh { records: fresh, first_change: next_change }
}

fn fresh_positions(turns: [Turn], is_wanted: fn(Code) -> Bool) -> Fresh<PositionRecord> {
  var fresh = List<PositionRecord>(), next_change = Map<Code, Date>()
  for turn in reverse turns {
    for code, outcome in turn.positions {
      if not is_wanted(code) { continue }
      if outcome is some(position) {
        fresh.push(PositionRecord {
          code,
          starts_on: turn.on,
          ends_on: next_change.get(code),
          position,
        })
      }

      next_change[code] = turn.on
    }
  }

  Fresh { records: fresh, first_change: next_change }
}

// ## Saving them

// Saves the turns from the day `from` on, once `bundles` have been approved or withdrawn. A change
// alters nothing but its subject, so the records of all else are already right.
pub fn rewrite(edit tx: Tx, staff: Personnel, from: Date, bundles: [Scheduled], turns: [Turn]) {
  var departments = Set<Code>(), positions = Set<Code>()
  for bundle in bundles {
    departments.extend(bundle.changes.filter_map(Change.department))
    positions.extend(bundle.changes.filter_map(Change.position))
  }

  rewrite_departments(edit tx, staff, from, departments, turns)
  rewrite_positions(edit tx, staff, from, positions, turns)
}

fn rewrite_departments(edit tx: Tx, staff: Personnel, from: Date, codes: Set<Code>, turns: [Turn]) {
  fresh = fresh_departments(turns, code => codes.has(code))
  records = access.editable_department_records(staff)
  stale = records.where("code = any({codes.keys()})")
  ends = json.encode(fresh.first_change)
  tx.execute("delete from {stale} where starts_on >= {from}")
  tx.execute("""
    update {stale} set ends_on = ((select {ends}::text::jsonb) ->> code)::date
    where ends_on is null or ends_on >= {from}
    """)
  _ = tx.insert_all(records, fresh.records)
}

fn rewrite_positions(edit tx: Tx, staff: Personnel, from: Date, codes: Set<Code>, turns: [Turn]) {
  fresh = fresh_positions(turns, code => codes.has(code))
  records = access.editable_position_records(staff)
  stale = records.where("code = any({codes.keys()})")
  ends = json.encode(fresh.first_change)
  tx.execute("delete from {stale} where starts_on >= {from}")
  tx.execute("""
    update {stale} set ends_on = ((select {ends}::text::jsonb) ->> code)::date
    where ends_on is null or ends_on >= {from}
    """)
  _ = tx.insert_all(records, fresh.records)
}

// ## Reading them as if they had been saved

// What `departments_during` and `positions_during` would give for a period, and `chart_on` for its
// last day. `positions` may have records from outside the period too.
pub data Forecast { departments: List<Department>, positions: List<PositionRecord>, chart: Chart }

// `turns` take the place of all that's recorded from the day `since` on.
pub fn forecast(edit tx: Tx, since: Day, turns: [Turn], from: Date, to: Date) -> Forecast {
  // A record of the eve may now last into the period, even if the one that's stored ends before it.
  eve = fields.day_before(since)
  (first, last) = (min(from, eve), min(to, eve))

  new_departments = fresh_departments(turns, _ => true)
  var departments = department_records_during(edit tx, first, last)
  for edit record in departments {
    if record.overlaps(eve, eve) {
      record.ends_on = new_departments.first_change.get(record.code)
    }
  }

  departments.append(new_departments.records)
  departments.retain(record => record.overlaps(from, to))

  new_positions = fresh_positions(turns, _ => true)
  var positions = positions_during(edit tx, first, last)
  for edit record in positions {
    if record.covers(eve) { record.ends_on = new_positions.first_change.get(record.code) }
  }

  positions.append(new_positions.records)
  chart = chart_of(departments.filter(record => record.overlaps(to, to)), positions, to)
  Forecast { departments: from_records(departments), positions, chart }
}
