// The dated records of departments and positions, which follow from the approved bundles. A record
// holds from `starts_on` until the day before `ends_on`, or forever if that's null.
import error
import json
import sql { Row }
import time { Date }
import server/db { Tx }
import ./access { Personnel }
import ./change { Change }
import ./chart { Chart }
import ./fields { Code, Name }
import ./history { PositionRecord }
import ./timeline { Turn }

data DepartmentRecord is Row { code: Code, starts_on: Date, ends_on: Date?, name: Name }

pub fn chart_on(edit tx: Tx, day: Date) -> Chart {
  claim if succeeds {
    any positions_during(_, from, to) returned saved {
      from == day and to == day and history.has_just(result, saved, day)
    }
  }

  departments = tx.all<DepartmentRecord>("""
    select * from {access.department_records()}
    where starts_on <= {day} and (ends_on is null or ends_on > {day})
    """)
  names = Map.of(departments, record => (record.code, record.name))
  if names.size < departments.size {
    fail error.other("the records for {day} are damaged: a department has two")
  }

  positions = positions_during(edit tx, day, day)
  history.chart_of(names, positions, day) catch problem {
    fail error.other("the records for {day} are damaged: {problem.reason}")
  }
}

// The records that hold on any day of the period.
pub fn positions_during(edit tx: Tx, from: Date, to: Date) -> List<PositionRecord> {
  tx.all<PositionRecord>("""
    select * from {access.position_records()}
    where starts_on <= {to} and (ends_on is null or ends_on > {from})
    """)
}

// Each department that's open on any day of the period, in order, with the last name that it has
// then.
pub fn departments_during(edit tx: Tx, from: Date, to: Date) -> List<(Code, Name)> {
  found = tx.all<DepartmentRecord>("""
    select distinct on (code) * from {access.department_records()}
    where starts_on <= {to} and (ends_on is null or ends_on > {from})
    order by code, starts_on desc
    """)
  found.map(record => (record.code, record.name)).sorted()
}

// Saves the turns from the day `from` on, once `changes` have been approved or withdrawn. A change
// alters nothing but its subject, so the records of all else are already right.
pub fn rewrite(edit tx: Tx, staff: Personnel, from: Date, changes: [Change], turns: [Turn]) {
  rewrite_departments(edit tx, staff, from, Set.of(changes.filter_map(Change.department)), turns)
  rewrite_positions(edit tx, staff, from, Set.of(changes.filter_map(Change.position)), turns)
}

// A record ends at its subject's next change, so this goes through the turns from the last. What's
// then left in `next_change` is when the records of the eve end.
fn rewrite_departments(edit tx: Tx, staff: Personnel, from: Date, codes: Set<Code>, turns: [Turn]) {
  var fresh = List<DepartmentRecord>(), next_change = Map<Code, Date>()
  for turn in reverse turns {
    for code, outcome in turn.departments {
      if not codes.has(code) { continue }
      if outcome is some(name) {
        fresh.push(DepartmentRecord {
          code,
          starts_on: turn.on,
          ends_on: next_change.get(code),
          name,
        })
      }

      next_change[code] = turn.on
    }
  }

  records = access.editable_department_records(staff)
  stale = records.where("code = any({codes.keys()})")
  ends = json.encode(next_change)
  tx.execute("delete from {stale} where starts_on >= {from}")
  tx.execute("""
    update {stale} set ends_on = ((select {ends}::text::jsonb) ->> code)::date
    where ends_on is null or ends_on >= {from}
    """)
  _ = tx.insert_all(records, fresh)
}

fn rewrite_positions(edit tx: Tx, staff: Personnel, from: Date, codes: Set<Code>, turns: [Turn]) {
  var fresh = List<PositionRecord>(), next_change = Map<Code, Date>()
  for turn in reverse turns {
    for code, outcome in turn.positions {
      if not codes.has(code) { continue }
      if outcome is some(position) {
        fresh.push(PositionRecord {
          code,
          starts_on: turn.on,
          ends_on: next_change.get(code),
          position,
        })
      }

      next_change[code] = turn.on
    }
  }

  records = access.editable_position_records(staff)
  stale = records.where("code = any({codes.keys()})")
  ends = json.encode(next_change)
  tx.execute("delete from {stale} where starts_on >= {from}")
  tx.execute("""
    update {stale} set ends_on = ((select {ends}::text::jsonb) ->> code)::date
    where ends_on is null or ends_on >= {from}
    """)
  _ = tx.insert_all(records, fresh)
}
