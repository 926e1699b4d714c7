// Keeps the dated records in step with the approved bundles.
import error
import json
import sql { Row }
import time { Date }
import server/db { Tx }
import server/http
import ./access { Bundles, Personnel, Planner }
import ./change { Changes }
import ./chart { Chart }
import ./fields { Day }
import ./records
import ./timeline { Conflict, Scheduled }

// A correction is a record with a past date.
pub type Decision = approval | correction | withdrawal

// Call this in the transaction that has just approved or withdrawn `bundle`. If the approved
// bundles no longer make sense together it fails with 409, and so nothing is committed.
pub fn publish(edit tx: Tx, staff: Personnel, bundle: Scheduled, decision: Decision) {
  // Everything is read under the lock, so that of two approvals at once, the second sees the first.
  claim before records.chart_on(_, _) { access.lock_timeline returned _ }
  claim before approved_from(_, _, _) { access.lock_timeline returned _ }

  // The replay leaves out nothing that was read, and what's saved is its answer.
  claim before timeline.replay(start, played) {
    was_read_on_eve(start, bundle.effective_on)
      and any approved_from(_, _, since) returned approved {
        since == bundle.effective_on and played == approved
      }
  }

  claim before records.rewrite(_, _, since, named, saved) {
    since == bundle.effective_on
      and named == bundle.changes
      and last timeline.replay returned checked
      and identical(saved, checked)
  }

  claim if succeeds { records.rewrite returned _ }

  from = bundle.effective_on
  access.lock_timeline(edit tx, staff)
  start = records.chart_on(edit tx, fields.day_before(from))
  approved = approved_from(edit tx, access.bundles_to_decide(staff).read_only(), from)
  if decision is :approval and timeline.clash_of_openings(bundle, approved) is some(conflict) {
    fail refusal(conflict)
  }

  turns = timeline.replay(start, approved) catch conflict { fail refusal(conflict) }
  records.rewrite(edit tx, staff, from, bundle.changes, turns)
}

// What would go wrong if this draft were approved now.
pub fn conflict_with(edit tx: Tx, planner: Planner, draft: Scheduled) -> Conflict? {
  // It replays what an approval would, and only says that the draft fits if that replay succeeds.
  claim before timeline.replay(start, played) {
    was_read_on_eve(start, draft.effective_on)
      and any approved_from(_, _, since) returned approved {
        since == draft.effective_on and played == approved + [draft]
      }
  }

  claim if succeeds { (result is none) == (timeline.replay returned _) }
  claim if succeeds {
    timeline.replay called or timeline.clash_of_openings returned some(_)
  }

  start = records.chart_on(edit tx, fields.day_before(draft.effective_on))
  approved = approved_from(edit tx, access.bundles(planner), draft.effective_on)
  planned = approved + [draft]
  if timeline.clash_of_openings(draft, planned) is some(conflict) { return conflict }
  _ = timeline.replay(start, planned) catch conflict { return conflict }
  none
}

spec fn was_read_on_eve(start: Chart, day: Day) -> Bool {
  any records.chart_on(_, eve) returned chart {
    identical(start, chart) and every other: Date { (other <= eve) == (other < day) }
  }
}

data Approved is Row { id: Int, effective_on: Day, changes: json.AsText<Changes> }

fn approved_from(edit tx: Tx, bundles: sql.Rows<Bundles>, from: Day) -> List<Scheduled> {
  rows = tx.all<Approved>("""
    select id, effective_on, changes from {bundles}
    where status = 'approved' and effective_on >= {from}
    """)
  rows.map(row => {
    Scheduled { id: row.id, effective_on: row.effective_on, changes: row.changes.value.value }
  })
}

// ## Replying with a conflict

data Refusal is json.Json { error: Text, code: Text, conflict: Conflict }

fn refusal(conflict: Conflict) -> error.Error {
  reason = conflict.problem.reason
  body = json.encode(Refusal { error: reason.message, code: reason.name, conflict })
  error.with_attachment(error.conflict(code: "{reason}"), "refusal", body.into_bytes())
}

// The library's usual reply to a failure, apart from a conflict, which has its details too.
pub fn error_reply(request: http.Request, failure: error.Error) -> http.Response {
  if failure.attachments() is [("refusal", body)] {
    return http.json(failure.status, body.utf8_lossy())
  }

  http.json_errors(request, failure)
}
