// Keeps the dated rows in step with the approved bundles.
import json
import sql { Row }
import time { Date }
import server/db { Tx }
import server/row
import ./access { Bundles, Personnel, Planner }
import ./change { Changes }
import ./chart { Chart }
import ./fields { Day }
import ./refusals
import ./row_store
import ./timeline { Conflict, Scheduled, Turn }
import ./tokens

// A correction is a record with a past date.
pub type Action = approval | correction | withdrawal

pub data Decision { action: Action, bundle: Scheduled }

// The timeline that some decisions leave. Before `since`, it's as it was.
pub type Outcome { pub readonly since: Day, pub readonly turns: List<Turn> }

// Call this before saving these decisions, in the same transaction. It fails with 409 if the
// bundles that they leave approved make no sense together.
pub fn publish(edit tx: Tx, staff: Personnel, decisions: [Decision]) {
  // Everything is read under the lock, so that of two approvals at once, the second sees the first.
  claim before row_store.chart_on(_, _) { lock_timeline returned _ }
  claim before others_approved(_, _, _, _) { lock_timeline returned _ }

  // What's saved is the outcome of these decisions, for all that they change.
  claim before row_store.rewrite(_, _, since, named, saved) {
    named == decisions.map(decision => decision.bundle)
      and any outcome_of(_, _, judged) returned outcome {
        judged == decisions and since == outcome.since and identical(saved, outcome.turns)
      }
  }

  claim if succeeds { row_store.rewrite returned _ }

  lock_timeline(edit tx, staff)
  bundles = access.bundles_to_decide(staff).read_only()
  outcome = outcome_of(edit tx, bundles, decisions) catch Conflict(found) {
    fail refusals.of_conflict(found)
  }

  decided = decisions.map(decision => decision.bundle)
  row_store.rewrite(edit tx, staff, outcome.since, decided, outcome.turns)
}

// Waits until no other transaction is changing the timeline, and holds them off until this one
// ends. It fails if the token was revoked meanwhile.
fn lock_timeline(edit tx: Tx, staff: Personnel) {
  _ = row.required(tx.one<Int>("select id from {access.timeline_lock(staff)} for update"))
  tokens.check_token(edit tx, staff.bearer)
}

// What would go wrong if this draft were approved now.
pub fn conflict_with(edit tx: Tx, planner: Planner, draft: Scheduled) -> Conflict? {
  // It replays what an approval would, and only says that the draft fits if that replay succeeds.
  claim before outcome_of(_, _, judged) {
    judged == [Decision { action: :approval, bundle: draft }]
  }

  claim if succeeds {
    outcome_of called and (result is none) == (outcome_of returned _)
  }

  approval = Decision { action: :approval, bundle: draft }
  _ = outcome_of(edit tx, access.bundles(planner), [approval]) catch Conflict(found) {
    return found
  }

  none
}

// Takes one or more decisions together, and saves nothing. It fails with the earliest Conflict.
pub fn outcome_of(edit tx: Tx, bundles: sql.Rows<Bundles>, decisions: [Decision]) -> Outcome {
  claim if succeeds {
    every decision in decisions { result.since <= decision.bundle.effective_on }
  }

  // The replay leaves out nothing that was read or is added, and the outcome is its answer.
  claim if succeeds {
    any timeline.replay(start, played) returned turns {
      identical(result.turns, turns)
        and was_read_on_eve(start, result.since)
        and any others_approved(_, _, from, decided) returned others {
          from == result.since
            and decided == decisions
            and played == others.map(Approved.scheduled) + added_by(decisions)
        }
    }
  }

  // Nothing else is a reason to refuse.
  claim if fails Conflict(_) {
    timeline.replay failed or timeline.clash_of_openings returned some(_)
  }

  since = decisions.map(decision => decision.bundle.effective_on).min()
    else panic("there's at least one decision")
  start = row_store.chart_on(edit tx, fields.day_before(since))
  others = others_approved(edit tx, bundles, since, decisions)
  planned = others.map(Approved.scheduled) + added_by(decisions)
  approvals = decisions.filter(each => each.action is :approval).map(each => each.bundle)
  if timeline.clash_of_openings(approvals, planned) is some(clash) {
    // This fails first if an earlier date is bad too.
    _ = timeline.replay(start, planned.filter(bundle => bundle.effective_on < clash.on))
    fail clash
  }

  Outcome { since, turns: timeline.replay(start, planned) }
}

fn added_by(decisions: [Decision]) -> List<Scheduled> {
  claim every bundle: Scheduled {
    result.has(bundle) == any decision in decisions {
      decision.bundle == bundle and decision.action is :approval | :correction
    }
  }

  decisions.filter(decision => decision.action is not :withdrawal).map(decision => decision.bundle)
}

spec fn was_read_on_eve(start: Chart, day: Day) -> Bool {
  any row_store.chart_on(_, eve) returned chart {
    identical(start, chart) and every other: Date { (other <= eve) == (other < day) }
  }
}

data Approved is Row { id: Int, effective_on: Day, changes: json.AsText<Changes> }

fn Approved.scheduled(self) -> Scheduled {
  Scheduled { id: @id, effective_on: @effective_on, changes: @changes.value.value }
}

// The approved bundles from that day on, apart from those that are being decided.
fn others_approved(
  edit tx: Tx,
  bundles: sql.Rows<Bundles>,
  from: Day,
  decisions: [Decision],
) -> List<Approved> {
  decided = decisions.filter_map(decision => decision.bundle.id)
  tx.all<Approved>("""
    select id, effective_on, changes from {bundles}
    where status = 'approved' and effective_on >= {from} and id <> all({decided})
    """)
}
