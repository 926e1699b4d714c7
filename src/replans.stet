// A replan decides several bundles in one step. It's judged only by the timeline that it leaves.
import error
import json { Json }
import server/db { Tx }
import server/http
import server/verbs { Verbs }
import ./access { Personnel, Planner }
import ./bundles { Proposal, Stored, Summary }
import ./change { Change }
import ./fields { Day }
import ./headcount
import ./refusals { blame_entry }
import ./reports { ChartComparison, Headcount, Period }
import ./row_store
import ./schedule { Action, Decision }
import ./timeline { Conflict, Scheduled }
import ./tokens { Bearer, Signed }

pub fn add_routes(edit router: http.Router<Bearer>) {
  // Moving 100 of the largest bundles rewrites two million rows.
  router.with(http.Options { max_body: 8 << 20, memory: 2 << 30 }, large => {
    large.change("POST /replans", carry_out)
    large.query("POST /replans/check", check_replan)
  })
}

// ## What's asked for

const max_entries = 100

data MoveEntry { id: Int, effective_on: Day }
data ApproveEntry { id: Int, revision: Int }

data Replan is Json {
  withdraw: List<Int> = [],
  move: List<MoveEntry> = [],
  approve: List<ApproveEntry> = [],
  record: List<Proposal> = [],
}

fn Replan.bundle_ids(self) -> List<Int> {
  @withdraw + @move.map(move => move.id) + @approve.map(approval => approval.id)
}

fn Replan.check_shape(self) {
  ids = @bundle_ids()
  entries = ids.size + @record.size
  error.check(1 <= entries <= max_entries, "A replan has 1 to {max_entries} entries.")
  error.check(Set.of(ids).size == ids.size, "A replan can't name a bundle twice.")
}

// ## The decisions that it's made of

// The decision is about the whole of that bundle, on its own date.
spec fn decides(decision: Decision, action: Action, id: Int, found: [Stored]) -> Bool {
  decision.action == action and decision.bundle.id == id and any stored in found {
    stored.summary.id.value == id
      and decision.bundle.effective_on == stored.summary.effective_on
      and decision.bundle.changes == stored.change_list()
  }
}

spec fn makes_bundle(decision: Decision, on: Day, changes: [Change]) -> Bool {
  decision.action is not :withdrawal
    and decision.bundle.id is none
    and decision.bundle.effective_on == on
    and decision.bundle.changes == changes
}

// Just what's taken away is put back, on the new date.
spec fn moves(taken: Decision, put_back: Decision, move: MoveEntry, found: [Stored]) -> Bool {
  decides(taken, :withdrawal, move.id, found)
    and makes_bundle(put_back, move.effective_on, taken.bundle.changes)
}

// `found` has those of the replan's bundles that exist. It fails at the first entry that's wrong in
// itself.
fn decisions_of(edit tx: Tx, replan: Replan, found: [Stored]) -> List<Decision> {
  // Each entry has its decision, or a move its two, and there are no others.
  claim if succeeds {
    first_taken = replan.withdraw.size
    first_put_back = first_taken + replan.move.size
    first_approval = first_put_back + replan.move.size
    first_record = first_approval + replan.approve.size
    result.size == first_record + replan.record.size
      and (every i, id in replan.withdraw { decides(result[i], :withdrawal, id, found) })
      and (every i, move in replan.move {
        moves(result[first_taken + i], result[first_put_back + i], move, found)
      })
      and (every i, draft in replan.approve {
        decides(result[first_approval + i], :approval, draft.id, found)
      })
      and every i, new in replan.record {
        makes_bundle(result[first_record + i], new.effective_on, new.changes)
      }
  }

  withdrawn = each_entry("withdraw", replan.withdraw, id => with_id(found, id).withdrawal())
  moved =
    each_entry("move", replan.move, move => with_id(found, move.id).move_to(move.effective_on))
  approved = each_entry(
    "approve",
    replan.approve,
    draft => with_id(found, draft.id).approval(draft.revision),
  )
  recorded = each_entry("record", replan.record, new => {
    bundles.check_people(edit tx, new)
    new.recording()
  })

  prove every i, id in replan.withdraw { decides(withdrawn[i], :withdrawal, id, found) }
  prove every i, move in replan.move { moves(moved[i].0, moved[i].1, move, found) }
  prove every i, draft in replan.approve { decides(approved[i], :approval, draft.id, found) }
  prove every i, new in replan.record { makes_bundle(recorded[i], new.effective_on, new.changes) }
  withdrawn + moved.map(halves => halves.0) + moved.map(halves => halves.1) + approved + recorded
}

// Decides each entry of one of the replan's lists. A refusal says which entry it's about.
fn each_entry<Entry, Decided>(
  list: Str,
  entries: [Entry],
  decide: fn(Entry) -> Decided fails error.Error,
) -> List<Decided> {
  List.filled_by(entries.size, at => {
    decide(entries[at]) catch e { fail blame_entry(e, "{list}[{at}]") }
  })
}

fn with_id(found: [Stored], id: Int) -> read Stored {
  found.first_where(bundle => bundle.summary.id.value == id) else fail error.not_found()
}

spec fn were_decided(decisions: [Decision], replan: Replan, found: [Stored]) -> Bool {
  any decisions_of(_, asked, given) returned all {
    identical(asked, replan) and identical(given, found) and all == decisions
  }
}

// ## Carrying it out

data Replanned is Json {
  withdrawn: List<Summary>,
  moved: List<Summary>,
  approved: List<Summary>,
  recorded: List<Summary>,
}

fn carry_out(staff: Personnel, edit tx: Tx, replan: Replan) -> Signed<Replanned> {
  // The whole replan is published in one step, from the bundles as they are under their locks.
  claim if succeeds { schedule.publish returned _ }
  claim before schedule.publish(_, _, published) {
    any bundles.lock_all(_, _, _) returned found { were_decided(published, replan, found) }
  }

  replan.check_shape()
  found = bundles.lock_all(edit tx, staff, replan.bundle_ids())
  decisions = decisions_of(edit tx, replan, found)
  schedule.publish(edit tx, staff, decisions)
  tokens.sign(staff, Replanned {
    withdrawn: replan.withdraw.map(id => bundles.save_withdrawal(edit tx, staff, id)),
    moved: replan.move.map(move => bundles.save_move(edit tx, staff, move.id, move.effective_on)),
    approved: replan.approve.map(approval => bundles.save_approval(edit tx, staff, approval.id)),
    recorded: replan.record.map(new => bundles.save_record(edit tx, staff, new)),
  })
}

// ## Trying it

data Preview { from: Day? = none, to: Day? = none }
Preview is http.Query { null_is_none = false }

fn Preview.period(self) -> (Day, Day)? {
  match (@from, @to) {
    (none, none) => none
    (some(from), some(to)) => Period { from, to }.in_order()
    else => fail error.bad_request("Give both `from` and `to`, or neither.")
  }
}

data ReplanVerdict is Json {
  fits: Bool,
  conflict: Conflict? = none,
  headcount: Headcount? = none,
  differences: ChartComparison? = none,
}

fn check_replan(planner: Planner, edit tx: Tx, preview: Preview, replan: Replan) -> ReplanVerdict {
  // It judges what `carry_out` would, and only says that the replan fits if that succeeds.
  claim before schedule.outcome_of(_, _, judged) {
    any bundles.find_all(_, _, _) returned found { were_decided(judged, replan, found) }
  }

  claim if succeeds {
    schedule.outcome_of called
      and result.fits == (schedule.outcome_of returned _)
      and result.fits == (result.conflict is none)
  }

  // Its headcount adds up, for the period that was asked for.
  claim if succeeds and result.headcount is some(counts) {
    any row_store.forecast(_, _, _, from, to) returned forecast {
      preview.from == from
        and preview.to == to
        and headcount.are_right(
          counts.departments, forecast.departments, forecast.positions, from, to,
        )
    }
  }

  replan.check_shape()
  period = preview.period()
  found = bundles.find_all(edit tx, planner, replan.bundle_ids())
  decisions = decisions_of(edit tx, replan, found)
  outcome = schedule.outcome_of(
    edit tx,
    access.bundles(planner),
    decisions,
  ) catch Conflict(conflict) {
    return ReplanVerdict { fits: false, conflict }
  }

  (from, to) = period else return ReplanVerdict { fits: true }
  before = row_store.chart_on(edit tx, to)
  after = row_store.forecast(edit tx, outcome.since, outcome.turns, from, to)
  ReplanVerdict {
    fits: true,
    headcount: Headcount {
      departments: headcount.report(after.departments, after.positions, from, to),
    },
    differences: reports.compare(edit tx, before, after.chart),
  }
}
