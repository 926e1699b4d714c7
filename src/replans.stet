// A replan decides several bundles in one step. It's judged only by the timeline that it leaves.
import error
import json { Json }
import server/db { Tx }
import server/http
import server/verbs { Verbs }
import ./access { Personnel, Planner }
import ./bundles { Proposal, Stored, Summary }
import ./fields { Day }
import ./headcount
import ./records
import ./reports { ChartComparison, Headcount, Period }
import ./schedule { Decision, blame_entry }
import ./timeline { Conflict, Scheduled }

pub fn add_routes(edit router: http.Router<access.Bearer>) {
  // Moving 100 of the largest bundles rewrites two million records.
  router.with(http.Options { max_body: 8 << 20, memory: 2 << 30, time_limit: 2m }, large => {
    large.change("POST /replans", carry_out)
    large.query("POST /replans/check", check_replan)
  })
}

// ## What's asked for

const max_entries = 100

data Move { id: Int, effective_on: Day }
data Approval { id: Int, revision: Int }

data Replan is Json {
  withdraw: List<Int> = [],
  move: List<Move> = [],
  approve: List<Approval> = [],
  record: List<Proposal> = [],
}

fn Replan.bundle_ids(self) -> List<Int> {
  @withdraw + @move.map(move => move.id) + @approve.map(approval => approval.id)
}

fn Replan.check_shape(self) {
  ids = @bundle_ids()
  entries = ids.size + @record.size
  error.check(1 <= entries <= max_entries, "A replan has 1 to {max_entries} entries.")
  error.check(Set.of(ids).size == ids.size, "A replan can't name a bundle twice.")
}

// `found` has those of the replan's bundles that exist. It fails at the first entry that's wrong in
// itself.
fn decisions_of(edit tx: Tx, replan: Replan, found: [Stored]) -> List<Decision> {
  var decisions = List<Decision>()
  for at, id in replan.withdraw {
    decisions.push(with_id(found, id).withdrawal()) catch e {
      fail blame_entry(e, "withdraw[{at}]")
    }
  }

  for at, move in replan.move {
    decisions.append(with_id(found, move.id).move_to(move.effective_on)) catch e {
      fail blame_entry(e, "move[{at}]")
    }
  }

  for at, approval in replan.approve {
    decisions.push(with_id(found, approval.id).approval(approval.revision)) catch e {
      fail blame_entry(e, "approve[{at}]")
    }
  }

  for at, new in replan.record {
    bundles.check_people(edit tx, new) catch e { fail blame_entry(e, "record[{at}]") }
    bundle = Scheduled { id: none, effective_on: new.effective_on, changes: new.changes }
    decisions.push(bundles.recording(bundle))
  }

  decisions
}

fn with_id(found: [Stored], id: Int) -> read Stored {
  found.first_where(bundle => bundle.summary.id.value == id) else fail error.not_found()
}

// ## Carrying it out

data Replanned is Json {
  withdrawn: List<Summary>,
  moved: List<Summary>,
  approved: List<Summary>,
  recorded: List<Summary>,
}

fn carry_out(staff: Personnel, edit tx: Tx, replan: Replan) -> Replanned {
  replan.check_shape()
  found = bundles.lock_all(edit tx, staff, replan.bundle_ids())
  decisions = decisions_of(edit tx, replan, found)
  schedule.publish(edit tx, staff, decisions)
  Replanned {
    withdrawn: replan.withdraw.map(id => bundles.save_withdrawal(edit tx, staff, id)),
    moved: replan.move.map(move => bundles.save_move(edit tx, staff, move.id, move.effective_on)),
    approved: replan.approve.map(approval => bundles.save_approval(edit tx, staff, approval.id)),
    recorded: replan.record.map(new => bundles.save_record(edit tx, staff, new)),
  }
}

// ## Trying it

data Preview { from: Day? = none, to: Day? = none }
Preview is http.Query { null_is_none = false }

fn Preview.period(self) -> (Day, Day)? {
  match (@from, @to) {
    (none, none) => none
    (some(from), some(to)) => Period { from, to }.in_order()
    else => fail error.bad_request("Give both `from` and `to`, or neither.")
  }
}

data Verdict is Json {
  fits: Bool,
  conflict: Conflict? = none,
  headcount: Headcount? = none,
  differences: ChartComparison? = none,
}

fn check_replan(planner: Planner, edit tx: Tx, preview: Preview, replan: Replan) -> Verdict {
  replan.check_shape()
  period = preview.period()
  found = bundles.find_all(edit tx, planner, replan.bundle_ids())
  decisions = decisions_of(edit tx, replan, found)
  outcome = schedule.outcome_of(
    edit tx,
    access.bundles(planner),
    decisions,
  ) catch Conflict(conflict) {
    return Verdict { fits: false, conflict }
  }

  (from, to) = period else return Verdict { fits: true }
  before = records.chart_on(edit tx, to)
  after = records.forecast(edit tx, outcome.since, outcome.turns, from, to)
  Verdict {
    fits: true,
    headcount: Headcount {
      departments: headcount.report(after.departments, after.positions, from, to),
    },
    differences: reports.compare(edit tx, before, after.chart),
  }
}
