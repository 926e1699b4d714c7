// A bundle is a list of changes that take effect together, on one date.
import error
import json { Json }
import sql { Row }
import server/db { Tx }
import server/http { Created }
import server/row
import server/row_ids { Id }
import server/verbs { Verbs }
import ./access { Bundles, Personnel }
import ./change { Change, Changes }
import ./fields { Day, Name }
import ./people
import ./schedule

pub fn add_routes(edit router: http.Router<Text>) {
  router.with(http.Options { max_body: 8 << 20 }, large => {
    large.change("POST /records", record)
  })
}

type Status = draft | approved | withdrawn
Status is Json
Status is Row

type ChangeList = List<Change> where 1 <= it.size <= 20_000
data Proposal is Json { title: Name, effective_on: Day, changes: ChangeList }

// A bundle without its changes. The fields that end in `_by` are accounts' ids.
data Summary is Json, Row {
  id: Id<Bundles>,
  title: Text,
  effective_on: Day,
  status: Status,
  drafted_by: Int,
  approved_by: Int?,
  approved_at: Moment?,
}

// A record is a bundle that personnel staff enter and approve in one step. It may be in the past.
fn record(staff: Personnel, edit tx: Tx, new: Proposal) -> Created<Summary> {
  changes = checked_changes(edit tx, new)
  me = access.account_id(staff.caller)
  bundle = row.required(tx.execute_one<Summary>("""
    insert into {access.bundles_to_decide(staff)}
      (title, effective_on, changes, status, drafted_by, approved_by, approved_at)
    values ({new.title}, {new.effective_on}, {changes}, 'approved', {me}, {me}, now())
    returning *
    """))
  schedule.publish(edit tx, staff, bundle.effective_on)
  Created(bundle)
}

// People are never deleted, so it's enough to look for them when a bundle is saved.
fn checked_changes(edit tx: Tx, proposal: Proposal) -> json.AsText<Changes> {
  named = proposal.changes.filter_map(Change.person)
  known = people.names(edit tx, named)
  if named.first_where(id => not known.has(id)) is some(id) {
    fail error.bad_request("Nobody has the id {id}.", code: "unknown_person")
  }

  json.AsText(Changes(proposal.changes))
}
