// A bundle is a list of changes that take effect together, on one date.
import error
import format
import json { Json }
import sql { Row }
import server/db { Page, Tx }
import server/http { Created }
import server/owned
import server/row
import server/row_ids { Id }
import server/verbs { Verbs }
import ./access { Bundles, Drafter, Personnel, Planner }
import ./change { Change, Changes }
import ./fields { Day, Name }
import ./people
import ./schedule { Action, Decision }
import ./timeline { Conflict, Scheduled }
import ./tokens { Bearer, Signed }

pub fn add_routes(edit router: http.Router<Bearer>) {
  router.with(http.Options { max_body: 8 << 20 }, large => {
    large.change("POST /records", record)
    large.change("POST /bundles", draft)
    large.change("PUT /bundles/:id", redraft)
  })

  router.read("GET /bundles", list_bundles)
  router.query("GET /bundles/:id", show_bundle)
  router.change("DELETE /bundles/:id", discard)
  router.query("GET /bundles/:id/check", check_draft)
  router.change("POST /bundles/:id/approve", approve)
  router.change("POST /bundles/:id/withdraw", withdraw)
}

pub type Status = draft | approved | withdrawn
Status is Json
Status is Row

pub type ChangeList = List<Change> where 1 <= it.size <= 20_000
pub data Proposal is Json { title: Name, effective_on: Day, changes: ChangeList }

// A bundle without its changes. A move links two bundles by `replaces` and `replaced_by`. The other
// fields that end in `_by` are accounts' ids.
pub data Summary is Json, Row {
  id: Id<Bundles>,
  title: Text,
  effective_on: Day,
  status: Status,
  revision: Int,
  drafted_by: Int,
  approved_by: Int?,
  approved_at: Moment?,
  withdrawn_by: Int?,
  withdrawn_at: Moment?,
  replaces: Int?,
  replaced_by: Int?,
}

pub data Stored is Row { summary: Summary, changes: json.AsText<Changes> }

pub fn Stored.change_list(self) -> [Change] { @changes.value.value }

fn Summary.scheduled(self, changes: [Change]) -> Scheduled {
  Scheduled { id: @id.value, effective_on: @effective_on, changes }
}

fn Stored.decision(self, action: Action) -> Decision {
  Decision { action, bundle: @summary.scheduled(@change_list()) }
}

// ## Reading

data Filter is http.Query { status: Status? = none, from: Day? = none }

fn list_bundles(planner: Planner, filter: Filter, paging: owned.Wanted<100>) -> Page<Summary> {
  var rows = access.bundles(planner)
  if filter.status is some(status) { rows = rows.where("status = {status}") }
  if filter.from is some(from) { rows = rows.where("effective_on >= {from}") }
  db.page<Summary>(rows, "effective_on, id", paging.page())
}

data WholeBundle is Json { summary: format.Flat<Summary>, changes: List<Change> }

fn show_bundle(planner: Planner, edit tx: Tx, id: Int) -> WholeBundle {
  bundle = error.found(tx.find<Stored>(access.bundles(planner), id))
  WholeBundle { summary: format.Flat(bundle.summary), changes: bundle.change_list() }
}

pub fn find_all(edit tx: Tx, planner: Planner, ids: [Int]) -> List<Stored> {
  tx.all<Stored>("select * from {access.bundles(planner)} where id = any({ids})")
}

// ## Drafting

// A draft needn't fit the timeline yet, since it may be waiting for another to be approved.
fn draft(planner: Drafter, edit tx: Tx, new: Proposal) -> Signed<Created<Summary>> {
  check_not_past(new.effective_on)
  check_people(edit tx, new)
  changes = new.stored_changes()
  saved = row.required(tx.execute_one<Summary>("""
    insert into {access.drafts(planner)} (title, effective_on, changes, status, drafted_by)
    values ({new.title}, {new.effective_on}, {changes}, 'draft', {planner.account})
    returning *
    """))
  tokens.sign(planner, Created(saved))
}

// `revision` is the one that the editor read. It's needed, but an edit's other refusals come first.
data Edit is Json { proposal: format.Flat<Proposal>, revision: Int? }

fn redraft(planner: Drafter, edit tx: Tx, id: Int, sent: Edit) -> Signed<Summary> {
  claim if succeeds {
    any lock_draft(_, _, locked) returned current {
      locked == id and sent.revision == current.revision
    }
  }

  new = sent.proposal.value
  check_not_past(new.effective_on)
  check_people(edit tx, new)
  current = lock_draft(edit tx, planner, id)
  check_revision(current, error.check_field("revision", sent.revision, "is needed"))
  changes = new.stored_changes()
  saved = row.required(tx.execute_one<Summary>("""
    update {access.drafts(planner)}
    set title = {new.title}, effective_on = {new.effective_on}, changes = {changes},
      drafted_by = {planner.account}, revision = revision + 1
    where id = {id} returning *
    """))
  tokens.sign(planner, saved)
}

fn lock_draft(edit tx: Tx, planner: Drafter, id: Int) -> Summary {
  tx.find_for_update<Summary>(access.drafts(planner), id)
    else fail no_such_draft(edit tx, planner, id)
}

fn discard(planner: Drafter, edit tx: Tx, id: Int) -> Signed<()> {
  deleted = tx.execute_and_count("delete from {access.drafts(planner)} where id = {id}")
  if deleted == 0 { fail no_such_draft(edit tx, planner, id) }
  tokens.sign(planner, ())
}

fn no_such_draft(edit tx: Tx, planner: Drafter, id: Int) -> error.Error {
  bundle = tx.find<Summary>(access.bundles_seen_by(planner), id) else return error.not_found()
  wrong_status(bundle.status)
}

fn wrong_status(status: Status) -> error.Error {
  error.conflict("The bundle's status is {status}.", code: "wrong_status")
}

fn check_revision(bundle: Summary, revision: Int) {
  if bundle.revision != revision {
    fail error.conflict("The draft is at revision {bundle.revision}.", code: "wrong_revision")
  }
}

fn check_not_past(day: Day) {
  if day < fields.today() {
    fail error.conflict("Its date has passed.", code: "date_passed")
  }
}

// People are never deleted, so it's enough to look for them when a bundle is saved.
pub fn check_people(edit tx: Tx, proposal: Proposal) {
  people.check_known(edit tx, proposal.changes.filter_map(Change.person))
}

fn Proposal.stored_changes(self) -> json.AsText<Changes> { json.AsText(Changes(@changes)) }

// ## Deciding

// An approval, a withdrawal, a record and a replan all take the same steps:
// 1. Lock the bundles that are named, and make a Decision about each.
// 2. Have `schedule.publish` judge those, and rewrite the dated rows.
// 3. Save the bundles. This comes last so that a record which is refused uses up no id.

data DraftVerdict is Json { revision: Int, fits: Bool, conflict: Conflict? }

fn check_draft(planner: Planner, edit tx: Tx, id: Int) -> DraftVerdict {
  bundle = error.found(tx.find<Stored>(access.bundles(planner), id))
  check_approvable(bundle.summary)
  planned = bundle.summary.scheduled(bundle.change_list())
  conflict = schedule.conflict_with(edit tx, planner, planned)
  DraftVerdict { revision: bundle.summary.revision, fits: conflict is none, conflict }
}

fn check_approvable(bundle: Summary) {
  if bundle.status != :draft { fail wrong_status(bundle.status) }
  check_not_past(bundle.effective_on)
}

pub fn Stored.approval(self, revision: Int) -> Decision {
  check_approvable(@summary)
  check_revision(@summary, revision)
  @decision(:approval)
}

pub fn Stored.withdrawal(self) -> Decision {
  if @summary.status != :approved { fail wrong_status(@summary.status) }
  @decision(:withdrawal)
}

// The bundle's withdrawal, and a record of the same changes on another date.
pub fn Stored.move_to(self, day: Day) -> (Decision, Decision) {
  withdrawal = @withdrawal()
  error.check(day != @summary.effective_on, "That's already its date.", code: "same_date")
  replacement = Scheduled {
    id: none,
    effective_on: day,
    changes: withdrawal.bundle.changes,
    replaces: withdrawal.bundle.id,
  }

  (withdrawal, recording(replacement))
}

// It's judged before it's saved, so that no conflict depends on the id that it would have had.
pub fn Proposal.recording(self) -> Decision {
  recording(Scheduled { id: none, effective_on: @effective_on, changes: @changes })
}

fn recording(take bundle: Scheduled) -> Decision {
  action: Action = if bundle.effective_on < fields.today() { :correction } else { :approval }
  Decision { action, bundle }
}

// Only the rows that `changes` name are saved, so `publish` has to be given all of them.
spec fn was_published(id: Int?, on: Day, changes: [Change], status: Status) -> Bool {
  any schedule.publish(_, _, decisions) returned _ {
    decisions is [only]
      and only.bundle.id == id
      and only.bundle.effective_on == on
      and only.bundle.changes == changes
      and (only.action is :withdrawal) == (status is :withdrawn)
  }
}

spec fn was_published_as_stored(id: Int, status: Status) -> Bool {
  any lock_bundle(_, _, locked) returned stored {
    locked == id
      and was_published(
        stored.summary.id.value,
        stored.summary.effective_on,
        stored.change_list(),
        status,
      )
  }
}

fn lock_bundle(edit tx: Tx, staff: Personnel, id: Int) -> Stored {
  error.found(tx.find_for_update<Stored>(access.bundles_to_decide(staff), id))
}

// Every write locks its bundles before the timeline, and in this order, so that none can deadlock.
pub fn lock_all(edit tx: Tx, staff: Personnel, ids: [Int]) -> List<Stored> {
  tx.all<Stored>("""
    select * from {access.bundles_to_decide(staff)} where id = any({ids}) order by id for update
    """)
}

// The revision that the approver read, so that they can't approve an edit that they haven't seen.
data SeenRevision is Json { revision: Int }

fn approve(staff: Personnel, edit tx: Tx, id: Int, seen: SeenRevision) -> Signed<Summary> {
  claim if succeeds { was_published_as_stored(id, :approved) }
  claim before save_approval(_, _, saved) { saved == id }

  decision = lock_bundle(edit tx, staff, id).approval(seen.revision)
  schedule.publish(edit tx, staff, [decision])
  tokens.sign(staff, save_approval(edit tx, staff, id))
}

// Later bundles may rely on this one, so taking it away is checked just as adding it was.
fn withdraw(staff: Personnel, edit tx: Tx, id: Int) -> Signed<Summary> {
  claim if succeeds { was_published_as_stored(id, :withdrawn) }
  claim before save_withdrawal(_, _, saved, _) { saved == id }

  decision = lock_bundle(edit tx, staff, id).withdrawal()
  schedule.publish(edit tx, staff, [decision])
  tokens.sign(staff, save_withdrawal(edit tx, staff, id))
}

// A record is a bundle that personnel staff enter and approve in one step. It may be in the past.
fn record(staff: Personnel, edit tx: Tx, new: Proposal) -> Signed<Created<Summary>> {
  claim if succeeds {
    was_published(none, new.effective_on, new.changes, :approved)
  }

  claim if succeeds {
    any save_record(_, _, saved) returned bundle { saved == new and result.reply.value == bundle }
  }

  check_people(edit tx, new)
  schedule.publish(edit tx, staff, [new.recording()])
  tokens.sign(staff, Created(save_record(edit tx, staff, new)))
}

// ## Saving a decision, once it has been published in the same transaction

pub fn save_approval(edit tx: Tx, staff: Personnel, id: Int) -> Summary {
  row.required(tx.execute_one<Summary>("""
    update {access.bundles_to_decide(staff)}
    set status = 'approved', approved_by = {staff.account}, approved_at = now()
    where id = {id} returning *
    """))
}

pub fn save_withdrawal(
  edit tx: Tx,
  staff: Personnel,
  id: Int,
  replaced_by: Int? = none,
) -> Summary {
  row.required(tx.execute_one<Summary>("""
    update {access.bundles_to_decide(staff)}
    set status = 'withdrawn', withdrawn_by = {staff.account}, withdrawn_at = now(),
      replaced_by = {replaced_by}
    where id = {id} returning *
    """))
}

pub fn save_record(edit tx: Tx, staff: Personnel, new: Proposal) -> Summary {
  (changes, me) = (new.stored_changes(), staff.account)
  row.required(tx.execute_one<Summary>("""
    insert into {access.bundles_to_decide(staff)}
      (title, effective_on, changes, status, drafted_by, approved_by, approved_at)
    values ({new.title}, {new.effective_on}, {changes}, 'approved', {me}, {me}, now())
    returning *
    """))
}

// Returns the new bundle.
pub fn save_move(edit tx: Tx, staff: Personnel, id: Int, day: Day) -> Summary {
  (bundles, me) = (access.bundles_to_decide(staff), staff.account)
  replacement = row.required(tx.execute_one<Summary>("""
    insert into {bundles}
      (title, effective_on, changes, status, drafted_by, approved_by, approved_at, replaces)
    select title, {day}::date, changes, 'approved', {me}, {me}, now(), id
    from {bundles.read_only()} where id = {id}
    returning *
    """))
  _ = save_withdrawal(edit tx, staff, id, replaced_by: replacement.id.value)
  replacement
}
