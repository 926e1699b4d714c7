// Who is calling, and which rows they may reach. A statement can't name a table, and has to take it
// from one of these functions.

import error
import json { Json }
import keys
import sql { Row }
import server/auth
import server/db { Tx }
import server/http
import server/row
import server/row_ids
import server/tables
import server/verbs
import ./fields { PersonId }

// ## Callers

// In order of rank. Each role may do all that the ones before it may.
pub type Role = manager | planner | personnel | admin
pub Role is Json
pub Role is Row

// The library knows a role by its number.
expect Int(Role.planner) == 1 and Int(Role.personnel) == 2

pub type Planner = verbs.HasRole<Text, 1>
pub type Personnel = verbs.HasRole<Text, 2>
pub type Admin = http.Staff<Text>

// Anyone with an account, and who they are in the chart.
pub check Viewer { pub readonly person: PersonId?, pub readonly sees_everyone: Bool }

data LinkedPerson is Row { id: Int, person: PersonId? }

pub Viewer is verbs.Caller<Text> {
  checks = ["account"]

  fn admit(take by: http.SignedIn<Text>, _: (), edit tx: Tx) -> Viewer {
    claim if succeeds and by.role == Int(Role.manager) { not result.sees_everyone }

    account = row.required(tx.find<LinkedPerson>(Accounts.rows(), account_id(by)))
    Viewer { person: account.person, sees_everyone: by.role >= Int(Role.planner) }
  }
}

pub spec fn Viewer.may_see_team_of(self, leader: PersonId) -> Bool {
  @sees_everyone or @person == leader
}

// Whose team to show: the person that they asked for, or else their own.
pub fn Viewer.team_leader(self, asked: PersonId?) -> PersonId {
  claim if succeeds { @may_see_team_of(result) and (asked else @person) == result }
  claim if (asked else @person) is some(leader) and @may_see_team_of(leader) { succeeds }

  leader = asked else @person else fail error.bad_request("Name a person.", code: "no_person")
  if not @sees_everyone and @person != leader { fail error.forbidden() }
  leader
}

// The first migration adds this account.
const admin_id: Str = "1"

data TokenOwner is Row { id: Int, role: Role }

// The first admin's token is a setting. Every other is stored, as its hash.
pub fn sign_in(request: http.SignInRequest, admin_token: keys.Key) -> auth.SignIn<Text> {
  proof = auth.verify_key("ADMIN_TOKEN", request.bearer(), admin_token) catch e {
    return auth.key_unavailable(e)
  }

  if proof is not none {
    return auth.by_proof_lookup(proof, _ => :found(copy admin_id, Int(Role.admin)))
  }

  auth.by_hash(request.bearer(), hash => {
    owner = Accounts.whole().find_by_token<TokenOwner>("token_hash", hash) else return :unknown
    :found("{owner.id}", Int(owner.role))
  })
}

pub fn account_id(caller: http.SignedIn<Text>) -> Int {
  caller.id.to_int() else panic("sign_in gives every caller an account's id")
}

// ## Tables

pub type Accounts {}
Accounts is tables.Shared { name = "account" }

pub Accounts is row_ids.Table {
  Key = Int
  fn column() -> row_ids.Column { Accounts.whole().ids_in("id") }
}

pub fn accounts(_: Admin) -> sql.Writable<Accounts, sql.Everyone> { Accounts.rows() }

pub type People {}
People is tables.Shared { name = "person" }

pub People is row_ids.Table {
  Key = Int
  fn column() -> row_ids.Column { People.whole().ids_in("id") }
}

pub fn people() -> sql.Rows<People> { People.rows().read_only() }
pub fn editable_people(_: Personnel) -> sql.Writable<People, sql.Everyone> { People.rows() }

pub type Bundles {}
Bundles is tables.Shared { name = "bundle" }

pub Bundles is row_ids.Table {
  Key = Int
  fn column() -> row_ids.Column { Bundles.whole().ids_in("id") }
}

pub fn bundles(_: Planner) -> sql.Rows<Bundles> { Bundles.rows().read_only() }

// A planner can't reach a bundle that isn't a draft through this, or make one.
pub fn drafts(_: Planner) -> sql.Writable<Bundles, sql.Everyone> {
  Bundles.rows().restrict_to("status = 'draft'")
}

pub fn bundles_to_decide(_: Personnel) -> sql.Writable<Bundles, sql.Everyone> { Bundles.rows() }

pub type DepartmentRecords {}
DepartmentRecords is tables.Shared { name = "department_record" }

pub fn department_records() -> sql.Rows<DepartmentRecords> { DepartmentRecords.rows().read_only() }

pub fn editable_department_records(_: Personnel) -> sql.Writable<DepartmentRecords, sql.Everyone> {
  DepartmentRecords.rows()
}

pub type PositionRecords {}
PositionRecords is tables.Shared { name = "position_record" }

pub fn position_records() -> sql.Rows<PositionRecords> { PositionRecords.rows().read_only() }

pub fn editable_position_records(_: Personnel) -> sql.Writable<PositionRecords, sql.Everyone> {
  PositionRecords.rows()
}

type TimelineLock {}
TimelineLock is tables.Shared { name = "timeline_lock" }

// Waits until no other transaction is changing the timeline, and holds them off until this one
// ends.
pub fn lock_timeline(edit tx: Tx, _: Personnel) {
  _ = row.required(tx.one<Int>("select id from {TimelineLock.rows()} for update"))
}
