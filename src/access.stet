// The callers' roles, and which rows each may reach. A statement can't name a table, and has to
// take it from one of these functions. tokens.stet says who the caller is.

import error
import json { Json }
import sql { Row }
import server/db { Tx }
import server/http
import server/row
import server/row_ids
import server/tables
import server/verbs
import ./fields { PersonId }
import ./tokens { Bearer }

// ## Callers

// In order of rank. Each role may do all that the ones before it may.
pub type Role = manager | planner | personnel | admin
pub Role is Json
pub Role is Row

// The library knows a role by its number.
expect [Role.planner, Role.personnel, Role.admin].map(role => Int(role)) == [1, 2, 3]

// These may only read.
pub type Planner = verbs.HasRole<Bearer, 1>
pub type Admin = http.Staff<Bearer>

// Someone whose role is at least `least`, and whose token worked when their transaction began.
// Every table that can be written asks for one.
pub check Writer<least> { pub readonly account: Int, pub readonly bearer: Bearer }

pub type Drafter = Writer<1>
pub type Personnel = Writer<2>
pub type AccountEditor = Writer<3>

pub Writer<least> is verbs.Caller<Bearer> {
  checks = ["token"]
  role = least

  fn admit(take by: http.SignedIn<Bearer>, _: (), edit tx: Tx) -> Writer<least> {
    tokens.check_token(edit tx, by.id)
    Writer { account: by.id.account, bearer: by.id }
  }
}

// Anyone with an account, and who they are in the chart.
pub check Viewer { pub readonly person: PersonId?, pub readonly sees_everyone: Bool }

data LinkedPerson is Row { id: Int, person: PersonId? }

pub Viewer is verbs.Caller<Bearer> {
  checks = ["account"]

  fn admit(take by: http.SignedIn<Bearer>, _: (), edit tx: Tx) -> Viewer {
    claim if succeeds and by.role == Int(Role.manager) { not result.sees_everyone }

    account = row.required(tx.find<LinkedPerson>(Accounts.rows(), by.id.account))
    Viewer { person: account.person, sees_everyone: by.role >= Int(Role.planner) }
  }
}

pub spec fn Viewer.may_see_team_of(self, leader: PersonId) -> Bool {
  @sees_everyone or @person == leader
}

// Whose team to show: the person that they asked for, or else their own.
pub fn Viewer.team_leader(self, asked: PersonId?) -> PersonId {
  claim if succeeds { @may_see_team_of(result) and (asked else @person) == result }
  claim if (asked else @person) is some(leader) and @may_see_team_of(leader) { succeeds }

  leader = asked else @person else fail error.bad_request("Name a person.", code: "no_person")
  if not @sees_everyone and @person != leader { fail error.forbidden() }
  leader
}

// ## Tables

pub type Accounts {}
Accounts is tables.Shared { name = "account" }

pub Accounts is row_ids.Table {
  Key = Int
  fn column() -> row_ids.Column { Accounts.whole().ids_in("id") }
}

pub fn accounts(_: Admin) -> sql.Rows<Accounts> { Accounts.rows().read_only() }

pub fn editable_accounts(_: AccountEditor) -> sql.Writable<Accounts, sql.Everyone> {
  Accounts.rows()
}

// package.stet keeps these two for tokens.stet.
pub fn account_tokens() -> sql.Writable<Accounts, sql.Everyone> { Accounts.rows() }

pub data TokenOwner is Row { id: Int, role: Role }

pub fn token_owner(hash: [u8; 32]) -> TokenOwner? {
  Accounts.whole().find_by_token<TokenOwner>("token_hash", hash)
}

pub type People {}
People is tables.Shared { name = "person" }

pub People is row_ids.Table {
  Key = Int
  fn column() -> row_ids.Column { People.whole().ids_in("id") }
}

pub fn people() -> sql.Rows<People> { People.rows().read_only() }
pub fn editable_people(_: Personnel) -> sql.Writable<People, sql.Everyone> { People.rows() }

pub type Bundles {}
Bundles is tables.Shared { name = "bundle" }

pub Bundles is row_ids.Table {
  Key = Int
  fn column() -> row_ids.Column { Bundles.whole().ids_in("id") }
}

pub fn bundles(_: Planner) -> sql.Rows<Bundles> { Bundles.rows().read_only() }
pub fn bundles_seen_by(_: Drafter) -> sql.Rows<Bundles> { Bundles.rows().read_only() }

// A planner can't reach a bundle that isn't a draft through this, or make one.
pub fn drafts(_: Drafter) -> sql.Writable<Bundles, sql.Everyone> {
  Bundles.rows().restrict_to("status = 'draft'")
}

pub fn bundles_to_decide(_: Personnel) -> sql.Writable<Bundles, sql.Everyone> { Bundles.rows() }

pub type DepartmentRows {}
DepartmentRows is tables.Shared { name = "department_record" }

pub fn department_rows() -> sql.Rows<DepartmentRows> { DepartmentRows.rows().read_only() }

pub fn editable_department_rows(_: Personnel) -> sql.Writable<DepartmentRows, sql.Everyone> {
  DepartmentRows.rows()
}

pub type PositionRows {}
PositionRows is tables.Shared { name = "position_record" }

pub fn position_rows() -> sql.Rows<PositionRows> { PositionRows.rows().read_only() }

pub fn editable_position_rows(_: Personnel) -> sql.Writable<PositionRows, sql.Everyone> {
  PositionRows.rows()
}

pub type TimelineLock {}
TimelineLock is tables.Shared { name = "timeline_lock" }

pub fn timeline_lock(_: Personnel) -> sql.Writable<TimelineLock, sql.Everyone> {
  TimelineLock.rows()
}
