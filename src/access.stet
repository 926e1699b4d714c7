// Who is calling, and which rows they may reach. A statement can't name a table, and has to take it
// from one of these functions.

import error
import json { Json }
import keys
import sql { Row }
import server/auth
import server/db { Tx }
import server/http
import server/row
import server/row_ids
import server/tables
import server/verbs
import ./fields { PersonId }

// ## Callers

// In order of rank. Each role may do all that the ones before it may.
pub type Role = manager | planner | personnel | admin
pub Role is Json
pub Role is Row

// The library knows a role by its number.
expect [Role.planner, Role.personnel, Role.admin].map(role => Int(role)) == [1, 2, 3]

// An account, and the token that it signed in with. That's none for ADMIN_TOKEN, which isn't
// stored.
pub type Bearer { account: Int, token_hash: [u8; 32]? }

// These may only read.
pub type Planner = verbs.HasRole<Bearer, 1>
pub type Admin = http.Staff<Bearer>

// Someone whose role is at least `least`, and whose token worked when their transaction began.
// Every table that can be written asks for one.
pub check Writer<least> { pub readonly account: Int, bearer: Bearer }

pub type Drafter = Writer<1>
pub type Personnel = Writer<2>
pub type AccountEditor = Writer<3>

pub Writer<least> is verbs.Caller<Bearer> {
  checks = ["token"]
  role = least

  fn admit(take by: http.SignedIn<Bearer>, _: (), edit tx: Tx) -> Writer<least> {
    check_token(edit tx, by.id)
    Writer { account: by.id.account, bearer: by.id }
  }
}

// Anyone with an account, and who they are in the chart.
pub check Viewer { pub readonly person: PersonId?, pub readonly sees_everyone: Bool }

data LinkedPerson is Row { id: Int, person: PersonId? }

pub Viewer is verbs.Caller<Bearer> {
  checks = ["account"]

  fn admit(take by: http.SignedIn<Bearer>, _: (), edit tx: Tx) -> Viewer {
    claim if succeeds and by.role == Int(Role.manager) { not result.sees_everyone }

    account = row.required(tx.find<LinkedPerson>(Accounts.rows(), by.id.account))
    Viewer { person: account.person, sees_everyone: by.role >= Int(Role.planner) }
  }
}

pub spec fn Viewer.may_see_team_of(self, leader: PersonId) -> Bool {
  @sees_everyone or @person == leader
}

// Whose team to show: the person that they asked for, or else their own.
pub fn Viewer.team_leader(self, asked: PersonId?) -> PersonId {
  claim if succeeds { @may_see_team_of(result) and (asked else @person) == result }
  claim if (asked else @person) is some(leader) and @may_see_team_of(leader) { succeeds }

  leader = asked else @person else fail error.bad_request("Name a person.", code: "no_person")
  if not @sees_everyone and @person != leader { fail error.forbidden() }
  leader
}

// ## Tokens

// The first migration adds this account.
const first_admin = 1

data TokenOwner is Row { id: Int, role: Role }

// The first admin's token is a setting. Every other is stored, as its hash.
pub fn sign_in(request: http.SignInRequest, admin_token: keys.Key) -> auth.SignIn<Bearer> {
  proof = auth.verify_key("ADMIN_TOKEN", request.bearer(), admin_token) catch e {
    return auth.key_unavailable(e)
  }

  if proof is not none {
    admin = Bearer { account: first_admin, token_hash: none }
    return auth.by_proof_lookup_with_id(proof, _ => :found(admin, Int(Role.admin)), Bearer.id)
  }

  auth.by_hash_with_id(request.bearer(), find_bearer, Bearer.id)
}

fn Bearer.id(self) -> Text { "{@account}" }

fn find_bearer(take hash: [u8; 32]) -> auth.LookupResult<Bearer> {
  owner = Accounts.whole().find_by_token<TokenOwner>("token_hash", hash) else return :unknown
  :found(Bearer { account: owner.id, token_hash: hash }, Int(owner.role))
}

fn check_token(edit tx: Tx, bearer: Bearer) {
  hash = bearer.token_hash else return
  current = tx.one<Int>("select id from {Accounts.rows()} where token_hash = {hash}")
  if current is none {
    fail error.new(401, "The token no longer works.", code: "token_revoked")
  }
}

// A write shares its account's advisory lock, and a change of token takes it alone. The row's own
// lock wouldn't do, since Postgres lets new sharers of that go ahead of an update that's waiting.
fn hold_token(edit tx: Tx, bearer: Bearer) {
  if bearer.token_hash is none { return }
  tx.execute("select pg_advisory_xact_lock_shared({bearer.account})")
  check_token(edit tx, bearer)
}

// Waits for the account's writes that are being committed. Any other with its old token is refused.
// The admin's own token is held first, since it may be the one that's changed.
pub fn set_token(edit tx: Tx, admin: AccountEditor, account: Int, hash: [u8; 32]?) -> Signature {
  if account == first_admin {
    fail error.conflict("Change ADMIN_TOKEN and restart instead.", code: "token_is_a_setting")
  }

  hold_token(edit tx, admin.bearer)
  tx.execute("select pg_advisory_xact_lock({account})")
  tx.must_change("update {Accounts.rows()} set token_hash = {hash} where id = {account}")
  Signature { unheld: none }
}

// ## Signing a write

// Every route that saves has to return one with its reply, or it doesn't compile. The token is then
// held from the write's last step until its commit, so no revocation waits for what comes before.
pub type Signature { unheld: Bearer? }

pub type Signed<R> = http.Noted<Signature, R>

pub fn Writer.sign<least, R>(self, take reply: R) -> Signed<R> {
  http.Noted { note: Signature { unheld: @bearer }, reply }
}

pub Signature is db.Recorded {
  fn record(take self, edit tx: Tx) {
    if @unheld is some(bearer) { hold_token(edit tx, bearer) }
  }
}

// ## Tables

pub type Accounts {}
Accounts is tables.Shared { name = "account" }

pub Accounts is row_ids.Table {
  Key = Int
  fn column() -> row_ids.Column { Accounts.whole().ids_in("id") }
}

pub fn accounts(_: Admin) -> sql.Rows<Accounts> { Accounts.rows().read_only() }

pub fn editable_accounts(_: AccountEditor) -> sql.Writable<Accounts, sql.Everyone> {
  Accounts.rows()
}

pub type People {}
People is tables.Shared { name = "person" }

pub People is row_ids.Table {
  Key = Int
  fn column() -> row_ids.Column { People.whole().ids_in("id") }
}

pub fn people() -> sql.Rows<People> { People.rows().read_only() }
pub fn editable_people(_: Personnel) -> sql.Writable<People, sql.Everyone> { People.rows() }

pub type Bundles {}
Bundles is tables.Shared { name = "bundle" }

pub Bundles is row_ids.Table {
  Key = Int
  fn column() -> row_ids.Column { Bundles.whole().ids_in("id") }
}

pub fn bundles(_: Planner) -> sql.Rows<Bundles> { Bundles.rows().read_only() }
pub fn bundles_seen_by(_: Drafter) -> sql.Rows<Bundles> { Bundles.rows().read_only() }

// A planner can't reach a bundle that isn't a draft through this, or make one.
pub fn drafts(_: Drafter) -> sql.Writable<Bundles, sql.Everyone> {
  Bundles.rows().restrict_to("status = 'draft'")
}

pub fn bundles_to_decide(_: Personnel) -> sql.Writable<Bundles, sql.Everyone> { Bundles.rows() }

pub type DepartmentRows {}
DepartmentRows is tables.Shared { name = "department_record" }

pub fn department_rows() -> sql.Rows<DepartmentRows> { DepartmentRows.rows().read_only() }

pub fn editable_department_rows(_: Personnel) -> sql.Writable<DepartmentRows, sql.Everyone> {
  DepartmentRows.rows()
}

pub type PositionRows {}
PositionRows is tables.Shared { name = "position_record" }

pub fn position_rows() -> sql.Rows<PositionRows> { PositionRows.rows().read_only() }

pub fn editable_position_rows(_: Personnel) -> sql.Writable<PositionRows, sql.Everyone> {
  PositionRows.rows()
}

type TimelineLock {}
TimelineLock is tables.Shared { name = "timeline_lock" }

// Waits until no other transaction is changing the timeline, and holds them off until this one
// ends. If the token was revoked meanwhile, it fails now, so that others needn't wait for its
// replay.
pub fn lock_timeline(edit tx: Tx, staff: Personnel) {
  _ = row.required(tx.one<Int>("select id from {TimelineLock.rows()} for update"))
  check_token(edit tx, staff.bearer)
}
