// Who a token signs in, and how it's ended. Nothing is saved with a token once it's been revoked or
// replaced, and its holder can't put that off. For a write, that takes these steps:
// 1. `sign_in` finds the token's account, before the body is read. A read needs no more.
// 2. Admitting its `access.Writer` calls `check_token` as the transaction begins, since the request
//    may have waited for its body or for a connection.
// 3. If it changes the timeline, `schedule.lock_timeline` calls that again once it has the lock, so
//    that others needn't wait for a replay that can't be saved.
// 4. The handler returns its reply through `sign`, and `hold` is then the transaction's last step.
//    It shares the account's lock until the commit, and calls `check_token` once more.
// The rule rests on the last step, and those before it only refuse sooner. `set_token` takes the
// same lock alone, so it waits just for writes that are being committed, and any later one is
// refused.
import error
import keys
import settings
import server/auth
import server/db { Database, Db, Tx }
import server/http
import server/marks
import server/repeats
import server/row_ids
import server/verbs
import ./access { AccountEditor, Role, Writer }

// ## Signing in

// An account, and the token that it signed in with. That's none for ADMIN_TOKEN, which isn't
// stored.
pub type Bearer { pub readonly account: Int, token_hash: [u8; 32]? }

// The first migration adds this account.
const first_admin = 1

// The first admin's token is a setting. Every other is stored, as its hash.
pub fn sign_in(request: http.SignInRequest, admin_token: keys.Key) -> auth.SignIn<Bearer> {
  proof = auth.verify_key("ADMIN_TOKEN", request.bearer(), admin_token) catch e {
    return auth.key_unavailable(e)
  }

  if proof is not none {
    admin = Bearer { account: first_admin, token_hash: none }
    return auth.by_proof_lookup_with_id(proof, _ => :found(admin, Int(Role.admin)), Bearer.id)
  }

  auth.by_hash_with_id(request.bearer(), find_bearer, Bearer.id)
}

fn Bearer.id(self) -> Text { "{@account}" }

fn find_bearer(take hash: [u8; 32]) -> auth.LookupResult<Bearer> {
  owner = access.token_owner(hash) else return :unknown
  :found(Bearer { account: owner.id, token_hash: hash }, Int(owner.role))
}

// ## During a write

pub fn check_token(edit tx: Tx, bearer: Bearer) {
  hash = bearer.token_hash else return
  current = tx.one<Int>("select id from {access.account_tokens()} where token_hash = {hash}")
  if current is none {
    fail error.new(401, "The token no longer works.", code: "token_revoked")
  }
}

// This is an advisory lock. The row's own lock wouldn't do, since Postgres lets new sharers of that
// go ahead of an update that's waiting.
fn hold(edit tx: Tx, bearer: Bearer) {
  if bearer.token_hash is none { return }
  tx.execute("select pg_advisory_xact_lock_shared({bearer.account})")
  check_token(edit tx, bearer)
}

// Every route that saves has to return one with its reply, or it doesn't compile. Its field is
// private, so no other module can say that a token is already held.
pub type Signature { token: Holding }

type Holding = still_to_hold(Bearer) | already_held

pub type Signed<R> = http.Noted<Signature, R>

pub fn sign<least, R>(writer: Writer<least>, take reply: R) -> Signed<R> {
  http.Noted { note: Signature { token: :still_to_hold(writer.bearer) }, reply }
}

// The library calls this between the handler's return and the commit.
pub Signature is db.Recorded {
  fn record(take self, edit tx: Tx) {
    match @token {
      :still_to_hold(bearer) => hold(edit tx, bearer)
      :already_held => {}
    }
  }
}

// ## Replacing and revoking

// The account's last token stops working.
fn replace_token(admin: AccountEditor, edit tx: Tx, id: Int) -> Signed<http.Response> {
  token = auth.new_token()
  note = set_token(edit tx, admin, id, token.hash)
  http.Noted { note, reply: http.json_with_token(201, "token", token) }
}

fn revoke_token(admin: AccountEditor, edit tx: Tx, id: Int) -> Signed<()> {
  http.Noted { note: set_token(edit tx, admin, id, none), reply: () }
}

fn set_token(edit tx: Tx, admin: AccountEditor, account: Int, hash: [u8; 32]?) -> Signature {
  if account == first_admin {
    fail error.conflict("Change ADMIN_TOKEN and restart instead.", code: "token_is_a_setting")
  }

  // This is the one write that holds its token first and not last. An admin may be changing their
  // own, and a look at it afterwards would then refuse them.
  hold(edit tx, admin.bearer)
  tx.execute("select pg_advisory_xact_lock({account})")
  tx.must_change("update {access.account_tokens()} set token_hash = {hash} where id = {account}")
  Signature { token: :already_held }
}

// ## Their routes

// Those two have to work however busy a token's holder keeps the server, so they share neither
// request slots nor connections with the others.
// They do share the cores, and each of their steps may have to wait for others' replays.
const patience = 5m

// The same database, with two connections that other requests can't take.
pub fn open_reserve() -> Database {
  var reserve = db.open_from_settings(db.all_read_committed())

  // The library counts both Databases' calls together. Its default limit is 16, and it keeps the
  // last two of any limit from transactions.
  reserve.set_max_connections((settings.int("SQL_POOL", min: 1) else 16) + 4)
  reserve.acquire_timeout = patience
  reserve.idle_transaction_timeout = patience
  reserve
}

pub fn add_routes(edit router: http.Router<Bearer>, reserve: Database) {
  from reserve

  // A route with a time limit of its own gets a slot from another pool.
  router.with(http.Options { time_limit: patience }, patient => {
    // A token is never stored, so a retry can't be sent the same one. It gets a new one.
    patient.writes(replacing, call => with Db = reserve { change(call, :ignored, replace_token) })
    patient.writes(revoking, call => with Db = reserve { change(call, :optional, revoke_token) })
  })
}

// ## What `router.change` would do, if it could be given another Database

type Caller = http.SignedIn<Bearer>
data InPath { id: Int }

const replacing = route("POST /accounts/:id/token")
const revoking = route("DELETE /accounts/:id/token")

fn route(text: Str) -> http.Planned<http.Writes, Caller> {
  http.plan<http.Writes, Bearer, Caller>(
    text,
    AccountEditor.checks,
    http.taken_by<InPath>,
    role: AccountEditor.role,
  )
}

fn change<R: http.Reply + row_ids.Searchable>(
  call: http.Call<Caller>,
  keys: repeats.Use,
  handler: pure fn(AccountEditor, edit Tx, Int) -> Signed<R> fails error.Error allowing marks.InTx,
) -> http.Response {
  verbs.change_once<http.Router<Bearer>, AccountEditor, InPath, Signed<R>, error.Error>(
    call,
    repeats.key_sent(call, keys),
    keys,
    (admin, tx) => handler(admin, edit tx, call.inputs<InPath>().id),
  )
}
