// Admins hand out and revoke tokens. That has to work however busy a token's holder keeps the
// server, so these routes share neither request slots nor connections with the others.
import error
import settings
import server/auth
import server/db { Database, Db, Tx }
import server/http
import server/marks
import server/repeats
import server/row_ids
import server/verbs
import ./access { AccountEditor, Bearer, Signed }

// They do share the cores, and each of their steps may have to wait for others' replays.
const patience = 5m

// The same database, with two connections that other requests can't take.
pub fn open_reserve() -> Database {
  var reserve = db.open_from_settings(db.all_read_committed())

  // The library counts both Databases' calls together. Its default limit is 16, and it keeps the
  // last two of any limit from transactions.
  reserve.set_max_connections((settings.int("SQL_POOL", min: 1) else 16) + 4)
  reserve.acquire_timeout = patience
  reserve.idle_transaction_timeout = patience
  reserve
}

pub fn add_routes(edit router: http.Router<Bearer>, reserve: Database) {
  from reserve

  // A route with a time limit of its own gets a slot from another pool.
  router.with(http.Options { time_limit: patience }, patient => {
    // A token is never stored, so a retry can't be sent the same one. It gets a new one.
    patient.writes(replacing, call => with Db = reserve { change(call, :ignored, replace_token) })
    patient.writes(revoking, call => with Db = reserve { change(call, :optional, revoke_token) })
  })
}

// The account's last token stops working.
fn replace_token(admin: AccountEditor, edit tx: Tx, id: Int) -> Signed<http.Response> {
  token = auth.new_token()
  note = access.set_token(edit tx, admin, id, token.hash)
  http.Noted { note, reply: http.json_with_token(201, "token", token) }
}

fn revoke_token(admin: AccountEditor, edit tx: Tx, id: Int) -> Signed<()> {
  http.Noted { note: access.set_token(edit tx, admin, id, none), reply: () }
}

// ## What `router.change` would do, if it could be given another Database

type Caller = http.SignedIn<Bearer>
data InPath { id: Int }

const replacing = route("POST /accounts/:id/token")
const revoking = route("DELETE /accounts/:id/token")

fn route(text: Str) -> http.Planned<http.Writes, Caller> {
  http.plan<http.Writes, Bearer, Caller>(
    text,
    AccountEditor.checks,
    http.taken_by<InPath>,
    role: AccountEditor.role,
  )
}

fn change<R: http.Reply + row_ids.Searchable>(
  call: http.Call<Caller>,
  keys: repeats.Use,
  handler: pure fn(AccountEditor, edit Tx, Int) -> Signed<R> fails error.Error allowing marks.InTx,
) -> http.Response {
  verbs.change_once<http.Router<Bearer>, AccountEditor, InPath, Signed<R>, error.Error>(
    call,
    repeats.key_sent(call, keys),
    keys,
    (admin, tx) => handler(admin, edit tx, call.inputs<InPath>().id),
  )
}
