// Admins add accounts.
import error
import json { Json }
import sql { Row }
import server/db { Page, Tx }
import server/http { Created }
import server/owned
import server/row
import server/row_ids { Id }
import server/verbs { Verbs }
import ./access { AccountEditor, Accounts, Admin, Role }
import ./fields { Name, PersonId }
import ./people
import ./tokens { Bearer, Signed }

pub fn add_routes(edit router: http.Router<Bearer>) {
  router.read("GET /accounts", list_accounts)
  router.change("POST /accounts", add_account)
}

// `person` is who the account's user is in the chart, which decides whose team they see.
data NewAccount is Json { name: Name, role: Role, person: PersonId? }
data Account is Json, Row { id: Id<Accounts>, name: Text, role: Role, person: PersonId? }

fn list_accounts(admin: Admin, paging: owned.Wanted<100>) -> Page<Account> {
  db.page<Account>(access.accounts(admin), "id", paging.page())
}

fn add_account(admin: AccountEditor, edit tx: Tx, new: NewAccount) -> Signed<Created<Account>> {
  if new.person is some(person) {
    people.check_known(edit tx, [person])
  } else if new.role == :manager {
    fail error.bad_request("A manager's account needs a person.", code: "no_person")
  }

  added = row.required(tx.execute_one<Account>("""
    insert into {access.editable_accounts(admin)} (name, role, person)
    values ({new.name}, {new.role}, {new.person}) returning *
    """))
  tokens.sign(admin, Created(added))
}
