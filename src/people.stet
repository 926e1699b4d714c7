// The people who can fill positions. Nobody is ever deleted, since past charts name them.
import error
import json { Json }
import sql { Row }
import server/db { Page, Tx }
import server/http { Created }
import server/owned
import server/row
import server/row_ids { Id }
import server/verbs { Verbs }
import ./access { People, Personnel, Planner }
import ./fields { Name, PersonId }
import ./tokens { Bearer, Signed }

pub fn add_routes(edit router: http.Router<Bearer>) {
  router.read("GET /people", list_people)
  router.change("POST /people", add_person)
  router.change("PUT /people/:id", rename_person)
}

data NewPerson is Json { name: Name }
data Person is Json, Row { id: Id<People>, name: Text }

fn list_people(_: Planner, paging: owned.Wanted<1000>) -> Page<Person> {
  db.page<Person>(access.people(), "id", paging.page())
}

fn add_person(staff: Personnel, edit tx: Tx, new: NewPerson) -> Signed<Created<Person>> {
  added = tx.execute_one<Person>(
    "insert into {access.editable_people(staff)} (name) values ({new.name}) returning *"
  )
  tokens.sign(staff, Created(row.required(added)))
}

fn rename_person(staff: Personnel, edit tx: Tx, id: Int, new: NewPerson) -> Signed<Person> {
  renamed = tx.execute_one<Person>(
    "update {access.editable_people(staff)} set name = {new.name} where id = {id} returning *"
  )
  tokens.sign(staff, error.found(renamed))
}

// An id that nobody has is left out.
pub fn names(edit tx: Tx, ids: [PersonId]) -> Map<PersonId, Text> {
  found = tx.all<Person>("select id, name from {access.people()} where id = any({ids})")
  Map.of(found, person => (person.id.value, person.name))
}

pub fn check_known(edit tx: Tx, ids: [PersonId]) {
  known = names(edit tx, ids)
  if ids.first_where(id => not known.has(id)) is some(id) {
    fail error.bad_request("Nobody has the id {id}.", code: "unknown_person")
  }
}
