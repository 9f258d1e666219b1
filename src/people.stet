// Staff add people and hand out their tokens. Everyone can look up who is who.
import error
import json { Json }
import server/auth
import server/db { Page, Tx }
import server/http { Created }
import server/row
import server/verbs { Verbs }
import ./access { Caller, Login, Person, Role, Staff }
import ./api { Name, NoBody, Paging }

pub fn add_routes(edit router: http.Router<Login>) {
  router.change("POST /people", add_person)
  router.read("GET /people", list_people)
  router.read("GET /me", show_caller)

  // A token is never stored, so a retry can't be sent the same one. It gets a new one.
  router.change("POST /people/:id/token", replace_token, key: :ignored)
}

data NewPerson is Json { name: Name, role: Role }

fn add_person(staff: Staff, edit tx: Tx, new: NewPerson) -> Created<Person> {
  Created(row.required(tx.execute_one<Person>("""
    insert into {access.people_for_staff(staff)} (name, role) values ({new.name}, {new.role})
    returning id, name, role
    """)))
}

fn list_people(_: Caller, paging: Paging) -> Page<Person> {
  db.page<Person>(access.people(), "id", paging.page())
}

fn show_caller(caller: Caller) -> Person {
  error.found(db.find<Person>(access.people(), caller.id))
}

// The person's last token stops working.
fn replace_token(staff: Staff, edit tx: Tx, _: NoBody, id: Int) -> http.Response {
  token = auth.new_token()
  tx.must_change(
    "update {access.people_for_staff(staff)} set token_hash = {token.hash} where id = {id}"
  )
  http.json_with_token(201, "token", token)
}
