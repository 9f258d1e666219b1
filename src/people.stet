// Staff add people.
import json { Json }
import server/db { Tx }
import server/http { Created, Staff }
import server/row
import server/verbs { Verbs }
import ./access { Person, Role }
import ./api { Name }

pub fn add_routes(edit router: http.Router<Text>) { router.change("POST /people", add_person) }

data NewPerson is Json { name: Name, role: Role }

fn add_person(staff: Staff<Text>, edit tx: Tx, new: NewPerson) -> Created<Person> {
  Created(row.required(tx.execute_one<Person>("""
    insert into {access.people_for_staff(staff)} (name, role) values ({new.name}, {new.role})
    returning id, name, role
    """)))
}
