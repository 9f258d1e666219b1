// Staff certify a person for one mode of one instrument, and can withdraw that.
import error
import json { Json }
import sql { Row }
import server/db { Page, Tx }
import server/http
import server/verbs { Verbs }
import ./access { Caller, Login, Mode, Person, Staff }
import ./api { NoBody, Paging }
import ./bookings

pub fn add_routes(edit router: http.Router<Login>) {
  router.change("PUT /people/:id/certifications/:mode_id", certify)
  router.change("DELETE /people/:id/certifications/:mode_id", withdraw)
  router.query("GET /people/:id/certifications", list_certifications)
}

// Certifying someone again keeps the first record.
fn certify(staff: Staff, edit tx: Tx, _: NoBody, id: Int, mode_id: Int) {
  _ = error.found(tx.find<Person>(access.people(), id))
  _ = error.found(tx.find<Mode>(access.modes(), mode_id))
  tx.execute("""
    insert into {access.certifications_for_staff(staff)} (person_id, mode_id, certified_by)
    values ({id}, {mode_id}, {staff.id})
    on conflict (person_id, mode_id) do nothing
    """)
}

fn withdraw(staff: Staff, edit tx: Tx, _: NoBody, id: Int, mode_id: Int) {
  claim if succeeds { bookings.cancel_all returned _ }

  tx.must_change("""
    delete from {access.certifications_for_staff(staff)}
    where person_id = {id} and mode_id = {mode_id}
    """)
  theirs = access.bookings_for_staff(staff).where("researcher_id = {id} and mode_id = {mode_id}")
  bookings.cancel_all(edit tx, theirs)
}

data Certification is Json, Row { mode_id: Int, certified_by: Int, certified_at: Moment }

fn list_certifications(
  caller: Caller,
  edit tx: Tx,
  id: Int,
  paging: Paging,
) -> Page<Certification> {
  rows = access.certifications_of(caller, id)
  _ = error.found(tx.find<Person>(access.people(), id))
  tx.page<Certification>(rows, "mode_id", paging.page())
}
