// Staff add instruments and their imaging modes, and everyone can list them.
import error
import json { Json }
import server/db { Page, Tx }
import server/http { Created }
import server/verbs { Verbs }
import ./access { Caller, Instrument, Login, Mode, Staff, TakenSlot }
import ./api { Name, Paging }
import ./clock

pub fn add_routes(edit router: http.Router<Login>) {
  router.change("POST /instruments", add_instrument)
  router.read("GET /instruments", list_instruments)
  router.change("POST /instruments/:id/modes", add_mode)
  router.query("GET /instruments/:id/modes", list_modes)
  router.query("GET /instruments/:id/schedule", show_schedule)
}

data Named is Json { name: Name }

fn add_instrument(staff: Staff, edit tx: Tx, new: Named) -> Created<Instrument> {
  added = tx.execute_one<Instrument>("""
    insert into {access.instruments_for_staff(staff)} (name) values ({new.name})
    on conflict (name) do nothing returning *
    """)
  Created(added else fail error.conflict("An instrument has that name.", code: "name_taken"))
}

fn list_instruments(_: Caller, paging: Paging) -> Page<Instrument> {
  db.page<Instrument>(access.instruments(), "id", paging.page())
}

fn add_mode(staff: Staff, edit tx: Tx, id: Int, new: Named) -> Created<Mode> {
  _ = error.found(tx.find<Instrument>(access.instruments(), id))
  added = tx.execute_one<Mode>("""
    insert into {access.modes_for_staff(staff)} (instrument_id, name) values ({id}, {new.name})
    on conflict (instrument_id, name) do nothing returning *
    """)
  Created(added else fail error.conflict("One of its modes has that name.", code: "name_taken"))
}

fn list_modes(_: Caller, edit tx: Tx, id: Int, paging: Paging) -> Page<Mode> {
  _ = error.found(tx.find<Instrument>(access.instruments(), id))
  tx.page<Mode>(access.modes().where("instrument_id = {id}"), "id", paging.page())
}

// The slots that haven't ended yet. They never overlap, so no two have the same end.
fn show_schedule(_: Caller, edit tx: Tx, id: Int, paging: Paging) -> Page<TakenSlot> {
  _ = error.found(tx.find<Instrument>(access.instruments(), id))
  now = clock.read(edit tx)
  tx.page<TakenSlot>(access.taken_slots(id).where("ends_at > {now}"), "ends_at", paging.page())
}
