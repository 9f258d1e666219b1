// These find each route by themselves, including any that's added later.
import server/access_test { Customer }
import server/request_search
import server/scenarios
import ./scene {
  admin, correction_to, new_grant, new_instrument, new_mode, new_user, path_of, with_server,
}

with scenarios

// A holder with a grant, and bookings that are finished, corrected, in use, due and still to come.
fn set_up_researcher(name: Str) -> Customer {
  user = new_user(name)
  grant = new_grant(user, hours: 8 + user.id)
  instrument = new_instrument("microscope {user.id}")
  (mode, other) =
    (new_mode(instrument, "confocal"), new_mode(new_instrument("spare {user.id}"), "STED"))
  for each_mode in [mode, other] { user.certify(each_mode) }

  finished = path_of(user.book(mode, grant, "09:00", "10:00"))
  for action in ["check-in", "check-out"] { _ = user.client.post("{finished}/{action}", "") }
  _ = user.client.post("{path_of(user.book(mode, grant, "09:00", "10:00"))}/check-in", "")
  _ = user.book(other, grant, "09:00", "10:00")
  _ = user.book(mode, grant, "11:00", "12:00")

  // This has an instrument to itself, so that no other request depends on what staff did.
  third = new_mode(new_instrument("old {user.id}"), "TIRF")
  user.certify(third)
  corrected = path_of(user.book(third, grant, "09:00", "10:00"))
  _ = user.client.post("{corrected}/check-in", "")
  _ = admin().post("{corrected}/corrections", correction_to("09:00", reason: "{name} left."))
  _ = user.client.get("{corrected}/corrections")

  // This slot is left free, so that its booking works again when it's replayed.
  _ = user.client.post("{path_of(user.book(mode, grant, "13:00", "14:00"))}/cancel", "")
  _ = user.client.get("/bookings?after={user.client.get("/bookings?limit=1").text_at("next")}")
  Customer {
    people: [user.client],
    staff: [admin()],
    staff_only: [
      "POST /people",
      "POST /people/:id/token",
      "PUT /people/:id/certifications/:mode_id",
      "DELETE /people/:id/certifications/:mode_id",
      "POST /instruments",
      "POST /instruments/:id/modes",
      "POST /grants",
      "PUT /grants/:id/budget",
      "POST /bookings/:id/corrections",
    ],
  }
}

test "each route keeps one researcher's grants and bookings from another" {
  set_time_limit(5m)
  access_test.run(with_server, set_up_researcher, [
    :shared("/instruments/*"),
    :shared_reply("GET /people"),
    :shared_input("POST /bookings", "mode_id"),
    :shared_input("PUT /grants/:id/spenders/:person_id", "person_id"),
  ])
}

test "no sequence of requests breaks a database rule or gets a 500" (seed: request_search.Seed) {
  set_time_limit(5m)
  request_search.run(with_server, seed, set_up_researcher, requests: 250)
}
