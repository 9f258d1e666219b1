// Each test plays a scene in two worlds that differ in something that Bo may not see. He then calls
// every route, and has to be sent the same bytes in both. NOTES.md says what he's meant to learn.
import server/scenarios { Reply, anonymous }
import server/two_worlds
import ./scene {
  Lab, User, admin, new_grant, new_lab, new_mode, new_user, path_of, set_clock, with_server,
}

with scenarios

// Bo has bookings of his own, so that he has each kind of request to send. Cy is a third
// researcher, who may spend Ann's grant.
fn set_up(edit worlds: two_worlds.Worlds) -> (Lab, User) {
  lab = new_lab()
  cy = new_user("Cy")
  cy.certify(lab.mode)
  lab.ann.allow(cy, lab.anns_grant)
  try_to_change(lab, lab.book_bo("09:00", "10:00"))
  _ = lab.book_bo("20:00", "21:00")
  worlds.also_get([
    "/grants?limit=1",
    "/bookings?limit=1",
    "/bookings?in_use=true",
    "/bookings?grant_id={lab.anns_grant}",
    "/bookings?instrument_id={lab.instrument}",
  ])
  (lab, cy)
}

fn try_to_change(lab: Lab, booking: Str) {
  for action in ["check-in", "check-out", "cancel"] {
    _ = lab.bo.client.post("{booking}/{action}", "")
  }
}

// A booking's fields have to agree, so `two_worlds` can't make these up. They ask for a slot that's
// taken, one that's free, and one that no grant could cover.
fn try_to_spend(lab: Lab, grant: Int) {
  for (start, end) in [("20:00", "21:00"), ("21:00", "21:01"), ("12:00", "20:00")] {
    _ = lab.bo.book(lab.mode, grant, start, end)
  }
}

test "a stranger to a grant can't tell that it exists" {
  set_time_limit(5m)
  two_worlds.run(with_server, worlds => {
    (lab, _) = set_up(edit worlds)
    grant = worlds.secretly(
      owner: lab.ann.client,
      outsiders: [lab.bo.client, anonymous()],
      () => admin().post("/grants", `{"name":"R01","holder_id":2,"budget_hours":1}`),
    )
    try_to_spend(lab, grant.int_at("id"))
  })
}

// Returns the reply to the booking.
fn use_instrument(user: User, mode: Int, grant: Int, until: Str) -> Reply {
  booked = user.book(mode, grant, "10:00", "11:00")
  _ = user.check_in(path_of(booked), "10:00")
  _ = user.check_out(path_of(booked), until)
  set_clock("12:00")
  booked
}

test "a stranger to a grant can't tell how much of it was used, or by whom, even if he once spent it" {
  set_time_limit(5m)
  two_worlds.run(with_server, worlds => {
    (lab, cy) = set_up(edit worlds)
    lab.ann.allow(lab.bo, lab.anns_grant)
    _ = lab.bo.book(lab.mode, lab.anns_grant, "09:00", "09:30")
    _ = lab.ann.client.delete("/grants/{lab.anns_grant}/spenders/{lab.bo.id}")
    booking = worlds.secretly_either(
      owner: lab.ann.client,
      outsiders: [lab.bo.client, anonymous()],
      () => use_instrument(lab.ann, lab.mode, lab.anns_grant, until: "10:05"),
      () => use_instrument(cy, lab.mode, lab.anns_grant, until: "11:55"),
    )
    try_to_change(lab, path_of(booking))
    try_to_spend(lab, lab.anns_grant)
  })
}

test "a taken slot doesn't tell whose it is, its mode, its grant or whether it's in use" {
  set_time_limit(5m)
  two_worlds.run(with_server, worlds => {
    (lab, cy) = set_up(edit worlds)
    (tirf, cys_grant) = (new_mode(lab.instrument, "TIRF"), new_grant(cy, hours: 1))
    cy.certify(tirf)
    booking = worlds.secretly_either(
      owner: lab.ann.client,
      outsiders: [lab.bo.client, anonymous()],
      () => lab.ann.book(lab.mode, lab.anns_grant, "09:00", "10:00"),
      () => cy.client.post("{path_of(cy.book(tirf, cys_grant, "09:00", "10:00"))}/check-in", ""),
    )
    _ = lab.bo.book(lab.mode, lab.bos_grant, "09:30", "10:30")
    try_to_change(lab, path_of(booking))
    try_to_spend(lab, lab.anns_grant)
  })
}

test "a spender sees his grant's totals, and not which of the others used it" {
  set_time_limit(5m)
  two_worlds.run(with_server, worlds => {
    (lab, cy) = set_up(edit worlds)
    lab.ann.allow(lab.bo, lab.anns_grant)
    booking = worlds.secretly_either(
      owner: lab.ann.client,
      outsiders: [lab.bo.client],
      () => use_instrument(lab.ann, lab.mode, lab.anns_grant, until: "11:30"),
      () => use_instrument(cy, lab.mode, lab.anns_grant, until: "11:30"),
    )
    try_to_change(lab, path_of(booking))
    try_to_spend(lab, lab.anns_grant)
  })
}

// Ids count up, so the id of Bo's next booking would tell him that there had been another.
test "a booking that holds no slot shows only in the next booking's id" {
  set_time_limit(5m)
  two_worlds.run(
    with_server,
    worlds => {
      (lab, _) = set_up(edit worlds)
      booking = worlds.secretly(
        owner: lab.ann.client,
        outsiders: [lab.bo.client, anonymous()],
        () => lab.ann.client.post("{lab.book_ann("10:00", "11:00")}/cancel", ""),
      )
      try_to_change(lab, path_of(booking))
      try_to_spend(lab, lab.anns_grant)
    },
    except: ["POST /bookings"],
  )
}
