// Each test plays a scene in two worlds that differ in something that Bo may not see. He then calls
// every route, and has to be sent the same bytes in both. NOTES.md says what he's meant to learn.
import server/scenarios { Reply, anonymous }
import server/two_worlds
import ./scene {
  Lab, User, admin, correct, correction_to, new_grant, new_lab, new_mode, new_user, path_of,
  set_clock, with_server,
}

with scenarios

// Bo has bookings of his own, so that he has each kind of request to send. Cy is a third
// researcher, who may spend Ann's grant.
fn set_up(edit worlds: two_worlds.Worlds) -> (Lab, User) {
  lab = new_lab()
  cy = lab.add_cy()
  lab.ann.allow(cy, lab.anns_grant)
  try_to_change(lab, lab.book_bo("09:00", "10:00"))
  _ = lab.book_bo("20:00", "21:00")
  worlds.also_get([
    "/grants?limit=1",
    "/bookings?limit=1",
    "/bookings?in_use=true",
    "/bookings?grant_id={lab.anns_grant}",
    "/bookings?instrument_id={lab.instrument}",
  ])
  (lab, cy)
}

fn try_to_change(lab: Lab, booking: Str) {
  for action in ["check-in", "check-out", "cancel"] {
    _ = lab.bo.client.post("{booking}/{action}", "")
  }

  _ = lab.bo.client.post("{booking}/corrections", correction_to("10:00"))
}

// A booking's fields have to agree, so `two_worlds` can't make these up. They ask for a slot that's
// taken, one that's free, and one that no grant could cover.
fn try_to_spend(lab: Lab, grant: Int) {
  for (start, end) in [("20:00", "21:00"), ("21:00", "21:01"), ("12:00", "20:00")] {
    _ = lab.bo.book(lab.mode, grant, start, end)
  }
}

test "a stranger to a grant can't tell that it exists" {
  set_time_limit(5m)
  two_worlds.run(with_server, worlds => {
    (lab, _) = set_up(edit worlds)
    grant = worlds.secretly(
      owner: lab.ann.client,
      outsiders: [lab.bo.client, anonymous()],
      () => admin().post("/grants", `{"name":"R01","holder_id":2,"budget_hours":1}`),
    )
    try_to_spend(lab, grant.int_at("id"))
  })
}

// The user has the 10:00 slot on Ann's grant. It's then noon, so that both worlds have one time.
fn spend_the_morning(lab: Lab, user: User, left: Str) -> Reply {
  booking = user.use_slot(lab.mode, lab.anns_grant, "10:00", "11:00", left)
  set_clock("12:00")
  user.client.get(booking)
}

test "a stranger to a grant can't tell how much of it was used, or by whom, even if he once spent it" {
  set_time_limit(5m)
  two_worlds.run(with_server, worlds => {
    (lab, cy) = set_up(edit worlds)
    lab.ann.allow(lab.bo, lab.anns_grant)
    _ = lab.bo.book(lab.mode, lab.anns_grant, "09:00", "09:30")
    _ = lab.ann.client.delete("/grants/{lab.anns_grant}/spenders/{lab.bo.id}")
    booking = worlds.secretly_either(
      owner: lab.ann.client,
      outsiders: [lab.bo.client, anonymous()],
      () => spend_the_morning(lab, lab.ann, left: "10:05"),
      () => spend_the_morning(lab, cy, left: "11:55"),
    )
    try_to_change(lab, path_of(booking))
    try_to_spend(lab, lab.anns_grant)
  })
}

test "a taken slot doesn't tell whose it is, its mode, its grant or whether it's in use" {
  set_time_limit(5m)
  two_worlds.run(with_server, worlds => {
    (lab, cy) = set_up(edit worlds)
    (tirf, cys_grant) = (new_mode(lab.instrument, "TIRF"), new_grant(cy, hours: 1))
    cy.certify(tirf)
    booking = worlds.secretly_either(
      owner: lab.ann.client,
      outsiders: [lab.bo.client, anonymous()],
      () => lab.ann.book(lab.mode, lab.anns_grant, "09:00", "10:00"),
      () => cy.client.post("{path_of(cy.book(tirf, cys_grant, "09:00", "10:00"))}/check-in", ""),
    )
    _ = lab.bo.book(lab.mode, lab.bos_grant, "09:30", "10:30")
    try_to_change(lab, path_of(booking))
    try_to_spend(lab, lab.anns_grant)
  })
}

test "a spender sees his grant's totals, and not which of the others used it" {
  set_time_limit(5m)
  two_worlds.run(with_server, worlds => {
    (lab, cy) = set_up(edit worlds)
    lab.ann.allow(lab.bo, lab.anns_grant)
    booking = worlds.secretly_either(
      owner: lab.ann.client,
      outsiders: [lab.bo.client],
      () => spend_the_morning(lab, lab.ann, left: "11:30"),
      () => spend_the_morning(lab, cy, left: "11:30"),
    )
    try_to_change(lab, path_of(booking))
    try_to_spend(lab, lab.anns_grant)
  })
}

// Ids count up, so the id of Bo's next booking would tell him that there had been another.
test "a booking that holds no slot shows only in the next booking's id" {
  set_time_limit(5m)
  two_worlds.run(
    with_server,
    worlds => {
      (lab, _) = set_up(edit worlds)
      booking = worlds.secretly(
        owner: lab.ann.client,
        outsiders: [lab.bo.client, anonymous()],
        () => lab.ann.client.post("{lab.book_ann("10:00", "11:00")}/cancel", ""),
      )
      try_to_change(lab, path_of(booking))
      try_to_spend(lab, lab.anns_grant)
    },
    except: ["POST /bookings"],
  )
}

test "a correction that changes none of someone's bills doesn't show to them at all" {
  set_time_limit(5m)
  two_worlds.run(with_server, worlds => {
    (lab, _) = set_up(edit worlds)
    anns = path_of(spend_the_morning(lab, lab.ann, left: "11:30"))
    _ = worlds.secretly(
      owner: lab.ann.client,
      outsiders: [lab.bo.client, anonymous()],
      () => correct(anns, "10:30"),
    )
    try_to_change(lab, anns)
  })
}

// The user stays through Bo's session, and a member of staff then corrects that.
fn overstay(lab: Lab, user: User, staff: User, to: Str, reason: Str) -> Reply {
  late = path_of(user.book(lab.mode, lab.anns_grant, "10:00", "11:00"))
  next = lab.book_bo("11:00", "12:00")
  _ = user.check_in(late, "10:00")
  _ = lab.bo.check_in(next, "11:00")
  _ = lab.bo.check_out(next, "12:00")
  staff.client.post("{late}/corrections", correction_to(to, reason))
}

test "an adjustment doesn't tell whose session was corrected, by whom or why" {
  set_time_limit(5m)
  two_worlds.run(with_server, worlds => {
    (lab, cy) = set_up(edit worlds)
    (sam, tess) = (new_user("Sam", "staff"), new_user("Tess", "staff"))
    corrected = worlds.secretly_either(
      owner: lab.ann.client,
      outsiders: [lab.bo.client, anonymous()],
      () => overstay(lab, lab.ann, sam, to: "10:30", reason: "Ann forgot."),
      () => overstay(lab, cy, tess, to: "11:00", reason: "Cy was taken ill."),
    )
    expect lab.bo.client.get("/grants/{lab.bos_grant}/adjustments").int_at("items.size") == 1
    try_to_change(lab, path_of(corrected))
  })
}
