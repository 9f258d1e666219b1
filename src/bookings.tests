import server/scenarios { TestClient }
import ./scene {
  User, admin, advance_clock, balance_of, new_grant, new_mode, new_user, outcome, path_of, race,
  race_many, set_clock, status_of, timestamp, with_lab,
}

with scenarios

test "a booking needs a certification for that very mode" {
  with_lab(lab => {
    tirf = new_mode(lab.instrument, "TIRF")
    expect outcome(lab.ann.book(tirf, lab.anns_grant, "10:00", "11:00")) == "403 not_certified"
    lab.ann.certify(tirf)
    booked = lab.ann.book(tirf, lab.anns_grant, "10:00", "11:00")
    expect booked.status() == 201 and booked.int_at("instrument_id") == lab.instrument
    expect lab.ann.book(99, lab.anns_grant, "11:00", "12:00").text_at("field") == "mode_id"
  })
}

test "a booking needs the holder's leave, even for staff" {
  with_lab(lab => {
    staff = User { id: 1, client: admin() }
    staff.certify(lab.mode)
    for user in [lab.bo, staff] {
      for grant in [lab.anns_grant, 99] {
        expect outcome(user.book(lab.mode, grant, "10:00", "11:00")) == "403 not_a_spender"
      }
    }

    lab.ann.allow(lab.bo, lab.anns_grant)
    expect outcome(lab.bo.book(lab.mode, lab.anns_grant, "10:00", "11:00")) == "201"
  })
}

test "slots on one instrument may touch but not overlap, whatever their modes" {
  with_lab(lab => {
    (tirf, elsewhere) = (new_mode(lab.instrument, "TIRF"), lab.add_leica())
    lab.bo.certify(tirf)
    _ = lab.book_ann("10:00", "11:00")

    for (start, end) in [
      ("09:30", "10:01"),
      ("10:59", "12:00"),
      ("10:10", "10:20"),
      ("09:30", "12:00"),
    ] {
      expect outcome(lab.bo.book(tirf, lab.bos_grant, start, end)) == "409 slot_taken"
    }

    expect outcome(lab.bo.book(tirf, lab.bos_grant, "09:00", "10:00")) == "201"
    expect outcome(lab.bo.book(tirf, lab.bos_grant, "11:00", "12:00")) == "201"
    expect outcome(lab.bo.book(elsewhere, lab.bos_grant, "10:00", "11:00")) == "201"
  })
}

test "a slot is whole minutes, in order, and not in the past" {
  with_lab(lab => {
    expect outcome(lab.ann.book(lab.mode, lab.anns_grant, "10:00", "10:00")) == "400 empty_slot"
    expect outcome(lab.ann.book(lab.mode, lab.anns_grant, "08:59", "10:00")) == "409 in_the_past"

    body = `{"mode_id":1,"grant_id":1,"starts_at":"9999-12-31T23:00:00Z","ends_at":"END"}`
    for end in ["9999-12-31T23:30:30Z", "9999-12-31T23:30:00-01:00", "tomorrow"] {
      expect lab.ann.client.post("/bookings", body.replace("END", end)).text_at("field")
        == "ends_at"
    }

    expect outcome(lab.ann.client.post("/bookings", body.replace("END", "9999-12-31T23:59:00Z")))
      == "201"
  })
}

test "a grant covers all of its spenders' bookings, to the minute" {
  with_lab(lab => {
    lab.ann.allow(lab.bo, lab.anns_grant)
    _ = lab.book_ann("10:00", "13:00")
    expect outcome(lab.bo.book(lab.mode, lab.anns_grant, "13:00", "14:01")) == "409 over_budget"
    expect outcome(lab.bo.book(lab.mode, lab.anns_grant, "13:00", "14:00")) == "201"
    expect outcome(lab.ann.book(lab.mode, lab.anns_grant, "15:00", "15:01")) == "409 over_budget"
  })
}

test "when two people ask for overlapping slots at once, one gets it" {
  with_lab(lab => {
    (anns, bos) = race(
      () => lab.ann.book(lab.mode, lab.anns_grant, "10:00", "11:00"),
      () => lab.bo.book(lab.mode, lab.bos_grant, "10:30", "11:30"),
    )
    expect [outcome(anns), outcome(bos)].sorted() == ["201", "409 slot_taken"]
  })
}

test "when four bookings arrive at once on a grant that covers two, two are accepted" {
  with_lab(lab => {
    grant = new_grant(lab.ann, hours: 2)
    advance_clock("09:00")
    replies = race_many(4, i => lab.ann.book(lab.mode, grant, "1{i}:00", "1{i + 1}:00"))
    expect replies.map(outcome).sorted() == ["201", "201", "409 over_budget", "409 over_budget"]
  })
}

test "a booking is seen by its researcher, its grant's holder and staff, and by no other spender" {
  with_lab(lab => {
    cy = new_user("Cy")
    for spender in [lab.bo, cy] { lab.ann.allow(spender, lab.anns_grant) }
    booking = path_of(lab.bo.book(lab.mode, lab.anns_grant, "10:00", "11:00"))
    own = lab.book_bo("11:00", "12:00")

    for client in [lab.bo.client, lab.ann.client, admin()] {
      expect client.get(booking).text_at("starts_at") == timestamp("10:00")
      expect client.get("/bookings?grant_id={lab.anns_grant}").int_at("items.size") == 1
    }

    expect cy.client.get(booking).status() == 404
    expect cy.client.get("/bookings").int_at("items.size") == 0
    expect lab.ann.client.get(own).status() == 404
    expect lab.bo.client.get("/bookings?instrument_id={lab.instrument}").int_at("items.size") == 2
    expect lab.bo.client.get("/bookings?instrument_id=99").int_at("items.size") == 0
  })
}

// Returns the paths of the bookings that the client is shown.
fn listed(client: TestClient, query: Str) -> List<Text> {
  page = client.get("/bookings?{query}")
  List.filled_by(page.int_at("items.size"), i => "/bookings/{page.int_at("items.{i}.id")}")
}

test "the list's filters all apply at once, and only to the bookings that the caller may see" {
  with_lab(hours: 10, lab => {
    first = lab.ann.begin(lab.mode, lab.anns_grant, "09:00", "10:00")
    _ = lab.ann.begin(lab.add_leica(), lab.anns_grant, "09:00", "10:00")
    later = lab.book_ann("11:00", "12:00")
    _ = lab.bo.begin(lab.mode, lab.bos_grant, "10:00", "11:00")
    expect balance_of(lab.anns_grant) == "600/120/60/420"

    both = "grant_id={lab.anns_grant}&instrument_id={lab.instrument}"
    expect listed(admin(), "{both}&in_use=true") == [first]
    expect listed(admin(), "{both}&in_use=false") == [later]
    expect listed(lab.bo.client, "{both}&in_use=true") == []
  })
}

test "an instrument's schedule has the times that are still taken, and no names" {
  with_lab(lab => {
    _ = lab.book_ann("12:00", "13:00")
    _ = lab.book_ann("09:00", "10:00")
    _ = lab.book_ann("10:00", "11:00")
    set_clock("10:00")

    schedule = lab.bo.client.get("/instruments/{lab.instrument}/schedule")
    expect schedule.int_at("items.size") == 2
    expect schedule.json_at("items.0")
      == `{"starts_at":"2027-03-01T10:00:00.000Z","ends_at":"2027-03-01T11:00:00.000Z"}`
  })
}

test "booked time that passes unused goes back to the grant" {
  with_lab(lab => {
    _ = lab.book_ann("10:00", "11:00")
    expect balance_of(lab.anns_grant) == "240/0/60/180"
    expect lab.bo.client.get("/grants/{lab.anns_grant}/balance").status() == 404

    set_clock("10:20")
    expect balance_of(lab.anns_grant) == "240/0/40/200"
    set_clock("11:30")
    expect balance_of(lab.anns_grant) == "240/0/0/240"
  })
}

test "setting the clock back doesn't bring back time that was given to another booking" {
  with_lab(lab => {
    _ = lab.book_ann("10:00", "11:00")
    set_clock("11:00")
    _ = lab.book_ann("12:00", "16:00")

    set_clock("09:30")
    expect balance_of(lab.anns_grant) == "240/0/240/0"
    expect outcome(lab.bo.book(lab.mode, lab.bos_grant, "09:30", "10:00")) == "409 in_the_past"
  })
}

fn with_key(user: User) -> User {
  User { id: user.id, client: user.client.with_header("idempotency-key", "k") }
}

// This runs many times, and loses a different reply from the database each time.
test "a retry doesn't book twice, even if a reply is lost" {
  with_lab(lab => {
    ann = with_key(lab.ann)
    _ = simulate(only: [:lost_reply], () => ann.book(lab.mode, lab.anns_grant, "10:00", "11:00"))
    expect outcome(ann.book(lab.mode, lab.anns_grant, "10:00", "11:00")) == "201"
    expect ann.client.get("/bookings").int_at("items.size") == 1
  })
}

test "a key isn't used up by a refusal, and is then good for one request of one person" {
  with_lab(hours: 10, lab => {
    (anns, bo) = (lab.book_ann("10:00", "11:00"), with_key(lab.bo))
    expect outcome(bo.book(lab.mode, lab.bos_grant, "10:00", "11:00")) == "409 slot_taken"
    expect lab.ann.client.post("{anns}/cancel", "").status() == 200

    first = bo.book(lab.mode, lab.bos_grant, "10:00", "11:00")
    again = bo.book(lab.mode, lab.bos_grant, "10:00", "11:00")
    expect (first.status(), again.status(), again.body) == (201, 201, first.body)
    expect outcome(bo.book(lab.mode, lab.bos_grant, "11:00", "12:00")) == "409 key_reused"
    expect lab.bo.client.get("/bookings").int_at("items.size") == 1
    expect outcome(with_key(lab.ann).book(lab.mode, lab.anns_grant, "12:00", "13:00")) == "201"
  })
}

test "canceling frees the slot and the hours" {
  with_lab(lab => {
    booking = lab.book_ann("10:00", "14:00")
    expect lab.bo.client.post("{booking}/cancel", "").status() == 404
    expect lab.ann.client.post("{booking}/cancel", "").text_at("status") == "canceled"
    expect outcome(lab.ann.client.post("{booking}/cancel", "")) == "409 canceled"

    expect balance_of(lab.anns_grant) == "240/0/0/240"
    expect admin().get("/instruments/{lab.instrument}/schedule").int_at("items.size") == 0
    expect outcome(lab.bo.book(lab.mode, lab.bos_grant, "10:00", "11:00")) == "201"
  })
}

test "the holder and staff can cancel too, until the slot ends" {
  with_lab(lab => {
    lab.ann.allow(lab.bo, lab.anns_grant)
    bookings = [("10:00", "11:00"), ("11:00", "12:00"), ("12:00", "13:00")].map(
      ((start, end)) => path_of(lab.bo.book(lab.mode, lab.anns_grant, start, end))
    )
    set_clock("11:00")
    expect outcome(lab.bo.client.post("{bookings[0]}/cancel", "")) == "409 missed"
    expect outcome(lab.ann.client.post("{bookings[1]}/cancel", "")) == "200"
    expect outcome(admin().post("{bookings[2]}/cancel", "")) == "200"
  })
}

test "withdrawing a certification cancels just that person's coming bookings in that mode" {
  with_lab(lab => {
    tirf = new_mode(lab.instrument, "TIRF")
    lab.ann.certify(tirf)
    bookings = [
      lab.book_ann("09:00", "10:00"),
      lab.book_ann("10:00", "11:00"),
      path_of(lab.ann.book(tirf, lab.anns_grant, "11:00", "12:00")),
      lab.book_bo("12:00", "13:00"),
    ]
    set_clock("10:00")
    expect admin().delete("/people/{lab.ann.id}/certifications/{lab.mode}").status() == 204
    expect bookings.map(status_of) == ["missed", "canceled", "booked", "booked"]
  })
}

test "removing a spender cancels just their coming bookings on that grant" {
  with_lab(lab => {
    lab.ann.allow(lab.bo, lab.anns_grant)
    bookings = [
      path_of(lab.bo.book(lab.mode, lab.anns_grant, "10:00", "11:00")),
      lab.book_bo("11:00", "12:00"),
      lab.book_ann("12:00", "13:00"),
    ]
    expect lab.ann.client.delete("/grants/{lab.anns_grant}/spenders/{lab.bo.id}").status() == 204
    expect bookings.map(status_of) == ["canceled", "booked", "booked"]
  })
}

test "a holder who removes herself loses just her own bookings, and doesn't get them back" {
  with_lab(hours: 10, lab => {
    (ann, grant) = (lab.ann, lab.anns_grant)
    ann.allow(lab.bo, grant)
    (hers, his) =
      (lab.book_ann("10:00", "11:00"), path_of(lab.bo.book(lab.mode, grant, "11:00", "12:00")))

    expect ann.client.delete("/grants/{grant}/spenders/{ann.id}").status() == 204
    expect [hers, his].map(path => ann.client.get(path).text_at("status")) == ["canceled", "booked"]
    expect ann.client.get("/grants/{grant}/usage").status() == 200
    expect outcome(ann.book(lab.mode, grant, "10:00", "11:00")) == "403 not_a_spender"

    ann.allow(ann, grant)
    expect status_of(hers) == "canceled"
    expect outcome(ann.book(lab.mode, grant, "10:00", "11:00")) == "201"
  })
}

test "the loss of a right cancels a booking up to its last minute, and changes no other kind" {
  with_lab(lab => {
    finished = lab.book_ann("09:00", "12:00")
    _ = lab.ann.check_in(finished, "09:00")
    _ = lab.ann.check_out(finished, "09:10")
    canceled = lab.book_ann("13:00", "14:00")
    _ = lab.ann.client.post("{canceled}/cancel", "")
    (missed, due) = (lab.book_ann("09:10", "10:00"), lab.book_ann("10:00", "10:01"))
    in_use = lab.ann.begin(lab.add_leica(), lab.anns_grant, "10:00", "11:00")

    others = [finished, canceled, missed, in_use]
    before = others.map(booking => admin().get(booking).body)
    expect lab.ann.client.delete("/grants/{lab.anns_grant}/spenders/{lab.ann.id}").status() == 204
    expect admin().get(due).text_at("canceled_at") == timestamp("10:00")
    expect others.map(booking => admin().get(booking).body) == before
  })
}

test "a booking that races the loss of a right doesn't outlive it" {
  with_lab(lab => {
    lab.ann.allow(lab.bo, lab.anns_grant)
    (client, right) = each(
      (admin(), "/people/{lab.bo.id}/certifications/{lab.mode}"),
      (lab.ann.client, "/grants/{lab.anns_grant}/spenders/{lab.bo.id}"),
    )

    advance_clock("09:00")
    (booked, removed) = race(
      () => lab.bo.book(lab.mode, lab.anns_grant, "10:00", "11:00"),
      () => client.delete(right),
    )
    expect removed.status() == 204
    expect booked.status() == 403 or status_of(path_of(booked)) == "canceled"
  })
}
