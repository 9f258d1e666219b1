import server/scenarios
import ./scene {
  admin, balance_of, bill_of, new_grant, outcome, path_of, race_many, set_clock, timestamp,
  with_lab,
}

with scenarios

test "only its researcher checks in to a booking, once, and during its slot" {
  with_lab(lab => {
    lab.ann.allow(lab.bo, lab.anns_grant)
    booking = path_of(lab.bo.book(lab.mode, lab.anns_grant, "10:00", "11:00"))
    (missed, canceled) = (lab.book_bo("11:00", "12:00"), lab.book_bo("12:00", "13:00"))
    _ = lab.bo.client.post("{canceled}/cancel", "")

    expect outcome(lab.bo.check_in(booking, "09:59")) == "409 too_early"
    expect outcome(lab.bo.check_out(booking, "09:59")) == "409 booked"
    expect outcome(lab.ann.check_in(booking, "10:00")) == "403 not_the_researcher"
    expect outcome(admin().post("{booking}/check-in", "")) == "403 not_the_researcher"
    expect lab.bo.check_in(booking, "10:00").text_at("checked_in_at") == timestamp("10:00")
    expect outcome(lab.bo.check_in(booking, "10:01")) == "409 in_use"
    expect outcome(lab.bo.client.post("{booking}/cancel", "")) == "409 in_use"

    expect outcome(lab.bo.check_in(missed, "12:00")) == "409 missed"
    expect outcome(lab.bo.check_in(canceled, "12:00")) == "409 canceled"
  })
}

test "only the time that's used is billed, and an early check-out frees the rest" {
  with_lab(lab => {
    booking = lab.book_ann("10:00", "12:00")
    _ = lab.ann.check_in(booking, "10:15")
    expect outcome(lab.bo.book(lab.mode, lab.bos_grant, "11:00", "12:00")) == "409 slot_taken"
    expect lab.bo.check_out(booking, "11:00").status() == 404
    expect bill_of(lab.ann.check_out(booking, "11:00")) == (45, 0)

    expect outcome(lab.ann.check_out(booking, "11:00")) == "409 finished"
    expect outcome(lab.ann.check_in(booking, "11:00")) == "409 finished"
    expect balance_of(lab.anns_grant) == "240/45/0/195"
    expect admin().get("/instruments/{lab.instrument}/schedule").int_at("items.size") == 0
    expect outcome(lab.bo.book(lab.mode, lab.bos_grant, "11:00", "12:00")) == "201"
  })
}

test "seconds are dropped, so a short session that crosses a minute is billed for one" {
  with_lab(hours: 10, lab => {
    booking = lab.book_ann("09:00", "10:00")
    set_clock("09:00", plus: 50s)
    expect lab.ann.client.post("{booking}/check-in", "").status() == 200
    set_clock("09:01", plus: 5s)
    expect bill_of(lab.ann.client.post("{booking}/check-out", "")) == (1, 0)
  })
}

test "an overrun is charged past the budget, and counts against new bookings as it happens" {
  with_lab(lab => {
    grant = new_grant(lab.ann, hours: 2)
    booking = path_of(lab.ann.book(lab.mode, grant, "10:00", "11:00"))
    accepted = path_of(lab.ann.book(lab.mode, grant, "14:00", "14:30"))
    _ = lab.ann.check_in(booking, "10:00")

    set_clock("11:01")
    expect balance_of(grant) == "120/61/30/29"
    expect outcome(lab.ann.book(lab.mode, grant, "15:00", "15:30")) == "409 over_budget"

    expect bill_of(lab.ann.check_out(booking, "12:30")) == (150, 90)
    expect balance_of(grant) == "120/150/30/-60"
    expect outcome(lab.ann.check_in(accepted, "14:00")) == "200"
  })
}

test "minutes that a late check-out shares with the next session are billed once, to the late one" {
  with_lab(lab => {
    (late, next) = (lab.book_ann("10:00", "11:00"), lab.book_bo("11:00", "12:00"))
    _ = lab.ann.check_in(late, "10:00")
    _ = lab.bo.check_in(next, "11:00")
    set_clock("11:05")
    expect balance_of(lab.anns_grant) == "240/65/0/175"
      and balance_of(lab.bos_grant) == "240/0/55/185"

    expect bill_of(lab.ann.check_out(late, "11:10")) == (70, 10)
    expect bill_of(lab.bo.check_out(next, "12:05")) == (55, 5)
    expect balance_of(lab.anns_grant) == "240/70/0/170"
      and balance_of(lab.bos_grant) == "240/55/0/185"
  })
}

test "a forgotten session pays for the whole of the next, until staff check it out" {
  with_lab(lab => {
    (late, next) = (lab.book_ann("10:00", "11:00"), lab.book_bo("11:00", "12:00"))
    _ = lab.ann.check_in(late, "10:00")
    _ = lab.bo.check_in(next, "11:00")
    expect bill_of(lab.bo.check_out(next, "12:00")) == (0, 0)
    expect admin().get("/bookings?in_use=true").int_at("items.size") == 1
    expect admin().get("/bookings?in_use=false").int_at("items.0.researcher_id") == lab.bo.id

    set_clock("12:30")
    expect bill_of(admin().post("{late}/check-out", "")) == (150, 90)
  })
}

test "a session that has started is still billed after its rights end" {
  with_lab(lab => {
    lab.ann.allow(lab.bo, lab.anns_grant)
    booking = path_of(lab.bo.book(lab.mode, lab.anns_grant, "10:00", "11:00"))
    _ = lab.bo.check_in(booking, "10:00")
    expect lab.ann.client.delete("/grants/{lab.anns_grant}/spenders/{lab.bo.id}").status() == 204
    expect admin().delete("/people/{lab.bo.id}/certifications/{lab.mode}").status() == 204
    expect bill_of(lab.bo.check_out(booking, "10:30")) == (30, 0)
  })
}

test "setting the clock back loses no minute of a handover" {
  with_lab(lab => {
    (late, next) = (lab.book_ann("10:00", "11:00"), lab.book_bo("11:00", "12:00"))
    _ = lab.ann.check_in(late, "10:00")
    _ = lab.bo.check_in(next, "11:00")
    expect bill_of(lab.bo.check_out(next, "11:30")) == (0, 0)
    expect bill_of(lab.ann.check_out(late, "09:30")) == (90, 30)
  })
}

test "check-outs that arrive together bill each session once" {
  with_lab(lab => {
    (late, next) = (lab.book_ann("10:00", "11:00"), lab.book_bo("11:00", "12:00"))
    _ = lab.ann.check_in(late, "10:00")
    _ = lab.bo.check_in(next, "11:00")
    set_clock("11:20")
    bookings = [late, late, next]
    replies = race_many(3, i => admin().post("{bookings[i]}/check-out", ""))
    expect replies.map(outcome).sorted() == ["200", "200", "409 finished"]
    expect balance_of(lab.anns_grant) == "240/80/0/160"
      and balance_of(lab.bos_grant) == "240/0/0/240"
  })
}
