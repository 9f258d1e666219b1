// Recovering from a clock that was wrongly set forward.
import server/scenarios
import ./scene {
  Lab, User, adjustments_of, admin, balance_of, bill_of, correct, mend_clock, new_grant,
  new_instrument, new_mode, new_user, outcome, path_of, saved_rows, set_budget, set_clock,
  status_of, with_lab, with_server,
}

with scenarios

// Holds a grant of ten hours, and is certified on both instruments.
data Researcher { user: User, grant: Int }

fn Researcher.book(self, mode: Int, start: Str, end: Str) -> Text {
  path_of(@user.book(mode, @grant, start, end))
}

// Books that slot, and checks in at its start.
fn Researcher.begin(self, mode: Int, start: Str, end: Str) -> Text {
  booking = @book(mode, start, end)
  expect @user.check_in(booking, start).status() == 200
  booking
}

data Cast { x: Int, y: Int, ann: Researcher, bo: Researcher, cy: Researcher }

fn with_cast(scene: fn(Cast)) {
  with_server(() => {
    (x, y) = (new_mode(new_instrument("X"), "confocal"), new_mode(new_instrument("Y"), "STED"))
    people = ["Ann", "Bo", "Cy"].map(name => {
      user = new_user(name)
      for mode in [x, y] { user.certify(mode) }
      Researcher { user, grant: new_grant(user, hours: 10) }
    })

    scene(Cast { x, y, ann: people[0], bo: people[1], cy: people[2] })
  })
}

// With the clock a year ahead, Ann checks in on X, and Bo uses Y for half an hour. It's then
// mended. Returns her booking and his.
fn use_a_year_early(cast: Cast) -> (Text, Text) {
  set_clock("2028 09:00")
  anns = cast.ann.begin(cast.x, "2028 09:00", "2028 10:00")
  bos = cast.bo.begin(cast.y, "2028 09:00", "2028 10:00")
  _ = cast.bo.user.check_out(bos, "2028 09:30")
  mend_clock("09:00")
  (anns, bos)
}

test "what can't be answered because of a session that's later than now gets clock_behind" {
  with_cast(cast => {
    (anns, bos) = use_a_year_early(cast)
    listed = admin().get("/bookings")
    expect (listed.text_at("items.0.status"), listed.text_at("items.1.status"))
      == ("finished", "in_use")
    expect (status_of(anns), status_of(bos)) == ("in_use", "finished")

    cys = cast.cy.book(cast.y, "09:00", "10:00")
    (ann, grant, before) = (cast.ann.user, cast.ann.grant, saved_rows())
    for reply in [
      cast.cy.user.check_in(cys, "09:01"),
      ann.client.get("/grants/{grant}/balance"),
      ann.client.get("/grants/{grant}/usage"),
      ann.book(cast.x, grant, "11:00", "12:00"),
      set_budget(grant, 9),
      ann.check_out(anns, "09:01"),
    ] {
      expect outcome(reply) == "409 clock_behind"
    }

    expect saved_rows() == before

    // These don't depend on either session's time.
    expect set_budget(grant, 11).status() == 200 and balance_of(cast.bo.grant) == (30, 0, 570)
    on_x = cast.cy.begin(cast.x, "09:01", "10:00")
    expect bill_of(cast.cy.user.check_out(on_x, "09:21")) == (20, 0)
  })
}

test "once sessions that are later than now have no length, everything works as usual" {
  with_cast(cast => {
    (anns, bos) = use_a_year_early(cast)
    expect outcome(correct(anns, each("09:00", "2028 09:01"))) == "409 out_of_range"
    for booking in [anns, bos] {
      corrected = correct(booking, "2028 09:00")
      expect corrected.text_at("status") == "finished" and bill_of(corrected) == (0, 0)
      expect admin().get("{booking}/corrections").int_at("items.size") == 1
    }

    expect (adjustments_of(cast.ann.grant), adjustments_of(cast.bo.grant)) == ([], [(-30, 0)])
    expect balance_of(cast.ann.grant) == (0, 0, 600) and balance_of(cast.bo.grant) == (0, 0, 600)

    (on_x, on_y) =
      (cast.ann.begin(cast.x, "09:00", "10:00"), cast.cy.begin(cast.y, "09:00", "10:00"))
    expect bill_of(cast.ann.user.check_out(on_x, "09:40")) == (40, 0)
    expect bill_of(cast.cy.user.check_out(on_y, "09:40")) == (40, 0)

    a_year_on = cast.cy.begin(cast.y, "2028 08:00", "2028 09:00")
    expect bill_of(cast.cy.user.check_out(a_year_on, "2028 10:00")) == (120, 60)
  })
}

test "a check-out can't take back minutes from a bill that's later than now, but a correction can" {
  with_cast(cast => {
    anns = cast.ann.begin(cast.x, "09:00", "10:00")
    bos = cast.bo.begin(cast.x, "2028 09:00", "2028 10:00")
    expect bill_of(cast.bo.user.check_out(bos, "2028 09:30")) == (0, 0)
    mend_clock("09:45")

    expect outcome(cast.ann.user.check_out(anns, "09:45")) == "409 clock_behind"
    expect bill_of(correct(anns, "09:45")) == (45, 0)
    expect bill_of(correct(bos, "2028 09:00")) == (0, 0)
    expect adjustments_of(cast.bo.grant) == [(-30, 0), (30, 0)]
  })
}

test "correcting a check-out that's later than now frees the rest of its slot" {
  with_cast(cast => {
    anns = cast.ann.begin(cast.x, "09:00", "17:00")
    _ = cast.ann.user.check_out(anns, "2028 09:00")
    mend_clock("10:00")
    expect bill_of(correct(anns, "09:30")) == (30, 0)

    bos = cast.bo.begin(cast.x, "10:00", "11:00")
    expect bill_of(cast.bo.user.check_out(bos, "11:00")) == (60, 0)
    expect outcome(correct(anns, "10:01")) == "409 out_of_range"
    expect bill_of(correct(anns, "10:00")) == (60, 0)
  })
}

test "a booking that seemed missed when its right was taken away can't be checked in to" {
  with_cast(cast => {
    (ann, bo) = (cast.ann.user, cast.bo.user)
    ann.allow(bo, cast.ann.grant)
    booking = path_of(bo.book(cast.x, cast.ann.grant, "10:00", "11:00"))
    (client, right, refusal) = each(
      (admin(), "/people/{bo.id}/certifications/{cast.x}", "403 not_certified"),
      (ann.client, "/grants/{cast.ann.grant}/spenders/{bo.id}", "403 not_a_spender"),
    )

    set_clock("2028 09:00")
    expect client.delete(right).status() == 204
    mend_clock("09:00")
    expect outcome(bo.check_in(booking, "10:00")) == refusal
    expect client.put(right, "").status() == 204
    expect outcome(bo.check_in(booking, "10:00")) == "200"
  })
}
