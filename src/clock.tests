// Recovering from a clock that was wrongly set forward.
import json
import random
import server/scenarios { Reply }
import ./scene {
  User, adjustments_of, admin, balance_of, bill_of, correct, mend_clock, new_grant, new_instrument,
  new_mode, new_user, outcome, path_of, saved_rows, set_budget, set_clock, status_of, time_of_day,
  with_server,
}

with scenarios

// Holds a grant of ten hours, and is certified on both instruments.
data Researcher { user: User, grant: Int }

fn Researcher.book(self, mode: Int, start: Str, end: Str) -> Text {
  path_of(@user.book(mode, @grant, start, end))
}

// Books that slot, and checks in at its start.
fn Researcher.begin(self, mode: Int, start: Str, end: Str) -> Text {
  booking = @book(mode, start, end)
  expect @user.check_in(booking, start).status() == 200
  booking
}

data Cast { x: Int, y: Int, ann: Researcher, bo: Researcher, cy: Researcher }

fn with_cast(scene: fn(Cast)) {
  with_server(() => {
    (x, y) = (new_mode(new_instrument("X"), "confocal"), new_mode(new_instrument("Y"), "STED"))
    people = ["Ann", "Bo", "Cy"].map(name => {
      user = new_user(name)
      for mode in [x, y] { user.certify(mode) }
      Researcher { user, grant: new_grant(user, hours: 10) }
    })

    scene(Cast { x, y, ann: people[0], bo: people[1], cy: people[2] })
  })
}

// With the clock a year ahead, Ann checks in on X, and Bo uses Y for half an hour. It's then
// mended. Returns her booking and his.
fn use_a_year_early(cast: Cast) -> (Text, Text) {
  set_clock("2028 09:00")
  anns = cast.ann.begin(cast.x, "2028 09:00", "2028 10:00")
  bos = cast.bo.begin(cast.y, "2028 09:00", "2028 10:00")
  _ = cast.bo.user.check_out(bos, "2028 09:30")
  mend_clock("09:00")
  (anns, bos)
}

test "what can't be answered because of a session that's later than now gets clock_behind" {
  with_cast(cast => {
    (anns, bos) = use_a_year_early(cast)
    listed = admin().get("/bookings")
    expect (listed.text_at("items.0.status"), listed.text_at("items.1.status"))
      == ("finished", "in_use")
    expect (status_of(anns), status_of(bos)) == ("in_use", "finished")

    cys = cast.cy.book(cast.y, "09:00", "10:00")
    (ann, grant, before) = (cast.ann.user, cast.ann.grant, saved_rows())
    for reply in [
      cast.cy.user.check_in(cys, "09:01"),
      ann.client.get("/grants/{grant}/balance"),
      ann.client.get("/grants/{grant}/usage"),
      ann.book(cast.x, grant, "11:00", "12:00"),
      set_budget(grant, 9),
      ann.check_out(anns, "09:01"),
    ] {
      expect outcome(reply) == "409 clock_behind"
    }

    expect saved_rows() == before

    // These don't depend on either session's time.
    expect set_budget(grant, 11).status() == 200 and balance_of(cast.bo.grant) == (30, 0, 570)
    on_x = cast.cy.begin(cast.x, "09:01", "10:00")
    expect bill_of(cast.cy.user.check_out(on_x, "09:21")) == (20, 0)
  })
}

test "once sessions that are later than now have no length, everything works as usual" {
  with_cast(cast => {
    (anns, bos) = use_a_year_early(cast)
    expect outcome(correct(anns, each("09:00", "2028 09:01"))) == "409 out_of_range"
    for booking in [anns, bos] {
      corrected = correct(booking, "2028 09:00")
      expect corrected.text_at("status") == "finished" and bill_of(corrected) == (0, 0)
      expect admin().get("{booking}/corrections").int_at("items.size") == 1
    }

    expect (adjustments_of(cast.ann.grant), adjustments_of(cast.bo.grant)) == ([], [(-30, 0)])
    expect balance_of(cast.ann.grant) == (0, 0, 600) and balance_of(cast.bo.grant) == (0, 0, 600)

    (on_x, on_y) =
      (cast.ann.begin(cast.x, "09:00", "10:00"), cast.cy.begin(cast.y, "09:00", "10:00"))
    expect bill_of(cast.ann.user.check_out(on_x, "09:40")) == (40, 0)
    expect bill_of(cast.cy.user.check_out(on_y, "09:40")) == (40, 0)

    a_year_on = cast.cy.begin(cast.y, "2028 08:00", "2028 09:00")
    expect bill_of(cast.cy.user.check_out(a_year_on, "2028 10:00")) == (120, 60)
  })
}

test "a check-out can't take back minutes from a bill that's later than now, but a correction can" {
  with_cast(cast => {
    anns = cast.ann.begin(cast.x, "09:00", "10:00")
    bos = cast.bo.begin(cast.x, "2028 09:00", "2028 10:00")
    expect bill_of(cast.bo.user.check_out(bos, "2028 09:30")) == (0, 0)
    mend_clock("09:45")

    expect outcome(cast.ann.user.check_out(anns, "09:45")) == "409 clock_behind"
    expect bill_of(correct(anns, "09:45")) == (45, 0)
    expect bill_of(correct(bos, "2028 09:00")) == (0, 0)
    expect adjustments_of(cast.bo.grant) == [(-30, 0), (30, 0)]
  })
}

test "correcting a check-out that's later than now frees the rest of its slot" {
  with_cast(cast => {
    anns = cast.ann.begin(cast.x, "09:00", "17:00")
    _ = cast.ann.user.check_out(anns, "2028 09:00")
    mend_clock("10:00")
    expect bill_of(correct(anns, "09:30")) == (30, 0)

    bos = cast.bo.begin(cast.x, "10:00", "11:00")
    expect bill_of(cast.bo.user.check_out(bos, "11:00")) == (60, 0)
    expect outcome(correct(anns, "10:01")) == "409 out_of_range"
    expect bill_of(correct(anns, "10:00")) == (60, 0)
  })
}

test "a booking that seemed missed when its right was taken away can't be checked in to" {
  with_cast(cast => {
    (ann, bo) = (cast.ann.user, cast.bo.user)
    ann.allow(bo, cast.ann.grant)
    booking = path_of(bo.book(cast.x, cast.ann.grant, "10:00", "11:00"))
    (client, right, refusal) = each(
      (admin(), "/people/{bo.id}/certifications/{cast.x}", "403 not_certified"),
      (ann.client, "/grants/{cast.ann.grant}/spenders/{bo.id}", "403 not_a_spender"),
    )

    set_clock("2028 09:00")
    expect client.delete(right).status() == 204
    mend_clock("09:00")
    expect outcome(bo.check_in(booking, "10:00")) == refusal
    expect client.put(right, "").status() == 204
    expect outcome(bo.check_in(booking, "10:00")) == "200"
  })
}

// ## Any sessions, on a clock that keeps jumping

// A session as the server's replies have told it. Times are minutes of the day.
data Stay {
  id: Int,
  mode: Int,
  grant: Int,
  came: Int,
  booked_end: Int,
  left: Int? = none,
  first_bill: Int = 0,
}

data Day { now: Int = 9 * 60, stays: List<Stay> = [], refusals: Int = 0 }

fn Stay.path(self) -> Text { "/bookings/{@id}" }

fn Stay.is_there(self, minute: Int) -> Bool { @came <= minute < (@left else minute + 1) }

// It has a time that's later than now, and hasn't been corrected to no length.
fn Stay.needs_correcting(self, now: Int) -> Bool { (@left else @came) > now and @left != @came }

// Returns its (billed minutes, overrun minutes). Each minute goes to the first of those who are
// there.
fn Day.bill(self, stay: Stay) -> (Int, Int) {
  var billed = 0, overrun = 0
  for minute in stay.came..(stay.left else @now) {
    there = @stays.filter(other => other.mode == stay.mode and other.is_there(minute))
    if there.min_by(other => (other.came, other.id))?.id != stay.id { continue }
    billed += 1
    if minute >= stay.booked_end { overrun += 1 }
  }

  (billed, overrun)
}

// Returns whether the request was answered. It may be put off only while a session of that grant or
// on that instrument needs correcting, and then it changes nothing.
fn Day.is_answered(edit self, reply: Reply, before: [List<Text?>], grant: Int, mode: Int?) -> Bool {
  expect reply.status() < 500
  if outcome(reply) != "409 clock_behind" { return true }

  expect @stays.any(
    stay => stay.needs_correcting(@now) and (stay.grant == grant or mode == stay.mode)
  )
  expect saved_rows() == before
  @refusals += 1
  false
}

fn Day.arrive(edit self, who: Researcher, mode: Int, length: Int) {
  (start, booked_end) = (time_of_day(@now), @now + length)
  unbooked = saved_rows()
  booked = who.user.book(mode, who.grant, start, time_of_day(booked_end))
  if not @is_answered(booked, unbooked, who.grant, none) { return }
  if outcome(booked) == "409 slot_taken" { return }

  unstarted = saved_rows()
  started = who.user.client.post("{path_of(booked)}/check-in", "")
  if not @is_answered(started, unstarted, who.grant, mode) { return }
  @stays.push(Stay { id: started.int_at("id"), mode, grant: who.grant, came: @now, booked_end })
}

fn Day.leave(edit self, at: Int) {
  (stay, before) = (copy @stays[at], saved_rows())
  reply = admin().post("{stay.path()}/check-out", "")
  if not @is_answered(reply, before, stay.grant, stay.mode) { return }
  @stays[at] = Stay { ..stay, left: @now, first_bill: reply.int_at("billed_minutes") }
}

fn Day.correct(edit self, at: Int, to: Int) {
  stay = copy @stays[at]
  reply = correct(stay.path(), time_of_day(to))
  is_beyond_bounds = to < stay.came or to > (stay.left else max(@now, stay.came))
  if is_beyond_bounds and outcome(reply) == "409 out_of_range" { return }

  expect outcome(reply) == if stay.left == to { "409 unchanged" } else { "200" }
  @stays[at].left = to
  if stay.left is none { @stays[at].first_bill = reply.int_at("billed_minutes") }
}

// Each bill has just the minutes that are its own, and is its first bill plus its adjustments.
fn Day.compare(edit self, grant: Int) {
  (own, before) = (@stays.filter(stay => stay.grant == grant), saved_rows())
  adjustments = json.parse(admin().get("/grants/{grant}/adjustments").body)
  for stay in own.filter(stay => stay.left is not none) {
    var recorded = stay.first_bill
    for item in adjustments.at("items").items() {
      if item.at("booking_id").int() == stay.id {
        recorded += item.at("billed_minutes_change").int()
      }
    }

    expect bill_of(admin().get(stay.path())) == @bill(stay) and recorded == @bill(stay).0
  }

  for total in ["balance", "usage"] {
    reply = admin().get("/grants/{grant}/{total}")
    if @is_answered(reply, before, grant, none) {
      expect reply.int_at("used_minutes") == own.sum(stay => @bill(stay).0)
    }
  }
}

fn Day.act(edit self, cast: Cast, edit rng: random.Rng) {
  who = [cast.ann, cast.bo, cast.cy][rng.below(3)]
  @arrive(who, mode: [cast.x, cast.x, cast.y][rng.below(3)], length: [1, 5, 20][rng.below(3)])
  for at in 0..@stays.size {
    stay = copy @stays[at]
    if stay.left is none and rng.below(3) == 0 {
      @leave(at)
    } else if rng.below(if stay.needs_correcting(@now) { 6 } else { 40 }) == 0 {
      @correct(at, [stay.came, stay.came + 1, @now - 1, @now, @now + 1][rng.below(5)])
    }
  }

  @compare(who.grant)
}

test "however the clock jumps and is mended, each minute is billed once and staff can recover" {
  set_time_limit(5m)
  var refusals = 0
  for seed in 0..8 {
    with_cast(cast => {
      var day = Day {}, rng = random.new(u64(seed))
      for _ in 0..4 {
        true_time = day.now + rng.below(20)
        for pause in [rng.below(60), 1, 5, 10] {
          day.now += pause
          set_clock(time_of_day(day.now))
          day.act(cast, edit rng)
        }

        day.now = min(true_time, day.now)
        mend_clock(time_of_day(day.now))
        for pause in [0, 1, 10] {
          day.now += pause
          set_clock(time_of_day(day.now))
          day.act(cast, edit rng)
        }

        // Staff take the sessions in any order, and sometimes leave them for time to catch up with.
        var order = List.filled_by(day.stays.size, at => at)
        rng.shuffle(edit order)
        if rng.below(4) == 0 { continue }
        for at in order {
          came = day.stays[at].came
          if day.stays[at].needs_correcting(day.now) {
            day.correct(at, [came, max(came, day.now)][rng.below(2)])
          }
        }

        expect not day.stays.any(stay => stay.needs_correcting(day.now))
        for who in [cast.ann, cast.bo, cast.cy] { day.compare(who.grant) }
      }

      refusals += day.refusals
    })
  }

  expect refusals > 50
}
