// Recovering from a clock that was wrongly set forward.
import json
import random
import server/scenarios { Reply }
import ./scene {
  Lab, User, adjustments_of, admin, balance_of, bill_of, correct, mend_clock, new_grant, outcome,
  path_of, saved_bill, saved_rows, set_budget, set_clock, status_of, time_of_day, with_lab,
}

with scenarios

// With the clock a year ahead, Ann checks in on the Zeiss, and Bo uses the Leica for half an hour.
// It's then mended. Returns her booking and his.
fn use_a_year_early(lab: Lab, leica: Int) -> (Text, Text) {
  set_clock("2028 09:00")
  anns = lab.ann.begin(lab.mode, lab.anns_grant, "2028 09:00", "2028 10:00")
  bos = lab.bo.begin(leica, lab.bos_grant, "2028 09:00", "2028 10:00")
  _ = lab.bo.check_out(bos, "2028 09:30")
  mend_clock("09:00")
  (anns, bos)
}

// Adds Cy, who is certified on both instruments, and returns him with a grant of his own.
fn newcomer(lab: Lab, leica: Int) -> (User, Int) {
  cy = lab.add_cy()
  cy.certify(leica)
  (cy, new_grant(cy, hours: 10))
}

test "what can't be answered because of a session that's later than now gets clock_behind" {
  with_lab(hours: 10, lab => {
    leica = lab.add_leica()
    (cy, cys_grant) = newcomer(lab, leica)
    (anns, bos) = use_a_year_early(lab, leica)
    listed = admin().get("/bookings")
    expect (listed.text_at("items.0.status"), listed.text_at("items.1.status"))
      == ("finished", "in_use")
    expect (status_of(anns), status_of(bos)) == ("in_use", "finished")

    cys = path_of(cy.book(leica, cys_grant, "09:00", "10:00"))
    (ann, grant, before) = (lab.ann, lab.anns_grant, saved_rows())
    for reply in [
      cy.check_in(cys, "09:01"),
      ann.client.get("/grants/{grant}/balance"),
      ann.client.get("/grants/{grant}/usage"),
      ann.book(lab.mode, grant, "11:00", "12:00"),
      set_budget(grant, 9),
      ann.check_out(anns, "09:01"),
    ] {
      expect outcome(reply) == "409 clock_behind"
    }

    expect saved_rows() == before

    // These don't depend on either session's time.
    expect set_budget(grant, 11).status() == 200 and balance_of(lab.bos_grant) == "600/30/0/570"
    on_zeiss = cy.begin(lab.mode, cys_grant, "09:01", "10:00")
    expect bill_of(cy.check_out(on_zeiss, "09:21")) == (20, 0)
  })
}

test "once sessions that are later than now have no length, everything works as usual" {
  with_lab(hours: 10, lab => {
    leica = lab.add_leica()
    (cy, cys_grant) = newcomer(lab, leica)
    (anns, bos) = use_a_year_early(lab, leica)
    expect outcome(correct(anns, each("09:00", "2028 09:01"))) == "409 out_of_range"
    for booking in [anns, bos] {
      corrected = correct(booking, "2028 09:00")
      expect corrected.text_at("status") == "finished" and bill_of(corrected) == (0, 0)
      expect admin().get("{booking}/corrections").int_at("items.size") == 1
    }

    expect (adjustments_of(lab.anns_grant), adjustments_of(lab.bos_grant)) == ([], [(-30, 0)])
    expect balance_of(lab.anns_grant) == "600/0/0/600"
      and balance_of(lab.bos_grant) == "600/0/0/600"

    (on_zeiss, on_leica) = (
      lab.ann.begin(lab.mode, lab.anns_grant, "09:00", "10:00"),
      cy.begin(leica, cys_grant, "09:00", "10:00"),
    )
    expect bill_of(lab.ann.check_out(on_zeiss, "09:40")) == (40, 0)
    expect bill_of(cy.check_out(on_leica, "09:40")) == (40, 0)

    a_year_on = cy.begin(leica, cys_grant, "2028 08:00", "2028 09:00")
    expect bill_of(cy.check_out(a_year_on, "2028 10:00")) == (120, 60)
  })
}

test "a check-out can't take back minutes from a bill that's later than now, but a correction can" {
  with_lab(hours: 10, lab => {
    anns = lab.ann.begin(lab.mode, lab.anns_grant, "09:00", "10:00")
    bos = lab.bo.begin(lab.mode, lab.bos_grant, "2028 09:00", "2028 10:00")
    expect bill_of(lab.bo.check_out(bos, "2028 09:30")) == (0, 0)
    mend_clock("09:45")

    expect outcome(lab.ann.check_out(anns, "09:45")) == "409 clock_behind"
    expect bill_of(correct(anns, "09:45")) == (45, 0)
    expect bill_of(correct(bos, "2028 09:00")) == (0, 0)
    expect adjustments_of(lab.bos_grant) == [(-30, 0), (30, 0)]
  })
}

test "correcting a check-out that's later than now frees the rest of its slot" {
  with_lab(hours: 10, lab => {
    anns = lab.ann.begin(lab.mode, lab.anns_grant, "09:00", "17:00")
    _ = lab.ann.check_out(anns, "2028 09:00")
    mend_clock("10:00")
    expect bill_of(correct(anns, "09:30")) == (30, 0)

    bos = lab.bo.begin(lab.mode, lab.bos_grant, "10:00", "11:00")
    expect bill_of(lab.bo.check_out(bos, "11:00")) == (60, 0)
    expect outcome(correct(anns, "10:01")) == "409 out_of_range"
    expect bill_of(correct(anns, "10:00")) == (60, 0)
  })
}

test "a booking that seemed missed when its right was taken away can't be checked in to" {
  with_lab(hours: 10, lab => {
    (ann, bo) = (lab.ann, lab.bo)
    ann.allow(bo, lab.anns_grant)
    booking = path_of(bo.book(lab.mode, lab.anns_grant, "10:00", "11:00"))
    (client, right, refusal) = each(
      (admin(), "/people/{bo.id}/certifications/{lab.mode}", "403 not_certified"),
      (ann.client, "/grants/{lab.anns_grant}/spenders/{bo.id}", "403 not_a_spender"),
    )

    set_clock("2028 09:00")
    expect client.delete(right).status() == 204
    mend_clock("09:00")
    expect outcome(bo.check_in(booking, "10:00")) == refusal
    expect client.put(right, "").status() == 204
    expect outcome(bo.check_in(booking, "10:00")) == "200"
  })
}

test "a booking that seemed missed comes back and stands, even if its hours were booked again" {
  with_lab(hours: 10, lab => {
    (grant, tomorrows) = (lab.anns_grant, lab.book_ann("Tue 09:00", "Tue 19:00"))
    set_clock("2028 09:00")
    next_years = lab.book_ann("2028 10:00", "2028 20:00")
    mend_clock("09:00")
    expect [tomorrows, next_years].map(status_of) == ["booked", "booked"]
    expect balance_of(grant) == "600/0/1200/-600"

    expect outcome(lab.ann.book(lab.mode, grant, "10:00", "10:01")) == "409 over_budget"
    cut = set_budget(grant, 9)
    expect outcome(cut) == "409 below_commitments"
      and cut.text_at("error").ends_with("at least 10.")
    expect admin().post("{next_years}/cancel", "").status() == 200
    expect balance_of(grant) == "600/0/600/0"
  })
}

// ## Any sessions, on a clock that keeps jumping

// A session as the server's replies have told it. Times are minutes of the day.
data Stay {
  id: Int,
  mode: Int,
  grant: Int,
  came: Int,
  booked_end: Int,
  left: Int? = none,
  first_bill: Int = 0,
}

data Day { now: Int = 9 * 60, stays: List<Stay> = [], refusals: Int = 0 }

fn Stay.path(self) -> Text { "/bookings/{@id}" }

fn Stay.is_there(self, minute: Int) -> Bool { @came <= minute < (@left else minute + 1) }

// It has a time that's later than now, and hasn't been corrected to no length.
fn Stay.needs_correcting(self, now: Int) -> Bool { (@left else @came) > now and @left != @came }

// Returns its (billed minutes, overrun minutes). Each minute goes to the first of those who are
// there.
fn Day.bill(self, stay: Stay) -> (Int, Int) {
  var billed = 0, overrun = 0
  for minute in stay.came..(stay.left else @now) {
    there = @stays.filter(other => other.mode == stay.mode and other.is_there(minute))
    if there.min_by(other => (other.came, other.id))?.id != stay.id { continue }
    billed += 1
    if minute >= stay.booked_end { overrun += 1 }
  }

  (billed, overrun)
}

// Returns whether the request was answered. It may be put off only while a session of that grant or
// on that instrument needs correcting, and then it changes nothing.
fn Day.is_answered(edit self, reply: Reply, before: [List<Text?>], grant: Int, mode: Int?) -> Bool {
  expect reply.status() < 500
  if outcome(reply) != "409 clock_behind" { return true }

  expect @stays.any(
    stay => stay.needs_correcting(@now) and (stay.grant == grant or mode == stay.mode)
  )
  expect saved_rows() == before
  @refusals += 1
  false
}

fn Day.arrive(edit self, user: User, grant: Int, mode: Int, length: Int) {
  (start, booked_end) = (time_of_day(@now), @now + length)
  unbooked = saved_rows()
  booked = user.book(mode, grant, start, time_of_day(booked_end))
  if not @is_answered(booked, unbooked, grant, none) { return }
  if outcome(booked) == "409 slot_taken" { return }

  unstarted = saved_rows()
  started = user.client.post("{path_of(booked)}/check-in", "")
  if not @is_answered(started, unstarted, grant, mode) { return }
  @stays.push(Stay { id: started.int_at("id"), mode, grant, came: @now, booked_end })
}

fn Day.leave(edit self, at: Int) {
  (stay, before) = (copy @stays[at], saved_rows())
  reply = admin().post("{stay.path()}/check-out", "")
  if not @is_answered(reply, before, stay.grant, stay.mode) { return }
  @stays[at] = Stay { ..stay, left: @now, first_bill: reply.int_at("billed_minutes") }
}

fn Day.correct(edit self, at: Int, to: Int) {
  stay = copy @stays[at]
  reply = correct(stay.path(), time_of_day(to))
  is_beyond_bounds = to < stay.came or to > (stay.left else max(@now, stay.came))
  if is_beyond_bounds and outcome(reply) == "409 out_of_range" { return }

  expect outcome(reply) == if stay.left == to { "409 unchanged" } else { "200" }
  @stays[at].left = to
  if stay.left is none { @stays[at].first_bill = reply.int_at("billed_minutes") }
}

// Each bill has just the minutes that are its own, and is its first bill plus its adjustments.
fn Day.compare(edit self, grant: Int) {
  (own, before) = (@stays.filter(stay => stay.grant == grant), saved_rows())
  adjustments = json.parse(admin().get("/grants/{grant}/adjustments").body)
  for stay in own.filter(stay => stay.left is not none) {
    var recorded = stay.first_bill
    for item in adjustments.at("items").items() {
      if item.at("booking_id").int() == stay.id {
        recorded += item.at("billed_minutes_change").int()
      }
    }

    expect saved_bill(stay.path()) == @bill(stay) and recorded == @bill(stay).0
  }

  for total in ["balance", "usage"] {
    reply = admin().get("/grants/{grant}/{total}")
    if @is_answered(reply, before, grant, none) {
      expect reply.int_at("used_minutes") == own.sum(stay => @bill(stay).0)
    }
  }
}

// Each of `people` comes with their own grant.
fn Day.act(edit self, people: [(User, Int)], modes: [Int], edit rng: random.Rng) {
  (user, grant) = people[rng.below(people.size)]
  @arrive(user, grant, mode: modes[rng.below(modes.size)], length: [1, 5, 20][rng.below(3)])
  for at in 0..@stays.size {
    stay = copy @stays[at]
    if stay.left is none and rng.below(3) == 0 {
      @leave(at)
    } else if rng.below(if stay.needs_correcting(@now) { 6 } else { 40 }) == 0 {
      @correct(at, [stay.came, stay.came + 1, @now - 1, @now, @now + 1][rng.below(5)])
    }
  }

  @compare(grant)
}

test "however the clock jumps and is mended, each minute is billed once and staff can recover" {
  set_time_limit(5m)
  var refusals = 0
  for seed in 0..8 {
    with_lab(hours: 10, lab => {
      leica = lab.add_leica()
      people = [(lab.ann, lab.anns_grant), (lab.bo, lab.bos_grant), newcomer(lab, leica)]
      modes = [lab.mode, lab.mode, leica]
      var day = Day {}, rng = random.new(u64(seed))
      for _ in 0..4 {
        true_time = day.now + rng.below(20)
        for pause in [rng.below(60), 1, 5, 10] {
          day.now += pause
          set_clock(time_of_day(day.now))
          day.act(people, modes, edit rng)
        }

        day.now = min(true_time, day.now)
        mend_clock(time_of_day(day.now))
        for pause in [0, 1, 10] {
          day.now += pause
          set_clock(time_of_day(day.now))
          day.act(people, modes, edit rng)
        }

        // Staff take the sessions in any order, and sometimes leave them for time to catch up with.
        var order = List.filled_by(day.stays.size, at => at)
        rng.shuffle(edit order)
        if rng.below(4) == 0 { continue }
        for at in order {
          came = day.stays[at].came
          if day.stays[at].needs_correcting(day.now) {
            day.correct(at, [came, max(came, day.now)][rng.below(2)])
          }
        }

        expect not day.stays.any(stay => stay.needs_correcting(day.now))
        for (_, grant) in people { day.compare(grant) }
      }

      refusals += day.refusals
    })
  }

  expect refusals > 50
}
