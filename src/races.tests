// These send a check-in, a check-out, a correction or a budget together with a request that could
// change its answer. The result has to be that of one order or the other. Where those differ, each
// has its own `expect`, so that `stet test` says if one is never reached. The lab's clock is
// mostly brought up to date first, so that it isn't what the two requests conflict over.
import sql
import tasks
import server/db
import server/scenarios { Reply }
import server/test_db
import ./scene {
  Lab, adjustments_of, admin, advance_clock, balance_of, bill_of, correct, new_grant, outcome,
  path_of, race, saved_bill, set_budget, set_clock, status_of, timestamp, with_lab,
}

with scenarios

test "when a check-in races a cancellation, just one of them succeeds" {
  with_lab(lab => {
    booking = lab.book_ann("10:00", "11:00")
    advance_clock("10:00")
    (checked_in, canceled) = race(
      () => lab.ann.client.post("{booking}/check-in", ""),
      () => lab.ann.client.post("{booking}/cancel", ""),
    )

    set_clock("10:30")
    ending = (outcome(checked_in), outcome(canceled), status_of(booking))
    if checked_in.status() == 200 {
      expect ending == ("200", "409 in_use", "in_use")
      expect balance_of(lab.anns_grant) == "240/30/30/180"
    } else {
      expect ending == ("409 canceled", "200", "canceled")
      expect balance_of(lab.anns_grant) == "240/0/0/240"
    }
  })
}

test "a check-in that races the loss of a right either starts first, or is canceled" {
  with_lab(lab => {
    lab.ann.allow(lab.bo, lab.anns_grant)
    (client, right) = each(
      (admin(), "/people/{lab.bo.id}/certifications/{lab.mode}"),
      (lab.ann.client, "/grants/{lab.anns_grant}/spenders/{lab.bo.id}"),
    )

    booking = path_of(lab.bo.book(lab.mode, lab.anns_grant, "10:00", "11:00"))
    advance_clock("10:00")
    (checked_in, removed) =
      race(() => lab.bo.client.post("{booking}/check-in", ""), () => client.delete(right))
    expect removed.status() == 204
    if checked_in.status() == 200 {
      expect bill_of(lab.bo.check_out(booking, "10:30")) == (30, 0)
    } else {
      expect (outcome(checked_in), status_of(booking)) == ("409 canceled", "canceled")
    }
  })
}

test "a check-in that races the last check-out pays for none of its overrun" {
  with_lab(lab => {
    (late, next) = (lab.book_ann("10:00", "11:00"), lab.book_bo("11:00", "12:00"))
    _ = lab.ann.check_in(late, "10:00")
    advance_clock("11:10")
    (checked_in, checked_out) = race(
      () => lab.bo.client.post("{next}/check-in", ""),
      () => lab.ann.client.post("{late}/check-out", ""),
    )

    expect checked_in.status() == 200 and bill_of(checked_out) == (70, 10)
    expect bill_of(lab.bo.check_out(next, "11:30")) == (20, 0)
  })
}

// ## A request that's overtaken as the minute turns

// Stalls `slow` once it has read the time, by locking the booking that it's about to save. `fast`
// starts later, and has been answered before `slow` goes on.
fn overtake(booking: Str, slow: fn() -> Reply, fast: fn() -> Reply) -> (Reply, Reply) {
  id = admin().get(booking).int_at("id")
  overtake_with_locks(["select id from booking where id = {id} for update"], slow, fast)
}

fn overtake_with_locks(
  locks: [sql.Statement],
  slow: fn() -> Reply,
  fast: fn() -> Reply,
) -> (Reply, Reply) {
  (unlocked, (slow_reply, slow_end), (fast_reply, fast_end)) = tasks.all(
    () => with db.Pool = db.new_pool(), db.Db = test_db.of_scene() {
      db.transaction_no_retry(tx => {
        for lock in locks { tx.execute(lock) }
        _ = tasks.sleep(2s)
        Clock.monotonic()
      })
    },
    () => {
      _ = tasks.sleep(500ms)
      (slow(), Clock.monotonic())
    },
    () => {
      _ = tasks.sleep(1s)
      (fast(), Clock.monotonic())
    },
  )

  expect fast_end < unlocked <= slow_end
  (slow_reply, fast_reply)
}

test "a slow check-in doesn't use a minute that has gone back to the grant and been booked" {
  with_lab(lab => {
    grant = new_grant(lab.ann, hours: 1)
    booking = path_of(lab.ann.book(lab.mode, grant, "10:00", "11:00"))
    advance_clock("10:59")
    (checked_in, booked) = overtake(
      booking,
      () => lab.ann.client.post("{booking}/check-in", ""),
      () => {
        set_clock("11:00")
        lab.ann.book(lab.mode, grant, "12:00", "13:00")
      },
    )

    expect (outcome(checked_in), outcome(booked)) == ("409 missed", "201")
    expect balance_of(grant) == "60/0/60/0"
  })
}

test "a slow check-out pays for the minutes that the next session was let off meanwhile" {
  with_lab(lab => {
    (late, next) = (lab.book_ann("10:00", "11:00"), lab.book_bo("11:00", "12:00"))
    _ = lab.ann.check_in(late, "10:00")
    advance_clock("11:10")
    (late_bill, next_bill) = overtake(
      late,
      () => lab.ann.client.post("{late}/check-out", ""),
      () => {
        _ = lab.bo.check_in(next, "11:10")
        lab.bo.check_out(next, "11:11")
      },
    )

    expect (bill_of(late_bill), bill_of(next_bill)) == ((71, 11), (0, 0))
  })
}

test "a slow check-in pays for nothing that the last session was billed for meanwhile" {
  with_lab(lab => {
    (late, next) = (lab.book_ann("10:00", "11:00"), lab.book_bo("11:00", "12:00"))
    _ = lab.ann.check_in(late, "10:00")
    advance_clock("11:10")
    (checked_in, checked_out) = overtake(
      next,
      () => lab.bo.client.post("{next}/check-in", ""),
      () => lab.ann.check_out(late, "11:11"),
    )

    expect checked_in.status() == 200 and bill_of(checked_out) == (71, 11)
    expect bill_of(lab.bo.check_out(next, "11:30")) == (19, 0)
  })
}

// ## Corrections

// Ann has been in from 09:00 and Bo from 10:00, and it's now 11:00. Returns her booking and his.
fn both_in(lab: Lab) -> (Text, Text) {
  (anns, bos) = (lab.book_ann("09:00", "10:00"), lab.book_bo("10:00", "11:00"))
  _ = lab.ann.check_in(anns, "09:00")
  _ = lab.bo.check_in(bos, "10:00")
  advance_clock("11:00")
  (anns, bos)
}

test "a check-out that races a correction ahead of it is either billed by it, or adjusted" {
  with_lab(lab => {
    (anns, bos) = both_in(lab)
    (checked_out, corrected) =
      race(() => lab.bo.client.post("{bos}/check-out", ""), () => correct(anns, "10:15"))

    expect corrected.status() == 200 and [anns, bos].map(saved_bill) == [(75, 15), (45, 0)]
    if bill_of(checked_out) == (45, 0) {
      expect adjustments_of(lab.bos_grant) == []
    } else {
      expect bill_of(checked_out) == (0, 0) and adjustments_of(lab.bos_grant) == [(45, 0)]
    }
  })
}

test "a check-out that races its own correction is either refused, or adjusted" {
  with_lab(lab => {
    (anns, _) = both_in(lab)
    (checked_out, corrected) =
      race(() => lab.ann.client.post("{anns}/check-out", ""), () => correct(anns, "10:15"))

    expect bill_of(corrected) == (75, 15) and saved_bill(anns) == (75, 15)
    if checked_out.status() == 200 {
      expect bill_of(checked_out) == (120, 60) and adjustments_of(lab.anns_grant) == [(-45, -45)]
    } else {
      expect outcome(checked_out) == "409 finished" and adjustments_of(lab.anns_grant) == []
    }
  })
}

test "corrections of two sessions that arrive together leave the bills that both times call for" {
  with_lab(lab => {
    (anns, bos) = both_in(lab)
    for booking in [anns, bos] { _ = admin().post("{booking}/check-out", "") }
    (first, second) = race(() => correct(anns, "10:15"), () => correct(bos, "10:40"))

    expect first.status() == 200 and [anns, bos].map(saved_bill) == [(75, 15), (25, 0)]
    if bill_of(second) == (25, 0) {
      expect adjustments_of(lab.bos_grant) == [(-20, 0), (45, 0)]
    } else {
      expect bill_of(second) == (0, 0) and adjustments_of(lab.bos_grant) == [(25, 0)]
    }
  })
}

test "when one correction is sent by two people at once, just one is recorded" {
  with_lab(lab => {
    (anns, _) = both_in(lab)
    (first, second) = race(() => correct(anns, "10:15"), () => correct(anns, "10:15"))
    expect [outcome(first), outcome(second)].sorted() == ["200", "409 unchanged"]
    expect admin().get("{anns}/corrections").int_at("items.size") == 1
  })
}

test "a check-in that races a correction pays from its own arrival" {
  with_lab(lab => {
    (late, next) = (lab.book_ann("10:00", "11:00"), lab.book_bo("11:00", "12:00"))
    _ = lab.ann.check_in(late, "10:00")
    advance_clock("11:10")
    (checked_in, corrected) =
      race(() => lab.bo.client.post("{next}/check-in", ""), () => correct(late, "10:50"))

    expect checked_in.status() == 200 and bill_of(corrected) == (50, 0)
    expect bill_of(lab.bo.check_out(next, "11:30")) == (20, 0)
  })
}

test "a slow correction adjusts a bill that was saved meanwhile, and closes its session no sooner" {
  with_lab(lab => {
    (anns, bos) = both_in(lab)
    (corrected, checked_out) =
      overtake(anns, () => correct(anns, "10:15"), () => lab.bo.check_out(bos, "11:01"))

    expect (bill_of(corrected), bill_of(checked_out)) == ((75, 15), (0, 0))
    expect saved_bill(bos) == (46, 1) and adjustments_of(lab.bos_grant) == [(46, 1)]
    expect bill_of(correct(anns, "11:01")) == (121, 61)
  })
}

// ## Budgets

test "when a cut races a booking that it would leave uncovered, just one of them succeeds" {
  with_lab(lab => {
    advance_clock("09:00")
    (cut, booked) = race(
      () => set_budget(lab.anns_grant, 1),
      () => lab.ann.book(lab.mode, lab.anns_grant, "10:00", "12:00"),
    )

    ending = (outcome(cut), outcome(booked), balance_of(lab.anns_grant))
    if cut.status() == 200 {
      expect ending == ("200", "409 over_budget", "60/0/0/60")
    } else {
      expect ending == ("409 below_commitments", "201", "240/0/120/120")
    }
  })
}

test "when two budgets arrive together, both succeed and one of them stands" {
  with_lab(lab => {
    advance_clock("09:00")
    (cut, raised) = race(() => set_budget(lab.anns_grant, 1), () => set_budget(lab.anns_grant, 9))
    expect (cut.int_at("budget_hours"), raised.int_at("budget_hours")) == (1, 9)
    expect balance_of(lab.anns_grant) is "60/0/0/60" | "540/0/0/540"
  })
}

test "a slow check-in doesn't use a minute that has gone back to the grant and been cut" {
  with_lab(lab => {
    booking = lab.book_ann("10:00", "11:00")
    advance_clock("10:59")
    (checked_in, cut) = overtake(
      booking,
      () => lab.ann.client.post("{booking}/check-in", ""),
      () => {
        set_clock("11:00")
        set_budget(lab.anns_grant, 0)
      },
    )

    expect (outcome(checked_in), outcome(cut)) == ("409 missed", "200")
    expect balance_of(lab.anns_grant) == "0/0/0/0"
  })
}

// ## Waiting

// Ann has a session in use, a booking that's due and one to come. These are all the changes that
// act on the time, and each is of her grant.
fn change_anns_grant(lab: Lab, change: Str) -> Reply {
  ann = lab.ann.client
  match change {
    "book" => lab.ann.book(lab.mode, lab.anns_grant, "12:00", "13:00")
    "check out" => ann.post("/bookings/1/check-out", "")
    "correct" => correct("/bookings/1", "09:30")
    "check in" => ann.post("/bookings/2/check-in", "")
    "cancel" => ann.post("/bookings/3/cancel", "")
    "cut" => set_budget(lab.anns_grant, 3)
    "remove" => ann.delete("/grants/{lab.anns_grant}/spenders/{lab.ann.id}")
    else => admin().delete("/people/{lab.ann.id}/certifications/{lab.mode}")
  }
}

test "no slow change keeps a check-in elsewhere waiting, even if it's the first of its minute" {
  with_lab(lab => {
    _ = lab.ann.check_in(lab.book_ann("09:00", "10:00"), "09:00")
    _ = (lab.book_ann("10:00", "11:00"), lab.book_ann("11:00", "12:00"))
    sted = lab.add_leica()
    bos = path_of(lab.bo.book(sted, lab.bos_grant, "10:00", "11:00"))

    change = each("book", "check out", "correct", "check in", "cancel", "cut", "remove", "withdraw")
    arrival = each("10:00", "10:01")
    set_clock("10:00")
    (changed, checked_in) = overtake_with_locks(
      [
        "select id from research_grant where id = {lab.anns_grant} for update",
        "select id from booking where grant_id = {lab.anns_grant} for update",
      ],
      () => change_anns_grant(lab, change),
      () => lab.bo.check_in(bos, arrival),
    )

    expect changed.status() < 300 and checked_in.text_at("checked_in_at") == timestamp(arrival)

    // The later of their times is kept, whichever was saved last.
    set_clock("09:00")
    expect lab.bo.client.post("{bos}/check-out", "").text_at("checked_out_at") == timestamp(arrival)
  })
}
