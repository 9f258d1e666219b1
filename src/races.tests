// These send a check-in or a check-out together with a request that could change its answer. The
// result has to be that of one order or the other. Where those differ, each has its own `expect`,
// so that `stet test` says if one is never reached. The clock's row is brought up to date first,
// so that it isn't what the two requests conflict over.
import tasks
import server/db
import server/scenarios { Reply }
import server/test_db
import ./scene {
  admin, balance_of, bill_of, new_grant, outcome, path_of, set_clock, status_of, with_lab,
}

with scenarios

fn race(first: fn() -> Reply, second: fn() -> Reply) -> (Reply, Reply) {
  simulate(only: [], () => tasks.all(() => first(), () => second()))
}

test "when a check-in races a cancellation, just one of them succeeds" {
  with_lab(lab => {
    booking = lab.book_ann("10:00", "11:00")
    lab.advance_clock("10:00")
    (checked_in, canceled) = race(
      () => lab.ann.client.post("{booking}/check-in", ""),
      () => lab.ann.client.post("{booking}/cancel", ""),
    )

    set_clock("10:30")
    ending = (outcome(checked_in), outcome(canceled), status_of(booking))
    if checked_in.status() == 200 {
      expect ending == ("200", "409 in_use", "in_use")
      expect balance_of(lab.anns_grant) == (30, 30, 180)
    } else {
      expect ending == ("409 canceled", "200", "canceled")
      expect balance_of(lab.anns_grant) == (0, 0, 240)
    }
  })
}

test "a check-in that races the loss of a right either starts first, or is canceled" {
  with_lab(lab => {
    lab.ann.allow(lab.bo, lab.anns_grant)
    (client, right) = each(
      (admin(), "/people/{lab.bo.id}/certifications/{lab.mode}"),
      (lab.ann.client, "/grants/{lab.anns_grant}/spenders/{lab.bo.id}"),
    )

    booking = path_of(lab.bo.book(lab.mode, lab.anns_grant, "10:00", "11:00"))
    lab.advance_clock("10:00")
    (checked_in, removed) =
      race(() => lab.bo.client.post("{booking}/check-in", ""), () => client.delete(right))
    expect removed.status() == 204
    if checked_in.status() == 200 {
      expect bill_of(lab.bo.check_out(booking, "10:30")) == (30, 0)
    } else {
      expect (outcome(checked_in), status_of(booking)) == ("409 canceled", "canceled")
    }
  })
}

test "a check-in that races the last check-out pays for none of its overrun" {
  with_lab(lab => {
    (late, next) = (lab.book_ann("10:00", "11:00"), lab.book_bo("11:00", "12:00"))
    _ = lab.ann.check_in(late, "10:00")
    lab.advance_clock("11:10")
    (checked_in, checked_out) = race(
      () => lab.bo.client.post("{next}/check-in", ""),
      () => lab.ann.client.post("{late}/check-out", ""),
    )

    expect checked_in.status() == 200 and bill_of(checked_out) == (70, 10)
    expect bill_of(lab.bo.check_out(next, "11:30")) == (20, 0)
  })
}

// ## A request that's overtaken as the minute turns

// Stalls `slow` once it has read the time, by locking the booking that it's about to save. `fast`
// starts later, and has been answered before `slow` goes on.
fn overtake(booking: Str, slow: fn() -> Reply, fast: fn() -> Reply) -> (Reply, Reply) {
  id = admin().get(booking).int_at("id")
  (_, (slow_reply, slow_end), (fast_reply, fast_end)) = tasks.all(
    () => with db.Pool = db.new_pool(), db.Db = test_db.of_scene() {
      db.transaction_no_retry(tx => {
        _ = tx.execute_one<Int>("select id from booking where id = {id} for update")
        _ = tasks.sleep(2s)
      })
    },
    () => {
      _ = tasks.sleep(500ms)
      (slow(), Clock.monotonic())
    },
    () => {
      _ = tasks.sleep(1s)
      (fast(), Clock.monotonic())
    },
  )

  expect fast_end < slow_end
  (slow_reply, fast_reply)
}

test "a slow check-in doesn't use a minute that has gone back to the grant and been booked" {
  with_lab(lab => {
    grant = new_grant(lab.ann, hours: 1)
    booking = path_of(lab.ann.book(lab.mode, grant, "10:00", "11:00"))
    lab.advance_clock("10:59")
    (checked_in, booked) = overtake(
      booking,
      () => lab.ann.client.post("{booking}/check-in", ""),
      () => {
        set_clock("11:00")
        lab.ann.book(lab.mode, grant, "12:00", "13:00")
      },
    )

    expect (outcome(checked_in), outcome(booked)) == ("409 missed", "201")
    expect balance_of(grant) == (0, 60, 0)
  })
}

test "a slow check-out pays for the minutes that the next session was let off meanwhile" {
  with_lab(lab => {
    (late, next) = (lab.book_ann("10:00", "11:00"), lab.book_bo("11:00", "12:00"))
    _ = lab.ann.check_in(late, "10:00")
    lab.advance_clock("11:10")
    (late_bill, next_bill) = overtake(
      late,
      () => lab.ann.client.post("{late}/check-out", ""),
      () => {
        _ = lab.bo.check_in(next, "11:10")
        lab.bo.check_out(next, "11:11")
      },
    )

    expect (bill_of(late_bill), bill_of(next_bill)) == ((71, 11), (0, 0))
  })
}

test "a slow check-in pays for nothing that the last session was billed for meanwhile" {
  with_lab(lab => {
    (late, next) = (lab.book_ann("10:00", "11:00"), lab.book_bo("11:00", "12:00"))
    _ = lab.ann.check_in(late, "10:00")
    lab.advance_clock("11:10")
    (checked_in, checked_out) = overtake(
      next,
      () => lab.bo.client.post("{next}/check-in", ""),
      () => lab.ann.check_out(late, "11:11"),
    )

    expect checked_in.status() == 200 and bill_of(checked_out) == (71, 11)
    expect bill_of(lab.bo.check_out(next, "11:30")) == (19, 0)
  })
}
