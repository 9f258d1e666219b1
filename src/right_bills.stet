// Proves that every saved bill is right, over every history that history.stet allows. Nothing here
// runs.
import ./billing { Session }
import ./history { Lab, billed_from, check_out_is_corrected, is_fair_change, is_history, is_step }
import ./lifecycle { Booking }
import ./minute { Minute }
import ./saved_sessions { began_in_its_slot, has_right_bill, session_of, sessions_of }

// ## The rules

// A bill depends only on the times as they now stand, and not on how they got there. So what
// billing.stet proves, that each minute is billed once, holds after any corrections.
pub proof fn bills_are_as_if_corrected_times_were_real(
  labs: [Lab],
  grant: Int,
  booking: Booking,
  all: [Session],
) {
  require is_history(labs, grant)
  require labs[labs.size - 1].bookings.has(booking) and booking.checked_out_at is not none
  require all == sessions_of(labs[labs.size - 1].bookings, labs[labs.size - 1].now)

  spec session = session_of(booking, labs[labs.size - 1].now)
  claim booking.billed_minutes == Int(billing.bill(session, all).minutes)
  claim booking.overrun_minutes == Int(billing.bill(session, all).overrun_minutes)

  history_is_in_order(labs, grant)
}

// This takes nothing for granted about the clock, so it covers recovering from a wrong one.
pub proof fn a_correction_keeps_every_bill_right_at_any_time(before: Lab, after: Lab) {
  require check_out_is_corrected(before, after)
  require every booking in before.bookings {
    has_right_bill(booking, before.bookings) and has_times_in_order(booking)
  }

  claim every booking in after.bookings { has_right_bill(booking, after.bookings) }

  prove every i in 0..after.bookings.size { has_right_bill(after.bookings[i], after.bookings) } by {
    bill_is_right_after_correction(before, after, i)
  }
}

// The database's `bill_adds_up` and `checked_out_by_close`.
spec fn has_times_in_order(booking: Booking) -> Bool {
  left = booking.checked_out_at else return booking.closed_at is none
  booking.checked_in_at is some(came) and came <= left <= (booking.closed_at else left)
}

// ## Why they hold
//
// Every step leaves the lab in order. budget.stet relies on that too.

pub spec fn is_in_order(lab: Lab) -> Bool {
  every booking in lab.bookings {
    began_in_its_slot(booking)
      and has_times_in_order(booking)
      and last_time_is_past(booking, lab.now)
      and has_right_bill(booking, lab.bookings)
  }
}

// This is the part that a mended clock can make false.
spec fn last_time_is_past(booking: Booking, now: Minute) -> Bool {
  (booking.closed_at else booking.checked_out_at else booking.checked_in_at else now) <= now
}

pub proof fn history_is_in_order(labs: [Lab], grant: Int) {
  require is_history(labs, grant)

  claim is_in_order(labs[labs.size - 1])

  if labs.size > 1 {
    history_is_in_order(labs[..labs.size - 1], grant)
    spec before = labs[labs.size - 2]
    spec after = labs[labs.size - 1]
    if after.correction is none {
      step_keeps_order(before, after)
    } else {
      correction_keeps_order(before, after)
    }
  }
}

// What every step but a correction has in common.
pub spec fn goes_on(before: Lab, after: Lab) -> Bool {
  before.now <= after.now
    and before.bookings.size <= after.bookings.size
    and every i in before.bookings.size..after.bookings.size {
      after.bookings[i].is_untouched() and after.bookings[i].closed_at is none
    }
    and every i in 0..before.bookings.size {
      if before.now == after.now {
        is_fair_change(before, before.bookings[i], after.bookings[i])
      } else {
        after.bookings[i] == before.bookings[i]
      }
    }
}

proof fn step_keeps_order(before: Lab, after: Lab) {
  require is_in_order(before) and goes_on(before, after)

  claim is_in_order(after)

  prove every i in 0..before.bookings.size {
    has_right_bill(after.bookings[i], after.bookings)
  } by {
    bill_stays_right(before, after, i)
  }
}

// Whoever comes or stays after a session has left makes no difference to its bill.
proof fn bill_stays_right(before: Lab, after: Lab, at: Int) {
  require goes_on(before, after) and is_in_order(before) and 0 <= at < before.bookings.size

  claim has_right_bill(after.bookings[at], after.bookings)

  prove if after.bookings[at].checked_out_at is not none {
    billed_from(after, after.bookings[at]) == billed_from(before, before.bookings[at])
  }
}

proof fn correction_keeps_order(before: Lab, after: Lab) {
  require is_in_order(before) and check_out_is_corrected(before, after)

  claim is_in_order(after)

  a_correction_keeps_every_bill_right_at_any_time(before, after)
}

proof fn bill_is_right_after_correction(before: Lab, after: Lab, at: Int) {
  require check_out_is_corrected(before, after) and 0 <= at < before.bookings.size
  require every booking in before.bookings {
    has_right_bill(booking, before.bookings) and has_times_in_order(booking)
  }

  claim has_right_bill(after.bookings[at], after.bookings)
}
