// Proves that only an overrun or a correction takes a grant past its budget, and that every saved
// bill is right, over every history that history.stet allows. Nothing here runs.
import ./billing { Session }
import ./history {
  Lab, billed_from, booking_is_added, budget_changes, check_out_is_corrected, is_fair_change,
  is_history, is_step, overrun, reserved, total_overrun, total_reserved, total_used, used,
}
import ./lifecycle { Booking }
import ./minute { Minute }
import ./saved_sessions { has_right_bill, session_of, sessions_of }

// What corrections have added to a grant. Each session counts by itself, so minutes that one gives
// up aren't set against those that another gains.
spec fn total_added(labs: [Lab], grant: Int) -> Int {
  claim result >= 0
  claim if every lab in labs { lab.correction is none } { result == 0 }

  if labs.size < 2 { return 0 }
  total_added(labs[..labs.size - 1], grant) + added(labs[labs.size - 2], labs[labs.size - 1], grant)
}

spec fn added(before: Lab, after: Lab, grant: Int) -> Int {
  if after.correction is none { return 0 }
  added_to_first(before, after, grant, min(before.bookings.size, after.bookings.size))
}

spec fn added_to_first(before: Lab, after: Lab, grant: Int, count: Int) -> Int {
  claim result >= 0

  was = before.bookings.get(count - 1) else return 0
  booking = after.bookings.get(count - 1) else return 0
  gain = if was.grant_id == grant { max(0, used(after, booking) - used(before, was)) } else { 0 }
  added_to_first(before, after, grant, count - 1) + gain
}

// ## The rules

pub proof fn an_accepted_booking_is_covered(before: Lab, after: Lab, grant: Int) {
  require booking_is_added(before, after, grant)
  require after.bookings.last() is some(new) and new.grant_id == grant

  claim total_used(after, grant) + total_reserved(after, grant) <= before.budget

  prove every booking in before.bookings {
    billed_from(after, booking) == billed_from(before, booking)
  }
}

// Whatever corrections came before it.
pub proof fn a_cut_covers_all_but_overruns(before: Lab, after: Lab, grant: Int) {
  require is_step(before, after, grant) and after.budget < before.budget

  claim total_used(after, grant) + total_reserved(after, grant)
    <= after.budget + total_overrun(after, grant)
}

pub proof fn only_overruns_and_corrections_pass_a_budget(labs: [Lab], grant: Int) {
  require is_history(labs, grant)

  spec lab = labs[labs.size - 1]
  spec allowed = lab.budget + total_added(labs, grant)
  claim total_used(lab, grant) + total_reserved(lab, grant) <= allowed + total_overrun(lab, grant)

  // A holder whose researchers all leave on time goes over only by corrections, however late others
  // are.
  claim if every booking in lab.bookings {
    booking.grant_id != grant or session_of(booking, lab.now).until <= booking.ends_at
  } {
    total_used(lab, grant) + total_reserved(lab, grant) <= allowed
  }

  history_is_covered(labs, grant)
  totals_add_up(lab, lab.bookings, grant)
}

// A bill depends only on the times as they now stand, and not on how they got there. So what
// billing.stet proves, that each minute is billed once, holds after any corrections.
pub proof fn bills_are_as_if_corrected_times_were_real(
  labs: [Lab],
  grant: Int,
  booking: Booking,
  all: [Session],
) {
  require is_history(labs, grant)
  require labs[labs.size - 1].bookings.has(booking) and booking.checked_out_at is not none
  require all == sessions_of(labs[labs.size - 1].bookings, labs[labs.size - 1].now)

  spec session = session_of(booking, labs[labs.size - 1].now)
  claim booking.billed_minutes == Int(billing.bill(session, all).minutes)
  claim booking.overrun_minutes == Int(billing.bill(session, all).overrun_minutes)

  history_is_covered(labs, grant)
}

// This takes nothing for granted about the clock, so it covers recovering from a wrong one.
pub proof fn a_correction_keeps_every_bill_right_at_any_time(before: Lab, after: Lab) {
  require check_out_is_corrected(before, after)
  require every booking in before.bookings {
    has_right_bill(booking, before.bookings) and has_times_in_order(booking)
  }

  claim every booking in after.bookings { has_right_bill(booking, after.bookings) }

  prove every i in 0..after.bookings.size { has_right_bill(after.bookings[i], after.bookings) } by {
    bill_is_right_after_correction(before, after, i)
  }
}

// The database's `bill_adds_up` and `checked_out_by_close`.
spec fn has_times_in_order(booking: Booking) -> Bool {
  left = booking.checked_out_at else return booking.closed_at is none
  booking.checked_in_at is some(came) and came <= left <= (booking.closed_at else left)
}

// ## Why it holds
//
// What a booking has used inside its slot, plus what it still reserves, grows only by a correction,
// and then by no more than its bill does. A cut is allowed only if it covers the total of those.

spec fn share(lab: Lab, booking: Booking, grant: Int) -> Int {
  if booking.grant_id != grant { return 0 }
  used(lab, booking) - overrun(lab, booking) + reserved(lab, booking)
}

spec fn total_share(lab: Lab, grant: Int) -> Int {
  lab.bookings.sum(booking => share(lab, booking, grant))
}

spec fn is_sound(booking: Booking, now: Minute) -> Bool {
  if booking.checked_out_at is none and booking.closed_at is not none { return false }
  at = booking.checked_in_at else return booking.checked_out_at is none
  booking.canceled_at is none
    and booking.starts_at
      <= at
      <= (booking.checked_out_at else now)
      <= booking.correctable_until(now)
      <= now
}

spec fn is_in_order(lab: Lab) -> Bool {
  every booking in lab.bookings {
    is_sound(booking, lab.now) and has_right_bill(booking, lab.bookings)
  }
}

spec fn is_covered(lab: Lab, grant: Int, budget: Int) -> Bool {
  total_share(lab, grant) <= budget and is_in_order(lab)
}

proof fn history_is_covered(labs: [Lab], grant: Int) {
  require is_history(labs, grant)

  claim is_covered(
    labs[labs.size - 1],
    grant,
    labs[labs.size - 1].budget + total_added(labs, grant),
  )

  if labs.size > 1 {
    history_is_covered(labs[..labs.size - 1], grant)
    spec before = labs[labs.size - 2]
    spec after = labs[labs.size - 1]
    spec so_far = total_added(labs[..labs.size - 1], grant)
    if after.budget != before.budget {
      new_budget_is_covered(before, after, grant, so_far)  // This is kept for the reader.
    } else if after.correction is none {
      step_is_covered(before, after, grant, so_far)
    } else {
      correction_keeps_order(before, after)
      shares_grow_by_what_is_added(before, after, grant, before.bookings.size)
    }
  }
}

// The prover can do without this. It shows why a cut is safe: what it has to cover is the shares.
proof fn new_budget_is_covered(before: Lab, after: Lab, grant: Int, extra: Int) {
  require extra >= 0 and is_covered(before, grant, before.budget + extra)
  require budget_changes(before, after, grant)

  claim is_covered(after, grant, after.budget + extra)

  totals_add_up(before, before.bookings, grant)
}

proof fn step_is_covered(before: Lab, after: Lab, grant: Int, extra: Int) {
  require extra >= 0 and is_covered(before, grant, before.budget + extra)
  require after.budget == before.budget
  require after.correction is none and is_step(before, after, grant)

  claim is_covered(after, grant, after.budget + extra)

  spec count = before.bookings.size
  shares_never_grow(before, after, grant, count)
  prove every i in 0..count {
    is_sound(after.bookings[i], after.now) and has_right_bill(after.bookings[i], after.bookings)
  } by {
    bill_stays_right(before, after, i)
  }

  if after.bookings.size > count {
    totals_add_up(before, before.bookings, grant)
    prove total_overrun(before, grant) >= 0
  }
}

spec fn goes_on(before: Lab, after: Lab) -> Bool {
  before.now <= after.now
    and before.bookings.size <= after.bookings.size
    and every i in before.bookings.size..after.bookings.size { after.bookings[i].is_untouched() }
    and every i in 0..before.bookings.size {
      is_sound(before.bookings[i], before.now)
        and if before.now == after.now {
          is_fair_change(before, before.bookings[i], after.bookings[i])
        } else {
          after.bookings[i] == before.bookings[i]
        }
    }
}

proof fn shares_never_grow(before: Lab, after: Lab, grant: Int, count: Int) {
  require goes_on(before, after) and 0 <= count <= before.bookings.size

  claim after.bookings[..count].sum(booking => share(after, booking, grant))
    <= before.bookings[..count].sum(booking => share(before, booking, grant))

  if count > 0 {
    shares_never_grow(before, after, grant, count - 1)
    share_never_grows(before, after, grant, count - 1)
  }
}

proof fn share_never_grows(before: Lab, after: Lab, grant: Int, at: Int) {
  require goes_on(before, after) and 0 <= at < before.bookings.size

  claim share(after, after.bookings[at], grant) <= share(before, before.bookings[at], grant)

  // Those ahead of a running session can only stay longer, so its bill can only start later.
  prove if before.bookings[at].status(before.now) is :in_use {
    billed_from(before, before.bookings[at]) <= billed_from(after, before.bookings[at])
  }
}

// Whoever comes or stays after a session has left makes no difference to its bill.
proof fn bill_stays_right(before: Lab, after: Lab, at: Int) {
  require goes_on(before, after) and is_in_order(before) and 0 <= at < before.bookings.size

  claim is_sound(after.bookings[at], after.now)
  claim has_right_bill(after.bookings[at], after.bookings)

  prove if after.bookings[at].checked_out_at is not none {
    billed_from(after, after.bookings[at]) == billed_from(before, before.bookings[at])
  }
}

proof fn correction_keeps_order(before: Lab, after: Lab) {
  require is_in_order(before) and check_out_is_corrected(before, after)

  claim is_in_order(after)

  a_correction_keeps_every_bill_right_at_any_time(before, after)
}

proof fn bill_is_right_after_correction(before: Lab, after: Lab, at: Int) {
  require check_out_is_corrected(before, after) and 0 <= at < before.bookings.size
  require every booking in before.bookings {
    has_right_bill(booking, before.bookings) and has_times_in_order(booking)
  }

  claim has_right_bill(after.bookings[at], after.bookings)
}

proof fn shares_grow_by_what_is_added(before: Lab, after: Lab, grant: Int, count: Int) {
  require is_in_order(before) and is_in_order(after) and check_out_is_corrected(before, after)
  require 0 <= count <= before.bookings.size

  claim after.bookings[..count].sum(booking => share(after, booking, grant))
    <= before.bookings[..count].sum(booking => share(before, booking, grant))
      + added_to_first(before, after, grant, count)

  if count > 0 {
    shares_grow_by_what_is_added(before, after, grant, count - 1)
    share_grows_by_what_is_added(before, after, grant, count - 1)
  }
}

proof fn share_grows_by_what_is_added(before: Lab, after: Lab, grant: Int, at: Int) {
  require is_in_order(before) and is_in_order(after) and check_out_is_corrected(before, after)
  require 0 <= at < before.bookings.size

  spec was = before.bookings[at]
  spec booking = after.bookings[at]
  claim share(after, booking, grant) - share(before, was, grant)
    <= if was.grant_id == grant { max(0, used(after, booking) - used(before, was)) } else { 0 }
}

proof fn totals_add_up(lab: Lab, bookings: [Booking], grant: Int) {
  claim bookings.sum(booking => share(lab, booking, grant))
    == bookings.sum(booking => if booking.grant_id == grant { used(lab, booking) } else { 0 })
      - bookings.sum(booking => if booking.grant_id == grant { overrun(lab, booking) } else { 0 })
      + bookings.sum(booking => if booking.grant_id == grant { reserved(lab, booking) } else { 0 })

  if bookings.size > 0 { totals_add_up(lab, bookings[..bookings.size - 1], grant) }
}
