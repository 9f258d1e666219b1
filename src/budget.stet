// Proves that only an overrun or a correction takes a grant past its budget, over every history
// that history.stet allows. Nothing here runs.
import ./history {
  Lab, billed_from, booking_is_added, check_out_is_corrected, is_history, is_step, overrun,
  reserved, total_overrun, total_reserved, total_used, used,
}
import ./lifecycle { Booking }
import ./right_bills { goes_on, history_is_in_order, is_in_order }
import ./saved_sessions { session_of }

// What corrections have added to a grant. Each session counts by itself, so minutes that one gives
// up aren't set against those that another gains.
spec fn total_added(labs: [Lab], grant: Int) -> Int {
  claim result >= 0
  claim if every lab in labs { lab.correction is none } { result == 0 }

  if labs.size < 2 { return 0 }
  total_added(labs[..labs.size - 1], grant) + added(labs[labs.size - 2], labs[labs.size - 1], grant)
}

spec fn added(before: Lab, after: Lab, grant: Int) -> Int {
  if after.correction is none { return 0 }
  added_to_first(before, after, grant, min(before.bookings.size, after.bookings.size))
}

spec fn added_to_first(before: Lab, after: Lab, grant: Int, count: Int) -> Int {
  claim result >= 0

  was = before.bookings.get(count - 1) else return 0
  booking = after.bookings.get(count - 1) else return 0
  gain = if was.grant_id == grant { max(0, used(after, booking) - used(before, was)) } else { 0 }
  added_to_first(before, after, grant, count - 1) + gain
}

// ## The rules

pub proof fn an_accepted_booking_is_covered(before: Lab, after: Lab, grant: Int) {
  require booking_is_added(before, after, grant)
  require after.bookings.last() is some(new) and new.grant_id == grant

  claim total_used(after, grant) + total_reserved(after, grant) <= before.budget

  prove every booking in before.bookings {
    billed_from(after, booking) == billed_from(before, booking)
  }
}

// Whatever corrections came before it.
pub proof fn a_cut_covers_all_but_overruns(before: Lab, after: Lab, grant: Int) {
  require is_step(before, after, grant) and after.budget < before.budget

  claim total_used(after, grant) + total_reserved(after, grant)
    <= after.budget + total_overrun(after, grant)
}

pub proof fn only_overruns_and_corrections_pass_a_budget(labs: [Lab], grant: Int) {
  require is_history(labs, grant)

  spec lab = labs[labs.size - 1]
  spec allowed = lab.budget + total_added(labs, grant)
  claim total_used(lab, grant) + total_reserved(lab, grant) <= allowed + total_overrun(lab, grant)

  // A holder whose researchers all leave on time goes over only by corrections, however late others
  // are.
  claim if every booking in lab.bookings {
    booking.grant_id != grant or session_of(booking, lab.now).until <= booking.ends_at
  } {
    total_used(lab, grant) + total_reserved(lab, grant) <= allowed
  }

  shares_are_covered(labs, grant)
  history_is_in_order(labs, grant)
  totals_add_up(lab, lab.bookings, grant)
}

// ## Why it holds
//
// What a booking has used inside its slot, plus what it still reserves, grows only by a correction,
// and then by no more than its bill does. A cut is allowed only if it covers the total of those.

spec fn share(lab: Lab, booking: Booking, grant: Int) -> Int {
  if booking.grant_id != grant { return 0 }
  used(lab, booking) - overrun(lab, booking) + reserved(lab, booking)
}

spec fn total_share(lab: Lab, grant: Int) -> Int {
  lab.bookings.sum(booking => share(lab, booking, grant))
}

proof fn shares_are_covered(labs: [Lab], grant: Int) {
  require is_history(labs, grant)

  spec lab = labs[labs.size - 1]
  claim total_share(lab, grant) <= lab.budget + total_added(labs, grant)

  if labs.size > 1 {
    spec earlier = labs[..labs.size - 1]
    spec before = labs[labs.size - 2]
    shares_are_covered(earlier, grant)
    history_is_in_order(earlier, grant)
    if lab.budget != before.budget {
      totals_add_up(before, before.bookings, grant)
    } else if lab.correction is none {
      step_is_covered(before, lab, grant, total_added(earlier, grant))
    } else {
      shares_grow_by_what_is_added(before, lab, grant, before.bookings.size)
    }
  }
}

proof fn step_is_covered(before: Lab, after: Lab, grant: Int, extra: Int) {
  require is_in_order(before) and extra >= 0 and total_share(before, grant) <= before.budget + extra
  require after.budget == before.budget
  require after.correction is none and is_step(before, after, grant)

  claim total_share(after, grant) <= after.budget + extra

  shares_never_grow(before, after, grant, before.bookings.size)
  if after.bookings.size > before.bookings.size {
    totals_add_up(before, before.bookings, grant)
    prove total_overrun(before, grant) >= 0
  }
}

proof fn shares_never_grow(before: Lab, after: Lab, grant: Int, count: Int) {
  require is_in_order(before) and goes_on(before, after) and 0 <= count <= before.bookings.size

  claim after.bookings[..count].sum(booking => share(after, booking, grant))
    <= before.bookings[..count].sum(booking => share(before, booking, grant))

  if count > 0 {
    shares_never_grow(before, after, grant, count - 1)
    share_never_grows(before, after, grant, count - 1)
  }
}

proof fn share_never_grows(before: Lab, after: Lab, grant: Int, at: Int) {
  require is_in_order(before) and goes_on(before, after) and 0 <= at < before.bookings.size

  claim share(after, after.bookings[at], grant) <= share(before, before.bookings[at], grant)

  // Those ahead of a running session can only stay longer, so its bill can only start later.
  prove if before.bookings[at].status(before.now) is :in_use {
    billed_from(before, before.bookings[at]) <= billed_from(after, before.bookings[at])
  }
}

proof fn shares_grow_by_what_is_added(before: Lab, after: Lab, grant: Int, count: Int) {
  require is_in_order(before) and is_in_order(after) and check_out_is_corrected(before, after)
  require 0 <= count <= before.bookings.size

  claim after.bookings[..count].sum(booking => share(after, booking, grant))
    <= before.bookings[..count].sum(booking => share(before, booking, grant))
      + added_to_first(before, after, grant, count)

  if count > 0 {
    shares_grow_by_what_is_added(before, after, grant, count - 1)
    share_grows_by_what_is_added(before, after, grant, count - 1)
  }
}

proof fn share_grows_by_what_is_added(before: Lab, after: Lab, grant: Int, at: Int) {
  require is_in_order(before) and is_in_order(after) and check_out_is_corrected(before, after)
  require 0 <= at < before.bookings.size

  spec was = before.bookings[at]
  spec booking = after.bookings[at]
  claim share(after, booking, grant) - share(before, was, grant)
    <= if was.grant_id == grant { max(0, used(after, booking) - used(before, was)) } else { 0 }
}

proof fn totals_add_up(lab: Lab, bookings: [Booking], grant: Int) {
  claim bookings.sum(booking => share(lab, booking, grant))
    == bookings.sum(booking => if booking.grant_id == grant { used(lab, booking) } else { 0 })
      - bookings.sum(booking => if booking.grant_id == grant { overrun(lab, booking) } else { 0 })
      + bookings.sum(booking => if booking.grant_id == grant { reserved(lab, booking) } else { 0 })

  if bookings.size > 0 { totals_add_up(lab, bookings[..bookings.size - 1], grant) }
}
