// Proves that only an overrun takes a grant past its budget, whatever happens in the lab. Nothing
// here runs. The totals are those that ledger.stet asks the database for.
import ./admission { Balance, Request }
import ./billing { Session }
import ./history { session_of, sessions_of }
import ./lifecycle { Booking }
import ./minute { Minute }

// Every saved booking, of every grant, at one time.
pub spec data Lab { bookings: [Booking], now: Minute }

// ## A grant's totals

spec fn billed_from(lab: Lab, running: Booking) -> Int {
  handover = billing.handover_to(session_of(running, lab.now), sessions_of(lab.bookings, lab.now))
  min(handover, Int(lab.now))
}

spec fn used(lab: Lab, booking: Booking) -> Int {
  match booking.status(lab.now) {
    :finished => booking.billed_minutes else 0
    :in_use => Int(lab.now) - billed_from(lab, booking)
    :booked | :missed | :canceled => 0
  }
}

spec fn overrun(lab: Lab, booking: Booking) -> Int {
  match booking.status(lab.now) {
    :finished => booking.overrun_minutes else 0
    :in_use => max(0, Int(lab.now) - max(billed_from(lab, booking), Int(booking.ends_at)))
    :booked | :missed | :canceled => 0
  }
}

spec fn reserved(lab: Lab, booking: Booking) -> Int {
  match booking.status(lab.now) {
    :booked | :in_use => max(0, Int(booking.ends_at) - max(Int(booking.starts_at), Int(lab.now)))
    :finished | :missed | :canceled => 0
  }
}

spec fn total_used(lab: Lab, grant: Int) -> Int {
  lab.bookings.sum(booking => if booking.grant_id == grant { used(lab, booking) } else { 0 })
}

spec fn total_overrun(lab: Lab, grant: Int) -> Int {
  lab.bookings.sum(booking => if booking.grant_id == grant { overrun(lab, booking) } else { 0 })
}

spec fn total_reserved(lab: Lab, grant: Int) -> Int {
  lab.bookings.sum(booking => if booking.grant_id == grant { reserved(lab, booking) } else { 0 })
}

// ## What can happen

spec fn time_passes(before: Lab, after: Lab) -> Bool {
  after.bookings == before.bookings and before.now <= after.now
}

// Any number are canceled, checked in to or checked out, and a check-out saves the bill so far.
spec fn bookings_change(before: Lab, after: Lab) -> Bool {
  after.now == before.now
    and after.bookings.size == before.bookings.size
    and every i in 0..before.bookings.size {
      is_fair_change(before, before.bookings[i], after.bookings[i])
    }
}

spec fn is_fair_change(lab: Lab, was: Booking, booking: Booking) -> Bool {
  booking == was
    or (was.may_become(booking, lab.now)
      and (booking.checked_out_at is none
        or (booking.billed_minutes is some(minutes)
          and minutes == used(lab, was)
          and booking.overrun_minutes is some(over)
          and over == overrun(lab, was))))
}

// Another grant's booking may be any new one at all.
spec fn booking_is_added(before: Lab, after: Lab, grant: Int, budget: Int) -> Bool {
  new = after.bookings.last() else return false
  after.now == before.now
    and after.bookings == before.bookings + [new]
    and new.is_untouched()
    and (new.grant_id != grant or any balance: Balance {
      balance.budget == budget and is_admitted(before, new, balance)
    })
}

spec fn is_admitted(lab: Lab, new: Booking, balance: Balance) -> Bool {
  request = Request {
    starts_at: new.starts_at,
    ends_at: new.ends_at,
    is_spender: true,
    is_certified: true,
  }

  balance.used == total_used(lab, new.grant_id)
    and balance.reserved == total_reserved(lab, new.grant_id)
    and admission.refusal(request, balance, lab.now) is none
}

spec fn is_step(before: Lab, after: Lab, grant: Int, budget: Int) -> Bool {
  time_passes(before, after)
    or bookings_change(before, after)
    or booking_is_added(before, after, grant, budget)
}

spec fn is_history(labs: [Lab], grant: Int, budget: Int) -> Bool {
  labs.size > 0
    and labs[0].bookings.is_empty()
    and every i in 1..labs.size { is_step(labs[i - 1], labs[i], grant, budget) }
}

// ## The rules

pub proof fn an_accepted_booking_is_covered(before: Lab, after: Lab, grant: Int, budget: Size) {
  require booking_is_added(before, after, grant, budget)
  require after.bookings.last() is some(new) and new.grant_id == grant

  claim total_used(after, grant) + total_reserved(after, grant) <= budget

  prove every booking in before.bookings {
    billed_from(after, booking) == billed_from(before, booking)
  }
}

pub proof fn only_an_overrun_takes_a_grant_past_its_budget(labs: [Lab], grant: Int, budget: Size) {
  require is_history(labs, grant, budget)

  spec lab = labs[labs.size - 1]
  claim total_used(lab, grant) + total_reserved(lab, grant) <= budget + total_overrun(lab, grant)

  // A holder whose researchers all leave on time never goes over, however late others are.
  claim if every booking in lab.bookings {
    booking.grant_id != grant or session_of(booking, lab.now).until <= booking.ends_at
  } {
    total_used(lab, grant) + total_reserved(lab, grant) <= budget
  }

  history_is_covered(labs, grant, budget)
  totals_add_up(lab, lab.bookings, grant)
}

// So the steps above bill a session as the code does.
pub proof fn a_bill_is_what_was_used(lab: Lab, booking: Booking, session: Session, all: [Session]) {
  require booking.checked_in_at is some(at) and at <= lab.now
  require booking.running_session(lab.now) == session and all == sessions_of(lab.bookings, lab.now)

  claim billing.bill(session, all).minutes == used(lab, booking)
  claim billing.bill(session, all).overrun_minutes == overrun(lab, booking)
}

// The rules aren't true just because no history fits them. In this one, a grant of 60 minutes is
// booked in full, and then runs over by 10.
pub proof fn an_overrun_can_pass_the_budget(booked: Booking) {
  require booked.is_untouched() and booked.grant_id == 1
  require booked.starts_at == Minute(0) and booked.ends_at == Minute(60)

  spec started = Booking { ..booked, checked_in_at: Minute(0) }
  spec finished = Booking {
    ..started,
    checked_out_at: Minute(70),
    billed_minutes: 70,
    overrun_minutes: 10,
  }

  spec labs = [
    Lab { bookings: [], now: Minute(0) },
    Lab { bookings: [booked], now: Minute(0) },
    Lab { bookings: [started], now: Minute(0) },
    Lab { bookings: [started], now: Minute(70) },
    Lab { bookings: [finished], now: Minute(70) },
  ]
  claim is_history(labs, 1, 60) and total_used(labs[4], 1) == 70

  prove is_admitted(labs[0], booked, Balance { budget: 60, used: 0, reserved: 0 })
}

// ## Why it holds
//
// What a booking has used inside its slot, plus what it still reserves, never grows.

spec fn share(lab: Lab, booking: Booking, grant: Int) -> Int {
  if booking.grant_id != grant { return 0 }
  used(lab, booking) - overrun(lab, booking) + reserved(lab, booking)
}

spec fn total_share(lab: Lab, grant: Int) -> Int {
  lab.bookings.sum(booking => share(lab, booking, grant))
}

spec fn is_sound(booking: Booking, now: Minute) -> Bool {
  at = booking.checked_in_at else return booking.checked_out_at is none
  if not booking.starts_at <= at <= now { return false }
  left = booking.checked_out_at else return true
  0 <= (booking.overrun_minutes else 0) <= max(0, Int(left) - Int(booking.ends_at))
}

spec fn is_covered(lab: Lab, grant: Int, budget: Int) -> Bool {
  total_share(lab, grant) <= budget and every booking in lab.bookings { is_sound(booking, lab.now) }
}

proof fn history_is_covered(labs: [Lab], grant: Int, budget: Size) {
  require is_history(labs, grant, budget)

  claim is_covered(labs[labs.size - 1], grant, budget)

  if labs.size > 1 {
    history_is_covered(labs[..labs.size - 1], grant, budget)
    step_is_covered(labs[labs.size - 2], labs[labs.size - 1], grant, budget)
  }
}

proof fn step_is_covered(before: Lab, after: Lab, grant: Int, budget: Int) {
  require is_covered(before, grant, budget) and is_step(before, after, grant, budget)

  claim is_covered(after, grant, budget)

  spec count = before.bookings.size
  shares_never_grow(before, after, grant, count)
  if after.bookings.size > count {
    totals_add_up(before, before.bookings, grant)
    prove total_overrun(before, grant) >= 0
  }
}

spec fn goes_on(before: Lab, after: Lab) -> Bool {
  before.now <= after.now
    and before.bookings.size <= after.bookings.size
    and every i in 0..before.bookings.size {
      is_sound(before.bookings[i], before.now)
        and if before.now == after.now {
          is_fair_change(before, before.bookings[i], after.bookings[i])
        } else {
          after.bookings[i] == before.bookings[i]
        }
    }
}

proof fn shares_never_grow(before: Lab, after: Lab, grant: Int, count: Int) {
  require goes_on(before, after) and 0 <= count <= before.bookings.size

  claim after.bookings[..count].sum(booking => share(after, booking, grant))
    <= before.bookings[..count].sum(booking => share(before, booking, grant))

  if count > 0 {
    shares_never_grow(before, after, grant, count - 1)
    share_never_grows(before, after, grant, count - 1)
  }
}

proof fn share_never_grows(before: Lab, after: Lab, grant: Int, at: Int) {
  require goes_on(before, after) and 0 <= at < before.bookings.size

  claim share(after, after.bookings[at], grant) <= share(before, before.bookings[at], grant)

  // Those ahead of a running session can only stay longer, so its bill can only start later.
  prove if before.bookings[at].status(before.now) is :in_use {
    billed_from(before, before.bookings[at]) <= billed_from(after, before.bookings[at])
  }
}

proof fn totals_add_up(lab: Lab, bookings: [Booking], grant: Int) {
  claim bookings.sum(booking => share(lab, booking, grant))
    == bookings.sum(booking => if booking.grant_id == grant { used(lab, booking) } else { 0 })
      - bookings.sum(booking => if booking.grant_id == grant { overrun(lab, booking) } else { 0 })
      + bookings.sum(booking => if booking.grant_id == grant { reserved(lab, booking) } else { 0 })

  if bookings.size > 0 { totals_add_up(lab, bookings[..bookings.size - 1], grant) }
}
