// Defines a history of the lab: any series of the steps that the routes can take, while the clock
// isn't mended. The claims in main.stet hold the routes to these steps. Nothing here runs.
import ./admission { Balance, Minutes, Request }
import ./billing { Session }
import ./lifecycle { Booking }
import ./minute { Minute }
import ./saved_sessions { sessions_of }

// Every saved booking, of every grant, at one time, and the correction if that's just been made.
// `budget` is the minutes that the grant in question then has.
pub spec data Lab { bookings: [Booking], now: Minute, budget: Size, correction: Correction? = none }
pub spec data Correction { target: Booking, to: Minute }

// ## A grant's totals
//
// These are the ones that ledger.stet asks the database for.

pub spec fn billed_from(lab: Lab, booking: Booking) -> Int {
  saved_sessions.billed_from(booking, lab.bookings, lab.now)
}

pub spec fn used(lab: Lab, booking: Booking) -> Int {
  match booking.status(lab.now) {
    :finished => booking.billed_minutes else 0
    :in_use => Int(lab.now) - billed_from(lab, booking)
    :booked | :missed | :canceled => 0
  }
}

pub spec fn overrun(lab: Lab, booking: Booking) -> Int {
  match booking.status(lab.now) {
    :finished => booking.overrun_minutes else 0
    :in_use => max(0, Int(lab.now) - max(billed_from(lab, booking), Int(booking.ends_at)))
    :booked | :missed | :canceled => 0
  }
}

pub spec fn reserved(lab: Lab, booking: Booking) -> Int {
  match booking.status(lab.now) {
    :booked | :in_use => max(0, Int(booking.ends_at) - max(Int(booking.starts_at), Int(lab.now)))
    :finished | :missed | :canceled => 0
  }
}

pub spec fn total_used(lab: Lab, grant: Int) -> Int {
  lab.bookings.sum(booking => if booking.grant_id == grant { used(lab, booking) } else { 0 })
}

pub spec fn total_overrun(lab: Lab, grant: Int) -> Int {
  lab.bookings.sum(booking => if booking.grant_id == grant { overrun(lab, booking) } else { 0 })
}

pub spec fn total_reserved(lab: Lab, grant: Int) -> Int {
  lab.bookings.sum(booking => if booking.grant_id == grant { reserved(lab, booking) } else { 0 })
}

// ## What can happen

spec fn time_passes(before: Lab, after: Lab) -> Bool {
  after.bookings == before.bookings and before.now <= after.now
}

// Any number are canceled, checked in to or checked out, and a check-out saves the bill so far.
spec fn bookings_change(before: Lab, after: Lab) -> Bool {
  after.now == before.now
    and after.bookings.size == before.bookings.size
    and every i in 0..before.bookings.size {
      is_fair_change(before, before.bookings[i], after.bookings[i])
    }
}

pub spec fn is_fair_change(lab: Lab, was: Booking, booking: Booking) -> Bool {
  booking == was
    or (was.may_become(booking, lab.now)
      and (booking.checked_out_at is none
        or (booking.billed_minutes is some(minutes)
          and minutes == used(lab, was)
          and booking.overrun_minutes is some(over)
          and over == overrun(lab, was))))
}

// Another grant's booking may be any new one at all.
pub spec fn booking_is_added(before: Lab, after: Lab, grant: Int) -> Bool {
  new = after.bookings.last() else return false
  after.now == before.now
    and after.bookings == before.bookings + [new]
    and new.is_untouched()
    and new.closed_at is none
    and (new.grant_id != grant or any balance: Balance {
      balance.budget == before.budget and is_admitted(before, new, balance)
    })
}

spec fn is_admitted(lab: Lab, new: Booking, balance: Balance) -> Bool {
  request = Request {
    starts_at: new.starts_at,
    ends_at: new.ends_at,
    is_spender: true,
    is_certified: true,
  }

  balance.used == total_used(lab, new.grant_id)
    and balance.reserved == total_reserved(lab, new.grant_id)
    and admission.refusal(request, balance, lab.now) is none
}

pub spec fn check_out_is_corrected(before: Lab, after: Lab) -> Bool {
  Correction { target, to } = after.correction else return false
  after.now == before.now
    and before.bookings.has(target)
    and target.correction_refusal(to, before.now) is none
    and saved_sessions.is_corrected(before.bookings, after.bookings, target, to, before.now)
}

spec fn budget_changes(before: Lab, after: Lab, grant: Int) -> Bool {
  after.now == before.now
    and after.bookings == before.bookings
    and after.correction is none
    and (after.budget >= before.budget or any balance: Balance, overruns: Minutes {
      overruns <= total_overrun(before, grant)
        and is_cut_allowed(before, grant, after.budget, balance, overruns)
    })
}

spec fn is_cut_allowed(lab: Lab, grant: Int, to: Int, balance: Balance, overruns: Minutes) -> Bool {
  balance.budget == lab.budget
    and balance.used == total_used(lab, grant)
    and balance.reserved == total_reserved(lab, grant)
    and to >= balance.lowest_hours(overruns) * 60
}

pub spec fn is_step(before: Lab, after: Lab, grant: Int) -> Bool {
  if after.budget != before.budget { return budget_changes(before, after, grant) }
  if after.correction is not none { return check_out_is_corrected(before, after) }
  time_passes(before, after)
    or bookings_change(before, after)
    or booking_is_added(before, after, grant)
}

pub spec fn is_history(labs: [Lab], grant: Int) -> Bool {
  labs.size > 0
    and labs[0].bookings.is_empty()
    and every i in 1..labs.size { is_step(labs[i - 1], labs[i], grant) }
}

// ## The steps fit the code, and can be taken

// The steps bill a session as the code does.
pub proof fn a_bill_is_what_was_used(lab: Lab, booking: Booking, session: Session, all: [Session]) {
  require booking.checked_in_at is some(at) and at <= lab.now
  require booking.running_session(lab.now) == session and all == sessions_of(lab.bookings, lab.now)

  claim billing.bill(session, all).minutes == used(lab, booking)
  claim billing.bill(session, all).overrun_minutes == overrun(lab, booking)
}

// What's proved of every history isn't true just because there are none. In this one, a grant of 60
// minutes is booked in full, and then runs over by 10.
pub proof fn an_overrun_can_pass_the_budget(booked: Booking) {
  require booked.is_untouched() and booked.closed_at is none and booked.grant_id == 1
  require booked.starts_at == Minute(0) and booked.ends_at == Minute(60)

  spec started = Booking { ..booked, checked_in_at: Minute(0) }
  spec finished = Booking {
    ..started,
    checked_out_at: Minute(70),
    billed_minutes: 70,
    overrun_minutes: 10,
  }

  spec labs = [
    Lab { bookings: [], now: Minute(0), budget: 60 },
    Lab { bookings: [booked], now: Minute(0), budget: 60 },
    Lab { bookings: [started], now: Minute(0), budget: 60 },
    Lab { bookings: [started], now: Minute(70), budget: 60 },
    Lab { bookings: [finished], now: Minute(70), budget: 60 },
  ]
  claim is_history(labs, 1) and total_used(labs[4], 1) == 70

  prove is_admitted(labs[0], booked, Balance { budget: 60, used: 0, reserved: 0 })
}

// Nor is the step for a correction one that can't be taken. Here a session that's been left open is
// ended ten minutes past its slot.
pub proof fn a_correction_can_end_a_session(started: Booking) {
  require started.checked_in_at == Minute(0) and started.ends_at == Minute(60)
  require started.checked_out_at is none and started.closed_at is none

  spec ended = Booking {
    ..started,
    checked_out_at: Minute(70),
    closed_at: Minute(900),
    billed_minutes: 70,
    overrun_minutes: 10,
  }

  spec correction = Correction { target: started, to: Minute(70) }
  claim check_out_is_corrected(
    Lab { bookings: [started], now: Minute(900), budget: 60 },
    Lab { bookings: [ended], now: Minute(900), budget: 60, correction },
  )
}

// Nor is the step for a cut. Here a grant with an hour booked is cut from ten hours to one.
pub proof fn a_budget_can_be_cut(booked: Booking) {
  require booked.is_untouched() and booked.grant_id == 1
  require booked.starts_at == Minute(0) and booked.ends_at == Minute(60)

  spec before = Lab { bookings: [booked], now: Minute(0), budget: 600 }
  claim is_step(before, Lab { ..before, budget: 60 }, 1)

  prove is_cut_allowed(before, 1, 60, Balance { budget: 600, used: 0, reserved: 60 }, 0)
}
