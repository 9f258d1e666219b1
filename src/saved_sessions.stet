// Sees saved bookings as sessions, says what a correction does to them, and proves who pays where
// they overlap. Nothing here runs.
import ./billing { Session, is_there, pays_for }
import ./lifecycle { Booking }
import ./minute { Minute, end_of_time }

// A booking that hasn't been checked in to is there for no minute at all.
pub spec fn session_of(booking: Booking, now: Minute) -> Session {
  checked_in_at = booking.checked_in_at else Minute(0)
  until = if booking.checked_in_at is none {
    checked_in_at
  } else {
    booking.checked_out_at else now
  }

  Session {
    id: booking.id,
    instrument_id: booking.instrument_id,
    checked_in_at,
    until: max(checked_in_at, until),
    booked_end: booking.ends_at,
  }
}

pub spec fn sessions_of(bookings: [Booking], now: Minute) -> [Session] {
  bookings.map(booking => session_of(booking, now))
}

// ## Bills and corrections

pub spec fn billed_from(booking: Booking, bookings: [Booking], now: Minute) -> Int {
  session = session_of(booking, now)
  min(billing.handover_to(session, sessions_of(bookings, now)), Int(session.until))
}

// Its saved bill is the one that all the sessions' times call for, as those now stand. That doesn't
// depend on the clock, since a session in use outlasts every check-out.
pub spec fn has_right_bill(booking: Booking, bookings: [Booking]) -> Bool {
  left = booking.checked_out_at else return true
  start = billed_from(booking, bookings, end_of_time)
  booking.billed_minutes is some(minutes)
    and minutes == Int(left) - start
    and booking.overrun_minutes is some(over)
    and over == max(0, Int(left) - max(start, Int(booking.ends_at)))
}

// It's the target, or it came no sooner and was there for a minute between the target's two times.
spec fn is_affected(booking: Booking, target: Booking, to: Minute) -> Bool {
  (session, was) = (session_of(booking, end_of_time), session_of(target, end_of_time))
  booking == target
    or (session.instrument_id == was.instrument_id
      and session.checked_in_at >= was.checked_in_at
      and max(session.checked_in_at, min(to, was.until)) < min(session.until, max(to, was.until)))
}

// The target's check-out moves, and nothing else changes but saved bills. Each one that changes or
// is affected comes out right.
pub spec fn is_corrected(
  before: [Booking],
  after: [Booking],
  target: Booking,
  to: Minute,
  now: Minute,
) -> Bool {
  after.size == before.size and every i in 0..before.size {
    is_moved(before[i], after[i], target, to, now)
      and if after[i] != before[i] or is_affected(before[i], target, to) {
        has_right_bill(after[i], after)
      }
  }
}

pub spec fn is_moved(
  was: Booking,
  booking: Booking,
  target: Booking,
  to: Minute,
  now: Minute,
) -> Bool {
  moved = if was == target { was.corrected(to, now) } else { was }
  if moved.checked_out_at is none { return booking == was }
  booking == Booking {
    ..moved,
    billed_from: booking.billed_from,
    billed_minutes: booking.billed_minutes,
    overrun_minutes: booking.overrun_minutes,
  }
}

// ## Who pays for a shared minute

// The database's `check_in_during_slot`.
pub spec fn began_in_its_slot(booking: Booking) -> Bool {
  if booking.checked_in_at is some(at) {
    booking.canceled_at is none and booking.starts_at <= at < booking.ends_at
  } else {
    true
  }
}

// The database's `slot_is_free` lets just one booking hold an instrument in each minute.
spec fn holds(booking: Booking, at: Minute) -> Bool {
  booking.canceled_at is none
    and booking.starts_at <= at < booking.ends_at
    and at < (booking.checked_out_at else booking.ends_at)
}

// Billing goes by who checked in first, and the spec by who ran over. This shows that they agree,
// given only those two constraints. So nobody pays for a minute of their own slot that they had to
// share.
pub proof fn whoever_pays_for_a_shared_minute_has_run_over(
  bookings: [Booking],
  payer: Booking,
  other: Booking,
  now: Minute,
  at: Minute,
) {
  require bookings.has(other)
    and other.id != payer.id
    and other.instrument_id == payer.instrument_id
  require began_in_its_slot(payer) and began_in_its_slot(other)
  require every any_minute: Minute { not (holds(payer, any_minute) and holds(other, any_minute)) }
  require pays_for(session_of(payer, now), sessions_of(bookings, now), at)
  require is_there(session_of(other, now), at)

  claim at >= payer.ends_at

  // The other session came second, in a minute that it held. So the payer's slot was over by then.
  prove holds(other, session_of(other, now).checked_in_at)
}
