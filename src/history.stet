// Sees saved bookings as sessions, and proves who pays where they overlap. Nothing here runs.
import ./billing { Session, is_there, pays_for }
import ./lifecycle { Booking }
import ./minute { Minute }

// A booking that hasn't been checked in to is there for no minute at all.
pub spec fn session_of(booking: Booking, now: Minute) -> Session {
  checked_in_at = booking.checked_in_at else Minute(0)
  until = if booking.checked_in_at is none {
    checked_in_at
  } else {
    booking.checked_out_at else now
  }

  Session {
    id: booking.id,
    instrument_id: booking.instrument_id,
    checked_in_at,
    until: max(checked_in_at, until),
    booked_end: booking.ends_at,
  }
}

pub spec fn sessions_of(bookings: [Booking], now: Minute) -> [Session] {
  bookings.map(booking => session_of(booking, now))
}

// ## Who pays for a shared minute

// The database's `check_in_during_slot`.
spec fn began_in_its_slot(booking: Booking) -> Bool {
  if booking.checked_in_at is some(at) {
    booking.canceled_at is none and booking.starts_at <= at < booking.ends_at
  } else {
    true
  }
}

// The database's `slot_is_free` lets just one booking hold an instrument in each minute.
spec fn holds(booking: Booking, at: Minute) -> Bool {
  booking.canceled_at is none
    and booking.starts_at <= at < booking.ends_at
    and at < (booking.checked_out_at else booking.ends_at)
}

// Billing goes by who checked in first, and the spec by who ran over. This shows that they agree,
// given only those two constraints. So nobody pays for a minute of their own slot that they had to
// share.
pub proof fn whoever_pays_for_a_shared_minute_has_run_over(
  bookings: [Booking],
  payer: Booking,
  other: Booking,
  now: Minute,
  at: Minute,
) {
  require bookings.has(other)
    and other.id != payer.id
    and other.instrument_id == payer.instrument_id
  require began_in_its_slot(payer) and began_in_its_slot(other)
  require every any_minute: Minute { not (holds(payer, any_minute) and holds(other, any_minute)) }
  require pays_for(session_of(payer, now), sessions_of(bookings, now), at)
  require is_there(session_of(other, now), at)

  claim at >= payer.ends_at

  // The other session came second, in a minute that it held. So the payer's slot was over by then.
  prove holds(other, session_of(other, now).checked_in_at)
}
