// Works out what a correction makes of the sessions on its instrument, and what it has to write.
import ./billing { Session }
import ./lifecycle { Booking }
import ./minute { Minute, end_of_time }
import ./saved_sessions { sessions_of }

// Returns each of `found` as it stands once `target` has checked out at `to`. They have to be one
// instrument's sessions, in the order that they checked in.
pub fn rebill(found: [Booking], target: Booking, to: Minute, now: Minute) -> List<Booking> {
  claim saved_sessions.is_corrected(found, result, target, to, now)

  moved = found.map(booking => if booking == target { booking.corrected(to, now) } else { booking })
  sessions = moved.map(booking => session(booking))
  bills = billing.bill_each(sessions)

  // Those that came before the target only help to bill the rest, and one in use has no bill yet.
  rebilled = List.filled_by(moved.size, i => {
    is_billed = moved[i].checked_out_at is not none and arrival(moved[i]) >= arrival(target)
    if is_billed { moved[i].with_bill(bills[i]) } else { moved[i] }
  })

  prove sessions_of(rebilled, end_of_time) == sessions
  rebilled
}

// A correction's writes to the bookings. It saves `bills_before`, then changes `target` to
// `corrected`, and then saves `bills_after`.
pub data Writes {
  bills_before: List<Booking>,
  target: Booking,
  corrected: Booking,
  bills_after: List<Booking>,
}

// `rebilled` is what `rebill` made of `found`. Whoever gives up minutes is saved first, since the
// database checks `billed_once` at each write.
pub fn plan_writes(found: [Booking], rebilled: [Booking], target: Booking) -> Writes {
  require found.size == rebilled.size

  claim result.target == target
  claim result.corrected.id == target.id and rebilled.has(result.corrected)
  claim result.bills_before + result.bills_after == changed_bills(found, rebilled, target)

  corrected = rebilled.first_where(booking => booking.id == target.id) else panic("it was found")
  others = changed_bills(found, rebilled, target)
  if departure(corrected) < departure(target) {
    Writes { bills_before: [], target, corrected, bills_after: others }
  } else {
    Writes { bills_before: others, target, corrected, bills_after: [] }
  }
}

// Leaves out the target's own.
fn changed_bills(found: [Booking], rebilled: [Booking], target: Booking) -> List<Booking> {
  require found.size == rebilled.size

  claim every booking in result { rebilled.has(booking) }
  claim every i in 0..found.size {
    rebilled[i] == found[i] or rebilled[i].id == target.id or result.has(rebilled[i])
  }

  var changed = List<Booking>()
  for i, booking in rebilled {
    if booking.id != target.id and booking != found[i] { changed.push(booking) }
  }

  changed
}

fn arrival(booking: Booking) -> Minute { booking.checked_in_at else panic("it's a session") }

// One that's in use outlasts every check-out, even one that's later than now.
fn departure(booking: Booking) -> Minute { booking.checked_out_at else end_of_time }

fn session(booking: Booking) -> Session {
  Session {
    id: booking.id,
    instrument_id: booking.instrument_id,
    checked_in_at: arrival(booking),
    until: departure(booking),
    booked_end: booking.ends_at,
  }
}
