// Works out what a correction makes of the sessions on its instrument.
import ./billing { Session }
import ./history { sessions_of }
import ./lifecycle { Booking }
import ./minute { Minute, end_of_time }

// Returns each of `found` as it stands once `target` has checked out at `to`. They have to be one
// instrument's sessions, in the order that they checked in.
pub fn rebill(found: [Booking], target: Booking, to: Minute, now: Minute) -> List<Booking> {
  claim history.is_corrected(found, result, target, to, now)

  moved = found.map(booking => if booking == target { booking.corrected(to, now) } else { booking })
  sessions = moved.map(booking => session(booking))
  bills = billing.bill_each(sessions)

  // Those that came before the target only help to bill the rest, and one in use has no bill yet.
  rebilled = List.filled_by(moved.size, i => {
    is_billed = moved[i].checked_out_at is not none and arrival(moved[i]) >= arrival(target)
    if is_billed { moved[i].with_bill(bills[i]) } else { moved[i] }
  })

  prove sessions_of(rebilled, end_of_time) == sessions
  rebilled
}

fn arrival(booking: Booking) -> Minute { booking.checked_in_at else panic("it's a session") }

// One that's in use outlasts every check-out, even one that's later than now.
fn session(booking: Booking) -> Session {
  Session {
    id: booking.id,
    instrument_id: booking.instrument_id,
    checked_in_at: arrival(booking),
    until: booking.checked_out_at else end_of_time,
    booked_end: booking.ends_at,
  }
}
