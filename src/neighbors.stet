// Finds the other sessions on an instrument that bear on a bill, whoever's they are.
//
// These write a session's end as `coalesce(checked_out_at, 'infinity')`, since one in use hasn't
// left yet, and that's what the index `session_by_end` has.
import server/db { Tx }
import ./access
import ./billing { Bill, Session }
import ./lifecycle { Booking }
import ./minute { Minute }

// Returns the bill that a running session would get if it checked out at its `until`, which is now.
pub fn bill_so_far(edit tx: Tx, session: Session) -> Bill {
  // An earlier session only matters if it was still there when this one checked in.
  earlier = tx.all<Session>("""
    select id, instrument_id, checked_in_at, coalesce(checked_out_at, {session.until}) as until,
      ends_at as booked_end
    from {access.bookings_on(session.instrument_id)}
    where checked_in_at <= {session.checked_in_at}
      and coalesce(checked_out_at, 'infinity') > {session.checked_in_at}
    """)
  billing.bill(session, earlier)
}

// Returns what's needed to bill again as if the booking had checked out at `to`, in the order that
// they checked in. That's the booking, the sessions that were there when it came, and those that
// were there between its two times, since only those minutes change hands. A session that lasted no
// time has no part in any bill, and nothing limits how many there are, so they're left out.
pub fn sessions_to_rebill(edit tx: Tx, booking: Booking, to: Minute) -> List<Booking> {
  until = booking.checked_out_at else minute.end_of_time
  (earlier, later) = if to < until { (to, until) } else { (until, to) }
  tx.all<Booking>("""
    select * from {access.bookings_on(booking.instrument_id)}
    where checked_in_at <= {later} and coalesce(checked_out_at, 'infinity') >= {booking.checked_in_at}
      and (checked_in_at <= {booking.checked_in_at} or coalesce(checked_out_at, 'infinity') > {earlier})
      and (id = {booking.id} or checked_out_at is distinct from checked_in_at)
    order by checked_in_at, id
    """)
}
