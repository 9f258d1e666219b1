// Adds up a grant's time from its bookings. No total is stored, so none can drift.
import server/db { Tx }
import server/row
import ./access { Grant }
import ./admission { Balance, Minutes }
import ./billing { Bill, Session }
import ./lifecycle { Booking }
import ./minute { Minute }

pub fn balance(edit tx: Tx, grant: Grant, now: Minute) -> Balance {
  Balance {
    budget: grant.budget_hours * 60,
    used: used(edit tx, grant, now),
    reserved: reserved(edit tx, grant, now),
  }
}

// This includes what the sessions that are still running have used so far.
fn used(edit tx: Tx, grant: Grant, now: Minute) -> Minutes {
  rows = access.bookings_of_grant(grant)
  billed =
    row.required(tx.one<Minutes>("select coalesce(sum(billed_minutes), 0)::bigint from {rows}"))
  running = tx.all<Booking>(
    "select * from {rows} where checked_in_at is not null and checked_out_at is null"
  )
  sessions = running.filter_map(booking => booking.running_session(now))
  billed + bills(edit tx, sessions, now).sum(bill => bill.minutes)
}

// A booking reserves the part of its slot that's still to come.
fn reserved(edit tx: Tx, grant: Grant, now: Minute) -> Minutes {
  row.required(tx.one<Minutes>("""
    select coalesce(sum(extract(epoch from ends_at - greatest(starts_at, {now})) / 60), 0)::bigint
    from {access.bookings_of_grant(grant)}
    where canceled_at is null and checked_out_at is null and ends_at > {now}
    """))
}

// Returns the bill that each of these sessions would get if it checked out now.
pub fn bills(edit tx: Tx, running: [Session], now: Minute) -> List<Bill> {
  check_ins = running.map(session => session.checked_in_at)
  first = check_ins.min() else return []
  last = check_ins.max() else return []

  // An earlier session only matters if it was still there when one of these checked in.
  earlier = tx.all<Session>("""
    select id, instrument_id, checked_in_at, coalesce(checked_out_at, {now}) as until,
      ends_at as booked_end
    from {access.bookings_on(running.map(session => session.instrument_id))}
    where checked_in_at <= {last} and coalesce(checked_out_at, 'infinity') > {first}
    """)
  running.map(session => billing.bill(session, earlier))
}
