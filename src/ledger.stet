// Adds up a grant's time from its bookings. No total is stored, so none can drift.
import json { Json }
import sql { Row }
import server/db { Tx }
import server/row
import ./access { Grant }
import ./admission { Balance, Minutes }
import ./billing { Bill, Session }
import ./lifecycle { Booking }
import ./minute { Minute }

pub fn balance(edit tx: Tx, grant: Grant, now: Minute) -> Balance {
  Balance {
    budget: grant.budget_hours * 60,
    used: used(edit tx, grant, now),
    reserved: reserved(edit tx, grant, now),
  }
}

// This includes what the sessions that are still running have used so far.
fn used(edit tx: Tx, grant: Grant, now: Minute) -> Minutes {
  rows = access.bookings_of_grant(grant)
  billed =
    row.required(tx.one<Minutes>("select coalesce(sum(billed_minutes), 0)::bigint from {rows}"))
  billed + running(edit tx, grant, now).sum(((_, bill)) => bill.minutes)
}

// A booking reserves the part of its slot that's still to come.
fn reserved(edit tx: Tx, grant: Grant, now: Minute) -> Minutes {
  row.required(tx.one<Minutes>("""
    select coalesce(sum(extract(epoch from ends_at - greatest(starts_at, {now})) / 60), 0)::bigint
    from {access.bookings_of_grant(grant)}
    where canceled_at is null and checked_out_at is null and ends_at > {now}
    """))
}

pub data Usage is Json, Row {
  researcher_id: Int,
  researcher: Text,
  instrument_id: Int,
  instrument: Text,
  used_minutes: Int,
  overrun_minutes: Int,
}

// Splits the balance's `used` by researcher and instrument.
pub fn usage(edit tx: Tx, grant: Grant, now: Minute) -> List<Usage> {
  so_far = running(edit tx, grant, now)
  tx.all<Usage>("""
    select researcher_id, person.name as researcher, instrument_id, instrument.name as instrument,
      coalesce(sum(billed_minutes), 0)::bigint as used_minutes,
      coalesce(sum(overrun_minutes), 0)::bigint as overrun_minutes
    from (
      select researcher_id, instrument_id, billed_minutes, overrun_minutes
      from {access.bookings_of_grant(grant)} where checked_in_at is not null
      union all
      select * from unnest(
        {so_far.map(((booking, _)) => booking.researcher_id)}::bigint[],
        {so_far.map(((booking, _)) => booking.instrument_id)}::bigint[],
        {so_far.map(((_, bill)) => Int(bill.minutes))}::bigint[],
        {so_far.map(((_, bill)) => Int(bill.overrun_minutes))}::bigint[])
    ) bill
    join {access.people()} person on person.id = researcher_id
    join {access.instruments()} instrument on instrument.id = instrument_id
    group by researcher_id, person.name, instrument_id, instrument.name
    order by researcher_id, instrument_id
    """)
}

// Returns the grant's first running session on each instrument, with its bill so far. However many
// others it has there, they've paid nothing yet, as billing.stet proves.
fn running(edit tx: Tx, grant: Grant, now: Minute) -> List<(Booking, Bill)> {
  in_use = tx.all<Booking>("""
    select distinct on (instrument_id) * from {access.bookings_of_grant(grant)}
    where checked_in_at is not null and checked_out_at is null
    order by instrument_id, checked_in_at, id
    """)
  in_use.map(booking => {
    session = booking.running_session(now) else panic("it's in use")
    (booking, bill_so_far(edit tx, session))
  })
}

// Returns the bill that a running session would get if it checked out at its `until`, which is now.
pub fn bill_so_far(edit tx: Tx, session: Session) -> Bill {
  // An earlier session only matters if it was still there when this one checked in.
  earlier = tx.all<Session>("""
    select id, instrument_id, checked_in_at, coalesce(checked_out_at, {session.until}) as until,
      ends_at as booked_end
    from {access.bookings_on(session.instrument_id)}
    where checked_in_at <= {session.checked_in_at}
      and coalesce(checked_out_at, 'infinity') > {session.checked_in_at}
    """)
  billing.bill(session, earlier)
}

// Returns what's needed to bill again as if the booking had checked out at `to`, in the order that
// they checked in. That's the booking, the sessions that were there when it came, and those that
// were there between its two times, since only those minutes change hands. A session that lasted no
// time has no part in any bill, and nothing limits how many there are, so they're left out.
pub fn sessions_to_rebill(edit tx: Tx, booking: Booking, to: Minute, now: Minute) -> List<Booking> {
  until = booking.checked_out_at else now
  (earlier, later) = if to < until { (to, until) } else { (until, to) }
  tx.all<Booking>("""
    select * from {access.bookings_on(booking.instrument_id)}
    where checked_in_at <= {later} and coalesce(checked_out_at, 'infinity') >= {booking.checked_in_at}
      and (checked_in_at <= {booking.checked_in_at} or coalesce(checked_out_at, 'infinity') > {earlier})
      and (id = {booking.id} or checked_out_at is distinct from checked_in_at)
    order by checked_in_at, id
    """)
}

// ## How far a grant may be over its budget

// That's by its overruns, and by the minutes that corrections have added to its sessions.
pub fn allowed_excess(edit tx: Tx, grant: Grant, now: Minute) -> Minutes {
  overrun = usage(edit tx, grant, now).sum(line => line.overrun_minutes)
  added_once_finished = row.required(tx.one<Minutes>("""
    select coalesce(sum(billed_minutes_change), 0)::bigint
    from {access.adjustments_of_grant(grant)} where billed_minutes_change > 0
    """))
  overrun + added_once_finished + added_while_in_use(edit tx, grant)
}

// A session that was in use when one ahead of it was corrected. Its `until` is the time that the
// check-out was moved from.
data Follower is Row { correction_id: Int, session: Session }

// A session in use gets no adjustment, so what it gained is worked out again. It had paid for
// nothing before the check-out that was moved, so that's what it then came to owe up to that time.
fn added_while_in_use(edit tx: Tx, grant: Grant) -> Minutes {
  // As in `running`, only the first can have paid. One that closed in the correction's own minute
  // was in use unless it had been corrected, or got an adjustment.
  followers = tx.all<Follower>("""
    select * from (
      select distinct on (cause.id) cause.id as correction_id, own.id, own.instrument_id,
        own.checked_in_at, coalesce(cause.previous_checked_out_at, cause.made_at) as until,
        own.ends_at as booked_end
      from {access.bookings_of_grant(grant)} own
      join {access.corrected_sessions()} cause on cause.instrument_id = own.instrument_id
        and (cause.checked_in_at, cause.booking_id) < (own.checked_in_at, own.id)
        and cause.made_at
          between own.checked_in_at and coalesce(own.closed_at, own.checked_out_at, 'infinity')
      where not exists (select 1 from {access.corrected_sessions()} ended
        where ended.booking_id = own.id and ended.id < cause.id)
      order by cause.id, own.checked_in_at, own.id) follower
    where checked_in_at < until and not exists (
      select 1 from {access.adjustments_of_grant(grant)} adjusted
      where (adjusted.correction_id, adjusted.booking_id) = (follower.correction_id, follower.id))
    """)

  var total = 0
  for follower in followers {
    total += billing.bill(follower.session, ahead_of(edit tx, follower)).minutes
  }

  total
}

// Returns those that may have been there when it checked in, with their check-outs as its
// correction left them. Where one has been corrected since, that's the next one's previous time.
fn ahead_of(edit tx: Tx, follower: Follower) -> List<Session> {
  session = follower.session
  tx.all<Session>("""
    select id, instrument_id, checked_in_at, ends_at as booked_end, coalesce(
      (select coalesce(later.previous_checked_out_at, later.made_at)
        from {access.corrected_sessions()} later
        where later.booking_id = ahead.id and later.id > {follower.correction_id}
        order by later.id limit 1),
      checked_out_at, {session.until}) as until
    from {access.bookings_on(session.instrument_id)} ahead
    where checked_in_at <= {session.checked_in_at}
      and coalesce(closed_at, checked_out_at, 'infinity') > {session.checked_in_at}
    """)
}
