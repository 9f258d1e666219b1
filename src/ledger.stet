// Adds up a grant's time from its bookings. No total is stored, so none can drift. The balance and
// the report both fail with `clock_behind` if they'd have to count a session from the future.
import json { Json }
import sql { Row }
import server/db { Tx }
import server/row
import ./access { Grant }
import ./admission { Balance, Minutes }
import ./billing { Bill }
import ./lifecycle { Booking }
import ./mended_clock
import ./minute { Minute }
import ./neighbors

pub fn balance(edit tx: Tx, grant: Grant, now: Minute) -> Balance {
  Balance {
    budget: grant.budget_hours * 60,
    used: used(edit tx, grant, now),
    reserved: reserved(edit tx, grant, now),
  }
}

// This includes what the sessions that are still running have used so far.
fn used(edit tx: Tx, grant: Grant, now: Minute) -> Minutes {
  rows = access.bookings_of_grant(grant)
  billed =
    row.required(tx.one<Minutes>("select coalesce(sum(billed_minutes), 0)::bigint from {rows}"))
  billed + running(edit tx, grant, now).sum(((_, bill)) => bill.minutes)
}

// A booking reserves the part of its slot that's still to come.
fn reserved(edit tx: Tx, grant: Grant, now: Minute) -> Minutes {
  row.required(tx.one<Minutes>("""
    select coalesce(sum(extract(epoch from ends_at - greatest(starts_at, {now})) / 60), 0)::bigint
    from {access.bookings_of_grant(grant)}
    where canceled_at is null and checked_out_at is null and ends_at > {now}
    """))
}

pub data Usage is Json, Row {
  researcher_id: Int,
  researcher: Text,
  instrument_id: Int,
  instrument: Text,
  used_minutes: Int,
  overrun_minutes: Int,
}

// Splits the balance's `used` by researcher and instrument.
pub fn usage(edit tx: Tx, grant: Grant, now: Minute) -> List<Usage> {
  so_far = running(edit tx, grant, now)
  tx.all<Usage>("""
    select researcher_id, person.name as researcher, instrument_id, instrument.name as instrument,
      coalesce(sum(billed_minutes), 0)::bigint as used_minutes,
      coalesce(sum(overrun_minutes), 0)::bigint as overrun_minutes
    from (
      select researcher_id, instrument_id, billed_minutes, overrun_minutes
      from {access.bookings_of_grant(grant)} where checked_in_at is not null
      union all
      select * from unnest(
        {so_far.map(((booking, _)) => booking.researcher_id)}::bigint[],
        {so_far.map(((booking, _)) => booking.instrument_id)}::bigint[],
        {so_far.map(((_, bill)) => Int(bill.minutes))}::bigint[],
        {so_far.map(((_, bill)) => Int(bill.overrun_minutes))}::bigint[])
    ) bill
    join {access.people()} person on person.id = researcher_id
    join {access.instruments()} instrument on instrument.id = instrument_id
    group by researcher_id, person.name, instrument_id, instrument.name
    order by researcher_id, instrument_id
    """)
}

// Returns the grant's first running session on each instrument, with its bill so far. However many
// others it has there, they've paid nothing yet, as billing.stet proves.
fn running(edit tx: Tx, grant: Grant, now: Minute) -> List<(Booking, Bill)> {
  in_use = tx.all<Booking>("""
    select distinct on (instrument_id) * from {access.bookings_of_grant(grant)}
    where checked_in_at is not null and checked_out_at is null
    order by instrument_id, checked_in_at, id
    """)
  in_use.map(booking => {
    mended_clock.refuse_if_running_ahead(booking, now)
    session = booking.running_session(now) else panic("it's in use")
    (booking, neighbors.bill_so_far(edit tx, session))
  })
}
