// Mending a clock that had been set forward can leave a session with a time that's later than now.
// These refuse the requests that can't be answered until staff have corrected it, as README.md
// tells them to. A correction is never refused for that, and `Booking.corrected` brings its times
// back.
import error
import server/db { Tx }
import server/row
import ./access
import ./lifecycle { Booking }
import ./minute { Minute }

// A session whose check-in is later than now has no length so far, to bill or to add up.
pub fn refuse_if_running_ahead(booking: Booking, now: Minute) {
  claim fails == booking.is_running_ahead_of_clock(now)

  if booking.is_running_ahead_of_clock(now) { fail clock_behind() }
}

// If a session behind this one has been billed up to a time that's later than now, a check-in or a
// check-out could make that bill wrong, and only a correction may change it.
pub fn refuse_if_ahead_of_later_bill(edit tx: Tx, booking: Booking, now: Minute) {
  // The first two tests just say `checked_out_at > now`, but in the terms of the index
  // `session_by_end`, so that they read neither past sessions nor the running ones, which it has at
  // infinity. It only has the rows where `checked_in_at is not null`.
  later_bills = row.required(tx.one<Int>("""
    select count(*) from {access.bookings_on(booking.instrument_id)}
    where coalesce(checked_out_at, 'infinity') > {now}
      and coalesce(checked_out_at, 'infinity') < 'infinity' and checked_in_at < checked_out_at
      and (checked_in_at, id) > ({booking.checked_in_at}, {booking.id}) and checked_in_at is not null
    """))
  if later_bills > 0 { fail clock_behind() }
}

fn clock_behind() -> error.Error {
  error.conflict(
    "A session has a time that's later than now, and staff have to correct it first.",
    code: "clock_behind",
  )
}
