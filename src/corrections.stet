// Staff correct a session's check-out, which bills the sessions on its instrument again.
import error
import json { Json }
import server/db { Tx }
import server/http
import server/verbs { Verbs }
import ./access { Login, Staff }
import ./bookings { BookingView }
import ./clock
import ./ledger
import ./lifecycle { Booking, CorrectionRefusal, Status }
import ./minute { Minute }
import ./rebilling

pub fn add_routes(edit router: http.Router<Login>) {
  router.change("POST /bookings/:id/corrections", add_correction)
}

// Postgres can't store a NUL. Refusing it here keeps that 400 ahead of the other refusals.
type Reason = Text
  where it.char_count() <= 500 and not it.is_blank() and not it.contains("\u{0}"),
    "must be 1 to 500 characters, not all white space, and with no NUL"

data NewCorrection is Json { checked_out_at: Minute, reason: Reason }

// No budget is consulted, since a correction goes through even past one.
fn add_correction(staff: Staff, edit tx: Tx, id: Int, new: NewCorrection) -> BookingView {
  booking = error.found(tx.find<Booking>(access.bookings_for_staff(staff), id))
  now = clock.advance(edit tx)
  if booking.correction_refusal(new.checked_out_at, now) is some(refusal) {
    fail explain(refusal, booking.status(now))
  }

  found = ledger.sessions_to_rebill(edit tx, booking, new.checked_out_at, now)
  rebilled = rebilling.rebill(found, booking, new.checked_out_at, now)
  save_correction(edit tx, staff, booking, new, found, rebilled, now)
  corrected = rebilled.first_where(other => other.id == id) else panic("it's among those found")
  bookings.view(corrected, now)
}

fn explain(refusal: CorrectionRefusal, status: Status) -> error.Error {
  match refusal {
    :never_started => bookings.wrong_status(status)
    :out_of_range => error.conflict(
      "The time has to be from the check-in to when the session was closed.",
      code: "{refusal}",
    )
    :unchanged => error.conflict("The session already has that time.", code: "{refusal}")
  }
}

// The database lets the bills change once it has the correction, and adds their adjustments.
fn save_correction(
  edit tx: Tx,
  staff: Staff,
  target: Booking,
  new: NewCorrection,
  before: [Booking],
  after: [Booking],
  now: Minute,
) {
  tx.execute("""
    insert into {access.corrections_for_staff(staff)}
      (booking_id, made_at, staff_id, reason, previous_checked_out_at, checked_out_at)
    values
      ({target.id}, {now}, {staff.id}, {new.reason}, {target.checked_out_at}, {new.checked_out_at})
    """)

  // Whoever gives up minutes is saved first, since `billed_once` is checked at each write. That's
  // the target if it now leaves sooner, and otherwise those behind it.
  rows = access.bookings_for_staff(staff)
  if new.checked_out_at < (target.checked_out_at else now) {
    for i in 0..before.size { tx.save(rows, before[i], after[i]) }
  } else {
    for i in reverse 0..before.size { tx.save(rows, before[i], after[i]) }
  }
}
