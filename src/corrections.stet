// Staff correct a session's check-out, which bills the sessions on its instrument again. Those who
// are affected can read what changed.
import error
import json { Json }
import sql { Row }
import server/db { Page, Tx }
import server/http
import server/verbs { Verbs }
import ./access { Caller, Login, Staff }
import ./api { Paging }
import ./bookings { BookingView }
import ./clock
import ./lifecycle { Booking, CorrectionRefusal, Status }
import ./minute { Minute }
import ./neighbors
import ./rebilling { Writes }

pub fn add_routes(edit router: http.Router<Login>) {
  router.change("POST /bookings/:id/corrections", add_correction)
  router.query("GET /bookings/:id/corrections", list_corrections)
  router.query("GET /grants/:id/adjustments", list_adjustments)
}

// Postgres can't store a NUL. Refusing it here keeps that 400 ahead of the other refusals.
type Reason = Text
  where it.char_count() <= 500 and not it.is_blank() and not it.contains("\u{0}"),
    "must be 1 to 500 characters, not all white space, and with no NUL"

data NewCorrection is Json { checked_out_at: Minute, reason: Reason }

// No budget is consulted, since a correction goes through even past one.
fn add_correction(staff: Staff, edit tx: Tx, id: Int, new: NewCorrection) -> BookingView {
  booking = error.found(tx.find<Booking>(access.bookings_for_staff(staff), id))
  now = clock.read(edit tx)
  if booking.correction_refusal(new.checked_out_at, now) is some(refusal) {
    fail explain(refusal, booking.status(now))
  }

  found = neighbors.sessions_to_rebill(edit tx, booking, new.checked_out_at)
  rebilled = rebilling.rebill(found, booking, new.checked_out_at, now)
  writes = rebilling.plan_writes(found, rebilled, booking)
  save_correction(edit tx, staff, new, writes, now)
  bookings.view(writes.corrected, now)
}

fn explain(refusal: CorrectionRefusal, status: Status) -> error.Error {
  match refusal {
    :never_started => bookings.wrong_status(status)
    :out_of_range => error.conflict(
      "The time has to be from the check-in to when the session was closed.",
      code: "{refusal}",
    )
    :unchanged => error.conflict("The session already has that time.", code: "{refusal}")
  }
}

// The record comes first. The database lets the bills change once it has that, and adds their
// adjustments.
fn save_correction(edit tx: Tx, staff: Staff, new: NewCorrection, writes: Writes, now: Minute) {
  claim if succeeds { clock.advance(_, now) returned _ }

  target = writes.target
  tx.execute("""
    insert into {access.corrections_for_staff(staff)}
      (booking_id, made_at, staff_id, reason, previous_checked_out_at, checked_out_at)
    values
      ({target.id}, {now}, {staff.id}, {new.reason}, {target.checked_out_at}, {new.checked_out_at})
    """)

  rows = access.bookings_for_staff(staff)
  save_bills(edit tx, rows, writes.bills_before)
  tx.save(rows, target, writes.corrected)
  save_bills(edit tx, rows, writes.bills_after)
  clock.advance(edit tx, now)
}

// A statement for each bill would be slow, and so would looking each up in one long array.
fn save_bills(edit tx: Tx, rows: sql.Writable<access.Bookings, sql.Everyone>, billed: [Booking]) {
  for batch in billed.chunks(200) {
    ids = batch.map(booking => booking.id)
    starts = batch.map(booking => booking.billed_from)
    minutes = batch.map(booking => booking.billed_minutes)
    overruns = batch.map(booking => booking.overrun_minutes)
    tx.execute("""
      update {rows} set
        billed_from = ({starts}::timestamptz[])[array_position({ids}::bigint[], id)],
        billed_minutes = ({minutes}::bigint[])[array_position({ids}::bigint[], id)],
        overrun_minutes = ({overruns}::bigint[])[array_position({ids}::bigint[], id)]
      where id = any({ids})
      """)
  }
}

// ## The record

data Correction is Row {
  id: Int = 0,  // It only orders the list.
  made_at: Minute,
  staff_id: Int,
  reason: Text,
  previous_checked_out_at: Minute?,  // It's none if the session was in use.
  checked_out_at: Minute,
}

Correction is Json { skip id }

fn list_corrections(caller: Caller, edit tx: Tx, id: Int, paging: Paging) -> Page<Correction> {
  rows = access.corrections_of(edit tx, caller, id)
  tx.page<Correction>(rows, "id desc", paging.page())
}

// The correction behind it may be of a booking that the reader can't see, so it isn't named.
data Adjustment is Row {
  id: Int = 0,  // It only orders the list.
  booking_id: Int,
  made_at: Minute,
  billed_minutes_change: Int,
  overrun_minutes_change: Int,
}

Adjustment is Json { skip id }

// Corrections on two instruments may get their ids out of order, so the time comes first.
fn list_adjustments(caller: Caller, edit tx: Tx, id: Int, paging: Paging) -> Page<Adjustment> {
  rows = access.adjustments_of(edit tx, caller, id)
  tx.page<Adjustment>(rows, "made_at desc, id desc", paging.page())
}
