// A researcher checks in to a booking and out again, which bills its grant.
import error
import sql
import server/db { Tx }
import server/http
import server/verbs { Verbs }
import ./access { Caller, Login }
import ./api { NoBody }
import ./bookings { BookingView }
import ./clock
import ./lifecycle { Booking }
import ./mended_clock
import ./minute { Minute }
import ./neighbors

pub fn add_routes(edit router: http.Router<Login>) {
  router.change("POST /bookings/:id/check-in", check_in)
  router.change("POST /bookings/:id/check-out", check_out)
}

// This doesn't wait for the last session to check out.
fn check_in(caller: Caller, edit tx: Tx, _: NoBody, id: Int) -> BookingView {
  booking = error.found(tx.find<Booking>(access.visible_bookings(caller), id))
  rows = access.for_check_in(caller, booking)
  now = clock.read(edit tx)
  if not booking.may_check_in(now) {
    status = booking.status(now)
    if status is not :booked { fail bookings.wrong_status(status) }
    fail error.conflict("The booking hasn't started yet.", code: "too_early")
  }

  bookings.check_rights(edit tx, caller, booking)
  started = Booking { ..booking, checked_in_at: now }
  mended_clock.refuse_if_ahead_of_later_bill(edit tx, started, now)
  save_session(edit tx, rows, booking, started, now)
  bookings.view(started, now)
}

// The budget isn't consulted, since an overrun is charged even past it.
fn check_out(caller: Caller, edit tx: Tx, _: NoBody, id: Int) -> BookingView {
  rows = access.visible_bookings(caller)
  booking = error.found(tx.find<Booking>(rows, id))
  now = clock.read(edit tx)
  mended_clock.refuse_if_running_ahead(booking, now)
  session = booking.running_session(now) else fail bookings.wrong_status(booking.status(now))

  bill = neighbors.bill_so_far(edit tx, session)
  finished = Booking { ..booking, checked_out_at: now }.with_bill(bill)
  mended_clock.refuse_if_ahead_of_later_bill(edit tx, finished, now)
  save_session(edit tx, rows, booking, finished, now)
  bookings.view(finished, now)
}

fn save_session(
  edit tx: Tx,
  rows: sql.Writable<access.Bookings, sql.Everyone>,
  before: Booking,
  after: Booking,
  now: Minute,
) {
  proved require before.may_become(after, now)

  claim if succeeds { clock.advance(_, now) returned _ }

  tx.save(rows, before, after)
  clock.advance(edit tx, now)
}
