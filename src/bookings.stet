// Researchers book an instrument's time against a grant, and cancel it.
import error
import format
import json { Json }
import sql
import server/db { Page, Tx }
import server/http { Created }
import server/verbs { Verbs }
import ./access { Caller, Grant, Login, Mode }
import ./admission { Refusal }
import ./api { NoBody, Paging }
import ./clock
import ./ledger
import ./lifecycle { Booking, Status }
import ./minute { Minute }

pub fn add_routes(edit router: http.Router<Login>) {
  router.change("POST /bookings", book)
  router.query("GET /bookings", list_bookings)
  router.query("GET /bookings/:id", show_booking)
  router.change("POST /bookings/:id/cancel", cancel)
}

pub data BookingView is Json { booking: format.Flat<Booking>, status: Status }

pub fn view(booking: Booking, now: Minute) -> BookingView {
  BookingView { booking: format.Flat(booking), status: booking.status(now) }
}

data NewBooking is Json { mode_id: Int, grant_id: Int, starts_at: Minute, ends_at: Minute }

// The transaction is serializable, so what's read here is still true when the booking is saved.
fn book(caller: Caller, edit tx: Tx, new: NewBooking) -> Created<BookingView> {
  found = tx.find<Mode>(access.modes(), new.mode_id)
  mode = error.check_field("mode_id", found, "must be a mode's id")
  grant =
    tx.find<Grant>(access.visible_grants(caller), new.grant_id) else fail explain(:not_a_spender)

  request = admission.Request {
    starts_at: new.starts_at,
    ends_at: new.ends_at,
    is_spender: is_spender(edit tx, caller, new.grant_id),
    is_certified: is_certified(edit tx, caller, new.mode_id),
  }

  now = clock.read(edit tx)
  if admission.refusal(request, ledger.balance(edit tx, grant, now), now) is some(refusal) {
    fail explain(refusal)
  }

  added = save_new(edit tx, caller, grant, mode, new.starts_at, new.ends_at, now)
    else fail error.conflict("Some of that time is booked.", code: "slot_taken")
  Created(view(added, now))
}

fn is_spender(edit tx: Tx, caller: Caller, grant_id: Int) -> Bool {
  tx.one<Int>("select 1 from {access.own_spending(caller)} where grant_id = {grant_id}") is not none
}

fn is_certified(edit tx: Tx, caller: Caller, mode_id: Int) -> Bool {
  certifications = access.certifications_of(caller, caller.id)
  tx.one<Int>("select 1 from {certifications} where mode_id = {mode_id}") is not none
}

// Losing a right cancels the bookings that need it, but not one that a wrong clock showed as
// missed.
pub fn check_rights(edit tx: Tx, caller: Caller, booking: Booking) {
  if not is_spender(edit tx, caller, booking.grant_id) { fail explain(:not_a_spender) }
  if not is_certified(edit tx, caller, booking.mode_id) { fail explain(:not_certified) }
}

// Returns none if the slot is taken, since the only constraint that a new row can conflict with is
// `slot_is_free`.
fn save_new(
  edit tx: Tx,
  caller: Caller,
  grant: Grant,
  mode: Mode,
  starts_at: Minute,
  ends_at: Minute,
  now: Minute,
) -> Booking? {
  claim if succeeds { result is none or clock.advance(_, now) returned _ }

  added = try tx.execute_one<Booking>("""
    insert into {access.own_bookings(caller)}
      (researcher_id, grant_id, instrument_id, mode_id, starts_at, ends_at)
    values ({caller.id}, {grant.id}, {mode.instrument_id}, {mode.id}, {starts_at}, {ends_at})
    on conflict do nothing returning *
    """)
  clock.advance(edit tx, now)
  added
}

fn explain(refusal: Refusal) -> error.Error {
  match refusal {
    :empty_slot => error.bad_request("A booking has to end after it starts.", code: "{refusal}")
    :in_the_past => error.conflict("A booking can't start in the past.", code: "{refusal}")
    :not_a_spender => error.forbidden("You may not spend that grant's hours.", code: "{refusal}")
    :not_certified => error.forbidden("You aren't certified for that mode.", code: "{refusal}")
    :over_budget => error.conflict("The grant can't cover that much time.", code: "{refusal}")
  }
}

data Filter is http.Query {
  grant_id: Int? = none,
  instrument_id: Int? = none,
  in_use: Bool? = none,
}

fn list_bookings(caller: Caller, edit tx: Tx, filter: Filter, paging: Paging) -> Page<BookingView> {
  var rows = access.visible_bookings(caller)
  if filter.grant_id is some(id) { rows = rows.where("grant_id = {id}") }
  if filter.instrument_id is some(id) { rows = rows.where("instrument_id = {id}") }
  if filter.in_use is some(wanted) {
    rows = rows.where("(checked_in_at is not null and checked_out_at is null) = {wanted}")
  }

  page = tx.page<Booking>(rows, "id desc", paging.page())
  now = clock.read(edit tx)
  Page<BookingView> { items: page.items.map(booking => view(booking, now)), next: page.next }
}

fn show_booking(caller: Caller, edit tx: Tx, id: Int) -> BookingView {
  booking = error.found(tx.find<Booking>(access.visible_bookings(caller), id))
  view(booking, clock.read(edit tx))
}

fn cancel(caller: Caller, edit tx: Tx, _: NoBody, id: Int) -> BookingView {
  rows = access.visible_bookings(caller)
  booking = error.found(tx.find<Booking>(rows, id))
  now = clock.read(edit tx)
  if not booking.may_cancel(now) { fail wrong_status(booking.status(now)) }

  save_canceled(edit tx, rows, [booking], now)
  view(Booking { ..booking, canceled_at: now }, now)
}

pub fn wrong_status(status: Status) -> error.Error {
  error.conflict("That can't be done while the booking is {status}.", code: "{status}")
}

// Cancels those of `rows` that could still be checked in to, once the right to them has ended.
pub fn cancel_all(edit tx: Tx, rows: sql.Writable<access.Bookings, sql.Everyone>) {
  claim if succeeds { save_canceled called }
  claim before save_canceled(_, _, chosen, at) {
    last coming_bookings(_, _, at) returned found
      and every booking in found { chosen.has(booking) == booking.may_cancel(at) }
  }

  now = clock.read(edit tx)
  coming = coming_bookings(edit tx, rows, now)
  save_canceled(edit tx, rows, coming.filter(booking => booking.may_cancel(now)), now)
}

// `may_cancel` decides. This keeps out of memory the bookings that reserve nothing, since no budget
// limits how many of those there are.
fn coming_bookings(
  edit tx: Tx,
  rows: sql.Writable<access.Bookings, sql.Everyone>,
  now: Minute,
) -> List<Booking> {
  tx.all<Booking>(
    "select * from {rows} where canceled_at is null and checked_in_at is null and ends_at > {now}"
  )
}

fn save_canceled(
  edit tx: Tx,
  rows: sql.Writable<access.Bookings, sql.Everyone>,
  bookings: [Booking],
  now: Minute,
) {
  proved require every booking in bookings { booking.may_cancel(now) }

  claim if succeeds { clock.advance(_, now) returned _ }

  ids = bookings.map(booking => booking.id)
  tx.execute("update {rows} set canceled_at = {now} where id = any({ids})")
  clock.advance(edit tx, now)
}
