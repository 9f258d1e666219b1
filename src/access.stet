// Who is calling, and which rows they may reach. A statement takes each table from one of these
// functions, so a handler can't forget the rule.

import error
import json { Json }
import keys
import sql { Row }
import server/auth
import server/db { Tx }
import server/http
import server/row_ids { Id }
import server/tables
import server/verbs
import ./lifecycle { Booking }
import ./minute { Minute }

// ## Callers

// In order of rank, since the library knows a role by its number. Holding a grant isn't a role,
// because anyone may hold one.
pub type Role = researcher | staff
pub Role is Json
pub Role is Row

// The first migration adds this person, who is staff.
const admin_id = 1

// Whose token a request came with. `token_hash` is none for the admin's, which isn't stored.
pub type Login { person_id: Int, token_hash: [u8; 32]? }

data TokenOwner is Row { id: Int, role: Role }

// The admin's token is a setting. Every other is stored, as its hash.
pub fn sign_in(request: http.SignInRequest, admin_token: keys.Key) -> auth.SignIn<Login> {
  proof = auth.verify_key("ADMIN_TOKEN", request.bearer(), admin_token) catch e {
    return auth.key_unavailable(e)
  }

  if proof is not none {
    admin = Login { person_id: admin_id, token_hash: none }
    return auth.by_proof_lookup_with_id(proof, _ => :found(admin, Int(Role.staff)), account_id)
  }

  auth.by_hash_with_id(request.bearer(), hash => find_login(hash), account_id)
}

fn find_login(hash: [u8; 32]) -> auth.LookupResult<Login> {
  owner = People.whole().find_by_token<TokenOwner>("token_hash", hash) else return :unknown
  :found(Login { person_id: owner.id, token_hash: hash }, Int(owner.role))
}

fn account_id(login: Login) -> Text { "{login.person_id}" }

// A token can be replaced between `sign_in` and the handler, so it's looked up again in the
// handler's own transaction. package.stet lets no route take the library's callers, which skip
// this.
fn check_token(edit tx: Tx, login: Login) {
  hash = login.token_hash else return
  if tx.one<Int>("select id from {People.whole().shared()} where token_hash = {hash}") is none {
    fail error.new(401, "That token has been replaced.")
  }
}

// Anyone whose token still works, whether or not they're staff.
pub check Caller { pub readonly id: Int, staff: http.Staff<Login>? }

pub Caller is verbs.Caller<Login> {
  checks = ["current_token"]
  fn admit(take by: http.MaybeStaff<Login>, _given: (), edit tx: Tx) -> Caller {
    check_token(edit tx, by.caller.id)
    Caller { id: by.caller.id.person_id, staff: by.staff }
  }
}

// A member of staff whose token still works.
pub check Staff { pub readonly id: Int, verified: http.Staff<Login> }

pub Staff is verbs.Caller<Login> {
  checks = ["current_token"]
  fn admit(take by: http.Staff<Login>, _given: (), edit tx: Tx) -> Staff {
    check_token(edit tx, by.id)
    Staff { id: by.id.person_id, verified: by }
  }
}

// ## People

pub type People {}
pub data Person is Json, Row { id: Id<People>, name: Text, role: Role }

People is tables.Unowned {
  name = "person"
  Public = Person
}

pub People is row_ids.Table {
  Key = Int
  fn column() -> row_ids.Column { People.whole().ids_in("id") }
}

pub fn people() -> sql.Rows<Person> { People.readable() }

pub fn people_for_staff(staff: Staff) -> sql.Writable<People, sql.Everyone> {
  People.whole().for_staff(staff.verified)
}

// ## Instruments and their modes

pub type Instruments {}
pub data Instrument is Json, Row { id: Id<Instruments>, name: Text }

Instruments is tables.Unowned {
  name = "instrument"
  Public = Instrument
}

pub Instruments is row_ids.Table {
  Key = Int
  fn column() -> row_ids.Column { Instruments.whole().ids_in("id") }
}

pub fn instruments() -> sql.Rows<Instrument> { Instruments.readable() }

pub fn instruments_for_staff(staff: Staff) -> sql.Writable<Instruments, sql.Everyone> {
  Instruments.whole().for_staff(staff.verified)
}

pub type Modes {}
pub data Mode is Json, Row { id: Id<Modes>, instrument_id: Int, name: Text }

Modes is tables.Unowned {
  name = "mode"
  Public = Mode
}

pub Modes is row_ids.Table {
  Key = Int
  fn column() -> row_ids.Column { Modes.whole().ids_in("id") }
}

pub fn modes() -> sql.Rows<Mode> { Modes.readable() }

pub fn modes_for_staff(staff: Staff) -> sql.Writable<Modes, sql.Everyone> {
  Modes.whole().for_staff(staff.verified)
}

// ## Certifications

pub type Certifications {}
Certifications is tables.Shared { name = "certification" }

pub fn certifications_for_staff(staff: Staff) -> sql.Writable<Certifications, sql.Everyone> {
  Certifications.whole().for_staff(staff.verified)
}

// Staff may read anyone's, and a researcher only their own.
pub fn certifications_of(caller: Caller, person: Int) -> sql.Rows<Certifications> {
  if caller.staff is none and person != caller.id { fail error.forbidden() }
  Certifications.rows().where("person_id = {person}").read_only()
}

// ## Grants and their spenders

pub type BudgetHours = Int where 0 <= it <= 1_000_000

pub type Grants {}

pub data Grant is Json, Row {
  id: Id<Grants>,
  name: Text,
  holder_id: Int,
  budget_hours: BudgetHours,
}

Grants is tables.Shared {
  name = "research_grant"
  fixed = ["name", "holder_id"]
}

pub Grants is row_ids.Table {
  Key = Int
  fn column() -> row_ids.Column { Grants.whole().ids_in("id") }
}

pub type Spenders {}
Spenders is tables.Shared { name = "spender" }

pub fn grants_for_staff(staff: Staff) -> sql.Writable<Grants, sql.Everyone> {
  Grants.whole().for_staff(staff.verified)
}

// A grant is seen by its holder, its spenders and staff.
pub fn visible_grants(caller: Caller) -> sql.Rows<Grants> {
  all = Grants.rows().read_only()
  if caller.staff is not none { return all }

  all.where_any([
    "holder_id = {caller.id}",
    "id in (select spender.grant_id from {Spenders.rows()} where spender.person_id = {caller.id})",
  ])
}

// Shows that the caller holds this grant.
pub check Holder { grant_id: Int }

// Staff aren't let in, since only the holder decides who spends the hours.
pub fn as_holder(edit tx: Tx, caller: Caller, grant_id: Int) -> Holder {
  grant = error.found(tx.find<Grant>(visible_grants(caller), grant_id))
  check_holder(caller, grant)
  Holder { grant_id }
}

// Staff may read any grant's report, since they see every booking anyway.
pub fn grant_to_report_on(edit tx: Tx, caller: Caller, grant_id: Int) -> Grant {
  grant = error.found(tx.find<Grant>(visible_grants(caller), grant_id))
  if caller.staff is none { check_holder(caller, grant) }
  grant
}

fn check_holder(caller: Caller, grant: Grant) {
  if grant.holder_id != caller.id {
    fail error.forbidden("Only the grant's holder may do that.", code: "not_the_holder")
  }
}

pub fn spenders_of(grant: Grant) -> sql.Rows<Spenders> {
  Spenders.rows().where("grant_id = {grant.id}").read_only()
}

pub fn own_spending(caller: Caller) -> sql.Rows<Spenders> {
  Spenders.rows().where("person_id = {caller.id}").read_only()
}

pub fn spenders_for_holder(holder: Holder) -> sql.Writable<Spenders, sql.Everyone> {
  Spenders.rows().restrict_to("grant_id = {holder.grant_id}")
}

pub fn add_holder_as_spender(staff: Staff, grant: Grant) -> sql.Statement {
  spenders = Spenders.whole().for_staff(staff.verified)
  "insert into {spenders} (grant_id, person_id) values ({grant.id}, {grant.holder_id})"
}

// ## Bookings

pub type Bookings {}

Bookings is tables.Shared {
  name = "booking"
  fixed = ["researcher_id", "grant_id", "instrument_id", "mode_id", "starts_at", "ends_at"]
}

pub fn own_bookings(caller: Caller) -> sql.Writable<Bookings, sql.Everyone> {
  Bookings.rows().restrict_to("researcher_id = {caller.id}")
}

// A booking is seen by its researcher, its grant's holder and staff, who may all cancel it or check
// it out.
pub fn visible_bookings(caller: Caller) -> sql.Writable<Bookings, sql.Everyone> {
  if caller.staff is not none { return Bookings.rows() }

  held = Grants.rows().where("holder_id = {caller.id}")
  Bookings.rows()
    .where_any(["researcher_id = {caller.id}", "grant_id in (select held.id from {held} held)"])
}

// Nobody can start a session in another person's name.
pub fn for_check_in(caller: Caller, booking: Booking) -> sql.Writable<Bookings, sql.Everyone> {
  if booking.researcher_id != caller.id {
    fail error.forbidden("Only the booking's researcher may check in.", code: "not_the_researcher")
  }

  own_bookings(caller)
}

pub fn bookings_for_staff(staff: Staff) -> sql.Writable<Bookings, sql.Everyone> {
  Bookings.whole().for_staff(staff.verified)
}

pub fn bookings_for_holder(holder: Holder) -> sql.Writable<Bookings, sql.Everyone> {
  Bookings.rows().where("grant_id = {holder.grant_id}")
}

pub data TakenSlot is Json, Row { starts_at: Minute, ends_at: Minute }

// Anyone may see when an instrument is taken, but not by whom.
pub fn taken_slots(instrument_id: Int) -> sql.Rows<TakenSlot> {
  """
    select starts_at, ends_at from {Bookings.rows()}
    where instrument_id = {instrument_id} and canceled_at is null and checked_out_at is null
    """
}

// Every spender's, to add up. package.stet lets only ledger.stet call this.
pub fn bookings_of_grant(grant: Grant) -> sql.Rows<Bookings> {
  Bookings.rows().where("grant_id = {grant.id}").read_only()
}

// Everyone's, to find who was there first. package.stet says which modules may call this.
pub fn bookings_on(instrument_id: Int) -> sql.Rows<Bookings> {
  Bookings.rows().where("instrument_id = {instrument_id}").read_only()
}

// ## Corrections and adjustments

pub type Corrections {}
Corrections is tables.Shared { name = "correction" }

pub fn corrections_for_staff(staff: Staff) -> sql.Writable<Corrections, sql.Everyone> {
  Corrections.whole().for_staff(staff.verified)
}

// A booking's corrections are seen by those who see the booking.
pub fn corrections_of(edit tx: Tx, caller: Caller, booking_id: Int) -> sql.Rows<Corrections> {
  _ = error.found(tx.find<Booking>(visible_bookings(caller), booking_id))
  Corrections.rows().where("booking_id = {booking_id}").read_only()
}

// Only the database writes these.
pub type Adjustments {}
Adjustments is tables.Shared { name = "adjustment" }

// A grant's adjustments are seen by those who may read its report.
pub fn adjustments_of(edit tx: Tx, caller: Caller, grant_id: Int) -> sql.Rows<Adjustments> {
  grant = grant_to_report_on(edit tx, caller, grant_id)
  Adjustments.rows().where("grant_id = {grant.id}").read_only()
}

// ## The clock

pub type LabClock {}
LabClock is tables.Shared { name = "lab_clock" }

// package.stet lets only clock.stet call this.
pub fn clock() -> sql.Writable<LabClock, sql.Everyone> { LabClock.rows() }
