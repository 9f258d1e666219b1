// Who is calling, and which rows they may reach. A statement takes each table from one of these
// functions, so a handler can't forget the rule.

import error
import json { Json }
import keys
import sql { Row }
import server/auth
import server/db { Tx }
import server/http { MaybeStaff, SignedIn, Staff }
import server/row_ids { Id }
import server/tables
import ./lifecycle { Booking }
import ./minute { Minute }

// ## Callers

// In order of rank, since the library knows a role by its number. Holding a grant isn't a role,
// because anyone may hold one.
pub type Role = researcher | staff
pub Role is Json
pub Role is Row

// The first migration adds this person, who is staff.
const admin_id: Str = "1"

data TokenOwner is Row { id: Int, role: Role }

// The admin's token is a setting. Every other is stored, as its hash.
pub fn sign_in(request: http.SignInRequest, admin_token: keys.Key) -> auth.SignIn<Text> {
  proof = auth.verify_key("ADMIN_TOKEN", request.bearer(), admin_token) catch e {
    return auth.key_unavailable(e)
  }

  if proof is not none {
    return auth.by_proof_lookup(proof, _ => :found(copy admin_id, Int(Role.staff)))
  }

  auth.by_hash(request.bearer(), hash => {
    owner = People.whole().find_by_token<TokenOwner>("token_hash", hash) else return :unknown
    :found("{owner.id}", Int(owner.role))
  })
}

// Returns the id of the person who signed in.
pub fn person_id(caller: SignedIn<Text>) -> Int {
  caller.id.to_int() else panic("sign_in names each caller by their row's id")
}

// ## People

pub type People {}
pub data Person is Json, Row { id: Id<People>, name: Text, role: Role }

People is tables.Unowned {
  name = "person"
  Public = Person
}

pub People is row_ids.Table {
  Key = Int
  fn column() -> row_ids.Column { People.whole().ids_in("id") }
}

pub fn people() -> sql.Rows<Person> { People.readable() }

pub fn people_for_staff(staff: Staff<Text>) -> sql.Writable<People, sql.Everyone> {
  People.whole().for_staff(staff)
}

// ## Instruments and their modes

pub type Instruments {}
pub data Instrument is Json, Row { id: Id<Instruments>, name: Text }

Instruments is tables.Unowned {
  name = "instrument"
  Public = Instrument
}

pub Instruments is row_ids.Table {
  Key = Int
  fn column() -> row_ids.Column { Instruments.whole().ids_in("id") }
}

pub fn instruments() -> sql.Rows<Instrument> { Instruments.readable() }

pub fn instruments_for_staff(staff: Staff<Text>) -> sql.Writable<Instruments, sql.Everyone> {
  Instruments.whole().for_staff(staff)
}

pub type Modes {}
pub data Mode is Json, Row { id: Id<Modes>, instrument_id: Int, name: Text }

Modes is tables.Unowned {
  name = "mode"
  Public = Mode
}

pub Modes is row_ids.Table {
  Key = Int
  fn column() -> row_ids.Column { Modes.whole().ids_in("id") }
}

pub fn modes() -> sql.Rows<Mode> { Modes.readable() }

pub fn modes_for_staff(staff: Staff<Text>) -> sql.Writable<Modes, sql.Everyone> {
  Modes.whole().for_staff(staff)
}

// ## Certifications

pub type Certifications {}
Certifications is tables.Shared { name = "certification" }

pub fn certifications_for_staff(staff: Staff<Text>) -> sql.Writable<Certifications, sql.Everyone> {
  Certifications.whole().for_staff(staff)
}

// Staff may read anyone's, and a researcher only their own.
pub fn certifications_of(user: MaybeStaff<Text>, person: Int) -> sql.Rows<Certifications> {
  if user.staff is none and person != person_id(user.caller) { fail error.forbidden() }
  Certifications.rows().where("person_id = {person}").read_only()
}

// ## Grants and their spenders

pub type BudgetHours = Int where 0 <= it <= 1_000_000

pub type Grants {}

pub data Grant is Json, Row {
  id: Id<Grants>,
  name: Text,
  holder_id: Int,
  budget_hours: BudgetHours,
}

Grants is tables.Shared { name = "research_grant" }

pub Grants is row_ids.Table {
  Key = Int
  fn column() -> row_ids.Column { Grants.whole().ids_in("id") }
}

pub type Spenders {}
Spenders is tables.Shared { name = "spender" }

pub fn grants_for_staff(staff: Staff<Text>) -> sql.Writable<Grants, sql.Everyone> {
  Grants.whole().for_staff(staff)
}

// A grant is seen by its holder, its spenders and staff.
pub fn visible_grants(user: MaybeStaff<Text>) -> sql.Rows<Grants> {
  all = Grants.rows().read_only()
  if user.staff is not none { return all }

  me = person_id(user.caller)
  all.where_any([
    "holder_id = {me}",
    "id in (select spender.grant_id from {Spenders.rows()} where spender.person_id = {me})",
  ])
}

// Shows that the caller holds this grant.
pub check Holder { grant_id: Int }

// Staff aren't let in, since only the holder decides who spends the hours.
pub fn as_holder(edit tx: Tx, user: MaybeStaff<Text>, grant_id: Int) -> Holder {
  grant = error.found(tx.find<Grant>(visible_grants(user), grant_id))
  check_holder(user.caller, grant)
  Holder { grant_id }
}

// Staff may read any grant's report, since they see every booking anyway.
pub fn grant_to_report_on(edit tx: Tx, user: MaybeStaff<Text>, grant_id: Int) -> Grant {
  grant = error.found(tx.find<Grant>(visible_grants(user), grant_id))
  if user.staff is none { check_holder(user.caller, grant) }
  grant
}

fn check_holder(caller: SignedIn<Text>, grant: Grant) {
  if grant.holder_id != person_id(caller) {
    fail error.forbidden("Only the grant's holder may do that.", code: "not_the_holder")
  }
}

pub fn spenders_of(grant: Grant) -> sql.Rows<Spenders> {
  Spenders.rows().where("grant_id = {grant.id}").read_only()
}

pub fn spenders_for_holder(holder: Holder) -> sql.Writable<Spenders, sql.Everyone> {
  Spenders.rows().restrict_to("grant_id = {holder.grant_id}")
}

pub fn add_holder_as_spender(staff: Staff<Text>, grant: Grant) -> sql.Statement {
  spenders = Spenders.whole().for_staff(staff)
  "insert into {spenders} (grant_id, person_id) values ({grant.id}, {grant.holder_id})"
}

// ## Bookings

pub type Bookings {}

Bookings is tables.Shared {
  name = "booking"
  fixed = ["researcher_id", "grant_id", "instrument_id", "mode_id", "starts_at", "ends_at"]
}

pub fn own_bookings(caller: SignedIn<Text>) -> sql.Writable<Bookings, sql.Everyone> {
  Bookings.rows().restrict_to("researcher_id = {person_id(caller)}")
}

// A booking is seen by its researcher, its grant's holder and staff, who may all cancel it or check
// it out.
pub fn visible_bookings(user: MaybeStaff<Text>) -> sql.Writable<Bookings, sql.Everyone> {
  if user.staff is not none { return Bookings.rows() }

  me = person_id(user.caller)
  held = Grants.rows().where("holder_id = {me}")
  Bookings.rows()
    .where_any(["researcher_id = {me}", "grant_id in (select held.id from {held} held)"])
}

// Nobody can start a session in another person's name.
pub fn for_check_in(
  caller: SignedIn<Text>,
  booking: Booking,
) -> sql.Writable<Bookings, sql.Everyone> {
  if booking.researcher_id != person_id(caller) {
    fail error.forbidden("Only the booking's researcher may check in.", code: "not_the_researcher")
  }

  own_bookings(caller)
}

pub fn bookings_for_staff(staff: Staff<Text>) -> sql.Writable<Bookings, sql.Everyone> {
  Bookings.whole().for_staff(staff)
}

pub fn bookings_for_holder(holder: Holder) -> sql.Writable<Bookings, sql.Everyone> {
  Bookings.rows().where("grant_id = {holder.grant_id}")
}

pub data TakenSlot is Json, Row { starts_at: Minute, ends_at: Minute }

// Anyone may see when an instrument is taken, but not by whom.
pub fn taken_slots(instrument_id: Int) -> sql.Rows<TakenSlot> {
  """
    select starts_at, ends_at from {Bookings.rows()}
    where instrument_id = {instrument_id} and canceled_at is null and checked_out_at is null
    """
}

// Every spender's, to add up. package.stet lets only ledger.stet call this.
pub fn bookings_of_grant(grant: Grant) -> sql.Rows<Bookings> {
  Bookings.rows().where("grant_id = {grant.id}").read_only()
}

// Everyone's, to find who was there first. package.stet lets only ledger.stet call this.
pub fn bookings_on(instrument_ids: [Int]) -> sql.Rows<Bookings> {
  Bookings.rows().where("instrument_id = any({instrument_ids})").read_only()
}

// ## The clock

pub type LabClock {}
LabClock is tables.Shared { name = "lab_clock" }

// package.stet lets only clock.stet call this.
pub fn clock() -> sql.Writable<LabClock, sql.Everyone> { LabClock.rows() }
