// Helpers for the tests that run the real server beside an empty database, on a simulated network
// and clock. Each scene starts on 2027-03-01, just after 09:00 UTC.
import json
import sql
import tasks
import time
import server/db { Schema }
import server/scenarios { Reply, TestClient, as_user, checkpoint, move_clock }
import server/test_db
import ./database
import ./main

const admin_token: Str = "the admin's token for tests"

pub fn with_server(scene: fn()) { run(database.Migrations.steps, [], scene) }

// The database starts as an older build left it, with these rows and only the migrations that come
// before that one. The server runs the rest.
pub fn with_upgrade(before: db.Step, inserts: [Sql], scene: fn()) {
  steps = database.Migrations.steps
  count = steps.find_where(step => step.statement() == before.statement())
    else panic("that isn't one of the migrations")
  run(steps[..count], inserts, scene)
}

fn run(steps: [db.Step], inserts: [Sql], scene: fn()) {
  test_db.run(main.main, steps, settings: ["ADMIN_TOKEN={admin_token}"], inserts: inserts, scene)
}

// ## People, instruments and grants

pub fn with_token(name: Str, token: Str) -> TestClient {
  as_user(name).with_header("authorization", "Bearer {token}")
}

pub fn admin() -> TestClient { with_token("admin", admin_token) }

pub data User { id: Int, client: TestClient }

pub fn new_user(name: Str, role: Str = "researcher") -> User {
  body = json.object().text("name", name).text("role", role).finish()
  id = admin().post("/people", body).int_at("id")
  User { id, client: with_token(name, admin().post("/people/{id}/token", "").text_at("token")) }
}

pub fn new_instrument(name: Str) -> Int {
  admin().post("/instruments", json.object().text("name", name).finish()).int_at("id")
}

pub fn new_mode(instrument: Int, name: Str) -> Int {
  body = json.object().text("name", name).finish()
  admin().post("/instruments/{instrument}/modes", body).int_at("id")
}

pub fn new_grant(holder: User, hours: Int) -> Int {
  body = json.object()
    .text("name", "{holder.client.name}'s grant")
    .int("holder_id", holder.id)
    .int("budget_hours", hours)
  admin().post("/grants", body.finish()).int_at("id")
}

pub fn set_budget(grant: Int, hours: Int, by: TestClient = admin()) -> Reply {
  by.put("/grants/{grant}/budget", json.object().int("budget_hours", hours).finish())
}

pub fn User.certify(self, mode: Int) {
  expect admin().put("/people/{@id}/certifications/{mode}", "").status() == 204
}

pub fn User.allow(self, spender: User, grant: Int) {
  expect @client.put("/grants/{grant}/spenders/{spender.id}", "").status() == 204
}

// ## Time

// Returns the RFC 3339 form of a time as these helpers take it. "10:30" is on the scene's first
// day, which is a Monday. "Tue 10:30" and "Wed 10:30" follow it, and "2028 10:30" is a year later.
pub fn timestamp(when: Str) -> Text {
  date = match when[..when.size - 5] {
    "" => "2027-03-01"
    "Tue " => "2027-03-02"
    "Wed " => "2027-03-03"
    "2028 " => "2028-03-01"
    else => panic("the scenes have no such day")
  }

  "{date}T{when.last_bytes(5)}:00.000Z"
}

pub fn time_of_day(minute: Int) -> Text {
  "{(minute / 60).zero_pad(2)}:{(minute % 60).zero_pad(2)}"
}

// Sets the wall clock, forward or back, to that far into the minute.
pub fn set_clock(when: Str, plus: Duration = 10s) {
  wanted = time.parse(timestamp(when)) else panic("that isn't a time of day")
  move_clock(wanted + plus - Moment.from_ms(checkpoint().at))
}

// Sets the wall clock forward, and records that time as the first change of a minute would.
pub fn advance_clock(when: Str) {
  set_clock(when)
  run_sql("update lab_clock set latest = greatest(latest, date_trunc('minute', now()))")
}

// Puts a wrong clock right, and mends the lab's by hand as README.md says.
pub fn mend_clock(when: Str) {
  set_clock(when)
  run_sql("update lab_clock set latest = date_trunc('minute', now())")
}

fn run_sql(statement: sql.Statement) {
  with db.Pool = db.new_pool(), db.Db = test_db.of_scene() { _ = db.must_change(statement) }
}

// ## The lab

// Ann and Bo are both certified for the one mode, and each has a grant to spend. Bo holds his, and
// `holder` holds Ann's.
pub data Lab {
  instrument: Int,
  mode: Int,
  ann: User,
  bo: User,
  holder: User,
  anns_grant: Int,
  bos_grant: Int,
}

// Each grant has that many hours. Ann holds hers, unless `holder` names someone else.
pub fn new_lab(hours: Int = 4, holder: Str? = none) -> Lab {
  instrument = new_instrument("Zeiss")
  mode = new_mode(instrument, "confocal")
  (ann, bo) = (new_user("Ann"), new_user("Bo"))
  for user in [ann, bo] { user.certify(mode) }

  anns_holder = if holder is some(name) { new_user(name) } else { copy ann }
  (anns_grant, bos_grant) = (new_grant(anns_holder, hours), new_grant(bo, hours))
  if holder is not none { anns_holder.allow(ann, anns_grant) }
  Lab { instrument, mode, ann, bo, holder: anns_holder, anns_grant, bos_grant }
}

pub fn with_lab(hours: Int = 4, holder: Str? = none, scene: fn(Lab)) {
  with_server(() => scene(new_lab(hours, holder)))
}

// Adds a second instrument, and returns its mode, for which Ann and Bo are both certified.
pub fn Lab.add_leica(self) -> Int {
  mode = new_mode(new_instrument("Leica"), "STED")
  for user in [@ann, @bo] { user.certify(mode) }
  mode
}

// Adds a third researcher, who is certified for the lab's mode.
pub fn Lab.add_cy(self) -> User {
  cy = new_user("Cy")
  cy.certify(@mode)
  cy
}

// ## Bookings and sessions

pub fn User.book(self, mode: Int, grant: Int, start: Str, end: Str) -> Reply {
  body = json.object()
    .int("mode_id", mode)
    .int("grant_id", grant)
    .text("starts_at", timestamp(start))
    .text("ends_at", timestamp(end))
  @client.post("/bookings", body.finish())
}

// These book on that person's grant, and return the booking's path.
pub fn Lab.book_ann(self, start: Str, end: Str) -> Text {
  path_of(@ann.book(@mode, @anns_grant, start, end))
}

pub fn Lab.book_bo(self, start: Str, end: Str) -> Text {
  path_of(@bo.book(@mode, @bos_grant, start, end))
}

pub fn path_of(booked: Reply) -> Text { "/bookings/{booked.int_at("id")}" }

// These first set the clock to that time.
pub fn User.check_in(self, booking: Str, at: Str) -> Reply {
  set_clock(at)
  @client.post("{booking}/check-in", "")
}

pub fn User.check_out(self, booking: Str, at: Str) -> Reply {
  set_clock(at)
  @client.post("{booking}/check-out", "")
}

// Books that slot, and checks in at its start. Returns the booking's path.
pub fn User.begin(self, mode: Int, grant: Int, start: Str, end: Str) -> Text {
  booking = path_of(@book(mode, grant, start, end))
  expect @check_in(booking, start).status() == 200
  booking
}

// Like `begin`, and then checks out at `left`.
pub fn User.use_slot(self, mode: Int, grant: Int, start: Str, end: Str, left: Str) -> Text {
  booking = @begin(mode, grant, start, end)
  expect @check_out(booking, left).status() == 200
  booking
}

pub fn correction_to(when: Str, reason: Str = "Forgot to check out.") -> Text {
  json.object().text("checked_out_at", timestamp(when)).text("reason", reason).finish()
}

// The admin corrects the booking's check-out.
pub fn correct(booking: Str, to: Str) -> Reply {
  admin().post("{booking}/corrections", correction_to(to))
}

// ## Reading back

// Returns a reply's status, followed by its error's code if it has one.
pub fn outcome(reply: Reply) -> Text {
  if not reply.body.contains(`"code":`) { return "{reply.status()}" }
  "{reply.status()} {reply.text_at("code")}"
}

pub fn status_of(booking: Str) -> Text { admin().get(booking).text_at("status") }

// Returns a finished booking's (billed minutes, overrun minutes).
pub fn bill_of(booking: Reply) -> (Int, Int) {
  (booking.int_at("billed_minutes"), booking.int_at("overrun_minutes"))
}

pub fn saved_bill(booking: Str) -> (Int, Int) { bill_of(admin().get(booking)) }

// Returns a grant's minutes as "budget/used/reserved/available".
pub fn balance_of(grant: Int) -> Text {
  reply = admin().get("/grants/{grant}/balance")
  ["budget", "used", "reserved", "available"]
    .map(part => "{reply.int_at("{part}_minutes")}")
    .join("/")
}

// Returns a grant's report as (used minutes, overrun minutes).
pub fn report_of(grant: Int) -> (Int, Int) {
  reply = admin().get("/grants/{grant}/usage")
  (reply.int_at("used_minutes"), reply.int_at("overrun_minutes"))
}

// Returns a grant's adjustments, newest first, as changes to (billed minutes, overrun minutes).
pub fn adjustments_of(grant: Int) -> List<(Int, Int)> {
  page = json.parse(admin().get("/grants/{grant}/adjustments").body)
  page.at("items").items().map(item => {
    (item.at("billed_minutes_change").int(), item.at("overrun_minutes_change").int())
  })
}

// Returns all that the lab has saved, to show that a request changed nothing.
pub fn saved_rows() -> List<List<Text?>> {
  test_db.rows("""
    select person::text from person
    union all select instrument::text from instrument
    union all select mode::text from mode
    union all select certification::text from certification
    union all select research_grant::text from research_grant
    union all select spender::text from spender
    union all select booking::text from booking
    union all select correction::text from correction
    union all select adjustment::text from adjustment
    union all select latest::text from lab_clock
    order by 1
    """)
}

// ## Races

// These send requests together, and the test is run again for each of a sample of orders. Call
// `advance_clock` first, or it may only be the clock's row that the requests conflict over.
pub fn race(first: fn() -> Reply, second: fn() -> Reply) -> (Reply, Reply) {
  simulate(only: [], () => tasks.all(() => first(), () => second()))
}

pub fn race_many(count: Int, request: concurrent fn(Int) -> Reply) -> List<Reply> {
  simulate(only: [], () => tasks.map_index(count, i => request(i)))
}
