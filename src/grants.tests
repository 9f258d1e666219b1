import server/scenarios
import server/test_db
import ./database/replaced
import ./scene {
  Lab, adjustments_of, admin, balance_of, correct, new_grant, new_user, outcome, saved_bill,
  set_budget, set_clock, with_lab, with_server, with_upgrade,
}

with scenarios

test "only staff set up a grant, for a real person and with a budget that's in range" {
  with_server(() => {
    hal = new_user("Hal")
    grant = `{"name":"R01","holder_id":2,"budget_hours":10}`
    expect hal.client.post("/grants", grant).status() == 403
    expect admin().post("/grants", grant.replace(":2", ":99")).text_at("field") == "holder_id"
    expect admin().post("/grants", grant.replace(":10", ":-1")).status() == 400
    expect admin().post("/grants", grant.replace(":10", ":1000001")).status() == 400
    expect admin().post("/grants", grant).status() == 201
    expect hal.client.get("/grants").json_at("items")
      == `[{"id":1,"name":"R01","holder_id":2,"budget_hours":10}]`
    expect hal.client.get("/grants/1/spenders").json_at("items") == `[{"person_id":2}]`
  })
}

test "only the holder chooses the spenders, who can then see the grant" {
  with_server(() => {
    (hal, ann, bo) = (new_user("Hal"), new_user("Ann"), new_user("Bo"))
    spenders = "/grants/{new_grant(hal, hours: 10)}/spenders"
    expect ann.client.get("/grants").int_at("items.size") == 0
    expect ann.client.get(spenders).status() == 404
    expect ann.client.put("{spenders}/{ann.id}", "").status() == 404
    expect outcome(admin().put("{spenders}/{ann.id}", "")) == "403 not_the_holder"

    for _ in 0..2 {
      expect hal.client.put("{spenders}/{ann.id}", "").status() == 204
    }

    expect hal.client.put("{spenders}/99", "").status() == 404
    expect ann.client.get(spenders).int_at("items.size") == 2
    expect outcome(ann.client.put("{spenders}/{bo.id}", "")) == "403 not_the_holder"
    expect outcome(ann.client.delete("{spenders}/{hal.id}")) == "403 not_the_holder"

    expect hal.client.delete("{spenders}/{ann.id}").status() == 204
    expect hal.client.delete("{spenders}/{ann.id}").status() == 404
    expect ann.client.get("/grants").int_at("items.size") == 0
  })
}

test "removing a spender from one grant leaves them on the holder's others" {
  with_server(() => {
    hal = new_user("Hal")
    (first, second) = (new_grant(hal, hours: 1), new_grant(hal, hours: 1))
    expect hal.client.delete("/grants/{first}/spenders/{hal.id}").status() == 204
    expect hal.client.get("/grants/{first}/spenders").int_at("items.size") == 0
    expect hal.client.get("/grants/{second}/spenders").int_at("items.size") == 1
  })
}

// ## Changing a budget

fn try_to_book(lab: Lab, start: Str, end: Str) -> Text {
  outcome(lab.ann.book(lab.mode, lab.anns_grant, start, end))
}

test "a raised budget counts at once, and for that grant alone" {
  with_lab(hours: 10, holder: "Hal", lab => {
    (grant, other) = (lab.anns_grant, new_grant(lab.holder, hours: 10))
    _ = lab.book_ann("Tue 08:00", "Tue 18:00")
    expect try_to_book(lab, "Tue 18:00", "Tue 19:00") == "409 over_budget"

    raised = set_budget(grant, 15)
    expect raised.status() == 200
    expect raised.body == `{"id":1,"name":"Hal's grant","holder_id":4,"budget_hours":15}`
    expect lab.ann.client.get("/grants").json_at("items.0") == raised.body
    expect balance_of(grant) == "900/0/600/300"
    expect try_to_book(lab, "Tue 18:00", "Tue 23:00") == "201"
    expect try_to_book(lab, "Tue 23:00", "Tue 23:01") == "409 over_budget"
    expect balance_of(other) == "600/0/0/600"
  })
}

test "a budget that was mistyped can be cut, and its bookings stand" {
  with_lab(hours: 400, holder: "Hal", lab => {
    _ = lab.ann.use_slot(lab.mode, lab.anns_grant, "09:00", "11:00", left: "11:00")
    coming = lab.book_ann("Tue 09:00", "Tue 12:00")
    expect set_budget(lab.anns_grant, 40).status() == 200
    expect balance_of(lab.anns_grant) == "2400/120/180/2100"
    expect lab.ann.check_in(coming, "Tue 09:00").status() == 200
  })
}

test "a grant that has run over can be raised in steps, and its bill stays as it was" {
  with_lab(hours: 2, holder: "Hal", lab => {
    grant = lab.anns_grant
    session = lab.ann.use_slot(lab.mode, lab.anns_grant, "09:00", "11:00", left: "14:00")
    expect balance_of(grant) == "120/300/0/-180"

    expect set_budget(grant, 4).status() == 200 and balance_of(grant) == "240/300/0/-60"
    expect try_to_book(lab, "15:00", "16:00") == "409 over_budget"
    expect set_budget(grant, 6).status() == 200 and balance_of(grant) == "360/300/0/60"
    expect try_to_book(lab, "15:00", "16:00") == "201"
    expect saved_bill(session) == (300, 180) and adjustments_of(grant) == []
  })
}

test "a new budget is whole hours from none to a million, and is all that the body may have" {
  with_lab(hours: 10, holder: "Hal", lab => {
    for hours in [0, 1_000_000, 1_000_000] {
      reply = set_budget(lab.anns_grant, hours)
      expect (reply.status(), reply.int_at("budget_hours")) == (200, hours)
    }

    for body in [
      `{"budget_hours":-1}`,
      `{"budget_hours":1000001}`,
      `{"budget_hours":1.5}`,
      `{}`,
      `{"budget_hours":5,"holder_id":2}`,
      `{"budget_hours":5,"name":"R01"}`,
    ] {
      expect admin().put("/grants/{lab.anns_grant}/budget", body).status() == 400
    }

    expect balance_of(lab.anns_grant) == "60000000/0/0/60000000"
  })
}

test "a change of budget is refused for its caller, then its body, and then its grant" {
  with_lab(hours: 10, holder: "Hal", lab => {
    for user in [lab.holder, lab.ann, lab.bo] {
      for grant in [lab.anns_grant, 99] {
        for hours in [20, -1] {
          expect set_budget(grant, hours, by: user.client).status() == 403
        }
      }
    }

    expect (set_budget(99, 20).status(), set_budget(99, -1).status()) == (404, 400)
    expect balance_of(lab.anns_grant) == "600/0/0/600"
  })
}

test "a change of budget that's sent again gets its first reply, and doesn't undo a later one" {
  with_lab(hours: 10, holder: "Hal", lab => {
    client = admin().with_header("idempotency-key", "budget-1")
    first = set_budget(lab.anns_grant, 20, by: client)
    expect set_budget(lab.anns_grant, 30).status() == 200
    again = set_budget(lab.anns_grant, 20, by: client)
    expect (again.status(), again.body, again.int_at("budget_hours")) == (200, first.body, 20)
    expect balance_of(lab.anns_grant) == "1800/0/0/1800"
  })
}

fn expect_refused(grant: Int, hours: Int, lowest: Int) {
  before = balance_of(grant)
  refused = set_budget(grant, hours)
  expect outcome(refused) == "409 below_commitments" and balance_of(grant) == before
  expect refused.text_at("error").ends_with("at least {lowest}.")
}

// Cuts the budget to `hours`, having seen that one fewer is refused and changes nothing.
fn cut_to_lowest(grant: Int, hours: Int) {
  expect_refused(grant, hours - 1, lowest: hours)
  expect set_budget(grant, hours).status() == 200
}

test "a budget can't be cut below what's booked, until that's canceled or has passed unused" {
  with_lab(hours: 10, holder: "Hal", lab => {
    (_, unwanted) = (lab.book_ann("10:00", "13:00"), lab.book_ann("14:00", "14:01"))
    cut_to_lowest(lab.anns_grant, 4)
    _ = admin().post("{unwanted}/cancel", "")
    cut_to_lowest(lab.anns_grant, 3)
    set_clock("11:00")
    cut_to_lowest(lab.anns_grant, 2)
    expect try_to_book(lab, "14:00", "14:01") == "409 over_budget"
  })
}

test "a cut may leave a grant over by its overruns, even one that's still going on" {
  with_lab(hours: 10, holder: "Hal", lab => {
    session = lab.book_ann("09:00", "11:00")
    _ = lab.ann.check_in(session, "09:00")
    set_clock("14:00")
    if each(true, false) { _ = lab.ann.check_out(session, "14:00") }
    cut_to_lowest(lab.anns_grant, 2)
    expect balance_of(lab.anns_grant) == "120/300/0/-180"
  })
}

test "the lowest budget is rounded up to whole hours" {
  with_lab(hours: 10, holder: "Hal", lab => {
    _ = lab.ann.use_slot(lab.mode, lab.anns_grant, "09:00", "10:30", left: "14:00")
    expect balance_of(lab.anns_grant) == "600/300/0/300"
    cut_to_lowest(lab.anns_grant, 2)
    expect balance_of(lab.anns_grant) == "120/300/0/-180"
  })
}

test "correcting a check-out and undoing that earns no room for a cut" {
  with_lab(hours: 10, holder: "Hal", lab => {
    _ = lab.book_ann("Wed 09:00", "Wed 17:00")
    session = lab.ann.use_slot(lab.mode, lab.anns_grant, "09:00", "11:00", left: "Tue 06:00")
    for _ in 0..2 {
      expect balance_of(lab.anns_grant) == "600/1260/480/-1140"
      for hours in [9, 0] { expect_refused(lab.anns_grant, hours, lowest: 10) }
      expect correct(session, "11:00").status() == 200
      expect balance_of(lab.anns_grant) == "600/120/480/0"
      for hours in [9, 0] { expect_refused(lab.anns_grant, hours, lowest: 10) }
      expect correct(session, "Tue 06:00").status() == 200
    }
  })
}

test "a grant that a correction has taken past its budget can keep that budget, but not be cut" {
  with_lab(hours: 10, holder: "Hal", lab => {
    (grant, late) = (lab.anns_grant, lab.book_bo("09:00", "10:00"))
    (next, _) = (lab.book_ann("10:00", "13:00"), lab.book_ann("Tue 09:00", "Tue 16:00"))
    _ = (lab.bo.check_in(late, "09:00"), lab.ann.check_in(next, "10:00"))
    _ = (lab.bo.check_out(late, "12:00"), lab.ann.check_out(next, "13:00"))
    expect balance_of(grant) == "600/60/420/120"

    expect correct(late, "10:00").status() == 200 and balance_of(grant) == "600/180/420/0"
    expect_refused(grant, 9, lowest: 10)
    expect correct(late, "12:00").status() == 200
    cut_to_lowest(grant, 8)

    expect correct(late, "10:00").status() == 200 and balance_of(grant) == "480/180/420/-120"
    expect_refused(grant, 7, lowest: 8)
    for hours in [8, 9] { expect set_budget(grant, hours).status() == 200 }
  })
}

test "a cut has to cover what a correction added, even to a session in use" {
  with_lab(hours: 10, holder: "Hal", lab => {
    (late, next) = (lab.book_bo("09:00", "10:00"), lab.book_ann("10:00", "13:00"))
    _ = lab.bo.check_in(late, "09:00")
    _ = lab.ann.check_in(next, "10:00")
    _ = lab.bo.check_out(late, "11:00")
    set_clock("13:00")

    // Her hour counts once, whether she leaves just before the correction, just after or not yet.
    leaves = each("before", "after", "not yet")
    if leaves == "before" { _ = lab.ann.check_out(next, "13:00") }
    expect correct(late, "10:00").status() == 200
    if leaves == "after" { _ = lab.ann.check_out(next, "13:00") }

    cut_to_lowest(lab.anns_grant, 3)
    expect balance_of(lab.anns_grant) == "180/180/0/0"
  })
}

fn all_but_the_budget() -> List<List<Text?>> {
  test_db.rows("""
    select booking::text from booking
    union all select spender::text from spender
    union all select adjustment::text from adjustment
    union all select (id, name, holder_id, case when id <> 1 then budget_hours end)::text
      from research_grant
    order by 1
    """)
}

test "changing a budget alters no bill, no list of spenders and no other grant" {
  with_lab(hours: 10, holder: "Hal", lab => {
    _ = new_grant(lab.ann, hours: 4)
    session = lab.ann.use_slot(lab.mode, lab.anns_grant, "09:00", "10:00", left: "12:00")
    _ = correct(session, "11:00")
    _ = (lab.book_ann("13:00", "14:00"), lab.book_bo("14:00", "15:00"))
    before = all_but_the_budget()
    for (hours, status) in [(20, 200), (20, 200), (5, 200), (2, 200), (1, 409)] {
      expect set_budget(lab.anns_grant, hours).status() == status
      expect all_but_the_budget() == before
    }
  })
}

// As an earlier build saved them. Ann's second session was in use when her first was corrected,
// which gave it an hour.
const old_grant: Sql = """
  insert into person (name, role) values ('Ann', 'researcher');
  insert into instrument (name) values ('Zeiss');
  insert into mode (instrument_id, name) values (1, 'confocal');
  insert into research_grant (name, holder_id, budget_hours) values ('R01', 2, 400);
  alter table booking disable trigger user;
  insert into booking (researcher_id, grant_id, instrument_id, mode_id, starts_at, ends_at,
    checked_in_at, checked_out_at, closed_at, billed_from, billed_minutes, overrun_minutes)
  values
    (2, 1, 1, 1, '2027-03-01 05:00Z', '2027-03-01 06:00Z', '2027-03-01 05:00Z',
      '2027-03-01 06:00Z', '2027-03-01 07:00Z', '2027-03-01 05:00Z', 60, 0),
    (2, 1, 1, 1, '2027-03-01 06:00Z', '2027-03-01 08:00Z', '2027-03-01 06:00Z',
      '2027-03-01 08:00Z', null, '2027-03-01 06:00Z', 120, 0);
  alter table booking enable trigger user;
  alter table correction disable trigger user;
  insert into correction (booking_id, made_at, staff_id, reason, checked_out_at)
  values (1, '2027-03-01 07:00Z', 1, 'She forgot.', '2027-03-01 06:00Z');
  alter table correction enable trigger user
  """

test "a grant from before budgets could change can be cut, and raised" {
  with_upgrade(before: replaced.create_correction_gain, inserts: [old_grant], scene: () => {
    cut_to_lowest(1, 3)
    expect set_budget(1, 40).status() == 200 and balance_of(1) == "2400/180/0/2220"
  })
}

const old_cut: Sql = """
  update lab_clock set latest = '2027-03-01 08:00Z';
  update research_grant set budget_hours = 2
  """

test "a budget that was cut while corrections earned room for that stands" {
  old_rows = [old_grant, old_cut]
  with_upgrade(before: replaced.cut_covers_corrections, inserts: old_rows, scene: () => {
    expect balance_of(1) == "120/180/0/-60"
    expect_refused(1, 1, lowest: 2)
    for hours in [2, 3] { expect set_budget(1, hours).status() == 200 }
  })
}
