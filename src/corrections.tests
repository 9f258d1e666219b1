import server/scenarios
import server/test_db
import ./database/rules
import ./scene {
  Lab, adjustments_of, admin, balance_of, bill_of, correct, correction_to, new_grant, new_user,
  outcome, path_of, report_of, saved_bill, set_budget, set_clock, timestamp, with_lab, with_upgrade,
}

with scenarios

// Ann stays checked in from Monday afternoon, through all of Bo's session on Tuesday morning.
// Returns her booking and his.
fn forget_overnight(lab: Lab) -> (Text, Text) {
  (anns, bos) = (lab.book_ann("15:00", "17:00"), lab.book_bo("Tue 09:00", "Tue 11:00"))
  _ = lab.ann.check_in(anns, "15:00")
  _ = lab.bo.check_in(bos, "Tue 09:00")
  expect bill_of(lab.bo.check_out(bos, "Tue 11:00")) == (0, 0)
  (anns, bos)
}

// On Tuesday at noon Ann checks out, and staff correct that to 17:10 on Monday.
fn put_right(lab: Lab, anns: Str) {
  expect bill_of(lab.ann.check_out(anns, "Tue 12:00")) == (1260, 1140)
  corrected = correct(anns, "17:10")
  expect corrected.status() == 200 and corrected.body == admin().get(anns).body
  expect corrected.text_at("checked_out_at") == timestamp("17:10")
    and not corrected.contains("closed_at")
}

test "correcting a forgotten check-out bills that session and the next as they really were" {
  with_lab(hours: 10, lab => {
    (anns, bos) = forget_overnight(lab)
    put_right(lab, anns)
    expect (saved_bill(anns), saved_bill(bos)) == ((130, 10), (120, 0))
    expect (report_of(lab.anns_grant), report_of(lab.bos_grant)) == ((130, 10), (120, 0))
    expect balance_of(lab.anns_grant) == "600/130/0/470"

    expect adjustments_of(lab.anns_grant) == [(-1130, -1130)]
    expect adjustments_of(lab.bos_grant) == [(120, 0)]
    record = json.object()
      .text("made_at", timestamp("Tue 12:00"))
      .int("staff_id", 1)
      .text("reason", "Forgot to check out.")
      .text("previous_checked_out_at", timestamp("Tue 12:00"))
      .text("checked_out_at", timestamp("17:10"))
    expect admin().get("{anns}/corrections").json_at("items") == "[{record.finish()}]"
  })
}

test "a session can be corrected again, up to when it was really closed" {
  with_lab(hours: 10, lab => {
    (anns, bos) = forget_overnight(lab)
    put_right(lab, anns)
    set_clock("Wed 09:00")
    expect (bill_of(correct(anns, "Tue 09:30")), saved_bill(bos)) == ((1110, 990), (90, 0))

    expect outcome(correct(anns, "Tue 09:30")) == "409 unchanged"
    expect outcome(correct(anns, "Tue 12:01")) == "409 out_of_range"
    expect outcome(correct(anns, "14:59")) == "409 out_of_range"
    expect (bill_of(correct(anns, "Tue 12:00")), saved_bill(bos)) == ((1260, 1140), (0, 0))

    expect adjustments_of(lab.anns_grant) == [(150, 150), (980, 980), (-1130, -1130)]
    expect adjustments_of(lab.bos_grant) == [(-90, 0), (-30, 0), (120, 0)]
  })
}

test "a correction ends a session in use, and its minutes go to whoever was there next" {
  with_lab(hours: 10, lab => {
    cy = lab.add_cy()
    cys_grant = new_grant(cy, hours: 10)
    (anns, bos) = (lab.book_ann("09:00", "10:00"), lab.book_bo("10:00", "11:00"))
    cys = path_of(cy.book(lab.mode, cys_grant, "11:00", "12:00"))
    _ = lab.ann.check_in(anns, "09:00")
    _ = lab.bo.check_in(bos, "10:00")
    _ = cy.check_in(cys, "11:00")
    expect bill_of(cy.check_out(cys, "12:00")) == (0, 0)

    set_clock("13:00")
    ended = correct(anns, "10:15")
    expect ended.text_at("status") == "finished" and bill_of(ended) == (75, 15)
    expect (report_of(lab.bos_grant), saved_bill(cys)) == ((165, 120), (0, 0))
    grants = [lab.anns_grant, lab.bos_grant, cys_grant]
    expect grants.all(grant => adjustments_of(grant).is_empty())
    record = admin().get("{anns}/corrections")
    expect record.int_at("items.size") == 1 and not record.contains("previous_checked_out_at")

    expect (bill_of(correct(bos, "11:20")), saved_bill(cys)) == ((65, 20), (40, 0))
    expect grants.map(grant => adjustments_of(grant)) == [[], [], [(40, 0)]]
  })
}

test "a correction can move minutes between two sessions of one grant, and adjusts both" {
  with_lab(hours: 10, lab => {
    (first, second) = (lab.book_ann("09:00", "10:00"), lab.book_ann("10:00", "11:00"))
    _ = (lab.ann.check_in(first, "09:00"), lab.ann.check_in(second, "10:00"))
    expect bill_of(lab.ann.check_out(first, "11:00")) == (120, 60)
    expect bill_of(lab.ann.check_out(second, "11:00")) == (0, 0)
    expect lab.ann.client.get("/grants/{lab.anns_grant}/usage").int_at("lines.size") == 1
    expect report_of(lab.anns_grant) == (120, 60)

    expect (bill_of(correct(first, "10:00")), saved_bill(second)) == ((60, 0), (60, 0))
    expect report_of(lab.anns_grant) == (120, 0)
    expect adjustments_of(lab.anns_grant) == [(60, 0), (-60, -60)]
    listed = lab.ann.client.get("/grants/{lab.anns_grant}/adjustments")
    expect [0, 1].map(i => "/bookings/{listed.int_at("items.{i}.booking_id")}") == [second, first]
  })
}

test "a correction may take a grant past its budget, and its bookings stand" {
  with_lab(hours: 10, lab => {
    expect set_budget(lab.bos_grant, 2).status() == 200
    (anns, _) = forget_overnight(lab)
    set_clock("Tue 11:30")
    accepted = lab.book_bo("Wed 09:00", "Wed 11:00")
    put_right(lab, anns)

    expect balance_of(lab.bos_grant) == "120/120/120/-120"
    expect outcome(lab.bo.book(lab.mode, lab.bos_grant, "Wed 12:00", "Wed 12:01"))
      == "409 over_budget"
    expect outcome(lab.bo.check_in(accepted, "Wed 09:00")) == "200"
  })
}

test "ending a session frees the rest of its slot, which no later correction takes back" {
  with_lab(hours: 10, lab => {
    anns = lab.book_ann("09:00", "17:00")
    _ = lab.ann.check_in(anns, "09:00")
    set_clock("12:00")
    expect outcome(correct(anns, "12:01")) == "409 out_of_range"
    expect bill_of(correct(anns, "10:00")) == (60, 0)
    expect balance_of(lab.anns_grant) == "600/60/0/540"
    expect outcome(lab.ann.check_out(anns, "12:00")) == "409 finished"
    _ = lab.bo.check_in(lab.book_bo("12:00", "13:00"), "12:00")

    set_clock("12:30")
    expect outcome(correct(anns, "12:01")) == "409 out_of_range"
      and report_of(lab.bos_grant) == (30, 0)
    expect bill_of(correct(anns, "12:00")) == (180, 0) and report_of(lab.bos_grant) == (30, 0)
    expect bill_of(correct(anns, "09:00")) == (0, 0) and report_of(lab.bos_grant) == (30, 0)
    expect bill_of(correct(anns, "11:00")) == (120, 0)
  })
}

test "a session in use can be ended at the present minute, even the one that it began in" {
  with_lab(hours: 10, lab => {
    anns = lab.book_ann("09:00", "10:00")
    _ = lab.ann.check_in(anns, "09:00")
    (now, minutes) = each(("09:00", 0), ("09:30", 30))
    set_clock(now)
    expect bill_of(correct(anns, now)) == (minutes, 0)
    expect outcome(correct(anns, now)) == "409 unchanged"
  })
}

fn corrections_saved() -> Int { test_db.rows("select id from correction").size }

test "a correction is refused for its caller, then its body, then its booking, and leaves no record" {
  with_lab(hours: 10, lab => {
    (missed, running) = (lab.book_ann("09:00", "10:00"), lab.book_ann("10:00", "11:00"))
    (canceled, booked) = (lab.book_ann("11:00", "12:00"), lab.book_ann("12:00", "13:00"))
    _ = lab.ann.client.post("{canceled}/cancel", "")
    _ = lab.ann.check_in(running, "10:00")
    set_clock("10:30")

    for booking in [running, booked, "/bookings/99"] {
      path = "{booking}/corrections"
      expect lab.ann.client.post(path, correction_to("10:15")).status() == 403
      for body in [
        correction_to("10:15", reason: ""),
        correction_to("10:15", reason: "   "),
        correction_to("10:15", reason: "\t\n\u{a0}\u{3000}"),
        correction_to("10:15", reason: "x".repeat(501)),
        correction_to("10:15", reason: "a\u{0}b"),
        `{"checked_out_at":"2027-03-01T10:15:30Z","reason":"Forgot."}`,
        `{"checked_out_at":"2027-03-01T10:15:00Z"}`,
        `{"reason":"Forgot."}`,
      ] {
        expect lab.ann.client.post(path, body).status() == 403
        expect admin().post(path, body).status() == 400
      }
    }

    expect correct("/bookings/99", "10:15").status() == 404
    expect [missed, canceled, booked].map(booking => outcome(correct(booking, "10:15")))
      == ["409 missed", "409 canceled", "409 booked"]
    expect corrections_saved() == 0 and scene.status_of(running) == "in_use"

    // The limit is in characters, and not bytes.
    longest = correction_to("10:15", reason: "🔬".repeat(500))
    expect admin().post("{running}/corrections", longest).status() == 200
  })
}

test "a correction that's sent twice with one key gets the same reply, and is recorded once" {
  with_lab(hours: 10, lab => {
    (anns, _) = forget_overnight(lab)
    client = admin().with_header("idempotency-key", "correction-1")
    first = client.post("{anns}/corrections", correction_to("17:10"))
    again = client.post("{anns}/corrections", correction_to("17:10"))
    expect (first.status(), again.status(), again.body) == (200, 200, first.body)
    expect corrections_saved() == 1 and adjustments_of(lab.bos_grant) == [(120, 0)]
  })
}

test "a correction is read by those who see its booking, and an adjustment by the grant's holder" {
  with_lab(hours: 10, lab => {
    (anns_holder, bos_holder, stranger) = (new_user("Hal"), new_user("Ida"), new_user("Cy"))
    (anns_grant, bos_grant) = (new_grant(anns_holder, hours: 10), new_grant(bos_holder, hours: 10))
    anns_holder.allow(lab.ann, anns_grant)
    bos_holder.allow(lab.bo, bos_grant)
    (anns, bos) = forget_overnight(Lab { ..lab, anns_grant, bos_grant })
    put_right(lab, anns)

    for user in [lab.ann, anns_holder] {
      expect user.client.get("{anns}/corrections").text_at("items.0.reason")
        == "Forgot to check out."
      expect user.client.post("{anns}/corrections", correction_to("17:00")).status() == 403
    }

    for user in [lab.bo, bos_holder] {
      expect user.client.get("{anns}/corrections").status() == 404
      expect user.client.get(anns).status() == 404
      expect user.client.get("{bos}/corrections").json_at("items") == "[]"
    }

    path = "/grants/{bos_grant}/adjustments"
    adjustment = json.object()
      .int("booking_id", admin().get(bos).int_at("id"))
      .text("made_at", timestamp("Tue 12:00"))
      .int("billed_minutes_change", 120)
      .int("overrun_minutes_change", 0)
    expect bos_holder.client.get(path).json_at("items") == "[{adjustment.finish()}]"
    expect outcome(lab.bo.client.get(path)) == "403 not_the_holder"
    expect stranger.client.get(path).status() == 404
  })
}

// Returns that field of every item, read one page at a time.
fn read_one_by_one(list: Str, field: Str) -> List<Text> {
  var page = admin().get("{list}?limit=1"), values = List<Text>()
  loop {
    expect page.int_at("items.size") == 1
    values.push(page.json_at("items.0.{field}"))
    if not page.body.contains(`"next":"`) { return values }
    page = admin().get("{list}?limit=1&after={page.text_at("next")}")
  }
}

test "both lists are newest first and come in pages, even within one minute" {
  with_lab(hours: 10, lab => {
    (anns, _) = forget_overnight(lab)
    put_right(lab, anns)
    set_clock("Wed 09:00")
    for to in ["17:30", "17:00", "17:01"] { _ = correct(anns, to) }

    expect read_one_by_one("{anns}/corrections", "checked_out_at")
      == ["17:01", "17:00", "17:30", "17:10"].map(to => json.quote(timestamp(to)))
    expect read_one_by_one("/grants/{lab.anns_grant}/adjustments", "billed_minutes_change")
      == ["1", "-30", "20", "-1130"]
  })
}

// Ann's two sessions, as the build before corrections saved them. The second is inside the first.
const old_sessions: Sql = """
  insert into person (name, role) values ('Ann', 'researcher');
  insert into instrument (name) values ('Zeiss');
  insert into mode (instrument_id, name) values (1, 'confocal');
  insert into research_grant (name, holder_id, budget_hours) values ('R01', 2, 10);
  alter table booking disable trigger user;
  insert into booking (researcher_id, grant_id, instrument_id, mode_id, starts_at, ends_at,
    checked_in_at, checked_out_at, billed_from, billed_minutes, overrun_minutes)
  values
    (2, 1, 1, 1, '2027-03-01 06:00Z', '2027-03-01 07:00Z',
      '2027-03-01 06:00Z', '2027-03-01 08:30Z', '2027-03-01 06:00Z', 150, 90),
    (2, 1, 1, 1, '2027-03-01 07:00Z', '2027-03-01 08:00Z',
      '2027-03-01 07:00Z', '2027-03-01 08:00Z', '2027-03-01 08:00Z', 0, 0);
  alter table booking enable trigger user
  """

test "a session from before the upgrade can be corrected, up to its check-out" {
  with_upgrade(before: rules.hold_slot_until_closed, inserts: [old_sessions], scene: () => {
    expect outcome(correct("/bookings/1", "08:31")) == "409 out_of_range"
    expect bill_of(correct("/bookings/1", "07:15")) == (75, 15)
    expect adjustments_of(1) == [(45, 0), (-75, -75)]
    expect bill_of(correct("/bookings/1", "08:30")) == (150, 90)
  })
}
