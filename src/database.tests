// These send the database what no route should, to show that it refuses by itself.
import sql
import server/db
import server/scenarios
import server/test_db
import ./scene { admin, balance_of, new_instrument, new_mode, path_of, today, with_lab }

with scenarios

// Returns "saved", or why the database refused.
fn attempt(statement: sql.Statement) -> Text {
  with db.Pool = db.new_pool(), db.Db = test_db.of_scene() {
    db.transaction(tx => tx.must_change(statement)) catch e {
      return match e.cause {
        :duplicate(name) | :constraint(name) => name
        else => "{e}"
      }
    }
  }

  "saved"
}

fn insert_booking(researcher: Int, grant: Int) -> Text {
  attempt("""
    insert into booking (researcher_id, grant_id, instrument_id, mode_id, starts_at, ends_at)
    values ({researcher}, {grant}, 1, 1, '2027-03-01 10:00Z', '2027-03-01 11:00Z')
    """)
}

test "the database refuses a booking without its rights or its slot" {
  with_lab(lab => {
    expect insert_booking(lab.bo.id, lab.anns_grant).contains("booked_by_spender")
    _ = admin().delete("/people/{lab.bo.id}/certifications/{lab.mode}")
    expect insert_booking(lab.bo.id, lab.bos_grant).contains("booked_by_certified")
    expect insert_booking(lab.ann.id, lab.anns_grant) == "saved"
    expect insert_booking(lab.ann.id, lab.anns_grant) == "slot_is_free"
  })
}

fn check_in_first(at: Str) -> Text {
  attempt("update booking set checked_in_at = {today(at)}::text::timestamptz where id = 1")
}

test "the database refuses a check-in outside the slot, or without its rights" {
  with_lab(lab => {
    _ = lab.book_ann("10:00", "11:00")
    expect check_in_first("09:59") == "check_in_during_slot"
    expect check_in_first("11:00") == "check_in_during_slot"
    expect attempt(each("delete from certification", "delete from spender")) == "saved"
    expect check_in_first("10:00").contains("check_in_has_rights")
  })
}

fn bill_second(billed_from: Str, minutes: Int, overrun: Int) -> Text {
  attempt("""
    update booking set checked_out_at = '2027-03-01 12:05Z',
      billed_from = {today(billed_from)}::text::timestamptz,
      billed_minutes = {minutes}, overrun_minutes = {overrun}
    where id = 2
    """)
}

test "the database refuses a bill that repeats a minute, doesn't add up or has been changed" {
  with_lab(lab => {
    (late, next) = (lab.book_ann("10:00", "11:00"), lab.book_bo("11:00", "12:00"))
    _ = lab.ann.check_in(late, "10:00")
    _ = lab.bo.check_in(next, "11:00")
    _ = lab.ann.check_out(late, "11:10")

    expect bill_second("11:09", 56, 5) == "billed_once"
    expect bill_second("11:10", 56, 5) == "bill_adds_up"
    expect bill_second("11:10", 55, 0) == "bill_adds_up"
    expect bill_second("11:10", 55, 5) == "saved"
    expect bill_second("11:20", 45, 5).contains("bill_is_final")
    expect attempt("delete from booking where id = 2").contains("session_is_kept")
  })
}

test "the database refuses a bill that starts too late, and leaves minutes unbilled" {
  with_lab(lab => {
    (first, next) = (lab.book_ann("10:00", "11:00"), lab.book_bo("11:00", "12:00"))
    _ = lab.ann.check_in(first, "10:00")
    _ = lab.ann.check_out(first, "11:00")
    _ = lab.bo.check_in(next, "11:00")
    expect bill_second("11:01", 64, 5).contains("bill_begins_at_handover")
    expect bill_second("12:05", 0, 0).contains("bill_begins_at_handover")
    expect bill_second("11:00", 65, 5) == "saved"
  })
}

fn bill_first(checked_out_at: Str, minutes: Int) -> Text {
  attempt("""
    update booking set checked_out_at = {today(checked_out_at)}::text::timestamptz,
      billed_from = checked_in_at, billed_minutes = {minutes}, overrun_minutes = {minutes - 60}
    where id = 1
    """)
}

test "the database gives an overrun to the session that ran over, to the minute" {
  with_lab(lab => {
    (late, next) = (lab.book_ann("10:00", "11:00"), lab.book_bo("11:00", "12:00"))
    _ = lab.ann.check_in(late, "10:00")
    _ = lab.bo.check_in(next, "11:00")

    if each(true, false) {
      _ = lab.ann.check_out(late, "11:10")
      expect bill_second("11:11", 54, 5).contains("bill_begins_at_handover")
    } else {
      // While Ann is still there, Bo pays for nothing. She can't then leave before he did.
      expect bill_second("12:04", 1, 1).contains("bill_begins_at_handover")
      expect bill_second("12:05", 0, 0) == "saved"
      expect bill_first("12:04", 124).contains("bill_begins_at_handover")
      expect bill_first("12:05", 125) == "saved"
    }
  })
}

test "the database refuses a check-in that's backdated to before minutes that have been billed" {
  with_lab(lab => {
    (_, next) = (lab.book_ann("10:00", "11:00"), lab.book_bo("11:00", "12:00"))
    _ = lab.bo.check_in(next, "11:00")
    _ = lab.bo.check_out(next, "11:30")
    expect check_in_first("10:59").contains("bill_begins_at_handover")
  })
}

test "the database refuses a booking that's added with a session, or becomes another booking" {
  with_lab(lab => {
    expect attempt("""
      insert into booking (researcher_id, grant_id, instrument_id, mode_id, starts_at, ends_at, checked_in_at)
      values (2, 1, 1, 1, '2027-03-01 09:00Z', '2027-03-01 10:00Z', '2027-03-01 09:00Z')
      """)
      .contains("booking_starts_untouched")

    _ = lab.book_ann("10:00", "11:00")
    _ = new_mode(lab.instrument, "TIRF")
    expect attempt(
      each(
        "update booking set researcher_id = 3",
        "update booking set grant_id = 2",
        "update booking set mode_id = 2",
        "update booking set starts_at = '2027-03-01 09:59Z'",
        "update booking set ends_at = '2027-03-01 11:01Z'",
      )
    ).contains("booking_moves_forward")
  })
}

test "the database refuses to undo a check-in or a cancellation, or to cancel out of turn" {
  with_lab(lab => {
    (started, canceled) = (lab.book_ann("10:00", "11:00"), lab.book_ann("11:00", "12:00"))
    _ = lab.book_ann("12:00", "13:00")
    _ = lab.ann.check_in(started, "10:00")
    _ = lab.ann.client.post("{canceled}/cancel", "")

    expect check_in_first("10:01").contains("booking_moves_forward")
    expect attempt("update booking set checked_in_at = null where id = 1")
      .contains("booking_moves_forward")
    expect attempt("update booking set canceled_at = null where id = 2")
      .contains("booking_moves_forward")
    expect attempt("update booking set canceled_at = starts_at where id = 1")
      == "check_in_during_slot"
    expect attempt("update booking set canceled_at = ends_at where id = 3") == "canceled_before_end"
    expect attempt("update booking set canceled_at = ends_at - interval '1m' where id = 3")
      == "saved"
  })
}

// Books Ann's grant for that long, from 14:00.
fn spend(minutes: Int) -> Text {
  attempt("""
    insert into booking (researcher_id, grant_id, instrument_id, mode_id, starts_at, ends_at)
    values (2, 1, 1, 1, '2027-03-01 14:00Z', '2027-03-01 14:00Z'::timestamptz + {1m * minutes})
    """)
}

test "the database lets a booking take what's left of a budget, and not a minute more" {
  with_lab(lab => {
    // Of Ann's 240 minutes, these use 20 and reserve 30.
    finished = lab.book_ann("09:00", "10:00")
    _ = lab.ann.check_in(finished, "09:00")
    _ = lab.ann.check_out(finished, "09:20")
    _ = lab.book_ann("09:20", "10:00")  // This one is missed.
    _ = lab.ann.client.post("{lab.book_ann("12:00", "13:00")}/cancel", "")
    _ = lab.book_ann("13:00", "13:30")

    // By 11:30 her running session has 30 minutes to come, and has paid for those that Bo's hasn't.
    (late, running) = (lab.book_bo("10:00", "11:00"), lab.book_ann("11:00", "12:00"))
    _ = lab.bo.check_in(late, "10:00")
    (bo_leaves, paid) = each(("11:00", 30), ("11:10", 20), ("11:30", 0), ("never", 0))
    _ = lab.ann.check_in(running, "11:00")
    if bo_leaves != "never" { _ = lab.bo.check_out(late, bo_leaves) }
    lab.advance_clock("11:30")

    left = 240 - 20 - 30 - 30 - paid
    expect spend(left + 1) == "booked_within_budget"
    expect spend(left) == "saved"
  })
}

test "the database counts a grant's running sessions on every instrument, and no minute twice" {
  with_lab(lab => {
    sted = new_mode(new_instrument("Leica"), "STED")
    lab.ann.certify(sted)

    // The one that checks in first was booked last.
    (second, first) = (lab.book_ann("10:30", "11:00"), lab.book_ann("10:00", "10:30"))
    elsewhere = path_of(lab.ann.book(sted, lab.anns_grant, "10:40", "11:00"))
    for (booking, at) in [(first, "10:00"), (second, "10:30"), (elsewhere, "10:40")] {
      expect lab.ann.check_in(booking, at).status() == 200
    }

    lab.advance_clock("11:00")
    expect balance_of(lab.anns_grant) == (80, 0, 160)
    expect spend(161) == "booked_within_budget"
    expect spend(160) == "saved"
  })
}

test "the database counts an overrun against new bookings, and doesn't let a budget fall" {
  with_lab(lab => {
    booking = lab.book_ann("09:00", "10:00")
    _ = lab.ann.check_in(booking, "09:00")
    lab.advance_clock("12:59")
    if each(true, false) { _ = lab.ann.check_out(booking, "12:59") }
    expect spend(2) == "booked_within_budget"
    expect spend(1) == "saved"
    expect attempt("update research_grant set budget_hours = 3").contains("budget_never_falls")
  })
}
