// These send the database what no route should, to show that it refuses by itself.
import sql
import server/db
import server/scenarios
import server/test_db
import ./scene {
  Lab, admin, advance_clock, balance_of, correct, new_mode, path_of, timestamp, with_lab,
}

with scenarios

// Returns "saved", or why the database refused.
fn attempt(statement: sql.Statement) -> Text { attempt_all([statement]) }

fn attempt_all(statements: [sql.Statement]) -> Text {
  with db.Pool = db.new_pool(), db.Db = test_db.of_scene() {
    db.transaction(tx => for statement in statements { tx.must_change(statement) }) catch e {
      return match e.cause {
        :duplicate(name) | :constraint(name) => name
        else => "{e}"
      }
    }
  }

  "saved"
}

fn insert_booking(researcher: Int, grant: Int) -> Text {
  attempt("""
    insert into booking (researcher_id, grant_id, instrument_id, mode_id, starts_at, ends_at)
    values ({researcher}, {grant}, 1, 1, '2027-03-01 10:00Z', '2027-03-01 11:00Z')
    """)
}

test "the database refuses a booking without its rights or its slot" {
  with_lab(lab => {
    expect insert_booking(lab.bo.id, lab.anns_grant).contains("booked_by_spender")
    _ = admin().delete("/people/{lab.bo.id}/certifications/{lab.mode}")
    expect insert_booking(lab.bo.id, lab.bos_grant).contains("booked_by_certified")
    expect insert_booking(lab.ann.id, lab.anns_grant) == "saved"
    expect insert_booking(lab.ann.id, lab.anns_grant) == "slot_is_free"
  })
}

fn check_in_first(at: Str) -> Text {
  attempt("update booking set checked_in_at = {timestamp(at)}::text::timestamptz where id = 1")
}

test "the database refuses a check-in outside the slot, or without its rights" {
  with_lab(lab => {
    _ = lab.book_ann("10:00", "11:00")
    expect check_in_first("09:59") == "check_in_during_slot"
    expect check_in_first("11:00") == "check_in_during_slot"
    expect attempt(each("delete from certification", "delete from spender")) == "saved"
    expect check_in_first("10:00").contains("check_in_has_rights")
  })
}

fn bill_second(billed_from: Str, minutes: Int, overrun: Int) -> Text {
  attempt("""
    update booking set checked_out_at = '2027-03-01 12:05Z',
      billed_from = {timestamp(billed_from)}::text::timestamptz,
      billed_minutes = {minutes}, overrun_minutes = {overrun}
    where id = 2
    """)
}

test "the database refuses a bill that repeats a minute, doesn't add up or has been changed" {
  with_lab(lab => {
    (late, next) = (lab.book_ann("10:00", "11:00"), lab.book_bo("11:00", "12:00"))
    _ = lab.ann.check_in(late, "10:00")
    _ = lab.bo.check_in(next, "11:00")
    _ = lab.ann.check_out(late, "11:10")

    expect bill_second("11:09", 56, 5) == "billed_once"
    expect bill_second("11:10", 56, 5) == "bill_adds_up"
    expect bill_second("11:10", 55, 0) == "bill_adds_up"
    expect bill_second("11:10", 55, 5) == "saved"
    expect bill_second("11:20", 45, 5) == "bill_changes_by_correction"
    expect attempt("delete from booking where id = 2").contains("session_is_kept")
  })
}

test "the database refuses a bill that starts too late, and leaves minutes unbilled" {
  with_lab(lab => {
    (first, next) = (lab.book_ann("10:00", "11:00"), lab.book_bo("11:00", "12:00"))
    _ = lab.ann.check_in(first, "10:00")
    _ = lab.ann.check_out(first, "11:00")
    _ = lab.bo.check_in(next, "11:00")
    expect bill_second("11:01", 64, 5).contains("bills_begin_at_handover")
    expect bill_second("12:05", 0, 0).contains("bills_begin_at_handover")
    expect bill_second("11:00", 65, 5) == "saved"
  })
}

fn bill_first(checked_out_at: Str, minutes: Int) -> Text {
  attempt("""
    update booking set checked_out_at = {timestamp(checked_out_at)}::text::timestamptz,
      billed_from = checked_in_at, billed_minutes = {minutes}, overrun_minutes = {minutes - 60}
    where id = 1
    """)
}

test "the database gives an overrun to the session that ran over, to the minute" {
  with_lab(lab => {
    (late, next) = (lab.book_ann("10:00", "11:00"), lab.book_bo("11:00", "12:00"))
    _ = lab.ann.check_in(late, "10:00")
    _ = lab.bo.check_in(next, "11:00")

    if each(true, false) {
      _ = lab.ann.check_out(late, "11:10")
      expect bill_second("11:11", 54, 5).contains("bills_begin_at_handover")
    } else {
      // While Ann is still there, Bo pays for nothing. She can't then leave before he did.
      expect bill_second("12:04", 1, 1).contains("bills_begin_at_handover")
      expect bill_second("12:05", 0, 0) == "saved"
      expect bill_first("12:04", 124).contains("bills_begin_at_handover")
      expect bill_first("12:05", 125) == "saved"
    }
  })
}

test "the database refuses a check-in that's backdated to before minutes that have been billed" {
  with_lab(lab => {
    (_, next) = (lab.book_ann("10:00", "11:00"), lab.book_bo("11:00", "12:00"))
    _ = lab.bo.check_in(next, "11:00")
    _ = lab.bo.check_out(next, "11:30")
    expect check_in_first("10:59").contains("bills_begin_at_handover")
  })
}

test "the database refuses a booking that's added with a session, or becomes another booking" {
  with_lab(lab => {
    expect attempt("""
      insert into booking (researcher_id, grant_id, instrument_id, mode_id, starts_at, ends_at, checked_in_at)
      values (2, 1, 1, 1, '2027-03-01 09:00Z', '2027-03-01 10:00Z', '2027-03-01 09:00Z')
      """)
      .contains("booking_starts_untouched")

    _ = lab.book_ann("10:00", "11:00")
    _ = new_mode(lab.instrument, "TIRF")
    expect attempt(
      each(
        "update booking set researcher_id = 3",
        "update booking set grant_id = 2",
        "update booking set mode_id = 2",
        "update booking set starts_at = '2027-03-01 09:59Z'",
        "update booking set ends_at = '2027-03-01 11:01Z'",
      )
    ).contains("booking_moves_forward")
  })
}

test "the database refuses to undo a check-in or a cancellation, or to cancel out of turn" {
  with_lab(lab => {
    (started, canceled) = (lab.book_ann("10:00", "11:00"), lab.book_ann("11:00", "12:00"))
    _ = lab.book_ann("12:00", "13:00")
    _ = lab.ann.check_in(started, "10:00")
    _ = lab.ann.client.post("{canceled}/cancel", "")

    expect check_in_first("10:01").contains("booking_moves_forward")
    expect attempt("update booking set checked_in_at = null where id = 1")
      .contains("booking_moves_forward")
    expect attempt("update booking set canceled_at = null where id = 2")
      .contains("booking_moves_forward")
    expect attempt("update booking set canceled_at = starts_at where id = 1")
      == "check_in_during_slot"
    expect attempt("update booking set canceled_at = ends_at where id = 3") == "canceled_before_end"
    expect attempt("update booking set canceled_at = ends_at - interval '1m' where id = 3")
      == "saved"
  })
}

// Books Ann's grant for that long, from 14:00.
fn spend(minutes: Int) -> Text {
  attempt("""
    insert into booking (researcher_id, grant_id, instrument_id, mode_id, starts_at, ends_at)
    values (2, 1, 1, 1, '2027-03-01 14:00Z', '2027-03-01 14:00Z'::timestamptz + {1m * minutes})
    """)
}

// Gives Ann's grant each kind of booking, and leaves the time at 11:30. She has used 20 minutes of
// a finished session. Her running one has 30 to come, and has paid for those since Bo left.
fn mix_anns_bookings(lab: Lab, bo_leaves: Str) {
  _ = lab.ann.use_slot(lab.mode, lab.anns_grant, "09:00", "10:00", left: "09:20")
  _ = lab.book_ann("09:20", "10:00")  // This one is missed.
  _ = lab.ann.client.post("{lab.book_ann("12:00", "13:00")}/cancel", "")

  late = lab.bo.begin(lab.mode, lab.bos_grant, "10:00", "11:00")
  _ = lab.ann.begin(lab.mode, lab.anns_grant, "11:00", "12:00")
  if bo_leaves != "never" { _ = lab.bo.check_out(late, bo_leaves) }
  advance_clock("11:30")
}

test "the database lets a booking take what's left of a budget, and not a minute more" {
  with_lab(lab => {
    (bo_leaves, paid) = each(("11:00", 30), ("11:10", 20), ("11:30", 0), ("never", 0))
    mix_anns_bookings(lab, bo_leaves)
    _ = lab.book_ann("13:00", "13:30")

    left = 240 - 20 - 30 - 30 - paid
    expect spend(left + 1) == "booked_within_budget"
    expect spend(left) == "saved"
  })
}

test "the database counts a grant's running sessions on every instrument, and no minute twice" {
  with_lab(lab => {
    sted = lab.add_leica()

    // The one that checks in first was booked last.
    (second, first) = (lab.book_ann("10:30", "11:00"), lab.book_ann("10:00", "10:30"))
    elsewhere = path_of(lab.ann.book(sted, lab.anns_grant, "10:40", "11:00"))
    for (booking, at) in [(first, "10:00"), (second, "10:30"), (elsewhere, "10:40")] {
      expect lab.ann.check_in(booking, at).status() == 200
    }

    advance_clock("11:00")
    expect balance_of(lab.anns_grant) == "240/80/0/160"
    expect spend(161) == "booked_within_budget"
    expect spend(160) == "saved"
  })
}

fn cut_to(hours: Int) -> Text {
  attempt("update research_grant set budget_hours = {hours} where id = 1")
}

test "the database counts an overrun against new bookings, and not against a cut of the budget" {
  with_lab(lab => {
    booking = lab.book_ann("09:00", "10:00")
    _ = lab.ann.check_in(booking, "09:00")
    advance_clock("12:59")
    if each(true, false) { _ = lab.ann.check_out(booking, "12:59") }
    expect spend(2) == "booked_within_budget"
    expect spend(1) == "saved"

    // She has used the 60 minutes of her slot, and reserved one.
    expect (cut_to(1), cut_to(2)) == ("cut_covers_commitments", "saved")
  })
}

test "the database lets a budget be cut to what's used and reserved, and not a minute less" {
  with_lab(lab => {
    (bo_leaves, paid) = each(("11:10", 20), ("never", 0))
    mix_anns_bookings(lab, bo_leaves)

    (over, answer) = each((0, "saved"), (1, "cut_covers_commitments"))
    expect spend(120 - 20 - 30 - paid + over) == "saved"
    expect cut_to(2) == answer
  })
}

// ## Corrections

// Ann's session is the first, and runs from 10:00 to 12:30. Bo's is inside it, from 11:00 to 12:00.
fn forget_to_check_out(lab: Lab) {
  (late, next) = (lab.book_ann("10:00", "11:00"), lab.book_bo("11:00", "12:00"))
  _ = lab.ann.check_in(late, "10:00")
  _ = lab.bo.check_in(next, "11:00")
  _ = lab.bo.check_out(next, "12:00")
  _ = lab.ann.check_out(late, "12:30")
}

fn record(previous: Str, corrected: Str, id: Int = 1) -> sql.Statement {
  """
    insert into correction
      (booking_id, made_at, staff_id, reason, previous_checked_out_at, checked_out_at)
    values ({id}, '2027-03-01 13:00Z', 1, 'She forgot.',
      {timestamp(previous)}::text::timestamptz, {timestamp(corrected)}::text::timestamptz)
    """
}

fn move_first(to: Str, minutes: Int, closed_at: Str = "12:30") -> sql.Statement {
  """
    update booking set checked_out_at = {timestamp(to)}::text::timestamptz,
      closed_at = {timestamp(closed_at)}::text::timestamptz,
      billed_minutes = {minutes}, overrun_minutes = {max(minutes - 60, 0)}
    where id = 1
    """
}

fn rebill_second(minutes: Int) -> sql.Statement {
  """
    update booking set billed_from = checked_out_at - {1m * minutes}::interval, billed_minutes = {minutes}
    where id = 2
    """
}

fn correct_to_a_quarter_past() -> Text {
  attempt_all([record("12:30", "11:15"), move_first("11:15", 75), rebill_second(45)])
}

test "the database lets a bill change only with a true correction, and within its bounds" {
  with_lab(lab => {
    forget_to_check_out(lab)
    (moved, recorded) = (move_first("12:10", 130), record("12:30", "12:10"))
    expect attempt(moved) == "bill_changes_by_correction"
    expect attempt(recorded) == "correction_is_true"
    expect attempt_all([record("12:20", "12:10"), moved]) == "correction_is_true"
    expect attempt_all([record("12:30", "12:11"), moved]) == "bill_changes_by_correction"
    expect attempt(record("12:30", "12:30")) == "correction_changes_time"

    later = record("12:30", "12:31")
    expect attempt_all([later, move_first("12:31", 151)]) == "checked_out_by_close"
    expect attempt_all([later, move_first("12:31", 151, closed_at: "12:31")])
      == "bill_changes_by_correction"

    // Correcting Bo's session is no reason to change the bill of one that was there before him.
    expect attempt_all([
      record("12:00", "11:30", id: 2),
      "update booking set billed_from = checked_out_at, billed_minutes = 0, overrun_minutes = 0 where id = 1",
    ]) == "bill_changes_by_correction"

    // A correction is good for its own transaction alone.
    expect attempt_all([recorded, moved]) == "saved"
    expect attempt(rebill_second(0)) == "bill_changes_by_correction"
  })
}

test "the database refuses a correction that leaves a minute unbilled, or bills one twice" {
  with_lab(lab => {
    forget_to_check_out(lab)
    (recorded, moved) = (record("12:30", "11:15"), move_first("11:15", 75))
    expect attempt_all([recorded, moved]).contains("bills_begin_at_handover")
    expect attempt_all([recorded, moved, rebill_second(44)]).contains("bills_begin_at_handover")
    expect attempt_all([recorded, moved, rebill_second(46)]) == "billed_once"
    expect correct_to_a_quarter_past() == "saved"

    (undone, moved_back) = (record("11:15", "11:30"), move_first("11:30", 90))
    expect attempt_all([undone, moved_back]) == "billed_once"
    expect attempt_all([undone, rebill_second(29), moved_back]).contains("bills_begin_at_handover")
    expect attempt_all([undone, rebill_second(30), moved_back]) == "saved"
  })
}

test "the database writes each adjustment itself, and lets no record be added, altered or removed" {
  with_lab(lab => {
    forget_to_check_out(lab)
    expect correct_to_a_quarter_past() == "saved"
    expect test_db.rows("""
      select booking_id, grant_id, billed_minutes_change, overrun_minutes_change
      from adjustment order by id
      """)
      == [["1", "1", "-75", "-75"], ["2", "2", "45", "0"]]

    expect attempt("update correction set reason = 'Nothing.'").contains("correction_is_final")
    expect attempt("update adjustment set grant_id = 1").contains("adjustment_is_final")
    expect attempt("delete from adjustment").contains("adjustment_is_kept")
    expect attempt("""
      insert into adjustment
        (correction_id, booking_id, grant_id, made_at, billed_minutes_change, overrun_minutes_change)
      values (1, 2, 2, now(), 1, 0)
      """)
      == "adjustment_is_automatic"

    expect attempt_all([record("11:15", "12:30"), rebill_second(0), move_first("12:30", 150)])
      == "saved"

    // Bo's bill is now for nothing either way, so no adjustment refers to this correction.
    expect attempt_all([
      record("12:00", "11:30", id: 2),
      """
        update booking set closed_at = checked_out_at,
          checked_out_at = '2027-03-01 11:30Z', billed_from = '2027-03-01 11:30Z'
        where id = 2
        """,
    ]) == "saved"
    expect attempt("delete from correction where booking_id = 2").contains("correction_is_kept")
  })
}

test "the database keeps a corrected session's slot until it was really closed" {
  with_lab(lab => {
    forget_to_check_out(lab)
    expect attempt_all([record("12:30", "10:00"), move_first("10:00", 0), rebill_second(60)])
      == "saved"
    expect insert_booking(lab.bo.id, lab.bos_grant) == "slot_is_free"
  })
}

test "the database has a cut cover what corrections added" {
  with_lab(lab => {
    (late, next) = (lab.book_bo("10:00", "11:00"), lab.book_ann("11:00", "13:00"))
    _ = lab.bo.check_in(late, "10:00")
    _ = lab.ann.check_in(next, "11:00")
    _ = lab.bo.check_out(late, "11:59")
    if each(true, false) { _ = lab.ann.check_out(next, "13:00") }

    // Ann's grant has 61 minutes of its own. Corrections add 59, and then add and take off more.
    for to in ["11:00", "11:59", "11:00"] { expect correct(late, to).status() == 200 }
    expect (cut_to(1), cut_to(2)) == ("cut_covers_commitments", "saved")
  })
}

test "the database checks a budget as of the present, before any change has recorded that" {
  with_lab(lab => {
    _ = lab.book_ann("09:00", "13:00")
    scene.set_clock("11:00")
    if each(true, false) {
      expect (spend(121), spend(120)) == ("booked_within_budget", "saved")
    } else {
      expect (cut_to(1), cut_to(2)) == ("cut_covers_commitments", "saved")
    }
  })
}
