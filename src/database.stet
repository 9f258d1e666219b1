// The order in which the database is built. The steps themselves are in database/: tables.stet has
// the tables, rules.stet each rule that's in force, and replaced.stet those that no longer are.
import server/db
import server/db_rules
import server/idempotency_sql
import ./database/replaced
import ./database/rules
import ./database/tables

pub type Migrations {}

// At startup the server runs any of these that it hasn't run before, so a released step has to keep
// its name, its text and its place. To change a table or a rule, add a step at the end. If that
// replaces a rule, move the old step to replaced.stet, and leave its reason with the new one.
pub Migrations is db.Schema {
  steps = [
    // Another app has another id, so neither starts on the other's database.
    db.app_id("4846742f11be6698"),
    idempotency_sql.create_table,
    tables.create_person,
    tables.create_instrument,
    tables.create_certification,
    tables.create_grant,
    tables.create_clock,
    tables.create_booking,
    rules.constrain_sessions,
    rules.booked_by_certified,
    rules.booked_by_spender,
    rules.check_in_has_rights,
    replaced.bill_is_final,
    rules.session_is_kept,
    rules.booking_starts_untouched,
    rules.booking_moves_forward,
    rules.constrain_canceling,
    replaced.bill_starts_at_handover,
    replaced.booked_within_budget,
    replaced.budget_never_falls,
    replaced.bill_begins_at_handover,
    db_rules.drop("bill_starts_at_handover"),
    replaced.budget_counts_first_sessions,
    rules.hold_slot_until_closed,
    tables.create_correction,
    rules.correction_is_final,
    rules.correction_is_kept,
    rules.adjustment_is_final,
    rules.adjustment_is_kept,
    rules.correction_is_true,
    replaced.bill_changes_by_correction,
    db_rules.drop("bill_is_final"),
    rules.bills_begin_at_handover,
    db_rules.drop("bill_begins_at_handover"),
    replaced.create_correction_gain,
    replaced.cut_covers_commitments,
    db_rules.drop("budget_never_falls"),
    replaced.cut_covers_corrections,
    replaced.drop_correction_by_time,
    rules.check_budgets_before_the_clock_is_set,
    rules.correct_sessions_later_than_now,
  ]
}
