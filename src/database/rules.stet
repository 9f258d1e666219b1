// The rules that are in force in the database, whichever route or copy of the server writes. A
// taken slot is found by `slot_is_free`. The routes already keep the rest, so a write that breaks
// one is a bug.
//
// Each constant is a released step, and has that step's name. database.stet says how to change one.
import server/db
import server/db_rules

// ## Slots

// `slot_is_free`: no two bookings hold an instrument at the same time. A corrected session holds
// its slot until `closed_at`, wherever its check-out is moved to, so that can always be moved back.
// A range of one id stands in for `instrument_id with =`, which would need an extension.
pub const hold_slot_until_closed = db.step(
  "hold_slot_until_closed",
  """
    alter table booking
      add column closed_at timestamptz,
      add constraint checked_out_by_close check (
        closed_at is null or (checked_out_at is not null and checked_out_at <= closed_at)),
      drop constraint slot_is_free,
      add constraint slot_is_free exclude using gist (
        int8range(instrument_id, instrument_id, '[]') with &&,
        tstzrange(starts_at, least(ends_at, coalesce(closed_at, checked_out_at))) with &&)
        where (canceled_at is null)
    """,
)

// ## Rights

// A booking and its check-in each need the certification and the holder's leave at that moment. A
// session that has started outlasts them.
pub const booked_by_certified = db_rules.on_insert(
  "booked_by_certified",
  "booking",
  """
    exists (select 1 from certification
      where person_id = new.researcher_id and mode_id = new.mode_id)
    """,
)

pub const booked_by_spender = db_rules.on_insert(
  "booked_by_spender",
  "booking",
  "exists (select 1 from spender where person_id = new.researcher_id and grant_id = new.grant_id)",
)

pub const check_in_has_rights = db_rules.on_update(
  "check_in_has_rights",
  "booking",
  """
    new.checked_in_at is not distinct from old.checked_in_at
    or (exists (select 1 from certification
        where person_id = new.researcher_id and mode_id = new.mode_id)
      and exists (select 1 from spender
        where person_id = new.researcher_id and grant_id = new.grant_id))
    """,
)

// ## A booking's progress

// The other rules are checked as a booking takes each step. These see that it can't skip one, undo
// one, or turn into another booking afterward.
pub const booking_starts_untouched = db_rules.on_insert(
  "booking_starts_untouched",
  "booking",
  "new.canceled_at is null and new.checked_in_at is null",
)

pub const booking_moves_forward = db_rules.on_update(
  "booking_moves_forward",
  "booking",
  """
    (new.id, new.researcher_id, new.grant_id, new.instrument_id, new.mode_id, new.starts_at, new.ends_at)
      = (old.id, old.researcher_id, old.grant_id, old.instrument_id, old.mode_id, old.starts_at, old.ends_at)
    and old.canceled_at is null
    and (old.checked_in_at is null or new.checked_in_at = old.checked_in_at)
    """,
)

pub const constrain_canceling = db.step(
  "constrain_canceling",
  "alter table booking add constraint canceled_before_end check (canceled_at < ends_at)",
)

pub const session_is_kept =
  db_rules.on_delete("session_is_kept", "booking", "old.checked_in_at is null")

// ## Bills

// A check-in is during its slot, which is why the first to check in is the one that ran over. A
// bill comes with the check-out and agrees with its times, and no two bills share a minute.
pub const constrain_sessions = db.step(
  "constrain_sessions",
  """
    alter table booking
      add constraint check_in_during_slot check (
        checked_in_at is null
        or (canceled_at is null and starts_at <= checked_in_at and checked_in_at < ends_at)),
      add constraint billed_at_check_out check (
        num_nulls(checked_out_at, billed_from, billed_minutes, overrun_minutes) = 4
        or num_nulls(checked_in_at, checked_out_at, billed_from, billed_minutes, overrun_minutes) = 0),
      add constraint bill_adds_up check (
        billed_from between checked_in_at and checked_out_at
        and billed_minutes * 60 = extract(epoch from checked_out_at - billed_from)
        and overrun_minutes * 60
          = greatest(0, extract(epoch from checked_out_at - greatest(billed_from, ends_at)))),
      add constraint billed_once exclude using gist (
        int8range(instrument_id, instrument_id, '[]') with &&,
        tstzrange(billed_from, checked_out_at) with &&)
        where (checked_out_at is not null)
    """,
)

// A bill starts when the last of the sessions ahead of it left, so no minute goes unbilled. The
// three cases check only the bills that an update could have made wrong:
// - A corrected session's own update checks every bill from its check-in on. Those are all that may
//   change, and there may be thousands, so it takes them in one pass.
// - The other bills that a correction changes then need no check of their own.
// - A check-in or a check-out checks the new bill, and any that end after it, in case it's
//   backdated. Looking behind every running session would take the square of their number.
pub const bills_begin_at_handover = db_rules.on_update(
  "bills_begin_at_handover",
  "booking",
  """
    case when new.closed_at is not null and new.checked_out_at is distinct from old.checked_out_at
    then not exists (
      select 1 from (
        select stay.checked_in_at, stay.checked_out_at, stay.billed_from,
          max(coalesce(stay.checked_out_at, 'infinity')) over (order by stay.checked_in_at, stay.id
            rows between unbounded preceding and 1 preceding) as handover
        from booking stay
        where stay.instrument_id = new.instrument_id and stay.checked_in_at is not null
          and coalesce(stay.checked_out_at, 'infinity') >= new.checked_in_at) bill
      where bill.checked_in_at >= new.checked_in_at
        and bill.billed_from <> least(bill.checked_out_at, greatest(bill.checked_in_at, bill.handover)))
    when old.checked_out_at is not null then true
    else new.checked_in_at is null or not exists (
      select 1 from booking bill
      where bill.instrument_id = new.instrument_id and bill.checked_in_at is not null
        and coalesce(bill.checked_out_at, 'infinity') >= coalesce(new.checked_out_at, new.checked_in_at)
        and bill.checked_out_at is not null
        and (bill.id = new.id or bill.checked_out_at > coalesce(new.checked_out_at, new.checked_in_at))
        and bill.billed_from <> least(bill.checked_out_at, greatest(bill.checked_in_at, (
          select max(coalesce(ahead.checked_out_at, 'infinity')) from booking ahead
          where ahead.instrument_id = new.instrument_id and ahead.checked_in_at is not null
            and coalesce(ahead.checked_out_at, 'infinity') > bill.checked_in_at
            and (ahead.checked_in_at, ahead.id) < (bill.checked_in_at, bill.id)))))
    end
    """,
)

// ## Budgets

// This has the functions of two rules, whose triggers were made by the steps of the same names in
// replaced.stet:
// - `booked_within_budget` runs `check_budget` after each new booking, which has to fit in its
//   grant's budget beside all that's used and reserved.
// - `cut_covers_commitments` runs `check_cut` after a budget is lowered. It has to cover all that's
//   used and reserved but the overruns, and that includes what corrections added.
//
// Both add up the saved bookings for themselves, and share nothing with ledger.stet. They work out
// the time too, since a change records it last. Only a grant's first running session on each
// instrument can have used anything, so they skip the rest.
//
// They're plain triggers since they read the clock and other grants' sessions, and so `db_rules`
// would have all of the lab's bookings take turns. The lock on the grant's row has just that
// grant's bookings and cuts do so. Postgres expects far more running sessions than there are, and
// with `jit` on it would spend 200 ms of each booking compiling their query.
pub const check_budgets_before_the_clock_is_set = db.step(
  "check_budgets_before_the_clock_is_set",
  """
    create or replace function check_budget() returns trigger language plpgsql set jit = off as $$
    declare
      budget interval;
      lab_time timestamptz;
      billed interval;
      reserved interval;
      running interval;
    begin
      select budget_hours * interval '1 hour' into strict budget
      from research_grant where id = new.grant_id for no key update;
      select greatest(latest, date_trunc('minute', now())) into strict lab_time from lab_clock;

      select coalesce(sum(billed_minutes), 0) * interval '1 minute',
        coalesce(sum(ends_at - greatest(starts_at, lab_time)) filter (
          where canceled_at is null and checked_out_at is null and ends_at > lab_time), '0')
      into billed, reserved
      from booking where grant_id = new.grant_id;

      select coalesce(sum(lab_time - greatest(own.checked_in_at, (
        select max(coalesce(ahead.checked_out_at, lab_time)) from booking ahead
        where ahead.instrument_id = own.instrument_id and ahead.checked_in_at is not null
          and coalesce(ahead.checked_out_at, 'infinity') > own.checked_in_at
          and (ahead.checked_in_at, ahead.id) < (own.checked_in_at, own.id)))), '0')
      into running
      from (
        select distinct on (instrument_id) id, instrument_id, checked_in_at from booking
        where grant_id = new.grant_id and checked_in_at is not null and checked_out_at is null
        order by instrument_id, checked_in_at, id) own;

      if billed + running + reserved > budget then
        raise check_violation using constraint = 'booked_within_budget',
          message = 'the booking would break the rule booked_within_budget';
      end if;
      return null;
    end $$;
    create or replace function check_cut() returns trigger language plpgsql set jit = off as $$
    begin
      if (
        with lab_now as (select greatest(latest, date_trunc('minute', now())) as latest from lab_clock),
        saved as (
          select coalesce(sum(billed_minutes - overrun_minutes), 0) * interval '1 minute'
            + coalesce(sum(ends_at - greatest(starts_at, latest)) filter (
              where canceled_at is null and checked_out_at is null and ends_at > latest), '0') as total
          from booking, lab_now where grant_id = new.id),
        running as (
          select coalesce(sum(greatest('0', least(latest, own.ends_at) - greatest(own.checked_in_at, (
            select max(coalesce(ahead.checked_out_at, latest)) from booking ahead
            where ahead.instrument_id = own.instrument_id and ahead.checked_in_at is not null
              and coalesce(ahead.checked_out_at, 'infinity') > own.checked_in_at
              and (ahead.checked_in_at, ahead.id) < (own.checked_in_at, own.id))))), '0') as total
          from lab_now, (
            select distinct on (instrument_id) id, instrument_id, checked_in_at, ends_at from booking
            where grant_id = new.id and checked_in_at is not null and checked_out_at is null
            order by instrument_id, checked_in_at, id) own)
        select saved.total + running.total > new.budget_hours * interval '1 hour' from saved, running)
      then
        raise check_violation using constraint = 'cut_covers_commitments',
          message = 'the update would break the rule cut_covers_commitments';
      end if;
      return null;
    end $$
    """,
)

// ## Corrections

// A correction's previous time is the booking's as it's added, and its new time is the booking's at
// the commit. With `db_rules`, every write of a booking would pay for this.
pub const correction_is_true = db.step(
  "correction_is_true",
  """
    create function check_correction() returns trigger language plpgsql as $$
    begin
      if not exists (
        select 1 from booking where id = new.booking_id and checked_out_at is not distinct from
          case tg_when when 'BEFORE' then new.previous_checked_out_at else new.checked_out_at end
        for no key update)
      then
        raise check_violation using constraint = 'correction_is_true',
          message = 'the correction would break the rule correction_is_true';
      end if;
      return new;
    end $$;
    create trigger correction_begins before insert on correction
      for each row execute function check_correction();
    create constraint trigger correction_ends after insert on correction
      deferrable initially deferred for each row execute function check_correction()
    """,
)

// `bill_changes_by_correction`: a bill changes only after its transaction has added a correction,
// of that session or of one that had checked in to the instrument by then. The corrected session's
// `closed_at` has to be the one that `Booking.corrected` gives it, even after a mended clock.
//
// `adjustment_is_automatic`: this function writes each adjustment, and any other insert of one is
// refused, so that none can be missing or wrong.
//
// Both triggers were made by `replaced.bill_changes_by_correction`. The first runs this after each
// update of a booking that was finished or has been corrected.
pub const correct_sessions_later_than_now = db.step(
  "correct_sessions_later_than_now",
  """
    create or replace function record_adjustment() returns trigger language plpgsql as $$
    declare
      cause correction;
      corrected booking;
    begin
      select * into cause from correction
      where made_in = pg_current_xact_id() order by id desc limit 1;
      select * into corrected from booking where id = cause.booking_id;

      if (case when new.id = corrected.id then
          new.checked_out_at = cause.checked_out_at
          and new.closed_at = least(
            coalesce(old.closed_at, old.checked_out_at, greatest(cause.made_at, old.checked_in_at)),
            greatest(cause.made_at, new.checked_out_at))
        else
          new.instrument_id = corrected.instrument_id
          and new.checked_in_at >= corrected.checked_in_at
          and (new.checked_out_at, new.closed_at) is not distinct from (old.checked_out_at, old.closed_at)
        end) is not true
      then
        raise check_violation using constraint = 'bill_changes_by_correction',
          message = 'the update would break the rule bill_changes_by_correction';
      end if;

      if old.checked_out_at is not null
        and (new.billed_minutes, new.overrun_minutes) <> (old.billed_minutes, old.overrun_minutes)
      then
        insert into adjustment
          (correction_id, booking_id, grant_id, made_at, billed_minutes_change, overrun_minutes_change)
        values (cause.id, new.id, new.grant_id, cause.made_at,
          new.billed_minutes - old.billed_minutes, new.overrun_minutes - old.overrun_minutes);
      end if;
      return null;
    end $$
    """,
)

// Once they're made, corrections and adjustments are the record of why each bill changed.
pub const correction_is_final = db_rules.on_update("correction_is_final", "correction", "false")
pub const correction_is_kept = db_rules.on_delete("correction_is_kept", "correction", "false")
pub const adjustment_is_final = db_rules.on_update("adjustment_is_final", "adjustment", "false")
pub const adjustment_is_kept = db_rules.on_delete("adjustment_is_kept", "adjustment", "false")
