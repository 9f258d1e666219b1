// Released steps whose rules have since been replaced. They're here only because every database has
// to run the same steps, so read rules.stet for what's in force. Three of them made triggers that
// are still there, and rules.stet describes those too.
import server/db
import server/db_rules

// ## Replaced by `rules.bills_begin_at_handover`

pub const bill_starts_at_handover = db_rules.on_update(
  "bill_starts_at_handover",
  "booking",
  """
    new.checked_in_at is null or not exists (
      select 1 from booking bill
      where bill.instrument_id = new.instrument_id and bill.checked_in_at is not null
        and coalesce(bill.checked_out_at, 'infinity') >= coalesce(new.checked_out_at, new.checked_in_at)
        and bill.billed_from <> least(bill.checked_out_at, greatest(bill.checked_in_at, (
          select max(coalesce(ahead.checked_out_at, 'infinity')) from booking ahead
          where ahead.instrument_id = new.instrument_id and ahead.checked_in_at is not null
            and coalesce(ahead.checked_out_at, 'infinity') > bill.checked_in_at
            and (ahead.checked_in_at, ahead.id) < (bill.checked_in_at, bill.id)))))
    """,
)

pub const bill_begins_at_handover = db_rules.on_update(
  "bill_begins_at_handover",
  "booking",
  """
    new.checked_in_at is null or not exists (
      select 1 from booking bill
      where bill.instrument_id = new.instrument_id and bill.checked_in_at is not null
        and coalesce(bill.checked_out_at, 'infinity') >= coalesce(new.checked_out_at, new.checked_in_at)
        and bill.checked_out_at is not null
        and (bill.id = new.id or bill.checked_out_at > coalesce(new.checked_out_at, new.checked_in_at))
        and bill.billed_from <> least(bill.checked_out_at, greatest(bill.checked_in_at, (
          select max(coalesce(ahead.checked_out_at, 'infinity')) from booking ahead
          where ahead.instrument_id = new.instrument_id and ahead.checked_in_at is not null
            and coalesce(ahead.checked_out_at, 'infinity') > bill.checked_in_at
            and (ahead.checked_in_at, ahead.id) < (bill.checked_in_at, bill.id)))))
    """,
)

// ## Replaced by `rules.check_budgets_before_the_clock_is_set`

// Its trigger remains.
pub const booked_within_budget = db.step(
  "booked_within_budget",
  """
    create function check_budget() returns trigger language plpgsql set jit = off as $$
    declare
      budget interval;
      lab_time timestamptz;
      billed interval;
      reserved interval;
      running interval;
    begin
      select budget_hours * interval '1 hour' into strict budget
      from research_grant where id = new.grant_id for no key update;
      select latest into strict lab_time from lab_clock;

      select coalesce(sum(billed_minutes), 0) * interval '1 minute',
        coalesce(sum(ends_at - greatest(starts_at, lab_time)) filter (
          where canceled_at is null and checked_out_at is null and ends_at > lab_time), '0')
      into billed, reserved
      from booking where grant_id = new.grant_id;

      select coalesce(sum(lab_time - greatest(own.checked_in_at, (
        select max(coalesce(ahead.checked_out_at, lab_time)) from booking ahead
        where ahead.instrument_id = own.instrument_id and ahead.checked_in_at is not null
          and coalesce(ahead.checked_out_at, 'infinity') > own.checked_in_at
          and (ahead.checked_in_at, ahead.id) < (own.checked_in_at, own.id)))), '0')
      into running
      from booking own
      where own.grant_id = new.grant_id
        and own.checked_in_at is not null and own.checked_out_at is null;

      if billed + running + reserved > budget then
        raise check_violation using constraint = 'booked_within_budget',
          message = 'the booking would break the rule booked_within_budget';
      end if;
      return null;
    end $$;
    create trigger booked_within_budget after insert on booking
      for each row execute function check_budget()
    """,
)

pub const budget_counts_first_sessions = db.step(
  "budget_counts_first_sessions",
  """
    create or replace function check_budget() returns trigger language plpgsql set jit = off as $$
    declare
      budget interval;
      lab_time timestamptz;
      billed interval;
      reserved interval;
      running interval;
    begin
      select budget_hours * interval '1 hour' into strict budget
      from research_grant where id = new.grant_id for no key update;
      select latest into strict lab_time from lab_clock;

      select coalesce(sum(billed_minutes), 0) * interval '1 minute',
        coalesce(sum(ends_at - greatest(starts_at, lab_time)) filter (
          where canceled_at is null and checked_out_at is null and ends_at > lab_time), '0')
      into billed, reserved
      from booking where grant_id = new.grant_id;

      select coalesce(sum(lab_time - greatest(own.checked_in_at, (
        select max(coalesce(ahead.checked_out_at, lab_time)) from booking ahead
        where ahead.instrument_id = own.instrument_id and ahead.checked_in_at is not null
          and coalesce(ahead.checked_out_at, 'infinity') > own.checked_in_at
          and (ahead.checked_in_at, ahead.id) < (own.checked_in_at, own.id)))), '0')
      into running
      from (
        select distinct on (instrument_id) id, instrument_id, checked_in_at from booking
        where grant_id = new.grant_id and checked_in_at is not null and checked_out_at is null
        order by instrument_id, checked_in_at, id) own;

      if billed + running + reserved > budget then
        raise check_violation using constraint = 'booked_within_budget',
          message = 'the booking would break the rule booked_within_budget';
      end if;
      return null;
    end $$
    """,
)

pub const budget_never_falls =
  db_rules.on_update("budget_never_falls", "research_grant", "new.budget_hours >= old.budget_hours")

// Its view and its index have both been dropped.
pub const create_correction_gain = db.step(
  "create_correction_gain",
  """
    create index correction_by_time on correction (made_at);
    create view correction_gain as
      select grant_id, billed_minutes_change as minutes
      from adjustment where billed_minutes_change > 0
      union all
      select grant_id, (extract(epoch from was - least(was, greatest(checked_in_at, (
        select max(coalesce(
          (select coalesce(later.previous_checked_out_at, 'infinity') from correction later
            where later.booking_id = ahead.id and later.id > running.correction_id
            order by later.id limit 1),
          ahead.checked_out_at, 'infinity'))
        from booking ahead
        where ahead.instrument_id = running.instrument_id
          and (ahead.checked_in_at, ahead.id) < (running.checked_in_at, running.id)
          and coalesce(ahead.closed_at, ahead.checked_out_at, 'infinity') > running.checked_in_at
        )))) / 60)::bigint
      from (
        select distinct on (own.grant_id, cause.id)
          own.grant_id, own.id, own.instrument_id, own.checked_in_at, cause.id as correction_id,
          coalesce(cause.previous_checked_out_at, cause.made_at) as was
        from booking own
        join correction cause on cause.made_at
          between own.checked_in_at and coalesce(own.closed_at, own.checked_out_at, 'infinity')
        join booking corrected on corrected.id = cause.booking_id
        where corrected.instrument_id = own.instrument_id
          and (corrected.checked_in_at, corrected.id) < (own.checked_in_at, own.id)
          and not exists (select 1 from correction ended
            where ended.booking_id = own.id and ended.id < cause.id)
        order by own.grant_id, cause.id, own.checked_in_at, own.id) running
      where not exists (select 1 from adjustment
        where adjustment.grant_id = running.grant_id
          and (adjustment.correction_id, adjustment.booking_id) = (running.correction_id, running.id))
    """,
)

// Its trigger remains.
pub const cut_covers_commitments = db.step(
  "cut_covers_commitments",
  """
    create function check_cut() returns trigger language plpgsql set jit = off as $$
    begin
      if (
        with saved as (
          select coalesce(sum(billed_minutes - overrun_minutes), 0) * interval '1 minute'
            + coalesce(sum(ends_at - greatest(starts_at, latest)) filter (
              where canceled_at is null and checked_out_at is null and ends_at > latest), '0') as total
          from booking, lab_clock where grant_id = new.id),
        running as (
          select coalesce(sum(greatest('0', least(latest, own.ends_at) - greatest(own.checked_in_at, (
            select max(coalesce(ahead.checked_out_at, latest)) from booking ahead
            where ahead.instrument_id = own.instrument_id and ahead.checked_in_at is not null
              and coalesce(ahead.checked_out_at, 'infinity') > own.checked_in_at
              and (ahead.checked_in_at, ahead.id) < (own.checked_in_at, own.id))))), '0') as total
          from lab_clock, (
            select distinct on (instrument_id) id, instrument_id, checked_in_at, ends_at from booking
            where grant_id = new.id and checked_in_at is not null and checked_out_at is null
            order by instrument_id, checked_in_at, id) own)
        select case when excess <= '0' then false else excess > interval '1 minute'
          * (select coalesce(sum(minutes), 0) from correction_gain where grant_id = new.id) end
        from saved, running,
          lateral (select saved.total + running.total - new.budget_hours * interval '1 hour') cut (excess))
      then
        raise check_violation using constraint = 'cut_covers_commitments',
          message = 'the update would break the rule cut_covers_commitments';
      end if;
      return null;
    end $$;
    create trigger cut_covers_commitments after update on research_grant
      for each row when (new.budget_hours < old.budget_hours) execute function check_cut()
    """,
)

pub const cut_covers_corrections = db.step(
  "cut_covers_corrections",
  """
    create or replace function check_cut() returns trigger language plpgsql set jit = off as $$
    begin
      if (
        with saved as (
          select coalesce(sum(billed_minutes - overrun_minutes), 0) * interval '1 minute'
            + coalesce(sum(ends_at - greatest(starts_at, latest)) filter (
              where canceled_at is null and checked_out_at is null and ends_at > latest), '0') as total
          from booking, lab_clock where grant_id = new.id),
        running as (
          select coalesce(sum(greatest('0', least(latest, own.ends_at) - greatest(own.checked_in_at, (
            select max(coalesce(ahead.checked_out_at, latest)) from booking ahead
            where ahead.instrument_id = own.instrument_id and ahead.checked_in_at is not null
              and coalesce(ahead.checked_out_at, 'infinity') > own.checked_in_at
              and (ahead.checked_in_at, ahead.id) < (own.checked_in_at, own.id))))), '0') as total
          from lab_clock, (
            select distinct on (instrument_id) id, instrument_id, checked_in_at, ends_at from booking
            where grant_id = new.id and checked_in_at is not null and checked_out_at is null
            order by instrument_id, checked_in_at, id) own)
        select saved.total + running.total > new.budget_hours * interval '1 hour' from saved, running)
      then
        raise check_violation using constraint = 'cut_covers_commitments',
          message = 'the update would break the rule cut_covers_commitments';
      end if;
      return null;
    end $$;
    drop view correction_gain
    """,
)

pub const drop_correction_by_time =
  db.step("drop_correction_by_time", "drop index concurrently if exists correction_by_time")

// ## Replaced by `rules.correct_sessions_later_than_now`

pub const bill_is_final =
  db_rules.on_update("bill_is_final", "booking", "old.checked_out_at is null")

// Its two triggers remain, and so does `refuse_adjustment`.
pub const bill_changes_by_correction = db.step(
  "bill_changes_by_correction",
  """
    create function record_adjustment() returns trigger language plpgsql as $$
    declare
      cause correction;
      corrected booking;
    begin
      select * into cause from correction
      where made_in = pg_current_xact_id() order by id desc limit 1;
      select * into corrected from booking where id = cause.booking_id;

      if (case when new.id = corrected.id then
          new.checked_out_at = cause.checked_out_at
          and new.closed_at = coalesce(old.closed_at, old.checked_out_at, cause.made_at)
        else
          new.instrument_id = corrected.instrument_id
          and new.checked_in_at >= corrected.checked_in_at
          and (new.checked_out_at, new.closed_at) is not distinct from (old.checked_out_at, old.closed_at)
        end) is not true
      then
        raise check_violation using constraint = 'bill_changes_by_correction',
          message = 'the update would break the rule bill_changes_by_correction';
      end if;

      if old.checked_out_at is not null
        and (new.billed_minutes, new.overrun_minutes) <> (old.billed_minutes, old.overrun_minutes)
      then
        insert into adjustment
          (correction_id, booking_id, grant_id, made_at, billed_minutes_change, overrun_minutes_change)
        values (cause.id, new.id, new.grant_id, cause.made_at,
          new.billed_minutes - old.billed_minutes, new.overrun_minutes - old.overrun_minutes);
      end if;
      return null;
    end $$;
    create trigger bill_changes_by_correction after update on booking
      for each row when (old.checked_out_at is not null or new.closed_at is not null)
      execute function record_adjustment();

    create function refuse_adjustment() returns trigger language plpgsql as $$
    begin
      raise check_violation using constraint = 'adjustment_is_automatic',
        message = 'the insert would break the rule adjustment_is_automatic';
    end $$;
    create trigger adjustment_is_automatic before insert on adjustment
      for each row when (pg_trigger_depth() = 0) execute function refuse_adjustment()
    """,
)
