// The tables, and the rules that the database keeps whichever route or copy of the server writes.
import server/db
import server/db_rules
import server/idempotency_sql

pub type Migrations {}

// At startup the server runs any of these that it hasn't run before. To change a table, add a step
// at the end, and never edit one that has run.
pub Migrations is db.Schema {
  steps = [
    // Another app has another id, so neither starts on the other's database.
    db.app_id("4846742f11be6698"),
    idempotency_sql.create_table,
    db.step(
      "create_person",
      """
        create table person (
          id bigserial primary key,
          name text not null,
          role text not null check (role in ('researcher', 'staff')),
          token_hash bytea unique);
        insert into person (name, role) values ('admin', 'staff')
        """,
    ),
    db.step(
      "create_instrument",
      """
        create table instrument (id bigserial primary key, name text not null unique);
        create table mode (
          id bigserial primary key,
          instrument_id bigint not null references instrument,
          name text not null,
          unique (instrument_id, name),
          unique (instrument_id, id))
        """,
    ),
    db.step(
      "create_certification",
      """
        create table certification (
          person_id bigint not null references person,
          mode_id bigint not null references mode,
          certified_by bigint not null references person,
          certified_at timestamptz not null default now(),
          primary key (person_id, mode_id))
        """,
    ),
    db.step(
      "create_grant",
      """
        create table research_grant (
          id bigserial primary key,
          name text not null,
          holder_id bigint not null references person,
          budget_hours bigint not null check (budget_hours between 0 and 1000000));
        create index grant_by_holder on research_grant (holder_id);
        create table spender (
          grant_id bigint not null references research_grant,
          person_id bigint not null references person,
          primary key (grant_id, person_id));
        create index spender_by_person on spender (person_id)
        """,
    ),
    db.step(
      "create_clock",
      """
        create table lab_clock (
          id boolean primary key default true check (id),
          latest timestamptz not null);
        insert into lab_clock (latest) values ('epoch')
        """,
    ),

    // A range of one id stands in for `instrument_id with =`, which would need an extension.
    db.step(
      "create_booking",
      """
        create table booking (
          id bigserial primary key,
          researcher_id bigint not null references person,
          grant_id bigint not null references research_grant,
          instrument_id bigint not null,
          mode_id bigint not null,
          starts_at timestamptz not null,
          ends_at timestamptz not null check (starts_at < ends_at),
          canceled_at timestamptz,
          checked_in_at timestamptz,
          checked_out_at timestamptz,
          billed_from timestamptz,
          billed_minutes bigint,
          overrun_minutes bigint,
          foreign key (instrument_id, mode_id) references mode (instrument_id, id),
          constraint slot_is_free exclude using gist (
            int8range(instrument_id, instrument_id, '[]') with &&,
            tstzrange(starts_at, least(ends_at, checked_out_at)) with &&)
            where (canceled_at is null));
        create index booking_by_grant on booking (grant_id, ends_at);
        create index booking_by_instrument on booking (instrument_id, ends_at);
        create index booking_by_researcher on booking (researcher_id, id);
        create index session_by_end on booking (instrument_id, coalesce(checked_out_at, 'infinity'))
          where checked_in_at is not null;
        create index running_session on booking (grant_id)
          where checked_in_at is not null and checked_out_at is null
        """,
    ),

    // The routes already keep the rest of these, so a write that breaks one is a bug.
    db.step(
      "constrain_sessions",
      """
        alter table booking
          add constraint check_in_during_slot check (
            checked_in_at is null
            or (canceled_at is null and starts_at <= checked_in_at and checked_in_at < ends_at)),
          add constraint billed_at_check_out check (
            num_nulls(checked_out_at, billed_from, billed_minutes, overrun_minutes) = 4
            or num_nulls(checked_in_at, checked_out_at, billed_from, billed_minutes, overrun_minutes) = 0),
          add constraint bill_adds_up check (
            billed_from between checked_in_at and checked_out_at
            and billed_minutes * 60 = extract(epoch from checked_out_at - billed_from)
            and overrun_minutes * 60
              = greatest(0, extract(epoch from checked_out_at - greatest(billed_from, ends_at)))),
          add constraint billed_once exclude using gist (
            int8range(instrument_id, instrument_id, '[]') with &&,
            tstzrange(billed_from, checked_out_at) with &&)
            where (checked_out_at is not null)
        """,
    ),
    db_rules.on_insert(
      "booked_by_certified",
      "booking",
      """
        exists (select 1 from certification
          where person_id = new.researcher_id and mode_id = new.mode_id)
        """,
    ),
    db_rules.on_insert(
      "booked_by_spender",
      "booking",
      "exists (select 1 from spender where person_id = new.researcher_id and grant_id = new.grant_id)",
    ),
    db_rules.on_update(
      "check_in_has_rights",
      "booking",
      """
        new.checked_in_at is not distinct from old.checked_in_at
        or (exists (select 1 from certification
            where person_id = new.researcher_id and mode_id = new.mode_id)
          and exists (select 1 from spender
            where person_id = new.researcher_id and grant_id = new.grant_id))
        """,
    ),
    db_rules.on_update("bill_is_final", "booking", "old.checked_out_at is null"),
    db_rules.on_delete("session_is_kept", "booking", "old.checked_in_at is null"),

    // The rules for booking and billing are checked as a booking takes each step. These see that it
    // can't skip one, undo one, or turn into another booking afterward.
    db_rules.on_insert(
      "booking_starts_untouched",
      "booking",
      "new.canceled_at is null and new.checked_in_at is null",
    ),
    db_rules.on_update(
      "booking_moves_forward",
      "booking",
      """
        (new.id, new.researcher_id, new.grant_id, new.instrument_id, new.mode_id, new.starts_at, new.ends_at)
          = (old.id, old.researcher_id, old.grant_id, old.instrument_id, old.mode_id, old.starts_at, old.ends_at)
        and old.canceled_at is null
        and (old.checked_in_at is null or new.checked_in_at = old.checked_in_at)
        """,
    ),
    db.step(
      "constrain_canceling",
      "alter table booking add constraint canceled_before_end check (canceled_at < ends_at)",
    ),

    // A bill starts when the last of the sessions ahead of it left, so no minute goes unbilled.
    // That's checked of the new bill, and of any that a backdated check-in or check-out would make
    // wrong.
    db_rules.on_update(
      "bill_starts_at_handover",
      "booking",
      """
        new.checked_in_at is null or not exists (
          select 1 from booking bill
          where bill.instrument_id = new.instrument_id and bill.checked_in_at is not null
            and coalesce(bill.checked_out_at, 'infinity') >= coalesce(new.checked_out_at, new.checked_in_at)
            and bill.billed_from <> least(bill.checked_out_at, greatest(bill.checked_in_at, (
              select max(coalesce(ahead.checked_out_at, 'infinity')) from booking ahead
              where ahead.instrument_id = new.instrument_id and ahead.checked_in_at is not null
                and coalesce(ahead.checked_out_at, 'infinity') > bill.checked_in_at
                and (ahead.checked_in_at, ahead.id) < (bill.checked_in_at, bill.id)))))
        """,
    ),

    // A new booking has to fit in its grant's budget, as of the lab's clock. This adds up the saved
    // bookings for itself, and shares nothing with ledger.stet.
    //
    // It's a plain trigger since it reads the clock and other grants' sessions, and so `db_rules`
    // would have all of the lab's bookings take turns. The lock has just one grant's do that.
    // Postgres expects far more running sessions than there are, and with `jit` on it would spend
    // 200 ms of each booking compiling their query.
    db.step(
      "booked_within_budget",
      """
        create function check_budget() returns trigger language plpgsql set jit = off as $$
        declare
          budget interval;
          lab_time timestamptz;
          billed interval;
          reserved interval;
          running interval;
        begin
          select budget_hours * interval '1 hour' into strict budget
          from research_grant where id = new.grant_id for no key update;
          select latest into strict lab_time from lab_clock;

          select coalesce(sum(billed_minutes), 0) * interval '1 minute',
            coalesce(sum(ends_at - greatest(starts_at, lab_time)) filter (
              where canceled_at is null and checked_out_at is null and ends_at > lab_time), '0')
          into billed, reserved
          from booking where grant_id = new.grant_id;

          select coalesce(sum(lab_time - greatest(own.checked_in_at, (
            select max(coalesce(ahead.checked_out_at, lab_time)) from booking ahead
            where ahead.instrument_id = own.instrument_id and ahead.checked_in_at is not null
              and coalesce(ahead.checked_out_at, 'infinity') > own.checked_in_at
              and (ahead.checked_in_at, ahead.id) < (own.checked_in_at, own.id)))), '0')
          into running
          from booking own
          where own.grant_id = new.grant_id
            and own.checked_in_at is not null and own.checked_out_at is null;

          if billed + running + reserved > budget then
            raise check_violation using constraint = 'booked_within_budget',
              message = 'the booking would break the rule booked_within_budget';
          end if;
          return null;
        end $$;
        create trigger booked_within_budget after insert on booking
          for each row execute function check_budget()
        """,
    ),
    db_rules.on_update(
      "budget_never_falls",
      "research_grant",
      "new.budget_hours >= old.budget_hours",
    ),

    // The next two replace the checks above that looked behind every running session, which took
    // the square of their number. This one is of the new bill, and of those that end after a
    // backdated check-in or check-out, since no other can have changed.
    db_rules.on_update(
      "bill_begins_at_handover",
      "booking",
      """
        new.checked_in_at is null or not exists (
          select 1 from booking bill
          where bill.instrument_id = new.instrument_id and bill.checked_in_at is not null
            and coalesce(bill.checked_out_at, 'infinity') >= coalesce(new.checked_out_at, new.checked_in_at)
            and bill.checked_out_at is not null
            and (bill.id = new.id or bill.checked_out_at > coalesce(new.checked_out_at, new.checked_in_at))
            and bill.billed_from <> least(bill.checked_out_at, greatest(bill.checked_in_at, (
              select max(coalesce(ahead.checked_out_at, 'infinity')) from booking ahead
              where ahead.instrument_id = new.instrument_id and ahead.checked_in_at is not null
                and coalesce(ahead.checked_out_at, 'infinity') > bill.checked_in_at
                and (ahead.checked_in_at, ahead.id) < (bill.checked_in_at, bill.id)))))
        """,
    ),
    db_rules.drop("bill_starts_at_handover"),

    // Only a grant's first running session on each instrument can have used anything.
    db.step(
      "budget_counts_first_sessions",
      """
        create or replace function check_budget() returns trigger language plpgsql set jit = off as $$
        declare
          budget interval;
          lab_time timestamptz;
          billed interval;
          reserved interval;
          running interval;
        begin
          select budget_hours * interval '1 hour' into strict budget
          from research_grant where id = new.grant_id for no key update;
          select latest into strict lab_time from lab_clock;

          select coalesce(sum(billed_minutes), 0) * interval '1 minute',
            coalesce(sum(ends_at - greatest(starts_at, lab_time)) filter (
              where canceled_at is null and checked_out_at is null and ends_at > lab_time), '0')
          into billed, reserved
          from booking where grant_id = new.grant_id;

          select coalesce(sum(lab_time - greatest(own.checked_in_at, (
            select max(coalesce(ahead.checked_out_at, lab_time)) from booking ahead
            where ahead.instrument_id = own.instrument_id and ahead.checked_in_at is not null
              and coalesce(ahead.checked_out_at, 'infinity') > own.checked_in_at
              and (ahead.checked_in_at, ahead.id) < (own.checked_in_at, own.id)))), '0')
          into running
          from (
            select distinct on (instrument_id) id, instrument_id, checked_in_at from booking
            where grant_id = new.grant_id and checked_in_at is not null and checked_out_at is null
            order by instrument_id, checked_in_at, id) own;

          if billed + running + reserved > budget then
            raise check_violation using constraint = 'booked_within_budget',
              message = 'the booking would break the rule booked_within_budget';
          end if;
          return null;
        end $$
        """,
    ),

    // A session's first correction saves when it was really closed. It holds its slot until then,
    // whatever its check-out is moved to, so that the check-out can always be moved back.
    db.step(
      "hold_slot_until_closed",
      """
        alter table booking
          add column closed_at timestamptz,
          add constraint checked_out_by_close check (
            closed_at is null or (checked_out_at is not null and checked_out_at <= closed_at)),
          drop constraint slot_is_free,
          add constraint slot_is_free exclude using gist (
            int8range(instrument_id, instrument_id, '[]') with &&,
            tstzrange(starts_at, least(ends_at, coalesce(closed_at, checked_out_at))) with &&)
            where (canceled_at is null)
        """,
    ),
    db.step(
      "create_correction",
      """
        create table correction (
          id bigserial primary key,
          booking_id bigint not null references booking,
          made_at timestamptz not null,
          staff_id bigint not null references person,
          reason text not null,
          previous_checked_out_at timestamptz,
          checked_out_at timestamptz not null,
          made_in xid8 not null default pg_current_xact_id(),
          constraint correction_changes_time check (
            checked_out_at is distinct from previous_checked_out_at));
        create index correction_by_booking on correction (booking_id, id);
        create index correction_by_transaction on correction (made_in, id);
        create table adjustment (
          id bigserial primary key,
          correction_id bigint not null references correction,
          booking_id bigint not null references booking,
          grant_id bigint not null references research_grant,
          made_at timestamptz not null,
          billed_minutes_change bigint not null,
          overrun_minutes_change bigint not null);
        create index adjustment_by_grant on adjustment (grant_id, made_at, id)
        """,
    ),
    db_rules.on_update("correction_is_final", "correction", "false"),
    db_rules.on_delete("correction_is_kept", "correction", "false"),
    db_rules.on_update("adjustment_is_final", "adjustment", "false"),
    db_rules.on_delete("adjustment_is_kept", "adjustment", "false"),

    // A correction's previous time is the booking's as it's added, and its new time is the
    // booking's at the commit. With `db_rules`, every write of a booking would pay for this.
    db.step(
      "correction_is_true",
      """
        create function check_correction() returns trigger language plpgsql as $$
        begin
          if not exists (
            select 1 from booking where id = new.booking_id and checked_out_at is not distinct from
              case tg_when when 'BEFORE' then new.previous_checked_out_at else new.checked_out_at end
            for no key update)
          then
            raise check_violation using constraint = 'correction_is_true',
              message = 'the correction would break the rule correction_is_true';
          end if;
          return new;
        end $$;
        create trigger correction_begins before insert on correction
          for each row execute function check_correction();
        create constraint trigger correction_ends after insert on correction
          deferrable initially deferred for each row execute function check_correction()
        """,
    ),

    // This replaces `bill_is_final`. A bill changes only after its transaction has added a
    // correction, of that session or of one that had checked in to the instrument by then. The
    // database writes the adjustment itself, and lets nobody else, so none can be missing or wrong.
    db.step(
      "bill_changes_by_correction",
      """
        create function record_adjustment() returns trigger language plpgsql as $$
        declare
          cause correction;
          corrected booking;
        begin
          select * into cause from correction
          where made_in = pg_current_xact_id() order by id desc limit 1;
          select * into corrected from booking where id = cause.booking_id;

          if (case when new.id = corrected.id then
              new.checked_out_at = cause.checked_out_at
              and new.closed_at = coalesce(old.closed_at, old.checked_out_at, cause.made_at)
            else
              new.instrument_id = corrected.instrument_id
              and new.checked_in_at >= corrected.checked_in_at
              and (new.checked_out_at, new.closed_at) is not distinct from (old.checked_out_at, old.closed_at)
            end) is not true
          then
            raise check_violation using constraint = 'bill_changes_by_correction',
              message = 'the update would break the rule bill_changes_by_correction';
          end if;

          if old.checked_out_at is not null
            and (new.billed_minutes, new.overrun_minutes) <> (old.billed_minutes, old.overrun_minutes)
          then
            insert into adjustment
              (correction_id, booking_id, grant_id, made_at, billed_minutes_change, overrun_minutes_change)
            values (cause.id, new.id, new.grant_id, cause.made_at,
              new.billed_minutes - old.billed_minutes, new.overrun_minutes - old.overrun_minutes);
          end if;
          return null;
        end $$;
        create trigger bill_changes_by_correction after update on booking
          for each row when (old.checked_out_at is not null or new.closed_at is not null)
          execute function record_adjustment();

        create function refuse_adjustment() returns trigger language plpgsql as $$
        begin
          raise check_violation using constraint = 'adjustment_is_automatic',
            message = 'the insert would break the rule adjustment_is_automatic';
        end $$;
        create trigger adjustment_is_automatic before insert on adjustment
          for each row when (pg_trigger_depth() = 0) execute function refuse_adjustment()
        """,
    ),
    db_rules.drop("bill_is_final"),

    // This replaces `bill_begins_at_handover`, which is its last case. A correction may change
    // thousands of bills, so they aren't checked one by one. The corrected session's own update
    // checks every bill from its check-in on, in one pass, and those are all that may change.
    db_rules.on_update(
      "bills_begin_at_handover",
      "booking",
      """
        case when new.closed_at is not null and new.checked_out_at is distinct from old.checked_out_at
        then not exists (
          select 1 from (
            select stay.checked_in_at, stay.checked_out_at, stay.billed_from,
              max(coalesce(stay.checked_out_at, 'infinity')) over (order by stay.checked_in_at, stay.id
                rows between unbounded preceding and 1 preceding) as handover
            from booking stay
            where stay.instrument_id = new.instrument_id and stay.checked_in_at is not null
              and coalesce(stay.checked_out_at, 'infinity') >= new.checked_in_at) bill
          where bill.checked_in_at >= new.checked_in_at
            and bill.billed_from <> least(bill.checked_out_at, greatest(bill.checked_in_at, bill.handover)))
        when old.checked_out_at is not null then true
        else new.checked_in_at is null or not exists (
          select 1 from booking bill
          where bill.instrument_id = new.instrument_id and bill.checked_in_at is not null
            and coalesce(bill.checked_out_at, 'infinity') >= coalesce(new.checked_out_at, new.checked_in_at)
            and bill.checked_out_at is not null
            and (bill.id = new.id or bill.checked_out_at > coalesce(new.checked_out_at, new.checked_in_at))
            and bill.billed_from <> least(bill.checked_out_at, greatest(bill.checked_in_at, (
              select max(coalesce(ahead.checked_out_at, 'infinity')) from booking ahead
              where ahead.instrument_id = new.instrument_id and ahead.checked_in_at is not null
                and coalesce(ahead.checked_out_at, 'infinity') > bill.checked_in_at
                and (ahead.checked_in_at, ahead.id) < (bill.checked_in_at, bill.id)))))
        end
        """,
    ),
    db_rules.drop("bill_begins_at_handover"),

    // The minutes that each correction added to each session, which a grant may be over by.
    //
    // A finished session has them in an adjustment. One that was in use got none, so its minutes
    // are worked out again. It gained those from its new handover up to the check-out that was
    // moved, and only a grant's first running session can have gained any. The handover is by the
    // check-outs as they then stood, which are the previous times of any later corrections.
    db.step(
      "create_correction_gain",
      """
        create index correction_by_time on correction (made_at);
        create view correction_gain as
          select grant_id, billed_minutes_change as minutes
          from adjustment where billed_minutes_change > 0
          union all
          select grant_id, (extract(epoch from was - least(was, greatest(checked_in_at, (
            select max(coalesce(
              (select coalesce(later.previous_checked_out_at, 'infinity') from correction later
                where later.booking_id = ahead.id and later.id > running.correction_id
                order by later.id limit 1),
              ahead.checked_out_at, 'infinity'))
            from booking ahead
            where ahead.instrument_id = running.instrument_id
              and (ahead.checked_in_at, ahead.id) < (running.checked_in_at, running.id)
              and coalesce(ahead.closed_at, ahead.checked_out_at, 'infinity') > running.checked_in_at
            )))) / 60)::bigint
          from (
            select distinct on (own.grant_id, cause.id)
              own.grant_id, own.id, own.instrument_id, own.checked_in_at, cause.id as correction_id,
              coalesce(cause.previous_checked_out_at, cause.made_at) as was
            from booking own
            join correction cause on cause.made_at
              between own.checked_in_at and coalesce(own.closed_at, own.checked_out_at, 'infinity')
            join booking corrected on corrected.id = cause.booking_id
            where corrected.instrument_id = own.instrument_id
              and (corrected.checked_in_at, corrected.id) < (own.checked_in_at, own.id)
              and not exists (select 1 from correction ended
                where ended.booking_id = own.id and ended.id < cause.id)
            order by own.grant_id, cause.id, own.checked_in_at, own.id) running
          where not exists (select 1 from adjustment
            where adjustment.grant_id = running.grant_id
              and (adjustment.correction_id, adjustment.booking_id) = (running.correction_id, running.id))
        """,
    ),

    // This replaces `budget_never_falls`. A budget that's cut has to cover what the grant has used
    // within its slots and what it has reserved, apart from what corrections added. Like
    // `booked_within_budget`, it adds up the bookings for itself as of the lab's clock, and the two
    // take turns by the grant's row.
    db.step(
      "cut_covers_commitments",
      """
        create function check_cut() returns trigger language plpgsql set jit = off as $$
        begin
          if (
            with saved as (
              select coalesce(sum(billed_minutes - overrun_minutes), 0) * interval '1 minute'
                + coalesce(sum(ends_at - greatest(starts_at, latest)) filter (
                  where canceled_at is null and checked_out_at is null and ends_at > latest), '0') as total
              from booking, lab_clock where grant_id = new.id),
            running as (
              select coalesce(sum(greatest('0', least(latest, own.ends_at) - greatest(own.checked_in_at, (
                select max(coalesce(ahead.checked_out_at, latest)) from booking ahead
                where ahead.instrument_id = own.instrument_id and ahead.checked_in_at is not null
                  and coalesce(ahead.checked_out_at, 'infinity') > own.checked_in_at
                  and (ahead.checked_in_at, ahead.id) < (own.checked_in_at, own.id))))), '0') as total
              from lab_clock, (
                select distinct on (instrument_id) id, instrument_id, checked_in_at, ends_at from booking
                where grant_id = new.id and checked_in_at is not null and checked_out_at is null
                order by instrument_id, checked_in_at, id) own)
            select case when excess <= '0' then false else excess > interval '1 minute'
              * (select coalesce(sum(minutes), 0) from correction_gain where grant_id = new.id) end
            from saved, running,
              lateral (select saved.total + running.total - new.budget_hours * interval '1 hour') cut (excess))
          then
            raise check_violation using constraint = 'cut_covers_commitments',
              message = 'the update would break the rule cut_covers_commitments';
          end if;
          return null;
        end $$;
        create trigger cut_covers_commitments after update on research_grant
          for each row when (new.budget_hours < old.budget_hours) execute function check_cut()
        """,
    ),
    db_rules.drop("budget_never_falls"),

    // A cut has to cover what corrections added too, so nothing adds those minutes up any more.
    db.step(
      "cut_covers_corrections",
      """
        create or replace function check_cut() returns trigger language plpgsql set jit = off as $$
        begin
          if (
            with saved as (
              select coalesce(sum(billed_minutes - overrun_minutes), 0) * interval '1 minute'
                + coalesce(sum(ends_at - greatest(starts_at, latest)) filter (
                  where canceled_at is null and checked_out_at is null and ends_at > latest), '0') as total
              from booking, lab_clock where grant_id = new.id),
            running as (
              select coalesce(sum(greatest('0', least(latest, own.ends_at) - greatest(own.checked_in_at, (
                select max(coalesce(ahead.checked_out_at, latest)) from booking ahead
                where ahead.instrument_id = own.instrument_id and ahead.checked_in_at is not null
                  and coalesce(ahead.checked_out_at, 'infinity') > own.checked_in_at
                  and (ahead.checked_in_at, ahead.id) < (own.checked_in_at, own.id))))), '0') as total
              from lab_clock, (
                select distinct on (instrument_id) id, instrument_id, checked_in_at, ends_at from booking
                where grant_id = new.id and checked_in_at is not null and checked_out_at is null
                order by instrument_id, checked_in_at, id) own)
            select saved.total + running.total > new.budget_hours * interval '1 hour' from saved, running)
          then
            raise check_violation using constraint = 'cut_covers_commitments',
              message = 'the update would break the rule cut_covers_commitments';
          end if;
          return null;
        end $$;
        drop view correction_gain
        """,
    ),
    db.step("drop_correction_by_time", "drop index concurrently if exists correction_by_time"),

    // A change now records its time last, so these two checks work out that time for themselves.
    // They're otherwise as they were.
    db.step(
      "check_budgets_before_the_clock_is_set",
      """
        create or replace function check_budget() returns trigger language plpgsql set jit = off as $$
        declare
          budget interval;
          lab_time timestamptz;
          billed interval;
          reserved interval;
          running interval;
        begin
          select budget_hours * interval '1 hour' into strict budget
          from research_grant where id = new.grant_id for no key update;
          select greatest(latest, date_trunc('minute', now())) into strict lab_time from lab_clock;

          select coalesce(sum(billed_minutes), 0) * interval '1 minute',
            coalesce(sum(ends_at - greatest(starts_at, lab_time)) filter (
              where canceled_at is null and checked_out_at is null and ends_at > lab_time), '0')
          into billed, reserved
          from booking where grant_id = new.grant_id;

          select coalesce(sum(lab_time - greatest(own.checked_in_at, (
            select max(coalesce(ahead.checked_out_at, lab_time)) from booking ahead
            where ahead.instrument_id = own.instrument_id and ahead.checked_in_at is not null
              and coalesce(ahead.checked_out_at, 'infinity') > own.checked_in_at
              and (ahead.checked_in_at, ahead.id) < (own.checked_in_at, own.id)))), '0')
          into running
          from (
            select distinct on (instrument_id) id, instrument_id, checked_in_at from booking
            where grant_id = new.grant_id and checked_in_at is not null and checked_out_at is null
            order by instrument_id, checked_in_at, id) own;

          if billed + running + reserved > budget then
            raise check_violation using constraint = 'booked_within_budget',
              message = 'the booking would break the rule booked_within_budget';
          end if;
          return null;
        end $$;
        create or replace function check_cut() returns trigger language plpgsql set jit = off as $$
        begin
          if (
            with lab_now as (select greatest(latest, date_trunc('minute', now())) as latest from lab_clock),
            saved as (
              select coalesce(sum(billed_minutes - overrun_minutes), 0) * interval '1 minute'
                + coalesce(sum(ends_at - greatest(starts_at, latest)) filter (
                  where canceled_at is null and checked_out_at is null and ends_at > latest), '0') as total
              from booking, lab_now where grant_id = new.id),
            running as (
              select coalesce(sum(greatest('0', least(latest, own.ends_at) - greatest(own.checked_in_at, (
                select max(coalesce(ahead.checked_out_at, latest)) from booking ahead
                where ahead.instrument_id = own.instrument_id and ahead.checked_in_at is not null
                  and coalesce(ahead.checked_out_at, 'infinity') > own.checked_in_at
                  and (ahead.checked_in_at, ahead.id) < (own.checked_in_at, own.id))))), '0') as total
              from lab_now, (
                select distinct on (instrument_id) id, instrument_id, checked_in_at, ends_at from booking
                where grant_id = new.id and checked_in_at is not null and checked_out_at is null
                order by instrument_id, checked_in_at, id) own)
            select saved.total + running.total > new.budget_hours * interval '1 hour' from saved, running)
          then
            raise check_violation using constraint = 'cut_covers_commitments',
              message = 'the update would break the rule cut_covers_commitments';
          end if;
          return null;
        end $$
        """,
    ),

    // Once the clock has been mended, a session's times may be later than its correction's. One in
    // use is then closed at its check-in, and no close stays later than it has to. Only the test of
    // `closed_at` is new.
    db.step(
      "correct_sessions_later_than_now",
      """
        create or replace function record_adjustment() returns trigger language plpgsql as $$
        declare
          cause correction;
          corrected booking;
        begin
          select * into cause from correction
          where made_in = pg_current_xact_id() order by id desc limit 1;
          select * into corrected from booking where id = cause.booking_id;

          if (case when new.id = corrected.id then
              new.checked_out_at = cause.checked_out_at
              and new.closed_at = least(
                coalesce(old.closed_at, old.checked_out_at, greatest(cause.made_at, old.checked_in_at)),
                greatest(cause.made_at, new.checked_out_at))
            else
              new.instrument_id = corrected.instrument_id
              and new.checked_in_at >= corrected.checked_in_at
              and (new.checked_out_at, new.closed_at) is not distinct from (old.checked_out_at, old.closed_at)
            end) is not true
          then
            raise check_violation using constraint = 'bill_changes_by_correction',
              message = 'the update would break the rule bill_changes_by_correction';
          end if;

          if old.checked_out_at is not null
            and (new.billed_minutes, new.overrun_minutes) <> (old.billed_minutes, old.overrun_minutes)
          then
            insert into adjustment
              (correction_id, booking_id, grant_id, made_at, billed_minutes_change, overrun_minutes_change)
            values (cause.id, new.id, new.grant_id, cause.made_at,
              new.billed_minutes - old.billed_minutes, new.overrun_minutes - old.overrun_minutes);
          end if;
          return null;
        end $$
        """,
    ),
  ]
}
