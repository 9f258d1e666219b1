// The steps that create the tables. rules.stet has what the database checks of their rows.
import server/db

pub const create_person = db.step(
  "create_person",
  """
    create table person (
      id bigserial primary key,
      name text not null,
      role text not null check (role in ('researcher', 'staff')),
      token_hash bytea unique);
    insert into person (name, role) values ('admin', 'staff')
    """,
)

pub const create_instrument = db.step(
  "create_instrument",
  """
    create table instrument (id bigserial primary key, name text not null unique);
    create table mode (
      id bigserial primary key,
      instrument_id bigint not null references instrument,
      name text not null,
      unique (instrument_id, name),
      unique (instrument_id, id))
    """,
)

pub const create_certification = db.step(
  "create_certification",
  """
    create table certification (
      person_id bigint not null references person,
      mode_id bigint not null references mode,
      certified_by bigint not null references person,
      certified_at timestamptz not null default now(),
      primary key (person_id, mode_id))
    """,
)

pub const create_grant = db.step(
  "create_grant",
  """
    create table research_grant (
      id bigserial primary key,
      name text not null,
      holder_id bigint not null references person,
      budget_hours bigint not null check (budget_hours between 0 and 1000000));
    create index grant_by_holder on research_grant (holder_id);
    create table spender (
      grant_id bigint not null references research_grant,
      person_id bigint not null references person,
      primary key (grant_id, person_id));
    create index spender_by_person on spender (person_id)
    """,
)

// It has one row, which clock.stet explains.
pub const create_clock = db.step(
  "create_clock",
  """
    create table lab_clock (
      id boolean primary key default true check (id),
      latest timestamptz not null);
    insert into lab_clock (latest) values ('epoch')
    """,
)

// `rules.hold_slot_until_closed` adds the column `closed_at`, and replaces this `slot_is_free`.
pub const create_booking = db.step(
  "create_booking",
  """
    create table booking (
      id bigserial primary key,
      researcher_id bigint not null references person,
      grant_id bigint not null references research_grant,
      instrument_id bigint not null,
      mode_id bigint not null,
      starts_at timestamptz not null,
      ends_at timestamptz not null check (starts_at < ends_at),
      canceled_at timestamptz,
      checked_in_at timestamptz,
      checked_out_at timestamptz,
      billed_from timestamptz,
      billed_minutes bigint,
      overrun_minutes bigint,
      foreign key (instrument_id, mode_id) references mode (instrument_id, id),
      constraint slot_is_free exclude using gist (
        int8range(instrument_id, instrument_id, '[]') with &&,
        tstzrange(starts_at, least(ends_at, checked_out_at)) with &&)
        where (canceled_at is null));
    create index booking_by_grant on booking (grant_id, ends_at);
    create index booking_by_instrument on booking (instrument_id, ends_at);
    create index booking_by_researcher on booking (researcher_id, id);
    create index session_by_end on booking (instrument_id, coalesce(checked_out_at, 'infinity'))
      where checked_in_at is not null;
    create index running_session on booking (grant_id)
      where checked_in_at is not null and checked_out_at is null
    """,
)

// `made_in` lets a trigger find the correction that its own transaction has added.
pub const create_correction = db.step(
  "create_correction",
  """
    create table correction (
      id bigserial primary key,
      booking_id bigint not null references booking,
      made_at timestamptz not null,
      staff_id bigint not null references person,
      reason text not null,
      previous_checked_out_at timestamptz,
      checked_out_at timestamptz not null,
      made_in xid8 not null default pg_current_xact_id(),
      constraint correction_changes_time check (
        checked_out_at is distinct from previous_checked_out_at));
    create index correction_by_booking on correction (booking_id, id);
    create index correction_by_transaction on correction (made_in, id);
    create table adjustment (
      id bigserial primary key,
      correction_id bigint not null references correction,
      booking_id bigint not null references booking,
      grant_id bigint not null references research_grant,
      made_at timestamptz not null,
      billed_minutes_change bigint not null,
      overrun_minutes_change bigint not null);
    create index adjustment_by_grant on adjustment (grant_id, made_at, id)
    """,
)
