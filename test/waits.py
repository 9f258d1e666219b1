#!/usr/bin/env python3
"""Makes large changes to one grant, each as the first of its minute, and sees who has to wait."""
import time
from harness import ADMIN, Lab, call, serving, sql

SIZE = 50_000
COLUMNS = "researcher_id, grant_id, instrument_id, mode_id, starts_at, ends_at"


def timed(token, method, path, body=None):
    started = time.monotonic()
    status, reply = call(token, method, path, body)
    seconds = time.monotonic() - started
    print(f"{method} {path}: {status} in {1000 * seconds:.0f} ms", flush=True)
    return reply.get("code", status), seconds


def begin_a_minute():
    sql("update lab_clock set latest = date_trunc('minute', now()) - interval '1m'")


def cut_behind_corrections(lab, grant):
    # The sessions are an hour each, back to back. Every 25th was left open for ten minutes more,
    # and that was corrected while the next was in use.
    sql(f"""
        alter table booking disable trigger user;
        alter table correction disable trigger user;
        insert into booking ({COLUMNS},
          checked_in_at, checked_out_at, closed_at, billed_from, billed_minutes, overrun_minutes)
        select {lab.person}, {grant}, instrument_id, id, at, at + '1h',
          at, at + '1h', case when n % 25 = 0 then at + '70m' end, at, 60, 0
        from mode, generate_series(1, {SIZE}) n,
          lateral (select date_trunc('minute', now()) - n * interval '1h' as at) slot
        where id = {lab.modes[0]};
        insert into correction (booking_id, made_at, staff_id, reason, previous_checked_out_at, checked_out_at)
        select id, closed_at + '10m', 1, 'She forgot.', closed_at, checked_out_at
        from booking where closed_at is not null order by starts_at;
        alter table booking enable trigger user;
        alter table correction enable trigger user;
        analyze""")

    for hours, answer in [(40, "below_commitments"), (SIZE - 1, "below_commitments"), (SIZE, 200)]:
        begin_a_minute()
        outcome, seconds = timed(ADMIN, "PUT", f"/grants/{grant}/budget", {"budget_hours": hours})
        assert outcome == answer and seconds < 1, (hours, outcome, seconds)


with serving(copies=1):
    lab = Lab()
    cut_behind_corrections(lab, lab.new_grant(100_000))
