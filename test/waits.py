#!/usr/bin/env python3
"""Makes large changes to one grant, each as the first of its minute, and sees who has to wait."""
import time
from concurrent.futures import ThreadPoolExecutor
from harness import (
    ADMIN, DAY, HOUR, Lab, add_researcher, insert_bookings, load, minute_to_book, new_booking, ok,
    psql, serving, sql, this_minute, timed,
)

SIZE = 50_000


def begin_a_minute():
    sql("update lab_clock set latest = date_trunc('minute', now()) - interval '1m'")


def cut_behind_corrections(lab, grant):
    # The sessions are an hour each, back to back. Every 25th was left open for ten minutes more,
    # and that was corrected while the next was in use.
    sessions = insert_bookings(
        lab.person, grant, lab.modes[:1], this_minute() - HOUR, SIZE, every=-HOUR,
        ends_at="at + '1h'", checked_in_at="at", checked_out_at="at + '1h'",
        closed_at="case when n % 25 = 0 then at + '70m' end",
        billed_from="at", billed_minutes=60, overrun_minutes=0,
    )
    load(sessions, """
        insert into correction (booking_id, made_at, staff_id, reason, previous_checked_out_at, checked_out_at)
        select id, closed_at + '10m', 1, 'She forgot.', closed_at, checked_out_at
        from booking where closed_at is not null order by starts_at""")
    sql("analyze")

    for hours, answer in [(40, "below_commitments"), (SIZE - 1, "below_commitments"), (SIZE, 200)]:
        begin_a_minute()
        timed(ADMIN, "PUT", f"/grants/{grant}/budget", {"budget_hours": hours}, answer, within=1)


def wait_until_running(statement):
    query = f"""
        select 'found' from pg_stat_activity
        where datname = current_database() and pid <> pg_backend_pid() and state = 'active'
          and backend_xid is not null and query ~* '{statement}'"""
    deadline = time.monotonic() + 30
    while "found" not in psql(query).stdout:
        assert time.monotonic() < deadline, "the removal didn't start"


def check_in_during_removal(lab, grant, statement):
    bo, _ = add_researcher("Bo", [lab.modes[0]])
    ok(lab.token, "PUT", f"/grants/{grant}/spenders/{bo}")
    load(insert_bookings(bo, grant, lab.modes[:1], this_minute() + DAY, SIZE, ends_at="at + '1m'"))
    sql("analyze")

    cy, cys_token = add_researcher("Cy", [lab.modes[1]])
    cys_grant = lab.new_grant(10, holder=cy)
    booking = ok(cys_token, "POST", "/bookings", new_booking(lab.modes[1], cys_grant, minute_to_book()))

    begin_a_minute()
    with ThreadPoolExecutor(1) as pool:
        removal = pool.submit(timed, lab.token, "DELETE", f"/grants/{grant}/spenders/{bo}", answer=204)
        wait_until_running(statement)
        timed(cys_token, "POST", f"/bookings/{booking['id']}/check-in", answer=200, within=1)
        assert not removal.done()
        removal.result()
    assert ok(ADMIN, "GET", f"/grants/{grant}/balance")["reserved_minutes"] == 0
    ok(cys_token, "POST", f"/bookings/{booking['id']}/check-out")


with serving(copies=1):
    lab = Lab()
    grant = lab.new_grant(100_000)
    cut_behind_corrections(lab, grant)
    assert lab.set_budget(grant, 100_000) == 200

    # The check-in comes as the bookings are being canceled, and then as the database checks them.
    for statement in ["canceled_at", "^(set constraints|commit)"]:
        check_in_during_removal(lab, grant, statement)
