#!/usr/bin/env python3
"""Makes large changes to one grant, each as the first of its minute, and sees who has to wait."""
import time
from concurrent.futures import ThreadPoolExecutor
from datetime import datetime, timedelta, timezone
from harness import ADMIN, Lab, call, ok, psql, serving, sql

SIZE = 50_000
COLUMNS = "researcher_id, grant_id, instrument_id, mode_id, starts_at, ends_at"


def timed(token, method, path, body=None):
    started = time.monotonic()
    status, reply = call(token, method, path, body)
    seconds = time.monotonic() - started
    print(f"{method} {path}: {status} in {1000 * seconds:.0f} ms", flush=True)
    return reply.get("code", status), seconds


def begin_a_minute():
    sql("update lab_clock set latest = date_trunc('minute', now()) - interval '1m'")


def cut_behind_corrections(lab, grant):
    # The sessions are an hour each, back to back. Every 25th was left open for ten minutes more,
    # and that was corrected while the next was in use.
    sql(f"""
        alter table booking disable trigger user;
        alter table correction disable trigger user;
        insert into booking ({COLUMNS},
          checked_in_at, checked_out_at, closed_at, billed_from, billed_minutes, overrun_minutes)
        select {lab.person}, {grant}, instrument_id, id, at, at + '1h',
          at, at + '1h', case when n % 25 = 0 then at + '70m' end, at, 60, 0
        from mode, generate_series(1, {SIZE}) n,
          lateral (select date_trunc('minute', now()) - n * interval '1h' as at) slot
        where id = {lab.modes[0]};
        insert into correction (booking_id, made_at, staff_id, reason, previous_checked_out_at, checked_out_at)
        select id, closed_at + '10m', 1, 'She forgot.', closed_at, checked_out_at
        from booking where closed_at is not null order by starts_at;
        alter table booking enable trigger user;
        alter table correction enable trigger user;
        analyze""")

    for hours, answer in [(40, "below_commitments"), (SIZE - 1, "below_commitments"), (SIZE, 200)]:
        begin_a_minute()
        outcome, seconds = timed(ADMIN, "PUT", f"/grants/{grant}/budget", {"budget_hours": hours})
        assert outcome == answer and seconds < 1, (hours, outcome, seconds)


def new_researcher(name, mode):
    person = ok(ADMIN, "POST", "/people", {"name": name, "role": "researcher"})["id"]
    ok(ADMIN, "PUT", f"/people/{person}/certifications/{mode}")
    return person, ok(ADMIN, "POST", f"/people/{person}/token")["token"]


def wait_until_running(statement):
    query = f"""
        select 'found' from pg_stat_activity
        where datname = current_database() and pid <> pg_backend_pid() and state = 'active'
          and backend_xid is not null and query ~* '{statement}'"""
    deadline = time.monotonic() + 30
    while "found" not in psql(query).stdout:
        assert time.monotonic() < deadline, "the removal didn't start"


def check_in_during_removal(lab, grant, statement):
    (bo, _), (cy, cys_token) = new_researcher("Bo", lab.modes[0]), new_researcher("Cy", lab.modes[1])
    ok(lab.token, "PUT", f"/grants/{grant}/spenders/{bo}")
    sql(f"""
        alter table booking disable trigger user;
        insert into booking ({COLUMNS})
        select {bo}, {grant}, instrument_id, id, at, at + '1m'
        from mode, generate_series(1, {SIZE}) n,
          lateral (select date_trunc('minute', now()) + '1 day' + n * interval '1m' as at) slot
        where id = {lab.modes[0]};
        alter table booking enable trigger user;
        analyze""")

    # A booking for this minute has to get there before the next.
    if datetime.now().second >= 55:
        time.sleep(5)
    start = datetime.now(timezone.utc).replace(second=0, microsecond=0)
    slot = {"starts_at": start.isoformat(), "ends_at": (start + timedelta(hours=1)).isoformat()}
    cys_grant = ok(ADMIN, "POST", "/grants", {"name": "K99", "holder_id": cy, "budget_hours": 10})
    booking = ok(cys_token, "POST", "/bookings", {"mode_id": lab.modes[1], "grant_id": cys_grant["id"], **slot})

    begin_a_minute()
    with ThreadPoolExecutor(1) as pool:
        removal = pool.submit(timed, lab.token, "DELETE", f"/grants/{grant}/spenders/{bo}")
        wait_until_running(statement)
        outcome, seconds = timed(cys_token, "POST", f"/bookings/{booking['id']}/check-in")
        assert outcome == 200 and seconds < 1 and not removal.done(), (outcome, seconds)
        assert removal.result()[0] == 204
    assert ok(ADMIN, "GET", f"/grants/{grant}/balance")["reserved_minutes"] == 0
    ok(cys_token, "POST", f"/bookings/{booking['id']}/check-out")


with serving(copies=1):
    lab = Lab()
    grant = lab.new_grant(100_000)
    cut_behind_corrections(lab, grant)
    assert lab.set_budget(grant, 100_000) == 200

    # The check-in comes as the bookings are being canceled, and then as the database checks them.
    for statement in ["canceled_at", "^(set constraints|commit)"]:
        check_in_during_removal(lab, grant, statement)
