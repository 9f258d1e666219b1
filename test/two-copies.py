#!/usr/bin/env python3
"""Races two real copies of the server on one database, and then gives them years of history."""
import collections, time
from concurrent.futures import ThreadPoolExecutor
from datetime import datetime, timedelta, timezone
from harness import ADMIN, Lab, call, ok, psql, serving, sql

TOMORROW = datetime.now(timezone.utc).replace(second=0, microsecond=0) + timedelta(days=1)


def at_once(count, request):
    started = time.monotonic()
    with ThreadPoolExecutor(count) as pool:
        outcomes = collections.Counter(pool.map(request, range(count)))
    print(f"{count} at once: {dict(outcomes)} in {time.monotonic() - started:.2f} s")
    return outcomes


def race(lab):
    grants = [lab.new_grant(100) for _ in range(40)]
    outcomes = at_once(40, lambda i: lab.book(0, grants[i], TOMORROW + timedelta(minutes=i), copy=i))
    assert outcomes == {201: 1, "slot_taken": 39}, outcomes

    grant = lab.new_grant(25)
    outcomes = at_once(40, lambda i: lab.book(i % 8, grant, TOMORROW + timedelta(days=1 + i), copy=i))
    assert outcomes == {201: 25, "over_budget": 15}, outcomes
    assert ok(lab.token, "GET", f"/grants/{grant}/balance")["available_minutes"] == 0


def race_cuts(lab):
    # On each grant, one copy gets a booking of two hours while the other gets a cut to one.
    grants = [lab.new_grant(2) for _ in range(20)]
    answers = {}

    def book_or_cut(i):
        grant, start = grants[i // 2], TOMORROW + timedelta(days=75, hours=i)
        if i % 2:
            answers[i] = lab.set_budget(grant, 1, copy=i)
        else:
            answers[i] = lab.book(i // 2 % 8, grant, start, timedelta(hours=2), copy=i)
        return answers[i]

    at_once(40, book_or_cut)
    for n, grant in enumerate(grants):
        balance = ok(lab.token, "GET", f"/grants/{grant}/balance")
        ending = (answers[2 * n], answers[2 * n + 1], balance["budget_minutes"], balance["reserved_minutes"])
        assert ending in [(201, "below_commitments", 120, 120), ("over_budget", 200, 60, 0)], ending


def race_past_the_server(lab):
    # These aren't serializable, and check nothing first, so only the database keeps the budget.
    # Each has its own researcher and instrument, so that no other rule has them take turns.
    grant = lab.new_grant(3)
    people = []
    for mode in lab.modes:
        person = ok(ADMIN, "POST", "/people", {"name": "Bo", "role": "researcher"})["id"]
        ok(ADMIN, "PUT", f"/people/{person}/certifications/{mode}")
        ok(lab.token, "PUT", f"/grants/{grant}/spenders/{person}")
        people.append(person)

    def insert(i, days=45):
        start = TOMORROW + timedelta(days=days)
        done = psql(f"""
            begin isolation level read committed;
            insert into booking (researcher_id, grant_id, instrument_id, mode_id, starts_at, ends_at)
            select {people[i]}, {grant}, instrument_id, id, '{start}', '{start + timedelta(hours=1)}'
            from mode where id = {lab.modes[i]};
            select pg_sleep(0.2);
            commit""")
        return "refused" if "booked_within_budget" in done.stderr else done.returncode

    outcomes = at_once(8, insert)
    assert outcomes == {0: 3, "refused": 5}, outcomes

    # Nor can a cut and a booking each take the one hour that's left.
    def cut_or_insert(i):
        if i:
            return insert(0, days=46)
        done = psql(f"""
            begin isolation level read committed;
            update research_grant set budget_hours = 3 where id = {grant};
            select pg_sleep(0.2);
            commit""")
        return "refused" if "cut_covers_commitments" in done.stderr else done.returncode

    assert lab.set_budget(grant, 4) == 200
    assert at_once(2, cut_or_insert) == {0: 1, "refused": 1}


def years_of_history(lab):
    # The largest budget has 40,000 finished sessions, 10,000 bookings to come, and a session on
    # the first instrument that should have ended an hour ago. The rules let no session be added
    # whole, so they're off while the history is loaded.
    grant = lab.new_grant(1_000_000)
    columns = "researcher_id, grant_id, instrument_id, mode_id, starts_at, ends_at"
    sql(f"""
        alter table booking disable trigger user;
        insert into booking ({columns},
          checked_in_at, checked_out_at, billed_from, billed_minutes, overrun_minutes)
        select {lab.person}, {grant}, instrument_id, id, at, at + '1h', at, at + '65m', at, 65, 5
        from mode, generate_series(1, 5000) n,
          lateral (select date_trunc('minute', now()) - n * interval '5h' as at) slot;
        insert into booking ({columns})
        select {lab.person}, {grant}, instrument_id, id, at, at + '1h'
        from mode, generate_series(1, 1250) n,
          lateral (select date_trunc('minute', now()) + '100 days' + n * interval '5h' as at) slot;
        insert into booking (id, {columns}, checked_in_at)
        select 0, {lab.person}, {grant}, instrument_id, id, at, at + '1h', at
        from mode, (select date_trunc('minute', now()) - interval '2h' as at) slot
        where id = {lab.modes[0]};
        alter table booking enable trigger user;
        analyze booking""")

    def timed(method, path):
        started = time.monotonic()
        reply = ok(lab.token, method, path)
        print(f"{method} {path}: {1000 * (time.monotonic() - started):.0f} ms")
        return reply

    bill = timed("POST", "/bookings/0/check-out")
    assert bill["overrun_minutes"] == bill["billed_minutes"] - 60 >= 60, bill
    usage = timed("GET", f"/grants/{grant}/usage")
    assert usage["used_minutes"] == 40_000 * 65 + bill["billed_minutes"], usage
    assert usage["overrun_minutes"] == 40_000 * 5 + bill["overrun_minutes"], usage
    balance = timed("GET", f"/grants/{grant}/balance")
    assert (balance["used_minutes"], balance["reserved_minutes"]) == (usage["used_minutes"], 600_000)
    assert len(timed("GET", "/bookings")["items"]) == 100
    assert timed("GET", "/bookings?in_use=true")["items"] == []
    assert len(timed("GET", "/instruments/1/schedule")["items"]) == 100

    outcomes = at_once(20, lambda i: lab.book(i % 8, grant, TOMORROW + timedelta(days=50 + i), copy=i))
    assert outcomes == {201: 20}, outcomes

    # One booking may take all that's left, and not a minute more.
    left = timedelta(minutes=ok(lab.token, "GET", f"/grants/{grant}/balance")["available_minutes"])
    later = TOMORROW + timedelta(days=1000)
    assert lab.book(0, grant, later, left + timedelta(minutes=1)) == "over_budget"
    assert lab.book(0, grant, later, left) == 201

    # Removing the spender cancels all 10,021 bookings that are still to come, and no session.
    timed("DELETE", f"/grants/{grant}/spenders/{lab.person}")
    balance = ok(lab.token, "GET", f"/grants/{grant}/balance")
    assert (balance["used_minutes"], balance["reserved_minutes"]) == (usage["used_minutes"], 0)


def race_check_ins(lab):
    # On every instrument at once, one copy gets a check-in while the other gets its cancellation.
    grant = lab.new_grant(100)

    def book_now(mode):
        start = datetime.now(timezone.utc).replace(second=0, microsecond=0)
        outcome = lab.book(mode, grant, start)
        if outcome == "in_the_past":  # The minute has just turned.
            outcome = lab.book(mode, grant, start + timedelta(minutes=1))
        assert outcome == 201, outcome

    def check_in_or_cancel(i):
        action = "cancel" if i % 2 else "check-in"
        status, reply = call(lab.token, "POST", f"/bookings/{ids[i // 2]}/{action}", copy=i)
        return status, reply.get("code", reply.get("status"))

    for _ in range(5):
        for mode in range(8):
            book_now(mode)
        newest = f"/bookings?grant_id={grant}&limit=8"
        ids = [booking["id"] for booking in ok(lab.token, "GET", newest)["items"]]
        outcomes = at_once(16, check_in_or_cancel)

        # Each booking ends as its winner was told, and its loser was refused for that reason.
        saved = collections.Counter(row["status"] for row in ok(lab.token, "GET", newest)["items"])
        assert outcomes == {(status, end): n for end, n in saved.items() for status in (200, 409)}
        in_use = ok(lab.token, "GET", "/bookings?in_use=true")["items"]
        for booking in in_use:
            ok(lab.token, "POST", f"/bookings/{booking['id']}/check-out")


def race_corrections(lab):
    # Twenty sessions have each been left open since a minute after the last. Both copies then get
    # check-outs and corrections of all of them at once.
    instrument = ok(ADMIN, "POST", "/instruments", {"name": "forgotten"})["id"]
    mode = ok(ADMIN, "POST", f"/instruments/{instrument}/modes", {"name": "confocal"})["id"]
    grant = lab.new_grant(1)
    began = TOMORROW - timedelta(days=1, hours=1)
    sql(f"""
        alter table booking disable trigger user;
        insert into booking (id, researcher_id, grant_id, instrument_id, mode_id, starts_at, ends_at,
          checked_in_at)
        select -1 - n, {lab.person}, {grant}, {instrument}, {mode}, at, at + '1m', at
        from generate_series(0, 19) n, lateral (select timestamptz '{began}' + n * interval '1m' as at) slot;
        alter table booking enable trigger user""")
    first_bills, replies = {}, {}

    def check_out_or_correct(i):
        n, turn = i % 20, i // 20
        path = f"/bookings/{-1 - n}"
        if turn == 1:
            status, reply = call(ADMIN, "POST", f"{path}/check-out", copy=n)
            if status == 200:
                first_bills[-1 - n] = reply["billed_minutes"]
            return reply.get("code") == "finished" or status == 200
        to = began + timedelta(minutes=n + (n * 7) % 11 + turn)
        body = {"checked_out_at": to.isoformat(), "reason": "Forgot."}
        status, reply = call(ADMIN, "POST", f"{path}/corrections", body, copy=n + turn // 2)
        replies[-1 - n, reply.get("checked_out_at")] = reply.get("billed_minutes")
        return status == 200 or status

    assert at_once(60, check_out_or_correct) == {True: 60}

    # Each minute goes to the first who was there, and each bill is its first plus its adjustments.
    adjustments, after = [], ""
    while after is not None:
        page = ok(ADMIN, "GET", f"/grants/{grant}/adjustments?after={after}")
        adjustments, after = adjustments + page["items"], page.get("next")
    paid_until = began
    for n in range(20):
        booking = ok(ADMIN, "GET", f"/bookings/{-1 - n}")
        left = datetime.fromisoformat(booking["checked_out_at"].replace("Z", "+00:00"))
        paid_until = max(paid_until, began + timedelta(minutes=n))
        assert timedelta(minutes=booking["billed_minutes"]) == max(left - paid_until, timedelta())
        paid_until = max(paid_until, left)

        oldest = ok(ADMIN, "GET", f"/bookings/{-1 - n}/corrections")["items"][-1]
        first = first_bills.get(booking["id"], replies[booking["id"], oldest["checked_out_at"]])
        changes = [item["billed_minutes_change"] for item in adjustments if item["booking_id"] == booking["id"]]
        assert first + sum(changes) == booking["billed_minutes"], (first, changes, booking)


with serving(copies=2):
    lab = Lab()
    race(lab)
    race_cuts(lab)
    race_past_the_server(lab)
    years_of_history(lab)
    race_check_ins(lab)
    race_corrections(lab)
