#!/usr/bin/env python3
"""Races two real copies of the server on one database."""
import collections
from datetime import datetime, timedelta
from harness import (
    ADMIN, DAY, HOUR, Lab, add_instrument, add_researcher, at_once, call, insert_bookings, load,
    minute_to_book, ok, psql, serving, this_minute,
)

TOMORROW = this_minute() + DAY


def race(lab):
    grants = [lab.new_grant(100) for _ in range(40)]
    outcomes = at_once(40, lambda i: lab.book(0, grants[i], TOMORROW + timedelta(minutes=i), copy=i))
    assert outcomes == {201: 1, "slot_taken": 39}, outcomes

    grant = lab.new_grant(25)
    outcomes = at_once(40, lambda i: lab.book(i % 8, grant, TOMORROW + timedelta(days=1 + i), copy=i))
    assert outcomes == {201: 25, "over_budget": 15}, outcomes
    assert ok(lab.token, "GET", f"/grants/{grant}/balance")["available_minutes"] == 0


def race_cuts(lab):
    # On each grant, one copy gets a booking of two hours while the other gets a cut to one.
    grants = [lab.new_grant(2) for _ in range(20)]
    answers = {}

    def book_or_cut(i):
        grant, start = grants[i // 2], TOMORROW + timedelta(days=75, hours=i)
        if i % 2:
            answers[i] = lab.set_budget(grant, 1, copy=i)
        else:
            answers[i] = lab.book(i // 2 % 8, grant, start, timedelta(hours=2), copy=i)
        return answers[i]

    at_once(40, book_or_cut)
    for n, grant in enumerate(grants):
        balance = ok(lab.token, "GET", f"/grants/{grant}/balance")
        ending = (answers[2 * n], answers[2 * n + 1], balance["budget_minutes"], balance["reserved_minutes"])
        assert ending in [(201, "below_commitments", 120, 120), ("over_budget", 200, 60, 0)], ending


def race_past_the_server(lab):
    # These aren't serializable, and check nothing first, so only the database keeps the budget.
    # Each has its own researcher and instrument, so that no other rule has them take turns.
    grant = lab.new_grant(3)
    people = [add_researcher("Bo", [mode])[0] for mode in lab.modes]
    for person in people:
        ok(lab.token, "PUT", f"/grants/{grant}/spenders/{person}")

    def insert(i, days=45):
        start = TOMORROW + timedelta(days=days)
        done = psql(f"""
            begin isolation level read committed;
            {insert_bookings(people[i], grant, [lab.modes[i]], start, ends_at="at + '1h'")};
            select pg_sleep(0.2);
            commit""")
        return "refused" if "booked_within_budget" in done.stderr else done.returncode

    outcomes = at_once(8, insert)
    assert outcomes == {0: 3, "refused": 5}, outcomes

    # Nor can a cut and a booking each take the one hour that's left.
    def cut_or_insert(i):
        if i:
            return insert(0, days=46)
        done = psql(f"""
            begin isolation level read committed;
            update research_grant set budget_hours = 3 where id = {grant};
            select pg_sleep(0.2);
            commit""")
        return "refused" if "cut_covers_commitments" in done.stderr else done.returncode

    assert lab.set_budget(grant, 4) == 200
    assert at_once(2, cut_or_insert) == {0: 1, "refused": 1}


def race_check_ins(lab):
    # On every instrument at once, one copy gets a check-in while the other gets its cancellation.
    grant = lab.new_grant(100)

    def check_in_or_cancel(i):
        action = "cancel" if i % 2 else "check-in"
        status, reply = call(lab.token, "POST", f"/bookings/{ids[i // 2]}/{action}", copy=i)
        return status, reply.get("code", reply.get("status"))

    for _ in range(5):
        for mode in range(8):
            assert lab.book(mode, grant, minute_to_book()) == 201
        newest = f"/bookings?grant_id={grant}&limit=8"
        ids = [booking["id"] for booking in ok(lab.token, "GET", newest)["items"]]
        outcomes = at_once(16, check_in_or_cancel)

        # Each booking ends as its winner was told, and its loser was refused for that reason.
        saved = collections.Counter(row["status"] for row in ok(lab.token, "GET", newest)["items"])
        assert outcomes == {(status, end): n for end, n in saved.items() for status in (200, 409)}
        in_use = ok(lab.token, "GET", "/bookings?in_use=true")["items"]
        for booking in in_use:
            ok(lab.token, "POST", f"/bookings/{booking['id']}/check-out")


def race_corrections(lab):
    # Twenty sessions have each been left open since a minute after the last. Both copies then get
    # check-outs and corrections of all of them at once.
    mode, grant = add_instrument("forgotten"), lab.new_grant(1)
    began = TOMORROW - DAY - HOUR
    load(insert_bookings(
        lab.person, grant, [mode], began, 20, id="-n", ends_at="at + '1m'", checked_in_at="at"
    ))
    first_bills, replies = {}, {}

    def check_out_or_correct(i):
        n, turn = i % 20, i // 20
        path = f"/bookings/{-1 - n}"
        if turn == 1:
            status, reply = call(ADMIN, "POST", f"{path}/check-out", copy=n)
            if status == 200:
                first_bills[-1 - n] = reply["billed_minutes"]
            return reply.get("code") == "finished" or status == 200
        to = began + timedelta(minutes=n + (n * 7) % 11 + turn)
        body = {"checked_out_at": to.isoformat(), "reason": "Forgot."}
        status, reply = call(ADMIN, "POST", f"{path}/corrections", body, copy=n + turn // 2)
        replies[-1 - n, reply.get("checked_out_at")] = reply.get("billed_minutes")
        return status == 200 or status

    assert at_once(60, check_out_or_correct) == {True: 60}

    # Each minute goes to the first who was there, and each bill is its first plus its adjustments.
    adjustments, after = [], ""
    while after is not None:
        page = ok(ADMIN, "GET", f"/grants/{grant}/adjustments?after={after}")
        adjustments, after = adjustments + page["items"], page.get("next")
    paid_until = began
    for n in range(20):
        booking = ok(ADMIN, "GET", f"/bookings/{-1 - n}")
        left = datetime.fromisoformat(booking["checked_out_at"].replace("Z", "+00:00"))
        paid_until = max(paid_until, began + timedelta(minutes=n))
        assert timedelta(minutes=booking["billed_minutes"]) == max(left - paid_until, timedelta())
        paid_until = max(paid_until, left)

        oldest = ok(ADMIN, "GET", f"/bookings/{-1 - n}/corrections")["items"][-1]
        first = first_bills.get(booking["id"], replies[booking["id"], oldest["checked_out_at"]])
        changes = [item["billed_minutes_change"] for item in adjustments if item["booking_id"] == booking["id"]]
        assert first + sum(changes) == booking["billed_minutes"], (first, changes, booking)


with serving(copies=2):
    lab = Lab()
    race(lab)
    race_cuts(lab)
    race_past_the_server(lab)

    # With a large table, Postgres reads by index, and so looks for conflicts among fewer rows.
    lab.load_past_sessions(lab.new_grant(1_000_000))
    race_check_ins(lab)
    race_corrections(lab)
