#!/usr/bin/env python3
"""Gives the largest budget years of history, and uses it through two copies of the server."""
from datetime import timedelta
from harness import DAY, HOUR, MINUTE, Lab, at_once, insert_bookings, load, ok, serving, this_minute, timed

TOMORROW = this_minute() + DAY


def years_of_history(lab):
    # The largest budget has 40,000 finished sessions, 10,000 bookings to come, and a session on
    # the first instrument that should have ended an hour ago.
    grant, now = lab.new_grant(1_000_000), this_minute()
    lab.load_past_sessions(grant)
    load(
        insert_bookings(
            lab.person, grant, lab.modes, now + 100 * DAY, 1250, every=5 * HOUR, ends_at="at + '1h'"
        ),
        insert_bookings(
            lab.person, grant, lab.modes[:1], now - 2 * HOUR, id=0, ends_at="at + '1h'", checked_in_at="at"
        ),
    )

    bill = timed(lab.token, "POST", "/bookings/0/check-out")
    assert bill["overrun_minutes"] == bill["billed_minutes"] - 60 >= 60, bill
    usage = timed(lab.token, "GET", f"/grants/{grant}/usage")
    assert usage["used_minutes"] == 40_000 * 65 + bill["billed_minutes"], usage
    assert usage["overrun_minutes"] == 40_000 * 5 + bill["overrun_minutes"], usage
    balance = timed(lab.token, "GET", f"/grants/{grant}/balance")
    assert (balance["used_minutes"], balance["reserved_minutes"]) == (usage["used_minutes"], 600_000)
    assert len(timed(lab.token, "GET", "/bookings")["items"]) == 100
    assert timed(lab.token, "GET", "/bookings?in_use=true")["items"] == []
    assert len(timed(lab.token, "GET", "/instruments/1/schedule")["items"]) == 100

    outcomes = at_once(20, lambda i: lab.book(i % 8, grant, TOMORROW + timedelta(days=50 + i), copy=i))
    assert outcomes == {201: 20}, outcomes

    # One booking may take all that's left, and not a minute more.
    left = timedelta(minutes=ok(lab.token, "GET", f"/grants/{grant}/balance")["available_minutes"])
    later = TOMORROW + timedelta(days=1000)
    assert lab.book(0, grant, later, left + MINUTE) == "over_budget"
    assert lab.book(0, grant, later, left) == 201

    # Removing the spender cancels all 10,021 bookings that are still to come, and no session.
    timed(lab.token, "DELETE", f"/grants/{grant}/spenders/{lab.person}")
    balance = ok(lab.token, "GET", f"/grants/{grant}/balance")
    assert (balance["used_minutes"], balance["reserved_minutes"]) == (usage["used_minutes"], 0)


with serving(copies=2):
    years_of_history(Lab())
