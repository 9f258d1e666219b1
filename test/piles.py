"""Has a researcher pile up each kind of booking, and then uses every route that deals in them.

Work that grows with the square of a pile doesn't finish within a request's limits, and nor does
reading one into memory.
"""
import math
from dataclasses import dataclass
from datetime import timedelta
from harness import (
    ADMIN, DAY, MINUTE, Lab, insert_bookings, load, minute_to_book, new_booking, ok, serving,
    this_minute, timed,
)

SIZE = 50_000
STEP = 4_000


@dataclass
class Pile:
    """A booking for every minute `at` of the last five weeks, with these columns."""

    name: str
    columns: dict
    is_in_use: bool = False
    is_billed_again: bool = False  # Correcting the session ahead of it changes its saved bills.


def unbilled(left):
    """Returns the columns of a session that lasted from `at` until `left`, inside another's overrun."""
    return dict(
        checked_in_at="at", checked_out_at=left, billed_from=left, billed_minutes=0, overrun_minutes=0
    )


USED = [
    Pile("left open", dict(ends_at="at + '1m'", checked_in_at="at"), is_in_use=True),
    Pile("finished", dict(ends_at="at + '1m'", **unbilled("at + '1m'")), is_billed_again=True),
]
UNUSED = [
    Pile("missed", dict(ends_at="at + '1m'")),
    Pile("canceled, with days still booked", dict(ends_at="at + '1000h'", canceled_at="at")),
    Pile("left at once, with days still booked", dict(ends_at="at + '1000h'", **unbilled("at"))),
]


def pile_up(lab, mode, grant, pile, began):
    """Returns the id of a session that was there before the pile, and so pays for all of it."""
    whose = (lab.person, grant, [mode])
    load(
        insert_bookings(*whose, began, id=-mode, ends_at="at + '1m'", checked_in_at="at"),
        insert_bookings(*whose, began + MINUTE, SIZE, **pile.columns),
    )
    return -mode


def use_every_route(lab, mode, grant, first, began):
    def send(method, path, body=None, token=lab.token):
        return timed(token, method, path, body)

    # The first session pays for every minute, so that's all that the grant has used.
    def check_used(path, method="GET", field="used_minutes"):
        before = this_minute()
        used = timedelta(minutes=send(method, path)[field])
        assert before <= began + used <= this_minute(), (path, used)

    now = minute_to_book()
    due, unwanted, coming = [
        send("POST", "/bookings", new_booking(mode, grant, now + days * DAY)) for days in range(3)
    ]
    send("POST", f"/bookings/{due['id']}/check-in")
    send("POST", f"/bookings/{unwanted['id']}/cancel")

    check_used(f"/grants/{grant}/balance")
    check_used(f"/grants/{grant}/usage")
    assert len(send("GET", f"/bookings?grant_id={grant}")["items"]) == 100
    assert send("GET", f"/bookings?grant_id={grant}&in_use=true")["items"][0]["id"] == due["id"]
    assert len(send("GET", f"/instruments/{due['instrument_id']}/schedule")["items"]) == 2

    assert send("POST", f"/bookings/{due['id']}/check-out")["billed_minutes"] == 0
    check_used(f"/bookings/{first}/check-out", "POST", "billed_minutes")

    send("DELETE", f"/grants/{grant}/spenders/{lab.person}")
    send("DELETE", f"/people/{lab.person}/certifications/{mode}", token=ADMIN)
    assert send("GET", f"/bookings/{coming['id']}")["status"] == "canceled"


def correct_and_undo(lab, grant, first, began, pile):
    def correct(to):
        body = {"checked_out_at": to, "reason": "Forgot to check out."}
        return timed(ADMIN, "POST", f"/bookings/{first}/corrections", body)

    def used():
        return ok(lab.token, "GET", f"/grants/{grant}/usage")["used_minutes"]

    def newest_adjustments():
        items = timed(lab.token, "GET", f"/grants/{grant}/adjustments")["items"]
        return [item["billed_minutes_change"] for item in items if item["booking_id"] != first]

    # A correction has to read the sessions whose bills it changes, so a small server takes a pile
    # of finished ones a step at a time.
    steps = [SIZE - n * STEP for n in (1, 2, 3)] if pile.is_billed_again else [0]
    was = ok(ADMIN, "GET", f"/bookings/{first}")
    for minutes in steps:
        assert correct((began + timedelta(minutes=minutes)).isoformat())["billed_minutes"] == minutes

    # The pile's sessions now pay for the minutes that they were there.
    if pile.is_billed_again:
        assert newest_adjustments() == [1] * 100
        assert SIZE + 1 <= used() <= was["billed_minutes"]

    for minutes in reversed(steps[:-1]):
        correct((began + timedelta(minutes=minutes)).isoformat())
    assert correct(was["checked_out_at"]) == was
    if not pile.is_in_use:  # Such a pile goes on using the instrument.
        assert used() == was["billed_minutes"]
    assert len(timed(lab.token, "GET", f"/bookings/{first}/corrections")["items"]) == 2 * len(steps)


def change_budget(lab, grant):
    # Nothing is reserved any more, and any session that's still in use has run over. So the lowest
    # figure stays as it is while the minutes pass.
    report = ok(ADMIN, "GET", f"/grants/{grant}/usage")
    lowest = math.ceil((report["used_minutes"] - report["overrun_minutes"]) / 60)
    for hours in [1_000_000, 1_000, lowest]:
        reply = timed(ADMIN, "PUT", f"/grants/{grant}/budget", {"budget_hours": hours})
        assert reply["budget_hours"] == hours
    assert lab.set_budget(grant, lowest - 1) == "below_commitments"


def run(piles):
    with serving(copies=1):
        lab = Lab()

    for mode, pile in zip(lab.modes, piles):
        print(pile.name, flush=True)

        # Only sessions that are still running may be read into memory, and there's at most one more
        # of those each minute. A small server stands in for a much larger pile of any other kind.
        settings = {} if pile.is_in_use else {"STET_MEMORY": "24M"}
        with serving(copies=1, **settings):
            grant = lab.new_grant(10_000)
            began = this_minute() - timedelta(minutes=SIZE + 1)
            first = pile_up(lab, mode, grant, pile, began)
            use_every_route(lab, mode, grant, first, began)
            assert lab.set_budget(grant, 0) == "below_commitments"
            correct_and_undo(lab, grant, first, began, pile)
            change_budget(lab, grant)
