#!/usr/bin/env python3
"""Checks that the server still works after a researcher has piled up bookings."""
from datetime import datetime, timedelta, timezone
from harness import ADMIN, Lab, ok, serving, sql


def this_minute():
    return datetime.now(timezone.utc).replace(second=0, microsecond=0)


with serving(copies=1):
    lab = Lab()
    anns_grant = lab.new_grant(1_000)

    # For two weeks Ann has booked each minute and checked in to it, and has never checked out.
    sql(f"""
        alter table booking disable trigger user;
        insert into booking (researcher_id, grant_id, instrument_id, mode_id, starts_at, ends_at, checked_in_at)
        select {lab.person}, {anns_grant}, instrument_id, id, at, at + '1m', at
        from mode, generate_series(20000, 1, -1) n,
          lateral (select date_trunc('minute', now()) - n * interval '1m' as at) slot
        where id = {lab.modes[0]};
        alter table booking enable trigger user;
        analyze booking""")

    # Bo can still use the instrument, and Ann's grant can still be booked.
    bo = ok(ADMIN, "POST", "/people", {"name": "Bo", "role": "researcher"})["id"]
    token = ok(ADMIN, "POST", f"/people/{bo}/token")["token"]
    ok(ADMIN, "PUT", f"/people/{bo}/certifications/{lab.modes[0]}")
    grant = ok(ADMIN, "POST", "/grants", {"name": "R21", "holder_id": bo, "budget_hours": 1})["id"]
    slot = {"starts_at": this_minute().isoformat(), "ends_at": (this_minute() + timedelta(minutes=30)).isoformat()}
    booking = ok(token, "POST", "/bookings", {"mode_id": lab.modes[0], "grant_id": grant, **slot})
    ok(token, "POST", f"/bookings/{booking['id']}/check-in")
    ok(token, "POST", f"/bookings/{booking['id']}/check-out")
    assert lab.book(0, anns_grant, this_minute() + timedelta(days=1)) == 201
