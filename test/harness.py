"""Runs the built server for the scripts in this folder, and calls it."""
import collections, contextlib, json, os, subprocess, time, urllib.error, urllib.request
from concurrent.futures import ThreadPoolExecutor
from datetime import datetime, timedelta, timezone

ADMIN = "the-admin-token-for-this-script"
PORTS = [int(os.environ["PORT"]), int(os.environ["PORT"]) + 1]
MINUTE, HOUR, DAY = timedelta(minutes=1), timedelta(hours=1), timedelta(days=1)
http = urllib.request.build_opener(urllib.request.ProxyHandler({}))


def call(token, method, path, body=None, copy=0):
    request = urllib.request.Request(
        f"http://127.0.0.1:{PORTS[copy % 2]}{path}",
        method=method,
        data=None if body is None else json.dumps(body).encode(),
        headers={"authorization": f"Bearer {token}", "content-type": "application/json"},
    )
    try:
        reply = http.open(request, timeout=60)
    except urllib.error.HTTPError as refusal:
        reply = refusal
    return reply.status, json.loads(reply.read() or "{}")


def ok(token, method, path, body=None):
    status, reply = call(token, method, path, body)
    assert status < 300, (method, path, status, reply)
    return reply


def timed(token, method, path, body=None, answer=None, within=None):
    """Like `ok`, and prints how long it took. `answer` is the status or the refusal's code that it
    has to get, and `within` the seconds that it may take."""
    started = time.monotonic()
    status, reply = call(token, method, path, body)
    seconds = time.monotonic() - started
    print(f"{method} {path}: {status} in {1000 * seconds:.0f} ms", flush=True)
    is_right = status < 300 if answer is None else reply.get("code", status) == answer
    assert is_right, (method, path, status, reply)
    assert within is None or seconds < within, (method, path, seconds)
    return reply


def at_once(count, request):
    started = time.monotonic()
    with ThreadPoolExecutor(count) as pool:
        outcomes = collections.Counter(pool.map(request, range(count)))
    print(f"{count} at once: {dict(outcomes)} in {time.monotonic() - started:.2f} s")
    return outcomes


def this_minute():
    return datetime.now(timezone.utc).replace(second=0, microsecond=0)


def minute_to_book():
    """Returns this minute, or waits for the next if a booking might not get there in time."""
    if datetime.now().second >= 55:
        time.sleep(5)
    return this_minute()


def psql(statements):
    command = ["psql", "-qX", "-v", "ON_ERROR_STOP=1", os.environ["DATABASE_URL"]]
    return subprocess.run(command, input=statements, text=True, capture_output=True)


def sql(statements):
    done = psql(statements)
    assert done.returncode == 0, done.stderr


def insert_bookings(person, grant, modes, first, count=1, every=MINUTE, **columns):
    """Returns a statement that adds `count` bookings in each of those modes. `columns` has the SQL
    for `ends_at` and any others, where `at` is a booking's start and `n` counts from 1."""
    columns = {
        "researcher_id": person,
        "grant_id": grant,
        "instrument_id": "mode.instrument_id",
        "mode_id": "mode.id",
        "starts_at": "at",
        **columns,
    }
    return f"""
        insert into booking ({", ".join(columns)})
        select {", ".join(map(str, columns.values()))}
        from mode, generate_series(1, {count}) n, lateral (
          select timestamptz '{first}' + (n - 1) * interval '{every.total_seconds()}s' as at) slot
        where mode.id in ({", ".join(map(str, modes))})"""


def load(*statements):
    """Runs those with the database's triggers off, since they let no session be added whole."""
    sql(f"""
        alter table booking disable trigger user;
        alter table correction disable trigger user;
        {";".join(statements)};
        alter table booking enable trigger user;
        alter table correction enable trigger user;
        analyze booking""")


def wait_until_up(copy):
    for _ in range(600):
        try:
            if call(ADMIN, "GET", "/me", copy=copy)[0] == 200:
                return
        except OSError:
            pass
        time.sleep(0.1)
    raise SystemExit("the server didn't start")


@contextlib.contextmanager
def serving(copies, **settings):
    servers = [
        subprocess.Popen(
            [os.environ["PROGRAM"]],
            env={**os.environ, "PORT": str(port), "ADMIN_TOKEN": ADMIN, **settings},
            stderr=open(f"server-{port}.log", "w"),
        )
        for port in PORTS[:copies]
    ]
    try:
        for copy in range(copies):
            wait_until_up(copy)
        yield
    finally:
        for server in servers:
            server.terminate()
            server.wait()


def add_instrument(name):
    """Returns the id of its one mode."""
    instrument = ok(ADMIN, "POST", "/instruments", {"name": name})["id"]
    return ok(ADMIN, "POST", f"/instruments/{instrument}/modes", {"name": "confocal"})["id"]


def add_researcher(name, modes):
    """Returns the id and the token of someone who is certified for those modes."""
    person = ok(ADMIN, "POST", "/people", {"name": name, "role": "researcher"})["id"]
    for mode in modes:
        ok(ADMIN, "PUT", f"/people/{person}/certifications/{mode}")
    return person, ok(ADMIN, "POST", f"/people/{person}/token")["token"]


def new_booking(mode, grant, start, length=HOUR):
    slot = {"starts_at": start.isoformat(), "ends_at": (start + length).isoformat()}
    return {"mode_id": mode, "grant_id": grant, **slot}


class Lab:
    """Eight instruments, and a researcher who is certified on each."""

    def __init__(self):
        self.modes = [add_instrument(f"scope {n}") for n in range(8)]
        self.person, self.token = add_researcher("Ann", self.modes)

    def new_grant(self, hours, holder=None):
        grant = {"name": "R01", "holder_id": holder or self.person, "budget_hours": hours}
        return ok(ADMIN, "POST", "/grants", grant)["id"]

    def set_budget(self, grant, hours, copy=0):
        status, reply = call(ADMIN, "PUT", f"/grants/{grant}/budget", {"budget_hours": hours}, copy)
        return reply.get("code", status)

    def book(self, mode, grant, start, length=HOUR, copy=0):
        body = new_booking(self.modes[mode], grant, start, length)
        status, reply = call(self.token, "POST", "/bookings", body, copy)
        return reply.get("code", status)

    def load_past_sessions(self, grant):
        """Adds 40,000 over nearly three years. Each was billed 65 minutes, and 5 of those were overrun."""
        load(insert_bookings(
            self.person, grant, self.modes, this_minute() - 5 * HOUR, 5000, every=-5 * HOUR,
            ends_at="at + '1h'", checked_in_at="at", checked_out_at="at + '65m'",
            billed_from="at", billed_minutes=65, overrun_minutes=5,
        ))
