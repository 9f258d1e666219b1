"""Runs the built server for the scripts in this folder, and calls it."""
import contextlib, json, os, subprocess, time, urllib.error, urllib.request
from datetime import timedelta

ADMIN = "the-admin-token-for-this-script"
PORTS = [int(os.environ["PORT"]), int(os.environ["PORT"]) + 1]
http = urllib.request.build_opener(urllib.request.ProxyHandler({}))


def call(token, method, path, body=None, copy=0):
    request = urllib.request.Request(
        f"http://127.0.0.1:{PORTS[copy % 2]}{path}",
        method=method,
        data=None if body is None else json.dumps(body).encode(),
        headers={"authorization": f"Bearer {token}", "content-type": "application/json"},
    )
    try:
        reply = http.open(request, timeout=60)
    except urllib.error.HTTPError as refusal:
        reply = refusal
    return reply.status, json.loads(reply.read() or "{}")


def ok(token, method, path, body=None):
    status, reply = call(token, method, path, body)
    assert status < 300, (method, path, status, reply)
    return reply


def psql(statements):
    command = ["psql", "-qX", "-v", "ON_ERROR_STOP=1", os.environ["DATABASE_URL"]]
    return subprocess.run(command, input=statements, text=True, capture_output=True)


def sql(statements):
    done = psql(statements)
    assert done.returncode == 0, done.stderr


def wait_until_up(copy):
    for _ in range(600):
        try:
            if call(ADMIN, "GET", "/me", copy=copy)[0] == 200:
                return
        except OSError:
            pass
        time.sleep(0.1)
    raise SystemExit("the server didn't start")


@contextlib.contextmanager
def serving(copies, **settings):
    servers = [
        subprocess.Popen(
            [os.environ["PROGRAM"]],
            env={**os.environ, "PORT": str(port), "ADMIN_TOKEN": ADMIN, **settings},
            stderr=open(f"server-{port}.log", "w"),
        )
        for port in PORTS[:copies]
    ]
    try:
        for copy in range(copies):
            wait_until_up(copy)
        yield
    finally:
        for server in servers:
            server.terminate()
            server.wait()


class Lab:
    """Eight instruments, and a researcher who is certified on each."""

    def __init__(self):
        self.person = ok(ADMIN, "POST", "/people", {"name": "Ann", "role": "researcher"})["id"]
        self.token = ok(ADMIN, "POST", f"/people/{self.person}/token")["token"]
        self.modes = []
        for n in range(8):
            instrument = ok(ADMIN, "POST", "/instruments", {"name": f"scope {n}"})["id"]
            mode = ok(ADMIN, "POST", f"/instruments/{instrument}/modes", {"name": "confocal"})["id"]
            ok(ADMIN, "PUT", f"/people/{self.person}/certifications/{mode}")
            self.modes.append(mode)

    def new_grant(self, hours):
        grant = {"name": "R01", "holder_id": self.person, "budget_hours": hours}
        return ok(ADMIN, "POST", "/grants", grant)["id"]

    def set_budget(self, grant, hours, copy=0):
        status, reply = call(ADMIN, "PUT", f"/grants/{grant}/budget", {"budget_hours": hours}, copy)
        return reply.get("code", status)

    def book(self, mode, grant, start, length=timedelta(hours=1), copy=0):
        slot = {"starts_at": start.isoformat(), "ends_at": (start + length).isoformat()}
        body = {"mode_id": self.modes[mode], "grant_id": grant, **slot}
        status, reply = call(self.token, "POST", "/bookings", body, copy)
        return reply.get("code", status)
