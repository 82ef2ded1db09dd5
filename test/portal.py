"""What the scripts share: starting the built server, calling it, and filling its database. This isn't a test."""
import datetime as dt
import json
import os
import re
import subprocess
import time
import urllib.error
import urllib.request
from concurrent.futures import ThreadPoolExecutor
from contextlib import contextmanager

INTERPRETERS = 5000
PORTS = [int(os.environ["PORT"]), int(os.environ["PORT"]) + 1]
FIRST_DAY = dt.datetime.now(dt.timezone.utc).date() + dt.timedelta(days=10)
WEEKDAYS = "monday tuesday wednesday thursday friday saturday sunday".split()
PASSWORD = "a password for the test"
http = urllib.request.build_opener(urllib.request.ProxyHandler({}))


def start(port, admin_email="admin@example.com", time_zone="America/Chicago"):
    settings = dict(
        os.environ, PORT=str(port), TIME_ZONE=time_zone, SMTP="log",
        MAIL_FROM="portal@example.com", ADMIN_EMAIL=admin_email, ADMIN_PASSWORD=PASSWORD)
    with open("server.log", "a") as log:
        return subprocess.Popen([os.environ["PROGRAM"]], env=settings, stdout=log, stderr=log)


def stop(servers):
    for server in servers:
        server.terminate()
        server.wait()


def send(token, method, path, body=None, port=PORTS[0]):
    headers = {"content-type": "application/json"}
    if token:
        headers["authorization"] = f"Bearer {token}"
    data = None if body is None else json.dumps(body).encode()
    request = urllib.request.Request(f"http://127.0.0.1:{port}{path}", data, headers, method=method)
    try:
        reply = http.open(request, timeout=60)
    except urllib.error.HTTPError as refusal:
        reply = refusal
    return reply.status, json.loads(reply.read() or "null")


def call(token, method, path, body=None, expected=(200, 201, 204)):
    began = time.monotonic()
    status, reply = send(token, method, path, body)
    assert status in expected, (method, path, status, reply)
    if (took := time.monotonic() - began) > 0.1:
        print(f"{method} {path}: {took:.2f} s")
    return reply


def wait_for(find, seconds=30):
    for _ in range(seconds * 10):
        if found := find():
            return found
        time.sleep(0.1)
    raise TimeoutError(open("server.log").read()[-2000:])


def is_up(port):
    try:
        return http.open(f"http://127.0.0.1:{port}/healthz", timeout=5).status == 200
    except OSError:
        return False


def run_sql(statements):
    command = ["psql", os.environ["DATABASE_URL"], "-qAt", "-v", "ON_ERROR_STOP=1", "-c", statements]
    return subprocess.run(command, check=True, stdout=subprocess.PIPE, text=True).stdout.strip()


def add_many(table, column, parent, rows):
    """Checks the foreign key once and skips the rules, which for a million rows saves half a minute."""
    key = f"{table}_{column}_fkey"
    run_sql(f"""
      alter table {table} drop constraint {key}, disable trigger user;
      insert into {table} {rows};
      alter table {table} add constraint {key} foreign key ({column}) references {parent}, enable trigger user;
      analyze {table}""")


def log_in(email):
    return call(None, "POST", "/login", {"email": email, "password": PASSWORD})["token"]


def period(day, hour, hours):
    starts_at = dt.datetime.combine(FIRST_DAY, dt.time(hour), dt.timezone.utc) + dt.timedelta(day)
    ends_at = starts_at + dt.timedelta(hours=hours)
    return {"starts_at": starts_at.isoformat(), "ends_at": ends_at.isoformat()}


def open_request(admin, periods, language="es"):
    body = {"language": language, "place": "é" * 500, "periods": periods}
    return call(admin, "POST", "/requests", body)["id"]


def longest_place(n):
    return f"{n:03}" + "𝄞" * 497


def open_largest_request(admin, first_day=0):
    """It has 100 periods over a year."""
    return open_request(admin, [period(first_day + n * 3.65 // 1, 15, 70) for n in range(100)])


def book(admin, request, person):
    return call(admin, "POST", f"/requests/{request}/booking", {"interpreter_id": person})["id"]


def add_long_history(request, booking, moved_by):
    """The request has been moved 100,000 times since that booking."""
    add_many("move", "request_id", "request", f"""
      (request_id, from_place, to_place, last_booking_id, moved_by)
      select {request}, repeat('é', 500), repeat('è', 500), {booking}, '{moved_by}'
      from generate_series(1, 100000)""")


def add_certified_roster():
    run_sql(f"""
      insert into st_member (id, name, login_name, role, stamp)
        select 'i' || n, n || '@example.com', n || '@example.com', 10, 'unset'
        from generate_series(1, {INTERPRETERS}) n;
      insert into interpreter (id, name, phone, travel_minutes)
        select 'i' || n, 'Interpreter ' || n, '', 30 from generate_series(1, {INTERPRETERS}) n;
      insert into credential select id, 'es', 'certified', '9000-01-01' from interpreter;
      insert into weekly_hours select id, weekday, 0, 1440
        from interpreter, unnest(array{WEEKDAYS}) weekday;
      analyze st_member, interpreter, credential, weekly_hours""")


def add_screened_interpreter(admin):
    """Invites one, who then fills in the most hours and blocked dates that are allowed."""
    person = call(admin, "POST", "/interpreters", {"email": "ann@example.com", "name": "Ann"})["id"]
    mail = wait_for(lambda: re.search(r"mail: +(\w{32})\n", open("server.log").read()))
    call(None, "POST", "/password/reset", {"code": mail[1], "password": PASSWORD})
    ann = log_in("ann@example.com")

    call(ann, "PUT", "/me/credentials/es/screened", {"expires_on": "9000-01-01"})
    hours = [{"weekday": WEEKDAYS[n % 7], "from": "00:00", "until": "24:00"} for n in range(100)]
    call(ann, "PUT", "/me/hours", {"hours": hours})
    run_sql(f"""insert into blocked_date
      select '{person}', date '1970-01-01' + n from generate_series(1, 9999) n""")
    call(ann, "PUT", "/me/blocked_dates/2020-01-01")
    call(ann, "PUT", "/me/blocked_dates/2020-01-02", expected=[409])
    return person, ann


def count_in_log(text):
    return open("server.log").read().count(text)


def at_once(calls, method="POST"):
    """Sends each (token, path, body) to the two servers in turn, and returns the replies."""
    def send_one(at):
        token, path, body = calls[at]
        return send(token, method, path, body, PORTS[at % 2])

    began = time.monotonic()
    with ThreadPoolExecutor(len(calls)) as pool:
        replies = list(pool.map(send_one, range(len(calls))))
    print(f"{len(calls)} of {calls[0][1]} at once: {time.monotonic() - began:.2f} s")
    return replies


@contextmanager
def office():
    """Starts both copies and lists Spanish, and gives the admin's token."""
    servers = [start(port) for port in PORTS]
    try:
        wait_for(lambda: all(is_up(port) for port in PORTS))
        admin = log_in("admin@example.com")
        call(admin, "PUT", "/languages/es", {"name": "Spanish"})
        yield admin
    finally:
        stop(servers)
