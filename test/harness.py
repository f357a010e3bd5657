"""Starts the built program, and times the calls that a script makes to it."""
import collections
import json
import os
import re
import secrets
import subprocess
import time
import urllib.error
import urllib.request

ADMIN = secrets.token_hex(16)
LONGEST = "\U0001f9f5" * 200

slowest = collections.defaultdict(float)


def call(token, method, path, body=None, status=200):
    request = urllib.request.Request(
        os.environ["URL"] + path,
        method=method,
        data=None if body is None else json.dumps(body).encode(),
        headers={"Authorization": f"Bearer {token}", "Content-Type": "application/json"},
    )
    began = time.monotonic()
    try:
        reply = urllib.request.urlopen(request, timeout=60)
    except urllib.error.HTTPError as refusal:
        reply = refusal
    text = reply.read()
    route = method + " " + re.sub(r"\d+", ":id", path.split("?")[0])
    slowest[route] = max(slowest[route], time.monotonic() - began)
    assert reply.status == status, (method, path, reply.status, text[:300])
    return json.loads(text) if text else None


def every_item(token, path):
    page = call(token, "GET", path)
    yield from page["items"]
    while page.get("next"):
        page = call(token, "GET", f"{path}?after={page['next']}")
        yield from page["items"]


def psql(statement):
    command = ["psql", os.environ["DATABASE_URL"], "-qAtc", statement]
    return subprocess.check_output(command, text=True).strip()


def add_quilter(name):
    account = call(ADMIN, "POST", "/accounts", {"name": name, "role": "quilter"}, 201)["id"]
    return account, call(ADMIN, "POST", f"/accounts/{account}/token", status=201)["token"]


def add_swap(host, cap, **more):
    body = {"name": "Stars", "cap": cap, **more}
    return "/swaps/%d" % call(host, "POST", "/swaps", body, 201)["id"]


def wait_until_up(server):
    deadline = time.monotonic() + 60
    while True:
        try:
            return urllib.request.urlopen(os.environ["URL"] + "/healthz", timeout=5).close()
        except OSError:
            assert server.poll() is None and time.monotonic() < deadline, "the server didn't start"
            time.sleep(0.1)


def run_small_swap():
    """Leaves Postgres with statistics, and cached plans, that know nothing of the large swap."""
    # Otherwise Postgres may refresh them partway through a run, which would hide a bad plan.
    for table in ["account", "swap", "member", "block", "allocation", "name_at_close"]:
        psql(f"alter table {table} set (autovacuum_enabled = false)")

    quilters = [add_quilter("early")[1] for _ in range(10)]
    host = quilters[0]
    for _ in range(10):
        swap = add_swap(host, 1)
        for token in quilters:
            call(token, "POST", f"{swap}/members", status=204)
            call(token, "POST", f"{swap}/blocks", {"descriptions": ["Star"] * 3}, 201)
        call(host, "POST", f"{swap}/close")
        call(host, "GET", f"{swap}/envelopes")
        if swap.endswith("/1"):
            psql("analyze")


def run(scenes, limits):
    """Runs each scene on stale statistics, and fails if a route takes its limit of seconds."""
    server = subprocess.Popen([os.environ["PROGRAM"]], env={**os.environ, "ADMIN_TOKEN": ADMIN})
    try:
        wait_until_up(server)
        run_small_swap()
        for scene in scenes:
            scene()
        counted = psql("select reltuples from pg_class where oid = 'block'::regclass")
        assert counted == "30", f"the statistics weren't stale, since they count {counted} blocks"
        for route, limit in limits.items():
            assert 0 < slowest[route] < limit, (route, slowest[route])
    finally:
        server.terminate()
        server.wait()
        for route, seconds in sorted(slowest.items()):
            print(f"{seconds:6.2f} s  {route}")
