#!/usr/bin/env python3
"""Runs the largest swap that the quotas allow through the built program, and a lopsided one."""
import collections
import concurrent.futures
import json
import os
import re
import secrets
import subprocess
import time
import urllib.error
import urllib.request

ADMIN = secrets.token_hex(16)
SENT = [1000] * 36 + [31] * 80 + [30] * 384  # 500 members and 50,000 blocks
LONGEST = "\U0001f9f5" * 200

# The 36 large batches put 14,000 blocks in the small envelopes, and need room for 22,000 in each
# other's, where there are 36 * 35 shares.
LEAST_CAP = 18

# Many tiny batches ahead of a few large ones, which need nearly every place in the tiny envelopes.
LOPSIDED = [2] * 282 + [8] * 82 + [391] * 22 + [143] * 84 + [898] * 30
LOPSIDED_LEAST_CAP = 9

# Seconds for one page, which takes 0.01 to 0.2. With a plan that scans the swap's blocks again for
# each row, the members took 6, and the envelopes timed out at 30.
READ_LIMITS = {
    "GET /swaps/:id/members": 2,
    "GET /swaps/:id/blocks": 2,
    "GET /swaps/:id/envelopes": 10,
}

slowest = collections.defaultdict(float)


def call(token, method, path, body=None, status=200):
    request = urllib.request.Request(
        os.environ["URL"] + path,
        method=method,
        data=None if body is None else json.dumps(body).encode(),
        headers={"Authorization": f"Bearer {token}", "Content-Type": "application/json"},
    )
    began = time.monotonic()
    try:
        reply = urllib.request.urlopen(request, timeout=60)
    except urllib.error.HTTPError as refusal:
        reply = refusal
    text = reply.read()
    route = method + " " + re.sub(r"\d+", ":id", path.split("?")[0])
    slowest[route] = max(slowest[route], time.monotonic() - began)
    assert reply.status == status, (method, path, reply.status, text[:300])
    return json.loads(text) if text else None


def every_item(token, path):
    page = call(token, "GET", path)
    yield from page["items"]
    while page.get("next"):
        page = call(token, "GET", f"{path}?after={page['next']}")
        yield from page["items"]


def psql(statement):
    command = ["psql", os.environ["DATABASE_URL"], "-qAtc", statement]
    return subprocess.check_output(command, text=True).strip()


def add_quilter(name):
    account = call(ADMIN, "POST", "/accounts", {"name": name, "role": "quilter"}, 201)["id"]
    return account, call(ADMIN, "POST", f"/accounts/{account}/token", status=201)["token"]


def add_swap(host, cap):
    return "/swaps/%d" % call(host, "POST", "/swaps", {"name": "Stars", "cap": cap}, 201)["id"]


def wait_until_up(server):
    deadline = time.monotonic() + 60
    while True:
        try:
            return urllib.request.urlopen(os.environ["URL"] + "/healthz", timeout=5).close()
        except OSError:
            assert server.poll() is None and time.monotonic() < deadline, "the server didn't start"
            time.sleep(0.1)


def run_small_swap():
    """Leaves Postgres with statistics, and cached plans, that know nothing of the large swap."""
    # Otherwise Postgres may refresh them partway through a run, which would hide a bad plan.
    for table in ["account", "swap", "member", "block", "allocation"]:
        psql(f"alter table {table} set (autovacuum_enabled = false)")

    quilters = [add_quilter("early")[1] for _ in range(10)]
    host = quilters[0]
    for _ in range(10):
        swap = add_swap(host, 1)
        for token in quilters:
            call(token, "POST", f"{swap}/members", status=204)
            call(token, "POST", f"{swap}/blocks", {"descriptions": ["Star"] * 3}, 201)
        call(host, "POST", f"{swap}/close")
        call(host, "GET", f"{swap}/envelopes")
        if swap.endswith("/1"):
            psql("analyze")


def run_swap():
    _, host = add_quilter("host")
    swap = add_swap(host, LEAST_CAP - 1)

    def take_part(count):
        account, token = add_quilter(LONGEST[:100])
        call(token, "POST", f"{swap}/members", status=204)
        added = call(token, "POST", f"{swap}/blocks", {"descriptions": [LONGEST] * count}, 201)
        return account, token, [block["id"] for block in added["blocks"]]

    leaver, _, _ = take_part(1000)
    call(host, "DELETE", f"{swap}/members/{leaver}", status=204)

    with concurrent.futures.ThreadPoolExecutor(8) as pool:
        members = list(pool.map(take_part, SENT))

    assert "500 members" in call(host, "POST", f"{swap}/members", status=409)["error"]
    one_more = {"descriptions": ["Star"]}
    assert "50,000 blocks" in call(members[-1][1], "POST", f"{swap}/blocks", one_more, 409)["error"]
    sent = {account: len(blocks) for account, _, blocks in members}
    assert {m["id"]: m["blocks_sent"] for m in every_item(host, f"{swap}/members")} == sent
    makers = {block: account for account, _, blocks in members for block in blocks}
    assert {b["id"]: b["maker_id"] for b in every_item(host, f"{swap}/blocks")} == makers

    assert call(host, "POST", f"{swap}/close", status=409)["code"] == "no_deal"
    call(host, "PUT", f"{swap}/cap", {"cap": LEAST_CAP})
    assert call(host, "POST", f"{swap}/close") == call(host, "POST", f"{swap}/close")

    for envelope in every_item(host, f"{swap}/envelopes"):
        owner, blocks = envelope["member"]["id"], envelope["blocks"]
        assert len(blocks) == sent.pop(owner)
        assert all(makers.pop(block["id"]) == block["maker_id"] != owner for block in blocks)
        assert max(collections.Counter(block["maker_id"] for block in blocks).values()) <= LEAST_CAP
    assert not sent and not makers


def run_lopsided_swap():
    _, host = add_quilter("host")
    swap = add_swap(host, LOPSIDED_LEAST_CAP)
    for count in LOPSIDED:
        _, token = add_quilter("quilter")
        call(token, "POST", f"{swap}/members", status=204)
        call(token, "POST", f"{swap}/blocks", {"descriptions": ["Star"] * count}, 201)
    call(host, "POST", f"{swap}/close")


server = subprocess.Popen([os.environ["PROGRAM"]], env={**os.environ, "ADMIN_TOKEN": ADMIN})
try:
    wait_until_up(server)
    run_small_swap()
    run_swap()
    run_lopsided_swap()
    counted = psql("select reltuples from pg_class where oid = 'block'::regclass")
    assert counted == "30", f"the statistics weren't stale, since they count {counted} blocks"
    for route, limit in READ_LIMITS.items():
        assert 0 < slowest[route] < limit, (route, slowest[route])
finally:
    server.terminate()
    server.wait()
    for route, seconds in sorted(slowest.items()):
        print(f"{seconds:6.2f} s  {route}")
