#!/usr/bin/env python3
"""Sends changes that need the same locks at the same moment."""
import concurrent.futures
import random
import statistics
import threading
import time

from harness import (
    ADMIN, add_quilter, call, close_in_time, every_item, fill_swap, load_swaps, new_server,
    new_token, psql,
)


def at_once(requests):
    """Makes a `call` with each list of arguments, and returns how long they took in all."""
    ready = threading.Barrier(len(requests))

    def send(request):
        ready.wait()
        call(*request)

    began = time.monotonic()
    with concurrent.futures.ThreadPoolExecutor(len(requests)) as pool:
        list(pool.map(send, requests))
    return time.monotonic() - began


def rename(token, account, name):
    return token, "PUT", f"/accounts/{account}/name", {"name": name}


def rename_each_other():
    (di, di_token), (ed, ed_token) = add_quilter("Di", "staff"), add_quilter("Ed", "staff")
    requests = [rename(di_token, ed, "E"), rename(ed_token, di, "D")] * 8

    # Other scripts share the machine, so this goes by the middle one of several tries.
    seconds = [at_once(requests) for _ in range(5)]
    assert statistics.median(seconds) < 1, seconds
    assert psql(f"select name from account where id in ({di}, {ed}) order by id") == "D\nE"


def rename_during_largest_close():
    host_id, host = add_quilter("host")
    quilters = [add_quilter("-1") for _ in range(500)]
    swap = load_swaps(1, host_id, 1, [account for account, _ in quilters], [100] * 500)
    first, token = quilters[0]

    def listed_number():
        return int(call(host, "GET", f"{swap}/members?limit=1")["items"][0]["name"])

    seen = []
    with concurrent.futures.ThreadPoolExecutor(1) as pool:
        closing = pool.submit(close_in_time, host, swap)
        while not closing.done():
            call(*rename(token, first, str(len(seen))))
            seen.append(listed_number())
        closing.result()

    last = listed_number()
    assert seen == sorted(seen) and last >= max(seen), f"it showed {max(seen)}, and then {last}"
    envelopes = list(every_item(host, f"{swap}/envelopes"))
    credits = {b["maker_name"] for e in envelopes for b in e["blocks"] if b["maker_id"] == first}
    assert credits == {envelopes[0]["member"]["name"]} == {str(last)}


def draw_change(draw, staff, swaps):
    token = draw.choice([ADMIN] + [token for _, token in staff])
    account, _ = draw.choice(staff)
    swap, block = draw.choice(swaps)
    return token, *draw.choice([
        ("POST", "/accounts", {"name": "New", "role": "quilter"}),
        ("PUT", f"/accounts/{account}/name", {"name": "New"}),
        ("POST", f"/accounts/{account}/token", None),
        ("POST", "/swaps", {"name": "New", "cap": 1}),
        ("PUT", f"{swap}/cap", {"cap": 2}),
        ("POST", f"{swap}/members", None),
        ("DELETE", f"{swap}/members/{account}", None),
        ("POST", f"{swap}/blocks", {"descriptions": ["Star"]}),
        ("DELETE", f"{swap}/blocks/{block}", None),
        ("POST", f"{swap}/check-in", {"block_ids": [block], "status": "set_aside"}),
        ("POST", f"{swap}/close", None),
    ])


def change_anything(draw):
    """The answers depend on who wins, and src/main.tests checks those. Here none may be a 5xx."""
    accounts = [1] + [add_quilter("clerk", "staff")[0] for _ in range(2)]
    for _ in range(100):
        staff = [(account, new_token(account)) for account in accounts]
        swaps = []
        for _, host in draw.sample(staff, 2):
            swap = fill_swap(host, 1, staff, [1, 1, 1])
            swaps.append((swap, call(host, "GET", f"{swap}/blocks")["items"][0]["id"]))
        at_once([(*draw_change(draw, staff, swaps), range(200, 500)) for _ in range(16)])


def deadlocks():
    return int(psql("select deadlocks from pg_stat_database where datname = current_database()"))


before = deadlocks()
with new_server():
    change_anything(random.Random(0))
assert deadlocks() == before, f"there were {deadlocks() - before} deadlocks"

with new_server():
    rename_each_other()
    rename_during_largest_close()
