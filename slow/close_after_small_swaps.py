#!/usr/bin/env python3
"""Closes the largest swap after earlier ones that had more members than blocks."""
import pathlib
import sys
import time

sys.path.append(str(pathlib.Path(__file__).resolve().parents[1] / "test"))
from harness import (
    UNEVEN, UNEVEN_LEAST_CAP, add_quilter, call, close_in_time, every_item, expect_fair, fill_swap,
    load_swaps, new_server, psql, stored_batches,
)


def add_guild():
    return add_quilter("host"), [add_quilter("quilter") for _ in UNEVEN]


def expect_close(host, swap, cap, quilters):
    preview = call(host, "GET", f"{swap}/preview")
    assert preview["has_deal"] and preview["least_cap"] == UNEVEN_LEAST_CAP
    closed = close_in_time(host, swap)
    envelopes = list(every_item(host, f"{swap}/envelopes"))
    expect_fair(envelopes, cap, stored_batches(swap, [account for account, _ in quilters], UNEVEN))
    assert call(host, "POST", f"{swap}/close") == closed
    assert list(every_item(host, f"{swap}/envelopes")) == envelopes


def after_closed_swaps():
    (_, host), quilters = add_guild()
    for _ in range(9):
        call(host, "POST", fill_swap(host, 1, quilters, [1] * 6 + [0] * 6) + "/close")

    deadline = time.monotonic() + 180
    while psql("select reltuples > 0 from pg_class where oid = 'block'::regclass") != "t":
        assert time.monotonic() < deadline, "autovacuum didn't analyze the blocks"
        time.sleep(1)
    swap = fill_swap(host, UNEVEN_LEAST_CAP, quilters, UNEVEN)
    expect_close(host, swap, UNEVEN_LEAST_CAP, quilters)


def after_open_swaps(count, sent):
    (host_id, host), quilters = add_guild()
    load_swaps(count, host_id, 1, [account for account, _ in quilters], sent)
    swap = fill_swap(host, 21, quilters, UNEVEN)
    psql("analyze")
    expect_close(host, swap, 21, quilters)


with new_server():
    after_closed_swaps()
with new_server():
    after_open_swaps(5000, [1] * 2 + [0] * 28)
with new_server():
    after_open_swaps(3000, [1] * 3 + [0] * 57)
