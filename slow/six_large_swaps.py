#!/usr/bin/env python3
"""Closes six of the largest swaps in turn, and times the reading of each one's envelopes."""
import pathlib
import sys
import time

sys.path.append(str(pathlib.Path(__file__).resolve().parents[1] / "test"))
from harness import (
    add_quilter, close_in_time, every_item, expect_fair, fill_swap, new_server, stored_batches,
)

SENT = [100] * 500

with new_server():
    _, host = add_quilter("host")
    quilters = [add_quilter("quilter") for _ in SENT]
    seconds = []
    for _ in range(6):
        swap = fill_swap(host, 1, quilters, SENT)
        close_in_time(host, swap)
        began = time.monotonic()
        envelopes = list(every_item(host, f"{swap}/envelopes"))
        seconds.append(time.monotonic() - began)
        print(f"{seconds[-1]:6.2f} s  to read the envelopes", flush=True)
        expect_fair(envelopes, 1, stored_batches(swap, [account for account, _ in quilters], SENT))

assert max(seconds) < 2 * seconds[0], seconds
