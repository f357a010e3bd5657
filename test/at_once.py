#!/usr/bin/env python3
"""Sends changes that need the same locks at the same moment."""
import concurrent.futures
import statistics
import threading
import time

from harness import add_quilter, call, new_server, psql


def at_once(requests):
    """Makes a `call` with each list of arguments, and returns how long they took in all."""
    ready = threading.Barrier(len(requests))

    def send(request):
        ready.wait()
        call(*request)

    began = time.monotonic()
    with concurrent.futures.ThreadPoolExecutor(len(requests)) as pool:
        list(pool.map(send, requests))
    return time.monotonic() - began


def rename(token, account, name):
    return token, "PUT", f"/accounts/{account}/name", {"name": name}


def rename_each_other():
    (di, di_token), (ed, ed_token) = add_quilter("Di", "staff"), add_quilter("Ed", "staff")
    requests = [rename(di_token, ed, "E"), rename(ed_token, di, "D")] * 8

    # Other scripts share the machine, so this goes by the middle one of several tries.
    seconds = [at_once(requests) for _ in range(5)]
    assert statistics.median(seconds) < 1, seconds
    assert psql(f"select name from account where id in ({di}, {ed}) order by id") == "D\nE"


with new_server():
    rename_each_other()
