#!/usr/bin/env python3
"""Closes a swap of the largest size after drawn histories, which mislead Postgres's planner.

To try other histories, pass their seeds."""
import random
import sys

from harness import (
    TABLES, UNEVEN, add_quilter, call, close_in_time, load_swaps, new_server, psql, stop_autovacuum,
)

# Each has 50,000 blocks, and a deal at this cap.
SHAPES = [UNEVEN, [100] * 500, [0] * 450 + [1000] * 50]
CAP = 21


def refresh_some_statistics(draw):
    """As autovacuum does, which comes to each table in its own time."""
    share = draw.choice([0, 0.5, 1])
    for table in TABLES:
        if draw.random() < share:
            psql(f"{draw.choice(['analyze', 'vacuum analyze'])} {table}")


def add_earlier_swaps(draw, host_id, host, member_ids):
    members = draw.choice([3, 12, 30, 60, 500])
    makers = min(members, draw.choice([0, 2, 3, 6, 500]))
    sent = [draw.choice([1, 1, 20])] * makers + [0] * (members - makers)
    count = min(draw.choice([1, 9, 1000]), 20_000 // (members + sum(sent)))
    fate = draw.choice(["open", "closed", "abandoned"])
    print(f"  {count} {fate}, of {members} members and {sum(sent)} blocks", flush=True)

    if fate == "closed":
        for _ in range(min(count, 20)):
            swap = load_swaps(1, host_id, CAP, member_ids, sent)
            call(host, "POST", f"{swap}/close")
            call(host, "GET", f"{swap}/envelopes")
    else:
        load_swaps(count, host_id, CAP, member_ids, sent)
    if fate == "abandoned":
        psql("delete from block where swap_id in (select id from swap where closed_at is null)")


def run_history(draw):
    stop_autovacuum()
    host_id, host = add_quilter("host")
    member_ids = [int(account) for account in psql("""
        insert into account (name, role)
        select 'quilter', 'quilter' from generate_series(1, 500) returning id""").split()]
    for _ in range(draw.randint(1, 2)):
        add_earlier_swaps(draw, host_id, host, member_ids)
        refresh_some_statistics(draw)

    sent = draw.choice(SHAPES)
    swap = load_swaps(1, host_id, CAP, member_ids, sent)
    refresh_some_statistics(draw)
    close_in_time(host, swap)


for seed in map(int, sys.argv[1:] or range(4)):
    print(f"History {seed}", flush=True)
    with new_server():
        run_history(random.Random(seed))
