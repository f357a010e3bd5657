#!/usr/bin/env python3
"""Closes a swap of the largest size and reads its envelopes, after drawn histories that mislead
Postgres's planner. To try other histories, pass their seeds."""
import random
import sys

from harness import (
    TABLES, UNEVEN, add_quilter, call, close_in_time, every_item, expect_fair, load_swaps,
    new_server, psql, stop_autovacuum, stored_batches,
)

# Each has 50,000 blocks, and a deal at this cap.
SHAPES = [UNEVEN, [100] * 500, [0] * 450 + [1000] * 50]
CAP = 21

# Reading the envelopes takes about 7. Unlike a time, this doesn't vary with the machine's load.
MOST_ROWS_PER_BLOCK = 20


def refresh_some_statistics(draw):
    """As autovacuum does, which comes to each table in its own time."""
    share = draw.choice([0, 0.5, 1])
    for table in TABLES:
        if draw.random() < share:
            psql(f"{draw.choice(['analyze', 'vacuum analyze'])} {table}")


def add_earlier_swaps(draw, host_id, host, member_ids):
    members = draw.choice([3, 12, 30, 60, 500])
    makers = min(members, draw.choice([0, 2, 3, 6, 500]))
    sent = [draw.choice([1, 1, 20])] * makers + [0] * (members - makers)
    count = min(draw.choice([1, 9, 1000]), 20_000 // (members + sum(sent)))
    fate = draw.choice(["open", "closed", "abandoned"])
    print(f"  {count} {fate}, of {members} members and {sum(sent)} blocks", flush=True)

    if fate == "closed":
        for _ in range(min(count, 20)):
            swap = load_swaps(1, host_id, CAP, member_ids, sent)
            call(host, "POST", f"{swap}/close")
            call(host, "GET", f"{swap}/members")
            call(host, "GET", f"{swap}/envelopes")
    else:
        load_swaps(count, host_id, CAP, member_ids, sent)
    if fate == "abandoned":
        psql("delete from block where swap_id in (select id from swap where closed_at is null)")


def rows_read():
    """Postgres adds to this as a long transaction or a connection ends."""
    return int(psql("""
        select sum(pg_stat_get_tuples_returned(oid)) from pg_class
        where relnamespace = current_schema()::regnamespace"""))


def close_after_history(draw):
    stop_autovacuum()
    host_id, host = add_quilter("host")
    member_ids = [int(account) for account in psql("""
        insert into account (name, role)
        select 'quilter', 'quilter' from generate_series(1, 500) returning id""").split()]
    for _ in range(draw.randint(1, 2)):
        add_earlier_swaps(draw, host_id, host, member_ids)
        refresh_some_statistics(draw)

    sent = draw.choice(SHAPES)
    swap = load_swaps(1, host_id, CAP, member_ids, sent)
    refresh_some_statistics(draw)
    close_in_time(host, swap)
    refresh_some_statistics(draw)
    return host, swap, member_ids, sent


for seed in map(int, sys.argv[1:] or range(4)):
    print(f"History {seed}", flush=True)
    with new_server():
        host, swap, member_ids, sent = close_after_history(random.Random(seed))
        before = rows_read()
        envelopes = list(every_item(host, f"{swap}/envelopes"))

    rows = (rows_read() - before) / sum(sent)
    print(f"{rows:6.1f} rows read for each block in an envelope", flush=True)
    assert 1 <= rows <= MOST_ROWS_PER_BLOCK, rows

    # This comes after the count, since it reads the blocks too.
    expect_fair(envelopes, CAP, stored_batches(swap, member_ids, sent))
