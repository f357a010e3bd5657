#!/usr/bin/env python3
"""Runs the largest swap that the quotas allow through the built program, and a lopsided one."""
import concurrent.futures

from harness import (
    LONGEST_NAME, UNEVEN, UNEVEN_LEAST_CAP, add_quilter, add_swap, add_wordy_member, call,
    every_item, expect_fair, fill_swap, run_on_stale_statistics,
)

# Many tiny batches ahead of a few large ones, which need nearly every place in the tiny envelopes.
LOPSIDED = [2] * 282 + [8] * 82 + [391] * 22 + [143] * 84 + [898] * 30
LOPSIDED_LEAST_CAP = 9

# Seconds for one page, which takes 0.01 to 0.2. With a plan that scans the swap's blocks again for
# each row, the members took 6, and the envelopes timed out at 30.
READ_LIMITS = {
    "GET /swaps/:id/members": 2,
    "GET /swaps/:id/blocks": 2,
    "GET /swaps/:id/envelopes": 10,
    "GET /swaps/:id/preview": 3,  # This one is promised.
}


def run_swap():
    _, host = add_quilter("host")
    swap = add_swap(host, UNEVEN_LEAST_CAP - 1)

    leaver, _, _ = add_wordy_member(swap, 1000)
    call(host, "DELETE", f"{swap}/members/{leaver}", status=204)

    with concurrent.futures.ThreadPoolExecutor(8) as pool:
        members = list(pool.map(lambda count: add_wordy_member(swap, count), UNEVEN))

    assert "500 members" in call(host, "POST", f"{swap}/members", status=409)["error"]
    one_more = {"descriptions": ["Star"]}
    assert "50,000 blocks" in call(members[-1][1], "POST", f"{swap}/blocks", one_more, 409)["error"]
    sent = {account: len(blocks) for account, _, blocks in members}
    assert {m["id"]: m["blocks_sent"] for m in every_item(host, f"{swap}/members")} == sent
    makers = {block: account for account, _, blocks in members for block in blocks}
    assert {b["id"]: b["maker_id"] for b in every_item(host, f"{swap}/blocks")} == makers

    preview = call(host, "GET", f"{swap}/preview")
    assert not preview["has_deal"] and preview["least_cap"] == UNEVEN_LEAST_CAP
    assert call(host, "POST", f"{swap}/close", status=409)["code"] == "no_deal"
    call(host, "PUT", f"{swap}/cap", {"cap": UNEVEN_LEAST_CAP})

    # The first new name is in time for the envelopes, and the second isn't.
    names = {account: LONGEST_NAME for account in sent}
    renamed, token, _ = members[0]
    names[renamed] = "\U0001faa1" * 100
    call(token, "PUT", f"/accounts/{renamed}/name", {"name": names[renamed]})
    assert call(host, "POST", f"{swap}/close") == call(host, "POST", f"{swap}/close")
    call(token, "PUT", f"/accounts/{renamed}/name", {"name": "Late"})
    assert {m["id"]: m["name"] for m in every_item(host, f"{swap}/members")} == names

    envelopes = list(every_item(host, f"{swap}/envelopes"))
    expect_fair(envelopes, UNEVEN_LEAST_CAP, {account: blocks for account, _, blocks in members})
    for envelope in envelopes:
        assert envelope["member"]["name"] == names[envelope["member"]["id"]]
        assert all(block["maker_name"] == names[block["maker_id"]] for block in envelope["blocks"])


def run_lopsided_swap():
    _, host = add_quilter("host")
    quilters = [add_quilter("quilter") for _ in LOPSIDED]
    swap = fill_swap(host, LOPSIDED_LEAST_CAP, quilters, LOPSIDED)
    preview = call(host, "GET", f"{swap}/preview")
    assert preview["has_deal"] and preview["least_cap"] == LOPSIDED_LEAST_CAP
    call(host, "POST", f"{swap}/close")


run_on_stale_statistics([run_swap, run_lopsided_swap], READ_LIMITS)
