#!/usr/bin/env python3
"""Checks in and previews 50 full batches at a cap of 1, and closes with the surplus set aside."""
from harness import (
    add_quilter, add_swap, add_wordy_member, call, every_item, expect_fair, run_on_stale_statistics,
)

KEPT = 49  # One block from each of the others

LIMITS = {
    "POST /swaps/:id/check-in": 5,
    "GET /swaps/:id/preview": 3,  # This one is promised.
    "GET /swaps/:id/members": 2,
    "GET /swaps/:id/envelopes": 10,
}


def run_swap():
    _, host = add_quilter("host")
    swap = add_swap(host, 1, check_in=True)

    def check_in(block_ids, status):
        reply = call(host, "POST", f"{swap}/check-in", {"block_ids": block_ids, "status": status})
        assert [(b["id"], b["status"]) for b in reply["blocks"]] == [(i, status) for i in block_ids]

    members = [add_wordy_member(swap, 1000) for _ in range(50)]
    batches = {account: block_ids for account, _, block_ids in members}

    waiting_for = [{"member_id": account, "count": 1000} for account in batches]
    assert call(host, "GET", f"{swap}/preview")["waiting_for"] == waiting_for
    assert call(host, "POST", f"{swap}/close", status=409)["code"] == "blocks_expected"
    for block_ids in batches.values():
        check_in(block_ids, "arrived")

    account, token, block_ids = members[-1]
    for path in [f"{swap}/members/{account}", f"{swap}/blocks/{block_ids[-1]}"]:
        assert call(token, "DELETE", path, status=409)["code"] == "blocks_held"

    surplus = [{"member_id": account, "block_ids": ids[KEPT:]} for account, ids in batches.items()]
    preview = call(host, "GET", f"{swap}/preview")
    assert preview == {"has_deal": False, "least_cap": 21, "waiting_for": [], "surplus": surplus}

    for extra in surplus:
        check_in(extra["block_ids"], "set_aside")
    assert {m["blocks_sent"] for m in every_item(host, f"{swap}/members")} == {KEPT}
    call(host, "POST", f"{swap}/close")

    envelopes = list(every_item(host, f"{swap}/envelopes"))
    expect_fair(envelopes, 1, {account: ids[:KEPT] for account, ids in batches.items()})
    for envelope in envelopes:
        owner = envelope["member"]["id"]
        assert [block["id"] for block in envelope["returned"]] == batches[owner][KEPT:]
        assert [block["maker_id"] for block in envelope["blocks"]] == sorted(set(batches) - {owner})


run_on_stale_statistics([run_swap], LIMITS)
