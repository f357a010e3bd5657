// Checking blocks in, and what their statuses do to a withdrawal or a close.
import tasks
import /src/main { with_server }
import ./helpers/direct { stored_allocations }
import ./helpers/fairness { expect_fair_envelopes }
import ./helpers/replies { is_conflict }
import ./helpers/setup { Gathering, add_member, add_quilter, admin, gather }

with main

test "blocks start as expected in a check-in swap, and otherwise as arrived" {
  check_in = each(false, true)
  with_server(() => {
    Gathering { swap, host, members } = gather(1, [1, 0], check_in)
    status = if check_in { "expected" } else { "arrived" }
    expect members[0].register(swap, ["Star"]).text_at("blocks.0.status") == status
    expect host.statuses(swap) == [status, status]
    expect host.counts(swap) == [if check_in { (0, 2, 0) } else { (2, 0, 0) }, (0, 0, 0)]

    expect host.client.put("/swaps/{swap}/cap", `{"cap":2,"check_in":true}`).status() == 400
    expect host.set_cap(swap, 2).json_at("check_in") == "{check_in}"
    expect host.client.get("/swaps/{swap}").json_at("check_in") == "{check_in}"
    expect host.client.get("/swaps").json_at("items.0.check_in") == "{check_in}"
  })
}

test "only the host checks blocks in, all of them or none" {
  with_server(() => {
    Gathering { swap, host, members } = gather(1, [2], check_in: true)
    (ann, other) = (members[0], host.add_check_in_swap(1).int_at("id"))
    _ = ann.join(other)
    elsewhere = ann.register(other, ["Basket"]).int_at("blocks.0.id")
    (first, second) = (ann.block_ids(swap)[0], ann.block_ids(swap)[1])

    for caller in [ann, add_quilter("stranger")] {
      refused = caller.check_in(swap, [first], "arrived")
      expect refused.status() == 403 and refused.text_at("code") == "not_host"
    }

    expect host.check_in(swap, [first, elsewhere], "arrived").status() == 404
    expect host.check_in(swap, [first, first, -1], "arrived").status() == 404
    expect host.check_in(99, [first], "arrived").status() == 404
    expect host.check_in(swap, [], "arrived").status() == 400
    expect host.check_in(swap, List.filled(1001, first), "arrived").status() == 400
    expect host.check_in(swap, [first], "lost").status() == 400
    expect host.statuses(swap) == ["expected", "expected"] and host.statuses(other) == ["expected"]

    for _ in 0..2 {
      marked = host.check_in(swap, [second, first, second], "arrived")
      expect marked.status() == 200
        and marked.json_at("blocks") == ann.blocks(swap).json_at("items")
      expect ann.statuses(swap) == ["arrived", "arrived"]
    }

    expect host.check_in(swap, List.filled(1000, first), "set_aside").int_at("blocks.size") == 1
    expect ann.statuses(swap) == ["set_aside", "arrived"]
  })
}

test "checked-in blocks come back in id order, whoever made them" {
  with_server(() => {
    Gathering { swap, host, members } = gather(1, [1, 1])
    _ = members[0].register(swap, ["Late"])
    ids = host.block_ids(swap)
    marked = host.check_in(swap, ids.reversed(), "expected")
    expect [0, 1, 2].map(at => marked.int_at("blocks.{at}.id")) == [ids[0], ids[2], ids[1]]

    // This swap was made without check-in, and still waits for them.
    expect is_conflict(host.close(swap), "blocks_expected")
  })
}

// Ann, the first member, has a block that's arrived, one that's set aside and one that's expected.
fn gather_each_status(check_in: Bool) -> Gathering {
  gathered = gather(1, [3, 1], check_in)
  (swap, host) = (gathered.swap, gathered.host)
  ids = gathered.members[0].block_ids(swap)
  for at, status in ["arrived", "set_aside", "expected"] {
    expect host.check_in(swap, [ids[at]], status).status() == 200
  }

  expect host.counts(swap)[0] == (1, 1, 1)
  gathered
}

test "in a check-in swap, a maker can't withdraw or leave with blocks that the host has" {
  with_server(() => {
    Gathering { swap, host, members } = gather_each_status(true)
    (ann, bo, ids) = (members[0], members[1], members[0].block_ids(swap))
    expect ann.withdraw(swap, ids[2]).status() == 204
    expect bo.withdraw(swap, ids[0]).status() == 404 and bo.remove(swap, ann).status() == 403
    expect bo.remove(swap, bo).status() == 204
    for held in ids[..2] {
      expect is_conflict(ann.withdraw(swap, held), "blocks_held")
      expect is_conflict(ann.remove(swap, ann), "blocks_held")
      expect host.check_in(swap, [held], "expected").status() == 200
    }

    expect host.counts(swap) == [(0, 2, 0)] and ann.remove(swap, ann).status() == 204
  })
}

test "the host removes any block or member, and so does its maker in a swap without check-in" {
  (check_in, is_leaving) = (each(false, true), each(false, true))
  with_server(() => {
    Gathering { swap, host, members } = gather_each_status(check_in)
    ann = members[0]
    caller = if check_in { host } else { ann }
    if is_leaving {
      expect caller.remove(swap, ann).status() == 204
    } else {
      for id in ann.block_ids(swap) { expect caller.withdraw(swap, id).status() == 204 }
    }

    expect host.block_ids(swap) == members[1].block_ids(swap)
  })
}

test "the host's own blocks aren't held, and a member who's removed can join again with none" {
  with_server(() => {
    Gathering { swap, host, members: _ } = gather(1, [], check_in: true)
    _ = host.join(swap)
    own = host.register(swap, ["Star", "Basket"]).int_at("blocks.0.id")
    ann = add_member(swap, "Ann", 1)
    expect host.check_in(swap, host.block_ids(swap), "arrived").int_at("blocks.size") == 3
    expect is_conflict(ann.remove(swap, ann), "blocks_held")

    expect host.withdraw(swap, own).status() == 204
    expect host.remove(swap, host).status() == 204 and host.remove(swap, ann).status() == 204
    expect ann.join(swap).status() == 204
    expect host.member_names(swap) == ["Ann"] and host.counts(swap) == [(0, 0, 0)]
    expect host.block_ids(swap).is_empty()
  })
}

test "a block is never both checked in and taken away by its maker" {
  (is_leaving, marking_at) = (each(false, true), each(0, 1))
  with_server(() => {
    Gathering { swap, host, members } = gather(1, [1], check_in: true)
    (ann, block) = (members[0], host.block_ids(swap)[0])
    statuses = simulate(only: [], () => tasks.map_index(2, at => {
      if at == marking_at { return host.check_in(swap, [block], "arrived").status() }
      (if is_leaving { ann.remove(swap, ann) } else { ann.withdraw(swap, block) }).status()
    }))

    expect (statuses[marking_at], statuses[1 - marking_at], host.statuses(swap).size) is (
      200,
      409,
      1,
    ) | (404, 204, 0)
  })
}

test "closing waits for expected blocks, unless the host says to go without" {
  with_server(() => {
    Gathering { swap, host, members } = gather(1, [1, 1], check_in: true)
    expect is_conflict(host.close(swap), "blocks_expected")
    path = "/swaps/{swap}/close?without_expected"
    expect is_conflict(host.client.post("{path}=false", ""), "blocks_expected")
    expect host.client.post("{path}=perhaps", "").status() == 400
    expect members[0].close(swap).status() == 403
    expect members[0].close_without_expected(swap).status() == 403 and host.sees_open(swap)

    closed = host.close_without_expected(swap)
    expect closed.status() == 200 and stored_allocations().is_empty()
    for again in [host.close(swap), host.close_without_expected(swap)] {
      expect again.status() == 200 and again.body == closed.body
    }
  })
}

test "arrived blocks are dealt, set-aside ones go back, and expected ones are in no envelope" {
  with_server(() => {
    Gathering { swap, host, members } = gather(1, [4, 1, 1, 1], check_in: true)
    ids = host.block_ids(swap)
    _ = host.check_in(swap, [ids[1], ids[4]], "arrived")
    for at in [3, 5, 0] { _ = host.check_in(swap, [ids[at]], "set_aside") }

    // What's set aside in another swap stays out of these envelopes.
    other = host.add_swap(1).int_at("id")
    _ = (members[0].join(other), members[0].register(other, ["Basket"]))
    expect host.check_in(other, host.block_ids(other), "set_aside").status() == 200

    expect host.close_without_expected(swap).status() == 200
    expect host.envelope_ids(swap)
      == [([ids[4]], [ids[0], ids[3]]), ([ids[1]], []), ([], [ids[5]]), ([], [])]
    expect host.client.get("/swaps/{swap}/envelopes/{members[2].id}").int_at("returned.0.id")
      == ids[5]
    expect_fair_envelopes(host, swap)
  })
}

// If the check-in lands first, the close deals without those blocks, or waits for them.
test "a check-in that races a close is wholly before it, or refused" {
  set_time_limit(120s)
  (status, closing_at) = (each("set_aside", "expected"), each(0, 1))
  with_server(() => {
    // Any other host's changes already take turns, by the lock on their account.
    host = admin()
    swap = host.add_swap(1).int_at("id")
    late = ["ann", "bo", "cy"].map(name => add_member(swap, name, 2).block_ids(swap)[1])
    replies = simulate(only: [], () => tasks.map_index(2, at => {
      if at == closing_at { host.close(swap) } else { host.check_in(swap, late, status) }
    }))

    (closed, marked) = (replies[closing_at], replies[1 - closing_at])
    if marked.status() != 200 {
      expect is_conflict(marked, "swap_closed") and host.counts(swap) == List.filled(3, (2, 0, 0))
    } else if status == "expected" {
      expect is_conflict(closed, "blocks_expected") and host.sees_open(swap)
      return
    }

    expect closed.status() == 200
    expect stored_allocations().size == if marked.status() == 200 { 3 } else { 6 }
    expect_fair_envelopes(host, swap)
  })
}
