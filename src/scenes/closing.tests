// Closing a swap, alone and in races. close_faults.tests has closes that are interrupted.
import json
import tasks
import server/scenarios { kill, start, wait }
import /src/main { with_server }
import ./helpers/direct { stored_allocations }
import ./helpers/fairness { expect_fair_envelopes }
import ./helpers/setup { Gathering, descriptions, gather }

with main

test "only the host closes a swap, and closing it again changes nothing" {
  with_server(() => {
    Gathering { swap, host, members } = gather(2, [3, 2, 2, 1])
    expect members[0].close(swap).status() == 403 and host.sees_open(swap)

    closed = host.close(swap)
    dealt = stored_allocations()
    expect closed.status() == 200 and not host.sees_open(swap) and dealt.size == 8

    kill()
    wait(1h)
    start([])
    again = host.close(swap)
    expect again.status() == 200 and again.body == closed.body and stored_allocations() == dealt
    expect members[0].close(swap).status() == 403
  })
}

test "with no deal, the swap stays open until the cap or the batches allow one" {
  with_server(() => {
    Gathering { swap, host, members } = gather(1, [3, 3, 1, 1])
    refused = host.close(swap)
    expect refused.status() == 409 and refused.text_at("code") == "no_deal"
    expect refused.json_at("maker_ids") == json.encode([members[0].id, members[1].id])
    expect host.sees_open(swap) and stored_allocations().is_empty()

    // No cap helps someone who sent more than all the others together.
    expect members[0].register(swap, descriptions("more", 3)).status() == 201
    expect host.set_cap(swap, Int.max_value()).status() == 200
    expect host.close(swap).json_at("maker_ids") == json.encode([members[0].id])

    _ = members[0].withdraw(swap, members[0].blocks(swap).int_at("items.0.id"))
    expect host.close(swap).status() == 200 and stored_allocations().size == 10
  })
}

test "a swap with no blocks closes, and one with a single maker doesn't" {
  with_server(() => {
    Gathering { swap, host, members: _ } = gather(5, [0, 1])
    expect host.close(swap).text_at("code") == "no_deal"
    expect host.close(host.add_swap(1).int_at("id")).status() == 200
  })
}

test "nothing about a closed swap can be changed or previewed" {
  check_in = each(false, true)
  with_server(() => {
    Gathering { swap, host, members } = gather(1, [1, 1, 0], check_in)
    _ = host.check_in(swap, host.block_ids(swap), "arrived")
    (ann, idle) = (members[0], members[2])
    block = ann.blocks(swap).int_at("items.0.id")
    expect host.close(swap).status() == 200
    replies = [
      host.set_cap(swap, 2),
      host.join(swap),
      host.remove(swap, ann),
      idle.remove(swap, idle),
      ann.remove(swap, ann),
      ann.register(swap, ["Late"]),
      ann.withdraw(swap, block),
      host.withdraw(swap, block),
      host.check_in(swap, [block], "arrived"),
      host.check_in(swap, [block], "set_aside"),
      host.preview(swap),
    ]
    for reply in replies {
      expect reply.status() == 409 and reply.text_at("code") == "swap_closed"
    }
  })
}

// ## Races

test "closes at the same time deal once" {
  with_server(() => {
    Gathering { swap, host, members: _ } = gather(2, [3, 2, 2, 1])
    replies = tasks.map_index(4, _ => host.close(swap))
    for reply in replies {
      expect reply.status() == 200 and reply.body == replies[0].body
    }

    expect_fair_envelopes(host, swap)
  })
}

// A deal exists whichever of these changes land first. The close starts at each point among them.
test "a change that races a close is dealt with the rest, or refused" {
  set_time_limit(120s)
  closing_at = each(0..5)
  with_server(() => {
    Gathering { swap, host, members } = gather(3, [2, 2, 2, 2, 2])
    block = members[1].blocks(swap).int_at("items.0.id")
    replies = tasks.map_index(5, at => match (at + 5 - closing_at) % 5 {
      0 => host.close(swap)
      1 => members[0].register(swap, ["Late"])
      2 => members[1].withdraw(swap, block)
      3 => members[2].remove(swap, members[2])
      else => host.set_cap(swap, 1)
    })

    expect replies[closing_at].status() == 200
    var blocks = 10
    for step, (status, added) in [(201, 1), (204, -1), (204, -2), (200, 0)] {
      reply = replies[(closing_at + step + 1) % 5]
      if reply.status() == status {
        blocks += added
      } else {
        expect reply.text_at("code") == "swap_closed"
      }
    }

    expect stored_allocations().size == blocks
    expect_fair_envelopes(host, swap)
  })
}
