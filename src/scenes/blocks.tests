// Registering, listing and withdrawing blocks.
import tasks
import /src/main { with_server }
import ./helpers/replies { Block, has_next, items }
import ./helpers/setup { Gathering, add_member, add_quilter, descriptions, gather }

with main

test "a member registers all of a request's blocks or none" {
  with_server(() => {
    (host, ann) = (add_quilter("host"), add_quilter("ann"))
    swap = host.add_swap(1).int_at("id")
    expect ann.register(swap, ["Star"]).text_at("code") == "not_member"
    _ = ann.join(swap)
    expect ann.register(swap, []).status() == 400
    for bad in ["", "x".repeat(201), "a\0b"] {
      expect ann.register(swap, ["Star", bad]).status() == 400
    }

    added = ann.register(swap, ["Ohio \"Star\", \{blue}", "NULL"])
    expect added.status() == 201 and added.json_at("blocks") == ann.blocks(swap).json_at("items")
    expect added.text_at("blocks.0.description") == "Ohio \"Star\", \{blue}"
    expect added.text_at("blocks.1.description") == "NULL"
    expect ann.members(swap).int_at("items.0.blocks_sent") == 2
  })
}

test "only its maker and the host see or withdraw a block" {
  with_server(() => {
    host = add_quilter("host")
    swap = host.add_swap(1).int_at("id")
    (ann, bo) = (add_member(swap, "ann", 2), add_member(swap, "bo", 1))
    expect [host, ann, bo].map(viewer => viewer.blocks(swap).int_at("items.size")) == [3, 2, 1]

    (first, second) = (ann.blocks(swap).int_at("items.0.id"), ann.blocks(swap).int_at("items.1.id"))
    expect bo.withdraw(swap, first).status() == 404
    expect bo.withdraw(bo.add_swap(1).int_at("id"), first).status() == 404
    expect ann.withdraw(swap, first).status() == 204 and host.withdraw(swap, second).status() == 204
    expect host.blocks(swap).int_at("items.size") == 1

    expect bo.remove(swap, bo).status() == 204 and bo.blocks(swap).status() == 403
    expect host.blocks(swap).int_at("items.size") == 0
  })
}

test "the host pages through the blocks by maker, and then in the order that they came" {
  with_server(() => {
    Gathering { swap, host, members } = gather(1, [0, 0])
    (ann, bo) = (members[0], members[1])
    for number in 1..=2 {
      _ = (bo.register(swap, ["B{number}"]), ann.register(swap, ["A{number}"]))
    }

    path = "/swaps/{swap}/blocks"
    first = host.client.get("{path}?limit=3")
    expect items<Block>(first).map(block => copy block.description) == ["A1", "A2", "B1"]
    second = host.client.get("{path}?limit=3&after={first.text_at("next")}")
    expect items<Block>(second).map(block => copy block.description) == ["B2"]
    expect has_next(first) and not has_next(second)

    for query in ["after=zz", "limit=0", "limit=1001"] {
      expect host.client.get("{path}?{query}").status() == 400
    }
  })
}

test "two requests at once can't take a member past their quota" {
  set_time_limit(120s)
  with_server(() => {
    host = add_quilter("host")
    swap = host.add_swap(1).int_at("id")
    ann = add_member(swap, "ann", 998)
    statuses = tasks.map_index(2, _ => ann.register(swap, descriptions("ann", 2)).status())
    expect statuses.sorted() == [201, 409]
    expect ann.register(swap, ["Star"]).contains("at most 1,000 blocks")

    // The quota counts every block.
    for status in ["expected", "set_aside"] {
      expect host.check_in(swap, ann.block_ids(swap)[..2], status).status() == 200
      expect ann.register(swap, ["Star"]).contains("at most 1,000 blocks")
    }
  })
}

test "a retry doesn't register blocks twice, even if a reply is lost" {
  with_server(() => {
    swap = add_quilter("host").add_swap(1).int_at("id")
    ann = add_member(swap, "ann", 0)
    retrier = ann.with_idempotency_key("k")
    _ = simulate(only: [:lost_reply], () => retrier.register(swap, descriptions("ann", 2)))
    expect retrier.register(swap, descriptions("ann", 2)).status() == 201
    expect ann.blocks(swap).int_at("items.size") == 2
  })
}
