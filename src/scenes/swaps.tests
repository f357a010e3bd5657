// Starting a swap, and joining and leaving it.
import server/scenarios { anonymous }
import /src/main { with_server }
import ./helpers/replies { has_next, is_conflict }
import ./helpers/setup { add_quilter }

with main

test "a new swap is open, and has a name and a cap of at least 1" {
  with_server(() => {
    ann = add_quilter("ann")
    expect ann.add_swap(2).body
      == `{"id":1,"host_id":2,"name":"Stars","cap":2,"check_in":false,"closed_at":null}`
    for cap in [0, -1] { expect ann.add_swap(cap).status() == 400 }
    for name in ["", "x".repeat(201), "a\0b"] { expect ann.add_swap(1, name).status() == 400 }
  })
}

test "anyone who's signed in sees a swap, but only its host changes the cap" {
  with_server(() => {
    (ann, bo) = (add_quilter("ann"), add_quilter("bo"))
    (swap, other) = (ann.add_swap(2).int_at("id"), ann.add_swap(5).int_at("id"))
    expect bo.set_cap(swap, 9).status() == 403 and ann.set_cap(swap, 0).status() == 400
    expect bo.client.get("/swaps/{swap}").int_at("cap") == 2
    expect ann.set_cap(swap, 3).int_at("cap") == 3
    expect bo.client.get("/swaps").int_at("items.0.cap") == 3
    expect bo.client.get("/swaps/{other}").int_at("cap") == 5
    expect ann.set_cap(99, 3).status() == 404 and bo.client.get("/swaps/99").status() == 404
    expect anonymous().get("/swaps").status() == 401
  })
}

test "a repeat under an idempotency key adds no swap, and each account has its own keys" {
  with_server(() => {
    ann = add_quilter("Ann").with_idempotency_key("k")
    bo = add_quilter("Bo").with_idempotency_key("k")
    (anns, again) = (ann.add_swap(1), ann.add_swap(1))
    expect anns.status() == 201 and again.status() == 201 and again.body == anns.body
    expect is_conflict(ann.add_swap(2), "key_reused")

    bos = bo.add_swap(1)
    expect bos.status() == 201 and bos.int_at("host_id") == bo.id
    expect bos.int_at("id") != anns.int_at("id")

    first = ann.client.get("/swaps?limit=1")
    second = ann.client.get("/swaps?limit=1&after={first.text_at("next")}")
    expect first.json_at("items") == "[{anns.body}]" and second.json_at("items") == "[{bos.body}]"
    expect not has_next(second)
  })
}

// ## Members

test "joining twice is joining once, and only the host and members see who's in" {
  with_server(() => {
    (host, ann, bo) = (add_quilter("host"), add_quilter("ann"), add_quilter("bo"))
    (swap, other) = (host.add_swap(1).int_at("id"), host.add_swap(1).int_at("id"))
    expect ann.join(swap).status() == 204 and ann.join(swap).status() == 204
    expect bo.join(other).status() == 204 and bo.join(99).status() == 404
    for viewer in [host, ann] {
      members = viewer.members(swap)
      expect members.int_at("items.size") == 1 and members.text_at("items.0.name") == "ann"
    }

    expect bo.members(swap).status() == 403
  })
}

test "a member may leave, and only the host removes someone else" {
  with_server(() => {
    (host, ann, bo) = (add_quilter("host"), add_quilter("ann"), add_quilter("bo"))
    (swap, other) = (host.add_swap(1).int_at("id"), bo.add_swap(1).int_at("id"))
    _ = (ann.join(swap), bo.join(swap), ann.join(other))
    expect bo.remove(swap, ann).status() == 403
    expect bo.remove(swap, bo).status() == 204 and host.remove(swap, ann).status() == 204
    expect host.remove(swap, ann).status() == 404
    expect host.members(swap).int_at("items.size") == 0
    expect bo.members(other).int_at("items.size") == 1
  })
}
