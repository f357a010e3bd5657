// Nothing is saved under a token that was replaced while its request was on the way.
import tasks
import server/scenarios { Reply, wait }
import /src/main { with_server }
import ./helpers/client { Quilter, valid_body }
import ./helpers/direct { hold_lock, keep_busy }
import ./helpers/setup { Gathering, add_quilter, admin, gather, with_new_token }

with main

// The server signs a request in when its headers arrive, and only again if its body takes over 3 s.
fn Quilter.call_as_token_ends(self, method: Str, path: Str, body: Str) -> Reply {
  replies = tasks.map([true, false], is_slow => {
    if is_slow { return @client.with_slow_body(2s).call(method, path, body) }
    wait(1s)
    admin().issue_token(@id)
  })

  expect replies[1].status() == 201
  replies[0]
}

test "a stolen staff token can't get itself a new one once it's been replaced" {
  with_server(() => {
    thief = add_quilter("stolen", "staff")
    expect thief.call_as_token_ends("POST", "/accounts/{thief.id}/token", `{        }`).status()
      == 401
  })
}

test "a rename whose token was replaced on the way gets 401, even if it would have got 403" {
  with_server(() => {
    Gathering { swap, host, members } = gather(1, [0, 0])
    (ann, bo_id) = (members[0], members[1].id)
    for id in [ann.id, bo_id] {
      bo = with_new_token("Bo", bo_id)
      refused = bo.call_as_token_ends("PUT", "/accounts/{id}/name", `{"name":"New"}`)
      expect refused.status() == 401 and refused.text_at("code") == "token_replaced"
    }

    expect with_new_token("Bo", bo_id).rename(ann.id, "New").status() == 403
    expect host.member_names(swap) == ["Ann", "Bo"]
  })
}

test "no route makes a change whose token was replaced on the way" {
  set_time_limit(120s)
  with_server(() => {
    id = add_quilter("stolen", "staff").id
    _ = gather(1, [1, 1])
    routes = scenarios.served_routes().filter(((method, _)) => method != "GET")
    expect not routes.is_empty()

    var served = List<Text>()
    for (method, pattern) in routes {
      thief = with_new_token("stolen", id)
      path = scenarios.fill_in_path(pattern, ["1"])[0]
      reply = thief.call_as_token_ends(method, path, valid_body(pattern))
      if reply.status() != 401 { served.push("{method} {pattern}") }
    }

    expect served == []
  })
}

test "a change that's waiting for its swap isn't saved after its token is replaced" {
  with_server(() => {
    Gathering { swap, host, members } = gather(1, [0])
    counts = tasks.map_index(3, step => {
      wait(1s * step)
      match step {
        0 => keep_busy(swap, 5s)
        1 => _ = members[0].register(swap, ["Late"])
        else => _ = with_new_token("Ann", members[0].id)
      }

      host.blocks(swap).int_at("items.size")
    })

    expect host.blocks(swap).int_at("items.size") == counts[2]
  })
}

test "while a token's replacement waits for a close, it already holds off the old token's changes" {
  with_server(() => {
    Gathering { swap, host, members } = gather(1, [1, 1])
    ann = members[0]
    _ = tasks.map_index(4, step => {
      wait(1s * step)
      match step {
        // This holds up the close just after it has locked its members' names.
        0 => hold_lock("lock table name_at_close in share mode", 5s)
        1 => expect host.close(swap).status() == 200
        2 => expect admin().issue_token(ann.id).status() == 201
        else => expect ann.add_swap(1).status() == 401
      }
    })
  })
}
