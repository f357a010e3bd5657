// These tests run the real server beside an empty database, on a simulated network and clock.
import sql
import tasks
import server/access_test { Customer }
import server/db { Schema }
import server/scenarios { Reply, anonymous, wait }
import server/test_db
import server/two_worlds
import ./scenes/helpers/client { Quilter, valid_body }
import ./scenes/helpers/direct { keep_busy }
import ./scenes/helpers/setup {
  Gathering, add_member, add_quilter, admin, batch, gather, with_new_token,
}

with main

// ## Replaced tokens

// The server signs a request in when its headers arrive, and only again if its body takes over 3 s.
fn Quilter.call_as_token_ends(self, method: Str, path: Str, body: Str) -> Reply {
  replies = tasks.map([true, false], is_slow => {
    if is_slow { return @client.with_slow_body(2s).call(method, path, body) }
    wait(1s)
    admin().issue_token(@id)
  })

  expect replies[1].status() == 201
  replies[0]
}

test "a stolen staff token can't get itself a new one once it's been replaced" {
  with_server(() => {
    thief = add_quilter("stolen", "staff")
    expect thief.call_as_token_ends("POST", "/accounts/{thief.id}/token", `{        }`).status()
      == 401
  })
}

test "no route makes a change whose token was replaced on the way" {
  set_time_limit(120s)
  with_server(() => {
    id = add_quilter("stolen", "staff").id
    _ = gather(1, [1, 1])
    routes = scenarios.served_routes().filter(((method, _)) => method != "GET")
    expect not routes.is_empty()

    var served = List<Text>()
    for (method, pattern) in routes {
      thief = with_new_token("stolen", id)
      path = scenarios.fill_in_path(pattern, ["1"])[0]
      reply = thief.call_as_token_ends(method, path, valid_body(pattern))
      if reply.status() != 401 { served.push("{method} {pattern}") }
    }

    expect served == []
  })
}

test "a change that's waiting for its swap isn't saved after its token is replaced" {
  with_server(() => {
    Gathering { swap, host, members } = gather(1, [0])
    counts = tasks.map_index(3, step => {
      wait(1s * step)
      match step {
        0 => keep_busy(swap, 5s)
        1 => _ = members[0].register(swap, ["Late"])
        else => _ = with_new_token("Ann", members[0].id)
      }

      host.blocks(swap).int_at("items.size")
    })

    expect host.blocks(swap).int_at("items.size") == counts[2]
  })
}

// ## Crowding

// Sends more requests than the server has connections while the swap is busy, and returns how long
// the host of another swap then waits.
fn delay_to_others(busy_swap: Int, request: concurrent fn() -> Reply) -> Duration {
  other = add_quilter("other")
  other_swap = other.add_swap(1).int_at("id")
  times = tasks.map_index(3, step => {
    wait(1s * step)
    began = Clock.monotonic()
    match step {
      0 => keep_busy(busy_swap, 8s)
      1 => expect tasks.map_index(20, _ => request().status()).all(status => status <= 409)
      else => expect other.close(other_swap).status() == 200
    }

    Clock.monotonic() - began
  })

  times[2]
}

test "a host who sends many closes at once doesn't hold up another swap" {
  with_server(() => {
    Gathering { swap, host, members: _ } = gather(1, [2, 2])
    expect delay_to_others(swap, () => host.close(swap)) < 1s
  })
}

test "no route lets one caller hold up another swap" {
  set_time_limit(5m)
  with_server(() => {
    _ = gather(1, [1, 1])
    stranger = add_quilter("stranger").client
    for (method, pattern) in scenarios.served_routes() {
      path = scenarios.fill_in_path(pattern, ["1"])[0]
      expect delay_to_others(1, () => stranger.call(method, path, valid_body(pattern))) < 1s
    }
  })
}

test "unfinished requests get their own token's next one a 429, but not a new token's" {
  with_server(() => {
    ann = add_quilter("ann")
    slow = Quilter { id: ann.id, client: ann.client.with_slow_body(40s) }
    _ = tasks.map_index(5, at => {
      if at < 4 {
        _ = slow.add_swap(1)
        return
      }

      wait(1s)
      expect ann.add_swap(1).status() == 429
      expect with_new_token("ann", ann.id).client.get("/swaps").int_at("items.size") == 0
    })
  })
}

// ## Access

// The test knows a row by its id, so no two tables here use the same ones.
fn with_distinct_ids(scene: fn()) {
  restarts: List<Sql> = [
    "alter sequence swap_id_seq restart 100000",
    "alter sequence block_id_seq restart 200000",
  ]
  with_server_after(database.Migrations.steps, restarts, scene)
}

fn set_up_guild(name: Str) -> Customer {
  host = add_quilter(name)
  (open, closed) = (host.add_swap(2).int_at("id"), host.add_swap(2).int_at("id"))
  members = [add_member(closed, "{name} one", 2), add_member(closed, "{name} two", 2)]
  for member in members {
    _ = (member.join(open), member.register(open, batch("{name} {member.id}", 2)))
  }

  _ = host.set_cap(open, 3)
  spare = members[0].register(open, ["{name}'s spare"]).int_at("blocks.0.id")
  _ = host.check_in(open, [spare], "expected")
  _ = members[0].withdraw(open, spare)
  _ = host.close(closed)
  _ = host.rename(host.id, "{name} the host")
  _ = host.client.get("/swaps/{closed}/envelopes/{members[0].id}")
  (one, two) = (members[0], members[1])
  Customer {
    people: [host.client, one.client, two.client],
    staff: [admin().client],
    staff_only: ["/accounts", "/accounts/:id/token"],
    refused: [
      (one.client, "/swaps/:swap_id/cap"),
      (one.client, "/swaps/:swap_id/check-in"),
      (one.client, "/swaps/:swap_id/preview"),
      (one.client, "/swaps/:swap_id/close"),
      (one.client, "/swaps/:swap_id/envelopes/*"),
    ],
    never_changes: [
      ([host.client, one.client], "select account::text from account where id = {two.id}"),
      ([one.client], "select id, role, token_hash::text from account where id = {one.id}"),
      ([one.client, admin().client], "select * from swap where host_id = {host.id}"),
      ([one.client, admin().client], "select * from block where maker_id = {two.id}"),
      ([one.client, admin().client], "select * from member where account_id = {two.id}"),
      ([host.client, one.client, admin().client], "select * from swap where id = {closed}"),
      ([host.client, one.client, admin().client], "select * from member where swap_id = {closed}"),
      ([host.client, one.client, admin().client], "select * from block where swap_id = {closed}"),
      (
        [host.client, one.client, admin().client],
        "select * from allocation where swap_id = {closed}",
      ),
      (
        [host.client, one.client, admin().client],
        "select * from name_at_close where swap_id = {closed}",
      ),
    ],
    never_sees: [
      ([one.client, admin().client], "select description from block where maker_id = {two.id}"),
    ],
  }
}

// This finds each route by itself, and fails if one swap's people can see or change another's data.
test "each route keeps swaps apart" {
  set_time_limit(5m)
  access_test.run(
    with_distinct_ids,
    set_up_guild,
    [
      :shared_reply("GET /swaps"),
      :shared_input("GET /swaps/:swap_id", "swap_id"),
      :shared_input("POST /swaps/:swap_id/members", "swap_id"),
      :grants_access("POST /swaps/:swap_id/members"),
    ],
    read_rows: test_db.rows,
  )
}

// The members are told how many blocks each has sent, but not what they are.
test "only its maker and the host can tell what a block is, even once it's dealt" {
  set_time_limit(5m)
  is_closed = each(false, true)
  two_worlds.run(with_server, worlds => {
    Gathering { swap, host, members } = gather(1, [0, 1])
    (ann, bo, stranger) = (members[0], members[1], add_quilter("stranger"))
    outsiders = [bo.client, stranger.client, admin().client, anonymous()]
    added = worlds.secretly_either(
      owner: host.client,
      outsiders,
      () => ann.register(swap, ["Ohio Star"]),
      () => ann.register(swap, ["Drunkard's Path"]),
    )
    if is_closed { expect host.close(swap).status() == 200 }

    // The test can't make these up by itself.
    block = added.int_at("blocks.0.id")
    for outsider in outsiders {
      _ = outsider.put("/swaps/{swap}/cap", `{"cap":2}`)
      _ = Quilter { id: 0, client: outsider }.check_in(swap, [block], "arrived")
      _ = outsider.delete("/swaps/{swap}/blocks/{block}")
      _ = outsider.delete("/swaps/{swap}/members/{ann.id}")
    }
  })
}
