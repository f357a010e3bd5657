// One caller's requests can't take all of the database's connections.
import tasks
import server/scenarios { Reply, wait }
import /src/main { with_server }
import ./helpers/client { Quilter, valid_body }
import ./helpers/direct { keep_busy }
import ./helpers/setup { Gathering, add_quilter, gather, with_new_token }

with main

// Sends more requests than the server has connections while the swap is busy, and returns how long
// the host of another swap then waits.
fn delay_to_others(busy_swap: Int, request: concurrent fn() -> Reply) -> Duration {
  other = add_quilter("other")
  other_swap = other.add_swap(1).int_at("id")
  times = tasks.map_index(3, step => {
    wait(1s * step)
    began = Clock.monotonic()
    match step {
      0 => keep_busy(busy_swap, 8s)
      1 => expect tasks.map_index(20, _ => request().status()).all(status => status <= 409)
      else => expect other.close(other_swap).status() == 200
    }

    Clock.monotonic() - began
  })

  times[2]
}

test "a host who sends many closes at once doesn't hold up another swap" {
  with_server(() => {
    Gathering { swap, host, members: _ } = gather(1, [2, 2])
    expect delay_to_others(swap, () => host.close(swap)) < 1s
  })
}

test "no route lets one caller hold up another swap" {
  set_time_limit(5m)
  with_server(() => {
    _ = gather(1, [1, 1])
    stranger = add_quilter("stranger").client
    for (method, pattern) in scenarios.served_routes() {
      path = scenarios.fill_in_path(pattern, ["1"])[0]
      expect delay_to_others(1, () => stranger.call(method, path, valid_body(pattern))) < 1s
    }
  })
}

test "unfinished requests get their own token's next one a 429, but not a new token's" {
  with_server(() => {
    ann = add_quilter("ann")
    slow = Quilter { id: ann.id, client: ann.client.with_slow_body(40s) }
    _ = tasks.map_index(5, at => {
      if at < 4 {
        _ = slow.add_swap(1)
        return
      }

      wait(1s)
      expect ann.add_swap(1).status() == 429
      expect with_new_token("ann", ann.id).client.get("/swaps").int_at("items.size") == 0
    })
  })
}
