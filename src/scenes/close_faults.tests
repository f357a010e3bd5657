// A close is all or nothing, whatever fails during it.
import sim
import server/scenarios { Reply, wait }
import server/test_db
import /src/main { with_server }
import ./helpers/client { Quilter }
import ./helpers/direct { stored_allocations }
import ./helpers/fairness { expect_fair_envelopes }
import ./helpers/setup { Gathering, gather }

with main

fn expect_all_or_nothing(close: fn(Quilter, Int) -> Reply) {
  with_server(() => {
    Gathering { swap, host, members: _ } = gather(1, [2, 1, 1])
    first = close(host, swap)

    // A close may outlive its connection, so look in one statement, and then let it finish.
    expect test_db.rows("""
      select id from swap
      where (select count(*) from allocation) <> case when closed_at is null then 0 else 4 end
      """)
      .is_empty()
    wait(1m)

    (was_open, dealt) = (host.sees_open(swap), stored_allocations())
    expect dealt.size == if was_open { 0 } else { 4 }
    if first.end is :status(200) { expect not was_open }

    expect host.close(swap).status() == 200
    if not was_open { expect stored_allocations() == dealt }
    expect_fair_envelopes(host, swap)
  })
}

// A test is only given about 100 faults, so these three share a close's between them.
const losses: List<sim.FaultKind> = [:lost_request, :lost_reply]
const hitches: List<sim.FaultKind> = [:slow, :cut_short]

test "if a message is lost during a close, all of the blocks are dealt or none" {
  set_time_limit(5m)
  expect_all_or_nothing((host, swap) => simulate(only: losses, () => host.close(swap)))
}

test "if a message is slow or cut short during a close, all of the blocks are dealt or none" {
  set_time_limit(5m)
  expect_all_or_nothing((host, swap) => simulate(only: hitches, () => host.close(swap)))
}

test "whatever else fails during a close, all of the blocks are dealt or none" {
  set_time_limit(5m)
  expect_all_or_nothing((host, swap) => simulate(except: losses + hitches, () => host.close(swap)))
}

// These faults reset every connection just after the host has sent her close. She gets no answer,
// but the server carries on and commits while the test is looking at the swap. A long search found
// them, and `stet test --only outlives -v` shows what they do. An edit to the server can change
// that, so this also expects that the host was cut off.
test "a close that outlives its connection deals all of the blocks or none" {
  faults = "random_fault(step, 1), random_fault(step, 4), order(4046749472), dice(206381)"
  expect_all_or_nothing((host, swap) => {
    reply = simulate(except: losses, replay: faults, () => host.close(swap))
    expect reply.end is not :status(_)
    reply
  })
}
