// Who can see and change what, tried on every route.
import sql
import server/access_test { Customer }
import server/db { Schema }
import server/scenarios { anonymous }
import server/test_db
import server/two_worlds
import /src/database
import /src/main { with_server, with_server_after }
import ./helpers/client { Quilter }
import ./helpers/setup { Gathering, add_member, add_quilter, admin, descriptions, gather }

with main

// The test knows a row by its id, so no two tables here use the same ones.
fn with_distinct_ids(scene: fn()) {
  restarts: List<Sql> = [
    "alter sequence swap_id_seq restart 100000",
    "alter sequence block_id_seq restart 200000",
  ]
  with_server_after(database.Migrations.steps, restarts, scene)
}

fn set_up_guild(name: Str) -> Customer {
  host = add_quilter(name)
  (open, closed) = (host.add_swap(2).int_at("id"), host.add_swap(2).int_at("id"))
  members = [add_member(closed, "{name} one", 2), add_member(closed, "{name} two", 2)]
  for member in members {
    _ = (member.join(open), member.register(open, descriptions("{name} {member.id}", 2)))
  }

  _ = host.set_cap(open, 3)
  spare = members[0].register(open, ["{name}'s spare"]).int_at("blocks.0.id")
  _ = host.check_in(open, [spare], "expected")
  _ = members[0].withdraw(open, spare)
  _ = host.close(closed)
  _ = host.rename(host.id, "{name} the host")
  _ = host.client.get("/swaps/{closed}/envelopes/{members[0].id}")
  (one, two) = (members[0], members[1])
  Customer {
    people: [host.client, one.client, two.client],
    staff: [admin().client],
    staff_only: ["/accounts", "/accounts/:id/token"],
    refused: [
      (one.client, "/swaps/:swap_id/cap"),
      (one.client, "/swaps/:swap_id/check-in"),
      (one.client, "/swaps/:swap_id/preview"),
      (one.client, "/swaps/:swap_id/close"),
      (one.client, "/swaps/:swap_id/envelopes/*"),
    ],
    never_changes: [
      ([host.client, one.client], "select account::text from account where id = {two.id}"),
      ([one.client], "select id, role, token_hash::text from account where id = {one.id}"),
      ([one.client, admin().client], "select * from swap where host_id = {host.id}"),
      ([one.client, admin().client], "select * from block where maker_id = {two.id}"),
      ([one.client, admin().client], "select * from member where account_id = {two.id}"),
      ([host.client, one.client, admin().client], "select * from swap where id = {closed}"),
      ([host.client, one.client, admin().client], "select * from member where swap_id = {closed}"),
      ([host.client, one.client, admin().client], "select * from block where swap_id = {closed}"),
      (
        [host.client, one.client, admin().client],
        "select * from allocation where swap_id = {closed}",
      ),
      (
        [host.client, one.client, admin().client],
        "select * from name_at_close where swap_id = {closed}",
      ),
    ],
    never_sees: [
      ([one.client, admin().client], "select description from block where maker_id = {two.id}"),
    ],
  }
}

// This finds each route by itself, and fails if one swap's people can see or change another's data.
test "each route keeps swaps apart" {
  set_time_limit(5m)
  access_test.run(
    with_distinct_ids,
    set_up_guild,
    [
      :shared_reply("GET /swaps"),
      :shared_input("GET /swaps/:swap_id", "swap_id"),
      :shared_input("POST /swaps/:swap_id/members", "swap_id"),
      :grants_access("POST /swaps/:swap_id/members"),
    ],
    read_rows: test_db.rows,
  )
}

// The members are told how many blocks each has sent, but not what they are.
test "only its maker and the host can tell what a block is, even once it's dealt" {
  set_time_limit(5m)
  is_closed = each(false, true)
  two_worlds.run(with_server, worlds => {
    Gathering { swap, host, members } = gather(1, [0, 1])
    (ann, bo, stranger) = (members[0], members[1], add_quilter("stranger"))
    outsiders = [bo.client, stranger.client, admin().client, anonymous()]
    added = worlds.secretly_either(
      owner: host.client,
      outsiders,
      () => ann.register(swap, ["Ohio Star"]),
      () => ann.register(swap, ["Drunkard's Path"]),
    )
    if is_closed { expect host.close(swap).status() == 200 }

    // The test can't make these up by itself.
    block = added.int_at("blocks.0.id")
    for outsider in outsiders {
      _ = outsider.put("/swaps/{swap}/cap", `{"cap":2}`)
      _ = Quilter { id: 0, client: outsider }.check_in(swap, [block], "arrived")
      _ = outsider.delete("/swaps/{swap}/blocks/{block}")
      _ = outsider.delete("/swaps/{swap}/members/{ann.id}")
    }
  })
}
