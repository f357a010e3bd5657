// These tests run the real server beside an empty database, on a simulated network and clock.
import json
import sql
import tasks
import server/access_test { Customer }
import server/db { Schema }
import server/scenarios { Reply, anonymous, wait }
import server/test_db
import server/two_worlds
import ./scenes/helpers/client { Quilter, valid_body }
import ./scenes/helpers/direct { keep_busy }
import ./scenes/helpers/fairness { expect_fair_envelopes }
import ./scenes/helpers/replies {
  Block, Envelope, Extra, Member, Previewed, Waiting, is_conflict, items,
}
import ./scenes/helpers/setup {
  Gathering, add_member, add_quilter, admin, batch, gather, with_new_token,
}

with main

// ## A plain model

// A position in the list of people, who are the host, Ann, Bo and Cy.
type Person = Int where 0 <= it <= 3

const the_host: Person = 0

type Few = Int where 1 <= it <= 3
type NameNumber = Int where 0 <= it <= 9
type Status = expected | arrived | set_aside

type Action =
  | join(Person)
  | remove(Person, Person)
  | register(Person, Few)
  | withdraw(Person, Person)  // The oldest of the second one's blocks.
  | set_cap(Person, Few)
  | check_in(Person, Person, Few, Status)  // Up to that many of the second one's oldest blocks.
  | rename(Person?, Person, NameNumber)    // By staff, if the first is none.
  | preview(Person)
  | close(Person, Bool)  // Whether to go without the expected blocks.

type Actions = List<Action> where it.size <= 12

data ModelBlock { id: Int, maker: Int, status: Status }

data Model {
  cap: Int,
  check_in: Bool,
  names: List<Text>,  // What each person goes by in this swap.
  members: Set<Int> = Set(),
  blocks: List<ModelBlock> = [],
  is_closed: Bool = false,
}

fn Model.count(self, member: Int, status: Status) -> Int {
  @blocks.count(block => block.maker == member and block.status == status)
}

fn Model.has_deal(self) -> Bool {
  Model { ..copy self, blocks: @blocks.filter(block => block.status == :arrived) }.can_finish([])
}

// Tries every envelope for each block in turn. `dealt` has the recipients of the first blocks.
fn Model.can_finish(self, dealt: [Int]) -> Bool {
  if dealt.size == @blocks.size { return true }
  maker = @blocks[dealt.size].maker
  for owner in @members {
    var held = 0, from_maker = 0
    for at, recipient in dealt {
      if recipient == owner { held += 1 }
      if recipient == owner and @blocks[at].maker == maker { from_maker += 1 }
    }

    // One maker's blocks go to owners in rising order, since the other orders are the same deal.
    is_repeat =
      dealt.last() is some(last) and @blocks[dealt.size - 1].maker == maker and owner < last
    if not is_repeat
        and owner != maker
        and from_maker < @cap
        and held < @blocks.count(block => block.maker == owner)
        and @can_finish(dealt + [owner]) {
      return true
    }
  }

  false
}

fn Model.preview(self, people: [Quilter]) -> Previewed {
  members = @members.keys().sorted()
  var left = copy self
  while not left.has_deal() {
    most = members.max_by(who => (left.count(who, :arrived), who)) else panic("someone sent some")
    at = left.blocks.find_last_where(block => block.maker == most and block.status == :arrived)
    left.blocks[at else panic("they have the most")].status = :set_aside
  }

  surplus = left.blocks.filter(block => not @blocks.has(block))
  caps = List.filled_by(1 + @blocks.size, below => 1 + below)
  Previewed {
    has_deal: @has_deal(),
    least_cap: caps.first_where(cap => Model { ..copy self, cap }.has_deal()),
    waiting_for: members
      .map(who => Waiting { member_id: people[who].id, count: @count(who, :expected) })
      .filter(waiting => waiting.count > 0),
    surplus: members
      .map(who => Extra { member_id: people[who].id, block_ids: ids_of(surplus, who) })
      .filter(extra => not extra.block_ids.is_empty()),
  }
}

fn ids_of(blocks: [ModelBlock], maker: Int) -> List<Int> {
  blocks.filter(block => block.maker == maker).map(block => block.id)
}

fn Model.is_held_from(self, who: Int, block: ModelBlock) -> Bool {
  @check_in and who != the_host and block.status != :expected
}

// Sends the action, expects the status that the rules give it, and makes the same change here.
fn Model.act(edit self, action: Action, people: [Quilter], swap: Int) {
  match action {
    :join(who) => {
      expect people[who].join(swap).status() == if @is_closed { 409 } else { 204 }
      if not @is_closed { @members.add(who) }
    }
    :remove(who, member) => {
      is_held = @blocks.any(block => block.maker == member and @is_held_from(who, block))
      if_open = if not @members.has(member) { 404 } else if is_held { 409 } else { 204 }
      status = @status(who == member or who == the_host, if_open)
      expect people[who].remove(swap, people[member]).status() == status
      if status == 204 {
        _ = @members.swap_remove(member)
        @blocks.retain(block => block.maker != member)
      }
    }
    :register(who, count) => {
      reply = people[who].register(swap, batch("a", count))
      expect reply.status() == @status(true, if @members.has(who) { 201 } else { 403 })
      if reply.status() != 201 { return }
      status: Status = if @check_in { :expected } else { :arrived }
      for at in 0..count {
        @blocks.push(ModelBlock { id: reply.int_at("blocks.{at}.id"), maker: who, status })
      }

      @blocks.sort_by(block => block.maker)
    }
    :withdraw(who, maker) => {
      at = @blocks.find_where(block => block.maker == maker) else return
      if_theirs = if @is_held_from(who, @blocks[at]) { 409 } else { 204 }
      status = @status(true, if who == maker or who == the_host { if_theirs } else { 404 })
      expect people[who].withdraw(swap, @blocks[at].id).status() == status
      if status == 204 { _ = @blocks.remove(at) }
    }
    :set_cap(who, cap) => {
      status = @status(who == the_host, 200)
      expect people[who].set_cap(swap, cap).status() == status
      if status == 200 { @cap = cap }
    }
    :check_in(who, maker, count, marked) => {
      ids = ids_of(@blocks, maker)
      chosen = ids.first_items(count)
      status = if chosen.is_empty() { 400 } else { @status(who == the_host, 200) }
      expect people[who].check_in(swap, chosen, marked.name).status() == status
      for edit block in @blocks {
        if status == 200 and chosen.has(block.id) { block.status = marked }
      }
    }
    :rename(by, renamed, number) => {
      (caller, name) = (if by is some(who) { copy people[who] } else { admin() }, "name {number}")
      is_allowed = by is none or by == some(renamed)
      expect caller.rename(people[renamed].id, name).status() == if is_allowed { 200 } else { 403 }
      if is_allowed and not @is_closed { @names[renamed] = name }
    }
    :preview(who) => {
      reply = people[who].preview(swap)
      expect reply.status() == @status(who == the_host, 200)
      if reply.status() == 200 { expect reply.body == json.encode(@preview(people)) }
    }
    :close(who, without_expected) => {
      reply = people[who].client.post("/swaps/{swap}/close?without_expected={without_expected}", "")
      must_wait = not without_expected and @blocks.any(block => block.status == :expected)
      if who != the_host {
        expect reply.status() == 403
      } else if must_wait and not @is_closed {
        expect is_conflict(reply, "blocks_expected")
      } else if not @has_deal() {
        expect is_conflict(reply, "no_deal")
      } else {
        expect reply.status() == 200
        @is_closed = true
      }
    }
  }
}

fn Model.status(self, is_allowed: Bool, if_open: Int) -> Int {
  if not is_allowed { 403 } else if @is_closed { 409 } else { if_open }
}

fn Model.expect_shown(self, people: [Quilter], swap: Int) {
  host = people[the_host]
  expect host.sees_open(swap) != @is_closed
  expect host.client.get("/swaps/{swap}").int_at("cap") == @cap

  members = items<Member>(host.members(swap))
  expect members == @members.keys().sorted().map(who => Member {
    id: people[who].id,
    name: @names[who],
    blocks_sent: @count(who, :arrived),
    blocks_expected: @count(who, :expected),
    blocks_set_aside: @count(who, :set_aside),
  })

  blocks = items<Block>(host.blocks(swap))
  expect blocks.map(block => (block.id, block.maker_id, block.status[..]))
    == @blocks.map(block => (block.id, people[block.maker].id, block.status.name))
}

fn Model.expect_labeled(self, people: [Quilter], envelopes: Reply) {
  names = Map.of(@members.keys(), who => (people[who].id, copy @names[who]))
  for envelope in items<Envelope>(envelopes) {
    expect names.get(envelope.member.id) == some(envelope.member.name)
    expect envelope.blocks.all(block => names.get(block.maker_id) == some(block.maker_name))
  }
}

// Each run ends with a close and the same actions again, so both open and closed swaps get them.
fn expect_as_modeled(check_in: Bool, opening: [Action], actions: Actions) {
  with_server(() => {
    names: List<Text> = ["host", "ann", "bo", "cy"]
    people = names.map(name => add_quilter(name))
    host = people[the_host]
    swap = (if check_in { host.add_check_in_swap(2) } else { host.add_swap(2) }).int_at("id")
    var model = Model { cap: 2, check_in, names }, envelopes: Text? = none
    closing: List<Action> = [:preview(the_host), :close(the_host, false), :close(the_host, true)]

    // Repeating the actions only repeats their names, so this one comes only after the close.
    renaming: List<Action> = [:rename(none, 1, 0)]
    for action in opening + actions + closing + renaming + actions + closing {
      model.act(action, people, swap)
      model.expect_shown(people, swap)
      if not model.is_closed { continue }

      shown = host.envelopes(swap)
      if envelopes is none {
        expect_fair_envelopes(host, swap)
        model.expect_labeled(people, shown)
        envelopes = shown.body
      }

      expect envelopes == some(shown.body)
    }
  })
}

fn two_batches(first: Few, second: Few) -> List<Action> {
  [:join(1), :join(2), :register(1, first), :register(2, second)]
}

test "the server agrees with a plain model of a swap" (first: Few, second: Few, actions: Actions) {
  set_time_limit(5m)
  expect_as_modeled(false, two_batches(first, second), actions)
}

test "the server agrees with a plain model of a check-in swap" (
  first: Few,
  second: Few,
  actions: Actions,
) {
  set_time_limit(5m)
  arrivals: List<Action> = [
    :check_in(the_host, 1, first, :arrived),
    :check_in(the_host, 2, second, :arrived),
  ]
  expect_as_modeled(true, two_batches(3, 3) + arrivals, actions)
}

// ## Replaced tokens

// The server signs a request in when its headers arrive, and only again if its body takes over 3 s.
fn Quilter.call_as_token_ends(self, method: Str, path: Str, body: Str) -> Reply {
  replies = tasks.map([true, false], is_slow => {
    if is_slow { return @client.with_slow_body(2s).call(method, path, body) }
    wait(1s)
    admin().issue_token(@id)
  })

  expect replies[1].status() == 201
  replies[0]
}

test "a stolen staff token can't get itself a new one once it's been replaced" {
  with_server(() => {
    thief = add_quilter("stolen", "staff")
    expect thief.call_as_token_ends("POST", "/accounts/{thief.id}/token", `{        }`).status()
      == 401
  })
}

test "no route makes a change whose token was replaced on the way" {
  set_time_limit(120s)
  with_server(() => {
    id = add_quilter("stolen", "staff").id
    _ = gather(1, [1, 1])
    routes = scenarios.served_routes().filter(((method, _)) => method != "GET")
    expect not routes.is_empty()

    var served = List<Text>()
    for (method, pattern) in routes {
      thief = with_new_token("stolen", id)
      path = scenarios.fill_in_path(pattern, ["1"])[0]
      reply = thief.call_as_token_ends(method, path, valid_body(pattern))
      if reply.status() != 401 { served.push("{method} {pattern}") }
    }

    expect served == []
  })
}

test "a change that's waiting for its swap isn't saved after its token is replaced" {
  with_server(() => {
    Gathering { swap, host, members } = gather(1, [0])
    counts = tasks.map_index(3, step => {
      wait(1s * step)
      match step {
        0 => keep_busy(swap, 5s)
        1 => _ = members[0].register(swap, ["Late"])
        else => _ = with_new_token("Ann", members[0].id)
      }

      host.blocks(swap).int_at("items.size")
    })

    expect host.blocks(swap).int_at("items.size") == counts[2]
  })
}

// ## Crowding

// Sends more requests than the server has connections while the swap is busy, and returns how long
// the host of another swap then waits.
fn delay_to_others(busy_swap: Int, request: concurrent fn() -> Reply) -> Duration {
  other = add_quilter("other")
  other_swap = other.add_swap(1).int_at("id")
  times = tasks.map_index(3, step => {
    wait(1s * step)
    began = Clock.monotonic()
    match step {
      0 => keep_busy(busy_swap, 8s)
      1 => expect tasks.map_index(20, _ => request().status()).all(status => status <= 409)
      else => expect other.close(other_swap).status() == 200
    }

    Clock.monotonic() - began
  })

  times[2]
}

test "a host who sends many closes at once doesn't hold up another swap" {
  with_server(() => {
    Gathering { swap, host, members: _ } = gather(1, [2, 2])
    expect delay_to_others(swap, () => host.close(swap)) < 1s
  })
}

test "no route lets one caller hold up another swap" {
  set_time_limit(5m)
  with_server(() => {
    _ = gather(1, [1, 1])
    stranger = add_quilter("stranger").client
    for (method, pattern) in scenarios.served_routes() {
      path = scenarios.fill_in_path(pattern, ["1"])[0]
      expect delay_to_others(1, () => stranger.call(method, path, valid_body(pattern))) < 1s
    }
  })
}

test "unfinished requests get their own token's next one a 429, but not a new token's" {
  with_server(() => {
    ann = add_quilter("ann")
    slow = Quilter { id: ann.id, client: ann.client.with_slow_body(40s) }
    _ = tasks.map_index(5, at => {
      if at < 4 {
        _ = slow.add_swap(1)
        return
      }

      wait(1s)
      expect ann.add_swap(1).status() == 429
      expect with_new_token("ann", ann.id).client.get("/swaps").int_at("items.size") == 0
    })
  })
}

// ## Access

// The test knows a row by its id, so no two tables here use the same ones.
fn with_distinct_ids(scene: fn()) {
  restarts: List<Sql> = [
    "alter sequence swap_id_seq restart 100000",
    "alter sequence block_id_seq restart 200000",
  ]
  with_server_after(database.Migrations.steps, restarts, scene)
}

fn set_up_guild(name: Str) -> Customer {
  host = add_quilter(name)
  (open, closed) = (host.add_swap(2).int_at("id"), host.add_swap(2).int_at("id"))
  members = [add_member(closed, "{name} one", 2), add_member(closed, "{name} two", 2)]
  for member in members {
    _ = (member.join(open), member.register(open, batch("{name} {member.id}", 2)))
  }

  _ = host.set_cap(open, 3)
  spare = members[0].register(open, ["{name}'s spare"]).int_at("blocks.0.id")
  _ = host.check_in(open, [spare], "expected")
  _ = members[0].withdraw(open, spare)
  _ = host.close(closed)
  _ = host.rename(host.id, "{name} the host")
  _ = host.client.get("/swaps/{closed}/envelopes/{members[0].id}")
  (one, two) = (members[0], members[1])
  Customer {
    people: [host.client, one.client, two.client],
    staff: [admin().client],
    staff_only: ["/accounts", "/accounts/:id/token"],
    refused: [
      (one.client, "/swaps/:swap_id/cap"),
      (one.client, "/swaps/:swap_id/check-in"),
      (one.client, "/swaps/:swap_id/preview"),
      (one.client, "/swaps/:swap_id/close"),
      (one.client, "/swaps/:swap_id/envelopes/*"),
    ],
    never_changes: [
      ([host.client, one.client], "select account::text from account where id = {two.id}"),
      ([one.client], "select id, role, token_hash::text from account where id = {one.id}"),
      ([one.client, admin().client], "select * from swap where host_id = {host.id}"),
      ([one.client, admin().client], "select * from block where maker_id = {two.id}"),
      ([one.client, admin().client], "select * from member where account_id = {two.id}"),
      ([host.client, one.client, admin().client], "select * from swap where id = {closed}"),
      ([host.client, one.client, admin().client], "select * from member where swap_id = {closed}"),
      ([host.client, one.client, admin().client], "select * from block where swap_id = {closed}"),
      (
        [host.client, one.client, admin().client],
        "select * from allocation where swap_id = {closed}",
      ),
      (
        [host.client, one.client, admin().client],
        "select * from name_at_close where swap_id = {closed}",
      ),
    ],
    never_sees: [
      ([one.client, admin().client], "select description from block where maker_id = {two.id}"),
    ],
  }
}

// This finds each route by itself, and fails if one swap's people can see or change another's data.
test "each route keeps swaps apart" {
  set_time_limit(5m)
  access_test.run(
    with_distinct_ids,
    set_up_guild,
    [
      :shared_reply("GET /swaps"),
      :shared_input("GET /swaps/:swap_id", "swap_id"),
      :shared_input("POST /swaps/:swap_id/members", "swap_id"),
      :grants_access("POST /swaps/:swap_id/members"),
    ],
    read_rows: test_db.rows,
  )
}

// The members are told how many blocks each has sent, but not what they are.
test "only its maker and the host can tell what a block is, even once it's dealt" {
  set_time_limit(5m)
  is_closed = each(false, true)
  two_worlds.run(with_server, worlds => {
    Gathering { swap, host, members } = gather(1, [0, 1])
    (ann, bo, stranger) = (members[0], members[1], add_quilter("stranger"))
    outsiders = [bo.client, stranger.client, admin().client, anonymous()]
    added = worlds.secretly_either(
      owner: host.client,
      outsiders,
      () => ann.register(swap, ["Ohio Star"]),
      () => ann.register(swap, ["Drunkard's Path"]),
    )
    if is_closed { expect host.close(swap).status() == 200 }

    // The test can't make these up by itself.
    block = added.int_at("blocks.0.id")
    for outsider in outsiders {
      _ = outsider.put("/swaps/{swap}/cap", `{"cap":2}`)
      _ = Quilter { id: 0, client: outsider }.check_in(swap, [block], "arrived")
      _ = outsider.delete("/swaps/{swap}/blocks/{block}")
      _ = outsider.delete("/swaps/{swap}/members/{ann.id}")
    }
  })
}
