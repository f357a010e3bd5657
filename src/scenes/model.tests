// Sends generated requests to the server, and compares each answer with a plain model of a swap.
// The model uses none of the program's code, and looks for a deal by brute force.
import json
import server/scenarios { Reply }
import /src/main { with_server }
import ./helpers/client { Quilter }
import ./helpers/fairness { expect_fair_envelopes }
import ./helpers/replies { Block, Envelope, Extra, Member, Previewed, Waiting, is_conflict, items }
import ./helpers/setup { add_quilter, admin, descriptions }

with main

// A position in the list of people, who are the host, Ann, Bo and Cy.
type Person = Int where 0 <= it <= 3

const the_host: Person = 0

type Few = Int where 1 <= it <= 3
type NameNumber = Int where 0 <= it <= 9
type Status = expected | arrived | set_aside

type Action =
  | join(Person)
  | remove(Person, Person)
  | register(Person, Few)
  | withdraw(Person, Person)  // The oldest of the second one's blocks.
  | set_cap(Person, Few)
  | check_in(Person, Person, Few, Status)  // Up to that many of the second one's oldest blocks.
  | rename(Person?, Person, NameNumber)    // By staff, if the first is none.
  | preview(Person)
  | close(Person, Bool)  // Whether to go without the expected blocks.

type Actions = List<Action> where it.size <= 12

data ModelBlock { id: Int, maker: Int, status: Status }

data Model {
  cap: Int,
  check_in: Bool,
  names: List<Text>,  // What each person goes by in this swap.
  members: Set<Int> = Set(),
  blocks: List<ModelBlock> = [],
  is_closed: Bool = false,
}

fn Model.count(self, member: Int, status: Status) -> Int {
  @blocks.count(block => block.maker == member and block.status == status)
}

fn Model.has_deal(self) -> Bool {
  Model { ..copy self, blocks: @blocks.filter(block => block.status == :arrived) }.can_finish([])
}

// Tries every envelope for each block in turn. `dealt` has the recipients of the first blocks.
fn Model.can_finish(self, dealt: [Int]) -> Bool {
  if dealt.size == @blocks.size { return true }
  maker = @blocks[dealt.size].maker
  for owner in @members {
    var held = 0, from_maker = 0
    for at, recipient in dealt {
      if recipient == owner { held += 1 }
      if recipient == owner and @blocks[at].maker == maker { from_maker += 1 }
    }

    // One maker's blocks go to owners in rising order, since the other orders are the same deal.
    is_repeat =
      dealt.last() is some(last) and @blocks[dealt.size - 1].maker == maker and owner < last
    if not is_repeat
        and owner != maker
        and from_maker < @cap
        and held < @blocks.count(block => block.maker == owner)
        and @can_finish(dealt + [owner]) {
      return true
    }
  }

  false
}

fn Model.preview(self, people: [Quilter]) -> Previewed {
  members = @members.keys().sorted()
  var left = copy self
  while not left.has_deal() {
    most = members.max_by(who => (left.count(who, :arrived), who)) else panic("someone sent some")
    at = left.blocks.find_last_where(block => block.maker == most and block.status == :arrived)
    left.blocks[at else panic("they have the most")].status = :set_aside
  }

  surplus = left.blocks.filter(block => not @blocks.has(block))
  caps = List.filled_by(1 + @blocks.size, below => 1 + below)
  Previewed {
    has_deal: @has_deal(),
    least_cap: caps.first_where(cap => Model { ..copy self, cap }.has_deal()),
    waiting_for: members
      .map(who => Waiting { member_id: people[who].id, count: @count(who, :expected) })
      .filter(waiting => waiting.count > 0),
    surplus: members
      .map(who => Extra { member_id: people[who].id, block_ids: ids_of(surplus, who) })
      .filter(extra => not extra.block_ids.is_empty()),
  }
}

fn ids_of(blocks: [ModelBlock], maker: Int) -> List<Int> {
  blocks.filter(block => block.maker == maker).map(block => block.id)
}

fn Model.is_held_from(self, who: Int, block: ModelBlock) -> Bool {
  @check_in and who != the_host and block.status != :expected
}

// Sends the action, expects the status that the rules give it, and makes the same change here.
fn Model.act(edit self, action: Action, people: [Quilter], swap: Int) {
  match action {
    :join(who) => {
      expect people[who].join(swap).status() == if @is_closed { 409 } else { 204 }
      if not @is_closed { @members.add(who) }
    }
    :remove(who, member) => {
      is_held = @blocks.any(block => block.maker == member and @is_held_from(who, block))
      if_open = if not @members.has(member) { 404 } else if is_held { 409 } else { 204 }
      status = @status(who == member or who == the_host, if_open)
      expect people[who].remove(swap, people[member]).status() == status
      if status == 204 {
        _ = @members.swap_remove(member)
        @blocks.retain(block => block.maker != member)
      }
    }
    :register(who, count) => {
      reply = people[who].register(swap, descriptions("a", count))
      expect reply.status() == @status(true, if @members.has(who) { 201 } else { 403 })
      if reply.status() != 201 { return }
      status: Status = if @check_in { :expected } else { :arrived }
      for at in 0..count {
        @blocks.push(ModelBlock { id: reply.int_at("blocks.{at}.id"), maker: who, status })
      }

      @blocks.sort_by(block => block.maker)
    }
    :withdraw(who, maker) => {
      at = @blocks.find_where(block => block.maker == maker) else return
      if_theirs = if @is_held_from(who, @blocks[at]) { 409 } else { 204 }
      status = @status(true, if who == maker or who == the_host { if_theirs } else { 404 })
      expect people[who].withdraw(swap, @blocks[at].id).status() == status
      if status == 204 { _ = @blocks.remove(at) }
    }
    :set_cap(who, cap) => {
      status = @status(who == the_host, 200)
      expect people[who].set_cap(swap, cap).status() == status
      if status == 200 { @cap = cap }
    }
    :check_in(who, maker, count, marked) => {
      ids = ids_of(@blocks, maker)
      chosen = ids.first_items(count)
      status = if chosen.is_empty() { 400 } else { @status(who == the_host, 200) }
      expect people[who].check_in(swap, chosen, marked.name).status() == status
      for edit block in @blocks {
        if status == 200 and chosen.has(block.id) { block.status = marked }
      }
    }
    :rename(by, renamed, number) => {
      (caller, name) = (if by is some(who) { copy people[who] } else { admin() }, "name {number}")
      is_allowed = by is none or by == some(renamed)
      expect caller.rename(people[renamed].id, name).status() == if is_allowed { 200 } else { 403 }
      if is_allowed and not @is_closed { @names[renamed] = name }
    }
    :preview(who) => {
      reply = people[who].preview(swap)
      expect reply.status() == @status(who == the_host, 200)
      if reply.status() == 200 { expect reply.body == json.encode(@preview(people)) }
    }
    :close(who, without_expected) => {
      reply = people[who].client.post("/swaps/{swap}/close?without_expected={without_expected}", "")
      must_wait = not without_expected and @blocks.any(block => block.status == :expected)
      if who != the_host {
        expect reply.status() == 403
      } else if must_wait and not @is_closed {
        expect is_conflict(reply, "blocks_expected")
      } else if not @has_deal() {
        expect is_conflict(reply, "no_deal")
      } else {
        expect reply.status() == 200
        @is_closed = true
      }
    }
  }
}

fn Model.status(self, is_allowed: Bool, if_open: Int) -> Int {
  if not is_allowed { 403 } else if @is_closed { 409 } else { if_open }
}

fn Model.expect_shown(self, people: [Quilter], swap: Int) {
  host = people[the_host]
  expect host.sees_open(swap) != @is_closed
  expect host.client.get("/swaps/{swap}").int_at("cap") == @cap

  members = items<Member>(host.members(swap))
  expect members == @members.keys().sorted().map(who => Member {
    id: people[who].id,
    name: @names[who],
    blocks_sent: @count(who, :arrived),
    blocks_expected: @count(who, :expected),
    blocks_set_aside: @count(who, :set_aside),
  })

  blocks = items<Block>(host.blocks(swap))
  expect blocks.map(block => (block.id, block.maker_id, block.status[..]))
    == @blocks.map(block => (block.id, people[block.maker].id, block.status.name))
}

fn Model.expect_labeled(self, people: [Quilter], envelopes: Reply) {
  names = Map.of(@members.keys(), who => (people[who].id, copy @names[who]))
  for envelope in items<Envelope>(envelopes) {
    expect names.get(envelope.member.id) == some(envelope.member.name)
    expect envelope.blocks.all(block => names.get(block.maker_id) == some(block.maker_name))
  }
}

// Each run ends with a close and the same actions again, so both open and closed swaps get them.
fn expect_as_modeled(check_in: Bool, opening: [Action], actions: Actions) {
  with_server(() => {
    names: List<Text> = ["host", "ann", "bo", "cy"]
    people = names.map(name => add_quilter(name))
    host = people[the_host]
    swap = (if check_in { host.add_check_in_swap(2) } else { host.add_swap(2) }).int_at("id")
    var model = Model { cap: 2, check_in, names }, envelopes: Text? = none
    closing: List<Action> = [:preview(the_host), :close(the_host, false), :close(the_host, true)]

    // Repeating the actions only repeats their names, so this one comes only after the close.
    renaming: List<Action> = [:rename(none, 1, 0)]
    for action in opening + actions + closing + renaming + actions + closing {
      model.act(action, people, swap)
      model.expect_shown(people, swap)
      if not model.is_closed { continue }

      shown = host.envelopes(swap)
      if envelopes is none {
        expect_fair_envelopes(host, swap)
        model.expect_labeled(people, shown)
        envelopes = shown.body
      }

      expect envelopes == some(shown.body)
    }
  })
}

fn two_batches(first: Few, second: Few) -> List<Action> {
  [:join(1), :join(2), :register(1, first), :register(2, second)]
}

test "the server agrees with a plain model of a swap" (first: Few, second: Few, actions: Actions) {
  set_time_limit(5m)
  expect_as_modeled(false, two_batches(first, second), actions)
}

test "the server agrees with a plain model of a check-in swap" (
  first: Few,
  second: Few,
  actions: Actions,
) {
  set_time_limit(5m)
  arrivals: List<Action> = [
    :check_in(the_host, 1, first, :arrived),
    :check_in(the_host, 2, second, :arrived),
  ]
  expect_as_modeled(true, two_batches(3, 3) + arrivals, actions)
}
