// What the routes show after another program has written to the tables. database.tests tries each
// of the database's rules by itself.
import sql
import /src/main { with_server }
import ./helpers/client { Quilter }
import ./helpers/direct { is_committed }
import ./helpers/replies { Envelope, Member, items }
import ./helpers/setup { Gathering, add_member, add_quilter, gather }

with main

fn save_name(swap: Int, id: Int) -> sql.Statement {
  "insert into name_at_close values ({swap}, {id}, 'Cy')"
}

fn expect_just_these_members(host: Quilter, swap: Int, ids: [Int]) {
  listed = items<Member>(host.members(swap))
  packed = items<Envelope>(host.envelopes(swap))
  expect listed.map(member => member.id) == ids and packed.map(one => one.member.id) == ids
}

test "a saved name can't add someone to a closed swap" {
  with_server(() => {
    Gathering { swap, host, members } = gather(1, [1, 1])
    cy = add_quilter("Cy")
    expect host.close(swap).status() == 200
    for id in [cy.id, 999999] { expect not is_committed([save_name(swap, id)]) }

    expect_just_these_members(host, swap, members.map(member => member.id))
    expect host.client.get("/swaps/{swap}/envelopes/{cy.id}").status() == 404
  })
}

test "a saved name can't keep someone from joining an open swap" {
  with_server(() => {
    Gathering { swap, host, members } = gather(1, [1, 1])
    (ann, bo, cy) = (members[0], members[1], add_quilter("Cy"))
    expect not is_committed([save_name(swap, cy.id)])

    expect cy.join(swap).status() == 204 and host.close(swap).status() == 200
    expect host.envelope_ids(swap)
      == [(bo.block_ids(swap), []), (ann.block_ids(swap), []), ([], [])]
  })
}

// The host is account 2, Ann and Bo are 3 and 4, and there's no 5.
type AccountId = Int where 2 <= it <= 5

type Write =
  | add_member(AccountId)
  | move_member(AccountId, AccountId)
  | delete_member(AccountId)
  | add_name(AccountId)
  | move_name(AccountId, AccountId)
  | delete_name(AccountId)
  | move_account(AccountId, AccountId)
  | delete_account(AccountId)
  | reopen
  | check_rules_early

type Writes = List<Write> where 1 <= it.size <= 3
type Transactions = List<Writes> where it.size <= 8

// The host's account is left alone, since it's needed to look in the envelopes.
fn Write.statement(self) -> sql.Statement {
  match self {
    :add_member(id) => "insert into member values (1, {id})"
    :move_member(id, to) => "update member set account_id = {to} where account_id = {id}"
    :delete_member(id) => "delete from member where account_id = {id}"
    :add_name(id) => save_name(1, id)
    :move_name(id, to) => "update name_at_close set account_id = {to} where account_id = {id}"
    :delete_name(id) => "delete from name_at_close where account_id = {id}"
    :move_account(id, to) => "update account set id = {to} where id = {id} and name <> 'host'"
    :delete_account(id) => "delete from account where id = {id} and name <> 'host'"
    :reopen => "update swap set closed_at = null"
    :check_rules_early => "set constraints all immediate"
  }
}

test "whatever rows are written, the envelopes are for the members at the close" (
  transactions: Transactions,
) {
  set_time_limit(5m)
  with_server(() => {
    Gathering { swap, host, members: _ } = gather(1, [0, 0])
    for writes in transactions { _ = is_committed(writes.map(Write.statement)) }
    members = items<Member>(host.members(swap))
    expect host.close(swap).status() == 200

    for writes in transactions {
      _ = is_committed(writes.map(Write.statement))
      expect_just_these_members(host, swap, members.map(member => member.id))
    }
  })
}
