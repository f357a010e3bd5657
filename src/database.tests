// These write straight to the tables, as a route with a bug or another program might.
import fake_net
import sql
import server/test_db

with fake_net.Network = test_db.network(),
  Net = fake_net.FakeNet {},
  test_db.TestDb = test_db.new(Migrations.steps)

// Members 2, 3 and 4 each send two blocks to a swap with a cap of 1. Block 21 is member 2's first.
fn open_swap() -> List<sql.Statement> {
  [
    "insert into account (id, name, role) select id, 'n', 'quilter' from generate_series(2, 4) id",
    "insert into swap (id, host_id, name, cap) values (1, 1, 'Stars', 1)",
    "insert into member select 1, id from generate_series(2, 4) id",
    "insert into block select id, 1, id / 10, 'Star' from unnest(array[21, 22, 31, 32, 41, 42]) id",
  ]
}

fn close() -> sql.Statement { "update swap set closed_at = now()" }

// Gives the blocks, in order, to these members.
fn deal_to(recipients: [Int]) -> sql.Statement {
  """
    insert into allocation
    select id, 1, id / 10, recipient
    from unnest(array[21, 22, 31, 32, 41, 42], {recipients}::bigint[]) as dealt (id, recipient)
    where recipient is not null
    """
}

fn fair_deal() -> sql.Statement { deal_to([3, 4, 2, 4, 2, 3]) }

// Runs each list as a transaction, and returns why the first to be refused was.
fn refusal(transactions: [List<sql.Statement>]) -> Text? {
  test_db.connect(connection => with db.Pool = db.new_pool(), db.Db = connection {
    for statements in transactions {
      db.transaction(tx => {
        for statement in statements { tx.execute(statement) }
      }) catch e {
        return some("{e.detail()}")
      }
    }

    none
  })
}

fn is_refused_by(rule: Str, transactions: [List<sql.Statement>]) -> Bool {
  refusal(transactions) is some(why) and why.contains(rule)
}

test "a fair deal is accepted" {
  expect refusal([open_swap(), [fair_deal(), close()]]) is none
}

test "an unfair deal is refused" {
  cases: List<(Text, List<Int>)> = [
    ("not_their_own", [2, 3, 3, 4, 4, 2]),
    ("within_cap", [3, 3, 4, 4, 2, 2]),
    ("dealt_exactly_when_closed", [3, 4, 2, 4, 2]),
    ("dealt_exactly_when_closed", []),
  ]
  (rule, recipients) = each(cases)
  expect is_refused_by(rule, [open_swap(), [deal_to(recipients), close()]])
}

test "nothing is dealt in an open swap" {
  expect is_refused_by("dealt_exactly_when_closed", [open_swap(), [fair_deal()]])
}

test "a closed swap can't be opened, added to or dealt again" {
  cases: List<(Text, List<sql.Statement>)> = [
    ("closed_swap_is_final", ["update swap set cap = 2"]),
    ("block_is_never_edited", ["update block set description = 'Other'"]),
    ("allocation_is_never_edited", ["update allocation set recipient_id = recipient_id"]),
    ("allocation_is_never_deleted", ["delete from allocation", fair_deal()]),
    (
      "block_joins_open_swap",
      [
        "insert into account (id, name, role) values (5, 'n', 'quilter'), (6, 'n', 'quilter')",
        "insert into member values (1, 5), (1, 6)",
        "insert into block values (51, 1, 5, 'Late'), (61, 1, 6, 'Late')",
        "insert into allocation values (51, 1, 5, 6), (61, 1, 6, 5)",
      ],
    ),
  ]
  at = each(0..cases.size)
  expect is_refused_by(cases[at].0, [open_swap(), [fair_deal(), close()], cases[at].1])
}

test "an account hosts at most 10,000 swaps" {
  set_time_limit(120s)
  most: sql.Statement =
    "insert into swap (host_id, name, cap) select 1, 'Stars', 1 from generate_series(1, 10000)"
  expect refusal([[most]]) is none
  expect is_refused_by("10,000 swaps", [
    ["insert into swap (host_id, name, cap) values (1, 'a', 1)"],
  ])
}
