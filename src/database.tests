// These write straight to the tables, as a route with a bug or another program might.
import fake_net
import sql
import tasks
import server/test_db

with fake_net.Network = test_db.network(),
  Net = fake_net.FakeNet {},
  test_db.TestDb = test_db.new(Migrations.steps)

// Members 2, 3 and 4 each send two blocks to a swap with a cap of 1. Block 21 is member 2's first.
// Members 5 and 6 send nothing, and account 7 hasn't joined.
fn open_swap() -> List<sql.Statement> {
  [
    "insert into account (id, name, role) select id, 'n', 'quilter' from generate_series(2, 7) id",
    "insert into swap (id, host_id, name, cap) values (1, 1, 'Stars', 1)",
    "insert into member select 1, id from generate_series(2, 6) id",
    "insert into block select id, 1, id / 10, 'Star' from unnest(array[21, 22, 31, 32, 41, 42]) id",
  ]
}

fn close() -> sql.Statement {
  """
    with named as (insert into name_at_close select swap_id, account_id, 'n' from member)
    update swap set closed_at = now()
    """
}

// Gives the blocks, in order, to these members.
fn deal_to(recipients: [Int]) -> sql.Statement {
  """
    insert into allocation
    select id, 1, id / 10, recipient
    from unnest(array[21, 22, 31, 32, 41, 42], {recipients}::bigint[]) as dealt (id, recipient)
    where recipient is not null
    """
}

fn fair_deal() -> sql.Statement { deal_to([3, 4, 2, 4, 2, 3]) }

// Runs each list as a transaction, and returns why the first to be refused was.
fn refusal(transactions: [List<sql.Statement>]) -> Text? {
  test_db.connect(connection => with db.Pool = db.new_pool(), db.Db = connection {
    for statements in transactions {
      db.transaction(tx => {
        for statement in statements { tx.execute(statement) }
      }) catch e {
        return some("{e.detail()}")
      }
    }

    none
  })
}

fn is_refused_by(rule: Str, transactions: [List<sql.Statement>]) -> Bool {
  refusal(transactions) is some(why) and why.contains(rule)
}

const source: Str = embed "database.stet"

// server/db_rules makes a function for each of its rules, and the rest are check constraints.
test "the list at the top of database.stet has just the rules in force" {
  listed = source.lines().filter_map(line => line.strip_prefix("// - ")?.cut(':').0)
  in_force = test_db.connect(connection => with db.Pool = db.new_pool(), db.Db = connection {
    db.all<Text>("""
      select replace(proname, 'st_rule_', '') from pg_proc where starts_with(proname, 'st_rule_')
      union all
      select conname::text from pg_constraint
      where contype = 'c' and connamespace = current_schema()::regnamespace
      """)
  })

  expect listed.sorted().join(" ") == in_force.sorted().join(" ")
}

test "a fair deal is accepted" {
  expect refusal([open_swap(), [fair_deal(), close()]]) is none
}

test "an unfair deal is refused" {
  cases: List<(Text, List<Int>)> = [
    ("not_their_own", [2, 3, 3, 4, 4, 2]),
    ("within_cap", [3, 3, 4, 4, 2, 2]),
    ("each_dealt_as_many_as_arrived", [3, 4, 2, 4, 2]),
    ("each_dealt_as_many_as_arrived", [3, 4, 2, 4, 2, 5]),
    ("each_dealt_as_many_as_arrived", []),
  ]
  (rule, recipients) = each(cases)
  expect is_refused_by(rule, [open_swap(), [deal_to(recipients), close()]])
}

fn add_block(id: Int, status: Str) -> sql.Statement {
  "insert into block values ({id}, 1, {id / 10}, 'Star', {status})"
}

fn set_status(id: Int, status: Str) -> sql.Statement {
  "update block set status = {status} where id = {id}"
}

// Block 23 takes the place of 22, so every envelope's count is still right.
test "a block that hasn't arrived, or is set aside, can't be dealt" {
  status = each("expected", "set_aside")
  dealt: sql.Statement = """
    insert into allocation
    values (21, 1, 2, 3), (23, 1, 2, 4), (31, 1, 3, 2), (32, 1, 3, 4), (41, 1, 4, 2), (42, 1, 4, 3)
    """
  expect refusal([open_swap(), [add_block(23, status)]]) is none
  expect is_refused_by("only_arrived_is_dealt", [[dealt, close()]])
  expect refusal([[fair_deal(), close()]]) is none
  expect is_refused_by("block_leaves_open_swap", [["delete from block where id = 23"]])
}

test "only a block's status can be edited, and only while its swap is open" {
  expect refusal([open_swap(), [add_block(51, "arrived")]]) is none
  edits: List<sql.Statement> = [
    "update block set description = 'Other' where id = 51",
    "update block set maker_id = 6 where id = 51",
    "update block set id = 52 where id = 51",
  ]
  for statement in edits { expect is_refused_by("only_status_is_edited", [[statement]]) }

  expect refusal([[set_status(51, "expected")], [fair_deal(), close()]]) is none
  expect is_refused_by("block_changes_in_open_swap", [[set_status(51, "set_aside")]])
}

test "a status is one of the three, and a swap's check_in never changes" {
  expect is_refused_by("known_status", [open_swap(), [add_block(23, "lost")]])
  expect is_refused_by("check_in_never_changes", [["update swap set check_in = true"]])
}

test "nothing is dealt in an open swap" {
  expect is_refused_by("each_dealt_as_many_as_arrived", [open_swap(), [fair_deal()]])
}

test "a closed swap can't be opened, added to or dealt again" {
  cases: List<(Text, List<sql.Statement>)> = [
    ("closed_swap_is_final", ["update swap set cap = 2"]),
    ("only_status_is_edited", ["update block set description = 'Other'"]),
    ("allocation_is_never_edited", ["update allocation set recipient_id = recipient_id"]),
    ("allocation_is_never_deleted", ["delete from allocation", fair_deal()]),
    (
      "block_joins_open_swap",
      [
        "insert into block values (51, 1, 5, 'Late'), (61, 1, 6, 'Late')",
        "insert into allocation values (51, 1, 5, 6), (61, 1, 6, 5)",
      ],
    ),
  ]
  at = each(0..cases.size)
  expect is_refused_by(cases[at].0, [open_swap(), [fair_deal(), close()], cases[at].1])
}

// A member who sent nothing still has an envelope, and no block or allocation refers to them.
test "a closed swap keeps its members" {
  cases: List<(Text, sql.Statement)> = [
    ("member_joins_open_swap", "insert into member values (1, 7)"),
    ("only_members_are_named", "insert into name_at_close values (1, 7, 'n')"),
    ("member_leaves_open_swap", "delete from member where account_id = 5"),
    ("member_is_never_edited", "update member set account_id = 7 where account_id = 5"),
  ]
  at = each(0..cases.size)
  expect is_refused_by(cases[at].0, [open_swap(), [fair_deal(), close()], [cases[at].1]])
}

test "a swap keeps its members' names from when it closes, and no sooner" {
  early: sql.Statement = "insert into name_at_close values (1, 5, 'n')"
  expect is_refused_by("named_exactly_when_closed", [open_swap(), [early]])
  expect is_refused_by("named_exactly_when_closed", [
    [fair_deal(), "update swap set closed_at = now()"],
  ])

  expect refusal([[fair_deal(), close()]]) is none
  expect is_refused_by("name_at_close_is_never_edited", [["update name_at_close set name = 'x'"]])
  expect is_refused_by("name_at_close_is_never_deleted", [
    ["delete from name_at_close where account_id = 5", early],
  ])
}

test "an open swap's members come and go, even if another swap is closed" {
  expect refusal([
    open_swap(),
    [fair_deal(), close()],
    ["insert into swap (id, host_id, name, cap) values (2, 1, 'Baskets', 1)"],
    ["insert into member values (2, 5), (2, 7)", "insert into block values (71, 2, 7, 'Basket')"],
    ["delete from member where swap_id = 2"],
  ]) is none
}

test "a closed swap can't be deleted, or replaced by an open one" {
  statement: sql.Statement = """
    with gone as (delete from swap returning *)
    insert into swap (id, host_id, name, cap) select id, host_id, name, cap from gone
    """
  expect is_refused_by("swap_is_never_deleted", [
    ["insert into swap (id, host_id, name, cap) values (1, 1, 'Stars', 1)"],
    [close()],
    [statement],
  ])
}

// A truncate isn't a delete, and its refusal names no rule.
test "a closed swap's tables can't be truncated" {
  cases: List<sql.Statement> = [
    "truncate allocation",
    "truncate name_at_close",
    "truncate member cascade",
    "truncate swap cascade",
  ]
  at = each(0..cases.size)
  expect refusal([open_swap(), [fair_deal(), close()]]) is none
  expect refusal([[cases[at]]]) is not none
}

fn wait_until(edit tx: db.Tx, question: sql.Statement<Bool>) {
  while tx.one<Bool>(question) != some(true) {}
}

// Another program needn't take the swap's lock, so the swap can close in the middle of its change.
test "a change that began before the close can't be committed after it" {
  cases: List<(Text, sql.Statement)> = [
    ("member_joins_open_swap", "insert into member values (1, 7)"),
    ("only_members_are_named", "insert into name_at_close values (1, 7, 'n')"),
    ("member_leaves_open_swap", "delete from member where account_id = 5"),
    ("block_joins_open_swap", add_block(51, "arrived")),
    ("block_joins_open_swap", add_block(51, "expected")),
    ("block_changes_in_open_swap", set_status(61, "set_aside")),
    ("block_leaves_open_swap", "delete from block where id = 61"),
  ]
  at = each(0..cases.size)
  expect refusal([open_swap(), [add_block(61, "expected")]]) is none
  refusals = test_db.connect(db.all_read_committed(), connection => {
    with db.Pool = db.new_pool(), db.Db = connection {
      tasks.map([true, false], is_late => {
        db.transaction(tx => {
          if is_late {
            // A sequence is the signal, since it's seen before the commit.
            tx.execute(cases[at].1)
            _ = tx.one<Int>("select nextval('swap_id_seq')")
            wait_until(edit tx, "select closed_at is not null from swap")
          } else {
            wait_until(edit tx, "select is_called from swap_id_seq")
            for statement in [fair_deal(), close()] { tx.execute(statement) }
          }
        }) catch e {
          return some("{e.detail()}")
        }

        none
      })
    }
  })

  expect refusals is [some(why), none] and why.contains(cases[at].0)
}

test "an account hosts at most 10,000 swaps" {
  set_time_limit(120s)
  most: sql.Statement =
    "insert into swap (host_id, name, cap) select 1, 'Stars', 1 from generate_series(1, 10000)"
  expect refusal([[most]]) is none
  expect is_refused_by("10,000 swaps", [
    ["insert into swap (host_id, name, cap) values (1, 'a', 1)"],
  ])
}
