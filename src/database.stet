// The tables, and the rules that the database checks before each commit.
//
// The steps below are a history, so they include rules that were later dropped. Apart from the
// tables' keys, these are the rules in force today. A test compares this list with the database.
//
// The deal
// - each_dealt_as_many_as_arrived: Everyone gets as many as they sent, and none until the close.
// - only_arrived_is_dealt: No block that's expected or set aside is dealt.
// - not_their_own: Nobody is dealt a block of their own.
// - within_cap: Nobody is dealt more than the cap from one maker.
// - allocation_is_never_edited
// - allocation_is_never_deleted
//
// Swaps
// - swap_cap_check: A cap is at least 1.
// - closed_swap_is_final: A closed swap's row can't be updated.
// - check_in_never_changes
// - swap_is_never_deleted
//
// Members
// - member_joins_open_swap
// - member_leaves_open_swap
// - member_is_never_edited
//
// Blocks
// - known_status: A block is expected, arrived or set aside.
// - only_status_is_edited
// - block_joins_open_swap
// - block_changes_in_open_swap
// - block_leaves_open_swap
//
// The names that a swap closed with
// - named_exactly_when_closed: A member has a saved name exactly when the swap is closed.
// - only_members_are_named
// - name_at_close_is_never_edited
// - name_at_close_is_never_deleted
//
// Quotas
// - swaps_per_host: 10,000
// - members_per_swap: 500
// - blocks_per_swap: 50,000
// - blocks_per_member: 1,000

import server/db
import server/db_rules
import server/idempotency_sql

// Each of these lists is all that an older build had, so tests can start from that build's tables.

pub const steps_before_check_in: List<db.Step> = [
  // Another app has another id, so neither starts on the other's database. Only change it if you
  // copy this project to begin a new app.
  db.app_id("8f919c470e1d5c10"),
  idempotency_sql.create_table,
  db.step(
    "create_account",
    """
      create table account (
        id bigserial primary key,
        name text not null,
        role text not null,
        token_hash bytea unique);
      insert into account (name, role) values ('admin', 'staff')
      """,
  ),
  db.step(
    "create_swap",
    """
      create table swap (
        id bigserial primary key,
        host_id bigint not null references account,
        name text not null,
        cap bigint not null check (cap >= 1),
        closed_at timestamptz);
      create index swap_by_host on swap (host_id)
      """,
  ),
  db_rules.always(
    "swaps_per_host",
    "account",
    "10000 >= (select count(*) from swap where host_id = account.id)",
    message: "An account can host at most 10,000 swaps.",
  ),
  db.step(
    "create_member",
    """
      create table member (
        swap_id bigint not null references swap,
        account_id bigint not null references account,
        primary key (swap_id, account_id))
      """,
  ),
  db_rules.always(
    "members_per_swap",
    "swap",
    "500 >= (select count(*) from member where swap_id = swap.id)",
    message: "A swap can have at most 500 members.",
  ),
  db.step(
    "create_block",
    """
      create table block (
        id bigserial primary key,
        swap_id bigint not null,
        maker_id bigint not null,
        description text not null,
        unique (swap_id, maker_id, id),
        foreign key (swap_id, maker_id) references member on delete cascade)
      """,
  ),
  db_rules.always(
    "blocks_per_member",
    "member",
    """
      1000 >= (
        select count(*) from block where swap_id = member.swap_id and maker_id = member.account_id)
      """,
    message: "A member can send at most 1,000 blocks to a swap.",
  ),
  db_rules.always(
    "blocks_per_swap",
    "swap",
    "50000 >= (select count(*) from block where swap_id = swap.id)",
    message: "A swap can have at most 50,000 blocks.",
  ),
  db.step(
    "create_allocation",
    """
      create table allocation (
        block_id bigint primary key,
        swap_id bigint not null,
        maker_id bigint not null,
        recipient_id bigint not null,
        constraint not_their_own check (recipient_id <> maker_id),
        foreign key (swap_id, maker_id, block_id) references block (swap_id, maker_id, id),
        foreign key (swap_id, recipient_id) references member);
      create index allocation_by_envelope on allocation (swap_id, recipient_id, maker_id)
      """,
  ),

  // No route should be able to break the rules from here on. They're for one that has a bug, and
  // for other programs.

  // DROPPED. each_dealt_as_many_as_arrived is today's rule.
  db_rules.always(
    "dealt_exactly_when_closed",
    "member",
    """
      (select count(*) from allocation
        where swap_id = member.swap_id and recipient_id = member.account_id)
      = (select count(*) from block join swap on swap.id = block.swap_id
        where block.swap_id = member.swap_id and block.maker_id = member.account_id
          and swap.closed_at is not null)
      """,
  ),

  db_rules.always(
    "within_cap",
    "swap",
    """
      not exists (
        select 1 from allocation where swap_id = swap.id
        group by recipient_id, maker_id having count(*) > swap.cap)
      """,
  ),
  db_rules.on_update("closed_swap_is_final", "swap", "old.closed_at is null"),
  db_rules.on_insert(
    "block_joins_open_swap",
    "block",
    "exists (select 1 from swap where id = new.swap_id and closed_at is null)",
  ),

  // DROPPED. only_status_is_edited and block_changes_in_open_swap are today's rules.
  db_rules.on_update("block_is_never_edited", "block", "false"),

  db_rules.on_update("allocation_is_never_edited", "allocation", "false"),
  db_rules.on_delete("allocation_is_never_deleted", "allocation", "false"),

  // Each member has an envelope, even one who sent nothing.
  db_rules.on_insert(
    "member_joins_open_swap",
    "member",
    "exists (select 1 from swap where id = new.swap_id and closed_at is null)",
  ),
  db_rules.on_delete(
    "member_leaves_open_swap",
    "member",
    "exists (select 1 from swap where id = old.swap_id and closed_at is null)",
  ),
  db_rules.on_update("member_is_never_edited", "member", "false"),
  db_rules.on_delete("swap_is_never_deleted", "swap", "false"),
]

pub const steps_before_renaming: List<db.Step> = steps_before_check_in + [
  // Checking in. The defaults are for the swaps and blocks that were there before it.
  db.step("add_check_in", "alter table swap add column check_in boolean not null default false"),
  db_rules.on_update("check_in_never_changes", "swap", "new.check_in = old.check_in"),
  db.step(
    "add_block_status",
    """
      alter table block add column status text not null default 'arrived'
        constraint known_status check (status in ('expected', 'arrived', 'set_aside'))
      """,
  ),

  // DROPPED. each_dealt_as_many_as_arrived is today's rule.
  db_rules.always(
    "dealt_as_many_as_arrived",
    "member",
    """
      (select count(*) from allocation
        where swap_id = member.swap_id and recipient_id = member.account_id)
      = (select count(*) from block join swap on swap.id = block.swap_id
        where block.swap_id = member.swap_id and block.maker_id = member.account_id
          and block.status = 'arrived' and swap.closed_at is not null)
      """,
  ),

  // As a rule about each allocation, this would double the time of the largest close.
  db_rules.always(
    "only_arrived_is_dealt",
    "swap",
    """
      closed_at is null or not exists (
        select id from block where swap_id = swap.id and status <> 'arrived'
        intersect select block_id from allocation where swap_id = swap.id)
      """,
  ),
  db_rules.drop("dealt_exactly_when_closed"),

  // No allocation refers to a block that wasn't dealt, so no foreign key keeps it.
  db_rules.on_delete(
    "block_leaves_open_swap",
    "block",
    "exists (select 1 from swap where id = old.swap_id and closed_at is null)",
  ),
  db_rules.on_update(
    "only_status_is_edited",
    "block",
    """
      (new.id, new.swap_id, new.maker_id, new.description)
        = (old.id, old.swap_id, old.maker_id, old.description)
      """,
  ),
  db_rules.on_update(
    "block_changes_in_open_swap",
    "block",
    "exists (select 1 from swap where id = new.swap_id and closed_at is null)",
  ),
  db_rules.drop("block_is_never_edited"),
]

// With these, another program could save a name for someone who wasn't a member.
pub const steps_allowing_stray_names: List<db.Step> = steps_before_renaming + [
  // A closed swap keeps its members' names. An older build would show their current ones.
  db.step(
    "create_name_at_close",
    """
      create table name_at_close (
        swap_id bigint not null references swap,
        account_id bigint not null,
        name text not null,
        primary key (swap_id, account_id));
      insert into name_at_close
      select swap.id, account.id, account.name
      from swap join member on member.swap_id = swap.id
      join account on account.id = member.account_id
      where swap.closed_at is not null
      """,
  ).block_rollback(),
  db_rules.always(
    "named_exactly_when_closed",
    "member",
    """
      exists (
        select 1 from name_at_close
        where swap_id = member.swap_id and account_id = member.account_id)
      = exists (select 1 from swap where id = member.swap_id and closed_at is not null)
      """,
  ),
  db_rules.on_update("name_at_close_is_never_edited", "name_at_close", "false"),
  db_rules.on_delete("name_at_close_is_never_deleted", "name_at_close", "false"),
]

pub type Migrations {}

// At startup the server runs any of these that it hasn't run before. To change a table, add a step
// at the end, and never edit or move one that has run. If it drops a rule, mark that as DROPPED.
pub Migrations is db.Schema {
  steps = steps_allowing_stray_names + [
    // This has no join, so it reads a swap's rows once whatever Postgres's statistics say. As a
    // rule about each member, it may be checked again for each of their blocks.
    db_rules.always(
      "each_dealt_as_many_as_arrived",
      "swap",
      """
        not exists (
          select 1 from (
            select recipient_id as member_id, 1 as gain from allocation where swap_id = swap.id
            union all
            select maker_id, -1 from block
            where swap_id = swap.id and status = 'arrived' and swap.closed_at is not null) moved
          group by moved.member_id having sum(moved.gain) <> 0)
        """,
    ),
    db_rules.drop("dealt_as_many_as_arrived"),

    // A closed swap has an envelope for each saved name. The next step removes any that were saved
    // for someone else, and no other transaction sees its triggers off.
    db_rules.on_insert(
      "only_members_are_named",
      "name_at_close",
      "exists (select 1 from member where swap_id = new.swap_id and account_id = new.account_id)",
    ),
    db.step(
      "remove_names_of_nonmembers",
      """
        alter table name_at_close disable trigger user;
        delete from name_at_close where (swap_id, account_id) in (
          select swap_id, account_id from name_at_close
          except select swap_id, account_id from member);
        alter table name_at_close enable trigger user
        """,
    ),
  ]
}
