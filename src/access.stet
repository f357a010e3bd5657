// Who is calling, and which rows they may reach. A statement takes each table from one of these
// functions, so a handler can't forget a check.

part access/locks, access/records, access/tables

import codec
import error
import json { Json }
import keys
import sql { Row }
import server/auth
import server/db { Tx }
import server/http { MaybeStaff, SignedIn, Staff }
import server/row
import server/row_ids { Id }
import server/tables
import server/verbs
import ./allocation { Allocation, Batch }

// ## Accounts

// The first migration adds this account, which is staff.
const admin_id = 1

// An account, and the token that it signed in with. The admin's setting has no hash.
pub type Login { account_id: Int, token_hash: [u8; 32]? }

fn Login.account_key(self) -> Text { "{@account_id}" }
pub fn Login.token_key(self) -> Text { codec.hex(@token_hash else return "admin") }

data TokenOwner is Row { id: Int, role: Role }

// The admin's token is a setting. Every other is stored, as its hash.
pub fn sign_in(request: http.SignInRequest, admin_token: keys.Key) -> auth.SignIn<Login> {
  proof = auth.verify_key("ADMIN_TOKEN", request.bearer(), admin_token) catch e {
    return auth.key_unavailable(e)
  }

  if proof is not none {
    admin = Login { account_id: admin_id, token_hash: none }
    return auth.by_proof_lookup_with_id(
      proof,
      _ => :found(admin, Int(Role.staff)),
      Login.account_key,
    )
  }

  auth.by_hash_with_id(request.bearer(), find_login, Login.account_key)
}

fn find_login(take hash: [u8; 32]) -> auth.LookupResult<Login> {
  owner = Accounts.whole().find_by_token<TokenOwner>("token_hash", hash) else return :unknown
  :found(Login { account_id: owner.id, token_hash: hash }, Int(owner.role))
}

pub fn accounts_to_add_to(
  staff: Staff<Login>,
  edit tx: Tx,
) -> sql.Writable<Accounts, sql.Everyone> {
  staff.id.lock_account(edit tx)
  Accounts.rows()
}

pub fn account_to_give_token(
  staff: Staff<Login>,
  edit tx: Tx,
  id: Int,
) -> sql.Writable<Accounts, sql.Everyone> {
  staff.id.lock_with_account(edit tx, id)
  Accounts.rows().where("id = {id}")
}

// An account may rename itself, and staff may rename any.
pub fn account_to_rename(
  by: MaybeStaff<Login>,
  edit tx: Tx,
  id: Int,
) -> sql.Writable<Accounts, sql.Everyone> {
  claim succeeds == (Login.lock_with_account(by.caller.id, _, id) returned _)
  claim (Login.lock_with_account called) == (by.caller.id.account_id == id or by.staff is not none)

  if id != account_id(by.caller) and by.staff is none {
    by.caller.id.lock_account(edit tx)  // A token that's been replaced gets 401.
    fail error.forbidden("Only staff may rename another account.")
  }

  by.caller.id.lock_with_account(edit tx, id)
  Accounts.rows().where("id = {id}")
}

pub fn account_id(caller: SignedIn<Login>) -> Int { caller.id.account_id }

// ## Swaps

pub fn hosted_swaps(caller: SignedIn<Login>, edit tx: Tx) -> sql.Writable<Swap, sql.Everyone> {
  caller.id.lock_account(edit tx)
  Swap.rows().restrict_to("host_id = {account_id(caller)}")
}

pub fn all_swaps(_: SignedIn<Login>) -> sql.Rows<Swap> { Swap.rows().read_only() }

// ## Callers at one swap
// A route under /swaps/:swap_id takes a Reader, or locks the swap to get a Writer. Anyone who's
// signed in can be either, so roles are tested by the functions that hand out rows.

// On old statistics, Postgres may take a table to be small, and scan all of it for each block. This
// rules that out until the transaction ends. It would compile a scan that it can't avoid, since
// that now looks costly, so `jit` is off too.
fn use_indexes(edit tx: Tx) {
  _ = tx.all<Text>(
    "select set_config(setting, 'off', true) from unnest(array['enable_seqscan', 'jit']) setting"
  )
}

data InSwap { swap_id: Int }

pub check Reader { pub readonly id: Int, pub readonly swap: Swap }

pub Reader is verbs.Caller<Login> {
  checks = ["swap exists"]
  may_write = false
  fn admit(take by: SignedIn<Login>, given: InSwap, edit tx: Tx) -> Reader {
    use_indexes(edit tx)
    Reader { id: account_id(by), swap: error.found(tx.find<Swap>(Swap.rows(), given.swap_id)) }
  }
}

// Only `lock_swap` makes one, so nothing else changes the swap until the commit.
pub check Writer { pub readonly id: Int, pub readonly swap: Swap }

fn Swap.check_open(self) {
  if @is_closed() {
    fail error.conflict("The swap is closed.", code: "swap_closed")
  }
}

fn Swap.check_host(self, caller_id: Int) {
  if caller_id != @host_id {
    fail error.forbidden("Only the host may do that.", code: "not_host")
  }
}

pub fn editable_swap(writer: Writer) -> sql.Writable<Swap, sql.Everyone> {
  claim succeeds == (writer.id == writer.swap.host_id and writer.swap.closed_at is none)

  writer.swap.check_host(writer.id)
  writer.swap.check_open()
  Swap.rows().where("id = {writer.swap.id}")
}

// ## Members

fn Swap.has_member(self, edit tx: Tx, id: Int) -> Bool {
  tx.one<Int>("select account_id from {@members()} where account_id = {id}") is not none
}

data Named is Row { id: Int, name: Text }

// What each member goes by. A closed swap never changes, so it keeps the names that it closed with.
fn Swap.names(self) -> sql.Rows<Named> {
  if @is_closed() {
    return "select account_id as id, name from {@names_at_close()}"
  }

  """
    select account.id, account.name
    from {@members()} join {Accounts.rows()} on account.id = member.account_id
    """
}

fn Swap.named_members(self) -> sql.Rows<Member> {
  """
    select named.id, named.name,
      (select count(*) from {@blocks_that_are(:arrived)} where block.maker_id = named.id)
        as blocks_sent,
      (select count(*) from {@blocks_that_are(:expected)} where block.maker_id = named.id)
        as blocks_expected,
      (select count(*) from {@blocks_that_are(:set_aside)} where block.maker_id = named.id)
        as blocks_set_aside
    from {@names()} named
    """
}

fn not_a_member() -> error.Error { error.forbidden("Join the swap first.", code: "not_member") }

fn Reader.check_takes_part(self, edit tx: Tx) {
  if @id != @swap.host_id and not @swap.has_member(edit tx, @id) { fail not_a_member() }
}

pub fn visible_members(reader: Reader, edit tx: Tx) -> sql.Rows<Member> {
  reader.check_takes_part(edit tx)
  reader.swap.named_members()
}

pub fn own_membership(writer: Writer) -> sql.Writable<Members, sql.Everyone> {
  claim succeeds == (writer.swap.closed_at is none)

  writer.swap.check_open()
  writer.swap.members().restrict_to("account_id = {writer.id}")
}

// A member may leave, and the host may remove anyone. Their blocks go with them.
pub fn member_removal(writer: Writer, edit tx: Tx, member_id: Int) -> sql.Statement {
  spec is_host = writer.id == writer.swap.host_id
  claim succeeds
    == ((writer.id == member_id or is_host)
      and writer.swap.closed_at is none
      and (is_host or not writer.swap.check_in or is_any_held returned false))

  if member_id != writer.id { writer.swap.check_host(writer.id) }
  writer.swap.check_open()
  writer.check_not_held(edit tx, writer.swap.blocks().where("maker_id = {member_id}"))
  "delete from {writer.swap.members()} where account_id = {member_id}"
}

// ## Blocks

// The host reaches all of a swap's blocks, and anyone else only their own.
fn Swap.blocks_for(self, caller_id: Int) -> sql.Writable<Block, sql.Everyone> {
  if caller_id == @host_id { @blocks() } else { @blocks().where("maker_id = {caller_id}") }
}

pub fn visible_blocks(reader: Reader, edit tx: Tx) -> sql.Rows<Block> {
  reader.check_takes_part(edit tx)
  reader.swap.blocks_for(reader.id).read_only()
}

pub fn own_blocks(writer: Writer, edit tx: Tx) -> sql.Writable<Block, sql.Everyone> {
  claim succeeds == (Swap.has_member(writer.swap, _, writer.id) returned true)
  claim (Swap.has_member called) == (writer.swap.closed_at is none)

  writer.swap.check_open()
  if not writer.swap.has_member(edit tx, writer.id) { fail not_a_member() }
  writer.swap.blocks().restrict_to("maker_id = {writer.id}")
}

pub fn blocks_to_check_in(writer: Writer) -> sql.Writable<Block, sql.Everyone> {
  claim succeeds == (writer.id == writer.swap.host_id and writer.swap.closed_at is none)

  writer.swap.check_host(writer.id)
  writer.swap.check_open()
  writer.swap.blocks()
}

fn is_any_held(edit tx: Tx, blocks: sql.Writable<Block, sql.Everyone>) -> Bool {
  tx.one<Int>("select maker_id from {blocks} where status <> 'expected' limit 1") is not none
}

// In a check-in swap, only the host may remove a block that's arrived or set aside.
fn Writer.check_not_held(self, edit tx: Tx, blocks: sql.Writable<Block, sql.Everyone>) {
  if @swap.check_in and @id != @swap.host_id and is_any_held(edit tx, blocks) {
    fail error.conflict("The host already has those blocks.", code: "blocks_held")
  }
}

pub fn block_withdrawal(writer: Writer, edit tx: Tx, block_id: Int) -> sql.Statement {
  spec is_host = writer.id == writer.swap.host_id
  claim succeeds
    == (writer.swap.closed_at is none
      and (is_host or not writer.swap.check_in or is_any_held returned false))

  writer.swap.check_open()
  blocks = writer.swap.blocks_for(writer.id)
  writer.check_not_held(edit tx, blocks.where("id = {block_id}"))
  "delete from {blocks} where id = {block_id}"
}

// Only arrived blocks count as sent. The close and its preview both read them here.
fn Swap.batches(self, edit tx: Tx) -> List<Batch> {
  tx.all<Batch>("""
    select maker_id, array_agg(id order by id) as block_ids from {@blocks_that_are(:arrived)}
    group by maker_id order by maker_id
    """)
}

fn Swap.awaited(self, edit tx: Tx) -> List<Awaited> {
  tx.all<Awaited>("""
    select maker_id as member_id, count(*) as count from {@blocks_that_are(:expected)}
    group by maker_id order by maker_id
    """)
}

pub data Mail { arrived: List<Batch>, awaited: List<Awaited> }

pub fn mail(reader: Reader, edit tx: Tx) -> Mail {
  claim (Swap.batches called)
    == (reader.id == reader.swap.host_id and reader.swap.closed_at is none)
  claim if succeeds { Swap.batches called }

  swap = reader.swap
  swap.check_host(reader.id)
  swap.check_open()
  Mail { arrived: swap.batches(edit tx), awaited: swap.awaited(edit tx) }
}

// ## Allocations

// The host of an open swap, who holds its lock.
pub check Closer { pub readonly swap: Swap }

// Returns none if the swap is already closed.
pub fn closer(writer: Writer) -> Closer? {
  claim succeeds == (writer.id == writer.swap.host_id)
  claim if succeeds { (result is none) == (writer.swap.closed_at is not none) }

  writer.swap.check_host(writer.id)
  if writer.swap.is_closed() { none } else { Closer { swap: writer.swap } }
}

pub fn Closer.expects_blocks(self, edit tx: Tx) -> Bool { not @swap.awaited(edit tx).is_empty() }

pub fn Closer.batches(self, edit tx: Tx) -> List<Batch> { @swap.batches(edit tx) }

pub fn Closer.close(self, edit tx: Tx, allocations: [Allocation]) -> Swap {
  use_indexes(edit tx)  // for each allocation's foreign keys
  _ = tx.insert_all(@swap.allocations(), allocations)
  @swap.lock_names(edit tx)
  tx.execute("""
    insert into {@swap.names_at_close()} (swap_id, account_id, name)
    select {@swap.id}, named.id, named.name from {@swap.names()} named
    """)
  row.required(
    tx.execute_one<Swap>(
      "update {Swap.rows()} set closed_at = now() where id = {@swap.id} returning *"
    )
  )
}

pub data EnvelopeQueries {
  members: sql.Rows<Member>,
  blocks: sql.Rows<DealtBlock>,
  returned: sql.Rows<Block>,
}

pub fn envelope_queries(reader: Reader) -> EnvelopeQueries {
  claim succeeds == (reader.id == reader.swap.host_id and reader.swap.closed_at is not none)

  swap = reader.swap
  swap.check_host(reader.id)
  if not swap.is_closed() {
    fail error.conflict("The swap is still open.", code: "swap_open")
  }

  // Each block and name is looked up by its whole key, and the `limit` keeps Postgres from making a
  // join of that. For a join, it may read all of the blocks or names again for each envelope.
  EnvelopeQueries {
    members: swap.named_members(),
    blocks: """
      select dealt.id, dealt.description, dealt.status, dealt.maker_id, allocation.recipient_id,
        (select maker.name from {swap.names()} maker where maker.id = allocation.maker_id)
          as maker_name
      from {swap.allocations()} cross join lateral (
        select * from {swap.blocks()}
        where block.maker_id = allocation.maker_id and block.id = allocation.block_id limit 1) dealt
      """,
    returned: swap.blocks_that_are(:set_aside),
  }
}
