// Who is calling, and which rows they may reach. A statement takes each table from one of these
// functions, so a handler can't forget a check.
//
// package.stet lets no other module reach the tables, so the jobs that need them are its parts:
// - access/tables.stet declares them, and access/records.stet has what's read from them.
// - access/locks.stet has the locks that a change takes, and their order.
// - access/queries.stet finds a swap's members, blocks and envelopes.
// - access/close.stet saves a close.

part access/close, access/locks, access/queries, access/records, access/tables

import codec
import error
import json { Json }
import keys
import sql { Row }
import server/auth
import server/db { Tx }
import server/http { MaybeStaff, SignedIn, Staff }
import server/row
import server/row_ids { Id }
import server/tables
import server/verbs
import ./allocation { Allocation, Batch }
import ./planner

// ## Accounts

// The first migration adds this account, which is staff.
const admin_id = 1

// An account, and the token that it signed in with. The admin's setting has no hash.
pub type Login { account_id: Int, token_hash: [u8; 32]? }

fn Login.account_key(self) -> Text { "{@account_id}" }
pub fn Login.token_key(self) -> Text { codec.hex(@token_hash else return "admin") }

data TokenOwner is Row { id: Int, role: Role }

// The admin's token is a setting. Every other is stored, as its hash.
pub fn sign_in(request: http.SignInRequest, admin_token: keys.Key) -> auth.SignIn<Login> {
  proof = auth.verify_key("ADMIN_TOKEN", request.bearer(), admin_token) catch e {
    return auth.key_unavailable(e)
  }

  if proof is not none {
    admin = Login { account_id: admin_id, token_hash: none }
    return auth.by_proof_lookup_with_id(
      proof,
      _ => :found(admin, Int(Role.staff)),
      Login.account_key,
    )
  }

  auth.by_hash_with_id(request.bearer(), find_login, Login.account_key)
}

fn find_login(take hash: [u8; 32]) -> auth.LookupResult<Login> {
  owner = Accounts.whole().find_by_token<TokenOwner>("token_hash", hash) else return :unknown
  :found(Login { account_id: owner.id, token_hash: hash }, Int(owner.role))
}

pub fn accounts_to_add_to(
  staff: Staff<Login>,
  edit tx: Tx,
) -> sql.Writable<Accounts, sql.Everyone> {
  staff.id.lock_account(edit tx)
  Accounts.rows()
}

pub fn account_to_give_token(
  staff: Staff<Login>,
  edit tx: Tx,
  id: Int,
) -> sql.Writable<Accounts, sql.Everyone> {
  staff.id.lock_with_account(edit tx, id)
  Accounts.rows().where("id = {id}")
}

// An account may rename itself, and staff may rename any.
pub fn account_to_rename(
  by: MaybeStaff<Login>,
  edit tx: Tx,
  id: Int,
) -> sql.Writable<Accounts, sql.Everyone> {
  claim succeeds == (Login.lock_with_account(by.caller.id, _, id) returned _)
  claim (Login.lock_with_account called) == (by.caller.id.account_id == id or by.staff is not none)

  if id != account_id(by.caller) and by.staff is none {
    by.caller.id.lock_account(edit tx)  // A token that's been replaced gets 401.
    fail error.forbidden("Only staff may rename another account.")
  }

  by.caller.id.lock_with_account(edit tx, id)
  Accounts.rows().where("id = {id}")
}

pub fn account_id(caller: SignedIn<Login>) -> Int { caller.id.account_id }

// ## Swaps

pub fn hosted_swaps(caller: SignedIn<Login>, edit tx: Tx) -> sql.Writable<Swap, sql.Everyone> {
  caller.id.lock_account(edit tx)
  Swap.rows().restrict_to("host_id = {account_id(caller)}")
}

pub fn all_swaps(_: SignedIn<Login>) -> sql.Rows<Swap> { Swap.rows().read_only() }

// ## Callers at one swap
// A route under /swaps/:swap_id takes a Reader, or locks the swap to get a Writer. Anyone who's
// signed in can be either, so roles are tested by the functions that hand out rows.

data InSwap { swap_id: Int }

pub check Reader { pub readonly id: Int, pub readonly swap: Swap }

pub Reader is verbs.Caller<Login> {
  checks = ["swap exists"]
  may_write = false
  fn admit(take by: SignedIn<Login>, given: InSwap, edit tx: Tx) -> Reader {
    planner.use_indexes(edit tx)
    Reader { id: account_id(by), swap: error.found(tx.find<Swap>(Swap.rows(), given.swap_id)) }
  }
}

// Only `lock_swap` makes one, so nothing else changes the swap until the commit.
pub check Writer { pub readonly id: Int, pub readonly swap: Swap }

fn Swap.check_open(self) {
  if @is_closed() {
    fail error.conflict("The swap is closed.", code: "swap_closed")
  }
}

fn Swap.check_host(self, caller_id: Int) {
  if caller_id != @host_id {
    fail error.forbidden("Only the host may do that.", code: "not_host")
  }
}

pub fn editable_swap(writer: Writer) -> sql.Writable<Swap, sql.Everyone> {
  claim succeeds == (writer.id == writer.swap.host_id and writer.swap.closed_at is none)

  writer.swap.check_host(writer.id)
  writer.swap.check_open()
  Swap.rows().where("id = {writer.swap.id}")
}

// ## Members

fn not_a_member() -> error.Error { error.forbidden("Join the swap first.", code: "not_member") }

fn Reader.check_takes_part(self, edit tx: Tx) {
  if @id != @swap.host_id and not @swap.has_member(edit tx, @id) { fail not_a_member() }
}

pub fn visible_members(reader: Reader, edit tx: Tx) -> sql.Rows<Member> {
  reader.check_takes_part(edit tx)
  reader.swap.named_members()
}

pub fn own_membership(writer: Writer) -> sql.Writable<Members, sql.Everyone> {
  claim succeeds == (writer.swap.closed_at is none)

  writer.swap.check_open()
  writer.swap.members().restrict_to("account_id = {writer.id}")
}

// A member may leave, and the host may remove anyone. Their blocks go with them.
pub fn member_removal(writer: Writer, edit tx: Tx, member_id: Int) -> sql.Statement {
  spec is_host = writer.id == writer.swap.host_id
  claim succeeds
    == ((writer.id == member_id or is_host)
      and writer.swap.closed_at is none
      and (is_host or not writer.swap.check_in or is_any_held returned false))

  if member_id != writer.id { writer.swap.check_host(writer.id) }
  writer.swap.check_open()
  writer.check_not_held(edit tx, writer.swap.blocks().where("maker_id = {member_id}"))
  "delete from {writer.swap.members()} where account_id = {member_id}"
}

// ## Blocks

// The host reaches all of a swap's blocks, and anyone else only their own.
fn Swap.blocks_for(self, caller_id: Int) -> sql.Writable<Block, sql.Everyone> {
  if caller_id == @host_id { @blocks() } else { @blocks().where("maker_id = {caller_id}") }
}

pub fn visible_blocks(reader: Reader, edit tx: Tx) -> sql.Rows<Block> {
  reader.check_takes_part(edit tx)
  reader.swap.blocks_for(reader.id).read_only()
}

pub fn own_blocks(writer: Writer, edit tx: Tx) -> sql.Writable<Block, sql.Everyone> {
  claim succeeds == (Swap.has_member(writer.swap, _, writer.id) returned true)
  claim (Swap.has_member called) == (writer.swap.closed_at is none)

  writer.swap.check_open()
  if not writer.swap.has_member(edit tx, writer.id) { fail not_a_member() }
  writer.swap.blocks().restrict_to("maker_id = {writer.id}")
}

pub fn blocks_to_check_in(writer: Writer) -> sql.Writable<Block, sql.Everyone> {
  claim succeeds == (writer.id == writer.swap.host_id and writer.swap.closed_at is none)

  writer.swap.check_host(writer.id)
  writer.swap.check_open()
  writer.swap.blocks()
}

// In a check-in swap, only the host may remove a block that's arrived or set aside.
fn Writer.check_not_held(self, edit tx: Tx, blocks: sql.Writable<Block, sql.Everyone>) {
  if @swap.check_in and @id != @swap.host_id and is_any_held(edit tx, blocks) {
    fail error.conflict("The host already has those blocks.", code: "blocks_held")
  }
}

pub fn block_withdrawal(writer: Writer, edit tx: Tx, block_id: Int) -> sql.Statement {
  spec is_host = writer.id == writer.swap.host_id
  claim succeeds
    == (writer.swap.closed_at is none
      and (is_host or not writer.swap.check_in or is_any_held returned false))

  writer.swap.check_open()
  blocks = writer.swap.blocks_for(writer.id)
  writer.check_not_held(edit tx, blocks.where("id = {block_id}"))
  "delete from {blocks} where id = {block_id}"
}

pub data Mail { arrived: List<Batch>, awaited: List<Awaited> }

pub fn mail(reader: Reader, edit tx: Tx) -> Mail {
  claim (Swap.batches called)
    == (reader.id == reader.swap.host_id and reader.swap.closed_at is none)
  claim if succeeds { Swap.batches called }

  swap = reader.swap
  swap.check_host(reader.id)
  swap.check_open()
  Mail { arrived: swap.batches(edit tx), awaited: swap.awaited(edit tx) }
}

// ## Closing and envelopes

// The host of an open swap, who holds its lock.
pub check Closer { pub readonly swap: Swap }

// Returns none if the swap is already closed.
pub fn closer(writer: Writer) -> Closer? {
  claim succeeds == (writer.id == writer.swap.host_id)
  claim if succeeds { (result is none) == (writer.swap.closed_at is not none) }

  writer.swap.check_host(writer.id)
  if writer.swap.is_closed() { none } else { Closer { swap: writer.swap } }
}

pub fn envelope_queries(reader: Reader) -> EnvelopeQueries {
  claim succeeds == (reader.id == reader.swap.host_id and reader.swap.closed_at is not none)

  swap = reader.swap
  swap.check_host(reader.id)
  if not swap.is_closed() {
    fail error.conflict("The swap is still open.", code: "swap_open")
  }

  swap.envelope_queries()
}
