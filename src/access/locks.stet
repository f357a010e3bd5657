// Every lock that the program asks for, and the order that it takes them in. Transactions run at
// read committed, so only these keep a check true until the commit. A read takes none.
//
// A change takes those that it needs in this order, and holds them until it commits:
//
// 1. The caller's account, and any other that it changes, `for no key update`.
//    The caller's token may have been replaced since it signed in, so it's checked as the account
//    is locked. A later replacement then waits for the commit. ADMIN_TOKEN can't be replaced, so
//    it needs no lock. Two accounts are locked in id order, or two staff who change each other's
//    would deadlock.
// 2. The swap, `for no key update`.
//    Changes to one swap take turns, so nothing slips in between a close's reads and its writes.
// 3. In a close, its members' accounts, `for key share`.
//    This makes a member's rename wait, at lock 4, or the new name could show in the swap and then
//    be lost. It has to be too weak to conflict with lock 1, since a member may hold that while she
//    waits for the swap.
// 4. In a change to an account, that account again, `for update`.
//    Only this mode conflicts with lock 3. It can't be taken in place of lock 1. A change that held
//    it might go on to wait for a host's account, while her close waited for it. And until it's
//    granted, it doesn't hold off the changes of a token that's being replaced.

part of access

// Lock 1, for a change that touches no other account.
fn Login.lock_account(self, edit tx: Tx) {
  hash = @token_hash else return
  holders = Accounts.rows().where("token_hash = {hash}")
  if tx.find_for_update<TokenOwner>(holders, @account_id) is none {
    fail error.new(401, code: "token_replaced")
  }
}

// Locks 1 and 4, for a change to the account `id`, which may be the caller's own.
fn Login.lock_with_account(self, edit tx: Tx, id: Int) {
  claim if succeeds { Login.lock_account(self, _) returned _ }

  for next in Set.of([@account_id, id]).keys().sorted() {
    if next == @account_id { @lock_account(edit tx) }
    if next == id { hold_off_changes(edit tx, id) }
  }

  wait_for_closes(edit tx, id)
}

fn hold_off_changes(edit tx: Tx, id: Int) {
  _ = tx.one<Int>("select id from {Accounts.rows()} where id = {id} for no key update")
}

fn wait_for_closes(edit tx: Tx, id: Int) {
  _ = tx.one<Int>("select id from {Accounts.rows()} where id = {id} for update")
}

// Locks 1 and 2. This can't be an `admit`, which runs in a read-only transaction ahead of a large
// body.
pub fn lock_swap(caller: SignedIn<Login>, edit tx: Tx, swap_id: Int) -> Writer {
  caller.id.lock_account(edit tx)
  swap = error.found(tx.find_for_update<Swap>(Swap.rows(), swap_id))
  Writer { id: account_id(caller), swap }
}

// Lock 3.
fn Swap.lock_names(self, edit tx: Tx) {
  _ = tx.all<Int>("""
    select id from {Accounts.rows()}
    where id = any(array(select member.account_id from {@members()})) for key share
    """)
}
