// Who is calling, and which rows they may reach. A statement takes each table from one of these
// functions, so a handler can't forget a check.

import json { Json }
import keys
import sql { Row }
import server/auth
import server/http { SignedIn, Staff }
import server/row_ids { Id }
import server/tables

// ## Accounts

// In order of rank, since the library knows a role by its number.
pub type Role = quilter | staff
pub Role is Json
pub Role is Row

// The first migration adds this account, which is staff.
const admin_id: Str = "1"

data TokenOwner is Row { id: Int, role: Role }

// The admin's token is a setting. Every other is stored, as its hash.
pub fn sign_in(request: http.SignInRequest, admin_token: keys.Key) -> auth.SignIn<Text> {
  proof = auth.verify_key("ADMIN_TOKEN", request.bearer(), admin_token) catch e {
    return auth.key_unavailable(e)
  }

  if proof is not none {
    return auth.by_proof_lookup(proof, _ => :found(copy admin_id, Int(Role.staff)))
  }

  auth.by_hash(request.bearer(), hash => {
    owner = Accounts.whole().find_by_token<TokenOwner>("token_hash", hash) else return :unknown
    :found("{owner.id}", Int(owner.role))
  })
}

pub type Accounts {}

Accounts is tables.OfMember {
  name = "account"
  member_column = "id"
}

pub fn accounts_for_staff(staff: Staff<Text>) -> sql.Writable<Accounts, sql.Everyone> {
  Accounts.whole().for_staff(staff)
}

pub fn account_id(caller: SignedIn<Text>) -> Int {
  caller.id.to_int() else panic("sign_in only gives out the ids of accounts")
}

// ## Swaps

// The most blocks that anyone may get from a single maker.
pub type Cap = Int where it >= 1

// A swap is open until it has a `closed_at`.
pub data Swap is Row { id: Id<Swap>, host_id: Int, name: Text, cap: Cap, closed_at: Moment? }
pub Swap is Json { writes_null = true }

Swap is tables.Shared {
  name = "swap"
  fixed = ["host_id"]
}

pub Swap is row_ids.Table {
  Key = Int
  fn column() -> row_ids.Column { Swap.whole().ids_in("id") }
}

pub fn hosted_swaps(caller: SignedIn<Text>) -> sql.Writable<Swap, sql.Everyone> {
  Swap.rows().restrict_to("host_id = {account_id(caller)}")
}
