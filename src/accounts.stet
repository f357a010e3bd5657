// Staff add accounts, and hand out their tokens. An account's name can be corrected.
import error
import json { Json }
import sql { Row }
import server/auth
import server/db { Tx }
import server/http { Created, MaybeStaff, Staff }
import server/row
import server/row_ids { Id }
import server/verbs { Verbs }
import ./access { Accounts, Login, Role }

pub fn add_routes(edit router: http.Router<Login>) {
  router.change("POST /accounts", add_account)
  router.change("PUT /accounts/:id/name", rename)

  // A token is never stored, so a retry can't be sent the same one. It gets a new one.
  router.change("POST /accounts/:id/token", replace_token, key: :ignored)
}

type Name = Text where 1 <= it.char_count() <= 100

data NewAccount is Json { name: Name, role: Role }
data Added is Json, Row { id: Int }

fn add_account(staff: Staff<Login>, edit tx: Tx, new: NewAccount) -> Created<Added> {
  accounts = access.accounts_to_add_to(staff, edit tx)
  Created(row.required(tx.execute_one<Added>("""
    insert into {accounts} (name, role) values ({new.name}, {new.role})
    returning *
    """)))
}

data NewName is Json { name: Name }
data Renamed is Json, Row { id: Id<Accounts>, name: Text }

// The body is read after the check, so that anyone else gets 403 whatever name they send.
fn rename(by: MaybeStaff<Login>, edit tx: Tx, id: Int, body: http.Later<NewName>) -> Renamed {
  account = access.account_to_rename(by, edit tx, id)
  name = body.read().name
  error.found(
    tx.execute_one<Renamed>("update {account} set name = {name} where id = {id} returning *")
  )
}

// The account's last token stops working. `must_change` fails with 404 if no row matches.
fn replace_token(staff: Staff<Login>, edit tx: Tx, id: Int) -> http.Response {
  account = access.account_to_give_token(staff, edit tx, id)
  token = auth.new_token()
  tx.must_change("update {account} set token_hash = {token.hash} where id = {id}")
  http.json_with_token(201, "token", token)
}
