// The routes for a swap itself.
import json { Json }
import server/db { Page, Tx }
import server/http { Created, SignedIn }
import server/owned
import server/row
import server/verbs { Verbs }
import ./access { Cap, Login, Reader, Swap }

pub fn add_routes(edit router: http.Router<Login>) {
  router.change("POST /swaps", add_swap)
  router.read("GET /swaps", list_swaps)
  router.query("GET /swaps/:swap_id", show_swap)
  router.change("PUT /swaps/:swap_id/cap", set_cap)
}

type Name = Text where 1 <= it.char_count() <= 200
data NewSwap is Json { name: Name, cap: Cap, check_in: Bool = false }

fn add_swap(caller: SignedIn<Login>, edit tx: Tx, new: NewSwap) -> Created<Swap> {
  hosted = access.hosted_swaps(caller, edit tx)
  Created(row.required(tx.execute_one<Swap>("""
    insert into {hosted} (host_id, name, cap, check_in)
    values ({access.account_id(caller)}, {new.name}, {new.cap}, {new.check_in})
    returning *
    """)))
}

fn list_swaps(caller: SignedIn<Login>, paging: owned.Wanted<100>) -> Page<Swap> {
  db.page<Swap>(access.all_swaps(caller), "id", paging.page())
}

fn show_swap(reader: Reader, edit _tx: Tx) -> Swap { reader.swap }

data NewCap is Json { cap: Cap }

fn set_cap(caller: SignedIn<Login>, edit tx: Tx, swap_id: Int, new: NewCap) -> Swap {
  writer = access.lock_swap(caller, edit tx, swap_id)
  row.required(tx.execute_one<Swap>("""
    update {access.editable_swap(writer)} set cap = {new.cap} where id = {writer.swap.id}
    returning *
    """))
}
