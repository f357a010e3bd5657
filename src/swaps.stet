// The routes for a swap itself.
import json { Json }
import server/db { Tx }
import server/http { Created, SignedIn }
import server/row
import server/verbs { Verbs }
import ./access { Cap, Swap }

pub fn add_routes(edit router: http.Router<Text>) { router.change("POST /swaps", add_swap) }

type Name = Text where 1 <= it.char_count() <= 200
data NewSwap is Json { name: Name, cap: Cap }

fn add_swap(caller: SignedIn<Text>, edit tx: Tx, new: NewSwap) -> Created<Swap> {
  Created(row.required(tx.execute_one<Swap>("""
    insert into {access.hosted_swaps(caller)} (host_id, name, cap)
    values ({access.account_id(caller)}, {new.name}, {new.cap})
    returning *
    """)))
}
