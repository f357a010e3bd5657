// The routes for the blocks that members send in.
import error
import json { Json }
import server/db { Page, Tx }
import server/http { Created, SignedIn }
import server/owned
import server/verbs { Verbs }
import ./access { Block, Login, Reader, Status }

pub fn add_routes(edit router: http.Router<Login>) {
  // The largest request fits, even if JSON takes 12 bytes to escape each of its characters.
  router.with(http.Options { max_body: 2_500_000 }, group => {
    group.change("POST /swaps/:swap_id/blocks", register_blocks)
  })

  router.query("GET /swaps/:swap_id/blocks", list_blocks)
  router.change("DELETE /swaps/:swap_id/blocks/:block_id", withdraw_block)
  router.change("POST /swaps/:swap_id/check-in", check_in)
}

type Description = Text where 1 <= it.char_count() <= 200
type Descriptions = List<Description> where 1 <= it.size <= 1000

data NewBlocks is Json { descriptions: Descriptions }
data Registered is Json { blocks: List<Block> }

fn register_blocks(
  caller: SignedIn<Login>,
  edit tx: Tx,
  swap_id: Int,
  new: NewBlocks,
) -> Created<Registered> {
  writer = access.lock_swap(caller, edit tx, swap_id)
  own = access.own_blocks(writer, edit tx)
  status: Status = if writer.swap.check_in { :expected } else { :arrived }
  blocks = tx.execute_all<Block>("""
    insert into {own} (swap_id, maker_id, description, status)
    select {writer.swap.id}, {writer.id}, description, {status}
    from unnest({new.descriptions}::text[]) with ordinality as given (description, place)
    order by place
    returning *
    """)
  Created(Registered { blocks })
}

fn list_blocks(reader: Reader, edit tx: Tx, paging: owned.Wanted<1000>) -> Page<Block> {
  blocks = access.visible_blocks(reader, edit tx)

  // An order by id would need an index on (swap_id, id), which Postgres then picks, for a swap that
  // it has no statistics on yet, to count each member's blocks.
  tx.page<Block>(blocks, "maker_id, id", paging.page())
}

fn withdraw_block(caller: SignedIn<Login>, edit tx: Tx, swap_id: Int, block_id: Int) {
  writer = access.lock_swap(caller, edit tx, swap_id)
  withdrawal = access.block_withdrawal(writer, edit tx, block_id)
  tx.must_change(withdrawal)
}

type BlockIds = List<Int> where 1 <= it.size <= 1000

data CheckIn is Json { block_ids: BlockIds, status: Status }
data CheckedIn is Json { blocks: List<Block> }

fn check_in(caller: SignedIn<Login>, edit tx: Tx, swap_id: Int, body: CheckIn) -> CheckedIn {
  writer = access.lock_swap(caller, edit tx, swap_id)
  blocks = tx.execute_all<Block>("""
    update {access.blocks_to_check_in(writer)} set status = {body.status}
    where id = any({body.block_ids})
    returning *
    """)

  // Failing rolls back the blocks that were found.
  if blocks.size != Set.of(body.block_ids).size { fail error.not_found() }
  CheckedIn { blocks: blocks.sorted_by(block => block.id) }
}
