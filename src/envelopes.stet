// The routes that tell the host what goes in each member's envelope, and who made it.
import error
import json { Json }
import server/db { Page, Tx }
import server/http
import server/owned
import server/verbs { Verbs }
import ./access { Block, Dealt, DealtBlock, Login, Member, Reader }

pub fn add_routes(edit router: http.Router<Login>) {
  // A page of the largest envelopes is about 25 MB.
  router.with(http.Options { cpu: 2s }, group => {
    group.query("GET /swaps/:swap_id/envelopes", list_envelopes)
  })

  router.query("GET /swaps/:swap_id/envelopes/:member_id", show_envelope)
}

// `returned` has the owner's set-aside blocks, which are no part of the deal.
data Envelope is Json { member: Member, blocks: List<DealtBlock>, returned: List<Block> }

// A page is short, since each envelope on it may have 1,000 blocks.
fn list_envelopes(reader: Reader, edit tx: Tx, paging: owned.Wanted<20>) -> Page<Envelope> {
  dealt = access.dealt(reader)
  members = tx.page<Member>(dealt.members, "id", paging.page())
  var items = List<Envelope>()
  for member in members.items { items.push(read_envelope(edit tx, dealt, member)) }
  Page { items, next: members.next }
}

fn show_envelope(reader: Reader, edit tx: Tx, member_id: Int) -> Envelope {
  dealt = access.dealt(reader)
  read_envelope(edit tx, dealt, error.found(tx.find<Member>(dealt.members, member_id)))
}

fn read_envelope(edit tx: Tx, dealt: Dealt, take member: Member) -> Envelope {
  blocks = tx.all<DealtBlock>(
    "select * from {dealt.blocks} where recipient_id = {member.id} order by maker_id, id"
  )

  // To put these in order, Postgres may go through every swap's blocks by their ids.
  returned = tx.all<Block>("select * from {dealt.returned} where maker_id = {member.id}")
  Envelope { member, blocks, returned: returned.sorted_by(block => block.id) }
}
