// The routes that tell the host what goes in each member's envelope, and who made it.
import error
import json { Json }
import server/db { Page, Tx }
import server/http
import server/owned
import server/verbs { Verbs }
import ./access { Block, DealtBlock, EnvelopeQueries, Login, Member, Reader }

pub fn add_routes(edit router: http.Router<Login>) {
  // A page of the largest envelopes is about 25 MB.
  router.with(http.Options { cpu: 2s }, group => {
    group.query("GET /swaps/:swap_id/envelopes", list_envelopes)
  })

  router.query("GET /swaps/:swap_id/envelopes/:member_id", show_envelope)
}

// `returned` has the owner's set-aside blocks, which are no part of the deal.
data Envelope is Json { member: Member, blocks: List<DealtBlock>, returned: List<Block> }

// A page is short, since each envelope on it may have 1,000 blocks.
fn list_envelopes(reader: Reader, edit tx: Tx, paging: owned.Wanted<20>) -> Page<Envelope> {
  queries = access.envelope_queries(reader)
  members = tx.page<Member>(queries.members, "id", paging.page())
  var items = List<Envelope>()
  for member in members.items { items.push(read_envelope(edit tx, queries, member)) }
  Page { items, next: members.next }
}

fn show_envelope(reader: Reader, edit tx: Tx, member_id: Int) -> Envelope {
  queries = access.envelope_queries(reader)
  read_envelope(edit tx, queries, error.found(tx.find<Member>(queries.members, member_id)))
}

fn read_envelope(edit tx: Tx, queries: EnvelopeQueries, take member: Member) -> Envelope {
  blocks = tx.all<DealtBlock>(
    "select * from {queries.blocks} where recipient_id = {member.id} order by maker_id, id"
  )

  // To put these in order, Postgres may go through every swap's blocks by their ids.
  returned = tx.all<Block>("select * from {queries.returned} where maker_id = {member.id}")
  Envelope { member, blocks, returned: returned.sorted_by(block => block.id) }
}
