// The shapes of the server's replies. They're written out again here, so that a change to one of
// the program's own types shows in the tests.
import json { Json }
import server/scenarios { Reply }

pub fn is_conflict(reply: Reply, code: Str) -> Bool {
  reply.status() == 409 and reply.text_at("code") == code
}

data Page<T> { items: List<T>, next: Text? }
Page<T: Json> is Json

pub fn items<T: Json + Owned>(page: Reply) -> List<T> { json.decode<Page<T>>(page.body).items }

pub fn has_next(page: Reply) -> Bool { json.decode<Page<json.RawJson>>(page.body).next is not none }

pub data Member is Json {
  id: Int,
  name: Text,
  blocks_sent: Int,
  blocks_expected: Int,
  blocks_set_aside: Int,
}

pub data Block is Json { id: Int, maker_id: Int, description: Text, status: Text }

pub data DealtBlock is Json {
  id: Int,
  maker_id: Int,
  maker_name: Text,
  description: Text,
  status: Text,
}

pub fn DealtBlock.as_registered(self) -> Block {
  Block { id: @id, maker_id: @maker_id, description: @description, status: @status }
}

pub data Envelope is Json { member: Member, blocks: List<DealtBlock>, returned: List<Block> }

pub data Waiting is Json { member_id: Int, count: Int }

pub data Extra is Json { member_id: Int, block_ids: List<Int> }

pub data Previewed {
  has_deal: Bool,
  least_cap: Int?,
  waiting_for: List<Waiting> = [],
  surplus: List<Extra> = [],
}

pub Previewed is Json { writes_null = true }
