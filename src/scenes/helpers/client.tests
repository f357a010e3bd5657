// Someone who calls the server.
import json
import server/scenarios { Reply, TestClient, as_user }
import ./replies { Block, Envelope, Member, items }

pub data Quilter { id: Int, client: TestClient }

pub fn with_token(name: Str, id: Int, token: Str) -> Quilter {
  Quilter { id, client: as_user(name).with_header("authorization", "Bearer {token}") }
}

pub fn Quilter.with_idempotency_key(self, key: Str) -> Quilter {
  Quilter { id: @id, client: @client.with_header("idempotency-key", key) }
}

// ## Requests

pub fn Quilter.add_account(self, name: Str, role: Str) -> Reply {
  @client.post("/accounts", json.object().text("name", name).text("role", role).finish())
}

pub fn Quilter.rename(self, id: Int, name: Str) -> Reply {
  @client.put("/accounts/{id}/name", json.object().text("name", name).finish())
}

pub fn Quilter.issue_token(self, id: Int) -> Reply { @client.post("/accounts/{id}/token", "") }

pub fn Quilter.add_swap(self, cap: Int, name: Str = "Stars") -> Reply {
  @client.post("/swaps", json.object().text("name", name).int("cap", cap).finish())
}

pub fn Quilter.add_check_in_swap(self, cap: Int) -> Reply {
  body = json.object().text("name", "Stars").int("cap", cap).put("check_in", true).finish()
  @client.post("/swaps", body)
}

pub fn Quilter.set_cap(self, swap: Int, cap: Int) -> Reply {
  @client.put("/swaps/{swap}/cap", json.object().int("cap", cap).finish())
}

pub fn Quilter.join(self, swap: Int) -> Reply { @client.post("/swaps/{swap}/members", "") }

pub fn Quilter.members(self, swap: Int) -> Reply { @client.get("/swaps/{swap}/members") }

pub fn Quilter.remove(self, swap: Int, member: Quilter) -> Reply {
  @client.delete("/swaps/{swap}/members/{member.id}")
}

pub fn Quilter.register(self, swap: Int, descriptions: [Text]) -> Reply {
  @client.post("/swaps/{swap}/blocks", json.object().put("descriptions", descriptions).finish())
}

pub fn Quilter.blocks(self, swap: Int) -> Reply { @client.get("/swaps/{swap}/blocks") }

pub fn Quilter.withdraw(self, swap: Int, block: Int) -> Reply {
  @client.delete("/swaps/{swap}/blocks/{block}")
}

pub fn Quilter.check_in(self, swap: Int, block_ids: [Int], status: Str) -> Reply {
  body = json.object().put("block_ids", block_ids).text("status", status).finish()
  @client.post("/swaps/{swap}/check-in", body)
}

pub fn Quilter.preview(self, swap: Int) -> Reply { @client.get("/swaps/{swap}/preview") }

pub fn Quilter.close(self, swap: Int) -> Reply { @client.post("/swaps/{swap}/close", "") }

pub fn Quilter.close_without_expected(self, swap: Int) -> Reply {
  @client.post("/swaps/{swap}/close?without_expected=true", "")
}

pub fn Quilter.envelopes(self, swap: Int) -> Reply { @client.get("/swaps/{swap}/envelopes") }

// ## What the replies say

pub fn Quilter.sees_open(self, swap: Int) -> Bool {
  @client.get("/swaps/{swap}").json_at("closed_at") == "null"
}

pub fn Quilter.member_names(self, swap: Int) -> List<Text> {
  items<Member>(@members(swap)).map(member => copy member.name)
}

// How many of each member's blocks have arrived, are expected and are set aside.
pub fn Quilter.counts(self, swap: Int) -> List<(Int, Int, Int)> {
  members = items<Member>(@members(swap))
  members.map(member => (member.blocks_sent, member.blocks_expected, member.blocks_set_aside))
}

pub fn Quilter.block_ids(self, swap: Int) -> List<Int> {
  items<Block>(@blocks(swap)).map(block => block.id)
}

pub fn Quilter.statuses(self, swap: Int) -> List<Text> {
  items<Block>(@blocks(swap)).map(block => copy block.status)
}

// The ids of each envelope's dealt blocks, and of its returned ones.
pub fn Quilter.envelope_ids(self, swap: Int) -> List<(List<Int>, List<Int>)> {
  envelopes = items<Envelope>(@envelopes(swap))
  envelopes.map(one => (one.blocks.map(block => block.id), one.returned.map(block => block.id)))
}

// The name of each envelope's owner, and of the maker of each block in it.
pub fn Quilter.labels(self, swap: Int) -> List<(Text, List<Text>)> {
  envelopes = items<Envelope>(@envelopes(swap))
  envelopes.map(one => (copy one.member.name, one.blocks.map(block => copy block.maker_name)))
}

// ## Any route

// A body that the route accepts. Where it reads none, this is long enough to be sent slowly.
pub table valid_body(pattern: Str) -> Str {
  "/accounts"                => `{"name":"New","role":"staff"}`
  "/accounts/:id/name"       => `{"name":"New"}`
  "/swaps"                   => `{"name":"New","cap":1}`
  "/swaps/:swap_id/cap"      => `{"cap":2}`
  "/swaps/:swap_id/blocks"   => `{"descriptions":["New"]}`
  "/swaps/:swap_id/check-in" => `{"block_ids":[1],"status":"set_aside"}`
  else                       => `{        }`
}
