// The rules of a deal, checked without any of the program's own code.
import ./client { Quilter }
import ./replies { Block, DealtBlock, Envelope, items }

// Holds what the host is told against what the members registered, by the spec's own words.
pub fn expect_fair_envelopes(host: Quilter, swap: Int) {
  cap = host.client.get("/swaps/{swap}").int_at("cap")
  registered = items<Block>(host.blocks(swap))
  sent = registered.filter(block => block.status == "arrived")
  set_aside = registered.filter(block => block.status == "set_aside")
  envelopes = items<Envelope>(host.envelopes(swap))
  dealt = envelopes.flat_map(envelope => envelope.blocks.map(DealtBlock.as_registered))
  expect dealt.sorted_by(block => (block.maker_id, block.id)) == sent
  for envelope in envelopes {
    makers = envelope.blocks.map(block => block.maker_id)
    expect makers.size == sent.count(block => block.maker_id == envelope.member.id)
    expect not makers.has(envelope.member.id)
    expect makers.all(maker => makers.count(other => other == maker) <= cap)
    expect envelope.returned == set_aside.filter(block => block.maker_id == envelope.member.id)
  }
}
