// Turns the dealer's numbers into real blocks and people.

part proofs/allocation

import sql { Row }
import ./dealer
import ./forecast

// All of one member's arrived blocks.
pub data Batch is Row { maker_id: Int, block_ids: List<Int> }

pub data Allocation is Row { swap_id: Int, block_id: Int, maker_id: Int, recipient_id: Int }

pub type Outcome =
  | dealt(List<Allocation>)
  | impossible(List<Int>)  // The ids of makers whose blocks can't all be placed.

// ## The rules

pub spec fn is_maker(batches: [Batch], id: Int) -> Bool {
  any batch in batches { batch.maker_id == id }
}

pub spec fn blocks_of(allocations: [Allocation], maker_id: Int) -> [Int] {
  allocations.filter(dealt => dealt.maker_id == maker_id).map(dealt => dealt.block_id)
}

pub spec fn received(allocations: [Allocation], recipient_id: Int) -> Int {
  allocations.count(dealt => dealt.recipient_id == recipient_id)
}

pub spec fn given(allocations: [Allocation], maker_id: Int, recipient_id: Int) -> Int {
  allocations.count(dealt => dealt.maker_id == maker_id and dealt.recipient_id == recipient_id)
}

// Every block is dealt, under its own maker's name. Everyone gets back as many as they sent, none
// of their own, and no more than the cap from one maker.
pub spec fn is_fair(allocations: [Allocation], batches: [Batch], cap: Int) -> Bool {
  every dealt in allocations {
    is_maker(batches, dealt.maker_id)
      and is_maker(batches, dealt.recipient_id)
      and dealt.recipient_id != dealt.maker_id
  }
    and every batch in batches {
      is_permutation(blocks_of(allocations, batch.maker_id), batch.block_ids)
        and received(allocations, batch.maker_id) == batch.block_ids.size
    }
    and every maker in batches {
      every owner in batches { given(allocations, maker.maker_id, owner.maker_id) <= cap }
    }
}

// An envelope takes no more than its owner sent, and no more than the cap from each of the others.
pub spec fn can_take(owner: Batch, maker_ids: [Int], batches: [Batch], cap: Int) -> Int {
  offered = batches.sum(batch => {
    if maker_ids.has(batch.maker_id) and batch.maker_id != owner.maker_id { cap } else { 0 }
  })

  min(owner.block_ids.size, offered)
}

// These makers sent more between them than all of the envelopes can take from them.
pub spec fn sent_too_much(maker_ids: [Int], batches: [Batch], cap: Int) -> Bool {
  batches.sum(batch => if maker_ids.has(batch.maker_id) { batch.block_ids.size } else { 0 })
    > batches.sum(owner => can_take(owner, maker_ids, batches, cap))
}

pub spec fn sizes_of(batches: [Batch]) -> [Size] {
  batches.map(batch => Size(batch.block_ids.size))
}

// ## Dealing

pub fn allocate(swap_id: Int, batches: [Batch], cap: Int) -> Outcome {
  require cap >= 1
  require every at in 0..batches.size {
    every earlier in 0..at { batches[earlier].maker_id != batches[at].maker_id }
  }

  claim if result is :dealt(allocations) {
    is_fair(allocations, batches, cap) and every dealt in allocations { dealt.swap_id == swap_id }
  }

  // No block is lost, made up or dealt twice.
  claim if result is :dealt(allocations) {
    allocations.map(dealt => dealt.block_id) == batches.flat_map(batch => batch.block_ids)
  }

  claim if result is :impossible(_) {
    every allocations: List<Allocation> { not is_fair(allocations, batches, cap) }
  }

  claim if result is :impossible(maker_ids) {
    sent_too_much(maker_ids, batches, cap)
      and maker_ids.all_distinct(id => id)
      and every id in maker_ids { is_maker(batches, id) }
  }

  // The preview goes by this.
  claim (result is :dealt(_)) == forecast.fits(sizes_of(batches), cap)

  claim terminates
  claim never panics except ["deep recursion"]

  sent = batches.map(batch => Size(batch.block_ids.size))
  match dealer.deal(sent, cap) {
    :dealt(shares) => {
      proof forecast.fair_shares_fit(shares, sent, cap)
      :dealt(hand_out(swap_id, batches, shares))
    }
    :impossible(makers) => {
      prove every allocations: List<Allocation> { not is_fair(allocations, batches, cap) } by {
        fair_deal_has_fair_shares(allocations, batches, sent, cap)
      }

      maker_ids = makers.map(maker => batches[maker].maker_id)
      proof ids_sent_too_much(makers, maker_ids, batches, sent, cap)
      proof forecast.too_much_does_not_fit(makers, sent, cap)
      :impossible(maker_ids)
    }
  }
}

fn hand_out(swap_id: Int, batches: [Batch], shares: dealer.Shares) -> List<Allocation> {
  proved require batches.all_distinct(batch => batch.maker_id) and shares.size == batches.size
  proved require every maker, batch in batches { divides(shares[maker], batch, batches) }
  claim has_batches(result, swap_id, batches, batches)
  claim has_shares(result, shares, batches)

  var allocations = List<Allocation>()
  for maker, batch in batches {
    invariant has_batches(allocations, swap_id, batches[..maker], batches)
    invariant has_shares(allocations, shares[..maker], batches)

    added = hand_out_batch(swap_id, batch, batches, shares[maker])
    proof one_more_row(allocations, added, shares, batches, maker)
    allocations.append(added)
  }

  allocations
}

// `shares` has the number of the batch's blocks that go to each of `owners`.
fn hand_out_batch(swap_id: Int, batch: Batch, owners: [Batch], shares: [Int]) -> List<Allocation> {
  proved require owners.all_distinct(owner => owner.maker_id) and divides(shares, batch, owners)
  claim result.map(dealt => dealt.block_id) == batch.block_ids
  claim are_from(result, swap_id, batch.maker_id, owners)
  claim every at, owner in owners { received(result, owner.maker_id) == shares[at] }

  var allocations = List<Allocation>()
  for envelope, share in shares {
    invariant allocations.size == shares[..envelope].sum() <= batch.block_ids.size
    invariant allocations.map(dealt => dealt.block_id) == batch.block_ids[..allocations.size]
    invariant every at, owner in owners {
      received(allocations, owner.maker_id) == if at < envelope { shares[at] } else { 0 }
    }

    (maker_id, recipient_id) = (batch.maker_id, owners[envelope].maker_id)
    block_ids = batch.block_ids[allocations.size..allocations.size + share]
    allocations.append(block_ids.map(block_id => Allocation {
      swap_id,
      block_id,
      maker_id,
      recipient_id,
    }))
  }

  allocations
}
