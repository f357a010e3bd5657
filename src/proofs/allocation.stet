// The terms and lemmas that the proofs in allocation.stet use.

part of allocation

// There's a share of the batch for each owner, and together they're the whole of it.
spec fn divides(shares: [Int], batch: Batch, owners: [Batch]) -> Bool {
  shares.size == owners.size
    and shares.sum() == batch.block_ids.size
    and every share in shares { share >= 0 }
}

spec fn are_from(allocations: [Allocation], swap_id: Int, maker_id: Int, owners: [Batch]) -> Bool {
  every dealt in allocations {
    dealt.swap_id == swap_id and dealt.maker_id == maker_id and is_maker(owners, dealt.recipient_id)
  }
}

// The allocations give out just the blocks of `done`, and only to `owners`.
spec fn has_batches(
  allocations: [Allocation],
  swap_id: Int,
  done: [Batch],
  owners: [Batch],
) -> Bool {
  allocations.map(dealt => dealt.block_id) == done.flat_map(batch => batch.block_ids)
    and every batch in done { blocks_of(allocations, batch.maker_id) == batch.block_ids }
    and every dealt in allocations {
      dealt.swap_id == swap_id
        and is_maker(done, dealt.maker_id)
        and is_maker(owners, dealt.recipient_id)
    }
}

// The allocations' counts are the dealer's. `shares` has a row for each of the first batches.
spec fn has_shares(allocations: [Allocation], shares: [List<Int>], batches: [Batch]) -> Bool {
  shares.size <= batches.size
    and every row in shares { row.size == batches.size }
    and every envelope, owner in batches {
      received(allocations, owner.maker_id) == dealer.received(shares, envelope)
    }
    and every maker in 0..shares.size {
      every envelope, owner in batches {
        given(allocations, batches[maker].maker_id, owner.maker_id) == shares[maker][envelope]
      }
    }
}

// No two batches have one maker, so one batch's allocations don't change the counts of another's.
proof fn one_more_row(
  before: [Allocation],
  added: [Allocation],
  shares: [List<Int>],
  batches: [Batch],
  maker: Int,
) {
  require batches.all_distinct(batch => batch.maker_id)
  require dealer.is_square(shares, batches.size) and 0 <= maker < batches.size
  require has_shares(before, shares[..maker], batches)
  require every dealt in before { dealt.maker_id != batches[maker].maker_id }
  require every dealt in added { dealt.maker_id == batches[maker].maker_id }
  require every at, owner in batches { received(added, owner.maker_id) == shares[maker][at] }
  claim has_shares(before + added, shares[..maker + 1], batches)

  prove every at, owner in batches {
    given(before + added, batches[maker].maker_id, owner.maker_id) == shares[maker][at]
  }
}

// ## Refusals

spec fn are_sizes_of(sent: [Size], batches: [Batch]) -> Bool {
  sent.size == batches.size and every at, batch in batches { sent[at] == batch.block_ids.size }
}

// Any allocations, counted up as the dealer would have them.
spec fn shares_of(allocations: [Allocation], batches: [Batch]) -> [List<Int>] {
  batches.map(maker => batches.map(owner => given(allocations, maker.maker_id, owner.maker_id)))
}

// Each allocation is counted once in its maker's row, and once in its recipient's column.
proof fn shares_add_up(allocations: [Allocation], batches: [Batch], id: Int) {
  require batches.all_distinct(batch => batch.maker_id)
  require every dealt in allocations {
    is_maker(batches, dealt.maker_id) and is_maker(batches, dealt.recipient_id)
  }

  claim batches.sum(owner => given(allocations, id, owner.maker_id))
    == blocks_of(allocations, id).size
  claim batches.sum(maker => given(allocations, maker.maker_id, id)) == received(allocations, id)

  sum_by_rows_or_columns(
    allocations,
    batches,
    (dealt, owner) => Int(dealt.maker_id == id and dealt.recipient_id == owner.maker_id),
    dealt => Int(dealt.maker_id == id),
    owner => given(allocations, id, owner.maker_id),
  )

  sum_by_rows_or_columns(
    allocations,
    batches,
    (dealt, maker) => Int(dealt.maker_id == maker.maker_id and dealt.recipient_id == id),
    dealt => Int(dealt.recipient_id == id),
    maker => given(allocations, maker.maker_id, id),
  )
}

// So if the dealer has no fair shares, there are no fair allocations, in any order.
proof fn fair_deal_has_fair_shares(
  allocations: [Allocation],
  batches: [Batch],
  sent: [Size],
  cap: Int,
) {
  require batches.all_distinct(batch => batch.maker_id) and are_sizes_of(sent, batches)
  claim if is_fair(allocations, batches, cap) {
    dealer.is_fair(shares_of(allocations, batches), sent, cap)
  }

  if is_fair(allocations, batches, cap) {
    shares = shares_of(allocations, batches)
    prove every at in 0..sent.size {
      shares[at].sum() == sent[at] and dealer.received(shares, at) == sent[at]
    } by {
      shares_add_up(allocations, batches, batches[at].maker_id)
    }
  }
}

// The dealer's reason for refusing still holds when its makers are named by their ids.
proof fn ids_sent_too_much(
  makers: [Int],
  maker_ids: [Int],
  batches: [Batch],
  sent: [Size],
  cap: Int,
) {
  require batches.all_distinct(batch => batch.maker_id) and are_sizes_of(sent, batches)
  require maker_ids.size == makers.size
  require every at, maker in makers {
    0 <= maker < batches.size and maker_ids[at] == batches[maker].maker_id
  }

  require dealer.sent_too_much(makers, sent, cap)
  claim sent_too_much(maker_ids, batches, cap)

  prove every at, batch in batches { maker_ids.has(batch.maker_id) == makers.has(at) }
  prove every at, owner in batches {
    can_take(owner, maker_ids, batches, cap) == dealer.can_take(at, makers, sent, cap)
  }
}
