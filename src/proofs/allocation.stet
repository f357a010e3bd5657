// The terms and lemmas that the proofs in allocation.stet use.

part of allocation

// There's a share of the batch for each owner, and together they're the whole of it.
spec fn divides(shares: [Int], batch: Batch, owners: [Batch]) -> Bool {
  shares.size == owners.size
    and shares.sum() == batch.block_ids.size
    and every share in shares { share >= 0 }
}

spec fn are_from(allocations: [Allocation], swap_id: Int, maker_id: Int, owners: [Batch]) -> Bool {
  every dealt in allocations {
    dealt.swap_id == swap_id and dealt.maker_id == maker_id and is_maker(owners, dealt.recipient_id)
  }
}

// The allocations give out just the blocks of `done`, and only to `owners`.
spec fn has_batches(
  allocations: [Allocation],
  swap_id: Int,
  done: [Batch],
  owners: [Batch],
) -> Bool {
  allocations.map(dealt => dealt.block_id) == done.flat_map(batch => batch.block_ids)
    and every batch in done { blocks_of(allocations, batch.maker_id) == batch.block_ids }
    and every dealt in allocations {
      dealt.swap_id == swap_id
        and is_maker(done, dealt.maker_id)
        and is_maker(owners, dealt.recipient_id)
    }
}

// The allocations' counts are the dealer's. `shares` has a row for each of the first batches.
spec fn has_shares(allocations: [Allocation], shares: [List<Int>], batches: [Batch]) -> Bool {
  shares.size <= batches.size
    and every row in shares { row.size == batches.size }
    and every envelope, owner in batches {
      received(allocations, owner.maker_id) == dealer.received(shares, envelope)
    }
    and every maker in 0..shares.size {
      every envelope, owner in batches {
        given(allocations, batches[maker].maker_id, owner.maker_id) == shares[maker][envelope]
      }
    }
}

// No two batches have one maker, so one batch's allocations don't change the counts of another's.
proof fn one_more_row(
  before: [Allocation],
  added: [Allocation],
  shares: [List<Int>],
  batches: [Batch],
  maker: Int,
) {
  require batches.all_distinct(batch => batch.maker_id)
  require dealer.is_square(shares, batches.size) and 0 <= maker < batches.size
  require has_shares(before, shares[..maker], batches)
  require every dealt in before { dealt.maker_id != batches[maker].maker_id }
  require every dealt in added { dealt.maker_id == batches[maker].maker_id }
  require every at, owner in batches { received(added, owner.maker_id) == shares[maker][at] }
  claim has_shares(before + added, shares[..maker + 1], batches)

  prove every at, owner in batches {
    given(before + added, batches[maker].maker_id, owner.maker_id) == shares[maker][at]
  } by {
    prove given(before, batches[maker].maker_id, owner.maker_id) == 0
    prove given(added, batches[maker].maker_id, owner.maker_id) == received(added, owner.maker_id)
  }

  prove every done in 0..maker {
    every at, owner in batches {
      given(before + added, batches[done].maker_id, owner.maker_id) == shares[done][at]
    }
  } by {
    prove given(added, batches[done].maker_id, owner.maker_id) == 0
  }
}
