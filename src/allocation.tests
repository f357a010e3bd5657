type Few = Int where 0 <= it <= 6

// No id equals its position, so a mix-up of the two shows.
fn batches_of(counts: [Few]) -> List<Batch> {
  List.filled_by(counts.size, at => Batch {
    maker_id: 1000 - at,
    block_ids: List.filled_by(counts[at], number => 5000 + 10 * at + number),
  })
}

expect allocate(7, batches_of([1, 3, 1]), 9) == :impossible([999])
expect allocate(7, batches_of([1, 3, 1, 3]), 1) == :impossible([999, 997])

expect allocate(7, batches_of([1, 1]), 1) == :dealt([
  Allocation { swap_id: 7, block_id: 5000, maker_id: 1000, recipient_id: 999 },
  Allocation { swap_id: 7, block_id: 5010, maker_id: 999, recipient_id: 1000 },
])

test "each block is dealt once, and each envelope keeps the rules" (counts: List<Few>, extra: Few) {
  (batches, cap) = (batches_of(counts), 1 + extra)
  :dealt(allocations) = allocate(7, batches, cap) else {
    expect dealer.deal(counts.map(count => Size(count)), cap) is :impossible(_)
    return
  }

  expect allocations.size == counts.sum()
  for batch in batches {
    made = allocations.filter(dealt => dealt.maker_id == batch.maker_id)
    expect made.map(dealt => dealt.block_id).sorted() == batch.block_ids

    envelope = allocations.filter(dealt => dealt.recipient_id == batch.maker_id)
    makers = envelope.map(dealt => dealt.maker_id)
    expect makers.size == batch.block_ids.size and not makers.has(batch.maker_id)
    expect makers.all(maker => makers.count(other => other == maker) <= cap)
  }
}

test "a member who sent nothing is given nothing" {
  expect allocate(7, batches_of([0, 1, 0, 1]), 1) == :dealt([
    Allocation { swap_id: 7, block_id: 5010, maker_id: 999, recipient_id: 997 },
    Allocation { swap_id: 7, block_id: 5030, maker_id: 997, recipient_id: 999 },
  ])
}
