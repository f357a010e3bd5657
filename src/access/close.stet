// What a close reads and saves. closing.stet decides whether it goes ahead.

part of access

pub fn Closer.expects_blocks(self, edit tx: Tx) -> Bool { not @swap.awaited(edit tx).is_empty() }

pub fn Closer.batches(self, edit tx: Tx) -> List<Batch> { @swap.batches(edit tx) }

pub fn Closer.close(self, edit tx: Tx, allocations: [Allocation]) -> Swap {
  planner.use_indexes(edit tx)  // for each allocation's foreign keys
  _ = tx.insert_all(@swap.allocations(), allocations)
  @swap.lock_names(edit tx)
  tx.execute("""
    insert into {@swap.names_at_close()} (swap_id, account_id, name)
    select {@swap.id}, named.id, named.name from {@swap.names()} named
    """)
  row.required(
    tx.execute_one<Swap>(
      "update {Swap.rows()} set closed_at = now() where id = {@swap.id} returning *"
    )
  )
}
