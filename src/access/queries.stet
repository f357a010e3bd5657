// The queries about one swap. None of them checks the caller.

part of access

// ## Members

fn Swap.has_member(self, edit tx: Tx, id: Int) -> Bool {
  tx.one<Int>("select account_id from {@members()} where account_id = {id}") is not none
}

data Named is Row { id: Int, name: Text }

// What each member goes by. A closed swap never changes, so it keeps the names that it closed with.
fn Swap.names(self) -> sql.Rows<Named> {
  if @is_closed() {
    return "select account_id as id, name from {@names_at_close()}"
  }

  """
    select account.id, account.name
    from {@members()} join {Accounts.rows()} on account.id = member.account_id
    """
}

fn Swap.named_members(self) -> sql.Rows<Member> {
  """
    select named.id, named.name,
      (select count(*) from {@blocks_that_are(:arrived)} where block.maker_id = named.id)
        as blocks_sent,
      (select count(*) from {@blocks_that_are(:expected)} where block.maker_id = named.id)
        as blocks_expected,
      (select count(*) from {@blocks_that_are(:set_aside)} where block.maker_id = named.id)
        as blocks_set_aside
    from {@names()} named
    """
}

// ## Blocks

fn is_any_held(edit tx: Tx, blocks: sql.Writable<Block, sql.Everyone>) -> Bool {
  tx.one<Int>("select maker_id from {blocks} where status <> 'expected' limit 1") is not none
}

// Only arrived blocks count as sent. The close and its preview both read them here.
fn Swap.batches(self, edit tx: Tx) -> List<Batch> {
  tx.all<Batch>("""
    select maker_id, array_agg(id order by id) as block_ids from {@blocks_that_are(:arrived)}
    group by maker_id order by maker_id
    """)
}

fn Swap.awaited(self, edit tx: Tx) -> List<Awaited> {
  tx.all<Awaited>("""
    select maker_id as member_id, count(*) as count from {@blocks_that_are(:expected)}
    group by maker_id order by maker_id
    """)
}

// ## Envelopes

// Queries that haven't been sent yet. A route narrows them to the envelopes that it shows.
pub data EnvelopeQueries {
  members: sql.Rows<Member>,
  blocks: sql.Rows<DealtBlock>,
  returned: sql.Rows<Block>,
}

fn Swap.envelope_queries(self) -> EnvelopeQueries {
  // Each block and name is looked up by its whole key, and the `limit` keeps Postgres from making a
  // join of that. For a join, it may read all of the blocks or names again for each envelope.
  EnvelopeQueries {
    members: @named_members(),
    blocks: """
      select dealt.id, dealt.description, dealt.status, dealt.maker_id, allocation.recipient_id,
        (select maker.name from {@names()} maker where maker.id = allocation.maker_id)
          as maker_name
      from {@allocations()} cross join lateral (
        select * from {@blocks()}
        where block.maker_id = allocation.maker_id and block.id = allocation.block_id limit 1) dealt
      """,
    returned: @blocks_that_are(:set_aside),
  }
}
