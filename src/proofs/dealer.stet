// The terms and lemmas that the dealer's proofs use.

part of dealer

spec fn Table.is_sound(self, members: Int) -> Bool {
  keeps_limits(@shares, members, @cap)
    and @sent.size == members
    and @room.size == members
    and every room in @room { room >= 0 }
}

// How many blocks the envelope will have when it's full.
spec fn Table.capacity(self, envelope: Int) -> Int {
  received(@shares, envelope) + (@room.get(envelope) else 0)
}

spec fn Tried.has_size(self, members: Int) -> Bool {
  @makers.size == members and @envelopes.size == members
}

spec fn Tried.makers_left(self) -> Int { @makers.count(is_tried => not is_tried) }

spec fn Tried.includes(self, earlier: Tried) -> Bool {
  @makers.size == earlier.makers.size
    and @envelopes.size == earlier.envelopes.size
    and every maker in 0..@makers.size {
      if earlier.makers[maker] { @makers[maker] }
    }
    and every envelope in 0..@envelopes.size {
      if earlier.envelopes[envelope] { @envelopes[envelope] }
    }
}

// One more of the maker's blocks is placed, and as many of everyone else's. None of the maker's
// has moved, nor any of a maker who had been tried.
spec fn Table.has_one_more(self, before: Table, maker: Int, tried: Tried) -> Bool {
  members = @shares.size
  is_square(@shares, members)
    and is_square(before.shares, members)
    and tried.has_size(members)
    and 0 <= maker < members
    and every other in 0..members {
      @shares[other].sum() == before.shares[other].sum() + Int(other == maker)
    }
    and every other in 0..members {
      if tried.makers[other] { identical(@shares[other], before.shares[other]) }
    }
    and every envelope in 0..members { @shares[maker][envelope] >= before.shares[maker][envelope] }
}

// As many blocks are wanted as were sent, so once all are placed, every envelope is full.
proof fn no_room_is_left(table: Table, sent: [Size]) {
  require table.is_sound(sent.size)
  require every member in 0..sent.size {
    table.capacity(member) == sent[member] and table.shares[member].sum() == sent[member]
  }

  claim every member in 0..sent.size { received(table.shares, member) == sent[member] }

  everyone = range_list(0, sent.size)
  sum_by_rows_or_columns(
    table.shares,
    everyone,
    (row, envelope) => row.get(envelope) else 0,
    row => row.sum(),
    envelope => received(table.shares, envelope),
  )
  prove table.shares.sum(row => row.sum()) == sent.sum()
  prove everyone.sum(envelope => received(table.shares, envelope)) == sent.sum()
}

// Every envelope that the maker may give to has been tried.
spec fn Table.has_tried_envelopes(self, maker: Int, tried: Tried) -> Bool {
  members = @room.size
  is_square(@shares, members)
    and tried.has_size(members)
    and 0 <= maker < members
    and every envelope in 0..members {
      if maker != envelope and @shares[maker][envelope] < @cap { tried.envelopes[envelope] }
    }
}

// The envelope is full, and every maker with a block in it has been tried.
spec fn Table.has_tried_makers(self, envelope: Int, tried: Tried) -> Bool {
  members = @room.size
  is_square(@shares, members)
    and tried.has_size(members)
    and 0 <= envelope < members
    and @room[envelope] == 0
    and every maker in 0..members {
      if @shares[maker][envelope] > 0 { tried.makers[maker] }
    }
}

// All that was tried since `earlier` led nowhere, apart from the maker and the envelope that are
// still being searched.
spec fn Table.is_exhausted(
  self,
  earlier: Tried,
  tried: Tried,
  open_maker: Int?,
  open_envelope: Int?,
) -> Bool {
  members = @room.size
  earlier.has_size(members)
    and tried.has_size(members)
    and every maker in 0..members {
      if tried.makers[maker] and not earlier.makers[maker] and open_maker != some(maker) {
        @has_tried_envelopes(maker, tried)
      }
    }
    and every envelope in 0..members {
      if tried.envelopes[envelope]
          and not earlier.envelopes[envelope]
          and open_envelope != some(envelope) {
        @has_tried_makers(envelope, tried)
      }
    }
}

// These three count only the blocks of the makers in `group`.
spec fn cell(shares: [List<Int>], group: [Int], maker: Int, envelope: Int) -> Int {
  if group.has(maker) and shares.get(maker) is some(row) { row.get(envelope) else 0 } else { 0 }
}

spec fn from_maker(shares: [List<Int>], group: [Int], maker: Int) -> Int {
  if group.has(maker) and shares.get(maker) is some(row) { row.sum() } else { 0 }
}

spec fn in_envelope(shares: [List<Int>], group: [Int], envelope: Int) -> Int {
  range_list(0, shares.size).sum(maker => cell(shares, group, maker, envelope))
}

proof fn group_adds_up(shares: [List<Int>], group: [Int]) {
  require is_square(shares, shares.size)
  claim range_list(0, shares.size).sum(maker => from_maker(shares, group, maker))
    == range_list(0, shares.size).sum(envelope => in_envelope(shares, group, envelope))

  everyone = range_list(0, shares.size)
  sum_by_rows_or_columns(
    everyone,
    everyone,
    (maker, envelope) => cell(shares, group, maker, envelope),
    maker => from_maker(shares, group, maker),
    envelope => in_envelope(shares, group, envelope),
  )
}

// When a search fails, each envelope already has as many of the tried makers' blocks as it can
// take, and one of those blocks is still left over.
proof fn dead_end_is_too_much(table: Table, tried: Tried, stuck: Int, sent: [Size], group: [Int]) {
  require table.is_sound(sent.size) and tried.has_size(sent.size)
  require every member in 0..sent.size {
    table.capacity(member) == sent[member] and table.shares[member].sum() <= sent[member]
  }

  require 0 <= stuck < sent.size and tried.makers[stuck] and table.shares[stuck].sum() < sent[stuck]
  require every maker in 0..sent.size { group.has(maker) == tried.makers[maker] }
  require every maker in 0..sent.size {
    if tried.makers[maker] { table.has_tried_envelopes(maker, tried) }
  }

  require every envelope in 0..sent.size {
    if tried.envelopes[envelope] { table.has_tried_makers(envelope, tried) }
  }

  claim sent_too_much(group, sent, table.cap)

  everyone = range_list(0, sent.size)
  prove every envelope in 0..sent.size {
    can_take(envelope, group, sent, table.cap) <= in_envelope(table.shares, group, envelope)
  } by {
    if tried.envelopes[envelope] {
      // The envelope is full, and has only the group's blocks in it.
      prove in_envelope(table.shares, group, envelope) == received(table.shares, envelope)
    } else {
      // Each of the group is already at the cap for this envelope, or is its owner.
      sum_le(
        everyone,
        maker => if group.has(maker) and maker != envelope { table.cap } else { 0 },
        maker => cell(table.shares, group, maker, envelope),
      )
    }
  }

  group_adds_up(table.shares, group)
  prove everyone.sum(envelope => can_take(envelope, group, sent, table.cap))
    <= everyone.sum(envelope => in_envelope(table.shares, group, envelope))
  prove everyone.sum(maker => from_maker(table.shares, group, maker)) < sent_by(group, sent)
}

// A fair deal would place all of the group's blocks, with no more in an envelope than it can take.
pub proof fn too_much_has_no_deal(group: [Int], sent: [Size], cap: Int, shares: [List<Int>]) {
  require sent_too_much(group, sent, cap)
  claim not is_fair(shares, sent, cap)

  if is_fair(shares, sent, cap) {
    everyone = range_list(0, sent.size)
    prove every envelope in 0..sent.size {
      in_envelope(shares, group, envelope) <= can_take(envelope, group, sent, cap)
    } by {
      // The group's blocks are only some of those in the envelope.
      prove in_envelope(shares, group, envelope) <= received(shares, envelope)
    }

    group_adds_up(shares, group)
    prove everyone.sum(envelope => in_envelope(shares, group, envelope))
      <= everyone.sum(envelope => can_take(envelope, group, sent, cap))
    prove everyone.sum(maker => from_maker(shares, group, maker)) == sent_by(group, sent)
  }
}
