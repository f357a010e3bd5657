// Works out how many of each maker's blocks go in each envelope. Members are numbered from 0, and
// each is both a maker and the owner of an envelope.
//
// This is a maximum flow from makers to envelopes. Blocks are placed one at a time, and one that
// fits nowhere takes the place of another maker's, which is placed again in its turn. That search
// is slow, so the order of the makers and the choice of an envelope are meant to keep it rare.

part proofs/dealer

// `shares[maker][envelope]` is how many of that maker's blocks go in that envelope.
pub type Shares = List<List<Int>>

pub type Outcome =
  | dealt(Shares)
  | impossible(List<Int>)  // These makers sent more between them than the envelopes can take.

pub spec fn is_square(shares: [List<Int>], members: Int) -> Bool {
  shares.size == members and every row in shares { row.size == members }
}

pub spec fn received(shares: [List<Int>], envelope: Int) -> Int {
  shares.sum(row => row.get(envelope) else 0)
}

// Nobody gets a block of their own, or more than the cap from one maker.
pub spec fn keeps_limits(shares: [List<Int>], members: Int, cap: Int) -> Bool {
  is_square(shares, members)
    and every maker in 0..members { shares[maker][maker] == 0 }
    and every maker in 0..members {
      every envelope in 0..members { 0 <= shares[maker][envelope] <= cap }
    }
}

// Besides that, every block is dealt, and everyone gets back as many as they sent.
pub spec fn is_fair(shares: [List<Int>], sent: [Size], cap: Int) -> Bool {
  keeps_limits(shares, sent.size, cap)
    and every maker in 0..sent.size { shares[maker].sum() == sent[maker] }
    and every envelope in 0..sent.size { received(shares, envelope) == sent[envelope] }
}

// An envelope takes no more than its owner sent, and no more than the cap from each of the others.
pub spec fn can_take(envelope: Int, makers: [Int], sent: [Size], cap: Int) -> Int {
  offered = range_list(0, sent.size)
    .sum(maker => if makers.has(maker) and maker != envelope { cap } else { 0 })
  min(sent.get(envelope) else 0, offered)
}

pub spec fn sent_by(makers: [Int], sent: [Size]) -> Int {
  range_list(0, sent.size).sum(maker => if makers.has(maker) { sent.get(maker) else 0 } else { 0 })
}

// These makers sent more between them than all of the envelopes can take from them.
pub spec fn sent_too_much(makers: [Int], sent: [Size], cap: Int) -> Bool {
  sent_by(makers, sent)
    > range_list(0, sent.size).sum(envelope => can_take(envelope, makers, sent, cap))
}

// `sent` has the number of blocks that each member sent.
pub fn deal(sent: [Size], cap: Int) -> Outcome {
  require cap >= 1
  claim if result is :dealt(shares) { is_fair(shares, sent, cap) }
  claim if result is :impossible(_) {
    every shares: Shares { not is_fair(shares, sent, cap) }
  }

  claim if result is :impossible(makers) {
    sent_too_much(makers, sent, cap)
      and makers.all_distinct(maker => maker)
      and every maker in makers { 0 <= maker < sent.size }
  }

  claim terminates
  claim never panics except ["deep recursion"]  // It goes at most one level deep for each member.

  members = sent.size
  var table = Table {
    sent,
    cap,
    shares: List.filled(members, List.filled(members, 0)),
    room: List.filled_by(members, member => Int(sent[member])),
  }

  order = largest_first(sent)
  for turn, maker in order {
    invariant table.is_sound(members) and table.cap == cap
    invariant every envelope in 0..members { table.capacity(envelope) == sent[envelope] }
    invariant every other in 0..members {
      table.shares[other].sum() == if order[..turn].has(other) { sent[other] } else { 0 }
    }

    for placed in 0..sent[maker] {
      invariant table.shares[maker].sum() == placed
      invariant every other in 0..members {
        other == maker
          or table.shares[other].sum() == if order[..turn].has(other) { sent[other] } else { 0 }
      }

      var tried = Tried.nothing(members)
      if not table.place(maker, edit tried) {
        makers = tried.maker_list()
        proof dead_end_is_too_much(table, tried, maker, sent, makers)
        prove every shares: Shares { not is_fair(shares, sent, cap) } by {
          too_much_has_no_deal(makers, sent, cap, shares)
        }

        return :impossible(makers)
      }
    }
  }

  proof no_room_is_left(table, sent)
  :dealt(table.shares)
}

// The members, starting with the one who sent the most.
pub spec fn ranking(sent: [Size]) -> [Int] {
  claim result.size == sent.size and result.all_distinct(member => member)
  claim every member in result { 0 <= member < sent.size }
  claim every member in 0..sent.size { result.has(member) }
  claim every at in 0..result.size {
    every earlier in 0..at { sent[result[earlier]] >= sent[result[at]] }
  }

  range_list(0, sent.size).sorted_by(member => -(sent.get(member) else 0))
}

// A large batch needs a place in most of the envelopes, so it goes before they fill.
pub fn largest_first(sent: [Size]) -> List<Int> {
  claim every maker in result { 0 <= maker < sent.size }
  claim every maker in 0..sent.size { result.has(maker) }
  claim result.all_distinct(maker => maker)
  claim result == ranking(sent)

  List.filled_by(sent.size, maker => Int(maker)).sorted_by(maker => -sent[maker])
}

// A deal in progress. `room` is how many more blocks each envelope needs.
type Table { sent: List<Size>, cap: Int, shares: Shares, room: List<Int> }

// Where the search for one block's place has been.
type Tried { makers: List<Bool>, envelopes: List<Bool> }

fn Tried.nothing(members: Size) -> Tried {
  Tried { makers: List.filled(members, false), envelopes: List.filled(members, false) }
}

fn Tried.maker_list(self) -> List<Int> {
  claim every maker in 0..@makers.size { result.has(maker) == @makers[maker] }
  claim every maker in result { 0 <= maker < @makers.size }
  claim result.all_distinct(maker => maker)

  var found = List<Int>()
  for maker, is_tried in @makers {
    if is_tried { found.push(maker) }
  }

  found
}

fn Table.may_give(self, maker: Int, envelope: Int) -> Bool {
  maker != envelope and @shares[maker][envelope] < @cap
}

// For variety, a batch is spread evenly over envelopes of one size, with a tie going to the
// emptier. Between sizes it's shared in proportion to their room, or the last makers couldn't fill
// the large ones.
fn Table.prefers(self, maker: Int, envelope: Int, rival: Int) -> Bool {
  (share, rival_share) = (@shares[maker][envelope], @shares[maker][rival])
  if @sent[envelope] == @sent[rival] {
    (share, @room[rival]) < (rival_share, @room[envelope])
  } else {
    @room[envelope] * (i128(rival_share) + 1) > @room[rival] * (i128(share) + 1)
  }
}

// Returns an envelope that has room for one of the maker's blocks.
fn Table.best_envelope(self, maker: Int) -> Int? {
  proved require @is_sound(@room.size) and 0 <= maker < @room.size
  claim if result is some(found) {
    0 <= found < @room.size and @room[found] > 0 and @may_give(maker, found)
  } else {
    every envelope in 0..@room.size { @room[envelope] == 0 or not @may_give(maker, envelope) }
  }

  var best: Int? = none
  for envelope, room in @room {
    if room == 0 or not @may_give(maker, envelope) { continue }
    if best is some(rival) and not @prefers(maker, envelope, rival) { continue }
    best = envelope
  }

  best
}

// Places one more of the maker's blocks, moving those of makers that haven't been tried if it has
// to. Returns false, and changes no share, if there's no way to.
fn Table.place(edit self, maker: Int, edit tried: Tried) -> Bool {
  spec members = (old @room).size
  proved require @is_sound(members) and tried.has_size(members)
  proved require 0 <= maker < members and not tried.makers[maker]
  claim @is_sound(members) and @cap == old @cap
  claim tried.has_size(members) and tried.includes(old tried)
  claim if not result { identical(self, old self) }
  claim every envelope in 0..members { @capacity(envelope) == (old self).capacity(envelope) }
  claim if result { @has_one_more(old self, maker, old tried) }
  claim if not result {
    tried.makers[maker] and @is_exhausted(old tried, tried, none, none)
  }

  claim terminates
  decreases tried.makers_left()

  if @best_envelope(maker) is some(envelope) {
    add_share(edit @shares, maker, envelope, 1)
    @room[envelope] -= 1
    return true
  }

  tried.makers[maker] = true
  for envelope in 0..@room.size {
    // A search that has failed so far has changed no share, and only added to what's been tried.
    invariant identical(self, old self)
    invariant tried.has_size(members) and tried.includes(old tried) and tried.makers[maker]
    invariant @is_exhausted(old tried, tried, maker, none)

    // So by the end, every envelope that the maker may give to has been tried.
    invariant every passed in 0..envelope {
      if @may_give(maker, passed) { tried.envelopes[passed] }
    }

    if tried.envelopes[envelope] or not @may_give(maker, envelope) { continue }
    tried.envelopes[envelope] = true
    for other in 0..@room.size {
      invariant identical(self, old self)
      invariant tried.has_size(members) and tried.includes(old tried) and tried.makers[maker]
      invariant @is_exhausted(old tried, tried, maker, envelope) and tried.envelopes[envelope]
      invariant every passed in 0..other {
        if @shares[passed][envelope] > 0 { tried.makers[passed] }
      }

      if tried.makers[other] or @shares[other][envelope] == 0 { continue }

      // allow(deep-input): each level marks another maker as tried, and a swap has at most 500.
      if @place(other, edit tried) {
        add_share(edit @shares, other, envelope, -1)
        add_share(edit @shares, maker, envelope, 1)
        return true
      }
    }
  }

  false
}

fn add_share(edit shares: Shares, maker: Int, envelope: Int, change: Int) {
  proved require is_square(shares, shares.size)
    and 0 <= maker < shares.size
    and 0 <= envelope < shares.size
  claim is_square(shares, (old shares).size)
  claim every other in 0..shares.size {
    other == maker or identical(shares[other], (old shares)[other])
  }

  claim every other in 0..shares.size {
    shares[maker][other] == (old shares)[maker][other] + if other == envelope { change } else { 0 }
  }

  claim shares[maker].sum() == (old shares)[maker].sum() + change
  claim every other in 0..shares.size {
    received(shares, other)
      == received(old shares, other) + if other == envelope { change } else { 0 }
  }

  shares[maker][envelope] += change
}
