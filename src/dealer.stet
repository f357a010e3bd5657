// Works out how many of each maker's blocks go in each envelope. Members are numbered from 0, and
// each is both a maker and the owner of an envelope.
//
// This is a maximum flow from makers to envelopes. Blocks are placed one at a time, and one that
// fits nowhere takes the place of another maker's, which is placed again in its turn.

// `shares[maker][envelope]` is how many of that maker's blocks go in that envelope.
pub type Shares = List<List<Int>>

pub type Outcome =
  | dealt(Shares)
  | impossible(List<Int>)  // These makers sent more between them than the envelopes can take.

// `sent` has the number of blocks that each member sent.
pub fn deal(sent: [Size], cap: Int) -> Outcome {
  require cap >= 1

  members = sent.size
  var table = Table {
    cap,
    shares: List.filled(members, List.filled(members, 0)),
    room: List.filled_by(members, member => Int(sent[member])),
  }

  for maker in 0..members {
    for _ in 0..sent[maker] {
      var tried = Tried.nothing(members)
      if not table.place(maker, edit tried) { return :impossible(tried.maker_list()) }
    }
  }

  :dealt(table.shares)
}

// A deal in progress. `room` is how many more blocks each envelope needs.
type Table { cap: Int, shares: Shares, room: List<Int> }

// Where the search for one block's place has been.
type Tried { makers: List<Bool>, envelopes: List<Bool> }

fn Tried.nothing(members: Size) -> Tried {
  Tried { makers: List.filled(members, false), envelopes: List.filled(members, false) }
}

fn Tried.maker_list(self) -> List<Int> {
  var found = List<Int>()
  for maker, is_tried in @makers {
    if is_tried { found.push(maker) }
  }

  found
}

fn Table.may_give(self, maker: Int, envelope: Int) -> Bool {
  maker != envelope and @shares[maker][envelope] < @cap
}

// Returns an envelope that has room for one of the maker's blocks. For variety, it's the one with
// the fewest of them so far. A tie goes to the emptiest, which leaves fewer blocks to move later.
fn Table.best_envelope(self, maker: Int) -> Int? {
  var best: Int? = none
  for envelope, room in @room {
    if room == 0 or not @may_give(maker, envelope) { continue }
    if best is some(rival)
        and (@shares[maker][rival], room) <= (@shares[maker][envelope], @room[rival]) {
      continue
    }

    best = envelope
  }

  best
}

// Places one more of the maker's blocks, moving those of makers that haven't been tried if it has
// to. Returns false, and changes no share, if there's no way to.
fn Table.place(edit self, maker: Int, edit tried: Tried) -> Bool {
  if @best_envelope(maker) is some(envelope) {
    @shares[maker][envelope] += 1
    @room[envelope] -= 1
    return true
  }

  tried.makers[maker] = true
  for envelope in 0..@room.size {
    if tried.envelopes[envelope] or not @may_give(maker, envelope) { continue }
    tried.envelopes[envelope] = true
    for other in 0..@room.size {
      if tried.makers[other] or @shares[other][envelope] == 0 { continue }
      if @place(other, edit tried) {
        @shares[other][envelope] -= 1
        @shares[maker][envelope] += 1
        return true
      }
    }
  }

  false
}
