// Works out whether a deal exists, without dealing, since a preview asks that too often to deal
// each time. As in dealer.stet, members are numbered from 0, and `sent` has each one's count.
//
// Take the `owners` members who sent the most, and the first `makers` of those. Each of those
// makers can put `cap` blocks in each of the other owners' envelopes, and the rest have to fit in
// everyone else's. A deal exists exactly if they always do.

import ./dealer

// Returns the sum of the largest 0 counts, of the largest 1, and so on up to all of them.
fn running_totals(sent: [Size]) -> List<Int> {
  var totals: List<Int> = [0]
  for at, member in dealer.largest_first(sent) { totals.push(totals[at] + sent[member]) }
  totals
}

// Returns the most blocks that any such group of makers has left over, which is 0 if a deal exists.
fn left_over(sent: [Size], cap: Int) -> Int {
  totals = running_totals(sent)
  var most = 0
  for owners in 1..totals.size {
    elsewhere = totals[sent.size] - totals[owners]
    for makers in 1..owners + 1 {
      room = i128(cap) * makers * (owners - 1) + elsewhere
      if totals[makers] - room > most { most = Int(totals[makers] - room) }
    }
  }

  most
}

pub fn has_deal(sent: [Size], cap: Int) -> Bool {
  require cap >= 1

  left_over(sent, cap) == 0
}

// Returns none if there's no deal at any cap.
pub fn least_cap(sent: [Size]) -> Int? {
  // A cap that's over the number of blocks limits nothing.
  var too_low = 0, enough = 1 + sent.sum(count => Int(count))
  if not has_deal(sent, enough) { return none }
  while too_low + 1 < enough {
    cap = too_low + (enough - too_low) / 2
    if has_deal(sent, cap) { enough = cap } else { too_low = cap }
  }

  enough
}

// Returns how many of each member's blocks are left once the fewest are set aside for a deal to
// exist. Each is taken from whoever has the most left, and from the last of them on a tie.
//
// Setting one more aside can spoil a deal, as when [2, 2] becomes [2, 1], so this can't be a binary
// search. But it helps a group by one block at most, so there's no deal until as many have gone as
// were left over.
pub fn most_kept(sent: [Size], cap: Int) -> List<Size> {
  require cap >= 1

  var kept = copy sent
  loop {
    too_many = left_over(kept, cap)
    if too_many == 0 { return kept }
    for _ in 0..too_many { kept[last_largest(kept)] -= 1 }
  }
}

fn last_largest(counts: [Size]) -> Int {
  var found = 0
  for member, count in counts {
    if count >= counts[found] { found = member }
  }

  found
}
