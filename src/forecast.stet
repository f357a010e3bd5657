// Works out whether a deal exists, without dealing, since a preview asks that too often to deal
// each time. As in dealer.stet, members are numbered from 0, and `sent` has each one's count.
//
// Take the `owners` members who sent the most, and the first `makers` of those. Each of those
// makers can put `cap` blocks in each of the other owners' envelopes, and the rest have to fit in
// everyone else's. A deal exists exactly if they always do.

part proofs/forecast

import ./dealer

// The `count` members who sent the most.
spec fn leaders(sent: [Size], count: Int) -> [Int] {
  dealer.ranking(sent)[..min(max(count, 0), sent.size)]
}

spec fn most_sent(sent: [Size], count: Int) -> Int { dealer.sent_by(leaders(sent, count), sent) }

// How many of those makers' blocks have no place, if it's over 0.
spec fn excess(sent: [Size], cap: Int, makers: Int, owners: Int) -> Int {
  elsewhere = sent.sum() - most_sent(sent, owners)
  most_sent(sent, makers) - cap * makers * (owners - 1) - elsewhere
}

// `allocation.allocate` claims that it deals exactly when this is true.
pub spec fn fits(sent: [Size], cap: Int) -> Bool {
  every owners in 1..sent.size + 1 {
    every makers in 1..owners + 1 { excess(sent, cap, makers, owners) <= 0 }
  }
}

// Returns the sum of the largest 0 counts, of the largest 1, and so on up to all of them.
fn running_totals(sent: [Size]) -> List<Int> {
  claim result.size == sent.size + 1
  claim every count, total in result { total == most_sent(sent, count) }

  var totals: List<Int> = [0]
  for at, member in dealer.largest_first(sent) {
    invariant every count, total in totals { total == most_sent(sent, count) }

    proof one_more_leader(sent, at)
    totals.push(totals[at] + sent[member])
  }

  totals
}

// Returns the most blocks that any such group of makers has left over, which is 0 if a deal exists.
fn left_over(sent: [Size], cap: Int) -> Int {
  claim result >= 0 and (result == 0) == fits(sent, cap)
  claim result == 0 or has_excess(sent, cap, result)

  totals = running_totals(sent)
  prove totals[sent.size] == sent.sum()
  var most = 0
  for owners in 1..totals.size {
    invariant most >= 0 and (most == 0 or has_excess(sent, cap, most))
    invariant every fewer in 1..owners {
      every makers in 1..fewer + 1 { excess(sent, cap, makers, fewer) <= most }
    }

    elsewhere = totals[sent.size] - totals[owners]
    for makers in 1..owners + 1 {
      invariant most >= 0 and (most == 0 or has_excess(sent, cap, most))
      invariant every fewer in 1..owners {
        every some_of in 1..fewer + 1 { excess(sent, cap, some_of, fewer) <= most }
      }

      room = i128(cap) * makers * (owners - 1) + elsewhere
      prove totals[makers] - room == excess(sent, cap, makers, owners)
      if totals[makers] - room > most { most = Int(totals[makers] - room) }
    }
  }

  most
}

pub fn has_deal(sent: [Size], cap: Int) -> Bool {
  require cap >= 1
  claim result == fits(sent, cap)

  left_over(sent, cap) == 0
}

// Returns none if there's no deal at any cap.
pub fn least_cap(sent: [Size]) -> Int? {
  claim every cap: Int {
    if cap >= 1 { fits(sent, cap) == (result is some(least) and cap >= least) }
  }

  claim if result is some(least) { least >= 1 }
  claim terminates

  // A cap that's over the number of blocks limits nothing.
  var too_low = 0, enough = 1 + sent.sum(count => Int(count))
  if not has_deal(sent, enough) {
    proof other_caps(sent, enough)
    return none
  }

  while too_low + 1 < enough {
    // The least cap is above one of these, and no higher than the other.
    invariant 0 <= too_low < enough and fits(sent, enough)
    invariant too_low == 0 or not fits(sent, too_low)

    cap = too_low + (enough - too_low) / 2
    if has_deal(sent, cap) { enough = cap } else { too_low = cap }
  }

  enough
}

pub spec fn is_part_of(kept: [Size], sent: [Size]) -> Bool {
  kept.size == sent.size and every member, count in kept { count <= sent[member] }
}

// Whoever has lost a block had the most at the time, and was the last of those who did.
pub spec fn is_taken_from_the_top(kept: [Size], sent: [Size]) -> Bool {
  is_part_of(kept, sent) and every member, count in kept {
    every other, others in kept {
      if count < sent[member] { others <= count + Int(other < member) }
    }
  }
}

// There's no deal for any part of what was sent that has over `blocks` in all.
pub spec fn has_no_deal_over(sent: [Size], cap: Int, blocks: Int) -> Bool {
  every other: List<Size> {
    if is_part_of(other, sent) and other.sum() > blocks { not fits(other, cap) }
  }
}

// Returns how many of each member's blocks are left once the fewest are set aside for a deal to
// exist. Each is taken from whoever has the most left, and from the last of them on a tie.
//
// Setting one more aside can spoil a deal, as when [2, 2] becomes [2, 1], so this can't be a binary
// search. But it helps a group by one block at most, so there's no deal until as many have gone as
// were left over.
pub fn most_kept(sent: [Size], cap: Int) -> List<Size> {
  require cap >= 1
  claim fits(result, cap) and is_taken_from_the_top(result, sent)
  claim has_no_deal_over(sent, cap, result.sum())
  claim terminates

  var kept = copy sent
  loop {
    // No block has been set aside that didn't have to be.
    invariant is_taken_from_the_top(kept, sent) and has_no_deal_over(sent, cap, kept.sum())
    decreases kept.sum()

    too_many = left_over(kept, cap)
    if too_many == 0 { return kept }
    spec blocks = kept.sum()
    proof as_many_have_to_go(kept, sent, cap, too_many)
    for taken in 0..too_many {
      invariant is_taken_from_the_top(kept, sent) and kept.sum() == blocks - taken

      kept[last_largest(kept)] -= 1
    }
  }
}

fn last_largest(counts: [Size]) -> Int {
  claim every member, count in counts {
    0 <= result < counts.size and count + Int(member > result) <= counts[result]
  }

  var found = 0
  for member, count in counts {
    if count >= counts[found] { found = member }
  }

  found
}
