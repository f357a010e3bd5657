// The terms and lemmas that the proofs in forecast.stet use.

part of forecast

// ## Groups of members

spec fn size_of(group: [Int], members: Int) -> Int {
  range_list(0, members).sum(member => if group.has(member) { 1 } else { 0 })
}

proof fn same_for_each(group: [Int], members: Int, amount: Int) {
  claim range_list(0, members).sum(member => if group.has(member) { amount } else { 0 })
    == amount * size_of(group, members)
}

// How many blocks there are beyond each member's first `level`.
spec fn above(sent: [Size], level: Int) -> Int {
  range_list(0, sent.size).sum(member => max((sent.get(member) else 0) - level, 0))
}

proof fn group_is_bounded(group: [Int], sent: [Size], level: Int) {
  claim dealer.sent_by(group, sent) <= level * size_of(group, sent.size) + above(sent, level)

  same_for_each(group, sent.size, level)
}

// ## The members who sent the most

proof fn one_more_leader(sent: [Size], count: Int) {
  require 0 <= count < sent.size
  claim most_sent(sent, count + 1) == most_sent(sent, count) + sent[dealer.ranking(sent)[count]]
  claim size_of(leaders(sent, count + 1), sent.size) == size_of(leaders(sent, count), sent.size) + 1

  (before, after) = (leaders(sent, count), leaders(sent, count + 1))
  (everyone, next) = (range_list(0, sent.size), dealer.ranking(sent)[count])
  sum_differs_at(
    everyone,
    next,
    member => if before.has(member) { 1 } else { 0 },
    member => if after.has(member) { 1 } else { 0 },
  )
}

proof fn leaders_are_counted(sent: [Size], count: Int) {
  require 0 <= count <= sent.size
  claim size_of(leaders(sent, count), sent.size) == count

  if count > 0 {
    leaders_are_counted(sent, count - 1)
    one_more_leader(sent, count - 1)
  }
}

// What the last of the leaders sent.
spec fn level_of(sent: [Size], count: Int) -> Int {
  sent.get(dealer.ranking(sent).get(count - 1) else 0) else 0
}

// The leaders each sent that much, and have all of the blocks above it.
proof fn leaders_meet_the_bound(sent: [Size], count: Int) {
  require 1 <= count <= sent.size
  claim most_sent(sent, count) == level_of(sent, count) * count + above(sent, level_of(sent, count))

  (group, level) = (leaders(sent, count), level_of(sent, count))
  leaders_are_counted(sent, count)
  same_for_each(group, sent.size, level)
  prove every member in 0..sent.size {
    if group.has(member) { sent[member] >= level } else { sent[member] <= level }
  }
}

proof fn leaders_sent_the_most(group: [Int], sent: [Size]) {
  require 1 <= size_of(group, sent.size) <= sent.size
  claim dealer.sent_by(group, sent) <= most_sent(sent, size_of(group, sent.size))

  count = size_of(group, sent.size)
  leaders_meet_the_bound(sent, count)
  group_is_bounded(group, sent, level_of(sent, count))
}

// ## The forecast and the dealer

proof fn offered(group: [Int], sent: [Size], cap: Int, envelope: Int) {
  require 0 <= envelope < sent.size
  claim dealer.can_take(envelope, group, sent, cap) == min(
    sent[envelope],
    cap * size_of(group, sent.size) - if group.has(envelope) { cap } else { 0 },
  )

  sum_differs_at(
    range_list(0, sent.size),
    envelope,
    maker => if group.has(maker) { cap } else { 0 },
    maker => if group.has(maker) and maker != envelope { cap } else { 0 },
  )
}

proof fn excess_is_too_much(sent: [Size], cap: Int, makers: Int, owners: Int) {
  require 1 <= makers <= owners <= sent.size and excess(sent, cap, makers, owners) > 0
  claim dealer.sent_too_much(leaders(sent, makers), sent, cap)

  (group, wider) = (leaders(sent, makers), leaders(sent, owners))
  (everyone, from_all) = (range_list(0, sent.size), cap * makers)
  leaders_are_counted(sent, makers)
  leaders_are_counted(sent, owners)
  same_for_each(group, sent.size, cap)
  prove every envelope in 0..sent.size {
    dealer.can_take(envelope, group, sent, cap) + (if group.has(envelope) { cap } else { 0 })
      <= if wider.has(envelope) { from_all } else { sent[envelope] }
  } by {
    offered(group, sent, cap, envelope)
  }

  prove everyone.sum(envelope => sent.get(envelope) else 0) == sent.sum()
  prove everyone.sum(envelope => dealer.can_take(envelope, group, sent, cap))
      + everyone.sum(member => if group.has(member) { cap } else { 0 })
      + dealer.sent_by(wider, sent)
    <= everyone.sum(member => if wider.has(member) { from_all } else { 0 })
      + everyone.sum(envelope => sent.get(envelope) else 0)
}

pub proof fn fair_shares_fit(shares: [List<Int>], sent: [Size], cap: Int) {
  require dealer.is_fair(shares, sent, cap)
  claim fits(sent, cap)

  prove every owners in 1..sent.size + 1 {
    every makers in 1..owners + 1 { excess(sent, cap, makers, owners) <= 0 }
  } by {
    if excess(sent, cap, makers, owners) > 0 {
      excess_is_too_much(sent, cap, makers, owners)
      dealer.too_much_has_no_deal(leaders(sent, makers), sent, cap, shares)
    }
  }
}

proof fn group_is_part(group: [Int], sent: [Size]) {
  claim 0 <= dealer.sent_by(group, sent) <= sent.sum()
  claim 0 <= size_of(group, sent.size) <= sent.size
  claim if size_of(group, sent.size) == 0 { dealer.sent_by(group, sent) == 0 }
}

// How many of these members' blocks are beyond the first `level` of each.
spec fn unfilled(members: [Int], sent: [Size], level: Int) -> Int {
  range_list(0, sent.size)
    .sum(member => if members.has(member) { (sent.get(member) else 0) - level } else { 0 })
}

proof fn unfilled_adds_up(members: [Int], sent: [Size], level: Int) {
  claim unfilled(members, sent, level)
    == dealer.sent_by(members, sent) - level * size_of(members, sent.size)

  same_for_each(members, sent.size, level)
}

// The group can fill every envelope but those of `inside`, who are in it, and `outside`, who
// aren't.
proof fn group_can_fill(group: [Int], inside: [Int], outside: [Int], sent: [Size], cap: Int) {
  spec from_all = cap * size_of(group, sent.size)

  require every member in 0..sent.size {
    inside.has(member) == (group.has(member) and sent[member] > from_all - cap)
      and outside.has(member) == (not group.has(member) and sent[member] > from_all)
  }

  claim range_list(0, sent.size).sum(envelope => dealer.can_take(envelope, group, sent, cap))
    == sent.sum() - unfilled(inside, sent, from_all - cap) - unfilled(outside, sent, from_all)

  prove every member in 0..sent.size {
    dealer.can_take(member, group, sent, cap)
        + (if inside.has(member) { sent[member] - (from_all - cap) } else { 0 })
        + (if outside.has(member) { sent[member] - from_all } else { 0 })
      == sent[member]
  } by {
    offered(group, sent, cap, member)
  }
}

proof fn groups_join(group: [Int], others: [Int], sent: [Size]) {
  require every member in 0..sent.size { not (group.has(member) and others.has(member)) }
  claim size_of(group + others, sent.size) == size_of(group, sent.size) + size_of(others, sent.size)
  claim dealer.sent_by(group + others, sent)
    == dealer.sent_by(group, sent) + dealer.sent_by(others, sent)
}

// The makers are `inside`, and the owners are the group and `outside`. They have an excess, and so
// do as many leaders.
pub proof fn too_much_does_not_fit(group: [Int], sent: [Size], cap: Int) {
  require cap >= 1 and dealer.sent_too_much(group, sent, cap)
  claim not fits(sent, cap)

  (everyone, size) = (range_list(0, sent.size), size_of(group, sent.size))
  from_all = cap * size
  inside = everyone.filter(at => group.has(at) and (sent.get(at) else 0) > from_all - cap)
  outside = everyone.filter(at => not group.has(at) and (sent.get(at) else 0) > from_all)
  group_can_fill(group, inside, outside, sent, cap)
  unfilled_adds_up(inside, sent, from_all - cap)
  unfilled_adds_up(outside, sent, from_all)
  groups_join(group, outside, sent)
  group_is_part(inside, sent)
  group_is_part(outside, sent)

  (makers, owners) = (size_of(inside, sent.size), size_of(group + outside, sent.size))
  prove makers <= size
  prove cap * makers * (owners - size) <= from_all * (owners - size)
  prove dealer.sent_by(inside, sent) + dealer.sent_by(group + outside, sent) - sent.sum()
    > cap * makers * (owners - 1)

  // Leaders in place of either group only add to the excess.
  leaders_sent_the_most(inside, sent)
  leaders_sent_the_most(group + outside, sent)
  prove excess(sent, cap, makers, owners) > 0
}

// ## Other caps

proof fn higher_cap_fits(sent: [Size], cap: Int, higher: Int) {
  require fits(sent, cap) and higher >= min(cap, sent.sum())
  claim fits(sent, higher)

  prove every owners in 1..sent.size + 1 {
    every makers in 1..owners + 1 { excess(sent, higher, makers, owners) <= 0 }
  } by {
    group_is_part(leaders(sent, makers), sent)
    group_is_part(leaders(sent, owners), sent)
  }
}

proof fn other_caps(sent: [Size], cap: Int) {
  claim every other: Int {
    if fits(sent, cap) and other >= cap { fits(sent, other) }
  } by {
    if fits(sent, cap) and other >= cap { higher_cap_fits(sent, cap, other) }
  }

  claim every other: Int {
    if fits(sent, other) and cap >= min(other, sent.sum()) { fits(sent, cap) }
  }
}

// ## Setting blocks aside

spec fn has_excess(sent: [Size], cap: Int, blocks: Int) -> Bool {
  any owners in 1..sent.size + 1 {
    any makers in 1..owners + 1 { excess(sent, cap, makers, owners) == blocks }
  }
}

// Taking from the top leaves the fewest blocks above any level.
proof fn least_is_above(kept: [Size], other: [Size], sent: [Size], level: Int) {
  require is_taken_from_the_top(kept, sent) and is_part_of(other, sent)
  require other.sum() <= kept.sum()
  claim above(kept, level) <= above(other, level) + kept.sum() - other.sum()
}

proof fn leaders_keep_least(kept: [Size], other: [Size], sent: [Size], count: Int) {
  require is_taken_from_the_top(kept, sent) and is_part_of(other, sent)
  require other.sum() <= kept.sum() and 1 <= count <= sent.size
  claim most_sent(kept, count) <= most_sent(other, count) + kept.sum() - other.sum()

  level = level_of(other, count)
  leaders_meet_the_bound(other, count)
  least_is_above(kept, other, sent, level)
  leaders_are_counted(kept, count)
  group_is_bounded(leaders(kept, count), kept, level)
}

// However the blocks are chosen, keeping one fewer lowers an excess by one at most.
proof fn excess_remains(kept: [Size], other: [Size], sent: [Size], cap: Int, blocks: Int) {
  require is_taken_from_the_top(kept, sent) and is_part_of(other, sent)
  require has_excess(kept, cap, blocks) and kept.sum() - blocks < other.sum() <= kept.sum()
  claim not fits(other, cap)

  prove every owners in 1..sent.size + 1 {
    every makers in 1..owners + 1 {
      excess(kept, cap, makers, owners)
        <= excess(other, cap, makers, owners) + kept.sum() - other.sum()
    }
  } by {
    // Each of these sums falls by no more than the total does, which the excess subtracts once.
    leaders_keep_least(kept, other, sent, makers)
    leaders_keep_least(kept, other, sent, owners)
  }
}

proof fn as_many_have_to_go(kept: [Size], sent: [Size], cap: Int, blocks: Int) {
  require is_taken_from_the_top(kept, sent) and has_no_deal_over(sent, cap, kept.sum())
  require has_excess(kept, cap, blocks)
  claim has_no_deal_over(sent, cap, kept.sum() - blocks)

  prove every other: List<Size> {
    if is_part_of(other, sent) and kept.sum() - blocks < other.sum() <= kept.sum() {
      not fits(other, cap)
    }
  } by {
    excess_remains(kept, other, sent, cap, blocks)
  }
}
