import random
import tasks
import ./samples { large_swap }

// ## A plain version, written from the spec's words

fn keeps_the_rules(sent: [Size], cap: Int, shares: Shares) -> Bool {
  for member, count in sent {
    if shares[member].sum() != count or shares.sum(row => row[member]) != count { return false }
    if shares[member][member] != 0 { return false }
  }

  shares.size == sent.size
    and shares.all(row => row.size == sent.size and row.all(share => 0 <= share <= cap))
}

// Tries every way to fill in the shares from `cell` on, given what's left to give and to get.
fn can_finish(to_give: [Int], to_get: [Int], cap: Int, cell: Int) -> Bool {
  members = to_give.size
  if cell == members * members { return to_get.all(count => count == 0) }
  (maker, envelope) = (cell / members, cell % members)
  if to_give[..maker].any(count => count > 0) { return false }

  most = if maker == envelope { 0 } else { min(cap, min(to_give[maker], to_get[envelope])) }
  for share in 0..=most {
    var giving = copy to_give, getting = copy to_get
    giving[maker] -= share
    getting[envelope] -= share
    if can_finish(giving, getting, cap, cell + 1) { return true }
  }

  false
}

// No envelope takes more than its owner sent, or more than the cap from each of the other makers.
fn is_too_much(sent: [Size], cap: Int, makers: [Int]) -> Bool {
  var room = 0
  for owner, count in sent {
    room += min(count, cap * makers.count(maker => maker != owner))
  }

  makers.sum(maker => sent[maker]) > room
}

// Either answer can be checked by itself, however large the swap is.
fn is_right(outcome: Outcome, sent: [Size], cap: Int) -> Bool {
  match outcome {
    :dealt(shares) => keeps_the_rules(sent, cap, shares)
    :impossible(makers) => is_too_much(sent, cap, makers)
  }
}

// ## Tests

expect deal([], 1) == :dealt([])
expect deal([0], 1) == :dealt([[0]])
expect deal([1], 1) == :impossible([0])
expect deal([2, 2], 2) == :dealt([[0, 2], [2, 0]])
expect deal([2, 2], 1) == :impossible([0])
expect deal([5, 2, 2], Int.max_value()) == :impossible([0])

// Either of the first two would fit alone, but they need the same two places.
expect deal([3, 3, 1, 1], 1) == :impossible([0, 1])

// The first two fill each other's envelopes, so the third has to move a block.
expect deal([1, 1, 1], 1) is :dealt(_)

test "a loose cap still spreads equal batches evenly" {
  expect deal([6, 6, 6, 6], 6) == :dealt([[0, 2, 2, 2], [2, 0, 2, 2], [2, 2, 0, 2], [2, 2, 2, 0]])
}

test "every small swap is dealt exactly if trying all deals finds one" {
  cap = each(1..=3)
  for digits in 0..5.pow(5) {
    counts = List.filled_by(5, place => digits / 5.pow(place) % 5)
    sent = counts.map(count => Size(count))
    expect (deal(sent, cap) is :dealt(_)) == can_finish(counts, counts, cap, 0)
    expect is_right(deal(sent, cap), sent, cap)
  }
}

test "larger swaps get the right answer, on both sides of the least cap that works" {
  var rng = random.new(each(0..40))
  sent = List.filled_by(rng.below(30), _ => Size(rng.below(1 + rng.below(60))))
  for cap in 1..=12 { expect is_right(deal(sent, cap), sent, cap) }
}

// ## Speed

// A close fails if it computes for 3 s, since the database then ends its transaction. The hardest
// caps are those next to the least that works, so this closes in on that one.
test "a swap of the largest size is answered within a second, whatever its batches and cap" {
  set_time_limit(120s)
  var rng = random.new(each(0..20))
  sent = large_swap(edit rng)
  var too_low = 0, enough = 1000
  while too_low + 1 < enough {
    cap = min(2 * too_low + 1, (too_low + enough) / 2)
    outcome = tasks.isolated(tasks.Limits { cpu: :total(1s) }, () => deal(sent, cap))
    expect is_right(outcome, sent, cap)
    if outcome is :dealt(_) { enough = cap } else { too_low = cap }
  }
}
