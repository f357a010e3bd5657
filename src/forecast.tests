import random
import tasks
import ./samples { large_swap }

fn deals(sent: [Size], cap: Int) -> Bool { dealer.deal(sent, cap) is :dealt(_) }

// Returns the swap of five members whose counts, from 0 to 4, are this number's digits.
fn small_swap(digits: Int) -> List<Size> { List.filled_by(5, at => Size(digits / 5.pow(at) % 5)) }

fn drawn_swap(edit rng: random.Rng) -> List<Size> {
  List.filled_by(rng.below(20), _ => Size(rng.below(1 + rng.below(40))))
}

// Tries each cap in turn. No batch in these tests has over 40 blocks.
fn plain_least_cap(sent: [Size]) -> Int? {
  for cap in 1..=40 {
    if deals(sent, cap) { return cap }
  }

  none
}

expect least_cap([]) == 1
expect least_cap([0, 0]) == 1
expect least_cap([4]) is none
expect least_cap([20, 3, 3, 3]) is none
expect least_cap([3, 3, 1]) == 3
expect least_cap([1000, 1000]) == 1000
expect least_cap(List.filled(50, Size(1000))) == 21

expect has_deal([5, 2, 3], Int.max_value())
expect not has_deal([5, 2, 2], Int.max_value())

test "the forecast for every small swap agrees with the dealer" {
  for digits in 0..5.pow(5) {
    sent = small_swap(digits)
    for cap in 1..=4 { expect has_deal(sent, cap) == deals(sent, cap) }
    expect least_cap(sent) == plain_least_cap(sent)
  }
}

test "the forecast for larger swaps agrees with the dealer" {
  var rng = random.new(each(0..100))
  sent = drawn_swap(edit rng)
  for cap in 1..=12 { expect has_deal(sent, cap) == deals(sent, cap) }
  expect least_cap(sent) == plain_least_cap(sent)
}

// ## The surplus

// A plain version: until a deal exists, take a block from the member with the most left.
fn plain_most_kept(sent: [Size], cap: Int) -> List<Size> {
  var kept = copy sent
  while not deals(kept, cap) {
    members = List.filled_by(kept.size, member => Int(member))
    kept[members.max_by(member => (kept[member], member)) else panic("nobody sent any")] -= 1
  }

  kept
}

expect most_kept([], 1) == []
expect most_kept([4], 3) == [0]
expect most_kept([20, 3, 3, 3], 3) == [9, 3, 3, 3]
expect most_kept([3, 3, 1], 2) == [3, 2, 1]
expect most_kept([3, 3, 1], 1) == [2, 1, 1]
expect most_kept([5, 2, 2], Int.max_value()) == [4, 2, 2]
expect most_kept(List.filled(50, Size(1000)), 1) == List.filled(50, Size(49))

test "no way of keeping more of a small swap's blocks has a deal" {
  cap = each(1..=3)
  swaps = List.filled_by(5.pow(4), digits => small_swap(digits))
  with_deals = swaps.filter(sent => deals(sent, cap))
  for sent in swaps {
    kept = most_kept(sent, cap)
    expect kept == plain_most_kept(sent, cap)
    for other in with_deals.filter(other => [0, 1, 2, 3].all(at => other[at] <= sent[at])) {
      expect other.sum(count => Int(count)) <= kept.sum(count => Int(count))
    }
  }
}

test "a larger swap's surplus is what comes of setting aside one block at a time" {
  var rng = random.new(each(0..100))
  (sent, cap) = (drawn_swap(edit rng), 1 + rng.below(4))
  expect most_kept(sent, cap) == plain_most_kept(sent, cap)
}

// ## Speed

// What's kept only just has a deal, which is the hardest kind for the dealer to find.
test "a swap of the largest size is forecast within a second, and what's kept is dealt in another" {
  set_time_limit(120s)
  var rng = random.new(each(0..20))
  sent = large_swap(edit rng)
  limits = tasks.Limits { cpu: :total(1s) }
  for cap in [1, 2 + rng.below(8), Int.max_value()] {
    (least, kept) = tasks.isolated(limits, () => (least_cap(sent), most_kept(sent, cap)))
    expect (kept == sent) == (least is some(enough) and enough <= cap)
    expect tasks.isolated(limits, () => deals(kept, cap))
  }
}
