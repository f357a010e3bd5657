import random

fn deals(sent: [Size], cap: Int) -> Bool { dealer.deal(sent, cap) is :dealt(_) }

// Returns the swap of five members whose counts, from 0 to 4, are this number's digits.
fn small_swap(digits: Int) -> List<Size> { List.filled_by(5, at => Size(digits / 5.pow(at) % 5)) }

fn drawn_swap(edit rng: random.Rng) -> List<Size> {
  List.filled_by(rng.below(20), _ => Size(rng.below(1 + rng.below(40))))
}

// Tries each cap in turn. No batch in these tests has over 40 blocks.
fn plain_least_cap(sent: [Size]) -> Int? {
  for cap in 1..=40 {
    if deals(sent, cap) { return cap }
  }

  none
}

expect least_cap([]) == 1
expect least_cap([0, 0]) == 1
expect least_cap([4]) is none
expect least_cap([20, 3, 3, 3]) is none
expect least_cap([3, 3, 1]) == 3
expect least_cap([1000, 1000]) == 1000
expect least_cap(List.filled(50, Size(1000))) == 21

expect has_deal([5, 2, 3], Int.max_value())
expect not has_deal([5, 2, 2], Int.max_value())

test "the forecast for every small swap agrees with the dealer" {
  for digits in 0..5.pow(5) {
    sent = small_swap(digits)
    for cap in 1..=4 { expect has_deal(sent, cap) == deals(sent, cap) }
    expect least_cap(sent) == plain_least_cap(sent)
  }
}

test "the forecast for larger swaps agrees with the dealer" {
  var rng = random.new(each(0..100))
  sent = drawn_swap(edit rng)
  for cap in 1..=12 { expect has_deal(sent, cap) == deals(sent, cap) }
  expect least_cap(sent) == plain_least_cap(sent)
}
