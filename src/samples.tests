import random

// Returns 1 to `most`, with each order of magnitude as likely as the next.
fn any_scale(edit rng: random.Rng, most: Int) -> Int {
  F64(most + 1).pow(rng.float()).to_int_clamped(1, most)
}

// Draws a swap that's near the quotas, whose members come in runs with batches of one size.
pub fn large_swap(edit rng: random.Rng) -> List<Size> {
  loop {
    var sent = List<Size>()
    while sent.size < 500 {
      members = min(any_scale(edit rng, 500), 500 - sent.size)
      sent.grow_by(members, Size(any_scale(edit rng, 1000)))
    }

    if 40_000 <= sent.sum(count => Int(count)) <= 50_000 { return sent }
  }
}
