import random

// The proof doesn't cover speed, and the shortcut only starts at 126 bits.
test "long numbers get the divisor that the library finds" (seed: u32) {
  var rng = random.new(seed)
  common = drawn(edit rng, 1 + rng.below(4))
  (a, b) = (drawn(edit rng, rng.below(12)).mul(common), drawn(edit rng, rng.below(12)).mul(common))
  expect greatest_common(a, b) == a.gcd(b)
}

fn drawn(edit rng: random.Rng, limbs: Size) -> Nat {
  Nat.from_limbs(List.filled_by(limbs, _ => u64(rng.below(1 << 62))))
}

test "the shortcut takes dozens of bits off two long numbers" {
  (a, b) = (Nat.from_u64(3).pow(2_000), Nat.from_u64(7).pow(1_129))
  (c, d) = leap(a, b) else panic("they're long enough")
  expect max(c.bit_length(), d.bit_length()) < b.bit_length() - 50
}
