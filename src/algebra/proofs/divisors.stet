// Why Euclid's definition gives the greatest common divisor, and why a number has just one form in
// lowest terms.
part of divisors

// What's left of `a` and `b` when their gcd is divided out.
spec fn cofactors(a: Int, b: Int) -> (Int, Int) {
  require a >= 0, b >= 0
  decreases b
  claim a == result.0 * gcd(a, b) and b == result.1 * gcd(a, b)

  if b == 0 { return (1, 0) }
  (of_b, of_rest) = cofactors(b, a % b)
  (a / b * of_b + of_rest, of_b)
}

pub proof fn gcd_divides(a: Int, b: Int) {
  require a >= 0, b > 0
  claim a % gcd(a, b) == 0 and b % gcd(a, b) == 0
}

// The gcd is a sum of multiples of `a` and `b`.
spec fn bezout(a: Int, b: Int) -> (Int, Int) {
  require a >= 0, b >= 0
  decreases b
  claim result.0 * a + result.1 * b == gcd(a, b)

  if b == 0 { return (1, 0) }
  (u, v) = bezout(b, a % b)
  (v, u - a / b * v)
}

// If two numbers are sums of multiples of `a` and `b`, their gcd is a multiple of this one.
proof fn sums_have_larger_gcd(a: Int, b: Int, p: Int, q: Int, r: Int, s: Int) {
  spec (c, d) = (p * a + q * b, r * a + s * b)

  require a >= 0, b >= 0, c >= 0, d >= 0

  claim gcd(c, d) == 0 or 0 < gcd(a, b) <= gcd(c, d)

  spec (i, j) = cofactors(a, b)
  spec (u, v) = bezout(c, d)
  spec times = u * (p * i + q * j) + v * (r * i + s * j)
  prove gcd(c, d) == times * gcd(a, b)
}

spec fn sign(n: Int) -> Int {
  if n < 0 { -1 } else { 1 }
}

proof fn reversible_steps_keep_gcd(a: Int, b: Int, p: Int, q: Int, r: Int, s: Int) {
  spec (c, d, turn) = (p * a + q * b, r * a + s * b, p * s - q * r)

  require a >= 0, b >= 0, turn.abs() == 1

  claim gcd(c.abs(), d.abs()) == gcd(a, b)

  spec (i, j) = (sign(c), sign(d))
  sums_have_larger_gcd(a, b, i * p, i * q, j * r, j * s)
  prove a == turn * (s * c - q * d) and b == turn * (p * d - r * c)
  sums_have_larger_gcd(c.abs(), d.abs(), turn * i * s, -turn * j * q, -turn * i * r, turn * j * p)
}

pub proof fn dividing_by_gcd_leaves_none(a: Int, b: Int, i: Int, j: Int) {
  require a >= 0, b > 0, i >= 0, j >= 0, a == i * gcd(a, b), b == j * gcd(a, b)
  claim gcd(i, j) == 1

  spec (u, v) = bezout(a, b)
  prove u * i + v * j == 1

  // 1 is a sum of their multiples, so nothing larger divides both.
  sums_have_larger_gcd(i, j, u, v, 0, 0)
}

// If a/b is in lowest terms, no other way of writing that number has a smaller denominator.
pub proof fn lowest_terms_are_lowest(a: Int, b: Int, c: Int, d: Int) {
  require a >= 0, b > 0, d > 0, gcd(a, b) == 1, a * d == c * b
  claim b <= d

  spec (u, v) = bezout(a, b)
  prove d == (u * c + v * d) * b
}
