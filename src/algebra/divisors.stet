// The greatest common divisor, which keeps fractions in lowest terms. The library has one, but it
// isn't proved.
part proofs/divisors

import big { Integer, Nat }

// Euclid's definition.
pub spec fn gcd(a: Int, b: Int) -> Int {
  require a >= 0, b >= 0
  decreases b
  claim result >= 0 and (result == 0) == (a == 0 and b == 0)

  if b == 0 { a } else { gcd(b, a % b) }
}

pub fn greatest_common(first: Nat, second: Nat) -> Nat {
  claim result.value() == gcd(first.value(), second.value())
  claim terminates
  claim never panics

  var a = copy first, b = copy second
  loop {
    invariant gcd(a.value(), b.value()) == gcd(first.value(), second.value())
    decreases b.value()

    if leap(a, b) is some((c, d)) and d.compare(b) < 0 {
      (a, b) = (c, d)
    } else {
      division = a.long_div_rem(b) else return a
      (a, b) = (b, division.remainder)
    }
  }
}

// Lehmer's shortcut for long numbers. It works out many of Euclid's steps from the leading bits
// alone, and takes them all at once. A step that's guessed wrongly still keeps the divisor.
fn leap(a: Nat, b: Nat) -> (Nat, Nat)? {
  claim if result is some((c, d)) { gcd(c.value(), d.value()) == gcd(a.value(), b.value()) }

  shift = try Size.of(a.bit_length() - 126)
  (p, q, r, s) = try guess_steps(try leading_bits(a, shift), try leading_bits(b, shift))
  proof reversible_steps_keep_gcd(a.value(), b.value(), p, q, r, s)
  (try combined(p, a, q, b), try combined(r, a, s, b))
}

fn leading_bits(n: Nat, shift: Size) -> i128? { n.shr(shift).to_integer().to_i128() }

// Gives p, q, r and s, where Euclid's first steps turn a and b into pa + qb and ra + sb.
fn guess_steps(a: i128, b: i128) -> (Int, Int, Int, Int)? {
  claim if result is some((p, q, r, s)) { (p * s - q * r).abs() == 1 }

  var x = a, y = b, p = 1, q = 0, r = 0, s = 1
  while y > 1 << 64 {
    // So the steps can be taken back in whole numbers.
    invariant (p * s - q * r).abs() == 1
    decreases y

    quotient = try Int.of(x / y)
    (x, y) = (y, x % y)
    (p, r) = (r, try p.checked_sub(try r.checked_mul(quotient)))
    (q, s) = (s, try q.checked_sub(try s.checked_mul(quotient)))
  }

  (p, q, r, s)
}

fn combined(p: Int, a: Nat, q: Int, b: Nat) -> Nat? {
  claim if result is some(n) { n.value() == (p * a.value() + q * b.value()).abs() }

  if is_too_long(a) or is_too_long(b) { return none }
  (left, right) = (a.to_integer().mul_int(p), b.to_integer().mul_int(q))
  if is_too_long(left.magnitude) or is_too_long(right.magnitude) { return none }
  left.add(right).magnitude
}

// No machine holds such a number. But a Fraction's claim calls this code, which therefore has to be
// proved to return, and that needs a limit on what it builds.
fn is_too_long(n: Nat) -> Bool { n.limbs.size > 1 << 40 }
