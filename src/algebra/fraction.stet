// Exact fractions of any size. A student may take any route, so no fixed width would do.
part proofs/fraction

import big { Integer }
import server/store
import ./divisors { gcd }

// It's always in lowest terms, so each number has one form and `==` compares values. Knowing a
// hinted move, counting the same slip once and the limits on digits all rest on that.
pub type Fraction { numerator: Integer, denominator: Integer }
  where not denominator.negative and not denominator.is_zero()
  claim have_no_common_factor(@numerator, @denominator)

pub Fraction is store.Row

fn have_no_common_factor(a: Integer, b: Integer) -> Bool {
  claim result == (gcd(a.value().abs(), b.value().abs()) == 1)

  divisors.greatest_common(a.magnitude, b.magnitude).to_u64() == 1
}

pub spec fn Fraction.top(self) -> Int { @numerator.value() }

pub spec fn Fraction.bottom(self) -> Int {
  claim result > 0

  @denominator.value()
}

// Whether this is the number top / bottom.
pub spec fn Fraction.is_ratio(self, top: Int, bottom: Int) -> Bool {
  @top() * bottom == top * @bottom()
}

pub fn Fraction.whole(n: Int) -> Fraction {
  claim result.top() == n and result.bottom() == 1

  Fraction { numerator: Integer.from_int(n), denominator: Integer.from_int(1) }
}

pub fn Fraction.ratio(top: Integer, bottom: Integer) -> Fraction {
  require not bottom.is_zero()
  claim result.is_ratio(top.value(), bottom.value())
  claim if bottom.value() == 1 { result.top() == top.value() and result.bottom() == 1 }

  // Giving the common factor the bottom's sign leaves the denominator positive.
  divisor = divisors.greatest_common(top.magnitude, bottom.magnitude)
  common = Integer.from_sign_and_magnitude(bottom.negative, divisor)
  proof divisors.gcd_divides(top.magnitude.value(), bottom.magnitude.value())
  (numerator, denominator) = (divide_exactly(top, common), divide_exactly(bottom, common))
  proof divisors.dividing_by_gcd_leaves_none(
    top.magnitude.value(),
    bottom.magnitude.value(),
    numerator.magnitude.value(),
    denominator.magnitude.value(),
  )

  Fraction { numerator, denominator }
}

fn divide_exactly(n: Integer, divisor: Integer) -> Integer {
  proved require divisor.value() != 0 and n.magnitude.value() % divisor.magnitude.value() == 0
  claim result.value() * divisor.value() == n.value()
  claim result.magnitude.value() * divisor.magnitude.value() == n.magnitude.value()

  division = n.magnitude.div_rem(divisor.magnitude) else panic("a common factor isn't 0")
  Integer.from_sign_and_magnitude(n.negative != divisor.negative, division.quotient)
}

// ## Comparing

pub fn Fraction.is_zero(self) -> Bool {
  claim result == (@top() == 0)

  @numerator.is_zero()
}

pub fn Fraction.is_one(self) -> Bool {
  claim result == (@top() == @bottom())

  @numerator.sub(@denominator).is_zero()
}

pub fn Fraction.equals(self, other: Fraction) -> Bool {
  claim result == @is_ratio(other.top(), other.bottom())
  claim result == (self == other) by { @has_one_form(other) }

  @numerator.mul(other.denominator).sub(other.numerator.mul(@denominator)).is_zero()
}

pub fn Fraction.is_whole(self) -> Bool {
  claim result == (@bottom() == 1)

  @denominator.to_int() == 1
}

pub fn Fraction.is_negative(self) -> Bool { @numerator.negative }

// The length of its numerator or its denominator, whichever is longer.
pub spec fn Fraction.length(self) -> Int {
  max(decimal(@top().abs()).size, decimal(@bottom()).size)
}

pub fn Fraction.digits(self) -> Int {
  claim result == @length()

  max(@numerator.magnitude.decimal().size, @denominator.magnitude.decimal().size)
}

// The size of its numerator and denominator together. It's much quicker to find than `digits`.
pub fn Fraction.bits(self) -> Int {
  @numerator.magnitude.bit_length() + @denominator.magnitude.bit_length()
}

// ## Arithmetic

pub fn Fraction.times(self, other: Fraction) -> Fraction {
  claim result.is_ratio(@top() * other.top(), @bottom() * other.bottom())

  Fraction.ratio(@numerator.mul(other.numerator), @denominator.mul(other.denominator))
}

// This number plus `factor` times `other`.
pub fn Fraction.plus_multiple(self, factor: Fraction, other: Fraction) -> Fraction {
  spec top = factor.top() * other.top()
  spec bottom = factor.bottom() * other.bottom()
  claim result.is_ratio(@top() * bottom + top * @bottom(), @bottom() * bottom)

  product = factor.numerator.mul(other.numerator)
  under = factor.denominator.mul(other.denominator)
  Fraction.ratio(@numerator.mul(under).add(product.mul(@denominator)), @denominator.mul(under))
}

pub fn Fraction.negated(self) -> Fraction {
  claim result.top() == -@top() and result.bottom() == @bottom()

  Fraction { numerator: @numerator.neg(), denominator: @denominator }
}

pub fn Fraction.reciprocal(self) -> Fraction {
  require not @is_zero()
  claim result.is_ratio(@bottom(), @top())

  Fraction.ratio(@denominator, @numerator)
}

// ## As text

pub spec fn Fraction.spelling(self) -> [u8] {
  if @bottom() == 1 {
    signed_decimal(@top())
  } else {
    signed_decimal(@top()) + "/" + decimal(@bottom())
  }
}

// Whether it's short enough to be read back, with a minus sign.
pub spec fn Fraction.can_be_typed(self) -> Bool { @length() < max_typed_digits }

pub fn Fraction.text(self) -> Text {
  claim result == @spelling()

  if @is_whole() { "{@numerator}" } else { "{@numerator}/{@denominator}" }
}

// This keeps a request from tying up the server. Hints never lead to a number that's so long.
pub const max_typed_digits = 10_000

// Reads a number as a person would type it: 3, -2/5 or 0.25. A mixed number such as "1 1/2" isn't
// read, so that it can't be taken for 11/2.
pub fn Fraction.parse(text: Str) -> Fraction? {
  // A number that the server has written is read back as that very number.
  claim every shown: Fraction {
    if text == shown.spelling() and shown.can_be_typed() { result == shown }
  }

  prove every shown: Fraction {
    if text == shown.spelling() { has_parts(text, shown) }
  } by {
    spelling_has_parts(shown)
  }

  plain = text.replace("−", "-")
  (above, below) = plain.cut('/')
  top = try parse_decimal(above.trim())
  bottom = try parse_decimal((below else "1").trim())
  if bottom.is_zero() { return none }
  inverse = bottom.reciprocal()
  number = top.times(inverse)
  prove every shown: Fraction {
    if text == shown.spelling() and shown.can_be_typed() { number == shown }
  } by {
    prove top.top() == shown.top() and top.bottom() == 1
    prove inverse.top() * shown.bottom() == inverse.bottom()
    prove (number.top() * shown.bottom() - shown.top() * number.bottom()) * inverse.top() == 0
    number.has_one_form(shown)
  }

  number
}

fn parse_decimal(text: Str) -> Fraction? {
  claim every shown: Integer {
    if text == signed_decimal(shown.value()) and text.size <= max_typed_digits {
      result is some(number) and number.top() == shown.value() and number.bottom() == 1
    }
  }

  (whole, after_point) = text.cut('.')
  decimals = after_point else ""
  if not decimals.bytes.all(byte => byte.is_digit()) { return none }
  scaled = try Integer.parse_decimal("{whole}{decimals}", max_digits: max_typed_digits)
  Fraction.ratio(scaled, Integer.from_int(10).pow(decimals.size))
}
