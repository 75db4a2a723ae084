// Exact fractions of any size. A student may take any route, so no fixed width would do.
import big { Integer }
import server/store

// It's kept in lowest terms, but only so that it prints well. `equals` doesn't rely on that.
pub type Fraction { numerator: Integer, denominator: Integer }
  where not denominator.negative and not denominator.is_zero()

pub Fraction is store.Row

pub spec fn Fraction.top(self) -> Int { @numerator.value() }

pub spec fn Fraction.bottom(self) -> Int {
  claim result > 0

  @denominator.value()
}

// Whether this is the number top / bottom.
pub spec fn Fraction.is_ratio(self, top: Int, bottom: Int) -> Bool {
  @top() * bottom == top * @bottom()
}

pub fn Fraction.whole(n: Int) -> Fraction {
  claim result.top() == n and result.bottom() == 1

  Fraction { numerator: Integer.from_int(n), denominator: Integer.from_int(1) }
}

pub fn Fraction.ratio(top: Integer, bottom: Integer) -> Fraction {
  require not bottom.is_zero()
  claim result.is_ratio(top.value(), bottom.value())

  // Giving the common factor the bottom's sign leaves the denominator positive.
  common = Integer.from_sign_and_magnitude(bottom.negative, top.magnitude.gcd(bottom.magnitude))
  Fraction { numerator: divide_exactly(top, common), denominator: divide_exactly(bottom, common) }
}

// The library's gcd isn't proved, so this checks on every call that nothing is left over.
fn divide_exactly(n: Integer, divisor: Integer) -> Integer {
  claim divisor.value() != 0 and result.value() * divisor.value() == n.value()

  division = n.div_rem_truncated(divisor) else panic("a common factor isn't 0")
  if not division.remainder.is_zero() { panic("a common factor leaves no remainder") }
  division.quotient
}

// ## Comparing

pub fn Fraction.is_zero(self) -> Bool {
  claim result == (@top() == 0)

  @numerator.is_zero()
}

pub fn Fraction.is_one(self) -> Bool {
  claim result == (@top() == @bottom())

  @numerator.sub(@denominator).is_zero()
}

pub fn Fraction.equals(self, other: Fraction) -> Bool {
  claim result == @is_ratio(other.top(), other.bottom())

  @numerator.mul(other.denominator).sub(other.numerator.mul(@denominator)).is_zero()
}

pub fn Fraction.is_whole(self) -> Bool { @denominator.to_int() == 1 }
pub fn Fraction.is_negative(self) -> Bool { @numerator.negative }

// The length of its numerator or its denominator, whichever is longer.
pub fn Fraction.digits(self) -> Int {
  max(@numerator.magnitude.decimal().size, @denominator.magnitude.decimal().size)
}

// ## Arithmetic

pub fn Fraction.times(self, other: Fraction) -> Fraction {
  claim result.is_ratio(@top() * other.top(), @bottom() * other.bottom())

  Fraction.ratio(@numerator.mul(other.numerator), @denominator.mul(other.denominator))
}

// This number plus `factor` times `other`.
pub fn Fraction.plus_multiple(self, factor: Fraction, other: Fraction) -> Fraction {
  spec top = factor.top() * other.top()
  spec bottom = factor.bottom() * other.bottom()
  claim result.is_ratio(@top() * bottom + top * @bottom(), @bottom() * bottom)

  product = factor.numerator.mul(other.numerator)
  under = factor.denominator.mul(other.denominator)
  Fraction.ratio(@numerator.mul(under).add(product.mul(@denominator)), @denominator.mul(under))
}

pub fn Fraction.negated(self) -> Fraction {
  claim result.top() == -@top() and result.bottom() == @bottom()

  Fraction { numerator: @numerator.neg(), denominator: @denominator }
}

pub fn Fraction.reciprocal(self) -> Fraction {
  require not @is_zero()
  claim result.is_ratio(@bottom(), @top())

  Fraction.ratio(@denominator, @numerator)
}

// ## As text

pub fn Fraction.text(self) -> Text {
  if @is_whole() { "{@numerator}" } else { "{@numerator}/{@denominator}" }
}

// This keeps a request from tying up the server. Hints never lead to a number that's so long.
pub const max_typed_digits = 10_000

// Reads a number as a person would type it: 3, -2/5 or 0.25. A mixed number such as "1 1/2" isn't
// read, so that it can't be taken for 11/2.
pub fn Fraction.parse(text: Str) -> Fraction? {
  plain = text.replace("−", "-")
  (above, below) = plain.cut('/')
  top = try parse_decimal(above.trim())
  bottom = try parse_decimal((below else "1").trim())
  if bottom.is_zero() { none } else { top.times(bottom.reciprocal()) }
}

fn parse_decimal(text: Str) -> Fraction? {
  (whole, after_point) = text.cut('.')
  decimals = after_point else ""
  if not decimals.bytes.all(byte => byte.is_digit()) { return none }
  scaled = try Integer.parse_decimal("{whole}{decimals}", max_digits: max_typed_digits)
  Fraction.ratio(scaled, Integer.from_int(10).pow(decimals.size))
}
