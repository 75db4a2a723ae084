pub fn number(text: Str) -> Fraction { Fraction.parse(text) else panic("not a number") }

// Generated fractions are made from these, and compared with arithmetic on plain integers.
pub data Small { top: i8, bottom: u8 } where bottom > 0

pub fn Small.fraction(self) -> Fraction { number("{@top}/{@bottom}") }

fn in_lowest_terms(top: Int, bottom: Int) -> Text {
  common = top.gcd(bottom) * (if bottom < 0 { -1 } else { 1 })
  if bottom == common { "{top / common}" } else { "{top / common}/{bottom / common}" }
}

test "each way of writing a number is read exactly" {
  (typed, printed) = each(
    ("3", "3"),
    (" +3 ", "3"),
    ("-0", "0"),
    ("007", "7"),
    ("−2/4", "-1/2"),
    ("2 / -4", "-1/2"),
    ("-6/-3", "2"),
    ("0/5", "0"),
    ("0.25", "1/4"),
    ("-.5", "-1/2"),
    ("2.", "2"),
    ("1.5/2", "3/4"),
    ("0.333", "333/1000"),
  )
  expect number(typed).text() == printed
}

type Places = Int where 0 <= it <= 5
data AnyDecimal { units: i16, places: Places, is_fancy: Bool }

// The fancy spelling has a typeset sign, and no 0 before its point.
fn AnyDecimal.spelled(self) -> Text {
  (size, one) = (Int(@units).abs(), 10.pow(@places))
  sign: Str = if @is_fancy {
    if @units < 0 { "−" } else { "+" }
  } else if @units < 0 {
    "-"
  } else {
    ""
  }

  if @places == 0 { return "{sign}{size}" }
  whole: Text = if @is_fancy and size < one { "" } else { "{size / one}" }
  "{sign}{whole}.{(size % one).zero_pad(@places)}"
}

test "any decimal, or one over another, is read as the number that it spells" (
  a: AnyDecimal,
  b: AnyDecimal,
) {
  expect number(a.spelled()).text() == in_lowest_terms(a.units, 10.pow(a.places))
  ratio = Fraction.parse("{a.spelled()} / {b.spelled()}")
  (top, bottom) = (Int(a.units) * 10.pow(b.places), Int(b.units) * 10.pow(a.places))
  expect if bottom == 0 { ratio is none } else { ratio?.text() == in_lowest_terms(top, bottom) }
}

test "anything else isn't a number" {
  expect Fraction.parse(each("", " ", "-", ".", "x", "1/", "/2", "--1", ".-5", "1.2.3")) is none
  expect Fraction.parse(each("1/0", "1/0.0", "1/2/3", "1 1/2", "1,5", "1e3", "½")) is none
}

test "a number can be as long as the limit, and no longer" {
  expect number("7".repeat(max_typed_digits)).digits() == max_typed_digits
  expect Fraction.parse("7".repeat(max_typed_digits + 1)) is none
}

test "arithmetic agrees with plain integers" (a: Small, b: Small) {
  (p, q, r, s) = (Int(a.top), Int(a.bottom), Int(b.top), Int(b.bottom))
  (x, y) = (a.fraction(), b.fraction())
  expect x.plus_multiple(number("-2/3"), y).text()
    == in_lowest_terms(3 * p * s - 2 * r * q, 3 * q * s)
  expect x.times(y).text() == in_lowest_terms(p * r, q * s)
  expect x.negated().text() == in_lowest_terms(-p, q)
  expect x.equals(y) == (p * s == r * q)
  if p != 0 { expect x.reciprocal().text() == in_lowest_terms(q, p) }
}

test "nothing is rounded, however small the difference" {
  expect number("0.1").plus_multiple(number("2"), number("0.1")).equals(number("3/10"))
  tiny = number("1/1000000000000000000000000000000")
  nearly_one = number("1").plus_multiple(number("1"), tiny)
  expect not nearly_one.is_one() and nearly_one.plus_multiple(number("-1"), tiny).is_one()
  expect tiny.times(tiny).text() == "1/1{"0".repeat(60)}"
}

test "long numbers come out in lowest terms too" (a: Small) {
  long = "{"142857".repeat(30)}1"
  expect number("{a.top}/{long}").times(number("{long}/{a.bottom}")) == a.fraction()
}
