// Why a number has one form, and why its text is read back as that number.
part of fraction

pub proof fn Fraction.has_one_form(self, other: Fraction) {
  claim (self == other) == @is_ratio(other.top(), other.bottom())

  if @is_ratio(other.top(), other.bottom()) {
    prove @top().abs() * other.bottom() == other.top().abs() * @bottom()
    divisors.lowest_terms_are_lowest(@top().abs(), @bottom(), other.top().abs(), other.bottom())
    divisors.lowest_terms_are_lowest(other.top().abs(), other.bottom(), @top().abs(), @bottom())
    prove @top() == other.top()
    @numerator.equals_by_value(other.numerator)
    @denominator.equals_by_value(other.denominator)
  }
}

pub proof fn Fraction.is_only_ratio(self, other: Fraction, top: Int, bottom: Int) {
  require bottom > 0
  claim if @is_ratio(top, bottom) and other.is_ratio(top, bottom) { self == other }

  if @is_ratio(top, bottom) and other.is_ratio(top, bottom) {
    prove (@top() * other.bottom() - other.top() * @bottom()) * bottom == 0
    @has_one_form(other)
  }
}

spec fn is_plain(text: [u8]) -> Bool {
  every byte in text { byte == '-' or '0' <= byte <= '9' }
}

// What `parse` finds when it takes this text apart.
spec fn has_parts(text: [u8], number: Fraction) -> Bool {
  (above, below) = text.cut('/')
  text.replace("−", "-") == text
    and above.trim() == signed_decimal(number.top())
    and (below else "1".bytes).trim() == signed_decimal(number.bottom())
}

proof fn spelling_has_parts(number: Fraction) {
  claim has_parts(number.spelling(), number)

  spec (top, bottom) = (signed_decimal(number.top()), signed_decimal(number.bottom()))
  prove is_plain(top) and is_plain(bottom)
  prove top.trim() == top and bottom.trim() == bottom
  prove every byte in number.spelling() { byte < 128 }
  prove number.spelling().find_bytes("−") is none
}
