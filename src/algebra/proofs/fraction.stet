// Why a number has one form, and why its text is read back as that number.
part of fraction

pub proof fn Fraction.has_one_form(self, other: Fraction) {
  claim (self == other) == @is_ratio(other.top(), other.bottom())

  if @is_ratio(other.top(), other.bottom()) {
    divisors.lowest_terms_are_lowest(@top().abs(), @bottom(), other.top().abs(), other.bottom())
    divisors.lowest_terms_are_lowest(other.top().abs(), other.bottom(), @top().abs(), @bottom())
    @numerator.equals_by_value(other.numerator)
    @denominator.equals_by_value(other.denominator)
  }
}

pub proof fn Fraction.is_only_ratio(self, other: Fraction, top: Int, bottom: Int) {
  require bottom > 0
  claim if @is_ratio(top, bottom) and other.is_ratio(top, bottom) { self == other }

  if @is_ratio(top, bottom) and other.is_ratio(top, bottom) { @has_one_form(other) }
}

// What `parse` finds when it takes this text apart.
spec fn has_parts(text: [u8], number: Fraction) -> Bool {
  (above, below) = text.cut('/')
  text.replace("−", "-") == text
    and above.trim() == signed_decimal(number.top())
    and (below else "1".bytes).trim() == signed_decimal(number.bottom())
}

proof fn spelling_has_parts(number: Fraction) {
  claim has_parts(number.spelling(), number)

  prove number.spelling().find_bytes("−") is none
}
