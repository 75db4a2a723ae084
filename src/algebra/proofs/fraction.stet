// Why a fraction's text is read back as that fraction.
part of fraction

spec fn is_plain(text: [u8]) -> Bool {
  every byte in text { byte == '-' or '0' <= byte <= '9' }
}

// What `parse` finds when it takes this text apart.
spec fn has_parts(text: [u8], number: Fraction) -> Bool {
  (above, below) = text.cut('/')
  text.replace("−", "-") == text
    and above.trim() == signed_decimal(number.top())
    and (below else "1".bytes).trim() == signed_decimal(number.bottom())
}

proof fn spelling_has_parts(number: Fraction) {
  claim has_parts(number.spelling(), number)

  spec (top, bottom) = (signed_decimal(number.top()), signed_decimal(number.bottom()))
  prove is_plain(top) and is_plain(bottom)
  prove top.trim() == top and bottom.trim() == bottom
  prove every byte in number.spelling() { byte < 128 }
  prove number.spelling().find_bytes("−") is none
}
