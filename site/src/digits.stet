// Keeps a number on one line, since one that's split reads as another.

// A longer run may wrap, so that hundreds of digits still fit on a screen.
const max_unbroken_digits = 20

// What stays with the digits that follow it. A row's name is among them, so that R1 isn't split.
const signs: [Str] = ["− (", "+ (", "−(", "− ", "+ ", "−", "R"]
const digits = ascii_set("0123456789")

pub fn is_unbroken(number: Str) -> Bool {
  number.bytes.count(byte => byte.is_digit()) <= max_unbroken_digits
}

// Draws a formula or a sentence, which may wrap anywhere but in a number or after its sign.
pub view WithNumbers(text: Str) {
  for i, piece in pieces(text) key i {
    <span class.unbroken={i % 2 == 1 and is_unbroken(piece)}>{piece}</span>
  }
}

// Every second piece is a run of digits, with any sign that's before it.
fn pieces(text: Str) -> List<Text> {
  var found = List<Text>(), rest = text
  while rest.bytes.find_in(digits) is some(first) {
    end = rest.bytes.skip(first, digits)
    words = rest[..first]
    sign = signs.first_where(it => words.ends_with(it)) else ""
    found.push(words[..first - sign.size])
    found.push(rest[first - sign.size..end])
    rest = rest[end..]
  }

  found.push(rest)
  found
}

expect pieces("x = −12/5 − (3/40)y − 7z")
  == ["x = ", "−12", "/", "5", " ", "− (3", "/", "40", ")y ", "− 7", "z"]

expect pieces("y is free") == ["y is free"]
