// Writes a table's rows as equations. Numbers are text here, such as "-1/2", so that the page needs
// no arithmetic of its own.

pub type Grid = List<List<Text>>

pub const max_equations = 5
pub const max_unknowns = 5

const letters: [Str] = ["x", "y", "z", "w", "v"]

// What heads a column of a table that's `width` wide. The last holds the right-hand sides.
pub fn column_name(column: Size, width: Size) -> Str {
  if column == width - 1 { "=" } else { letters[column] }
}

// Names a cell in a sentence or for a screen reader, as in "row 2, column y".
pub fn cell_name(row: Size, column: Size, width: Size) -> Text {
  place: Text = if column == width - 1 { "right side" } else { "column {letters[column]}" }
  "row {row + 1}, {place}"
}

// A hyphen is hard to see in a table of numbers, so this gives it a true minus sign.
pub fn typeset(number: Str) -> Text { number.replace("-", "−") }

// Turns ["2", "-1", "5"] into "2x − y = 5".
pub fn equation(row: [Text]) -> Text {
  last = row.size - 1
  "{sum_of_terms("0", row[..last])} = {typeset(row[last])}"
}

// Writes a constant plus each unknown times its coefficient, and leaves out whatever is 0.
pub fn sum_of_terms(constant: Str, coefficients: [Text]) -> Text {
  var sum: Text = if constant == "0" { "" } else { typeset(constant) }
  for column, coefficient in coefficients {
    if coefficient != "0" { sum = with_term(sum, coefficient, letters[column]) }
  }

  if sum.is_empty() { "0" } else { sum }
}

// Adds a term to the end of a sum, which may be empty.
pub fn with_term(sum: Str, coefficient: Str, name: Str) -> Text {
  is_negative = coefficient.starts_with("-")
  size = coefficient.strip_prefix("-") else coefficient
  term: Text = if size == "1" {
    name
  } else if size.has('/') {
    "({size}){name}"
  } else {
    "{size}{name}"
  }

  if sum.is_empty() {
    return if is_negative { "−{term}" } else { term }
  }

  if is_negative { "{sum} − {term}" } else { "{sum} + {term}" }
}

expect equation(["2", "-1", "5"]) == "2x − y = 5"
expect equation(["-1", "0", "1/2", "-3/4"]) == "−x + (1/2)z = −3/4"
expect equation(["0", "-11", "1", "0"]) == "−11y + z = 0"
expect equation(["0", "0", "1"]) == "0 = 1"
expect cell_name(1, 1, 3) == "row 2, column y" and cell_name(0, 2, 3) == "row 1, right side"
