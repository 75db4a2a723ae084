import ./fraction { number }

// Reads a table that's written as in "1 2 3; 4 5 6".
pub fn cells(text: Str) -> List<List<Text>> {
  text.split(';').list().map(row => row.words().list().map(word => Text(word)))
}

pub fn matrix_of(text: Str) -> Matrix {
  Matrix { rows: cells(text).map(row => row.map(cell => number(cell))) }
}

test "differences are found by value, in reading order" {
  right = matrix_of("1 1/2 3; 0 -2 5")
  expect right.differences(matrix_of("2/2 0.5 3; -0 -4/2 5")).is_empty()
  expect right.differences(matrix_of("1 1/2 -3; 1 -2 5"))
    == [Cell { row: 0, column: 2 }, Cell { row: 1, column: 0 }]
}

test "a long denominator counts as a long number" {
  expect matrix_of("1 -1/1000").has_number_over(3)
  expect not matrix_of("-999 1/999").has_number_over(3)
}
