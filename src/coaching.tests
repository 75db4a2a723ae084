import ./algebra/fraction { number }
import ./algebra/matrix { matrix_of }

fn hint_for(table: Str) -> ShownHint {
  matrix = matrix_of(table)
  explain_hint(matrix, hints.next_hint(matrix) else panic("it's simplified"))
}

test "a hint says what its move is for" {
  expect hint_for("1 0 3; 0 0 0; 0 -4 8").reason
    == "The next leading 1 belongs in row 2, column y. This brings up the −4 from below."
  expect hint_for("1 5 3; 0 2/3 8").reason
    == "This turns the 2/3 in row 2, column y into a leading 1."
  clearing = hint_for("1 -5 3; 0 1 8")
  expect clearing.reason == "This uses the leading 1 in row 2 to clear the −5 in row 1, column y."
  expect clearing.move.sentence() == "Add 5 times row 2 to row 1"
  expect clearing.target == Cell { row: 0, column: 1 }
}

fn advice(move: Move, typed: Str) -> List<Text> {
  explain_slip(matrix_of("1 -2 5; 3 4 1/2"), move, matrix_of(typed)).wrong.map(it => it.advice)
}

test "each wrong cell gets the sum to work out again" {
  expect advice(:add(1, number("-3"), 0), "1 -2 6; 0 -2 29/2") == [
    "This move leaves row 1 as it was.",
    "Work out 4 + (−3) × (−2) again.",
    "Work out 1/2 + (−3) × 5 again. Watch the sign.",
  ]
  expect advice(:scale(1, number("2")), "1 -2 5; 6 8 1/2") == ["Work out 2 × (1/2) again."]
  expect advice(:swap(0, 1), "3 4 5; 1 2 5")
    == ["Copy it from row 2.", "Copy it from row 1. Watch the sign."]
}
