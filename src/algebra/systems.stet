// What it means to solve a system, and the proof that no valid move changes its solutions. None of
// this runs. It's written in whole numbers, and shares no arithmetic with the code.
part proofs/systems

import ./fraction { Fraction }
import ./matrix { Matrix }
import ./moves { Move }

// Any rational number, whether or not it's in lowest terms.
pub spec data Ratio { top: Int, bottom: Int } where bottom > 0

// Whether these values of the unknowns make every equation true.
pub spec fn solves(values: [Ratio], matrix: Matrix) -> Bool {
  values.size == matrix.width() - 1
    and every row in 0..matrix.height() { satisfies(values, matrix.rows[row]) }
}

pub spec fn satisfies(values: [Ratio], equation: [Fraction]) -> Bool {
  require equation.size == values.size + 1

  are_equal(left_side(values, equation, values.size), ratio(equation[values.size]))
}

// The sum of an equation's first so many terms.
pub spec fn left_side(values: [Ratio], equation: [Fraction], terms: Int) -> Ratio {
  require 0 <= terms <= min(values.size, equation.size)
  decreases terms

  if terms == 0 { return Ratio { top: 0, bottom: 1 } }
  sum(
    left_side(values, equation, terms - 1),
    product(ratio(equation[terms - 1]), values[terms - 1]),
  )
}

pub spec fn ratio(number: Fraction) -> Ratio {
  Ratio { top: number.top(), bottom: number.bottom() }
}

pub spec fn are_equal(a: Ratio, b: Ratio) -> Bool { a.top * b.bottom == b.top * a.bottom }

pub spec fn sum(a: Ratio, b: Ratio) -> Ratio {
  Ratio { top: a.top * b.bottom + b.top * a.bottom, bottom: a.bottom * b.bottom }
}

pub spec fn product(a: Ratio, b: Ratio) -> Ratio {
  Ratio { top: a.top * b.top, bottom: a.bottom * b.bottom }
}

// A check on those definitions, which no test can run: they say of ax + by = c what anyone would.
pub proof fn two_unknowns(equation: [Fraction], x: Int, y: Int) {
  require equation.size == 3, every number in equation { number.bottom() == 1 }
  claim satisfies([Ratio { top: x, bottom: 1 }, Ratio { top: y, bottom: 1 }], equation)
    == (equation[0].top() * x + equation[1].top() * y == equation[2].top())
}

pub spec fn have_same_solutions(a: Matrix, b: Matrix) -> Bool {
  every values: List<Ratio> { solves(values, a) == solves(values, b) }
}

pub proof fn move_keeps_solutions(before: Matrix, move: Move, after: Matrix) {
  require move.leads(before, after)
  claim have_same_solutions(before, after)

  prove every values: List<Ratio> { solves(values, before) == solves(values, after) } by {
    if values.size == before.width() - 1 { move_keeps_solution(before, move, after, values) }
  }
}
