// Reads a system's solutions off its fully simplified table.
part proofs/solution

import /share/equations
import ./fraction { Fraction }
import ./hints { is_blank_before, is_simplified_before }
import ./matrix { Matrix }
import ./systems { are_equal, left_side, ratio, Ratio, solves, sum }

pub table Outcome | summary: Str {
  one_solution    | "One solution"
  many_solutions  | "Infinitely many solutions"
  no_solution     | "No solution"
}

// There's a line for each unknown, such as "x = 3 − 2z" or "z is free".
pub data Solution { outcome: Outcome, lines: List<Text> }

// What an unknown equals: a constant, plus each unknown times its coefficient.
data Formula { constant: Fraction, coefficients: List<Fraction> }

// A solution before it's put into words. An unknown that's free has no formula.
type Reading = contradiction(row: Size) | formulas(List<Formula?>)

pub fn solve(system: Matrix) -> Solution {
  claim match result.outcome {
    :no_solution => has_no_solution(system)
    :one_solution => has_one_solution(system)
    :many_solutions => has_endless_solutions(system)
  }

  match read_off(system) {
    :contradiction(row) => {
      Solution { outcome: :no_solution, lines: ["Once simplified, row {row + 1} says 0 = 1"] }
    }
    :formulas(formulas) => {
      proof counting_solutions(system, formulas)
      Solution {
        outcome: if formulas.any(it => it is none) { :many_solutions } else { :one_solution },
        lines: List.filled_by(formulas.size, column => describe_unknown(formulas, column)),
      }
    }
  }
}

spec fn has_no_solution(system: Matrix) -> Bool {
  every values: List<Ratio> { not solves(values, system) }
}

spec fn has_one_solution(system: Matrix) -> Bool {
  any only: List<Ratio> {
    solves(only, system) and every values: List<Ratio> {
      if solves(values, system) {
        every i in 0..values.size { are_equal(values[i], only[i]) }
      }
    }
  }
}

// Some unknown can have any value at all.
spec fn has_endless_solutions(system: Matrix) -> Bool {
  any free in 0..system.width() - 1 {
    every value: Ratio { can_take(system, free, value) }
  }
}

spec fn can_take(system: Matrix, unknown: Int, value: Ratio) -> Bool {
  require 0 <= unknown < system.width() - 1

  any values: List<Ratio> { solves(values, system) and values[unknown] == value }
}

fn read_off(system: Matrix) -> Reading {
  claim match result {
    :contradiction(_) => has_no_solution(system)
    :formulas(formulas) => describe_solutions(formulas, system)
  }

  matrix = hints.simplified(system)
  unknowns = matrix.width() - 1
  if row_led_by(matrix, unknowns) is some(row) {
    proof contradiction_has_no_solution(matrix, row)
    return :contradiction(row)
  }

  formulas = List.filled_by(unknowns, column => formula_for(matrix, column))
  proof formulas_describe_solutions(matrix, formulas)
  :formulas(formulas)
}

// The solutions are just the values that fit these formulas, which use only the free unknowns.
spec fn describe_solutions(formulas: [Formula?], system: Matrix) -> Bool {
  formulas.size == system.width() - 1
    and use_only_free_unknowns(formulas)
    and every values: List<Ratio> { solves(values, system) == fit(values, formulas) }
}

spec fn use_only_free_unknowns(formulas: [Formula?]) -> Bool {
  every i in 0..formulas.size {
    if formulas[i] is some(formula) {
      formula.coefficients.size == formulas.size and every j in 0..formulas.size {
        formulas[j] is none or formula.coefficients[j].top() == 0
      }
    }
  }
}

spec fn fit(values: [Ratio], formulas: [Formula?]) -> Bool {
  require use_only_free_unknowns(formulas)

  values.size == formulas.size and every i in 0..values.size {
    if formulas[i] is some(formula) { are_equal(values[i], formula.at(values)) }
  }
}

spec fn Formula.at(self, values: [Ratio]) -> Ratio {
  require @coefficients.size == values.size

  sum(ratio(@constant), left_side(values, @coefficients, values.size))
}

// Moves the rest of the unknown's row over to the right side.
fn formula_for(matrix: Matrix, column: Size) -> Formula? {
  require column < matrix.width() - 1
  claim is_formula_for(matrix, column, result)

  row = matrix.rows[try row_led_by(matrix, column)]
  last = row.size - 1
  coefficients = List.filled_by(last, other => {
    if other == column { Fraction.whole(0) } else { row[other].negated() }
  })

  Formula { constant: row[last], coefficients }
}

// The row whose leading 1 is in this column.
fn row_led_by(matrix: Matrix, column: Size) -> Size? {
  require column < matrix.width()
  claim if result is some(row) {
    is_led_by(matrix, row, column)
  } else {
    leads_no_row(matrix, column)
  }

  matrix.rows.find_where(row => row.find_where(number => not number.is_zero()) == column)
}

fn describe_unknown(formulas: [Formula?], column: Size) -> Text {
  name = equations.column_name(column, formulas.size + 1)
  Formula { constant, coefficients } = formulas[column] else return "{name} is free"
  "{name} = {equations.sum_of_terms(constant.text(), coefficients.map(it => it.text()))}"
}
