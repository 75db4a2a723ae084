// Reads a system's solutions off its fully simplified table.
import /share/equations
import ./fraction { Fraction }
import ./hints
import ./matrix { Matrix }

pub table Outcome | summary: Str {
  one_solution    | "One solution"
  many_solutions  | "Infinitely many solutions"
  no_solution     | "No solution"
}

// There's a line for each unknown, such as "x = 3 − 2z" or "z is free".
pub data Solution { outcome: Outcome, lines: List<Text> }

pub fn solve(system: Matrix) -> Solution {
  matrix = hints.simplified(system)
  unknowns = matrix.width() - 1
  if row_led_by(matrix, unknowns) is some(row) {
    return Solution { outcome: :no_solution, lines: ["Row {row + 1} says 0 = 1"] }
  }

  is_unique = row_led_by(matrix, unknowns - 1) == unknowns - 1
  Solution {
    outcome: if is_unique { :one_solution } else { :many_solutions },
    lines: List.filled_by(unknowns, column => describe_unknown(matrix, column)),
  }
}

fn describe_unknown(matrix: Matrix, column: Size) -> Text {
  name = equations.column_name(column, matrix.width())
  row = matrix.rows[row_led_by(matrix, column) else return "{name} is free"]
  last = row.size - 1
  moved_over = List.filled_by(last, other => {
    if other == column { Text("0") } else { row[other].negated().text() }
  })

  "{name} = {equations.sum_of_terms(row[last].text(), moved_over)}"
}

// The row whose leading 1 is in this column.
fn row_led_by(matrix: Matrix, column: Size) -> Size? {
  matrix.rows.find_where(row => row.find_where(number => not number.is_zero()) == column)
}
