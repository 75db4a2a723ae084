// Turns what people have typed into numbers, or refuses it in words that say where to look.
import calls
import ../share/equations { cell_name, Grid, max_equations, max_unknowns }
import ../share/notation { NamedMove }
import ./algebra/fraction { Fraction }
import ./algebra/matrix { Matrix }
import ./algebra/moves { Move }

const examples = "a number such as 3, -2/5 or 0.25"

pub fn table(cells: Grid) -> Matrix {
  width = cells.first()?.size else 0
  if cells.size > max_equations or not 1 <= width - 1 <= max_unknowns {
    fail calls.invalid(
      "A table has 1 to {max_equations} equations, in 1 to {max_unknowns} unknowns."
    )
  }

  if cells.any(row => row.size != width) {
    fail calls.invalid("Every row has to be the same length.")
  }

  rows = List.filled_by(cells.size, row => {
    List.filled_by(width, column => number(cells[row][column], cell_name(row, column, width)))
  })

  Matrix { rows }
}

pub fn move(named: NamedMove) -> Move {
  if named.kind is :swap { return :swap(named.row, named.other) }
  factor =
    Fraction.parse(named.factor) else fail calls.invalid("For the multiplier, enter {examples}.")
  if named.kind is :scale {
    :scale(named.row, factor)
  } else {
    :add(named.row, factor, named.other)
  }
}

fn number(text: Str, place: Str) -> Fraction {
  Fraction.parse(text) else fail calls.invalid("In {place}, enter {examples}.")
}
