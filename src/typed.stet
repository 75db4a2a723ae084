// Turns what people have typed into numbers, or refuses it in words that say where to look.
import calls
import ../share/equations { cell_name, Grid, max_equations, max_unknowns }
import ../share/notation { NamedMove }
import ./algebra/fraction { Fraction }
import ./algebra/matrix { Matrix }
import ./algebra/moves { Move }

const examples = "a number such as 3, -2/5 or 0.25"

pub fn table(cells: Grid) -> Matrix {
  // A table of up to five equations in five unknowns is refused only for a cell that isn't a
  // number.
  claim if 1 <= cells.size <= 5
      and 2 <= cells[0].size <= 6
      and (every texts in cells { texts.size == cells[0].size and are_numbers(texts) }) {
    succeeds
  }

  // Each cell is read by itself, and stays where she put it.
  claim if succeeds {
    result.height() == cells.size
      and every row in 0..cells.size { is_read_as(cells[row], result.rows[row]) }
  }

  // A table that's typed as the server would write it is read as that table.
  claim every shown: Matrix {
    if shown.is_spelled_by(cells) and can_be_typed(shown) { succeeds and result == shown }
  }

  prove every shown: Matrix {
    if shown.is_spelled_by(cells) and can_be_typed(shown) { spells_table(cells, shown) }
  }

  width = cells.first()?.size else 0
  if cells.size > max_equations or not 1 <= width - 1 <= max_unknowns {
    fail calls.invalid(
      "A table has 1 to {max_equations} equations, in 1 to {max_unknowns} unknowns."
    )
  }

  if cells.any(row => row.size != width) {
    fail calls.invalid("Every row has to be the same length.")
  }

  var rows = List<List<Fraction>>()
  for row, texts in cells {
    invariant rows.size == row
    invariant every shown: Matrix {
      if spells_table(cells, shown) { rows == shown.rows[..row] }
    }

    rows.push(numbers(texts, row))
  }

  Matrix { rows }
}

fn numbers(texts: [Text], row: Size) -> List<Fraction> {
  claim succeeds == are_numbers(texts)
  claim if succeeds { is_read_as(texts, result) }
  claim every shown: List<Fraction> {
    if spells_row(texts, shown) { succeeds and result == shown }
  }

  var found = List<Fraction>()
  for column, text in texts {
    invariant is_read_as(texts[..column], found)

    found.push(
      Fraction.parse(text)
        else fail calls.invalid("In {cell_name(row, column, texts.size)}, enter {examples}.")
    )
  }

  found
}

spec fn are_numbers(texts: [Text]) -> Bool {
  every text in texts { Fraction.parse(text) is not none }
}

spec fn is_read_as(texts: [Text], row: [Fraction]) -> Bool {
  texts.size == row.size
    and every column in 0..row.size { Fraction.parse(texts[column]) == row[column] }
}

spec fn spells_row(texts: [Text], row: [Fraction]) -> Bool {
  texts.size == row.size and every column in 0..row.size {
    texts[column] == row[column].spelling() and row[column].can_be_typed()
  }
}

spec fn spells_table(cells: Grid, matrix: Matrix) -> Bool {
  cells.size == matrix.height()
    and every row in 0..cells.size { spells_row(cells[row], matrix.rows[row]) }
}

pub spec fn can_be_typed(matrix: Matrix) -> Bool {
  matrix.height() <= max_equations
    and matrix.width() <= max_unknowns + 1
    and every row in matrix.rows {
      every number in row { number.can_be_typed() }
    }
}

pub spec fn can_be_named(move: Move) -> Bool {
  if move is :scale(_, factor) | :add(_, factor, _) { factor.can_be_typed() } else { true }
}

// Whether this is how the server writes the move.
pub spec fn is_named(move: Move, named: NamedMove) -> Bool {
  NamedMove { kind, row, other, factor } = named
  match move {
    :swap(first, second) => kind is :swap and row == first and other == second
    :scale(changed, by) => kind is :scale and row == changed and factor == by.spelling()
    :add(changed, by, source) =>
      kind is :add and row == changed and other == source and factor == by.spelling()
  }
}

pub fn move(named: NamedMove) -> Move {
  // However she spells the multiplier, it's her kind of move, on the rows that she chose.
  spec multiplier = Fraction.parse(named.factor)
  claim succeeds == (named.kind is :swap or multiplier is not none)
  claim if succeeds {
    match result {
      :swap(row, other) => named.kind is :swap and (row, other) == (named.row, named.other)
      :scale(row, by) => named.kind is :scale and row == named.row and by == multiplier
      :add(row, by, source) =>
        named.kind is :add and (row, source) == (named.row, named.other) and by == multiplier
    }
  }

  // A move that's named as the server would write it, as a hint is, is read as that move.
  claim every shown: Move {
    if is_named(shown, named) and can_be_named(shown) { succeeds and result == shown }
  }

  if named.kind is :swap { return :swap(named.row, named.other) }
  factor =
    Fraction.parse(named.factor) else fail calls.invalid("For the multiplier, enter {examples}.")
  if named.kind is :scale {
    :scale(named.row, factor)
  } else {
    :add(named.row, factor, named.other)
  }
}
