// Hints follow Gauss-Jordan elimination, but they look only at the table as it stands. So they
// pick up from wherever a student has got to, by any route.
part proofs/hints

import ./fraction { Fraction }
import ./matrix { Cell, Matrix }
import ./moves { Move }
import ./systems { have_same_solutions }

// `pivot` is where the next leading 1 belongs. The move brings a number there, makes that number 1,
// or clears another cell of its column.
pub data Hint { move: Move, pivot: Cell }

// The textbook's reduced row echelon form, in the first so many columns. The first number of a row
// that isn't 0 is a 1, it's alone in its column, and every row above begins further left.
pub spec fn is_simplified_before(matrix: Matrix, columns: Int) -> Bool {
  require 0 <= columns <= matrix.width()

  every row in 0..matrix.height() {
    every column in 0..columns {
      if is_blank_before(matrix, row, column) and not is_0(matrix.rows[row][column]) {
        is_1(matrix.rows[row][column])
          and (every other in 0..matrix.height() {
            other == row or is_0(matrix.rows[other][column])
          })
          and (every above in 0..row { not is_blank_before(matrix, above, column) })
      }
    }
  }
}

pub spec fn is_blank_before(matrix: Matrix, row: Int, column: Int) -> Bool {
  require 0 <= row < matrix.height(), 0 <= column <= matrix.width()

  every left in 0..column { is_0(matrix.rows[row][left]) }
}

spec fn is_0(number: Fraction) -> Bool { number.top() == 0 }
spec fn is_1(number: Fraction) -> Bool { number.top() == number.bottom() }

pub fn is_simplified(matrix: Matrix) -> Bool {
  claim result == is_simplified_before(matrix, matrix.width())

  next_pivot(matrix) is none
}

// There's a hint for every table that isn't fully simplified, and it's always a valid move.
pub fn next_hint(matrix: Matrix) -> Hint? {
  claim (result is none) == is_simplified_before(matrix, matrix.width())
  claim if result is some(hint) { hint.move.is_valid_for(matrix) and is_hint_for(matrix, hint) }

  pivot = try next_pivot(matrix)
  Hint { move: move_toward(matrix, pivot), pivot }
}

// Whether the hint for `before` gives `after`. A swap can be named in two ways, so this is how to
// tell that she has followed a hint.
pub fn lead_to(before: Matrix, after: Matrix) -> Bool {
  claim result == (next_hint(before) is some(hint) and hint.move.leads(before, after))

  hint = next_hint(before) else return false
  if not after.has_shape_of(before) { return false }
  right = hint.move.applied_to(before)
  proof hint.move.leads_to_one_table(before, right, after)
  right == after
}

pub data Step { move: Move, matrix: Matrix }

// The steps that a student takes if she follows every hint. From any table at all they come to an
// end, and the last table is fully simplified and has the solutions that the first had.
pub fn follow_hints(start: Matrix) -> List<Step> {
  claim terminates
  claim never panics except ["deep recursion"]
  spec last = result.last()?.matrix else start
  claim is_simplified_before(last, last.width())
  claim are_hinted_from(start, result)
  claim last.has_shape_of(start) and have_same_solutions(start, last)

  var steps = List<Step>(), matrix = copy start
  var hint = next_hint(matrix) else return steps
  loop {
    invariant matrix.has_shape_of(start) and is_hint_for(matrix, hint)
    invariant matrix == (steps.last()?.matrix else start) and next_hint(matrix) == hint
    invariant are_hinted_from(start, steps) and have_same_solutions(start, matrix)
    decreases (start.width() - hint.pivot.column, work_in_column(matrix, hint))

    after = hint.move.applied_to(matrix)
    proof systems.move_keeps_solutions(matrix, hint.move, after)
    steps.push(Step { move: copy hint.move, matrix: copy after })
    next = next_hint(after) else return steps
    proof hints_make_progress(matrix, hint, after, next)
    (matrix, hint) = (after, next)
  }
}

// Each step makes the move that's hinted for the table before it, and has the table that this
// gives.
spec fn are_hinted_from(start: Matrix, steps: [Step]) -> Bool {
  every i, step in steps {
    before = if i == 0 { start } else { steps[i - 1].matrix }
    next_hint(before)?.move == step.move and step.move.leads(before, step.matrix)
  }
}

pub fn simplified(matrix: Matrix) -> Matrix {
  claim is_simplified_before(result, result.width())
  claim result.has_shape_of(matrix) and have_same_solutions(matrix, result)

  follow_hints(matrix).last()?.matrix else matrix
}

// Finds the leftmost column that still needs work, and the row for its leading 1.
fn next_pivot(matrix: Matrix) -> Cell? {
  claim (result is none) == is_simplified_before(matrix, matrix.width())
  claim if result is some(pivot) { is_next_pivot(matrix, pivot) }

  var row: Size = 0
  for column in 0..matrix.width() {
    invariant is_simplified_before(matrix, column) and has_rows_begun(matrix, row, column)

    if find_row(matrix, row, column, number => not number.is_zero()) is none { continue }
    pivot = Cell { row, column }
    if not matrix.rows[row][column].is_one() or row_to_clear(matrix, pivot) is not none {
      proof unfinished_column(matrix, pivot)
      return pivot
    }

    proof finished_column(matrix, pivot)
    row += 1
  }

  none
}

fn move_toward(matrix: Matrix, pivot: Cell) -> Move {
  proved require is_next_pivot(matrix, pivot)
  claim result.is_valid_for(matrix) and is_hint_for(matrix, Hint { move: result, pivot })

  Cell { row, column } = pivot
  number = matrix.rows[row][column]
  if number.is_one() {
    other = row_to_clear(matrix, pivot) else panic("the column isn't finished")
    return :add(other, matrix.rows[other][column].negated(), row)
  }

  // A swap that brings up a 1 spares her the fractions that scaling would bring.
  if find_row(matrix, row, column, it => it.is_one()) is some(other)
      and not divides_row(matrix, pivot) {
    return :swap(row, other)
  }

  if not number.is_zero() { return :scale(row, number.reciprocal()) }
  other =
    find_row(matrix, row, column, it => not it.is_zero()) else panic("the column has a number")
  :swap(row, other)
}

// Whether dividing the pivot's row by the pivot leaves whole numbers.
fn divides_row(matrix: Matrix, pivot: Cell) -> Bool {
  row = matrix.rows[pivot.row]
  number = row[pivot.column]
  not number.is_zero() and row.all(it => it.times(number.reciprocal()).is_whole())
}

// The first row, from `start` down, whose number in this column passes the test.
fn find_row(matrix: Matrix, start: Size, column: Size, passes: fn(Fraction) -> Bool) -> Size? {
  for row in start..matrix.height() {
    if passes(matrix.rows[row][column]) { return row }
  }

  none
}

// The first row but the pivot's own that doesn't have 0 in its column.
fn row_to_clear(matrix: Matrix, pivot: Cell) -> Size? {
  for row in 0..matrix.height() {
    if row != pivot.row and not matrix.rows[row][pivot.column].is_zero() { return row }
  }

  none
}
