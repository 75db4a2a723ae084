// Why hints always lead to the end. A hinted move never disturbs the columns to the left of its
// pivot, and it leaves less to do in the pivot's own column.
part of hints

// Just the first `rows` rows have anything but 0 to the left of this column.
spec fn has_rows_begun(matrix: Matrix, rows: Int, column: Int) -> Bool {
  require 0 <= column <= matrix.width()

  rows <= matrix.height()
    and every row in 0..matrix.height() { is_blank_before(matrix, row, column) == (row >= rows) }
}

spec fn is_clear_above(matrix: Matrix, pivot: Cell, end: Int) -> Bool {
  require pivot.column < matrix.width(), 0 <= end <= matrix.height()

  every row in 0..end { row == pivot.row or is_0(matrix.rows[row][pivot.column]) }
}

spec fn is_unfinished(matrix: Matrix, pivot: Cell) -> Bool {
  require pivot.row < matrix.height(), pivot.column < matrix.width()

  (any row in pivot.row..matrix.height() { not is_0(matrix.rows[row][pivot.column]) })
    and not (is_1(matrix.rows[pivot.row][pivot.column])
      and is_clear_above(matrix, pivot, matrix.height()))
}

spec fn is_next_pivot(matrix: Matrix, pivot: Cell) -> Bool {
  pivot.row < matrix.height()
    and pivot.column < matrix.width()
    and is_simplified_before(matrix, pivot.column)
    and not is_simplified_before(matrix, pivot.column + 1)
    and has_rows_begun(matrix, pivot.row, pivot.column)
    and is_unfinished(matrix, pivot)
}

spec fn is_hint_for(matrix: Matrix, hint: Hint) -> Bool {
  Hint { move, pivot } = hint
  if not (is_next_pivot(matrix, pivot) and move.is_valid_for(matrix)) { return false }
  number = matrix.rows[pivot.row][pivot.column]
  match move {
    :swap(row, other) => {
      raised = matrix.rows[other][pivot.column]
      row == pivot.row
        and other > row
        and not is_1(number)
        and (is_1(raised) or (is_0(number) and not is_0(raised)))
    }
    :scale(row, factor) => {
      row == pivot.row
        and not is_0(number)
        and not is_1(number)
        and factor.is_ratio(number.bottom(), number.top())
    }
    :add(row, factor, source) => {
      cleared = matrix.rows[row][pivot.column]
      source == pivot.row
        and is_1(number)
        and is_clear_above(matrix, pivot, row)
        and not is_0(cleared)
        and factor.top() == -cleared.top()
        and factor.bottom() == cleared.bottom()
    }
  }
}

// The pivot goes from 0 to another number and then to 1, and the rest of its column is cleared from
// the top down.
spec fn work_in_column(matrix: Matrix, hint: Hint) -> Int {
  require is_hint_for(matrix, hint)

  if hint.move is :add(row, _, _) { return matrix.height() - row }
  matrix.height() + if is_0(matrix.rows[hint.pivot.row][hint.pivot.column]) { 2 } else { 1 }
}

proof fn unfinished_column(matrix: Matrix, pivot: Cell) {
  require pivot.row < matrix.height(), pivot.column < matrix.width()
  require has_rows_begun(matrix, pivot.row, pivot.column), is_unfinished(matrix, pivot)
  claim not is_simplified_before(matrix, pivot.column + 1)
  claim not is_simplified_before(matrix, matrix.width())
}

proof fn finished_column(matrix: Matrix, pivot: Cell) {
  require pivot.row < matrix.height(), pivot.column < matrix.width()
  require is_simplified_before(matrix, pivot.column),
    has_rows_begun(matrix, pivot.row, pivot.column)
  require is_1(matrix.rows[pivot.row][pivot.column]), is_clear_above(matrix, pivot, matrix.height())
  claim is_simplified_before(matrix, pivot.column + 1)
  claim has_rows_begun(matrix, pivot.row + 1, pivot.column + 1)
}

spec fn are_alike(a: Fraction, b: Fraction) -> Bool { is_0(a) == is_0(b) and is_1(a) == is_1(b) }

spec fn are_alike_before(a: Matrix, b: Matrix, columns: Int) -> Bool {
  require a.has_shape_of(b), 0 <= columns <= a.width()

  every row in 0..a.height() {
    every column in 0..columns { are_alike(a.rows[row][column], b.rows[row][column]) }
  }
}

// A hint only moves, scales or adds rows that have nothing but zeros to the left of the pivot.
proof fn left_cell_is_kept(before: Matrix, hint: Hint, after: Matrix, row: Int, column: Int) {
  require is_hint_for(before, hint), hint.move.leads(before, after)
  require 0 <= row < before.height(), 0 <= column < hint.pivot.column
  claim are_alike(before.rows[row][column], after.rows[row][column])

  prove is_blank_before(before, hint.pivot.row, hint.pivot.column)
  prove before.rows[hint.pivot.row][column].top() == 0
  prove hint.move.gives(before, row, column, after.rows[row][column])

  spec (was, now) = (before.rows[row][column], after.rows[row][column])
  if hint.move is :swap(_, other) { prove is_blank_before(before, other, hint.pivot.column) }
  if hint.move is :scale(changed, factor) and changed == row { scaling_zero(was, factor, now) }
  if hint.move is :add(changed, factor, source) and changed == row {
    adding_zero(was, factor.bottom() * before.rows[source][column].bottom(), now)
  }
}

proof fn alike_tables(before: Matrix, after: Matrix, pivot: Cell) {
  require before.has_shape_of(after), pivot.column <= before.width()
  require are_alike_before(before, after, pivot.column)
  require is_simplified_before(before, pivot.column),
    has_rows_begun(before, pivot.row, pivot.column)
  claim is_simplified_before(after, pivot.column) and has_rows_begun(after, pivot.row, pivot.column)

  prove every row in 0..before.height() {
    every column in 0..=pivot.column {
      is_blank_before(before, row, column) == is_blank_before(after, row, column)
    }
  }
}

proof fn pivot_never_goes_back(before: Matrix, hint: Hint, after: Matrix, next: Cell) {
  require is_hint_for(before, hint), hint.move.leads(before, after), is_next_pivot(after, next)
  claim next.column > hint.pivot.column or next == hint.pivot

  prove every row in 0..before.height() {
    every column in 0..hint.pivot.column {
      are_alike(before.rows[row][column], after.rows[row][column])
    }
  } by {
    left_cell_is_kept(before, hint, after, row, column)
  }

  alike_tables(before, after, hint.pivot)
  prove next.column >= hint.pivot.column
  prove is_blank_before(after, next.row, next.column)
  prove is_blank_before(after, hint.pivot.row, hint.pivot.column)
}

proof fn hint_does_its_job(before: Matrix, hint: Hint, after: Matrix) {
  require is_hint_for(before, hint), hint.move.leads(before, after)

  spec (row, column) = (hint.pivot.row, hint.pivot.column)
  claim match hint.move {
    :swap(_, other) => after.rows[row][column] == before.rows[other][column]
    :scale(_, _) => is_1(after.rows[row][column])
    :add(cleared, _, _) =>
      is_1(after.rows[row][column]) and is_clear_above(after, hint.pivot, cleared + 1)
  }

  prove every r in 0..before.height() { hint.move.gives(before, r, column, after.rows[r][column]) }
  if hint.move is :scale(_, factor) {
    scaling_by_reciprocal(before.rows[row][column], factor, after.rows[row][column])
  }

  if hint.move is :add(cleared, factor, _) {
    cancelling(
      before.rows[cleared][column],
      factor,
      before.rows[row][column],
      after.rows[cleared][column],
    )
  }
}

proof fn hints_make_progress(before: Matrix, hint: Hint, after: Matrix, next: Hint) {
  require is_hint_for(before, hint), hint.move.leads(before, after), is_hint_for(after, next)
  claim next.pivot.column > hint.pivot.column
    or (next.pivot == hint.pivot and work_in_column(after, next) < work_in_column(before, hint))

  pivot_never_goes_back(before, hint, after, next.pivot)
  hint_does_its_job(before, hint, after)
}

// ## Arithmetic

proof fn scaling_zero(was: Fraction, factor: Fraction, now: Fraction) {
  require is_0(was), now.is_ratio(factor.top() * was.top(), factor.bottom() * was.bottom())
  claim is_0(now)
}

proof fn adding_zero(was: Fraction, bottom: Int, now: Fraction) {
  require bottom > 0, now.is_ratio(was.top() * bottom, was.bottom() * bottom)
  claim are_alike(was, now)

  prove (now.top() * was.bottom() - was.top() * now.bottom()) * bottom == 0
  prove now.top() * was.bottom() == was.top() * now.bottom()
}

proof fn scaling_by_reciprocal(was: Fraction, factor: Fraction, now: Fraction) {
  require factor.is_ratio(was.bottom(), was.top())
  require now.is_ratio(factor.top() * was.top(), factor.bottom() * was.bottom())
  claim is_1(now)

  prove (now.top() - now.bottom()) * (factor.bottom() * was.bottom()) == 0
}

proof fn cancelling(was: Fraction, factor: Fraction, one: Fraction, now: Fraction) {
  spec (top, bottom) = (factor.top() * one.top(), factor.bottom() * one.bottom())

  require is_1(one), factor.top() == -was.top(), factor.bottom() == was.bottom()
  require now.is_ratio(was.top() * bottom + top * was.bottom(), was.bottom() * bottom)

  claim is_0(now)

  prove was.top() * bottom + top * was.bottom() == 0
}
