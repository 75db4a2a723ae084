// The three row operations.
import ./fraction { Fraction }
import ./matrix { Matrix }

// `add` adds `factor` times the row `source` to `row`.
pub type Move =
  | swap(row: Size, other: Size)
  | scale(row: Size, factor: Fraction)
  | add(row: Size, factor: Fraction, source: Size)

pub type Flaw = no_such_row | swaps_with_itself | scales_by_zero | adds_to_itself

// Returns what keeps this from being a row operation on `matrix`, or none if it is one.
pub fn Move.flaw(self, matrix: Matrix) -> Flaw? {
  claim (result is none) == @is_valid_for(matrix)

  match self {
    :swap(row, other) | :add(row, _, other) if max(row, other) >= matrix.height() => :no_such_row
    :scale(row, _) if row >= matrix.height() => :no_such_row
    :swap(row, other) if row == other => :swaps_with_itself
    :scale(_, factor) if factor.is_zero() => :scales_by_zero
    :add(row, _, source) if row == source => :adds_to_itself
    else => none
  }
}

// The textbook's definition.
pub spec fn Move.is_valid_for(self, matrix: Matrix) -> Bool {
  height = matrix.rows.size
  match self {
    :swap(row, other) => row < height and other < height and row != other
    :scale(row, factor) => row < height and factor.top() != 0
    :add(row, _, source) => row < height and source < height and row != source
  }
}

pub fn Move.changes(self, row: Int) -> Bool {
  match self {
    :swap(first, second) => row == first or row == second
    :scale(changed, _) | :add(changed, _, _) => row == changed
  }
}

// The table that the move leads to.
pub fn Move.applied_to(self, matrix: Matrix) -> Matrix {
  require @flaw(matrix) is none
  claim result.has_shape_of(matrix)
  claim every row in 0..matrix.height() {
    every column in 0..matrix.width() { @gives(matrix, row, column, result.rows[row][column]) }
  }

  rows = List.filled_by(matrix.height(), row => {
    List.filled_by(matrix.width(), column => @cell_after(matrix, row, column))
  })

  Matrix { rows }
}

fn Move.cell_after(self, matrix: Matrix, row: Size, column: Size) -> Fraction {
  require @flaw(matrix) is none, row < matrix.height(), column < matrix.width()
  claim @gives(matrix, row, column, result)

  before = matrix.rows[row][column]
  if not @changes(row) { return before }
  match self {
    :swap(first, second) => matrix.rows[if row == first { second } else { first }][column]
    :scale(_, factor) => factor.times(before)
    :add(_, factor, source) => before.plus_multiple(factor, matrix.rows[source][column])
  }
}

// Whether this is a valid move from `before`, and `after` is the table that it gives.
pub spec fn Move.leads(self, before: Matrix, after: Matrix) -> Bool {
  @is_valid_for(before) and after.has_shape_of(before) and every row in 0..before.height() {
    every column in 0..before.width() { @gives(before, row, column, after.rows[row][column]) }
  }
}

// Whether `after` is the number that belongs in this cell once the move is made. It's written in
// whole numbers, and shares no arithmetic with the code.
pub spec fn Move.gives(self, matrix: Matrix, row: Int, column: Int, after: Fraction) -> Bool {
  require @is_valid_for(matrix), 0 <= row < matrix.height(), 0 <= column < matrix.width()

  before = matrix.rows[row][column]
  match self {
    :swap(first, second) if row == first => after == matrix.rows[second][column]
    :swap(first, second) if row == second => after == matrix.rows[first][column]
    :scale(changed, factor) if row == changed => {
      after.is_ratio(factor.top() * before.top(), factor.bottom() * before.bottom())
    }
    :add(changed, factor, source) if row == changed => {
      added = matrix.rows[source][column]
      (top, bottom) = (factor.top() * added.top(), factor.bottom() * added.bottom())
      after.is_ratio(before.top() * bottom + top * before.bottom(), before.bottom() * bottom)
    }
    else => after == before
  }
}

// Just one number belongs in each cell, so a typed one is right exactly when it's the same as in a
// table that's known to be right.
pub proof fn Move.leads_to_one_table(self, before: Matrix, right: Matrix, typed: Matrix) {
  require @leads(before, right), typed.has_shape_of(before)
  claim every row in 0..before.height() {
    every column in 0..before.width() {
      @gives(before, row, column, typed.rows[row][column])
        == (typed.rows[row][column] == right.rows[row][column])
    }
  } by {
    @gives_one_number(before, row, column, right.rows[row][column], typed.rows[row][column])
  }

  claim @leads(before, typed) == (typed == right)
}

proof fn Move.gives_one_number(
  self,
  matrix: Matrix,
  row: Int,
  column: Int,
  right: Fraction,
  typed: Fraction,
) {
  require @is_valid_for(matrix), 0 <= row < matrix.height(), 0 <= column < matrix.width()
  require @gives(matrix, row, column, right)
  claim @gives(matrix, row, column, typed) == (typed == right)

  spec before = matrix.rows[row][column]
  if self is :scale(_, factor) {
    right.is_only_ratio(typed, factor.top() * before.top(), factor.bottom() * before.bottom())
  }

  if self is :add(_, factor, source) {
    spec added = matrix.rows[source][column]
    spec (top, bottom) = (factor.top() * added.top(), factor.bottom() * added.bottom())
    right.is_only_ratio(
      typed,
      before.top() * bottom + top * before.bottom(),
      before.bottom() * bottom,
    )
  }
}
