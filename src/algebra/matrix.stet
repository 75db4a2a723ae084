// A system of equations as a table. Each row is an equation, and the last column holds their
// right-hand sides. Rows and columns count from 0 here, and from 1 in what people read.
import ./fraction { Fraction }

pub data Matrix { rows: List<List<Fraction>> }
  where rows.size >= 1 and rows[0].size >= 2 and rows.all(row => row.size == rows[0].size)

pub data Cell { row: Size, column: Size }

pub fn Matrix.height(self) -> Size { @rows.size }
pub fn Matrix.width(self) -> Size { @rows[0].size }

pub fn Matrix.has_shape_of(self, other: Matrix) -> Bool {
  @height() == other.height() and @width() == other.width()
}

pub fn Matrix.texts(self) -> List<List<Text>> {
  claim @is_spelled_by(result)

  @rows.map(row => row.map(number => number.text()))
}

pub spec fn Matrix.is_spelled_by(self, texts: [List<Text>]) -> Bool {
  texts.size == @height() and every row in 0..@height() {
    texts[row].size == @width()
      and every column in 0..@width() { texts[row][column] == @rows[row][column].spelling() }
  }
}

pub fn Matrix.has_number_over(self, digits: Int) -> Bool {
  claim result == any row in @rows {
    any number in row { number.length() > digits }
  }

  @rows.any(row => row.any(number => number.digits() > digits))
}

// The cells in which the two tables have different numbers, in reading order.
pub fn Matrix.differences(self, other: Matrix) -> List<Cell> {
  require @has_shape_of(other)
  claim every row in 0..@height() {
    every column in 0..@width() {
      result.has(Cell { row, column }) != @rows[row][column].equals(other.rows[row][column])
    }
  }

  claim every cell in result { cell.row < @height() and cell.column < @width() }
  claim result.all_distinct(cell => cell)

  var cells = List<Cell>()
  for row in 0..@height() {
    for column in 0..@width() {
      invariant @lists_differences_before(other, row, column, cells)

      if not @rows[row][column].equals(other.rows[row][column]) { cells.push(Cell { row, column }) }
    }
  }

  cells
}

spec fn Matrix.lists_differences_before(
  self,
  other: Matrix,
  row: Int,
  column: Int,
  cells: [Cell],
) -> Bool {
  require @has_shape_of(other)

  (every cell in cells { cell.row < @height() and cell.column < @width() })
    and cells.all_distinct(cell => cell)
    and every r in 0..@height() {
      every c in 0..@width() {
        cells.has(Cell { row: r, column: c })
          == ((r < row or (r == row and c < column)) and not @rows[r][c].equals(other.rows[r][c]))
      }
    }
}
