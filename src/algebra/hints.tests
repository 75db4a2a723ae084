import ./fraction { number, Small }
import ./matrix { matrix_of }

// Few values, so that generated tables often have zeros, ones and rows that depend on each other.
type Entry = Int where -2 <= it <= 3
type Extent = Int where 1 <= it <= 5

pub data AnyTable { equations: Extent, unknowns: Extent, entries: [Entry; 30] }

pub fn AnyTable.matrix(self) -> Matrix {
  rows = List.filled_by(@equations, row => {
    List.filled_by(@unknowns + 1, column => Fraction.whole(@entries[row * 6 + column]))
  })

  Matrix { rows }
}

pub data AnyMove { kind: u8, row: u8, other: u8, factor: Small }

// Returns none if it isn't a valid move on this table.
pub fn AnyMove.on(self, matrix: Matrix) -> Move? {
  (row, other) = (Size(@row % matrix.height()), Size(@other % matrix.height()))
  move: Move = match @kind % 3 {
    0 => :swap(row, other)
    1 => :scale(row, @factor.fraction())
    else => :add(row, @factor.fraction(), other)
  }

  if move.flaw(matrix) is none { move } else { none }
}

fn first_move(table: Str) -> Move? { next_hint(matrix_of(table))?.move }

test "hints make a leading 1, and then clear its column" {
  expect follow_hints(matrix_of("2 4 10; 3 5 13")).map(step => step.move) == [
    Move.scale(0, number("1/2")),
    Move.add(1, number("-3"), 0),
    Move.scale(1, number("-1")),
    Move.add(0, number("-2"), 1),
  ]
  expect simplified(matrix_of("2 4 10; 3 5 13")) == matrix_of("1 0 1; 0 1 2")
}

test "a swap brings up a number, or a 1 that spares fractions" {
  expect first_move("0 1 2; 0 3 4; 5 6 7") == Move.swap(0, 2)
  expect first_move("2 3 4; 5 6 7; 1 8 9") == Move.swap(0, 2)
  expect first_move("2 4 6; 1 8 9") == Move.scale(0, number("1/2"))
}

test "a hint picks up from work that was done in another order" {
  expect first_move("1 2 0 3; 0 1 0 4; 0 0 1 5") == Move.add(0, number("-2"), 1)
  expect first_move("0 0 0; 0 1 5") == Move.swap(0, 1)
  expect first_move("1 0 4; 0 0 7") == Move.scale(1, number("1/7"))
}

test "tables that are fully simplified" {
  table = each("0 0", "1 5", "1 0 2; 0 1 3", "1 2 3; 0 0 0", "0 1 2 0; 0 0 0 1", "1 0; 0 1; 0 0")
  expect is_simplified(matrix_of(table)) and first_move(table) is none
}

test "tables that only look it" {
  table = each("2 4", "0 1 3; 1 0 2", "1 1 2; 0 1 3", "0 0 0; 1 2 3", "1 2 3; 0 0 1", "1 2; 1 2")
  expect not is_simplified(matrix_of(table))
}

// A system has only one reduced form, so a move that changed its solutions would show up here.
test "every route leads to the same table" (table: AnyTable, route: [AnyMove; 8]) {
  var matrix = table.matrix()
  for step in route {
    if step.on(matrix) is some(move) { matrix = move.applied_to(matrix) }
  }

  expect simplified(matrix) == simplified(table.matrix())
  expect follow_hints(matrix).size <= matrix.height() * (matrix.height() + 1)
}
