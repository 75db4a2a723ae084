import ./fraction { number }
import ./matrix { matrix_of }

const start = "2 4 -6; 1/2 0 5; 0 3 1"

test "each kind of move changes just its rows" {
  table = matrix_of(start)
  expect Move.swap(0, 2).applied_to(table) == matrix_of("0 3 1; 1/2 0 5; 2 4 -6")
  expect Move.scale(1, number("-2/3")).applied_to(table) == matrix_of("2 4 -6; -1/3 0 -10/3; 0 3 1")
  expect Move.add(1, number("-1/4"), 0).applied_to(table) == matrix_of("2 4 -6; 0 -1 13/2; 0 3 1")
}

test "a move that changes nothing is still valid" {
  move = each(Move.scale(0, number("1")), Move.add(0, number("0"), 1))
  expect move.applied_to(matrix_of(start)) == matrix_of(start)
}

test "what isn't a row operation is named" {
  table = matrix_of(start)
  expect Move.scale(0, number("0/7")).flaw(table) is some(:scales_by_zero)
  expect Move.add(1, number("-1"), 1).flaw(table) is some(:adds_to_itself)
  expect Move.swap(2, 2).flaw(table) is some(:swaps_with_itself)
  outside = each(Move.swap(0, 3), Move.scale(3, number("2")), Move.add(0, number("2"), 3))
  expect outside.flaw(table) is some(:no_such_row)
}
