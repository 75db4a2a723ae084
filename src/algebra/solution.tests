import ./hints { AnyTable }
import ./matrix { matrix_of }

test "one solution" {
  expect solve(matrix_of("2 1 -1 8; -3 -1 2 -11; -2 1 2 -3"))
    == Solution { outcome: :one_solution, lines: ["x = 2", "y = 3", "z = −1"] }
  expect solve(matrix_of("2 0 1; 0 3 0; 4 3 2"))
    == Solution { outcome: :one_solution, lines: ["x = 1/2", "y = 0"] }
}

test "free unknowns, wherever they come" {
  expect solve(matrix_of("1 2 1 4; 2 4 3 9"))
    == Solution { outcome: :many_solutions, lines: ["x = 3 − 2y", "y is free", "z = 1"] }
  expect solve(matrix_of("0 2 -1 0")).lines == ["x is free", "y = (1/2)z", "z is free"]
}

test "no solution" {
  expect solve(matrix_of("1 1 2; 2 2 5"))
    == Solution { outcome: :no_solution, lines: ["Row 2 says 0 = 1"] }
}

// The right-hand sides are worked out from a chosen answer, in plain integers.
test "a system that's built round an answer gives it back" (table: AnyTable, answer: [i8; 5]) {
  var system = table.matrix()
  for row in 0..table.equations {
    var total = 0
    for column in 0..table.unknowns {
      total += table.entries[row * 6 + column] * Int(answer[column])
    }

    system.rows[row][table.unknowns] = Fraction.whole(total)
  }

  solution = solve(system)
  expect solution.outcome != :no_solution
  expect (solution.outcome == :many_solutions) == solution.lines.any(line => line.ends_with("free"))
  if solution.outcome == :one_solution {
    for column, line in solution.lines {
      expect line.ends_with(equations.typeset(" = {answer[column]}"))
    }
  }
}
