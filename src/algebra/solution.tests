import ./fraction { number }
import ./hints { AnyTable }
import ./matrix { matrix_of }

test "one solution" {
  expect solve(matrix_of("2 1 -1 8; -3 -1 2 -11; -2 1 2 -3"))
    == Solution { outcome: :one_solution, lines: ["x = 2", "y = 3", "z = −1"] }
  expect solve(matrix_of("2 0 1; 0 3 0; 4 3 2"))
    == Solution { outcome: :one_solution, lines: ["x = 1/2", "y = 0"] }
}

test "free unknowns, wherever they come" {
  expect solve(matrix_of("1 2 1 4; 2 4 3 9"))
    == Solution { outcome: :many_solutions, lines: ["x = 3 − 2y", "y is free", "z = 1"] }
  expect solve(matrix_of("0 2 -1 0")).lines == ["x is free", "y = (1/2)z", "z is free"]
}

test "no solution" {
  expect solve(matrix_of("1 1 2; 2 2 5"))
    == Solution { outcome: :no_solution, lines: ["Once simplified, row 2 says 0 = 1"] }
}

// The right-hand sides are worked out from a chosen answer, in plain integers.
test "a system that's built round an answer gives it back" (table: AnyTable, answer: [i8; 5]) {
  var system = table.matrix()
  for row in 0..table.equations {
    var total = 0
    for column in 0..table.unknowns {
      total += table.entries[row * 6 + column] * Int(answer[column])
    }

    system.rows[row][table.unknowns] = Fraction.whole(total)
  }

  solution = solve(system)
  expect solution.outcome != :no_solution
  expect (solution.outcome == :many_solutions) == solution.lines.any(line => line.ends_with("free"))
  if solution.outcome == :one_solution {
    for column, line in solution.lines {
      expect line.ends_with(equations.typeset(" = {answer[column]}"))
    }
  }
}

// Reads the answer as a person would, beside the system as it was set.
test "each line of the answer is true of the system" (table: AnyTable, chosen: [i8; 5]) {
  system = table.matrix()
  Solution { outcome, lines } = solve(system)
  if outcome is :no_solution {
    (lead, rest) = lines[0].lower_ascii().cut_text("row ")
    (row, says) = (rest else panic("it names a row")).cut_text(" says ")
    meant = if lead.contains("simplified") { hints.simplified(system) } else { copy system }
    expect says == equations.equation(meant.texts()[(row.to_int() else panic("a row")) - 1])
    return
  }

  values = List.filled_by(lines.size, column => {
    (name, formula) = lines[column].cut_text(" = ")
    expect name.starts_with(equations.column_name(column, system.width()))
    formula.map(it => value_of(it, chosen)) else Fraction.whole(chosen[column])
  })

  for row in system.rows {
    var total = Fraction.whole(0)
    for column, value in values { total = total.plus_multiple(row[column], value) }
    expect total == row.last()
  }
}

// Works out a sum such as "3 − (1/2)y + z", for these values of the unknowns.
fn value_of(formula: Str, values: [i8]) -> Fraction {
  var total = Fraction.whole(0)
  for term in formula.replace(" − ", " + −").split_text(" + ") {
    unknown = "xyzwv".find(term[term.size - 1])
    digits =
      term[..term.size - (if unknown is none { 0 } else { 1 })].replace("(", "").replace(")", "")
    factor = if digits is "" | "−" { number("{digits}1") } else { number(digits) }
    total = total.plus_multiple(factor, Fraction.whole(unknown.map(it => Int(values[it])) else 1))
  }

  total
}
