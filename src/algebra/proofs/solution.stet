// Why the formulas that are read off a fully simplified table are its solutions. Each row either is
// blank, or says what the unknown with its leading 1 equals.
part of solution

spec fn is_led_by(matrix: Matrix, row: Int, column: Int) -> Bool {
  require 0 <= column < matrix.width()

  0 <= row < matrix.height()
    and is_blank_before(matrix, row, column)
    and matrix.rows[row][column].top() != 0
}

spec fn leads_no_row(matrix: Matrix, column: Int) -> Bool {
  require 0 <= column < matrix.width()

  every row in 0..matrix.height() { not is_led_by(matrix, row, column) }
}

spec fn is_moved_over(row: [Fraction], column: Int, formula: Formula) -> Bool {
  formula.coefficients.size == row.size - 1
    and formula.constant == row[row.size - 1]
    and every i in 0..row.size - 1 {
      moved = formula.coefficients[i]
      if i == column {
        moved.top() == 0
      } else {
        moved.top() == -row[i].top() and moved.bottom() == row[i].bottom()
      }
    }
}

spec fn is_formula_for(matrix: Matrix, column: Int, found: Formula?) -> Bool {
  require 0 <= column < matrix.width() - 1

  formula = found else return leads_no_row(matrix, column)
  any row in 0..matrix.height() {
    is_led_by(matrix, row, column) and is_moved_over(matrix.rows[row], column, formula)
  }
}

proof fn contradiction_has_no_solution(matrix: Matrix, row: Int) {
  require is_led_by(matrix, row, matrix.width() - 1)
  claim has_no_solution(matrix)

  prove every values: List<Ratio> { not solves(values, matrix) } by {
    if values.size == matrix.width() - 1 {
      systems.blank_left_side(values, matrix.rows[row], values.size)
    }
  }
}

// A row's left side and its formula's terms add up to the unknown that leads it.
proof fn terms_cancel(values: [Ratio], row: [Fraction], column: Int, formula: Formula, terms: Int) {
  require is_moved_over(row, column, formula), row.size == values.size + 1
  require 0 <= column < values.size,
    row[column].top() == row[column].bottom(),
    0 <= terms <= values.size
  decreases terms

  spec total = sum(left_side(values, row, terms), left_side(values, formula.coefficients, terms))
  claim if terms > column { are_equal(total, values[column]) } else { total.top == 0 }

  if terms > 0 {
    spec last = terms - 1
    spec x = systems.product(ratio(row[last]), values[last])
    spec y = systems.product(ratio(formula.coefficients[last]), values[last])
    terms_cancel(values, row, column, formula, last)
    if last == column {
      systems.adding_nothing(values[column], x, y)
    } else {
      prove sum(x, y).top == 0
    }
  }
}

proof fn row_says_its_formula(values: [Ratio], row: [Fraction], column: Int, formula: Formula) {
  require is_moved_over(row, column, formula), row.size == values.size + 1
  require 0 <= column < values.size, row[column].top() == row[column].bottom()
  claim systems.satisfies(values, row) == are_equal(values[column], formula.at(values))

  spec (left, moved) =
    (left_side(values, row, values.size), left_side(values, formula.coefficients, values.size))
  terms_cancel(values, row, column, formula, values.size)
  systems.adding_to_both_sides(left, ratio(formula.constant), moved)
}

spec fn are_read_from(formulas: [Formula?], matrix: Matrix) -> Bool {
  is_simplified_before(matrix, matrix.width())
    and leads_no_row(matrix, matrix.width() - 1)
    and formulas.size == matrix.width() - 1
    and every column in 0..formulas.size { is_formula_for(matrix, column, formulas[column]) }
}

proof fn led_row_has_formula(matrix: Matrix, formulas: [Formula?], row: Int, column: Int) {
  require are_read_from(formulas, matrix),
    0 <= column < formulas.size,
    is_led_by(matrix, row, column)
  claim formulas[column] is some(formula) and is_moved_over(matrix.rows[row], column, formula)
  claim matrix.rows[row][column].top() == matrix.rows[row][column].bottom()
  claim every other in 0..matrix.height() { other == row or matrix.rows[other][column].top() == 0 }
}

proof fn fitting_values_satisfy_row(
  matrix: Matrix,
  formulas: [Formula?],
  values: [Ratio],
  row: Int,
) {
  require are_read_from(formulas, matrix), use_only_free_unknowns(formulas), fit(values, formulas)
  require 0 <= row < matrix.height()
  claim systems.satisfies(values, matrix.rows[row])

  if matrix.rows[row].find_where(number => number.top() != 0) is some(column) {
    led_row_has_formula(matrix, formulas, row, column)
    if formulas[column] is some(formula) {
      row_says_its_formula(values, matrix.rows[row], column, formula)
    }
  } else {
    systems.blank_left_side(values, matrix.rows[row], values.size)
  }
}

proof fn solution_fits_formula(matrix: Matrix, formulas: [Formula?], values: [Ratio], column: Int) {
  require are_read_from(formulas, matrix), use_only_free_unknowns(formulas), solves(values, matrix)
  require 0 <= column < formulas.size
  claim if formulas[column] is some(formula) { are_equal(values[column], formula.at(values)) }

  prove is_formula_for(matrix, column, formulas[column])

  if formulas[column] is some(formula)
      and range_list(0, matrix.height()).first_where(row => is_led_by(matrix, row, column))
        is some(row) {
    led_row_has_formula(matrix, formulas, row, column)
    row_says_its_formula(values, matrix.rows[row], column, formula)
  }
}

proof fn formulas_describe_solutions(matrix: Matrix, formulas: [Formula?]) {
  require are_read_from(formulas, matrix)
  claim describe_solutions(formulas, matrix)

  prove every values: List<Ratio> {
    if solves(values, matrix) { fit(values, formulas) }
  } by {
    prove every column in 0..values.size {
      if formulas[column] is some(formula) { are_equal(values[column], formula.at(values)) }
    } by {
      solution_fits_formula(matrix, formulas, values, column)
    }
  }

  prove every values: List<Ratio> {
    if fit(values, formulas) { solves(values, matrix) }
  } by {
    prove every row in 0..matrix.height() { systems.satisfies(values, matrix.rows[row]) } by {
      fitting_values_satisfy_row(matrix, formulas, values, row)
    }
  }
}

// ## How many there are

// The solution in which every free unknown has this value.
spec fn solution_with(formulas: [Formula?], value: Ratio) -> List<Ratio> {
  require use_only_free_unknowns(formulas)

  free = formulas.map(_ => value)
  formulas.map(found => if found is some(formula) { formula.at(free) } else { value })
}

proof fn solution_with_fits(formulas: [Formula?], value: Ratio) {
  require use_only_free_unknowns(formulas)
  claim fit(solution_with(formulas, value), formulas)

  spec (free, values) = (formulas.map(_ => value), solution_with(formulas, value))
  prove every i in 0..formulas.size {
    if formulas[i] is some(formula) { are_equal(values[i], formula.at(values)) }
  } by {
    if formulas[i] is some(formula) { same_free_values(formula, free, values) }
  }
}

proof fn same_free_values(formula: Formula, a: [Ratio], b: [Ratio]) {
  require a.size == b.size, formula.coefficients.size == a.size
  require every i in 0..a.size { formula.coefficients[i].top() == 0 or a[i] == b[i] }
  claim are_equal(formula.at(a), formula.at(b))

  systems.left_sides_agree(a, b, formula.coefficients, a.size)
}

proof fn no_other_solution(formulas: [Formula?], a: [Ratio], b: [Ratio], i: Int) {
  require use_only_free_unknowns(formulas), every found in formulas { found is not none }
  require fit(a, formulas), fit(b, formulas), 0 <= i < a.size
  claim are_equal(a[i], b[i])

  if formulas[i] is some(formula) { same_free_values(formula, a, b) }
}

proof fn counting_solutions(system: Matrix, formulas: [Formula?]) {
  require describe_solutions(formulas, system)
  claim if any found in formulas { found is none } {
    has_endless_solutions(system)
  } else {
    has_one_solution(system)
  }

  if formulas.find_where(found => found is none) is some(free) {
    prove every value: Ratio { can_take(system, free, value) } by {
      solution_with_fits(formulas, value)
    }
  } else {
    spec only = solution_with(formulas, Ratio { top: 0, bottom: 1 })

    // It's a solution, and any other is the same.
    solution_with_fits(formulas, Ratio { top: 0, bottom: 1 })
    prove every values: List<Ratio> {
      if solves(values, system) {
        every i in 0..values.size { are_equal(values[i], only[i]) }
      }
    } by {
      prove every i in 0..values.size { are_equal(values[i], only[i]) } by {
        no_other_solution(formulas, values, only, i)
      }
    }
  }
}
