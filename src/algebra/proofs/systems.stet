// A move makes a row into a sum of multiples of rows, and its left side follows in the same way.
part of systems

// Whether c = ja + kb.
spec fn is_mix(c: Ratio, j: Ratio, a: Ratio, k: Ratio, b: Ratio) -> Bool {
  are_equal(c, sum(product(j, a), product(k, b)))
}

spec fn is_mixed_row(c: [Fraction], j: Ratio, a: [Fraction], k: Ratio, b: [Fraction]) -> Bool {
  a.size == c.size
    and b.size == c.size
    and every i in 0..c.size { is_mix(ratio(c[i]), j, ratio(a[i]), k, ratio(b[i])) }
}

proof fn mix_of_products(c: Ratio, j: Ratio, a: Ratio, k: Ratio, b: Ratio, x: Ratio) {
  require is_mix(c, j, a, k, b)
  claim is_mix(product(c, x), j, product(a, x), k, product(b, x))

  spec (ja, kb) = (product(j, a), product(k, b))
  equal_products(c, sum(ja, kb), x)
  distributing(ja, kb, x)
}

proof fn mix_of_sums(
  j: Ratio,
  k: Ratio,
  c: Ratio,
  a: Ratio,
  b: Ratio,
  z: Ratio,
  x: Ratio,
  y: Ratio,
) {
  require is_mix(c, j, a, k, b), is_mix(z, j, x, k, y)
  claim is_mix(sum(c, z), j, sum(a, x), k, sum(b, y))

  spec (ja, kb, jx, ky) = (product(j, a), product(k, b), product(j, x), product(k, y))
  spec regrouped = sum(sum(ja, jx), sum(kb, ky))
  equal_sums(c, sum(ja, kb), z, sum(jx, ky))
  regrouping(ja, kb, jx, ky)
  distributing(a, x, j)
  distributing(b, y, k)
  transitive(sum(c, z), regrouped, sum(product(j, sum(a, x)), product(k, sum(b, y))))
}

proof fn left_sides_mix(
  values: [Ratio],
  c: [Fraction],
  j: Ratio,
  a: [Fraction],
  k: Ratio,
  b: [Fraction],
  terms: Int,
) {
  require is_mixed_row(c, j, a, k, b), 0 <= terms <= values.size, values.size < c.size
  decreases terms
  claim is_mix(
    left_side(values, c, terms),
    j,
    left_side(values, a, terms),
    k,
    left_side(values, b, terms),
  )

  if terms > 0 {
    spec last = terms - 1
    spec (x, p, q, r) = (values[last], ratio(c[last]), ratio(a[last]), ratio(b[last]))
    left_sides_mix(values, c, j, a, k, b, last)
    mix_of_products(p, j, q, k, r, x)
    mix_of_sums(
      j,
      k,
      left_side(values, c, last),
      left_side(values, a, last),
      left_side(values, b, last),
      product(p, x),
      product(q, x),
      product(r, x),
    )
  }
}

// How far the left side is from the right.
spec fn gap(left: Ratio, right: Ratio) -> Ratio {
  sum(left, product(right, Ratio { top: -1, bottom: 1 }))
}

proof fn zero_mix(c: Ratio, j: Ratio, a: Ratio, k: Ratio, b: Ratio) {
  require is_mix(c, j, a, k, b), j.top != 0, k.top == 0 or b.top == 0
  claim (c.top == 0) == (a.top == 0)

  spec (ja, kb) = (product(j, a), product(k, b))
  prove (sum(ja, kb).top == 0) == (ja.top == 0)
}

proof fn mixed_row_is_as_true(
  values: [Ratio],
  c: [Fraction],
  j: Ratio,
  a: [Fraction],
  k: Ratio,
  b: [Fraction],
) {
  require is_mixed_row(c, j, a, k, b), c.size == values.size + 1, j.top != 0
  claim if k.top == 0 or satisfies(values, b) { satisfies(values, c) == satisfies(values, a) }

  spec (n, minus) = (values.size, Ratio { top: -1, bottom: 1 })
  spec (p, q, r) = (left_side(values, c, n), left_side(values, a, n), left_side(values, b, n))
  spec (x, y, z) = (ratio(c[n]), ratio(a[n]), ratio(b[n]))
  left_sides_mix(values, c, j, a, k, b, n)

  // The right sides mix in the same way, and so the gaps do.
  mix_of_products(x, j, y, k, z, minus)
  mix_of_sums(j, k, p, q, r, product(x, minus), product(y, minus), product(z, minus))
  if k.top == 0 or are_equal(r, z) { zero_mix(gap(p, x), j, gap(q, y), k, gap(r, z)) }
}

proof fn move_keeps_solution(before: Matrix, move: Move, after: Matrix, values: [Ratio]) {
  require move.leads(before, after), values.size == before.width() - 1
  claim solves(values, before) == solves(values, after)

  spec (zero, one) = (Ratio { top: 0, bottom: 1 }, Ratio { top: 1, bottom: 1 })
  prove every row in 0..before.height() { move.changes(row) or after.rows[row] == before.rows[row] }
  if move is :swap(first, second) {
    prove after.rows[first] == before.rows[second] and after.rows[second] == before.rows[first]
  }

  if move is :scale(row, factor) {
    prove every i in 0..before.width() {
      is_mix(
        ratio(after.rows[row][i]),
        ratio(factor),
        ratio(before.rows[row][i]),
        zero,
        ratio(before.rows[row][i]),
      )
    } by {
      adding_nothing(
        ratio(after.rows[row][i]),
        product(ratio(factor), ratio(before.rows[row][i])),
        product(zero, ratio(before.rows[row][i])),
      )
    }

    mixed_row_is_as_true(
      values,
      after.rows[row],
      ratio(factor),
      before.rows[row],
      zero,
      before.rows[row],
    )
  }

  if move is :add(row, factor, source) {
    prove after.rows[source] == before.rows[source]
    mixed_row_is_as_true(
      values,
      after.rows[row],
      one,
      before.rows[row],
      ratio(factor),
      before.rows[source],
    )
  }
}

pub proof fn blank_left_side(values: [Ratio], equation: [Fraction], terms: Int) {
  require 0 <= terms <= min(values.size, equation.size),
    every i in 0..terms { equation[i].top() == 0 }
  decreases terms
  claim left_side(values, equation, terms).top == 0

  if terms > 0 { blank_left_side(values, equation, terms - 1) }
}

// An unknown whose coefficient is 0 makes no difference.
pub proof fn left_sides_agree(a: [Ratio], b: [Ratio], equation: [Fraction], terms: Int) {
  require a.size == b.size, 0 <= terms <= min(a.size, equation.size)
  require every i in 0..terms { equation[i].top() == 0 or a[i] == b[i] }
  decreases terms
  claim are_equal(left_side(a, equation, terms), left_side(b, equation, terms))

  if terms > 0 {
    spec last = terms - 1
    spec (x, y) = (product(ratio(equation[last]), a[last]), product(ratio(equation[last]), b[last]))
    left_sides_agree(a, b, equation, last)
    equal_sums(left_side(a, equation, last), left_side(b, equation, last), x, y)
  }
}

// ## The laws of arithmetic

pub proof fn transitive(a: Ratio, b: Ratio, c: Ratio) {
  require are_equal(a, b), are_equal(b, c)
  claim are_equal(a, c)
}

proof fn equal_products(a: Ratio, b: Ratio, x: Ratio) {
  require are_equal(a, b)
  claim are_equal(product(a, x), product(b, x))
}

pub proof fn equal_sums(a: Ratio, b: Ratio, x: Ratio, y: Ratio) {
  require are_equal(a, b), are_equal(x, y)
  claim are_equal(sum(a, x), sum(b, y))
}

pub proof fn adding_nothing(a: Ratio, b: Ratio, nothing: Ratio) {
  require are_equal(a, b), nothing.top == 0
  claim are_equal(a, sum(b, nothing))
}

proof fn distributing(a: Ratio, b: Ratio, x: Ratio) {
  claim are_equal(product(sum(a, b), x), sum(product(a, x), product(b, x)))
  claim are_equal(sum(product(x, a), product(x, b)), product(x, sum(a, b)))
}

pub proof fn regrouping(a: Ratio, b: Ratio, c: Ratio, d: Ratio) {
  claim sum(sum(a, b), sum(c, d)) == sum(sum(a, c), sum(b, d))
}

pub proof fn adding_to_both_sides(a: Ratio, b: Ratio, x: Ratio) {
  claim are_equal(sum(a, x), sum(b, x)) == are_equal(a, b)
}
