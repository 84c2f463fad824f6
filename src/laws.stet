// The model's sums and products obey the laws of a commutative ring. The proofs about tables need
// these, and they'd also expose a slip in the model itself.

import ./digits { digit_moves_down }
import ./model {
  Model, agree_by_sum, agree_through, negation_at, product_at, same_polynomial, sum_at,
}

internal proof fn constant_at(m: Model, constant: Int, place: Int) {
  require 0 <= constant < m.prime, place >= 0

  claim m.has(constant) and m.at(constant, place) == if place == 0 { constant } else { 0 }
}

// Below the degree, a power of x needs no reducing.
internal proof fn low_power_of_x(m: Model, shift: Int, place: Int) {
  require 0 <= shift < m.degree
  decreases shift

  claim m.shifted(1, shift, place) == if place == shift { 1 } else { 0 }

  if shift > 0 {
    low_power_of_x(m, shift - 1, place - 1)
    low_power_of_x(m, shift - 1, m.degree - 1)
  }
}

internal proof fn terms_of_one(m: Model, a: [Int], count: Int, place: Int) {
  require 0 <= count <= a.size, count <= m.degree, place >= 0
  decreases count

  claim m.terms(a, count, 1, 0, place) == if place < count { a[place] } else { 0 }

  if count > 0 {
    terms_of_one(m, a, count - 1, place)
    low_power_of_x(m, count - 1, place)
  }
}

internal proof fn terms_of_constant(m: Model, constant: Int, count: Int, b: Int, place: Int) {
  require 0 <= constant < m.prime, 1 <= count <= m.degree, place >= 0
  decreases count

  claim m.terms(m.coefficients(constant), count, b, 0, place) == constant * m.at(b, place)

  constant_at(m, constant, count - 1)
  if count > 1 { terms_of_constant(m, constant, count - 1, b, place) }
}

// Multiplying each term by x multiplies their sum by x.
internal proof fn terms_times_x(m: Model, a: [Int], count: Int, b: Int, shift: Int, place: Int) {
  require 0 <= count <= a.size, shift >= 1
  decreases count

  claim m.terms(a, count, b, shift, place)
    == if place < 0 {
      0
    } else {
      m.terms(a, count, b, shift - 1, place - 1)
        - m.terms(a, count, b, shift - 1, m.degree - 1) * m.at(m.tail, place)
    }

  if count > 0 { terms_times_x(m, a, count - 1, b, shift, place) }
}

internal proof fn no_terms_below_zero(m: Model, a: [Int], count: Int, b: Int, shift: Int) {
  require 0 <= count <= a.size
  decreases count

  claim m.terms(a, count, b, shift, -1) == 0

  if count > 0 { no_terms_below_zero(m, a, count - 1, b, shift) }
}

// It makes no difference whether a product is reduced by the prime before it's shifted.
internal proof fn shifted_product(m: Model, a: Int, b: Int, shift: Int, place: Int) {
  require shift >= 0, -1 <= place < m.degree
  decreases shift

  spec c = m.product(a, b)
  spec left = m.coefficients(a)
  claim m.agree(m.shifted(c, shift, place), m.terms(left, m.degree, b, shift, place))

  top = m.degree - 1
  if place >= 0 and shift == 0 {
    product_at(m, a, b, place)
  } else if place >= 0 {
    shifted_product(m, a, b, shift - 1, place - 1)
    shifted_product(m, a, b, shift - 1, top)
    terms_times_x(m, left, m.degree, b, shift, place)
  }
}

// The coefficient of x^place in a * b * c, using just the first terms of `a` and of `b`.
spec fn triple(
  m: Model,
  a: [Int],
  a_count: Int,
  b: [Int],
  b_count: Int,
  c: Int,
  place: Int,
) -> Int {
  opaque

  require a_count <= a.size, b_count <= b.size
  decreases a_count

  if a_count <= 0 { return 0 }
  last = a_count - 1
  triple(m, a, last, b, b_count, c, place) + a[last] * m.terms(b, b_count, c, last, place)
}

proof fn triple_swaps(m: Model, a: [Int], i: Int, b: [Int], j: Int, c: Int, place: Int) {
  require 0 <= i <= a.size, 0 <= j <= b.size
  decreases i + j

  claim triple(m, a, i, b, j, c, place) == triple(m, b, j, a, i, c, place)

  if i > 0 { triple_swaps(m, a, i - 1, b, j, c, place) }

  if j > 0 { triple_swaps(m, a, i, b, j - 1, c, place) }

  if i > 0 and j > 0 { triple_swaps(m, a, i - 1, b, j - 1, c, place) }
}

proof fn terms_of_product(m: Model, a: [Int], count: Int, b: Int, c: Int, place: Int) {
  require 0 <= count <= a.size, 0 <= place < m.degree
  decreases count

  spec inner = m.product(b, c)
  spec middle = m.coefficients(b)
  claim m.agree(m.terms(a, count, inner, 0, place), triple(m, a, count, middle, m.degree, c, place))

  if count > 0 {
    last = count - 1
    terms_of_product(m, a, last, b, c, place)
    shifted_product(m, b, c, last, place)
  }
}

proof fn nested_product_at(m: Model, a: Int, b: Int, c: Int, place: Int) {
  require 0 <= place < m.degree

  spec found = m.at(m.product(a, m.product(b, c)), place)
  spec whole = triple(m, m.coefficients(a), m.degree, m.coefficients(b), m.degree, c, place)
  claim m.agree(found, whole)

  product_at(m, a, m.product(b, c), place)
  terms_of_product(m, m.coefficients(a), m.degree, b, c, place)
}

proof fn outer_factors_swap(m: Model, a: Int, b: Int, c: Int) {
  spec left = m.product(a, m.product(b, c))
  spec right = m.product(b, m.product(a, c))
  claim left == right

  prove every place in 0..m.degree { m.agree(m.at(left, place), m.at(right, place)) } by {
    nested_product_at(m, a, b, c, place)
    nested_product_at(m, b, a, c, place)
    triple_swaps(m, m.coefficients(a), m.degree, m.coefficients(b), m.degree, c, place)
  }

  same_polynomial(m, left, right)
}

internal proof fn times_one(m: Model, a: Int) {
  require m.has(a)

  claim m.product(a, 1) == a

  prove every place in 0..m.degree { m.agree(m.at(m.product(a, 1), place), m.at(a, place)) } by {
    product_at(m, a, 1, place)
    terms_of_one(m, m.coefficients(a), m.degree, place)
  }

  same_polynomial(m, m.product(a, 1), a)
}

internal proof fn product_commutes(m: Model, a: Int, b: Int) {
  require m.has(a), m.has(b)

  claim m.product(a, b) == m.product(b, a)

  times_one(m, a)
  outer_factors_swap(m, a, b, 1)
}

internal proof fn product_associates(m: Model, a: Int, b: Int, c: Int) {
  require m.has(a), m.has(b), m.has(c)

  claim m.product(m.product(a, b), c) == m.product(a, m.product(b, c))

  product_commutes(m, m.product(a, b), c)
  outer_factors_swap(m, c, a, b)
}

internal proof fn constant_times_at(m: Model, constant: Int, a: Int, place: Int) {
  require 0 <= constant < m.prime, 0 <= place < m.degree

  claim m.agree(m.at(m.product(constant, a), place), constant * m.at(a, place))

  product_at(m, constant, a, place)
  terms_of_constant(m, constant, m.degree, a, place)
}

internal proof fn times_zero(m: Model, a: Int) {
  require m.has(a)

  claim m.product(0, a) == 0 and m.product(a, 0) == 0

  prove every place in 0..m.degree { m.agree(m.at(m.product(0, a), place), m.at(0, place)) } by {
    constant_times_at(m, 0, a, place)
  }

  same_polynomial(m, m.product(0, a), 0)
  product_commutes(m, 0, a)
}

internal proof fn times_minus_one(m: Model, a: Int) {
  require m.has(a)

  spec minus_one = m.prime - 1
  claim m.has(minus_one) and m.product(a, minus_one) == m.negation(a)

  product = m.product(minus_one, a)
  prove every place in 0..m.degree {
    m.agree(m.at(product, place), m.at(m.negation(a), place))
  } by {
    constant_times_at(m, minus_one, a, place)
    negation_at(m, a, place)
  }

  same_polynomial(m, product, m.negation(a))
  product_commutes(m, minus_one, a)
}

internal proof fn sum_commutes(m: Model, a: Int, b: Int) { claim m.sum(a, b) == m.sum(b, a) }

internal proof fn plus_zero(m: Model, a: Int) {
  require m.has(a)

  claim m.sum(a, 0) == a and m.sum(0, a) == a

  prove every place in 0..m.degree { m.agree(m.at(m.sum(a, 0), place), m.at(a, place)) } by {
    sum_at(m, a, 0, place)
  }

  same_polynomial(m, m.sum(a, 0), a)
}

internal proof fn sum_associates(m: Model, a: Int, b: Int, c: Int) {
  spec left = m.sum(m.sum(a, b), c)
  spec right = m.sum(a, m.sum(b, c))
  claim left == right

  prove every place in 0..m.degree { m.agree(m.at(left, place), m.at(right, place)) } by {
    sum_at(m, a, b, place)
    sum_at(m, m.sum(a, b), c, place)
    sum_at(m, b, c, place)
    sum_at(m, a, m.sum(b, c), place)
  }

  same_polynomial(m, left, right)
}

internal proof fn negation_cancels(m: Model, a: Int) {
  spec both = m.sum(a, m.negation(a))
  claim both == 0

  prove every place in 0..m.degree { m.agree(m.at(both, place), m.at(0, place)) } by {
    sum_at(m, a, m.negation(a), place)
    negation_at(m, a, place)
  }

  same_polynomial(m, both, 0)
}

proof fn terms_of_sum(m: Model, a: Int, b: Int, count: Int, c: Int, place: Int) {
  require 0 <= count <= m.degree
  decreases count

  spec left = m.coefficients(a)
  spec right = m.coefficients(b)
  spec both = m.coefficients(m.sum(a, b))
  claim m.agree(
    m.terms(both, count, c, 0, place),
    m.terms(left, count, c, 0, place) + m.terms(right, count, c, 0, place),
  )

  if count > 0 {
    last = count - 1
    terms_of_sum(m, a, b, last, c, place)
    sum_at(m, a, b, last)
    agree_by_sum(
      m,
      m.terms(both, last, c, 0, place),
      m.terms(left, last, c, 0, place) + m.terms(right, last, c, 0, place),
      m.shifted(c, last, place),
      both[last],
      left[last] + right[last],
    )
  }
}

internal proof fn product_distributes(m: Model, a: Int, b: Int, c: Int) {
  spec joined = m.product(m.sum(a, b), c)
  spec apart = m.sum(m.product(a, c), m.product(b, c))
  claim joined == apart

  prove every place in 0..m.degree { m.agree(m.at(joined, place), m.at(apart, place)) } by {
    left = m.terms(m.coefficients(a), m.degree, c, 0, place)
    right = m.terms(m.coefficients(b), m.degree, c, 0, place)
    both = m.terms(m.coefficients(m.sum(a, b)), m.degree, c, 0, place)
    product_at(m, m.sum(a, b), c, place)
    terms_of_sum(m, a, b, m.degree, c, place)
    agree_through(m, m.at(joined, place), both, left + right)

    reduced_left = m.at(m.product(a, c), place)
    reduced_right = m.at(m.product(b, c), place)
    product_at(m, a, c, place)
    product_at(m, b, c, place)
    agree_by_sum(m, reduced_left, left, 1, reduced_right, right)
    sum_at(m, m.product(a, c), m.product(b, c), place)
  }

  same_polynomial(m, joined, apart)
}

proof fn terms_by_horner(m: Model, a: Int, count: Int, b: Int, place: Int) {
  require m.has(a), 1 <= count <= m.degree, place >= 0
  decreases count

  spec own = m.coefficients(a)
  spec higher = m.coefficients(a / m.prime)
  claim m.terms(own, count, b, 0, place)
    == own[0] * m.at(b, place) + m.terms(higher, count - 1, b, 1, place)

  if count > 1 {
    terms_by_horner(m, a, count - 1, b, place)
    digit_moves_down(a, m.prime, count - 2)
  }
}

// Horner's rule: a * b is a's constant term times b, plus x times the product of its other terms.
internal proof fn product_by_horner(m: Model, a: Int, b: Int, place: Int) {
  require m.has(a), 0 <= place < m.degree

  spec found = m.at(m.product(a, b), place)
  spec first = m.at(a, 0) * m.at(b, place)
  spec others = m.shifted(m.product(a / m.prime, b), 1, place)
  claim m.agree(found, first + others)

  higher = m.coefficients(a / m.prime)
  product_at(m, a, b, place)
  terms_by_horner(m, a, m.degree, b, place)
  digit_moves_down(a, m.prime, m.degree - 1)
  shifted_product(m, a / m.prime, b, 1, place)
  agree_through(m, found, first + m.terms(higher, m.degree, b, 1, place), first + others)
}

internal proof fn exponents_add(m: Model, base: Int, i: Int, j: Int) {
  require m.has(base), i >= 0, j >= 0
  decreases j

  claim m.product(m.power(base, i), m.power(base, j)) == m.power(base, i + j)

  if j == 0 {
    times_one(m, m.power(base, i))
  } else {
    exponents_add(m, base, i, j - 1)
    product_associates(m, m.power(base, i), m.power(base, j - 1), base)
  }
}

internal proof fn next_power(m: Model, base: Int, exponent: Int) {
  require exponent >= 0

  claim m.power(base, exponent + 1) == m.product(m.power(base, exponent), base)
}

internal proof fn exponents_multiply(m: Model, base: Int, i: Int, j: Int) {
  require m.has(base), i >= 0, j >= 0
  decreases j

  claim m.power(m.power(base, i), j) == m.power(base, i * j)

  if j > 0 {
    exponents_multiply(m, base, i, j - 1)
    exponents_add(m, base, i * (j - 1), i)
  }
}

internal proof fn powers_of_one(m: Model, exponent: Int) {
  require exponent >= 0
  decreases exponent

  claim m.power(1, exponent) == 1

  if exponent > 0 {
    powers_of_one(m, exponent - 1)
    times_one(m, 1)
  }
}

internal proof fn powers_repeat(m: Model, base: Int, period: Int, exponent: Int) {
  require m.has(base), period >= 1, m.power(base, period) == 1, exponent >= 0

  claim m.power(base, exponent) == m.power(base, exponent % period)
}

internal proof fn negation_undoes_itself(m: Model, a: Int) {
  require m.has(a)

  spec twice = m.negation(m.negation(a))
  claim twice == a

  prove every place in 0..m.degree { m.agree(m.at(twice, place), m.at(a, place)) } by {
    negation_at(m, a, place)
  }

  same_polynomial(m, twice, a)
}
