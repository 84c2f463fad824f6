// Why OddRing's answers are the model's.

part of odd_ring

proof fn reciprocal_is_exact(n: Int, prime: Int, reciprocal: Int) {
  require 0 <= n < 1 << 48, 1 <= prime < 1 << 16, reciprocal == ((1 << 64) - 1) / prime + 1

  claim n * reciprocal / (1 << 64) == n / prime

  excess = reciprocal * prime - (1 << 64)
  prove excess * n < 1 << 64
  fraction = n / prime * excess + n % prime * reciprocal
  prove fraction * prime == excess * n + n % prime * (1 << 64)
}

proof fn is_sum(m: Model, a: Int, b: Int, sum: Int) {
  require m.has(sum)
  require every place in 0..m.degree {
    m.at(sum, place) == (m.at(a, place) + m.at(b, place)) % m.prime
  }

  claim sum == m.sum(a, b)

  prove every place in 0..m.degree { m.agree(m.at(sum, place), m.at(m.sum(a, b), place)) } by {
    sum_at(m, a, b, place)
  }

  same_polynomial(m, sum, m.sum(a, b))
}

proof fn is_negation(m: Model, a: Int, negation: Int) {
  require m.has(negation)
  require every place in 0..m.degree {
    m.at(negation, place) == (m.prime - m.at(a, place)) % m.prime
  }

  claim negation == m.negation(a)

  prove every place in 0..m.degree {
    m.agree(m.at(negation, place), m.at(m.negation(a), place))
  } by {
    negation_at(m, a, place)
  }

  same_polynomial(m, negation, m.negation(a))
}

// Whether these digits are the coefficients of b * x^shift.
spec fn is_shifted(m: Model, digits: [Int], b: Int, shift: Int) -> Bool {
  digits.size >= m.degree
    and every place in 0..m.degree { m.agree(digits[place], m.shifted(b, shift, place)) }
}

proof fn first_high_power(m: Model, place: Int) {
  require 0 <= place < m.degree

  claim m.shifted(1, m.degree, place) == -m.at(m.tail, place)

  low_power_of_x(m, m.degree - 1, place - 1)
}

proof fn zero_tail_wraps(m: Model, wrapped: [Int]) {
  require m.tail == 0, wrapped.size >= m.degree, every n in wrapped { n == 0 }

  claim is_shifted(m, wrapped, 1, m.degree)

  prove every place in 0..m.degree { m.shifted(1, m.degree, place) == 0 } by {
    first_high_power(m, place)
  }
}

// The tail may have been negated under another modulus of the same degree.
proof fn negated_tail_wraps(other: Model, tail: Int, wrapped: [Int]) {
  require tail >= 0, wrapped.size >= other.degree
  require every place in 0..other.degree { wrapped[place] == other.at(other.negation(tail), place) }

  spec m = Model { ..other, tail }
  claim is_shifted(m, wrapped, 1, m.degree)

  prove every place in 0..m.degree { m.agree(wrapped[place], m.shifted(1, m.degree, place)) } by {
    negation_at(other, tail, place)
    first_high_power(m, place)
  }
}

proof fn shifted_further(m: Model, digits: [Int], b: Int, shift: Int, more: Int, place: Int) {
  require is_shifted(m, digits, b, shift), shift >= 0, more >= 0, -1 <= place < m.degree
  decreases more

  claim m.agree(m.terms(digits, m.degree, 1, more, place), m.shifted(b, shift + more, place))

  top = m.degree - 1
  if place >= 0 and more == 0 {
    terms_of_one(m, digits, m.degree, place)
  } else if place >= 0 {
    shifted_further(m, digits, b, shift, more - 1, place - 1)
    shifted_further(m, digits, b, shift, more - 1, top)
    terms_times_x(m, digits, m.degree, 1, more, place)
  }
}

// Whether the columns have gained this many of the digits, each scaled and shifted.
spec fn has_added(
  before: [Int],
  after: [Int],
  shift: Int,
  scale: Int,
  digits: [Int],
  count: Int,
) -> Bool {
  after.size == before.size and count <= digits.size and every i in 0..after.size {
    after[i]
      == if shift <= i < shift + count { before[i] + scale * digits[i - shift] } else { before[i] }
  }
}

// The coefficient of x^place once this many columns have been reduced by the modulus.
spec fn reduced(m: Model, columns: [Int], count: Int, place: Int) -> Int {
  require count <= columns.size

  m.terms(columns, count, 1, 0, place)
}

proof fn reduced_after_adding(
  m: Model,
  before: [Int],
  after: [Int],
  shift: Int,
  scale: Int,
  digits: [Int],
  count: Int,
  place: Int,
) {
  require has_added(before, after, shift, scale, digits, m.degree),
    shift >= 0,
    0 <= count <= after.size
  decreases count

  spec used = min(count - shift, m.degree)
  claim reduced(m, after, count, place)
    == reduced(m, before, count, place) + scale * m.terms(digits, used, 1, shift, place)

  if count > 0 {
    reduced_after_adding(m, before, after, shift, scale, digits, count - 1, place)
  }
}

// Whether the first columns stand for b times the terms of `a` that are done.
spec fn holds_product(m: Model, columns: [Int], count: Int, a: Int, done: Int, b: Int) -> Bool {
  count <= columns.size and done <= m.degree and every place in 0..m.degree {
    m.agree(reduced(m, columns, count, place), m.terms(m.coefficients(a), done, b, 0, place))
  }
}

proof fn no_terms_yet(m: Model, columns: [Int], a: Int, b: Int) {
  require 2 * m.degree <= columns.size, every column in columns { column == 0 }

  claim holds_product(m, columns, 2 * m.degree - 1, a, 0, b)
}

proof fn one_more_term(
  m: Model,
  before: [Int],
  after: [Int],
  a: Int,
  done: Int,
  b: Int,
  right: [Int],
) {
  require 0 <= done < m.degree, holds_product(m, before, 2 * m.degree - 1, a, done, b)
  require has_added(before, after, done, m.at(a, done), right, m.degree)
  require every place in 0..m.degree { right[place] == m.at(b, place) }

  claim holds_product(m, after, 2 * m.degree - 1, a, done + 1, b)

  count = 2 * m.degree - 1
  left = m.coefficients(a)

  prove every place in 0..m.degree {
    m.agree(reduced(m, after, count, place), m.terms(left, done + 1, b, 0, place))
  } by {
    reduced_after_adding(m, before, after, done, m.at(a, done), right, count, place)
    shifted_further(m, right, b, 0, done, place)
  }
}

proof fn one_less_column(
  m: Model,
  before: [Int],
  after: [Int],
  shift: Int,
  a: Int,
  b: Int,
  wrapped: [Int],
) {
  spec top = shift + m.degree

  require shift >= 0,
    holds_product(m, before, top + 1, a, m.degree, b),
    is_shifted(m, wrapped, 1, m.degree)
  require has_added(before, after, shift, before[top] % m.prime, wrapped, m.degree)

  claim holds_product(m, after, top, a, m.degree, b)

  excess = before[top] % m.prime
  prove every place in 0..m.degree {
    m.agree(reduced(m, after, top, place), m.terms(m.coefficients(a), m.degree, b, 0, place))
  } by {
    reduced_after_adding(m, before, after, shift, excess, wrapped, top, place)
    shifted_further(m, wrapped, 1, m.degree, shift, place)
    unfold m.terms(before, top + 1, 1, 0, place)
  }
}

proof fn is_product(m: Model, columns: [Int], a: Int, b: Int, product: Int) {
  require m.has(product), holds_product(m, columns, m.degree, a, m.degree, b)
  require every place in 0..m.degree { m.at(product, place) == columns[place] % m.prime }

  claim product == m.product(a, b)

  prove every place in 0..m.degree {
    m.agree(m.at(product, place), m.at(m.product(a, b), place))
  } by {
    terms_of_one(m, columns, m.degree, place)
    product_at(m, a, b, place)
  }

  same_polynomial(m, product, m.product(a, b))
}
