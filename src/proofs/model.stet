// Lemmas that read the model's answers a coefficient at a time.

part of model

// Whether two integers are equal modulo the prime.
internal spec fn Model.agree(self, x: Int, y: Int) -> Bool {
  opaque

  claim if x == y { result }

  (x - y) % @prime == 0
}

internal proof fn agree_by_sum(m: Model, x: Int, y: Int, scale: Int, u: Int, v: Int) {
  require m.agree(x, y), m.agree(u, v)

  claim m.agree(x + scale * u, y + scale * v)
}

// Two numbers that agree with a third agree with each other.
internal proof fn agree_through(m: Model, x: Int, middle: Int, y: Int) {
  require m.agree(x, middle) or m.agree(middle, x), m.agree(middle, y) or m.agree(y, middle)

  claim m.agree(x, y)
}

internal proof fn same_polynomial(m: Model, a: Int, b: Int) {
  require m.has(a), m.has(b)
  require every place in 0..m.degree { m.agree(m.at(a, place), m.at(b, place)) }

  claim a == b

  digits_decide(a, b, m.prime, m.degree)
}

proof fn number_at(m: Model, coefficients: [Int], place: Int) {
  require 0 <= place < coefficients.size

  claim m.agree(m.at(m.number(coefficients), place), coefficients[place])

  number_above(m, coefficients, place)
  next_digit(m.number(coefficients), m.prime, place)
}

proof fn number_above(m: Model, coefficients: [Int], place: Int) {
  require 0 <= place <= coefficients.size
  decreases place

  claim m.number(coefficients) / m.prime.power(place) == m.number(coefficients[place..])

  if place > 0 {
    number_above(m, coefficients, place - 1)
    next_digit(m.number(coefficients), m.prime, place - 1)
  }
}

internal proof fn sum_at(m: Model, a: Int, b: Int, place: Int) {
  require 0 <= place < m.degree

  claim m.agree(m.at(m.sum(a, b), place), m.at(a, place) + m.at(b, place))

  number_at(m, range_list(0, m.degree).map(i => m.at(a, i) + m.at(b, i)), place)
}

internal proof fn negation_at(m: Model, a: Int, place: Int) {
  require 0 <= place < m.degree

  claim m.agree(m.at(m.negation(a), place), -m.at(a, place))

  number_at(m, range_list(0, m.degree).map(i => -m.at(a, i)), place)
}

internal proof fn product_at(m: Model, a: Int, b: Int, place: Int) {
  require 0 <= place < m.degree

  claim m.agree(m.at(m.product(a, b), place), m.terms(m.coefficients(a), m.degree, b, 0, place))

  number_at(
    m,
    range_list(0, m.degree).map(i => m.terms(m.coefficients(a), m.degree, b, 0, i)),
    place,
  )
}
