// Why Ring's answers are the model's, where no other module works them out.

part of ring

// With a degree of 1, each polynomial is its own constant term.
proof fn is_remainder(m: Model, answer: Int, whole: Int) {
  require m.degree == 1, m.has(answer), m.agree(m.at(answer, 0), whole), whole >= 0

  claim answer == whole % m.prime

  remainder = whole % m.prime
  constant_at(m, remainder, 0)
  agree_by_multiple(m, whole, remainder, whole / m.prime)
  agree_through(m, m.at(answer, 0), whole, remainder)
  same_polynomial(m, answer, remainder)
}

proof fn integer_sum(m: Model, a: Int, b: Int) {
  claim if m.degree == 1 and m.has(a) and m.has(b) { m.sum(a, b) == (a + b) % m.prime }

  if m.degree == 1 and m.has(a) and m.has(b) {
    constant_at(m, a, 0)
    constant_at(m, b, 0)
    sum_at(m, a, b, 0)
    is_remainder(m, m.sum(a, b), a + b)
  }
}

proof fn integer_product(m: Model, a: Int, b: Int) {
  claim if m.degree == 1 and m.has(a) and m.has(b) { m.product(a, b) == a * b % m.prime }

  if m.degree == 1 and m.has(a) and m.has(b) {
    constant_at(m, b, 0)
    constant_times_at(m, a, b, 0)
    is_remainder(m, m.product(a, b), a * b)
  }
}

proof fn simple_negation(m: Model, a: Int) {
  claim if m.has(a) and m.prime == 2 { m.negation(a) == a }
  claim if m.has(a) and m.degree == 1 {
    m.negation(a) == if a == 0 { 0 } else { m.prime - a }
  }

  if m.has(a) {
    times_minus_one(m, a)
    times_one(m, a)
    integer_product(m, a, m.prime - 1)
    if m.degree == 1 and a > 0 {
      division_is_unique(a * (m.prime - 1), m.prime, a - 1, m.prime - a)
    }
  }
}

proof fn square_and_multiply(m: Model, base: Int, exponent: Int, place: Int) {
  require exponent >= 0, 0 <= place < 63

  spec half = m.power(base, exponent >> (place + 1))
  spec square = m.product(half, half)
  claim if m.has(base) {
    m.power(base, exponent >> place)
      == if (exponent >> place) & 1 == 1 { m.product(square, base) } else { square }
  }

  if m.has(base) {
    higher = exponent >> (place + 1)
    prove exponent >> place == 2 * higher + ((exponent >> place) & 1)
    exponents_add(m, base, higher, higher)
    next_power(m, base, 2 * higher)
  }
}
