// Why Ring's answers are the model's, where no other module works them out.

part of ring

proof fn integer_product(m: Model, a: Int, b: Int) {
  claim if m.degree == 1 and m.has(a) and m.has(b) { m.product(a, b) == a * b % m.prime }

  if m.degree == 1 and m.has(a) and m.has(b) { constant_times_at(m, a, b, 0) }
}

proof fn simple_negation(m: Model, a: Int) {
  claim if m.has(a) and m.prime == 2 { m.negation(a) == a }
  claim if m.has(a) and m.degree == 1 {
    m.negation(a) == if a == 0 { 0 } else { m.prime - a }
  }

  if m.has(a) {
    times_minus_one(m, a)
    times_one(m, a)
  }
}

proof fn square_and_multiply(m: Model, base: Int, exponent: Int, place: Int) {
  require exponent >= 0, 0 <= place < 63

  spec half = m.power(base, exponent >> (place + 1))
  spec square = m.product(half, half)
  claim if m.has(base) {
    m.power(base, exponent >> place)
      == if (exponent >> place) & 1 == 1 { m.product(square, base) } else { square }
  }

  if m.has(base) {
    higher = exponent >> (place + 1)
    prove exponent >> place == 2 * higher + ((exponent >> place) & 1)
    exponents_add(m, base, higher, higher)
  }
}
