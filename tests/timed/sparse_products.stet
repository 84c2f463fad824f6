// Multiplies long polynomials by ones that have few nonzero terms, and fails if either order is
// slow.

import finitefield { Field, FieldPolynomial }
import random
import ./jobs { Failed, binomial, drawn_polynomial }

fn multiply_both_ways(job: Str, dense: FieldPolynomial, sparse: FieldPolynomial) {
  start = Clock.monotonic()
  sparse_first = sparse.times(dense)
  middle = Clock.monotonic()
  dense_first = dense.times(sparse)
  end = Clock.monotonic()

  Console.print("{job}: {middle - start} with it first, {end - middle} with it second")
  if sparse_first != dense_first { fail Failed { job, reason: "the answers differ" } }
  if end - start > 500ms { fail Failed { job, reason: "too slow" } }
}

fn sum_of_powers(field: Field, powers: [Int]) -> FieldPolynomial {
  FieldPolynomial.new(field, List.filled_by((powers.max() else -1) + 1, power => {
    field.from_integer(Int(powers.has(power)))
  }))
}

// The sparse polynomial's terms can be anywhere, and either polynomial can be the longer one.
fn multiply_drawn(field: Field, edit rng: random.Rng) {
  for _ in 0..4 {
    dense = drawn_polynomial(field.one(), 10_000 + rng.below(60_000), edit rng)
    powers = List.filled_by(1 + rng.below(5), _ => rng.below(100_000))
    job = "GF({field.size()}), degree {dense.degree()} by the powers {powers}"
    multiply_both_ways(job, dense, sum_of_powers(field, powers))
  }
}

fn main() {
  var rng = random.new(1)
  field = Field.new(2, 32)
  word = drawn_polynomial(field.one(), 32_768, edit rng)
  multiply_both_ways("x^32768", word, binomial(field, 32_768, 0))
  multiply_both_ways("x^32768 + 1", word, binomial(field, 32_768, 1))
  for (prime, degree) in [(2, 1), (2, 16), (3, 10), (2, 32), (4_294_967_291, 1)] {
    multiply_drawn(Field.new(prime, degree), edit rng)
  }
}
