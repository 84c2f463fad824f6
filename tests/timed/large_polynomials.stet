// Runs the large jobs that should each take a few seconds at most, and checks their answers.

import finitefield { Field, FieldPolynomial, Polynomial }
import random
import ./jobs { Failed, binomial, different_elements, drawn_elements }

fn run<E>(job: Str, is_right: fn() -> Bool fails E) fails E | Failed {
  start = Clock.monotonic()
  if not is_right() { fail Failed { job, reason: "a wrong answer" } }
  elapsed = Clock.monotonic() - start
  Console.print("{job}: {elapsed}")
  if elapsed > 5s { fail Failed { job, reason: "too slow" } }
}

// The factors of x^1023 + 1 are the minimal polynomials of the nonzero elements of GF(2^10).
fn factors_x_to_the_1023_plus_one() -> Bool {
  field = Field.new(2)
  var expected = List<Polynomial>()
  for element in Field.new(2, 10).elements() {
    if not element.is_zero() { _ = expected.push_unique(element.minimal_polynomial()) }
  }

  expected.sort_by(minimal => (minimal.degree(), minimal.coefficients.reversed()))
  (leading, factors) = binomial(field, 1023, 1).factors()
  leading.is_one()
    and factors.size == 107
    and factors.map(factor => (factor.polynomial, factor.multiplicity))
      == expected.map(minimal => (FieldPolynomial.from_integers(field, minimal), 1))
}

fn finds_200_roots(distinct: Int) -> Bool {
  field = Field.new(2, 32)
  var rng = random.new(1)
  roots = drawn_elements(field, distinct, edit rng)
  polynomial = FieldPolynomial.from_roots(field, List.filled_by(200, i => roots[i % distinct]))
  polynomial.roots().map(root => (root.element, root.multiplicity))
    == roots.sorted_by(root => root.number()).map(root => (root, 200 / distinct))
}

fn passes_through_2000_points() -> Bool {
  field = Field.new(2, 16)
  var rng = random.new(1)
  xs = different_elements(field, 2000, edit rng)
  points = xs.map(x => (x, field.element(rng.below(field.size()))))
  polynomial = FieldPolynomial.from_points(field, points)
  polynomial.degree() < 2000 and points.all(((x, y)) => polynomial.at(x) == y)
}

// x^n - 1 has the root 1 just once if the prime doesn't divide n.
fn has_no_limit_on_degree() -> Bool {
  roots = binomial(Field.new(3), 1_000_001, -1).roots()
  roots.map(root => (root.element.number(), root.multiplicity)) == [(1, 1)]
}

fn main() {
  run("factor x^1023 + 1 over GF(2)", () => factors_x_to_the_1023_plus_one())
  run("200 different roots over GF(2^32)", () => finds_200_roots(200))
  run("5 roots, 40 times each, over GF(2^32)", () => finds_200_roots(5))
  run("2,000 points over GF(2^16)", () => passes_through_2000_points())
  run("the roots of x^1000001 - 1 over GF(3)", () => has_no_limit_on_degree())
}
