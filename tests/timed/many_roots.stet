// Finds the roots of polynomials that have many, and fails if that takes over three times as long
// as trying every element.

import finitefield { Field, FieldPolynomial }
import random
import ./jobs { Failed, binomial, different_elements, drawn_polynomial }

// The limit is a percentage of the search's time.
fn race_a_search(job: Str, polynomial: FieldPolynomial, limit: Int = 300) {
  // Some races last a few milliseconds, so a busy machine can spoil one.
  for _ in 0..3 {
    start = Clock.monotonic()
    tried = polynomial.field.elements().filter(x => polynomial.at(x).is_zero())
    middle = Clock.monotonic()
    roots = polynomial.roots()
    end = Clock.monotonic()

    Console.print("{job}: {end - middle}, against {middle - start} for trying every element")
    if roots.map(root => root.element) != tried { fail Failed { job, reason: "a wrong answer" } }
    if end - middle <= (middle - start) * limit / 100 { return }
  }

  fail Failed { job, reason: "too slow" }
}

fn with_drawn_roots(field: Field, count: Int, edit rng: random.Rng) -> FieldPolynomial {
  FieldPolynomial.from_roots(field, different_elements(field, count, edit rng))
}

// Goes from nearly every element being a root to a few in a hundred. Some of the roots repeat, and
// there's a random factor too.
fn race_drawn(field: Field, edit rng: random.Rng) {
  for halvings in 1..=7 {
    least = field.size() >> halvings
    count = least + rng.below(least)
    other_factor = drawn_polynomial(field.generator(), rng.below(count / 4), edit rng)
    polynomial = with_drawn_roots(field, count, edit rng)
      .times(with_drawn_roots(field, rng.below(count / 4), edit rng))
      .times(other_factor)

    race_a_search("{count} roots or more in GF({field.size()})", polynomial)
  }
}

fn main() {
  var rng = random.new(1)
  race_a_search("x^4095 + 1 over GF(2^12)", binomial(Field.new(2, 12), 4095, 1))
  race_a_search("x^16383 + 1 over GF(2^14)", binomial(Field.new(2, 14), 16_383, 1))
  race_a_search("16,000 roots in GF(2^16)", with_drawn_roots(Field.new(2, 16), 16_000, edit rng))
  for (prime, degree) in [(2, 12), (3, 7), (61, 2), (4093, 1)] {
    race_drawn(Field.new(prime, degree), edit rng)
  }

  race_a_search("3,000 roots, with no tables", with_drawn_roots(Field.new(65_537), 3000, edit rng))

  // Trying every element would be the slow way here.
  race_a_search("16 roots in GF(2^16)", with_drawn_roots(Field.new(2, 16), 16, edit rng), limit: 10)
}
