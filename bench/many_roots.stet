// Finds the roots of polynomials that have many, and fails if that takes over three times as long
// as trying every element.

import finitefield { Field, FieldPolynomial, Polynomial }
import random

data Failed { job: Text, reason: Text }

fn race_a_search(job: Str, polynomial: FieldPolynomial) {
  start = Clock.monotonic()
  tried = polynomial.field.elements().filter(x => polynomial.at(x).is_zero())
  middle = Clock.monotonic()
  roots = polynomial.roots()
  end = Clock.monotonic()

  Console.print("{job}: {end - middle}, against {middle - start} for trying every element")
  if roots.map(root => root.element) != tried { fail Failed { job, reason: "a wrong answer" } }
  if end - middle > (middle - start) * 3 { fail Failed { job, reason: "too slow" } }
}

// Every nonzero element is a root of this.
fn x_to_the_period_minus_one(field: Field) -> FieldPolynomial {
  integers = Polynomial.new([-1] + List.filled(field.size() - 2, 0) + [1])
  FieldPolynomial.from_integers(field, integers)
}

fn with_drawn_roots(field: Field, count: Int, edit rng: random.Rng) -> FieldPolynomial {
  var elements = field.elements().list()
  rng.shuffle(edit elements)
  FieldPolynomial.from_roots(field, elements[..count])
}

fn main() {
  var rng = random.new(1)
  race_a_search("x^4095 + 1 over GF(2^12)", x_to_the_period_minus_one(Field.new(2, 12)))
  race_a_search("x^16383 + 1 over GF(2^14)", x_to_the_period_minus_one(Field.new(2, 14)))
  race_a_search("16,000 roots in GF(2^16)", with_drawn_roots(Field.new(2, 16), 16_000, edit rng))
}
