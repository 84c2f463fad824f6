// Finds roots that repeat many times, and fails if that takes longer than multiplying their linear
// factors together did. Dividing by one of those at a time would.

import finitefield { Element, Field, FieldPolynomial, Root }
import random
import ./jobs { Failed, different_elements, drawn_elements }

fn race_the_product(elements: [Element], multiplicity: Int) {
  field = elements[0].field
  job = "{elements.size} roots in GF({field.size()}), {multiplicity} times each"
  expected = elements.sorted_by(a => a.number()).map(element => Root { element, multiplicity })

  start = Clock.monotonic()
  polynomial = FieldPolynomial.from_roots(
    field,
    List.filled_by(elements.size * multiplicity, n => elements[n % elements.size]),
  )
  middle = Clock.monotonic()
  roots = polynomial.roots()
  end = Clock.monotonic()

  Console.print("{job}: {end - middle}, against {middle - start} for multiplying")
  if roots != expected { fail Failed { job, reason: "a wrong answer" } }
  if end - middle > middle - start { fail Failed { job, reason: "too slow" } }
}

fn main() {
  var rng = random.new(1)
  bytes = Field.new(2, 8)

  // This product is x^16320 + 1.
  race_the_product(bytes.elements().filter(a => not a.is_zero()), 64)
  race_the_product(different_elements(bytes, 100, edit rng), 128)
  race_the_product(different_elements(Field.new(3, 5), 200, edit rng), 81)
  race_the_product(drawn_elements(Field.new(2, 32), 4, edit rng), 2048)
}
