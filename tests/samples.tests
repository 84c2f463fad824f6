// The fields and elements that the other tests try.

import finitefield { Element, Field }
import random
import ./plain { Plain }

// These are small enough to try every pair of elements.
pub const small_shapes: List<(Int, Int)> = [
  (2, 1),
  (3, 1),
  (17, 1),
  (2, 2),
  (2, 4),
  (3, 2),
  (3, 3),
  (5, 2),
]

pub fn small_field() -> Field {
  (prime, degree) = each(small_shapes)
  Field.new(prime, degree)
}

pub fn field_of_any_size() -> Field {
  (prime, degree) = each(plain.shapes)
  Field.new(prime, degree)
}

// Returns some nonzero elements, including the first and the last.
pub fn nonzero_elements(field: Field, count: Size) -> List<Element> {
  var rng = random.new(field.size())
  var elements: List<Element> = [field.one(), field.element(field.size() - 1)]
  for _ in 0..count {
    elements.push(field.element(1 + rng.below(field.size() - 1)))
  }

  elements
}

pub fn model_of(field: Field) -> Plain {
  Plain { prime: field.prime(), modulus: field.modulus().coefficients }
}
