// What the timed tests share. Each of the other files here is a program that test/timed.sh runs.

import finitefield { Element, Field, FieldPolynomial, Polynomial }
import random

pub data Failed { job: Text, reason: Text }

// Returns x^n + constant.
pub fn binomial(field: Field, n: Int, constant: Int) -> FieldPolynomial {
  FieldPolynomial.from_integers(field, Polynomial.new([constant] + List.filled(n - 1, 0) + [1]))
}

pub fn drawn_elements(field: Field, count: Int, edit rng: random.Rng) -> List<Element> {
  List.filled_by(count, _ => field.element(rng.below(field.size())))
}

// No element comes twice. This lists the whole field, so it has to be small.
pub fn different_elements(field: Field, count: Int, edit rng: random.Rng) -> List<Element> {
  var elements = field.elements().list()
  rng.shuffle(edit elements)
  copy elements[..count]
}

pub fn drawn_polynomial(leading: Element, degree: Int, edit rng: random.Rng) -> FieldPolynomial {
  FieldPolynomial.new(leading.field, drawn_elements(leading.field, degree, edit rng) + [leading])
}
