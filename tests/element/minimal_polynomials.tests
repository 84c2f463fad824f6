import finitefield { Element, Field, Polynomial }
import ../plain
import ../samples { field_of_any_size, model_of, nonzero_elements, small_field }

// Tries each monic polynomial in turn, in the plain model.
fn searched_minimal_polynomial(a: Element) -> List<Int> {
  model = model_of(a.field)
  for degree in 1..=a.field.degree() {
    for tail in 0..model.prime.pow(degree) {
      candidate = plain.monic(model.prime, degree, tail)
      var value = 0
      for coefficient in reverse candidate {
        value = model.add(model.multiply(value, a.number()), coefficient)
      }

      if value == 0 { return candidate }
    }
  }

  panic("every element has a minimal polynomial")
}

test "the minimal polynomials of GF(16) are those in the tables for BCH codes" {
  alpha = Field.new(2, 4).generator()
  (exponent, bits) = each((0, 0b11), (1, 0b10011), (3, 0b11111), (5, 0b111), (7, 0b11001))
  expect alpha.power(exponent).minimal_polynomial() == Polynomial.from_bits(u64(bits))
}

test "every minimal polynomial in a small field is the one that a search finds" {
  for a in small_field().elements() {
    expect a.minimal_polynomial().coefficients == searched_minimal_polynomial(a)
  }
}

test "a modulus that the package finds is its generator's minimal polynomial" {
  (prime, degree) = each(plain.shapes)
  field = Field.new(prime, degree)
  expect field.generator().minimal_polynomial() == field.modulus()
}

test "an element is a root of its minimal polynomial, in a field of any size" {
  field = field_of_any_size()
  for a in nonzero_elements(field, 2) {
    polynomial = a.minimal_polynomial()
    expect polynomial.at(a).is_zero() and field.degree() % polynomial.degree() == 0
    expect polynomial.coefficients.all(coefficient => 0 <= coefficient < field.prime())
  }
}
