// The fields and elements that the other tests try.

import finitefield { Element, Field, FieldPolynomial, Polynomial }
import random
import ./plain { Plain }

// These are small enough to try every pair of elements.
pub const small_shapes: List<(Int, Int)> = [
  (2, 1),
  (3, 1),
  (17, 1),
  (2, 2),
  (2, 4),
  (3, 2),
  (3, 3),
  (5, 2),
]

// Moduli that can't be factored, but whose roots don't generate their fields. Each is given by its
// prime, its degree and the number of its lower terms.
const small_non_primitive: List<(Int, Int, Int)> = [
  (7, 1, 0),       // x
  (2, 4, 0b1111),  // x^4 + x^3 + x^2 + x + 1
  (3, 2, 1),       // x^2 + 1
  (3, 3, 8),       // x^3 + 2x + 2
]

// Only the first of these fields has tables.
const large_non_primitive: List<(Int, Int, Int)> = [
  (2, 8, 0x1b),         // x^8 + x^4 + x^3 + x + 1
  (65_537, 1, 65_536),  // x - 1
  (2, 18, 0x201),       // x^18 + x^9 + 1, where x has only 27 powers
  (2, 32, 0x8d),        // x^32 + x^7 + x^3 + x^2 + 1
  (3, 11, 11),          // x^11 + x^2 + 2
  (3, 20, 34),          // x^20 + x^3 + 2x + 1
  (1621, 3, 1619),      // x^3 - 2
  (65_521, 2, 65_504),  // x^2 - 17
]

// The number's digits in base prime are the modulus's coefficients. The leading 1 may be left out,
// so 0x11b and 0x1b name the same field.
pub fn field_modulo(prime: Int, degree: Int, number: Int) -> Field {
  Field.new(prime, degree, Polynomial.new(plain.monic(prime, degree, number)))
}

// Returns a field for each monic polynomial of this degree that's accepted.
pub fn every_field(prime: Int, degree: Int) -> List<Field> {
  var fields = List<Field>()
  for tail in 0..prime.pow(degree) {
    fields.push(field_modulo(prime, degree, tail) catch :reducible(_) { continue })
  }

  fields
}

pub fn small_field() -> Field {
  if each(true, false) { default_field(small_shapes) } else { supplied_field(small_non_primitive) }
}

pub fn field_of_any_size() -> Field {
  if each(true, false) { default_field(plain.shapes) } else { supplied_field(large_non_primitive) }
}

fn default_field(shapes: [(Int, Int)]) -> Field {
  (prime, degree) = each(shapes)
  Field.new(prime, degree)
}

fn supplied_field(moduli: [(Int, Int, Int)]) -> Field {
  (prime, degree, tail) = each(moduli)
  field = field_modulo(prime, degree, tail)
  expect field.modulus().coefficients == plain.monic(prime, degree, tail)
  expect not field.modulus().at(field.generator()).is_zero()
  field
}

// Returns a field of any prime, degree, modulus and generator, so that the seed decides and no list
// does.
pub fn drawn_field(edit rng: random.Rng) -> Field {
  degree = 1 + rng.below(if rng.below(2) == 0 { 6 } else { 32 })
  loop {
    prime = 2 + rng.below(1 << (1 + rng.below(32 / degree + 1)))
    field = field_with_drawn_modulus(prime, degree, edit rng) catch e {
      if e is :not_prime(_) | :too_large { continue }
      fail e
    }

    return if rng.below(2) == 0 { field } else { with_drawn_generator(field, edit rng) }
  }
}

pub fn field_with_drawn_modulus(prime: Int, degree: Int, edit rng: random.Rng) -> Field {
  loop {
    return field_modulo(prime, degree, rng.below(1 << 32)) catch :reducible(_) { continue }
  }
}

pub fn drawn_subfield_degree(field: Field, edit rng: random.Rng) -> Int {
  degrees = List.filled_by(field.degree(), n => n + 1).filter(n => field.degree() % n == 0)
  degrees[rng.below(degrees.size)]
}

pub fn drawn_subfield(field: Field, edit rng: random.Rng) -> Field {
  degree = drawn_subfield_degree(field, edit rng)
  field_with_drawn_modulus(field.prime(), degree, edit rng)
}

pub fn with_generator(field: Field, generator: Int) -> Field {
  Field.new(field.prime(), field.degree(), field.modulus(), generator)
}

pub fn with_drawn_generator(field: Field, edit rng: random.Rng) -> Field {
  loop {
    exponent = rng.below(field.size())
    if exponent.gcd(field.size() - 1) == 1 {
      generator = field.generator().power(exponent) catch _ { panic("a generator isn't zero") }
      return with_generator(field, generator.number())
    }
  }
}

pub fn drawn_element(field: Field, edit rng: random.Rng) -> Element {
  field.element(rng.below(field.size()))
}

// Returns some nonzero elements, including the first and the last.
pub fn nonzero_elements(field: Field, count: Size) -> List<Element> {
  var rng = random.new(field.size())
  var elements: List<Element> = [field.one(), field.element(field.size() - 1)]
  for _ in 0..count {
    elements.push(field.element(1 + rng.below(field.size() - 1)))
  }

  elements
}

pub fn model_of(field: Field) -> Plain {
  Plain { prime: field.prime(), modulus: field.modulus().coefficients }
}

pub fn elements(field: Field, numbers: [Int]) -> List<Element> {
  numbers.map(number => field.element(number))
}

// The polynomial whose coefficients have these numbers, starting with the constant term.
pub fn over(field: Field, numbers: [Int]) -> FieldPolynomial {
  FieldPolynomial.new(field, elements(field, numbers))
}

pub fn numbers_of(polynomial: FieldPolynomial) -> List<Int> {
  polynomial.coefficients().map(coefficient => coefficient.number())
}

// Its degree is below the limit. Small numbers come often, so that terms vanish and cancel.
pub fn drawn_polynomial(field: Field, limit: Int, edit rng: random.Rng) -> FieldPolynomial {
  over(field, List.filled_by(rng.below(limit + 1), _ => {
    rng.below(if rng.below(3) == 0 { 2 } else { field.size() })
  }))
}

// Two fields that have the same numbers, and so are the easiest to mix up.
pub fn lookalike_fields() -> (Field, Field) {
  match each(0..4) {
    0 => (field_modulo(2, 8, 0x1d), field_modulo(2, 8, 0x1b))
    1 => (Field.new(7), field_modulo(7, 1, 0))
    2 => (Field.new(7), Field.new(7, generator: 5))
    else => (Field.new(2, 32, generator: 4), Field.new(2, 32))
  }
}
