// Polynomials whose coefficients are elements of a field.

import ./element { DifferentFields, DivisionByZero, Element }
import ./factoring { factors_of, roots_of }
import ./field { Field }
import ./polynomial { Polynomial }
import ./polynomial_model { is_division, product_term, term, value_from }
import ./polynomial_ring { PolynomialRing, without_leading_zeros }

// A polynomial knows its field even if it's zero, so it can refuse to combine with one from
// another.
pub type FieldPolynomial {
  pub readonly field: Field,
  values: List<u32>,  // The coefficients' numbers, starting with the constant term.
} where values.last() != 0, every value in values { value < field.size() }

internal fn FieldPolynomial.of(field: Field, take values: List<u32>) -> FieldPolynomial {
  FieldPolynomial { field, values }
}

// Returns the coefficients' bare numbers, as long as they're from the field that the caller works
// in.
internal fn FieldPolynomial.values_in(self, expected: Field) -> [u32] fails DifferentFields {
  if @field != expected { fail DifferentFields { expected, found: @field } }
  @values
}

fn polynomials_over(field: Field) -> PolynomialRing { PolynomialRing.new(field.arithmetic()) }

fn FieldPolynomial.polynomials(self) -> PolynomialRing { polynomials_over(@field) }

// Returns the elements' bare numbers, as long as they're all from this field.
fn element_values(field: Field, elements: [Element]) -> List<u32> fails DifferentFields {
  claim fails == elements.any(element => element.field != field)
  claim if succeeds {
    result.size == elements.size
      and every at, element in elements { result[at] == element.number() }
  }

  var values = List<u32>()
  for element in elements { values.push(element.value_in(field)) }
  values
}

// The constant term comes first, and leading zeros are dropped.
pub fn FieldPolynomial.new(field: Field, coefficients: [Element]) -> FieldPolynomial
    fails DifferentFields {
  claim fails == coefficients.any(coefficient => coefficient.field != field)
  claim if succeeds { result.field == field }
  claim if succeeds {
    result.degree() < coefficients.size and every power, coefficient in coefficients {
      term(result.values, power) == coefficient.number()
    }
  }

  FieldPolynomial.of(field, without_leading_zeros(element_values(field, coefficients)))
}

// Reads each of the integer coefficients modulo the field's prime, and not as an element's number.
pub fn FieldPolynomial.from_integers(field: Field, polynomial: Polynomial) -> FieldPolynomial {
  claim result.field == field
  claim result.degree() <= polynomial.degree()
  claim every power, n in polynomial.coefficients {
    term(result.values, power) == n.floor_mod(field.prime())
  }

  values = polynomial.coefficients.map(n => u32(n.floor_mod(field.prime())))
  FieldPolynomial.of(field, without_leading_zeros(values))
}

// The monic polynomial that has just these roots, each as many times as it's listed.
pub fn FieldPolynomial.from_roots(field: Field, roots: [Element]) -> FieldPolynomial
    fails DifferentFields {
  claim fails == roots.any(root => root.field != field)
  claim if succeeds { result.field == field }

  FieldPolynomial.of(field, polynomials_over(field).from_roots(element_values(field, roots)))
}

// Two points had this x.
pub data RepeatedX { x: Element }

RepeatedX is Shown {
  fn text(self) -> Text { "two points have the x {@x}" }
}

// The polynomial of the lowest degree that passes through each (x, y). No x may be given twice,
// even with the same y.
pub fn FieldPolynomial.from_points(field: Field, points: [(Element, Element)]) -> FieldPolynomial
    fails DifferentFields | RepeatedX {
  spec is_mixed = points.any(((x, y)) => x.field != field or y.field != field)
  claim (fails DifferentFields { .. }) == is_mixed
  claim succeeds
    == (not is_mixed and every i in 0..points.size {
      every j in 0..i { points[i].0 != points[j].0 }
    })

  claim if fails RepeatedX { x } {
    any i in 0..points.size {
      any j in 0..i { points[i].0 == x and points[j].0 == x }
    }
  }

  claim if succeeds { result.field == field }

  xs = element_values(field, points.map(point => point.0))
  ys = element_values(field, points.map(point => point.1))
  for at, x in xs {
    if xs[..at].has(x) { fail RepeatedX { x: Element.of(field, x) } }
  }

  FieldPolynomial.of(field, polynomials_over(field).interpolate(xs, ys))
}

// The constant term comes first, and the last one is never zero.
pub fn FieldPolynomial.coefficients(self) -> List<Element> {
  claim result.size == @degree() + 1
  claim every power, coefficient in result {
    coefficient.field == @field and coefficient.number() == term(@values, power)
  }

  @values.map(value => Element.of(@field, value))
}

// The highest power of x, or -1 for the zero polynomial.
pub fn FieldPolynomial.degree(self) -> Int { @values.size - 1 }

pub fn FieldPolynomial.is_zero(self) -> Bool { @values.is_empty() }

// Polynomials over different fields are never equal, even if both are zero.
FieldPolynomial is Equal

FieldPolynomial is Shown {
  fn text(self) -> Text { "{Polynomial.from_numbers(@values)}" }
}

pub fn FieldPolynomial.plus(self, other: FieldPolynomial) -> FieldPolynomial fails DifferentFields {
  claim fails == (@field != other.field)
  claim if succeeds { result.field == @field }
  claim if succeeds {
    every power: Int {
      term(result.values, power)
        == @field.model().sum(term(@values, power), term(other.values, power))
    }
  }

  FieldPolynomial.of(@field, @polynomials().add(@values, other.values_in(@field)))
}

pub fn FieldPolynomial.minus(self, other: FieldPolynomial) -> FieldPolynomial
    fails DifferentFields {
  claim fails == (@field != other.field)
  claim if succeeds { result.field == @field }
  claim if succeeds {
    every power: Int {
      term(result.values, power) == @field.model()
        .sum(term(@values, power), @field.model().negation(term(other.values, power)))
    }
  }

  FieldPolynomial.of(@field, @polynomials().subtract(@values, other.values_in(@field)))
}

pub fn FieldPolynomial.times(self, other: FieldPolynomial) -> FieldPolynomial
    fails DifferentFields {
  claim fails == (@field != other.field)
  claim if succeeds { result.field == @field }
  claim if succeeds {
    every power: Int {
      term(result.values, power) == product_term(@field.model(), @values, 0, other.values, power)
    }
  }

  FieldPolynomial.of(@field, @polynomials().multiply(@values, other.values_in(@field)))
}

// The product with an element.
pub fn FieldPolynomial.scaled_by(self, scale: Element) -> FieldPolynomial fails DifferentFields {
  claim fails == (@field != scale.field)
  claim if succeeds { result.field == @field }
  claim if succeeds {
    every power: Int {
      term(result.values, power) == @field.model().product(term(@values, power), scale.number())
    }
  }

  FieldPolynomial.of(@field, @polynomials().scale(@values, scale.value_in(@field)))
}

// The polynomial's value at x.
pub fn FieldPolynomial.at(self, x: Element) -> Element fails DifferentFields {
  claim fails == (@field != x.field)
  claim if succeeds { result.field == @field }
  claim if succeeds {
    result.number() == value_from(@field.model(), @values, 0, x.number())
  }

  Element.of(@field, @polynomials().value(@values, x.value_in(@field)))
}

// The formal derivative. A term whose power is a multiple of the prime adds nothing to it.
pub fn FieldPolynomial.derivative(self) -> FieldPolynomial {
  claim result.field == @field
  claim every power: Int {
    if power >= 0 {
      term(result.values, power)
        == @field.model().product(term(@values, power + 1), (power + 1) % @field.prime())
    }
  }

  FieldPolynomial.of(@field, @polynomials().derivative(@values))
}

// Returns the quotient and the remainder.
pub fn FieldPolynomial.divided_by(
  self,
  other: FieldPolynomial,
) -> (FieldPolynomial, FieldPolynomial) fails DifferentFields | DivisionByZero {
  claim fails == (@field != other.field or other.is_zero())
  claim if succeeds { result.0.field == @field and result.1.field == @field }
  claim if succeeds {
    is_division(@field.model(), @values, other.values, result.0.values, result.1.values)
  }

  claim if succeeds { result.1.degree() < other.degree() }

  divisor = other.values_in(@field)
  if divisor.is_empty() { fail DivisionByZero {} }
  (quotient, remainder) = @polynomials().divide(@values, divisor)
  (FieldPolynomial.of(@field, quotient), FieldPolynomial.of(@field, remainder))
}

// Divides by the leading coefficient, if there is one.
fn FieldPolynomial.monic(self) -> FieldPolynomial {
  if @is_zero() { self } else { FieldPolynomial.of(@field, @polynomials().monic(@values)) }
}

// The monic greatest common divisor, or zero if both are zero.
pub fn FieldPolynomial.gcd(self, other: FieldPolynomial) -> FieldPolynomial fails DifferentFields {
  claim fails == (@field != other.field)
  claim if succeeds { result.field == @field }

  FieldPolynomial.of(@field, @polynomials().gcd(@monic().values, other.values_in(@field)))
}

// The monic least common multiple, or zero if either is zero.
pub fn FieldPolynomial.lcm(self, other: FieldPolynomial) -> FieldPolynomial fails DifferentFields {
  claim fails == (@field != other.field)
  claim if succeeds { result.field == @field }

  shared = @gcd(other)
  if shared.is_zero() { return shared }
  (unshared, _) = @polynomials().divide(@values, shared.values)
  FieldPolynomial.of(@field, @polynomials().multiply(unshared, other.values)).monic()
}

// The polynomial of a lower degree than the modulus whose product with this one is one, modulo
// that. Returns none if their greatest common divisor isn't one.
pub fn FieldPolynomial.inverse_mod(self, modulus: FieldPolynomial) -> FieldPolynomial?
    fails DifferentFields | DivisionByZero {
  claim fails == (@field != modulus.field or modulus.is_zero())
  claim if succeeds and result is some(inverse) { inverse.field == @field }

  divisor = modulus.values_in(@field)
  if divisor.is_empty() { fail DivisionByZero {} }
  FieldPolynomial.of(@field, try @polynomials().inverse_mod(@values, divisor))
}

// Every element is a root of zero, and everything is a factor of it, so neither can be listed.
pub data ZeroPolynomial {}

ZeroPolynomial is Shown {
  fn text(self) -> Text { "the zero polynomial has no list of roots or factors" }
}

pub data Root { element: Element, multiplicity: Int }

// The roots in the polynomial's own field, each once, in the order of their numbers.
pub fn FieldPolynomial.roots(self) -> List<Root> fails ZeroPolynomial {
  claim fails == @is_zero()
  claim if succeeds {
    every root in result { root.element.field == @field }
  }

  if @is_zero() { fail ZeroPolynomial {} }
  roots_of(@polynomials(), @monic().values)
    .map(((root, multiplicity)) => { Root { element: Element.of(@field, root), multiplicity } })
}

pub data Factor { polynomial: FieldPolynomial, multiplicity: Int }

// Returns the leading coefficient and the distinct monic irreducible factors. Those come in order
// of degree, and then of their coefficients' numbers from the highest power down.
pub fn FieldPolynomial.factors(self) -> (Element, List<Factor>) fails ZeroPolynomial {
  claim fails == @is_zero()
  claim if succeeds {
    result.0.field == @field and every factor in result.1 { factor.polynomial.field == @field }
  }

  claim if succeeds { multiplied_out(result.0, result.1) == self }

  if @is_zero() { fail ZeroPolynomial {} }
  leading = Element.of(@field, @values[@degree()])
  factors = factors_of(@polynomials(), @monic().values).map(((values, multiplicity)) => {
    Factor { polynomial: FieldPolynomial.of(@field, values), multiplicity }
  })

  // The search for factors isn't proved, and this costs little beside it.
  if multiplied_out(leading, factors) != self { panic("the factors multiply back") }
  (leading, factors)
}

fn multiplied_out(leading: Element, factors: [Factor]) -> FieldPolynomial {
  var product = FieldPolynomial.of(leading.field, [u32(leading.number())])
  for factor in factors {
    for _ in 0..factor.multiplicity {
      product = factor.polynomial.times(product) catch _ { panic("the factors share a field") }
    }
  }

  product
}
