// A slow and obvious model of polynomials over a field. It does all its arithmetic on elements.

import finitefield { Element, FieldPolynomial }

fn coefficient(a: FieldPolynomial, power: Int) -> Element {
  a.coefficients().get(power) else a.field.zero()
}

pub fn sum(a: FieldPolynomial, b: FieldPolynomial) -> FieldPolynomial {
  var coefficients = List<Element>()
  for power in 0..=max(a.degree(), b.degree()) {
    coefficients.push(coefficient(a, power).plus(coefficient(b, power)))
  }

  FieldPolynomial.new(a.field, coefficients)
}

pub fn product(a: FieldPolynomial, b: FieldPolynomial) -> FieldPolynomial {
  var coefficients = List.filled(a.degree() + b.degree() + 2, a.field.zero())
  for i, left in a.coefficients() {
    for j, right in b.coefficients() {
      coefficients[i + j] = coefficients[i + j].plus(left.times(right))
    }
  }

  FieldPolynomial.new(a.field, coefficients)
}

pub fn value(a: FieldPolynomial, x: Element) -> Element {
  var total = x.field.zero()
  for power, term in a.coefficients() { total = total.plus(term.times(x.power(power))) }
  total
}

// Adds each coefficient up as many times as its power.
pub fn derivative(a: FieldPolynomial) -> FieldPolynomial {
  var coefficients = List<Element>()
  for power in 1..=a.degree() {
    var total = a.field.zero()
    for _ in 0..power { total = total.plus(coefficient(a, power)) }
    coefficients.push(total)
  }

  FieldPolynomial.new(a.field, coefficients)
}
