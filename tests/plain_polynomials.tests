// A slow and obvious model of polynomials over a field. It does all its arithmetic on elements.

import finitefield { Element, Factor, Field, FieldPolynomial }
import ./plain { digits }
import ./samples { over }

fn coefficient(a: FieldPolynomial, power: Int) -> Element {
  a.coefficients().get(power) else a.field.zero()
}

pub fn sum(a: FieldPolynomial, b: FieldPolynomial) -> FieldPolynomial {
  var coefficients = List<Element>()
  for power in 0..=max(a.degree(), b.degree()) {
    coefficients.push(coefficient(a, power).plus(coefficient(b, power)))
  }

  FieldPolynomial.new(a.field, coefficients)
}

pub fn product(a: FieldPolynomial, b: FieldPolynomial) -> FieldPolynomial {
  var coefficients = List.filled(a.degree() + b.degree() + 2, a.field.zero())
  for i, left in a.coefficients() {
    for j, right in b.coefficients() {
      coefficients[i + j] = coefficients[i + j].plus(left.times(right))
    }
  }

  FieldPolynomial.new(a.field, coefficients)
}

pub fn value(a: FieldPolynomial, x: Element) -> Element {
  var total = x.field.zero()
  for power, term in a.coefficients() { total = total.plus(term.times(x.power(power))) }
  total
}

// Adds each coefficient up as many times as its power.
pub fn derivative(a: FieldPolynomial) -> FieldPolynomial {
  var coefficients = List<Element>()
  for power in 1..=a.degree() {
    var total = a.field.zero()
    for _ in 0..power { total = total.plus(coefficient(a, power)) }
    coefficients.push(total)
  }

  FieldPolynomial.new(a.field, coefficients)
}

// Takes away a multiple of the divisor that cancels the leading term, for as long as there's one.
pub fn remainder(a: FieldPolynomial, divisor: FieldPolynomial) -> FieldPolynomial {
  var rest = a
  while rest.degree() >= divisor.degree() {
    ratio = coefficient(rest, rest.degree()).divided_by(coefficient(divisor, divisor.degree()))
    term = List.filled(rest.degree() - divisor.degree(), a.field.zero()) + [ratio.negated()]
    rest = sum(rest, product(FieldPolynomial.new(a.field, term), divisor))
  }

  rest
}

pub fn divides(divisor: FieldPolynomial, a: FieldPolynomial) -> Bool {
  remainder(a, divisor).is_zero()
}

pub fn is_monic(a: FieldPolynomial) -> Bool { coefficient(a, a.degree()).is_one() }

// Every polynomial whose degree is below the limit, by degree and then from the highest power down.
pub fn all_below(field: Field, limit: Int) -> List<FieldPolynomial> {
  List.filled_by(field.size().pow(limit), n => over(field, digits(n, field.size(), limit)))
}

pub fn multiplied_out(leading: Element, factors: [Factor]) -> FieldPolynomial {
  var whole = FieldPolynomial.new(leading.field, [leading])
  for factor in factors {
    for _ in 0..factor.multiplicity { whole = product(whole, factor.polynomial) }
  }

  whole
}

// The highest power of a polynomial that divides a nonzero one.
pub fn multiplicity(factor: FieldPolynomial, a: FieldPolynomial) -> Int {
  var count = 0, power = factor
  while divides(power, a) {
    count += 1
    power = product(power, factor)
  }

  count
}

// Every irreducible monic polynomial whose degree is below the limit, in order, found by a sieve.
pub fn irreducibles_below(field: Field, limit: Int) -> List<FieldPolynomial> {
  var found = List<FieldPolynomial>()
  for a in all_below(field, limit) {
    if a.degree() >= 1 and is_monic(a) and not found.any(factor => divides(factor, a)) {
      found.push(a)
    }
  }

  found
}
