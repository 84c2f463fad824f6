// What sums and products are meant to be. Only claims use this, and it's never compiled.

import ./digits { digit, digits_decide, next_digit }

part proofs/model

// Polynomials over GF(prime) modulo x^degree + tail. Each polynomial, including the tail, is named
// by the number whose digits in base prime are its coefficients.
internal spec data Model { prime: Int, degree: Int, tail: Int }
  where prime >= 2, degree >= 1, tail >= 0

internal spec fn Model.has(self, a: Int) -> Bool { 0 <= a < @prime.power(@degree) }

// The coefficient of x^place in `a`.
internal spec fn Model.at(self, a: Int, place: Int) -> Int { digit(max(a, 0), @prime, place) }

internal spec fn Model.coefficients(self, a: Int) -> [Int] {
  opaque

  claim result.size == @degree
  claim every place in 0..@degree { result[place] == @at(a, place) }

  range_list(0, @degree).map(place => @at(a, place))
}

// The number of the polynomial that has these coefficients, once they're reduced by the prime.
spec fn Model.number(self, coefficients: [Int]) -> Int {
  opaque

  claim 0 <= result < @prime.power(coefficients.size)

  if coefficients.is_empty() { return 0 }
  coefficients[0].floor_mod(@prime) + @prime * @number(coefficients[1..])
}

internal spec fn Model.sum(self, a: Int, b: Int) -> Int {
  opaque

  claim @has(result)

  @number(range_list(0, @degree).map(place => @at(a, place) + @at(b, place)))
}

internal spec fn Model.negation(self, a: Int) -> Int {
  opaque

  claim @has(result)

  @number(range_list(0, @degree).map(place => -@at(a, place)))
}

// The coefficient of x^place in b * x^shift. Multiplying by x moves each term up one place, and the
// one that reaches x^degree is replaced by that multiple of the negated tail.
internal spec fn Model.shifted(self, b: Int, shift: Int, place: Int) -> Int {
  opaque

  decreases shift

  if place < 0 { return 0 }
  if shift <= 0 { return @at(b, place) }
  @shifted(b, shift - 1, place - 1) - @shifted(b, shift - 1, @degree - 1) * @at(@tail, place)
}

// The coefficient of x^place in a * b * x^shift, using just this many of a's terms.
internal spec fn Model.terms(self, a: [Int], count: Int, b: Int, shift: Int, place: Int) -> Int {
  opaque

  require count <= a.size
  decreases count

  if count <= 0 { return 0 }
  last = count - 1
  @terms(a, last, b, shift, place) + a[last] * @shifted(b, shift + last, place)
}

internal spec fn Model.product(self, a: Int, b: Int) -> Int {
  opaque

  claim @has(result)

  @number(range_list(0, @degree).map(place => @terms(@coefficients(a), @degree, b, 0, place)))
}

internal spec fn Model.power(self, base: Int, exponent: Int) -> Int {
  opaque

  decreases exponent

  claim @has(result)
  claim if exponent == 0 { result == 1 }

  if exponent <= 0 { 1 } else { @product(@power(base, exponent - 1), base) }
}

// The value at x of the polynomial that has these integer coefficients, constant term first.
internal spec fn Model.value(self, coefficients: [Int], x: Int) -> Int {
  if coefficients.is_empty() { return 0 }
  @sum(@product(@value(coefficients[1..], x), x), coefficients[0].floor_mod(@prime))
}
