// What the arithmetic of polynomials over a field is meant to be. Only claims use this.
//
// A polynomial is the list of its coefficients' numbers, starting with the constant term.

import ./model { Model }

internal spec fn is_over(m: Model, a: [u32]) -> Bool {
  every value in a { m.has(value) }
}

// The coefficient of x^power, for any power.
internal spec fn term(a: [u32], power: Int) -> Int {
  if 0 <= power < a.size { a[power] } else { 0 }
}

// The coefficient of x^power in a * b, using just a's terms from x^lowest up.
internal spec fn product_term(m: Model, a: [u32], lowest: Int, b: [u32], power: Int) -> Int {
  opaque

  decreases a.size - lowest

  claim m.has(result)

  if lowest >= a.size { return 0 }
  m.sum(
    product_term(m, a, lowest + 1, b, power),
    m.product(term(b, power - lowest), term(a, lowest)),
  )
}

// The sum of a's terms from x^lowest up, at this x.
internal spec fn value_from(m: Model, a: [u32], lowest: Int, x: Int) -> Int {
  opaque

  decreases a.size - lowest

  claim m.has(result)

  if lowest >= a.size { return 0 }
  m.sum(m.product(term(a, lowest), m.power(x, lowest)), value_from(m, a, lowest + 1, x))
}

// Whether the quotient times the divisor, plus the remainder, is `a`.
internal spec fn is_division(
  m: Model,
  a: [u32],
  divisor: [u32],
  quotient: [u32],
  remainder: [u32],
) -> Bool {
  every power: Int {
    m.sum(product_term(m, quotient, 0, divisor, power), term(remainder, power)) == term(a, power)
  }
}
