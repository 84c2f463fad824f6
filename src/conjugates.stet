// An element's conjugates, which are the roots of its minimal polynomial.

import ./arithmetic { Arithmetic }
import ./polynomial_ring { PolynomialRing }

// Returns the conjugates over the subfield of this size, starting with the element itself.
internal fn conjugates(arithmetic: Arithmetic, a: u32, subfield_size: Int) -> List<u32> {
  var found: List<u32> = [a]
  if a == 0 { return found }

  var next = arithmetic.power(a, subfield_size)
  while next != a {
    found.push(next)
    next = arithmetic.power(next, subfield_size)
  }

  found
}

// Returns the monic polynomial of the lowest degree that has `a` as a root, and whose coefficients
// are in the subfield of this size. They're numbered as the larger field numbers them.
internal fn minimal_polynomial(arithmetic: Arithmetic, a: u32, subfield_size: Int) -> List<u32> {
  PolynomialRing.new(arithmetic).from_roots(conjugates(arithmetic, a, subfield_size))
}
