// Finds the factors and roots of a monic polynomial over a finite field.

import ./polynomial_ring { PolynomialRing }
import ./splitting { every_factor, every_root, one_factor }

// Returns a monic factor of the lowest degree that any has, or none if there's no proper factor.
// This is Ben-Or's test.
internal fn lowest_degree_factor(polynomials: PolynomialRing, monic: [u32]) -> List<u32>? {
  var walk = DegreeWalk.new(polynomials, monic)
  while walk.has_room() {
    product = walk.next_product()
    if product.size > 1 { return one_factor(polynomials, product, walk.degree) }
  }

  none
}

// Returns each root with its multiplicity, in the order of their numbers.
internal fn roots_of(polynomials: PolynomialRing, monic: [u32]) -> List<(u32, Int)> {
  if monic is [constant, _] { return [(polynomials.arithmetic.negate(constant), 1)] }

  var walk = DegreeWalk.new(polynomials, monic), roots = walk.take_roots()
  roots.sort()
  roots
}

// Returns each irreducible monic factor with its multiplicity. They come in order of degree, and
// then of their coefficients from the highest power down.
internal fn factors_of(polynomials: PolynomialRing, monic: [u32]) -> List<(List<u32>, Int)> {
  var walk = DegreeWalk.new(polynomials, monic), found = List<(List<u32>, Int)>()
  for (root, multiplicity) in walk.take_roots() {
    found.push(([polynomials.arithmetic.negate(root), 1], multiplicity))
  }

  while walk.has_room() {
    for (product, multiplicity) in walk.take_next_degree() {
      for factor in every_factor(polynomials, product, walk.degree) {
        found.push((factor, multiplicity))
      }
    }
  }

  if walk.rest.size > 1 { found.push((walk.rest, walk.copies)) }
  found.sort_by(((factor, _)) => (factor.size, factor.reversed()))
  found
}

// Goes through a polynomial's factors a degree at a time, from the lowest.
type DegreeWalk {
  polynomials: PolynomialRing,
  // What's left of the polynomial is the rest, to the power of `copies`.
  rest: List<u32>,
  copies: Int,
  degree: Int,            // The last degree that was looked at.
  power_of_x: List<u32>,  // In a field of q elements this is x^(q^degree), modulo the rest.
}

fn DegreeWalk.new(polynomials: PolynomialRing, monic: [u32]) -> DegreeWalk {
  DegreeWalk { polynomials, rest: copy monic, copies: 1, degree: 0, power_of_x: [0, 1] }
}

// Whether the rest could hold two factors of the next degree. If not, it's irreducible or one.
fn DegreeWalk.has_room(self) -> Bool { @rest.size - 1 >= 2 * (@degree + 1) }

// Moves on a degree, and returns the product of the rest's different factors of that degree. Those
// of lower degrees have to be gone, since x^(q^degree) - x is the product of all the irreducible
// monic polynomials whose degrees divide this one.
fn DegreeWalk.next_product(edit self) -> List<u32> {
  @degree += 1
  @power_of_x = @polynomials.power_mod(@power_of_x, @polynomials.arithmetic.ring.size, @rest)
  @polynomials.gcd(@rest, @polynomials.subtract(@power_of_x, [0, 1]))
}

// Moves on a degree, and takes out its factors. Returns each multiplicity that any of them has,
// with the product of those that have it.
//
// One division takes a copy of every factor that's still there, so the number of divisions goes by
// the highest multiplicity, and not by the number of factors.
fn DegreeWalk.take_next_degree(edit self) -> List<(List<u32>, Int)> {
  var found = List<(List<u32>, Int)>(), product = @next_product(), multiplicity = 0
  while product.size > 1 {
    (quotient, remainder) = @polynomials.divide(@rest, product)
    if remainder.is_empty() {
      multiplicity += @copies
      @rest = quotient
      @shorten_rest()
    } else {
      still_there = @polynomials.gcd(product, remainder)
      found.push((@polynomials.divide(product, still_there).0, multiplicity))
      product = still_there
    }
  }

  found
}

// A polynomial in x^p, where p is the prime, is the pth power of a shorter one. Working on that one
// saves most of the divisions when all the factors repeat many times.
fn DegreeWalk.shorten_rest(edit self) {
  while @rest.size > 1 and @polynomials.prime_root(@rest) is some(root) {
    @rest = root
    @copies *= @polynomials.arithmetic.ring.prime
  }
}

// This is the walk's first step. If there's room, it takes out the linear factors, and returns
// their roots with their multiplicities.
fn DegreeWalk.take_roots(edit self) -> List<(u32, Int)> {
  var roots = List<(u32, Int)>()
  if not @has_room() { return roots }

  for (product, multiplicity) in @take_next_degree() {
    for root in every_root(@polynomials, product) { roots.push((root, multiplicity)) }
  }

  roots
}
