// Finds the factors and roots of a monic polynomial over a finite field.

import ./polynomial_ring { PolynomialRing }
import ./splitting { every_factor, every_root, one_factor }

// Returns a monic factor of the lowest degree that any has, or none if there's no proper factor.
// This is Ben-Or's test.
internal fn lowest_degree_factor(polynomials: PolynomialRing, monic: [u32]) -> List<u32>? {
  var walk = DegreeWalk.new(polynomials, monic)
  while walk.has_room() {
    product = walk.next_product()
    if product.size > 1 { return one_factor(polynomials, product, walk.degree) }
  }

  none
}

// Returns each root with its multiplicity, in the order of their numbers.
internal fn roots_of(polynomials: PolynomialRing, monic: [u32]) -> List<(u32, Int)> {
  var walk = DegreeWalk.new(polynomials, monic), roots = walk.take_roots()
  roots.sort()
  roots
}

// Returns each irreducible monic factor with its multiplicity. They come in order of degree, and
// then of their coefficients from the highest power down.
internal fn factors_of(polynomials: PolynomialRing, monic: [u32]) -> List<(List<u32>, Int)> {
  var walk = DegreeWalk.new(polynomials, monic), found = List<(List<u32>, Int)>()
  for (root, multiplicity) in walk.take_roots() {
    found.push(([polynomials.arithmetic.negate(root), 1], multiplicity))
  }

  while walk.has_room() {
    product = walk.next_product()
    if product.size == 1 { continue }

    walk.rest = polynomials.divide(walk.rest, product).0
    for factor in every_factor(polynomials, product, walk.degree) {
      found.push((factor, 1 + divide_out(polynomials, edit walk.rest, factor)))
    }
  }

  if walk.rest.size > 1 { found.push((walk.rest, 1)) }
  found.sort_by(((factor, _)) => (factor.size, factor.reversed()))
  found
}

// Goes through a polynomial's factors a degree at a time, from the lowest.
type DegreeWalk {
  polynomials: PolynomialRing,
  rest: List<u32>,        // What's left of the polynomial.
  degree: Int,            // The last degree that was looked at.
  power_of_x: List<u32>,  // In a field of q elements this is x^(q^degree), modulo the rest.
}

fn DegreeWalk.new(polynomials: PolynomialRing, monic: [u32]) -> DegreeWalk {
  DegreeWalk { polynomials, rest: copy monic, degree: 0, power_of_x: [0, 1] }
}

// Whether the rest could hold two factors of the next degree. If not, it's irreducible or one.
fn DegreeWalk.has_room(self) -> Bool { @rest.size - 1 >= 2 * (@degree + 1) }

// Moves on a degree, and returns the product of the rest's different factors of that degree. Those
// of lower degrees have to be gone, since x^(q^degree) - x is the product of all the irreducible
// monic polynomials whose degrees divide this one.
fn DegreeWalk.next_product(edit self) -> List<u32> {
  @degree += 1
  @power_of_x = @polynomials.power_mod(@power_of_x, @polynomials.arithmetic.ring.size, @rest)
  @polynomials.gcd(@rest, @polynomials.subtract(@power_of_x, [0, 1]))
}

// This is the walk's first step. It takes out the linear factors, and returns their roots with
// their multiplicities.
fn DegreeWalk.take_roots(edit self) -> List<(u32, Int)> {
  arithmetic = @polynomials.arithmetic
  var roots = List<(u32, Int)>()
  if @has_room() {
    product = @next_product()
    if product.size > 1 { @rest = @polynomials.divide(@rest, product).0 }
    for root in every_root(@polynomials, product) {
      roots.push((root, 1 + divide_out(@polynomials, edit @rest, [arithmetic.negate(root), 1])))
    }
  } else if @rest is [constant, _] {
    roots.push((arithmetic.negate(constant), 1))
    @rest = [1]
  }

  roots
}

// Divides by the factor for as long as that leaves no remainder, and returns how many times it did.
fn divide_out(polynomials: PolynomialRing, edit polynomial: List<u32>, factor: [u32]) -> Int {
  var count = 0
  loop {
    (quotient, remainder) = polynomials.divide(polynomial, factor)
    if not remainder.is_empty() { return count }
    polynomial = quotient
    count += 1
  }
}
