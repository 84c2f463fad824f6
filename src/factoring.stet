// Finds a factor of a polynomial over a finite field.

import random
import ./polynomial_ring { PolynomialRing, without_leading_zeros }

// Returns a monic factor of the lowest degree that any has, or none if there's no proper factor.
//
// This is Ben-Or's test. Over a field of q elements, x^(q^d) - x is the product of all the
// irreducible monic polynomials whose degrees divide d, each taken once.
internal fn smallest_factor(ring: PolynomialRing, monic: [u32]) -> List<u32>? {
  minus_x = [0, ring.field.negate(1)]
  var power_of_x: List<u32> = [0, 1]
  for degree in 1..=(monic.size - 1) / 2 {
    power_of_x = ring.power_mod(power_of_x, ring.field.size, monic)
    factors = ring.gcd(monic, ring.add(power_of_x, minus_x))
    if factors.size > 1 { return one_factor(ring, factors, degree) }
  }

  none
}

// Given a product of different irreducible monic polynomials of this degree, returns one of them.
//
// This is the method of Cantor and Zassenhaus. Its seed is fixed, so its answer never varies.
internal fn one_factor(ring: PolynomialRing, product: [u32], degree: Int) -> List<u32> {
  var rng = random.new(1), factors = copy product
  while factors.size - 1 > degree {
    trial = List.filled_by(factors.size - 1, _ => u32(rng.below(ring.field.size)))
    some_factors = ring.gcd(factors, splitter(ring, without_leading_zeros(trial), factors, degree))
    if some_factors.size > 1 { factors = some_factors }
  }

  factors
}

// Turns a random polynomial into one that each factor of the product divides about half the time.
fn splitter(ring: PolynomialRing, trial: [u32], product: [u32], degree: Int) -> List<u32> {
  // Modulo each factor, this power is 1 if the trial is a nonzero square.
  if ring.field.prime != 2 {
    half = (ring.field.size.pow(degree) - 1) / 2
    return ring.add(ring.power_mod(trial, half, product), [ring.field.negate(1)])
  }

  // In characteristic 2 everything is a square, so this uses the trace, which is 0 or 1.
  var trace = copy trial, term = copy trial
  for _ in 1..ring.field.degree * degree {
    term = ring.power_mod(term, 2, product)
    trace = ring.add(trace, term)
  }

  trace
}
