// Splits a product of different irreducible monic polynomials that all have one degree.

import random
import ./polynomial_ring { PolynomialRing, without_leading_zeros }

// Returns one of the factors. The seed is fixed, so its answer never varies.
internal fn one_factor(polynomials: PolynomialRing, product: [u32], degree: Int) -> List<u32> {
  var rng = random.new(1), factors = copy product
  while factors.size - 1 > degree {
    factors = some_factors(polynomials, factors, degree, edit rng)
  }

  factors
}

// Returns them all, in no particular order.
internal fn every_factor(
  polynomials: PolynomialRing,
  product: [u32],
  degree: Int,
) -> List<List<u32>> {
  var rng = random.new(1), found = List<List<u32>>(), unsplit: List<List<u32>> = [copy product]
  while unsplit.pop() is some(factors) {
    if factors.size - 1 == degree {
      found.push(factors)
    } else if factors.size - 1 > degree {
      part = some_factors(polynomials, factors, degree, edit rng)
      unsplit.push(polynomials.divide(factors, part).0)
      unsplit.push(part)
    }
  }

  found
}

// Returns the roots of a product of linear factors, in no particular order.
internal fn every_root(polynomials: PolynomialRing, product: [u32]) -> List<u32> {
  if not has_many_roots(polynomials.arithmetic.ring.size, product.size - 1) {
    return every_factor(polynomials, product, 1)
      .map(linear => polynomials.arithmetic.negate(linear[0]))
  }

  var roots = List<u32>()
  for x, value in polynomials.every_value(product) {
    if value == 0 { roots.push(u32(x)) }
  }

  roots
}

// Whether trying every element would find this many roots quicker than splitting would. For each
// root, the first takes a step for each element, and the second a few for each root and each bit of
// an element.
fn has_many_roots(field_size: Int, count: Int) -> Bool {
  count >= 2 and 2 * count * field_size.bit_width() >= field_size
}

// Given a product of two or more factors, returns the product of some but not all of them.
// This is the method of Cantor and Zassenhaus.
fn some_factors(
  polynomials: PolynomialRing,
  product: [u32],
  degree: Int,
  edit rng: random.Rng,
) -> List<u32> {
  loop {
    trial = List.filled_by(product.size - 1, _ => u32(rng.below(polynomials.arithmetic.ring.size)))
    part =
      polynomials.gcd(product, splitter(polynomials, without_leading_zeros(trial), product, degree))
    if 1 < part.size < product.size { return part }
  }
}

// Turns a random polynomial into one that each factor of the product divides about half the time.
fn splitter(polynomials: PolynomialRing, trial: [u32], product: [u32], degree: Int) -> List<u32> {
  // Modulo each factor, the power (q^degree - 1) / 2 is 1 if the trial is a nonzero square. That
  // exponent needn't fit in an Int, so it's taken a digit at a time in base q. Each is (q - 1) / 2.
  if polynomials.arithmetic.ring.prime != 2 {
    digit_power = polynomials.power_mod(trial, (polynomials.arithmetic.ring.size - 1) / 2, product)
    var power = digit_power
    for _ in 1..degree {
      shifted = polynomials.power_mod(power, polynomials.arithmetic.ring.size, product)
      power = polynomials.divide(polynomials.multiply(shifted, digit_power), product).1
    }

    return polynomials.subtract(power, [1])
  }

  // In characteristic 2 everything is a square, so this uses the trace, which is 0 or 1.
  var trace = copy trial, term = copy trial
  for _ in 1..polynomials.arithmetic.ring.degree * degree {
    term = polynomials.power_mod(term, 2, product)
    trace = polynomials.add(trace, term)
  }

  trace
}
