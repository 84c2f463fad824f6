// Finds the factors of a polynomial over a finite field.

import random
import ./polynomial_ring { PolynomialRing, without_leading_zeros }

// Returns a monic factor of the lowest degree that any has, or none if there's no proper factor.
//
// This is Ben-Or's test. Over a field of q elements, x^(q^d) - x is the product of all the
// irreducible monic polynomials whose degrees divide d, each taken once.
internal fn smallest_factor(polynomials: PolynomialRing, monic: [u32]) -> List<u32>? {
  minus_x = [0, polynomials.arithmetic.negate(1)]
  var power_of_x: List<u32> = [0, 1]
  for degree in 1..=(monic.size - 1) / 2 {
    power_of_x = polynomials.power_mod(power_of_x, polynomials.arithmetic.ring.size, monic)
    factors = polynomials.gcd(monic, polynomials.add(power_of_x, minus_x))
    if factors.size > 1 { return one_factor(polynomials, factors, degree) }
  }

  none
}

// Returns each irreducible monic factor up to this degree, with how many times it divides. They
// come in order of degree, and then of their coefficients from the highest power down.
//
// This takes out one degree at a time, as `smallest_factor` finds them. Every copy of a factor goes
// at once, so no lower degree is left to show up in a later step.
internal fn factors_up_to(
  polynomials: PolynomialRing,
  monic: [u32],
  top_degree: Int,
) -> List<(List<u32>, Int)> {
  var found = List<(List<u32>, Int)>(), rest = copy monic, power_of_x: List<u32> = [0, 1]
  for degree in 1..=top_degree {
    // What's left has no room for two factors.
    if rest.size - 1 < 2 * degree {
      if 1 <= rest.size - 1 <= top_degree { found.push((rest, 1)) }
      break
    }

    power_of_x = polynomials.power_mod(power_of_x, polynomials.arithmetic.ring.size, rest)
    product = polynomials.gcd(rest, polynomials.subtract(power_of_x, [0, 1]))
    if product.size == 1 { continue }

    // One copy of every factor goes first, which leaves less to divide by each.
    rest = polynomials.divide(rest, product).0
    for factor in every_factor(polynomials, product, degree) {
      found.push((factor, 1 + divide_out(polynomials, edit rest, factor)))
    }
  }

  found
}

// Divides by the factor for as long as that leaves no remainder, and returns how many times it did.
fn divide_out(polynomials: PolynomialRing, edit polynomial: List<u32>, factor: [u32]) -> Int {
  var count = 0
  loop {
    (quotient, remainder) = polynomials.divide(polynomial, factor)
    if not remainder.is_empty() { return count }
    polynomial = quotient
    count += 1
  }
}

// Given a product of different irreducible monic polynomials of this degree, returns one of them.
// The seed is fixed, so its answer never varies.
internal fn one_factor(polynomials: PolynomialRing, product: [u32], degree: Int) -> List<u32> {
  var rng = random.new(1), factors = copy product
  while factors.size - 1 > degree {
    factors = some_factors(polynomials, factors, degree, edit rng)
  }

  factors
}

// The same, but returns them all in order.
fn every_factor(polynomials: PolynomialRing, product: [u32], degree: Int) -> List<List<u32>> {
  if degree == 1 and has_many_roots(polynomials, product) {
    return linear_factors(polynomials, product)
  }

  var rng = random.new(1), found = List<List<u32>>(), unsplit: List<List<u32>> = [copy product]
  while unsplit.pop() is some(factors) {
    if factors.size - 1 == degree {
      found.push(factors)
    } else if factors.size - 1 > degree {
      part = some_factors(polynomials, factors, degree, edit rng)
      unsplit.push(polynomials.divide(factors, part).0)
      unsplit.push(part)
    }
  }

  found.sorted_by(factor => factor.reversed())
}

// Whether trying every element would be quicker than splitting this product of linear factors. For
// each root, the first takes a step for each element, and the second a few for each root and each
// bit of an element.
fn has_many_roots(polynomials: PolynomialRing, product: [u32]) -> Bool {
  count = product.size - 1
  count >= 2
    and 2 * count * polynomials.arithmetic.ring.size.bit_width() >= polynomials.arithmetic.ring.size
}

// Finds them in order, by trying every element.
fn linear_factors(polynomials: PolynomialRing, polynomial: [u32]) -> List<List<u32>> {
  var found = List<List<u32>>()
  for root, value in polynomials.every_value(polynomial) {
    if value == 0 { found.push([polynomials.arithmetic.negate(u32(root)), 1]) }
  }

  found.sorted()
}

// Given a product of two or more such polynomials, returns the product of some but not all of them.
// This is the method of Cantor and Zassenhaus.
fn some_factors(
  polynomials: PolynomialRing,
  product: [u32],
  degree: Int,
  edit rng: random.Rng,
) -> List<u32> {
  loop {
    trial = List.filled_by(product.size - 1, _ => u32(rng.below(polynomials.arithmetic.ring.size)))
    part =
      polynomials.gcd(product, splitter(polynomials, without_leading_zeros(trial), product, degree))
    if 1 < part.size < product.size { return part }
  }
}

// Turns a random polynomial into one that each factor of the product divides about half the time.
fn splitter(polynomials: PolynomialRing, trial: [u32], product: [u32], degree: Int) -> List<u32> {
  // Modulo each factor, the power (q^degree - 1) / 2 is 1 if the trial is a nonzero square. That
  // exponent needn't fit in an Int, so it's taken a digit at a time in base q. Each is (q - 1) / 2.
  if polynomials.arithmetic.ring.prime != 2 {
    digit_power = polynomials.power_mod(trial, (polynomials.arithmetic.ring.size - 1) / 2, product)
    var power = digit_power
    for _ in 1..degree {
      shifted = polynomials.power_mod(power, polynomials.arithmetic.ring.size, product)
      power = polynomials.divide(polynomials.multiply(shifted, digit_power), product).1
    }

    return polynomials.subtract(power, [1])
  }

  // In characteristic 2 everything is a square, so this uses the trace, which is 0 or 1.
  var trace = copy trial, term = copy trial
  for _ in 1..polynomials.arithmetic.ring.degree * degree {
    term = polynomials.power_mod(term, 2, product)
    trace = polynomials.add(trace, term)
  }

  trace
}
