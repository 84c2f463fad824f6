// Searches for primitive elements, whose powers reach every nonzero value, and for polynomials that
// have one as a root.

import ./generators { generates, factors_decide }
import ./integers { Modulus, are_prime_factors, prime_factors }
import ./ring { Ring }

// Returns the primitive element with the smallest number. The ring has to be a field.
internal fn first_generator(ring: Ring) -> u32 {
  claim generates(ring.model(), result)

  factors = prime_factors(ring.size - 1)

  // A constant's powers are all constants.
  start = if ring.degree == 1 { 1 } else { ring.prime }
  for candidate in start..ring.size {
    if is_primitive(ring, u32(candidate), factors) { return u32(candidate) }
  }

  panic("every finite field has a primitive element")
}

// Returns the field of this size whose modulus has the first generator as a root. If there are
// several, it's the one whose modulus has the smallest number.
internal fn primitive_ring(prime: Modulus, degree: Int) -> Ring {
  if degree == 1 {
    integers = Ring.new(prime, 1, 0)
    return Ring.new(prime, 1, integers.negate(first_generator(integers)))
  }

  size = prime.pow(degree)
  factors = prime_factors(size - 1)

  // This skips each x^degree + c, where x^degree is a constant and so x repeats too soon.
  for tail in prime..size {
    ring = Ring.new(prime, degree, u32(tail))
    x = u32(prime)
    if is_primitive(ring, x, factors) { return ring }
  }

  panic("every degree has a primitive polynomial")
}

// Whether the candidate has as many different powers as the ring has nonzero values, given the
// prime factors of that count. If so, each of those values has an inverse, so the ring is a field.
internal fn is_primitive(ring: Ring, candidate: u32, factors: [Int]) -> Bool {
  claim if candidate < ring.size and are_prime_factors(factors, ring.size - 1) {
    result == generates(ring.model(), candidate)
  }

  proof factors_decide(ring.model(), candidate, factors)
  count = ring.size - 1
  ring.power(candidate, count) == 1
    and factors.all(factor => ring.power(candidate, count / factor) != 1)
}
