// Polynomials over GF(2) modulo a fixed one, with a bit for each coefficient.

import ./carryless { carryless, carryless_product, carryless_step }
import ./laws { product_by_horner, times_zero }
import ./model { Model, agree_through, same_polynomial, sum_at }

part proofs/binary_ring

internal type BinaryDegree = Int where 1 <= it <= 32

internal type BinaryRing {
  degree: BinaryDegree,
  tail: u32,             // The modulus without its leading term.
  reciprocal_tail: u32,  // The same for x^(2 * degree) divided by the modulus.
}
  claim @tail < 1 << @degree and is_quotient_from(@degree, @tail, @reciprocal_tail, 0)

internal spec fn BinaryRing.model(self) -> Model {
  Model { prime: 2, degree: @degree, tail: @tail }
}

internal fn BinaryRing.new(degree: BinaryDegree, tail: u32) -> BinaryRing {
  require tail < 1 << degree

  claim result.model() == Model { prime: 2, degree, tail }

  // This is long division, starting from what the quotient's leading term leaves.
  modulus = (u64(1) << degree) | tail
  var rest = u64(tail), quotient: u32 = 0
  for place in reverse 0..degree {
    // Each pass divides the next power of x, and finds one more bit of the quotient.
    invariant rest == wrapped_power(degree, tail, degree - place)
      and is_quotient_from(degree, tail, quotient, place)

    proof division_step(degree, tail, rest, quotient, place)
    rest <<= 1
    if rest >> degree != 0 {
      rest ^= modulus
      quotient |= u32(1) << place
    }
  }

  BinaryRing { degree, tail, reciprocal_tail: quotient }
}

internal fn BinaryRing.add(self, a: u32, b: u32) -> u32 {
  claim if @model().has(a) and @model().has(b) { result == @model().sum(a, b) }

  proof if @model().has(a) and @model().has(b) { xor_is_sum(self, a, b) }
  a ^ b
}

// Barrett reduction finds the quotient with one more product. For polynomials it's exact.
internal fn BinaryRing.multiply(self, a: u32, b: u32) -> u32 {
  claim if @model().has(a) and @model().has(b) { result == @model().product(a, b) }

  proof if @model().has(a) and @model().has(b) { reduced_product(self, a, b) }
  product = carryless_product(a, b)
  high = u32(product >> @degree)
  quotient = high ^ u32(carryless_product(high, @reciprocal_tail) >> @degree)
  low_bits = (u64(1) << @degree) - 1
  u32((product ^ carryless_product(quotient, @tail)) & low_bits)
}

// Returns none if `a` shares a factor with the modulus. This is the extended Euclidean algorithm,
// which here cancels one leading term in each step.
internal fn BinaryRing.inverse(self, a: u32) -> u32? {
  // Each remainder is equal to its weight times `a`.
  var remainder = u64(a), weight: u64 = 1
  var other_remainder = (u64(1) << @degree) | @tail, other_weight: u64 = 0
  while remainder > 1 {
    if remainder < other_remainder {
      swap(edit remainder, edit other_remainder)
      swap(edit weight, edit other_weight)
    }

    shift = remainder.bit_width() - other_remainder.bit_width()
    remainder ^= other_remainder << shift
    weight ^= other_weight << shift
  }

  if remainder == 1 { u32(weight) } else { none }
}
