// Polynomials over GF(2) modulo a fixed one, with a bit for each coefficient.

internal type BinaryDegree = Int where 1 <= it <= 32

internal type BinaryRing {
  degree: BinaryDegree,
  tail: u32,             // The modulus without its leading term.
  reciprocal_tail: u32,  // The same for x^(2 * degree) divided by the modulus.
}

internal fn BinaryRing.new(degree: BinaryDegree, tail: u32) -> BinaryRing {
  require tail < 1 << degree

  // This is long division, starting from what the quotient's leading term leaves.
  modulus = (u64(1) << degree) | tail
  var rest = u64(tail), quotient: u32 = 0
  for place in reverse 0..degree {
    rest <<= 1
    if rest >> degree != 0 {
      rest ^= modulus
      quotient |= u32(1) << place
    }
  }

  BinaryRing { degree, tail, reciprocal_tail: quotient }
}

// Barrett reduction finds the quotient with one more product. For polynomials it's exact.
internal fn BinaryRing.multiply(self, a: u32, b: u32) -> u32 {
  product = carryless_product(a, b)
  high = u32(product >> @degree)
  quotient = high ^ u32(carryless_product(high, @reciprocal_tail) >> @degree)
  low_bits = (u64(1) << @degree) - 1
  u32((product ^ carryless_product(quotient, @tail)) & low_bits)
}

// Multiplies two polynomials by integer multiplication. Each factor is split into four parts that
// have every fourth bit, which leaves room for the carries, and the masks then drop them.
inline fn carryless_product(a: u32, b: u32) -> u64 {
  lane: u64 = 0x1111_1111_1111_1111
  var product: u64 = 0
  for place in 0..4 {
    var column: u64 = 0
    for i in 0..4 {
      column ^= (u64(a) & (lane << i)) * (u64(b) & (lane << ((place + 4 - i) % 4)))
    }

    product |= column & (lane << place)
  }

  product
}
