// Polynomials over GF(p) modulo a fixed one, for an odd p. Each is held as a number whose digits in
// base p are its coefficients.

// Both limits follow from a field's greatest size, since 3^21 and 65,536^2 reach it.
const max_degree = 20

internal type OddDegree = Int where 2 <= it <= max_degree
internal type OddPrime = Int where 3 <= it < 1 << 16

type Digits = [u16; max_degree]

internal type OddRing {
  prime: OddPrime,
  degree: OddDegree,
  reciprocal: u64,  // 2^64 divided by the prime, rounded up.
  wrapped: Digits,  // What x^degree is equal to, which is the negated tail of the modulus.
}

// The tail is the number of the modulus without its leading term.
internal fn OddRing.new(prime: OddPrime, degree: OddDegree, tail: u32) -> OddRing {
  reciprocal = u64.max_value() / u64(prime) + 1
  ring = OddRing { prime, degree, reciprocal, wrapped: [0; max_degree] }
  OddRing { ..ring, wrapped: ring.digits(ring.negate(tail)) }
}

internal fn OddRing.add(self, a: u32, b: u32) -> u32 {
  left = @digits(a)
  right = @digits(b)
  @number(place => u64(left[place]) + right[place])
}

internal fn OddRing.negate(self, a: u32) -> u32 {
  digits = @digits(a)
  @number(place => u64(@prime) - digits[place])
}

internal fn OddRing.multiply(self, a: u32, b: u32) -> u32 {
  left = @digits(a)
  right = @digits(b)

  // A column sums fewer than 40 products below 2^32, so it's only reduced when it's needed.
  var columns = [u64(0); 2 * max_degree]
  for i in 0..@degree {
    for j in 0..@degree { columns[i + j] += u64(left[i]) * right[j] }
  }

  for i in reverse 0..@degree - 1 {
    (_, excess) = @divide(columns[i + @degree])
    for j in 0..@degree { columns[i + j] += excess * @wrapped[j] }
  }

  @number(place => columns[place])
}

inline fn OddRing.digits(self, number: u32) -> Digits {
  var digits = [u16(0); max_degree], rest = u64(number)
  for place in 0..@degree {
    (quotient, digit) = @divide(rest)
    digits[place] = u16(digit)
    rest = quotient
  }

  digits
}

// Returns the number that has these coefficients, once they're reduced modulo the prime.
inline fn OddRing.number(self, coefficient: fn(Int) -> u64) -> u32 {
  var number: u64 = 0
  for place in reverse 0..@degree {
    number = number * u64(@prime) + @divide(coefficient(place)).1
  }

  u32(number)
}

// Returns the quotient and remainder by the prime, without a division instruction. The reciprocal
// is exact as long as n times the prime is below 2^64.
inline fn OddRing.divide(self, n: u64) -> (u64, u64) {
  require n < 1 << 48

  quotient = n.mul_high(@reciprocal)
  (quotient, n - quotient * u64(@prime))
}
