// A slow and obvious model of polynomial arithmetic, which shares no code with the package.
// A polynomial is a list of coefficients that starts with the constant term.

// Polynomials over GF(prime) modulo a monic one, each named by its digits in base prime.
pub data Plain { prime: Int, modulus: List<Int> }

pub fn Plain.add(self, a: Int, b: Int) -> Int {
  left = digits(a, @prime, @modulus.size)
  right = digits(b, @prime, @modulus.size)
  number(List.filled_by(@modulus.size, i => (left[i] + right[i]) % @prime), @prime)
}

pub fn Plain.multiply(self, a: Int, b: Int) -> Int {
  whole = product(digits(a, @prime, @modulus.size), digits(b, @prime, @modulus.size), @prime)
  number(remainder(whole, @modulus, @prime), @prime)
}

pub fn Plain.power(self, base: Int, exponent: Int) -> Int {
  if exponent == 0 { return 1 }
  half = @power(base, exponent / 2)
  @multiply(@multiply(half, half), if exponent % 2 == 1 { base } else { 1 })
}

// The least positive exponent that takes a nonzero element of a field to one. It has to divide the
// number of nonzero elements, so this tries each divisor of that.
pub fn Plain.order(self, a: Int) -> Int? {
  period = @prime.pow(@modulus.size - 1) - 1
  var divisors = List<Int>()
  for low in 1..=period.isqrt() {
    if period % low == 0 { divisors.extend([low, period / low]) }
  }

  divisors.sorted().first_where(divisor => @power(a, divisor) == 1)
}

pub fn digits(n: Int, base: Int, count: Int) -> List<Int> {
  var found = List<Int>(), rest = n
  for _ in 0..count {
    found.push(rest % base)
    rest /= base
  }

  found
}

pub fn number(coefficients: [Int], base: Int) -> Int {
  var total = 0
  for coefficient in reverse coefficients { total = total * base + coefficient }
  total
}

// The monic polynomial of this degree whose lower terms have this number.
pub fn monic(prime: Int, degree: Int, tail: Int) -> List<Int> { digits(tail, prime, degree) + [1] }

pub fn product(a: [Int], b: [Int], prime: Int) -> List<Int> {
  var out = List.filled(a.size + b.size - 1, 0)
  for i, x in a {
    for j, y in b { out[i + j] = Int((i128(x) * y + out[i + j]) % prime) }
  }

  out
}

// The divisor has to be monic.
pub fn remainder(a: [Int], divisor: [Int], prime: Int) -> List<Int> {
  var rest = copy a
  while rest.size >= divisor.size {
    lead = rest[rest.size - 1]
    shift = rest.size - divisor.size
    for i, d in divisor {
      rest[shift + i] = Int((i128(prime - lead) * d + rest[shift + i]) % prime)
    }

    _ = rest.pop()
  }

  rest
}

// Primes and degrees that reach each way of multiplying, at its smallest and largest.
pub const shapes: List<(Int, Int)> = [
  (2, 1),
  (3, 1),
  (257, 1),
  (65_521, 1),
  (65_537, 1),
  (4_294_967_291, 1),
  (2, 2),
  (2, 8),
  (2, 17),
  (2, 31),
  (2, 32),
  (3, 2),
  (5, 3),
  (3, 11),
  (3, 20),
  (7, 11),
  (1621, 3),
  (65_521, 2),
]
