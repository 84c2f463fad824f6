// The number theory that fields are built on: primes, and arithmetic modulo a whole number.

// The most elements that a field can have. It lets an element's number fit in a u32, and the
// product of two such numbers in a u64.
internal const max_size = 1 << 32

// The size of a field or of one of its groups, which is what integers are reduced by.
internal type Modulus = Int where 1 <= it <= max_size

internal fn is_prime(n: Int) -> Bool {
  claim result == (n >= 2 and every divisor in 2..n { n % divisor != 0 })

  n >= 2 and least_divisor(n) == n
}

// Returns the least divisor of n other than 1, which is always a prime.
fn least_divisor(n: Int) -> Int {
  require n >= 2

  claim 2 <= result <= n and n % result == 0
  claim every divisor in 2..result { n % divisor != 0 }

  root = n.isqrt()
  for divisor in 2..root + 1 {
    if n % divisor == 0 { return divisor }
  }

  prove every divisor in root + 1..n { n % divisor != 0 } by { no_large_divisor(n, root, divisor) }
  n
}

// A divisor above the square root would have a partner below it.
proof fn no_large_divisor(n: Int, root: Int, divisor: Int) {
  require 0 <= root < divisor < n, n < (root + 1) * (root + 1)
  require every small in 2..root + 1 { n % small != 0 }

  claim n % divisor != 0

  if n % divisor == 0 {
    partner = n / divisor
    division_is_unique(n, partner, divisor, 0)
  }
}

// What the search for a generator needs of n's prime factors: each divides n, and none is missing.
internal spec fn are_prime_factors(factors: [Int], n: Int) -> Bool {
  (every factor in factors { factor >= 2 and n % factor == 0 }) and every divisor in 2..n + 1 {
    if n % divisor == 0 {
      any factor in factors { divisor % factor == 0 }
    }
  }
}

// Returns the primes whose product is n, in rising order and with repeats.
internal fn prime_factors(n: Modulus) -> List<Int> {
  claim are_prime_factors(result, n)

  var factors = List<Int>(), rest: Int = n
  while rest > 1 {
    invariant rest >= 1 and n % rest == 0
    invariant every found in factors { found >= 2 and n % found == 0 }
    invariant every divisor in 2..n + 1 {
      if n % divisor == 0 {
        rest % divisor == 0 or any found in factors { divisor % found == 0 }
      }
    }

    decreases rest

    factor = least_divisor(rest)
    prove every divisor in 2..n + 1 {
      if rest % divisor == 0 and divisor % factor != 0 { rest / factor % divisor == 0 }
    } by {
      divides_the_cofactor(rest, factor, divisor)
    }

    factors.push(factor)
    rest /= factor
  }

  factors
}

proof fn both_parts_divide(n: Int, divisor: Int, part: Int) {
  require n >= 1, 1 <= part <= divisor, n % divisor == 0, divisor % part == 0

  claim divisor / part >= 1 and n % part == 0 and n % (divisor / part) == 0
}

// Euclid's lemma, for n's smallest factor.
proof fn divides_the_cofactor(n: Int, factor: Int, divisor: Int) {
  require 2 <= factor <= n, n % factor == 0, every small in 2..factor { n % small != 0 }
  require divisor >= 1, n % divisor == 0, divisor % factor != 0

  claim n / factor % divisor == 0

  cofactor = n / factor
  smaller_multiple(
    n,
    factor,
    divisor,
    divisor % factor,
    cofactor - divisor / factor * (n / divisor),
  )
}

// If the divisor goes into this multiple of the cofactor, it goes into a smaller one too.
proof fn smaller_multiple(n: Int, factor: Int, divisor: Int, multiple: Int, quotient: Int) {
  require 2 <= factor <= n, n % factor == 0, every small in 2..factor { n % small != 0 }
  require divisor >= 1, n % divisor == 0
  require 1 <= multiple < factor, multiple * (n / factor) == quotient * divisor
  decreases multiple

  claim n / factor % divisor == 0

  if factor % multiple == 0 {
    both_parts_divide(n, factor, multiple)
  } else {
    smaller_multiple(
      n,
      factor,
      divisor,
      factor % multiple,
      n / divisor - factor / multiple * quotient,
    )
  }
}

internal fn product_of(factors: [Int]) -> Int {
  var product = 1
  for factor in factors { product *= factor }
  product
}

// Both numbers have to be below the modulus.
internal fn add_mod(a: u32, b: u32, modulus: Modulus) -> u32 {
  // If the sum is below the modulus, the difference wraps around and is the larger. An `if` here
  // would be a branch that can't be predicted, which halves the speed of products over GF(2).
  sum = u64(a) + b
  u32(min(sum, sum -% u64(modulus)))
}

internal fn multiply_mod(a: u32, b: u32, modulus: Modulus) -> u32 {
  claim result == Int(a) * Int(b) % modulus

  u32(u64(a) * u64(b) % u64(modulus))
}

// Returns the number that gives 1 when it's multiplied by n, or none if n shares a factor with the
// modulus. This is the extended Euclidean algorithm.
internal fn inverse_mod(n: u32, modulus: Modulus) -> u32? {
  claim if result is some(inverse) {
    inverse < modulus and Int(n) * Int(inverse) % modulus == 1 % modulus
  }

  claim if result is none {
    any divisor in 2..=modulus { n % divisor == 0 and modulus % divisor == 0 }
  }

  var remainder: Int = modulus, weight = 0
  var next_remainder = Int(n), next_weight = 1
  spec var laps = (1, 0)
  spec var modulus_parts = (1, 0), n_parts = (0, 1)
  while next_remainder > 0 {
    invariant remainder >= 1 and next_remainder >= 0

    // Each remainder is its weight times n, give or take a multiple of the modulus.
    invariant remainder == weight * n + laps.0 * modulus
    invariant next_remainder == next_weight * n + laps.1 * modulus

    // Both inputs can be rebuilt from the remainders, so the last remainder divides both.
    invariant modulus == modulus_parts.0 * remainder + modulus_parts.1 * next_remainder
    invariant n == n_parts.0 * remainder + n_parts.1 * next_remainder
    decreases next_remainder

    quotient = remainder / next_remainder
    (remainder, next_remainder) = (next_remainder, remainder % next_remainder)
    (weight, next_weight) = (next_weight, weight - quotient * next_weight)
    spec laps = (laps.1, laps.0 - quotient * laps.1)
    spec modulus_parts = (modulus_parts.0 * quotient + modulus_parts.1, modulus_parts.0)
    spec n_parts = (n_parts.0 * quotient + n_parts.1, n_parts.0)
  }

  if remainder > 1 {
    proof division_is_unique(modulus, remainder, modulus_parts.0, 0)
    return none
  }

  u32(weight.floor_mod(modulus))
}

// Returns the least x from 0 up for which scale * x and the target are equal modulo the modulus.
internal fn divide_mod(target: Int, scale: Int, modulus: Modulus) -> Int? {
  require target >= 0, scale >= 0

  claim if result is some(x) { x >= 0 and (scale * x - target) % modulus == 0 }
  claim every other: Int {
    if other >= 0 and (scale * other - target) % modulus == 0 { result is some(x) and x <= other }
  }

  shared = scale.gcd(modulus)
  prove every other: Int {
    ((scale * other - target) % modulus == 0)
      == (target % shared == 0
        and (scale / shared * other - target / shared) % (modulus / shared) == 0)
  } by {
    factor_cancels(target, scale, modulus, shared, other)
  }

  if target % shared != 0 { return none }
  cycle = modulus / shared
  inverse = inverse_mod(u32(scale / shared % cycle), cycle) else panic("the gcd was divided out")
  least = Int(multiply_mod(u32(target / shared % cycle), inverse, cycle))
  prove every other: Int {
    if other >= 0 {
      ((scale / shared * other - target / shared) % cycle == 0) == (other % cycle == least)
    }
  } by {
    inverse_solves(target / shared, scale / shared, cycle, inverse, other)
  }

  least
}

// A factor of both the scale and the modulus can be divided out of a congruence.
proof fn factor_cancels(target: Int, scale: Int, modulus: Int, shared: Int, x: Int) {
  require target >= 0, scale >= 0, modulus >= 1, shared >= 1
  require scale % shared == 0, modulus % shared == 0

  spec cycle = modulus / shared
  spec miss = scale / shared * x - target / shared
  claim cycle >= 1
  claim ((scale * x - target) % modulus == 0) == (target % shared == 0 and miss % cycle == 0)

  if (scale * x - target) % modulus == 0 {
    laps = (scale * x - target) / modulus
    division_is_unique(target, shared, scale / shared * x - laps * cycle, 0)
  }
}

// If the scale has an inverse, a congruence has just one solution in each cycle.
proof fn inverse_solves(target: Int, scale: Int, cycle: Int, inverse: Int, x: Int) {
  require target >= 0, scale >= 0, cycle >= 1, inverse >= 0, x >= 0
  require scale % cycle * inverse % cycle == 1 % cycle

  claim ((scale * x - target) % cycle == 0) == (x % cycle == target % cycle * inverse % cycle)
}
