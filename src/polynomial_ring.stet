// Arithmetic on polynomials whose coefficients are bare numbers from a field.
//
// A polynomial is a list that starts with the constant term and never ends in 0, so the zero
// polynomial is empty.

import ./arithmetic { Arithmetic }
import ./laws {
  negation_cancels, sum_associates, sum_commutes, plus_zero, product_associates, product_commutes,
  product_distributes, times_minus_one, times_one, times_zero,
}
import ./model { Model }
import ./polynomial_model { is_division, is_over, product_term, term, value_from }

part proofs/polynomial_ring

// The polynomials over one field. It borrows that field's arithmetic, so making one costs nothing.
internal type PolynomialRing { internal readonly arithmetic: read Arithmetic }

internal fn PolynomialRing.new(arithmetic: Arithmetic) -> PolynomialRing {
  PolynomialRing { arithmetic }
}

spec fn PolynomialRing.model(self) -> Model { @arithmetic.model() }

// Only this shortens a polynomial, so it's what keeps one's memory in proportion to its length.
internal fn without_leading_zeros(take polynomial: List<u32>) -> List<u32> {
  claim result.size <= polynomial.size and result.last() != 0
  claim every power, coefficient in polynomial { coefficient == (result.get(power) else 0) }

  padded_size = polynomial.size
  while polynomial.last() == 0 { _ = polynomial.pop() }

  // Shrinking allocates, which would slow short polynomials down to save a few bytes.
  if padded_size > 4 * polynomial.size + 16 { polynomial.shrink_to_fit() }
  polynomial
}

internal fn PolynomialRing.add(self, a: [u32], b: [u32]) -> List<u32> {
  spec m = @model()
  claim if is_over(m, a) and is_over(m, b) {
    every power: Int { term(result, power) == m.sum(term(a, power), term(b, power)) }
  }

  proof zero_laws(m)
  var sum = copy a
  sum.grow_to(max(a.size, b.size), 0)
  for power, coefficient in b { sum[power] = @arithmetic.add(sum[power], coefficient) }
  without_leading_zeros(sum)
}

internal fn PolynomialRing.subtract(self, a: [u32], b: [u32]) -> List<u32> {
  spec m = @model()
  claim if is_over(m, a) and is_over(m, b) {
    every power: Int {
      term(result, power) == m.sum(term(a, power), m.negation(term(b, power)))
    }
  }

  proof times_minus_one(m, 0)
  proof zero_laws(m)
  @add(a, b.map(coefficient => @arithmetic.negate(coefficient)))
}

internal fn PolynomialRing.scale(self, polynomial: [u32], scale: u32) -> List<u32> {
  spec m = @model()
  claim result.size <= polynomial.size
  claim if is_over(m, polynomial) and m.has(scale) {
    every power: Int {
      term(result, power) == m.product(term(polynomial, power), scale)
    }
  }

  proof zero_laws(m)
  without_leading_zeros(polynomial.map(coefficient => @arithmetic.multiply(coefficient, scale)))
}

internal fn PolynomialRing.value(self, polynomial: [u32], x: u32) -> u32 {
  spec m = @model()
  spec is_valid = is_over(m, polynomial) and m.has(x)
  claim if is_valid { result == value_from(m, polynomial, 0, x) }

  proof zero_laws(m)
  var value: u32 = 0
  for power, coefficient in reverse polynomial {
    invariant if is_valid {
      m.has(value) and m.product(value, m.power(x, power)) == value_from(m, polynomial, power, x)
    }

    proof if is_valid { horner_step(m, polynomial, power, value, x) }
    value = @arithmetic.add(coefficient, @arithmetic.multiply(value, x))
  }

  proof if is_valid { times_one(m, value) }
  value
}

// The value at each element, by number. This is quicker than a call of `value` for each, because no
// step has to wait for the one before it.
internal fn PolynomialRing.every_value(self, polynomial: [u32]) -> List<u32> {
  var values = List.filled(@arithmetic.ring.size, u32(0))
  for coefficient in reverse polynomial {
    for x, edit value in values {
      value = @arithmetic.add(coefficient, @arithmetic.multiply(value, u32(x)))
    }
  }

  values
}

internal fn PolynomialRing.derivative(self, polynomial: [u32]) -> List<u32> {
  spec m = @model()
  claim every power: Int {
    if is_over(m, polynomial) and power >= 0 {
      term(result, power) == m.product(term(polynomial, power + 1), (power + 1) % m.prime)
    }
  }

  proof zero_laws(m)
  if polynomial.is_empty() { return [] }
  without_leading_zeros(List.filled_by(polynomial.size - 1, power => {
    @arithmetic.multiply(polynomial[power + 1], u32((power + 1) % @arithmetic.ring.prime))
  }))
}

// This is quick if either side has few nonzero terms.
internal fn PolynomialRing.multiply(self, a: [u32], b: [u32]) -> List<u32> {
  spec m = @model()
  spec is_valid = is_over(m, a) and is_over(m, b)
  claim if is_valid {
    every power: Int { term(result, power) == product_term(m, a, 0, b, power) }
  }

  // Each nonzero term of the outer polynomial adds a multiple of the inner one.
  (outer, inner) = if is_quicker_swapped(a, b) { (b, a) } else { (a, b) }
  var product = List.filled(a.size + b.size, u32(0))
  for shift, coefficient in reverse outer {
    invariant if is_valid {
      every power: Int {
        term(product, power) == product_term(m, outer, shift, inner, power)
      }
    }

    @add_multiple(edit product, shift, inner, coefficient)
  }

  prove every power: Int {
    if is_valid {
      product_term(m, a, 0, b, power) == product_term(m, b, 0, a, power)
    }
  } by {
    products_commute(m, a, b, power)
  }

  without_leading_zeros(product)
}

// With a short side either order is quick, and counting would only slow it down. The costs are
// rough, so a close call keeps the caller's order too.
fn is_quicker_swapped(a: [u32], b: [u32]) -> Bool {
  min(a.size, b.size) > 8 and product_cost(a, b) > 2 * product_cost(b, a)
}

// How many products of coefficients `multiply` works out in this order.
fn product_cost(outer: [u32], inner: [u32]) -> i128 {
  i128(outer.count(coefficient => coefficient != 0)) * inner.size
}

// Returns the quotient and the remainder.
internal fn PolynomialRing.divide(self, a: [u32], divisor: [u32]) -> (List<u32>, List<u32>) {
  require not divisor.is_empty()

  spec m = @model()
  spec is_valid = is_over(m, a) and is_over(m, divisor)
  claim if is_valid {
    is_division(m, a, divisor, result.0, result.1) and result.1.size < divisor.size
  }

  leading = divisor[divisor.size - 1]
  if leading == 1 { return @divide_by_monic(a, divisor) }

  scale = @arithmetic.inverse(leading)
  monic_divisor = @scale(divisor, scale)
  (unscaled, remainder) = @divide_by_monic(a, monic_divisor)
  quotient = @scale(unscaled, scale)
  prove every power: Int {
    if is_valid {
      product_term(m, quotient, 0, divisor, power)
        == product_term(m, unscaled, 0, monic_divisor, power)
    }
  } by {
    scale_moves(m, unscaled, quotient, divisor, monic_divisor, scale, 0, power)
  }

  (quotient, remainder)
}

// This is long division. Only `divide` needs to call it.
fn PolynomialRing.divide_by_monic(self, a: [u32], monic_divisor: [u32]) -> (List<u32>, List<u32>) {
  require monic_divisor.last() == 1

  spec m = @model()
  spec is_valid = is_over(m, a) and is_over(m, monic_divisor)
  claim if is_valid {
    is_over(m, result.0) and is_division(m, a, monic_divisor, result.0, result.1)
  }

  claim if is_valid { result.1.size < monic_divisor.size }

  proof zero_laws(m)
  degree = monic_divisor.size - 1
  var rest = copy a, quotient = List.filled(max(a.size - degree, 0), u32(0))
  for power in reverse 0..quotient.size {
    invariant if is_valid {
      is_divided_down_to(m, a, monic_divisor, quotient, rest, power)
    }

    spec (old_quotient, old_rest) = (quotient, rest)
    quotient[power] = rest[power + degree]
    @add_multiple(edit rest, power, monic_divisor, @arithmetic.negate(quotient[power]))
    proof if is_valid {
      division_step(m, a, monic_divisor, old_quotient, old_rest, quotient, rest, power)
    }
  }

  (quotient, without_leading_zeros(rest))
}

// Adds scale * x^shift times the polynomial.
fn PolynomialRing.add_multiple(self, edit sum: [u32], shift: Size, polynomial: [u32], scale: u32) {
  require shift + polynomial.size <= sum.size

  spec m = @model()
  spec is_valid = is_over(m, old sum) and is_over(m, polynomial) and m.has(scale)
  claim if is_valid { is_over(m, sum) }
  claim if is_valid {
    every power: Int {
      term(sum, power)
        == m.sum(term(old sum, power), m.product(term(polynomial, power - shift), scale))
    }
  }

  proof zero_laws(m)
  if scale == 0 { return }

  for at, coefficient in polynomial {
    invariant if is_valid { has_added(m, old sum, sum, shift, polynomial, at, scale) }

    sum[shift + at] = @arithmetic.add(sum[shift + at], @arithmetic.multiply(coefficient, scale))
  }
}

// Divides a polynomial by its leading coefficient.
internal fn PolynomialRing.monic(self, polynomial: [u32]) -> List<u32> {
  require not polynomial.is_empty()

  claim result.size == polynomial.size
  claim if @arithmetic.ring.method is :integers and @arithmetic.tables is none {
    every power, coefficient in polynomial {
      result[power] < @arithmetic.ring.size
        and Int(result[power]) * polynomial[polynomial.size - 1] % @arithmetic.ring.size
          == coefficient % @arithmetic.ring.size
    }
  }

  scale = @arithmetic.inverse(polynomial[polynomial.size - 1])
  polynomial.map(coefficient => @arithmetic.multiply(coefficient, scale))
}

// The greatest common divisor, which is monic.
internal fn PolynomialRing.gcd(self, monic: [u32], other: [u32]) -> List<u32> {
  var divisor = copy monic, rest = copy other
  while rest.size > 1 {
    next = if rest.last() == 1 { rest } else { @monic(rest) }
    rest = @divide(divisor, next).1
    divisor = next
  }

  // A nonzero constant divides everything, so there's no need for its inverse, which can be slow.
  if rest.is_empty() { divisor } else { [1] }
}

// Returns none if `a` shares a factor with the modulus. This is the extended Euclidean algorithm.
internal fn PolynomialRing.inverse_mod(self, a: [u32], modulus: [u32]) -> List<u32>? {
  require not modulus.is_empty()

  // Each remainder is its weight times `a`, give or take a multiple of the modulus.
  var remainder = copy modulus, weight = List<u32>()
  var next_remainder = @divide(a, modulus).1, next_weight: List<u32> = [1]
  while not next_remainder.is_empty() {
    (quotient, rest) = @divide(remainder, next_remainder)
    (remainder, next_remainder) = (next_remainder, rest)
    (weight, next_weight) = (next_weight, @subtract(weight, @multiply(quotient, next_weight)))
  }

  if remainder.size == 1 { @scale(weight, @arithmetic.inverse(remainder[0])) } else { none }
}

internal fn PolynomialRing.power_mod(
  self,
  base: [u32],
  exponent: Int,
  modulus: [u32],
) -> List<u32> {
  require exponent >= 1

  var power = @divide(base, modulus).1
  for place in reverse 0..exponent.bit_width() - 1 {
    power = @divide(@multiply(power, power), modulus).1
    if (exponent >> place) & 1 == 1 { power = @divide(@multiply(power, base), modulus).1 }
  }

  power
}

// Returns the polynomial whose power by the field's prime is this one, or none if there isn't one.
// That power raises each term to the prime.
internal fn PolynomialRing.prime_root(self, polynomial: [u32]) -> List<u32>? {
  ring = @arithmetic.ring
  for power, coefficient in polynomial {
    if coefficient != 0 and power % ring.prime != 0 { return none }
  }

  List.filled_by(polynomial.size.ceil_div(ring.prime), power => {
    coefficient = polynomial[power * ring.prime]
    if coefficient == 0 { 0 } else { @arithmetic.power(coefficient, ring.size / ring.prime) }
  })
}

// The monic polynomial that has just these roots.
internal fn PolynomialRing.from_roots(self, roots: [u32]) -> List<u32> {
  var product: List<u32> = [1]
  for root in roots { product = @multiply([@arithmetic.negate(root), 1], product) }
  product
}

// The polynomial of the lowest degree through these points, whose x's have to differ. This is
// Newton's method, which reaches each point by adding something that's zero at the earlier ones.
internal fn PolynomialRing.interpolate(self, xs: [u32], ys: [u32]) -> List<u32> {
  var polynomial = List<u32>(), vanishing: List<u32> = [1]
  for at, x in xs {
    miss = @arithmetic.add(ys[at], @arithmetic.negate(@value(polynomial, x)))
    scale = @arithmetic.multiply(miss, @arithmetic.inverse(@value(vanishing, x)))
    polynomial = @add(polynomial, @scale(vanishing, scale))
    vanishing = @multiply([@arithmetic.negate(x), 1], vanishing)
  }

  polynomial
}
