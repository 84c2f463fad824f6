// Polynomials over GF(p) modulo a fixed one, for an odd p. Each is held as a number whose digits in
// base p are its coefficients.

import ./digits { digit, next_digit, pushed_digit }
import ./laws { low_power_of_x, terms_of_one, terms_times_x }
import ./model { Model, negation_at, product_at, same_polynomial, sum_at }

part proofs/odd_ring

// Both limits follow from a field's greatest size, since 3^21 and 65,536^2 reach it.
const max_degree = 20

internal type OddDegree = Int where 2 <= it <= max_degree
internal type OddPrime = Int where 3 <= it < 1 << 16

type Digits = [u16; max_degree]

// The coefficients of a product that hasn't been reduced.
type Columns = [u64; 2 * max_degree]

internal type OddRing {
  prime: OddPrime,
  degree: OddDegree,
  tail: ProofOnly<u32>,
  reciprocal: u64,  // 2^64 divided by the prime, rounded up.
  wrapped: Digits,  // What x^degree is equal to, which is the negated tail of the modulus.
}
  claim @reciprocal == u64.max_value() / @prime + 1
  claim is_shifted(Model { prime: @prime, degree: @degree, tail: @tail }, @wrapped, 1, @degree)

internal spec fn OddRing.model(self) -> Model {
  Model { prime: @prime, degree: @degree, tail: @tail }
}

// The tail is the number of the modulus without its leading term.
internal fn OddRing.new(prime: OddPrime, degree: OddDegree, tail: u32) -> OddRing {
  claim result.model() == Model { prime, degree, tail }

  reciprocal = u64.max_value() / u64(prime) + 1

  // Negating doesn't depend on the modulus, so x^degree will do for that.
  proof zero_tail_wraps(Model { prime, degree, tail: 0 }, [0; max_degree])
  ring = OddRing { prime, degree, tail: proof_only(0), reciprocal, wrapped: [0; max_degree] }
  wrapped = ring.digits(ring.negate(tail))
  proof negated_tail_wraps(ring.model(), tail, wrapped)
  OddRing { ..ring, tail: proof_only(tail), wrapped }
}

internal fn OddRing.add(self, a: u32, b: u32) -> u32 {
  claim result == @model().sum(a, b)

  left = @digits(a)
  right = @digits(b)
  sum = @number(place => u64(left[place]) + right[place])
  proof is_sum(@model(), a, b, sum)
  sum
}

internal fn OddRing.negate(self, a: u32) -> u32 {
  claim result == @model().negation(a)

  digits = @digits(a)
  negation = @number(place => u64(@prime) - digits[place])
  proof is_negation(@model(), a, negation)
  negation
}

internal fn OddRing.multiply(self, a: u32, b: u32) -> u32 {
  claim result == @model().product(a, b)

  left = @digits(a)
  right = @digits(b)

  // A column sums fewer than 40 products below 2^32, so it's only reduced when it's needed.
  var columns = [u64(0); 2 * max_degree]
  proof no_terms_yet(@model(), columns, a, b)
  for i in 0..@degree {
    // The columns stand for b times the first i terms of `a`.
    invariant holds_product(@model(), columns, 2 * @degree - 1, a, i, b)

    spec before = columns
    @add_multiple(edit columns, i, left[i], right)
    proof one_more_term(@model(), before, columns, a, i, b, right)
  }

  for i in reverse 0..@degree - 1 {
    // The columns that are left still stand for the whole product.
    invariant holds_product(@model(), columns, i + @degree, a, @degree, b)

    spec before = columns
    (_, excess) = @divide(columns[i + @degree])
    @add_multiple(edit columns, i, excess, @wrapped)
    proof one_less_column(@model(), before, columns, i, a, b, @wrapped)
  }

  product = @number(place => columns[place])
  proof is_product(@model(), columns, a, b, product)
  product
}

// Adds scale * x^shift times the polynomial that has these digits.
inline fn OddRing.add_multiple(
  self,
  edit columns: Columns,
  shift: Int,
  scale: u64,
  digits: Digits,
) {
  require 0 <= shift < @degree

  claim has_added(old columns, columns, shift, scale, digits, @degree)

  for j in 0..@degree { columns[shift + j] += scale * digits[j] }
}

inline fn OddRing.digits(self, number: u32) -> Digits {
  claim every place in 0..@degree { result[place] == @model().at(number, place) }

  var digits = [u16(0); max_degree], rest = u64(number)
  for place in 0..@degree {
    invariant rest == number / Int(@prime).power(place)

    proof next_digit(number, @prime, place)
    (quotient, remainder) = @divide(rest)
    digits[place] = u16(remainder)
    rest = quotient
  }

  digits
}

// Returns the number that has these coefficients, once they're reduced modulo the prime.
inline fn OddRing.number(self, coefficient: fn(Int) -> u64) -> u32 {
  claim @model().has(result)
  claim every place in 0..@degree { @model().at(result, place) == coefficient(place) % @prime }

  var number: u64 = 0
  for place in reverse 0..@degree {
    invariant every done in place..@degree {
      digit(number, @prime, done - place) == coefficient(done) % @prime
    }

    (_, remainder) = @divide(coefficient(place))
    proof pushed_digit(number, @prime, remainder, @degree - place - 1)
    number = number * u64(@prime) + remainder
  }

  u32(number)
}

// Returns the quotient and remainder by the prime, without a division instruction. The reciprocal
// is exact as long as n times the prime is below 2^64.
inline fn OddRing.divide(self, n: u64) -> (u64, u64) {
  require n < 1 << 48

  claim result.0 == n / @prime and result.1 == n % @prime

  proof reciprocal_is_exact(n, @prime, @reciprocal)
  quotient = n.mul_high(@reciprocal)
  (quotient, n - quotient * u64(@prime))
}
