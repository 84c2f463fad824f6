import ../tests/plain
import ./arithmetic { Arithmetic }
import ./ring { Ring }

fn factor_of(prime: Int, monic: [Int]) -> List<Int>? {
  integers = Arithmetic.without_tables(Ring.new(prime, 1, 0))
  polynomials = PolynomialRing.new(integers)
  factor = try lowest_degree_factor(polynomials, monic.map(coefficient => u32(coefficient)))
  factor.map(coefficient => Int(coefficient))
}

fn divides(divisor: [Int], polynomial: [Int], prime: Int) -> Bool {
  plain.remainder(polynomial, divisor, prime).all(coefficient => coefficient == 0)
}

// Tries every divisor of every lower degree.
fn lowest_factor_degree(prime: Int, monic: [Int]) -> Int? {
  for degree in 1..monic.size - 1 {
    for tail in 0..prime.pow(degree) {
      if divides(plain.monic(prime, degree, tail), monic, prime) { return degree }
    }
  }

  none
}

test "every small polynomial is judged as trial division judges it" {
  (prime, top_degree) = each((2, 9), (3, 6), (5, 4), (11, 3))
  for degree in 1..=top_degree {
    for tail in 0..prime.pow(degree) {
      monic = plain.monic(prime, degree, tail)
      found = factor_of(prime, monic)
      expect found.map(factor => factor.size - 1) == lowest_factor_degree(prime, monic)
      if found is some(factor) { expect factor.last() == 1 and divides(factor, monic, prime) }
    }
  }
}

test "two large factors of one degree are told apart" {
  (prime, degree, left_tail, right_tail) =
    each((2, 16, 0x002d, 0x100b), (2, 16, 0x002d, 0x002d), (65_521, 1, 65_520, 12_345))

  left = plain.monic(prime, degree, left_tail)
  right = plain.monic(prime, degree, right_tail)
  factor = try factor_of(prime, plain.product(left, right, prime))
  expect factor == left or factor == right
}
