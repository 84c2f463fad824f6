import finitefield { DifferentFields, DivisionByZero, Field }
import random
import ../plain_polynomials
import ../samples { drawn_field, drawn_polynomial, field_of_any_size, lookalike_fields, over }

test "a division over GF(7)" {
  field = Field.new(7)
  (quotient, remainder) = over(field, [5, 2, 0, 0, 3]).divided_by(over(field, [1, 0, 2]))
  expect "{quotient}" == "5x^2 + 1" and "{remainder}" == "2x + 4"
}

test "divisors, multiples and inverses over GF(7)" {
  field = Field.new(7)
  a = over(field, [6, 5, 3])
  b = over(field, [5, 4, 2])
  expect "{a.gcd(b)}" == "x + 5"
  expect "{a.lcm(b)}" == "x^3 + x^2 + 4x + 1"
  expect a.inverse_mod(b) is none and b.inverse_mod(a) is none
  expect over(field, [0, 1]).inverse_mod(a) == over(field, [5, 3])
}

test "division, divisors and multiples over GF(3^2), where the divisor isn't monic" {
  field = Field.new(3, 2)
  (a, b) = (over(field, [1, 2, 3, 4, 5]), over(field, [7, 0, 5]))
  expect a.divided_by(b) == (over(field, [6, 3, 1]), over(field, [6, 3]))
  expect a.lcm(b) == over(field, [7, 0, 1, 2, 4, 1]) and a.inverse_mod(b) is none
  expect over(field, []).gcd(b) == over(field, [2, 0, 1])
}

test "a zero divisor or modulus fails" {
  field = Field.new(7)
  a = if each(true, false) { over(field, [5, 2, 0, 0, 3]) } else { over(field, []) }
  expect a.divided_by(over(field, [])) fails DivisionByZero {}
  expect a.inverse_mod(over(field, [])) fails DivisionByZero {}
}

test "modulo a nonzero constant, the inverse is zero" {
  field = Field.new(7)
  a = over(field, List.filled(each(0..3), 2))
  expect a.inverse_mod(over(field, [3])) == over(field, [])
}

test "every small pair has the divisor, multiple and inverse that a search finds" {
  (prime, degree, limit) = each((2, 1, 4), (3, 1, 3), (2, 2, 2))
  field = Field.new(prime, degree)
  zero = over(field, [])
  one = over(field, [1])
  all = plain_polynomials.all_below(field, limit)
  monics =
    plain_polynomials.all_below(field, 2 * limit - 1).filter(a => plain_polynomials.is_monic(a))
  for a in all {
    divisors = monics.filter(d => plain_polynomials.divides(d, a))
    multiples = if a.is_zero() { [] } else { monics.filter(m => plain_polynomials.divides(a, m)) }
    for b in all {
      greatest = try divisors.last_where(d => plain_polynomials.divides(d, b))
      expect a.gcd(b) == if a.is_zero() and b.is_zero() { zero } else { greatest }
      expect a.lcm(b)
        == (multiples.first_where(m => not b.is_zero() and plain_polynomials.divides(b, m))
          else zero)
      if b.is_zero() { continue }
      expect a.inverse_mod(b) == all.first_where(inverse => {
        plain_polynomials.remainder(plain_polynomials.product(a, inverse), b)
          == plain_polynomials.remainder(one, b)
      })
    }
  }
}

fn expect_division_laws(field: Field, edit rng: random.Rng) {
  shared = drawn_polynomial(field, 3, edit rng)
  a = drawn_polynomial(field, 8, edit rng).times(shared)
  b = drawn_polynomial(field, 6, edit rng).times(shared)
  if b.is_zero() { return }

  dividend = drawn_polynomial(field, 14, edit rng)
  (quotient, remainder) = dividend.divided_by(b)
  expect plain_polynomials.sum(plain_polynomials.product(quotient, b), remainder) == dividend
  expect remainder.degree() < b.degree()

  gcd = a.gcd(b)
  expect plain_polynomials.is_monic(gcd)
    and plain_polynomials.divides(gcd, a)
    and plain_polynomials.divides(gcd, b)
  expect (a.inverse_mod(b) is none) == (gcd.degree() > 0)

  // What's left of the two has an inverse, so they share nothing more.
  left = a.divided_by(gcd).0
  modulus = b.divided_by(gcd).0
  inverse = left.inverse_mod(modulus) else panic("the gcd should be the greatest")
  expect inverse.degree() < modulus.degree()
  expect plain_polynomials.divides(
    modulus,
    plain_polynomials.product(left, inverse).minus(over(field, [1])),
  )

  if a.is_zero() { return }
  lcm = a.lcm(b)
  expect plain_polynomials.is_monic(lcm)
    and plain_polynomials.divides(a, lcm)
    and plain_polynomials.divides(b, lcm)
  expect lcm.degree() == a.degree() + b.degree() - gcd.degree()
}

test "division's laws hold in each kind of field" {
  field = field_of_any_size()
  var rng = random.new(field.size())
  for _ in 0..20 { expect_division_laws(field, edit rng) }
}

test "division's laws hold in fields drawn at random" (seed: Int) {
  var rng = random.new(seed)
  expect_division_laws(drawn_field(edit rng), edit rng)
}

test "division refuses to mix fields, even for zero" {
  (first, second) = lookalike_fields()
  a = over(first, [each(0, 1)])
  b = over(second, [each(0, 1)])
  expect a.divided_by(b) fails DifferentFields { expected: first, found: second }
  expect a.gcd(b) fails DifferentFields { .. }
  expect a.lcm(b) fails DifferentFields { .. }
  expect a.inverse_mod(b) fails DifferentFields { .. }
}
