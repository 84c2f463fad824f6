import finitefield { Field, FieldPolynomial, Polynomial }
import ../plain { Plain }
import ../samples { field_modulo }

// Numbers that callers have saved depend on this choice.
test "the modulus that the package finds is the first primitive one" {
  (prime, degree) =
    each((2, 5), (2, 17), (3, 5), (3, 11), (5, 2), (5, 3), (7, 4), (41, 2), (257, 2))
  size = prime.pow(degree)
  var tail = 0
  while (Plain { prime, modulus: plain.monic(prime, degree, tail) }).order(prime) != size - 1 {
    tail += 1
  }

  expect Field.new(prime, degree).modulus().coefficients == plain.monic(prime, degree, tail)
}

test "the field of AES has its own products and generator" {
  aes = Field.new(2, 8, Polynomial.from_bits(0x11b))
  expect aes.modulus() == Polynomial.from_bits(0x11b) and aes.generator().number() == 3
  expect aes.element(0x53).inverse().number() == 0xca
}

test "83 has its known log, square root and minimal polynomial in the field of AES" {
  a = field_modulo(2, 8, 0x11b).element(83)
  expect a.log() == 48 and (try a.square_root()).power(2) == a
  expect "{a.minimal_polynomial()}" == "x^8 + x^6 + x^5 + x^4 + x^2 + x + 1"
}

test "a field without tables has its own generator too" {
  field = Field.new(65_521, 2, Polynomial.new([-17, 0, 1]))
  expect field.generator().number() == 65_533
  a = field.element(65_522)
  expect field.generator().power(try a.log()) == a
}

test "a polynomial that has factors but no roots is refused" {
  expect Field.new(2, 4, Polynomial.from_bits(0b10101)) fails :reducible(evidence)
    and "{evidence}" == "x^4 + x^2 + 1 = (x^2 + x + 1)(x^2 + x + 1) modulo 2"
}

// Returns the refusal's evidence, and the first of the polynomial's factors.
fn evidence_and_first_factor(prime: Int, modulus: Polynomial) -> (Text, Text) {
  (_, factors) = FieldPolynomial.from_integers(Field.new(prime), modulus).factors()
  _ = Field.new(prime, modulus.degree(), modulus) catch :reducible(evidence) {
    return ("({evidence.factor})({evidence.cofactor})", "{factors[0].polynomial}")
  }

  panic("the modulus should be refused")
}

test "the factor in a refusal doesn't vary, and needn't be the first in the list of factors" {
  expect evidence_and_first_factor(5, Polynomial.new([4, 0, 0, 0, 1]))
    == ("(x + 2)(x^3 + 3x^2 + 4x + 2)", "x + 1")
  expect evidence_and_first_factor(2, Polynomial.from_bits(0x7f))
    == ("(x^3 + x^2 + 1)(x^3 + x + 1)", "x^3 + x + 1")
}

// The counts are Gauss's, for irreducible monic polynomials.
test "just the irreducible polynomials are accepted, and each refusal has its evidence" {
  (prime, degree, irreducible_count) =
    each((2, 1, 2), (2, 6, 9), (2, 8, 30), (3, 4, 18), (7, 2, 21))
  var accepted = 0
  for tail in 0..prime.pow(degree) {
    modulus = Polynomial.new(plain.monic(prime, degree, tail))
    field = Field.new(prime, degree, modulus) catch :reducible(evidence) {
      expect evidence.polynomial == modulus and 1 <= evidence.factor.degree() <= degree / 2
      expect plain.product(evidence.factor.coefficients, evidence.cofactor.coefficients, prime)
        == modulus.coefficients
      continue
    }

    expect field.modulus() == modulus
    accepted += 1
  }

  expect accepted == irreducible_count
}

// Multiplies some irreducible polynomials together, and expects one of the lowest degree back.
fn expect_smallest_factor(prime: Int, factors: [List<Int>]) {
  var whole: List<Int> = [1]
  for factor in factors { whole = plain.product(whole, factor, prime) }
  expect Field.new(prime, whole.size - 1, Polynomial.new(whole)) fails :reducible(evidence)
    and factors.has(evidence.factor.coefficients)
    and factors.all(factor => evidence.factor.coefficients.size <= factor.size)
    and plain.product(evidence.factor.coefficients, evidence.cofactor.coefficients, prime) == whole
}

test "a large polynomial is refused, whatever the degree of its smallest factor" {
  (prime, top_degree) = each((2, 32), (3, 20), (5, 13), (7, 11), (251, 4), (65_521, 2))
  degree = each(1..top_degree / 2 + 1)
  field = Field.new(prime, degree)
  low = field.modulus().coefficients
  expect_smallest_factor(prime, [low, Field.new(prime, top_degree - degree).modulus().coefficients])
  expect_smallest_factor(prime, [low, low])

  // Two factors of the lowest degree have to be told apart, even where there's a third.
  other = field.generator().inverse().minimal_polynomial().coefficients
  expect_smallest_factor(prime, [low, other])
  if 3 * degree < top_degree {
    third = Field.new(prime, top_degree - 2 * degree).modulus().coefficients
    expect_smallest_factor(prime, [low, other, third])
  }
}

test "a multiple of a modulus gives the same field, and a multiple of a product the same factor" {
  (prime, degree) = each((5, 1), (5, 2), (3, 4))
  for tail in 0..prime.pow(degree) {
    for scale in 2..prime {
      scaled = Polynomial.new(plain.product(plain.monic(prime, degree, tail), [scale], prime))
      field = field_modulo(prime, degree, tail) catch :reducible(original) {
        expect Field.new(prime, degree, scaled) fails :reducible(evidence)
          and evidence.polynomial == scaled
          and evidence.factor == original.factor
          and evidence.factor.coefficients.last() == 1
        continue
      }

      expect Field.new(prime, degree, scaled) == field
    }
  }
}

test "a field's own modulus builds it again" {
  (prime, degree) = each(plain.shapes)
  field = Field.new(prime, degree)
  again = Field.new(prime, degree, field.modulus())
  expect again == field and again.generator() == field.generator()
}

test "coefficients are read modulo the prime, and the leading one needn't be 1" {
  modulus = Polynomial.new(each([-1, 1, 1], [5, 4, 7], [1, 2, 2], [-7, 1 << 40, 1]))
  expect Field.new(3, 2, modulus) == Field.new(3, 2, Polynomial.new([2, 1, 1]))
  expect Field.new(3, 2, Polynomial.new([-2, 0, 2])) fails :reducible(evidence)
    and plain.product(evidence.factor.coefficients, evidence.cofactor.coefficients, 3) == [1, 0, 2]
}

test "a modulus of another degree is refused" {
  expect Field.new(2, 8, Polynomial.from_bits(0x1d)) fails :wrong_degree(8, found)
    and found.degree() == 4
  expect Field.new(3, 2, Polynomial.new([1, 1, 3])) fails :wrong_degree(2, found)
    and found.degree() == 1
  expect Field.new(3, 1, Polynomial.new([])) fails :wrong_degree(1, _)
  expect Field.new(2, 4, Polynomial.from_bits(0x11d)) fails :wrong_degree(4, found)
    and found.degree() == 8
}

test "leading terms that are multiples of the prime don't count" {
  expect Field.new(3, 2, Polynomial.new([2, 1, 1, -3, 6])) == Field.new(3, 2)
}

test "any coefficients give a field or a reason" (coefficients: [Int; 4]) {
  field = Field.new(1621, 3, Polynomial.new(coefficients)) catch e {
    expect e is :reducible(_) | :wrong_degree(3, _)
    return
  }

  expect field.generator().power(field.size() - 1).is_one()
}
