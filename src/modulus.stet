// Checks a defining polynomial that a caller has supplied.

import ./digits { from_digits }
import ./factoring { smallest_factor }
import ./field { FieldError }
import ./integers { Modulus }
import ./polynomial { Polynomial }
import ./polynomial_ring { PolynomialRing, without_leading_zeros }
import ./ring { Ring }

// The evidence that a polynomial can't define a field. Modulo the prime, it's the product of two
// others, and neither of those is a constant.
pub type Factorization {
  pub readonly prime: Int,
  pub readonly polynomial: Polynomial,  // As it was given, with its coefficients reduced.
  pub readonly factor: Polynomial,      // This is monic, and no factor has a lower degree.
  pub readonly cofactor: Polynomial,
}
  where prime >= 2,
    factor.degree() >= 1,
    cofactor.degree() >= 1,
    is_product(polynomial, factor, cofactor, prime)

Factorization is Equal

Factorization is Shown {
  fn text(self) -> Text { "{@polynomial} = ({@factor})({@cofactor}) modulo {@prime}" }
}

// This multiplies plain integers, so that it shares nothing with the code that found the factors.
fn is_product(whole: Polynomial, a: Polynomial, b: Polynomial, prime: Int) -> Bool {
  require prime >= 2

  var product = List.filled(a.coefficients.size + b.coefficients.size, 0)
  for i, left in a.coefficients {
    for j, right in b.coefficients {
      product[i + j] = Int((i128(left) * right + product[i + j]) % prime)
    }
  }

  Polynomial.new(product) == whole
}

// Returns the field that this polynomial defines.
internal fn checked_ring(prime: Modulus, degree: Int, modulus: Polynomial) -> Ring
    fails FieldError {
  given = without_leading_zeros(modulus.coefficients.map(n => u32(n.floor_mod(prime))))
  if given.size - 1 != degree { fail :wrong_degree(degree, Polynomial.from_residues(given)) }

  // A constant multiple of a polynomial defines the same field.
  polynomials = PolynomialRing { field: Ring.new(prime, 1, 0) }
  monic = polynomials.monic(given)
  if smallest_factor(polynomials, monic) is some(factor) {
    fail :reducible(Factorization {
      prime,
      polynomial: Polynomial.from_residues(given),
      factor: Polynomial.from_residues(factor),
      cofactor: Polynomial.from_residues(polynomials.divide(given, factor).0),
    })
  }

  Ring.new(prime, degree, from_digits(monic[..degree], prime))
}
