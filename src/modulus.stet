// Checks a defining polynomial that a caller has supplied.

import ./arithmetic { Arithmetic }
import ./digits { from_digits }
import ./factoring { lowest_degree_factor }
import ./field { FieldError }
import ./integers { Modulus }
import ./model { Model }
import ./polynomial { Polynomial }
import ./polynomial_ring { PolynomialRing, without_leading_zeros }
import ./ring { Ring }

// The evidence that a polynomial can't define a field. Modulo the prime, it's the product of two
// others, and neither of those is a constant.
pub type Factorization {
  pub readonly prime: Int,
  pub readonly polynomial: Polynomial,  // As it was given, with its coefficients reduced.
  pub readonly factor: Polynomial,      // This is monic, and no factor has a lower degree.
  pub readonly cofactor: Polynomial,
}
  where prime >= 2,
    factor.degree() >= 1,
    cofactor.degree() >= 1,
    is_product(polynomial, factor, cofactor, prime)

Factorization is Equal

Factorization is Shown {
  fn text(self) -> Text { "{@polynomial} = ({@factor})({@cofactor}) modulo {@prime}" }
}

// This multiplies plain integers, so that it shares nothing with the code that found the factors.
fn is_product(whole: Polynomial, a: Polynomial, b: Polynomial, prime: Int) -> Bool {
  require prime >= 2

  var product = List.filled(a.coefficients.size + b.coefficients.size, 0)
  for i, left in a.coefficients {
    for j, right in b.coefficients {
      product[i + j] = Int((i128(left) * right + product[i + j]) % prime)
    }
  }

  Polynomial.new(product) == whole
}

// Whether the polynomial that was factored is the given one, modulo this prime.
internal spec fn Factorization.is_about(self, given: Polynomial, prime: Int) -> Bool {
  @prime == prime
    and has_degree(given, prime, @polynomial.degree())
    and every place, coefficient in @polynomial.coefficients {
      coefficient == given.coefficients[place].floor_mod(prime)
    }
}

// Whether this is the polynomial's degree, once its coefficients are reduced by the prime.
internal spec fn has_degree(given: Polynomial, prime: Int, degree: Int) -> Bool {
  require prime >= 2

  0 <= degree < given.coefficients.size
    and given.coefficients[degree].floor_mod(prime) != 0
    and every place in degree + 1..given.coefficients.size {
      given.coefficients[place].floor_mod(prime) == 0
    }
}

// Whether the polynomial is its leading coefficient times the model's modulus, modulo the prime.
internal spec fn is_multiple(given: Polynomial, m: Model) -> Bool {
  has_degree(given, m.prime, m.degree) and every place in 0..m.degree {
    given.coefficients[place].floor_mod(m.prime)
      == m.at(m.tail, place) * given.coefficients[m.degree].floor_mod(m.prime) % m.prime
  }
}

// Returns the field that this polynomial defines.
internal fn checked_ring(prime: Modulus, degree: Int, modulus: Polynomial) -> Ring
    fails FieldError {
  require prime >= 2, degree >= 1

  claim succeeds or fails :wrong_degree(_, _) or fails :reducible(_)
  claim (fails :wrong_degree(_, _)) == not has_degree(modulus, prime, degree)
  claim if fails :reducible(evidence) { evidence.is_about(modulus, prime) }
  claim if succeeds {
    result.prime == prime and result.degree == degree and is_multiple(modulus, result.model())
  }

  given = without_leading_zeros(modulus.coefficients.map(n => u32(n.floor_mod(prime))))
  if given.size - 1 != degree { fail :wrong_degree(degree, Polynomial.from_numbers(given)) }

  // A constant multiple of a polynomial defines the same field.
  integers = Arithmetic.without_tables(Ring.new(prime, 1, 0))
  polynomials = PolynomialRing.new(integers)
  monic = polynomials.monic(given)
  if lowest_degree_factor(polynomials, monic) is some(factor) {
    fail :reducible(Factorization {
      prime,
      polynomial: Polynomial.from_numbers(given),
      factor: Polynomial.from_numbers(factor),
      cofactor: Polynomial.from_numbers(polynomials.divide(given, factor).0),
    })
  }

  tail = from_digits(monic[..degree], prime)
  spec m = Model { prime, degree, tail }
  prove integers.ring.method is :integers and integers.ring.size == prime
  prove every place in 0..degree + 1 {
    given[place] == modulus.coefficients[place].floor_mod(prime)
  }

  prove every place in 0..degree { Int(monic[place]) * given[degree] % prime == given[place] }
  prove every place in 0..degree { m.at(tail, place) * given[degree] % prime == given[place] }
  Ring.new(prime, degree, tail)
}
