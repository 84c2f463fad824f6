// The laws that callers can rely on, where one call's own claims can't state them. They're about
// equality, products, the choice of a generator and the division of polynomials.
//
// The laws of products and division use the calls alone, and not the models, so they'd expose a
// slip that a model shared with the code.

import ./digits { digits_decide }
import ./element { Element }
import ./field { Field }
import ./field_polynomial { FieldPolynomial }
import ./generators { generates, product_is_nonzero }
import ./laws { product_associates, product_commutes, product_distributes, times_one, times_zero }
import ./polynomial { Polynomial }

// Other claims compare fields and elements with `==`, so this says what that means to a caller.
pub proof fn equality_goes_by_prime_modulus_and_generator(a: Element, b: Element) {
  spec same_field = a.field.prime() == b.field.prime()
    and a.field.modulus() == b.field.modulus()
    and a.field.generator().number() == b.field.generator().number()

  claim (a.field == b.field) == same_field
  claim (a == b) == (same_field and a.number() == b.number())
}

pub proof fn equality_goes_by_field_and_coefficients(a: FieldPolynomial, b: FieldPolynomial) {
  claim (a == b) == (a.field == b.field and a.coefficients() == b.coefficients())
}

pub proof fn one_changes_nothing(a: Element) {
  claim if a.times(a.field.one()) returns product { product == a }

  times_one(a.field.model(), a.number())
}

pub proof fn order_doesnt_matter(a: Element, b: Element) {
  claim if a.times(b) returns ab and b.times(a) returns ba { ab == ba }

  if a.field == b.field { product_commutes(a.field.model(), a.number(), b.number()) }
}

pub proof fn grouping_doesnt_matter(a: Element, b: Element, c: Element) {
  claim if a.times(b) returns ab
      and ab.times(c) returns left
      and b.times(c) returns bc
      and a.times(bc) returns right {
    left == right
  }

  if a.field == b.field and b.field == c.field {
    product_associates(a.field.model(), a.number(), b.number(), c.number())
  }
}

pub proof fn products_distribute(a: Element, b: Element, c: Element) {
  claim if a.plus(b) returns sum
      and sum.times(c) returns left
      and a.times(c) returns ac
      and b.times(c) returns bc
      and ac.plus(bc) returns right {
    left == right
  }

  product_distributes(a.field.model(), a.number(), b.number(), c.number())
}

// If the modulus had two factors, their product would be zero. So no such modulus is accepted.
pub proof fn only_zero_gives_zero(a: Element, b: Element) {
  claim if a.times(b) returns product { product.is_zero() == (a.is_zero() or b.is_zero()) }

  m = a.field.model()
  if a.field == b.field {
    times_zero(m, a.number())
    times_zero(m, b.number())
    if not a.is_zero() and not b.is_zero() {
      product_is_nonzero(m, a.field.group.generator, a.number(), b.number())
    }
  }
}

pub proof fn only_a_bad_choice_is_refused(
  prime: Int,
  degree: Int,
  modulus: Polynomial?,
  generator: Int,
) {
  claim if Field.new(prime, degree, modulus) returns usual
      and Field.new(prime, degree, modulus, generator) fails _ {
    not generates(usual.model(), generator)
  }
}

pub proof fn a_choice_keeps_the_modulus(
  prime: Int,
  degree: Int,
  modulus: Polynomial?,
  generator: Int,
) {
  claim if Field.new(prime, degree, modulus) returns usual
      and Field.new(prime, degree, modulus, generator) returns chosen {
    chosen.modulus() == usual.modulus()
      and (chosen == usual) == (generator == usual.generator().number())
  }
}

pub proof fn sums_and_products_ignore_the_generator(
  a: Element,
  b: Element,
  c: Element,
  d: Element,
) {
  spec look_alike = a.field.prime() == c.field.prime()
    and a.field.modulus() == c.field.modulus()
    and a.number() == c.number()
    and b.number() == d.number()

  claim if look_alike and a.plus(b) returns first and c.plus(d) returns second {
    first.number() == second.number()
  }

  claim if look_alike and a.times(b) returns first and c.times(d) returns second {
    first.number() == second.number()
  }

  if look_alike {
    digits_decide(a.field.model().tail, c.field.model().tail, a.field.prime(), a.field.degree())
  }
}

pub proof fn division_is_exact(dividend: FieldPolynomial, divisor: FieldPolynomial) {
  claim if dividend.divided_by(divisor) returns (quotient, remainder)
      and quotient.times(divisor) returns product
      and product.plus(remainder) returns whole {
    whole == dividend
  }
}
