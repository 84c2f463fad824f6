// The laws that products obey. They're stated without the model, so they'd expose a slip that it
// shared with the code.

import ./element { Element }
import ./generators { product_is_nonzero }
import ./laws { product_associates, product_commutes, product_distributes, times_one, times_zero }

pub proof fn one_changes_nothing(a: Element) {
  claim if a.times(a.field.one()) returns product { product == a }

  times_one(a.field.model(), a.number())
}

pub proof fn order_doesnt_matter(a: Element, b: Element) {
  claim if a.times(b) returns ab and b.times(a) returns ba { ab == ba }

  if a.field == b.field { product_commutes(a.field.model(), a.number(), b.number()) }
}

pub proof fn grouping_doesnt_matter(a: Element, b: Element, c: Element) {
  claim if a.times(b) returns ab
      and ab.times(c) returns left
      and b.times(c) returns bc
      and a.times(bc) returns right {
    left == right
  }

  if a.field == b.field and b.field == c.field {
    product_associates(a.field.model(), a.number(), b.number(), c.number())
  }
}

pub proof fn products_distribute(a: Element, b: Element, c: Element) {
  claim if a.plus(b) returns sum
      and sum.times(c) returns left
      and a.times(c) returns ac
      and b.times(c) returns bc
      and ac.plus(bc) returns right {
    left == right
  }

  product_distributes(a.field.model(), a.number(), b.number(), c.number())
}

// If the modulus had two factors, their product would be zero. So no such modulus is accepted.
pub proof fn only_zero_gives_zero(a: Element, b: Element) {
  claim if a.times(b) returns product { product.is_zero() == (a.is_zero() or b.is_zero()) }

  m = a.field.model()
  if a.field == b.field {
    times_zero(m, a.number())
    times_zero(m, b.number())
    if not a.is_zero() and not b.is_zero() {
      product_is_nonzero(m, a.field.arithmetic.generator, a.number(), b.number())
    }
  }
}
