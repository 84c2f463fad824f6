// The steps from the laws of a field to the claims about its polynomials.

part of polynomial_ring

proof fn zero_laws(m: Model) {
  claim m.has(0)
  claim every a: Int {
    if m.has(a) {
      m.sum(a, 0) == a and m.sum(0, a) == a and m.product(a, 0) == 0 and m.product(0, a) == 0
    }
  } by {
    plus_zero(m, a)
    times_zero(m, a)
  }
}

proof fn horner_step(m: Model, a: [u32], power: Int, higher: Int, x: Int) {
  require is_over(m, a), m.has(higher), m.has(x), 0 <= power < a.size
  require m.product(higher, m.power(x, power + 1)) == value_from(m, a, power + 1, x)

  claim m.product(m.sum(a[power], m.product(higher, x)), m.power(x, power))
    == value_from(m, a, power, x)

  product_distributes(m, a[power], m.product(higher, x), m.power(x, power))
  product_associates(m, higher, x, m.power(x, power))
  product_commutes(m, x, m.power(x, power))
  next_power(m, x, power)
}

// Whether `add_multiple` has added just this many of the polynomial's terms.
spec fn has_added(
  m: Model,
  before: [u32],
  after: [u32],
  shift: Int,
  polynomial: [u32],
  count: Int,
  scale: Int,
) -> Bool {
  after.size == before.size and every power in 0..after.size {
    after[power]
      == if shift <= power < shift + count {
        m.sum(before[power], m.product(term(polynomial, power - shift), scale))
      } else {
        Int(before[power])
      }
  }
}
