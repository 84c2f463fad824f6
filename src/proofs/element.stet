// The steps from the model's laws to the claims about elements.

part of element

proof fn reduced_exponent(m: Model, g: Int, a: Int, exponent: Int) {
  require generates(m, g), m.has(a), a != 0

  spec reduced = m.power(a, exponent.floor_mod(period(m)))
  claim if exponent >= 0 {
    reduced == m.power(a, exponent)
  } else {
    m.product(reduced, m.power(a, -exponent)) == 1
  }

  every_cycle_fits(m, g, a)
  if exponent < 0 {
    whole = exponent.floor_mod(period(m)) - exponent
    exponents_add(m, a, exponent.floor_mod(period(m)), -exponent)
    powers_repeat(m, a, period(m), whole)
  }
}

proof fn powers_of_zero(m: Model, exponent: Int) {
  claim if exponent > 0 { m.power(0, exponent) == 0 }

  if exponent > 0 { times_zero(m, m.power(0, exponent - 1)) }
}

proof fn inverse_cancels(m: Model, a: Int, b: Int, inverse: Int) {
  require m.has(a), m.has(b), m.has(inverse), m.product(b, inverse) == 1

  claim m.product(m.product(a, inverse), b) == a

  product_associates(m, a, inverse, b)
  product_commutes(m, b, inverse)
  times_one(m, a)
}

proof fn both_roots_square(m: Model, root: Int) {
  require m.has(root)

  spec other = m.negation(root)
  claim m.product(root, root) == m.power(root, 2) and m.product(other, other) == m.power(root, 2)

  next_power(m, root, 0)
  times_one(m, root)
  product_commutes(m, 1, root)

  minus_one = m.prime - 1
  times_minus_one(m, other)
  negation_undoes_itself(m, root)
  product_commutes(m, root, minus_one)
  product_associates(m, other, minus_one, root)
}
