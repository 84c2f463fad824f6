// The steps from the model's laws to the claims about elements.

part of element

proof fn reduced_exponent(m: Model, g: Int, a: Int, exponent: Int) {
  require generates(m, g), m.has(a), a != 0

  spec reduced = m.power(a, exponent.floor_mod(period(m)))
  claim if exponent >= 0 {
    reduced == m.power(a, exponent)
  } else {
    m.product(reduced, m.power(a, -exponent)) == 1
  }

  every_cycle_fits(m, g, a)
  if exponent < 0 {
    whole = exponent.floor_mod(period(m)) - exponent
    exponents_add(m, a, exponent.floor_mod(period(m)), -exponent)
    powers_repeat(m, a, period(m), whole)
  }
}

proof fn powers_of_zero(m: Model, exponent: Int) {
  claim if exponent > 0 { m.power(0, exponent) == 0 }

  if exponent > 0 { times_zero(m, m.power(0, exponent - 1)) }
}

proof fn inverse_cancels(m: Model, a: Int, b: Int, inverse: Int) {
  require m.has(a), m.has(b), m.has(inverse), m.product(b, inverse) == 1

  claim m.product(m.product(a, inverse), b) == a

  product_associates(m, a, inverse, b)
  product_commutes(m, b, inverse)
  times_one(m, a)
}

proof fn both_roots_square(m: Model, root: Int) {
  require m.has(root)

  spec other = m.negation(root)
  claim m.product(root, root) == m.power(root, 2) and m.product(other, other) == m.power(root, 2)

  next_power(m, root, 0)
  times_one(m, root)
  product_commutes(m, 1, root)

  minus_one = m.prime - 1
  times_minus_one(m, other)
  negation_undoes_itself(m, root)
  product_commutes(m, root, minus_one)
  product_associates(m, other, minus_one, root)
}

// What `log_base` needs for the cases that take no logs.
proof fn simple_powers(m: Model, g: Int, base: Int) {
  require generates(m, g), m.has(base)

  claim m.power(base, 1) == base
  claim every exponent: Int {
    if exponent >= 1 { (m.power(base, exponent) == 0) == (base == 0) }
  } by {
    only_zero_reaches_zero(m, g, base, exponent)
  }

  times_one(m, base)
  product_commutes(m, 1, base)
}

proof fn only_zero_reaches_zero(m: Model, g: Int, base: Int, exponent: Int) {
  require generates(m, g), m.has(base), exponent >= 0
  decreases exponent

  claim (m.power(base, exponent) == 0) == (base == 0 and exponent > 0)

  powers_of_zero(m, exponent)
  if base != 0 and exponent > 0 {
    only_zero_reaches_zero(m, g, base, exponent - 1)
    product_is_nonzero(m, g, m.power(base, exponent - 1), base)
  }
}

// Taking logs turns an equation between powers into a congruence.
proof fn logs_decide(m: Model, g: Int, target_log: Int, base_log: Int) {
  require generates(m, g), 0 <= target_log < period(m), base_log >= 0

  claim every exponent: Int {
    if exponent >= 0 {
      (m.power(m.power(g, base_log), exponent) == m.power(g, target_log))
        == ((base_log * exponent - target_log) % period(m) == 0)
    }
  } by {
    exponents_multiply(m, g, base_log, exponent)
    equal_powers(m, g, base_log * exponent, target_log)
  }
}

proof fn equal_powers(m: Model, g: Int, exponent: Int, log: Int) {
  require generates(m, g), exponent >= 0, 0 <= log < period(m)

  claim (m.power(g, exponent) == m.power(g, log)) == ((exponent - log) % period(m) == 0)

  reduced = exponent % period(m)
  powers_repeat(m, g, period(m), exponent)
  if reduced != log { powers_differ(m, g, min(reduced, log), max(reduced, log)) }
}
