// The steps from the laws of a field to the claims about its polynomials.

part of polynomial_ring

proof fn zero_laws(m: Model) {
  claim m.has(0)
  claim every a: Int {
    if m.has(a) {
      m.sum(a, 0) == a and m.sum(0, a) == a and m.product(a, 0) == 0 and m.product(0, a) == 0
    }
  } by {
    plus_zero(m, a)
    times_zero(m, a)
  }
}

proof fn horner_step(m: Model, a: [u32], power: Int, higher: Int, x: Int) {
  require is_over(m, a), m.has(higher), m.has(x), 0 <= power < a.size
  require m.product(higher, m.power(x, power + 1)) == value_from(m, a, power + 1, x)

  claim m.product(m.sum(a[power], m.product(higher, x)), m.power(x, power))
    == value_from(m, a, power, x)

  product_distributes(m, a[power], m.product(higher, x), m.power(x, power))
  product_associates(m, higher, x, m.power(x, power))
  product_commutes(m, x, m.power(x, power))
}

// Whether `add_multiple` has added just this many of the polynomial's terms.
spec fn has_added(
  m: Model,
  before: [u32],
  after: [u32],
  shift: Int,
  polynomial: [u32],
  count: Int,
  scale: Int,
) -> Bool {
  after.size == before.size and every power in 0..after.size {
    after[power]
      == if shift <= power < shift + count {
        m.sum(before[power], m.product(term(polynomial, power - shift), scale))
      } else {
        Int(before[power])
      }
  }
}

proof fn products_commute(m: Model, a: [u32], b: [u32], power: Int) {
  require is_over(m, a), is_over(m, b)

  claim product_term(m, a, 0, b, power) == product_term(m, b, 0, a, power)

  zero_laws(m)
  higher_terms_add_nothing(m, a, 0, b, power)
  higher_terms_add_nothing(m, b, max(power + 1, 0), a, power)
  if power >= 0 { terms_change_sides(m, a, 0, b, power) }
}

proof fn higher_terms_add_nothing(m: Model, a: [u32], lowest: Int, b: [u32], power: Int) {
  require is_over(m, a), lowest >= 0
  decreases a.size - lowest

  claim if lowest > power { product_term(m, a, lowest, b, power) == 0 }

  zero_laws(m)
  if lowest < a.size { higher_terms_add_nothing(m, a, lowest + 1, b, power) }
}

// What a's terms below x^lowest add to a coefficient is what b's highest terms add to it.
proof fn terms_change_sides(m: Model, a: [u32], lowest: Int, b: [u32], power: Int) {
  require is_over(m, a), is_over(m, b), 0 <= lowest <= power + 1
  decreases power + 1 - lowest

  spec of_b = product_term(m, b, power + 1 - lowest, a, power)
  claim m.sum(product_term(m, a, lowest, b, power), of_b) == product_term(m, b, 0, a, power)

  if lowest > power {
    higher_terms_add_nothing(m, a, lowest, b, power)
    plus_zero(m, of_b)
  } else {
    times_zero(m, term(b, power - lowest))
    times_zero(m, term(a, lowest))
    plus_zero(m, 0)
    moved = m.product(term(b, power - lowest), term(a, lowest))
    of_a = product_term(m, a, lowest + 1, b, power)
    terms_change_sides(m, a, lowest + 1, b, power)
    product_commutes(m, term(b, power - lowest), term(a, lowest))

    // The same product of two terms leaves one sum and joins the other.
    prove product_term(m, a, lowest, b, power) == m.sum(of_a, moved)
    prove product_term(m, b, power - lowest, a, power) == m.sum(of_b, moved)
    sum_associates(m, of_a, moved, of_b)
    sum_commutes(m, moved, of_b)
  }
}

// Whether long division has found the quotient's terms from x^lowest up.
spec fn is_divided_down_to(
  m: Model,
  a: [u32],
  divisor: [u32],
  quotient: [u32],
  rest: [u32],
  lowest: Int,
) -> Bool {
  is_over(m, quotient)
    and is_over(m, rest)
    and (every power in lowest + divisor.size - 1..rest.size { term(rest, power) == 0 })
    and every power: Int {
      m.sum(product_term(m, quotient, lowest, divisor, power), term(rest, power)) == term(a, power)
    }
}

proof fn division_step(
  m: Model,
  a: [u32],
  divisor: [u32],
  old_quotient: [u32],
  old_rest: [u32],
  quotient: [u32],
  rest: [u32],
  lowest: Int,
) {
  spec top = lowest + divisor.size - 1
  spec found = term(quotient, lowest)

  require is_over(m, divisor), is_over(m, rest), divisor.last() == 1, 0 <= lowest < quotient.size
  require top < rest.size <= Int.max_value()
  require is_divided_down_to(m, a, divisor, old_quotient, old_rest, lowest + 1)
  require quotient.size == old_quotient.size,
    rest.size == old_rest.size,
    found == term(old_rest, top)
  require every power in 0..quotient.size {
    power == lowest or quotient[power] == old_quotient[power]
  }

  require every power: Int {
    term(rest, power)
      == m.sum(term(old_rest, power), m.product(term(divisor, power - lowest), m.negation(found)))
  }

  claim is_divided_down_to(m, a, divisor, quotient, rest, lowest)

  // The leading term cancels, and the higher ones stay zero.
  prove every power in top..rest.size { term(rest, power) == 0 } by {
    if power == top {
      times_one(m, m.negation(found))
      product_commutes(m, 1, m.negation(found))
      negation_cancels(m, found)
    } else {
      plus_zero(m, 0)
    }
  }

  prove every power: Int {
    m.sum(product_term(m, quotient, lowest, divisor, power), term(rest, power)) == term(a, power)
  } by {
    higher = product_term(m, old_quotient, lowest + 1, divisor, power)
    lower_terms_are_ignored(m, old_quotient, quotient, lowest + 1, divisor, power)
    transfer_keeps_the_sum(m, higher, term(old_rest, power), term(divisor, power - lowest), found)
  }
}

proof fn lower_terms_are_ignored(
  m: Model,
  a: [u32],
  other: [u32],
  lowest: Int,
  b: [u32],
  power: Int,
) {
  require a.size == other.size, lowest >= 0, every at in lowest..a.size { a[at] == other[at] }
  decreases a.size - lowest

  claim product_term(m, a, lowest, b, power) == product_term(m, other, lowest, b, power)

  if lowest < a.size { lower_terms_are_ignored(m, a, other, lowest + 1, b, power) }
}

// Moving x * y from one side of a sum to the other changes nothing.
proof fn transfer_keeps_the_sum(m: Model, left: Int, right: Int, x: Int, y: Int) {
  require m.has(left), m.has(right), m.has(x), m.has(y)

  spec moved = m.product(x, y)
  spec negated = m.product(x, m.negation(y))
  claim m.sum(m.sum(left, moved), m.sum(right, negated)) == m.sum(left, right)

  times_zero(m, x)
  plus_zero(m, right)
  negation_cancels(m, y)
  product_distributes(m, y, m.negation(y), x)
  product_commutes(m, x, y)
  sum_commutes(m, right, negated)
  sum_associates(m, moved, negated, right)
}

spec fn is_scaled(m: Model, a: [u32], scaled: [u32], scale: Int) -> Bool {
  scaled.size <= a.size
    and every power in 0..a.size { term(scaled, power) == m.product(term(a, power), scale) }
}

proof fn scaled_term(m: Model, a: [u32], scaled: [u32], scale: Int, power: Int) {
  require is_over(m, a), m.has(scale), is_scaled(m, a, scaled, scale)

  claim m.has(term(a, power)) and term(scaled, power) == m.product(term(a, power), scale)

  times_zero(m, scale)
}

// It makes no difference which side of a product is scaled.
proof fn scale_moves(
  m: Model,
  a: [u32],
  scaled_a: [u32],
  b: [u32],
  scaled_b: [u32],
  scale: Int,
  lowest: Int,
  power: Int,
) {
  require is_over(m, a), is_over(m, b), m.has(scale)
  require is_scaled(m, a, scaled_a, scale), is_scaled(m, b, scaled_b, scale)
  decreases a.size - lowest

  claim product_term(m, scaled_a, lowest, b, power) == product_term(m, a, lowest, scaled_b, power)

  if lowest < a.size {
    scaled_term(m, a, scaled_a, scale, lowest)
    times_zero(m, term(b, power - lowest))
    plus_zero(m, 0)
    scale_moves(m, a, scaled_a, b, scaled_b, scale, lowest + 1, power)
    product_associates(m, term(b, power - lowest), scale, term(a, lowest))
    product_commutes(m, scale, term(a, lowest))
  }
}
