// Logarithms and orders of a field's nonzero elements.

import ./group { Group }
import ./integers { product_of }

// Returns the least exponent that takes the generator to `a`.
internal fn log(group: Group, a: u32) -> Int {
  claim 0 <= result < group.arithmetic.period()
    and group.model().power(group.generator, result) == a

  arithmetic = group.arithmetic
  if arithmetic.tables is some(tables) { return tables.log(a) }
  found = subgroup_log(group, a, group.period_factors)

  // That search isn't proved, and one more power costs little beside it.
  if not 0 <= found < arithmetic.period() or arithmetic.power(group.generator, found) != a {
    panic("the generator's power by a log is the element")
  }

  found
}

// Returns the log of a member of the subgroup whose order has these prime factors. The base is that
// subgroup's generator, which is the field's to the power of period / order.
//
// This is the method of Pohlig and Hellman. Each factor gives one digit of the log, in mixed radix.
internal fn subgroup_log(group: Group, a: u32, factors: [Int]) -> Int {
  arithmetic = group.arithmetic
  order = product_of(factors)
  base = group.subgroup_generator(order)

  // `a` is always `rest` times base^found, and the log of `rest` is a multiple of `place`.
  var found = 0, place = 1, rest = a
  for factor in factors {
    digit = search(group, arithmetic.power(rest, order / place / factor), factor)
    found += digit * place
    rest = arithmetic.multiply(rest, arithmetic.power(base, -digit * place))
    place *= factor
  }

  found
}

// Finds a log in the subgroup of this order by baby steps and giant steps, in time and memory that
// grow as the order's square root.
fn search(group: Group, a: u32, order: Int) -> Int {
  if a == 1 { return 0 }
  arithmetic = group.arithmetic
  base = group.subgroup_generator(order)
  stride = (order - 1).isqrt() + 1

  var baby_steps = Map<u32, Int>(), power: u32 = 1
  for exponent in 0..stride {
    if power == a { return exponent }
    baby_steps[power] = exponent
    power = arithmetic.multiply(power, base)
  }

  giant_step = arithmetic.inverse(power)
  var rest = a
  for strides in 1..stride {
    rest = arithmetic.multiply(rest, giant_step)
    if baby_steps.get(rest) is some(exponent) { return strides * stride + exponent }
  }

  panic("a member of a subgroup is a power of its generator")
}

// Returns the least positive exponent that takes `a` to one.
internal fn order(group: Group, a: u32) -> Int {
  var exponent: Int = group.arithmetic.period()
  for factor in group.period_factors {
    if group.arithmetic.power(a, exponent / factor) == 1 { exponent /= factor }
  }

  exponent
}
