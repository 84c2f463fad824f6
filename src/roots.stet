// Roots of a field's nonzero elements.

import ./generators { every_cycle_fits, generates, period }
import ./group { Group }
import ./integers { divide_mod, product_of }
import ./laws { exponents_multiply, powers_of_one }
import ./logarithms { subgroup_log }
import ./model { Model }

// Returns something whose power by this index is `a`, or none if there's no such element.
//
// This is the method of Tonelli and Shanks, for any index. It splits the period in two. In the part
// that shares no prime with the index, a root is just a power. Only the other part needs a log.
internal fn one_root(group: Group, a: u32, index: Int) -> u32? {
  require a != 0, index >= 1

  claim if result is some(root) { root != 0 and group.arithmetic.power(root, index) == a }
  claim if result is none {
    every other in 1..group.arithmetic.ring.size { group.model().power(other, index) != a }
  }

  arithmetic = group.arithmetic
  shared_factors = group.period_factors.filter(factor => index % factor == 0)
  shared_order = product_of(shared_factors)
  exponent =
    divide_mod(1, index, arithmetic.period() / shared_order) else panic("no prime is shared")
  guess = arithmetic.power(a, exponent)

  // The guess's power misses `a` by a member of the subgroup of the shared order.
  miss = arithmetic.multiply(a, arithmetic.inverse(arithmetic.power(guess, index)))
  correction = divide_mod(subgroup_log(group, miss, shared_factors), index, shared_order) else {
    confirm_no_root(group, a, index)
    return none
  }

  root =
    arithmetic.multiply(guess, arithmetic.power(group.subgroup_generator(shared_order), correction))

  if root == 0 or arithmetic.power(root, index) != a { panic("a root's power is the element") }
  root
}

// The search for a root isn't proved, so when it finds none, Euler's criterion has to agree.
fn confirm_no_root(group: Group, a: u32, index: Int) {
  require a != 0, index >= 1

  spec m = group.model()
  claim every other in 1..group.arithmetic.ring.size { m.power(other, index) != a } by {
    eulers_criterion(m, group.generator, other, index, index.gcd(period(m)))
  }

  order = group.arithmetic.period()
  if group.arithmetic.power(a, order / index.gcd(order)) == 1 {
    panic("a root is found if there is one")
  }
}

proof fn eulers_criterion(m: Model, g: Int, root: Int, index: Int, shared: Int) {
  require generates(m, g), m.has(root), root != 0
  require index >= 1, shared >= 1, index % shared == 0, period(m) % shared == 0

  claim m.power(m.power(root, index), period(m) / shared) == 1

  // Together the two exponents make a multiple of the period.
  prove index * (period(m) / shared) == period(m) * (index / shared)

  exponents_multiply(m, root, index, period(m) / shared)
  exponents_multiply(m, root, period(m), index / shared)
  every_cycle_fits(m, g, root)
  powers_of_one(m, index / shared)
}

// Returns every root of `a`, in rising order. Any two of them differ by a root of one.
internal fn all_roots(group: Group, a: u32, index: Int) -> List<u32> {
  var root = one_root(group, a, index) else return []
  count = index.gcd(group.arithmetic.period())
  root_of_one = group.subgroup_generator(count)

  var roots = List<u32>()
  for _ in 0..count {
    roots.push(root)
    root = group.arithmetic.multiply(root, root_of_one)
  }

  roots.sort()
  roots
}
