// Roots of a field's nonzero elements.

import ./arithmetic { Arithmetic }
import ./generators { every_cycle_fits, generates, period }
import ./integers { divide_mod, product_of }
import ./laws { exponents_multiply, powers_of_one }
import ./logarithms { subgroup_log }
import ./model { Model }

// Returns something whose power by this index is `a`, or none if there's no such element.
//
// This is the method of Tonelli and Shanks, for any index. It splits the period in two. In the part
// that shares no prime with the index, a root is just a power. Only the other part needs a log.
internal fn one_root(field: Arithmetic, a: u32, index: Int) -> u32? {
  require a != 0, index >= 1

  claim if result is some(root) { root != 0 and field.power(root, index) == a }
  claim if result is none {
    every other in 1..field.ring.size { field.model().power(other, index) != a }
  }

  shared_factors = field.period_factors.filter(factor => index % factor == 0)
  shared_order = product_of(shared_factors)
  exponent = divide_mod(1, index, field.period() / shared_order) else panic("no prime is shared")
  guess = field.power(a, exponent)

  // The guess's power misses `a` by a member of the subgroup of the shared order.
  miss = field.multiply(a, field.inverse(field.power(guess, index)))
  correction = divide_mod(subgroup_log(field, miss, shared_factors), index, shared_order) else {
    confirm_no_root(field, a, index)
    return none
  }

  root = field.multiply(guess, field.power(field.subgroup_generator(shared_order), correction))

  if root == 0 or field.power(root, index) != a { panic("a root's power is the element") }
  root
}

// The search for a root isn't proved, so when it finds none, Euler's criterion has to agree.
fn confirm_no_root(field: Arithmetic, a: u32, index: Int) {
  require a != 0, index >= 1

  claim every other in 1..field.ring.size { field.model().power(other, index) != a } by {
    eulers_criterion(field.model(), field.generator, other, index, index.gcd(field.period()))
  }

  if field.power(a, field.period() / index.gcd(field.period())) == 1 {
    panic("a root is found if there is one")
  }
}

proof fn eulers_criterion(m: Model, g: Int, root: Int, index: Int, shared: Int) {
  require generates(m, g), m.has(root), root != 0
  require index >= 1, shared >= 1, index % shared == 0, period(m) % shared == 0

  claim m.power(m.power(root, index), period(m) / shared) == 1

  // Together the two exponents make a multiple of the period.
  prove index * (period(m) / shared) == period(m) * (index / shared)

  exponents_multiply(m, root, index, period(m) / shared)
  exponents_multiply(m, root, period(m), index / shared)
  every_cycle_fits(m, g, root)
  powers_of_one(m, index / shared)
}

// Returns every root of `a`, in rising order. Any two of them differ by a root of one.
internal fn all_roots(field: Arithmetic, a: u32, index: Int) -> List<u32> {
  var root = one_root(field, a, index) else return []
  count = index.gcd(field.period())
  root_of_one = field.subgroup_generator(count)

  var roots = List<u32>()
  for _ in 0..count {
    roots.push(root)
    root = field.multiply(root, root_of_one)
  }

  roots.sort()
  roots
}
