// Roots of a field's nonzero elements.

import ./arithmetic { Arithmetic }
import ./integers { divide_mod, product_of }
import ./logarithms { subgroup_log }

// Returns something whose power by this index is `a`, or none if there's no such element.
//
// This is the method of Tonelli and Shanks, for any index. It splits the period in two. In the part
// that shares no prime with the index, a root is just a power. Only the other part needs a log.
internal fn one_root(field: Arithmetic, a: u32, index: Int) -> u32? {
  require a != 0, index >= 1

  claim if result is some(root) { root != 0 and field.power(root, index) == a }

  shared_factors = field.period_factors.filter(factor => index % factor == 0)
  shared_order = product_of(shared_factors)
  exponent = divide_mod(1, index, field.period() / shared_order) else panic("no prime is shared")
  guess = field.power(a, exponent)

  // The guess's power misses `a` by a member of the subgroup of the shared order.
  miss = field.multiply(a, field.inverse(field.power(guess, index)))
  correction = try divide_mod(subgroup_log(field, miss, shared_factors), index, shared_order)
  root = field.multiply(guess, field.power(field.subgroup_generator(shared_order), correction))

  if root == 0 or field.power(root, index) != a { panic("a root's power is the element") }
  root
}

// Returns every such root, in rising order. Any two of them differ by a root of one.
internal fn all_roots(field: Arithmetic, a: u32, index: Int) -> List<u32> {
  var root = one_root(field, a, index) else return []
  count = index.gcd(field.period())
  root_of_one = field.subgroup_generator(count)

  var roots = List<u32>()
  for _ in 0..count {
    roots.push(root)
    root = field.multiply(root, root_of_one)
  }

  roots.sort()
  roots
}
