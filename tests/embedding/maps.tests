// What holds of every map, whichever one was found.

import finitefield { DifferentFields, Embedding, Field, NotASubfield }
import random
import ../samples { drawn_element, drawn_field, drawn_subfield, every_field, nonzero_elements }
import ./helpers { expect_arithmetic_kept, expect_joined, large_embedding, small_embedding }

test "a map between small fields keeps every sum and product" {
  map = small_embedding()
  expect map.apply(map.source.one()) == map.target.one()
  for a in map.source.elements() {
    for b in map.source.elements() { expect_arithmetic_kept(map, a, b) }
  }
}

test "a map between large fields keeps sums and products" {
  map = large_embedding()
  expect map.apply(map.source.one()) == map.target.one()
  elements = nonzero_elements(map.source, 4)
  for a in elements {
    for b in elements { expect_arithmetic_kept(map, a, b) }
  }
}

test "a map keeps sums and products, and can be undone and joined, under any moduli" (seed: Int) {
  var rng = random.new(seed)
  top = drawn_field(edit rng)
  middle = drawn_subfield(top, edit rng)
  map = Embedding.new(middle, top)
  a = drawn_element(middle, edit rng)
  expect_arithmetic_kept(map, a, drawn_element(middle, edit rng))
  expect map.preimage(map.apply(a)) == a

  b = drawn_element(top, edit rng)
  expect (map.preimage(b) is not none) == (b.power(middle.size()) == b)
  _ = expect_joined(drawn_subfield(middle, edit rng), middle, top)
}

test "a field that doesn't fit is refused" {
  source = each(Field.new(2, 3), Field.new(2, 8), Field.new(3))
  expect Embedding.new(source, Field.new(2, 4)) fails NotASubfield { .. }
}

test "a map refuses an element from the wrong end" {
  map = Embedding.new(Field.new(2, 2), Field.new(2, 4))
  expect map.apply(map.target.one()) fails DifferentFields { .. }
  expect map.preimage(map.source.one()) fails DifferentFields { .. }
  expect map.minimal_polynomial(map.source.one()) fails DifferentFields { .. }
  expect map.then(map) fails DifferentFields { .. }
}

test "every preimage in a small field is the one that a search finds" {
  map = small_embedding()
  for b in map.target.elements() {
    expect map.preimage(b) == map.source.elements().first_where(a => map.apply(a) == b)
  }
}

test "a preimage undoes a map between large fields" {
  map = large_embedding()
  for a in nonzero_elements(map.source, 4) { expect map.preimage(map.apply(a)) == a }
  expect (map.preimage(map.target.generator()) is none) == (map.source.size() < map.target.size())
}

test "an element that's one term away from the subfield has a preimage only if it's inside too" {
  map = large_embedding()
  image = map.apply(map.source.generator())
  for place in 0..map.target.degree() {
    b = image.plus(map.target.element(map.target.prime().pow(place)))

    // The subfield is the elements that this power leaves alone.
    origin = map.preimage(b)
    expect (origin is not none) == (b.power(map.source.size()) == b)
    if origin is some(a) { expect map.apply(a) == b }
  }
}

test "only an image has a preimage, under every modulus of a small field" {
  (prime, degree, multiple) = each((2, 2, 4), (2, 3, 6), (3, 2, 4))
  for target in every_field(prime, multiple) {
    map = Embedding.new(Field.new(prime, degree), target)
    expect target.elements().filter_map(b => map.preimage(b)).size == map.source.size()
  }
}

test "a minimal polynomial over a subfield has the element as a root, and the lowest degree" {
  map = if each(true, false) { small_embedding() } else { large_embedding() }
  for a in nonzero_elements(map.target, 6) + [map.target.zero()] {
    coefficients = map.minimal_polynomial(a)
    var value = map.target.zero()
    for coefficient in reverse coefficients { value = value.times(a).plus(map.apply(coefficient)) }
    expect value.is_zero() and coefficients.last() == map.source.one()

    // The element and the subfield together make a field whose degree is the lcm of theirs.
    own_degree = a.minimal_polynomial().degree()
    expect coefficients.size - 1 == own_degree / own_degree.gcd(map.source.degree())
  }
}

fn minimal_over_subfield(prime: Int, degree: Int, multiple: Int, number: Int) -> List<Int> {
  map = Embedding.new(Field.new(prime, degree), Field.new(prime, multiple))
  map.minimal_polynomial(map.target.element(number)).map(coefficient => coefficient.number())
}

test minimal_over_subfield {
  2, 4, 8, 2  => [5, 2, 1]
  2, 4, 8, 78 => [2, 1]
  2, 4, 8, 0  => [0, 1]
  3, 2, 4, 3  => [3, 7, 1]
}
