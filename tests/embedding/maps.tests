import finitefield { DifferentFields, Embedding, Field, NotASubfield, Polynomial }
import random
import ../samples {
  drawn_element, drawn_field, drawn_subfield, every_field, field_modulo, field_of_any_size,
  nonzero_elements, small_field,
}
import ./helpers { expect_arithmetic_kept, expect_joined, large_embedding, small_embedding }

test "a map between small fields keeps every sum and product" {
  map = small_embedding()
  expect map.apply(map.source.one()) == map.target.one()
  for a in map.source.elements() {
    for b in map.source.elements() { expect_arithmetic_kept(map, a, b) }
  }
}

test "a map between large fields keeps sums and products" {
  map = large_embedding()
  expect map.apply(map.source.one()) == map.target.one()
  elements = nonzero_elements(map.source, 4)
  for a in elements {
    for b in elements { expect_arithmetic_kept(map, a, b) }
  }
}

test "a map keeps sums and products, and can be undone and joined, under any moduli" (seed: Int) {
  var rng = random.new(seed)
  top = drawn_field(edit rng)
  middle = drawn_subfield(top, edit rng)
  map = Embedding.new(middle, top)
  a = drawn_element(middle, edit rng)
  expect_arithmetic_kept(map, a, drawn_element(middle, edit rng))
  expect map.preimage(map.apply(a)) == a

  b = drawn_element(top, edit rng)
  expect (map.preimage(b) is not none) == (b.power(middle.size()) == b)
  _ = expect_joined(drawn_subfield(middle, edit rng), middle, top)
}

test "x goes to the smallest root of the modulus" {
  aes = Field.new(2, 8, Polynomial.from_bits(0x11b))
  target = Field.new(2, 8)
  smallest = target.elements().first_where(root => aes.modulus().at(root).is_zero())
  expect Embedding.new(aes, target).apply(aes.element(2)) == smallest
}

test "x goes to the smallest root of every modulus of a small field" {
  (prime, degree, multiple) = each((2, 2, 6), (2, 4, 4), (3, 2, 6), (3, 3, 3), (5, 2, 4), (7, 2, 2))
  target = Field.new(prime, multiple)
  for source in every_field(prime, degree) {
    modulus = source.modulus()
    smallest = target.elements().first_where(root => modulus.at(root).is_zero())
    expect Embedding.new(source, target).apply(source.element(prime)) == smallest
  }
}

test "x goes to 130 from GF(3^2) into GF(3^6)" {
  map = Embedding.new(Field.new(3, 2), Field.new(3, 6))
  expect map.apply(map.source.element(3)).number() == 130
}

test "x goes to the smallest root of the modulus in a large field" {
  map = large_embedding()
  if map.source.degree() == 1 { return }
  image = map.apply(map.source.element(map.source.prime()))

  // Raising a root to the prime gives another, and there are only as many as the degree.
  var roots = Set<Int>(), root = image
  for _ in 0..map.source.degree() {
    expect map.source.modulus().at(root).is_zero() and image.number() <= root.number()
    roots.add(root.number())
    root = root.power(map.source.prime())
  }

  expect roots.size == map.source.degree()
}

test "a field's map into itself changes nothing" {
  field = small_field()
  map = Embedding.new(field, field)
  expect field.elements().all(a => map.apply(a) == a)
}

test "a field of any size maps into itself unchanged" {
  field = field_of_any_size()
  map = Embedding.new(field, field)
  expect nonzero_elements(field, 4).all(a => map.apply(a) == a)
}

test "a field that doesn't fit is refused" {
  source = each(Field.new(2, 3), Field.new(2, 8), Field.new(3))
  expect Embedding.new(source, Field.new(2, 4)) fails NotASubfield { .. }
}

test "a map refuses an element from the wrong end" {
  map = Embedding.new(Field.new(2, 2), Field.new(2, 4))
  expect map.apply(map.target.one()) fails DifferentFields { .. }
  expect map.preimage(map.source.one()) fails DifferentFields { .. }
  expect map.minimal_polynomial(map.source.one()) fails DifferentFields { .. }
  expect map.then(map) fails DifferentFields { .. }
}

test "maps that don't meet are refused, with the two ends that should have" {
  first = Embedding.new(Field.new(2), Field.new(2, 2))
  next = Embedding.new(Field.new(2, 3), Field.new(2, 6))
  expect first.then(next) fails DifferentFields { expected, found }
    and expected == next.source
    and found == first.target
}

test "a joined map does what its two parts do" {
  _ = expect_joined(Field.new(2, 3), Field.new(2, 6), Field.new(2, 12))
}

test "a joined map does what its two parts do, even where the direct map doesn't" {
  (prime, low, middle, high) =
    each((2, 2, 4, 8), (2, 3, 6, 12), (2, 2, 6, 18), (3, 2, 4, 4), (5, 2, 4, 4))
  bottom = Field.new(prime, low)
  top = Field.new(prime, high)
  var differing = 0
  for field in every_field(prime, middle) { differing += Int(expect_joined(bottom, field, top)) }

  // Otherwise these towers couldn't tell the two maps apart.
  expect differing > 0
}

test "a joined map does what its two parts do between large fields" {
  (prime, degree, tail) = each((2, 32, 0x8d), (3, 11, 11))
  field = Field.new(prime, degree)

  // Going there and back is the field's map into itself.
  expect not expect_joined(field, field_modulo(prime, degree, tail), field)
}

test "a joined map does what its two parts do in a large tower, where the direct map doesn't" {
  (prime, low, middle, high) = each((2, 8, 16, 32), (3, 5, 10, 20))
  expect expect_joined(Field.new(prime, low), Field.new(prime, middle), Field.new(prime, high))
}

test "from GF(4) to GF(256), x goes to 215 through GF(16) and to 214 directly" {
  (bottom, middle, top) = (Field.new(2, 2), Field.new(2, 4), Field.new(2, 8))
  x = bottom.element(2)
  expect Embedding.new(bottom, middle).then(Embedding.new(middle, top)).apply(x).number() == 215
  expect Embedding.new(bottom, top).apply(x).number() == 214
}

test "every preimage in a small field is the one that a search finds" {
  map = small_embedding()
  for b in map.target.elements() {
    expect map.preimage(b) == map.source.elements().first_where(a => map.apply(a) == b)
  }
}

test "a preimage undoes a map between large fields" {
  map = large_embedding()
  for a in nonzero_elements(map.source, 4) { expect map.preimage(map.apply(a)) == a }
  expect (map.preimage(map.target.generator()) is none) == (map.source.size() < map.target.size())
}

test "an element that's one term away from the subfield has a preimage only if it's inside too" {
  map = large_embedding()
  image = map.apply(map.source.generator())
  for place in 0..map.target.degree() {
    b = image.plus(map.target.element(map.target.prime().pow(place)))

    // The subfield is the elements that this power leaves alone.
    origin = map.preimage(b)
    expect (origin is not none) == (b.power(map.source.size()) == b)
    if origin is some(a) { expect map.apply(a) == b }
  }
}

test "only an image has a preimage, under every modulus of a small field" {
  (prime, degree, multiple) = each((2, 2, 4), (2, 3, 6), (3, 2, 4))
  for target in every_field(prime, multiple) {
    map = Embedding.new(Field.new(prime, degree), target)
    expect target.elements().filter_map(b => map.preimage(b)).size == map.source.size()
  }
}

test "a minimal polynomial over a subfield has the element as a root, and the lowest degree" {
  map = if each(true, false) { small_embedding() } else { large_embedding() }
  for a in nonzero_elements(map.target, 6) + [map.target.zero()] {
    coefficients = map.minimal_polynomial(a)
    var value = map.target.zero()
    for coefficient in reverse coefficients { value = value.times(a).plus(map.apply(coefficient)) }
    expect value.is_zero() and coefficients.last() == map.source.one()

    // The element and the subfield together make a field whose degree is the lcm of theirs.
    own_degree = a.minimal_polynomial().degree()
    expect coefficients.size - 1 == own_degree / own_degree.gcd(map.source.degree())
  }
}
