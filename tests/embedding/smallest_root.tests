// Which map is found from a smaller field, or into a standard one.

import finitefield { Embedding, Field, Polynomial }
import ../samples { every_field, field_modulo }
import ./helpers { large_embedding }

test "from the field of AES into the standard one, x goes to the smallest root" {
  aes = Field.new(2, 8, Polynomial.from_bits(0x11b))
  target = Field.new(2, 8)
  smallest = target.elements().first_where(root => aes.modulus().at(root).is_zero())
  expect Embedding.new(aes, target).apply(aes.element(2)) == smallest
}

test "into a small standard field, x goes to the smallest root under any modulus of the source" {
  (prime, degree, multiple) = each((2, 2, 6), (2, 4, 4), (3, 2, 6), (3, 3, 3), (5, 2, 4), (7, 2, 2))
  target = Field.new(prime, multiple)
  for source in every_field(prime, degree) {
    modulus = source.modulus()
    smallest = target.elements().first_where(root => modulus.at(root).is_zero())
    expect Embedding.new(source, target).apply(source.element(prime)) == smallest
  }
}

test "x goes to the smallest root in a large field that's standard, or larger than the source" {
  map = large_embedding()
  if map.source.degree() == 1 { return }
  image = map.apply(map.source.element(map.source.prime()))

  // Raising a root to the prime gives another, and there are only as many as the degree.
  var roots = Set<Int>(), root = image
  for _ in 0..map.source.degree() {
    expect map.source.modulus().at(root).is_zero() and image.number() <= root.number()
    roots.add(root.number())
    root = root.power(map.source.prime())
  }

  expect roots.size == map.source.degree()
}

test "x goes to 130 from GF(3^2) into GF(3^6)" {
  map = Embedding.new(Field.new(3, 2), Field.new(3, 6))
  expect map.apply(map.source.element(3)).number() == 130
}

test "from a smaller field, x goes to the smallest root under any modulus of the target" {
  (prime, degree, multiple) = each((2, 2, 4), (2, 3, 6), (2, 4, 8), (3, 2, 4))
  source = Field.new(prime, degree)
  for target in every_field(prime, multiple) {
    smallest = target.elements().first_where(root => source.modulus().at(root).is_zero())
    expect Embedding.new(source, target).apply(source.element(prime)) == smallest
  }
}

test "a map from a smaller field doesn't go by the standard field" {
  (source, target) = (Field.new(2, 4), field_modulo(2, 8, 0x11b))
  expect Embedding.new(source, target).apply(source.element(2)).number() == 92
}
