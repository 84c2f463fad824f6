import finitefield { DifferentFields, Embedding, Field }
import random
import ../samples { drawn_field, drawn_polynomial, drawn_subfield, lookalike_fields, over }

test "a polynomial gains roots in a larger field, and comes back" {
  map = Embedding.new(Field.new(2, 2), Field.new(2, 4))
  polynomial = over(map.source, [2, 1, 1])
  expect "{polynomial}" == "x^2 + x + 2" and polynomial.roots().is_empty()

  image = map.apply_to_polynomial(polynomial)
  expect "{image}" == "x^2 + x + 6" and image.field == map.target
  expect image.roots().map(root => (root.element.number(), root.multiplicity)) == [(2, 1), (3, 1)]
  expect map.preimage_of_polynomial(image) == polynomial
}

test "one coefficient outside the subfield leaves no way back" {
  map = Embedding.new(Field.new(2, 2), Field.new(2, 4))
  expect map.preimage_of_polynomial(over(map.target, [2, 1])) is none
  expect map.preimage_of_polynomial(over(map.target, [1, 2, 6])) is none
  expect map.preimage_of_polynomial(over(map.target, [6, 1, 2])) is none
}

test "zero changes its field too" {
  map = Embedding.new(Field.new(2, 2), Field.new(2, 4))
  expect map.apply_to_polynomial(over(map.source, [])) == over(map.target, [])
  expect map.preimage_of_polynomial(over(map.target, [])) == over(map.source, [])
}

test "a map carries each coefficient there and back, under any moduli" (seed: Int) {
  var rng = random.new(seed)
  target = drawn_field(edit rng)
  source = drawn_subfield(target, edit rng)
  map = Embedding.new(source, target)
  polynomial = drawn_polynomial(source, 8, edit rng)
  image = map.apply_to_polynomial(polynomial)
  expect image.coefficients() == polynomial.coefficients().map(element => map.apply(element))
  expect map.preimage_of_polynomial(image) == polynomial
}

test "a map refuses a polynomial from the wrong field, even zero" {
  (source, target) = lookalike_fields()
  map = Embedding.new(source, target)
  number = each(0, 1)
  expect map.apply_to_polynomial(over(target, [number])) fails DifferentFields { .. }
  expect map.preimage_of_polynomial(over(source, [number])) fails DifferentFields { .. }
}
