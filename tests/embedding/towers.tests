// Maps that are joined by `then`.

import finitefield { DifferentFields, Embedding, Field }
import ../samples { every_field, field_modulo }
import ./helpers { expect_joined }

test "a joined map does what its two parts do" {
  _ = expect_joined(Field.new(2, 3), Field.new(2, 6), Field.new(2, 12))
}

test "a joined map does what its two parts do, even where the direct map doesn't" {
  (prime, low, middle, high) =
    each((2, 2, 4, 8), (2, 3, 6, 12), (2, 2, 6, 18), (3, 2, 4, 4), (5, 2, 4, 4))
  bottom = Field.new(prime, low)
  top = Field.new(prime, high)
  var differing = 0
  for field in every_field(prime, middle) { differing += Int(expect_joined(bottom, field, top)) }

  // Otherwise these towers couldn't tell the two maps apart.
  expect differing > 0
}

test "a joined map does what its two parts do in a large tower, where the direct map doesn't" {
  (prime, low, middle, high) = each((2, 8, 16, 32), (3, 5, 10, 20))
  expect expect_joined(Field.new(prime, low), Field.new(prime, middle), Field.new(prime, high))
}

test "from GF(4) to GF(256), x goes to 215 through GF(16) and to 214 directly" {
  (bottom, middle, top) = (Field.new(2, 2), Field.new(2, 4), Field.new(2, 8))
  x = bottom.element(2)
  expect Embedding.new(bottom, middle).then(Embedding.new(middle, top)).apply(x).number() == 215
  expect Embedding.new(bottom, top).apply(x).number() == 214
}

test "the route from a smaller field matters even if one step only changes the modulus" {
  (bottom, aes, top) = (Field.new(2, 4), field_modulo(2, 8, 0x11b), field_modulo(2, 8, 0x187))
  x = bottom.element(2)
  expect Embedding.new(bottom, aes).then(Embedding.new(aes, top)).apply(x).number() == 223
  expect Embedding.new(bottom, top).apply(x).number() == 116
}

test "maps that don't meet are refused, with the two ends that should have" {
  first = Embedding.new(Field.new(2), Field.new(2, 2))
  next = Embedding.new(Field.new(2, 3), Field.new(2, 6))
  expect first.then(next) fails DifferentFields { expected, found }
    and expected == next.source
    and found == first.target
}
