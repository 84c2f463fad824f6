// The maps that the tests in this folder try, and what they expect of any map.

import finitefield { Element, Embedding, Field, Polynomial }
import ../samples { field_modulo, nonzero_elements }

pub fn small_embedding() -> Embedding {
  (prime, degree, multiple) =
    each((2, 1, 3), (7, 1, 2), (2, 2, 4), (2, 3, 6), (2, 4, 8), (3, 2, 4), (5, 2, 2))
  Embedding.new(Field.new(prime, degree), Field.new(prime, multiple))
}

pub fn large_embedding() -> Embedding {
  (source, target) = match each(0..8) {
    0 => (Field.new(2, 8), Field.new(2, 32))
    1 => (Field.new(2, 32, Polynomial.from_bits(0x1_04c1_1db7)), Field.new(2, 32))
    2 => (Field.new(3, 5), Field.new(3, 20))
    3 => (Field.new(65_521), Field.new(65_521, 2))
    4 => (Field.new(65_521, 2, Polynomial.new([-17, 0, 1])), Field.new(65_521, 2))
    5 => (Field.new(3, 4), field_modulo(3, 20, 34))
    6 => (Field.new(2, 6), field_modulo(2, 18, 0x201))
    else => (Field.new(4_294_967_291, 1, Polynomial.new([0, 1])), Field.new(4_294_967_291))
  }

  Embedding.new(source, target)
}

pub fn expect_arithmetic_kept(map: Embedding, a: Element, b: Element) {
  expect map.apply(a.plus(b)) == map.apply(a).plus(map.apply(b))
  expect map.apply(a.times(b)) == map.apply(a).times(map.apply(b))
  expect (map.apply(a) == map.apply(b)) == (a == b)
}

// Returns whether the joined map differs from the one that's found directly.
pub fn expect_joined(bottom: Field, middle: Field, top: Field) -> Bool {
  first = Embedding.new(bottom, middle)
  second = Embedding.new(middle, top)
  both = first.then(second)
  elements = if bottom.size() <= 256 {
    bottom.elements().list()
  } else {
    nonzero_elements(bottom, 8)
  }

  expect elements.all(a => both.apply(a) == second.apply(first.apply(a)))
  expect elements.all(a => both.preimage(both.apply(a)) == a)

  direct = Embedding.new(bottom, top)
  elements.any(a => both.apply(a) != direct.apply(a))
}
