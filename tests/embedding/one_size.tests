// Maps between fields of one size.

import finitefield { Element, Embedding, Field, Polynomial }
import random
import ../samples {
  drawn_element, drawn_field, every_field, field_modulo, field_of_any_size,
  field_with_drawn_modulus, nonzero_elements, over, small_field, with_drawn_generator,
  with_generator,
}
import ./helpers { expect_arithmetic_kept, expect_joined }

// Returns where the number goes, and where the map that's found for the way back takes that.
fn there_and_back(prime: Int, degree: Int, home: Int, away: Int, number: Int) -> (Int, Int) {
  (source, target) = (field_modulo(prime, degree, home), field_modulo(prime, degree, away))
  image = Embedding.new(source, target).apply(source.element(number))
  (image.number(), Embedding.new(target, source).apply(image).number())
}

// In base 3, 89 is x^4 + 2x + 2 and 92 is x^4 + x^2 + 2.
test there_and_back {
  2, 8, 0x11b, 0x187, 83                           => (13, 83)
  2, 8, 0x11b, 0x187, 2                            => (203, 2)
  2, 8, 0x11b, 0x11d, 83                           => (70, 83)
  2, 8, 0x187, 0x11d, 83                           => (241, 83)
  2, 8, 0x11d, 0x187, 83                           => (216, 83)
  2, 8, 0x187, 0x12d, 13                           => (203, 13)
  2, 8, 0x11b, 0x12d, 83                           => (203, 83)
  3, 4, 89, 92, 3                                  => (65, 3)
  2, 32, 0x1_0000_008d, 0x1_0040_0007, 123_456_789 => (2_341_839_747, 123_456_789)
}

test "every byte comes home from modulo 0x187, under either generator" {
  aes = field_modulo(2, 8, 0x11b)
  ccsds = with_generator(field_modulo(2, 8, 0x187), each(2, 173))
  (there, back) = (Embedding.new(aes, ccsds), Embedding.new(ccsds, aes))
  expect aes.elements().all(a => back.apply(there.apply(a)) == a)
  expect there.apply_to_polynomial(over(aes, [83, 2, 1])) == over(ccsds, [13, 203, 1])
}

test "a map that only changes the generator keeps every number" {
  field = field_modulo(2, 8, 0x187)
  map = Embedding.new(field, with_generator(field, 173))
  expect field.elements().all(a => map.apply(a).number() == a.number())
}

// Returns a field of the same size. It's often the standard one, or has the same modulus.
fn drawn_peer(field: Field, edit rng: random.Rng) -> Field {
  peer = match rng.below(4) {
    0 => Field.new(field.prime(), field.degree())
    1 => field
    else => field_with_drawn_modulus(field.prime(), field.degree(), edit rng)
  }

  if rng.below(2) == 0 { peer } else { with_drawn_generator(peer, edit rng) }
}

test "any chain of maps that ends where it began gives an element back" (seed: Int) {
  var rng = random.new(seed)
  home = drawn_field(edit rng)
  a = drawn_element(home, edit rng)
  var image = a
  for _ in 0..1 + rng.below(3) {
    image = Embedding.new(image.field, drawn_peer(image.field, edit rng)).apply(image)
  }

  expect Embedding.new(image.field, home).apply(image) == a
}

test "a map between fields of one size keeps sums and products" (seed: Int) {
  var rng = random.new(seed)
  source = drawn_field(edit rng)
  map = Embedding.new(source, drawn_peer(source, edit rng))
  (a, b) = (drawn_element(source, edit rng), drawn_element(source, edit rng))
  expect_arithmetic_kept(map, a, b)
}

// Returns each element's image in the standard field, by number. This uses no map.
fn standard_images(field: Field) -> List<Element> {
  standard = Field.new(field.prime(), field.degree())
  root = standard.elements().first_where(x => field.modulus().at(x).is_zero())
    else panic("a modulus has a root in every field of its size")

  field.elements().map(a => Polynomial.new(a.coefficients()).at(root))
}

test "between any two moduli, an element goes to the one with its image in the standard field" {
  (prime, degree) = each((5, 1), (2, 4), (2, 6), (2, 8), (3, 2), (3, 4), (5, 2))
  fields = every_field(prime, degree)
  images = fields.map(field => standard_images(field))
  for i, source in fields {
    for j, target in fields {
      map = Embedding.new(source, target)
      expect source.elements().map(a => images[j][map.apply(a).number()]) == images[i]
    }
  }
}

test "a field's map into itself changes nothing" {
  field = small_field()
  map = Embedding.new(field, field)
  expect field.elements().all(a => map.apply(a) == a)
}

test "a field of any size maps into itself unchanged" {
  field = field_of_any_size()
  map = Embedding.new(field, field)
  expect nonzero_elements(field, 4).all(a => map.apply(a) == a)
}

test "joining the maps there and back between large fields gives the map that changes nothing" {
  (prime, degree, tail) = each((2, 32, 0x8d), (3, 11, 11))
  field = Field.new(prime, degree)

  // Going there and back is the field's map into itself.
  expect not expect_joined(field, field_modulo(prime, degree, tail), field)
}

test "from modulo 0x11b through 0x187 to 0x12d, a joined map takes 83 to 203 and back" {
  (first, middle, last) =
    (field_modulo(2, 8, 0x11b), field_modulo(2, 8, 0x187), field_modulo(2, 8, 0x12d))
  map = Embedding.new(first, middle).then(Embedding.new(middle, last))
  expect map.apply(first.element(83)) == last.element(203)
  expect map.preimage(last.element(203)) == first.element(83)
}
