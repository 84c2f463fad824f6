// Maps between fields of one size.

import finitefield { Embedding, Field }
import ./samples { field_modulo, over, with_generator }

// Each field is named by the number of its modulus, which includes the leading term.
fn named(prime: Int, degree: Int, modulus: Int) -> Field {
  field_modulo(prime, degree, modulus - prime.pow(degree))
}

// Returns where the number goes, and where the map that's found for the way back takes that.
fn there_and_back(prime: Int, degree: Int, home: Int, away: Int, number: Int) -> (Int, Int) {
  (source, target) = (named(prime, degree, home), named(prime, degree, away))
  image = Embedding.new(source, target).apply(source.element(number))
  (image.number(), Embedding.new(target, source).apply(image).number())
}

// In base 3, 89 is x^4 + 2x + 2 and 92 is x^4 + x^2 + 2.
test there_and_back {
  2, 8, 0x11b, 0x187, 83                           => (13, 83)
  2, 8, 0x11b, 0x187, 2                            => (203, 2)
  2, 8, 0x11b, 0x11d, 83                           => (70, 83)
  2, 8, 0x187, 0x11d, 83                           => (241, 83)
  2, 8, 0x11d, 0x187, 83                           => (216, 83)
  2, 8, 0x187, 0x12d, 13                           => (203, 13)
  2, 8, 0x11b, 0x12d, 83                           => (203, 83)
  3, 4, 89, 92, 3                                  => (65, 3)
  2, 32, 0x1_0000_008d, 0x1_0040_0007, 123_456_789 => (2_341_839_747, 123_456_789)
}

test "every byte comes home from modulo 0x187, under either generator" {
  aes = named(2, 8, 0x11b)
  ccsds = with_generator(named(2, 8, 0x187), each(2, 173))
  (there, back) = (Embedding.new(aes, ccsds), Embedding.new(ccsds, aes))
  expect aes.elements().all(a => back.apply(there.apply(a)) == a)
  expect there.apply_to_polynomial(over(aes, [83, 2, 1])) == over(ccsds, [13, 203, 1])
}

test "a map that only changes the generator keeps every number" {
  field = named(2, 8, 0x187)
  map = Embedding.new(field, with_generator(field, 173))
  expect field.elements().all(a => map.apply(a).number() == a.number())
}

test "a map from a smaller field doesn't go by the standard field" {
  (source, target) = (Field.new(2, 4), named(2, 8, 0x11b))
  expect Embedding.new(source, target).apply(source.element(2)).number() == 92
}
