// Products of polynomials over GF(2), with a bit for each coefficient.

part proofs/carryless

// Every fourth bit.
const lane: u64 = 0x1111_1111_1111_1111

// Long multiplication, with exclusive or in place of addition.
internal spec fn carryless(a: u64, b: u64) -> u64 {
  opaque

  decreases a

  if a == 0 {
    0
  } else {
    (carryless(a >> 1, b) <<% 1) ^ if a & 1 == 1 { b } else { 0 }
  }
}

// Multiplies two polynomials by integer multiplication. Each factor is split into four parts that
// have every fourth bit, which leaves room for the carries, and the masks then drop them.
internal inline fn carryless_product(a: u32, b: u32) -> u64 {
  claim result == carryless(a, b)

  var product: u64 = 0
  for place in 0..4 {
    invariant product == carryless(a, b) & lanes_below(place)

    var column: u64 = 0
    for i in 0..4 {
      invariant column & (lane << place) == parts_in_lane(a, b, place, i)

      proof one_more_part(a, b, place, i, column)
      column ^= (u64(a) & (lane << i)) * (u64(b) & (lane << ((place + 4 - i) % 4)))
    }

    proof parts_fill_the_lane(a, b, place)
    proof one_more_lane(carryless(a, b), place)
    product |= column & (lane << place)
  }

  product
}
