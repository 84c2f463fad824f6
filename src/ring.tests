import ../tests/plain { Plain }

fn expect_plain_answers(ring: Ring, a: u32, b: u32) {
  model = Plain { prime: ring.prime, modulus: plain.monic(ring.prime, ring.degree, ring.tail) }
  expect Int(ring.add(a, b)) == model.add(a, b)
  expect Int(ring.multiply(a, b)) == model.multiply(a, b)
  expect model.add(a, ring.negate(a)) == 0 and ring.negate(a) < ring.size
}

// Generated numbers lean toward small ones, which would seldom need reducing.
fn spread(seed: u32, size: Int) -> u32 { u32(Int(seed *% 0x9e37_79b1) % size) }

test "the products in the AES standard come out right" {
  ring = Ring.new(2, 8, 0x1b)
  expect ring.multiply(0x57, 0x83) == 0xc1 and ring.multiply(0x57, 0x13) == 0xfe
}

test "arithmetic agrees with the plain model" (tail: u32, a: u32, b: u32) {
  for (prime, degree) in plain.shapes {
    size = prime.pow(degree)
    ring = Ring.new(prime, degree, spread(tail, size))
    expect_plain_answers(ring, spread(a, size), spread(b, size))
  }
}

test "the largest coefficients don't overflow" {
  for (prime, degree) in plain.shapes {
    last = u32(prime.pow(degree) - 1)
    all_ones = last / u32(prime - 1)
    for tail in [0, all_ones, last] {
      expect_plain_answers(Ring.new(prime, degree, tail), last, last)
    }
  }
}

test "a power is a repeated product" (seed: u32) {
  for (prime, degree) in plain.shapes {
    ring = Ring.new(prime, degree, 1)
    base = spread(seed, ring.size)
    var product: u32 = 1
    for exponent in 0..12 {
      expect ring.power(base, exponent) == product
      product = ring.multiply(product, base)
    }
  }
}
