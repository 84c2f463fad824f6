test is_prime {
  -7            => false
  0             => false
  1             => false
  2             => true
  9             => false
  65_537        => true
  4_293_001_441 => false  // This is 65,521 squared.
  4_294_967_291 => true
}

test prime_factors {
  1             => []
  360           => [2, 2, 2, 3, 3, 5]
  4_294_967_295 => [3, 5, 17, 257, 65_537]
}

test "a number is the product of its prime factors" (n: Modulus) {
  var product = 1
  for factor in prime_factors(n) {
    expect is_prime(factor)
    product *= factor
  }

  expect product == n
}

test "a number has an inverse exactly if it shares no factor with the modulus" (
  n: u32,
  modulus: Modulus,
) {
  match inverse_mod(n, modulus) {
    some(inverse) => expect multiply_mod(n, inverse, modulus) == 1 % modulus
    none => expect Int(n).gcd(modulus) > 1
  }
}

test "a congruence's least solution is the one that a search finds" {
  for modulus in 1..=12 {
    for scale in 0..30 {
      for target in 0..30 {
        searched =
          List.filled_by(modulus, x => x).first_where(x => (scale * x - target) % modulus == 0)
        expect divide_mod(target, scale, modulus) == searched
      }
    }
  }
}
