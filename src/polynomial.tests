fn shown(coefficients: [Int]) -> Text { "{Polynomial.new(coefficients)}" }

test shown {
  []                   => "0"
  [1]                  => "1"
  [0, 1]               => "x"
  [1, 0, 2]            => "2x^2 + 1"
  [-1, -1, 1]          => "x^2 - x - 1"
  [0, 3, -1]           => "-x^2 + 3x"
  [0, Int.min_value()] => "-9223372036854775808x"
}

test "leading zeros don't count" {
  expect Polynomial.new([1, 1, 0, 0]) == Polynomial.new([1, 1])
  expect Polynomial.new([1, 1, 0, 0]).degree() == 1 and Polynomial.new([0, 0]).degree() == -1
}

test "the lowest bit is the constant term" {
  expect "{Polynomial.from_bits(0x11d)}" == "x^8 + x^4 + x^3 + x^2 + 1"
  expect Polynomial.from_bits(0).degree() == -1
  expect Polynomial.from_bits(u64.max_value()).degree() == 63
}

test "each bit is a coefficient" (bits: u64) {
  coefficients = Polynomial.from_bits(bits).coefficients
  for power in 0..64 {
    expect (coefficients.get(power) else 0) == Int(bits & (u64(1) << power) != 0)
  }
}
