import finitefield { Field }
import ../plain

fn described(prime: Int, degree: Int) -> Text { "{Field.new(prime, degree)}" }

test described {
  2, 1  => "GF(2) modulo x + 1"
  7, 1  => "GF(7) modulo x + 4"
  2, 4  => "GF(2^4) modulo x^4 + x + 1"
  2, 8  => "GF(2^8) modulo x^8 + x^4 + x^3 + x^2 + 1"
  3, 2  => "GF(3^2) modulo x^2 + x + 2"
  2, 32 => "GF(2^32) modulo x^32 + x^7 + x^5 + x^3 + x^2 + x + 1"
}

test "a field without tables lists all its elements" {
  expect Field.new(65_537).elements().map(a => a.number()) == List.filled_by(65_537, n => n)
}

test "a field has the size that was asked for" {
  for (prime, degree) in plain.shapes {
    field = Field.new(prime, degree)
    expect field.prime() == prime and field.degree() == degree and field.size() == prime.pow(degree)
    expect field.modulus().degree() == degree
  }
}

test "a size that no field has is refused" {
  n = each(Int.min_value(), -3, 0, 1, 4, 256, 1 << 32)
  expect Field.new(n) fails :not_prime(refused) and refused == n
  expect Field.new(2, 0) fails :degree_below_one(0)
  expect Field.new(2, -1) fails :degree_below_one(-1)
}

test "a field with more than 2^32 elements is refused" {
  expect Field.new(2, 33) fails :too_large
  expect Field.new(3, 21) fails :too_large
  expect Field.new(65_537, 2) fails :too_large
  expect Field.new(4_294_967_311) fails :too_large
  expect Field.new(2, Int.max_value()) fails :too_large
  expect Field.new(9_223_372_036_854_775_783) fails :too_large
}
