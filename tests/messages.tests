import finitefield { Embedding, Field, FieldPolynomial, Polynomial }
import ./samples { over }

fn refusal(prime: Int, degree: Int, bits: u64) -> Text {
  _ = Field.new(prime, degree, Polynomial.from_bits(bits)) catch e { return "{e}" }
  "accepted"
}

test refusal {
  4, 2, 0b111 => "4 isn't a prime"
  2, 0, 0b1   => "a field's degree has to be at least 1, and not 0"
  2, 33, 0b1  => "a field can have at most 2^32 elements"
  2, 3, 0b111 => "the modulus should have degree 3, but is x^2 + x + 1"
  2, 2, 0b101 => "the modulus can be factored: x^2 + 1 = (x + 1)(x + 1) modulo 2"
}

fn generator_refusal(generator: Int) -> Text {
  _ = Field.new(7, generator: generator) catch e { return "{e}" }
  "accepted"
}

test generator_refusal {
  7 => "7 can't be the generator, since no element has that number"
  2 => "2 can't be the generator, since its powers miss a nonzero element"
}

fn message<E: Shown>(call: fn() fails E) -> Text {
  call() catch e { return "{e}" }
  "no failure"
}

test "a failure says what went wrong" {
  four = Field.new(2, 2)
  three = Field.new(3)
  expect message(() => { _ = four.element(4) })
    == "elements are numbered from 0 to 3, so 4 isn't one"
  expect message(() => { _ = four.zero().inverse() }) == "zero has no inverse"
  expect message(() => { _ = four.one().plus(three.one()) })
    == "expected an element of GF(2^2) modulo x^2 + x + 1, but found one of GF(3) modulo x + 1"
  expect message(() => { _ = Embedding.new(three, four) })
    == "GF(3) modulo x + 1 doesn't fit inside GF(2^2) modulo x^2 + x + 1"
}

test "a failure tells apart fields that differ only in their generators" {
  expect message(() => {
    _ = Field.new(7).one().plus(Field.new(7, generator: 5).one())
  })
    == "expected an element of GF(7) modulo x + 4, but found one of "
      + "GF(7) modulo x + 4 with generator 5"
}

test "a polynomial's failure says what went wrong" {
  three = Field.new(3)
  point = (three.element(2), three.one())
  expect message(() => { _ = FieldPolynomial.from_points(three, [point, point]) })
    == "two points have the x 2"
  expect message(() => { _ = FieldPolynomial.new(three, []).factors() })
    == "the zero polynomial has no list of roots or factors"
}

test "a polynomial fails in an element's words for a zero divisor or another field" {
  (usual, chosen) = (Field.new(7), Field.new(7, generator: 5))
  one = over(usual, [1])
  expect message(() => { _ = one.divided_by(over(usual, [])) }) == "zero has no inverse"
  expect message(() => { _ = one.plus(over(chosen, [1])) })
    == "expected an element of GF(7) modulo x + 4, but found one of "
      + "GF(7) modulo x + 4 with generator 5"
}
