import finitefield { DifferentFields, Element, Field, FieldPolynomial, RepeatedX }
import random
import ../plain_polynomials
import ../samples {
  drawn_element, drawn_field, drawn_polynomial, elements, lookalike_fields, numbers_of, over,
  small_field,
}

test "the check bytes of a QR code" {
  field = Field.new(2, 8)
  generator = FieldPolynomial.from_roots(field, List.filled_by(10, i => field.element(2).power(i)))
  expect "{generator}"
    == "x^10 + 216x^9 + 194x^8 + 159x^7 + 111x^6 + 199x^5 + 94x^4 + 95x^3"
      + " + 113x^2 + 157x + 193"

  message = [32, 91, 11, 120, 209, 114, 220, 77, 67, 64, 236, 17, 236, 17, 236, 17]
  (_, remainder) = over(field, List.filled(10, 0) + message.reversed()).divided_by(generator)
  expect numbers_of(remainder).reversed() == [196, 35, 39, 119, 235, 215, 231, 226, 93, 23]
}

fn with_roots(prime: Int, degree: Int, roots: [Int]) -> Text {
  field = Field.new(prime, degree)
  "{FieldPolynomial.from_roots(field, elements(field, roots))}"
}

test with_roots {
  7, 1, []                                    => "1"
  7, 1, [2]                                   => "x + 5"
  2, 32, [4_294_967_295, 2, 4_294_967_295, 0] => "x^4 + 2x^3 + 1431650663x^2 + 2863301326x"
}

test "roots give the product of their linear factors" (seed: Int) {
  var rng = random.new(seed)
  field = drawn_field(edit rng)
  roots = List.filled_by(rng.below(9), _ => drawn_element(field, edit rng))
  var product = over(field, [1])
  for root in roots {
    product =
      plain_polynomials.product(product, FieldPolynomial.new(field, [root.negated(), field.one()]))
  }

  expect FieldPolynomial.from_roots(field, roots) == product
}

fn through(points: [(Int, Int)]) -> Text {
  field = Field.new(7)
  pairs = points.map(((x, y)) => (field.element(x), field.element(y)))
  "{FieldPolynomial.from_points(field, pairs)}"
}

test through {
  []                       => "0"
  [(3, 0), (5, 0)]         => "0"
  [(0, 4)]                 => "4"
  [(1, 6), (2, 3), (4, 1)] => "3x^2 + 2x + 1"
  [(0, 1), (1, 3), (2, 5)] => "2x + 1"
}

test "the first x to repeat is refused, whether or not its points agree" {
  field = Field.new(7)
  expect through([(1, 6), (2, 3), (1, each(6, 5))]) fails RepeatedX { x: field.one() }
  expect through([(1, 6), (2, 3), (2, 3), (1, 6)]) fails RepeatedX { x: field.element(2) }
}

// Only one polynomial of a degree below the number of points passes through them all.
fn expect_found_again(polynomial: FieldPolynomial, xs: [Element]) {
  points = xs.map(x => (x, plain_polynomials.value(polynomial, x)))
  expect FieldPolynomial.from_points(polynomial.field, points) == polynomial
}

test "a polynomial is found again from its value at every element" {
  field = small_field()
  var rng = random.new(field.size())
  for _ in 0..10 {
    var xs = field.elements().list()
    rng.shuffle(edit xs)
    expect_found_again(drawn_polynomial(field, xs.size, edit rng), xs)
  }
}

test "a polynomial is found again from enough points in any field" (seed: Int) {
  var rng = random.new(seed)
  field = drawn_field(edit rng)
  var xs = List<Element>()
  for _ in 0..rng.below(12) { _ = xs.push_unique(drawn_element(field, edit rng)) }
  expect_found_again(drawn_polynomial(field, xs.size, edit rng), xs)
}

test "a root or a point from another field is refused, even after a repeated x" {
  (first, second) = lookalike_fields()
  own = first.zero()
  other = second.zero()
  expect FieldPolynomial.from_roots(first, [own, other]) fails DifferentFields { .. }

  stray = if each(true, false) { (other, own) } else { (first.one(), other) }
  expect FieldPolynomial.from_points(first, [(own, own), (own, own), stray]) fails DifferentFields {
    expected: first,
    found: second,
  }
}
