import finitefield { DifferentFields, Field, FieldPolynomial, Polynomial }
import random
import ../plain_polynomials
import ../samples {
  drawn_element, drawn_field, drawn_polynomial, field_of_any_size, lookalike_fields, over,
  small_field,
}

fn expect_plain_answers(field: Field, edit rng: random.Rng) {
  a = drawn_polynomial(field, 9, edit rng)
  b = drawn_polynomial(field, 9, edit rng)
  x = drawn_element(field, edit rng)
  expect a.plus(b) == plain_polynomials.sum(a, b)
  expect plain_polynomials.sum(a.minus(b), b) == a
  expect a.minus(a) == over(field, [])
  expect a.times(b) == plain_polynomials.product(a, b)
  expect a.scaled_by(x) == plain_polynomials.product(a, FieldPolynomial.new(field, [x]))
  expect a.scaled_by(field.zero()) == over(field, [])
  expect a.at(x) == plain_polynomials.value(a, x)
  expect a.derivative() == plain_polynomials.derivative(a)
}

test "arithmetic agrees with the plain model in each kind of field" {
  field = if each(true, false) { small_field() } else { field_of_any_size() }
  var rng = random.new(field.size())
  for _ in 0..20 { expect_plain_answers(field, edit rng) }
}

test "arithmetic agrees with the plain model in fields drawn at random" (seed: Int) {
  var rng = random.new(seed)
  expect_plain_answers(drawn_field(edit rng), edit rng)
}

test "a shift gives the same product in either order" {
  field = Field.new(2, 8)
  (a, shift) = (over(field, [3, 0, 7, 1]), over(field, [0, 0, 0, 5]))
  expect a.times(shift) == over(field, [0, 0, 0, 15, 0, 27, 5]) and shift.times(a) == a.times(shift)
}

test "a product with a sparse polynomial is the plain one in either order" (seed: Int) {
  var rng = random.new(seed), numbers = List.filled(1 + rng.below(60), 0)
  field = drawn_field(edit rng)
  for _ in 0..rng.below(4) { numbers[rng.below(numbers.size)] = rng.below(field.size()) }
  (sparse, other) = (over(field, numbers), drawn_polynomial(field, 30, edit rng))
  product = plain_polynomials.product(sparse, other)
  expect sparse.times(other) == product and other.times(sparse) == product
}

test "a derivative reads each power modulo the prime" {
  expect "{over(Field.new(3), [1, 0, 0, 0, 0, 0, 2]).derivative()}" == "0"
  expect "{over(Field.new(2, 2), [1, 2, 3, 3, 1]).derivative()}" == "3x^2 + 2"
}

test "arithmetic refuses to mix fields, even for zero" {
  (first, second) = lookalike_fields()
  a = over(first, [each(0, 1)])
  number = each(0, 1)
  b = over(second, [number])
  expect a.plus(b) fails DifferentFields { expected: first, found: second }
  expect a.minus(b) fails DifferentFields { .. }
  expect a.times(b) fails DifferentFields { .. }
  expect a.scaled_by(second.element(number)) fails DifferentFields { .. }
  expect a.at(second.element(number)) fails DifferentFields { .. }
}

test "an integer polynomial's value reads its coefficients modulo the prime" {
  x = Field.new(7).element(3)
  expect Polynomial.new([-1, 8, 2]).at(x).number() == 6
  expect Polynomial.new([]).at(x).is_zero()

  // In GF(3^2), the coefficient 7 is one, and isn't the element whose number is 7.
  expect Polynomial.new([7]).at(Field.new(3, 2).zero()).is_one()
}
