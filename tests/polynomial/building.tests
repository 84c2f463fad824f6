import finitefield { DifferentFields, Field, FieldPolynomial, Polynomial }
import ../samples { elements, field_of_any_size, lookalike_fields, numbers_of, over }

test "coefficients start with the constant term, and leading zeros are dropped" {
  field = Field.new(2, 2)
  polynomial = over(field, [2, 0, 1, 0])
  expect "{polynomial}" == "x^2 + 2"
  expect polynomial.field == field and polynomial.degree() == 2 and not polynomial.is_zero()
  expect polynomial.coefficients() == elements(field, [2, 0, 1])
}

test "zero has a field, no coefficients and the degree -1" {
  field = Field.new(3)
  zero = over(field, List.filled(each(0..3), 0))
  expect zero.field == field and zero.degree() == -1 and zero.is_zero()
  expect zero.coefficients().is_empty() and "{zero}" == "0"
}

test "the largest element prints as its number" {
  field = field_of_any_size()
  last = field.size() - 1
  expect numbers_of(over(field, [last, 1])) == [last, 1]
  expect "{over(field, [last, 1])}" == "x + {last}"
}

fn read_in(prime: Int, degree: Int, integers: [Int]) -> Text {
  "{FieldPolynomial.from_integers(Field.new(prime, degree), Polynomial.new(integers))}"
}

test read_in {
  3, 1, [4, 0, 0, 0, 0, 0, -1]             => "2x^6 + 1"
  2, 2, [2, 0, 1]                          => "x^2"
  3, 2, [5, 3, -6]                         => "2"
  5, 1, [10]                               => "0"
  7, 1, [Int.min_value(), Int.max_value()] => "6"
  4_294_967_291, 1, [-1, 1]                => "x + 4294967290"
}

test "polynomials are equal if their fields and coefficients are" {
  expect over(Field.new(5), [1, 2]) == over(Field.new(5), [1, 2, 0])
  expect over(Field.new(5), [1, 2]) != over(Field.new(5), [1, 3])

  (first, second) = lookalike_fields()
  expect over(first, []) != over(second, [])
  expect over(first, [1, 1]) != over(second, [1, 1])
}

test "a coefficient from another field is refused, even if it's a leading zero" {
  (first, second) = lookalike_fields()
  expect FieldPolynomial.new(first, [
    first.one(),
    second.element(each(0, 1)),
  ]) fails DifferentFields { expected: first, found: second }
}
