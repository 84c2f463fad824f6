import finitefield { Element, Field, OutOfRange }
import ../plain { Plain }
import ../samples { field_of_any_size, model_of, nonzero_elements, small_field }

fn expect_plain_answers(model: Plain, a: Element, b: Element) {
  expect a.plus(b).number() == model.add(a.number(), b.number())
  expect a.times(b).number() == model.multiply(a.number(), b.number())
  expect a.minus(b).plus(b) == a and a.plus(a.negated()).is_zero()
}

test "every sum and product in a small field is the plain model's" {
  field = small_field()
  model = model_of(field)
  for a in field.elements() {
    for b in field.elements() { expect_plain_answers(model, a, b) }
  }
}

test "sums and products in a field of any size are the plain model's" {
  field = field_of_any_size()
  model = model_of(field)
  elements = nonzero_elements(field, 8) + [field.zero()]
  for a in elements {
    for b in elements { expect_plain_answers(model, a, b) }
  }
}

test "an element's number holds its coefficients" {
  field = Field.new(3, 2)
  expect field.element(7).coefficients() == [1, 2] and field.zero().coefficients() == [0, 0]
  expect field.elements().map(element => element.number()) == [0, 1, 2, 3, 4, 5, 6, 7, 8]
  expect field.element(9) fails OutOfRange { number: 9, size: 9 }
  expect field.element(-1) fails OutOfRange { number: -1, size: 9 }
}

test "an integer is a sum of ones" {
  field = Field.new(3, 2)
  expect field.from_integer(7).is_one() and field.from_integer(-1) == field.one().negated()
  expect field.from_integer(Int.min_value()).is_one()
  expect field.from_integer(Int.max_value()).is_one()
}
