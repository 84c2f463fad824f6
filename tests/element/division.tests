import finitefield { DifferentFields, DivisionByZero, Field }
import ../samples { field_of_any_size, model_of, nonzero_elements, small_field }

test "every nonzero element of a small field has an inverse in the plain model" {
  field = small_field()
  model = model_of(field)
  for a in field.elements() {
    if not a.is_zero() { expect model.multiply(a.number(), a.inverse().number()) == 1 }
  }
}

test "division undoes multiplication in a field of any size" {
  field = field_of_any_size()
  model = model_of(field)
  for a in nonzero_elements(field, 30) {
    expect model.multiply(a.number(), a.inverse().number()) == 1
    expect field.generator().times(a).divided_by(a) == field.generator()
    expect field.zero().divided_by(a).is_zero()
  }
}

test "zero has no inverse" {
  field = small_field()
  expect field.zero().inverse() fails DivisionByZero {}
  expect field.one().divided_by(field.zero()) fails DivisionByZero {}
  expect field.zero().power(-1) fails DivisionByZero {}
}

test "a divisor from another field is refused, even if it's zero" {
  divisor = Field.new(3).element(each(0, 1))
  expect Field.new(5).one().divided_by(divisor) fails DifferentFields { .. }
}
