import ../samples { field_of_any_size, nonzero_elements, small_field }

test "a power is a repeated product" {
  field = small_field()
  for a in field.elements() {
    var product = field.one()
    for exponent in 0..2 * field.size() {
      expect a.power(exponent) == product
      if not a.is_zero() { expect a.power(-exponent).times(product).is_one() }
      product = product.times(a)
    }
  }
}

test "the most extreme exponents work" {
  for a in nonzero_elements(field_of_any_size(), 2) {
    expect a.power(Int.max_value()) == a.power(Int.max_value() - 1).times(a)
    expect a.power(Int.min_value()).times(a.power(Int.max_value())) == a.inverse()
  }
}
