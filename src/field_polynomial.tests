import sim

// Whether the polynomial's list has room for far more coefficients than it has. A list doesn't
// tell its capacity, but it only asks for memory once that runs out.
fn hoards_memory(take polynomial: FieldPolynomial) -> Bool {
  var values = take polynomial.values
  sim.bytes_allocated(() => values.grow_to(8 * values.size + 32, 0)) == 0
}

fn counting(field: Field, size: Int) -> List<Element> {
  List.filled_by(size, power => field.element(power + 1))
}

test "a short polynomial doesn't hold the memory of the word that it came from" {
  field = Field.new(2, 16)
  word = FieldPolynomial.new(field, counting(field, 65_535))
  divisor = FieldPolynomial.from_roots(field, counting(field, 8))
  expect not hoards_memory(word.divided_by(divisor).1)
  expect not hoards_memory(word.plus(divisor).minus(word))

  var padded = counting(field, 8)
  padded.grow_to(65_535, field.zero())
  expect not hoards_memory(FieldPolynomial.new(field, padded))
}
