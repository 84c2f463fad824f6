// When two fields are the same, and that the elements of different ones don't combine.

import finitefield { DifferentFields, Embedding, Field, Polynomial }
import parallel
import ../samples { every_field, lookalike_fields }

test "fields that were built alike are the same field" {
  expect Field.new(2, 4) == Field.new(2, 4)
  expect Field.new(2, 4) != Field.new(2, 3) and Field.new(2, 4) != Field.new(3, 4)
}

test "with no generator chosen, two fields are the same exactly if their primes and moduli are" {
  var fields = List<Field>()
  for (prime, degree) in [(2, 1), (2, 2), (2, 3), (2, 4), (3, 1), (3, 2), (5, 1)] {
    fields.append(every_field(prime, degree))
  }

  for i, a in fields {
    for j, b in fields { expect (a == b) == (i == j) }
  }
}

test "choosing the package's generator gives the same field as not choosing" {
  expect Field.new(7, generator: 3) == Field.new(7)
  expect Field.new(2, generator: 1) == Field.new(2)
}

test "elements of one field combine, even if it was built twice" {
  expect Field.new(2, 4).element(8).times(Field.new(2, 4).element(2)) == Field.new(2, 4).element(3)
}

test "results combine when each core has built its own field" {
  field = Field.new(2, 8)
  numbers: List<Int> = [83, 2, 202, 255]
  squares = parallel.map(numbers, number => Field.new(2, 8).element(number).power(2))
  var sum = field.zero()
  for square in squares { sum = sum.plus(square) }

  // In characteristic 2, a sum of squares is the square of the sum.
  expect sum == field.element(83 ^ 2 ^ 202 ^ 255).power(2)
}

test "elements of different fields don't combine" {
  a = Field.new(2, 4).one()
  b = each(Field.new(2, 2), Field.new(2), Field.new(17)).one()
  expect a != b
  expect a.plus(b) fails DifferentFields { .. }
  expect a.minus(b) fails DifferentFields { .. }
  expect a.times(b) fails DifferentFields { expected, found }
    and expected == a.field
    and found == b.field
}

test "fields of one size with different polynomials don't combine" {
  a = Field.new(2, 8).element(2)
  b = Field.new(2, 8, Polynomial.from_bits(0x11b)).element(2)
  expect a != b and a.field != b.field
  expect a.times(b) fails DifferentFields { .. }
}

test "fields whose moduli differ only in their high terms don't combine" {
  a = Field.new(2, 20, Polynomial.from_bits(0x12_0001)).element(2)
  b = Field.new(2, 20, Polynomial.from_bits(0x1d_0001)).element(2)
  expect a != b and a.field != b.field
  expect a.times(b) fails DifferentFields { .. }
}

test "another generator gives another field, which takes a map to reach" {
  (first, other) = (Field.new(7, generator: 3), Field.new(7, generator: 5))
  expect first != other and first.element(2) != other.element(2)
  expect first.element(2).plus(other.element(2)) fails DifferentFields { .. }

  image = Embedding.new(first, other).apply(first.element(2))
  expect image == other.element(2) and first.element(2).log() == 2 and image.log() == 4
}

test "elements of fields that look alike never combine, even when they're zero" {
  (first, second) = lookalike_fields()
  number = each(0, 1, 2)
  (a, b) = (first.element(number), second.element(number))
  expect a != b
  expect a.plus(b) fails DifferentFields { .. }
  expect a.minus(b) fails DifferentFields { .. }
  expect a.times(b) fails DifferentFields { .. }
  expect a.divided_by(b) fails DifferentFields { .. }
  expect a.log_base(b) fails DifferentFields { .. }
  expect Embedding.new(first, first).apply(b) fails DifferentFields { .. }
}
