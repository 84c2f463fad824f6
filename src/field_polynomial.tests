import random
import sim
import ../tests/samples { drawn_polynomial, field_with_drawn_modulus, small_shapes }
import ./embedding { Embedding }

// Whether the polynomial's list has room for far more coefficients than it has. A list doesn't
// tell its capacity, but it only asks for memory once that runs out.
fn hoards_memory(take polynomial: FieldPolynomial) -> Bool {
  var values = take polynomial.values
  sim.bytes_allocated(() => values.grow_to(8 * values.size + 32, 0)) == 0
}

fn any_factor_hoards_memory(polynomial: FieldPolynomial) -> Bool {
  (_, factors) = polynomial.factors()
  for factor in take factors {
    if hoards_memory(take factor.polynomial) { return true }
  }

  false
}

fn counting(field: Field, size: Int) -> List<Element> {
  List.filled_by(size, power => field.element(power + 1))
}

test "a short polynomial doesn't hold the memory of the word that it came from" {
  field = Field.new(2, 16)
  word = FieldPolynomial.new(field, counting(field, 65_535))
  divisor = FieldPolynomial.from_roots(field, counting(field, 8))
  expect not hoards_memory(word.divided_by(divisor).1)
  expect not hoards_memory(word.plus(divisor).minus(word))

  var padded = counting(field, 8)
  padded.grow_to(65_535, field.zero())
  expect not hoards_memory(FieldPolynomial.new(field, padded))
}

test "no call returns a polynomial that holds far more memory than it needs" (seed: Int) {
  var rng = random.new(seed)
  (prime, degree) = try rng.choice(small_shapes + [(2, 16), (65_537, 1)])
  field = field_with_drawn_modulus(prime, degree, edit rng)
  (zero, one) = (FieldPolynomial.of(field, []), FieldPolynomial.of(field, [1]))
  x = FieldPolynomial.of(field, [0, 1])

  // Each call gets a long input, and most have a short answer.
  short = drawn_polynomial(field, 4, edit rng).times(x).plus(one)
  padding = List.filled(200 + rng.below(100), field.zero())
  shift = FieldPolynomial.new(field, padding + [field.one()])
  long = shift.times(short).plus(drawn_polynomial(field, 200, edit rng))
  multiples = Polynomial.new([1] + padding.map(_ => prime))
  points = List.filled_by(min(field.size(), 100), n => field.element(n)).map(a => (a, short.at(a)))
  map = Embedding.new(field, field)

  // Its power of x is a multiple of the prime, so its derivative is zero.
  flat = FieldPolynomial.new(field, padding[padding.size % prime..] + [field.one()])

  // A function that's given a copy would see only the copy's memory, so no result gets a name.
  hoarders = [
    ("new", hoards_memory(FieldPolynomial.new(field, short.coefficients() + padding))),
    ("from_integers", hoards_memory(FieldPolynomial.from_integers(field, multiples))),
    ("from_roots", hoards_memory(FieldPolynomial.from_roots(field, padding[..50]))),
    ("from_points", hoards_memory(FieldPolynomial.from_points(field, points))),
    ("plus", hoards_memory(long.plus(short.minus(long)))),
    ("minus", hoards_memory(long.plus(short).minus(long))),
    ("times zero", hoards_memory(long.times(zero))),
    ("zero times", hoards_memory(zero.times(long))),
    ("scaled_by", hoards_memory(long.scaled_by(field.zero()))),
    ("derivative", hoards_memory(flat.plus(short).derivative())),
    ("quotient", hoards_memory(long.divided_by(shift).0)),
    ("remainder", hoards_memory(long.divided_by(short).1)),
    ("gcd", hoards_memory(short.gcd(long.times(short)))),
    ("lcm", hoards_memory(long.lcm(zero))),
    ("inverse_mod", hoards_memory(try long.times(short).plus(one).inverse_mod(short))),
    ("factors", any_factor_hoards_memory(shift.times(short))),
    ("apply", hoards_memory(map.apply_to_polynomial(long))),
    ("preimage", hoards_memory(try map.preimage_of_polynomial(long))),
  ]

  expect hoarders.filter(call => call.1).map(call => call.0) == []
}
