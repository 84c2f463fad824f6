import finitefield { Element, Field, FieldPolynomial, Root, ZeroPolynomial }
import random
import ../plain_polynomials
import ../samples { drawn_element, drawn_field, elements, numbers_of, over, small_field }

fn roots_of(prime: Int, degree: Int, numbers: [Int]) -> List<(Int, Int)> {
  over(Field.new(prime, degree), numbers)
    .roots()
    .map(root => (root.element.number(), root.multiplicity))
}

test roots_of {
  3, 1, [1, 0, 0, 0, 0, 0, 2]                    => [(1, 3), (2, 3)]
  2, 2, [3]                                      => []
  2, 2, [2, 1, 1]                                => []
  7, 1, [1, 3]                                   => [(2, 1)]
  2, 32, [0, 2_863_301_326, 1_431_650_663, 2, 1] => [(0, 1), (2, 1), (4_294_967_295, 2)]
}

expect roots_of(2, 2, []) fails ZeroPolynomial {}

test "every small polynomial has the roots that a search finds" {
  (prime, degree, limit) = each((2, 1, 8), (3, 1, 6), (2, 2, 4), (7, 1, 4), (3, 2, 3))
  field = Field.new(prime, degree)
  for a in plain_polynomials.all_below(field, limit)[1..] {
    expect a.roots()
      == field.elements().filter(x => plain_polynomials.value(a, x).is_zero()).map(element => {
        linear = FieldPolynomial.new(field, [element.negated(), field.one()])
        Root { element, multiplicity: plain_polynomials.multiplicity(linear, a) }
      })
  }
}

test "every element is a root of x^size - x" {
  field = small_field()
  polynomial = over(field, List.filled(field.size(), 0) + [1]).minus(over(field, [0, 1]))
  expect polynomial.roots() == field.elements().map(element => Root { element, multiplicity: 1 })
}

test "x^4095 + 1 has every nonzero element of GF(2^12) as a root, once and in order" {
  expect roots_of(2, 12, [1] + List.filled(4094, 0) + [1]) == List.filled_by(4095, n => (n + 1, 1))
}

test "x^16320 + 1 has every nonzero element of GF(2^8) as a root, 64 times and in order" {
  expect roots_of(2, 8, [1] + List.filled(16_319, 0) + [1]) == List.filled_by(255, n => (n + 1, 64))
}

test "repeated roots are counted when every element is a root" {
  field = Field.new(2, 4)
  repeated = FieldPolynomial.from_roots(field, elements(field, [0, 0, 2, 2, 2]))
  polynomial = over(field, [1] + List.filled(14, 0) + [1]).times(repeated)
  expect roots_of(2, 4, numbers_of(polynomial))
    == [(0, 2), (1, 1), (2, 4)] + List.filled_by(13, n => (n + 3, 1))
}

// Returns x^2 + x + c, for a c that leaves it no roots. Then 1 - 4c isn't a square, or where that
// test doesn't apply, the sum of c's conjugates isn't zero.
fn rootless_quadratic(field: Field, edit rng: random.Rng) -> FieldPolynomial {
  loop {
    c = drawn_element(field, edit rng)
    is_rootless = if field.prime() == 2 {
      var trace = field.zero()
      for i in 0..field.degree() { trace = trace.plus(c.power(1 << i)) }
      trace.is_one()
    } else {
      field.one().minus(field.from_integer(4).times(c)).square_root() is none
    }

    if is_rootless { return over(field, [c.number(), 1, 1]) }
  }
}

test "roots are found again in any field, among factors that have none" (seed: Int) {
  var rng = random.new(seed), distinct = List<Element>()
  field = drawn_field(edit rng)
  for _ in 0..rng.below(7) { _ = distinct.push_unique(drawn_element(field, edit rng)) }
  roots = distinct
    .sorted_by(element => element.number())
    .map(element => Root { element, multiplicity: 1 + rng.below(4) })

  repeated = roots.flat_map(root => List.filled(root.multiplicity, root.element))
  var polynomial = FieldPolynomial.from_roots(field, repeated).scaled_by(field.generator())
  for _ in 0..rng.below(3) {
    polynomial = polynomial.times(rootless_quadratic(field, edit rng))
  }

  expect polynomial.roots() == roots
}

test "roots and their counts are found whatever share of the field they are" (seed: Int) {
  var rng = random.new(seed), roots = List<Root>()
  (prime, degree) = try rng.choice([(2, 3), (2, 8), (3, 5), (13, 2), (251, 1)])
  field = Field.new(prime, degree)
  rarity = 1 << rng.below(8)
  least = 1 + rng.below(2)
  for element in field.elements() {
    if rng.below(rarity) == 0 {
      roots.push(Root { element, multiplicity: least + rng.below(3) })
    }
  }

  repeated = roots.flat_map(root => List.filled(root.multiplicity, root.element))
  polynomial = FieldPolynomial.from_roots(field, repeated)
  expect polynomial.times(rootless_quadratic(field, edit rng)).roots() == roots
}
