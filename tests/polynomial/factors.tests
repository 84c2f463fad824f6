import finitefield { Embedding, Factor, Field, FieldPolynomial, Root, ZeroPolynomial }
import random
import ../plain_polynomials
import ../samples {
  drawn_element, drawn_field, drawn_subfield_degree, field_of_any_size, field_with_drawn_modulus,
  numbers_of, over, with_drawn_generator,
}

fn factored(prime: Int, degree: Int, numbers: [Int]) -> Text {
  (leading, factors) = over(Field.new(prime, degree), numbers).factors()
  "{leading}" + factors.map(factor => " ({factor.polynomial})^{factor.multiplicity}").join("")
}

test factored {
  3, 1, [1, 0, 0, 0, 0, 0, 2] => "2 (x + 1)^3 (x + 2)^3"
  2, 2, [2, 0, 1, 0]          => "1 (x + 3)^2"
  2, 2, [3]                   => "3"
  2, 2, [2, 1, 1]             => "1 (x^2 + x + 2)^1"
}

expect factored(2, 1, [1] + List.filled(13, 0) + [1])
  == "1 (x + 1)^2 (x^3 + x + 1)^2 (x^3 + x^2 + 1)^2"

expect factored(2, 2, []) fails ZeroPolynomial {}

test "linear factors go by their constant terms, and roots by number, under any generator" {
  field = Field.new(3, 2, generator: each(3, 6))
  polynomial = over(field, [0, 0, 4] + List.filled(7, 0) + [8])
  counts = [(0, 2)] + List.filled_by(8, n => (n + 1, 1))
  (leading, factors) = polynomial.factors()
  expect leading.number() == 8
  expect factors == counts.map(((constant, multiplicity)) => {
    Factor { polynomial: over(field, [constant, 1]), multiplicity }
  })

  expect polynomial.roots().map(root => (root.element.number(), root.multiplicity)) == counts
}

test "every small polynomial has the factors that trial division finds" {
  (prime, degree, limit) = each((2, 1, 8), (3, 1, 5), (2, 2, 4), (5, 1, 4))
  field = Field.new(prime, degree)
  irreducibles = plain_polynomials.irreducibles_below(field, limit)
  for a in plain_polynomials.all_below(field, limit)[1..] {
    (leading, factors) = a.factors()
    expect plain_polynomials.multiplied_out(leading, factors) == a
    expect factors
      == irreducibles
        .map(polynomial => Factor {
          polynomial,
          multiplicity: plain_polynomials.multiplicity(polynomial, a),
        })
        .filter(factor => factor.multiplicity > 0)
  }
}

// Multiplies distinct irreducible polynomials together, some of them repeatedly, and factors that.
fn expect_found_again(field: Field, irreducibles: [FieldPolynomial], edit rng: random.Rng) {
  factors = irreducibles
    .sorted_by(polynomial => (polynomial.degree(), numbers_of(polynomial).reversed()))
    .map(polynomial => Factor { polynomial, multiplicity: 1 + rng.below(4) })

  leading = field.element(1 + rng.below(field.size() - 1))
  expect plain_polynomials.multiplied_out(leading, factors).factors() == (leading, factors)
}

test "minimal polynomials are found again in their product" (seed: Int) {
  var rng = random.new(seed)
  top = drawn_field(edit rng)
  field = Field.new(top.prime(), drawn_subfield_degree(top, edit rng))
  map = Embedding.new(field, top)
  var irreducibles = List<FieldPolynomial>()
  for _ in 0..rng.below(5) {
    coefficients = map.minimal_polynomial(drawn_element(top, edit rng))
    _ = irreducibles.push_unique(FieldPolynomial.new(field, coefficients))
  }

  expect_found_again(field, irreducibles, edit rng)
}

// x^d - g can't be factored if g generates the field and the prime d divides the generator's order.
// Nor can (x + c)^d - g.
test "factors are told apart when the field's size to their degree is beyond an Int" {
  (prime, degree, d) =
    each((4_294_967_291, 1, 2), (4_294_967_291, 1, 5), (65_521, 2, 3), (3, 20, 2), (2, 32, 3))
  field = Field.new(prime, degree)
  irreducibles = List.filled_by(3, c => {
    FieldPolynomial.from_roots(field, List.filled(d, field.element(c)))
      .minus(FieldPolynomial.new(field, [field.generator()]))
  })

  var rng = random.new(1)
  expect_found_again(field, irreducibles, edit rng)
}

test "factors of a high degree are told apart over a small field" {
  // Two irreducible trinomials over GF(2), and over GF(3) x^40 + x + 2 and its reverse.
  (prime, degree, left, right) =
    each((2, 127, (1, 1, 1), (7, 1, 1)), (3, 40, (1, 1, 2), (39, 2, 2)))
  field = Field.new(prime)
  irreducibles = [left, right].map(((power, coefficient, constant)) => {
    var numbers = [constant] + List.filled(degree - 1, 0) + [1]
    numbers[power] = coefficient
    over(field, numbers)
  })

  var rng = random.new(1)
  expect_found_again(field, irreducibles, edit rng)
}

test "linear factors are found again in each kind of field" {
  field = field_of_any_size()
  var rng = random.new(field.size()), irreducibles: List<FieldPolynomial> = [over(field, [0, 1])]
  for _ in 0..4 {
    _ = irreducibles.push_unique(over(field, [rng.below(field.size()), 1]))
  }

  expect_found_again(field, irreducibles, edit rng)
}

// Such a polynomial is a power by the prime, or becomes one when some of its factors are taken out.
test "multiplicities are found at the powers of the prime, and on each side of them" (seed: Int) {
  var rng = random.new(seed)
  (prime, degree, top_power) =
    try rng.choice([(2, 1, 4), (2, 2, 4), (2, 3, 3), (3, 1, 2), (3, 2, 2), (5, 1, 2)])
  field = with_drawn_generator(field_with_drawn_modulus(prime, degree, edit rng), edit rng)
  irreducibles = plain_polynomials.irreducibles_below(field, if field.size() <= 3 { 4 } else { 3 })
  var factors = List<Factor>()
  for polynomial in irreducibles {
    if rng.below(irreducibles.size) >= 3 { continue }
    multiple = prime.pow(1 + rng.below(top_power)) * (1 + rng.below(2))
    factors.push(Factor { polynomial, multiplicity: multiple + (try rng.choice([0, 0, 0, -1, 1])) })
  }

  whole = plain_polynomials.multiplied_out(field.generator(), factors)
  expect whole.factors() == (field.generator(), factors)

  roots = factors.filter(factor => factor.polynomial.degree() == 1).map(factor => {
    Root {
      element: factor.polynomial.coefficients()[0].negated(),
      multiplicity: factor.multiplicity,
    }
  })

  expect whole.roots() == roots.sorted_by(root => root.element.number())
}
