import finitefield { Embedding, Field, FieldPolynomial, Polynomial }
import random
import ../samples {
  drawn_element, drawn_field, field_of_any_size, model_of, nonzero_elements, numbers_of,
  small_field, with_drawn_generator, with_generator,
}

test "the package's generator is the first element whose powers reach every nonzero one" {
  field = small_field()
  first = field.elements().first_where(candidate => {
    var reached = Set<Int>(), power = candidate
    for _ in 0..field.size() {
      reached.add(power.number())
      power = power.times(candidate)
    }

    reached.size == field.size() - 1 and not reached.has(0)
  })

  expect first == field.generator()
}

test "the package's generator is the first element of full order, in a field of any size" {
  field = field_of_any_size()
  model = model_of(field)
  generator = field.generator().number()
  expect model.order(generator) == field.size() - 1

  // Constants only generate a prime field, and there can be too many of them to try.
  start = if field.degree() == 1 { 1 } else { field.prime() }
  for earlier in start..generator { expect (try model.order(earlier)) < field.size() - 1 }
}

fn nonzero_logs(field: Field) -> List<Int> { field.elements().filter_map(a => a.log()) }

test "GF(7) takes its logs to the chosen generator" {
  field = Field.new(7, generator: 5)
  expect field.generator().number() == 5
  expect nonzero_logs(field) == [0, 4, 5, 2, 1, 3] and field.zero().log() is none
  expect field.element(2).log_base(field.element(3)) == 2
}

test "the CCSDS code's polynomial comes from the powers of its generator" {
  field = Field.new(2, 8, Polynomial.from_bits(0x187), 173)
  expect field.element(2).log() == 116

  roots = List.filled_by(32, i => field.generator().power(112 + i))
  polynomial = FieldPolynomial.from_roots(field, roots)
  expect polynomial.degree() == 32
  expect numbers_of(polynomial)[16..].reversed()
    == [1, 91, 127, 86, 16, 30, 13, 235, 97, 165, 8, 42, 54, 86, 171, 32, 113]
}

test "another generator changes the logs in the field of AES, and not its inverses" {
  field = Field.new(2, 8, Polynomial.from_bits(0x11b), 229)
  expect field.element(3).log() == 8 and field.element(83).log() == 129
  expect field.element(83).inverse().number() == 202

  usual = Field.new(2, 8, Polynomial.from_bits(0x11b))
  expect usual.generator().number() == 3 and usual.element(83).log() == 48
}

test "GF(3^2) keeps its modulus under another generator" {
  field = Field.new(3, 2, generator: 6)
  expect field.modulus() == Polynomial.new([2, 1, 1])
  expect nonzero_logs(field) == [0, 4, 5, 3, 6, 1, 2, 7]
}

test "a field without tables takes its logs to the chosen generator" {
  expect Field.new(2_147_483_647, generator: 16_807).element(1_043_618_065).log() == 10_000
  expect Field.new(2, 32, generator: 4).element(2).log() == 2_147_483_648
}

fn described(prime: Int, degree: Int, generator: Int) -> Text {
  "{Field.new(prime, degree, generator: generator)}"
}

test described {
  7, 1, 5  => "GF(7) modulo x + 4 with generator 5"
  7, 1, 3  => "GF(7) modulo x + 4"
  3, 2, 6  => "GF(3^2) modulo x^2 + x + 2 with generator 6"
  2, 32, 4 => "GF(2^32) modulo x^32 + x^7 + x^5 + x^3 + x^2 + x + 1 with generator 4"
  2, 32, 2 => "GF(2^32) modulo x^32 + x^7 + x^5 + x^3 + x^2 + x + 1"
}

test "a number that no element has is refused" {
  n = each(7, -1, (1 << 32) + 3, Int.min_value(), Int.max_value())
  expect Field.new(7, generator: n) fails :generator_out_of_range(refused) and refused == n
  expect Field.new(2, 32, generator: 1 << 32) fails :generator_out_of_range(4_294_967_296)
}

test "a bad size or modulus is refused ahead of a bad generator" {
  n = each(256, 0)
  expect Field.new(2, 8, Polynomial.from_bits(0x101), n) fails :reducible(evidence)
    and evidence.factor == Polynomial.new([1, 1])
  expect Field.new(2, 8, Polynomial.from_bits(0b111), n) fails :wrong_degree(8, _)
  expect Field.new(4, generator: n) fails :not_prime(4)
  expect Field.new(2, 0, generator: n) fails :degree_below_one(0)
  expect Field.new(2, 33, generator: n) fails :too_large
}

// Expects the choice to be accepted just if the plain model gives the element the full order.
fn expect_judged(field: Field, number: Int) {
  if model_of(field).order(number) == field.size() - 1 {
    chosen = with_generator(field, number)
    expect chosen.generator().number() == number
    if number == field.generator().number() {
      expect chosen == field and "{chosen}" == "{field}"
    } else {
      expect chosen != field and "{chosen}" == "{field} with generator {number}"
    }
  } else {
    expect with_generator(field, number) fails :not_a_generator(refused) and refused == number
  }
}

test "an element of a small field is accepted just if its powers reach every nonzero one" {
  field = small_field()
  for number in 0..field.size() { expect_judged(field, number) }
}

test "an element is accepted just if it has the full order, in a field of any size" {
  field = field_of_any_size()
  for a in nonzero_elements(field, 2) + [field.zero(), field.generator()] {
    expect_judged(field, a.number())
  }
}

// Expects the choice to change the base of the logs, and nothing that's said to stay.
fn expect_only_logs_change(field: Field, edit rng: random.Rng) {
  chosen = with_drawn_generator(field, edit rng)
  map = Embedding.new(field, chosen)
  (a, b) = (drawn_element(field, edit rng), drawn_element(field, edit rng))
  (same_a, same_b) = (chosen.element(a.number()), chosen.element(b.number()))
  expect chosen.modulus() == field.modulus()
  expect map.apply(a) == same_a and map.preimage(same_b) == b

  expect same_a.plus(same_b).number() == a.plus(b).number()
  expect same_a.minus(same_b).number() == a.minus(b).number()
  expect same_a.times(same_b).number() == a.times(b).number()
  expect same_a.square_root()?.number() == a.square_root()?.number()
  expect same_a.roots(6).map(root => root.number()) == a.roots(6).map(root => root.number())
  expect same_a.log() == a.log_base(field.element(chosen.generator().number()))
}

test "a choice changes the logs and no number, sum or product, in a field of any size" {
  var rng = random.new(1)
  expect_only_logs_change(field_of_any_size(), edit rng)
}

test "a choice changes the logs and no number, sum or product, in any field" (seed: Int) {
  var rng = random.new(seed)
  expect_only_logs_change(drawn_field(edit rng), edit rng)
}
