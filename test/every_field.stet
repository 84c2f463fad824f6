// Builds every field that the package allows whose degree is 2 or more, and the prime fields below
// 2^12 and just below 2^32. It puts a random element of each through every operation, and does the
// same under a supplied modulus and under a chosen generator.

import finitefield { Element, Embedding, Field }
import random

data Wrong { rule: Text, field: Text, number: Int }

fn confirm(holds: Bool, rule: Str, a: Element) {
  if not holds { fail Wrong { rule, field: "{a.field}", number: a.number() } }
}

fn try_element(a: Element) {
  field = a.field
  confirm(field.generator().order() == field.size() - 1, "generator", a)
  confirm(a.times(a.inverse()).is_one(), "inverse", a)
  confirm(a.log() is some(log) and field.generator().power(log) == a, "log", a)
  confirm(a.order() is some(order) and a.power(order).is_one(), "order", a)
  confirm(
    a.power(2).square_root() is some(root) and (root == a or root == a.negated()),
    "square root",
    a,
  )
  confirm(a.power(6).roots(6).has(a), "roots", a)

  minimal = a.minimal_polynomial()
  confirm(minimal.at(a).is_zero(), "minimal polynomial", a)

  // That polynomial defines the smallest subfield that has the element.
  subfield = Field.new(field.prime(), minimal.degree(), minimal)
  map = Embedding.new(subfield, field)
  origin = map.preimage(a)
    else fail Wrong { rule: "preimage", field: "{field}", number: a.number() }
  confirm(map.apply(origin.power(3).plus(origin)) == a.power(3).plus(a), "map", a)
}

// Returns whether there's such a field.
fn try_field(prime: Int, degree: Int, edit rng: random.Rng) -> Bool {
  field = Field.new(prime, degree) catch e {
    if e is :not_prime(_) | :too_large { return false }
    fail e
  }

  try_element(field.element(1 + rng.below(field.size() - 1)))

  // A square doesn't generate a field of odd size, and nor does a cube if 3 divides the period. So
  // this modulus is seldom primitive.
  modulus = field.generator().power(6).minimal_polynomial()
  supplied = Field.new(prime, modulus.degree(), modulus)
  try_element(supplied.element(1 + rng.below(supplied.size() - 1)))

  // The inverse of a generator is one too.
  inverse = field.generator().inverse()
  chosen = Field.new(prime, degree, generator: inverse.number())
  confirm(chosen.generator().number() == inverse.number(), "chosen generator", inverse)
  confirm(chosen.modulus() == field.modulus(), "same modulus", inverse)
  try_element(chosen.element(1 + rng.below(chosen.size() - 1)))
  true
}

fn main() -> u8 {
  var rng = random.new(1), extensions = 0, prime_fields = 0
  for n in 0..1 << 16 {
    var degree = 2
    while try_field(n, degree, edit rng) {
      extensions += 1
      degree += 1
    }
  }

  for n in 0..1 << 12 {
    prime_fields += Int(try_field(n, 1, edit rng)) + Int(try_field((1 << 32) - n, 1, edit rng))
  }

  // The expected counts come from a sieve.
  Console.print("{extensions} extension fields and {prime_fields} prime fields")
  if extensions == 6948 and prime_fields == 758 { 0 } else { 1 }
}
