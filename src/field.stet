// Builds a finite field, and names its elements.

import ./arithmetic { Arithmetic }
import ./digits { digits_decide, to_digits }
import ./element { Element }
import ./generators { generates, powers_reach }
import ./group { Group }
import ./integers { is_prime, max_size, prime_factors }
import ./model { Model }
import ./modulus { Factorization, checked_ring, has_degree, is_multiple }
import ./polynomial { Polynomial }
import ./primitive { is_primitive, primitive_ring }
import ./ring { Ring }

// The field GF(prime^degree). It never changes, and copying it is cheap.
pub type Field { internal readonly group: Frozen<Group> }

internal fn Field.arithmetic(self) -> read Arithmetic { @group.arithmetic }

// Why a field couldn't be built.
pub type FieldError =
  | not_prime(Int)
  | degree_below_one(Int)
  | too_large
  | wrong_degree(Int, Polynomial)  // The field's degree, and the modulus reduced by the prime.
  | reducible(Factorization)
  | generator_out_of_range(Int)  // No element has this number.
  | not_a_generator(Int)         // This element's powers miss some nonzero one.

FieldError is Shown {
  fn text(self) -> Text {
    match self {
      :not_prime(n) => "{n} isn't a prime"
      :degree_below_one(degree) => "a field's degree has to be at least 1, and not {degree}"
      :too_large => "a field can have at most 2^32 elements"
      :wrong_degree(degree, modulus) => "the modulus should have degree {degree}, but is {modulus}"
      :reducible(evidence) => "the modulus can be factored: {evidence}"
      :generator_out_of_range(n) => "{n} can't be the generator, since no element has that number"
      :not_a_generator(n) => "{n} can't be the generator, since its powers miss a nonzero element"
    }
  }
}

// Builds the field that has prime^degree elements, whose products are reduced by the modulus.
//
// The modulus can be any polynomial of that degree that can't be factored. If it's left out, the
// field gets the first primitive one, and always the same one.
//
// The generator is the number of any element whose powers reach every nonzero one. If it's left
// out, the field gets the smallest. It has no say in the modulus.
pub fn Field.new(
  prime: Int,
  degree: Int = 1,
  modulus: Polynomial? = none,
  generator: Int? = none,
) -> Field fails FieldError {
  claim if succeeds {
    is_prime(prime) and result.prime() == prime and result.degree() == degree
  }

  // Each refusal gives a true reason, and only a supplied modulus or generator can spoil a good
  // size.
  spec fits = prime.power(degree) <= 4_294_967_296
  claim if fails :not_prime(n) { n == prime and not is_prime(prime) }
  claim if fails :degree_below_one(n) { n == degree and degree < 1 }
  claim if fails :too_large { not fits }
  claim if modulus is none and generator is none {
    succeeds == (is_prime(prime) and degree >= 1 and fits)
  }

  // A supplied modulus is never swapped for another, in the field or in a refusal's evidence.
  claim if modulus is some(given) and is_prime(prime) and degree >= 1 and fits {
    (fails :wrong_degree(_, _)) == not has_degree(given, prime, degree)
  }

  claim if succeeds and modulus is some(given) { is_multiple(given, result.model()) }
  claim if fails :reducible(evidence) { modulus is some(given) and evidence.is_about(given, prime) }

  // Nor is a chosen generator.
  claim if succeeds and generator is some(number) { result.generator().number() == number }
  claim if fails :generator_out_of_range(n) { generator == n and not 0 <= n < prime.power(degree) }
  claim if fails :not_a_generator(n) { generator == n and 0 <= n < prime.power(degree) }

  check_size(prime, degree)
  ring = match modulus {
    some(given) => checked_ring(prime, degree, given)
    none => primitive_ring(prime, degree)
  }

  chosen = if generator is some(number) { checked_generator(ring, number) } else { none }
  Field { group: Frozen.of(Group.new(ring, chosen)) }
}

fn check_size(prime: Int, degree: Int) {
  if prime < 2 { fail FieldError.not_prime(prime) }
  if degree < 1 { fail FieldError.degree_below_one(degree) }

  // The size comes first, since testing a 63-bit number for primality would take many seconds.
  size = prime.checked_pow(degree) else fail FieldError.too_large
  if size > max_size { fail FieldError.too_large }
  if not is_prime(prime) { fail FieldError.not_prime(prime) }
}

// If its powers missed an element, that one would have no logarithm, and no place in the tables.
fn checked_generator(ring: Ring, number: Int) -> u32 {
  claim succeeds == generates(ring.model(), number)

  if not 0 <= number < ring.size { fail FieldError.generator_out_of_range(number) }
  if not is_primitive(ring, u32(number), prime_factors(ring.size - 1)) {
    fail FieldError.not_a_generator(number)
  }

  u32(number)
}

// The field's characteristic.
pub fn Field.prime(self) -> Int { @arithmetic().ring.prime }

pub fn Field.degree(self) -> Int { @arithmetic().ring.degree }

// How many elements the field has, including zero.
pub fn Field.size(self) -> Int {
  claim result == @prime().power(@degree())

  @arithmetic().ring.size
}

// What the claims mean by this field's sums and products.
internal spec fn Field.model(self) -> Model {
  Model { prime: @prime(), degree: @degree(), tail: @arithmetic().ring.tail }
}

// The polynomial that products are reduced by. Its leading coefficient is 1.
pub fn Field.modulus(self) -> Polynomial {
  claim result.degree() == @degree() and result.coefficients[@degree()] == 1
  claim every place in 0..@degree() {
    result.coefficients[place] == @model().at(@model().tail, place)
  }

  Polynomial.new(to_digits(@arithmetic().ring.tail, @prime(), @degree()) + [1])
}

// Two fields are the same if they have the same prime, modulus and generator, wherever they were
// built.
Field is Equal {
  fn equals(self, other: Self) -> Bool {
    claim result
      == (@prime() == other.prime()
        and @modulus() == other.modulus()
        and @group.generator == other.group.generator)

    proof if @prime() == other.prime() and @degree() == other.degree() {
      digits_decide(@arithmetic().ring.tail, other.arithmetic().ring.tail, @prime(), @degree())
    }

    @group.key == other.group.key
  }
}

Field is Shown {
  fn text(self) -> Text {
    size = if @degree() == 1 { "{@prime()}" } else { "{@prime()}^{@degree()}" }
    choice = if @group.has_first_generator { "" } else { " with generator {@generator()}" }
    "GF({size}) modulo {@modulus()}{choice}"
  }
}

// No element has this number.
pub data OutOfRange { number: Int, size: Int }

OutOfRange is Shown {
  fn text(self) -> Text {
    "elements are numbered from 0 to {@size - 1}, so {@number} isn't one"
  }
}

// Returns the element whose coefficients are this number's digits in base prime. So in GF(2^8) each
// byte is an element, and in GF(3^2) the number 7 is 2x + 1.
pub fn Field.element(self, number: Int) -> Element fails OutOfRange {
  claim fails == not 0 <= number < @size()
  claim if succeeds { result.field == self and result.number() == number }

  if not 0 <= number < @size() { fail OutOfRange { number, size: @size() } }
  Element.of(self, u32(number))
}

// Returns the sum of n ones, which is n modulo the prime. It may be negative.
pub fn Field.from_integer(self, n: Int) -> Element {
  claim result.field == self
  claim result.number() < @prime() and (n - result.number()) % @prime() == 0

  Element.of(self, u32(n.floor_mod(@prime())))
}

pub fn Field.zero(self) -> Element { Element.of(self, 0) }
pub fn Field.one(self) -> Element { Element.of(self, 1) }

// The base of the field's logarithms, whose powers reach every nonzero value. Unless one was
// chosen, it's the one with the smallest number.
pub fn Field.generator(self) -> Element {
  claim result.field == self
  claim every number in 1..@size() {
    any exponent in 0..@size() - 1 { @model().power(result.number(), exponent) == number }
  } by {
    powers_reach(@model(), @group.generator, number)
  }

  Element.of(self, @group.generator)
}

// Goes through all the elements in the order of their numbers, without holding them in memory.
pub fn Field.elements(self) -> Elements { Elements { field: self, next_number: 0 } }

pub type Elements { field: Field, next_number: Int }

pub Elements is Iterator {
  fn next(edit self) -> Element? {
    claim @field == old @field
    claim (result is none) == (old @next_number == @field.size())
    claim if result is some(element) {
      element.field == @field
        and element.number() == old @next_number
        and @next_number == element.number() + 1
    }

    if @next_number == @field.size() { return none }
    element = Element.of(@field, u32(@next_number))
    @next_number += 1
    element
  }
}
