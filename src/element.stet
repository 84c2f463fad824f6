// An element of a finite field, and all that can be done with one.

import ./conjugates { minimal_polynomial }
import ./digits { to_digits }
import ./field { Field }
import ./generators { every_cycle_fits, generates, period, powers_differ, product_is_nonzero }
import ./integers { divide_mod }
import ./laws {
  exponents_add, exponents_multiply, negation_undoes_itself, next_power, powers_repeat,
  product_associates, product_commutes, times_minus_one, times_one, times_zero,
}
import ./logarithms
import ./model { Model }
import ./polynomial { Polynomial }
import ./roots { all_roots, one_root }

part proofs/element

// An element knows its field, so it can refuse to combine with one from another.
pub type Element { pub readonly field: Field, value: u32 } where value < field.size()

// An element of one field was given where one of another was needed.
pub data DifferentFields { expected: Field, found: Field }

DifferentFields is Shown {
  fn text(self) -> Text {
    "expected an element of {@expected}, but found one of {@found}"
  }
}

internal fn Element.of(field: Field, value: u32) -> Element { Element { field, value } }

// Returns the element's bare number, as long as it's from the field that the caller works in.
internal fn Element.value_in(self, expected: Field) -> u32 fails DifferentFields {
  if @field != expected { fail DifferentFields { expected, found: @field } }
  @value
}

// The number whose digits in base prime are the element's coefficients. Field.element undoes this.
pub fn Element.number(self) -> Int { @value }

// The element as a polynomial in x, starting with the constant term. It has one coefficient for
// each degree of the field.
pub fn Element.coefficients(self) -> List<Int> {
  claim result == @field.model().coefficients(@number())

  to_digits(@value, @field.prime(), @field.degree())
}

pub fn Element.is_zero(self) -> Bool { @value == 0 }
pub fn Element.is_one(self) -> Bool { @value == 1 }

// Elements of different fields are never equal, even if their numbers are.
Element is Equal

Element is Shown {
  fn text(self) -> Text { "{@value}" }
}

pub fn Element.plus(self, other: Element) -> Element fails DifferentFields {
  claim fails == (@field != other.field)
  claim if succeeds { result.field == @field }
  claim if succeeds {
    result.number() == @field.model().sum(@number(), other.number())
  }

  Element.of(@field, @field.arithmetic().add(@value, other.value_in(@field)))
}

pub fn Element.minus(self, other: Element) -> Element fails DifferentFields {
  claim fails == (@field != other.field)
  claim if succeeds { result.field == @field }
  claim if succeeds {
    result.number() == @field.model().sum(@number(), @field.model().negation(other.number()))
  }

  Element.of(@field, @field.arithmetic().subtract(@value, other.value_in(@field)))
}

pub fn Element.times(self, other: Element) -> Element fails DifferentFields {
  claim fails == (@field != other.field)
  claim if succeeds { result.field == @field }
  claim if succeeds {
    result.number() == @field.model().product(@number(), other.number())
  }

  Element.of(@field, @field.arithmetic().multiply(@value, other.value_in(@field)))
}

pub fn Element.negated(self) -> Element {
  claim result.field == @field
  claim result.number() == @field.model().negation(@number())

  Element.of(@field, @field.arithmetic().negate(@value))
}

pub data DivisionByZero {}

DivisionByZero is Shown {
  fn text(self) -> Text { "zero has no inverse" }
}

pub fn Element.inverse(self) -> Element fails DivisionByZero {
  claim fails == @is_zero()
  claim if succeeds { result.field == @field and @times(result).is_one() }
  claim if succeeds { @field.model().product(@number(), result.number()) == 1 }

  if @is_zero() { fail DivisionByZero {} }
  Element.of(@field, @field.arithmetic().inverse(@value))
}

pub fn Element.divided_by(self, other: Element) -> Element fails DifferentFields | DivisionByZero {
  claim fails == (@field != other.field or other.is_zero())
  claim if succeeds { result.field == @field }
  claim if succeeds {
    @field.model().product(result.number(), other.number()) == @number()
  }

  divisor = other.value_in(@field)
  if divisor == 0 { fail DivisionByZero {} }
  inverse = @field.arithmetic().inverse(divisor)
  proof inverse_cancels(@field.model(), @value, divisor, inverse)
  Element.of(@field, @field.arithmetic().multiply(@value, inverse))
}

// A negative exponent gives a power of the inverse. Anything to the power 0 is one, even zero.
pub fn Element.power(self, exponent: Int) -> Element fails DivisionByZero {
  claim fails == (@is_zero() and exponent < 0)
  claim if succeeds { result.field == @field }
  claim if succeeds and exponent >= 0 {
    result.number() == @field.model().power(@number(), exponent)
  }

  claim if succeeds and exponent < 0 {
    @field.model().product(result.number(), @field.model().power(@number(), -exponent)) == 1
  }

  if not @is_zero() {
    proof reduced_exponent(@field.model(), @field.group.generator, @value, exponent)
    return Element.of(@field, @field.arithmetic().power(@value, exponent))
  }

  if exponent < 0 { fail DivisionByZero {} }
  proof powers_of_zero(@field.model(), exponent)
  if exponent == 0 { @field.one() } else { self }
}

// The least exponent that takes the field's generator to this element. Zero has none.
pub fn Element.log(self) -> Int? {
  spec generator = @field.generator().number()
  claim (result is none) == @is_zero()
  claim if result is some(log) {
    0 <= log < @field.size() - 1 and @field.model().power(generator, log) == @number()
  }

  claim every exponent in 0..(result else 0) {
    @field.model().power(generator, exponent) != @number()
  } by {
    powers_differ(@field.model(), generator, exponent, result else 0)
  }

  if @is_zero() { none } else { logarithms.log(@field.group, @value) }
}

// The least exponent from 0 up that takes the base to this element, or none if no power does.
pub fn Element.log_base(self, base: Element) -> Int? fails DifferentFields {
  claim fails == (@field != base.field)
  claim if succeeds and result is some(log) {
    log >= 0 and @field.model().power(base.number(), log) == @number()
  }

  claim every exponent: Int {
    if succeeds and exponent >= 0 and @field.model().power(base.number(), exponent) == @number() {
      result is some(log) and log <= exponent
    }
  }

  base_value = base.value_in(@field)
  spec m = @field.model()
  spec g = @field.group.generator
  proof simple_powers(m, g, base_value)
  if @is_one() { return 0 }
  if @value == base_value { return 1 }
  if @is_zero() or base_value == 0 { return none }

  own_log = logarithms.log(@field.group, @value)
  base_log = logarithms.log(@field.group, base_value)
  proof logs_decide(m, g, own_log, base_log)
  divide_mod(own_log, base_log, @field.arithmetic().period())
}

// The least positive exponent that takes this element to one. Zero has none.
pub fn Element.order(self) -> Int? {
  if @is_zero() { none } else { logarithms.order(@field.group, @value) }
}

// Of the elements whose square is this one, the one with the smaller number. The other is its
// negation. Returns none if this isn't a square.
pub fn Element.square_root(self) -> Element? {
  claim if result is some(root) {
    root.field == @field and @field.model().product(root.number(), root.number()) == @number()
  }

  claim every other in 0..@field.size() {
    if result is none { @field.model().product(other, other) != @number() }
  }

  root = try @root(2)
  proof both_roots_square(@field.model(), root.value)
  Element.of(@field, min(root.value, root.negated().value))
}

// An element whose power by this index is this one, or none if there isn't any. If there are
// several, which one it returns is arbitrary but doesn't vary.
pub fn Element.root(self, index: Int) -> Element? {
  require index >= 1

  claim if result is some(root) { root.power(index) == self }
  claim if result is some(root) {
    root.field == @field and @field.model().power(root.number(), index) == @number()
  }

  claim if result is none {
    every other in 0..@field.size() { @field.model().power(other, index) != @number() }
  }

  proof powers_of_zero(@field.model(), index)
  if @is_zero() { return self }
  root = Element.of(@field, try one_root(@field.group, @value, index))
  proof reduced_exponent(@field.model(), @field.group.generator, root.value, index)
  root
}

// All the elements whose power by this index is this one, in the order of their numbers. There can
// be as many as the index.
pub fn Element.roots(self, index: Int) -> List<Element> {
  require index >= 1

  if @is_zero() { return [self] }
  all_roots(@field.group, @value, index).map(root => Element.of(@field, root))
}

// The monic polynomial over GF(prime) of the lowest degree that has this element as a root.
// Embedding.minimal_polynomial gives the one over another subfield.
pub fn Element.minimal_polynomial(self) -> Polynomial {
  Polynomial.from_numbers(minimal_polynomial(@field.arithmetic(), @value, @field.prime()))
}
