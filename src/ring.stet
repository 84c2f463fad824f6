// Polynomials over GF(p) modulo a fixed monic one, which make a field if that can't be factored.
//
// Each polynomial is held as a number whose digits in base p are its coefficients, so over GF(2),
// x^3 + x + 1 is 0b1011. Nothing here uses a table.

import ./binary_ring { BinaryRing }
import ./integers { Modulus, add_mod, inverse_mod, multiply_mod }
import ./laws { constant_times_at, exponents_add, times_minus_one, times_one }
import ./model { Model }
import ./odd_ring { OddRing }

part proofs/ring

internal type Ring {
  internal readonly prime: Modulus,
  internal readonly degree: Int,
  internal readonly size: Modulus,
  internal readonly tail: u32,  // The number of the modulus without its leading term.
  internal readonly method: Method,
} where prime >= 2, degree >= 1, size >= 2, tail < size
  claim @size == @prime.power(@degree)
  claim match @method {
    :integers => @degree == 1
    :binary(binary) => binary.model() == Model { prime: @prime, degree: @degree, tail: @tail }
    :odd(odd) => odd.model() == Model { prime: @prime, degree: @degree, tail: @tail }
  }

internal spec fn Ring.model(self) -> Model { Model { prime: @prime, degree: @degree, tail: @tail } }

internal type Method = integers | binary(BinaryRing) | odd(OddRing)

internal fn Ring.new(prime: Modulus, degree: Int, tail: u32) -> Ring {
  claim result.model() == Model { prime, degree, tail }

  method: Method = if degree == 1 {
    :integers
  } else if prime == 2 {
    :binary(BinaryRing.new(degree, tail))
  } else {
    :odd(OddRing.new(prime, degree, tail))
  }

  Ring { prime, degree, size: prime.pow(degree), tail, method }
}

internal fn Ring.add(self, a: u32, b: u32) -> u32 {
  claim if a < @size and b < @size { result == @model().sum(a, b) }

  match @method {
    :integers => add_mod(a, b, @size)
    :binary(binary) => binary.add(a, b)
    :odd(odd) => odd.add(a, b)
  }
}

internal fn Ring.negate(self, a: u32) -> u32 {
  claim if a < @size { result == @model().negation(a) }

  proof simple_negation(@model(), a)
  match @method {
    :integers => if a == 0 { 0 } else { u32(@size - a) }
    :binary(_) => a
    :odd(odd) => odd.negate(a)
  }
}

internal fn Ring.multiply(self, a: u32, b: u32) -> u32 {
  claim if a < @size and b < @size { result == @model().product(a, b) }

  proof integer_product(@model(), a, b)
  match @method {
    :integers => multiply_mod(a, b, @size)
    :binary(binary) => binary.multiply(a, b)
    :odd(odd) => odd.multiply(a, b)
  }
}

internal fn Ring.power(self, base: u32, exponent: Int) -> u32 {
  require exponent >= 0

  claim if base < @size { result == @model().power(base, exponent) }

  var power: u32 = 1
  for place in reverse 0..exponent.bit_width() {
    invariant if base < @size { power == @model().power(base, exponent >> place) }

    proof square_and_multiply(@model(), base, exponent, place)
    power = @multiply(power, power)
    if (exponent >> place) & 1 == 1 { power = @multiply(power, base) }
  }

  power
}

// The ring has to be a field.
internal fn Ring.inverse(self, a: u32) -> u32 {
  require 0 < a < @size

  claim result < @size and @multiply(a, result) == 1

  inverse = match @method {
    :integers => return inverse_mod(a, @size) else panic("a prime has no factors")
    :binary(binary) => binary.inverse(a) else panic("a field's modulus has no factors")
    :odd(_) => @power(a, @size - 2)
  }

  // Those two methods aren't proved, and one more product costs little beside either.
  if inverse >= @size or @multiply(a, inverse) != 1 { panic("an element times its inverse is one") }
  inverse
}
