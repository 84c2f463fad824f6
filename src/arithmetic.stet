// A field's arithmetic on bare numbers. Nothing here can tell which field a number came from, so
// callers only get it through Element.

import ./integers { Modulus }
import ./primitive { first_generator }
import ./ring { Ring }

internal type Arithmetic { internal readonly ring: Ring, internal readonly generator: u32 }

// The ring has to be a field.
internal fn Arithmetic.new(ring: Ring) -> Arithmetic {
  Arithmetic { ring, generator: first_generator(ring) }
}

internal fn Arithmetic.add(self, a: u32, b: u32) -> u32 { @ring.add(a, b) }
internal fn Arithmetic.negate(self, a: u32) -> u32 { @ring.negate(a) }
internal fn Arithmetic.subtract(self, a: u32, b: u32) -> u32 { @add(a, @negate(b)) }
internal fn Arithmetic.multiply(self, a: u32, b: u32) -> u32 { @ring.multiply(a, b) }

internal fn Arithmetic.inverse(self, a: u32) -> u32 {
  require 0 < a < @ring.size

  claim @multiply(a, result) == 1

  @ring.inverse(a)
}

// The number of nonzero elements. The powers of each of those repeat after this many steps.
internal fn Arithmetic.period(self) -> Modulus { @ring.size - 1 }

// The base can't be zero, so the exponent can be any integer.
internal fn Arithmetic.power(self, base: u32, exponent: Int) -> u32 {
  require base != 0

  @ring.power(base, exponent.floor_mod(@period()))
}
