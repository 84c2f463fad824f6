// A field's arithmetic on bare numbers. Nothing here can tell which field a number came from, so
// callers only get it through Element.

import ./primitive { first_generator }
import ./ring { Ring }

internal type Arithmetic { internal readonly ring: Ring, internal readonly generator: u32 }

// The ring has to be a field.
internal fn Arithmetic.new(ring: Ring) -> Arithmetic {
  Arithmetic { ring, generator: first_generator(ring) }
}

internal fn Arithmetic.add(self, a: u32, b: u32) -> u32 { @ring.add(a, b) }
internal fn Arithmetic.negate(self, a: u32) -> u32 { @ring.negate(a) }
internal fn Arithmetic.subtract(self, a: u32, b: u32) -> u32 { @add(a, @negate(b)) }
internal fn Arithmetic.multiply(self, a: u32, b: u32) -> u32 { @ring.multiply(a, b) }
