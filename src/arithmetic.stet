// A field's arithmetic on bare numbers. Nothing here can tell which field a number came from, so
// callers only get it through Element.

import ./primitive { first_generator }
import ./ring { Ring }

internal type Arithmetic { internal readonly ring: Ring, internal readonly generator: u32 }

// The ring has to be a field.
internal fn Arithmetic.new(ring: Ring) -> Arithmetic {
  Arithmetic { ring, generator: first_generator(ring) }
}
