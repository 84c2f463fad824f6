// A field's arithmetic on bare numbers, by lookup tables if it has them. Nothing here can tell
// which field a number came from, so callers only get it through Element and FieldPolynomial.

import ./generators { generates }
import ./integers { Modulus, add_mod }
import ./laws { times_minus_one }
import ./model { Model }
import ./ring { Ring }
import ./tables { Tables, max_table_size }

// The ring has to be a field.
internal type Arithmetic { internal readonly ring: Ring, internal readonly tables: Tables? }
  claim if @tables is some(tables) { tables.model == @ring.model() }

// The answers are claimed in terms of this, which doesn't depend on whether there are tables.
internal spec fn Arithmetic.model(self) -> Model { @ring.model() }

// It gets tables if the field is small enough.
internal fn Arithmetic.new(ring: Ring, generator: u32) -> Arithmetic {
  proved require generates(ring.model(), generator)

  tables = if ring.size <= max_table_size { Tables.new(ring, generator) } else { none }
  Arithmetic { ring, tables }
}

// This is for a short job, where finding a generator and building tables would take longer.
internal fn Arithmetic.without_tables(ring: Ring) -> Arithmetic {
  Arithmetic { ring, tables: none }
}

// Tables only speed up the sums that would otherwise be split into digits.
internal fn Arithmetic.add(self, a: u32, b: u32) -> u32 {
  claim if a < @ring.size and b < @ring.size { result == @model().sum(a, b) }

  // Ring.add is too large to inline, and the first two cases take less time than a call would.
  match @ring.method {
    :integers => add_mod(a, b, @ring.size)
    :binary(binary) => binary.add(a, b)
    :odd(_) => if @tables is some(tables) { tables.add(a, b) } else { @ring.add(a, b) }
  }
}

// Without `inline`, each difference of elements makes a call here, which slows bench/encoder.stet.
internal inline fn Arithmetic.negate(self, a: u32) -> u32 {
  claim if a < @ring.size { result == @model().negation(a) }

  if @ring.method is :odd(_) and @tables is some(tables) {
    minus_one = u32(@ring.prime - 1)
    proof if a < @ring.size { times_minus_one(@model(), a) }
    return tables.multiply(a, minus_one)
  }

  @ring.negate(a)
}

internal fn Arithmetic.subtract(self, a: u32, b: u32) -> u32 { @add(a, @negate(b)) }

internal fn Arithmetic.multiply(self, a: u32, b: u32) -> u32 {
  claim if a < @ring.size and b < @ring.size { result == @model().product(a, b) }

  if @tables is some(tables) { tables.multiply(a, b) } else { @ring.multiply(a, b) }
}

// Without `inline`, each quotient of elements makes a call here.
internal inline fn Arithmetic.inverse(self, a: u32) -> u32 {
  require 0 < a < @ring.size

  claim @multiply(a, result) == 1
  claim result < @ring.size and @model().product(a, result) == 1

  if @tables is some(tables) { tables.inverse(a) } else { @ring.inverse(a) }
}

// The number of nonzero elements. The powers of each of those repeat after this many steps.
internal fn Arithmetic.period(self) -> Modulus { @ring.size - 1 }

// The base can't be zero, so the exponent can be any integer.
internal fn Arithmetic.power(self, base: u32, exponent: Int) -> u32 {
  require base != 0

  claim if base < @ring.size {
    result == @model().power(base, exponent.floor_mod(@period()))
  }

  reduced = exponent.floor_mod(@period())
  if @tables is some(tables) { tables.power(base, reduced) } else { @ring.power(base, reduced) }
}
