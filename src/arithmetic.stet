// A field's arithmetic on bare numbers. Nothing here can tell which field a number came from, so
// callers only get it through Element.

import ./generators { generates }
import ./integers { Modulus, prime_factors }
import ./laws { times_minus_one }
import ./model { Model }
import ./primitive { first_generator }
import ./ring { Ring }
import ./tables { Tables, max_table_size }

const half_word = 1 << 32

internal type Arithmetic {
  internal readonly ring: Ring,
  internal readonly generator: u32,
  internal readonly has_first_generator: Bool,
  internal readonly period_factors: List<Int>,  // The primes whose product is `period()`.
  internal readonly tables: Tables?,
  // All that tells one field from another. Each sum and product of elements compares two fields,
  // and two words are quicker to compare than four numbers. An array would slow loops over a map.
  internal readonly identity: (u64, u64),
}
  claim @identity.0 == @ring.prime * half_word + @ring.degree and @ring.degree < half_word
  claim @identity.1 == @ring.tail * half_word + @generator
  claim generates(@ring.model(), @generator)
  claim if @tables is some(tables) {
    tables.model == @ring.model() and tables.generator == @generator
  }

// The answers are claimed in terms of this, which doesn't depend on whether there are tables.
internal spec fn Arithmetic.model(self) -> Model { @ring.model() }

// The ring has to be a field. Unless a generator is chosen, it gets its first.
internal fn Arithmetic.new(ring: Ring, chosen: u32? = none) -> Arithmetic {
  proved require if chosen is some(given) { generates(ring.model(), given) }

  first = first_generator(ring)
  generator = chosen else first
  tables = if ring.size <= max_table_size { Tables.new(ring, generator) } else { none }
  Arithmetic {
    ring,
    generator,
    has_first_generator: generator == first,
    period_factors: prime_factors(ring.size - 1),
    tables,
    identity: (packed(u32(ring.prime), u32(ring.degree)), packed(ring.tail, generator)),
  }
}

fn packed(high: u32, low: u32) -> u64 { u64(high) * half_word + low }

// Tables only speed up the sums that would otherwise be split into digits.
internal fn Arithmetic.add(self, a: u32, b: u32) -> u32 {
  claim if a < @ring.size and b < @ring.size { result == @model().sum(a, b) }

  if @ring.method is :odd(_) and @tables is some(tables) {
    tables.add(a, b)
  } else {
    @ring.add(a, b)
  }
}

// Without `inline`, each difference of elements makes a call here, which slows bench/encoder.stet.
internal inline fn Arithmetic.negate(self, a: u32) -> u32 {
  claim if a < @ring.size { result == @model().negation(a) }

  if @ring.method is :odd(_) and @tables is some(tables) {
    minus_one = u32(@ring.prime - 1)
    proof if a < @ring.size { times_minus_one(@model(), a) }
    return tables.multiply(a, minus_one)
  }

  @ring.negate(a)
}

internal fn Arithmetic.subtract(self, a: u32, b: u32) -> u32 { @add(a, @negate(b)) }

internal fn Arithmetic.multiply(self, a: u32, b: u32) -> u32 {
  claim if a < @ring.size and b < @ring.size { result == @model().product(a, b) }

  if @tables is some(tables) { tables.multiply(a, b) } else { @ring.multiply(a, b) }
}

internal fn Arithmetic.inverse(self, a: u32) -> u32 {
  require 0 < a < @ring.size

  claim @multiply(a, result) == 1
  claim result < @ring.size and @model().product(a, result) == 1

  if @tables is some(tables) { tables.inverse(a) } else { @ring.inverse(a) }
}

// The number of nonzero elements. The powers of each of those repeat after this many steps.
internal fn Arithmetic.period(self) -> Modulus { @ring.size - 1 }

// The base can't be zero, so the exponent can be any integer.
internal fn Arithmetic.power(self, base: u32, exponent: Int) -> u32 {
  require base != 0

  claim if base < @ring.size {
    result == @model().power(base, exponent.floor_mod(@period()))
  }

  reduced = exponent.floor_mod(@period())
  if @tables is some(tables) { tables.power(base, reduced) } else { @ring.power(base, reduced) }
}

// Returns an element that has exactly this many different powers.
internal fn Arithmetic.subgroup_generator(self, order: Modulus) -> u32 {
  require @period() % order == 0

  @power(@generator, @period() / order)
}
