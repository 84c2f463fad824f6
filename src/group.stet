// A field's nonzero elements, which are the powers of its generator. Logs and roots work in this.

import ./arithmetic { Arithmetic }
import ./generators { generates }
import ./integers { Modulus, prime_factors }
import ./model { Model }
import ./primitive { first_generator }
import ./ring { Ring }

const half_word = 1 << 32

internal type Group {
  internal readonly arithmetic: Arithmetic,
  internal readonly generator: u32,
  internal readonly has_first_generator: Bool,
  internal readonly period_factors: List<Int>,  // The primes whose product is the period.
  // All that tells one field from another. Each sum and product of elements compares two fields,
  // and two words are quicker to compare than four numbers. An array would slow loops over a map.
  internal readonly key: (u64, u64),
}
  claim @key.0 == @model().prime * half_word + @model().degree and @model().degree < half_word
  claim @key.1 == @model().tail * half_word + @generator
  claim generates(@model(), @generator)
  claim if @arithmetic.tables is some(tables) { tables.generator == @generator }

internal spec fn Group.model(self) -> Model { @arithmetic.model() }

// The ring has to be a field. Unless a generator is chosen, it gets its first.
internal fn Group.new(ring: Ring, chosen: u32? = none) -> Group {
  proved require if chosen is some(given) { generates(ring.model(), given) }

  first = first_generator(ring)
  generator = chosen else first
  Group {
    arithmetic: Arithmetic.new(ring, generator),
    generator,
    has_first_generator: generator == first,
    period_factors: prime_factors(ring.size - 1),
    key: (packed(u32(ring.prime), u32(ring.degree)), packed(ring.tail, generator)),
  }
}

fn packed(high: u32, low: u32) -> u64 { u64(high) * half_word + low }

// Returns an element that has exactly this many different powers.
internal fn Group.subgroup_generator(self, order: Modulus) -> u32 {
  require @arithmetic.period() % order == 0

  @arithmetic.power(@generator, @arithmetic.period() / order)
}
