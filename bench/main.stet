// Times each operation in the largest field of each kind, with and without tables.

import finitefield { Element, Embedding, Field }
import random

// Prints the mean time of a step, which returns a number so that its work can't be dropped.
fn time<E>(name: Str, elements: [Element], step: fn(Element) -> Int fails E) fails E {
  start = Clock.monotonic()
  var calls = 0, checksum = 0
  while Clock.monotonic() - start < 50ms {
    for element in elements { checksum ^= step(element) }
    calls += elements.size
  }

  nanoseconds = (Clock.monotonic() - start).micros() * 1000 / calls
  Console.print(
    "  {name.pad_end(20)}{nanoseconds.with_commas().pad_start(12)} ns  ({checksum & 1})"
  )
}

fn time_field(prime: Int, degree: Int) {
  field = Field.new(prime, degree)
  var rng = random.new(1)
  many = List.filled_by(1000, _ => field.element(1 + rng.below(field.size() - 1)))
  few = many[..4]
  other = many[999]

  Console.print("{field}")
  time("build", few, _ => Field.new(prime, degree).size())
  time("build from modulus", few, _ => Field.new(prime, degree, field.modulus()).size())
  time("plus", many, a => a.plus(other).number())
  time("minus", many, a => a.minus(other).number())
  time("times", many, a => a.times(other).number())
  time("inverse", many, a => a.inverse().number())
  time("power", many, a => a.power(other.number()).number())
  time("square root", many, a => a.square_root()?.number() else 0)
  time("log", few, a => a.log() else 0)
  time("minimal polynomial", few, a => a.minimal_polynomial().degree())
  time("find a map", few, _ => Embedding.new(field, field).target.size())

  map = Embedding.new(field, field)
  time("apply the map", many, a => map.apply(a).number())
}

fn main() {
  for (prime, degree) in [
    (2, 8),
    (2, 16),
    (3, 10),
    (2, 31),
    (2, 32),
    (3, 20),
    (5, 13),  // This has the slowest logs.
    (65_521, 2),
    (4_294_967_087, 1),
  ] {
    time_field(prime, degree)
  }
}
