// Times a Reed-Solomon (255, 223) encoder that works on elements, with one product and one
// difference at each step. It's a program of its own, since other calls change what's inlined.

import finitefield { Element, Field, FieldPolynomial }
import random

const block_size = 255
const message_size = 223

// Leaves the remainder in the last places. Both lists start with the highest coefficient.
fn divide(edit block: List<Element>, divisor: [Element]) {
  for i in 0..message_size {
    lead = block[i]
    for j in 1..divisor.size { block[i + j] = block[i + j].minus(divisor[j].times(lead)) }
  }
}

fn main() {
  field = Field.new(2, 8)
  roots = List.filled_by(block_size - message_size, i => field.generator().power(i))
  divisor = FieldPolynomial.from_roots(field, roots).coefficients().reversed()

  var rng = random.new(1), checksum = 0
  start = Clock.monotonic()
  for _ in 0..45_000 {
    var block = List.filled_by(message_size, _ => field.element(rng.below(256)))
    block.grow_to(block_size, field.zero())
    divide(edit block, divisor)
    checksum += block[message_size..].sum(check => check.number())
  }

  Console.print("45,000 blocks: {Clock.monotonic() - start}  ({checksum})")
}
