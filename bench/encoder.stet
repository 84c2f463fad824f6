// Times a Reed-Solomon (255, 223) encoder that works on elements, with one product and one
// difference at each step. It's a program of its own, since other calls change what's inlined.

import finitefield { Element, Field, FieldPolynomial }
import random

const block_size = 255
const message_size = 223

// Leaves the remainder in the last places. Both lists start with the highest coefficient.
fn divide(edit block: List<Element>, divisor: [Element]) {
  for i in 0..message_size {
    lead = block[i]
    for j in 1..divisor.size { block[i + j] = block[i + j].minus(divisor[j].times(lead)) }
  }
}

// Encodes random messages, and returns the sum of their check bytes.
pub fn encode(field: Field, block_count: Int, seed: Int) -> Int {
  roots = List.filled_by(block_size - message_size, i => field.generator().power(i))
  divisor = FieldPolynomial.from_roots(field, roots).coefficients().reversed()

  var rng = random.new(seed), checksum = 0
  for _ in 0..block_count {
    var block = List.filled_by(message_size, _ => field.element(rng.below(256)))
    block.grow_to(block_size, field.zero())
    divide(edit block, divisor)
    checksum += block[message_size..].sum(check => check.number())
  }

  checksum
}

fn main() {
  field = Field.new(2, 8)
  start = Clock.monotonic()
  checksum = encode(field, 45_000, 1)
  Console.print("45,000 blocks: {Clock.monotonic() - start}  ({checksum})")
}
