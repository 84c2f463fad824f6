// Four uses of the package: an error-correcting code, an experiment design, a polynomial that's
// refused, and a change of field.

import finitefield { Element, Embedding, Field, FieldPolynomial, Polynomial }

// A Reed-Solomon code with two check values, which can repair one damaged byte in up to 255.
fn repair_a_message() {
  field = Field.new(2, 8, Polynomial.from_bits(0x11d))
  alpha = field.generator()
  var word = "finite fields".bytes.map(byte => field.element(byte))
  sent = FieldPolynomial.new(field, word)
  sum = sent.at(field.one())
  weighted_sum = sent.at(alpha)

  word[7] = field.element('y')
  Console.print("Received: {as_text(word)}")

  // An error of e at position i changes the first check by e, and the second by e * alpha^i.
  received = FieldPolynomial.new(field, word)
  error = received.at(field.one()).minus(sum)
  weighted_error = received.at(alpha).minus(weighted_sum)
  position = weighted_error.divided_by(error).log() else panic("just one byte was damaged")
  word[position] = word[position].minus(error)
  Console.print("Repaired: {as_text(word)} (byte {position})")
}

fn as_text(word: [Element]) -> Text { word.map(element => u8(element.number())).utf8_lossy() }

// Each nonzero slope gives a Latin square, and any two of those are orthogonal.
fn print_latin_squares() {
  field = Field.new(2, 2)
  slopes = field.elements().filter(slope => not slope.is_zero())
  Console.print("Three orthogonal Latin squares, from {field}:")
  for row in field.elements() {
    squares = slopes.map(slope => {
      field.elements().map(column => "{slope.times(row).plus(column)}").join(" ")
    })

    Console.print("  {squares.join("   ")}")
  }
}

fn try_a_bad_polynomial() {
  _ = Field.new(2, 8, Polynomial.from_bits(0x111)) catch :reducible(evidence) {
    Console.print("Refused: {evidence}")
    return
  }
}

fn change_fields() {
  small = Field.new(2, 4)
  large = Field.new(2, 8)
  image = Embedding.new(small, large).apply(small.generator())
  Console.print("{small.generator()} in GF(16) is {image} in GF(256)")
  Console.print("Its minimal polynomial is still {image.minimal_polynomial()}")
}

fn main() {
  repair_a_message()
  print_latin_squares()
  try_a_bad_polynomial()
  change_fields()
}
