// Polynomials as callers give and receive them.

import ./element { Element }

// A polynomial with integer coefficients. A field reads those modulo its prime, and returns them
// in the range from 0 to one less than the prime.
pub type Polynomial {
  // The constant term comes first, and the last one is never 0.
  pub readonly coefficients: List<Int>,
} where coefficients.last() != 0

Polynomial is Equal

// The constant term comes first, so [1, 0, 2] is 2x^2 + 1.
pub fn Polynomial.new(coefficients: [Int]) -> Polynomial {
  claim if coefficients.last() != 0 { result.coefficients == coefficients }
  claim result.coefficients.size <= coefficients.size
  claim every power, coefficient in coefficients {
    coefficient == (result.coefficients.get(power) else 0)
  }

  last = coefficients.find_last_where(coefficient => coefficient != 0) else -1
  Polynomial { coefficients: copy coefficients[..last + 1] }
}

// Reads a bit for each coefficient, as standards write them, so 0b1011 is x^3 + x + 1.
pub fn Polynomial.from_bits(bits: u64) -> Polynomial {
  Polynomial.new(List.filled_by(bits.bit_width(), place => Int((bits >> place) & 1)))
}

// Takes the package's bare numbers as they are, whichever field they're from.
internal fn Polynomial.from_numbers(numbers: [u32]) -> Polynomial {
  Polynomial.new(numbers.map(number => Int(number)))
}

// The highest power of x, or -1 for the zero polynomial.
pub fn Polynomial.degree(self) -> Int { @coefficients.size - 1 }

// The polynomial's value at x, with each coefficient read modulo the prime of x's field.
pub fn Polynomial.at(self, x: Element) -> Element {
  claim result.field == x.field
  claim result.number() == x.field.model().value(@coefficients, x.number())

  var value = x.field.zero()
  for power, coefficient in reverse @coefficients {
    invariant value.field == x.field
    invariant value.number() == x.field.model().value(@coefficients[power..], x.number())

    value = value.times(x).plus(x.field.from_integer(coefficient)) catch _ {
      panic("all of these are in x's field")
    }
  }

  value
}

Polynomial is Shown {
  fn text(self) -> Text {
    var text = ""
    for power, coefficient in reverse @coefficients {
      if coefficient == 0 { continue }
      if text.is_empty() {
        if coefficient < 0 { text.add("-") }
      } else {
        text.add(if coefficient < 0 { " - " } else { " + " })
      }

      if power == 0 or coefficient is not (1 | -1) { text.add("{coefficient}".trim_prefix("-")) }
      if power >= 1 { text.add("x") }
      if power >= 2 { text.add("^{power}") }
    }

    if text.is_empty() { "0" } else { text }
  }
}
