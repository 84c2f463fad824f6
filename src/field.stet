// Builds a finite field.

import ./arithmetic { Arithmetic }
import ./integers { is_prime, max_size, to_digits }
import ./polynomial { Polynomial }
import ./primitive { primitive_ring }

// The field GF(prime^degree). It never changes, and copying it is cheap.
pub type Field { internal readonly arithmetic: Frozen<Arithmetic> }

// Why a field couldn't be built.
pub type FieldError = not_prime(Int) | degree_below_one(Int) | too_large

FieldError is Shown {
  fn text(self) -> Text {
    match self {
      :not_prime(n) => "{n} isn't a prime"
      :degree_below_one(degree) => "a field's degree has to be at least 1, and not {degree}"
      :too_large => "a field can have at most 2^32 elements"
    }
  }
}

// Builds the field that has prime^degree elements.
pub fn Field.new(prime: Int, degree: Int = 1) -> Field fails FieldError {
  check_size(prime, degree)
  Field { arithmetic: Frozen.of(Arithmetic.new(primitive_ring(prime, degree))) }
}

fn check_size(prime: Int, degree: Int) {
  if prime < 2 { fail FieldError.not_prime(prime) }
  if degree < 1 { fail FieldError.degree_below_one(degree) }

  // The size comes first, since testing a 63-bit number for primality would take many seconds.
  size = prime.checked_pow(degree) else fail FieldError.too_large
  if size > max_size { fail FieldError.too_large }
  if not is_prime(prime) { fail FieldError.not_prime(prime) }
}

// The field's characteristic.
pub fn Field.prime(self) -> Int { @arithmetic.ring.prime }

pub fn Field.degree(self) -> Int { @arithmetic.ring.degree }

// How many elements the field has, including zero.
pub fn Field.size(self) -> Int { @arithmetic.ring.size }

// The polynomial that products are reduced by. Its leading coefficient is 1.
pub fn Field.modulus(self) -> Polynomial {
  Polynomial.new(to_digits(@arithmetic.ring.tail, @prime(), @degree()) + [1])
}

// Two fields are the same if they have the same prime and modulus, wherever they were built.
Field is Equal {
  fn equals(self, other: Self) -> Bool {
    @prime() == other.prime()
      and @degree() == other.degree()
      and @arithmetic.ring.tail == other.arithmetic.ring.tail
  }
}

Field is Shown {
  fn text(self) -> Text {
    size = if @degree() == 1 { "{@prime()}" } else { "{@prime()}^{@degree()}" }
    "GF({size}) modulo {@modulus()}"
  }
}
