// A number's digits, which are the coefficients of the polynomial that it stands for.

import ./integers { Modulus }

// The lowest digit has the place 0.
internal spec fn digit(n: Int, base: Int, place: Int) -> Int {
  opaque

  require n >= 0, base >= 1

  claim 0 <= result < base

  n / base.power(place) % base
}

// Returns this many of n's digits, starting with the lowest.
internal fn to_digits(n: u32, base: Modulus, count: Int) -> List<Int> {
  claim result.size == max(count, 0)
  claim every place in 0..count { result[place] == digit(n, base, place) }

  var digits = List<Int>(), rest = Int(n)
  for place in 0..count {
    invariant digits.size == place and rest == n / base.power(place)

    proof next_digit(n, base, place)
    digits.push(rest % base)
    rest /= base
  }

  digits
}

// Returns the number that has these digits, starting with the lowest.
internal fn from_digits(digits: [u32], base: Modulus) -> u32 {
  require digits.all(each_digit => each_digit < base)

  claim every place in 0..digits.size { digit(result, base, place) == digits[place] }

  var n = 0
  for place in reverse 0..digits.size {
    proof pushed_digit(n, base, digits[place], digits.size - place - 1)
    n = n * base + digits[place]
  }

  u32(n)
}

// What's left of n at one place splits into the digit there, and what's left at the next.
internal proof fn next_digit(n: Int, base: Int, place: Int) {
  require n >= 0, base >= 1, place >= 0

  rest = n / base.power(place)
  claim rest >= 0 and digit(n, base, place) == rest % base
  claim n / base.power(place + 1) == rest / base
}

internal proof fn digits_decide(a: Int, b: Int, base: Int, count: Int) {
  require base >= 1, count >= 0, 0 <= a < base.power(count), 0 <= b < base.power(count)

  claim if every place in 0..count { digit(a, base, place) == digit(b, base, place) } { a == b }

  if every place in 0..count { digit(a, base, place) == digit(b, base, place) } {
    equal_from_the_top(a, b, base, count, 0)
  }
}

proof fn equal_from_the_top(a: Int, b: Int, base: Int, count: Int, from: Int) {
  require base >= 1, 0 <= from <= count, 0 <= a < base.power(count), 0 <= b < base.power(count)
  require every place in 0..count { digit(a, base, place) == digit(b, base, place) }
  decreases count - from

  claim a / base.power(from) == b / base.power(from)

  if from < count {
    equal_from_the_top(a, b, base, count, from + 1)
    next_digit(a, base, from)
    next_digit(b, base, from)
  }
}

// Writing a new lowest digit moves each of the others up one place.
internal proof fn pushed_digit(n: Int, base: Int, lowest: Int, count: Int) {
  require count >= 0, 0 <= lowest < base, 0 <= n < base.power(count)

  spec pushed = n * base + lowest
  claim 0 <= pushed < base.power(count + 1) and digit(pushed, base, 0) == lowest
  claim every place in 1..count + 1 { digit(pushed, base, place) == digit(n, base, place - 1) }

  prove every place in 1..count + 1 { digit(pushed, base, place) == digit(n, base, place - 1) } by {
    digit_moves_down(pushed, base, place - 1)
  }
}

internal proof fn digit_moves_down(n: Int, base: Int, place: Int) {
  require n >= 0, base >= 1, place >= 0
  decreases place

  claim n / base.power(place + 1) == n / base / base.power(place)
  claim digit(n, base, place + 1) == digit(n / base, base, place)

  next_digit(n, base, place)
  if place > 0 {
    digit_moves_down(n, base, place - 1)
    next_digit(n / base, base, place - 1)
  }
}
