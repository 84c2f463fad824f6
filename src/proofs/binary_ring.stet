// Why BinaryRing's answers are the model's.
//
// Barrett reduction keeps sums, so it's enough to check it on each power of x. There it takes the
// same steps as the long division that found the reciprocal.

part of binary_ring

spec fn low_bits(count: Int) -> u64 {
  require 0 <= count < 64

  (u64(1) << count) - 1
}

spec fn times_x(degree: BinaryDegree, tail: u64, a: u64) -> u64 {
  ((a <<% 1) ^ if has_bit(a, degree - 1) { tail } else { 0 }) & low_bits(degree)
}

// What's left of x^(degree + count) once it's divided by the modulus.
spec fn wrapped_power(degree: BinaryDegree, tail: u64, count: Int) -> u64 {
  opaque

  decreases count

  claim if tail < 1 << degree { result < 1 << degree }
  claim if count == 0 { result == tail }

  if count <= 0 {
    tail
  } else {
    times_x(degree, tail, wrapped_power(degree, tail, count - 1))
  }
}

// Whether long division has found the quotient's bits from this place up.
spec fn is_quotient_from(degree: BinaryDegree, tail: u64, quotient: u64, from: Int) -> Bool {
  0 <= from <= degree
    and quotient < 1 << degree
    and quotient & low_bits(from) == 0
    and every place in from..degree {
      has_bit(quotient, place)
        == has_bit(wrapped_power(degree, tail, degree - 1 - place), degree - 1)
    }
}

proof fn division_step(degree: BinaryDegree, tail: u32, rest: u64, quotient: u32, place: Int) {
  require tail < 1 << degree,
    0 <= place < degree,
    is_quotient_from(degree, tail, quotient, place + 1)
  require rest == wrapped_power(degree, tail, degree - 1 - place)

  spec doubled = rest <<% 1
  spec fits = doubled >> degree != 0
  spec next_rest = if fits { doubled ^ ((u64(1) << degree) | tail) } else { doubled }
  spec next_quotient = if fits { quotient | (u32(1) << place) } else { quotient }
  claim next_rest == wrapped_power(degree, tail, degree - place)
  claim is_quotient_from(degree, tail, next_quotient, place)

  prove rest < 1 << degree
  prove fits == has_bit(rest, degree - 1) by bits
  prove next_rest == times_x(degree, tail, rest) by bits
  prove next_quotient < 1 << degree and u64(next_quotient) & low_bits(place) == 0 by bits
}

proof fn carryless_keeps_sums(a: u64, b: u64, c: u64) {
  decreases a + b

  claim carryless(a ^ b, c) == carryless(a, c) ^ carryless(b, c)

  carryless_step(a, c)
  carryless_step(b, c)
  carryless_step(a ^ b, c)
  if a + b > 0 {
    carryless_keeps_sums(a >> 1, b >> 1, c)
    prove (a ^ b) >> 1 == (a >> 1) ^ (b >> 1) by bits
  }
}

proof fn carryless_by_power(count: Int, b: u64) {
  require 0 <= count < 64
  decreases count

  claim carryless(u64(1) << count, b) == b <<% count

  if count > 0 { carryless_by_power(count - 1, b) }
}

spec fn quotient_of(ring: BinaryRing, high: u64) -> u64 {
  high ^ (carryless(high, ring.reciprocal_tail) >> ring.degree)
}

// This is what `multiply` does to the whole product.
spec fn reduced(ring: BinaryRing, whole: u64) -> u64 {
  opaque

  (whole ^ carryless(quotient_of(ring, whole >> ring.degree), ring.tail)) & low_bits(ring.degree)
}

proof fn reduction_keeps_sums(ring: BinaryRing, a: u64, b: u64) {
  claim reduced(ring, a ^ b) == reduced(ring, a) ^ reduced(ring, b)

  d = ring.degree
  shift_keeps_sums(a, b, d)
  carryless_keeps_sums(a >> d, b >> d, ring.reciprocal_tail)
  prove quotient_of(ring, (a ^ b) >> d) == quotient_of(ring, a >> d) ^ quotient_of(ring, b >> d)
  carryless_keeps_sums(quotient_of(ring, a >> d), quotient_of(ring, b >> d), ring.tail)
}

proof fn shift_keeps_sums(a: u64, b: u64, count: BinaryDegree) {
  claim (a ^ b) >> count == (a >> count) ^ (b >> count) by bits
}

proof fn already_reduced(ring: BinaryRing, a: u64) {
  require a < 1 << ring.degree

  claim reduced(ring, a) == a

  prove a >> ring.degree == 0 and a & low_bits(ring.degree) == a by bits

  carryless_step(0, ring.reciprocal_tail)
  carryless_step(0, ring.tail)
}

// The quotient of x^(degree + count), which is the top of the reciprocal.
spec fn top_of(degree: BinaryDegree, reciprocal_tail: u64, count: Int) -> u64 {
  require 0 <= count < degree

  (u64(1) << count) ^ (reciprocal_tail >> (degree - count))
}

proof fn top_grows(degree: BinaryDegree, reciprocal_tail: u64, count: Int) {
  require 1 <= count < degree

  spec top = top_of(degree, reciprocal_tail, count)
  claim top >> 1 == top_of(degree, reciprocal_tail, count - 1) by bits
  claim (top & 1 == 1) == has_bit(reciprocal_tail, degree - count) by bits
}

proof fn top_times_tail(ring: BinaryRing, count: Int) {
  require 0 <= count < ring.degree
  decreases count

  spec d = ring.degree
  spec top = top_of(d, ring.reciprocal_tail, count)
  claim carryless(top, ring.tail) & low_bits(d) == wrapped_power(d, ring.tail, count)

  carryless_step(top, ring.tail)
  if count == 0 {
    prove u64(ring.tail) & low_bits(d) == ring.tail by bits
  } else {
    top_times_tail(ring, count - 1)
    top_grows(d, ring.reciprocal_tail, count)
    masking_can_wait(d, carryless(top >> 1, ring.tail), if top & 1 == 1 { ring.tail } else { 0 })
  }
}

proof fn masking_can_wait(degree: BinaryDegree, a: u64, b: u64) {
  spec low = low_bits(degree)
  claim ((a <<% 1) ^ b) & low == (((a & low) <<% 1) ^ b) & low by bits
}

proof fn reduced_high_power(ring: BinaryRing, count: Int) {
  require 0 <= count < ring.degree

  spec d = ring.degree
  spec power = u64(1) << (d + count)
  claim reduced(ring, power) == wrapped_power(d, ring.tail, count)

  reciprocal = u64(ring.reciprocal_tail)
  prove power >> d == u64(1) << count and power & low_bits(d) == 0 by bits
  carryless_by_power(count, reciprocal)
  prove (reciprocal <<% count) >> d == reciprocal >> (d - count) by bits
  prove quotient_of(ring, power >> d) == top_of(d, reciprocal, count)
  top_times_tail(ring, count)
}

proof fn reduced_next_power(ring: BinaryRing, count: Int) {
  require 0 <= count < 2 * ring.degree - 1

  spec d = ring.degree
  spec power = u64(1) << count
  claim reduced(ring, power <<% 1) == times_x(d, ring.tail, reduced(ring, power))

  prove power <<% 1 == u64(1) << (count + 1) by bits
  if count < d - 1 {
    prove power < 1 << d
      and power <<% 1 < 1 << d
      and times_x(d, ring.tail, power) == power <<% 1 by bits
    already_reduced(ring, power)
  } else if count == d - 1 {
    prove power < 1 << d and times_x(d, ring.tail, power) == ring.tail by bits
    reduced_high_power(ring, 0)
  } else {
    reduced_high_power(ring, count - d)
    reduced_high_power(ring, count - d + 1)
  }
}

proof fn times_x_keeps_sums(degree: BinaryDegree, tail: u64, a: u64, b: u64) {
  claim times_x(degree, tail, a ^ b) == times_x(degree, tail, a) ^ times_x(degree, tail, b) by bits
}

// Reducing and multiplying by x can go in either order.
proof fn reduced_times_x(ring: BinaryRing, whole: u64, width: Int) {
  require 0 <= width < 2 * ring.degree, whole < 1 << width
  decreases width

  claim reduced(ring, whole <<% 1) == times_x(ring.degree, ring.tail, reduced(ring, whole))

  if width == 0 {
    already_reduced(ring, 0)
  } else if whole < 1 << (width - 1) {
    reduced_times_x(ring, whole, width - 1)
  } else {
    power = u64(1) << (width - 1)
    lower = whole ^ power
    prove whole == lower ^ power and whole <<% 1 == (lower <<% 1) ^ (power <<% 1) by bits
    reduced_times_x(ring, lower, width - 1)
    reduced_next_power(ring, width - 1)
    reduction_keeps_sums(ring, lower, power)
    reduction_keeps_sums(ring, lower <<% 1, power <<% 1)
    times_x_keeps_sums(ring.degree, ring.tail, reduced(ring, lower), reduced(ring, power))
  }
}

proof fn carryless_width(a: u64, a_width: Int, b: u64, b_width: BinaryDegree) {
  require 0 <= a_width <= 32, a < 1 << a_width, b < 1 << b_width
  decreases a_width

  claim carryless(a, b) < 1 << (a_width + b_width - 1)

  carryless_step(a, b)
  if a_width > 0 {
    carryless_width(a >> 1, a_width - 1, b, b_width)
    prove carryless(a, b) < 1 << (a_width + b_width - 1) by bits
  }
}

proof fn bits_are_digits(m: Model, a: u64, place: Int) {
  require m.prime == 2, 0 <= place < 64

  claim m.at(a, place) == if has_bit(a, place) { 1 } else { 0 }

  shift_is_power(place)
  prove a >> place == a / (1 << place)
}

// One step of long multiplication is one step of Horner's rule.
proof fn horner_step(ring: BinaryRing, a: u32, b: u32, higher: u64, place: Int) {
  spec m = ring.model()

  require m.has(a), higher == m.product(a / 2, b), 0 <= place < ring.degree

  spec next = times_x(ring.degree, ring.tail, higher) ^ if a & 1 == 1 { b } else { 0 }
  claim m.agree(m.at(next, place), m.at(m.product(a, b), place))

  top = ring.degree - 1
  product_by_horner(m, a, b, place)
  unfold m.shifted(higher, 1, place)
  bits_are_digits(m, next, place)
  bits_are_digits(m, higher, top)
  if place > 0 { bits_are_digits(m, higher, place - 1) }
  prove has_bit(next, place)
    == ((has_bit(a, 0) and has_bit(b, place))
      != (has_bit(higher, place - 1)
        != (has_bit(higher, top) and has_bit(ring.tail, place)))) by bits
  whole = m.at(a, 0) * m.at(b, place) + m.shifted(higher, 1, place)
  agree_through(m, m.at(next, place), whole, m.at(m.product(a, b), place))
}

proof fn reduction_is_product(ring: BinaryRing, a: u32, b: u32) {
  spec m = ring.model()

  require a < 1 << ring.degree, b < 1 << ring.degree
  decreases a

  claim reduced(ring, carryless(a, b)) == m.product(a, b)

  d = ring.degree
  shift_is_power(d)
  if a == 0 {
    times_zero(m, b)
  } else {
    half = carryless(a >> 1, b)
    added: u64 = if a & 1 == 1 { b } else { 0 }
    reduction_is_product(ring, a >> 1, b)
    carryless_width(a >> 1, d, b, d)
    reduced_times_x(ring, half, 2 * d - 1)
    reduction_keeps_sums(ring, half <<% 1, added)
    already_reduced(ring, added)
    next = times_x(d, ring.tail, reduced(ring, half)) ^ added
    prove every place in 0..d { m.agree(m.at(next, place), m.at(m.product(a, b), place)) } by {
      horner_step(ring, a, b, reduced(ring, half), place)
    }

    same_polynomial(m, next, m.product(a, b))
  }
}

proof fn reduced_product(ring: BinaryRing, a: u32, b: u32) {
  spec m = ring.model()

  require m.has(a), m.has(b)

  spec whole = carryless(a, b)
  spec quotient = quotient_of(ring, whole >> ring.degree)
  claim (whole ^ carryless(quotient, ring.tail)) & low_bits(ring.degree) == m.product(a, b)

  reduction_is_product(ring, a, b)
}

proof fn xor_is_sum(ring: BinaryRing, a: u32, b: u32) {
  spec m = ring.model()

  require m.has(a), m.has(b)

  claim a ^ b == m.sum(a, b)

  shift_is_power(ring.degree)
  prove a ^ b < 1 << ring.degree by bits
  prove every place in 0..m.degree { m.agree(m.at(a ^ b, place), m.at(m.sum(a, b), place)) } by {
    bits_are_digits(m, a, place)
    sum_at(m, a, b, place)
  }

  same_polynomial(m, a ^ b, m.sum(a, b))
}
