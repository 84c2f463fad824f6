import random
import ./logarithms { log }
import ./primitive { primitive_ring }
import ./roots { one_root }

fn with_and_without_tables(ring: Ring) -> (Group, Group) {
  fast = Group.new(ring)
  expect fast.arithmetic.tables is not none
  (fast, Group { ..fast, arithmetic: Arithmetic.without_tables(ring) })
}

fn expect_same_arithmetic(fast: Arithmetic, slow: Arithmetic, a: u32, b: u32) {
  expect fast.add(a, b) == slow.add(a, b) and fast.subtract(a, b) == slow.subtract(a, b)
  expect fast.multiply(a, b) == slow.multiply(a, b)
  if a == 0 { return }
  expect fast.inverse(a) == slow.inverse(a) and fast.power(a, b) == slow.power(a, b)
}

fn expect_same_answers(fast: Group, slow: Group, a: u32, b: u32) {
  expect_same_arithmetic(fast.arithmetic, slow.arithmetic, a, b)
  if a == 0 { return }
  if a == b { expect log(fast, a) == log(slow, a) }
  if 1 <= b <= 4 { expect one_root(fast, a, b) == one_root(slow, a, b) }
}

fn expect_all_the_same_answers(fast: Group, slow: Group) {
  for a in 0..fast.arithmetic.ring.size {
    for b in 0..fast.arithmetic.ring.size { expect_same_answers(fast, slow, u32(a), u32(b)) }
  }
}

test "tables change no answer in a small field" {
  (prime, degree) = each((2, 1), (3, 1), (97, 1), (2, 6), (3, 4), (7, 2))
  (fast, slow) = with_and_without_tables(primitive_ring(prime, degree))
  expect_all_the_same_answers(fast, slow)
}

test "tables change no answer where x isn't the generator" {
  (prime, degree, tail) = each((2, 6, 0b1001), (3, 3, 8), (7, 2, 1))
  (fast, slow) = with_and_without_tables(Ring.new(prime, degree, u32(tail)))
  expect fast.generator != prime
  expect_all_the_same_answers(fast, slow)
}

test "tables change no answer in the largest fields that have them" {
  (prime, degree) = each((2, 16), (3, 10), (251, 2), (65_521, 1))
  (fast, slow) = with_and_without_tables(primitive_ring(prime, degree))
  var rng = random.new(1)
  size = prime.pow(degree)
  for _ in 0..200 {
    expect_same_answers(fast, slow, u32(rng.below(size)), u32(rng.below(size)))
  }

  // This has the largest logarithm.
  last = slow.arithmetic.inverse(slow.generator)
  expect_same_answers(fast, slow, last, last)
}
