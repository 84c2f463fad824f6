import finitefield { Element, Field }
import random
import ../samples { drawn_element, drawn_field, field_of_any_size, nonzero_elements, small_field }

test "the roots in a small field are the ones that a search finds" {
  field = small_field()
  for a in field.elements() {
    expect a.square_root() == field.elements().first_where(root => root.times(root) == a)
    for index in 1..=field.size() + 2 {
      searched = field.elements().filter(root => root.power(index) == a)
      expect a.roots(index) == searched
      match a.root(index) {
        some(root) => expect searched.has(root)
        none => expect searched.is_empty()
      }
    }
  }
}

test "a square has a root in a field of any size, and a non-square has none" {
  field = field_of_any_size()
  for a in nonzero_elements(field, 4) {
    square = a.times(a)
    expect square.square_root()?.number() == min(a.number(), a.negated().number())
    expect (square.times(field.generator()).square_root() is none) == (field.prime() != 2)
  }
}

fn expect_different_roots(roots: [Element], index: Int, power: Element) {
  expect roots.all(root => root.power(index) == power)
  for i in 1..roots.size { expect roots[i - 1].number() < roots[i].number() }
}

test "an element is among the roots of its power, in a field of any size" {
  field = field_of_any_size()
  for a in nonzero_elements(field, 1) {
    for index in [1, 3, 20, 257, 1 << 62] {
      power = a.power(index)
      expect (try power.root(index)).power(index) == power
      if index < 1000 {
        roots = power.roots(index)
        expect roots.has(a) and roots.size == index.gcd(field.size() - 1)
        expect_different_roots(roots, index, power)
      }
    }
  }
}

test "the largest indexes have all their roots, and only a power has any" {
  field = field_of_any_size()
  index = each((1 << 40) + 2, 3 << 61, Int.max_value())
  count = index.gcd(field.size() - 1)
  expect (field.generator().root(index) is none) == (count > 1)

  power = field.generator().power(index)
  expect (try power.root(index)).power(index) == power
  if count < 1000 {
    roots = power.roots(index)
    expect roots.size == count
    expect_different_roots(roots, index, power)
  }
}

// One less than this prime is 3 * 2^30, which is the worst case for a square root.
test "a square root is found where the period is nearly all twos" {
  field = Field.new(3_221_225_473)
  for a in nonzero_elements(field, 20) {
    expect a.times(a).square_root()?.number() == min(a.number(), a.negated().number())
  }
}

test "one root is found at once, even where there are billions" {
  field = Field.new(4_294_967_087)
  index = (field.size() - 1) / 2
  minus_one = field.from_integer(-1)
  expect (try minus_one.root(index)).power(index) == minus_one
  expect field.generator().root(index) is none
}

test "a power has all its roots, in any field and for any index" (seed: Int, drawn_index: u32) {
  var rng = random.new(seed)
  a = drawn_element(drawn_field(edit rng), edit rng)
  index = Int(drawn_index) + 1
  power = a.power(index)
  expect (try power.root(index)).power(index) == power

  // The longest lists would take gigabytes.
  count = if a.is_zero() { 1 } else { index.gcd(a.field.size() - 1) }
  if count < 1000 {
    roots = power.roots(index)
    expect roots.has(a) and roots.size == count
    expect_different_roots(roots, index, power)
  }
}

test "every nonzero element is a root of one, and only zero is a root of zero" {
  field = Field.new(65_537)
  expect field.one().roots(65_536) == field.elements().filter(a => not a.is_zero())
  expect field.zero().roots(65_536) == [field.zero()]
}

// Returns all the cube roots of 8, and the one that `root` picks.
fn cube_roots_of_8(prime: Int, degree: Int, generator: Int?) -> (List<Int>, Int?) {
  eight = Field.new(prime, degree, generator: generator).element(8)
  (eight.roots(3).map(root => root.number()), eight.root(3)?.number())
}

// The pick is arbitrary, but callers can rely on it not to vary.
test cube_roots_of_8 {
  19, 1, none => ([2, 3, 14], 14)
  19, 1, 10   => ([2, 3, 14], 2)
  2, 8, none  => ([2, 177, 179], 179)
}
