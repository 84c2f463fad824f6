import finitefield { DifferentFields, Element, Field }
import random
import ../samples {
  drawn_element, drawn_field, field_of_any_size, model_of, nonzero_elements, small_field,
}

// Multiplies by the base until it reaches the target.
fn counted_log(target: Element, base: Element) -> Int? {
  var power = base.field.one()
  for exponent in 0..=base.field.size() {
    if power == target { return exponent }
    power = power.times(base)
  }

  none
}

test "every log in a small field, to every base, is the one that counting finds" {
  field = small_field()
  for a in field.elements() {
    expect a.log() == counted_log(a, field.generator())
    for base in field.elements() { expect a.log_base(base) == counted_log(a, base) }
  }
}

test "an element's order is the number of steps that bring it back to one" {
  field = small_field()
  expect field.zero().order() is none
  for a in field.elements() {
    if not a.is_zero() { expect a.order() == (try counted_log(a.inverse(), a)) + 1 }
  }
}

test "a log undoes a power in a field of any size" {
  field = field_of_any_size()
  period = field.size() - 1
  expect field.generator().order() == period

  var rng = random.new(period)
  for exponent in [0, period / 2, period - 1, rng.below(period), rng.below(period)] {
    a = field.generator().power(exponent)
    expect a.log() == exponent and a.order() == period / period.gcd(exponent)
  }
}

test "any element has a log, and the plain model's order, in a field of any size" {
  field = field_of_any_size()
  model = model_of(field)

  // In an extension field, the number that's equal to the prime stands for x.
  for a in nonzero_elements(field, 1) + [field.element(min(field.prime(), field.size() - 1))] {
    log = try a.log()
    expect 0 <= log < field.size() - 1
      and model.power(field.generator().number(), log) == a.number()
    expect a.order() == model.order(a.number())
  }
}

test "an element has the plain model's order, in any field" (seed: Int, exponent: u8) {
  var rng = random.new(seed)
  a = drawn_element(drawn_field(edit rng), edit rng).power(exponent)
  expect a.order() == model_of(a.field).order(a.number())
}

test "a log to another base is the least one, in a field of any size" {
  for a in nonzero_elements(field_of_any_size(), 1) {
    base = a.power(6)
    order = try base.order()
    expect base.power(1000).log_base(base) == 1000 % order
    expect base.inverse().log_base(base) == order - 1
  }
}

// One less than this prime is twice a prime, which is the worst case for a log.
test "a log is found where the period has no small factors to help" {
  field = Field.new(4_294_967_087)
  expect field.generator().power(2_147_483_542).log() == 2_147_483_542
  expect field.generator().log_base(field.generator().power(2)) is none
}

// One less than this prime is 3 * 2^30.
test "orders and logs are found where the period has the most factors" {
  field = Field.new(3_221_225_473)
  for twos in 0..=30 {
    a = field.generator().power(1 << twos)
    expect a.order() == 3 << (30 - twos) and a.log() == 1 << twos
  }
}

test "a base from another field is refused" {
  expect Field.new(5).one().log_base(Field.new(7).generator()) fails DifferentFields { .. }
}
