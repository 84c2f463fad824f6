// What follows once an element has as many different powers as there are nonzero values. Only
// claims use this.

import ./integers { are_prime_factors }
import ./laws { exponents_add, exponents_multiply, powers_of_one, powers_repeat, times_zero }
import ./model { Model }

// The number of nonzero values.
internal spec fn period(m: Model) -> Int {
  claim result >= 1

  m.prime.power(m.degree) - 1
}

internal spec fn generates(m: Model, g: Int) -> Bool {
  m.has(g)
    and m.power(g, period(m)) == 1
    and every exponent in 1..period(m) { m.power(g, exponent) != 1 }
}

// This is why `is_primitive` only has to try one exponent for each prime factor.
internal proof fn factors_decide(m: Model, g: Int, factors: [Int]) {
  claim if m.has(g) and are_prime_factors(factors, period(m)) {
    generates(m, g)
      == (m.power(g, period(m)) == 1
        and every factor in factors { m.power(g, period(m) / factor) != 1 })
  }

  if m.has(g) and are_prime_factors(factors, period(m)) {
    if m.power(g, period(m)) == 1
        and every factor in factors { m.power(g, period(m) / factor) != 1 } {
      prove every exponent in 1..period(m) { m.power(g, exponent) != 1 } by {
        no_shorter_cycle(m, g, factors, exponent)
      }
    }
  }
}

proof fn no_shorter_cycle(m: Model, g: Int, factors: [Int], exponent: Int) {
  require m.has(g), m.power(g, period(m)) == 1, are_prime_factors(factors, period(m))
  require every factor in factors { m.power(g, period(m) / factor) != 1 }
  require 1 <= exponent < period(m)
  decreases exponent

  claim m.power(g, exponent) != 1

  if m.power(g, exponent) == 1 {
    if period(m) % exponent != 0 {
      powers_repeat(m, g, exponent, period(m))
      no_shorter_cycle(m, g, factors, period(m) % exponent)
    } else {
      laps = period(m) / exponent
      division_is_unique(period(m), laps, exponent, 0)
      if factors.first_where(factor => laps % factor == 0) is some(factor) {
        division_is_unique(period(m), factor, exponent * (laps / factor), 0)
        exponents_multiply(m, g, exponent, laps / factor)
        powers_of_one(m, laps / factor)
      }
    }
  }
}

internal proof fn powers_differ(m: Model, g: Int, low: Int, high: Int) {
  require generates(m, g), 0 <= low < high < period(m)

  claim m.power(g, low) != m.power(g, high)

  exponents_add(m, g, high, period(m) - high)
}

internal proof fn power_is_nonzero(m: Model, g: Int, exponent: Int) {
  require generates(m, g), exponent >= 0

  claim m.power(g, exponent) != 0

  lowest = exponent % period(m)
  powers_repeat(m, g, period(m), exponent)
  exponents_add(m, g, lowest, period(m) - lowest)
  times_zero(m, m.power(g, period(m) - lowest))
}

// There are as many different powers as there are nonzero values, so none is left out.
internal proof fn powers_reach(m: Model, g: Int, a: Int) {
  require generates(m, g), m.has(a), a != 0

  claim any exponent in 0..period(m) { m.power(g, exponent) == a }

  exponents = range_list(0, period(m))
  prove every exponent in 0..period(m) { m.power(g, exponent) != 0 } by {
    power_is_nonzero(m, g, exponent)
  }

  // No two of them are equal.
  prove every high in 0..period(m) {
    every low in 0..high { m.power(g, low) != m.power(g, high) }
  } by {
    powers_differ(m, g, low, high)
  }

  pigeonhole_in_range(exponents, exponent => m.power(g, exponent), 1, period(m) + 1)
}

spec fn log_of(m: Model, g: Int, a: Int) -> Int {
  opaque

  require generates(m, g), m.has(a), a != 0

  claim 0 <= result and m.power(g, result) == a

  proof powers_reach(m, g, a)

  range_list(0, period(m)).find_where(exponent => m.power(g, exponent) == a) else 0
}

// Fermat's little theorem.
internal proof fn every_cycle_fits(m: Model, g: Int, a: Int) {
  require generates(m, g), m.has(a), a != 0

  claim m.power(a, period(m)) == 1

  log = log_of(m, g, a)
  exponents_multiply(m, g, log, period(m))
  exponents_multiply(m, g, period(m), log)
  powers_of_one(m, log)
}

internal proof fn product_is_nonzero(m: Model, g: Int, a: Int, b: Int) {
  require generates(m, g), m.has(a), a != 0, m.has(b), b != 0

  claim m.product(a, b) != 0

  exponents_add(m, g, log_of(m, g, a), log_of(m, g, b))
  power_is_nonzero(m, g, log_of(m, g, a) + log_of(m, g, b))
}
