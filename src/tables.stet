// Lookup tables for a small field. They turn a product into a sum of logarithms.

import ./laws {
  exponents_add, exponents_multiply, plus_zero, powers_repeat, product_commutes,
  product_distributes, sum_commutes, times_one, times_zero,
}
import ./model { Model }
import ./ring { Ring }

part proofs/tables

// Up to this size an element fits in a u16, and a field's tables take at most 512 KB.
internal const max_table_size = 1 << 16

internal type Tables {
  internal readonly model: ProofOnly<Model>,
  internal readonly generator: ProofOnly<u32>,
  period: Int,  // The number of nonzero elements.
  // The generator's powers, twice over, so that a sum of logs needs no reducing.
  powers: List<u16>,
  logs: List<u16>,        // Zero has an entry, which is never read.
  successors: List<u16>,  // One more than each power.
}
  where 1 <= period < max_table_size,
    powers.size == 2 * period and logs.size == period + 1 and successors.size == period,
    powers[0] == 1,
    every log in 0..period {
      1 <= powers[log] <= period
        and logs[powers[log]] == log
        and powers[log + period] == powers[log]
    },
    every a in 1..logs.size { logs[a] < period and powers[logs[a]] == a }
  claim @period == @model.prime.power(@model.degree) - 1
  claim @model.has(@generator) and @model.power(@generator, @period) == 1
  claim every log in 0..@period {
    @powers[log] == @model.power(@generator, log)
      and @successors[log] == @model.sum(@powers[log], 1)
  }

internal fn Tables.new(ring: Ring, generator: u32) -> Tables {
  require ring.size <= max_table_size
  proved require generator < ring.size and ring.model().power(generator, ring.size - 1) == 1

  claim result.model == ring.model() and result.generator == generator

  var powers = List<u16>(), logs = List.filled(ring.size, u16(0)), successors = List<u16>()
  var power: u32 = 1
  for log in 0..ring.size - 1 {
    invariant powers.size == log
      and successors.size == log
      and power == ring.model().power(generator, log)

    powers.push(u16(power))
    logs[power] = u16(log)
    successors.push(u16(ring.add(power, 1)))
    power = ring.multiply(power, generator)
  }

  Tables {
    model: proof_only(ring.model()),
    generator: proof_only(generator),
    period: ring.size - 1,
    powers: powers + powers,
    logs,
    successors,
  }
}

// This is Zech's method, which works out a + b as a * (b / a + 1).
internal fn Tables.add(self, a: u32, b: u32) -> u32 {
  claim if @model.has(a) and @model.has(b) { result == @model.sum(a, b) }

  proof if @model.has(a) and @model.has(b) {
    plus_zero(@model, a)
    plus_zero(@model, b)
  }

  if a == 0 { return b }
  if b == 0 { return a }
  gap = Int(@logs[b]) - @logs[a]
  ratio_log = if gap < 0 { gap + @period } else { gap }
  proof zech_sum(self, a, b, ratio_log)
  @multiply(a, @successors[ratio_log])
}

internal fn Tables.multiply(self, a: u32, b: u32) -> u32 {
  claim if @model.has(a) and @model.has(b) { result == @model.product(a, b) }

  proof if @model.has(a) and @model.has(b) { logs_add(self, a, b) }
  if a == 0 or b == 0 { 0 } else { @powers[Int(@logs[a]) + @logs[b]] }
}

internal fn Tables.inverse(self, a: u32) -> u32 {
  require a != 0

  claim @model.has(result) and @multiply(a, result) == 1

  @powers[@period - @logs[a]]
}

internal fn Tables.power(self, base: u32, exponent: Int) -> u32 {
  require base != 0, 0 <= exponent < max_table_size

  claim result == @model.power(base, exponent)

  proof if base <= @period { log_scales(self, base, exponent) }
  @powers[@logs[base] * exponent % @period]
}

internal fn Tables.log(self, a: u32) -> Int {
  require a != 0

  claim 0 <= result < @period and @model.power(@generator, result) == a

  @logs[a]
}
