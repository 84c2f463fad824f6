// Why the tables' answers are the model's.

part of tables

proof fn looked_up_power(tables: Tables, exponent: Int) {
  require 0 <= exponent < 2 * tables.period

  claim tables.powers[exponent] == tables.model.power(tables.generator, exponent)
}

proof fn logs_add(tables: Tables, a: Int, b: Int) {
  require 0 <= a <= tables.period, 0 <= b <= tables.period

  claim tables.model.product(a, b)
    == if a == 0 or b == 0 { 0 } else { tables.powers[tables.logs[a] + tables.logs[b]] }

  times_zero(tables.model, a)
  if a != 0 and b != 0 {
    exponents_add(tables.model, tables.generator, tables.logs[a], tables.logs[b])
    looked_up_power(tables, tables.logs[a] + tables.logs[b])
  }
}

// The gap is the log of b / a.
proof fn zech_sum(tables: Tables, a: Int, b: Int, gap: Int) {
  require 1 <= a <= tables.period, 1 <= b <= tables.period, 0 <= gap < tables.period
  require gap + tables.logs[a] == tables.logs[b]
    or gap + tables.logs[a] == tables.logs[b] + tables.period

  spec m = tables.model
  claim m.has(tables.successors[gap]) and m.product(a, tables.successors[gap]) == m.sum(a, b)

  ratio = m.power(tables.generator, gap)
  exponents_add(m, tables.generator, gap, tables.logs[a])
  looked_up_power(tables, gap + tables.logs[a])
  prove m.product(ratio, a) == b
  product_distributes(m, ratio, 1, a)
  product_commutes(m, a, 1)
  times_one(m, a)
  sum_commutes(m, a, b)
}

proof fn log_scales(tables: Tables, base: Int, exponent: Int) {
  require 1 <= base <= tables.period, exponent >= 0

  claim tables.model.power(base, exponent)
    == tables.powers[tables.logs[base] * exponent % tables.period]

  exponents_multiply(tables.model, tables.generator, tables.logs[base], exponent)
  powers_repeat(tables.model, tables.generator, tables.period, tables.logs[base] * exponent)
}
