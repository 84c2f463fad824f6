// Splits the encoder's 45,000 blocks into four jobs, and times them on one core and on four.

import finitefield { Field }
import parallel
import ./encoder { encode }

const blocks_per_job = 11_250
const seeds: List<Int> = [1, 2, 3, 4]

fn time<E>(name: Str, checksums: fn() -> List<Int> fails E) fails E {
  start = Clock.monotonic()
  checksum = checksums().sum()
  Console.print("{name}: {Clock.monotonic() - start}  ({checksum})")
}

fn main() {
  field = Field.new(2, 8)
  time("one core", () => seeds.map(seed => encode(field, blocks_per_job, seed)))
  time(
    "four cores, one field",
    () => parallel.map(seeds, seed => encode(field, blocks_per_job, seed)),
  )
  time("four cores, a field each", () => {
    parallel.map(seeds, seed => encode(Field.new(2, 8), blocks_per_job, seed))
  })
}
