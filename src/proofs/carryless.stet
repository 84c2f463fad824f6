// Why integer products of every fourth bit give the carryless product.

part of carryless

// The definition holds for zero too.
internal proof fn carryless_step(a: u64, b: u64) {
  claim carryless(a, b) == (carryless(a >> 1, b) <<% 1) ^ if a & 1 == 1 { b } else { 0 }
  claim carryless(0, b) == 0
}

spec fn is_in_lane(word: u64, place: Int) -> Bool {
  require 0 <= place < 4

  word & ~(lane << place) == 0
}

// Read the word as counts of four bits each, starting at this place. This is whether none of them
// is over the limit.
spec fn counts_at_most(word: u64, place: Int, limit: u64) -> Bool {
  require 0 <= place < 4

  word & ((u64(1) << place) - 1) == 0
    and every i in 0..16 { (word >> place >> (4 * i)) & 15 <= limit }
}

proof fn counts_move_up(word: u64, place: Int, limit: u64) {
  require 0 <= place < 4, counts_at_most(word, place, limit)

  spec next = (place + 1) % 4
  claim counts_at_most(word <<% 1, next, limit)
    and (word <<% 1) & (lane << next) == (word & (lane << place)) <<% 1
}

proof fn counts_dont_carry(word: u64, ones: u64, place: Int, limit: u64) {
  require 0 <= place < 4, limit < 15, counts_at_most(word, place, limit), is_in_lane(ones, place)

  claim counts_at_most(word +% ones, place, limit + 1) by bits
  claim (word +% ones) & (lane << place) == (word & (lane << place)) ^ ones by bits
}

// If `a` has at most `count` bits set, no count in the integer product can be higher than that.
proof fn product_of_parts(a: u64, a_place: Int, count: Int, b: u64, b_place: Int) {
  require 0 <= a_place < 4, 0 <= b_place < 4, 0 <= count <= 8, a < 1 << 32, b < 1 << 32
  require is_in_lane(a, a_place), is_in_lane(b, b_place), a >> a_place >> (4 * count) == 0
  decreases a

  spec place = (a_place + b_place) % 4
  claim a * b < 1 << 64
  claim counts_at_most(u64(a * b), place, u64(count))
  claim u64(a * b) & (lane << place) == carryless(a, b)

  carryless_step(a, b)
  if a > 0 {
    half = a >> 1
    half_place = (a_place + 3) % 4
    half_count = if a_place == 0 { count - 1 } else { count }
    product_of_parts(half, half_place, half_count, b, b_place)
    counts_move_up(u64(half * b), (half_place + b_place) % 4, u64(half_count))
    prove a == 2 * half + (a & 1)
    doubled = u64(half * b) <<% 1
    if a & 1 == 1 {
      prove a_place == 0 by bits
      prove u64(a * b) == doubled +% b
      counts_dont_carry(doubled, b, place, u64(half_count))
    } else {
      prove a * b == doubled
    }
  }
}

// The carryless product of a's part at this place, and the part of b that takes it to the lane.
spec fn part_product(a: u64, b: u64, place: Int, i: Int) -> u64 {
  require 0 <= place < 4, 0 <= i < 4

  carryless(a & (lane << i), b & (lane << ((place + 4 - i) % 4)))
}

spec fn parts_in_lane(a: u64, b: u64, place: Int, count: Int) -> u64 {
  require 0 <= place < 4, count <= 4
  decreases count

  if count <= 0 {
    0
  } else {
    parts_in_lane(a, b, place, count - 1) ^ part_product(a, b, place, count - 1)
  }
}

proof fn one_more_part(a: u32, b: u32, place: Int, i: Int, column: u64) {
  require 0 <= place < 4, 0 <= i < 4, column & (lane << place) == parts_in_lane(a, b, place, i)

  spec j = (place + 4 - i) % 4
  spec left = u64(a) & (lane << i)
  spec right = u64(b) & (lane << j)
  claim left * right < 1 << 64
  claim (column ^ u64(left * right)) & (lane << place) == parts_in_lane(a, b, place, i + 1)

  product_of_parts(left, i, 8, right, j)
}

// One step of long multiplication, given the four products of the parts of a >> 1.
proof fn parts_move_up(a: u64, b: u64, place: Int, whole: u64, p: u64, q: u64, r: u64, s: u64) {
  require 0 <= place < 4, p ^ q ^ r ^ s == whole & (lane << ((place + 3) % 4))

  spec added = if a & 1 == 1 { b } else { 0 }
  spec added_part = if a & 1 == 1 { b & (lane << place) } else { 0 }
  claim (s <<% 1) ^ added_part ^ (p <<% 1) ^ (q <<% 1) ^ (r <<% 1)
    == ((whole <<% 1) ^ added) & (lane << place) by bits
}

proof fn parts_fill_the_lane(a: u64, b: u64, place: Int) {
  require 0 <= place < 4
  decreases a

  claim parts_in_lane(a, b, place, 4) == carryless(a, b) & (lane << place)

  carryless_step(a, b)
  carryless_step(a & lane, b & (lane << place))
  carryless_step(a & (lane << 1), b & (lane << ((place + 3) % 4)))
  carryless_step(a & (lane << 2), b & (lane << ((place + 2) % 4)))
  carryless_step(a & (lane << 3), b & (lane << ((place + 1) % 4)))
  if a > 0 {
    half = a >> 1
    lower = (place + 3) % 4
    parts_fill_the_lane(half, b, lower)
    prove (a & lane) >> 1 == half & (lane << 3) by bits
    prove (a & (lane << 1)) >> 1 == half & lane by bits
    prove (a & (lane << 2)) >> 1 == half & (lane << 1) by bits
    prove (a & (lane << 3)) >> 1 == half & (lane << 2) by bits
    prove part_product(a, b, place, 0)
      == (part_product(half, b, lower, 3) <<% 1) ^ if a & 1 == 1 { b & (lane << place) } else { 0 }
    prove part_product(a, b, place, 1) == part_product(half, b, lower, 0) <<% 1
    prove part_product(a, b, place, 2) == part_product(half, b, lower, 1) <<% 1
    prove part_product(a, b, place, 3) == part_product(half, b, lower, 2) <<% 1
    parts_move_up(
      a,
      b,
      place,
      carryless(half, b),
      part_product(half, b, lower, 0),
      part_product(half, b, lower, 1),
      part_product(half, b, lower, 2),
      part_product(half, b, lower, 3),
    )
  }
}

spec fn lanes_below(place: Int) -> u64 {
  require 0 <= place <= 4

  lane *% ((u64(1) << place) - 1)
}

proof fn one_more_lane(word: u64, place: Int) {
  require 0 <= place < 4

  claim (word & lanes_below(place)) | (word & (lane << place)) == word & lanes_below(place + 1)
}
