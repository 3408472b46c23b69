// Helpers for working on words eight at a time. In a `simd fn`, each is an instruction or two.

pub type Lanes = [u64; 8]

pub inline fn low_bits(count: Int) -> u64 {
  require 1 <= count <= 64

  u64.max_value() >> (64 - count)
}

pub inline fn lanes_of(item: fn(Int) -> u64) -> Lanes {
  var lanes = [u64(0); 8]
  for k in 0..8 { lanes[k] = item(k) }
  lanes
}

// Returns a mask with a bit for each lane that passes the test.
pub inline fn lanes_where(test: fn(Int) -> Bool) -> u64 {
  var found: u64 = 0
  for k in 0..8 {
    found |= if test(k) { u64(1) << k } else { 0 }
  }

  found
}

pub inline fn block(words: [u64], number: Size) -> Lanes {
  require 8 * number + 8 <= words.size

  lanes_of(k => words[8 * number + k])
}

pub inline fn set_block(edit words: [u64], number: Size, lanes: Lanes) {
  require 8 * number + 8 <= words.size

  for k in 0..8 { words[8 * number + k] = lanes[k] }
}
