// Helpers for working on words eight at a time. They become vector code in a `simd fn`.

import ../theory/vectors { nth, unit }

pub type Lanes = [u64; 8]
pub type Lane = Int where 0 <= it < 8

pub inline fn low_bits(count: Int) -> u64 {
  require 1 <= count <= 64

  u64.max_value() >> (64 - count)
}

pub inline fn lowest_bit(mask: u64) -> u64 {
  claim every k in 0..64 {
    if has_bit(result, k) { has_bit(mask, k) and k == result.trailing_zeros() }
  }

  mask & (u64(0) -% mask)
}

pub proof fn lowest_bit_comes_off(mask: u64) {
  spec at = mask.trailing_zeros()
  spec rest = mask ^ unit(at)

  require mask != 0

  claim has_bit(mask, at)
    and lowest_bit(mask) == unit(at)
    and rest.count_ones() == mask.count_ones() - 1
  claim every i in 0..64 { has_bit(rest, i) == (has_bit(mask, i) and i > at) }
}

pub inline fn lanes_of(item: fn(Int) -> u64) -> Lanes {
  var lanes = [u64(0); 8]
  for k in 0..8 { lanes[k] = item(k) }
  lanes
}

// Returns a mask with a bit for each lane that passes the test.
pub inline fn lanes_where(test: fn(Lane) -> Bool) -> u64 {
  claim result < 256 and every k in 0..8 { has_bit(result, k) == test(k) }

  var found: u64 = 0
  for k in 0..8 {
    found |= if test(k) { u64(1) << k } else { 0 }
  }

  found
}

pub inline fn is_zero(lanes: Lanes) -> Bool {
  claim result == every k in 0..8 { lanes[k] == 0 }

  lanes_where(k => lanes[k] != 0) == 0
}

// Returns the last `count` words, and then zeros.
inline fn last(words: [u64], count: Size) -> Lanes {
  require count <= 8, count <= words.size
  claim every k in 0..8 {
    result[k] == if k < count { words[words.size - count + k] } else { 0 }
  }

  if words.size < 8 {
    var few = [u64(0); 8]
    for at in 0..count {
      word = words[words.size - count + at]
      few = lanes_of(k => if k == at { word } else { few[k] })
    }

    return few
  }

  end = block(words[words.size - 8..], 0)
  moved = lanes_of(k => end[Int((u64(k) -% u64(count)) % 8)])
  lanes_of(k => if k < count { moved[k] } else { 0 })
}

// Returns the words in blocks of eight, and then zeros.
pub inline fn padded(words: [u64]) -> [Lanes; 8] {
  require words.size <= 64
  claim every i in 0..64 { result[i / 8][i % 8] == nth(words, i) }

  var blocks = [[u64(0); 8]; 8], rest = last(words, words.size % 8)
  for number in 0..8 {
    invariant every i in 0..8 * number { blocks[i / 8][i % 8] == nth(words, i) }
    invariant every k in 0..8 { rest[k] == nth(words, 8 * max(number, words.size / 8) + k) }

    if 8 * number + 8 <= words.size {
      blocks[number] = block(words, number)
    } else {
      blocks[number] = rest
      rest = [0; 8]
    }
  }

  blocks
}

pub inline fn block(words: [u64], number: Size) -> Lanes {
  require 8 * number + 8 <= words.size
  claim every k in 0..8 { result[k] == words[8 * number + k] }

  lanes_of(k => words[8 * number + k])
}

pub inline fn set_block(edit words: [u64], number: Size, lanes: Lanes) {
  require 8 * number + 8 <= words.size
  claim every i in 0..words.size {
    words[i]
      == if 8 * number <= i < 8 * number + 8 { lanes[i - 8 * number] } else { (old words)[i] }
  }

  for k in 0..8 { words[8 * number + k] = lanes[k] }
}

// Fills `to` with the first words of `from`, less the bits outside the mask. For a few dozen words,
// these runs are quicker than the loop that the compiler would make.
pub inline fn copy_masked(from: [u64], mask: u64, edit to: [u64]) {
  require to.size <= from.size
  claim every i in 0..to.size { to[i] == from[i] & mask }

  var done: Size = 0
  while done + 8 <= to.size { copy_run<8>(from, mask, edit to, edit done) }

  if done + 4 <= to.size { copy_run<4>(from, mask, edit to, edit done) }
  if done + 2 <= to.size { copy_run<2>(from, mask, edit to, edit done) }
  if done < to.size { copy_run<1>(from, mask, edit to, edit done) }
}

inline fn copy_run<run>(from: [u64], mask: u64, edit to: [u64], edit done: Size) {
  require done + run <= to.size <= from.size
  claim done == old done + run
  claim every i in 0..done {
    to[i] == if i < old done { (old to)[i] } else { from[i] & mask }
  }

  for k in 0..run { to[done + k] = from[done + k] & mask }
  done += run
}

// Copies as many lanes as `words` has room for.
pub inline fn copy_first(lanes: Lanes, edit words: [u64]) {
  require words.size <= 8

  copy_masked(lanes, u64.max_value(), edit words)
}

// Whether no word has a bit outside the mask.
pub inline fn all_within(words: [u64], mask: u64) -> Bool {
  claim result == every i in 0..words.size { words[i] & ~mask == 0 }

  if words.size < 8 { return words.all(word => word & ~mask == 0) }

  var seen = block(words[words.size - 8..], 0)
  for number in 0..(words.size - 1) / 8 {
    invariant every k in 0..8 {
      (seen[k] & ~mask == 0)
        == (words[words.size - 8 + k] & ~mask == 0
          and every n in 0..number { words[8 * n + k] & ~mask == 0 })
    }

    for k in 0..8 { seen[k] |= words[8 * number + k] }
  }

  prove every i in 0..words.size {
    if seen[if i < words.size - 8 { i % 8 } else { i + 8 - words.size }] & ~mask == 0 {
      words[8 * (i / 8) + i % 8] & ~mask == 0
    }
  }

  is_zero(lanes_of(k => seen[k] & ~mask))
}

// Grids are usually kept side by side, so this asks for the one after next. It's only a hint.
pub inline fn prefetch_ahead(grid: [u64]) {
  require grid.size <= 64

  for at in 0..grid.size by 8 { grid.prefetch(2 * grid.size + at) }
}

// Returns a mask of the zeros among the first `count` words.
pub inline fn zeros(words: [u64; 64], count: Size) -> u64 {
  require 1 <= count <= 64
  claim every i in 0..64 { has_bit(result, i) == (i < count and words[i] == 0) }

  var found: u64 = 0
  for block in 0..(count + 7) / 8 {
    invariant every i in 0..64 { has_bit(found, i) == (i < 8 * block and words[i] == 0) }

    found |= lanes_where(k => words[8 * block + k] == 0) <<% (8 * block)
  }

  found & low_bits(count)
}
