// Words as vectors of bits: their sums, and when they're independent.

pub spec fn first_bits(word: u64, count: Int) -> u64 {
  opaque

  if count >= 64 { word } else if count <= 0 { 0 } else { word & (u64.max_value() >> (64 - count)) }
}

// Whether a word has no bit beyond its first `count`.
pub spec fn fits(word: u64, count: Int) -> Bool { first_bits(word, count) == word }

pub spec fn all_fit(words: [u64], count: Int) -> Bool {
  every i in 0..words.size { fits(words[i], count) }
}

// The word that has just this bit.
pub spec fn unit(bit: Int) -> u64 {
  opaque

  if 0 <= bit < 64 { u64(1) << bit } else { 0 }
}

// A list's item, or 0 outside the list.
pub spec fn nth(words: [u64], i: Int) -> u64 {
  if 0 <= i < words.size { words[i] } else { 0 }
}

// The sum of those of the first `count` words for which `mask` has a bit.
pub spec fn pick(words: [u64], mask: u64, count: Int) -> u64 {
  if count <= 0 { return 0 }
  pick(words, mask, count - 1) ^ if has_bit(mask, count - 1) { nth(words, count - 1) } else { 0 }
}

pub spec fn are_independent(words: [u64]) -> Bool {
  opaque

  words.size <= 64 and every mask: u64 {
    if pick(words, mask, words.size) == 0 { first_bits(mask, words.size) == 0 }
  }
}

proof fn first_bits_fit(word: u64, count: Int) {
  about first_bits(word, count)
  claim fits(first_bits(word, count), count) and fits(0, count)
}

pub proof fn first_bits_add(a: u64, b: u64, count: Int) {
  about first_bits(a ^ b, count)
  claim first_bits(a ^ b, count) == first_bits(a, count) ^ first_bits(b, count)
}

pub proof fn first_bits_by_mask(word: u64, count: Int) {
  require 1 <= count <= 64
  claim first_bits(word, count) == word & (u64.max_value() >> (64 - count))
  claim fits(word, count) == (word <= u64.max_value() >> (64 - count))
}

pub proof fn fits_by_width(word: u64, count: Int) {
  require 0 <= count <= 64
  claim fits(word, count) == (word.bit_width() <= count)
}

pub proof fn bits_of_first_bits(word: u64, count: Int) {
  claim every k in 0..64 {
    has_bit(first_bits(word, count), k) == (k < count and has_bit(word, k))
  }
}

pub proof fn one_more_bit(word: u64, i: Int) {
  require 0 <= i < 64
  claim first_bits(word, i + 1)
    == if has_bit(word, i) { first_bits(word, i) ^ unit(i) } else { first_bits(word, i) }
}

pub proof fn part_fits(part: u64, whole: u64, count: Int) {
  require fits(whole, count), part & ~whole == 0
  claim fits(part, count)
}

pub proof fn fits_more(word: u64, count: Int, more: Int) {
  require fits(word, count), count <= more
  claim fits(word, more)
}

pub proof fn all_fit_more(words: [u64], count: Int, more: Int) {
  require all_fit(words, count), count <= more
  claim all_fit(words, more)
}

pub proof fn shifted_fits(word: u64, count: Int, shift: Int) {
  require 0 <= shift < 64, 0 <= count <= 64, fits(word, count)
  claim fits(word >> shift, count - shift) and fits(word <<% shift, count + shift)
}

pub proof fn sums_associate(a: u64, b: u64, c: u64) { claim (a ^ b) ^ c == a ^ (b ^ c) }

pub proof fn sums_swap(a: u64, b: u64, c: u64) { claim (a ^ b) ^ c == (a ^ c) ^ b }

pub proof fn sums_cancel(a: u64, b: u64, both: u64) {
  claim (a ^ both) ^ (b ^ both) == a ^ b and (a ^ both) ^ (both ^ b) == a ^ b
}

pub proof fn only_equals_cancel(a: u64, b: u64) { claim (a ^ b == 0) == (a == b) }

pub proof fn term_changes_sides(a: u64, b: u64, c: u64) { claim (a ^ b == c) == (b == a ^ c) }

pub proof fn sums_regroup(a: u64, b: u64, c: u64, d: u64) {
  claim (a ^ b) ^ (c ^ d) == (a ^ c) ^ (b ^ d)
}

pub proof fn bits_of_unit(bit: Int, count: Int) {
  require 0 <= bit < 64
  claim unit(bit) == u64(1) << bit and unit(bit) != 0
  claim fits(unit(bit), count) == (bit < count)
  claim every k in 0..64 { has_bit(unit(bit), k) == (k == bit) }
}

pub proof fn bit_of_sum(a: u64, b: u64, k: Int) {
  claim has_bit(a ^ b, k) == (has_bit(a, k) != has_bit(b, k))
}

pub proof fn same_bits(a: u64, b: u64) {
  require every k in 0..64 { has_bit(a, k) == has_bit(b, k) }
  claim a == b
}

pub proof fn has_no_zero_sum(words: [u64], mask: u64) {
  require are_independent(words), pick(words, mask, words.size) == 0
  claim first_bits(mask, words.size) == 0
}

pub proof fn sum_fits(a: u64, b: u64, count: Int) {
  require fits(a, count), fits(b, count)
  claim fits(a ^ b, count)
}

pub proof fn picks_add(words: [u64], a: u64, b: u64, count: Int) {
  claim pick(words, a ^ b, count) == pick(words, a, count) ^ pick(words, b, count)
  claim pick(words, 0, count) == 0

  bit_of_sum(a, b, count - 1)
  if count > 0 { picks_add(words, a, b, count - 1) }
}

pub proof fn pick_one(words: [u64], i: Int, count: Int) {
  require 0 <= i < 64
  claim pick(words, unit(i), count) == if i < count { nth(words, i) } else { 0 }

  bits_of_unit(i, 64)
  if count > 0 { pick_one(words, i, count - 1) }
}

pub proof fn independent_is_not_zero(words: [u64], i: Int) {
  require are_independent(words), 0 <= i < words.size
  claim words[i] != 0

  pick_one(words, i, words.size)
  bits_of_unit(i, words.size)
}

pub proof fn pick_stops(words: [u64], mask: u64, count: Int, more: Int) {
  require 0 <= count <= more, fits(mask, count) or words.size <= count
  claim pick(words, mask, more) == pick(words, mask, count)

  bits_of_first_bits(mask, count)
  if more > count { pick_stops(words, mask, count, more - 1) }
}

pub proof fn pick_fits(words: [u64], mask: u64, count: Int, width: Int) {
  require all_fit(words, width)
  claim fits(pick(words, mask, count), width)

  first_bits_add(pick(words, mask, count - 1), nth(words, count - 1), width)
  if count > 0 { pick_fits(words, mask, count - 1, width) }
}

// Words are independent if each has a bit that no earlier one has.
pub proof fn staircase_is_independent(words: [u64], steps: [Int]) {
  require words.size == steps.size <= 64
  require every j in 0..words.size { has_bit(words[j], steps[j]) }
  require every j in 0..words.size {
    every i in 0..j { not has_bit(words[i], steps[j]) }
  }

  claim are_independent(words)

  prove every mask: u64 {
    if pick(words, mask, words.size) == 0 { first_bits(mask, words.size) == 0 }
  } by {
    staircase_has_no_zero_sum(words, steps, mask, words.size)
  }
}

proof fn staircase_has_no_zero_sum(words: [u64], steps: [Int], mask: u64, count: Int) {
  require 0 <= count <= words.size, words.size == steps.size <= 64, pick(words, mask, count) == 0
  require every j in 0..words.size { has_bit(words[j], steps[j]) }
  require every j in 0..words.size {
    every i in 0..j { not has_bit(words[i], steps[j]) }
  }

  claim first_bits(mask, count) == 0

  if count > 0 {
    pick_lacks_bit(words, mask, count - 1, steps[count - 1])
    prove not has_bit(mask, count - 1)
    staircase_has_no_zero_sum(words, steps, mask, count - 1)
    one_more_bit(mask, count - 1)
  }
}

pub proof fn pick_lacks_bit(words: [u64], mask: u64, count: Int, bit: Int) {
  require every i in 0..count { not (has_bit(mask, i) and has_bit(nth(words, i), bit)) }
  claim not has_bit(pick(words, mask, count), bit)

  if count > 0 { pick_lacks_bit(words, mask, count - 1, bit) }
}

// A step of Gaussian elimination, which adds the pivot to a word that has this bit.
pub spec fn clear_by(word: u64, bit: Int, pivot: u64) -> u64 {
  if has_bit(word, bit) { word ^ pivot } else { word }
}

pub proof fn clearing_adds(a: u64, b: u64, bit: Int, pivot: u64) {
  claim clear_by(a ^ b, bit, pivot) == clear_by(a, bit, pivot) ^ clear_by(b, bit, pivot)

  bit_of_sum(a, b, bit)
}

// If `among` names more words than `bits` has bits, some of them have a sum with none of those
// bits. This finds them, by eliminating one bit at a time.
pub spec fn canceling(words: [u64], among: u64, bits: u64) -> u64 {
  opaque

  require words.size <= 64, fits(among, words.size), among.count_ones() > bits.count_ones()
  claim result != 0 and result & ~among == 0 and pick(words, result, words.size) & bits == 0
  decreases bits

  if bits == 0 { return among }
  bit = bits.trailing_zeros()
  rest = bits & ~(u64(1) << bit)
  prove rest < bits and rest.count_ones() == bits.count_ones() - 1
  found =
    range_list(0, words.size).find_where(i => has_bit(among, i) and has_bit(nth(words, i), bit))
  if found is some(pivot) {
    cleared = words.map(word => clear_by(word, bit, words[pivot]))
    others = among & ~(u64(1) << pivot)
    prove has_bit(among, pivot) and has_bit(words[pivot], bit)
    prove others.count_ones() == among.count_ones() - 1
    part_fits(others, among, words.size)
    mask = canceling(cleared, others, rest)
    pick_of_cleared(words, cleared, bit, words[pivot], mask, words.size)
    picks_add(words, mask, unit(pivot), words.size)
    pick_one(words, pivot, words.size)
    prove unit(pivot) == u64(1) << pivot
    sum = pick(words, mask, words.size)
    bit_of_sum(sum, words[pivot], bit)
    prove not has_bit(pick(cleared, mask, words.size), bit)
    prove pick(cleared, mask, words.size) & rest == 0
    prove pick(cleared, mask, words.size) & bits == 0 by bits
    return if has_bit(pick(words, mask, words.size), bit) { mask ^ unit(pivot) } else { mask }
  }

  mask = canceling(words, among, rest)
  prove every i in 0..words.size {
    not (has_bit(among, range_list(0, words.size)[i]) and has_bit(words[i], bit))
  }

  prove every i in 0..64 {
    if has_bit(mask, i) { has_bit(among, i) }
  }

  pick_lacks_bit(words, mask, words.size, bit)
  mask
}

// A mask of some independent words, whose sum isn't 0 but has none of these bits.
pub spec fn sum_outside(words: [u64], bits: u64) -> u64 {
  opaque

  require are_independent(words), words.size > bits.count_ones()
  claim pick(words, result, words.size) != 0 and pick(words, result, words.size) & bits == 0

  all = first_bits(u64.max_value(), words.size)
  prove words.size <= 64
  count_of_first_bits(words.size)
  mask = canceling(words, all, bits)
  part_fits(mask, all, words.size)
  if pick(words, mask, words.size) == 0 { has_no_zero_sum(words, mask) }
  mask
}

proof fn count_of_first_bits(count: Int) {
  require 0 <= count <= 64
  claim first_bits(u64.max_value(), count).count_ones() == count
}

pub spec fn with_bit(mask: u64, bit: Int) -> u64 {
  opaque

  require 0 <= bit < 64
  claim result.count_ones() == mask.count_ones() + Int(not has_bit(mask, bit))
  claim every k in 0..64 { has_bit(result, k) == (has_bit(mask, k) or k == bit) }

  mask | (u64(1) << bit)
}

proof fn pick_of_cleared(
  words: [u64],
  cleared: [u64],
  bit: Int,
  pivot: u64,
  mask: u64,
  count: Int,
) {
  require count <= words.size, cleared.size == words.size
  require every i in 0..words.size { cleared[i] == clear_by(words[i], bit, pivot) }
  claim pick(cleared, mask, count) == clear_by(pick(words, mask, count), bit, pivot)

  if count > 0 {
    pick_of_cleared(words, cleared, bit, pivot, mask, count - 1)
    clearing_adds(pick(words, mask, count - 1), words[count - 1], bit, pivot)
  }
}

pub spec fn without_bit(mask: u64, bit: Int) -> u64 {
  require 0 <= bit < 64
  claim result.count_ones() == mask.count_ones() - Int(has_bit(mask, bit))
  claim every k in 0..64 { has_bit(result, k) == (has_bit(mask, k) and k != bit) }

  mask & ~(u64(1) << bit)
}

// A mask of the first `count` words that have this bit.
pub spec fn column_in(words: [u64], bit: Int, count: Int) -> u64 {
  opaque

  require 0 <= count <= 64
  claim every i in 0..64 {
    has_bit(result, i) == (i < count and has_bit(nth(words, i), bit))
  }

  if count == 0 { return 0 }
  before = column_in(words, bit, count - 1)
  if has_bit(nth(words, count - 1), bit) { with_bit(before, count - 1) } else { before }
}

proof fn pick_of_replaced(words: [u64], at: Int, sum: u64, mask: u64, count: Int) {
  require 0 <= at < words.size
  claim pick(words.with_item_at(at, sum), mask, count)
    == pick(words, mask, count) ^ if at < count and has_bit(mask, at) { words[at] ^ sum } else { 0 }

  if count > 0 {
    l = count - 1
    pick_of_replaced(words, at, sum, mask, l)
    prove nth(words.with_item_at(at, sum), l) == if l == at { sum } else { nth(words, l) }
    (change, own) = (words[at] ^ sum, if has_bit(mask, l) { nth(words, l) } else { 0 })
    before = if at < l and has_bit(mask, at) { change } else { 0 }
    extra = if at == l and has_bit(mask, at) { change } else { 0 }
    prove own ^ extra == if has_bit(mask, l) { nth(words.with_item_at(at, sum), l) } else { 0 }
    prove before ^ extra == if at < count and has_bit(mask, at) { change } else { 0 }
    sums_regroup(pick(words, mask, l), before, own, extra)
  }
}

// Words stay independent if one is replaced by a sum that it's in.
pub proof fn replacing_keeps_independence(words: [u64], at: Int, summands: u64) {
  spec sum = pick(words, summands, words.size)

  require are_independent(words), 0 <= at < words.size, has_bit(summands, at)

  claim are_independent(words.with_item_at(at, sum))

  size = words.size
  prove size <= 64
  prove every mask: u64 {
    if pick(words.with_item_at(at, sum), mask, size) == 0 { first_bits(mask, size) == 0 }
  } by {
    pick_of_replaced(words, at, sum, mask, size)
    if has_bit(mask, at) {
      change = unit(at) ^ summands
      pick_one(words, at, size)
      picks_add(words, unit(at), summands, size)
      picks_add(words, mask, change, size)
      has_no_zero_sum(words, mask ^ change)
      bits_of_unit(at, size)
      bit_of_sum(unit(at), summands, at)
    }
  }
}

pub proof fn fits_by_bits(word: u64, count: Int) {
  require every k in count..64 { not has_bit(word, k) }
  claim fits(word, count)

  same_bits(first_bits(word, count), word)
}
