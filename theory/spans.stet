// The words that are sums of some others, and those that lie within a mask.

import ./ranks { Factors, symbol_of }
import ./vectors { all_fit, are_independent, column_in, first_bits, fits, nth, pick, unit }

pub spec fn is_sum_of(words: [u64], z: u64) -> Bool {
  opaque

  any mask: u64 { pick(words, mask, words.size) == z }
}

pub spec fn are_sums_of(words: [u64], sums: [u64]) -> Bool {
  every l in 0..sums.size { is_sum_of(words, sums[l]) }
}

// Whether a word has no bit outside the mask.
pub spec fn lies_in(word: u64, mask: u64) -> Bool {
  every k in 0..64 {
    if has_bit(word, k) { has_bit(mask, k) }
  }
}

pub spec fn all_lie_in(words: [u64], mask: u64) -> Bool {
  every l in 0..words.size { lies_in(words[l], mask) }
}

// Those of the first `width` bits that the mask doesn't have.
pub spec fn others_than(mask: u64, width: Int) -> u64 {
  opaque

  claim fits(result, width)
  claim every k in 0..64 { has_bit(result, k) == (k < width and not has_bit(mask, k)) }

  vectors.bits_of_first_bits(~mask, width)
  first_bits(~mask, width)
}

pub proof fn others_by_mask(mask: u64, width: Int) {
  require 1 <= width <= 64, fits(mask, width)
  claim others_than(mask, width) == (u64.max_value() >> (64 - width)) & ~mask
  claim others_than(mask, width).count_ones() == width - mask.count_ones()

  vectors.first_bits_by_mask(~mask, width)
  counts_add_up(mask, width)
}

proof fn counts_add_up(mask: u64, width: Int) {
  require 0 <= width <= 64
  claim first_bits(mask, width).count_ones() + first_bits(~mask, width).count_ones() == width

  if width > 0 {
    counts_add_up(mask, width - 1)
    count_gains_a_bit(mask, width - 1)
    count_gains_a_bit(~mask, width - 1)
  }
}

proof fn count_gains_a_bit(mask: u64, i: Int) {
  require 0 <= i < 64
  claim first_bits(mask, i + 1).count_ones()
    == first_bits(mask, i).count_ones() + Int(has_bit(mask, i))

  vectors.bits_of_first_bits(mask, i)
  vectors.bits_of_first_bits(mask, i + 1)
  before = first_bits(mask, i)
  vectors.same_bits(
    first_bits(mask, i + 1),
    if has_bit(mask, i) { vectors.with_bit(before, i) } else { before },
  )
}

pub proof fn only_zero_lies_in_both(word: u64, mask: u64, width: Int) {
  require lies_in(word, mask), lies_in(word, others_than(mask, width))
  claim word == 0
}

pub proof fn parts_fit(words: [u64], mask: u64, width: Int, more: Int) {
  require all_lie_in(words, mask), fits(mask, width), width <= more
  claim every l in 0..words.size { fits(words[l], more) } by {
    vectors.part_fits(words[l], mask, width)
  }
}

pub proof fn pick_lies_in(words: [u64], chosen: u64, count: Int, mask: u64) {
  require all_lie_in(words, mask)
  claim lies_in(pick(words, chosen, count), mask)

  if count > 0 { pick_lies_in(words, chosen, count - 1, mask) }
}

pub proof fn same_picks(words: [u64], mask: u64, other_words: [u64], other_mask: u64, count: Int) {
  require every l in 0..count {
    nth(words, l) == nth(other_words, l) and has_bit(mask, l) == has_bit(other_mask, l)
  }

  claim pick(words, mask, count) == pick(other_words, other_mask, count)

  if count > 0 { same_picks(words, mask, other_words, other_mask, count - 1) }
}

// Looks for a mask up to `most` of some words that add up to `z`.
spec fn search(words: [u64], z: u64, most: u64) -> u64 {
  claim pick(words, result, words.size) == z or every mask: u64 {
    if mask <= most { pick(words, mask, words.size) != z }
  }

  if most == 0 or pick(words, most, words.size) == z { most } else { search(words, z, most - 1) }
}

// A mask of the words that add up to `z`.
pub spec fn summands_of(words: [u64], z: u64) -> u64 {
  opaque

  require is_sum_of(words, z)
  claim fits(result, words.size) and pick(words, result, words.size) == z

  mask = search(words, z, u64.max_value())
  vectors.bits_of_first_bits(mask, words.size)
  same_picks(words, mask, words, first_bits(mask, words.size), words.size)
  first_bits(mask, words.size)
}

pub proof fn pick_is_a_sum(words: [u64], mask: u64) {
  claim is_sum_of(words, pick(words, mask, words.size))
}

pub proof fn sums_add(words: [u64], a: u64, b: u64) {
  require is_sum_of(words, a), is_sum_of(words, b)
  claim is_sum_of(words, a ^ b)

  vectors.picks_add(words, summands_of(words, a), summands_of(words, b), words.size)
}

pub proof fn sum_of_sums(words: [u64], sums: [u64], mask: u64, count: Int) {
  require are_sums_of(words, sums), count <= sums.size
  claim is_sum_of(words, pick(sums, mask, count))

  if count > 0 {
    sum_of_sums(words, sums, mask, count - 1)
    sums_add(words, pick(sums, mask, count - 1), sums[count - 1])
  } else {
    vectors.picks_add(words, 0, 0, words.size)
  }
}

pub proof fn parts_are_sums(first: [u64], second: [u64]) {
  require first.size + second.size <= 64
  claim are_sums_of(first + second, first) and are_sums_of(first + second, second)

  both = first + second
  prove every l in 0..both.size { is_sum_of(both, both[l]) } by {
    vectors.pick_one(both, l, both.size)
  }
}

pub proof fn one_more_is_independent(words: [u64], z: u64) {
  require are_independent(words), words.size < 64, not is_sum_of(words, z)
  claim are_independent(words + [z])

  (longer, size) = (words + [z], words.size)
  prove every mask: u64 {
    if pick(longer, mask, size + 1) == 0 { first_bits(mask, size + 1) == 0 }
  } by {
    last_word_is_the_sum(words, z, longer, mask)
  }
}

// If independent words and one more have a sum of 0, that one is the sum of the rest.
pub proof fn last_word_is_the_sum(words: [u64], z: u64, longer: [u64], mask: u64) {
  spec size = words.size

  require are_independent(words), size < 64, pick(longer, mask, size + 1) == 0
  require nth(longer, size) == z, every l in 0..size { nth(longer, l) == words[l] }

  claim first_bits(mask, size + 1) == 0 or pick(words, mask, size) == z

  if has_bit(mask, size) {
    prove pick(words, mask, size) ^ z == 0
  } else {
    vectors.has_no_zero_sum(words, mask)
    vectors.one_more_bit(mask, size)
  }
}

// A word for each of the mask's bits, from the highest down.
pub spec fn units_of(mask: u64) -> [u64] {
  opaque

  claim result.size == mask.count_ones() and all_lie_in(result, mask)
  decreases mask.count_ones()

  if mask == 0 { return [] }
  lowest_unit_comes_off(mask)
  units_of(mask ^ lowest_unit(mask)) + [lowest_unit(mask)]
}

pub spec fn lowest_unit(mask: u64) -> u64 { unit(mask.trailing_zeros()) }

proof fn lowest_unit_comes_off(mask: u64) {
  spec rest = mask ^ lowest_unit(mask)

  require mask != 0

  claim rest.count_ones() == mask.count_ones() - 1
  claim lowest_unit(mask) != 0 and lies_in(lowest_unit(mask), mask)
  claim every word: u64 {
    if lies_in(word, rest) { lies_in(word, mask) }
  }

  at = mask.trailing_zeros()
  prove rest == vectors.without_bit(mask, at)
}

// Independent words that are off a mask stay so with its bits added.
pub proof fn units_extend(words: [u64], mask: u64, width: Int) {
  require are_independent(words),
    all_lie_in(words, others_than(mask, width)),
    words.size + mask.count_ones() <= 64
  claim are_independent(words + units_of(mask))
  decreases mask.count_ones()

  if mask == 0 { return }

  (at, rest) = (mask.trailing_zeros(), mask ^ lowest_unit(mask))
  lowest_unit_comes_off(mask)
  vectors.bits_of_unit(at, 64)
  prove has_bit(mask, at)
  prove every k in 0..64 { has_bit(rest, k) == (has_bit(mask, k) and k != at) }

  prove every l in 0..words.size {
    lies_in(words[l], others_than(rest, width)) and not has_bit(words[l], at)
  }

  prove every l in 0..units_of(rest).size { not has_bit(units_of(rest)[l], at) }

  units_extend(words, rest, width)
  before = words + units_of(rest)
  if is_sum_of(before, unit(at)) {
    vectors.pick_lacks_bit(before, summands_of(before, unit(at)), before.size, at)
  }

  one_more_is_independent(before, unit(at))
}

pub proof fn units_are_a_basis(mask: u64, width: Int, more: Int) {
  require fits(mask, width), width <= more
  claim are_independent(units_of(mask)) and all_fit(units_of(mask), more)

  units_extend([], mask, 64)
  parts_fit(units_of(mask), mask, width, more)
}

pub proof fn units_span_the_mask(mask: u64, z: u64) {
  require lies_in(z, mask)
  claim is_sum_of(units_of(mask), z)
  decreases mask.count_ones()

  if mask == 0 { return }

  (at, rest) = (mask.trailing_zeros(), mask ^ lowest_unit(mask))
  lowest_unit_comes_off(mask)
  vectors.bits_of_unit(at, 64)
  lower = if has_bit(z, at) { z ^ unit(at) } else { z }
  prove lies_in(lower, rest) by {
    prove every k in 0..64 {
      if has_bit(lower, k) { has_bit(rest, k) }
    } by {
      vectors.bit_of_sum(z, unit(at), k)
    }
  }

  units_span_the_mask(rest, lower)
  parts_are_sums(units_of(rest), [unit(at)])
  sum_of_sums(
    units_of(mask),
    units_of(rest),
    summands_of(units_of(rest), lower),
    units_of(rest).size,
  )
  sums_add(units_of(mask), lower, unit(at))
  prove z == lower or z == lower ^ unit(at)
}

// Whether sums[l] is the sum of the words for which masks[l] has a bit.
pub spec fn are_picked(words: [u64], masks: [u64], sums: [u64]) -> Bool {
  sums.size == masks.size
    and every l in 0..sums.size { sums[l] == pick(words, masks[l], words.size) }
}

pub proof fn picks_compose(words: [u64], masks: [u64], sums: [u64], mask: u64, count: Int) {
  require are_picked(words, masks, sums), count <= sums.size
  claim pick(sums, mask, count) == pick(words, pick(masks, mask, count), words.size)

  vectors.picks_add(words, pick(masks, mask, count - 1), nth(masks, count - 1), words.size)
  if count > 0 { picks_compose(words, masks, sums, mask, count - 1) }
}

pub proof fn picks_are_independent(words: [u64], masks: [u64], sums: [u64]) {
  require are_picked(words, masks, sums),
    are_independent(words),
    are_independent(masks),
    all_fit(masks, words.size)
  claim are_independent(sums)

  prove every mask: u64 {
    if pick(sums, mask, sums.size) == 0 { first_bits(mask, sums.size) == 0 }
  } by {
    picks_compose(words, masks, sums, mask, sums.size)
    vectors.pick_fits(masks, mask, masks.size, words.size)
  }
}

// An error lies on the rows of its locators, and on the columns of its values.
pub proof fn symbol_lies_in(error: Factors, columns: u64, i: Int) {
  require error.count() <= 64, all_lie_in(error.values, columns)
  claim lies_in(error.symbol(i), columns)

  mask = column_in(error.locators, i, error.count())
  ranks.symbol_is_picked(error.locators, error.values, i, mask, error.count())
  pick_lies_in(error.values, mask, error.count(), columns)
}

pub proof fn other_symbol_is_zero(error: Factors, rows: u64, i: Int) {
  require all_lie_in(error.locators, rows), not has_bit(rows, i)
  claim error.symbol(i) == 0

  ranks.symbol_is_picked(error.locators, error.values, i, 0, error.count())
  vectors.picks_add(error.values, 0, 0, error.count())
}

// With independent factors, that goes the other way too.
pub proof fn locators_lie_in(error: Factors, rows: u64) {
  require error.values.size == error.count() <= 64, are_independent(error.values)
  require every i in 0..64 { has_bit(rows, i) or error.symbol(i) == 0 }
  claim every l in 0..error.count() { lies_in(error.locators[l], rows) } by {
    prove every i in 0..64 {
      if has_bit(error.locators[l], i) { has_bit(rows, i) }
    } by {
      mask = column_in(error.locators, i, error.count())
      ranks.symbol_is_picked(error.locators, error.values, i, mask, error.count())
      vectors.has_no_zero_sum(error.values, mask)
    }
  }
}

pub proof fn values_lie_in(error: Factors, columns: u64) {
  require error.values.size == error.count() <= 64, are_independent(error.locators)
  require every i in 0..64 { lies_in(error.symbol(i), columns) }
  claim all_lie_in(error.values, columns)

  prove every c in 0..64 { has_bit(columns, c) or error.transposed().symbol(c) == 0 } by {
    prove every i in 0..64 { not has_bit(error.transposed().symbol(c), i) } by {
      ranks.symbols_transpose(error.locators, error.values, i, c, error.count())
    }
  }

  locators_lie_in(error.transposed(), columns)
}

// The locators with which these values spell a word.
pub spec fn locators_for(values: [u64], word: [u64]) -> [u64] {
  opaque

  require values.size <= 64, word.size <= 64, are_sums_of(values, word)
  claim result.size == values.size and all_fit(result, word.size)
  claim every i in 0..word.size { word[i] == symbol_of(result, values, i, values.size) }

  masks =
    word.map(symbol => if is_sum_of(values, symbol) { summands_of(values, symbol) } else { 0 })
  locators = range_list(0, values.size).map(l => column_in(masks, l, word.size))
  prove every l in 0..values.size { fits(locators[l], word.size) } by {
    vectors.fits_by_bits(locators[l], word.size)
  }

  prove every i in 0..word.size { word[i] == symbol_of(locators, values, i, values.size) } by {
    ranks.symbol_is_picked(locators, values, i, masks[i], values.size)
  }

  locators
}
