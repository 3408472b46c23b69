// Errors of low rank, and why no two of them have the same syndrome.

import ./ring { Degree, raised, times }
import ./syndromes { check_sum, moore_sum, units }
import ./vectors { all_fit, are_independent, column_in, first_bits, fits, nth, pick, unit }

// An error that adds values[l] to each symbol i for which locators[l] has bit i. Its rank is at
// most the number of those pairs.
pub spec data Factors { locators: List<u64>, values: List<u64> }

pub spec fn Factors.count(self) -> Int { @locators.size }

// Whether it's an error in `length` symbols of `width` bits.
pub spec fn Factors.fit(self, length: Int, width: Int) -> Bool {
  @values.size == @count() <= 64 and all_fit(@locators, length) and all_fit(@values, width)
}

// What the first `count` pairs add to symbol i.
pub spec fn symbol_of(locators: [u64], values: [u64], i: Int, count: Int) -> u64 {
  if count <= 0 { return 0 }
  symbol_of(locators, values, i, count - 1)
    ^ if has_bit(nth(locators, count - 1), i) { nth(values, count - 1) } else { 0 }
}

pub spec fn Factors.symbol(self, i: Int) -> u64 { symbol_of(@locators, @values, i, @count()) }

pub spec fn Factors.is_spelled(self, word: [u64]) -> Bool {
  every i in 0..word.size { word[i] == @symbol(i) }
}

// Item j of its syndrome.
pub spec fn Factors.item(self, m: Degree, j: Int) -> u64 {
  moore_sum(m, @locators, @values, j, @count())
}

pub spec fn Factors.has_items(self, m: Degree, syndrome: [u64], count: Int) -> Bool {
  every j in 0..count { @item(m, j) == nth(syndrome, j) }
}

pub spec fn Factors.is_reduced(self) -> Bool {
  are_independent(@locators) and are_independent(@values)
}

pub spec fn Factors.transposed(self) -> Factors { Factors { locators: @values, values: @locators } }

// Whether an error of at most this rank, in `length` symbols, has the syndrome's first `count`
// items.
pub spec fn has_error(m: Degree, length: Int, syndrome: [u64], count: Int, rank: Int) -> Bool {
  opaque

  any error: Factors {
    error.count() <= rank and error.fit(length, m) and error.has_items(m, syndrome, count)
  }
}

pub proof fn symbol_fits(locators: [u64], values: [u64], i: Int, count: Int, width: Int) {
  require all_fit(values, width)
  claim fits(symbol_of(locators, values, i, count), width)

  vectors.first_bits_add(symbol_of(locators, values, i, count - 1), nth(values, count - 1), width)
  if count > 0 { symbol_fits(locators, values, i, count - 1, width) }
}

pub proof fn symbols_transpose(locators: [u64], values: [u64], r: Int, c: Int, count: Int) {
  claim has_bit(symbol_of(locators, values, r, count), c)
    == has_bit(symbol_of(values, locators, c, count), r)

  if count > 0 {
    symbols_transpose(locators, values, r, c, count - 1)
    vectors.bit_of_sum(symbol_of(locators, values, r, count - 1), nth(values, count - 1), c)
    vectors.bit_of_sum(symbol_of(values, locators, c, count - 1), nth(locators, count - 1), r)
  }
}

// A sum of `skipped + count` pairs, whose last `count` are those of another sum.
pub proof fn symbols_join(
  locators: [u64],
  values: [u64],
  skipped: Int,
  last_locators: [u64],
  last_values: [u64],
  i: Int,
  count: Int,
) {
  require skipped >= 0, count >= 0
  require every l in 0..count {
    nth(locators, skipped + l) == nth(last_locators, l)
      and nth(values, skipped + l) == nth(last_values, l)
  }

  claim symbol_of(locators, values, i, skipped + count)
    == symbol_of(locators, values, i, skipped) ^ symbol_of(last_locators, last_values, i, count)

  if count > 0 {
    symbols_join(locators, values, skipped, last_locators, last_values, i, count - 1)
    l = count - 1
    added = if has_bit(nth(last_locators, l), i) { nth(last_values, l) } else { 0 }
    prove symbol_of(locators, values, i, skipped + count)
      == symbol_of(locators, values, i, skipped + l) ^ added
    prove symbol_of(last_locators, last_values, i, count)
      == symbol_of(last_locators, last_values, i, l) ^ added
  }
}

proof fn one_more_pair(
  m: Degree,
  before: [u64],
  after: [u64],
  locator: u64,
  value: u64,
  j: Int,
  length: Int,
) {
  require 0 <= length <= 64
  require every i in 0..length {
    nth(after, i) == nth(before, i) ^ if has_bit(locator, i) { value } else { 0 }
  }

  claim moore_sum(m, units(), after, j, length)
    == moore_sum(m, units(), before, j, length)
      ^ times(m, value, raised(m, first_bits(locator, length), j))

  i = length - 1
  ring.raised_adds(m, first_bits(locator, i), unit(i), j)
  if length > 0 {
    one_more_pair(m, before, after, locator, value, j, i)
    vectors.one_more_bit(locator, i)
    (lower, weight) = (raised(m, first_bits(locator, i), j), raised(m, unit(i), j))
    added = if has_bit(locator, i) { times(m, value, weight) } else { 0 }
    ring.distributes(m, value, lower, weight)
    ring.distributes(m, weight, nth(before, i), value)
    prove times(m, nth(after, i), weight) == times(m, nth(before, i), weight) ^ added
    prove times(m, value, raised(m, first_bits(locator, length), j))
      == times(m, value, lower) ^ added
    vectors.sums_regroup(
      moore_sum(m, units(), before, j, i),
      times(m, value, lower),
      times(m, nth(before, i), weight),
      added,
    )
  }
}

pub proof fn syndrome_of_pairs(
  m: Degree,
  locators: [u64],
  values: [u64],
  word: [u64],
  j: Int,
  count: Int,
) {
  require word.size <= 64, all_fit(locators, word.size)
  require every i in 0..word.size { word[i] == symbol_of(locators, values, i, count) }
  claim check_sum(m, word, j) == moore_sum(m, locators, values, j, count)
  decreases count

  if count <= 0 {
    syndromes.moore_sum_stops(m, units(), word, j, 0, word.size)
  } else {
    before = range_list(0, word.size).map(i => symbol_of(locators, values, i, count - 1))
    syndrome_of_pairs(m, locators, values, before, j, count - 1)
    one_more_pair(m, before, word, nth(locators, count - 1), nth(values, count - 1), j, word.size)
  }
}

// Whether two words differ by this error, apart from their bits beyond the first m.
pub spec fn Factors.separates(self, m: Int, a: [u64], b: [u64]) -> Bool {
  a.size == b.size
    and @fit(a.size, m)
    and every i in 0..a.size { first_bits(a[i], m) == first_bits(b[i], m) ^ @symbol(i) }
}

pub proof fn error_adds_its_syndrome(m: Degree, error: Factors, a: [u64], b: [u64], j: Int) {
  require a.size <= 64, error.separates(m, a, b)
  claim check_sum(m, a, j) == check_sum(m, b, j) ^ error.item(m, j)

  word = range_list(0, a.size).map(i => error.symbol(i))
  prove every i in 0..a.size { fits(word[i], m) } by {
    symbol_fits(error.locators, error.values, i, error.count(), m)
  }

  syndrome_of_pairs(m, error.locators, error.values, word, j, error.count())
  syndromes.moore_sums_add(m, units(), b, word, a, j, a.size)
}

pub spec fn Factors.is_like(self, other: Factors) -> Bool {
  every i in 0..64 { @symbol(i) == other.symbol(i) }
}

pub proof fn alike_have_same_items(m: Degree, a: Factors, b: Factors, j: Int) {
  require a.is_like(b)
  claim a.item(m, j) == b.item(m, j)

  word = range_list(0, 64).map(i => a.symbol(i))
  syndrome_of_pairs(m, a.locators, a.values, word, j, a.count())
  syndrome_of_pairs(m, b.locators, b.values, word, j, b.count())
}

pub proof fn transposes_are_alike(a: Factors, b: Factors) {
  require a.is_like(b), a.values.size == a.count(), b.values.size == b.count()
  claim every c in 0..64 { a.transposed().symbol(c) == b.transposed().symbol(c) } by {
    prove every r in 0..64 {
      has_bit(a.transposed().symbol(c), r) == has_bit(b.transposed().symbol(c), r)
    } by {
      symbols_transpose(a.locators, a.values, r, c, a.count())
      symbols_transpose(b.locators, b.values, r, c, b.count())
    }
  }
}

// Looks for a mask up to `most` of some words that add up to 0.
spec fn dependency(words: [u64], most: u64) -> u64 {
  claim result == 0
    or (pick(words, result, words.size) == 0 and first_bits(result, words.size) != 0)
  claim result != 0 or every mask: u64 {
    if mask <= most and pick(words, mask, words.size) == 0 { first_bits(mask, words.size) == 0 }
  }

  if most == 0 or (pick(words, most, words.size) == 0 and first_bits(most, words.size) != 0) {
    return most
  }

  dependency(words, most - 1)
}

proof fn values_shift(
  locators: [u64],
  values: [u64],
  moved: [u64],
  mask: u64,
  added: u64,
  i: Int,
  count: Int,
) {
  require every l in 0..count {
    nth(moved, l) == nth(values, l) ^ if has_bit(mask, l) { added } else { 0 }
  }

  claim symbol_of(locators, moved, i, count)
    == symbol_of(locators, values, i, count)
      ^ if has_bit(pick(locators, mask, count), i) { added } else { 0 }

  if count > 0 {
    values_shift(locators, values, moved, mask, added, i, count - 1)
    (l, is_on) = (count - 1, has_bit(nth(locators, count - 1), i))
    (own, extra) =
      (if is_on { nth(values, l) } else { 0 }, if is_on and has_bit(mask, l) { added } else { 0 })
    before = if has_bit(pick(locators, mask, l), i) { added } else { 0 }
    prove symbol_of(locators, moved, i, count) == symbol_of(locators, moved, i, l) ^ (own ^ extra)
    prove before ^ extra == if has_bit(pick(locators, mask, count), i) { added } else { 0 }
    vectors.sums_regroup(symbol_of(locators, values, i, l), before, own, extra)
  }
}

proof fn zero_pair_drops(locators: [u64], values: [u64], at: Int, i: Int, count: Int) {
  require 0 <= at < locators.size,
    values.size == locators.size,
    values[at] == 0,
    0 <= count < locators.size
  claim symbol_of(locators.without(at), values.without(at), i, count)
    == symbol_of(locators, values, i, if count < at { count } else { count + 1 })

  if count > 0 { zero_pair_drops(locators, values, at, i, count - 1) }
}

// If one locator is the sum of some others, its value can be added to theirs instead.
spec fn Factors.shortened(self, length: Int, width: Int) -> Factors {
  opaque

  require @fit(length, width), not are_independent(@locators)
  claim result.count() == @count() - 1 and result.fit(length, width) and result.is_like(self)

  mask = dependency(@locators, u64.max_value())
  at = first_bits(mask, @count()).trailing_zeros()
  prove mask != 0
  prove has_bit(first_bits(mask, @count()), at)
  vectors.bits_of_first_bits(mask, @count())
  added = @values[at]
  moved =
    range_list(0, @count()).map(l => nth(@values, l) ^ if has_bit(mask, l) { added } else { 0 })
  prove every l in 0..moved.size { fits(moved[l], width) } by {
    vectors.sum_fits(@values[l], added, width)
  }

  prove 0 <= at < @count() and has_bit(mask, at)
  prove moved[at] == added ^ added
  prove moved[at] == 0
  shorter = Factors { locators: @locators.without(at), values: moved.without(at) }
  prove every i in 0..64 { shorter.symbol(i) == @symbol(i) } by {
    values_shift(@locators, @values, moved, mask, added, i, @count())
    zero_pair_drops(@locators, moved, at, i, @count() - 1)
    prove not has_bit(pick(@locators, mask, @count()), i)
    prove symbol_of(@locators, moved, i, @count()) == @symbol(i)
    prove shorter.count() == @count() - 1
    prove shorter.symbol(i) == symbol_of(@locators, moved, i, @count())
  }

  shorter
}

// The same error, with independent locators and independent values.
pub spec fn Factors.reduced(self, length: Int, width: Int) -> Factors {
  opaque

  require @fit(length, width)
  claim result.fit(length, width) and result.is_like(self) and result.is_reduced()
  claim result.count() <= @count() and (@is_reduced() or result.count() < @count())
  decreases @count()

  if @is_reduced() { return self }
  if not are_independent(@locators) { return @shortened(length, width).reduced(length, width) }
  shorter = @transposed().shortened(width, length)
  transposes_are_alike(shorter, @transposed())
  shorter.transposed().reduced(length, width)
}

pub proof fn has_a_reduced_error(m: Degree, length: Int, syndrome: [u64], count: Int, rank: Int) {
  require has_error(m, length, syndrome, count, rank)

  spec goal = any least: Factors {
    least.count() <= rank
      and least.fit(length, m)
      and least.is_reduced()
      and least.has_items(m, syndrome, count)
  }

  claim goal

  prove every error: Factors {
    if error.count() <= rank and error.fit(length, m) and error.has_items(m, syndrome, count) {
      goal
    }
  } by {
    least = error.reduced(length, m)
    prove every j in 0..count { least.item(m, j) == nth(syndrome, j) } by {
      alike_have_same_items(m, least, error, j)
    }
  }
}

pub proof fn least_error_is_reduced(
  m: Degree,
  length: Int,
  syndrome: [u64],
  count: Int,
  error: Factors,
) {
  require error.fit(length, m), error.has_items(m, syndrome, count)
  require not has_error(m, length, syndrome, count, error.count() - 1)
  claim error.is_reduced()

  if not error.is_reduced() {
    least = error.reduced(length, m)
    prove every j in 0..count { least.item(m, j) == nth(syndrome, j) } by {
      alike_have_same_items(m, least, error, j)
    }
  }
}

// This is why the code works. Two errors are the same if their syndromes agree for as many items as
// their ranks add up to.
pub proof fn syndrome_tells_errors_apart(m: Degree, length: Int, a: Factors, b: Factors) {
  require length <= m, a.fit(length, m), b.fit(length, m), a.count() + b.count() <= 64
  require every j in 0..a.count() + b.count() { a.item(m, j) == b.item(m, j) }
  claim a.is_like(b)

  both = Factors { locators: a.locators + b.locators, values: a.values + b.values }
  least = both.reduced(length, m)
  prove every j in 0..least.count() {
    moore_sum(m, least.locators, least.values, j, least.count()) == 0
  } by {
    alike_have_same_items(m, least, both, j)
    syndromes.moore_sums_join(
      m,
      both.locators,
      both.values,
      a.count(),
      b.locators,
      b.values,
      j,
      b.count(),
    )
    syndromes.same_moore_sums(m, both.locators, both.values, a.locators, a.values, j, a.count())
    prove a.item(m, j) == b.item(m, j)
  }

  syndromes.only_zeros_cancel(m, least.locators, least.values, 0, least.count())

  // So the difference has no value but 0.
  prove all_fit(least.values, 0)
  prove every i in 0..64 { a.symbol(i) == b.symbol(i) } by {
    symbol_fits(least.locators, least.values, i, least.count(), 0)
    prove least.symbol(i) == 0 and both.symbol(i) == 0
    symbols_join(both.locators, both.values, a.count(), b.locators, b.values, i, b.count())
    symbols_join(both.locators, both.values, 0, a.locators, a.values, i, a.count())
  }
}

pub proof fn symbol_is_picked(locators: [u64], values: [u64], i: Int, mask: u64, count: Int) {
  require every l in 0..count { has_bit(mask, l) == has_bit(nth(locators, l), i) }
  claim symbol_of(locators, values, i, count) == pick(values, mask, count)

  if count > 0 { symbol_is_picked(locators, values, i, mask, count - 1) }
}

pub proof fn alike_locators_fit(error: Factors, other: Factors, length: Int) {
  require error.is_like(other),
    error.values.size == error.count() <= 64,
    are_independent(error.values),
    all_fit(other.locators, length)
  claim every l in 0..error.count() { fits(error.locators[l], length) } by {
    vectors.same_bits(first_bits(error.locators[l], length), error.locators[l])
  }

  prove every i in max(length, 0)..64 {
    every l in 0..error.count() { not has_bit(error.locators[l], i) }
  } by {
    prove every k in 0..other.count() { not has_bit(nth(other.locators, k), i) } by {
      vectors.bits_of_first_bits(other.locators[k], length)
    }

    symbol_is_picked(other.locators, other.values, i, 0, other.count())
    vectors.picks_add(other.values, 0, 0, other.count())
    mask = column_in(error.locators, i, error.count())
    symbol_is_picked(error.locators, error.values, i, mask, error.count())
    vectors.has_no_zero_sum(error.values, mask)
  }
}

pub spec fn Factors.with_pair(self, locator: u64, value: u64) -> Factors {
  require @values.size == @count()
  claim every i in 0..64 {
    result.symbol(i) == @symbol(i) ^ if has_bit(locator, i) { value } else { 0 }
  } by {
    symbols_join(result.locators, result.values, 0, @locators, @values, i, @count())
  }

  Factors { locators: @locators + [locator], values: @values + [value] }
}
