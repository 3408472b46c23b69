// How products with constant matrices give a word's syndrome, and the checks that cancel it.

import ./ring { Degree, raised, times }
import ./syndromes { check_sum, is_codeword, moore_sum, units }
import ./vectors { all_fit, are_independent, first_bits, fits, nth, unit }

pub spec fn entry_of(entries: [List<u64>], row: Int, column: Int) -> u64 {
  if 0 <= row < entries.size { nth(entries[row], column) } else { 0 }
}

// The sum over i below `count` of vector[i] times this column's entry in row `first + i`.
pub spec fn column_sum(
  m: Degree,
  entries: [List<u64>],
  first: Int,
  vector: [u64],
  column: Int,
  count: Int,
) -> u64 {
  claim fits(result, m)

  if count <= 0 { return 0 }
  column_sum(m, entries, first, vector, column, count - 1)
    ^ times(m, nth(vector, count - 1), entry_of(entries, first + count - 1, column))
}

pub spec fn is_matrix(m: Degree, entries: [List<u64>], columns: Int) -> Bool {
  every i in 0..entries.size { entries[i].size == columns and all_fit(entries[i], m) }
}

// Whether each row i has the weights of symbol `first + i` in the code's first equations.
pub spec fn are_weights(m: Degree, entries: [List<u64>], first: Int, columns: Int) -> Bool {
  opaque

  claim if result { is_matrix(m, entries, columns) }

  every i in 0..entries.size {
    entries[i].size == columns
      and every j in 0..columns { entries[i][j] == raised(m, unit(first + i), j) }
  }
}

// What some symbols add to item j of the syndrome, if they start at `first`.
pub spec fn tail_sum(m: Degree, first: Int, symbols: [u64], j: Int, count: Int) -> u64 {
  moore_sum(m, units_from(first, count), symbols, j, count)
}

pub spec fn units_from(first: Int, count: Int) -> [u64] {
  opaque

  claim result.size == max(count, 0) and every i in 0..count { result[i] == unit(first + i) }

  range_list(0, count).map(i => unit(first + i))
}

// Whether each row of `found`, as the symbols from `first` on, has that row of `targets`.
pub spec fn rows_cancel(
  m: Degree,
  first: Int,
  count: Int,
  found: [List<u64>],
  targets: [List<u64>],
) -> Bool {
  opaque

  claim if result { is_matrix(m, found, count) and found.size == targets.size }

  is_matrix(m, found, count) and found.size == targets.size and every i in 0..found.size {
    every j in 0..count { tail_sum(m, first, found[i], j, count) == nth(targets[i], j) }
  }
}

// Whether each row has the checks for a 1 in that symbol of the data.
pub spec fn is_generator(m: Degree, entries: [List<u64>], count: Int) -> Bool {
  opaque

  claim if result { is_matrix(m, entries, count) }

  is_matrix(m, entries, count) and every i in 0..entries.size {
    every j in 0..count {
      tail_sum(m, entries.size, entries[i], j, count) == raised(m, unit(i), j)
    }
  }
}

// Whether the data, and then the first `count` checks, make a codeword.
pub spec fn are_checks(m: Degree, data: [u64], found: [u64], count: Int) -> Bool {
  every j in 0..count {
    fits(nth(found, j), m) and tail_sum(m, data.size, found, j, count) == check_sum(m, data, j)
  }
}

// A word's syndrome.
pub spec fn syndrome_of(m: Degree, word: [u64]) -> [u64] {
  opaque

  claim every j in 0..64 { nth(result, j) == check_sum(m, word, j) }

  range_list(0, 64).map(j => check_sum(m, word, j))
}

pub proof fn units_are_independent(m: Degree, first: Int, count: Int, found: [u64]) {
  require first >= 0,
    found.size == count,
    first + count <= m,
    every i in 0..count { found[i] == unit(first + i) }
  claim all_fit(found, m) and are_independent(found)

  prove every i in 0..count {
    fits(found[i], m) and every k in 0..64 { has_bit(found[i], k) == (k == first + i) }
  } by {
    vectors.bits_of_unit(first + i, m)
  }

  vectors.staircase_is_independent(found, range_list(first, first + count))
}

pub proof fn weights_make_the_syndrome(
  m: Degree,
  entries: [List<u64>],
  first: Int,
  columns: Int,
  locators: [u64],
  vector: [u64],
  j: Int,
  count: Int,
) {
  require are_weights(m, entries, first, columns), count <= entries.size, j >= 0
  require every i in 0..count { nth(locators, i) == unit(first + i) }
  claim column_sum(m, entries, 0, vector, j, count)
    == if j < columns { moore_sum(m, locators, vector, j, count) } else { 0 }

  if count > 0 {
    weights_make_the_syndrome(m, entries, first, columns, locators, vector, j, count - 1)
  }
}

pub proof fn sum_of_rows_cancels(
  m: Degree,
  first: Int,
  width: Int,
  rows: [List<u64>],
  targets: [List<u64>],
  vector: [u64],
  sum: [u64],
  j: Int,
  count: Int,
) {
  require rows_cancel(m, first, width, rows, targets), count <= rows.size, 0 <= j < width
  require every k in 0..width { nth(sum, k) == column_sum(m, rows, 0, vector, k, count) }
  claim tail_sum(m, first, sum, j, width) == column_sum(m, targets, 0, vector, j, count)
  decreases count

  if count <= 0 {
    syndromes.moore_sum_stops(m, units_from(first, width), sum, j, 0, width)
  } else {
    before = range_list(0, width).map(k => column_sum(m, rows, 0, vector, k, count - 1))
    sum_of_rows_cancels(m, first, width, rows, targets, vector, before, j, count - 1)
    syndromes.moore_sums_combine(
      m,
      units_from(first, width),
      before,
      nth(vector, count - 1),
      rows[count - 1],
      sum,
      j,
      width,
    )
    prove tail_sum(m, first, rows[count - 1], j, width) == nth(targets[count - 1], j)
  }
}

pub proof fn generator_makes_checks(
  m: Degree,
  entries: [List<u64>],
  count: Int,
  data: [u64],
  found: [u64],
) {
  require is_generator(m, entries, count), entries.size == data.size <= 64, count >= 0
  require every k in 0..count {
    nth(found, k) == column_sum(m, entries, 0, data, k, data.size)
  }

  claim are_checks(m, data, found, count)

  weights = range_list(0, data.size).map(i => weights_of(m, i, count))
  prove every j in 0..count {
    tail_sum(m, data.size, found, j, count) == check_sum(m, data, j)
  } by {
    sum_of_rows_cancels(m, data.size, count, entries, weights, data, found, j, data.size)
    weights_make_the_syndrome(m, weights, 0, count, units(), data, j, data.size)
  }
}

spec fn weights_of(m: Degree, i: Int, count: Int) -> List<u64> {
  opaque

  claim result.size == max(count, 0) and every j in 0..count { result[j] == raised(m, unit(i), j) }

  range_list(0, count).map(j => raised(m, unit(i), j))
}

// A word's syndrome comes from the amounts by which its checks are off.
pub proof fn offsets_make_the_syndrome(
  m: Degree,
  word: [u64],
  data: [u64],
  right: [u64],
  offsets: [u64],
  count: Int,
  j: Int,
) {
  require are_checks(m, data, right, count),
    0 <= j < count,
    word.size == data.size + count,
    word.size <= 64
  require every i in 0..data.size { word[i] == data[i] }
  require every k in 0..count {
    nth(offsets, k) == nth(right, k) ^ first_bits(word[data.size + k], m)
  }

  claim check_sum(m, word, j) == tail_sum(m, data.size, offsets, j, count)

  (locators, stored) = (units_from(data.size, count), word[data.size..])
  syndromes.moore_sums_join(m, units(), word, data.size, locators, stored, j, count)
  syndromes.same_moore_sums(m, units(), word, units(), data, j, data.size)
  prove every k in 0..count { fits(nth(offsets, k), m) } by {
    vectors.sum_fits(nth(right, k), first_bits(word[data.size + k], m), m)
  }

  syndromes.moore_sums_add(m, locators, right, stored, offsets, j, count)
}

pub proof fn checks_make_a_codeword(
  m: Degree,
  strength: Int,
  word: [u64],
  data: [u64],
  found: [u64],
) {
  require are_checks(m, data, found, 2 * strength),
    word.size == data.size + 2 * strength,
    word.size <= 64,
    strength >= 0
  require every i in 0..data.size { word[i] == data[i] }
  require every k in 0..2 * strength { word[data.size + k] == nth(found, k) }
  claim every j in 0..2 * strength { check_sum(m, word, j) == 0 } by {
    prove every k in 0..2 * strength { first_bits(word[data.size + k], m) == nth(found, k) }
    offsets_make_the_syndrome(m, word, data, found, [], 2 * strength, j)
    syndromes.moore_sum_stops(m, units_from(data.size, 2 * strength), [], j, 0, 2 * strength)
  }
}

pub spec fn identity_row(at: Int, size: Int) -> List<u64> {
  opaque

  claim result.size == max(size, 0) and every j in 0..size { result[j] == u64(j == at) }

  range_list(0, size).map(j => u64(j == at))
}

pub spec fn identity(size: Int) -> [List<u64>] {
  opaque

  claim result.size == max(size, 0) and every i in 0..size { result[i] == identity_row(i, size) }

  range_list(0, size).map(i => identity_row(i, size))
}

pub proof fn identity_changes_nothing(m: Degree, size: Int, vector: [u64], j: Int, count: Int) {
  require 0 <= j < size, count <= size, fits(nth(vector, j), m)
  claim column_sum(m, identity(size), 0, vector, j, count)
    == if j < count { nth(vector, j) } else { 0 }

  ring.times_one(m, nth(vector, j))
  if count > 0 { identity_changes_nothing(m, size, vector, j, count - 1) }
}

// Two codewords with the same data have the same checks, since the checks' weights are independent.
pub proof fn data_fixes_the_checks(m: Degree, strength: Int, a: [u64], b: [u64]) {
  spec count = 2 * strength
  spec first = a.size - count

  require 0 <= count <= a.size <= m,
    b.size == a.size,
    is_codeword(m, strength, a),
    is_codeword(m, strength, b)
  require every i in 0..first { first_bits(a[i], m) == first_bits(b[i], m) }

  claim every i in 0..a.size { first_bits(a[i], m) == first_bits(b[i], m) }

  sum = range_list(0, a.size).map(i => first_bits(nth(a, i), m) ^ first_bits(nth(b, i), m))
  prove every i in 0..a.size {
    fits(sum[i], m) and (sum[i] == 0) == (first_bits(a[i], m) == first_bits(b[i], m))
  } by {
    vectors.sum_fits(first_bits(a[i], m), first_bits(b[i], m), m)
  }

  (weights, checks) = (units_from(first, count), sum[first..])
  prove every j in 0..count { moore_sum(m, weights, checks, j, count) == 0 } by {
    syndromes.moore_sums_add(m, units(), a, b, sum, j, a.size)
    syndromes.moore_sums_join(m, units(), sum, first, weights, checks, j, count)
    syndromes.moore_sum_stops(m, units(), sum, j, 0, first)
    prove check_sum(m, a, j) == 0 and check_sum(m, b, j) == 0
  }

  units_are_independent(m, first, count, weights)
  syndromes.only_zeros_cancel(m, weights, checks, 0, count)
}
