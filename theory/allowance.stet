// Errors that are anything at all on some known wires, and have a low rank off them.

import ../grid/wires { Wires }
import ./ranks { Factors, symbol_of }
import ./ring { Degree }
import ./spans {
  all_lie_in, are_sums_of, is_sum_of, lies_in, locators_for, others_than, summands_of, units_of,
}
import ./subspace_maps { without_columns, without_rows }
import ./syndromes { is_syndrome, units }
import ./vectors { all_fit, are_independent, column_in, fits, nth, unit }

pub spec fn is_inside(known: Wires, rows: Int, columns: Int) -> Bool {
  fits(known.rows, rows) and fits(known.columns, columns)
}

// The bits that are on none of the wires.
pub spec fn struck_out(known: Wires, bits: [u64]) -> [u64] {
  opaque

  claim result.size == bits.size
    and every r in 0..bits.size { result[r] == row_off(known, r, bits[r]) }

  range_list(0, bits.size).map(r => row_off(known, r, nth(bits, r)))
}

pub spec fn row_off(known: Wires, row: Int, word: u64) -> u64 {
  opaque

  claim every c in 0..64 {
    has_bit(result, c)
      == (has_bit(word, c) and not has_bit(known.rows, row) and not has_bit(known.columns, c))
  }

  if has_bit(known.rows, row) { 0 } else { word & ~known.columns }
}

// Whether these factors spell what's left of an error when the known wires are struck out.
pub spec fn is_rest(rest: Factors, known: Wires, error: [u64], width: Int) -> Bool {
  rest.fit(error.size, width) and rest.is_spelled(struck_out(known, error))
}

pub spec fn has_rank_off(known: Wires, error: [u64], width: Int, rank: Int) -> Bool {
  opaque

  any rest: Factors { rest.count() <= rank and is_rest(rest, known, error, width) }
}

pub proof fn rest_sets_the_rank(rest: Factors, known: Wires, error: [u64], width: Int, rank: Int) {
  require rest.count() <= rank, is_rest(rest, known, error, width)
  claim has_rank_off(known, error, width, rank)
}

// Whether it's an error that a decoder has to find from this syndrome.
pub spec fn is_findable(m: Degree, known: Wires, syndrome: [u64], error: [u64]) -> Bool {
  all_fit(error, m)
    and is_syndrome(m, error, syndrome)
    and has_rank_off(known, error, m, (syndrome.size - known.count()) / 2)
}

pub spec fn is_off(factors: Factors, known: Wires, length: Int, width: Int) -> Bool {
  all_lie_in(factors.locators, others_than(known.rows, length))
    and all_lie_in(factors.values, others_than(known.columns, width))
}

proof fn rest_has_no_other_bits(rest: Factors, known: Wires, error: [u64], width: Int, i: Int) {
  require is_rest(rest, known, error, width), 0 <= i < 64
  claim has_bit(others_than(known.rows, error.size), i) or rest.symbol(i) == 0
  claim lies_in(rest.symbol(i), others_than(known.columns, width))

  if i < error.size {
    prove rest.symbol(i) == struck_out(known, error)[i]
    ranks.symbol_fits(rest.locators, rest.values, i, rest.count(), width)
  } else {
    ranks.symbol_is_picked(rest.locators, rest.values, i, 0, rest.count())
    vectors.picks_add(rest.values, 0, 0, rest.count())
  }
}

// The same factors, made independent. They then have no bit on a known wire.
pub spec fn least_rest(rest: Factors, known: Wires, error: [u64], width: Int) -> Factors {
  opaque

  require error.size <= 64, is_rest(rest, known, error, width)
  claim result.count() <= rest.count() and is_rest(result, known, error, width)
  claim result.is_reduced() and is_off(result, known, error.size, width)

  least = rest.reduced(error.size, width)
  (rows, columns) = (others_than(known.rows, error.size), others_than(known.columns, width))
  prove every i in 0..64 {
    (has_bit(rows, i) or least.symbol(i) == 0) and lies_in(least.symbol(i), columns)
  } by {
    rest_has_no_other_bits(least, known, error, width, i)
  }

  spans.locators_lie_in(least, rows)
  spans.values_lie_in(least, columns)
  least
}

// Whether `whole` has the pairs of `rest`, and then others that are each on a known wire.
spec fn extends(whole: Factors, rest: Factors, known: Wires) -> Bool {
  rest.values.size == rest.count() <= whole.count() == whole.values.size
    and (every l in 0..rest.count() {
      whole.locators[l] == rest.locators[l] and whole.values[l] == rest.values[l]
    })
    and every l in rest.count()..whole.count() {
      lies_in(whole.locators[l], known.rows) or lies_in(whole.values[l], known.columns)
    }
}

proof fn struck_bits_are_known(known: Wires, row: Int, word: u64) {
  require 0 <= row < 64
  claim lies_in(unit(row), known.rows) or lies_in(word ^ row_off(known, row, word), known.columns)
}

// Factors of the whole error, with one more pair for each symbol.
spec fn completed(
  m: Degree,
  rest: Factors,
  known: Wires,
  error: [u64],
  syndrome: [u64],
) -> Factors {
  opaque

  require error.size <= 64,
    all_fit(error, m),
    is_rest(rest, known, error, m),
    is_syndrome(m, error, syndrome)
  claim extends(result, rest, known) and result.has_items(m, syndrome, syndrome.size)

  extra = range_list(0, error.size).map(i => nth(error, i) ^ rest.symbol(i))
  prove every i in 0..error.size {
    fits(extra[i], m)
      and error[i] == extra[i] ^ rest.symbol(i)
      and (lies_in(unit(i), known.rows) or lies_in(extra[i], known.columns))
  } by {
    ranks.symbol_fits(rest.locators, rest.values, i, rest.count(), m)
    vectors.sum_fits(error[i], rest.symbol(i), m)
    prove rest.symbol(i) == struck_out(known, error)[i]
    struck_bits_are_known(known, i, error[i])
  }

  whole = Factors { locators: rest.locators + units()[..error.size], values: rest.values + extra }
  prove every j in 0..syndrome.size { whole.item(m, j) == nth(syndrome, j) } by {
    ranks.error_adds_its_syndrome(m, rest, error, extra, j)
    syndromes.moore_sums_join(
      m,
      whole.locators,
      whole.values,
      rest.count(),
      units(),
      extra,
      j,
      error.size,
    )
    syndromes.same_moore_sums(
      m,
      whole.locators,
      whole.values,
      rest.locators,
      rest.values,
      j,
      rest.count(),
    )
  }

  whole
}

proof fn zero_pairs_drop(m: Degree, long: Factors, short: Factors, j: Int) {
  require short.count() <= long.count()
  require every l in 0..short.count() {
    nth(long.locators, l) == nth(short.locators, l) and nth(long.values, l) == nth(short.values, l)
  }

  require every l in short.count()..long.count() {
    nth(long.locators, l) == 0 or nth(long.values, l) == 0
  }

  claim long.item(m, j) == short.item(m, j)

  syndromes.moore_sum_stops(m, long.locators, long.values, j, short.count(), long.count())
  syndromes.same_moore_sums(
    m,
    long.locators,
    long.values,
    short.locators,
    short.values,
    j,
    short.count(),
  )
}

pub spec fn without_wires(m: Degree, known: Wires, error: Factors) -> Factors {
  without_columns(m, known.columns, without_rows(m, known.rows, error))
}

// Whether `sums` is what's left of the syndrome when the known wires are erased.
pub spec fn is_erased(m: Degree, known: Wires, syndrome: [u64], sums: [u64]) -> Bool {
  opaque

  every error: Factors {
    if error.has_items(m, syndrome, syndrome.size) {
      without_wires(m, known, error).has_items(m, sums, sums.size)
    }
  }
}

pub proof fn only_the_rest_is_left(
  m: Degree,
  rest: Factors,
  known: Wires,
  error: [u64],
  syndrome: [u64],
  sums: [u64],
) {
  require error.size <= 64,
    all_fit(error, m),
    is_rest(rest, known, error, m),
    is_syndrome(m, error, syndrome)
  require is_erased(m, known, syndrome, sums)
  claim without_wires(m, known, rest).has_items(m, sums, sums.size)

  whole = completed(m, rest, known, error, syndrome)
  (long, short) = (without_wires(m, known, whole), without_wires(m, known, rest))
  ring.raised_adds(m, 0, 0, known.columns.count_ones())
  prove every l in short.count()..long.count() {
    nth(long.locators, l) == 0 or nth(long.values, l) == 0
  } by {
    if lies_in(whole.locators[l], known.rows) {
      subspace_maps.mask_is_erased(m, known.rows, whole.locators[l])
    } else {
      subspace_maps.mask_is_erased(m, known.columns, whole.values[l])
    }
  }

  prove every j in 0..sums.size { short.item(m, j) == nth(sums, j) } by {
    zero_pairs_drop(m, long, short, j)
  }
}

// Whether each of an error's columns, apart from the known ones, is a sum of these locators.
pub spec fn locates(locators: [u64], columns: u64, error: [u64]) -> Bool {
  opaque

  error.size <= 64 and every c in 0..64 {
    has_bit(columns, c) or is_sum_of(locators, column_in(error, c, error.size))
  }
}

proof fn column_is_located(
  rest: Factors,
  known: Wires,
  error: [u64],
  width: Int,
  found: [u64],
  c: Int,
) {
  spec rows = units_of(known.rows)

  require error.size <= 64, is_rest(rest, known, error, width), are_sums_of(found, rest.locators)
  require found.size + rows.size <= 64, 0 <= c < 64, not has_bit(known.columns, c)

  claim is_sum_of(found + rows, column_in(error, c, error.size))

  (column, part) = (column_in(error, c, error.size), rest.transposed().symbol(c))
  mask = column_in(rest.values, c, rest.count())
  ranks.symbol_is_picked(rest.values, rest.locators, c, mask, rest.count())
  spans.sum_of_sums(found, rest.locators, mask, rest.count())

  // The column only differs from that part of it on the known rows.
  prove every i in 0..64 {
    if has_bit(column ^ part, i) { has_bit(known.rows, i) }
  } by {
    vectors.bit_of_sum(column, part, i)
    ranks.symbols_transpose(rest.locators, rest.values, i, c, rest.count())
    rest_has_no_other_bits(rest, known, error, width, i)
    if i < error.size { prove rest.symbol(i) == struck_out(known, error)[i] }
  }

  spans.units_span_the_mask(known.rows, column ^ part)
  spans.parts_are_sums(found, rows)
  spans.sum_of_sums(found + rows, found, summands_of(found, part), found.size)
  spans.sum_of_sums(found + rows, rows, summands_of(rows, column ^ part), rows.size)
  spans.sums_add(found + rows, column ^ part, part)
  prove (column ^ part) ^ part == column
}

pub proof fn rest_locates_the_error(
  rest: Factors,
  known: Wires,
  error: [u64],
  width: Int,
  found: [u64],
) {
  spec all = found + units_of(known.rows)

  require error.size <= 64,
    is_rest(rest, known, error, width),
    are_sums_of(found, rest.locators),
    all.size <= 64

  claim locates(all, known.columns, error)

  prove every c in 0..64 {
    has_bit(known.columns, c) or is_sum_of(all, column_in(error, c, error.size))
  } by {
    column_is_located(rest, known, error, width, found, c)
  }
}

// The values with which those locators spell the error, off the known columns.
pub spec fn values_for(locators: [u64], columns: u64, error: [u64], width: Int) -> [u64] {
  opaque

  require 0 <= width <= 64,
    error.size <= 64,
    all_fit(error, width),
    locates(locators, columns, error)
  require locators.size <= 64, are_independent(locators), all_fit(locators, error.size)
  claim is_rest(Factors { locators, values: result }, Wires { columns }, error, width)
  claim all_lie_in(result, others_than(columns, width))

  known = Wires { columns }
  turned = range_list(0, width)
    .map(c => if has_bit(columns, c) { 0 } else { column_in(error, c, error.size) })
  spans.sum_of_sums(locators, [], 0, 0)
  prove are_sums_of(locators, turned) by { unfold locates(locators, columns, error) }
  rest = Factors { locators, values: locators_for(locators, turned) }
  prove every i in 0..error.size { struck_out(known, error)[i] == rest.symbol(i) } by {
    ranks.symbol_fits(locators, rest.values, i, rest.count(), width)
    vectors.bits_of_first_bits(rest.symbol(i), width)
    vectors.bits_of_first_bits(error[i], width)
    prove every c in 0..64 {
      has_bit(row_off(known, i, error[i]), c) == has_bit(rest.symbol(i), c)
    } by {
      ranks.symbols_transpose(locators, rest.values, i, c, rest.count())
      if c < width {
        prove turned[c] == symbol_of(rest.values, locators, c, rest.count())
      }
    }

    vectors.same_bits(row_off(known, i, error[i]), rest.symbol(i))
  }

  prove every i in 0..64 { lies_in(rest.symbol(i), others_than(columns, width)) } by {
    rest_has_no_other_bits(rest, known, error, width, i)
  }

  spans.values_lie_in(rest, others_than(columns, width))
  rest.values
}

// The pairs on known rows add nothing to the rank off the known wires.
pub proof fn known_rows_add_no_rank(
  found: Factors,
  new_count: Int,
  known: Wires,
  error: [u64],
  width: Int,
  rank: Int,
) {
  require 0 <= new_count <= found.count() <= 64,
    found.values.size == found.count(),
    new_count <= rank,
    error.size <= 64,
    found.is_spelled(error)
  require all_lie_in(found.locators[..new_count], others_than(known.rows, error.size))
  require all_lie_in(found.locators[new_count..], known.rows)
  require all_lie_in(found.values, others_than(known.columns, width))
  claim has_rank_off(known, error, width, rank) and all_fit(error, width)

  rest = Factors { locators: found.locators[..new_count], values: found.values[..new_count] }
  extra = Factors { locators: found.locators[new_count..], values: found.values[new_count..] }
  (rows, columns) = (others_than(known.rows, error.size), others_than(known.columns, width))
  prove every i in 0..error.size { lies_in(error[i], columns) } by {
    spans.symbol_lies_in(found, columns, i)
  }

  prove every i in 0..error.size { struck_out(known, error)[i] == rest.symbol(i) } by {
    if has_bit(known.rows, i) {
      spans.other_symbol_is_zero(rest, rows, i)
      vectors.same_bits(row_off(known, i, error[i]), 0)
    } else {
      spans.other_symbol_is_zero(extra, known.rows, i)
      ranks.symbols_join(
        found.locators,
        found.values,
        new_count,
        extra.locators,
        extra.values,
        i,
        extra.count(),
      )
      ranks.symbols_join(found.locators, found.values, 0, rest.locators, rest.values, i, new_count)
      vectors.same_bits(row_off(known, i, error[i]), error[i])
    }
  }

  spans.parts_fit(rest.values, columns, width, width)
  rest_sets_the_rank(rest, known, error, width, rank)
}
