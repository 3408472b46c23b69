// The lemmas that carry the claims about errors with known wires over to grids.

part of crosswire

spec fn sum_of(a: [u64], b: [u64], width: Int) -> [u64] {
  opaque

  claim result.size == a.size and all_fit(result, width)
  claim every i in 0..a.size { result[i] == first_bits(a[i] ^ nth(b, i), width) }

  range_list(0, a.size).map(i => first_bits(nth(a, i) ^ nth(b, i), width))
}

proof fn bits_of_difference(a: [u64], b: [u64], width: Int) {
  require a.size == b.size
  claim every r in 0..a.size {
    every c in 0..64 {
      has_bit(sum_of(a, b, width)[r], c) == (c < width and has_bit(a[r], c) != has_bit(b[r], c))
    }
  } by {
    vectors.bits_of_first_bits(a[r] ^ b[r], width)
    vectors.bit_of_sum(a[r], b[r], c)
  }
}

// Whether an error has the word's syndrome, and is within the allowance off the known wires.
spec fn Code.is_allowed_error(self, known: Wires, word: [u64], error: [u64]) -> Bool {
  m = @shape().degree
  error.size == word.size
    and all_fit(error, m)
    and have_same_syndrome(@shape(), word, error)
    and has_rank_off(known, error, m, @allowance(known))
}

// Just the codewords are sound. For any other word, the error is found exactly if there is one.
spec fn Code.is_diagnosis(
  self,
  known: Wires,
  word: [u64],
  diagnosis: Diagnosis,
  error: [u64],
) -> Bool {
  (diagnosis is :sound) == @shape().has_codeword(word)
    and (diagnosis is not :correctable or @is_allowed_error(known, word, error))
    and every real: List<u64> {
      if @is_allowed_error(known, word, real) and diagnosis is not :sound {
        diagnosis is :correctable and error == real
      }
    }
}

spec fn have_same_syndrome(shape: Shape, a: [u64], b: [u64]) -> Bool {
  every j in 0..2 * shape.strength {
    check_sum(shape.degree, a, j) == check_sum(shape.degree, b, j)
  }
}

// Whether these items are what's left of the word's syndrome when the error is taken from it.
spec fn is_syndrome_without(m: Degree, error: [u64], word: [u64], items: [u64]) -> Bool {
  every j in 0..items.size { items[j] == check_sum(m, word, j) ^ check_sum(m, error, j) }
}

// The part of an error that's on these columns, which has what's left of the syndrome.
spec fn part_on_columns(
  shape: Shape,
  columns: u64,
  word: [u64],
  error: [u64],
  off: [u64],
  items: [u64],
) -> [u64] {
  opaque

  require off == struck_out(Wires { columns }, error)
  require have_same_syndrome(shape, word, error),
    items.size == 2 * shape.strength,
    is_syndrome_without(shape.degree, off, word, items)

  claim result.size == error.size
    and all_lie_in(result, columns)
    and is_syndrome(shape.degree, result, items)
  claim every i in 0..error.size { error[i] == off[i] ^ result[i] }

  (m, part) = (shape.degree, flipped(error, off))
  prove every i in 0..error.size { lies_in(part[i], columns) and error[i] == off[i] ^ part[i] } by {
    prove every c in 0..64 {
      if has_bit(part[i], c) { has_bit(columns, c) }
    } by {
      vectors.bit_of_sum(error[i], off[i], c)
    }

    spans.lies_in_by_bits(part[i], columns)
  }

  prove every j in 0..items.size { items[j] == check_sum(m, part, j) } by {
    syndromes.check_sums_add(m, error, off, part, j)
  }

  part
}

proof fn no_wires_strike_nothing(bits: [u64]) {
  claim struck_out(Wires {}, bits) == bits

  prove every r in 0..bits.size { struck_out(Wires {}, bits)[r] == bits[r] } by {
    vectors.same_bits(row_off(Wires {}, r, bits[r]), bits[r])
  }
}

proof fn known_columns_add_no_rank(
  known: Wires,
  before: [u64],
  added: [u64],
  after: [u64],
  width: Int,
  rank: Int,
) {
  require before.size == added.size == after.size,
    every i in 0..after.size { after[i] == before[i] ^ added[i] }
  require all_fit(before, width),
    has_rank_off(known, before, width, rank),
    all_lie_in(added, known.columns),
    fits(known.columns, width)
  claim all_fit(after, width) and has_rank_off(known, after, width, rank)

  spans.parts_fit(added, known.columns, width, width)
  prove every i in 0..after.size {
    fits(after[i], width) and struck_out(known, after)[i] == struck_out(known, before)[i]
  } by {
    vectors.sum_fits(before[i], added[i], width)
    spans.lies_in_by_bits(added[i], known.columns)
    prove every c in 0..64 {
      has_bit(known.columns, c) or has_bit(after[i], c) == has_bit(before[i], c)
    } by {
      vectors.bit_of_sum(before[i], added[i], c)
    }

    vectors.same_bits(row_off(known, i, after[i]), row_off(known, i, before[i]))
  }

  prove struck_out(known, after) == struck_out(known, before)
  unfold has_rank_off(known, before, width, rank)
  unfold has_rank_off(known, after, width, rank)
}

// Whether two grids are each other's transposes, with no other bits.
spec fn are_turned(a: [u64], b: [u64]) -> Bool {
  a.size <= 64 and b.size <= 64 and every r in 0..64 {
    every c in 0..64 { has_bit(nth(a, r), c) == has_bit(nth(b, c), r) }
  }
}

proof fn transposing_turns(a: [u64], b: [u64]) {
  require a.size <= 64, b.size <= 64, all_fit(a, b.size), is_transposed(a, b)
  claim are_turned(a, b)
  claim every c in 0..b.size { fits(b[c], a.size) } by { vectors.fits_by_bits(b[c], a.size) }

  prove every r in 0..a.size {
    every c in b.size..64 { not has_bit(a[r], c) }
  } by {
    vectors.bits_of_first_bits(a[r], b.size)
  }
}

proof fn turning_keeps_the_rank(known: Wires, a: [u64], b: [u64], rank: Int) {
  require are_turned(a, b), has_rank_off(known, a, b.size, rank)
  claim has_rank_off(turned_wires(known), b, a.size, rank)

  turned = turned_wires(known)
  unfold has_rank_off(known, a, b.size, rank)
  prove every rest: Factors {
    if rest.count() <= rank and is_rest(rest, known, a, b.size) {
      has_rank_off(turned, b, a.size, rank)
    }
  } by {
    prove every c in 0..b.size { struck_out(turned, b)[c] == rest.transposed().symbol(c) } by {
      ranks.symbol_fits(rest.values, rest.locators, c, rest.count(), a.size)
      vectors.bits_of_first_bits(rest.transposed().symbol(c), a.size)
      prove every r in 0..64 {
        has_bit(row_off(turned, c, b[c]), r) == has_bit(rest.transposed().symbol(c), r)
      } by {
        ranks.symbols_transpose(rest.locators, rest.values, r, c, rest.count())
        prove has_bit(nth(a, r), c) == has_bit(nth(b, c), r)
        if r < a.size { prove rest.symbol(r) == struck_out(known, a)[r] }
      }

      vectors.same_bits(row_off(turned, c, b[c]), rest.transposed().symbol(c))
    }

    allowance.rest_sets_the_rank(rest.transposed(), turned, b, a.size, rank)
  }
}

// The known wires, as rows and columns of the grid's symbols.
spec fn Code.by_symbol(self, known: Wires) -> Wires {
  if @is_tall() { turned_wires(known) } else { known }
}

// Whether flipping these bits leaves a valid grid, and they're within the allowance.
spec fn Code.are_allowed_bits(self, known: Wires, grid: [u64], bits: [u64]) -> Bool {
  bits.size == grid.size == @rows
    and all_fit(bits, @columns)
    and @is_valid(flipped(grid, bits))
    and has_rank_off(known, bits, @columns, @allowance(known))
}

proof fn flips_add_their_syndrome(code: Code, grid: [u64], bits: [u64], after: [u64]) {
  require grid.size == bits.size == after.size == code.rows
  require every r in 0..code.rows {
    every c in 0..code.columns {
      has_bit(after[r], c) == (has_bit(grid[r], c) != has_bit(bits[r], c))
    }
  }

  claim code.is_valid(after)
    == have_same_syndrome(code.shape(), code.symbols(grid), code.symbols(bits))

  (m, word, error, sum) =
    (code.shape().degree, code.symbols(grid), code.symbols(bits), code.symbols(after))
  prove every i in 0..word.size {
    first_bits(sum[i], m) == first_bits(word[i], m) ^ first_bits(error[i], m)
  } by {
    vectors.bits_of_first_bits(error[i], m)
    word_flips_its_bits(sum[i], word[i], first_bits(error[i], m), m)
  }

  prove every j in 0..2 * code.strength {
    (check_sum(m, sum, j) == 0) == (check_sum(m, word, j) == check_sum(m, error, j))
  } by {
    syndromes.moore_sums_add(m, units(), word, error, sum, j, word.size)
    vectors.only_equals_cancel(check_sum(m, word, j), check_sum(m, error, j))
  }
}

proof fn bits_of_flipped(grid: [u64], bits: [u64]) {
  require grid.size == bits.size
  claim every r in 0..grid.size {
    every c in 0..64 {
      has_bit(flipped(grid, bits)[r], c) == (has_bit(grid[r], c) != has_bit(bits[r], c))
    }
  } by {
    vectors.bit_of_sum(grid[r], bits[r], c)
  }
}

proof fn allowed_bits_are_an_error(code: Code, known: Wires, grid: [u64], bits: [u64]) {
  require grid.size == bits.size == code.rows, all_fit(bits, code.columns)
  claim code.are_allowed_bits(known, grid, bits)
    == code.is_allowed_error(code.by_symbol(known), code.symbols(grid), code.symbols(bits))

  bits_of_flipped(grid, bits)
  flips_add_their_syndrome(code, grid, bits, flipped(grid, bits))
  if code.is_tall() {
    (error, rank) = (code.symbols(bits), code.allowance(known))
    transposing_turns(bits, error)
    if has_rank_off(known, bits, code.columns, rank) {
      turning_keeps_the_rank(known, bits, error, rank)
    }

    if has_rank_off(turned_wires(known), error, code.rows, rank) {
      turning_keeps_the_rank(turned_wires(known), error, bits, rank)
    }
  }
}

proof fn symbols_turn_back(code: Code, error: [u64], bits: [u64]) {
  require code.is_tall(),
    error.size == code.columns,
    bits.size == code.rows,
    all_fit(error, code.rows),
    is_transposed(error, bits)
  claim error == code.symbols(bits) and all_fit(bits, code.columns)

  transposing_turns(error, bits)
  prove every c in 0..error.size {
    every r in 0..64 { has_bit(error[c], r) == has_bit(nth(bits, r), c) }
  } by {
    prove has_bit(nth(error, c), r) == has_bit(nth(bits, r), c)
  }

  transposing_gives_symbols(code, bits, error)
}

proof fn symbols_set_the_bits(code: Code, a: [u64], b: [u64]) {
  require a.size == b.size == code.rows,
    all_fit(a, code.columns),
    all_fit(b, code.columns),
    code.symbols(a) == code.symbols(b)
  claim a == b

  if code.is_tall() {
    prove every r in 0..a.size { a[r] == b[r] } by {
      vectors.bits_of_first_bits(a[r], code.columns)
      vectors.bits_of_first_bits(b[r], code.columns)
      prove every c in 0..code.columns { has_bit(a[r], c) == has_bit(b[r], c) } by {
        prove has_bit(code.symbols(a)[c], r) == has_bit(code.symbols(b)[c], r)
      }

      vectors.same_bits(a[r], b[r])
    }
  }
}
