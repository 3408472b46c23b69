// The lemmas that carry the claims about errors with known wires over to grids.

part of crosswire

// Whether an error has the word's syndrome, and is within the allowance off the known wires.
spec fn Code.is_allowed_error(self, known: Wires, word: [u64], error: [u64]) -> Bool {
  m = @shape().degree
  error.size == word.size
    and all_fit(error, m)
    and have_same_syndrome(@shape(), word, error)
    and has_rank_off(known, error, m, @allowance(known))
}

// Just the codewords are sound. For any other word, the error is found exactly if there is one.
spec fn Code.is_diagnosis(
  self,
  known: Wires,
  word: [u64],
  diagnosis: Diagnosis,
  error: [u64],
) -> Bool {
  (diagnosis is :sound) == @shape().has_codeword(word)
    and (diagnosis is not :correctable or @is_allowed_error(known, word, error))
    and every real: List<u64> {
      if @is_allowed_error(known, word, real) and diagnosis is not :sound {
        diagnosis is :correctable and error == real
      }
    }
}

spec fn have_same_syndrome(shape: Shape, a: [u64], b: [u64]) -> Bool {
  every j in 0..2 * shape.strength {
    check_sum(shape.degree, a, j) == check_sum(shape.degree, b, j)
  }
}

// Whether these items are what's left of the word's syndrome when the error is taken from it.
spec fn is_syndrome_without(m: Degree, error: [u64], word: [u64], items: [u64]) -> Bool {
  every j in 0..items.size { items[j] == check_sum(m, word, j) ^ check_sum(m, error, j) }
}

// The part of an error that's on these columns, which has what's left of the syndrome.
spec fn part_on_columns(
  shape: Shape,
  columns: u64,
  word: [u64],
  error: [u64],
  off: [u64],
  items: [u64],
) -> [u64] {
  opaque

  require off == struck_out(Wires { columns }, error)
  require have_same_syndrome(shape, word, error),
    items.size == 2 * shape.strength,
    is_syndrome_without(shape.degree, off, word, items)

  claim result.size == error.size
    and all_lie_in(result, columns)
    and is_syndrome(shape.degree, result, items)
  claim every i in 0..error.size { error[i] == off[i] ^ result[i] }

  (m, part) = (shape.degree, flipped(error, off))
  prove every i in 0..error.size { lies_in(part[i], columns) and error[i] == off[i] ^ part[i] } by {
    prove every c in 0..64 {
      if has_bit(part[i], c) { has_bit(columns, c) }
    } by {
      vectors.bit_of_sum(error[i], off[i], c)
    }
  }

  prove every j in 0..items.size { items[j] == check_sum(m, part, j) } by {
    syndromes.check_sums_add(m, error, off, part, j)
  }

  part
}

proof fn no_wires_strike_nothing(bits: [u64]) { claim struck_out(Wires {}, bits) == bits }

proof fn known_columns_add_no_rank(
  known: Wires,
  before: [u64],
  added: [u64],
  after: [u64],
  width: Int,
  rank: Int,
) {
  require before.size == added.size == after.size,
    every i in 0..after.size { after[i] == before[i] ^ added[i] }
  require all_fit(before, width),
    has_rank_off(known, before, width, rank),
    all_lie_in(added, known.columns),
    fits(known.columns, width)
  claim all_fit(after, width) and has_rank_off(known, after, width, rank)

  spans.parts_fit(added, known.columns, width, width)
  prove every i in 0..after.size {
    fits(after[i], width) and struck_out(known, after)[i] == struck_out(known, before)[i]
  } by {
    vectors.sum_fits(before[i], added[i], width)

    vectors.same_bits(row_off(known, i, after[i]), row_off(known, i, before[i]))
  }
}

// Whether two grids are each other's transposes, with no other bits.
spec fn are_turned(a: [u64], b: [u64]) -> Bool {
  a.size <= 64 and b.size <= 64 and every r in 0..64 {
    every c in 0..64 { has_bit(nth(a, r), c) == has_bit(nth(b, c), r) }
  }
}

proof fn transposing_turns(a: [u64], b: [u64]) {
  require a.size <= 64, b.size <= 64, all_fit(a, b.size), is_transposed(a, b)
  claim are_turned(a, b)
  claim every c in 0..b.size { fits(b[c], a.size) } by { vectors.fits_by_bits(b[c], a.size) }
}

proof fn turning_keeps_the_rank(known: Wires, a: [u64], b: [u64], rank: Int) {
  require are_turned(a, b), has_rank_off(known, a, b.size, rank)
  claim has_rank_off(turned_wires(known), b, a.size, rank)

  turned = turned_wires(known)
  prove every rest: Factors {
    if rest.count() <= rank and is_rest(rest, known, a, b.size) {
      has_rank_off(turned, b, a.size, rank)
    }
  } by {
    prove every c in 0..b.size { struck_out(turned, b)[c] == rest.transposed().symbol(c) } by {
      ranks.symbol_fits(rest.values, rest.locators, c, rest.count(), a.size)
      prove every r in 0..64 {
        has_bit(row_off(turned, c, b[c]), r) == has_bit(rest.transposed().symbol(c), r)
      } by {
        ranks.symbols_transpose(rest.locators, rest.values, r, c, rest.count())
        prove has_bit(nth(a, r), c) == has_bit(nth(b, c), r)
      }

      vectors.same_bits(row_off(turned, c, b[c]), rest.transposed().symbol(c))
    }

    allowance.rest_sets_the_rank(rest.transposed(), turned, b, a.size, rank)
  }
}

// Whether flipping these bits leaves a valid grid, and they're within the allowance.
spec fn Code.are_allowed_bits(self, known: Wires, grid: [u64], bits: [u64]) -> Bool {
  bits.size == grid.size == @rows
    and all_fit(bits, @columns)
    and @is_valid(flipped(grid, bits))
    and has_rank_off(known, bits, @columns, @allowance(known))
}

proof fn flips_add_their_syndrome(code: Code, grid: [u64], bits: [u64], after: [u64]) {
  require grid.size == bits.size == after.size == code.rows
  require every r in 0..code.rows {
    every c in 0..code.columns {
      has_bit(after[r], c) == (has_bit(grid[r], c) != has_bit(bits[r], c))
    }
  }

  claim code.is_valid(after)
    == have_same_syndrome(code.shape(), code.symbols(grid), code.symbols(bits))

  (m, word, error, sum) =
    (code.shape().degree, code.symbols(grid), code.symbols(bits), code.symbols(after))
  prove every i in 0..word.size {
    first_bits(sum[i], m) == first_bits(word[i], m) ^ first_bits(error[i], m)
  } by {
    word_flips_its_bits(sum[i], word[i], first_bits(error[i], m), m)
  }

  prove every j in 0..2 * code.strength {
    (check_sum(m, sum, j) == 0) == (check_sum(m, word, j) == check_sum(m, error, j))
  } by {
    syndromes.moore_sums_add(m, units(), word, error, sum, j, word.size)
    vectors.only_equals_cancel(check_sum(m, word, j), check_sum(m, error, j))
  }
}

proof fn bits_of_flipped(grid: [u64], bits: [u64]) {
  require grid.size == bits.size
  claim every r in 0..grid.size {
    every c in 0..64 {
      has_bit(flipped(grid, bits)[r], c) == (has_bit(grid[r], c) != has_bit(bits[r], c))
    }
  }
}

proof fn allowed_bits_are_an_error(code: Code, known: Wires, grid: [u64], bits: [u64]) {
  require grid.size == bits.size == code.rows, all_fit(bits, code.columns)
  claim code.are_allowed_bits(known, grid, bits)
    == code.is_allowed_error(code.by_symbol(known), code.symbols(grid), code.symbols(bits))

  flips_add_their_syndrome(code, grid, bits, flipped(grid, bits))
  if code.is_tall() {
    (error, rank) = (code.symbols(bits), code.allowance(known))
    transposing_turns(bits, error)
    if has_rank_off(known, bits, code.columns, rank) {
      turning_keeps_the_rank(known, bits, error, rank)
    }

    if has_rank_off(turned_wires(known), error, code.rows, rank) {
      turning_keeps_the_rank(turned_wires(known), error, bits, rank)
    }
  }
}

proof fn symbols_turn_back(code: Code, error: [u64], bits: [u64]) {
  require code.is_tall(),
    error.size == code.columns,
    bits.size == code.rows,
    all_fit(error, code.rows),
    is_transposed(error, bits)
  claim error == code.symbols(bits) and all_fit(bits, code.columns)

  transposing_turns(error, bits)

  transposing_gives_symbols(code, bits, error)
}

proof fn symbols_set_the_bits(code: Code, a: [u64], b: [u64]) {
  require a.size == b.size == code.rows,
    all_fit(a, code.columns),
    all_fit(b, code.columns),
    code.symbols(a) == code.symbols(b)
  claim a == b

  if code.is_tall() {
    prove every r in 0..a.size { a[r] == b[r] } by {
      prove every c in 0..code.columns { has_bit(a[r], c) == has_bit(b[r], c) }

      vectors.same_bits(a[r], b[r])
    }
  }
}

proof fn bits_of_difference(code: Code, a: [u64], b: [u64]) {
  require a.size == b.size
  claim every r in 0..a.size {
    every c in 0..64 {
      has_bit(code.difference(a, b)[r], c)
        == (c < code.columns and has_bit(a[r], c) != has_bit(b[r], c))
    }
  }
}

proof fn others_cover_the_rest(
  code: Code,
  known: Wires,
  others: Wires,
  stored: [u64],
  grid: [u64],
) {
  require stored.size == grid.size

  spec rest = struck_out(known, code.difference(stored, grid))
  claim code.differs_only_on(known.union(others), stored, grid) == others.covers(rest)

  bits_of_difference(code, stored, grid)
}

proof fn few_others_have_low_rank(
  code: Code,
  known: Wires,
  stored: [u64],
  grid: [u64],
  accept: Accept,
) {
  require grid.size == code.rows, code.is_within_allowance(known, stored, grid, accept)
  claim code.is_valid(stored) and code.is_near_off(known, stored, grid)

  bits = code.difference(stored, grid)
  rest = struck_out(known, bits)
  prove every r in 0..rest.size { fits(rest[r], code.columns) } by {
    vectors.bits_of_first_bits(bits[r], code.columns)
    vectors.fits_by_bits(rest[r], code.columns)
  }

  prove every others: Wires {
    if others.count() <= code.allowance(known)
        and code.differs_only_on(known.union(others), stored, grid) {
      code.is_near_off(known, stored, grid)
    }
  } by {
    others_cover_the_rest(code, known, others, stored, grid)
    allowance.rest_sets_the_rank(
      factors_on(others, rest, code.columns),
      known,
      bits,
      code.columns,
      code.allowance(known),
    )
  }
}

proof fn damage_is_allowed(code: Code, known: Wires, stored: [u64], grid: [u64], accept: Accept) {
  require grid.size == code.rows, code.is_within_allowance(known, stored, grid, accept)
  claim stored.size == grid.size
    and code.are_allowed_bits(known, grid, code.difference(stored, grid))

  few_others_have_low_rank(code, known, stored, grid, accept)
  flips_add_their_syndrome(code, grid, code.difference(stored, grid), stored)
  flips_add_their_syndrome(
    code,
    grid,
    code.difference(stored, grid),
    flipped(grid, code.difference(stored, grid)),
  )
}

// What `decode_known` claims of the grid and the two sets when it succeeds.
spec fn Code.is_known_repair(
  self,
  known: Wires,
  before: [u64],
  after: [u64],
  repair: Repair,
  accept: Accept,
) -> Bool {
  @is_valid(after)
    and @has_same_spare_bits(before, after)
    and @is_within_allowance(known, after, before, accept)
    and @is_only_answer(known, after, before, accept)
    and is_best_blame(known.union(repair.new_wires), repair.wires, before, after)
    and is_best_addition(known, repair.new_wires, before, after)
    and (accept is :low_rank or repair.new_wires.count() <= @allowance(known))
}

spec fn Code.is_only_answer(
  self,
  known: Wires,
  answer: [u64],
  grid: [u64],
  accept: Accept,
) -> Bool {
  opaque

  every stored: List<u64> {
    if @is_within_allowance(known, stored, grid, accept) { @is_same(answer, stored) }
  }
}

// What it claims when the grid is too damaged.
spec fn Code.has_no_answer(self, known: Wires, grid: [u64], accept: Accept) -> Bool {
  opaque

  every stored: List<u64> { not @is_within_allowance(known, stored, grid, accept) }
}

spec fn Code.are_only_bits(self, known: Wires, grid: [u64], bits: [u64]) -> Bool {
  opaque

  every real: List<u64> {
    if @are_allowed_bits(known, grid, real) { bits == real }
  }
}

proof fn best_cover_is_best_addition(known: Wires, added: Wires, grid: [u64], bits: [u64]) {
  require grid.size == bits.size, is_best_cover(added, struck_out(known, bits))
  claim is_best_addition(known, added, grid, flipped(grid, bits))

  (after, rest) = (flipped(grid, bits), struck_out(known, bits))
  prove every r in 0..grid.size {
    every c in 0..64 {
      has_bit(rest[r], c)
        == (has_bit(grid[r], c) != has_bit(after[r], c)
          and not has_bit(known.rows, r)
          and not has_bit(known.columns, c))
    }
  }

  prove every other: Wires {
    explains(known.union(other), grid, after) == other.covers(rest)
  }
}

proof fn favored_cover_is_best_blame(suspects: Wires, blamed: Wires, grid: [u64], bits: [u64]) {
  require grid.size == bits.size,
    blamed.covers(bits),
    every other: Wires {
      if other.covers(bits) { blamed.is_chosen_over(other, suspects) }
    }

  claim is_best_blame(suspects, blamed, grid, flipped(grid, bits))

  bits_of_flipped(grid, bits)
  prove every other: Wires {
    explains(other, grid, flipped(grid, bits)) == other.covers(bits)
  }
}

proof fn best_blame_has_no_idle_wire(suspects: Wires, blamed: Wires, before: [u64], after: [u64]) {
  require is_best_blame(suspects, blamed, before, after)
  claim explains(blamed, before, after) and each_has_a_change(blamed, before, after)

  prove every row in 0..64 {
    if has_bit(blamed.rows, row) { row < before.size and before[row] != after[row] }
  } by {
    prove not explains(Wires { ..blamed, rows: without_bit(blamed.rows, row) }, before, after)
  }

  prove every column in 0..64 {
    if has_bit(blamed.columns, column) {
      any row in 0..before.size {
        has_bit(before[row], column) != has_bit(nth(after, row), column)
      }
    }
  } by {
    prove not explains(
      Wires { ..blamed, columns: without_bit(blamed.columns, column) },
      before,
      after,
    )
  }
}

proof fn suspects_count_for_nothing(suspects: Wires, blamed: Wires) {
  claim (blamed.count_outside(suspects) == 0) == (suspects.union(blamed) == suspects)
}

proof fn best_blame_spares_other_wires(
  suspects: Wires,
  blamed: Wires,
  before: [u64],
  after: [u64],
) {
  require is_best_blame(suspects, blamed, before, after)
  claim spares_other_wires(suspects, blamed, before, after)

  prove every other: Wires {
    if explains(other, before, after)
        and other.count() <= blamed.count()
        and suspects.union(other) == suspects {
      suspects.union(blamed) == suspects
    }
  } by {
    // The other set has no wire outside the suspects, and the blamed one has no more than it.
    suspects_count_for_nothing(suspects, other)
    suspects_count_for_nothing(suspects, blamed)
  }
}

proof fn best_addition_is_new(known: Wires, added: Wires, before: [u64], after: [u64]) {
  require is_best_addition(known, added, before, after)
  claim added.rows & known.rows == 0 and added.columns & known.columns == 0

  unfold is_best_addition(known, added, before, after)
  prove every i in 0..64 { not (has_bit(added.rows, i) and has_bit(known.rows, i)) } by {
    prove explains(known.union(Wires { ..added, rows: without_bit(added.rows, i) }), before, after)
  }

  prove every i in 0..64 {
    not (has_bit(added.columns, i) and has_bit(known.columns, i))
  } by {
    prove explains(
      known.union(Wires { ..added, columns: without_bit(added.columns, i) }),
      before,
      after,
    )
  }
}

proof fn only_bits_settle_it(
  code: Code,
  known: Wires,
  grid: [u64],
  bits: [u64],
  added: Wires,
  accept: Accept,
) {
  require grid.size == bits.size == code.rows,
    code.are_only_bits(known, grid, bits),
    is_best_cover(added, struck_out(known, bits))
  claim code.is_only_answer(known, flipped(grid, bits), grid, accept)
  claim if added.count() > code.allowance(known) { code.has_no_answer(known, grid, :few_wires) }

  prove every stored: List<u64> {
    if code.is_within_allowance(known, stored, grid, accept) {
      code.is_same(flipped(grid, bits), stored)
    }
  } by {
    damage_is_allowed(code, known, stored, grid, accept)
    bits_of_difference(code, stored, grid)
  }

  prove every stored: List<u64> {
    if code.is_within_allowance(known, stored, grid, :few_wires) {
      added.count() <= code.allowance(known)
    }
  } by {
    prove every others: Wires {
      if code.differs_only_on(known.union(others), stored, grid) { added.count() <= others.count() }
    } by {
      others_cover_the_rest(code, known, others, stored, grid)
    }
  }
}

proof fn allowed_bits_are_an_answer(
  code: Code,
  known: Wires,
  grid: [u64],
  bits: [u64],
  added: Wires,
  accept: Accept,
) {
  require code.are_allowed_bits(known, grid, bits), is_best_cover(added, struck_out(known, bits))
  require accept is :low_rank or added.count() <= code.allowance(known)
  claim code.is_within_allowance(known, flipped(grid, bits), grid, accept)
  claim code.has_same_spare_bits(grid, flipped(grid, bits))

  after = flipped(grid, bits)
  prove every r in 0..grid.size { code.difference(after, grid)[r] == bits[r] } by {
    prove after[r] ^ grid[r] == bits[r]
  }

  prove code.difference(after, grid) == bits
  others_cover_the_rest(code, known, added, after, grid)
  unfold is_best_cover(added, struck_out(known, bits))
  prove code.has_same_spare_bits(grid, after) by {
    bits_of_flipped(grid, bits)
    bits_of_difference(code, after, grid)
  }
}

// With no known wires, the allowance is just the strength.
internal proof fn no_wires_change_nothing(code: Code, stored: [u64], grid: [u64], accept: Accept) {
  require grid.size == code.rows
  claim code.is_within_allowance(Wires {}, stored, grid, accept)
    == code.is_within_reach(stored, grid, accept)

  if stored.size == grid.size { no_wires_keep_the_rank(code, stored, grid) }
}

proof fn no_wires_keep_the_rank(code: Code, stored: [u64], grid: [u64]) {
  require stored.size == grid.size
  claim code.is_near_off(Wires {}, stored, grid) == code.is_near(stored, grid)

  (bits, width) = (code.difference(stored, grid), code.columns)
  no_wires_strike_nothing(bits)
  prove every damage: Factors {
    is_rest(damage, Wires {}, bits, width) == damage.separates(width, grid, stored)
  } by {
    prove every r in 0..grid.size {
      (bits[r] == damage.symbol(r))
        == (first_bits(grid[r], width) == first_bits(stored[r], width) ^ damage.symbol(r))
    } by {
      vectors.term_changes_sides(
        first_bits(stored[r], width),
        first_bits(grid[r], width),
        damage.symbol(r),
      )
    }
  }
}

proof fn repair_is_best_addition(before: [u64], after: [u64], broken: Wires) {
  require is_best_explanation(broken, before, after)
  claim is_best_addition(Wires {}, broken, before, after)
}

// With no known wires, all the wires are new ones, so they're all suspects.
proof fn repair_is_best_blame(before: [u64], after: [u64], broken: Wires) {
  require is_best_explanation(broken, before, after)
  claim is_best_blame(Wires {}.union(broken), broken, before, after)

  prove broken.count_outside(Wires {}.union(broken)) == 0
}

// Its parts on and off the known wires have the same syndrome and low ranks, so they cancel.
proof fn only_zero_has_no_syndrome(shape: Shape, known: Wires, error: [u64], rank: Int) {
  require shape.is_valid(),
    error.size == shape.length,
    all_fit(error, shape.degree),
    shape.has_codeword(error)
  require has_rank_off(known, error, shape.degree, rank),
    rank >= 0,
    known.count() + rank <= 2 * shape.strength
  claim every i in 0..error.size { error[i] == 0 }

  (m, off) = (shape.degree, struck_out(known, error))
  on = flipped(error, off)
  bits_of_flipped(error, off)
  prove every i in 0..on.size { fits(on[i], m) } by { vectors.fits_by_bits(on[i], m) }

  part = factors_on(known, on, m)
  prove every rest: Factors {
    if rest.count() <= rank and is_rest(rest, known, error, m) { on == off }
  } by {
    prove every j in 0..part.count() + rest.count() { part.item(m, j) == rest.item(m, j) } by {
      ranks.syndrome_of_pairs(m, part.locators, part.values, on, j, part.count())
      ranks.syndrome_of_pairs(m, rest.locators, rest.values, off, j, rest.count())
      syndromes.check_sums_add(m, error, off, on, j)
      prove check_sum(m, error, j) == 0
    }

    ranks.syndrome_tells_errors_apart(m, error.size, part, rest)
  }

  prove every i in 0..error.size { error[i] == 0 } by { only_zero_adds_nothing(error[i], off[i]) }
}

proof fn valid_grid_has_no_wrong_bits(code: Code, known: Wires, grid: [u64], bits: [u64]) {
  require code.can_use(known), code.is_valid(grid), code.are_allowed_bits(known, grid, bits)
  claim every r in 0..code.rows {
    every c in 0..code.columns { not has_bit(bits[r], c) }
  } by {
    (i, k) = if code.is_tall() { (c, r) } else { (r, c) }
    prove not has_bit(code.symbols(bits)[i], k)
  }

  allowed_bits_are_an_error(code, known, grid, bits)
  only_zero_has_no_syndrome(
    code.shape(),
    code.by_symbol(known),
    code.symbols(bits),
    code.allowance(known),
  )
}

// No other valid grid is within the allowance of a valid one.
proof fn valid_grid_is_the_answer(code: Code, known: Wires, grid: [u64], accept: Accept) {
  require code.can_use(known), code.is_valid(grid)
  claim code.is_known_repair(
    known,
    grid,
    grid,
    Repair { wires: Wires {}, new_wires: Wires {} },
    accept,
  )

  prove every stored: List<u64> {
    if code.is_within_allowance(known, stored, grid, accept) { code.is_same(grid, stored) }
  } by {
    damage_is_allowed(code, known, stored, grid, accept)
    valid_grid_has_no_wrong_bits(code, known, grid, code.difference(stored, grid))
    bits_of_difference(code, stored, grid)
  }

  prove code.differs_only_on(known.union(Wires {}), grid, grid)
}

// The best set of all has only suspects if they're its own wires, so it's also the best to blame.
internal proof fn own_wires_get_the_blame(best: Wires, blamed: Wires, before: [u64], after: [u64]) {
  require is_best_blame(Wires {}.union(best), blamed, before, after)
  require is_best_explanation(best, before, after)
  claim is_best_addition(Wires {}, blamed, before, after)

  prove best.count_outside(Wires {}.union(best)) == 0
  prove is_preferred(best, blamed) and is_preferred(blamed, best)

  repair_is_best_addition(before, after, blamed)
}

// The rule for ties leaves no choice.
internal proof fn only_one_set_is_best(best: Wires, broken: Wires, before: [u64], after: [u64]) {
  require is_best_addition(Wires {}, best, before, after),
    is_best_explanation(broken, before, after)
  claim best == broken

  prove explains(best, before, after) and explains(Wires {}.union(broken), before, after)
  prove is_preferred(best, broken) and is_preferred(broken, best)

  vectors.same_bits(best.rows, broken.rows)
  prove every c in 0..64 { has_bit(best.columns, c) == has_bit(broken.columns, c) } by {
    larger = if has_bit(best.columns, c) { best } else { broken }
    prove explains(Wires { ..larger, columns: without_bit(larger.columns, c) }, before, after)
  }
}
