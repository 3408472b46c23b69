// The terms and the lemmas that carry the inner code's claims about symbols over to grids.
//
// Damage is given here by its factors, as masks of rows and masks of columns.

part of crosswire

// Turns damage to the grid into an error in its symbols, or back.
spec fn Code.turned(self, factors: Factors) -> Factors {
  if @is_tall() { factors.transposed() } else { factors }
}

// Whether the damage is within the strength in rank, and accounts for the grid's syndrome.
spec fn Code.accounts_for(self, damage: Factors, grid: [u64]) -> Bool {
  opaque

  grid.size == @rows and @shape().is_error_of(@symbols(grid), @turned(damage))
}

spec fn is_undone(damage: Factors, before: [u64], after: [u64]) -> Bool {
  before.size == after.size
    and every row in 0..before.size { after[row] == before[row] ^ damage.symbol(row) }
}

spec fn wrong_bits(damage: Factors, rows: Int) -> [u64] {
  opaque

  claim result.size == max(rows, 0) and damage.is_spelled(result)

  range_list(0, rows).map(row => damage.symbol(row))
}

// The same as `is_best_cover`, for the bits that differ between two grids.
spec fn is_best_explanation(broken: Wires, before: [u64], after: [u64]) -> Bool {
  explains(broken, before, after) and every other: Wires {
    if explains(other, before, after) { is_preferred(broken, other) }
  }
}

// What `decode` claims of the grid and the wires when it succeeds.
spec fn Code.is_repair(self, before: [u64], after: [u64], broken: Wires) -> Bool {
  @is_valid(after)
    and @has_same_spare_bits(before, after)
    and @is_near(after, before)
    and is_best_explanation(broken, before, after)
}

spec fn Code.is_loaded(self, grid: [u64], data: [u64]) -> Bool {
  @has_data_bits(data, grid)
    and every row in 0..@data_rows { data[row] == first_bits(grid[row], @data_columns) }
}

// What it claims when it fails.
spec fn Code.may_refuse(self, grid: [u64], accept: Accept) -> Bool {
  opaque

  every stored: List<u64> { not @is_within_reach(stored, grid, accept) }
}

proof fn transposing_gives_symbols(code: Code, grid: [u64], found: [u64]) {
  require code.is_tall(),
    grid.size == code.rows,
    found.size == code.columns,
    is_transposed(grid, found)
  claim found == code.symbols(grid)

  prove every c in 0..found.size { found[c] == column_in(grid, c, code.rows) } by {
    vectors.same_bits(found[c], column_in(grid, c, code.rows))
  }
}

proof fn damage_flips_its_bits(damage: Factors, width: Int, a: [u64], b: [u64]) {
  require a.size == b.size, damage.fit(a.size, width), width <= 64

  spec is_flipped = every r in 0..a.size {
    every c in 0..width {
      has_bit(a[r], c) == (has_bit(b[r], c) != has_bit(damage.symbol(r), c))
    }
  }

  claim damage.separates(width, a, b) == is_flipped

  prove every r in 0..a.size {
    (first_bits(a[r], width) == first_bits(b[r], width) ^ damage.symbol(r)) == every c in 0..width {
      has_bit(a[r], c) == (has_bit(b[r], c) != has_bit(damage.symbol(r), c))
    }
  } by {
    ranks.symbol_fits(damage.locators, damage.values, r, damage.count(), width)
    word_flips_its_bits(a[r], b[r], damage.symbol(r), width)
  }
}

proof fn word_flips_its_bits(a: u64, b: u64, flips: u64, width: Int) {
  require fits(flips, width), width <= 64

  spec is_flipped = every c in 0..width { has_bit(a, c) == (has_bit(b, c) != has_bit(flips, c)) }
  claim (first_bits(a, width) == first_bits(b, width) ^ flips) == is_flipped

  vectors.bits_of_first_bits(a, width)

  if is_flipped {
    vectors.same_bits(first_bits(a, width), first_bits(b, width) ^ flips)
  }
}

proof fn damage_is_an_error(code: Code, damage: Factors, a: [u64], b: [u64]) {
  spec m = code.shape().degree

  require a.size == code.rows, damage.separates(code.columns, a, b)

  claim code.turned(damage).separates(m, code.symbols(a), code.symbols(b))

  if code.is_tall() {
    damage_flips_its_bits(damage, code.columns, a, b)
    prove every c in 0..code.columns {
      every r in 0..m {
        has_bit(code.symbols(a)[c], r)
          == (has_bit(code.symbols(b)[c], r) != has_bit(damage.transposed().symbol(c), r))
      }
    } by {
      ranks.symbols_transpose(damage.locators, damage.values, r, c, damage.count())
    }
  }
}

proof fn only_zero_adds_nothing(a: u64, b: u64) { claim (a ^ b == b) == (a == 0) }

// Undoing some damage leaves a valid grid exactly if it accounts for the syndrome.
proof fn undoing_makes_it_valid(code: Code, damage: Factors, grid: [u64], undone: [u64]) {
  require grid.size == code.rows,
    damage.count() <= code.strength,
    damage.separates(code.columns, grid, undone)
  claim code.is_valid(undone) == code.accounts_for(damage, grid)

  (m, error) = (code.shape().degree, code.turned(damage))
  damage_is_an_error(code, damage, grid, undone)
  prove every j in 0..2 * code.strength {
    (check_sum(m, code.symbols(undone), j) == 0)
      == (error.item(m, j) == nth(syndrome_of(m, code.symbols(grid)), j))
  } by {
    ranks.error_adds_its_syndrome(m, error, code.symbols(grid), code.symbols(undone), j)
    only_zero_adds_nothing(check_sum(m, code.symbols(undone), j), error.item(m, j))
  }
}

proof fn only_one_damage_accounts(code: Code, a: Factors, b: Factors, grid: [u64]) {
  require code.accounts_for(a, grid), code.accounts_for(b, grid)
  claim a.is_like(b)

  ranks.syndrome_tells_errors_apart(
    code.shape().degree,
    code.shape().length,
    code.turned(a),
    code.turned(b),
  )
  if code.is_tall() { ranks.transposes_are_alike(a.transposed(), b.transposed()) }
}

proof fn only_one_grid_is_near(code: Code, a: [u64], b: [u64], grid: [u64]) {
  require code.is_valid(a), code.is_valid(b), code.is_near(a, grid), code.is_near(b, grid)
  claim code.is_same(a, b)

  prove every first: Factors {
    every second: Factors {
      if first.count() <= code.strength
          and first.separates(code.columns, grid, a)
          and second.count() <= code.strength
          and second.separates(code.columns, grid, b) {
        code.is_same(a, b)
      }
    }
  } by {
    undoing_makes_it_valid(code, first, grid, a)

    // Both have the grid's syndrome, so they're the same damage.
    undoing_makes_it_valid(code, second, grid, b)
    only_one_damage_accounts(code, first, second, grid)
    damage_flips_its_bits(first, code.columns, grid, a)
    damage_flips_its_bits(second, code.columns, grid, b)
  }
}

// The factors of some bits that are all on a set of wires, with a pair for each wire.
spec fn factors_on(broken: Wires, bits: [u64], width: Int) -> Factors {
  opaque

  require broken.covers(bits), bits.size <= 64, broken.count() <= 64, all_fit(bits, width)
  claim result.count() <= broken.count()
    and result.fit(bits.size, width)
    and result.is_spelled(bits)
  decreases broken.count()

  if broken.rows != 0 {
    row = broken.rows.trailing_zeros()
    others = Wires { ..broken, rows: without_bit(broken.rows, row) }
    if row >= bits.size { return factors_on(others, bits, width) }
    vectors.bits_of_unit(row, bits.size)
    return factors_on(others, bits.with_item_at(row, 0), width).with_pair(unit(row), bits[row])
  }

  if broken.columns != 0 {
    column = broken.columns.trailing_zeros()
    others = Wires { ..broken, columns: without_bit(broken.columns, column) }
    rest = bits.map(word => clear_by(word, column, unit(column)))
    prove every r in 0..bits.size {
      fits(rest[r], width)
        and (column < width or rest[r] == bits[r])
        and every c in 0..64 { has_bit(rest[r], c) == (has_bit(bits[r], c) and c != column) }
    } by {
      bit_is_cleared(bits[r], column, width)
    }

    if column >= width { return factors_on(others, rest, width) }
    rows = column_in(bits, column, bits.size)
    vectors.bits_of_unit(column, width)
    vectors.fits_by_bits(rows, bits.size)
    earlier = factors_on(others, rest, width)
    all = earlier.with_pair(rows, unit(column))
    prove every r in 0..bits.size { bits[r] == all.symbol(r) } by {
      prove earlier.symbol(r) == clear_by(bits[r], column, unit(column))
      prove has_bit(rows, r) == has_bit(bits[r], column)
    }

    return all
  }

  prove every r in 0..bits.size { bits[r] == 0 } by { vectors.same_bits(bits[r], 0) }
  Factors { locators: [], values: [] }
}

proof fn bit_is_cleared(word: u64, bit: Int, width: Int) {
  spec rest = clear_by(word, bit, unit(bit))

  require 0 <= bit < 64, fits(word, width)

  claim fits(rest, width) and (bit < width or rest == word)
  claim every c in 0..64 { has_bit(rest, c) == (has_bit(word, c) and c != bit) }

  vectors.bits_of_unit(bit, width)
  vectors.bits_of_first_bits(word, width)
  if bit < width { vectors.sum_fits(word, unit(bit), width) }
}

// Each wire adds at most 1 to the rank.
proof fn few_wires_have_low_rank(code: Code, stored: [u64], grid: [u64], accept: Accept) {
  require code.is_within_reach(stored, grid, accept)
  claim code.is_near(stored, grid)

  bits = range_list(0, grid.size).map(r => first_bits(nth(grid, r) ^ nth(stored, r), code.columns))
  prove every r in 0..grid.size {
    every c in 0..64 {
      has_bit(bits[r], c)
        == (c < code.columns and has_bit(nth(grid, r), c) != has_bit(nth(stored, r), c))
    }
  }

  prove every broken: Wires {
    if broken.count() <= code.strength and code.differs_only_on(broken, stored, grid) {
      code.is_near(stored, grid)
    }
  } by {
    damage = factors_on(broken, bits, code.columns)
    damage_flips_its_bits(damage, code.columns, grid, stored)
    prove damage.separates(code.columns, grid, stored)
  }
}

proof fn damage_is_repaired(
  code: Code,
  damage: Factors,
  before: [u64],
  after: [u64],
  broken: Wires,
) {
  require code.accounts_for(damage, before),
    is_undone(damage, before, after),
    is_best_cover(broken, wrong_bits(damage, code.rows))
  claim code.is_repair(before, after, broken)

  bits = wrong_bits(damage, code.rows)
  prove every r in 0..code.rows {
    every c in 0..64 {
      has_bit(bits[r], c) == (has_bit(before[r], c) != has_bit(after[r], c))
    }
  }

  damage_flips_its_bits(damage, code.columns, before, after)
  undoing_makes_it_valid(code, damage, before, after)
  prove every other: Wires { explains(other, before, after) == other.covers(bits) }
}

proof fn damage_is_inside(code: Code, damage: Factors, grid: [u64]) {
  require code.accounts_for(damage, grid)
  claim grid.size == code.rows
    and damage.count() <= code.strength
    and damage.fit(code.rows, code.columns)
  claim every r in 0..code.rows {
    every c in code.columns..64 { not has_bit(wrong_bits(damage, code.rows)[r], c) }
  } by {
    ranks.symbol_fits(damage.locators, damage.values, r, damage.count(), code.columns)
    vectors.bits_of_first_bits(damage.symbol(r), code.columns)
  }
}

proof fn diagnosis_settles_it(code: Code, grid: [u64], diagnosis: Diagnosis, accept: Accept) {
  require grid.size == code.rows, code.shape().allows(code.symbols(grid), diagnosis)
  claim if diagnosis is :sound { code.is_repair(grid, grid, Wires {}) }
  claim if diagnosis is :hopeless { code.may_refuse(grid, accept) }

  if diagnosis is :sound {
    prove Factors { locators: [], values: [] }.separates(code.columns, grid, grid)
  } else if diagnosis is :hopeless {
    prove every stored: List<u64> { not code.is_within_reach(stored, grid, accept) } by {
      few_wires_have_low_rank(code, stored, grid, accept)
      prove every damage: Factors {
        not (damage.count() <= code.strength and damage.separates(code.columns, grid, stored))
      } by {
        undoing_makes_it_valid(code, damage, grid, stored)
      }
    }
  }
}

proof fn too_many_wires_are_refused(code: Code, damage: Factors, grid: [u64], best: Wires) {
  require code.accounts_for(damage, grid), is_best_cover(best, wrong_bits(damage, code.rows))
  claim if best.count() > code.strength { code.may_refuse(grid, :few_wires) }

  prove every stored: List<u64> {
    if code.is_within_reach(stored, grid, :few_wires) { best.count() <= code.strength }
  } by {
    few_wires_have_low_rank(code, stored, grid, :few_wires)
    prove every real: Factors {
      every broken: Wires {
        if real.count() <= code.strength
            and real.separates(code.columns, grid, stored)
            and code.differs_only_on(broken, stored, grid) {
          best.count() <= broken.count()
        }
      }
    } by {
      undoing_makes_it_valid(code, real, grid, stored)
      only_one_damage_accounts(code, real, damage, grid)
      damage_flips_its_bits(real, code.columns, grid, stored)
      damage_is_inside(code, damage, grid)
      prove broken.covers(wrong_bits(damage, code.rows))
    }
  }
}

proof fn patches_are_the_damage<rank>(
  patches: Damage<rank>,
  damage: Factors,
  rows: Side,
  broken: Wires,
) {
  require damage == Factors { locators: patches.rows, values: patches.columns }
  require patches.is_on(broken, rows),
    patches.needs(broken.count(), rows),
    patches.has_most_rows(broken, rows)
  claim is_best_cover(broken, wrong_bits(damage, rows))

  bits = wrong_bits(damage, rows)
  prove every r in 0..rows {
    every c in 0..64 { patches.flips(r, c, rank) == has_bit(bits[r], c) }
  } by {
    flips_are_symbols(patches, r, c, rank)
  }

  prove every other: Wires { patches.is_on(other, rows) == other.covers(bits) }
}

proof fn patches_undo_the_damage<rank>(
  patches: Damage<rank>,
  damage: Factors,
  before: [u64],
  after: [u64],
) {
  require damage == Factors { locators: patches.rows, values: patches.columns },
    before.size == after.size
  require every r in 0..after.size {
    every c in 0..64 {
      has_bit(after[r], c) == (has_bit(before[r], c) != patches.flips(r, c, rank))
    }
  }

  claim every r in 0..after.size { after[r] == before[r] ^ damage.symbol(r) } by {
    prove every c in 0..64 {
      has_bit(after[r], c) == has_bit(before[r] ^ damage.symbol(r), c)
    } by {
      flips_are_symbols(patches, r, c, rank)
    }

    vectors.same_bits(after[r], before[r] ^ damage.symbol(r))
  }
}

spec fn Code.are_wrong_bits(self, bits: [u64], grid: [u64]) -> Bool {
  opaque

  any damage: Factors {
    @accounts_for(damage, grid) and bits == wrong_bits(damage, @rows)
  }
}

spec fn flipped(grid: [u64], bits: [u64]) -> [u64] {
  range_list(0, grid.size).map(r => nth(grid, r) ^ nth(bits, r))
}

proof fn error_has_the_wrong_bits(code: Code, grid: [u64], bits: [u64]) {
  spec by_symbol = code.symbols(bits)

  require grid.size == bits.size == code.rows, all_fit(bits, code.columns)
  require any found: Factors {
    code.shape().is_error_of(code.symbols(grid), found) and found.is_spelled(by_symbol)
  }

  claim code.are_wrong_bits(bits, grid)

  if code.is_tall() { transposing_turns(bits, by_symbol) }
  prove every found: Factors {
    if code.shape().is_error_of(code.symbols(grid), found) and found.is_spelled(by_symbol) {
      code.are_wrong_bits(bits, grid)
    }
  } by {
    damage = code.turned(found)
    damage_is_inside(code, damage, grid)
    prove every r in 0..bits.size { bits[r] == wrong_bits(damage, code.rows)[r] } by {
      if code.is_tall() {
        prove every c in 0..64 {
          has_bit(bits[r], c) == has_bit(wrong_bits(damage, code.rows)[r], c)
        } by {
          ranks.symbols_transpose(found.locators, found.values, c, r, found.count())
        }

        vectors.same_bits(bits[r], wrong_bits(damage, code.rows)[r])
      }
    }
  }
}

proof fn wrong_bits_settle_it(code: Code, bits: [u64], grid: [u64], broken: Wires) {
  require code.are_wrong_bits(bits, grid), is_best_cover(broken, bits), grid.size == code.rows
  claim code.is_repair(grid, flipped(grid, bits), broken)
  claim if broken.count() > code.strength { code.may_refuse(grid, :few_wires) }

  prove every damage: Factors {
    if code.accounts_for(damage, grid) and bits == wrong_bits(damage, code.rows) {
      code.is_repair(grid, flipped(grid, bits), broken)
        and (broken.count() <= code.strength or code.may_refuse(grid, :few_wires))
    }
  } by {
    damage_is_repaired(code, damage, grid, flipped(grid, bits), broken)
    too_many_wires_are_refused(code, damage, grid, broken)
  }
}

// A grid whose symbols are these, and that has no other bits.
proof fn codeword_is_stored(code: Code, data: [u64], word: [u64], grid: [u64]) {
  require code.is_tall(),
    data.size == grid.size == code.rows,
    word.size == code.columns,
    all_fit(data, code.data_columns)
  require code.shape().has_codeword(word),
    is_transposed(word, grid),
    is_transposed(data, word[..code.data_columns])
  claim code.stores(data, grid) and all_fit(grid, code.columns)

  m = code.shape().degree
  prove every c in 0..code.columns { code.symbols(grid)[c] == first_bits(word[c], m) } by {
    vectors.same_bits(code.symbols(grid)[c], first_bits(word[c], m))
  }

  prove every j in 0..2 * code.strength { check_sum(m, code.symbols(grid), j) == 0 } by {
    syndromes.same_moore_sums(m, units(), code.symbols(grid), units(), word, j, word.size)
  }

  prove every r in 0..grid.size {
    fits(grid[r], code.columns) and first_bits(grid[r], code.data_columns) == data[r]
  } by {
    vectors.bits_of_first_bits(grid[r], code.data_columns)
    vectors.bits_of_first_bits(data[r], code.data_columns)
    vectors.same_bits(first_bits(grid[r], code.data_columns), data[r])
  }
}

proof fn appended_checks_are_stored(
  code: Code,
  data: [u64],
  symbols: [u64],
  checks: Lanes,
  grid: [u64],
) {
  spec count = 2 * code.strength
  spec width = code.data_columns

  require code.is_tall(),
    count <= 8,
    data.size == grid.size == code.rows,
    symbols.size == width,
    all_fit(data, width)
  require is_transposed(data, symbols),
    are_checks(code.shape().degree, symbols, checks[..count], count)
  require is_appended(data, width, checks, grid), every k in count..8 { checks[k] == 0 }

  claim code.stores(data, grid) and all_fit(grid, code.columns)

  word = symbols + checks[..count]
  encoding.checks_make_a_codeword(
    code.shape().degree,
    code.strength,
    word,
    symbols,
    checks[..count],
  )
  prove every r in 0..grid.size {
    every c in 0..64 { has_bit(grid[r], c) == has_bit(nth(word, c), r) }
  } by {
    vectors.bits_of_first_bits(data[r], width)
  }

  codeword_is_stored(code, data, word, grid)
}

proof fn only_one_grid_stores(code: Code, data: [u64], a: [u64], b: [u64]) {
  require code.stores(data, a), code.stores(data, b)
  claim code.is_same(a, b)

  (m, first, second) = (code.shape().degree, code.symbols(a), code.symbols(b))
  prove every r in 0..code.data_rows {
    every c in 0..code.data_columns { has_bit(a[r], c) == has_bit(b[r], c) }
  } by {
    word_flips_its_bits(a[r], b[r], 0, code.data_columns)
  }

  prove every i in 0..first.size {
    (first_bits(first[i], m) == first_bits(second[i], m))
      == every k in 0..m { has_bit(first[i], k) == has_bit(second[i], k) }
  } by {
    word_flips_its_bits(first[i], second[i], 0, m)
  }

  encoding.data_fixes_the_checks(m, code.strength, first, second)
  prove every r in 0..code.rows {
    every c in 0..code.columns { has_bit(a[r], c) == has_bit(b[r], c) }
  } by {
    (i, k) = if code.is_tall() { (c, r) } else { (r, c) }
    prove has_bit(first[i], k) == has_bit(second[i], k)
  }
}
