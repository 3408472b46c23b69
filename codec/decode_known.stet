// How `decode_known` works.

part of crosswire

fn Code.check_known(self, known: Wires) fails BadWires {
  if lowest_outside(known.rows, @rows) is some(row) { fail :row_outside(row) }
  if lowest_outside(known.columns, @columns) is some(column) { fail :column_outside(column) }
  if known.count() > 2 * @strength { fail :too_many(known.count(), 2 * @strength) }
}

fn lowest_outside(mask: u64, side: Side) -> Int? {
  claim (result is none) == fits(mask, side)
  claim if result is some(wire) { is_lowest_outside(mask, side, wire) }

  outside = mask & ~low_bits(side)
  if outside == 0 { none } else { outside.trailing_zeros() }
}

// With no known wires, `decode` gives the answer sooner.
fn Code.decode_unaided(self, edit grid: [u64], edit data: [u64], accept: Accept) -> Repair
    fails TooDamaged {
  require grid.size == @rows, data.size == @data_rows
  claim if succeeds {
    @is_known_repair(Wires {}, old grid, grid, result, accept) and @stores(data, grid)
  }

  claim if fails {
    grid == old grid and data == old data and @has_no_answer(Wires {}, grid, accept)
  }

  prove every stored: List<u64> {
    @is_within_allowance(Wires {}, stored, grid, accept) == @is_within_reach(stored, grid, accept)
  } by {
    // This lets the claims of `decode` stand for those above.
    no_wires_change_nothing(self, stored, grid, accept)
  }

  broken = @decode(edit grid, edit data, accept)
  proof {
    repair_is_best_addition(old grid, grid, broken)
    repair_is_best_blame(old grid, grid, broken)
    prove @differs_only_on(broken, grid, old grid)
    no_wires_change_nothing(self, grid, old grid, accept)
  }

  Repair { wires: broken, new_wires: broken }
}

fn Code.repair_known(self, edit grid: [u64], known: Wires, accept: Accept) -> Repair
    fails TooDamaged {
  require grid.size == @rows
  proved require @can_use(known)
  claim if succeeds { @is_known_repair(known, old grid, grid, result, accept) }
  claim if fails { grid == old grid and @has_no_answer(known, grid, accept) }
  claim never panics

  var found = [u64(0); max_side]
  diagnosis = @find_bits_knowing(known, grid, edit found[..@rows])
  if diagnosis is :hopeless { fail TooDamaged {} }

  if diagnosis is :sound {
    proof valid_grid_is_the_answer(self, known, grid, accept)
    return Repair { wires: Wires {}, new_wires: Wires {} }
  }

  bits = found[..@rows]
  new_wires = smallest_cover_off(known, bits)
  proof only_bits_settle_it(self, known, grid, bits, new_wires, accept)
  if accept is :few_wires and known.count() + 2 * new_wires.count() > 2 * @strength {
    fail TooDamaged {}
  }

  broken = smallest_cover_favoring(known.union(new_wires), bits)
  proof {
    allowed_bits_are_an_answer(self, known, grid, bits, new_wires, accept)
    best_cover_is_best_addition(known, new_wires, grid, bits)
    favored_cover_is_best_blame(known.union(new_wires), broken, grid, bits)
  }

  flip(bits, edit grid)
  Repair { wires: broken, new_wires }
}

fn smallest_cover_off(known: Wires, bits: [u64]) -> Wires {
  require bits.size <= max_side
  claim is_best_cover(result, struck_out(known, bits))

  var rest = [u64(0); max_side]
  for row in 0..bits.size {
    rest[row] = if known.has_row(row) { 0 } else { bits[row] & ~known.columns }
  }

  prove rest[..bits.size] == struck_out(known, bits)
  smallest_cover(rest[..bits.size])
}

// If the grid can be corrected, this writes the bits that are wrong in each row.
fn Code.find_bits_knowing(self, known: Wires, grid: [u64], edit bits: [u64]) -> Diagnosis {
  require grid.size == @rows, bits.size == @rows
  proved require @can_use(known)
  claim (result is :sound) == @is_valid(grid)
  claim if result is :correctable { @are_allowed_bits(known, grid, bits) }
  claim every real: List<u64> {
    if @are_allowed_bits(known, grid, real) and result is not :sound {
      result is :correctable and bits == real
    }
  }

  claim never panics

  diagnosis = @find_wrong_bits(grid, edit bits, (word, edit error) => {
    @diagnose_knowing(@by_symbol(known), word, edit error)
  })

  // The bits are allowed exactly when their symbols are an allowed error.
  proof if diagnosis is :correctable { allowed_bits_are_an_error(self, known, grid, bits) }
  prove every real: List<u64> {
    if @are_allowed_bits(known, grid, real) and diagnosis is not :sound {
      diagnosis is :correctable and bits == real
    }
  } by {
    allowed_bits_are_an_error(self, known, grid, real)
    symbols_set_the_bits(self, bits, real)
  }

  diagnosis
}

// Looks for the one error that leaves a codeword when it's taken from `word`, and whose rank off
// the known wires is within the allowance. `error` holds it if the result is :correctable.
//
// It's `simd` only so that it isn't inlined, which would make `decode_known` take more stack.
simd fn Code.diagnose_knowing(self, known: Wires, word: [u64], edit error: [u64]) -> Diagnosis {
  spec m = @shape().degree
  require error.size == word.size <= max_side
  proved require word.size == @shape().length
    and is_inside(known, word.size, m)
    and known.count() <= 2 * @strength
  claim @is_diagnosis(known, word, result, error)
  claim never panics

  var syndrome = [u64(0); max_side]
  count = 2 * @strength
  @inner.write_syndrome(word, edit syndrome[..count])
  if is_all_zero(syndrome[..count]) { return :sound }

  if not known_solver.find_off_columns(@inner.field(), known, syndrome[..count], edit error) {
    return :hopeless
  }

  if known.columns != 0 { @add_known_columns(known, word, edit error) }
  prove every real: List<u64> {
    if @is_allowed_error(known, word, real) { error == real }
  } by {
    no_wires_strike_nothing(real)
  }

  @inner.write_syndrome_without(error, word, edit syndrome[..count])
  if is_all_zero(syndrome[..count]) { :correctable } else { :hopeless }
}

// Completes an error, given its part that's off the known columns.
fn Code.add_known_columns(self, known: Wires, word: [u64], edit error: [u64]) {
  spec m = @shape().degree
  require error.size == word.size <= max_side
  proved require word.size == @shape().length
    and known.columns != 0
    and fits(known.columns, m)
    and known.count() <= 2 * @strength
  proved require all_fit(error, m) and has_rank_off(known, error, m, @allowance(known))
  claim all_fit(error, m) and has_rank_off(known, error, m, @allowance(known))
  claim every real: List<u64> {
    if @is_allowed_error(known, word, real)
        and old error == struck_out(Wires { columns: known.columns }, real) {
      error == real
    }
  }

  var syndrome = [u64(0); max_side], added = [u64(0); max_side]
  count = 2 * @strength
  @inner.write_syndrome_without(error, word, edit syndrome[..count])
  known_solver.find_on_columns(
    @inner.field(),
    known.columns,
    syndrome[..count],
    edit added[..word.size],
  )
  for i in 0..word.size { error[i] ^= added[i] }

  proof known_columns_add_no_rank(known, old error, added[..word.size], error, m, @allowance(known))
  prove every real: List<u64> {
    if @is_allowed_error(known, word, real)
        and old error == struck_out(Wires { columns: known.columns }, real) {
      error == real
    }
  } by {
    prove added[..word.size]
      == part_on_columns(@shape(), known.columns, word, real, old error, syndrome[..count])
  }
}
