// How `decode` works.

part of crosswire

simd fn Code.decode_factoring(
  self,
  code: any FactoringCode,
  edit grid: [u64],
  edit data: [u64],
  accept: Accept,
) -> Wires {
  require grid.size == @rows, data.size == @data_rows
  proved require code.shape() == @shape()
  claim if succeeds {
    @is_repair(old grid, grid, result) and @allows(result, accept) and @is_loaded(grid, data)
  }

  claim if fails {
    grid == old grid and data == old data and @may_refuse(grid, accept)
  }

  claim never panics

  words.prefetch_ahead(grid)
  var error = Error {}
  diagnosis = @with_symbols(grid, word => code.diagnose(word, edit error))
  proof diagnosis_settles_it(self, grid, diagnosis, accept)
  broken = match diagnosis {
    :sound => Wires {}
    :hopeless => fail TooDamaged {}
    :correctable => match error.rank {
      1 => @repair<1>(error, edit grid, accept)
      2 => @repair<2>(error, edit grid, accept)
      3 => @repair<3>(error, edit grid, accept)
      else => @repair<4>(error, edit grid, accept)
    }
  }

  @load_data(grid, edit data)
  broken
}

simd fn Code.decode_general(
  self,
  code: Gabidulin,
  edit grid: [u64],
  edit data: [u64],
  accept: Accept,
) -> Wires {
  require grid.size == @rows, data.size == @data_rows
  proved require code.shape() == @shape()
  claim if succeeds {
    @is_repair(old grid, grid, result) and @allows(result, accept) and @is_loaded(grid, data)
  }

  claim if fails {
    grid == old grid and data == old data and @may_refuse(grid, accept)
  }

  claim never panics

  var error = [u64(0); max_side]
  diagnosis = @find_wrong_bits(code, grid, edit error)
  proof diagnosis_settles_it(self, grid, diagnosis, accept)
  broken = match diagnosis {
    :sound => Wires {}
    :hopeless => fail TooDamaged {}
    :correctable => @repair_bits(error[..@rows], edit grid, accept)
  }

  @load_data(grid, edit data)
  broken
}

// If the grid can be corrected, this leaves a word in `error` for each row.
inline fn Code.find_wrong_bits(
  self,
  code: Gabidulin,
  grid: [u64],
  edit error: [u64; max_side],
) -> Diagnosis {
  require grid.size == @rows
  proved require code.shape() == @shape()
  claim @shape().allows(@symbols(grid), result)
  claim if result is :correctable { @are_wrong_bits(error[..@rows], grid) }

  diagnosis = @with_symbols(grid, word => code.diagnose(word, edit error[..word.size]))
  spec by_symbol = error[..@shape().length]
  if diagnosis is :correctable and @is_tall() {
    by_column = error
    transpose(by_column[..@columns], edit error[..@rows])
  }

  proof if diagnosis is :correctable {
    error_has_the_wrong_bits(self, grid, by_symbol, error[..@rows])
  }

  diagnosis
}

inline fn Code.repair_bits(self, bits: [u64], edit grid: [u64], accept: Accept) -> Wires {
  require grid.size == @rows, bits.size == @rows
  proved require @are_wrong_bits(bits, grid)
  claim if succeeds {
    @is_repair(old grid, grid, result) and @allows(result, accept)
  }

  claim if fails { grid == old grid and @may_refuse(grid, accept) }

  broken = smallest_cover(bits)
  proof wrong_bits_settle_it(self, bits, grid, broken)
  if not @allows(broken, accept) { fail TooDamaged {} }
  for row in 0..@rows { grid[row] ^= bits[row] }

  prove grid == flipped(old grid, bits)
  broken
}

inline fn Code.repair<rank>(self, error: Error, edit grid: [u64], accept: Accept) -> Wires {
  spec syndrome = syndrome_of(@shape().degree, @symbols(old grid))
  require grid.size == @rows
  proved require error.rank == rank and error.is_answer(@shape(), syndrome)
  claim if succeeds {
    @is_repair(old grid, grid, result) and @allows(result, accept)
  }

  claim if fails { grid == old grid and @may_refuse(grid, accept) }

  var damage = Damage { rows: [u64(0); rank], columns: [u64(0); rank] }
  for l in 0..rank {
    (locator, value) = (error.locators[l], error.values[l])
    (damage.rows[l], damage.columns[l]) = if @is_tall() {
      (value, locator)
    } else {
      (locator, value)
    }
  }

  spec factors = @turned(error.factors())
  prove factors.locators == damage.rows
    and factors.values == damage.columns
    and @accounts_for(factors, grid)
  proof ranks.least_error_is_reduced(
    @shape().degree,
    @shape().length,
    syndrome,
    2 * @strength,
    error.factors(),
  )
  broken = damage.wires(@rows)
  proof patches_are_the_damage(damage, factors, @rows, broken)
  proof too_many_wires_are_refused(self, factors, grid, broken)
  if not @allows(broken, accept) { fail TooDamaged {} }

  damage.flip(edit grid)
  proof patches_undo_the_damage(damage, factors, old grid, grid)
  proof damage_is_repaired(self, factors, old grid, grid, broken)
  broken
}

inline fn Code.allows(self, broken: Wires, accept: Accept) -> Bool {
  accept is :low_rank or broken.count() <= @strength
}

inline fn Code.load_data(self, grid: [u64], edit data: [u64]) {
  require data.size <= grid.size
  claim @is_loaded(grid, data)

  words.copy_masked(grid, low_bits(@data_columns), edit data)
}
