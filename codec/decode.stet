// How `decode` works.

part of crosswire

// The two faster methods give the damage as its factors.
simd fn Code.decode_factoring(
  self,
  code: any FactoringCode,
  edit grid: [u64],
  edit data: [u64],
  accept: Accept,
) -> Wires {
  require grid.size == @rows, data.size == @data_rows
  proved require code.shape() == @shape()

  words.prefetch_ahead(grid)
  var error = Error {}
  diagnosis = @with_symbols(grid, word => code.diagnose(word, edit error))
  @finish_decode(diagnosis, edit grid, edit data, accept, (edit rows) => match error.rank {
    1 => @undo_factors<1>(error, edit rows, accept)
    2 => @undo_factors<2>(error, edit rows, accept)
    3 => @undo_factors<3>(error, edit rows, accept)
    else => @undo_factors<4>(error, edit rows, accept)
  })
}

// The general method gives it as the wrong bits of each row.
simd fn Code.decode_general(
  self,
  code: Gabidulin,
  edit grid: [u64],
  edit data: [u64],
  accept: Accept,
) -> Wires {
  require grid.size == @rows, data.size == @data_rows
  proved require code.shape() == @shape()

  var found = [u64(0); max_side]
  diagnosis =
    @find_wrong_bits(grid, edit found, (word, edit error) => code.diagnose(word, edit error))
  bits = found[..@rows]
  proof if diagnosis is :correctable { error_has_the_wrong_bits(self, grid, bits) }
  @finish_decode(diagnosis, edit grid, edit data, accept, (edit rows) => {
    @undo_bits(bits, edit rows, accept)
  })
}

// Acts on any method's diagnosis. `correct` is only called for a grid that can be corrected.
inline fn Code.finish_decode(
  self,
  diagnosis: Diagnosis,
  edit grid: [u64],
  edit data: [u64],
  accept: Accept,
  correct: fn(edit [u64]) -> Wires fails TooDamaged,
) -> Wires {
  require grid.size == @rows, data.size == @data_rows
  proved require @shape().allows(@symbols(grid), diagnosis)
  claim if succeeds {
    @is_repair(old grid, grid, result) and @allows(result, accept) and @is_loaded(grid, data)
  }

  claim if fails {
    grid == old grid and data == old data and @may_refuse(grid, accept)
  }

  proof diagnosis_settles_it(self, grid, diagnosis, accept)
  broken = match diagnosis {
    :sound => Wires {}
    :hopeless => fail TooDamaged {}
    :correctable => correct(edit grid)
  }

  @load_data(grid, edit data)
  broken
}

inline fn Code.undo_factors<rank>(self, error: Error, edit grid: [u64], accept: Accept) -> Wires {
  spec syndrome = syndrome_of(@shape().degree, @symbols(old grid))
  require grid.size == @rows
  proved require error.rank == rank and error.is_answer(@shape(), syndrome)

  damage = @damage_of<rank>(error)
  spec factors = @turned(error.factors())
  prove factors.locators == damage.rows
    and factors.values == damage.columns
    and @accounts_for(factors, grid)
  proof ranks.least_error_is_reduced(
    @shape().degree,
    @shape().length,
    syndrome,
    2 * @strength,
    error.factors(),
  )
  broken = damage.wires(@rows)
  proof patches_are_the_damage(damage, factors, @rows, broken)
  @undo(proof_only(wrong_bits(factors, @rows)), broken, edit grid, accept, (edit rows) => {
    damage.flip(edit rows)
    proof patches_undo_the_damage(damage, factors, old grid, rows)
  })
}

inline fn Code.undo_bits(self, bits: [u64], edit grid: [u64], accept: Accept) -> Wires {
  require grid.size == @rows, bits.size == @rows
  proved require @are_wrong_bits(bits, grid)

  broken = smallest_cover(bits)
  @undo(proof_only(bits), broken, edit grid, accept, (edit rows) => flip(bits, edit rows))
}

// Has `flip_bits` correct the wrong bits, unless the wires that cover them are too many to accept.
inline fn Code.undo(
  self,
  bits: ProofOnly<List<u64>>,
  broken: Wires,
  edit grid: [u64],
  accept: Accept,
  flip_bits: fn(edit [u64]),
) -> Wires {
  proved require grid.size == @rows and @are_wrong_bits(bits, grid) and is_best_cover(broken, bits)
  claim if succeeds {
    @is_repair(old grid, grid, result) and @allows(result, accept)
  }

  claim if fails { grid == old grid and @may_refuse(grid, accept) }

  proof wrong_bits_settle_it(self, bits, grid, broken)
  if not @allows(broken, accept) { fail TooDamaged {} }

  flip_bits(edit grid)
  prove grid == flipped(old grid, bits)
  broken
}

inline fn flip(bits: [u64], edit grid: [u64]) {
  require bits.size == grid.size
  claim grid == flipped(old grid, bits)

  for row in 0..grid.size { grid[row] ^= bits[row] }
}

inline fn Code.allows(self, broken: Wires, accept: Accept) -> Bool {
  accept is :low_rank or broken.count() <= @strength
}

inline fn Code.load_data(self, grid: [u64], edit data: [u64]) {
  require data.size == @data_rows, grid.size == @rows
  claim @is_loaded(grid, data)

  words.copy_masked(grid, low_bits(@data_columns), edit data)
}
