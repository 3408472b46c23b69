// How `decode` works.

part of crosswire

// The damage that a method has found: as its factors, or as the wrong bits of each row.
type Finding = factors(read Error) | bits([u64])

spec fn Code.is_damage_of(self, finding: Finding, grid: [u64]) -> Bool {
  match finding {
    :factors(error) => error.is_answer(@shape(), syndrome_of(@shape().degree, @symbols(grid)))
    :bits(bits) => bits.size == @rows and @are_wrong_bits(bits, grid)
  }
}

simd fn Code.decode_factoring(
  self,
  code: any FactoringCode,
  edit grid: [u64],
  edit data: [u64],
  accept: Accept,
) -> Wires {
  require grid.size == @rows, data.size == @data_rows
  proved require code.shape() == @shape()
  claim never panics

  words.prefetch_ahead(grid)
  var error = Error {}
  diagnosis = @with_symbols(grid, word => code.diagnose(word, edit error))
  @finish_decode(diagnosis, :factors(error), edit grid, edit data, accept)
}

simd fn Code.decode_general(
  self,
  code: Gabidulin,
  edit grid: [u64],
  edit data: [u64],
  accept: Accept,
) -> Wires {
  require grid.size == @rows, data.size == @data_rows
  proved require code.shape() == @shape()
  claim never panics

  var bits = [u64(0); max_side]
  diagnosis = @find_wrong_bits(
    grid,
    edit bits[..@rows],
    (word, edit error) => code.diagnose(word, edit error),
  )
  proof if diagnosis is :correctable { error_has_the_wrong_bits(self, grid, bits[..@rows]) }
  @finish_decode(diagnosis, :bits(bits[..@rows]), edit grid, edit data, accept)
}

// Acts on any method's diagnosis. Its finding only counts if the grid can be corrected.
inline fn Code.finish_decode(
  self,
  diagnosis: Diagnosis,
  finding: Finding,
  edit grid: [u64],
  edit data: [u64],
  accept: Accept,
) -> Wires {
  require grid.size == @rows, data.size == @data_rows
  proved require @shape().allows(@symbols(grid), diagnosis)
  proved require diagnosis is not :correctable or @is_damage_of(finding, grid)
  claim if succeeds {
    @is_repair(old grid, grid, result) and @allows(result, accept) and @is_loaded(grid, data)
  }

  claim if fails {
    grid == old grid and data == old data and @may_refuse(grid, accept)
  }

  claim never panics

  proof diagnosis_settles_it(self, grid, diagnosis, accept)
  broken = match diagnosis {
    :sound => Wires {}
    :hopeless => fail TooDamaged {}
    :correctable => match finding {
      :bits(bits) => @undo_bits(bits, edit grid, accept)
      :factors(error) => match error.rank {
        1 => @undo_factors<1>(error, edit grid, accept)
        2 => @undo_factors<2>(error, edit grid, accept)
        3 => @undo_factors<3>(error, edit grid, accept)
        else => @undo_factors<4>(error, edit grid, accept)
      }
    }
  }

  @load_data(grid, edit data)
  broken
}

inline fn Code.undo_bits(self, bits: [u64], edit grid: [u64], accept: Accept) -> Wires {
  require grid.size == @rows, bits.size == @rows
  proved require @are_wrong_bits(bits, grid)

  broken = smallest_cover(bits)
  @check_wires(broken, accept, proof_only(bits), proof_only(grid))
  flip(bits, edit grid)
  broken
}

inline fn Code.undo_factors<rank>(self, error: Error, edit grid: [u64], accept: Accept) -> Wires {
  spec syndrome = syndrome_of(@shape().degree, @symbols(old grid))
  require grid.size == @rows
  proved require error.rank == rank and error.is_answer(@shape(), syndrome)

  damage = @damage_of<rank>(error)
  spec factors = @turned(error.factors())
  prove factors.locators == damage.rows
    and factors.values == damage.columns
    and @accounts_for(factors, grid)
  proof ranks.least_error_is_reduced(
    @shape().degree,
    @shape().length,
    syndrome,
    2 * @strength,
    error.factors(),
  )
  broken = damage.wires(@rows)
  proof patches_are_the_damage(damage, factors, @rows, broken)
  @check_wires(broken, accept, proof_only(wrong_bits(factors, @rows)), proof_only(grid))

  damage.flip(edit grid)
  proof patches_undo_the_damage(damage, factors, old grid, grid)
  prove grid == flipped(old grid, wrong_bits(factors, @rows))
  broken
}

// Fails if the wires that cover a grid's wrong bits are too many to accept.
inline fn Code.check_wires(
  self,
  broken: Wires,
  accept: Accept,
  bits: ProofOnly<List<u64>>,
  grid: ProofOnly<List<u64>>,
) {
  proved require grid.size == @rows and @are_wrong_bits(bits, grid) and is_best_cover(broken, bits)
  claim if succeeds {
    @is_repair(grid, flipped(grid, bits), broken) and @allows(broken, accept)
  }

  claim if fails { @may_refuse(grid, accept) }

  proof wrong_bits_settle_it(self, bits, grid, broken)
  if not @allows(broken, accept) { fail TooDamaged {} }
}

inline fn flip(bits: [u64], edit grid: [u64]) {
  require bits.size == grid.size
  claim grid == flipped(old grid, bits)

  for row in 0..grid.size { grid[row] ^= bits[row] }
}

inline fn Code.allows(self, broken: Wires, accept: Accept) -> Bool {
  accept is :low_rank or broken.count() <= @strength
}

inline fn Code.load_data(self, grid: [u64], edit data: [u64]) {
  require data.size == @data_rows, grid.size == @rows
  claim @is_loaded(grid, data)

  words.copy_masked(grid, low_bits(@data_columns), edit data)
}
