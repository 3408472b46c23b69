// The terms in which the public calls make their claims. A caller's proofs can use those that are
// `pub`. No code calls any of them.

part of crosswire

// Whether each bit that differs between two grids is on one of the wires.
pub spec fn explains(broken: Wires, before: [u64], after: [u64]) -> Bool {
  before.size == after.size and every row in 0..before.size {
    every column in 0..64 {
      if has_bit(before[row], column) != has_bit(after[row], column) {
        has_bit(broken.rows, row) or has_bit(broken.columns, column)
      }
    }
  }
}

// Whether a grid meets the code's equations, as every one that `encode` writes does.
pub spec fn Code.is_valid(self, grid: [u64]) -> Bool {
  grid.size == @rows and @shape().has_codeword(@symbols(grid))
}

// Whether a grid is valid, and has this data from row 0 and column 0.
pub spec fn Code.stores(self, data: [u64], grid: [u64]) -> Bool {
  @is_valid(grid)
    and data.size == @data_rows
    and every row in 0..@data_rows { data[row] == first_bits(grid[row], @data_columns) }
}

// Whether the data has just the grid's bits in the data's rows and columns. `stores` says that too,
// but a word at a time, and this form suits a proof about single bits.
pub spec fn Code.has_data_bits(self, data: [u64], grid: [u64]) -> Bool {
  data.size == @data_rows <= grid.size and every row in 0..@data_rows {
    every column in 0..64 {
      has_bit(data[row], column) == (column < @data_columns and has_bit(grid[row], column))
    }
  }
}

// Whether two grids are the same off these wires. Bits beyond the last column don't count.
pub spec fn Code.differs_only_on(self, broken: Wires, a: [u64], b: [u64]) -> Bool {
  a.size == b.size and every row in 0..a.size {
    every column in 0..@columns {
      has_bit(a[row], column) == has_bit(b[row], column)
        or has_bit(broken.rows, row)
        or has_bit(broken.columns, column)
    }
  }
}

pub spec fn Code.is_same(self, a: [u64], b: [u64]) -> Bool { @differs_only_on(Wires {}, a, b) }

// Whether they have the same bits beyond the last column.
pub spec fn Code.has_same_spare_bits(self, a: [u64], b: [u64]) -> Bool {
  a.size == b.size and every row in 0..a.size {
    every column in @columns..64 { has_bit(a[row], column) == has_bit(b[row], column) }
  }
}

// Whether their difference has a rank of no more than the strength.
pub spec fn Code.is_near(self, stored: [u64], grid: [u64]) -> Bool {
  opaque

  any damage: Factors {
    damage.count() <= @strength and damage.separates(@columns, grid, stored)
  }
}

// Whether `stored` is valid, and `grid` is that with damage of a kind that `accept` allows.
pub spec fn Code.is_within_reach(self, stored: [u64], grid: [u64], accept: Accept) -> Bool {
  @is_valid(stored)
    and ((any broken: Wires {
      broken.count() <= @strength and @differs_only_on(broken, stored, grid)
    }) or (accept is :low_rank and @is_near(stored, grid)))
}

spec fn Code.shape(self) -> Shape {
  Shape { degree: max(@rows, @columns), length: min(@rows, @columns), strength: @strength }
}

spec fn Code.symbols(self, grid: [u64]) -> [u64] {
  if @is_tall() {
    range_list(0, @columns).map(column => column_in(grid, column, @rows))
  } else {
    grid
  }
}

pub spec fn Code.can_use(self, known: Wires) -> Bool {
  is_inside(known, @rows, @columns) and known.count() <= 2 * @strength
}

// Whether this is the mask's lowest bit from `side` up.
pub spec fn is_lowest_outside(mask: u64, side: Int, wire: Int) -> Bool {
  wire >= side and has_bit(mask, wire) and every lower in side..wire { not has_bit(mask, lower) }
}

// How many other wires may be broken, when these are known.
pub spec fn Code.allowance(self, known: Wires) -> Int { (2 * @strength - known.count()) / 2 }

// Whether `stored` is valid, and `grid` is that with any damage on the known wires, and other
// damage of a kind that `accept` allows.
pub spec fn Code.is_within_allowance(
  self,
  known: Wires,
  stored: [u64],
  grid: [u64],
  accept: Accept,
) -> Bool {
  opaque

  @is_valid(stored)
    and ((any others: Wires {
      others.count() <= @allowance(known) and @differs_only_on(known.union(others), stored, grid)
    }) or (accept is :low_rank and @is_near_off(known, stored, grid)))
}

// Whether their difference, with the known wires struck out, has a rank within the allowance.
pub spec fn Code.is_near_off(self, known: Wires, stored: [u64], grid: [u64]) -> Bool {
  has_rank_off(known, @difference(stored, grid), @columns, @allowance(known))
}

pub spec fn Code.difference(self, a: [u64], b: [u64]) -> [u64] {
  opaque

  claim result.size == a.size and all_fit(result, @columns)
  claim every row in 0..a.size { result[row] == first_bits(a[row] ^ nth(b, row), @columns) }

  range_list(0, a.size).map(row => first_bits(nth(a, row) ^ nth(b, row), @columns))
}

// Whether the known wires and the added ones cover the bits that differ, no fewer added ones would,
// and no set that's as small has another row.
pub spec fn is_best_addition(known: Wires, added: Wires, before: [u64], after: [u64]) -> Bool {
  opaque

  explains(known.union(added), before, after) and every other: Wires {
    if explains(known.union(other), before, after) { is_preferred(added, other) }
  }
}

// Whether the blamed wires cover the bits that differ, and no fewer would. Of the sets that are as
// small, none has fewer wires that aren't suspects, and none with as few has another row.
pub spec fn is_best_blame(suspects: Wires, blamed: Wires, before: [u64], after: [u64]) -> Bool {
  opaque

  explains(blamed, before, after) and every other: Wires {
    if explains(other, before, after) { blamed.is_chosen_over(other, suspects) }
  }
}

// Whether each of the wires has a bit that differs.
pub spec fn each_has_a_change(blamed: Wires, before: [u64], after: [u64]) -> Bool {
  opaque

  (every row in 0..64 {
    if has_bit(blamed.rows, row) { row < before.size and nth(before, row) != nth(after, row) }
  })
    and every column in 0..64 {
      if has_bit(blamed.columns, column) {
        any row in 0..before.size {
          has_bit(before[row], column) != has_bit(nth(after, row), column)
        }
      }
    }
}

// Whether just suspects are blamed, if a set of them that's no larger covers the bits that differ.
pub spec fn spares_other_wires(
  suspects: Wires,
  blamed: Wires,
  before: [u64],
  after: [u64],
) -> Bool {
  opaque

  every other: Wires {
    if explains(other, before, after)
        and other.count() <= blamed.count()
        and suspects.union(other) == suspects {
      suspects.union(blamed) == suspects
    }
  }
}
