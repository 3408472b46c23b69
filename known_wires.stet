// Decodes a grid when the caller knows some of the broken wires.

part of crosswire

// What `decode_known` corrected. Where there's still a choice, each set is the one with the most
// rows.
pub data Repair {
  // A smallest set that covers every corrected bit, with as few wires as can be that are neither
  // known nor new.
  wires: Wires,
  // A smallest set that covers the corrected bits that are on no known wire.
  new_wires: Wires,
}

// Why a set of known wires can't be used with a code, whatever the grid holds.
pub type BadWires = row_outside(Int) | column_outside(Int) | too_many(count: Int, limit: Int)

BadWires is Shown {
  fn text(self) -> Text {
    match self {
      :row_outside(row) => "known row {row} is outside the grid"
      :column_outside(column) => "known column {column} is outside the grid"
      :too_many(count, limit) => "{count} wires are known, and the limit is {limit}"
    }
  }
}

// Like `decode`, but each of the `known` wires costs half as much strength as another, even if its
// bits are right. With k of them, it repairs up to (2 * strength - k) / 2 others, which is also the
// rank that `:low_rank` accepts off the known wires.
//
// With twice the strength known, little or nothing is left to check with, so any other damage is
// likely to give wrong data.
pub fn Code.decode_known(
  self,
  edit grid: [u64],
  edit data: [u64],
  known: Wires,
  accept: Accept = :few_wires,
) -> Repair fails BadWires | TooDamaged {
  require grid.size == @rows, data.size == @data_rows

  // A bad set is refused whatever the grid holds, for the first of these reasons that applies.
  claim (fails BadWires(_)) == not @can_use(known)
  claim if fails BadWires(reason) {
    match reason {
      :row_outside(row) => is_lowest_outside(known.rows, @rows, row)
      :column_outside(column) =>
        fits(known.rows, @rows) and is_lowest_outside(known.columns, @columns, column)
      :too_many(count, limit) =>
        is_inside(known, @rows, @columns) and count == known.count() and limit == 2 * @strength
    }
  }

  // Otherwise it succeeds exactly when a valid grid is within the allowance, and restores that.
  claim every stored: List<u64> {
    if @can_use(known) and @is_within_allowance(known, stored, old grid, accept) {
      succeeds and @is_same(grid, stored)
    }
  }

  claim if succeeds {
    @is_within_allowance(known, grid, old grid, accept) and @stores(data, grid)
  }

  claim if fails { grid == old grid and data == old data }
  claim @has_same_spare_bits(old grid, grid)

  claim if succeeds {
    is_best_blame(known.union(result.new_wires), result.wires, old grid, grid)
  }

  // So no corrected bit goes without a wire, and no wire is blamed without a corrected bit.
  claim if succeeds {
    explains(result.wires, old grid, grid) and each_has_a_change(result.wires, old grid, grid)
  } by {
    best_blame_has_no_idle_wire(known.union(result.new_wires), result.wires, old grid, grid)
  }

  // And only known and new wires are blamed, unless that would take a larger set.
  claim if succeeds {
    spares_other_wires(known.union(result.new_wires), result.wires, old grid, grid)
  } by {
    best_blame_spares_other_wires(known.union(result.new_wires), result.wires, old grid, grid)
  }

  claim if succeeds { is_best_addition(known, result.new_wires, old grid, grid) }
  claim if succeeds {
    result.new_wires.rows & known.rows == 0 and result.new_wires.columns & known.columns == 0
  } by {
    best_addition_is_new(known, result.new_wires, old grid, grid)
  }

  claim if succeeds and accept is :few_wires { result.new_wires.count() <= @allowance(known) }
  claim if succeeds { @has_data_bits(data, grid) }

  claim never allocates
  claim never panics
  claim terminates

  @check_known(known)
  if known == Wires {} { return @decode_unaided(edit grid, edit data, accept) }

  repair = @repair_known(edit grid, known, accept)
  @load_data(grid, edit data)
  repair
}
