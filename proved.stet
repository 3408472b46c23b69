// Laws about what a caller of `encode` and the decodes sees. They use none of the algebra's terms,
// so a mistake in those can't make them empty. The package's users can't import this file.

import ./crosswire { Accept, Code, Wires }
import ./grid/words
import ./theory/vectors { all_fit }

// Whatever happens on no more wires than the strength, the grid and the data come back.
pub fn survives_broken_wires(
  code: Code,
  data: [u64],
  broken: Wires,
  noise: [u64; 64],
  accept: Accept,
) -> Bool {
  require data.size == code.data_rows,
    broken.rows.count_ones() + broken.columns.count_ones() <= code.strength
  claim result == all_fit(data, code.data_columns)

  var stored = List.filled(code.rows, u64(0))
  code.encode(data, edit stored) catch _ { return false }

  var grid = with_noise(stored, broken, noise, code.columns)
  var read = List.filled(code.data_rows, u64(0))
  prove code.is_within_reach(stored, grid, accept)
  _ = code.decode(edit grid, edit read, accept) catch _ { return false }
  prove every row in 0..code.rows { grid[row] == stored[row] } by {
    vectors.same_bits(grid[row], stored[row])
  }

  grid == stored and read == data
}

// However bad the damage, a decode that succeeds leaves the encoding of the data that it gives.
pub fn leaves_an_encoding(code: Code, take grid: List<u64>, accept: Accept) -> Bool {
  require grid.size == code.rows
  claim result

  var data = List.filled(code.data_rows, u64(0))
  _ = code.decode(edit grid, edit data, accept) catch _ { return true }
  is_encoding(code, data, grid)
}

// A caller who doesn't choose what to accept never gets a repair on more wires than the strength.
pub fn is_cautious_by_default(code: Code, take grid: List<u64>) -> Bool {
  require grid.size == code.rows
  claim result

  var data = List.filled(code.data_rows, u64(0))
  broken = code.decode(edit grid, edit data) catch _ { return true }
  broken.rows.count_ones() + broken.columns.count_ones() <= code.strength
}

// Whatever happens on k known wires and u others, the grid and the data come back if k + 2u is at
// most twice the strength.
pub fn survives_known_wires(
  code: Code,
  data: [u64],
  known: Wires,
  others: Wires,
  noise: [u64; 64],
  accept: Accept,
) -> Bool {
  require data.size == code.data_rows,
    known.rows.bit_width() <= code.rows,
    known.columns.bit_width() <= code.columns
  require size_of(known) + 2 * size_of(others) <= 2 * code.strength
  claim result == all_fit(data, code.data_columns)

  var stored = List.filled(code.rows, u64(0))
  code.encode(data, edit stored) catch _ { return false }

  var grid = with_noise(stored, known.union(others), noise, code.columns)
  var read = List.filled(code.data_rows, u64(0))
  proof vectors.fits_by_width(known.columns, code.columns)
  prove code.differs_only_on(known.union(others), stored, grid)
  prove code.is_within_allowance(known, stored, grid, accept)

  _ = code.decode_known(edit grid, edit read, known, accept) catch _ { return false }
  prove every row in 0..code.rows { grid[row] == stored[row] } by {
    vectors.same_bits(grid[row], stored[row])
  }

  grid == stored and read == data
}

// Whatever the set, a decode with known wires also leaves the encoding of the data that it gives.
pub fn known_wires_leave_an_encoding(
  code: Code,
  take grid: List<u64>,
  known: Wires,
  accept: Accept,
) -> Bool {
  require grid.size == code.rows
  claim result

  var data = List.filled(code.data_rows, u64(0))
  _ = code.decode_known(edit grid, edit data, known, accept) catch _ { return true }
  is_encoding(code, data, grid)
}

// By default, it never makes a repair on more new wires than the allowance.
pub fn known_wires_are_cautious_by_default(code: Code, take grid: List<u64>, known: Wires) -> Bool {
  require grid.size == code.rows
  claim result

  var data = List.filled(code.data_rows, u64(0))
  repair = code.decode_known(edit grid, edit data, known) catch _ { return true }
  size_of(known) + 2 * size_of(repair.new_wires) <= 2 * code.strength
}

// An empty set gives the answer of `decode`, with all its wires new.
pub fn empty_set_changes_nothing(code: Code, received: [u64], accept: Accept) -> Bool {
  require received.size == code.rows
  claim result

  var grid = copy received, data = List.filled(code.data_rows, u64(0))
  var same_grid = copy received, same_data = List.filled(code.data_rows, u64(0))
  broken = code.decode(edit grid, edit data, accept) catch _ {
    _ = code.decode_known(edit same_grid, edit same_data, Wires {}, accept) catch _ { return true }
    proof crosswire.no_wires_change_nothing(code, same_grid, received, accept)
    return false
  }

  prove code.differs_only_on(broken, grid, received)
  proof crosswire.no_wires_change_nothing(code, grid, received, accept)
  repair = code.decode_known(edit same_grid, edit same_data, Wires {}, accept) catch _ {
    return false
  }

  prove every row in 0..code.rows { grid[row] == same_grid[row] } by {
    vectors.same_bits(grid[row], same_grid[row])
  }

  proof crosswire.only_one_set_is_best(repair.new_wires, broken, received, grid)
  proof crosswire.own_wires_get_the_blame(broken, repair.wires, received, grid)
  proof crosswire.only_one_set_is_best(repair.wires, broken, received, grid)
  broken == repair.wires and broken == repair.new_wires and grid == same_grid and data == same_data
}

fn size_of(wires: Wires) -> Int { wires.rows.count_ones() + wires.columns.count_ones() }

fn is_encoding(code: Code, data: [u64], grid: [u64]) -> Bool {
  require grid.size == code.rows, data.size == code.data_rows
  proved require code.stores(data, grid)
  claim result

  var encoded = List.filled(code.rows, u64(0))
  code.encode(data, edit encoded) catch _ { return false }
  prove code.is_same(encoded, grid)
  inside = words.low_bits(code.columns)
  prove every row in 0..code.rows { grid[row] & inside == encoded[row] } by {
    vectors.same_bits(grid[row] & inside, encoded[row])
  }

  grid.map(word => word & inside) == encoded
}

// Flips each of the grid's bits that's on a broken wire and is set in the noise.
fn with_noise(grid: [u64], broken: Wires, noise: [u64; 64], columns: crosswire.Side) -> List<u64> {
  require grid.size <= 64
  claim result.size == grid.size and every row in 0..grid.size {
    every column in 0..64 {
      (has_bit(result[row], column) != has_bit(grid[row], column))
        == (column < columns
          and has_bit(noise[row], column)
          and (has_bit(broken.rows, row) or has_bit(broken.columns, column)))
    }
  }

  inside = words.low_bits(columns)
  var noisy = List<u64>()
  for row in 0..grid.size {
    on_wires = if broken.has_row(row) { inside } else { broken.columns & inside }
    noisy.push(grid[row] ^ (noise[row] & on_wires))
  }

  noisy
}
