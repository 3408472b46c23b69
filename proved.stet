// Laws about what a caller of `encode` and `decode` sees. They use none of the algebra's terms, so
// a mistake in those can't make them empty. The package's users can't import this file.

import ./crosswire { Accept, Code, Wires }
import ./grid/words
import ./theory/vectors { all_fit }

// Whatever happens on no more wires than the strength, the grid and the data come back.
pub fn survives_broken_wires(
  code: Code,
  data: [u64],
  broken: Wires,
  noise: [u64; 64],
  accept: Accept,
) -> Bool {
  require data.size == code.data_rows,
    broken.rows.count_ones() + broken.columns.count_ones() <= code.strength
  claim result == all_fit(data, code.data_columns)

  var stored = List.filled(code.rows, u64(0))
  code.encode(data, edit stored) catch _ { return false }

  var grid = with_noise(stored, broken, noise, code.columns)
  var read = List.filled(code.data_rows, u64(0))
  prove code.is_within_reach(stored, grid, accept)
  _ = code.decode(edit grid, edit read, accept) catch _ { return false }
  prove every row in 0..code.rows { grid[row] == stored[row] } by {
    vectors.same_bits(grid[row], stored[row])
  }

  grid == stored and read == data
}

// However bad the damage, a decode that succeeds leaves the encoding of the data that it gives.
pub fn leaves_an_encoding(code: Code, take grid: List<u64>, accept: Accept) -> Bool {
  require grid.size == code.rows
  claim result

  var data = List.filled(code.data_rows, u64(0))
  _ = code.decode(edit grid, edit data, accept) catch _ { return true }

  var encoded = List.filled(code.rows, u64(0))
  code.encode(data, edit encoded) catch _ { return false }
  prove code.is_same(encoded, grid)
  inside = words.low_bits(code.columns)
  prove every row in 0..code.rows { grid[row] & inside == encoded[row] } by {
    vectors.same_bits(grid[row] & inside, encoded[row])
  }

  grid.map(word => word & inside) == encoded
}

// A caller who doesn't choose what to accept never gets a repair on more wires than the strength.
pub fn is_cautious_by_default(code: Code, take grid: List<u64>) -> Bool {
  require grid.size == code.rows
  claim result

  var data = List.filled(code.data_rows, u64(0))
  broken = code.decode(edit grid, edit data) catch _ { return true }
  broken.rows.count_ones() + broken.columns.count_ones() <= code.strength
}

// Flips each of the grid's bits that's on a broken wire and is set in the noise.
fn with_noise(grid: [u64], broken: Wires, noise: [u64; 64], columns: crosswire.Side) -> List<u64> {
  require grid.size <= 64
  claim result.size == grid.size and every row in 0..grid.size {
    every column in 0..64 {
      (has_bit(result[row], column) != has_bit(grid[row], column))
        == (column < columns
          and has_bit(noise[row], column)
          and (has_bit(broken.rows, row) or has_bit(broken.columns, column)))
    }
  }

  inside = words.low_bits(columns)
  var noisy = List<u64>()
  for row in 0..grid.size {
    on_wires = if broken.has_row(row) { inside } else { broken.columns & inside }
    noisy.push(grid[row] ^ (noise[row] & on_wires))
  }

  noisy
}
