// Damage of low rank, which is kept as its factors so that neither undoing it nor naming its wires
// has to look at each bit.

import ./wires { Wires, smallest_cover }
import ./words { lanes_of }

// Each patch flips the bits where its rows cross its columns. The masks of rows are independent,
// and so are the masks of columns.
pub data Damage<rank> { rows: [u64; rank], columns: [u64; rank] }

pub inline fn Damage.flip<rank>(self, edit grid: [u64]) {
  require grid.size <= 64

  for block in 0..grid.size / 8 {
    var lanes = words.block(grid, block)
    for patch in 0..rank {
      (rows, columns) = (u8.wrap(@rows[patch] >> (8 * block)), @columns[patch])
      lanes = lanes_of(k => if (rows >> k) & 1 == 1 { lanes[k] ^ columns } else { lanes[k] })
    }

    words.set_block(edit grid, block, lanes)
  }

  for row in grid.size / 8 * 8..grid.size {
    for patch in 0..rank {
      grid[row] ^= @columns[patch] & words.spread_bit(@rows[patch], row)
    }
  }
}

// Returns what `smallest_cover` would for the flipped bits, in a grid of `height` rows.
pub inline fn Damage.wires<rank>(self, height: Size) -> Wires {
  require height <= 64

  // No cover has fewer wires than the rank. One that has just as many can only use rows that make a
  // patch by themselves, so if there's any, there's one with all of those rows.
  separate = @separated()
  var found = Wires {}
  for patch in 0..rank {
    is_one_row = separate.rows[patch].count_ones() == 1
    found.rows |= if is_one_row { separate.rows[patch] } else { 0 }
    found.columns |= if is_one_row { 0 } else { separate.columns[patch] }
  }

  if found.count() == rank { found } else { @matched_wires(height) }
}

simd fn Damage.matched_wires<rank>(self, height: Size) -> Wires {
  require height <= 64

  var bits = [u64(0); 64]
  @flip(edit bits[..height])
  smallest_cover(bits[..height])
}

// Returns the same damage as patches that each have a row that's in no other.
inline fn Damage.separated<rank>(self) -> Damage<rank> {
  var rows = @rows, columns = @columns
  for patch in 0..rank {
    own_row = words.lowest_bit(rows[patch])
    for other in 0..rank {
      if other != patch {
        has_it = rows[other] & own_row != 0
        rows[other] ^= if has_it { rows[patch] } else { 0 }
        columns[patch] ^= if has_it { columns[other] } else { 0 }
      }
    }
  }

  Damage { rows, columns }
}
