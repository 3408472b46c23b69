import masks { bitmask_x64 }
import ./words { Lanes }

// Sets bit r of columns[c] to bit c of rows[r], and clears the bits beyond the last row.
pub simd fn transpose(rows: [u64], edit columns: [u64]) {
  require rows.size <= 64, columns.size <= 64

  var blocks = words.padded(rows)
  for strip in 0..(columns.size + 15) / 16 {
    // The next 16 bits of every row fit in two vectors.
    var packed = [[u64(0); 8]; 2]
    for block in 0..8 {
      for k in 0..8 {
        packed[block / 4][k] = (packed[block / 4][k] >> 16) | (blocks[block][k] <<% 48)
        blocks[block][k] >>= 16
      }
    }

    for half in 0..2 {
      var bytes = [u8(0); 64]
      for r in 0..64 {
        bytes[r] = u8.wrap(packed[r / 32][r % 8] >> (16 * (r / 8 % 4) + 8 * half))
      }

      for bit in 0..8 {
        column = 16 * strip + 8 * half + bit
        if column < columns.size {
          columns[column] = bitmask_x64(r => bytes[r] & (u8(1) << bit) != 0)
        }
      }
    }
  }
}

// Sets `result` to the rows, which are `width` bits wide, with eight more columns after those. Any
// that wouldn't fit in a word have to be 0.
pub inline fn append_columns(rows: [u64], width: Size, columns: Lanes, edit result: [u64]) {
  require rows.size <= 64, result.size == rows.size, width < 64

  // Byte r gets row r's bit of each column.
  var bytes = [u8(0); 64]
  for c in 0..8 {
    column = columns[c]
    for r in 0..64 {
      bytes[r] = if (column >> r) & 1 == 1 { bytes[r] +% (u8(1) << c) } else { bytes[r] }
    }
  }

  for r in 0..rows.size { result[r] = rows[r] | (u64(bytes[r]) <<% width) }
}
