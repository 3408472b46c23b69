import masks { bitmask_x64 }
import ../theory/vectors { nth }
import ./words { Lane, Lanes }

pub spec fn is_transposed(rows: [u64], columns: [u64]) -> Bool {
  every c in 0..columns.size {
    every r in 0..64 { has_bit(columns[c], r) == has_bit(nth(rows, r), c) }
  }
}

// Sets bit r of columns[c] to bit c of rows[r], and clears the bits beyond the last row.
pub simd fn transpose(rows: [u64], edit columns: [u64]) {
  require rows.size <= 64, columns.size <= 64
  claim is_transposed(rows, columns)
  claim never panics

  var blocks = words.padded(rows)
  for strip in 0..(columns.size + 15) / 16 {
    invariant strip == 4
      or every r in 0..64 { blocks[r / 8][r % 8] == nth(rows, r) >> (16 * strip) }

    packed = next_strip(edit blocks)
    for half in 0..2 {
      invariant has_columns(rows, columns, 16 * strip + 8 * half)

      var bytes = [u8(0); 64]
      for r in 0..64 {
        proof strip_has_the_byte(packed[r / 32][r % 8], r / 8 % 4, nth(rows, r), strip, half)
        bytes[r] = u8.wrap(packed[r / 32][r % 8] >> (16 * (r / 8 % 4) + 8 * half))
      }

      for bit in 0..8 {
        invariant has_columns(rows, columns, 16 * strip + 8 * half + bit)

        column = 16 * strip + 8 * half + bit
        prove every r in 0..64 {
          (bytes[r] & (u8(1) << bit) != 0) == has_bit(nth(rows, r), column)
        }

        if column < columns.size { columns[column] = bit_of_each(bytes, bit) }
      }
    }
  }
}

// Shifts the next 16 bits out of every row. They fit in two vectors.
inline fn next_strip(edit blocks: [Lanes; 8]) -> [Lanes; 2] {
  claim every r in 0..64 {
    quarter(result[r / 32][r % 8], r / 8 % 4) == (old blocks)[r / 8][r % 8] & 0xffff
      and blocks[r / 8][r % 8] == (old blocks)[r / 8][r % 8] >> 16
  }

  var packed = [[u64(0); 8]; 2]
  for block in 0..8 {
    invariant every b in 0..8 {
      every k in 0..8 {
        blocks[b][k] == if b < block { (old blocks)[b][k] >> 16 } else { (old blocks)[b][k] }
      }
    }

    invariant every b in 0..block {
      every k in 0..8 {
        quarter(packed[b / 4][k], max(b % 4, b + 4 - block)) == (old blocks)[b][k] & 0xffff
      }
    }

    shift_across(edit blocks[block], edit packed[block / 4])
  }

  packed
}

inline fn shift_across(edit block: Lanes, edit packed: Lanes) {
  claim every k in 0..8 {
    block[k] == (old block)[k] >> 16 and is_shifted_in(packed[k], (old packed)[k], (old block)[k])
  }

  for k in 0..8 {
    packed[k] = (packed[k] >> 16) | (block[k] <<% 48)
    block[k] >>= 16
  }
}

spec fn is_shifted_in(after: u64, before: u64, added: u64) -> Bool {
  every q in 0..4 {
    quarter(after, q) == if q == 3 { added & 0xffff } else { quarter(before, q + 1) }
  }
}

inline fn bit_of_each(bytes: [u8; 64], bit: Lane) -> u64 {
  claim every r in 0..64 { has_bit(result, r) == (bytes[r] & (u8(1) << bit) != 0) }

  bitmask_x64(r => bytes[r] & (u8(1) << bit) != 0)
}

spec fn has_columns(rows: [u64], columns: [u64], count: Int) -> Bool {
  every c in 0..min(count, columns.size) {
    every r in 0..64 { has_bit(columns[c], r) == has_bit(nth(rows, r), c) }
  }
}

spec fn quarter(word: u64, at: Int) -> u64 {
  opaque

  if 0 <= at < 4 { (word >> (16 * at)) & 0xffff } else { 0 }
}

spec fn is_byte_of(byte: u8, word: u64, from: Int) -> Bool {
  opaque

  every bit in 0..8 { (byte & (u8(1) << bit) != 0) == has_bit(word, from + bit) }
}

proof fn strip_has_the_byte(packed: u64, at: Int, word: u64, strip: Int, half: Int) {
  require 0 <= at < 4,
    0 <= strip < 4,
    0 <= half < 2,
    quarter(packed, at) == (word >> (16 * strip)) & 0xffff
  claim is_byte_of(u8.wrap(packed >> (16 * at + 8 * half)), word, 16 * strip + 8 * half)
}

pub spec fn is_appended(rows: [u64], width: Int, columns: [u64], longer: [u64]) -> Bool {
  every r in 0..longer.size {
    every c in 0..64 {
      has_bit(longer[r], c) == (has_bit(nth(rows, r), c) or has_bit(nth(columns, c - width), r))
    }
  }
}

// Sets `longer` to the rows, which are `width` bits wide, with eight more columns after those. Any
// that wouldn't fit in a word have to be 0.
pub inline fn append_columns(rows: [u64], width: Size, columns: Lanes, edit longer: [u64]) {
  require rows.size <= 64, longer.size == rows.size, width < 64
  claim is_appended(rows, width, columns, longer)

  // Byte r gets row r's bit of each column.
  var bytes = [u8(0); 64]
  for c in 0..8 {
    invariant every r in 0..64 { is_gathered(bytes[r], columns, r, c) }

    column = columns[c]
    for r in 0..64 {
      invariant every row in 0..64 { is_gathered(bytes[row], columns, row, c + Int(row < r)) }

      proof bit_is_added(bytes[r], c)
      bytes[r] = if (column >> r) & 1 == 1 { bytes[r] +% (u8(1) << c) } else { bytes[r] }
    }
  }

  for r in 0..rows.size {
    invariant every done in 0..r {
      every c in 0..64 {
        has_bit(longer[done], c)
          == (has_bit(rows[done], c) or has_bit(nth(columns, c - width), done))
      }
    }

    proof unfold is_gathered(bytes[r], columns, r, 8)
    longer[r] = rows[r] | (u64(bytes[r]) <<% width)
  }
}

spec fn is_gathered(byte: u8, columns: [u64], row: Int, count: Int) -> Bool {
  opaque

  every c in 0..64 {
    has_bit(byte, c) == (c < count and has_bit(nth(columns, c), row))
  }
}

proof fn bit_is_added(byte: u8, bit: Lane) {
  require not has_bit(byte, bit)
  claim every c in 0..64 {
    has_bit(byte +% u8(1 << bit), c) == (c == bit or has_bit(byte, c))
  } by bits
}
