// A constant matrix over a field, laid out so that multiplying a vector by it takes no general
// multiplications. It keeps each row's products with the 16 elements of degree under 4, so a
// vector's item is applied with one lookup for each four bits, to a band of eight columns at once.

import ../grid/words { Lanes, lanes_of }
import ./field { Field }

pub type Side = Int where 0 <= it <= 64

// The 16 multiples of one row in one band, each of which is eight words.
type Multiples = [u64; 16 * 8]

// The table has the first band of every row, then the second, and so on.
pub type Matrix { pub readonly rows: Side, pub readonly columns: Side, table: List<Multiples> }
  where table.size == rows * ((columns + 7) / 8)

pub fn Matrix.new(field: Field, rows: Side, columns: Side, entry: fn(Int, Int) -> u64) -> Matrix {
  claim result.rows == rows and result.columns == columns

  var table = List.filled(rows * ((columns + 7) / 8), [u64(0); 16 * 8])
  for column in 0..columns {
    lane = column % 8
    for row in 0..rows {
      edit multiples = table[column / 8 * rows + row]
      value = entry(row, column)
      for nibble in 1..16 {
        doubled = field.times_x(multiples[nibble / 2 * 8 + lane])
        multiples[nibble * 8 + lane] = if nibble % 2 == 1 { doubled ^ value } else { doubled }
      }
    }
  }

  Matrix { rows, columns, table }
}

// Sets `product` to the sum of each item of `vector` times its row. A short vector leaves out the
// last rows. An item's bits beyond the field's degree are ignored.
pub simd fn Matrix.multiply(self, field: Field, vector: [u64], edit product: [u64]) {
  require vector.size <= @rows, product.size == @columns

  for band in 0..(@columns + 7) / 8 {
    sums = @multiply_band(field, vector, band)
    words.copy_first(sums, edit product[8 * band..min(8 * band + 8, product.size)])
  }
}

// Returns eight items of that product, with zeros after its last. The vector's items may be for the
// rows from `first_row` on.
pub inline fn Matrix.multiply_band(
  self,
  field: Field,
  vector: [u64],
  band: Size = 0,
  first_row: Size = 0,
) -> Lanes {
  require first_row + vector.size <= @rows, 8 * band < @columns

  table = @table[band * @rows + first_row..][..vector.size]
  match field.degree {
    3..=16 => sum_multiples<32, 4, 1>(field, table, vector)
    17..=32 => sum_multiples<32, 8, 1>(field, table, vector)
    33..=48 => sum_multiples<63, 4, 3>(field, table, vector)
    64 => sum_multiples<64, 8, 2>(field, table, vector)
    else => sum_multiples<63, 4, 4>(field, table, vector)
  }
}

// Each pass over the vector sums the multiples for several places of four bits, and then shifts
// each sum to its place.
inline fn sum_multiples<bits, places, passes>(
  field: Field,
  table: [Multiples],
  vector: [u64],
) -> Lanes {
  require table.size == vector.size

  var high = [u64(0); 8], low = [u64(0); 8]
  for pass in 0..passes {
    var sums = [[u64(0); 8]; places]
    for i, multiples in table {
      item = (vector[i] & field.mask) >> (4 * places * pass)
      for place in 0..places {
        // This is 8 times the nibble, in two instructions.
        at = Int(item.rotate_right(4 * place + 61) & 0x78)
        for k in 0..8 { sums[place][k] ^= multiples[at + k] }
      }
    }

    for place in 0..places {
      shift = 4 * (places * pass + place)
      for k in 0..8 {
        high[k] ^= sums[place][k] >> (63 - shift) >> 1
        low[k] ^= sums[place][k] <<% shift
      }
    }
  }

  lanes_of(k => field.reduce<bits>(high[k], low[k]))
}
