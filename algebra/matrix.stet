// A constant matrix over a field, laid out so that multiplying a vector by it takes no general
// multiplications. It keeps each row's products with the 16 elements of degree under 4, so a
// vector's item is applied with one lookup for each four bits, to four columns at once.

import ./field { Field }

// How many columns are worked on side by side. Four words fill an AVX2 register.
const lanes = 4

pub type Side = Int where 0 <= it <= 64

// The 16 multiples of one row, in one band of columns.
type Multiples = [[u64; lanes]; 16]

// The table has the first band of every row, then the second, and so on.
pub type Matrix {
  field: Field,
  pub readonly rows: Side,
  pub readonly columns: Side,
  table: List<Multiples>,
} where table.size == rows * ((columns + lanes - 1) / lanes)

pub fn Matrix.new(field: Field, rows: Side, columns: Side, entry: fn(Int, Int) -> u64) -> Matrix {
  claim result.rows == rows and result.columns == columns

  var table = List.filled(rows * ((columns + lanes - 1) / lanes), [[u64(0); lanes]; 16])
  for column in 0..columns {
    lane = column % lanes
    for row in 0..rows {
      edit multiples = table[column / lanes * rows + row]
      value = entry(row, column)
      for nibble in 1..16 {
        doubled = field.times_x(multiples[nibble / 2][lane])
        multiples[nibble][lane] = if nibble % 2 == 1 { doubled ^ value } else { doubled }
      }
    }
  }

  Matrix { field, rows, columns, table }
}

// Sets `product` to the sum of each item of `vector` times its row. A short vector leaves out the
// last rows. An item's bits beyond the field's degree are ignored.
pub simd fn Matrix.multiply(self, vector: [u64], edit product: [u64]) {
  require vector.size <= @rows, product.size == @columns

  for band in 0..(@columns + lanes - 1) / lanes {
    rows = @table[band * @rows..][..vector.size]

    // This is Horner's rule in x^4, from the items' highest four bits to their lowest.
    var total = [u64(0); lanes]
    for place in reverse 0..(@field.degree + 3) / 4 {
      var sum = [u64(0); lanes]
      wanted = (@field.mask >> (4 * place)) & 15
      for i, item in vector {
        nibble = Int((item >> (4 * place)) & wanted)
        for k in 0..lanes { sum[k] ^= rows[i][nibble][k] }
      }

      for _ in 0..4 {
        for k in 0..lanes { total[k] = @field.times_x(total[k]) }
      }

      for k in 0..lanes { total[k] ^= sum[k] }
    }

    for k in 0..min(lanes, @columns - band * lanes) { product[band * lanes + k] = total[k] }
  }
}
