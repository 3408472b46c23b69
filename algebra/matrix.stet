// A constant matrix over a field, laid out so that multiplying a vector by it takes no general
// multiplications. It keeps each row's products with the 16 elements of degree under 4, so a
// vector's item is applied with one lookup for each four bits, to four columns at once.

import ./field { Field }

// How many columns are worked on side by side. Four words fill an AVX2 register.
const lanes = 4

pub type Side = Int where 0 <= it <= 64

// The 16 multiples of one row, in one band of columns.
type Multiples = [[u64; lanes]; 16]

// The table has the first band of every row, then the second, and so on.
pub type Matrix { pub readonly rows: Side, pub readonly columns: Side, table: List<Multiples> }
  where table.size == rows * ((columns + lanes - 1) / lanes)

pub fn Matrix.new(field: Field, rows: Side, columns: Side, entry: fn(Int, Int) -> u64) -> Matrix {
  claim result.rows == rows and result.columns == columns

  var table = List.filled(rows * ((columns + lanes - 1) / lanes), [[u64(0); lanes]; 16])
  for column in 0..columns {
    lane = column % lanes
    for row in 0..rows {
      edit multiples = table[column / lanes * rows + row]
      value = entry(row, column)
      for nibble in 1..16 {
        doubled = field.times_x(multiples[nibble / 2][lane])
        multiples[nibble][lane] = if nibble % 2 == 1 { doubled ^ value } else { doubled }
      }
    }
  }

  Matrix { rows, columns, table }
}

// Sets `product` to the sum of each item of `vector` times its row. A short vector leaves out the
// last rows. An item's bits beyond the field's degree are ignored.
pub simd fn Matrix.multiply(self, field: Field, vector: [u64], edit product: [u64]) {
  require vector.size <= @rows, product.size == @columns

  // Two bands at once share the work of finding each nibble.
  bands = (@columns + lanes - 1) / lanes
  for pair in 0..bands / 2 { @multiply_bands<2>(field, vector, 2 * pair, edit product) }
  if bands % 2 == 1 { @multiply_bands<1>(field, vector, bands - 1, edit product) }
}

inline fn Matrix.multiply_bands<count>(
  self,
  field: Field,
  vector: [u64],
  first: Size,
  edit product: [u64],
) {
  require vector.size <= @rows,
    product.size == @columns,
    first + count <= (@columns + lanes - 1) / lanes

  // This is Horner's rule in x^4, from the items' highest four bits to their lowest.
  var total = [[u64(0); lanes]; count]
  for place in reverse 0..(field.degree + 3) / 4 {
    var sum = [[u64(0); lanes]; count]
    wanted = (field.mask >> (4 * place)) & 15
    for i, item in vector {
      nibble = Int((item >> (4 * place)) & wanted)
      for band in 0..count {
        for k in 0..lanes {
          sum[band][k] ^= @table[(first + band) * @rows + i][nibble][k]
        }
      }
    }

    for band in 0..count {
      for _ in 0..4 {
        for k in 0..lanes { total[band][k] = field.times_x(total[band][k]) }
      }

      for k in 0..lanes { total[band][k] ^= sum[band][k] }
    }
  }

  for band in 0..count {
    start = (first + band) * lanes
    for k in 0..lanes {
      if start + k < product.size { product[start + k] = total[band][k] }
    }
  }
}
