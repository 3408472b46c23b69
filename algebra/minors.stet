// Finds the minors of a small matrix over a field, a row at a time, by Laplace's expansion. That
// takes more products than an elimination would, but they can all be made side by side, and there's
// no division and no choice of pivot.
//
// A matrix has up to five columns. The minors of its first r rows are listed by their sets of r
// columns, in the order of those sets' bit masks. So the first r + 1 of them each leave out one of
// the first r + 1 columns, from the last to the first, and are the weights with which those columns
// add up to 0.

import ../grid/words { Lanes, lanes_of, lanes_where }
import ./field { Field }

pub const max_rows = 4

// There are at most ten, and the rest are 0.
pub type Minors = [u64; 16]

// One product of an expansion: the new row's item in `column`, times an earlier minor.
data Term { column: u8, minor: u8 }

// terms[r] has r terms for each minor of r rows.
const terms = all_terms()

fn all_terms() -> [[Term; 32]; max_rows + 1] {
  var table = [[Term { column: 0, minor: 0 }; 32]; max_rows + 1]
  for rows in 1..=max_rows {
    var count = 0
    for set in column_sets(rows) {
      for column in 0..=max_rows {
        minor = column_sets(rows - 1).find(set ^ (1 << column)) else continue
        table[rows][count] = Term { column: u8(column), minor: u8(minor) }
        count += 1
      }
    }
  }

  table
}

fn column_sets(size: Int) -> List<Int> {
  List.filled_by(2 << max_rows, set => set).filter(set => set.count_ones() == size)
}

// The minors of a matrix of one row are its items.
pub inline fn of_row(row: Lanes) -> Minors {
  var minors = [u64(0); 16]
  for k in 0..8 { minors[k] = row[k] }
  minors
}

// Adds `row` to a matrix, which then has `rows` rows, and updates its minors. Returns false, and
// leaves them as they were, if they would all be 0, as the row depends on the ones before it.
pub inline fn add_row<bits>(
  field: Field,
  row: Lanes,
  rows: Int,
  columns: Int,
  edit minors: Minors,
) -> Bool {
  require 2 <= rows < columns <= max_rows + 1

  match (rows, columns) {
    (2, 3) => expand<bits, 2, 3>(field, row, edit minors)
    (2, 4) => expand<bits, 2, 6>(field, row, edit minors)
    (2, _) => expand<bits, 2, 10>(field, row, edit minors)
    (3, 4) => expand<bits, 3, 4>(field, row, edit minors)
    (3, _) => expand<bits, 3, 10>(field, row, edit minors)
    else => expand<bits, 4, 5>(field, row, edit minors)
  }
}

// `count` is the number of minors. With that and `rows` fixed, each lookup below is one shuffle.
simd fn expand<bits, rows, count>(field: Field, row: Lanes, edit minors: Minors) -> Bool {
  var products = [u64(0); 32]
  before = minors
  for block in 0..(rows * count + 7) / 8 {
    items = lanes_of(k => row[terms[rows][8 * block + k].column])
    cofactors = lanes_of(k => before[terms[rows][8 * block + k].minor])
    for k in 0..8 {
      products[8 * block + k] = field.product<bits>(items[k], cofactors[k])
    }
  }

  var sums = [u64(0); 16]
  for term in 0..rows {
    for k in 0..16 {
      sums[k] ^= if k < count { products[rows * k + term] } else { 0 }
    }
  }

  if lanes_where(k => sums[k] | sums[8 + k] != 0) == 0 { return false }
  minors = sums
  true
}
