// Finds the minors of a small matrix over a field, a row at a time, by Laplace's expansion. That
// takes more products than an elimination would, but they can all be made side by side, and there's
// no division and no choice of pivot.
//
// A matrix has up to five columns. The minors of its first r rows are listed by their sets of r
// columns, in the order of those sets' bit masks. So the first r + 1 of them each leave out one of
// the first r + 1 columns, from the last to the first, and are the weights with which those columns
// add up to 0.

part proofs/minors

import ../grid/words { Lanes, lanes_of }
import ../theory/determinants {
  ColumnSet, Columns, cofactor, expanded, first_columns, form_of, is_dependent, is_of_size,
  minor_at, toggled, with_row,
}
import ../theory/ring { Degree, times }
import ../theory/vectors { all_fit, fits, nth }
import ./field { Field }

pub const max_rows = 4

// There are at most ten, and the rest are 0.
pub type Minors = [u64; 16]

// Whether the list has a form's minors, for a matrix of this many rows and columns.
pub spec fn are_minors(minors: [u64], form: [u64], rows: Int, columns: Columns) -> Bool {
  opaque

  is_of_size(form, rows) and every set: ColumnSet {
    if set <= first_columns(columns) and set.count_ones() == rows {
      nth(minors, positions[Int(set)]) == minor_at(form, set)
    }
  }
}

// The products that expand the minors of r rows, with r of them for each minor. Product p is the
// new row's item columns[p] times the earlier minor cofactors[p]. Zeros follow the last product.
data Expansion { columns: [u64; 32] = [0; 32], cofactors: [u64; 32] = [0; 32] }

const expansions = List.filled_by(max_rows + 1, rows => Expansion.new(rows))

type Count = Int where 0 <= it <= 10

// The number of minors, by the number of columns and then of rows.
const counts: [[Count; 5]; 6] = [
  [1, 0, 0, 0, 0],
  [1, 1, 0, 0, 0],
  [1, 2, 1, 0, 0],
  [1, 3, 3, 1, 0],
  [1, 4, 6, 4, 1],
  [1, 5, 10, 10, 5],
]

fn Expansion.new(rows: Size) -> Expansion {
  var columns = List<u64>(), cofactors = List<u64>()
  for set in column_sets(rows) {
    for column in 0..=max_rows {
      cofactor = column_sets(rows - 1).find(set ^ (1 << column)) else continue
      columns.push(u64(column))
      cofactors.push(u64(cofactor))
    }
  }

  var products = Expansion {}
  for p in 0..32 {
    (products.columns[p], products.cofactors[p]) = (columns.get(p) else 0, cofactors.get(p) else 0)
  }

  products
}

fn column_sets(size: Int) -> List<Int> {
  List.filled_by(2 << max_rows, set => set).filter(set => set.count_ones() == size)
}

// The minors of a matrix of one row are its items.
pub inline fn of_row(row: Lanes) -> Minors {
  claim every k in 0..16 { result[k] == nth(row, k) }

  var minors = [u64(0); 16]
  for k in 0..8 { minors[k] = row[k] }
  minors
}

// Adds `row` to a matrix, which then has `rows` rows, and updates its minors. Returns false, and
// leaves them as they were, if they would all be 0, as the row depends on the ones before it.
pub simd fn add_row<bits>(
  field: Field,
  row: Lanes,
  rows: Int,
  columns: Int,
  edit minors: Minors,
) -> Bool {
  spec m = field.degree
  require 2 <= rows < columns <= max_rows + 1
  proved require field.suits(bits) and all_fit(row, m) and all_fit(minors, m)
  claim all_fit(minors, m) and (result or minors == old minors)
  claim every form: List<u64> {
    if are_minors(old minors, form, rows - 1, columns) {
      result != is_dependent(m, form, row, columns)
        and (not result or are_minors(minors, with_row(m, form, row), rows, columns))
    }
  }

  claim never panics

  count = counts[columns][rows]
  expansion = expansions[rows]
  before = minors
  var products = [u64(0); 32]

  // Unrolling this for each size makes a decode too long for the processor's cache of instructions.
  for block in 0..(rows * count + 7) / 8 {
    invariant all_fit(products, m) and are_products(m, products, row, before, rows, 8 * block)

    (from_row, from_minors) =
      (words.block(expansion.columns, block), words.block(expansion.cofactors, block))
    items = lanes_of(k => row[Int(from_row[k] % 8)])
    cofactors = lanes_of(k => before[Int(from_minors[k] % 16)])
    found = lanes_of(k => field.product<bits>(items[k], cofactors[k]))
    prove every p in 8 * block..8 * block + 8 {
      found[p - 8 * block]
        == times(m, nth(row, factors_at(rows, p).0), nth(before, factors_at(rows, p).1))
    } by {
      k = p - 8 * block
      prove factors_at(rows, p) == (Int(from_row[k] % 8), Int(from_minors[k] % 16))
      prove items[k] == row[Int(from_row[k] % 8)]
        and cofactors[k] == before[Int(from_minors[k] % 16)]
    }

    words.set_block(edit products, block, found)
  }

  (first, rest) = match rows {
    2 => sum_runs<2>(products, count)
    3 => sum_runs<3>(products, count)
    else => sum_runs<4>(products, count)
  }

  spec after = first + rest

  prove every k in 0..16 { fits(after[k], m) } by { run_fits(m, products, rows * k, rows) }
  is_all_zero = words.is_zero(lanes_of(k => first[k] | rest[k]))
  prove is_all_zero == every k in 0..16 { nth(after, k) == 0 }
  prove every form: List<u64> {
    if are_minors(before, form, rows - 1, columns) {
      is_all_zero == is_dependent(m, form, row, columns)
        and are_minors(after, with_row(m, form, row), rows, columns)
    }
  } by {
    runs_are_minors(m, products, row, before, form, rows, columns, after)
  }

  if is_all_zero { return false }
  words.set_block(edit minors, 0, first)
  words.set_block(edit minors, 1, rest)
  prove minors == after
  true
}

// Returns the sums of the first `count` runs of products, and then zeros.
inline fn sum_runs<run>(products: [u64; 32], count: Size) -> (Lanes, Lanes) {
  proved require run * count <= 32
  claim every k in 0..8 {
    result.0[k] == if k < count { run_sum(products, run * k, run) } else { 0 }
  }

  claim every k in 0..8 {
    result.1[k] == if 8 + k < count { run_sum(products, run * (8 + k), run) } else { 0 }
  }

  var blocks = [[u64(0); 8]; 4], sums = [[u64(0); 8]; 2]
  for block in 0..4 { blocks[block] = words.block(products, block) }
  for half in 0..2 {
    for term in 0..run {
      invariant every h in 0..2 {
        every l in 0..min(8, count - 8 * h) {
          sums[h][l] == run_sum(
            products,
            run * (8 * h + l),
            if h < half { run } else if h == half { term } else { 0 },
          )
        }
      }

      for k in 0..8 {
        invariant every l in 0..min(8, count - 8 * half) {
          sums[half][l] == run_sum(products, run * (8 * half + l), term + Int(l < k))
        }

        at = (run * (8 * half + k) + term) % 32
        sums[half][k] ^= if run * (8 * half + k + 1) <= 32 { blocks[at / 8][at % 8] } else { 0 }
      }
    }
  }

  (
    lanes_of(k => if k < count { sums[0][k] } else { 0 }),
    lanes_of(k => if 8 + k < count { sums[1][k] } else { 0 }),
  )
}
