// Shows that the table of expansions is Laplace's.

part of minors

// Where each set of columns comes among those of its size.
const positions: [Count; 32] = [
  0, 0, 1, 0, 2, 1, 2, 0, 3, 3, 4, 1, 5, 2, 3, 0,
  4, 6, 7, 4, 8, 5, 6, 1, 9, 7, 8, 2, 9, 3, 4, 0,
]

spec fn run_sum(products: [u64], first: Int, count: Int) -> u64 {
  if count <= 0 {
    0
  } else {
    run_sum(products, first, count - 1) ^ nth(products, first + count - 1)
  }
}

// The column and the place of the cofactor for product p.
spec fn factors_at(rows: Int, p: Int) -> (Int, Int) {
  opaque

  require 0 <= rows <= max_rows, 0 <= p < 32

  (Int(expansions[rows].columns[p] % 8), Int(expansions[rows].cofactors[p] % 16))
}

spec fn are_products(
  m: Degree,
  products: [u64],
  row: [u64],
  before: [u64],
  rows: Int,
  count: Int,
) -> Bool {
  0 <= rows <= max_rows and every p in 0..min(count, 32) {
    nth(products, p)
      == times(m, nth(row, factors_at(rows, p).0), nth(before, factors_at(rows, p).1))
  }
}

// How many of a set's columns come before this one.
spec fn columns_before(set: ColumnSet, column: Columns) -> Int {
  (set & first_columns(column)).count_ones()
}

proof fn table_has_the_term(set: ColumnSet, column: Columns) {
  spec rows = set.count_ones()
  spec p = rows * positions[Int(set)] + columns_before(set, column)

  require 2 <= rows <= max_rows, column < 5, has_bit(set, column)

  claim 0 <= p < 32 and factors_at(rows, p) == (column, positions[Int(toggled(set, column))])
}

proof fn set_has_a_place(set: ColumnSet, columns: Columns) {
  require set <= first_columns(columns), set.count_ones() <= max_rows
  claim positions[Int(set)] < counts[columns][set.count_ones()]
}

spec fn set_at(rows: Int, k: Int, most: ColumnSet) -> ColumnSet {
  if most == 0 or (most.count_ones() == rows and positions[Int(most)] == k) {
    most
  } else {
    set_at(rows, k, most - 1)
  }
}

proof fn place_has_a_set(rows: Columns, columns: Columns, k: Count) {
  spec set = set_at(rows, k, 31)

  require 2 <= rows < columns, k < counts[columns][rows]

  claim set <= first_columns(columns) and set.count_ones() == rows and positions[Int(set)] == k
}

proof fn run_is_an_expansion(
  m: Degree,
  products: [u64],
  row: [u64],
  before: Minors,
  form: [u64],
  rows: Columns,
  columns: Columns,
  set: ColumnSet,
  done: Columns,
) {
  require 2 <= rows < columns, set.count_ones() == rows, set <= first_columns(columns)
  require are_minors(before, form, rows - 1, columns),
    are_products(m, products, row, before, rows, rows * counts[columns][rows])
  claim run_sum(products, rows * positions[Int(set)], columns_before(set, done))
    == expanded(m, form, row, set, done)
  decreases done

  if done > 0 {
    c = done - 1
    run_is_an_expansion(m, products, row, before, form, rows, columns, set, c)
    prove columns_before(set, done) == columns_before(set, c) + Int(has_bit(set, c))
    if has_bit(set, c) {
      table_has_the_term(set, c)
      set_has_a_place(set, columns)
      determinants.toggling_works(set, c, c)
      prove columns_before(set, c) < rows
      ring.commutes(m, nth(row, c), cofactor(form, set, c))
    }
  }
}

proof fn runs_are_minors(
  m: Degree,
  products: [u64],
  row: [u64],
  before: Minors,
  form: [u64],
  rows: Columns,
  columns: Columns,
  after: [u64],
) {
  require 2 <= rows < columns, are_minors(before, form, rows - 1, columns)
  require are_products(m, products, row, before, rows, rows * counts[columns][rows])
  require every k in 0..16 {
    nth(after, k) == if k < counts[columns][rows] { run_sum(products, rows * k, rows) } else { 0 }
  }

  claim are_minors(after, with_row(m, form, row), rows, columns)
  claim is_dependent(m, form, row, columns) == every k in 0..16 { nth(after, k) == 0 }

  prove every set: ColumnSet {
    if set <= first_columns(columns) {
      expanded(m, form, row, set, 5)
        == if set.count_ones() == rows { nth(after, positions[Int(set)]) } else { 0 }
    }
  } by {
    if set.count_ones() == rows {
      run_is_an_expansion(m, products, row, before, form, rows, columns, set, 5)
    } else {
      determinants.other_sizes_vanish(m, form, row, rows - 1, set)
    }
  }

  if is_dependent(m, form, row, columns) {
    prove every k in 0..counts[columns][rows] { nth(after, k) == 0 } by {
      place_has_a_set(rows, columns, k)
    }
  }
}

proof fn run_fits(m: Degree, products: [u64], first: Int, count: Int) {
  require all_fit(products, m)
  claim fits(run_sum(products, first, count), m)

  if count > 0 {
    run_fits(m, products, first, count - 1)
    vectors.sum_fits(run_sum(products, first, count - 1), nth(products, first + count - 1), m)
  }
}

pub proof fn first_minors_leave_out_one(
  minors: [u64],
  form: [u64],
  rows: Columns,
  columns: Columns,
) {
  require rows < columns, are_minors(minors, form, rows, columns)
  claim every c in 0..rows + 1 {
    nth(minors, rows - c) == cofactor(form, first_columns(rows + 1), c)
  }

  claim nth(minors, 0) == minor_at(form, first_columns(rows)) by {
    set = first_columns(rows)
    prove positions[Int(set)] == 0 and set.count_ones() == rows and set <= first_columns(columns)
  }
}

pub proof fn items_are_minors(m: Degree, minors: [u64], rows: [List<u64>], columns: Columns) {
  require rows.size > 0, all_fit(rows[0], m), every k in 0..5 { nth(minors, k) == nth(rows[0], k) }
  claim are_minors(minors, form_of(m, rows, 1), 1, columns)

  prove every set: ColumnSet {
    expanded(m, [1], rows[0], set, 5)
      == if set.count_ones() == 1 { nth(minors, positions[Int(set)]) } else { 0 }
  } by {
    if set.count_ones() == 1 {
      k = positions[Int(set)]
      prove k < 5 and every c in 0..5 {
        cofactor([1], set, c) == if c == k { 1 } else { 0 }
      }

      ring.times_one(m, nth(rows[0], k))
      prove every n in 0..6 {
        expanded(m, [1], rows[0], set, n) == if k < n { nth(minors, k) } else { 0 }
      }
    } else {
      determinants.other_sizes_vanish(m, [1], rows[0], 0, set)
    }
  }
}
