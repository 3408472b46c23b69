// The minors of a matrix of up to five columns, by Laplace's expansion.
//
// A *form* is a list that has a minor for each set of columns, at the place of that set's bit mask.
// In a binary field there are no signs.

import ./ring { Degree, times }
import ./vectors { all_fit, fits, nth }

pub type Columns = Int where 0 <= it <= 5
pub type ColumnSet = u64 where it < 32

pub spec fn first_columns(count: Columns) -> ColumnSet { u64((1 << count) - 1) }

pub spec fn toggled(set: ColumnSet, column: Int) -> ColumnSet {
  opaque

  if 0 <= column < 5 { set ^ (u64(1) << column) } else { set }
}

pub spec fn minor_at(form: [u64], set: ColumnSet) -> u64 { nth(form, Int(set)) }

// The minor that leaves this column out of the set, or 0 if the set doesn't have it.
pub spec fn cofactor(form: [u64], set: ColumnSet, column: Int) -> u64 {
  if has_bit(set, column) { minor_at(form, toggled(set, column)) } else { 0 }
}

// The first `count` terms of a minor's expansion along a new row.
pub spec fn expanded(m: Degree, form: [u64], row: [u64], set: ColumnSet, count: Int) -> u64 {
  claim fits(result, m)

  if count <= 0 { return 0 }
  expanded(m, form, row, set, count - 1)
    ^ times(m, cofactor(form, set, count - 1), nth(row, count - 1))
}

pub spec fn with_row(m: Degree, form: [u64], row: [u64]) -> [u64] {
  opaque

  claim result.size == 32 and all_fit(result, m)
  claim every set: ColumnSet { minor_at(result, set) == expanded(m, form, row, set, 5) }

  range_list(0, 32).map(set => if 0 <= set < 32 { expanded(m, form, row, u64(set), 5) } else { 0 })
}

// The minors of the first `count` rows.
pub spec fn form_of(m: Degree, rows: [List<u64>], count: Int) -> [u64] {
  require count <= rows.size
  claim result.size <= 32 and all_fit(result, m)

  prove fits(1, m)

  if count <= 0 { [1] } else { with_row(m, form_of(m, rows, count - 1), rows[count - 1]) }
}

// Whether a new row would make every minor of the first columns 0.
pub spec fn is_dependent(m: Degree, form: [u64], row: [u64], columns: Columns) -> Bool {
  opaque

  every set: ColumnSet {
    if set <= first_columns(columns) { expanded(m, form, row, set, 5) == 0 }
  }
}

pub spec fn cofactors_of(form: [u64], set: ColumnSet) -> [u64] {
  opaque

  claim result.size == 5 and every c in 0..5 { result[c] == cofactor(form, set, c) }

  range_list(0, 5).map(c => cofactor(form, set, c))
}

// The sum of the first `count` items of a row, each times its weight.
pub spec fn weighted_sum(m: Degree, weights: [u64], row: [u64], count: Int) -> u64 {
  if count <= 0 { return 0 }
  weighted_sum(m, weights, row, count - 1) ^ times(m, nth(weights, count - 1), nth(row, count - 1))
}

// Whether the weights aren't all 0, and cancel the columns of a square matrix.
pub spec fn are_canceling(m: Degree, weights: [u64], rows: [List<u64>], size: Int) -> Bool {
  size <= rows.size
    and all_fit(weights, m)
    and (any c in 0..size { nth(weights, c) != 0 })
    and every a in 0..size { weighted_sum(m, weights, rows[a], size) == 0 }
}

pub proof fn toggling_works(set: ColumnSet, a: Int, b: Int) {
  require 0 <= a < 5, 0 <= b < 5
  claim toggled(toggled(set, a), b) == toggled(toggled(set, b), a)
    and toggled(toggled(set, a), a) == set
  claim has_bit(toggled(set, a), b) == (has_bit(set, b) != (a == b))
  claim toggled(set, a).count_ones() == set.count_ones() + if has_bit(set, a) { -1 } else { 1 }
  claim if has_bit(set, a) { toggled(set, a) < set }
}

pub proof fn expansion_is_weighted(
  m: Degree,
  form: [u64],
  row: [u64],
  set: ColumnSet,
  weights: [u64],
  columns: Columns,
  count: Int,
) {
  require set <= first_columns(columns),
    every c in 0..columns { nth(weights, c) == cofactor(form, set, c) }
  claim expanded(m, form, row, set, count) == weighted_sum(m, weights, row, min(count, columns))

  if count > 0 {
    expansion_is_weighted(m, form, row, set, weights, columns, count - 1)
    prove count <= columns or not has_bit(set, count - 1)
  }
}

// Part of the expansion along two new rows, with the first `q` items of `u` and the first `p` of
// `v`.
spec fn twice_expanded(
  m: Degree,
  form: [u64],
  u: [u64],
  v: [u64],
  set: ColumnSet,
  p: Int,
  q: Int,
) -> u64 {
  decreases p

  if p <= 0 { return 0 }
  twice_expanded(m, form, u, v, set, p - 1, q) ^ crossed(m, form, u, v, set, p - 1, q)
}

spec fn crossed(m: Degree, form: [u64], u: [u64], v: [u64], set: ColumnSet, c: Int, q: Int) -> u64 {
  if has_bit(set, c) {
    times(m, expanded(m, form, u, toggled(set, c), q), nth(v, c))
  } else {
    0
  }
}

proof fn one_more_column(
  m: Degree,
  form: [u64],
  u: [u64],
  v: [u64],
  set: ColumnSet,
  p: Int,
  q: Int,
) {
  require p <= 5, 0 <= q < 5
  claim twice_expanded(m, form, u, v, set, p, q + 1)
    == twice_expanded(m, form, u, v, set, p, q) ^ crossed(m, form, v, u, set, q, p)
  claim twice_expanded(m, form, u, v, set, p, 0) == 0

  if p > 0 {
    c = p - 1
    one_more_column(m, form, u, v, set, c, q)
    toggling_works(set, c, q)
    toggling_works(set, q, c)
    minor = if has_bit(set, c) { cofactor(form, toggled(set, c), q) } else { 0 }
    term = times(m, times(m, minor, nth(u, q)), nth(v, c))
    prove crossed(m, form, u, v, set, c, q + 1) == crossed(m, form, u, v, set, c, q) ^ term by {
      ring.distributes(
        m,
        nth(v, c),
        expanded(m, form, u, toggled(set, c), q),
        times(m, minor, nth(u, q)),
      )
    }

    prove crossed(m, form, v, u, set, q, p) == crossed(m, form, v, u, set, q, c) ^ term by {
      prove minor == if has_bit(set, q) { cofactor(form, toggled(set, q), c) } else { 0 }
      ring.distributes(
        m,
        nth(u, q),
        expanded(m, form, v, toggled(set, q), c),
        times(m, minor, nth(v, c)),
      )
      ring.swaps(m, minor, nth(u, q), nth(v, c))
    }

    vectors.sums_regroup(
      twice_expanded(m, form, u, v, set, c, q),
      crossed(m, form, v, u, set, q, c),
      crossed(m, form, u, v, set, c, q),
      term,
    )
  }
}

proof fn expansions_swap(
  m: Degree,
  form: [u64],
  u: [u64],
  v: [u64],
  set: ColumnSet,
  p: Int,
  q: Int,
) {
  require 0 <= p <= 5, 0 <= q <= 5
  claim twice_expanded(m, form, u, v, set, p, q) == twice_expanded(m, form, v, u, set, q, p)
  decreases q

  one_more_column(m, form, u, v, set, p, max(q - 1, 0))
  if q > 0 { expansions_swap(m, form, u, v, set, p, q - 1) }
}

proof fn repeated_row_cancels(m: Degree, form: [u64], u: [u64], set: ColumnSet, count: Int) {
  require 0 <= count <= 5
  claim twice_expanded(m, form, u, u, set, count, count) == 0

  if count > 0 {
    c = count - 1
    repeated_row_cancels(m, form, u, set, c)
    one_more_column(m, form, u, u, set, c, c)
    toggling_works(set, c, c)
    prove crossed(m, form, u, u, set, c, count) == crossed(m, form, u, u, set, c, c)
  }
}

proof fn expands_twice(m: Degree, form: [u64], u: [u64], v: [u64], set: ColumnSet, count: Int) {
  claim expanded(m, with_row(m, form, u), v, set, count)
    == twice_expanded(m, form, u, v, set, count, 5)

  if count > 0 { expands_twice(m, form, u, v, set, count - 1) }
}

pub proof fn zeros_expand_to_zero(m: Degree, form: [u64], row: [u64], set: ColumnSet, count: Int) {
  require every c in 0..count { cofactor(form, set, c) == 0 }
  claim expanded(m, form, row, set, count) == 0

  if count > 0 { zeros_expand_to_zero(m, form, row, set, count - 1) }
}

// Once a row has been dependent, every later one is.
pub proof fn dependence_lasts(m: Degree, form: [u64], u: [u64], v: [u64], columns: Columns) {
  require is_dependent(m, form, u, columns)
  claim is_dependent(m, with_row(m, form, u), v, columns)

  prove every set: ColumnSet {
    if set <= first_columns(columns) { expanded(m, with_row(m, form, u), v, set, 5) == 0 }
  } by {
    prove every c in 0..5 { cofactor(with_row(m, form, u), set, c) == 0 } by {
      toggling_works(set, c, c)
    }

    zeros_expand_to_zero(m, with_row(m, form, u), v, set, 5)
  }
}

proof fn row_stays_dependent(m: Degree, form: [u64], u: [u64], v: [u64], columns: Columns) {
  require u == v or is_dependent(m, form, v, columns)
  claim is_dependent(m, with_row(m, form, u), v, columns)

  prove every set: ColumnSet {
    if set <= first_columns(columns) { expanded(m, with_row(m, form, u), v, set, 5) == 0 }
  } by {
    expands_twice(m, form, u, v, set, 5)
    if u == v {
      repeated_row_cancels(m, form, u, set, 5)
    } else {
      expansions_swap(m, form, u, v, set, 5, 5)
      expands_twice(m, form, v, u, set, 5)
      dependence_lasts(m, form, v, u, columns)
    }
  }
}

// A minor that has a row twice is 0.
pub proof fn own_row_is_dependent(m: Degree, rows: [List<u64>], count: Int, a: Int) {
  require 0 <= a < count <= rows.size
  claim is_dependent(m, form_of(m, rows, count), rows[a], 5)

  if a < count - 1 { own_row_is_dependent(m, rows, count - 1, a) }
  row_stays_dependent(m, form_of(m, rows, count - 1), rows[count - 1], rows[a], 5)
}

// Whether only the sets of this size have minors, and one of those in the first columns isn't 0.
spec fn has_grade(form: [u64], grade: Int, columns: Columns) -> Bool {
  is_of_size(form, grade)
    and any set: ColumnSet { set <= first_columns(columns) and minor_at(form, set) != 0 }
}

// The minors of those of the first rows that don't depend on earlier ones, and how many those are.
spec fn independent_part(
  m: Degree,
  rows: [List<u64>],
  columns: Columns,
  count: Int,
) -> ([u64], Int) {
  opaque

  require 0 <= count <= rows.size
  claim all_fit(result.0, m) and has_grade(result.0, result.1, columns) and result.1 <= count
  claim result.1 < count or result.0 == form_of(m, rows, count)
  claim every a in 0..count { is_dependent(m, result.0, rows[a], columns) }

  prove minor_at(form_of(m, rows, 0), 0) != 0

  if count == 0 { return (form_of(m, rows, 0), 0) }
  (form, grade) = independent_part(m, rows, columns, count - 1)
  row = rows[count - 1]
  if is_dependent(m, form, row, columns) { return (form, grade) }
  prove every a in 0..count { is_dependent(m, with_row(m, form, row), rows[a], columns) } by {
    row_stays_dependent(m, form, row, rows[a], columns)
  }

  grade_grows(m, form, row, grade, columns)
  (with_row(m, form, row), grade + 1)
}

proof fn grade_grows(m: Degree, form: [u64], row: [u64], grade: Int, columns: Columns) {
  require has_grade(form, grade, columns), not is_dependent(m, form, row, columns)
  claim has_grade(with_row(m, form, row), grade + 1, columns)

  prove every set: ColumnSet {
    if set.count_ones() != grade + 1 { minor_at(with_row(m, form, row), set) == 0 }
  } by {
    other_sizes_vanish(m, form, row, grade, set)
  }
}

// Whether only the sets of this size have minors.
pub spec fn is_of_size(form: [u64], size: Int) -> Bool {
  every set: ColumnSet { minor_at(form, set) == 0 or set.count_ones() == size }
}

pub proof fn other_sizes_vanish(m: Degree, form: [u64], row: [u64], size: Int, set: ColumnSet) {
  require is_of_size(form, size), set.count_ones() != size + 1
  claim expanded(m, form, row, set, 5) == 0

  zeros_expand_to_zero(m, form, row, set, 5)
}

pub spec fn canceling_weights(m: Degree, rows: [List<u64>], size: Columns) -> [u64] {
  opaque

  require size <= rows.size, minor_at(form_of(m, rows, size), first_columns(size)) == 0
  claim are_canceling(m, result, rows, size)

  (form, grade) = independent_part(m, rows, size, size)
  set = last_minor(form, first_columns(size))
  prove minor_at(form, set) != 0
    and set.count_ones() == grade
    and first_columns(size).count_ones() == size
  prove set != first_columns(size)
  column = (~set).trailing_zeros()
  prove column < size and not has_bit(set, column)
  wider = toggled(set, column)
  prove wider <= first_columns(size)
  toggling_works(set, column, column)
  weights = cofactors_of(form, wider)
  prove nth(weights, column) != 0
  prove every a in 0..size { weighted_sum(m, weights, rows[a], size) == 0 } by {
    expansion_is_weighted(m, form, rows[a], wider, weights, size, 5)
    prove is_dependent(m, form, rows[a], size)
  }

  weights
}

spec fn last_minor(form: [u64], most: ColumnSet) -> ColumnSet {
  claim result <= most
  claim minor_at(form, result) != 0
    or every set: ColumnSet { set > most or minor_at(form, set) == 0 }

  if most == 0 or minor_at(form, most) != 0 { most } else { last_minor(form, most - 1) }
}
