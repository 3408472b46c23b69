// Why the minors of the syndrome's matrix give the error's rank and its polynomial.

part of solver

// The syndrome's matrix, with the lanes that `matrix_row` gives past its last column.
spec fn matrix_of(shape: Shape, s: [u64]) -> [List<u64>] {
  opaque

  claim result.size == 5 and every a in 0..5 { result[a] == row_of(shape, s, a) }

  range_list(0, 5).map(a => row_of(shape, s, a))
}

spec fn row_of(shape: Shape, s: [u64], a: Int) -> List<u64> {
  opaque

  claim result.size == 8
  claim every b in 0..8 {
    result[b] == raised(shape.degree, nth(s, (shape.strength - 1 - a + b) % 8), a)
  }

  range_list(0, 8).map(b => raised(shape.degree, nth(s, (shape.strength - 1 - a + b) % 8), a))
}

spec fn form_after(shape: Shape, s: [u64], rank: Columns) -> [u64] {
  form_of(shape.degree, matrix_of(shape, s), rank)
}

spec fn is_setting(shape: Shape, s: [u64]) -> Bool {
  shape.is_valid() and shape.strength <= max_rank and all_fit(s, shape.degree)
}

// Whether the row after the first `rank` depends on them, if there is one.
spec fn rows_end_at(shape: Shape, s: [u64], rank: Columns) -> Bool {
  rank <= shape.strength <= max_rank
    and (rank == shape.strength
      or is_dependent(
        shape.degree,
        form_after(shape, s, rank),
        row_of(shape, s, rank),
        shape.strength + 1,
      ))
}

// The cofactors in a set whose last column is `last`, as a polynomial's terms.
spec fn are_terms(terms: [u64], form: [u64], set: ColumnSet, last: Int) -> Bool {
  0 <= last < 5
    and set <= first_columns(last + 1)
    and every c in 0..last + 1 { nth(terms, last - c) == cofactor(form, set, c) }
}

spec fn terms_for(form: [u64], set: ColumnSet, last: Int) -> [u64] {
  opaque

  require 0 <= last < 5, set <= first_columns(last + 1)
  claim are_terms(result, form, set, last)

  range_list(0, last + 1).map(i => cofactor(form, set, last - i))
}

proof fn weights_are_terms(
  shape: Shape,
  s: [u64],
  weights: [u64],
  terms: [u64],
  last: Int,
  a: Int,
  done: Int,
) {
  spec m = shape.degree
  spec top = shape.strength - 1 + last

  require 0 <= a < shape.strength <= max_rank,
    0 <= done <= last + 1 <= 5,
    every c in 0..last + 1 { nth(terms, last - c) == nth(weights, c) }

  claim miss_at(m, terms, last + 1, top, s, a)
    == miss_at(m, terms, last + 1 - done, top, s, a)
      ^ weighted_sum(m, weights, row_of(shape, s, a), done)

  if done > 0 {
    c = done - 1
    weights_are_terms(shape, s, weights, terms, last, a, c)
    term = times(m, nth(weights, c), nth(row_of(shape, s, a), c))
    prove miss_at(m, terms, last + 1 - c, top, s, a)
      == miss_at(m, terms, last + 1 - done, top, s, a) ^ term
    prove weighted_sum(m, weights, row_of(shape, s, a), done)
      == weighted_sum(m, weights, row_of(shape, s, a), c) ^ term
  }
}

// A miss is the minor that a row would make, so it's 0 for the form's own rows.
proof fn miss_is_a_minor(
  shape: Shape,
  s: [u64],
  rank: Columns,
  terms: [u64],
  set: ColumnSet,
  last: Int,
  a: Int,
) {
  spec form = form_after(shape, s, rank)
  spec miss = miss_at(shape.degree, terms, last + 1, shape.strength - 1 + last, s, a)

  require 0 <= a < shape.strength <= max_rank, are_terms(terms, form, set, last)

  claim miss == expanded(shape.degree, form, row_of(shape, s, a), set, 5)
  claim if a < rank or (a == rank and last <= shape.strength and rows_end_at(shape, s, rank)) {
    miss == 0
  }

  weights_are_terms(shape, s, cofactors_of(form, set), terms, last, a, last + 1)
  determinants.expansion_is_weighted(
    shape.degree,
    form,
    row_of(shape, s, a),
    set,
    cofactors_of(form, set),
    last + 1,
    5,
  )
  if a < rank {
    determinants.own_row_is_dependent(shape.degree, matrix_of(shape, s), rank, a)
  }
}

proof fn rows_end_by_the_rank(shape: Shape, s: [u64], rank: Columns) {
  require is_setting(shape, s), rank < shape.strength
  claim if shape.has_error(s, rank) { rows_end_at(shape, s, rank) }

  (m, t, form) = (shape.degree, shape.strength, form_after(shape, s, rank))
  if shape.has_error(s, rank) {
    prove every set: ColumnSet {
      if set <= first_columns(t + 1) { expanded(m, form, row_of(shape, s, rank), set, 5) == 0 }
    } by {
      terms = terms_for(form, set, t)
      prove every a in 0..rank { miss_at(m, terms, t + 1, 2 * t - 1, s, a) == 0 } by {
        miss_is_a_minor(shape, s, rank, terms, set, t, a)
      }

      recurrences.recurrence_goes_on(m, terms, t + 1, 2 * t - 1, s, 0, shape.length, 2 * t, rank)
      miss_is_a_minor(shape, s, rank, terms, set, t, rank)
    }
  }
}

proof fn first_minor_is_not_zero(shape: Shape, s: [u64], rank: Columns) {
  require is_setting(shape, s),
    1 <= rank <= shape.strength,
    shape.has_error(s, rank),
    not shape.has_error(s, rank - 1)
  claim minor_at(form_after(shape, s, rank), first_columns(rank)) != 0

  (m, top) = (shape.degree, shape.strength - 2 + rank)
  if minor_at(form_after(shape, s, rank), first_columns(rank)) == 0 {
    weights = canceling_weights(m, matrix_of(shape, s), rank)
    terms = range_list(0, rank).map(i => nth(weights, rank - 1 - i))
    prove every a in 0..rank { miss_at(m, terms, rank, top, s, a) == 0 } by {
      weights_are_terms(shape, s, weights, terms, rank - 1, a, rank)
    }

    decoding.has_a_least_error(shape, s, rank)
    prove every least: Factors { not shape.is_least_error(s, least, rank) } by {
      recurrences.locators_are_roots(m, terms, rank, top, s, 0, least)
      vectors.all_fit_more(least.locators, shape.length, m)
      prove every c in 0..rank { nth(weights, c) == 0 } by {
        recurrences.too_many_roots(m, terms, rank, top, least.locators, rank - 1 - c)
      }
    }
  }
}

proof fn rows_stay_ended(shape: Shape, s: [u64], rank: Columns, later: Columns) {
  require rows_end_at(shape, s, rank), rank <= later <= shape.strength
  claim rows_end_at(shape, s, later)
  decreases later

  if rank < later < shape.strength {
    rows_stay_ended(shape, s, rank, later - 1)
    determinants.dependence_lasts(
      shape.degree,
      form_after(shape, s, later - 1),
      matrix_of(shape, s)[later - 1],
      row_of(shape, s, later),
      shape.strength + 1,
    )
  }
}

proof fn rank_ends_with_the_rows(shape: Shape, s: [u64], rank: Columns, most: Columns) {
  require is_setting(shape, s),
    rows_end_at(shape, s, rank),
    rank <= most <= shape.strength,
    shape.has_error(s, most)
  claim shape.has_error(s, rank)
  decreases most

  if most > rank {
    if shape.has_error(s, most - 1) {
      rank_ends_with_the_rows(shape, s, rank, most - 1)
    } else {
      first_minor_is_not_zero(shape, s, most)
      rows_stay_ended(shape, s, rank, most - 1)
    }
  }
}

// What `find_terms` knows once it has found the matrix's rank.
spec fn has_rank(shape: Shape, s: [u64], terms: [u64], rank: Rank) -> Bool {
  is_setting(shape, s)
    and rank <= shape.strength
    and all_fit(terms, shape.degree)
    and not shape.has_error(s, rank - 1)
    and are_minors(terms, form_after(shape, s, rank), rank, shape.strength + 1)
}

spec fn misses(shape: Shape, s: [u64], terms: [u64], rank: Int, a: Int) -> Bool {
  miss_at(shape.degree, terms, rank + 1, shape.strength - 1 + rank, s, a) != 0
}

proof fn minors_are_the_polynomial(shape: Shape, s: [u64], terms: [u64], rank: Rank) {
  spec t = shape.strength

  require has_rank(shape, s, terms, rank), rows_end_at(shape, s, rank)

  claim every a in 0..min(rank + 1, t) { not misses(shape, s, terms, rank, a) }
  claim if shape.has_error(s, t) {
    shape.has_error(s, rank) and is_recurrence(shape.degree, s, terms, rank, t - 1 + rank)
  }

  minors.first_minors_leave_out_one(terms, form_after(shape, s, rank), rank, t + 1)
  prove every a in 0..min(rank + 1, t) { not misses(shape, s, terms, rank, a) } by {
    miss_is_a_minor(shape, s, rank, terms, first_columns(rank + 1), rank, a)
  }

  if shape.has_error(s, t) {
    rank_ends_with_the_rows(shape, s, rank, t)
    first_minor_is_not_zero(shape, s, rank)
    recurrences.recurrence_goes_on(
      shape.degree,
      terms,
      rank + 1,
      t - 1 + rank,
      s,
      0,
      shape.length,
      2 * t,
      rank,
    )
  }
}

// The polynomial only reaches some of the items. Each later one is in a minor that's 0.
proof fn last_items_follow(shape: Shape, s: [u64], rank: Rank, error: Factors, column: Int) {
  spec m = shape.degree
  spec t = shape.strength
  spec form = form_after(shape, s, rank)

  require is_setting(shape, s),
    rows_end_at(shape, s, rank),
    minor_at(form, first_columns(rank)) != 0,
    rank < column
  require error.count() == rank, error.fit(shape.length, m), error.has_items(m, s, t - 1 + column)

  claim error.has_items(m, s, 2 * t)

  decreases t + 1 - column

  if column <= t {
    (set, top) = (toggled(first_columns(rank), column), t - 1 + column)
    determinants.toggling_works(first_columns(rank), column, column)
    (terms, own) = (terms_for(form, set, column), items_of(m, error, 2 * t))
    prove nth(terms, column - column) == cofactor(form, set, column)
    prove every a in 1..rank + 1 { miss_at(m, terms, column + 1, top, own, a) == 0 } by {
      miss_is_a_minor(shape, s, rank, terms, set, column, a)
      recurrences.misses_differ(m, terms, column + 1, top, own, s, a)
    }

    recurrences.recurrence_goes_on(m, terms, column + 1, top, own, 1, shape.length, 2 * t, rank)
    miss_is_a_minor(shape, s, rank, terms, set, column, 0)
    recurrences.next_item_follows(m, terms, column + 1, top, s, own, 0)
    last_items_follow(shape, s, rank, error, column + 1)
  }
}

proof fn all_items_follow(shape: Shape, s: [u64], terms: [u64], rank: Rank, error: Factors) {
  spec m = shape.degree
  spec top = shape.strength - 1 + rank

  require has_rank(shape, s, terms, rank),
    rows_end_at(shape, s, rank),
    is_recurrence(m, s, terms, rank, top)
  require error.count() == rank, error.fit(shape.length, m)
  require error.has_items(m, s, 2 * rank)
    or (error.has_items(m, s, rank) and are_roots(m, terms, rank + 1, top, error.locators))

  claim shape.is_error(s, error)

  if error.has_items(m, s, 2 * rank) {
    decoding.agreement_goes_on(shape, s, terms, rank, top, error)
  } else {
    recurrences.later_items_follow(m, terms, rank + 1, top, s, error, rank)
  }

  last_items_follow(shape, s, rank, error, rank + 1)
}

spec fn has_same_roots(shape: Shape, images: [u64], terms: [u64], rank: Int) -> Bool {
  every z: u64 {
    if fits(z, shape.length) {
      (pick(images, z, shape.length) == 0)
        == (value_at(shape.degree, terms, rank + 1, shape.strength - 1 + rank, z) == 0)
    }
  }
}

// `rising` has the polynomial's terms in the opposite order, after some square roots.
proof fn roots_stay(
  shape: Shape,
  images: [u64],
  terms: [u64],
  rank: Rank,
  rising: [u64],
  steps: Int,
) {
  spec m = shape.degree
  spec first = shape.strength - 1 - steps

  require shape.is_valid(),
    first >= 0,
    steps >= 0,
    every c in 0..rank + 1 { raised(m, nth(rising, c), steps) == nth(terms, rank - c) }
  require every i in 0..shape.length {
    nth(images, i) == rising_value(m, rising, rank + 1, first, unit(i))
  }

  claim has_same_roots(shape, images, terms, rank)

  lower = range_list(0, rank + 1).map(i => nth(rising, rank - i))

  prove every i in 0..shape.length {
    nth(images, i) == value_at(m, lower, rank + 1, first + rank, unit(i))
  } by {
    recurrences.terms_reverse(m, lower, rising, rank + 1, first + rank, unit(i), rank + 1)
  }

  prove every z: u64 {
    if fits(z, shape.length) {
      (pick(images, z, shape.length) == 0)
        == (value_at(m, terms, rank + 1, shape.strength - 1 + rank, z) == 0)
    }
  } by {
    recurrences.values_are_picked(m, lower, rank + 1, first + rank, images, z, shape.length)
    recurrences.terms_raise(m, lower, terms, rank + 1, first + rank, steps, z, [], 0)
    fields.raised_is_not_zero(m, value_at(m, lower, rank + 1, first + rank, z), steps)
  }
}

proof fn bits_are_roots(images: [u64], length: Int, roots: [u64], places: [Int]) {
  require roots.size == places.size <= 64, length <= 64
  require every k in 0..roots.size {
    0 <= places[k] < length and nth(images, places[k]) == 0 and roots[k] == unit(places[k])
  }

  require every k in 0..roots.size {
    every j in 0..k { places[j] < places[k] }
  }

  claim is_in_kernel(images, length, roots)

  prove every k in 0..roots.size {
    fits(roots[k], length)
      and pick(images, roots[k], length) == 0
      and every i in 0..64 { has_bit(roots[k], i) == (i == places[k]) }
  } by {
    vectors.bits_of_unit(places[k], length)
    vectors.pick_one(images, places[k], length)
  }

  vectors.staircase_is_independent(roots, places)
}

// The equations for the values, each with its item of the syndrome in the last column.
spec fn equations_of(m: Degree, locators: [u64], rank: Int, s: [u64]) -> [List<u64>] {
  opaque

  claim result.size == 5 and every j in 0..5 {
    result[j].size == 8 and every k in 0..8 {
      result[j][k] == if k == rank { nth(s, j) } else { raised(m, nth(locators, k), j) }
    }
  }

  range_list(0, 5).map(j => range_list(0, 8)
    .map(k => if k == rank { nth(s, j) } else { raised(m, nth(locators, k), j) }))
}

proof fn equation_is_a_moore_sum(
  m: Degree,
  locators: Lanes,
  rank: Rank,
  s: [u64],
  weights: [u64],
  j: Int,
  count: Int,
) {
  require 0 <= j < 5, count <= rank
  claim weighted_sum(m, weights, equations_of(m, locators, rank, s)[j], count)
    == moore_sum(m, locators[..rank], weights, j, count)

  if count > 0 {
    equation_is_a_moore_sum(m, locators, rank, s, weights, j, count - 1)
  }
}

spec fn are_locators(m: Degree, locators: [u64]) -> Bool {
  all_fit(locators, m) and are_independent(locators)
}

proof fn equations_have_a_determinant(m: Degree, locators: Lanes, rank: Rank, s: [u64]) {
  spec rows = equations_of(m, locators, rank, s)

  require are_locators(m, locators[..rank])

  claim minor_at(form_of(m, rows, rank), first_columns(rank)) != 0

  if minor_at(form_of(m, rows, rank), first_columns(rank)) == 0 {
    weights = canceling_weights(m, rows, rank)
    prove every j in 0..rank { moore_sum(m, locators[..rank], weights, j, rank) == 0 } by {
      equation_is_a_moore_sum(m, locators, rank, s, weights, j, rank)
    }

    syndromes.only_zeros_cancel(m, locators[..rank], weights, 0, rank)
  }
}

proof fn equation_is_independent(m: Degree, locators: Lanes, rank: Rank, s: [u64], j: Int) {
  spec rows = equations_of(m, locators, rank, s)

  require are_locators(m, locators[..rank]), 0 <= j < rank

  claim not is_dependent(m, form_of(m, rows, j), rows[j], rank + 1)

  decreases rank - j

  if is_dependent(m, form_of(m, rows, j), rows[j], rank + 1) {
    if j + 1 < rank {
      equation_is_independent(m, locators, rank, s, j + 1)
      determinants.dependence_lasts(m, form_of(m, rows, j), rows[j], rows[j + 1], rank + 1)
    } else {
      equations_have_a_determinant(m, locators, rank, s)
    }
  }
}

proof fn cramers_rule(
  m: Degree,
  locators: Lanes,
  rank: Rank,
  s: [u64],
  found: [u64],
  inverse: u64,
  values: [u64],
  j: Int,
) {
  spec rows = equations_of(m, locators, rank, s)

  require 0 <= j < rank,
    all_fit(s, m),
    are_minors(found, form_of(m, rows, rank), rank, rank + 1),
    times(m, nth(found, 0), inverse) == 1
  require every k in 0..rank { nth(values, k) == times(m, nth(found, rank - k), inverse) }

  claim moore_sum(m, locators[..rank], values, j, rank) == nth(s, j)

  (form, all) = (form_of(m, rows, rank), first_columns(rank + 1))
  weights = cofactors_of(form, all)
  minors.first_minors_leave_out_one(found, form, rank, rank + 1)
  prove weighted_sum(m, weights, rows[j], rank + 1) == 0 by {
    determinants.own_row_is_dependent(m, rows, rank, j)
    determinants.expansion_is_weighted(m, form, rows[j], all, weights, rank + 1, 5)
  }

  prove weighted_sum(m, weights, rows[j], rank) ^ times(m, nth(found, 0), nth(s, j)) == 0
  prove weighted_sum(m, weights, rows[j], rank) == times(m, nth(found, 0), nth(s, j))
  equation_is_a_moore_sum(m, locators, rank, s, weights, j, rank)
  prove every k in 0..rank { nth(values, k) == times(m, inverse, nth(weights, k)) } by {
    ring.commutes(m, inverse, nth(weights, k))
  }

  syndromes.moore_sums_combine(m, locators[..rank], [], inverse, weights, values, j, rank)
  syndromes.moore_sum_stops(m, locators[..rank], [], j, 0, rank)
  prove moore_sum(m, locators[..rank], values, j, rank)
    == times(m, inverse, times(m, nth(found, 0), nth(s, j)))
  ring.associates(m, inverse, nth(found, 0), nth(s, j))
  ring.commutes(m, inverse, nth(found, 0))
  ring.times_one(m, nth(s, j))
}
