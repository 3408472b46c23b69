// The linear map that erases the words within a mask, and what it does to an error's syndrome.
// Those words are a subspace, and the map is their subspace polynomial. algebra/eraser.stet
// computes it.

import ./ranks { Factors }
import ./recurrences
import ./ring { Degree, raised, square, times }
import ./spans { all_lie_in, lies_in, others_than, summands_of, units_of }
import ./syndromes { eliminated, moore_sum, pivot_of, sum_after, summands }
import ./vectors { all_fit, are_independent, first_bits, fits, nth, pick }

pub spec fn erased(m: Degree, mask: u64, z: u64) -> u64 {
  eliminated(m, units_of(mask), z, mask.count_ones())
}

spec fn all_eliminated(m: Degree, known: [u64], words: [u64], steps: Int) -> [u64] {
  opaque

  claim result.size == words.size and all_fit(result, m)
  claim every l in 0..words.size { result[l] == eliminated(m, known, words[l], steps) }

  words.map(z => eliminated(m, known, z, steps))
}

pub spec fn all_erased(m: Degree, mask: u64, words: [u64]) -> [u64] {
  all_eliminated(m, units_of(mask), words, mask.count_ones())
}

pub spec fn all_raised(m: Degree, words: [u64], steps: Int) -> [u64] {
  opaque

  claim result.size == words.size and all_fit(result, m)
  claim every l in 0..words.size { result[l] == raised(m, words[l], steps) }

  words.map(z => raised(m, z, steps))
}

// The errors whose syndromes are left when known rows or columns are erased from this one's.
pub spec fn without_rows(m: Degree, rows: u64, error: Factors) -> Factors {
  Factors { locators: all_erased(m, rows, error.locators), values: error.values }
}

pub spec fn without_columns(m: Degree, columns: u64, error: Factors) -> Factors {
  Factors {
    locators: all_raised(m, error.locators, columns.count_ones()),
    values: all_erased(m, columns, error.values),
  }
}

pub proof fn picks_are_erased(m: Degree, mask: u64, words: [u64], chosen: u64, count: Int) {
  require count <= words.size
  claim pick(all_erased(m, mask, words), chosen, count)
    == erased(m, mask, pick(words, chosen, count))

  if count > 0 {
    picks_are_erased(m, mask, words, chosen, count - 1)
    erasing_adds(m, mask, pick(words, chosen, count - 1), words[count - 1])
  } else {
    erasing_adds(m, mask, 0, 0)
  }
}

proof fn erasing_adds(m: Degree, mask: u64, a: u64, b: u64) {
  claim erased(m, mask, a ^ b) == erased(m, mask, a) ^ erased(m, mask, b)

  syndromes.elimination_adds(m, units_of(mask), a, b, mask.count_ones())
}

pub proof fn mask_is_erased(m: Degree, mask: u64, z: u64) {
  require lies_in(z, mask)
  claim erased(m, mask, z) == 0

  units = units_of(mask)
  spans.units_span_the_mask(mask, z)
  picks_are_erased(m, mask, units, summands_of(units, z), units.size)
  zeros = all_erased(m, mask, units)
  prove every l in 0..zeros.size { zeros[l] == 0 } by {
    syndromes.locator_is_eliminated(m, units, l, units.size)
  }

  vectors.pick_fits(zeros, summands_of(units, z), units.size, 0)
  unfold first_bits(erased(m, mask, z), 0)
}

pub proof fn nothing_else_is_erased(m: Degree, mask: u64, width: Int, z: u64) {
  require width <= m, fits(mask, m), lies_in(z, others_than(mask, width)), erased(m, mask, z) == 0
  claim z == 0

  units = units_of(mask)
  spans.units_are_a_basis(mask, m, m)
  spans.parts_fit([z], others_than(mask, width), width, m)
  spans.pick_lies_in(units, summands(m, units, z, units.size), units.size, mask)
  spans.only_zero_lies_in_both(z, mask, width)
}

pub proof fn others_stay_apart(m: Degree, mask: u64, a: u64, b: u64) {
  require fits(mask, m), lies_in(a, others_than(mask, m)), lies_in(b, others_than(mask, m))
  require erased(m, mask, a) == erased(m, mask, b)
  claim a == b

  erasing_adds(m, mask, a, b)
  nothing_else_is_erased(m, mask, m, a ^ b)
}

pub proof fn others_stay_independent(m: Degree, mask: u64, width: Int, words: [u64]) {
  require width <= m,
    fits(mask, m),
    are_independent(words),
    all_lie_in(words, others_than(mask, width))
  claim are_independent(all_erased(m, mask, words))

  after = all_erased(m, mask, words)
  prove every chosen: u64 {
    if pick(after, chosen, after.size) == 0 { first_bits(chosen, after.size) == 0 }
  } by {
    picks_are_erased(m, mask, words, chosen, words.size)
    spans.pick_lies_in(words, chosen, words.size, others_than(mask, width))
    nothing_else_is_erased(m, mask, width, pick(words, chosen, words.size))
  }
}

proof fn sum_follows_locators(
  m: Degree,
  known: [u64],
  error: Factors,
  syndrome: [u64],
  steps: Int,
  j: Int,
) {
  require steps >= 0, j >= 0, steps + j < syndrome.size, error.has_items(m, syndrome, syndrome.size)

  spec after = all_eliminated(m, known, error.locators, steps)
  claim sum_after(m, known, syndrome, steps, j)
    == moore_sum(m, after, error.values, j, error.count())

  decreases steps

  if steps == 0 {
    recurrences.locators_raise(m, error.locators, after, error.values, 0, j, error.count())
  } else {
    sum_follows_locators(m, known, error, syndrome, steps - 1, j)
    sum_follows_locators(m, known, error, syndrome, steps - 1, j + 1)
    (before, pivot) =
      (all_eliminated(m, known, error.locators, steps - 1), pivot_of(m, known, steps - 1))
    syndromes.sums_follow_a_step(m, before, after, pivot, error.values, j, error.count())
  }
}

pub proof fn syndrome_loses_rows(
  m: Degree,
  rows: u64,
  error: Factors,
  syndrome: [u64],
  sums: [u64],
) {
  spec count = rows.count_ones()

  require error.has_items(m, syndrome, syndrome.size)
  require every j in 0..syndrome.size - count {
    nth(sums, j) == sum_after(m, units_of(rows), syndrome, count, j)
  }

  claim every j in 0..syndrome.size - count {
    without_rows(m, rows, error).item(m, j) == nth(sums, j)
  } by {
    sum_follows_locators(m, units_of(rows), error, syndrome, count, j)
  }
}

// What item j of a syndrome becomes, after some steps of elimination on its error's values.
pub spec fn sum_after_values(m: Degree, known: [u64], sums: [u64], steps: Int, j: Int) -> u64 {
  claim fits(result, m)
  decreases steps

  if steps <= 0 { return first_bits(nth(sums, j), m) }
  square(m, sum_after_values(m, known, sums, steps - 1, j))
    ^ times(m, pivot_of(m, known, steps - 1), sum_after_values(m, known, sums, steps - 1, j + 1))
}

proof fn term_follows_value(m: Degree, value: u64, weight: u64, pivot: u64) {
  claim times(m, times(m, value, value ^ pivot), square(m, weight))
    == square(m, times(m, value, weight)) ^ times(m, pivot, times(m, value, square(m, weight)))

  ring.distributes(m, value, value, pivot)
  ring.distributes(m, square(m, weight), square(m, value), times(m, value, pivot))
  ring.regroups(m, value, value, weight, weight)
  ring.commutes(m, value, pivot)
  ring.associates(m, pivot, value, square(m, weight))
}

proof fn values_take_a_step(
  m: Degree,
  locators: [u64],
  before: [u64],
  after: [u64],
  pivot: u64,
  j: Int,
  count: Int,
) {
  require j >= 0,
    every l in 0..count {
      nth(after, l) == times(m, nth(before, l), nth(before, l) ^ pivot)
    }

  claim moore_sum(m, locators, after, j + 1, count)
    == square(m, moore_sum(m, locators, before, j, count))
      ^ times(m, pivot, moore_sum(m, locators, before, j + 1, count))

  if count > 0 {
    l = count - 1
    values_take_a_step(m, locators, before, after, pivot, j, l)
    (value, weight) = (nth(before, l), raised(m, nth(locators, l), j))
    (sum, term) = (moore_sum(m, locators, before, j, l), times(m, value, weight))
    (next_sum, next_term) =
      (moore_sum(m, locators, before, j + 1, l), times(m, value, square(m, weight)))
    term_follows_value(m, value, weight, pivot)
    ring.square_adds(m, sum, term)
    ring.distributes(m, pivot, next_sum, next_term)
    vectors.sums_regroup(
      square(m, sum),
      times(m, pivot, next_sum),
      square(m, term),
      times(m, pivot, next_term),
    )
  }
}

proof fn sum_follows_values(
  m: Degree,
  known: [u64],
  error: Factors,
  syndrome: [u64],
  steps: Int,
  j: Int,
) {
  require steps >= 0, j >= 0, steps + j < syndrome.size, error.has_items(m, syndrome, syndrome.size)

  spec after = all_eliminated(m, known, error.values, steps)
  claim sum_after_values(m, known, syndrome, steps, j)
    == moore_sum(m, error.locators, after, steps + j, error.count())

  decreases steps

  if steps == 0 {
    syndromes.same_moore_sums(
      m,
      error.locators,
      error.values,
      error.locators,
      after,
      j,
      error.count(),
    )
  } else {
    sum_follows_values(m, known, error, syndrome, steps - 1, j)
    sum_follows_values(m, known, error, syndrome, steps - 1, j + 1)
    (before, pivot) =
      (all_eliminated(m, known, error.values, steps - 1), pivot_of(m, known, steps - 1))
    values_take_a_step(m, error.locators, before, after, pivot, steps - 1 + j, error.count())
  }
}

pub proof fn syndrome_loses_columns(
  m: Degree,
  columns: u64,
  error: Factors,
  syndrome: [u64],
  sums: [u64],
) {
  spec count = columns.count_ones()
  spec after = without_columns(m, columns, error)

  require error.has_items(m, syndrome, syndrome.size)
  require every j in 0..syndrome.size - count {
    nth(sums, j) == sum_after_values(m, units_of(columns), syndrome, count, j)
  }

  claim every j in 0..syndrome.size - count { after.item(m, j) == nth(sums, j) } by {
    sum_follows_values(m, units_of(columns), error, syndrome, count, j)
    recurrences.locators_raise(
      m,
      error.locators,
      after.locators,
      after.values,
      count,
      j,
      error.count(),
    )
  }
}
