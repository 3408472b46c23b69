// The equations that define the code, and the systems that they make, whose matrix is a Moore
// matrix: each row is the square of the one above.

import ./fields { reciprocal }
import ./ring { Degree, raised, times }
import ./vectors { all_fit, are_independent, first_bits, fits, nth, pick, unit }

// The sum over l below `count` of values[l] * locators[l]^(2^j).
pub spec fn moore_sum(m: Degree, locators: [u64], values: [u64], j: Int, count: Int) -> u64 {
  claim fits(result, m)

  if count <= 0 { return 0 }
  moore_sum(m, locators, values, j, count - 1)
    ^ times(m, nth(values, count - 1), raised(m, nth(locators, count - 1), j))
}

// 1, x, x^2 and so on.
pub spec fn units() -> [u64] {
  opaque

  claim result.size == 64 and every i in 0..64 { result[i] == unit(i) }

  range_list(0, 64).map(i => unit(i))
}

// Item j of a word's syndrome, which is the sum over i of word[i] * (x^i)^(2^j).
pub spec fn check_sum(m: Degree, word: [u64], j: Int) -> u64 {
  moore_sum(m, units(), word, j, word.size)
}

// Whether these are the first items of a word's syndrome.
pub spec fn is_syndrome(m: Degree, word: [u64], items: [u64]) -> Bool {
  every j in 0..items.size { items[j] == check_sum(m, word, j) }
}

pub spec fn is_codeword(m: Degree, strength: Int, word: [u64]) -> Bool {
  every j in 0..2 * strength { check_sum(m, word, j) == 0 }
}

pub proof fn moore_sums_combine(
  m: Degree,
  locators: [u64],
  a: [u64],
  factor: u64,
  b: [u64],
  sum: [u64],
  j: Int,
  count: Int,
) {
  require every l in 0..count {
    first_bits(nth(sum, l), m) == first_bits(nth(a, l), m) ^ times(m, factor, nth(b, l))
  }

  claim moore_sum(m, locators, sum, j, count)
    == moore_sum(m, locators, a, j, count) ^ times(m, factor, moore_sum(m, locators, b, j, count))

  if count > 0 {
    moore_sums_combine(m, locators, a, factor, b, sum, j, count - 1)
    (l, weight) = (count - 1, raised(m, nth(locators, count - 1), j))
    ring.ignores_high_bits(m, nth(sum, l), weight)
    ring.ignores_high_bits(m, nth(a, l), weight)
    ring.distributes(m, weight, first_bits(nth(a, l), m), times(m, factor, nth(b, l)))
    ring.associates(m, factor, nth(b, l), weight)
    ring.distributes(m, factor, moore_sum(m, locators, b, j, l), times(m, nth(b, l), weight))
    vectors.sums_regroup(
      moore_sum(m, locators, a, j, l),
      times(m, factor, moore_sum(m, locators, b, j, l)),
      times(m, nth(a, l), weight),
      times(m, factor, times(m, nth(b, l), weight)),
    )
  }
}

pub proof fn moore_sums_add(
  m: Degree,
  locators: [u64],
  a: [u64],
  b: [u64],
  sum: [u64],
  j: Int,
  count: Int,
) {
  require every l in 0..count {
    first_bits(nth(sum, l), m) == first_bits(nth(a, l), m) ^ first_bits(nth(b, l), m)
  }

  claim moore_sum(m, locators, sum, j, count)
    == moore_sum(m, locators, a, j, count) ^ moore_sum(m, locators, b, j, count)

  prove every l in 0..count { times(m, 1, nth(b, l)) == first_bits(nth(b, l), m) } by {
    ring.times_one(m, nth(b, l))
  }

  moore_sums_combine(m, locators, a, 1, b, sum, j, count)
}

pub proof fn check_sums_add(m: Degree, a: [u64], b: [u64], sum: [u64], j: Int) {
  require a.size == b.size == sum.size, every i in 0..sum.size { sum[i] == a[i] ^ b[i] }
  claim check_sum(m, sum, j) == check_sum(m, a, j) ^ check_sum(m, b, j)

  moore_sums_add(m, units(), a, b, sum, j, sum.size)
}

// A sum of `skipped + count` terms, whose last `count` are those of another sum.
pub proof fn moore_sums_join(
  m: Degree,
  locators: [u64],
  values: [u64],
  skipped: Int,
  last_locators: [u64],
  last_values: [u64],
  j: Int,
  count: Int,
) {
  require skipped >= 0, count >= 0
  require every l in 0..count { nth(locators, skipped + l) == nth(last_locators, l) }
  require every l in 0..count {
    first_bits(nth(values, skipped + l), m) == first_bits(nth(last_values, l), m)
  }

  claim moore_sum(m, locators, values, j, skipped + count)
    == moore_sum(m, locators, values, j, skipped)
      ^ moore_sum(m, last_locators, last_values, j, count)

  if count > 0 {
    moore_sums_join(m, locators, values, skipped, last_locators, last_values, j, count - 1)
    (l, weight) = (count - 1, raised(m, nth(last_locators, count - 1), j))
    prove moore_sum(m, locators, values, j, skipped + count)
      == moore_sum(m, locators, values, j, skipped + l) ^ times(m, nth(last_values, l), weight)
  }
}

pub proof fn same_moore_sums(
  m: Degree,
  locators: [u64],
  values: [u64],
  other_locators: [u64],
  other_values: [u64],
  j: Int,
  count: Int,
) {
  require count >= 0, every l in 0..count { nth(locators, l) == nth(other_locators, l) }
  require every l in 0..count {
    first_bits(nth(values, l), m) == first_bits(nth(other_values, l), m)
  }

  claim moore_sum(m, locators, values, j, count)
    == moore_sum(m, other_locators, other_values, j, count)
}

pub proof fn moore_sum_stops(
  m: Degree,
  locators: [u64],
  values: [u64],
  j: Int,
  count: Int,
  more: Int,
) {
  require 0 <= count <= more,
    every l in count..more { nth(locators, l) == 0 or nth(values, l) == 0 }
  claim moore_sum(m, locators, values, j, more) == moore_sum(m, locators, values, j, count)

  ring.raised_adds(m, 0, 0, j)
  if more > count { moore_sum_stops(m, locators, values, j, count, more - 1) }
}

// What `z` becomes after some steps of Gabidulin's elimination. Each maps z to z * (z + pivot),
// which is linear, and takes the next locator to 0.
pub spec fn eliminated(m: Degree, locators: [u64], z: u64, steps: Int) -> u64 {
  claim fits(result, m)

  if steps <= 0 { return first_bits(z, m) }
  before = eliminated(m, locators, z, steps - 1)
  times(m, before, before ^ eliminated(m, locators, nth(locators, steps - 1), steps - 1))
}

pub spec fn pivot_of(m: Degree, locators: [u64], step: Int) -> u64 {
  eliminated(m, locators, nth(locators, step), step)
}

pub spec fn locators_after(m: Degree, locators: [u64], steps: Int) -> [u64] {
  opaque

  claim result.size == locators.size
  claim every l in 0..locators.size { result[l] == eliminated(m, locators, locators[l], steps) }

  locators.map(z => eliminated(m, locators, z, steps))
}

// What sum j of the system becomes.
pub spec fn sum_after(m: Degree, locators: [u64], sums: [u64], steps: Int, j: Int) -> u64 {
  claim fits(result, m)
  decreases steps

  if steps <= 0 { return first_bits(nth(sums, j), m) }
  sum_after(m, locators, sums, steps - 1, j + 1) ^ times(
    m,
    raised(m, pivot_of(m, locators, steps - 1), j),
    sum_after(m, locators, sums, steps - 1, j),
  )
}

// Whether the values meet the first equation that's left after each step from `first` on.
pub spec fn solves_from(
  m: Degree,
  locators: [u64],
  sums: [u64],
  values: [u64],
  first: Int,
) -> Bool {
  opaque

  values.size == locators.size and every step in first..locators.size {
    moore_sum(m, locators_after(m, locators, step), values, 0, locators.size)
      == sum_after(m, locators, sums, step, 0)
  }
}

pub proof fn elimination_adds(m: Degree, locators: [u64], a: u64, b: u64, steps: Int) {
  claim eliminated(m, locators, a ^ b, steps)
    == eliminated(m, locators, a, steps) ^ eliminated(m, locators, b, steps)

  if steps > 0 {
    elimination_adds(m, locators, a, b, steps - 1)
    step_adds(
      m,
      eliminated(m, locators, a, steps - 1),
      eliminated(m, locators, b, steps - 1),
      pivot_of(m, locators, steps - 1),
    )
  }
}

proof fn step_adds(m: Degree, a: u64, b: u64, pivot: u64) {
  claim times(m, a ^ b, a ^ b ^ pivot) == times(m, a, a ^ pivot) ^ times(m, b, b ^ pivot)

  ring.distributes(m, a ^ b, a ^ b, pivot)
  ring.distributes(m, a, a, pivot)
  ring.distributes(m, b, b, pivot)
  ring.distributes(m, pivot, a, b)
  ring.square_adds(m, a, b)
}

pub proof fn locator_is_eliminated(m: Degree, locators: [u64], l: Int, steps: Int) {
  require 0 <= l < steps
  claim eliminated(m, locators, nth(locators, l), steps) == 0

  if steps > l + 1 { locator_is_eliminated(m, locators, l, steps - 1) }
}

// Only the sums of the first locators are eliminated. This says which of them add up to `z`.
pub spec fn summands(m: Degree, locators: [u64], z: u64, steps: Int) -> u64 {
  opaque

  require 0 <= steps <= locators.size <= 64,
    all_fit(locators, m),
    fits(z, m),
    eliminated(m, locators, z, steps) == 0
  claim fits(result, steps) and pick(locators, result, locators.size) == z
  decreases steps

  vectors.picks_add(locators, 0, 0, locators.size)
  if steps == 0 { return 0 }
  (l, before) = (steps - 1, eliminated(m, locators, z, steps - 1))
  fields.no_zero_divisors(m, before, before ^ pivot_of(m, locators, l))
  elimination_adds(m, locators, z, locators[l], l)
  rest = summands(m, locators, if before == 0 { z } else { z ^ locators[l] }, l)
  vectors.fits_more(rest, l, steps)
  if before == 0 { return rest }
  vectors.picks_add(locators, rest, unit(l), locators.size)
  vectors.pick_one(locators, l, locators.size)
  vectors.bits_of_unit(l, steps)
  rest ^ unit(l)
}

pub proof fn pivot_is_not_zero(m: Degree, locators: [u64], step: Int) {
  require 0 <= step < locators.size, all_fit(locators, m), are_independent(locators)
  claim pivot_of(m, locators, step) != 0

  if pivot_of(m, locators, step) == 0 {
    mask = summands(m, locators, locators[step], step)
    vectors.picks_add(locators, mask, unit(step), locators.size)
    vectors.pick_one(locators, step, locators.size)
    vectors.bits_of_unit(step, step)
    vectors.fits_more(mask, step, locators.size)
    vectors.sum_fits(mask, unit(step), locators.size)
    vectors.has_no_zero_sum(locators, mask ^ unit(step))
    prove mask == unit(step)
  }
}

proof fn sums_follow_locators(
  m: Degree,
  locators: [u64],
  values: [u64],
  step: Int,
  j: Int,
  count: Int,
) {
  require step >= 0, j >= 0, count <= locators.size

  spec before = locators_after(m, locators, step)
  spec weight = raised(m, pivot_of(m, locators, step), j)
  claim moore_sum(m, locators_after(m, locators, step + 1), values, j, count)
    == moore_sum(m, before, values, j + 1, count)
      ^ times(m, weight, moore_sum(m, before, values, j, count))

  after = locators_after(m, locators, step + 1)
  sums_follow_a_step(m, before, after, pivot_of(m, locators, step), values, j, count)
}

pub proof fn sums_follow_a_step(
  m: Degree,
  before: [u64],
  after: [u64],
  pivot: u64,
  values: [u64],
  j: Int,
  count: Int,
) {
  require j >= 0, count <= before.size, count <= after.size
  require every l in 0..count { after[l] == times(m, before[l], before[l] ^ pivot) }

  spec weight = raised(m, pivot, j)
  claim moore_sum(m, after, values, j, count)
    == moore_sum(m, before, values, j + 1, count)
      ^ times(m, weight, moore_sum(m, before, values, j, count))

  if count > 0 {
    sums_follow_a_step(m, before, after, pivot, values, j, count - 1)
    (z, value) = (before[count - 1], nth(values, count - 1))
    term_follows_locator(m, value, z, pivot, j)
    (sum, term) = (moore_sum(m, before, values, j, count - 1), times(m, value, raised(m, z, j)))
    ring.distributes(m, weight, sum, term)
    vectors.sums_regroup(
      moore_sum(m, before, values, j + 1, count - 1),
      times(m, weight, sum),
      times(m, value, raised(m, z, j + 1)),
      times(m, weight, term),
    )
  }
}

proof fn term_follows_locator(m: Degree, value: u64, z: u64, pivot: u64, j: Int) {
  require j >= 0
  claim times(m, value, raised(m, times(m, z, z ^ pivot), j))
    == times(m, value, raised(m, z, j + 1))
      ^ times(m, raised(m, pivot, j), times(m, value, raised(m, z, j)))

  ring.raised_multiplies(m, z, z ^ pivot, j)
  ring.raised_adds(m, z, pivot, j)
  ring.distributes(m, raised(m, z, j), raised(m, z, j), raised(m, pivot, j))
  ring.distributes(m, value, raised(m, z, j + 1), times(m, raised(m, z, j), raised(m, pivot, j)))
  ring.associates(m, value, raised(m, z, j), raised(m, pivot, j))
  ring.commutes(m, raised(m, pivot, j), times(m, value, raised(m, z, j)))
}

proof fn other_equations_follow(
  m: Degree,
  locators: [u64],
  sums: [u64],
  values: [u64],
  step: Int,
  j: Int,
) {
  require solves_from(m, locators, sums, values, 0), step >= 0, j >= 0, step + j < locators.size
  claim moore_sum(m, locators_after(m, locators, step), values, j, locators.size)
    == sum_after(m, locators, sums, step, j)
  decreases j

  if j > 0 {
    other_equations_follow(m, locators, sums, values, step + 1, j - 1)
    other_equations_follow(m, locators, sums, values, step, j - 1)
    sums_follow_locators(m, locators, values, step, j - 1, locators.size)
    carried = times(
      m,
      raised(m, pivot_of(m, locators, step), j - 1),
      sum_after(m, locators, sums, step, j - 1),
    )
    prove moore_sum(m, locators_after(m, locators, step), values, j, locators.size) ^ carried
      == sum_after(m, locators, sums, step, j) ^ carried
  }
}

pub proof fn system_is_solved(m: Degree, locators: [u64], sums: [u64], values: [u64]) {
  require solves_from(m, locators, sums, values, 0), all_fit(locators, m)
  claim every j in 0..locators.size {
    moore_sum(m, locators, values, j, locators.size) == first_bits(nth(sums, j), m)
  } by {
    other_equations_follow(m, locators, sums, values, 0, j)
    same_moore_sums(m, locators, values, locators_after(m, locators, 0), values, j, locators.size)
  }
}

// An equation doesn't depend on the values that have been eliminated.
proof fn value_changes(
  m: Degree,
  locators: [u64],
  values: [u64],
  at: Int,
  value: u64,
  step: Int,
  count: Int,
) {
  require 0 <= at <= step, at < values.size, count <= locators.size

  spec after = locators_after(m, locators, step)
  spec changed = values.with_item_at(at, value)
  claim if count <= step {
    moore_sum(m, after, changed, 0, count) == 0 and moore_sum(m, after, values, 0, count) == 0
  }

  claim if count > at {
    moore_sum(m, after, changed, 0, count) ^ moore_sum(m, after, values, 0, count)
      == moore_sum(m, after, changed, 0, at + 1) ^ moore_sum(m, after, values, 0, at + 1)
  }

  if count > 0 {
    value_changes(m, locators, values, at, value, step, count - 1)
    if count <= step { locator_is_eliminated(m, locators, count - 1, step) }
    vectors.sums_cancel(
      moore_sum(m, after, changed, 0, count - 1),
      moore_sum(m, after, values, 0, count - 1),
      times(m, nth(values, count - 1), raised(m, nth(after, count - 1), 0)),
    )
  }
}

// What the values from after `step` to below `count` add to that step's equation.
pub spec fn later_terms(m: Degree, locators: [u64], values: [u64], step: Int, count: Int) -> u64 {
  claim fits(result, m)

  after = locators_after(m, locators, step)
  moore_sum(m, after, values, 0, count) ^ moore_sum(m, after, values, 0, step + 1)
}

pub proof fn one_more_term(m: Degree, locators: [u64], values: [u64], step: Int, l: Int) {
  require 0 <= l < locators.size

  spec term = times(m, nth(values, l), eliminated(m, locators, locators[l], step))
  claim later_terms(m, locators, values, step, l + 1)
    == later_terms(m, locators, values, step, l) ^ term

  after = locators_after(m, locators, step)
  prove moore_sum(m, after, values, 0, l + 1) == moore_sum(m, after, values, 0, l) ^ term
}

pub proof fn substitutes_back(
  m: Degree,
  locators: [u64],
  sums: [u64],
  values: [u64],
  step: Int,
  value: u64,
) {
  require 0 <= step < values.size, solves_from(m, locators, sums, values, step + 1)
  require times(m, value, pivot_of(m, locators, step))
    == sum_after(m, locators, sums, step, 0) ^ later_terms(m, locators, values, step, locators.size)

  spec changed = values.with_item_at(step, value)
  claim solves_from(m, locators, sums, changed, step)

  prove every later in step..locators.size {
    moore_sum(m, locators_after(m, locators, later), changed, 0, locators.size)
      == sum_after(m, locators, sums, later, 0)
  } by {
    value_changes(m, locators, values, step, value, later, locators.size)
    if later > step {
      value_changes(m, locators, values, step, value, later, step + 1)
      after = locators_after(m, locators, later)
      prove moore_sum(m, after, changed, 0, locators.size)
        == moore_sum(m, after, values, 0, locators.size)
    } else {
      value_changes(m, locators, values, step, value, later, step)
      prove moore_sum(m, locators_after(m, locators, step), changed, 0, step + 1)
        == times(m, value, pivot_of(m, locators, step))
      value_changes(m, locators, values, step, value, step, locators.size)
      prove moore_sum(m, locators_after(m, locators, step), changed, 0, locators.size)
        == sum_after(m, locators, sums, step, 0)
    }
  }
}

// Values that meet the equations from `first` on. With independent locators, there always are some.
pub spec fn solution(m: Degree, locators: [u64], sums: [u64], first: Int) -> [u64] {
  opaque

  require 0 <= first <= locators.size, all_fit(locators, m), are_independent(locators)
  claim result.size == locators.size and solves_from(m, locators, sums, result, first)
  decreases locators.size - first

  if first == locators.size { return locators }
  values = solution(m, locators, sums, first + 1)
  pivot = pivot_of(m, locators, first)
  rest =
    sum_after(m, locators, sums, first, 0) ^ later_terms(m, locators, values, first, locators.size)
  pivot_is_not_zero(m, locators, first)
  fields.divides(m, rest, pivot, reciprocal(m, pivot))
  substitutes_back(m, locators, sums, values, first, times(m, rest, reciprocal(m, pivot)))
  values.with_item_at(first, times(m, rest, reciprocal(m, pivot)))
}

proof fn zeros_stay_zeros(
  m: Degree,
  locators: [u64],
  values: [u64],
  from: Int,
  count: Int,
  step: Int,
  j: Int,
) {
  require all_fit(locators, m),
    0 <= count <= locators.size,
    step >= 0,
    0 <= from <= j,
    step + j < from + count
  require every k in from..from + count { moore_sum(m, locators, values, k, count) == 0 }
  claim moore_sum(m, locators_after(m, locators, step), values, j, count) == 0
  decreases step

  if step == 0 {
    same_moore_sums(m, locators, values, locators_after(m, locators, 0), values, j, count)
  } else {
    zeros_stay_zeros(m, locators, values, from, count, step - 1, j)
    zeros_stay_zeros(m, locators, values, from, count, step - 1, j + 1)
    sums_follow_locators(m, locators, values, step - 1, j, count)
  }
}

// With independent locators, as many zero sums in a row as there are values make the values 0.
pub proof fn only_zeros_cancel(m: Degree, locators: [u64], values: [u64], from: Int, count: Int) {
  require all_fit(locators, m),
    are_independent(locators),
    all_fit(values, m),
    0 <= count <= locators.size,
    from >= 0
  require every j in from..from + count { moore_sum(m, locators, values, j, count) == 0 }
  claim every l in 0..count { nth(values, l) == 0 }

  if count > 0 {
    last = count - 1
    after = locators_after(m, locators, last)
    zeros_stay_zeros(m, locators, values, from, count, last, from)
    prove every l in 0..last { nth(after, l) == 0 } by {
      locator_is_eliminated(m, locators, l, last)
    }

    moore_sum_stops(m, after, values, from, 0, last)
    pivot_is_not_zero(m, locators, last)
    fields.raised_is_not_zero(m, after[last], from)
    fields.no_zero_divisors(m, nth(values, last), raised(m, after[last], from))
    prove every j in from..from + last { moore_sum(m, locators, values, j, last) == 0 } by {
      prove moore_sum(m, locators, values, j, count) == 0
    }

    only_zeros_cancel(m, locators, values, from, last)
  }
}

pub proof fn only_one_solution(m: Degree, locators: [u64], a: [u64], b: [u64]) {
  spec count = locators.size

  require all_fit(locators, m),
    are_independent(locators),
    a.size == b.size == count,
    all_fit(a, m),
    all_fit(b, m)
  require every j in 0..count {
    moore_sum(m, locators, a, j, count) == moore_sum(m, locators, b, j, count)
  }

  claim a == b

  sum = range_list(0, count).map(l => nth(a, l) ^ nth(b, l))
  prove every l in 0..count { fits(sum[l], m) } by { vectors.sum_fits(a[l], b[l], m) }
  prove every j in 0..count { moore_sum(m, locators, sum, j, count) == 0 } by {
    moore_sums_add(m, locators, a, b, sum, j, count)
  }

  only_zeros_cancel(m, locators, sum, 0, count)
  prove every l in 0..count { a[l] == b[l] } by { vectors.only_equals_cancel(a[l], b[l]) }
}
