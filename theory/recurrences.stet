// The recurrences that a syndrome follows, and the linearized polynomials that stand for them. An
// error's syndrome follows a recurrence if its locators are roots of the polynomial.

import ./fields
import ./ranks { Factors, has_error }
import ./ring { Degree, raised, times }
import ./syndromes { moore_sum, solution }
import ./vectors { all_fit, are_independent, first_bits, fits, nth, pick, unit }

// The sum over i below `count` of terms[i] * z^(2^(top - i)).
pub spec fn value_at(m: Degree, terms: [u64], count: Int, top: Int, z: u64) -> u64 {
  claim fits(result, m)

  if count <= 0 { return 0 }
  value_at(m, terms, count - 1, top, z)
    ^ times(m, nth(terms, count - 1), raised(m, z, top - count + 1))
}

// How far the syndrome is from following the recurrence, at the item that's `back` before `top`.
pub spec fn miss_at(
  m: Degree,
  terms: [u64],
  count: Int,
  top: Int,
  syndrome: [u64],
  back: Int,
) -> u64 {
  claim fits(result, m)

  if count <= 0 { return 0 }
  miss_at(m, terms, count - 1, top, syndrome, back)
    ^ times(m, nth(terms, count - 1), raised(m, nth(syndrome, top - back - count + 1), back))
}

// Whether it misses at none of the items up to `top` that have enough before them.
pub spec fn follows(m: Degree, terms: [u64], count: Int, top: Int, syndrome: [u64]) -> Bool {
  every back in 0..top - count + 2 { miss_at(m, terms, count, top, syndrome, back) == 0 }
}

pub spec fn are_roots(m: Degree, terms: [u64], count: Int, top: Int, roots: [u64]) -> Bool {
  every l in 0..roots.size { value_at(m, terms, count, top, roots[l]) == 0 }
}

// The first items of an error's syndrome.
pub spec fn items_of(m: Degree, error: Factors, count: Int) -> [u64] {
  opaque

  claim every j in 0..count { nth(result, j) == error.item(m, j) }
  claim all_fit(result, m)

  range_list(0, count).map(j => error.item(m, j))
}

spec fn values_at(m: Degree, terms: [u64], count: Int, top: Int, points: [u64]) -> [u64] {
  opaque

  claim result.size == points.size and all_fit(result, m)
  claim every l in 0..points.size { result[l] == value_at(m, terms, count, top, points[l]) }

  points.map(z => value_at(m, terms, count, top, z))
}

pub proof fn values_add(m: Degree, terms: [u64], count: Int, top: Int, a: u64, b: u64) {
  claim value_at(m, terms, count, top, a ^ b)
    == value_at(m, terms, count, top, a) ^ value_at(m, terms, count, top, b)

  if count > 0 {
    values_add(m, terms, count - 1, top, a, b)
    (term, j) = (nth(terms, count - 1), top - count + 1)
    ring.raised_adds(m, a, b, j)
    ring.distributes(m, term, raised(m, a, j), raised(m, b, j))
    vectors.sums_regroup(
      value_at(m, terms, count - 1, top, a),
      value_at(m, terms, count - 1, top, b),
      times(m, term, raised(m, a, j)),
      times(m, term, raised(m, b, j)),
    )
  }
}

// A polynomial is set by its values at the single bits.
pub proof fn values_are_picked(
  m: Degree,
  terms: [u64],
  count: Int,
  top: Int,
  images: [u64],
  z: u64,
  width: Int,
) {
  require 0 <= width <= 64,
    every i in 0..width { nth(images, i) == value_at(m, terms, count, top, unit(i)) }
  claim pick(images, z, width) == value_at(m, terms, count, top, first_bits(z, width))

  if width == 0 {
    values_add(m, terms, count, top, 0, 0)
  } else {
    values_are_picked(m, terms, count, top, images, z, width - 1)
    values_add(m, terms, count, top, first_bits(z, width - 1), unit(width - 1))
    vectors.one_more_bit(z, width - 1)
  }
}

pub proof fn picks_have_values(
  m: Degree,
  terms: [u64],
  count: Int,
  top: Int,
  points: [u64],
  images: [u64],
  mask: u64,
  size: Int,
) {
  require every l in 0..size {
    nth(images, l) == value_at(m, terms, count, top, nth(points, l))
  }

  claim pick(images, mask, size) == value_at(m, terms, count, top, pick(points, mask, size))

  if size > 0 {
    picks_have_values(m, terms, count, top, points, images, mask, size - 1)
    values_add(m, terms, count, top, pick(points, mask, size - 1), nth(points, size - 1))
  } else {
    values_add(m, terms, count, top, 0, 0)
  }
}

// Squaring a polynomial's terms squares its values and its misses, one item further on.
pub proof fn terms_raise(
  m: Degree,
  terms: [u64],
  higher: [u64],
  count: Int,
  top: Int,
  steps: Int,
  z: u64,
  syndrome: [u64],
  back: Int,
) {
  require steps >= 0,
    back >= 0,
    count <= top + 1,
    every i in 0..count { nth(higher, i) == raised(m, nth(terms, i), steps) }
  claim value_at(m, higher, count, top + steps, z)
    == raised(m, value_at(m, terms, count, top, z), steps)
  claim miss_at(m, higher, count, top + steps, syndrome, back + steps)
    == raised(m, miss_at(m, terms, count, top, syndrome, back), steps)

  if count > 0 {
    terms_raise(m, terms, higher, count - 1, top, steps, z, syndrome, back)
    term_raises(
      m,
      value_at(m, terms, count - 1, top, z),
      nth(terms, count - 1),
      z,
      top - count + 1,
      steps,
    )
    term_raises(
      m,
      miss_at(m, terms, count - 1, top, syndrome, back),
      nth(terms, count - 1),
      nth(syndrome, top - back - count + 1),
      back,
      steps,
    )
  }
}

proof fn term_raises(m: Degree, sum: u64, term: u64, z: u64, j: Int, steps: Int) {
  require j >= 0, steps >= 0
  claim raised(m, sum ^ times(m, term, raised(m, z, j)), steps)
    == raised(m, sum, steps) ^ times(m, raised(m, term, steps), raised(m, z, j + steps))

  ring.raised_adds(m, sum, times(m, term, raised(m, z, j)), steps)
  ring.raised_multiplies(m, term, raised(m, z, j), steps)
  ring.raised_twice(m, z, j, steps)
}

// A squared item of a syndrome is a sum in which the values and the locators have changed places.
pub proof fn item_raises(m: Degree, error: Factors, powers: [u64], j: Int, steps: Int, count: Int) {
  require j >= 0,
    steps >= 0,
    every l in 0..count {
      nth(powers, l) == raised(m, nth(error.locators, l), j + steps)
    }

  claim raised(m, moore_sum(m, error.locators, error.values, j, count), steps)
    == moore_sum(m, error.values, powers, steps, count)

  ring.raised_adds(m, 0, 0, steps)
  if count > 0 {
    l = count - 1
    item_raises(m, error, powers, j, steps, l)
    term_raises(
      m,
      moore_sum(m, error.locators, error.values, j, l),
      nth(error.values, l),
      nth(error.locators, l),
      j,
      steps,
    )
    ring.commutes(m, nth(powers, l), raised(m, nth(error.values, l), steps))
  }
}

// A miss is a weighted sum of the polynomial's values at the locators.
proof fn miss_of_error(
  m: Degree,
  terms: [u64],
  count: Int,
  top: Int,
  syndrome: [u64],
  back: Int,
  error: Factors,
) {
  require back >= 0, 0 <= count <= top - back + 1, error.has_items(m, syndrome, top - back + 1)

  spec found = values_at(m, terms, count, top, error.locators)
  claim miss_at(m, terms, count, top, syndrome, back)
    == moore_sum(m, error.values, found, back, error.count())

  if count == 0 {
    syndromes.moore_sum_stops(m, error.values, found, back, 0, error.count())
  } else {
    miss_of_error(m, terms, count - 1, top, syndrome, back, error)
    j = top - back - count + 1
    powers = error.locators.map(z => raised(m, z, top - count + 1))
    item_raises(m, error, powers, j, back, error.count())
    syndromes.moore_sums_combine(
      m,
      error.values,
      values_at(m, terms, count - 1, top, error.locators),
      nth(terms, count - 1),
      powers,
      found,
      back,
      error.count(),
    )
  }
}

pub proof fn roots_never_miss(
  m: Degree,
  terms: [u64],
  count: Int,
  top: Int,
  syndrome: [u64],
  back: Int,
  error: Factors,
) {
  require back >= 0, 0 <= count <= top - back + 1, error.has_items(m, syndrome, top - back + 1)
  require are_roots(m, terms, count, top, error.locators)
  claim miss_at(m, terms, count, top, syndrome, back) == 0

  miss_of_error(m, terms, count, top, syndrome, back, error)
  syndromes.moore_sum_stops(
    m,
    error.values,
    values_at(m, terms, count, top, error.locators),
    back,
    0,
    error.count(),
  )
}

// If a recurrence holds for as many items in a row as an error's rank, the locators are its roots.
pub proof fn locators_are_roots(
  m: Degree,
  terms: [u64],
  count: Int,
  top: Int,
  syndrome: [u64],
  from: Int,
  error: Factors,
) {
  require from >= 0,
    count >= 0,
    from + error.count() <= top - count + 2,
    error.has_items(m, syndrome, top - from + 1)
  require error.values.size == error.count(),
    all_fit(error.values, m),
    are_independent(error.values)
  require every back in from..from + error.count() {
    miss_at(m, terms, count, top, syndrome, back) == 0
  }

  claim are_roots(m, terms, count, top, error.locators)

  found = values_at(m, terms, count, top, error.locators)
  prove every back in from..from + error.count() {
    moore_sum(m, error.values, found, back, error.count()) == 0
  } by {
    miss_of_error(m, terms, count, top, syndrome, back, error)
  }

  syndromes.only_zeros_cancel(m, error.values, found, from, error.count())
}

// So it then holds for all of them.
pub proof fn recurrence_goes_on(
  m: Degree,
  terms: [u64],
  count: Int,
  top: Int,
  syndrome: [u64],
  from: Int,
  length: Int,
  known: Int,
  rank: Int,
) {
  require from >= 0,
    count >= 0,
    from + rank <= top - count + 2,
    top < known,
    has_error(m, length, syndrome, known, rank)
  require every back in from..from + rank { miss_at(m, terms, count, top, syndrome, back) == 0 }
  claim follows(m, terms, count, top, syndrome)

  ranks.has_a_reduced_error(m, length, syndrome, known, rank)
  prove every error: Factors {
    if error.count() <= rank
        and error.fit(length, m)
        and error.is_reduced()
        and error.has_items(m, syndrome, known) {
      follows(m, terms, count, top, syndrome)
    }
  } by {
    locators_are_roots(m, terms, count, top, syndrome, from, error)
    prove every back in 0..top - count + 2 {
      miss_at(m, terms, count, top, syndrome, back) == 0
    } by {
      roots_never_miss(m, terms, count, top, syndrome, back, error)
    }
  }
}

// Two syndromes that only differ in their latest item miss by amounts that differ by its term.
pub proof fn misses_differ(
  m: Degree,
  terms: [u64],
  count: Int,
  top: Int,
  a: [u64],
  b: [u64],
  back: Int,
) {
  require count >= 1, every j in top - back - count + 1..top - back { nth(a, j) == nth(b, j) }
  claim miss_at(m, terms, count, top, a, back) ^ miss_at(m, terms, count, top, b, back)
    == times(m, nth(terms, 0), raised(m, nth(a, top - back), back))
      ^ times(m, nth(terms, 0), raised(m, nth(b, top - back), back))

  if count > 1 {
    misses_differ(m, terms, count - 1, top, a, b, back)
    prove nth(a, top - back - count + 1) == nth(b, top - back - count + 1)
    vectors.sums_cancel(
      miss_at(m, terms, count - 1, top, a, back),
      miss_at(m, terms, count - 1, top, b, back),
      times(m, nth(terms, count - 1), raised(m, nth(a, top - back - count + 1), back)),
    )
  }
}

pub proof fn next_item_follows(
  m: Degree,
  terms: [u64],
  count: Int,
  top: Int,
  a: [u64],
  b: [u64],
  back: Int,
) {
  require count >= 1, every j in top - back - count + 1..top - back { nth(a, j) == nth(b, j) }
  require miss_at(m, terms, count, top, a, back) == 0, miss_at(m, terms, count, top, b, back) == 0
  require nth(terms, 0) != 0,
    fits(nth(terms, 0), m),
    fits(nth(a, top - back), m),
    fits(nth(b, top - back), m)
  claim nth(a, top - back) == nth(b, top - back)

  (first, second) = (nth(a, top - back), nth(b, top - back))
  misses_differ(m, terms, count, top, a, b, back)
  fields.cancels_factor(m, nth(terms, 0), raised(m, first, back), raised(m, second, back))
  ring.raised_adds(m, first, second, back)
  fields.raised_is_not_zero(m, first ^ second, back)
}

// An error whose locators are roots, and that has the syndrome's first items, has the rest too.
pub proof fn later_items_follow(
  m: Degree,
  terms: [u64],
  count: Int,
  top: Int,
  syndrome: [u64],
  error: Factors,
  known: Int,
) {
  require 1 <= count <= known + 1, error.has_items(m, syndrome, known), all_fit(syndrome, m)
  require nth(terms, 0) != 0, fits(nth(terms, 0), m)
  require follows(m, terms, count, top, syndrome), are_roots(m, terms, count, top, error.locators)
  claim error.has_items(m, syndrome, top + 1)
  decreases top + 1 - known

  if known <= top {
    own = items_of(m, error, top + 1)
    roots_never_miss(m, terms, count, top, own, top - known, error)
    next_item_follows(m, terms, count, top, syndrome, own, top - known)
    later_items_follow(m, terms, count, top, syndrome, error, known + 1)
  }
}

pub proof fn picks_raise(
  m: Degree,
  words: [u64],
  powers: [u64],
  steps: Int,
  mask: u64,
  count: Int,
) {
  require every l in 0..count { nth(powers, l) == raised(m, nth(words, l), steps) }
  claim pick(powers, mask, count) == raised(m, pick(words, mask, count), steps)

  ring.raised_adds(m, pick(words, mask, count - 1), nth(words, count - 1), steps)
  if count > 0 { picks_raise(m, words, powers, steps, mask, count - 1) }
}

pub proof fn powers_are_independent(m: Degree, words: [u64], powers: [u64], steps: Int) {
  require all_fit(words, m), are_independent(words), powers.size == words.size
  require every l in 0..words.size { powers[l] == raised(m, words[l], steps) }
  claim are_independent(powers)

  prove every mask: u64 {
    if pick(powers, mask, powers.size) == 0 { first_bits(mask, powers.size) == 0 }
  } by {
    picks_raise(m, words, powers, steps, mask, words.size)
    vectors.pick_fits(words, mask, words.size, m)
    fields.raised_is_not_zero(m, pick(words, mask, words.size), steps)
  }
}

pub proof fn locators_raise(
  m: Degree,
  locators: [u64],
  powers: [u64],
  values: [u64],
  steps: Int,
  j: Int,
  count: Int,
) {
  require steps >= 0,
    j >= 0,
    every l in 0..count { nth(powers, l) == raised(m, nth(locators, l), steps) }
  claim moore_sum(m, powers, values, j, count) == moore_sum(m, locators, values, steps + j, count)

  ring.raised_twice(m, nth(locators, count - 1), steps, j)
  if count > 0 {
    locators_raise(m, locators, powers, values, steps, j, count - 1)
  }
}

proof fn miss_finds_a_term(m: Degree, terms: [u64], count: Int, top: Int, syndrome: [u64], i: Int) {
  require i >= 0,
    every j in top - count + 1..top + 1 {
      nth(syndrome, j) == if j == top - i { 1 } else { 0 }
    }

  claim miss_at(m, terms, count, top, syndrome, 0)
    == if i < count { first_bits(nth(terms, i), m) } else { 0 }

  ring.times_one(m, nth(terms, i))
  ring.raised_multiplies(m, 1, 1, 0)
  if count > 0 { miss_finds_a_term(m, terms, count - 1, top, syndrome, i) }
}

// A polynomial that has as many independent roots as terms is 0.
pub proof fn too_many_roots(m: Degree, terms: [u64], count: Int, top: Int, roots: [u64], i: Int) {
  require 0 <= i < count <= roots.size, count <= top + 1, fits(nth(terms, i), m)
  require all_fit(roots, m), are_independent(roots), are_roots(m, terms, count, top, roots)
  claim nth(terms, i) == 0

  // Some error at those roots has a syndrome that picks out this one term.
  lowest = top - count + 1
  powers = roots.map(z => raised(m, z, lowest))
  powers_are_independent(m, roots, powers, lowest)
  sums = range_list(0, count).map(j => if j == count - 1 - i { u64(1) } else { u64(0) })
  error = Factors { locators: roots, values: solution(m, powers, sums, 0) }
  syndromes.system_is_solved(m, powers, sums, error.values)
  syndrome = items_of(m, error, top + 1)
  prove fits(1, m)
  prove every j in lowest..top + 1 {
    nth(syndrome, j) == if j == top - i { 1 } else { 0 }
  } by {
    locators_raise(m, roots, powers, error.values, lowest, j - lowest, roots.size)
  }

  miss_finds_a_term(m, terms, count, top, syndrome, i)
  roots_never_miss(m, terms, count, top, syndrome, 0, error)
}

pub proof fn miss_stops(
  m: Degree,
  terms: [u64],
  count: Int,
  more: Int,
  top: Int,
  syndrome: [u64],
  back: Int,
) {
  require 0 <= count <= more, every i in count..more { nth(terms, i) == 0 }
  claim miss_at(m, terms, more, top, syndrome, back)
    == miss_at(m, terms, count, top, syndrome, back)

  if more > count { miss_stops(m, terms, count, more - 1, top, syndrome, back) }
}

// The value of a polynomial whose terms go the other way, up from z^(2^first).
pub spec fn rising_value(m: Degree, terms: [u64], count: Int, first: Int, z: u64) -> u64 {
  claim fits(result, m)

  if count <= 0 { return 0 }
  rising_value(m, terms, count - 1, first, z)
    ^ times(m, nth(terms, count - 1), raised(m, z, first + count - 1))
}

pub proof fn terms_reverse(
  m: Degree,
  terms: [u64],
  rising: [u64],
  count: Int,
  top: Int,
  z: u64,
  done: Int,
) {
  require 0 <= done <= count, every i in 0..count { nth(rising, i) == nth(terms, count - 1 - i) }
  claim value_at(m, terms, count, top, z)
    == value_at(m, terms, count - done, top, z) ^ rising_value(m, rising, done, top - count + 1, z)

  if done > 0 {
    terms_reverse(m, terms, rising, count, top, z, done - 1)
    term = times(m, nth(rising, done - 1), raised(m, z, top - count + done))
    prove value_at(m, terms, count - (done - 1), top, z)
      == value_at(m, terms, count - done, top, z) ^ term
  }
}
