// The formulas for an error of rank 1 or 2, which the shortcuts use.

import ./decoding { is_recurrence }
import ./fields
import ./ranks { Factors, has_error }
import ./recurrences { miss_at, value_at }
import ./ring { Degree, raised, square, times }
import ./vectors { all_fit, fits, nth }

// The determinant whose rows are (a, b) and (c, d).
pub spec fn cross(m: Degree, a: u64, b: u64, c: u64, d: u64) -> u64 {
  claim fits(result, m)

  times(m, a, d) ^ times(m, b, c)
}

// The determinant of columns i and k, in the matrix whose rows are the syndrome from item 1, and
// its squares from item 0.
pub spec fn minor_of(m: Degree, s: [u64], i: Int, k: Int) -> u64 {
  cross(m, nth(s, i + 1), nth(s, k + 1), square(m, nth(s, i)), square(m, nth(s, k)))
}

// The terms in z^8, z^4 and z^2 of the polynomial whose roots are the locators.
pub spec fn pair_terms(m: Degree, s: [u64]) -> [u64] {
  [minor_of(m, s, 0, 1), minor_of(m, s, 0, 2), minor_of(m, s, 1, 2)]
}

pub spec fn is_pair_root(m: Degree, s: [u64], z: u64) -> Bool {
  value_at(m, pair_terms(m, s), 3, 3, z) == 0
}

pub spec fn one_pair(locator: u64, value: u64) -> Factors {
  Factors { locators: [locator], values: [value] }
}

pub spec fn two_pairs(locators: (u64, u64), values: (u64, u64)) -> Factors {
  Factors { locators: [locators.0, locators.1], values: [values.0, values.1] }
}

// What one pair adds to item j.
pub spec fn share(m: Degree, locator: u64, value: u64, j: Int) -> u64 {
  times(m, value, raised(m, locator, j))
}

pub proof fn items_are_shares(m: Degree, locators: (u64, u64), values: (u64, u64), j: Int) {
  claim one_pair(locators.0, values.0).item(m, j) == share(m, locators.0, values.0, j)
  claim two_pairs(locators, values).item(m, j)
    == share(m, locators.0, values.0, j) ^ share(m, locators.1, values.1, j)
}

pub proof fn next_share(m: Degree, locator: u64, value: u64, j: Int) {
  require j >= 0
  claim share(m, locator, value, j + 1)
    == times(m, share(m, locator, value, j), raised(m, locator, j))
  claim times(m, share(m, locator, value, j + 1), value) == square(m, share(m, locator, value, j))

  z = raised(m, locator, j)
  ring.associates(m, value, z, z)
  ring.associates(m, times(m, value, z), z, value)
  ring.commutes(m, z, value)
}

// The minors of two rows cancel each of them.
pub proof fn cross_cancels(m: Degree, a0: u64, a1: u64, a2: u64, b0: u64, b1: u64, b2: u64) {
  spec c0 = cross(m, a1, a2, b1, b2)
  spec c1 = cross(m, a0, a2, b0, b2)
  spec c2 = cross(m, a0, a1, b0, b1)
  claim times(m, c2, a2) ^ times(m, c1, a1) ^ times(m, c0, a0) == 0
  claim times(m, c2, b2) ^ times(m, c1, b1) ^ times(m, c0, b0) == 0

  cross_cancels_first(m, a0, a1, a2, b0, b1, b2)
  cross_cancels_first(m, b0, b1, b2, a0, a1, a2)
  rows_swap(m, a1, a2, b1, b2)
}

pub proof fn rows_swap(m: Degree, a: u64, b: u64, c: u64, d: u64) {
  claim cross(m, a, b, c, d) == cross(m, c, d, a, b) == cross(m, a, c, b, d)

  ring.commutes(m, a, d)
  ring.commutes(m, b, c)
}

proof fn cross_cancels_first(m: Degree, a0: u64, a1: u64, a2: u64, b0: u64, b1: u64, b2: u64) {
  claim times(m, cross(m, a0, a1, b0, b1), a2)
      ^ times(m, cross(m, a0, a2, b0, b2), a1)
      ^ times(m, cross(m, a1, a2, b1, b2), a0)
    == 0

  ring.distributes(m, a2, times(m, a0, b1), times(m, a1, b0))
  ring.distributes(m, a1, times(m, a0, b2), times(m, a2, b0))
  ring.distributes(m, a0, times(m, a1, b2), times(m, a2, b1))
  ring.ends_swap(m, a0, b1, a2)
  ring.ends_swap(m, a1, b0, a2)
  ring.ends_swap(m, a0, b2, a1)
}

pub proof fn pair_terms_hold(m: Degree, s: [u64]) {
  require all_fit(s, m), minor_of(m, s, 0, 1) != 0
  claim is_recurrence(m, s, pair_terms(m, s), 2, 3)

  cross_cancels(
    m,
    nth(s, 1),
    nth(s, 2),
    nth(s, 3),
    square(m, nth(s, 0)),
    square(m, nth(s, 1)),
    square(m, nth(s, 2)),
  )

  three_terms(m, pair_terms(m, s), 3, s, 0, 0)
  three_terms(m, pair_terms(m, s), 3, s, 1, 0)
}

pub proof fn three_terms(m: Degree, terms: [u64], top: Int, s: [u64], back: Int, z: u64) {
  claim miss_at(m, terms, 3, top, s, back)
    == times(m, nth(terms, 0), raised(m, nth(s, top - back), back))
      ^ times(m, nth(terms, 1), raised(m, nth(s, top - back - 1), back))
      ^ times(m, nth(terms, 2), raised(m, nth(s, top - back - 2), back))
  claim value_at(m, terms, 3, top, z)
    == times(m, nth(terms, 0), raised(m, z, top))
      ^ times(m, nth(terms, 1), raised(m, z, top - 1))
      ^ times(m, nth(terms, 2), raised(m, z, top - 2))
}

pub proof fn one_pair_has_no_minor(m: Degree, locator: u64, value: u64, i: Int, k: Int) {
  require i >= 0, k >= 0
  claim cross(
    m,
    share(m, locator, value, i + 1),
    share(m, locator, value, k + 1),
    square(m, share(m, locator, value, i)),
    square(m, share(m, locator, value, k)),
  ) == 0

  next_share(m, locator, value, i)
  next_share(m, locator, value, k)
  ring.fronts_swap(m, share(m, locator, value, i + 1), share(m, locator, value, k + 1), value)
}

pub proof fn minor_needs_two(m: Degree, length: Int, s: [u64], known: Int) {
  require known >= 3, minor_of(m, s, 0, 1) != 0
  claim not has_error(m, length, s, known, 1)

  prove every error: Factors { not (error.count() <= 1 and error.has_items(m, s, known)) } by {
    (locator, value) =
      (nth(error.locators, 0), if error.count() == 0 { u64(0) } else { nth(error.values, 0) })
    prove every j in 0..3 { nth(s, j) == share(m, locator, value, j) } by {
      prove nth(s, j) == error.item(m, j)
    }

    one_pair_has_no_minor(m, locator, value, 0, 1)
  }
}

// The values at two locators, given the inverse of their sum.
pub proof fn two_values_solve(
  m: Degree,
  locators: (u64, u64),
  values: (u64, u64),
  first: u64,
  second: u64,
  inverse: u64,
) {
  spec y = locators.0
  spec z = locators.1

  require fits(y, m), fits(z, m), fits(first, m), fits(second, m), times(m, y ^ z, inverse) == 1
  require times(m, values.0, y) == times(m, second ^ times(m, first, z), inverse)
  require times(m, values.1, z) == times(m, second ^ times(m, first, y), inverse)

  claim two_pairs(locators, values).item(m, 0) == first
    and two_pairs(locators, values).item(m, 1) == second

  (a, b) = (second ^ times(m, first, z), second ^ times(m, first, y))
  items_are_shares(m, locators, values, 0)
  items_are_shares(m, locators, values, 1)
  prove raised(m, y, 0) == y and raised(m, z, 0) == z
  prove a ^ b == times(m, first, y ^ z) by { ring.distributes(m, first, y, z) }
  prove times(m, a, y) ^ times(m, b, z) == times(m, second, y ^ z) by {
    ring.distributes(m, y, second, times(m, first, z))
    ring.distributes(m, z, second, times(m, first, y))
    ring.distributes(m, second, y, z)
    ring.swaps(m, first, y, z)
  }

  prove times(m, a, inverse) ^ times(m, b, inverse) == first by {
    ring.distributes(m, inverse, a, b)
    fields.divides(m, first, y ^ z, inverse)
  }

  next_share(m, y, values.0, 0)
  next_share(m, z, values.1, 0)
  ring.distributes(m, inverse, times(m, a, y), times(m, b, z))
  fields.divides(m, second, y ^ z, inverse)
}

// Two roots that account for the first two items account for the next two.
pub proof fn pair_of_roots_is_enough(
  m: Degree,
  s: [u64],
  locators: (u64, u64),
  values: (u64, u64),
) {
  spec error = two_pairs(locators, values)

  require all_fit(s, m),
    minor_of(m, s, 0, 1) != 0,
    is_pair_root(m, s, locators.0),
    is_pair_root(m, s, locators.1)
  require error.item(m, 0) == nth(s, 0), error.item(m, 1) == nth(s, 1)

  claim error.has_items(m, s, 4)

  pair_terms_hold(m, s)
  recurrences.later_items_follow(m, pair_terms(m, s), 3, 3, s, error, 2)
}
