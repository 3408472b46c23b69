// What each of the decoders has to do, and the lemmas that they share.

import ./encoding { syndrome_of }
import ./fields
import ./ranks { Factors, has_error }
import ./recurrences { follows, items_of, miss_at }
import ./ring { Degree, times }
import ./syndromes { check_sum, is_codeword }
import ./vectors { all_fit, fits, nth }

// A Gabidulin code of `length` symbols, each of `degree` bits.
pub spec data Shape { degree: Degree, length: Int, strength: Int }

pub type Diagnosis = sound | correctable | hopeless

pub spec fn Shape.is_valid(self) -> Bool { 0 < 2 * @strength < @length <= @degree }

pub spec fn Shape.has_codeword(self, word: [u64]) -> Bool { is_codeword(@degree, @strength, word) }

// Whether an error of at most this rank has the syndrome.
pub spec fn Shape.has_error(self, syndrome: [u64], rank: Int) -> Bool {
  has_error(@degree, @length, syndrome, 2 * @strength, rank)
}

// Whether this error is within the strength, and has the syndrome.
pub spec fn Shape.is_error(self, syndrome: [u64], error: Factors) -> Bool {
  error.count() <= @strength
    and error.fit(@length, @degree)
    and error.has_items(@degree, syndrome, 2 * @strength)
}

pub spec fn Shape.is_error_of(self, word: [u64], error: Factors) -> Bool {
  @is_error(syndrome_of(@degree, word), error)
}

pub spec fn Shape.is_least_error(self, syndrome: [u64], error: Factors, rank: Int) -> Bool {
  error.count() == rank
    and error.is_reduced()
    and error.fit(@length, @degree)
    and error.has_items(@degree, syndrome, 2 * @strength)
}

// Just the codewords are sound, and a word is only hopeless if no error within the strength has its
// syndrome.
pub spec fn Shape.allows(self, word: [u64], diagnosis: Diagnosis) -> Bool {
  (diagnosis is :sound) == @has_codeword(word)
    and not (diagnosis is :hopeless and @has_error(syndrome_of(@degree, word), @strength))
}

// Whether each item up to `top` follows from the `rank` before it.
pub spec fn is_recurrence(m: Degree, syndrome: [u64], terms: [u64], rank: Int, top: Int) -> Bool {
  rank >= 0
    and nth(terms, 0) != 0
    and fits(nth(terms, 0), m)
    and follows(m, terms, rank + 1, top, syndrome)
}

pub proof fn errors_carry_over(shape: Shape, syndrome: [u64], rank: Int, same: [u64], more: Int) {
  require rank <= more, every j in 0..2 * shape.strength { nth(syndrome, j) == nth(same, j) }
  claim if shape.has_error(syndrome, rank) { shape.has_error(same, more) }
}

pub proof fn only_zeros_need_no_error(shape: Shape, syndrome: [u64]) {
  claim shape.has_error(syndrome, 0) == every j in 0..2 * shape.strength { nth(syndrome, j) == 0 }
}

pub proof fn syndrome_stands_for_word(shape: Shape, word: [u64], syndrome: [u64]) {
  spec own = syndrome_of(shape.degree, word)

  require shape.is_valid(),
    every j in 0..2 * shape.strength { nth(syndrome, j) == check_sum(shape.degree, word, j) }

  claim shape.has_codeword(word) == shape.has_error(syndrome, 0)
  claim every rank in 0..shape.strength + 1 {
    if shape.has_error(own, rank) { shape.has_error(syndrome, rank) }
  } by {
    errors_carry_over(shape, own, rank, syndrome, rank)
  }

  claim every error: Factors {
    if shape.is_error(syndrome, error) { shape.is_error_of(word, error) }
  }

  only_zeros_need_no_error(shape, syndrome)
}

// An error within the strength has no more rank than a recurrence that holds for that many items.
pub proof fn recurrence_sets_the_rank(
  shape: Shape,
  syndrome: [u64],
  terms: [u64],
  rank: Int,
  top: Int,
) {
  spec m = shape.degree
  spec known = 2 * shape.strength

  require shape.is_valid(),
    all_fit(syndrome, m),
    is_recurrence(m, syndrome, terms, rank, top),
    shape.strength + rank - 1 <= top < known

  claim if shape.has_error(syndrome, shape.strength) { shape.has_error(syndrome, rank) }
  claim if rank == 0 and top == known - 1 { shape.has_error(syndrome, 0) }

  if rank == 0 and top == known - 1 {
    nothing = Factors { locators: [], values: [] }
    recurrences.later_items_follow(m, terms, 1, top, syndrome, nothing, 0)
  } else if shape.has_error(syndrome, shape.strength) {
    ranks.has_a_reduced_error(m, shape.length, syndrome, known, shape.strength)
    prove every least: Factors {
      if least.count() <= shape.strength and shape.is_least_error(syndrome, least, least.count()) {
        shape.has_error(syndrome, rank)
      }
    } by {
      recurrences.locators_are_roots(m, terms, rank + 1, top, syndrome, 0, least)
      if least.count() > rank {
        recurrences.too_many_roots(m, terms, rank + 1, top, least.locators, 0)
      }
    }
  }
}

pub proof fn has_a_least_error(shape: Shape, syndrome: [u64], rank: Int) {
  require shape.has_error(syndrome, rank), not shape.has_error(syndrome, rank - 1)
  claim any least: Factors { shape.is_least_error(syndrome, least, rank) }

  ranks.has_a_reduced_error(shape.degree, shape.length, syndrome, 2 * shape.strength, rank)
}

// An error that has twice as many of the first items as its rank has all that follow from them.
pub proof fn agreement_goes_on(
  shape: Shape,
  syndrome: [u64],
  terms: [u64],
  rank: Int,
  top: Int,
  error: Factors,
) {
  spec m = shape.degree

  require is_recurrence(m, syndrome, terms, rank, top), all_fit(syndrome, m), 2 * rank - 1 <= top
  require error.count() <= rank, error.fit(shape.length, m), error.has_items(m, syndrome, 2 * rank)

  claim error.has_items(m, syndrome, top + 1)

  own = items_of(m, error, top + 1)
  from = top + 1 - 2 * rank
  prove every back in from..from + rank { miss_at(m, terms, rank + 1, top, own, back) == 0 } by {
    recurrences.misses_differ(m, terms, rank + 1, top, own, syndrome, back)
  }

  recurrences.recurrence_goes_on(m, terms, rank + 1, top, own, from, shape.length, top + 1, rank)
  same_recurrence_gives_same_items(m, syndrome, own, terms, rank, top, rank)
}

proof fn same_recurrence_gives_same_items(
  m: Degree,
  a: [u64],
  b: [u64],
  terms: [u64],
  rank: Int,
  top: Int,
  known: Int,
) {
  require is_recurrence(m, a, terms, rank, top),
    is_recurrence(m, b, terms, rank, top),
    all_fit(a, m),
    all_fit(b, m)
  require rank <= known, every j in 0..known { nth(a, j) == nth(b, j) }
  claim every j in 0..top + 1 { nth(a, j) == nth(b, j) }
  decreases top + 1 - known

  if known <= top {
    recurrences.next_item_follows(m, terms, rank + 1, top, a, b, top - known)
    same_recurrence_gives_same_items(m, a, b, terms, rank, top, known + 1)
  }
}

pub proof fn items_of_one_pair(m: Degree, error: Factors, first: u64, second: u64) {
  require error.count() == 1, error.values.size == 1, fits(error.locators[0], m)
  require first == times(m, error.values[0], error.locators[0]),
    second == times(m, first, error.locators[0])
  claim error.item(m, 0) == first and error.item(m, 1) == second

  ring.associates(m, error.values[0], error.locators[0], error.locators[0])
}

// The locator of an error of rank 1 is the ratio of its syndrome's first two items.
pub proof fn rank_one_has_one_locator(shape: Shape, syndrome: [u64], ratio: u64) {
  spec m = shape.degree
  spec goal = nth(syndrome, 0) != 0
    and nth(syndrome, 1) != 0
    and (times(m, nth(syndrome, 0), ratio) != nth(syndrome, 1) or fits(ratio, shape.length))

  require shape.is_valid(), not shape.has_error(syndrome, 0), fits(ratio, m)

  claim if shape.has_error(syndrome, 1) { goal }

  if shape.has_error(syndrome, 1) {
    has_a_least_error(shape, syndrome, 1)
    prove every least: Factors {
      if shape.is_least_error(syndrome, least, 1) { goal }
    } by {
      (locator, value) = (least.locators[0], least.values[0])
      vectors.fits_more(locator, shape.length, m)
      vectors.independent_is_not_zero(least.locators, 0)
      first = times(m, value, locator)
      items_of_one_pair(m, least, first, times(m, first, locator))
      fields.no_zero_divisors(m, first, locator)
      fields.cancels_factor(m, first, ratio, locator)
    }
  }
}

// An error that's found in the longest word is within a shorter one, if that has any error at all.
pub proof fn only_error_fits(shape: Shape, syndrome: [u64], error: Factors) {
  spec m = shape.degree
  spec longest = Shape { ..shape, length: m }

  require shape.is_valid(),
    longest.is_error(syndrome, error),
    not longest.has_error(syndrome, error.count() - 1)

  claim if shape.has_error(syndrome, shape.strength) { all_fit(error.locators, shape.length) }

  ranks.least_error_is_reduced(m, m, syndrome, 2 * shape.strength, error)
  prove every other: Factors {
    if shape.is_error(syndrome, other) { all_fit(error.locators, shape.length) }
  } by {
    ranks.syndrome_tells_errors_apart(m, m, error, other)
    ranks.alike_locators_fit(error, other, shape.length)
  }
}
