// The terms and the lemmas that tie the general decoder's stages together.

part of gabidulin

// Whether row j has (x^i)^(2^(top - j)) for each i.
spec fn is_evaluator(m: Degree, entries: [List<u64>], top: Int, length: Int) -> Bool {
  opaque

  every j in 0..entries.size {
    every i in 0..length { nth(entries[j], i) == raised(m, unit(i), top - j) }
  }
}

// Whether a word has the syndrome of one with no data and these checks.
spec fn are_offsets(shape: Shape, word: [u64], offsets: [u64]) -> Bool {
  (m, count) = (shape.degree, 2 * shape.strength)
  every j in 0..count {
    check_sum(m, word, j) == tail_sum(m, shape.length - count, offsets, j, count)
  }
}

spec fn is_spelled_error(shape: Shape, syndrome: [u64], error: [u64]) -> Bool {
  opaque

  any found: Factors { shape.is_error(syndrome, found) and found.is_spelled(error) }
}

proof fn evaluator_finds_values(
  m: Degree,
  entries: [List<u64>],
  top: Int,
  length: Int,
  terms: [u64],
  vector: [u64],
  i: Int,
  count: Int,
) {
  require is_evaluator(m, entries, top, length), 0 <= i < length, count <= entries.size
  require every j in 0..count { nth(vector, j) == nth(terms, j) }
  claim column_sum(m, entries, 0, vector, i, count) == value_at(m, terms, count, top, unit(i))

  if count > 0 {
    evaluator_finds_values(m, entries, top, length, terms, vector, i, count - 1)
  }
}

proof fn only_no_offsets_are_sound(shape: Shape, word: [u64], offsets: [u64]) {
  spec m = shape.degree
  spec count = 2 * shape.strength
  spec first = shape.length - count

  require shape.is_valid(), all_fit(offsets, m), count <= offsets.size
  require every j in 0..count {
    check_sum(m, word, j) == tail_sum(m, first, offsets, j, count)
  }

  claim shape.has_codeword(word) == every k in 0..count { offsets[k] == 0 }

  if shape.has_codeword(word) {
    encoding.units_are_independent(m, first, count, units_from(first, count))
    syndromes.only_zeros_cancel(m, units_from(first, count), offsets, 0, count)
  } else if every k in 0..count { offsets[k] == 0 } {
    prove every j in 0..count { check_sum(m, word, j) == 0 } by {
      syndromes.moore_sum_stops(m, units_from(first, count), offsets, j, 0, count)
    }
  }
}

proof fn ratios_share_an_inverse(m: Degree, first: u64, second: u64, inverse: u64) {
  require fits(first, m), fits(second, m), times(m, times(m, first, second), inverse) == 1

  spec symbols = times(m, square(m, second), inverse)
  claim times(m, first, symbols) == second
  claim times(m, times(m, times(m, square(m, first), first), inverse), symbols) == first

  both = times(m, first, second)
  fields.divides(m, first, both, inverse)
  fields.divides(m, second, both, inverse)
  prove times(m, first, symbols) == second by {
    ring.associates(m, first, square(m, second), inverse)
    ring.associates(m, first, second, second)
    ring.commutes(m, both, second)
  }

  ring.swaps(m, times(m, square(m, first), first), inverse, symbols)
  ring.associates(m, square(m, first), first, symbols)
  ring.associates(m, first, first, second)
}

// The kernel of the shortest recurrence's polynomial is as large as its rank, if any error has
// that.
pub proof fn kernel_has_the_locators(
  shape: Shape,
  syndrome: [u64],
  terms: [u64],
  rank: Int,
  top: Int,
  images: [u64],
) {
  spec m = shape.degree
  spec basis = kernel_basis(images, shape.length)

  require shape.is_valid(),
    is_recurrence(m, syndrome, terms, rank, top),
    2 * rank - 1 <= top < 2 * shape.strength
  require rank >= 1, not shape.has_error(syndrome, rank - 1), images.size == 64
  require every i in 0..shape.length { images[i] == value_at(m, terms, rank + 1, top, unit(i)) }

  claim all_fit(basis, m) and are_roots(m, terms, rank + 1, top, basis)
  claim if shape.has_error(syndrome, rank) { basis.size == rank }

  prove every z: u64 {
    if fits(z, shape.length) {
      (pick(images, z, shape.length) == 0) == (value_at(m, terms, rank + 1, top, z) == 0)
    }
  } by {
    recurrences.values_are_picked(m, terms, rank + 1, top, images, z, shape.length)
  }

  same_roots_have_the_locators(shape, syndrome, terms, rank, top, images)
}

// The same, for any map that has that polynomial's roots.
pub proof fn same_roots_have_the_locators(
  shape: Shape,
  syndrome: [u64],
  terms: [u64],
  rank: Int,
  top: Int,
  images: [u64],
) {
  spec m = shape.degree
  spec basis = kernel_basis(images, shape.length)

  require shape.is_valid(),
    is_recurrence(m, syndrome, terms, rank, top),
    2 * rank - 1 <= top < 2 * shape.strength
  require rank >= 1, not shape.has_error(syndrome, rank - 1), images.size == 64
  require every z: u64 {
    if fits(z, shape.length) {
      (pick(images, z, shape.length) == 0) == (value_at(m, terms, rank + 1, top, z) == 0)
    }
  }

  claim all_fit(basis, m) and are_roots(m, terms, rank + 1, top, basis)
  claim if shape.has_error(syndrome, rank) { basis.size == rank }

  if basis.size > rank {
    recurrences.too_many_roots(m, terms, rank + 1, top, basis, 0)
  }

  if shape.has_error(syndrome, rank) {
    decoding.has_a_least_error(shape, syndrome, rank)
    prove every least: Factors {
      if shape.is_least_error(syndrome, least, rank) { rank <= basis.size }
    } by {
      recurrences.locators_are_roots(m, terms, rank + 1, top, syndrome, 0, least)
      basis_is_longest(images, shape.length, least.locators)
    }
  }
}
