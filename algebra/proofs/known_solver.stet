// Why each stage finds its part of the error.

part of known_solver

// What a locator has become, in a syndrome that the known wires were erased from.
spec fn point_of(m: Degree, known: Wires, z: u64) -> u64 {
  raised(m, erased(m, known.rows, z), known.columns.count_ones())
}

spec fn points_of(m: Degree, known: Wires, locators: [u64]) -> [u64] {
  all_raised(m, all_erased(m, known.rows, locators), known.columns.count_ones())
}

// Whether they're independent, and have no bit on a known row.
spec fn are_new(locators: [u64], rows: u64, length: Int) -> Bool {
  are_independent(locators) and all_lie_in(locators, others_than(rows, length))
}

// Whether each word off the known rows whose point is a root is a sum of these locators.
spec fn span_the_roots(
  m: Degree,
  known: Wires,
  length: Int,
  polynomial: Polynomial,
  top: Int,
  locators: [u64],
) -> Bool {
  opaque

  every z: u64 {
    if lies_in(z, others_than(known.rows, length))
        and value_of(m, polynomial, top, point_of(m, known, z)) == 0 {
      is_sum_of(locators, z)
    }
  }
}

spec fn value_of(m: Degree, polynomial: Polynomial, top: Int, z: u64) -> u64 {
  value_at(m, polynomial.terms, polynomial.rank + 1, top, z)
}

// What the terms from `first` on add to that.
spec fn last_terms(m: Degree, polynomial: Polynomial, top: Int, first: Int, z: u64) -> u64 {
  opaque

  claim if first == 0 { result == value_of(m, polynomial, top, z) }
  claim if first == polynomial.rank + 1 { result == 0 }

  value_of(m, polynomial, top, z) ^ value_at(m, polynomial.terms, first, top, z)
}

proof fn one_more_term(m: Degree, polynomial: Polynomial, top: Int, i: Int, z: u64) {
  require 0 <= i <= polynomial.rank

  spec term = times(m, polynomial.terms[i], raised(m, z, top - i))
  claim last_terms(m, polynomial, top, i, z) == last_terms(m, polynomial, top, i + 1, z) ^ term

  (all, before) = (value_of(m, polynomial, top, z), value_at(m, polynomial.terms, i, top, z))
  prove value_at(m, polynomial.terms, i + 1, top, z) == before ^ term
}

proof fn one_term_has_no_roots(
  m: Degree,
  known: Wires,
  length: Int,
  polynomial: Polynomial,
  top: Int,
) {
  require length <= m,
    fits(known.rows, m),
    polynomial.rank == 0,
    polynomial.terms[0] != 0,
    fits(polynomial.terms[0], m)
  claim are_new([], known.rows, length) and span_the_roots(m, known, length, polynomial, top, [])

  spans.pick_is_a_sum([], 0)
  prove every z: u64 {
    if lies_in(z, others_than(known.rows, length))
        and value_of(m, polynomial, top, point_of(m, known, z)) == 0 {
      z == 0
    }
  } by {
    point = point_of(m, known, z)
    fields.no_zero_divisors(m, polynomial.terms[0], raised(m, point, top))
    fields.raised_is_not_zero(m, point, top)
    fields.raised_is_not_zero(m, erased(m, known.rows, z), known.columns.count_ones())
    subspace_maps.nothing_else_is_erased(m, known.rows, length, z)
  }
}

proof fn basis_spans_the_kernel(images: [u64], count: Int, z: u64) {
  spec basis = kernel_basis(images, count)

  require 0 <= count <= images.size <= 64,
    basis.size < 64,
    fits(z, count),
    pick(images, z, count) == 0

  claim is_sum_of(basis, z)

  if not is_sum_of(basis, z) {
    spans.one_more_is_independent(basis, z)
    basis_is_longest(images, count, basis + [z])
  }
}

spec fn are_images(
  m: Degree,
  polynomial: Polynomial,
  top: Int,
  points: [u64],
  images: [u64],
) -> Bool {
  points.size <= images.size
    and every i in 0..points.size { images[i] == value_of(m, polynomial, top, points[i]) }
}

proof fn kernel_is_small(
  m: Degree,
  polynomial: Polynomial,
  top: Int,
  points: [u64],
  images: [u64],
) {
  require polynomial.rank <= top, polynomial.terms[0] != 0, fits(polynomial.terms[0], m)
  require points.size <= 64,
    all_fit(points, m),
    are_independent(points),
    are_images(m, polynomial, top, points, images)
  claim kernel_basis(images, points.size).size <= polynomial.rank

  (terms, count, basis) = (polynomial.terms, polynomial.rank + 1, kernel_basis(images, points.size))
  roots = basis.map(mask => pick(points, mask, points.size))
  spans.picks_are_independent(points, basis, roots)
  prove every l in 0..roots.size {
    fits(roots[l], m) and value_at(m, terms, count, top, roots[l]) == 0
  } by {
    vectors.pick_fits(points, basis[l], points.size, m)
    recurrences.picks_have_values(m, terms, count, top, points, images, basis[l], points.size)
  }

  if count <= roots.size { recurrences.too_many_roots(m, terms, count, top, roots, 0) }
}

proof fn kernel_has_the_new_locators(
  m: Degree,
  known: Wires,
  length: Int,
  polynomial: Polynomial,
  top: Int,
  images: [u64],
  locators: [u64],
) {
  spec mask = others_than(known.rows, length)
  spec others = units_of(mask)
  spec points = points_of(m, known, others)

  require length <= m,
    fits(known.rows, m),
    polynomial.rank <= top,
    polynomial.terms[0] != 0,
    fits(polynomial.terms[0], m)
  require images.size == 64, are_images(m, polynomial, top, points, images)
  require are_picked(others, kernel_basis(images, others.size), locators)

  claim locators.size <= polynomial.rank and are_new(locators, known.rows, length)
  claim span_the_roots(m, known, length, polynomial, top, locators)

  (size, steps) = (others.size, known.columns.count_ones())
  (basis, between) = (kernel_basis(images, size), all_erased(m, known.rows, others))
  spans.units_are_a_basis(mask, length, m)
  subspace_maps.others_stay_independent(m, known.rows, length, others)
  recurrences.powers_are_independent(m, between, points, steps)
  kernel_is_small(m, polynomial, top, points, images)
  spans.picks_are_independent(others, basis, locators)
  prove every l in 0..locators.size { lies_in(locators[l], mask) } by {
    spans.pick_lies_in(others, basis[l], size, mask)
  }

  prove every z: u64 {
    if lies_in(z, mask) and value_of(m, polynomial, top, point_of(m, known, z)) == 0 {
      is_sum_of(locators, z)
    }
  } by {
    spans.units_span_the_mask(mask, z)
    bits = summands_of(others, z)
    subspace_maps.picks_are_erased(m, known.rows, others, bits, size)
    recurrences.picks_raise(m, between, points, steps, bits, size)
    recurrences.picks_have_values(
      m,
      polynomial.terms,
      polynomial.rank + 1,
      top,
      points,
      images,
      bits,
      size,
    )
    basis_spans_the_kernel(images, size, bits)
    spans.picks_compose(others, basis, locators, summands_of(basis, bits), basis.size)
  }
}

// What's left of a syndrome is that of an error within the allowance.
proof fn an_error_is_left(m: Degree, known: Wires, syndrome: [u64], sums: [u64], error: [u64]) {
  require error.size <= 64, is_findable(m, known, syndrome, error)
  require is_erased(m, known, syndrome, sums), sums.size == syndrome.size - known.count()
  claim has_error(m, m, sums, sums.size, sums.size / 2)

  prove every rest: Factors {
    if rest.count() <= sums.size / 2 and is_rest(rest, known, error, m) {
      has_error(m, m, sums, sums.size, sums.size / 2)
    }
  } by {
    allowance.only_the_rest_is_left(m, rest, known, error, syndrome, sums)
  }
}

proof fn roots_locate_the_error(
  m: Degree,
  known: Wires,
  syndrome: [u64],
  sums: [u64],
  polynomial: Polynomial,
  found: [u64],
  error: [u64],
) {
  spec top = sums.size - 1
  spec all = found + units_of(known.rows)

  require error.size <= 64, fits(known.columns, m), is_findable(m, known, syndrome, error)
  require is_erased(m, known, syndrome, sums), sums.size == syndrome.size - known.count()
  require is_recurrence(m, sums, polynomial.terms, polynomial.rank, top),
    2 * polynomial.rank <= sums.size
  require span_the_roots(m, known, error.size, polynomial, top, found), all.size <= 64

  claim locates(all, known.columns, error)

  prove every rest: Factors {
    if rest.count() <= sums.size / 2 and is_rest(rest, known, error, m) {
      locates(all, known.columns, error)
    }
  } by {
    least = least_rest(rest, known, error, m)
    left = without_wires(m, known, least)
    allowance.only_the_rest_is_left(m, least, known, error, syndrome, sums)
    subspace_maps.others_stay_independent(m, known.columns, m, least.values)
    recurrences.locators_are_roots(m, polynomial.terms, polynomial.rank + 1, top, sums, 0, left)
    prove every l in 0..least.count() { is_sum_of(found, least.locators[l]) } by {
      prove left.locators[l] == point_of(m, known, least.locators[l])
    }

    allowance.rest_locates_the_error(least, known, error, m, found)
  }
}

proof fn no_rows_are_erased(m: Degree, columns: u64, syndrome: [u64], sums: [u64]) {
  require every error: Factors {
    if error.has_items(m, syndrome, syndrome.size) {
      without_columns(m, columns, error).has_items(m, sums, sums.size)
    }
  }

  claim is_erased(m, Wires { columns }, syndrome, sums)

  prove every error: Factors {
    if error.has_items(m, syndrome, syndrome.size) {
      without_wires(m, Wires { columns }, error).has_items(m, sums, sums.size)
    }
  } by {
    points_are_powers(m, columns, error.locators)
  }
}

proof fn points_are_powers(m: Degree, columns: u64, locators: [u64]) {
  spec points = points_of(m, Wires { columns }, locators)
  spec powers = all_raised(m, locators, columns.count_ones())
  claim points == powers

  prove every l in 0..locators.size { points[l] == powers[l] } by {
    ring.raised_twice(m, locators[l], 0, columns.count_ones())
  }
}

// Whether the error has this syndrome, and off the known columns needs no other locators.
spec fn is_located(
  m: Degree,
  locators: [u64],
  columns: u64,
  syndrome: [u64],
  error: [u64],
) -> Bool {
  error.size <= m
    and all_fit(error, m)
    and is_syndrome(m, error, syndrome)
    and locators.size <= 64
    and are_independent(locators)
    and all_fit(locators, error.size)
    and locates(locators, columns, error)
}

proof fn solution_is_erased(
  m: Degree,
  locators: [u64],
  columns: u64,
  syndrome: [u64],
  sums: [u64],
  solved: [u64],
  error: [u64],
) {
  spec powers = all_raised(m, locators, columns.count_ones())

  require is_located(m, locators, columns, syndrome, error),
    is_erased(m, Wires { columns }, syndrome, sums)
  require sums.size == solved.size == locators.size,
    are_independent(powers),
    is_solution(m, powers, sums, solved)

  claim solved == all_erased(m, columns, values_for(locators, columns, error, m))

  rest = Factors { locators, values: values_for(locators, columns, error, m) }
  allowance.only_the_rest_is_left(m, rest, Wires { columns }, error, syndrome, sums)
  points_are_powers(m, columns, locators)
  syndromes.only_one_solution(m, powers, solved, all_erased(m, columns, rest.values))
}

// The kernel of some independent words and one more says whether that's a sum of them, and of
// which.
proof fn kernel_has_the_summands(words: [u64], z: u64, longer: [u64]) {
  spec size = words.size
  spec basis = kernel_basis(longer, size + 1)

  require size < longer.size == 64,
    are_independent(words),
    longer[size] == z,
    every l in 0..size { longer[l] == words[l] }

  claim if basis.size == 0 { not is_sum_of(words, z) } else { pick(words, basis[0], size) == z }

  if basis.size > 0 {
    vectors.independent_is_not_zero(basis, 0)
    spans.last_word_is_the_sum(words, z, longer, basis[0])
  } else if is_sum_of(words, z) {
    mask = summands_of(words, z)
    vectors.bits_of_unit(size, size + 1)
    vectors.fits_more(mask, size, size + 1)
    spans.same_picks(longer, mask, words, mask, size)
    vectors.pick_stops(longer, mask, size, size + 1)
    vectors.pick_one(longer, size, size + 1)
    vectors.picks_add(longer, mask, unit(size), size + 1)
    basis_spans_the_kernel(longer, size + 1, mask ^ unit(size))
    prove pick(basis, summands_of(basis, mask ^ unit(size)), 0) == 0
  }
}

proof fn image_is_a_sum(m: Degree, mask: u64, z: u64) {
  spec others = units_of(others_than(mask, m))

  require lies_in(z, others_than(mask, m))

  claim is_sum_of(all_erased(m, mask, others), erased(m, mask, z))

  spans.units_span_the_mask(others_than(mask, m), z)
  subspace_maps.picks_are_erased(m, mask, others, summands_of(others, z), others.size)
}

// Whether these words are off the mask, and are erased to the images.
spec fn are_sources(m: Degree, mask: u64, images: [u64], sources: [u64]) -> Bool {
  sources.size == images.size and every l in 0..images.size {
    lies_in(sources[l], others_than(mask, m)) and erased(m, mask, sources[l]) == images[l]
  }
}

proof fn only_one_source(m: Degree, mask: u64, images: [u64], found: [u64], real: [u64]) {
  require fits(mask, m), are_sources(m, mask, images, real)
  claim every l in 0..images.size {
    is_sum_of(all_erased(m, mask, units_of(others_than(mask, m))), images[l])
  } by {
    image_is_a_sum(m, mask, real[l])
  }

  claim if are_sources(m, mask, images, found) { found == real } by {
    prove every l in 0..real.size { found[l] == real[l] } by {
      subspace_maps.others_stay_apart(m, mask, found[l], real[l])
    }
  }
}

proof fn nothing_is_erased(m: Degree, values: [u64]) {
  require all_fit(values, m)
  claim are_sources(m, 0, values, values)
}

proof fn columns_have_these_locators(
  m: Degree,
  columns: u64,
  syndrome: [u64],
  sums: [u64],
  solved: [u64],
  locators: [u64],
  error: [u64],
) {
  spec values = units_of(columns)
  spec count = values.size

  require fits(columns, m),
    1 <= count <= syndrome.size < error.size <= m,
    all_lie_in(error, columns),
    is_syndrome(m, error, syndrome)
  require sums.size == solved.size == locators.size == count, is_solution(m, values, sums, solved)
  require every j in 0..count { sums[j] == raised(m, syndrome[count - 1 - j], j) }
  require every l in 0..count {
    locators[l] == if count == 1 { solved[l] } else { raised(m, solved[l], m - (count - 1)) }
  }

  claim Factors { locators, values }.is_spelled(error)

  spans.units_are_a_basis(columns, m, m)
  prove every i in 0..error.size { is_sum_of(values, error[i]) } by {
    spans.units_span_the_mask(columns, error[i])
  }

  real = Factors { locators: locators_for(values, error), values }
  powers = all_raised(m, real.locators, count - 1)
  prove every j in 0..count { moore_sum(m, values, powers, j, count) == sums[j] } by {
    ranks.syndrome_of_pairs(m, real.locators, values, error, count - 1 - j, count)
    recurrences.item_raises(m, real, powers, count - 1 - j, j, count)
  }

  syndromes.only_one_solution(m, values, solved, powers)
  prove every l in 0..count { locators[l] == real.locators[l] } by {
    vectors.fits_more(real.locators[l], error.size, m)
    ring.raised_twice(m, real.locators[l], count - 1, m - (count - 1))
    fields.squarings_come_back(m, real.locators[l])
  }
}
