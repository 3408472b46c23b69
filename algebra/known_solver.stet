// Finds an error from its syndrome, when some of its wires are known. Coding theory calls those
// erasures. Here a word is a wide grid, so its rows are symbols, and its columns are their bits.
//
// A known row gives away a locator, and a known column gives away a value. With both erased from
// the syndrome, what's left of it shows the other locators. The locators then give the error off
// the known columns, and once that's corrected, the known values give the rest.
//
// If no error within the allowance has the syndrome, these may still write one. So the caller has
// to check that the corrected word is a codeword.

part proofs/known_solver

import ../grid/wires { Wires }
import ../grid/words { low_bits }
import ../theory/allowance {
  has_rank_off, is_erased, is_findable, is_inside, is_rest, least_rest, locates, struck_out,
  values_for, without_wires,
}
import ../theory/decoding { is_recurrence }
import ../theory/fields
import ../theory/ranks { Factors, has_error }
import ../theory/recurrences { value_at }
import ../theory/ring { Degree, raised, times }
import ../theory/spans {
  all_lie_in, are_picked, is_sum_of, lies_in, locators_for, others_than, summands_of, units_of,
}
import ../theory/subspace_maps { all_erased, all_raised, erased, without_columns }
import ../theory/syndromes { is_syndrome, moore_sum }
import ../theory/vectors { all_fit, are_independent, fits, pick, unit }
import ./eraser { Count, Eraser, list_units }
import ./field { Field }
import ./gabidulin { spell }
import ./kernel { basis_is_longest, kernel, kernel_basis }
import ./locator { Polynomial }
import ./moore { is_solution }

const max_checks = 2 * locator.max_rank

// Writes the part of the error that's off the known columns, or returns false if it finds none.
pub fn find_off_columns(field: Field, known: Wires, syndrome: [u64], edit error: [u64]) -> Bool {
  spec m = field.degree
  require known.count() <= syndrome.size <= max_checks, syndrome.size < error.size <= field.degree
  proved require is_inside(known, error.size, m) and all_fit(syndrome, m)
  claim if result {
    all_fit(error, m) and has_rank_off(known, error, m, (syndrome.size - known.count()) / 2)
  }

  claim every real: List<u64> {
    if real.size == error.size and is_findable(m, known, syndrome, real) {
      result and error == struck_out(Wires { columns: known.columns }, real)
    }
  }

  claim never panics

  proof vectors.fits_more(known.rows, error.size, m)
  (rows, columns) = (Eraser.new(field, known.rows), Eraser.new(field, known.columns))
  prove known == Wires { rows: rows.mask, columns: columns.mask }
  var locators = [u64(0); 64], values = [u64(0); 64]
  new_count =
    find_new_locators(field, rows, columns, error.size, syndrome, edit locators) else return false
  spec new = locators[..new_count]
  count = new_count + rows.count
  list_units(known.rows, edit locators[new_count..count])
  prove locators[..count] == new + units_of(known.rows)
  proof {
    spans.units_extend(new, known.rows, error.size)
    spans.parts_fit(new, others_than(known.rows, error.size), error.size, error.size)
    spans.units_are_a_basis(known.rows, error.size, error.size)
    vectors.all_fit_more(locators[..count], error.size, m)
  }

  if not find_values(field, columns, syndrome, locators[..count], edit values[..count]) {
    return false
  }

  spell(locators[..count], values[..count], edit error)
  spec found = Factors { locators: locators[..count], values: values[..count] }
  proof allowance.known_rows_add_no_rank(
    found,
    new_count,
    known,
    error,
    m,
    (syndrome.size - known.count()) / 2,
  )
  true
}

// Writes an error that's all on these columns.
pub fn find_on_columns(field: Field, columns: u64, syndrome: [u64], edit error: [u64]) {
  spec m = field.degree
  require 1 <= columns.count_ones() <= syndrome.size, syndrome.size < error.size <= field.degree
  proved require fits(columns, m) and all_fit(syndrome, m)
  claim all_lie_in(error, columns)
  claim every real: List<u64> {
    if real.size == error.size and all_lie_in(real, columns) and is_syndrome(m, real, syndrome) {
      error == real
    }
  }

  claim never panics

  // Backward, and with each item squared once more than the one before, a syndrome is a system in
  // which the values and the locators have changed places.
  count = columns.count_ones()
  var values = [u64(0); 64], sums = [u64(0); 64], locators = [u64(0); 64]
  list_units(columns, edit values[..count])
  for j in 0..count { sums[j] = field.square_often(syndrome[count - 1 - j], j) }
  proof spans.units_are_a_basis(columns, m, m)
  moore.solve(field, values[..count], sums[..count], edit locators[..count])
  spec solved = locators[..count]

  // That gives them squared `count - 1` times, and `degree` squarings bring an element back.
  if count > 1 {
    square_all(field, field.degree - (count - 1), edit locators[..count])
  }

  spell(locators[..count], values[..count], edit error)
  prove every i in 0..error.size { lies_in(error[i], columns) } by {
    spans.symbol_lies_in(
      Factors { locators: locators[..count], values: values[..count] },
      columns,
      i,
    )
  }

  prove every real: List<u64> {
    if real.size == error.size and all_lie_in(real, columns) and is_syndrome(m, real, syndrome) {
      error == real
    }
  } by {
    columns_have_these_locators(
      m,
      columns,
      syndrome,
      sums[..count],
      solved,
      locators[..count],
      real,
    )
  }
}

// Writes the locators that the error needs besides the known rows, and returns how many there are.
fn find_new_locators(
  field: Field,
  rows: Eraser,
  columns: Eraser,
  length: Count,
  syndrome: [u64],
  edit locators: [u64; 64],
) -> Count? {
  spec m = field.degree
  spec known = Wires { rows: rows.mask, columns: columns.mask }
  require rows.count + columns.count <= syndrome.size <= max_checks, syndrome.size < length
  proved require rows.degree == m
    and columns.degree == m
    and length <= m
    and fits(rows.mask, length)
    and all_fit(syndrome, m)
  claim if result is some(count) {
    known.count() + 2 * count <= syndrome.size and are_new(locators[..count], rows.mask, length)
  }

  claim every real: List<u64> {
    if real.size == length and is_findable(m, known, syndrome, real) {
      result is some(count) and locates(locators[..count] + units_of(rows.mask), columns.mask, real)
    }
  }

  claim never panics

  var sums = [u64(0); 64]
  left = erase_wires(field, rows, columns, syndrome, edit sums)
  prove every real: List<u64> {
    if real.size == length and is_findable(m, known, syndrome, real) {
      has_error(m, m, sums[..left], left, left / 2)
    }
  } by {
    an_error_is_left(m, known, syndrome, sums[..left], real)
  }

  polynomial = try locator.shortest_recurrence(field, sums[..left], proof_only(m))
  count = find_roots(field, rows, columns, length, polynomial, left - 1, edit locators)
  prove every real: List<u64> {
    if real.size == length and is_findable(m, known, syndrome, real) {
      locates(locators[..count] + units_of(rows.mask), columns.mask, real)
    }
  } by {
    roots_locate_the_error(m, known, syndrome, sums[..left], polynomial, locators[..count], real)
  }

  count
}

// Writes what's left of the syndrome, and returns how many items that is.
fn erase_wires(
  field: Field,
  rows: Eraser,
  columns: Eraser,
  syndrome: [u64],
  edit sums: [u64; 64],
) -> Count {
  spec m = field.degree
  spec known = Wires { rows: rows.mask, columns: columns.mask }
  require rows.count + columns.count <= syndrome.size <= max_checks
  proved require rows.degree == m and columns.degree == m and all_fit(syndrome, m)
  claim result == syndrome.size - known.count() and all_fit(sums[..result], m)
  claim is_erased(m, known, syndrome, sums[..result])

  sums[..syndrome.size].copy_from(syndrome)
  rows.apply_to_locators(field, edit sums[..syndrome.size])
  columns.apply_to_values(field, edit sums[..syndrome.size - rows.count])
  left = syndrome.size - rows.count - columns.count

  left
}

// Writes a basis of the words off the known rows that become the polynomial's roots when the known
// wires are erased, and returns its size.
fn find_roots(
  field: Field,
  rows: Eraser,
  columns: Eraser,
  length: Count,
  polynomial: Polynomial,
  top: Int,
  edit locators: [u64; 64],
) -> Count {
  spec m = field.degree
  spec known = Wires { rows: rows.mask, columns: columns.mask }
  proved require rows.count < length <= m and rows.degree == m and fits(rows.mask, length)
  proved require 2 * polynomial.rank - 1 <= top < max_checks and polynomial.terms[0] != 0
  proved require all_fit(polynomial.terms, m)
  claim result <= polynomial.rank and are_new(locators[..result], rows.mask, length)
  claim span_the_roots(m, known, length, polynomial, top, locators[..result])
  claim never panics

  // This is the usual case, in which no other wire has broken.
  if polynomial.rank == 0 {
    proof one_term_has_no_roots(m, known, length, polynomial, top)
    return 0
  }

  var others = [u64(0); 64], images = [u64(0); 64]
  size = length - rows.count
  proof spans.others_by_mask(rows.mask, length)
  proof spans.units_are_a_basis(others_than(rows.mask, length), length, m)
  list_units(low_bits(length) & ~rows.mask, edit others[..size])
  var points = copy others
  rows.apply(field, edit points[..size])
  square_all(field, columns.count, edit points[..size])
  prove points[..size] == points_of(m, known, others[..size])
  evaluate(field, polynomial, top, edit points[..size], edit images[..size])

  spec given = images
  spec basis = kernel_basis(images, size)
  count = kernel(edit images, size, edit locators)
  for l in 0..count {
    invariant every k in 0..count {
      locators[k] == if k < l { pick(others[..size], basis[k], size) } else { basis[k] }
    }

    locators[l] = picked(others[..size], locators[l])
  }

  proof kernel_has_the_new_locators(m, known, length, polynomial, top, given, locators[..count])
  count
}

// Writes the value of each locator, without its bits on the known columns.
fn find_values(
  field: Field,
  columns: Eraser,
  syndrome: [u64],
  locators: [u64],
  edit values: [u64],
) -> Bool {
  spec m = field.degree
  require values.size == locators.size,
    locators.size + columns.count <= syndrome.size < field.degree
  proved require columns.degree == m
    and all_fit(syndrome, m)
    and all_fit(locators, m)
    and are_independent(locators)
  claim if result { all_lie_in(values, others_than(columns.mask, m)) }
  claim every real: List<u64> {
    if is_located(m, locators, columns.mask, syndrome, real) {
      result and values == values_for(locators, columns.mask, real, m)
    }
  }

  claim never panics

  count = locators.size
  if count == 0 { return true }
  var sums = [u64(0); 64], powers = [u64(0); 64]
  used = count + columns.count
  sums[..used].copy_from(syndrome[..used])
  columns.apply_to_values(field, edit sums[..used])

  proof no_rows_are_erased(m, columns.mask, syndrome, sums[..count])
  powers[..count].copy_from(locators)
  square_all(field, columns.count, edit powers[..count])
  prove powers[..count] == all_raised(m, locators, columns.count)
  proof recurrences.powers_are_independent(m, locators, powers[..count], columns.count)
  moore.solve(field, powers[..count], sums[..count], edit values)
  prove every real: List<u64> {
    if is_located(m, locators, columns.mask, syndrome, real) {
      values == all_erased(m, columns.mask, values_for(locators, columns.mask, real, m))
    }
  } by {
    solution_is_erased(m, locators, columns.mask, syndrome, sums[..count], values, real)
  }

  restore(field, columns, edit values)
}

// Replaces each value with the word off the mask that the eraser takes to it, if there is one.
fn restore(field: Field, eraser: Eraser, edit values: [u64]) -> Bool {
  spec m = field.degree
  spec mask = others_than(eraser.mask, m)
  require eraser.count < field.degree
  proved require eraser.degree == m and all_fit(values, m)
  claim if result { all_lie_in(values, mask) }
  claim every real: List<u64> {
    if all_lie_in(real, mask) and old values == all_erased(m, eraser.mask, real) {
      result and values == real
    }
  } by {
    only_one_source(m, eraser.mask, old values, values, real)
  }

  claim never panics

  if eraser.count == 0 {
    proof nothing_is_erased(m, values)
    return true
  }

  var others = [u64(0); 64]
  size = field.degree - eraser.count
  proof spans.others_by_mask(eraser.mask, m)
  proof spans.units_are_a_basis(mask, m, m)
  list_units(field.mask & ~eraser.mask, edit others[..size])
  var images = copy others
  eraser.apply(field, edit images[..size])
  prove images[..size] == all_erased(m, eraser.mask, units_of(mask))
  proof subspace_maps.others_stay_independent(m, eraser.mask, m, units_of(mask))
  for l in 0..values.size {
    invariant every k in 0..l {
      lies_in(values[k], mask) and erased(m, eraser.mask, values[k]) == (old values)[k]
    }

    invariant every k in l..values.size { values[k] == (old values)[k] }

    summands = find_summands(images[..size], values[l]) else return false
    proof spans.pick_lies_in(units_of(mask), summands, size, mask)
    proof subspace_maps.picks_are_erased(m, eraser.mask, units_of(mask), summands, size)
    values[l] = picked(others[..size], summands)
  }

  true
}

// Returns a mask of the words that add up to `sum`.
fn find_summands(words: [u64], sum: u64) -> u64? {
  require words.size < 64
  proved require are_independent(words)
  claim if result is some(mask) {
    pick(words, mask, words.size) == sum
  } else {
    not is_sum_of(words, sum)
  }

  var longer = [u64(0); 64], found = [u64(0)]
  longer[..words.size].copy_from(words)
  longer[words.size] = sum
  proof kernel_has_the_summands(words, sum, longer)
  if kernel(edit longer, words.size + 1, edit found) == 0 { none } else { found[0] }
}

// Writes the polynomial's value at each point. It uses `points` as scratch space.
fn evaluate(
  field: Field,
  polynomial: Polynomial,
  top: Int,
  edit points: [u64],
  edit images: [u64],
) {
  spec m = field.degree
  require images.size == points.size, polynomial.rank <= top < max_checks
  proved require all_fit(points, m) and all_fit(polynomial.terms, m)
  claim are_images(m, polynomial, top, old points, images)

  images.fill(0)
  var squarings = 0
  for i in reverse 0..polynomial.rank + 1 {
    // Each term's powers of the points come from those of the term after it.
    invariant 0 <= squarings <= top - i + 1
      and every l in 0..points.size { points[l] == raised(m, (old points)[l], squarings) }
    invariant every l in 0..points.size {
      images[l] == last_terms(m, polynomial, top, i, (old points)[l])
    }

    square_all(field, top - i - squarings, edit points)
    prove every l in 0..points.size { points[l] == raised(m, (old points)[l], top - i) }

    squarings = top - i
    for l in 0..points.size {
      proof one_more_term(m, polynomial, top, i, (old points)[l])
      images[l] ^= field.multiply(polynomial.terms[i], points[l])
    }
  }
}

fn square_all(field: Field, count: Size, edit points: [u64]) {
  spec m = field.degree
  proved require all_fit(points, m)
  claim every l in 0..points.size { points[l] == raised(m, (old points)[l], count) }

  // With the points in the inner loop, no square has to wait for the one before.
  for done in 0..count {
    invariant every k in 0..points.size { points[k] == raised(m, (old points)[k], done) }

    for l in 0..points.size { points[l] = field.square(points[l]) }
  }
}

// The sum of the words for which the mask has a bit.
fn picked(words: [u64], mask: u64) -> u64 {
  require words.size <= 64
  claim result == pick(words, mask, words.size)

  var sum: u64 = 0
  for i in 0..words.size {
    sum ^= if (mask >> i) & 1 == 1 { words[i] } else { 0 }
  }

  sum
}
