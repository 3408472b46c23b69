// Solves the linear systems that a Gabidulin code gives rise to, whose matrix is a Moore matrix:
// each row is the square of the one above.

import ../theory/fields
import ../theory/ring { Degree, by_reordering, raised, times }
import ../theory/syndromes { eliminated, later_terms, moore_sum, pivot_of, solves_from, sum_after }
import ../theory/vectors { all_fit, are_independent, fits }
import ./field { Field }

pub spec fn is_system(m: Degree, locators: [u64], sums: [u64]) -> Bool {
  all_fit(locators, m) and all_fit(sums, m) and are_independent(locators)
}

pub spec fn is_solution(m: Degree, locators: [u64], sums: [u64], values: [u64]) -> Bool {
  all_fit(values, m)
    and every j in 0..sums.size { moore_sum(m, locators, values, j, locators.size) == sums[j] }
}

// Finds the values for which the sum over l of values[l] * locators[l]^(2^j) is sums[j], for each
// j. The locators have to be independent as vectors of bits.
pub fn solve(field: Field, locators: [u64], sums: [u64], edit values: [u64]) {
  require 1 <= locators.size <= 64, sums.size == locators.size, values.size == locators.size
  proved require is_system(field.degree, locators, sums)
  claim is_solution(field.degree, locators, sums, values)
  claim never panics

  // Clearing a large square would take longer than solving a small system.
  match locators.size {
    1..=4 => solve_within<4>(field, locators, sums, edit values)
    5..=16 => solve_within<16>(field, locators, sums, edit values)
    else => solve_within<64>(field, locators, sums, edit values)
  }
}

// This is Gabidulin's elimination, which takes a quadratic number of products and one inverse. It
// works on the stack, in a square of `capacity` words a side.
fn solve_within<capacity>(field: Field, locators: [u64], sums: [u64], edit values: [u64]) {
  require 1 <= locators.size <= capacity, sums.size == locators.size, values.size == locators.size
  proved require is_system(field.degree, locators, sums)
  claim is_solution(field.degree, locators, sums, values)

  var triangle = [[u64(0); capacity]; capacity]
  eliminate<capacity>(field, locators, sums, edit triangle, edit values)
  substitute<capacity>(field, proof_only(locators), proof_only(sums), triangle, edit values)
  proof syndromes.system_is_solved(field.degree, locators, sums, values)
}

// Whether the triangle's first rows have what's left of the locators after each step.
spec fn is_triangle<capacity>(
  m: Degree,
  locators: [u64],
  triangle: [[u64; capacity]; capacity],
  rows: Int,
) -> Bool {
  rows <= locators.size <= capacity and every step in 0..rows {
    every l in step..locators.size {
      triangle[step][l] == eliminated(m, locators, locators[l], step)
    }
  }
}

// Each step maps every locator z to z * (z + pivot). That's linear and takes the pivot to 0, so it
// leaves a system of the same form with one unknown fewer, whose sums are values[step..].
inline fn eliminate<capacity>(
  field: Field,
  locators: [u64],
  sums: [u64],
  edit triangle: [[u64; capacity]; capacity],
  edit values: [u64],
) {
  spec m = field.degree
  require 1 <= locators.size <= capacity, sums.size == locators.size, values.size == locators.size
  proved require is_system(m, locators, sums)
  claim is_triangle<capacity>(m, locators, triangle, locators.size)
  claim every step in 0..values.size { values[step] == sum_after(m, locators, sums, step, 0) }

  count = locators.size
  triangle[0][..count].copy_from(locators)
  values.copy_from(sums)
  for step in 1..count {
    invariant is_triangle<capacity>(m, locators, triangle, step)
    invariant every k in step..count {
      values[k] == sum_after(m, locators, sums, step - 1, k - step + 1)
    }

    pivot = triangle[step - 1][step - 1]
    var weight = pivot, previous = values[step - 1]
    prove pivot == pivot_of(m, locators, step - 1)
    for l in step..count {
      invariant every k in step..l {
        triangle[step][k] == eliminated(m, locators, locators[k], step)
      }

      invariant every k in step..l { values[k] == sum_after(m, locators, sums, step, k - step) }

      invariant weight == raised(m, pivot, l - step)
        and previous == sum_after(m, locators, sums, step - 1, l - step)

      locator = triangle[step - 1][l]
      proof vectors.sum_fits(locator, pivot, m)
      triangle[step][l] = field.multiply(locator, locator ^ pivot)
      sum = values[l]
      values[l] = sum ^ field.multiply(weight, previous)
      (weight, previous) = (field.square(weight), sum)
    }
  }
}

spec fn pivots_product(m: Degree, locators: [u64], count: Int) -> u64 {
  claim fits(result, m)

  if count <= 0 {
    1
  } else {
    times(m, pivots_product(m, locators, count - 1), pivot_of(m, locators, count - 1))
  }
}

// Replaces each step's sum with its value, from the last to the first.
inline fn substitute<capacity>(
  field: Field,
  locators: ProofOnly<List<u64>>,
  sums: ProofOnly<List<u64>>,
  triangle: [[u64; capacity]; capacity],
  edit values: [u64],
) {
  spec m = field.degree
  require 1 <= values.size <= capacity
  proved require values.size == locators.size and is_system(m, locators, sums)
  proved require is_triangle<capacity>(m, locators, triangle, locators.size)
  proved require every step in 0..values.size {
    values[step] == sum_after(m, locators, sums, step, 0)
  }

  claim all_fit(values, m) and solves_from(m, locators, sums, values, 0)

  // All the pivots' inverses come from the inverse of their product.
  count = values.size
  var earlier_pivots = [u64(1); capacity], product = triangle[0][0]
  proof syndromes.pivot_is_not_zero(m, locators, 0)
  for step in 1..count {
    invariant product == pivots_product(m, locators, step) and product != 0
    invariant every k in 1..step { earlier_pivots[k] == pivots_product(m, locators, k) }

    proof syndromes.pivot_is_not_zero(m, locators, step)
    proof fields.no_zero_divisors(m, product, pivot_of(m, locators, step))
    earlier_pivots[step] = product
    product = field.multiply(product, triangle[step][step])
  }

  proof vectors.first_bits_by_mask(product, m)
  var inverse = field.inverse(product)
  for step in reverse 0..count {
    invariant all_fit(values, m) and solves_from(m, locators, sums, values, step)
    invariant every k in 0..step { values[k] == sum_after(m, locators, sums, k, 0) }
    invariant fits(inverse, m)
      and (step == 0 or times(m, pivots_product(m, locators, step), inverse) == 1)

    var sum = values[step]
    for l in step + 1..count {
      invariant sum == values[step] ^ later_terms(m, locators, values, step, l)

      proof syndromes.one_more_term(m, locators, values, step, l)
      prove triangle[step][l] == eliminated(m, locators, locators[l], step)
      proof vectors.sums_associate(
        values[step],
        later_terms(m, locators, values, step, l),
        times(m, values[l], triangle[step][l]),
      )
      sum ^= field.multiply(values[l], triangle[step][l])
    }

    proof vectors.sum_fits(values[step], later_terms(m, locators, values, step, count), m)
    proof shares_an_inverse(
      m,
      sum,
      pivots_product(m, locators, step),
      pivot_of(m, locators, step),
      inverse,
    )
    var value = field.multiply(sum, inverse)
    proof ring.times_one(m, value)
    if step > 0 {
      value = field.multiply(value, earlier_pivots[step])
      inverse = field.multiply(inverse, triangle[step][step])
    }

    proof syndromes.substitutes_back(m, locators, sums, values, step, value)
    values[step] = value
  }
}

proof fn shares_an_inverse(m: Degree, sum: u64, earlier: u64, pivot: u64, inverse: u64) {
  require fits(sum, m), times(m, times(m, earlier, pivot), inverse) == 1
  claim times(m, earlier, times(m, inverse, pivot)) == 1
  claim times(m, times(m, times(m, sum, inverse), earlier), pivot) == sum

  fields.divides(m, sum, times(m, earlier, pivot), inverse)
  prove by_reordering(m)
}
