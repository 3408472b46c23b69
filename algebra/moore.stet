// Solves the linear systems that a Gabidulin code gives rise to, whose matrix is a Moore matrix:
// each row is the square of the one above.

import ./field { Field }

// Finds the values for which the sum over l of values[l] * locators[l]^(2^j) is sums[j], for each
// j. The locators have to be independent as vectors of bits.
pub fn solve(field: Field, locators: [u64], sums: [u64], edit values: [u64]) {
  require 1 <= locators.size <= 64, sums.size == locators.size, values.size == locators.size

  // Clearing a large square would take longer than solving a small system.
  match locators.size {
    1..=4 => solve_within<4>(field, locators, sums, edit values)
    5..=16 => solve_within<16>(field, locators, sums, edit values)
    else => solve_within<64>(field, locators, sums, edit values)
  }
}

// This is Gabidulin's elimination, which takes a quadratic number of products and one inverse. It
// works on the stack, in a square of `capacity` words a side.
fn solve_within<capacity>(field: Field, locators: [u64], sums: [u64], edit values: [u64]) {
  require 1 <= locators.size <= capacity, sums.size == locators.size, values.size == locators.size

  count = locators.size
  var triangle = [[u64(0); capacity]; capacity]
  triangle[0][..count].copy_from(locators)
  values.copy_from(sums)

  // Each step maps every locator z to z * (z + pivot). That's linear and takes the pivot to 0, so
  // it leaves a system of the same form with one unknown fewer, whose sums are values[step..].
  for step in 1..count {
    pivot = triangle[step - 1][step - 1]
    var power = pivot, previous = values[step - 1]
    for l in step..count {
      locator = triangle[step - 1][l]
      triangle[step][l] = field.multiply(locator, locator ^ pivot)
      sum = values[l]
      values[l] = sum ^ field.multiply(power, previous)
      (power, previous) = (field.square(power), sum)
    }
  }

  // All the pivots' inverses come from the inverse of their product.
  var earlier_pivots = [u64(1); capacity], product = triangle[0][0]
  for step in 1..count {
    earlier_pivots[step] = product
    product = field.multiply(product, triangle[step][step])
  }

  var inverse = field.inverse(product)
  for step in reverse 0..count {
    var sum = values[step]
    for l in step + 1..count { sum ^= field.multiply(values[l], triangle[step][l]) }
    values[step] = field.multiply(sum, inverse)
    if step > 0 {
      values[step] = field.multiply(values[step], earlier_pivots[step])
      inverse = field.multiply(inverse, triangle[step][step])
    }
  }
}
