// Finds an error from its syndrome, when some of its wires are known. Coding theory calls those
// erasures. Here a word is a wide grid, so its rows are symbols, and its columns are their bits.
//
// A known row gives away a locator, and a known column gives away a value. With both erased from
// the syndrome, what's left of it shows the other locators. The locators then give the error off
// the known columns, and once that's corrected, the known values give the rest.
//
// If no error within the allowance has the syndrome, these may still write one. So the caller has
// to check that the corrected word is a codeword.

import ../grid/wires { Wires }
import ../grid/words { low_bits }
import ./eraser { Count, Eraser, list_units }
import ./field { Field }
import ./gabidulin { spell }
import ./kernel { kernel }
import ./locator { Polynomial }
import ./moore

// Writes the part of the error that's off the known columns, or returns false if there's no error.
pub fn find_off_columns(field: Field, known: Wires, syndrome: [u64], edit error: [u64]) -> Bool {
  require known.count() <= syndrome.size <= 62, syndrome.size < error.size <= field.degree

  (rows, columns) = (Eraser.new(field, known.rows), Eraser.new(field, known.columns))
  var locators = [u64(0); 64], values = [u64(0); 64]
  new_count =
    find_new_locators(field, rows, columns, error.size, syndrome, edit locators) else return false
  count = new_count + rows.count
  list_units(known.rows, edit locators[new_count..count])
  if not find_values(field, columns, syndrome, locators[..count], edit values[..count]) {
    return false
  }

  spell(locators[..count], values[..count], edit error)
  true
}

// Writes an error that's all on these columns.
pub fn find_on_columns(field: Field, columns: u64, syndrome: [u64], edit error: [u64]) {
  require 1 <= columns.count_ones() <= syndrome.size, syndrome.size < error.size <= field.degree

  // Backward, and with each item squared once more than the one before, a syndrome is a system in
  // which the values and the locators have changed places.
  count = columns.count_ones()
  var values = [u64(0); 64], sums = [u64(0); 64], locators = [u64(0); 64]
  list_units(columns, edit values[..count])
  for j in 0..count { sums[j] = field.square_often(syndrome[count - 1 - j], j) }
  moore.solve(field, values[..count], sums[..count], edit locators[..count])

  // That gives them squared `count - 1` times, and `degree` squarings bring an element back.
  if count > 1 {
    square_all(field, field.degree - (count - 1), edit locators[..count])
  }

  spell(locators[..count], values[..count], edit error)
}

// Writes the locators that the error needs besides the known rows, and returns how many there are.
fn find_new_locators(
  field: Field,
  rows: Eraser,
  columns: Eraser,
  length: Count,
  syndrome: [u64],
  edit locators: [u64; 64],
) -> Count? {
  require rows.count + columns.count <= syndrome.size <= 62, syndrome.size < length

  var sums = [u64(0); 64]
  sums[..syndrome.size].copy_from(syndrome)
  rows.apply_to_locators(field, edit sums[..syndrome.size])
  columns.apply_to_values(field, edit sums[..syndrome.size - rows.count])
  left = syndrome.size - rows.count - columns.count
  polynomial = try locator.shortest_recurrence(field, sums[..left], proof_only(field.degree))
  if polynomial.rank == 0 { return 0 }

  var others = [u64(0); 64], images = [u64(0); 64]
  other_count = length - rows.count
  list_units(low_bits(length) & ~rows.mask, edit others[..other_count])
  var points = copy others
  rows.apply(field, edit points[..other_count])
  square_all(field, columns.count, edit points[..other_count])
  evaluate(field, polynomial, left - 1, edit points[..other_count], edit images[..other_count])
  count = kernel(edit images, other_count, edit locators)
  for l in 0..count { locators[l] = picked(others[..other_count], locators[l]) }

  count
}

// Writes the value of each locator, without its bits on the known columns.
fn find_values(
  field: Field,
  columns: Eraser,
  syndrome: [u64],
  locators: [u64],
  edit values: [u64],
) -> Bool {
  require values.size == locators.size,
    locators.size + columns.count <= syndrome.size < field.degree

  count = locators.size
  if count == 0 { return true }
  var sums = [u64(0); 64], powers = [u64(0); 64]
  sums[..syndrome.size].copy_from(syndrome)
  columns.apply_to_values(field, edit sums[..count + columns.count])
  powers[..count].copy_from(locators)
  square_all(field, columns.count, edit powers[..count])
  moore.solve(field, powers[..count], sums[..count], edit values)
  columns.count == 0 or restore(field, columns, edit values)
}

// Replaces each value with the word off the mask that the eraser takes to it, if there is one.
fn restore(field: Field, eraser: Eraser, edit values: [u64]) -> Bool {
  require 1 <= eraser.count < field.degree

  var others = [u64(0); 64]
  count = field.degree - eraser.count
  list_units(field.mask & ~eraser.mask, edit others[..count])
  var images = copy others
  eraser.apply(field, edit images[..count])
  for l in 0..values.size {
    var summands = copy images, found = [u64(0)]
    summands[count] = values[l]
    if kernel(edit summands, count + 1, edit found) == 0 { return false }
    values[l] = picked(others[..count], found[0])
  }

  true
}

// Adds the polynomial's value at each point to its image. It uses `points` as scratch space.
fn evaluate(
  field: Field,
  polynomial: Polynomial,
  top: Int,
  edit points: [u64],
  edit images: [u64],
) {
  require images.size == points.size, polynomial.rank <= top

  for i in reverse 0..polynomial.rank + 1 {
    square_all(field, if i == polynomial.rank { top - i } else { 1 }, edit points)
    for l in 0..points.size { images[l] ^= field.multiply(polynomial.terms[i], points[l]) }
  }
}

fn square_all(field: Field, count: Size, edit points: [u64]) {
  for _ in 0..count {
    for l in 0..points.size { points[l] = field.square(points[l]) }
  }
}

// The sum of the words for which the mask has a bit.
fn picked(words: [u64], mask: u64) -> u64 {
  require words.size <= 64

  var sum: u64 = 0
  for i in 0..words.size {
    sum ^= if (mask >> i) & 1 == 1 { words[i] } else { 0 }
  }

  sum
}
