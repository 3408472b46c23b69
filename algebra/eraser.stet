// Takes known wires out of a syndrome.
//
// The map from z to z * (z + pivot) is linear over bits, and takes just 0 and the pivot to 0. A
// chain of them erases the words that lie within a mask, and no others. Applying one to all of an
// error's locators, or to all of its values, only needs the error's syndrome, and costs one item of
// it. Finding an unknown wire costs two.

import ../grid/words { lowest_bit }
import ./field { Field }

pub type Count = Int where 0 <= it <= 64

// It has a pivot for each bit of the mask.
pub type Eraser { pub readonly mask: u64, pub readonly count: Count, pivots: [u64; 64] }

pub fn Eraser.new(field: Field, mask: u64) -> Eraser {
  var pivots = [u64(0); 64]
  count = mask.count_ones()
  list_units(mask, edit pivots[..count])
  for step in 0..count {
    erase_pivot(field, pivots[step], edit pivots[step + 1..count])
  }

  Eraser { mask, count, pivots }
}

// Writes a word for each of the mask's bits.
pub fn list_units(mask: u64, edit units: [u64]) {
  require units.size == mask.count_ones()

  var rest = mask
  for l in reverse 0..units.size {
    units[l] = lowest_bit(rest)
    rest ^= units[l]
  }
}

pub fn Eraser.apply(self, field: Field, edit points: [u64]) {
  for step in 0..@count { erase_pivot(field, @pivots[step], edit points) }
}

fn erase_pivot(field: Field, pivot: u64, edit points: [u64]) {
  for i in 0..points.size { points[i] = field.multiply(points[i], points[i] ^ pivot) }
}

// Turns an error's syndrome into that of the error with this applied to its locators. The last
// `count` items are used up.
pub fn Eraser.apply_to_locators(self, field: Field, edit sums: [u64]) {
  require @count <= sums.size

  for step in 0..@count {
    var weight = @pivots[step]
    for j in 0..sums.size - step - 1 {
      sums[j] = sums[j + 1] ^ field.multiply(weight, sums[j])
      weight = field.square(weight)
    }
  }
}

// The same for its values. This also squares its locators `count` times.
pub fn Eraser.apply_to_values(self, field: Field, edit sums: [u64]) {
  require @count <= sums.size

  for step in 0..@count {
    for j in 0..sums.size - step - 1 {
      sums[j] = field.square(sums[j]) ^ field.multiply(@pivots[step], sums[j + 1])
    }
  }
}
