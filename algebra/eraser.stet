// Takes known wires out of a syndrome.
//
// The map from z to z * (z + pivot) is linear over bits, and takes just 0 and the pivot to 0. A
// chain of them erases the words that lie within a mask, and no others. Applying one to all of an
// error's locators, or to all of its values, only needs the error's syndrome, and costs one item of
// it. Finding an unknown wire costs two.

import ../grid/words { lowest_bit }
import ../theory/ranks { Factors }
import ../theory/ring { Degree, raised, times }
import ../theory/spans { lowest_unit, units_of }
import ../theory/subspace_maps { erased, sum_after_values, without_columns, without_rows }
import ../theory/syndromes { eliminated, pivot_of, sum_after }
import ../theory/vectors { all_fit, fits }
import ./field { Field }

pub type Count = Int where 0 <= it <= 64

// It has a pivot for each bit of the mask.
pub type Eraser {
  pub readonly mask: u64,
  pub readonly count: Count,
  pivots: [u64; 64],
  pub readonly degree: ProofOnly<Degree>,
}
  claim fits(@mask, @degree) and @count == @mask.count_ones()
  claim every step in 0..@count { @pivots[step] == pivot_of(@degree, units_of(@mask), step) }

pub fn Eraser.new(field: Field, mask: u64) -> Eraser {
  spec m = field.degree
  proved require fits(mask, m)
  claim result.mask == mask and result.degree == m

  var pivots = [u64(0); 64]
  count = mask.count_ones()
  list_units(mask, edit pivots[..count])
  spec units = units_of(mask)
  proof spans.units_are_a_basis(mask, m, m)
  for step in 0..count {
    invariant every l in 0..count { pivots[l] == eliminated(m, units, units[l], min(l, step)) }

    erase_pivot(field, pivots[step], edit pivots[step + 1..count])
  }

  Eraser { mask, count, pivots, degree: proof_only(m) }
}

// Writes a word for each of the mask's bits.
pub fn list_units(mask: u64, edit units: [u64]) {
  proved require units.size == mask.count_ones()
  claim units == units_of(mask)

  var rest = mask
  for l in reverse 0..units.size {
    invariant rest.count_ones() == l and units_of(mask)[..l] == units_of(rest)
    invariant every done in l..units.size { units[done] == units_of(mask)[done] }

    proof words.lowest_bit_comes_off(rest)
    prove units_of(rest) == units_of(rest ^ lowest_unit(rest)) + [lowest_unit(rest)]

    units[l] = lowest_bit(rest)
    rest ^= units[l]
  }
}

pub fn Eraser.apply(self, field: Field, edit points: [u64]) {
  spec m = field.degree
  proved require @degree == m and all_fit(points, m)
  claim every i in 0..points.size { points[i] == erased(m, @mask, (old points)[i]) }

  for step in 0..@count {
    invariant every i in 0..points.size {
      points[i] == eliminated(m, units_of(@mask), (old points)[i], step)
    }

    erase_pivot(field, @pivots[step], edit points)
  }
}

fn erase_pivot(field: Field, pivot: u64, edit points: [u64]) {
  spec m = field.degree
  proved require fits(pivot, m) and all_fit(points, m)
  claim every i in 0..points.size {
    points[i] == times(m, (old points)[i], (old points)[i] ^ pivot)
  }

  for i in 0..points.size { points[i] = field.multiply(points[i], points[i] ^ pivot) }
}

// Turns an error's syndrome into that of the error with this applied to its locators. The last
// `count` items are used up.
pub fn Eraser.apply_to_locators(self, field: Field, edit sums: [u64]) {
  spec m = field.degree
  require @count <= sums.size
  proved require @degree == m and all_fit(sums, m)
  claim all_fit(sums, m)
  claim every error: Factors {
    if error.has_items(m, old sums, sums.size) {
      without_rows(m, @mask, error).has_items(m, sums, sums.size - @count)
    }
  } by {
    subspace_maps.syndrome_loses_rows(m, @mask, error, old sums, sums)
  }

  spec units = units_of(@mask)
  for step in 0..@count {
    invariant every k in 0..sums.size - step { sums[k] == sum_after(m, units, old sums, step, k) }

    var weight = @pivots[step]
    for j in 0..sums.size - step - 1 {
      invariant all_fit(sums, m) and weight == raised(m, pivot_of(m, units, step), j)
      invariant every k in 0..j { sums[k] == sum_after(m, units, old sums, step + 1, k) }
      invariant every k in j..sums.size - step { sums[k] == sum_after(m, units, old sums, step, k) }

      sums[j] = sums[j + 1] ^ field.multiply(weight, sums[j])
      prove sums[j] == sum_after(m, units, old sums, step + 1, j)
      weight = field.square(weight)
    }
  }
}

// The same for its values. This also squares its locators `count` times.
pub fn Eraser.apply_to_values(self, field: Field, edit sums: [u64]) {
  spec m = field.degree
  require @count <= sums.size
  proved require @degree == m and all_fit(sums, m)
  claim all_fit(sums, m)
  claim every error: Factors {
    if error.has_items(m, old sums, sums.size) {
      without_columns(m, @mask, error).has_items(m, sums, sums.size - @count)
    }
  } by {
    subspace_maps.syndrome_loses_columns(m, @mask, error, old sums, sums)
  }

  spec units = units_of(@mask)
  for step in 0..@count {
    invariant all_fit(sums, m)
    invariant every k in 0..sums.size - step {
      sums[k] == sum_after_values(m, units, old sums, step, k)
    }

    for j in 0..sums.size - step - 1 {
      invariant every k in 0..j { sums[k] == sum_after_values(m, units, old sums, step + 1, k) }
      invariant every k in j..sums.size - step {
        sums[k] == sum_after_values(m, units, old sums, step, k)
      }

      sums[j] = field.square(sums[j]) ^ field.multiply(@pivots[step], sums[j + 1])
      prove sums[j] == sum_after_values(m, units, old sums, step + 1, j)
    }
  }
}
