// Finds where an error lies, from its syndrome.
//
// An error of rank r is the sum of r outer products: values[l] is added to each symbol i for which
// locators[l] has bit i. Item j of its syndrome is then the sum over l of
// values[l] * locators[l]^(2^j). The locators span the roots of a linearized polynomial, which is
// the shortest recurrence that the syndrome follows.

import ./field { Field }

pub const max_rank = 31

pub type Rank = Int where 0 <= it <= max_rank

// Stands for the sum over i, up to `rank`, of terms[i] * z^(2^(last - i)), where `last` is the
// position of the syndrome's last item.
pub data Polynomial { rank: Rank, terms: [u64; max_rank + 1] }

// Returns the shortest recurrence, or none if it's longer than half the syndrome.
//
// This is the Berlekamp-Massey algorithm without division. It differs from the usual one only in
// that moving on to the next item squares the terms.
pub fn shortest_recurrence(field: Field, syndrome: [u64]) -> Polynomial? {
  require syndrome.size <= 2 * max_rank
  claim if result is some(found) { 2 * found.rank <= syndrome.size }

  var terms = [u64(0); max_rank + 1], rank: Rank = 0
  terms[0] = 1

  // The recurrence from before the rank last grew, where it failed, and by how much.
  var backup = terms, backup_rank: Rank = 0, backup_at = -1, backup_miss: u64 = 1
  for at in 0..syndrome.size {
    var miss: u64 = 0
    for i in 0..=rank {
      terms[i] = field.square(terms[i])
      miss ^= field.multiply(terms[i], syndrome[at - i])
    }

    if miss == 0 { continue }
    new_rank = max(rank, at + 1 - rank)
    if 2 * new_rank > syndrome.size { return none }

    before = terms
    for i in 0..=rank { terms[i] = field.multiply(terms[i], backup_miss) }
    for i in 0..=backup_rank { terms[at - backup_at + i] ^= field.multiply(backup[i], miss) }
    if new_rank > rank {
      (backup, backup_rank, backup_at, backup_miss) = (before, rank, at, miss)
      rank = new_rank
    }
  }

  Polynomial { rank, terms }
}

// Given the image of each x^i under a linear map, writes a basis of its kernel to the start of
// `basis`, and returns its size. It uses `images` as scratch space.
pub simd fn kernel(edit images: [u64; 64], count: Size, edit basis: [u64; 64]) -> Size {
  require count <= 64
  claim result <= count

  // images[i] is always the image of sources[i].
  var sources = [u64(0); 64], found: Size = 0
  for i in 0..64 { sources[i] = u64(1) << i }
  for i in 0..count {
    (image, source) = (images[i], sources[i])
    if image == 0 {
      basis[found] = source
      found += 1
      continue
    }

    // Whole groups of four vectorize well. The items that this takes in too are never read again.
    pivot = image & (u64(0) -% image)
    for group in (i + 1) / 4..(count + 3) / 4 {
      for k in 0..4 {
        chosen = if images[4 * group + k] & pivot == 0 { u64(0) } else { u64.max_value() }
        images[4 * group + k] ^= image & chosen
        sources[4 * group + k] ^= source & chosen
      }
    }
  }

  found
}
