// Finds where an error lies, from its syndrome.
//
// An error of rank r is the sum of r outer products: values[l] is added to each symbol i for which
// locators[l] has bit i. Item j of its syndrome is then the sum over l of
// values[l] * locators[l]^(2^j). The locators span the roots of a linearized polynomial, which is
// the shortest recurrence that the syndrome follows.

import ./field { Field }

pub const max_rank = 31

pub type Rank = Int where 0 <= it <= max_rank

// Stands for the sum over i, up to `rank`, of terms[i] * z^(2^(last - i)), where `last` is the
// position of the syndrome's last item.
pub data Polynomial { rank: Rank, terms: [u64; max_rank + 1] }

// Returns the shortest recurrence, or none if it's longer than half the syndrome.
//
// This is the Berlekamp-Massey algorithm without division. It differs from the usual one only in
// that moving on to the next item squares the terms.
pub fn shortest_recurrence(field: Field, syndrome: [u64]) -> Polynomial? {
  require syndrome.size <= 2 * max_rank
  claim if result is some(found) { 2 * found.rank <= syndrome.size }

  var terms = [u64(0); max_rank + 1], rank: Rank = 0
  terms[0] = 1

  // The recurrence from before the rank last grew, where it failed, and by how much.
  var backup = terms, backup_rank: Rank = 0, backup_at = -1, backup_miss: u64 = 1
  for at in 0..syndrome.size {
    var miss: u64 = 0
    for i in 0..=rank {
      terms[i] = field.square(terms[i])
      miss ^= field.multiply(terms[i], syndrome[at - i])
    }

    if miss == 0 { continue }
    new_rank = max(rank, at + 1 - rank)
    if 2 * new_rank > syndrome.size { return none }

    before = terms
    for i in 0..=rank { terms[i] = field.multiply(terms[i], backup_miss) }
    for i in 0..=backup_rank { terms[at - backup_at + i] ^= field.multiply(backup[i], miss) }
    if new_rank > rank {
      (backup, backup_rank, backup_at, backup_miss) = (before, rank, at, miss)
      rank = new_rank
    }
  }

  Polynomial { rank, terms }
}
