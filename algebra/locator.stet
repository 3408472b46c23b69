// Finds where an error lies, from its syndrome.
//
// An error of rank r is the sum of r outer products: values[l] is added to each symbol i for which
// locators[l] has bit i. Item j of its syndrome is then the sum over l of
// values[l] * locators[l]^(2^j). The locators span the roots of a linearized polynomial, which is
// the shortest recurrence that the syndrome follows.

part proofs/locator

import ../theory/decoding { is_recurrence }
import ../theory/fields
import ../theory/ranks { has_error }
import ../theory/recurrences { miss_at }
import ../theory/ring { Degree, raised, times }
import ../theory/vectors { all_fit, fits, nth }
import ./field { Field }

pub const max_rank = 31

pub type Rank = Int where 0 <= it <= max_rank

// Stands for the sum over i, up to `rank`, of terms[i] * z^(2^(last - i)), where `last` is the
// position of the syndrome's last item.
pub data Polynomial { rank: Rank, terms: [u64; max_rank + 1] }

// Returns the shortest recurrence, or none if it's longer than half the syndrome.
//
// This is the Berlekamp-Massey algorithm without division. It differs from the usual one only in
// that moving on to the next item squares the terms.
pub fn shortest_recurrence(field: Field, syndrome: [u64], length: ProofOnly<Int>) -> Polynomial? {
  spec m = field.degree
  require syndrome.size <= 2 * max_rank
  proved require all_fit(syndrome, m)
  claim if result is some(found) { 2 * found.rank <= syndrome.size and all_fit(found.terms, m) }
  claim if result is some(found) {
    is_recurrence(m, syndrome, found.terms, found.rank, syndrome.size - 1)
      and not has_error(m, length, syndrome, syndrome.size, found.rank - 1)
  } else {
    not has_error(m, length, syndrome, syndrome.size, syndrome.size / 2)
  }

  claim never panics

  var terms = [u64(0); max_rank + 1], rank: Rank = 0
  terms[0] = 1

  // The recurrence from before the rank last grew, where it failed, and by how much.
  var backup = terms, backup_rank: Rank = 0, backup_at = -1, backup_miss: u64 = 1
  prove fits(1, m)
  for at in 0..syndrome.size {
    invariant rank <= at
      and 2 * rank <= syndrome.size
      and backup_rank == backup_at + 1 - rank
      and backup_at < at

    // The recurrence holds so far, and the backup held until its last item.
    invariant holds_from(m, syndrome, terms, rank, at - 1, 0)
    invariant holds_from(m, syndrome, backup, backup_rank, backup_at, 1)

    // The recurrence only grows when no error of a lower rank would do.
    invariant not has_error(m, length, syndrome, syndrome.size, rank - 1)

    miss = move_on(field, syndrome, at, rank, edit terms)
    if miss == 0 { continue }
    new_rank = max(rank, at + 1 - rank)
    proof miss_needs_rank(m, length, syndrome, terms, rank, at, min(at - rank, syndrome.size / 2))
    if 2 * new_rank > syndrome.size { return none }

    before = terms
    for i in 0..rank + 1 {
      invariant every k in 0..terms.size {
        terms[k] == if k < i { times(m, before[k], backup_miss) } else { before[k] }
      }

      terms[i] = field.multiply(terms[i], backup_miss)
    }

    gap = at - backup_at
    for i in 0..backup_rank + 1 {
      invariant every k in 0..terms.size {
        terms[k]
          == times(m, before[k], backup_miss)
            ^ if k < gap + i { times(m, nth(backup, k - gap), miss) } else { 0 }
      }

      terms[gap + i] ^= field.multiply(backup[i], miss)
    }

    proof misses_cancel(m, syndrome, before, rank, at, backup, backup_at, backup_miss, terms)
    if new_rank > rank {
      (backup, backup_rank, backup_at, backup_miss) = (before, rank, at, miss)
      rank = new_rank
    }
  }

  Polynomial { rank, terms }
}

// Squares the terms, and returns how far they then miss item `at`.
inline fn move_on(
  field: Field,
  syndrome: [u64],
  at: Size,
  rank: Rank,
  edit terms: [u64; max_rank + 1],
) -> u64 {
  spec m = field.degree
  require rank <= at < syndrome.size
  proved require all_fit(syndrome, m) and holds_from(m, syndrome, terms, rank, at - 1, 0)
  claim result == miss_at(m, terms, rank + 1, at, syndrome, 0)
  claim holds_from(m, syndrome, terms, rank, at, 1)

  spec squares = terms.map(term => raised(m, term, 1))
  var miss: u64 = 0
  for i in 0..rank + 1 {
    invariant every k in 0..terms.size {
      terms[k] == if k < i { squares[k] } else { (old terms)[k] }
    }

    invariant miss == miss_at(m, squares, i, at, syndrome, 0)

    terms[i] = field.square(terms[i])
    prove terms[i] == squares[i] and raised(m, syndrome[at - i], 0) == syndrome[at - i]
    miss ^= field.multiply(terms[i], syndrome[at - i])
  }

  prove terms == squares
  proof fields.raised_is_not_zero(m, (old terms)[0], 1)
  prove every back in 1..at - rank + 1 { miss_at(m, terms, rank + 1, at, syndrome, back) == 0 } by {
    recurrences.terms_raise(m, old terms, terms, rank + 1, at - 1, 1, 0, syndrome, back - 1)
  }

  miss
}
