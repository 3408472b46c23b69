// The invariant of the Berlekamp-Massey algorithm, and why each step keeps it.

part of locator

// Whether a recurrence holds up to the item that's `first` before `top`.
spec fn holds_from(
  m: Degree,
  syndrome: [u64],
  terms: [u64],
  rank: Int,
  top: Int,
  first: Int,
) -> Bool {
  rank >= 0
    and nth(terms, 0) != 0
    and all_fit(terms, m)
    and (every i in rank + 1..terms.size { terms[i] == 0 })
    and every back in first..top - rank + 1 {
      miss_at(m, terms, rank + 1, top, syndrome, back) == 0
    }
}

// A recurrence that held for as many items as an error's rank wouldn't go on to miss.
proof fn miss_needs_rank(
  m: Degree,
  length: Int,
  syndrome: [u64],
  terms: [u64],
  rank: Int,
  at: Int,
  low: Int,
) {
  require holds_from(m, syndrome, terms, rank, at, 1), 0 <= low <= at - rank, at < syndrome.size
  require miss_at(m, terms, rank + 1, at, syndrome, 0) != 0
  claim not has_error(m, length, syndrome, syndrome.size, low)

  if has_error(m, length, syndrome, syndrome.size, low) {
    recurrences.recurrence_goes_on(m, terms, rank + 1, at, syndrome, 1, length, syndrome.size, low)
  }
}

proof fn misses_combine(
  m: Degree,
  syndrome: [u64],
  a: [u64],
  p: u64,
  b: [u64],
  q: u64,
  gap: Int,
  sum: [u64],
  count: Int,
  top: Int,
  back: Int,
) {
  require gap >= 0,
    every k in 0..count {
      nth(sum, k) == times(m, nth(a, k), p) ^ times(m, nth(b, k - gap), q)
    }

  claim miss_at(m, sum, count, top, syndrome, back)
    == times(m, miss_at(m, a, count, top, syndrome, back), p)
      ^ times(m, miss_at(m, b, count - gap, top - gap, syndrome, back), q)

  if count > 0 {
    k = count - 1
    misses_combine(m, syndrome, a, p, b, q, gap, sum, k, top, back)
    item = raised(m, nth(syndrome, top - back - k), back)
    (first, second) =
      (miss_at(m, a, k, top, syndrome, back), miss_at(m, b, k - gap, top - gap, syndrome, back))
    prove miss_at(m, b, count - gap, top - gap, syndrome, back)
      == second ^ times(m, nth(b, k - gap), item)
    terms_combine(m, first, nth(a, k), p, second, nth(b, k - gap), q, item)
  }
}

proof fn terms_combine(
  m: Degree,
  first: u64,
  a: u64,
  p: u64,
  second: u64,
  b: u64,
  q: u64,
  item: u64,
) {
  claim times(m, first ^ times(m, a, item), p) ^ times(m, second ^ times(m, b, item), q)
    == (times(m, first, p) ^ times(m, second, q)) ^ times(m, times(m, a, p) ^ times(m, b, q), item)

  ring.distributes(m, p, first, times(m, a, item))
  ring.distributes(m, q, second, times(m, b, item))
  ring.distributes(m, item, times(m, a, p), times(m, b, q))
  ring.swaps(m, a, item, p)
  ring.swaps(m, b, item, q)
}

// Each of two recurrences is scaled by the other's miss, so their sum doesn't miss.
proof fn misses_cancel(
  m: Degree,
  syndrome: [u64],
  terms: [u64],
  rank: Int,
  at: Int,
  backup: [u64],
  backup_at: Int,
  backup_miss: u64,
  sum: [u64],
) {
  spec backup_rank = backup_at + 1 - rank
  spec new_rank = max(rank, at + 1 - rank)
  spec gap = at - backup_at
  spec miss = miss_at(m, terms, rank + 1, at, syndrome, 0)

  require holds_from(m, syndrome, terms, rank, at, 1),
    holds_from(m, syndrome, backup, backup_rank, backup_at, 1)
  require gap > 0, backup_miss != 0, fits(backup_miss, m), new_rank < sum.size
  require rank == 0 or backup_miss == miss_at(m, backup, backup_rank + 1, backup_at, syndrome, 0)
  require every k in 0..sum.size {
    sum[k] == times(m, nth(terms, k), backup_miss) ^ times(m, nth(backup, k - gap), miss)
  }

  claim holds_from(m, syndrome, sum, new_rank, at, 0)

  fields.no_zero_divisors(m, terms[0], backup_miss)
  ring.commutes(m, miss, backup_miss)
  prove every k in 0..sum.size { fits(sum[k], m) } by {
    vectors.sum_fits(times(m, nth(terms, k), backup_miss), times(m, nth(backup, k - gap), miss), m)
  }

  prove every back in 0..at - new_rank + 1 {
    miss_at(m, sum, new_rank + 1, at, syndrome, back) == 0
  } by {
    misses_combine(m, syndrome, terms, backup_miss, backup, miss, gap, sum, new_rank + 1, at, back)
    recurrences.miss_stops(m, terms, rank + 1, new_rank + 1, at, syndrome, back)
    recurrences.miss_stops(
      m,
      backup,
      backup_rank + 1,
      new_rank + 1 - gap,
      backup_at,
      syndrome,
      back,
    )
    if back == 0 {
      prove miss_at(m, sum, new_rank + 1, at, syndrome, back)
        == times(m, miss, backup_miss) ^ times(m, backup_miss, miss)
    }
  }
}
