// The terms and the lemmas that prove these shifts equal to the code's sums.

part of degree64

// a * x^n
spec fn up(a: u64, n: Int) -> u64 { times(64, a, x_to(64, n)) }

// What a symbol at place i adds to item j of a syndrome.
spec fn weighted(symbol: u64, i: Int, j: Int) -> u64 {
  opaque

  claim symbol != 0 or result == 0

  times(64, symbol, raised(64, x_to(64, i), j))
}

spec fn first_terms(word: [u64], j: Int, count: Int) -> u64 {
  moore_sum(64, units(), word, j, count)
}

spec fn flat(symbols: Symbols) -> [u64] {
  opaque

  claim result.size == 64 and every i in 0..64 { result[i] == symbols[i / 8][i % 8] }

  range_list(0, 64).map(i => if 0 <= i < 64 { symbols[i / 8][i % 8] } else { 0 })
}

spec fn lane_sum(a: [u64]) -> u64 {
  require a.size == 8

  a[0] ^ a[1] ^ a[2] ^ a[3] ^ a[4] ^ a[5] ^ a[6] ^ a[7]
}

proof fn next_term(word: [u64], j: Int, i: Int) {
  require 0 <= i < 64
  claim first_terms(word, j, i + 1) == first_terms(word, j, i) ^ weighted(nth(word, i), i, j)

  fields.x_to_small(64, i)
}

proof fn weight_is_a_shift(symbol: u64, i: Int, j: Int) {
  require 0 <= i < 64, 0 <= j < 5
  claim weighted(symbol, i, j) == up(symbol, i << j) == times(64, symbol, raised(64, unit(i), j))

  fields.x_to_raised(64, i, j)
  fields.x_to_small(64, i)
  prove doubled(i, j) == i << j by { cases j }
}

proof fn rotation_adds(high: u64, low: u64, symbol: u64, shift: Int) {
  require 0 <= shift < 64

  spec rotated = symbol.rotate_left(shift)
  spec kept = u64.max_value() <<% shift
  claim wide_residue(64, high ^ (rotated & ~kept), low ^ (rotated & kept))
    == wide_residue(64, high, low) ^ up(symbol, shift)

  prove rotated & ~kept == symbol >> (63 - shift) >> 1 and rotated & kept == symbol <<% shift
  prove fits(symbol, 64)
  polynomials.wide_residue_shifts(64, symbol, shift)
  polynomials.wide_residues_add(64, high, low, rotated & ~kept, rotated & kept)
}

// Whether lane k of `by_shifts` has the first `count` of its terms.
spec fn has_terms(word: [u64], k: Lane, count: Int, high: u64, low: u64) -> Bool {
  opaque

  up(wide_residue(64, high, low), if k == 7 { 64 } else { 0 })
    == first_terms(word, k % 4, k / 4 * 8) ^ first_terms(word, k % 4, k / 4 * 8 + count)
}

proof fn lane_gains_a_term(
  word: [u64],
  k: Lane,
  i: Lane,
  high: u64,
  low: u64,
  symbol: u64,
  shift: Int,
) {
  require has_terms(word, k, i, high, low),
    symbol == nth(word, k / 4 * 8 + i),
    shift == ((k / 4 * 8 + i) << (k % 4)) % 64

  spec rotated = symbol.rotate_left(shift)
  spec kept = u64.max_value() <<% shift
  claim has_terms(word, k, i + 1, high ^ (rotated & ~kept), low ^ (rotated & kept))

  (at, j, rest) = (k / 4 * 8 + i, k % 4, if k == 7 { 64 } else { 0 })
  prove shift + rest == at << j
  rotation_adds(high, low, symbol, shift)
  ring.distributes(64, x_to(64, rest), wide_residue(64, high, low), up(symbol, shift))
  polynomials.shifts_add(64, symbol, shift, rest)
  weight_is_a_shift(symbol, at, j)
  next_term(word, j, at)
  vectors.sums_associate(
    first_terms(word, j, k / 4 * 8),
    first_terms(word, j, at),
    weighted(symbol, at, j),
  )
}

proof fn weights_add(a: u64, b: u64, i: Int, j: Int) {
  claim weighted(a ^ b, i, j) == weighted(a, i, j) ^ weighted(b, i, j)

  ring.distributes(64, raised(64, x_to(64, i), j), a, b)
}

proof fn weight_wraps(a: u64, i: Int, j: Int) {
  claim weighted(a, i + 64, j)
    == weighted(a, i, j) ^ weighted(a, i + 1, j) ^ weighted(a, i + 3, j) ^ weighted(a, i + 4, j)

  prove x_to(64, 64) == x_to(64, 0) ^ x_to(64, 1) ^ x_to(64, 3) ^ x_to(64, 4)

  (p, q, r, s) = (x_to(64, i), x_to(64, i + 1), x_to(64, i + 3), x_to(64, i + 4))
  prove x_to(64, i + 64) == p ^ q ^ r ^ s by {
    prove every k in 0..65 { x_to(64, i + k) == up(p, k) } by { fields.x_to_sum(64, i, k) }
    ring.distributes_over_four(64, p, x_to(64, 0), x_to(64, 1), x_to(64, 3), x_to(64, 4))
  }

  ring.raised_adds(64, p, q, j)
  ring.raised_adds(64, p ^ q, r, j)
  ring.raised_adds(64, p ^ q ^ r, s, j)
  ring.distributes_over_four(
    64,
    a,
    raised(64, p, j),
    raised(64, q, j),
    raised(64, r, j),
    raised(64, s, j),
  )
}

// The symbols that wrap around when their places are doubled.
spec fn far_symbol(word: [u64], i: Int) -> u64 {
  if i < 0 { 0 } else { nth(word, 32 + i) }
}

// Symbol i of C(z^2), before the last two wrap around a second time.
spec fn spread_symbol(word: [u64], i: Int) -> u64 {
  opaque

  half = i / 2
  if i % 2 == 0 {
    nth(word, half) ^ far_symbol(word, half) ^ far_symbol(word, half - 2)
  } else {
    far_symbol(word, half) ^ far_symbol(word, half - 1)
  }
}

spec fn second_wrap(a: u64, b: u64) -> [u64] { [a, a ^ b, 0, a ^ b, a ^ b, 0, b] }

proof fn spreading_squares(word: [u64], spread: [u64], j: Int, n: Int) {
  require 0 <= n <= 32, j >= 0, every i in 0..64 { nth(spread, i) == spread_symbol(word, i) }

  spec last = far_symbol(word, n - 1)
  claim first_terms(spread, j, 2 * n)
    == first_terms(word, j + 1, n)
      ^ first_terms(word, j + 1, 32)
      ^ first_terms(word, j + 1, 32 + n)
      ^ weighted(far_symbol(word, n - 2), 2 * n, j)
      ^ weighted(last, 2 * n + 1, j)
      ^ weighted(last, 2 * n + 2, j)

  if n > 0 {
    i = n - 1
    spreading_squares(word, spread, j, i)
    (near, one_back, two_back) = (nth(word, i), far_symbol(word, i - 1), far_symbol(word, i - 2))
    prove first_terms(spread, j, 2 * n)
        == first_terms(spread, j, 2 * i)
          ^ (weighted(near, 2 * i, j) ^ weighted(last, 2 * i, j) ^ weighted(two_back, 2 * i, j))
          ^ (weighted(last, 2 * i + 1, j) ^ weighted(one_back, 2 * i + 1, j)) by {
      prove nth(spread, 2 * i) == near ^ last ^ two_back
        and nth(spread, 2 * i + 1) == last ^ one_back
      next_term(spread, j, 2 * i + 1)
      weights_add(near ^ last, two_back, 2 * i, j)
      weights_add(last, one_back, 2 * i + 1, j)
    }

    prove first_terms(word, j + 1, n) == first_terms(word, j + 1, i) ^ weighted(near, 2 * i, j) by {
      place_doubles(near, i, j)
    }

    prove first_terms(word, j + 1, 32 + n)
        == first_terms(word, j + 1, 32 + i)
          ^ (weighted(last, 2 * i, j)
            ^ weighted(last, 2 * i + 1, j)
            ^ weighted(last, 2 * n + 1, j)
            ^ weighted(last, 2 * n + 2, j)) by {
      next_term(word, j + 1, 32 + i)
      place_doubles(last, 32 + i, j)
      weight_wraps(last, 2 * i, j)
    }

    spread_terms_cancel(
      [first_terms(word, j + 1, i), first_terms(word, j + 1, 32), first_terms(word, j + 1, 32 + i)],
      weighted(near, 2 * i, j),
      [
        weighted(two_back, 2 * i, j),
        weighted(one_back, 2 * i + 1, j),
        weighted(one_back, 2 * i + 2, j),
      ],
      [
        weighted(last, 2 * i, j),
        weighted(last, 2 * i + 1, j),
        weighted(last, 2 * n + 1, j),
        weighted(last, 2 * n + 2, j),
      ],
    )
  }
}

proof fn spread_terms_cancel(sums: [u64; 3], near: u64, owed: [u64; 3], last: [u64; 4]) {
  claim (sums[0] ^ sums[1] ^ sums[2] ^ owed[0] ^ owed[1] ^ owed[2])
      ^ (near ^ last[0] ^ owed[0])
      ^ (last[1] ^ owed[1])
    == (sums[0] ^ near)
      ^ sums[1]
      ^ (sums[2] ^ (last[0] ^ last[1] ^ last[2] ^ last[3]))
      ^ owed[2]
      ^ last[2]
      ^ last[3]
}

proof fn halves_cancel(half: u64, whole: u64, owed: [u64; 3]) {
  claim (half ^ half ^ whole ^ owed[0] ^ owed[1] ^ owed[2]) ^ (owed[0] ^ owed[1] ^ owed[2]) == whole
}

proof fn place_doubles(a: u64, i: Int, j: Int) {
  require j >= 0
  claim weighted(a, i, j + 1) == weighted(a, 2 * i, j)

  fields.x_to_raised(64, i, 1)
  ring.raised_twice(64, x_to(64, i), 1, j)
}

proof fn second_wrap_adds(a: u64, b: u64, j: Int) {
  claim first_terms(second_wrap(a, b), j, 64)
    == weighted(a, 64, j) ^ weighted(b, 65, j) ^ weighted(b, 66, j)

  wrap = second_wrap(a, b)
  syndromes.moore_sum_stops(64, units(), wrap, j, 7, 64)
  prove first_terms(wrap, j, 7)
      == weighted(a, 0, j)
        ^ weighted(a ^ b, 1, j)
        ^ weighted(a ^ b, 3, j)
        ^ weighted(a ^ b, 4, j)
        ^ weighted(b, 6, j) by {
    eight_terms(wrap, j, 0)
  }

  weights_add(a, b, 1, j)
  weights_add(a, b, 3, j)
  weights_add(a, b, 4, j)
  weight_wraps(a, 0, j)
  weight_wraps(b, 1, j)
  weight_wraps(b, 2, j)
}

proof fn squaring_moves_on(word: [u64], squared: [u64], j: Int) {
  spec wrap = second_wrap(nth(word, 62), nth(word, 63))

  require j >= 0, every i in 0..64 { nth(squared, i) == spread_symbol(word, i) ^ nth(wrap, i) }

  claim first_terms(squared, j, 64) == first_terms(word, j + 1, 64)

  spread = range_list(0, 64).map(i => spread_symbol(word, i))
  spreading_squares(word, spread, j, 32)
  halves_cancel(first_terms(word, j + 1, 32), first_terms(word, j + 1, 64), [
    weighted(far_symbol(word, 30), 64, j),
    weighted(far_symbol(word, 31), 65, j),
    weighted(far_symbol(word, 31), 66, j),
  ])
  second_wrap_adds(nth(word, 62), nth(word, 63), j)
  syndromes.moore_sums_add(64, units(), spread, wrap, squared, j, 64)
}

spec fn term_at(word: [u64], j: Int, i: Int) -> u64 { weighted(nth(word, i), i, j) }

proof fn eight_terms(word: [u64], j: Int, i: Int) {
  require 0 <= i <= 56
  claim first_terms(word, j, i + 8)
    == first_terms(word, j, i)
      ^ term_at(word, j, i)
      ^ term_at(word, j, i + 1)
      ^ term_at(word, j, i + 2)
      ^ term_at(word, j, i + 3)
      ^ term_at(word, j, i + 4)
      ^ term_at(word, j, i + 5)
      ^ term_at(word, j, i + 6)
      ^ term_at(word, j, i + 7)

  next_term(word, j, i)
  next_term(word, j, i + 1)
  next_term(word, j, i + 2)
  next_term(word, j, i + 3)
  next_term(word, j, i + 4)
  next_term(word, j, i + 5)
  next_term(word, j, i + 6)
  next_term(word, j, i + 7)
}

// The terms of C(x) that are in lane k of the first blocks.
spec fn diagonal(word: [u64], k: Int, blocks: Int) -> u64 {
  if blocks <= 0 {
    0
  } else {
    diagonal(word, k, blocks - 1) ^ term_at(word, 0, 8 * (blocks - 1) + k)
  }
}

proof fn diagonals_add_up(word: [u64], blocks: Int) {
  require 0 <= blocks <= 8
  claim first_terms(word, 0, 8 * blocks)
    == diagonal(word, 0, blocks)
      ^ diagonal(word, 1, blocks)
      ^ diagonal(word, 2, blocks)
      ^ diagonal(word, 3, blocks)
      ^ diagonal(word, 4, blocks)
      ^ diagonal(word, 5, blocks)
      ^ diagonal(word, 6, blocks)
      ^ diagonal(word, 7, blocks)

  if blocks > 0 {
    diagonals_add_up(word, blocks - 1)
    eight_terms(word, 0, 8 * (blocks - 1))
    before = range_list(0, 8).map(k => diagonal(word, k, blocks - 1))
    added = range_list(0, 8).map(k => term_at(word, 0, 8 * (blocks - 1) + k))
    after = range_list(0, 8).map(k => diagonal(word, k, blocks))
    lane_sums_add(before, added, after)
  }
}

proof fn lane_sums_add(a: [u64], b: [u64], sum: [u64]) {
  require a.size == b.size == sum.size == 8, every k in 0..8 { sum[k] == a[k] ^ b[k] }
  claim lane_sum(sum) == lane_sum(a) ^ b[0] ^ b[1] ^ b[2] ^ b[3] ^ b[4] ^ b[5] ^ b[6] ^ b[7]
}

// Whether a lane of `sum_diagonals` has those terms, before its last shift.
spec fn has_diagonal(word: [u64], k: Int, blocks: Int, high: u64, both: u64) -> Bool {
  opaque

  high >> 56 == 0 and up(wide_residue(64, high, both ^ high), k) == diagonal(word, k, blocks)
}

proof fn diagonal_starts(word: [u64], k: Lane) {
  claim has_diagonal(word, k, 1, 0, nth(word, k))

  weight_is_a_shift(nth(word, k), k, 0)
}

proof fn diagonal_gains_a_term(word: [u64], k: Lane, block: Lane, high: u64, both: u64) {
  require block > 0, has_diagonal(word, k, block, high, both)

  spec symbol = nth(word, 8 * block + k)
  spec rotated = symbol.rotate_left(8 * block)
  spec next_high = high ^ (rotated & words.low_bits(8 * block))
  claim has_diagonal(word, k, block + 1, next_high, both ^ rotated)

  kept = u64.max_value() <<% (8 * block)
  prove words.low_bits(8 * block) == ~kept and ~kept >> 56 == 0
  unfold has_diagonal(word, k, block, high, both)
  rotation_splits(high, both, rotated, kept)
  rotation_adds(high, both ^ high, symbol, 8 * block)
  ring.distributes(64, x_to(64, k), wide_residue(64, high, both ^ high), up(symbol, 8 * block))
  polynomials.shifts_add(64, symbol, 8 * block, k)
  weight_is_a_shift(symbol, 8 * block + k, 0)
}

proof fn rotation_splits(high: u64, both: u64, rotated: u64, kept: u64) {
  require high >> 56 == 0, ~kept >> 56 == 0
  claim (high ^ (rotated & ~kept)) >> 56 == 0
  claim (both ^ rotated) ^ (high ^ (rotated & ~kept)) == (both ^ high) ^ (rotated & kept)
}

proof fn two_words_shift(high: u64, low: u64, k: Lane) {
  require high >> 56 == 0
  claim wide_residue(64, (high <<% k) | (low >> 56 >> (8 - k)), low <<% k)
    == up(wide_residue(64, high, low), k)

  carry = low >> (63 - k) >> 1
  prove (high <<% k) | (low >> 56 >> (8 - k)) == carry ^ (high <<% k) and high <<% k >> k == high

  polynomials.wide_residues_add(64, carry, low <<% k, high <<% k, 0)
  polynomials.wide_residue_shifts(64, low, k)
  polynomials.residue_shifts(64, high, k)
  ring.swaps(64, residue(64, high), x_to(64, k), x_to(64, 64))
  ring.distributes(64, x_to(64, k), residue(64, low), up(residue(64, high), 64))
  prove (low <<% k) ^ 0 == low <<% k
}

proof fn lanes_add_up(high: Lanes, low: Lanes, word: [u64]) {
  require every k in 0..8 { wide_residue(64, high[k], low[k]) == diagonal(word, k, 8) }
  claim wide_residue(64, lane_sum(high), lane_sum(low)) == first_terms(word, 0, 64)

  diagonals_add_up(word, 8)
  all = u64.max_value()
  sums = range_list(0, 8).map(k => diagonal(word, k, 8))
  prove every n in 0..9 {
    wide_residue(64, pick(high, all, n), pick(low, all, n)) == pick(sums, all, n)
  } by {
    polynomials.wide_residues_add(
      64,
      pick(high, all, n - 1),
      pick(low, all, n - 1),
      nth(high, n - 1),
      nth(low, n - 1),
    )
  }

  picks_all_lanes(high)
  picks_all_lanes(low)
  picks_all_lanes(sums)
}

// Whether the lanes have term * (x^i)^(2^j) for each i in one block.
spec fn are_products(lanes: Lanes, term: u64, j: Int, block: Int) -> Bool {
  opaque

  0 <= j < 5 and every k in 0..8 { lanes[k] == up(term, (8 * block + k) << j) }
}

proof fn products_move_on(lanes: Lanes, next: Lanes, term: u64, j: Int, block: Lane) {
  require 0 <= j < 5,
    are_products(lanes, term, j, block),
    every k in 0..8 { next[k] == up(lanes[k], 8 << j) }
  claim are_products(next, term, j, block + 1)

  prove every k in 0..8 { next[k] == up(term, (8 * (block + 1) + k) << j) } by {
    polynomials.shifts_add(64, term, (8 * block + k) << j, 8 << j)
  }
}

proof fn long_shifts_work(a: u64, shift: Int) {
  claim if 0 < shift < 64 {
    wide_residue(64, a >> (64 - shift), a <<% shift) == up(a, shift)
  }

  claim wide_residue(64, a, 0) == up(a, 64)
  claim wide_residue(64, (a >> 56) ^ (a >> 58) ^ (a >> 62), a ^ (a <<% 2) ^ (a <<% 6) ^ (a <<% 8))
    == up(a, 128)

  prove fits(a, 64)

  if 0 < shift < 64 { polynomials.wide_residue_shifts(64, a, shift) }

  prove x_to(64, 128) == 1 ^ x_to(64, 2) ^ x_to(64, 6) ^ x_to(64, 8)

  ring.distributes_over_four(64, a, 1, x_to(64, 2), x_to(64, 6), x_to(64, 8))
  ring.times_one(64, a)
  shift_adds(0, a, a, 2)
  shift_adds(a >> 62, a ^ (a <<% 2), a, 6)
  shift_adds((a >> 62) ^ (a >> 58), a ^ (a <<% 2) ^ (a <<% 6), a, 8)
  prove (a >> 62) ^ (a >> 58) ^ (a >> 56) == (a >> 56) ^ (a >> 58) ^ (a >> 62)
}

proof fn shift_adds(high: u64, low: u64, a: u64, shift: Int) {
  require 0 < shift < 64
  claim wide_residue(64, high ^ (a >> (64 - shift)), low ^ (a <<% shift))
    == wide_residue(64, high, low) ^ up(a, shift)

  prove fits(a, 64) and a >> (63 - shift) >> 1 == a >> (64 - shift)

  polynomials.wide_residue_shifts(64, a, shift)
  polynomials.wide_residues_add(64, high, low, a >> (64 - shift), a <<% shift)
}

proof fn picks_all_lanes(a: [u64]) {
  require a.size == 8
  claim pick(a, u64.max_value(), 8) == a[0] ^ a[1] ^ a[2] ^ a[3] ^ a[4] ^ a[5] ^ a[6] ^ a[7]
}
