// Shortcuts for GF(2^64), where an element fills a word. The code's weights are all powers of x, so
// in this field shifts can do the work of its large tables.

part proofs/degree64

import ../grid/words { Lane, Lanes, lanes_of }
import ../theory/fields { doubled, x_to }
import ../theory/polynomials { residue, wide_residue }
import ../theory/recurrences { rising_value }
import ../theory/ring { raised, times }
import ../theory/syndromes { check_sum, moore_sum, units }
import ../theory/vectors { fits, nth, pick, unit }
import ./field { reduce64 }

// The symbols of a word, and then zeros.
type Symbols = [Lanes; 8]

// Returns the first `count` items of a word's syndrome, and then zeros. If the word is taken as a
// polynomial C(z), item j is C(x^(2^j)).
pub inline fn syndrome(word: [u64], count: Size) -> Lanes {
  require word.size <= 64, count <= 8
  claim every j in 0..8 {
    result[j] == if j < count { check_sum(64, word, j) } else { 0 }
  }

  claim never panics

  if count <= 4 and word.size <= 16 {
    first_four = by_shifts(word)
    return lanes_of(j => if j < count { first_four[j] } else { 0 })
  }

  var items = [u64(0); 8]
  by_diagonals(word, count, edit items)
  items
}

// Finds the first four items, for up to 16 symbols. Lane j sums the terms of item j for the first
// eight symbols, and lane 4 + j those for the rest.
inline fn by_shifts(word: [u64]) -> Lanes {
  proved require word.size <= 16
  claim every j in 0..4 { result[j] == check_sum(64, word, j) } by {
    syndromes.moore_sum_stops(64, units(), word, j, word.size, 16)
  }

  var high = [u64(0); 8], low = [u64(0); 8]
  for i in 0..8 {
    invariant every k in 0..8 { has_terms(word, k, i, high[k], low[k]) }

    (near, far) = ([word.get(i) else 0; 8], [word.get(8 + i) else 0; 8])
    symbols = lanes_of(k => if k < 4 { near[k] } else { far[k] })
    for k in 0..8 {
      invariant every l in 0..8 { has_terms(word, l, i + Int(l < k), high[l], low[l]) }

      shift = ((k / 4 * 8 + i) << (k % 4)) % 64
      proof lane_gains_a_term(word, k, i, high[k], low[k], symbols[k], shift)
      rotated = symbols[k].rotate_left(shift)
      low[k] ^= rotated & (u64.max_value() <<% shift)
      high[k] ^= rotated & ~(u64.max_value() <<% shift)
    }
  }

  // The last lane's shifts were all 64 too short.
  sums = lanes_of(k => reduce64(high[k], low[k]))
  carried = lanes_of(k => reduce64(sums[k], 0))
  halves = lanes_of(k => if k == 7 { carried[k] } else { sums[k] })
  prove every k in 0..8 {
    halves[k] == first_terms(word, k % 4, k / 4 * 8) ^ first_terms(word, k % 4, k / 4 * 8 + 8)
  } by {
    prove fits(sums[k], 64) and x_to(64, 0) == 1
    ring.times_one(64, sums[k])
    unfold has_terms(word, k, 8, high[k], low[k])
  }

  prove every j in 0..4 { halves[j] ^ halves[j ^ 4] == first_terms(word, j, 16) } by {
    prove halves[j] == first_terms(word, j, 8) and j ^ 4 == j + 4
  }

  lanes_of(k => halves[k] ^ halves[k ^ 4])
}

// C(x) is just the sum of the grid's diagonals. Each later item is the same sum for C(z^2) modulo
// the field's modulus, which has every x^(2^j) as a root.
simd fn by_diagonals(word: [u64], count: Size, edit items: Lanes) {
  require word.size <= 64, count <= 8
  claim every j in 0..8 {
    items[j] == if j < count { check_sum(64, word, j) } else { 0 }
  }

  var symbols = words.padded(word), highs = [[u64(0); 8]; 8], lows = [[u64(0); 8]; 8]
  prove every j in 0..8 { first_terms(flat(symbols), j, 64) == check_sum(64, word, j) } by {
    syndromes.same_moore_sums(64, units(), flat(symbols), units(), word, j, 64)
    syndromes.moore_sum_stops(64, units(), word, j, word.size, 64)
  }

  for j in 0..8 {
    spec squarings = max(j - 1, 0)

    invariant if j <= count {
      every later in 0..8 - squarings {
        first_terms(flat(symbols), later, 64) == check_sum(64, word, squarings + later)
      }
    }

    invariant every k in 0..8 {
      wide_residue(64, lane_sum(highs[k]), lane_sum(lows[k]))
        == if k < min(j, count) { check_sum(64, word, k) } else { 0 }
    }

    if j < count {
      if j > 0 { symbols = of_square(symbols) }
      (highs[j], lows[j]) = sum_diagonals(symbols)
    }
  }

  (high, low) = (sum_each(highs), sum_each(lows))
  items = lanes_of(j => reduce64(high[j], low[j]))
}

// Returns C(z^2), modulo z^64 + z^4 + z^3 + z + 1. Symbol i moves to 2i, and if that's past the
// end, it wraps around and is also added 1, 3 and 4 places further on.
inline fn of_square(symbols: Symbols) -> Symbols {
  claim every j in 0..8 {
    first_terms(flat(result), j, 64) == first_terms(flat(symbols), j + 1, 64)
  } by {
    squaring_moves_on(flat(symbols), flat(result), j)
  }

  spec word = flat(symbols)
  var squared = [[u64(0); 8]; 8], before = [u64(0); 8]
  for block in 0..4 {
    invariant every k in 0..8 { before[k] == far_symbol(word, 8 * block - 8 + k) }
    invariant every i in 0..16 * block { squared[i / 8][i % 8] == spread_symbol(word, i) }

    (near, far) = (symbols[block], symbols[4 + block])
    prove every k in 0..8 {
      near[k] == word[8 * block + k] and far[k] == far_symbol(word, 8 * block + k)
    }

    one_back = lanes_of(k => if k < 1 { before[7 + k] } else { far[k - 1] })
    two_back = lanes_of(k => if k < 2 { before[6 + k] } else { far[k - 2] })
    even = lanes_of(k => near[k] ^ far[k] ^ two_back[k])
    odd = lanes_of(k => far[k] ^ one_back[k])
    prove every k in 0..8 {
      even[k] == spread_symbol(word, 16 * block + 2 * k)
        and odd[k] == spread_symbol(word, 16 * block + 2 * k + 1)
    }

    squared[2 * block] = lanes_of(k => if k % 2 == 0 { even[k / 2] } else { odd[k / 2] })
    squared[2 * block + 1] =
      lanes_of(k => if k % 2 == 0 { even[4 + k / 2] } else { odd[4 + k / 2] })
    before = far
  }

  // The last two symbols wrap around a second time, to these places.
  first = lanes_of(k => if (0b0001_1011 >> k) & 1 == 1 { before[6] } else { 0 })
  second = lanes_of(k => if (0b0101_1010 >> k) & 1 == 1 { before[7] } else { 0 })
  prove every k in 0..8 {
    first[k] ^ second[k] == nth(second_wrap(word[62], word[63]), k)
  } by {
    cases k
  }

  for k in 0..8 { squared[0][k] ^= first[k] ^ second[k] }
  squared
}

// Returns lanes that add up to the high and low words of C(x), before it's reduced.
inline fn sum_diagonals(symbols: Symbols) -> (Lanes, Lanes) {
  claim wide_residue(64, lane_sum(result.0), lane_sum(result.1))
      == first_terms(flat(symbols), 0, 64) by {
    lanes_add_up(result.0, result.1, flat(symbols))
  }

  // A rotation is the sum of a shift's high and low words.
  spec word = flat(symbols)
  var both = copy symbols[0], high = [u64(0); 8]
  prove every k in 0..8 { has_diagonal(word, k, 1, 0, both[k]) } by { diagonal_starts(word, k) }
  for block in 1..8 {
    // Lane k holds the sum for symbol k of each block so far.
    invariant every k in 0..8 { has_diagonal(word, k, block, high[k], both[k]) }

    for k in 0..8 {
      invariant every l in 0..8 { has_diagonal(word, l, block + Int(l < k), high[l], both[l]) }

      prove symbols[block][k] == nth(word, 8 * block + k)
      proof diagonal_gains_a_term(word, k, block, high[k], both[k])
      rotated = symbols[block][k].rotate_left(8 * block)
      both[k] ^= rotated
      high[k] ^= rotated & words.low_bits(8 * block)
    }
  }

  low = lanes_of(k => both[k] ^ high[k])
  prove every k in 0..8 {
    wide_residue(64, (high[k] <<% k) | (low[k] >> 56 >> (8 - k)), low[k] <<% k)
      == diagonal(word, k, 8)
  } by {
    two_words_shift(high[k], low[k], k)
  }

  (lanes_of(k => (high[k] <<% k) | (low[k] >> 56 >> (8 - k))), lanes_of(k => low[k] <<% k))
}

// Lane j of the result is the sum of all the lanes of rows[j].
inline fn sum_each(rows: [Lanes; 8]) -> Lanes {
  claim every j in 0..8 { result[j] == lane_sum(rows[j]) }

  sum_pairs(
    sum_pairs(sum_pairs(rows[0], rows[1]), sum_pairs(rows[2], rows[3])),
    sum_pairs(sum_pairs(rows[4], rows[5]), sum_pairs(rows[6], rows[7])),
  )
}

// Adds each even lane to the next, first in `a` and then in `b`.
inline fn sum_pairs(a: Lanes, b: Lanes) -> Lanes {
  claim every k in 0..8 {
    result[k] == if k < 4 { a[2 * k] ^ a[2 * k + 1] } else { b[2 * k - 8] ^ b[2 * k - 7] }
  }

  even = lanes_of(k => if k < 4 { a[2 * k] } else { b[2 * k - 8] })
  odd = lanes_of(k => if k < 4 { a[2 * k + 1] } else { b[2 * k - 7] })
  lanes_of(k => even[k] ^ odd[k])
}

// Sets images[i], for at least each i below `length`, to the sum over j below `count` of terms[j] *
// (x^i)^(2^j).
pub simd fn evaluate<count>(terms: Lanes, length: Size, edit images: [u64; 64]) {
  require count <= 5, length <= 64
  claim every i in 0..length { images[i] == rising_value(64, terms, count, 0, unit(i)) }
  claim never panics

  var products = [[u64(0); 8]; count]
  for j in 0..count {
    invariant every done in 0..j { are_products(products[done], terms[done], done, 0) }

    products[j] = first_products(terms[j], j)
  }

  for block in 0..(length + 7) / 8 {
    invariant every j in 0..count { are_products(products[j], terms[j], j, block) }
    invariant every i in 0..8 * block { images[i] == rising_value(64, terms, count, 0, unit(i)) }

    var sums = [u64(0); 8]
    for j in 0..count {
      invariant every l in 0..count { are_products(products[l], terms[l], l, block + Int(l < j)) }
      invariant every k in 0..8 {
        sums[k] == rising_value(64, terms, j, 0, unit(8 * block + k))
      }

      prove every k in 0..8 {
        products[j][k] == times(64, terms[j], raised(64, unit(8 * block + k), j))
      } by {
        weight_is_a_shift(terms[j], 8 * block + k, j)
      }

      for k in 0..8 { sums[k] ^= products[j][k] }
      next = lanes_of(k => times_power(products[j][k], 8 << j))
      proof products_move_on(products[j], next, terms[j], j, block)
      products[j] = next
    }

    words.set_block(edit images, block, sums)
  }
}

// Returns term * (x^i)^(2^j) for the first eight i.
inline fn first_products(term: u64, j: Size) -> Lanes {
  require j < 5
  claim are_products(result, term, j, 0)

  carried = reduce64(term, 0)
  starts = lanes_of(i => if i << j < 64 { term } else { carried })
  prove every i in 0..8 { up(starts[i], (i << j) % 64) == up(term, i << j) } by {
    prove fits(term, 64) and i << j < 128
    polynomials.shifts_add(64, term, 64, (i << j) - 64)
  }

  lanes_of(i => shifted(starts[i], (i << j) % 64))
}

// Returns a * x^shift.
inline fn shifted(a: u64, shift: Size) -> u64 {
  require shift < 64
  claim result == up(a, shift) by {
    prove fits(a, 64)
    polynomials.wide_residue_shifts(64, a, shift)
  }

  reduce64(a >> (63 - shift) >> 1, a <<% shift)
}

// The same, for up to 64 or else 128. x^128 is x^8 + x^6 + x^2 + 1.
inline fn times_power(a: u64, shift: Size) -> u64 {
  require 0 < shift <= 64 or shift == 128
  claim result == up(a, shift) by { long_shifts_work(a, shift) }

  if shift < 64 { return reduce64(a >> (64 - shift), a <<% shift) }
  if shift == 64 { return reduce64(a, 0) }
  reduce64((a >> 56) ^ (a >> 58) ^ (a >> 62), a ^ (a <<% 2) ^ (a <<% 6) ^ (a <<% 8))
}
