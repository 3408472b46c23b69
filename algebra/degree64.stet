// Shortcuts for GF(2^64), where an element fills a word. The code's weights are all powers of x, so
// in this field shifts can do the work of its large tables.

import ../grid/words { Lanes, lanes_of }
import ./field { reduce64 }

// The symbols of a word, and then zeros.
type Symbols = [Lanes; 8]

// Returns the first `count` items of a word's syndrome, and then zeros. If the word is taken as a
// polynomial C(z), item j is C(x^(2^j)).
pub inline fn syndrome(word: [u64], count: Size) -> Lanes {
  require word.size <= 64, count <= 8

  if count <= 4 and word.size <= 16 {
    first_four = by_shifts(word)
    return lanes_of(j => if j < count { first_four[j] } else { 0 })
  }

  var items = [u64(0); 8]
  by_diagonals(word, count, edit items)
  items
}

// Finds the first four items, for up to 16 symbols. Lane j sums the terms of item j for the first
// eight symbols, and lane 4 + j those for the rest.
inline fn by_shifts(word: [u64]) -> Lanes {
  var high = [u64(0); 8], low = [u64(0); 8]
  for i in 0..8 {
    (near, far) = ([word.get(i) else 0; 8], [word.get(8 + i) else 0; 8])
    symbols = lanes_of(k => if k < 4 { near[k] } else { far[k] })
    for k in 0..8 {
      shift = ((k / 4 * 8 + i) << (k % 4)) % 64
      rotated = symbols[k].rotate_left(shift)
      low[k] ^= rotated & (u64.max_value() <<% shift)
      high[k] ^= rotated & ~(u64.max_value() <<% shift)
    }
  }

  // The last lane's shifts were all 64 too short.
  sums = lanes_of(k => reduce64(high[k], low[k]))
  carried = lanes_of(k => reduce64(sums[k], 0))
  halves = lanes_of(k => if k == 7 { carried[k] } else { sums[k] })
  lanes_of(k => halves[k] ^ halves[k ^ 4])
}

// C(x) is just the sum of the grid's diagonals. Each later item is the same sum for C(z^2) modulo
// the field's modulus, which has every x^(2^j) as a root.
simd fn by_diagonals(word: [u64], count: Size, edit items: Lanes) {
  require word.size <= 64, count <= 8

  var symbols = words.padded(word), highs = [[u64(0); 8]; 8], lows = [[u64(0); 8]; 8]
  for j in 0..8 {
    if j < count {
      if j > 0 { symbols = of_square(symbols) }
      (highs[j], lows[j]) = sum_diagonals(symbols)
    }
  }

  (high, low) = (sum_each(highs), sum_each(lows))
  items = lanes_of(j => reduce64(high[j], low[j]))
}

// Returns C(z^2), modulo z^64 + z^4 + z^3 + z + 1. Symbol i moves to 2i, and if that's past the
// end, it wraps around and is also added 1, 3 and 4 places further on.
inline fn of_square(symbols: Symbols) -> Symbols {
  var result = [[u64(0); 8]; 8], before = [u64(0); 8]
  for block in 0..4 {
    (near, far) = (symbols[block], symbols[4 + block])
    one_back = lanes_of(k => if k < 1 { before[7 + k] } else { far[k - 1] })
    two_back = lanes_of(k => if k < 2 { before[6 + k] } else { far[k - 2] })
    even = lanes_of(k => near[k] ^ far[k] ^ two_back[k])
    odd = lanes_of(k => far[k] ^ one_back[k])
    result[2 * block] = lanes_of(k => if k % 2 == 0 { even[k / 2] } else { odd[k / 2] })
    result[2 * block + 1] = lanes_of(k => if k % 2 == 0 { even[4 + k / 2] } else { odd[4 + k / 2] })
    before = far
  }

  // The last two symbols wrap around a second time, to these places.
  first = lanes_of(k => if (0b0001_1011 >> k) & 1 == 1 { before[6] } else { 0 })
  second = lanes_of(k => if (0b0101_1010 >> k) & 1 == 1 { before[7] } else { 0 })
  for k in 0..8 { result[0][k] ^= first[k] ^ second[k] }
  result
}

// Returns lanes that add up to the high and low words of C(x), before it's reduced.
inline fn sum_diagonals(symbols: Symbols) -> (Lanes, Lanes) {
  // A rotation is the sum of a shift's high and low words.
  var both = copy symbols[0], high = [u64(0); 8]
  for block in 1..8 {
    for k in 0..8 {
      rotated = symbols[block][k].rotate_left(8 * block)
      both[k] ^= rotated
      high[k] ^= rotated & words.low_bits(8 * block)
    }
  }

  low = lanes_of(k => both[k] ^ high[k])
  (lanes_of(k => (high[k] <<% k) | (low[k] >> 56 >> (8 - k))), lanes_of(k => low[k] <<% k))
}

// Lane j of the result is the sum of all the lanes of rows[j].
inline fn sum_each(rows: [Lanes; 8]) -> Lanes {
  sum_pairs(
    sum_pairs(sum_pairs(rows[0], rows[1]), sum_pairs(rows[2], rows[3])),
    sum_pairs(sum_pairs(rows[4], rows[5]), sum_pairs(rows[6], rows[7])),
  )
}

// Adds each even lane to the next, first in `a` and then in `b`.
inline fn sum_pairs(a: Lanes, b: Lanes) -> Lanes {
  even = lanes_of(k => if k < 4 { a[2 * k] } else { b[2 * k - 8] })
  odd = lanes_of(k => if k < 4 { a[2 * k + 1] } else { b[2 * k - 7] })
  lanes_of(k => even[k] ^ odd[k])
}

// Sets images[i], for at least each i below `length`, to the sum over j below `count` of terms[j] *
// (x^i)^(2^j).
pub simd fn evaluate<count>(terms: Lanes, length: Size, edit images: [u64; 64]) {
  require count <= 5, length <= 64

  var products = [[u64(0); 8]; count]
  for j in 0..count {
    (term, carried) = (terms[j], reduce64(terms[j], 0))
    starts = lanes_of(i => if i << j < 64 { term } else { carried })
    products[j] = lanes_of(i => shifted(starts[i], (i << j) % 64))
  }

  for block in 0..(length + 7) / 8 {
    var sums = [u64(0); 8]
    for j in 0..count {
      for k in 0..8 {
        sums[k] ^= products[j][k]
        products[j][k] = times_power(products[j][k], 8 << j)
      }
    }

    words.set_block(edit images, block, sums)
  }
}

// Returns a * x^shift.
inline fn shifted(a: u64, shift: Size) -> u64 {
  require shift < 64

  reduce64(a >> (63 - shift) >> 1, a <<% shift)
}

// The same, for up to 64 or else 128. x^128 is x^8 + x^6 + x^2 + 1.
inline fn times_power(a: u64, shift: Size) -> u64 {
  require 0 < shift <= 64 or shift == 128

  if shift < 64 { return reduce64(a >> (64 - shift), a <<% shift) }
  if shift == 64 { return reduce64(a, 0) }
  reduce64((a >> 56) ^ (a >> 58) ^ (a >> 62), a ^ (a <<% 2) ^ (a <<% 6) ^ (a <<% 8))
}
