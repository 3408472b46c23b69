// Recognizes damage on two wires, without searching for a kernel or dividing.
//
// An error of rank 2 has a polynomial whose roots are its locators, and another whose roots are its
// values. A broken symbol i makes x^i a root of the first, and a broken bit b makes x^b a root of
// the second. Once both wires are known, the wrong bits follow from two items of the syndrome.

import masks { first_set_bit }
import ../grid/words { Lanes, lanes_of, lanes_where, low_bits }
import ./evaluator { Evaluator }
import ./field { Field }
import ./kernel { kernel }
import ./linear { LinearMap }

// An error that adds values[l] to each symbol i for which locators[l] has bit i.
pub data Pair { locators: (u64, u64), values: (u64, u64) }

pub type PairFinder {
  length: Size,
  // Item i is 1 / x^i, up to three times the degree.
  inverse_powers: List<u64>,
  // Item i is 1 / (1 + x^(i + 1)).
  inverse_binomials: List<u64>,
  square_root: Box<LinearMap>,
  // Takes w to a root of z^2 + z + w, if there is one.
  quadratic_root: Box<LinearMap>,
} where 1 <= length <= 64

pub fn PairFinder.new(field: Field, length: Size) -> PairFinder {
  require 1 <= length <= field.degree

  PairFinder {
    length,
    inverse_powers: field.powers_of(field.inverse(2), 3 * field.degree),
    inverse_binomials: List.filled_by(field.degree - 1, i => field.inverse(1 | (u64(2) << i))),
    square_root: Box.of(field.squaring_map(field.degree - 1)),
    quadratic_root: Box.of(quadratic_root_map(field)),
  }
}

// Half of all elements have a root, and so does the sum of any two that don't.
fn quadratic_root_map(field: Field) -> LinearMap {
  var images = [u64(0); 64], rootless: u64 = 0
  for i in 0..field.degree { images[i] = field.square(u64(1) << i) ^ (u64(1) << i) }
  var roots = List<u64>()
  for i in 0..field.degree {
    w = u64(1) << i
    var root = source_of(w, images, field.degree)
    if root is none {
      if rootless == 0 { rootless = w }
      root = source_of(w ^ rootless, images, field.degree)
    }

    roots.push(root else panic("two rootless elements had a rootless sum"))
  }

  LinearMap.new(roots)
}

// The image of 1 is 0, so its place is free for the target.
fn source_of(target: u64, take images: [u64; 64], count: Size) -> u64? {
  var basis = [u64(0); 1]
  images[0] = target
  if kernel(edit images, count, edit basis) == 0 { return none }
  basis[0] ^ 1
}

// Returns an error of rank 2 on two wires that has the first four items of this syndrome. It may
// miss one whose wires can be chosen in several ways. `bits` is as for Evaluator.evaluate.
pub simd fn PairFinder.find<bits>(
  self,
  field: Field,
  evaluator: Evaluator,
  syndrome: Lanes,
  squares: Lanes,
) -> Pair? {
  fourths = lanes_of(j => field.squared<bits>(squares[j]))
  terms = find_terms<bits>(field, syndrome, squares, fourths)
  if terms[2] == 0 { return none }

  lowest = field.squared<bits>(terms[2])
  value_terms = lanes_of(j => if j == 0 { lowest } else if j == 1 { terms[3] } else { terms[0] })
  var images = [u64(0); 64]
  evaluator.evaluate<bits>(field, terms, 1, 3, @length, edit images)
  symbols = words.zeros(images, @length)
  evaluator.evaluate<bits>(field, value_terms, 0, 3, field.degree, edit images)
  places = words.zeros(images, field.degree)
  pair = match (symbols.count_ones(), places.count_ones()) {
    (2, _) => Pair {
      locators: two_bits(symbols),
      values: @weights<bits>(field, symbols, syndrome[0], syndrome[1]),
    }
    (_, 2) => {
      (first, second) = @weights<bits>(field, places, syndrome[1], squares[0])
      Pair {
        locators: (@square_root.apply<bits>(first), @square_root.apply<bits>(second)),
        values: two_bits(places),
      }
    }
    (1, 1) => try @crossing<bits>(field, symbols, places, syndrome, squares)
    else => return none
  }

  if pair.locators.0 | pair.locators.1 > low_bits(@length) { return none }
  pair
}

// With s for the syndrome, q for its squares and f for theirs, returns these sums:
//
//     s2 q2 + s3 q1,  s1 q2 + s3 q0,  s1 q1 + s2 q0,  s2 f1 + s3 f0
//
// The first three are the terms in z^2, z^4 and z^8 of the locators' polynomial. The values' has
// the square of the third for its term in z, the fourth for z^2 and the first for z^4.
inline fn find_terms<bits>(field: Field, s: Lanes, q: Lanes, f: Lanes) -> Lanes {
  left = lanes_of(k => s[[2, 1, 1, 2, 3, 3, 2, 3][k]])
  right = lanes_of(k => if k % 4 == 3 { f[1 - k / 4] } else { q[[2, 2, 1, 0, 1, 0, 0, 0][k]] })
  products = lanes_of(k => field.product<bits>(left[k], right[k]))
  lanes_of(k => products[k] ^ products[k ^ 4])
}

inline fn two_bits(mask: u64) -> (u64, u64) {
  lower = words.lowest_bit(mask)
  (lower, mask ^ lower)
}

// With i and k for the mask's two bits, returns the (a, b) for which a x^i + b x^k is `first`, and
// a x^2i + b x^2k is `second`.
inline fn PairFinder.weights<bits>(
  self,
  field: Field,
  mask: u64,
  first: u64,
  second: u64,
) -> (u64, u64) {
  (i, k) = (first_set_bit(mask), mask.bit_width() - 1)
  scale = field.product<bits>(@inverse_powers[i + k], @inverse_binomials[k - i - 1])
  a = field.shifted<bits>(second ^ field.shifted<bits>(first, k), k - i)
  b = second ^ field.shifted<bits>(first, i)
  (field.product<bits>(a, scale), field.product<bits>(b, scale))
}

// Returns the error on one symbol and one bit, if there is one with the first four items.
fn PairFinder.crossing<bits>(
  self,
  field: Field,
  symbol: u64,
  place: u64,
  s: Lanes,
  q: Lanes,
) -> Pair? {
  (i, b) = (first_set_bit(symbol), first_set_bit(place))

  // Each q[j] + x^b s[j + 1] is free of the bit's damage, and what's left has to be on the symbol.
  rest = q[0] ^ field.shifted<bits>(s[1], b)
  if q[1] ^ field.shifted<bits>(s[2], b) != field.shifted<bits>(field.shifted<bits>(rest, i), i) {
    return none
  }

  // If the bit's locator is z x^i, then s[1] + x^i s[0] is x^(b + 2i) (z^2 + z).
  w = field.product<bits>(s[1] ^ field.shifted<bits>(s[0], i), @inverse_powers[b + 2 * i])
  z = @quadratic_root.apply<bits>(w)
  if field.squared<bits>(z) ^ z != w { return none }
  value = field.product<bits>(s[0], @inverse_powers[i]) ^ field.shifted<bits>(z, b)
  Pair { locators: (symbol, field.shifted<bits>(z, i)), values: (value, place) }
}
