// Recognizes damage on two wires, without searching for a kernel or dividing.
//
// An error of rank 2 has a polynomial whose roots are its locators, and another whose roots are its
// values. A broken symbol i makes x^i a root of the first, and a broken bit b makes x^b a root of
// the second. Once both wires are known, the wrong bits follow from two items of the syndrome.

part proofs/two_wires

import masks { first_set_bit }
import ../grid/words { Lanes, lanes_of, low_bits }
import ../theory/fields { x_to }
import ../theory/pairs { cross, is_pair_root, minor_of, pair_terms, share, two_pairs }
import ../theory/polynomials
import ../theory/ranks { Factors }
import ../theory/recurrences { items_of, rising_value }
import ../theory/ring { Degree, raised, square, times }
import ../theory/syndromes
import ../theory/vectors { all_fit, fits, nth, pick, unit }
import ./evaluator { Evaluator }
import ./field { Exponent, Field }
import ./kernel { kernel }
import ./linear { LinearMap }

// An error that adds values[l] to each symbol i for which locators[l] has bit i.
pub data Pair { locators: (u64, u64), values: (u64, u64) }

pub spec fn Pair.factors(self) -> Factors { two_pairs(@locators, @values) }

pub type PairFinder {
  length: Size,
  // Item i is 1 / x^i, up to three times the degree.
  inverse_powers: List<u64>,
  // Item i is 1 / (1 + x^(i + 1)).
  inverse_binomials: List<u64>,
  square_root: Box<LinearMap>,
  // Takes w to a root of z^2 + z + w, if there is one.
  quadratic_root: Box<LinearMap>,
  degree: ProofOnly<Degree>,
} where 1 <= length <= 64
  claim @length <= @degree
    and @inverse_powers.size == 3 * @degree
    and @inverse_binomials.size == @degree - 1
  claim are_inverses(@degree, @inverse_powers, @inverse_binomials)
  claim @square_root.is_squaring(@degree, @degree - 1) and @quadratic_root.is_within(@degree)

pub spec fn PairFinder.is_for(self, m: Degree, length: Int) -> Bool {
  @degree == m and @length == length
}

pub fn PairFinder.new(field: Field, length: Size) -> PairFinder {
  require 1 <= length <= field.degree
  claim result.is_for(field.degree, length)

  PairFinder {
    length,
    inverse_powers: field.inverse_powers(3 * field.degree),
    inverse_binomials: List.filled_by(field.degree - 1, i => inverse_binomial(field, i + 1)),
    square_root: Box.of(field.squaring_map(field.degree - 1)),
    quadratic_root: Box.of(quadratic_root_map(field)),
    degree: proof_only(field.degree),
  }
}

fn inverse_binomial(field: Field, exponent: Size) -> u64 {
  require 0 < exponent < field.degree
  claim fits(result, field.degree)
    and times(field.degree, 1 ^ x_to(field.degree, exponent), result) == 1

  proof fields.x_to_small(field.degree, exponent)
  field.inverse(1 ^ (u64(1) << exponent))
}

// Half of all elements have a root, and so does the sum of any two that don't. That isn't proved,
// but the map is tested in every field. A wrong root would only make `find` miss an error.
fn quadratic_root_map(field: Field) -> LinearMap {
  claim result.is_within(field.degree)

  var images = [u64(0); 64], rootless: u64 = 0
  for i, squared in field.raised_bits(field.degree, 1) { images[i] = squared ^ (u64(1) << i) }
  var roots = List<u64>()
  for i in 0..field.degree {
    invariant roots.size == i and all_fit(roots, field.degree)

    w = u64(1) << i
    var root = source_of(w, images, field.degree)
    if root is none {
      if rootless == 0 { rootless = w }
      root = source_of(w ^ rootless, images, field.degree)
    }

    roots.push(root else 0)
  }

  prove every w: u64 { fits(pick(roots, w, field.degree), field.degree) } by {
    vectors.pick_fits(roots, w, field.degree, field.degree)
  }

  LinearMap.new(roots)
}

// The image of 1 is 0, so its place is free for the target.
fn source_of(target: u64, take images: [u64; 64], count: Size) -> u64? {
  require 1 <= count <= 64
  claim if result is some(source) { fits(source, count) }

  var basis = [u64(0); 1]
  images[0] = target
  if kernel(edit images, count, edit basis) == 0 { return none }
  basis[0] ^ 1
}

// Returns an error of rank 2 on two wires that has the first four items of this syndrome. It may
// miss one whose wires can be chosen in several ways. `bits` is as for Evaluator.evaluate.
internal simd fn PairFinder.find<bits>(
  self,
  field: Field,
  evaluator: Evaluator,
  syndrome: Lanes,
  squares: Lanes,
) -> Pair? {
  spec m = field.degree
  proved require m == @degree and field.has_size(bits) and evaluator.is_for(m, 4)
  proved require field.are_squared(syndrome, squares)
  claim if result is some(pair) {
    pair.factors().fit(@length, m)
      and pair.factors().has_items(m, syndrome, 4)
      and minor_of(m, syndrome, 0, 1) != 0
  }

  claim never panics

  fourths = field.squared_lanes<bits>(squares)
  terms = find_terms<bits>(field, syndrome, squares, fourths)
  if terms[2] == 0 { return none }

  lowest = field.squared<bits>(terms[2])
  value_terms = lanes_of(j => if j == 0 { lowest } else if j == 1 { terms[3] } else { terms[0] })
  var images = [u64(0); 64]
  evaluator.evaluate<bits>(field, terms, 1, 3, @length, edit images)
  symbols = words.zeros(images, @length)
  evaluator.evaluate<bits>(field, value_terms, 0, 3, field.degree, edit images)
  places = words.zeros(images, field.degree)
  prove every i in 0..m {
    (not has_bit(symbols, i) or is_pair_root(m, syndrome, unit(i)))
      and (not has_bit(places, i) or is_value_root(m, syndrome, unit(i)))
  } by {
    vectors.bits_of_unit(i, m)
    roots_are_zeros(m, syndrome, terms, value_terms, unit(i))
  }

  pair = try @on_wires<bits>(field, symbols, places, syndrome, squares)
  if pair.locators.0 | pair.locators.1 > low_bits(@length) { return none }
  proof vectors.first_bits_by_mask(pair.locators.0, @length)
  pair
}

// The masks have the wires that are roots of the two polynomials.
inline fn PairFinder.on_wires<bits>(
  self,
  field: Field,
  symbols: u64,
  places: u64,
  s: Lanes,
  q: Lanes,
) -> Pair? {
  spec m = field.degree
  proved require m == @degree
    and field.suits(bits)
    and field.are_squared(s, q)
    and minor_of(m, s, 0, 1) != 0
  proved require every i in 0..64 {
    if has_bit(symbols, i) { i < m and is_pair_root(m, s, unit(i)) }
  }

  proved require every i in 0..64 {
    if has_bit(places, i) { i < m and is_value_root(m, s, unit(i)) }
  }

  claim if result is some(pair) {
    fits(pair.values.0, m) and fits(pair.values.1, m) and pair.factors().has_items(m, s, 4)
  }

  match (symbols.count_ones(), places.count_ones()) {
    (2, _) => {
      proof mask_of_two(symbols)
      values = @weights<bits>(field, symbols, s[0], s[1])
      proof pairs.pair_of_roots_is_enough(m, s, two_bits(symbols), values)
      Pair { locators: two_bits(symbols), values }
    }
    (_, 2) => {
      proof mask_of_two(places)
      (first, second) = @weights<bits>(field, places, s[1], q[0])
      locators = (@square_root.apply<bits>(first), @square_root.apply<bits>(second))
      prove locators == (raised(m, first, m - 1), raised(m, second, m - 1))
      proof fields.squarings_come_back(m, first)
      proof fields.squarings_come_back(m, second)
      proof vectors.bits_of_unit(first_set_bit(places), m)
      proof vectors.bits_of_unit(places.bit_width() - 1, m)
      proof pair_of_bits_is_enough(m, s, locators, two_bits(places))
      Pair { locators, values: two_bits(places) }
    }
    (1, 1) => {
      proof mask_of_one(symbols)
      proof mask_of_one(places)
      @crossing<bits>(field, first_set_bit(symbols), first_set_bit(places), s, q)
    }
    else => none
  }
}

// With s for the syndrome, q for its squares and f for theirs, returns these sums:
//
//     s2 q2 + s3 q1,  s1 q2 + s3 q0,  s1 q1 + s2 q0,  s2 f1 + s3 f0
//
// The first three are the terms in z^2, z^4 and z^8 of the locators' polynomial. The values' has
// the square of the third for its term in z, the fourth for z^2 and the first for z^4.
inline fn find_terms<bits>(field: Field, s: Lanes, q: Lanes, f: Lanes) -> Lanes {
  spec m = field.degree
  proved require field.suits(bits) and field.are_squared(s, q) and field.are_squared(q, f)
  claim result[0] == minor_of(m, s, 1, 2) and result[1] == minor_of(m, s, 0, 2)
  claim result[2] == minor_of(m, s, 0, 1) and result[3] == value_terms_of(m, s).1

  left = lanes_of(k => s[[2, 1, 1, 2, 3, 3, 2, 3][k]])
  right = lanes_of(k => if k % 4 == 3 { f[1 - k / 4] } else { q[[2, 2, 1, 0, 1, 0, 0, 0][k]] })
  products = lanes_of(k => field.product<bits>(left[k], right[k]))
  prove every k in 0..8 { products[k] == times(m, left[k], right[k]) }
  lanes_of(k => products[k] ^ products[k ^ 4])
}

inline fn two_bits(mask: u64) -> (u64, u64) {
  lower = words.lowest_bit(mask)
  (lower, mask ^ lower)
}

// With i and k for the mask's two bits, returns the (a, b) for which a x^i + b x^k is `first`, and
// a x^2i + b x^2k is `second`.
inline fn PairFinder.weights<bits>(
  self,
  field: Field,
  mask: u64,
  first: u64,
  second: u64,
) -> (u64, u64) {
  spec m = field.degree
  proved require m == @degree and field.suits(bits) and fits(first, m) and fits(second, m)
  proved require mask.count_ones() == 2 and mask.bit_width() <= m
  claim fits(result.0, m) and fits(result.1, m)
  claim two_pairs(two_bits(mask), result).item(m, 0) == first
  claim two_pairs(two_bits(mask), result).item(m, 1) == second

  (i, k) = (first_set_bit(mask), mask.bit_width() - 1)
  proof {
    mask_of_two(mask)
    fields.x_to_small(m, i)
    fields.x_to_small(m, k)
    prove @inverse_powers[i + k] == x_to(m, -(i + k)) and fits(@inverse_binomials[k - i - 1], m)
    weights_solve(m, i, k, @inverse_binomials[k - i - 1], first, second)
  }

  scale = field.product<bits>(@inverse_powers[i + k], @inverse_binomials[k - i - 1])
  a = field.shifted<bits>(second ^ field.shifted<bits>(first, k), k - i)
  b = second ^ field.shifted<bits>(first, i)
  (field.product<bits>(a, scale), field.product<bits>(b, scale))
}

// Returns the error on one symbol and one bit, if there is one with the first four items.
fn PairFinder.crossing<bits>(
  self,
  field: Field,
  i: Exponent,
  b: Exponent,
  s: Lanes,
  q: Lanes,
) -> Pair? {
  spec m = field.degree
  proved require m == @degree and field.suits(bits) and field.are_squared(s, q) and i < m and b < m
  proved require minor_of(m, s, 0, 1) != 0 and is_value_root(m, s, unit(b))
  claim if result is some(pair) {
    fits(pair.values.0, m) and fits(pair.values.1, m) and pair.factors().has_items(m, s, 4)
  }

  // Each q[j] + x^b s[j + 1] is free of the bit's damage, and what's left has to be on the symbol.
  rest = q[0] ^ field.shifted<bits>(s[1], b)
  prove rest == free_of_bit(m, s[0], s[1], x_to(m, b))
  proof vectors.sum_fits(square(m, s[0]), times(m, s[1], x_to(m, b)), m)
  if q[1] ^ field.shifted<bits>(s[2], b) != field.shifted<bits>(field.shifted<bits>(rest, i), i) {
    return none
  }

  // If the bit's locator is z x^i, then s[1] + x^i s[0] is x^(b + 2i) (z^2 + z).
  proof vectors.sum_fits(s[1], times(m, s[0], x_to(m, i)), m)
  prove @inverse_powers[b + 2 * i] == x_to(m, -(b + 2 * i)) and @inverse_powers[i] == x_to(m, -i)
  w = field.product<bits>(s[1] ^ field.shifted<bits>(s[0], i), @inverse_powers[b + 2 * i])
  z = @quadratic_root.apply<bits>(w)
  prove fits(z, m)
  if field.squared<bits>(z) ^ z != w { return none }
  value = field.product<bits>(s[0], @inverse_powers[i]) ^ field.shifted<bits>(z, b)
  pair = Pair { locators: (u64(1) << i, field.shifted<bits>(z, i)), values: (value, u64(1) << b) }
  proof {
    fields.x_to_small(m, i)
    fields.x_to_small(m, b)
    vectors.sum_fits(times(m, s[0], x_to(m, -i)), times(m, z, x_to(m, b)), m)
    crossing_starts_right(m, s[0], s[1], i, b, z)
    crossing_is_enough(m, s, pair.locators, pair.values)
  }

  pair
}
