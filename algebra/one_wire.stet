// Recognizes the usual damage, which is on one wire, without dividing.
//
// If only symbol i is wrong, each item j + 1 of the syndrome is item j times (x^i)^(2^j). If only
// bit b of the symbols is wrong, item j + 1 times x^b is the square of item j. So the first two
// items suggest a wire, and the rest confirm it.

part proofs/one_wire

import masks { bitmask_x64, first_set_bit }
import ../grid/words { Lanes, lanes_of, lanes_where, low_bits }
import ../theory/decoding { Shape }
import ../theory/fields { x_to }
import ../theory/pairs { share }
import ../theory/polynomials
import ../theory/ring { Degree, raised, square, times }
import ../theory/vectors { all_fit, first_bits, fits, nth, pick, unit }
import ./field { Exponent, Field }
import ./linear { LinearMap }

pub type WireFinder {
  length: Size,
  check_count: Size,
  // For each symbol, the first factor takes the syndrome's first item to the wrong bits, and each
  // other takes its item to the one before.
  factors: List<Lanes>,
  // Divides by x^(m - 1).
  lowering: Box<LinearMap>,
  degree: ProofOnly<Degree>,
} where 1 <= length <= 64, 1 <= check_count <= 8
  claim @factors.size == @length <= @degree and are_factors(@degree, @factors)
  claim @lowering.width() == @degree and is_lowering(@degree, @lowering)

pub spec fn WireFinder.is_for(self, shape: Shape) -> Bool {
  @degree == shape.degree and @length == shape.length and @check_count == 2 * shape.strength
}

// Whether this locator and value make an error that has the syndrome.
pub spec fn WireFinder.is_answer(self, syndrome: Lanes, found: (u64, u64)) -> Bool {
  fits(found.0, @length)
    and fits(found.1, @degree)
    and every j in 0..@check_count { share(@degree, found.0, found.1, j) == nth(syndrome, j) }
}

pub fn WireFinder.new(field: Field, length: Size, check_count: Size) -> WireFinder {
  require 1 <= length <= field.degree, 1 <= check_count <= 8
  claim result.degree == field.degree
    and result.length == length
    and result.check_count == check_count

  spec m = field.degree
  inverses = field.inverse_powers(field.degree)
  lowered = inverses.reversed()
  prove every a: u64 { pick(lowered, a, m) == times(m, a, x_to(m, 1 - m)) } by {
    products_are_picked(m, lowered, 1 - m, a, m)
    ring.ignores_high_bits(m, a, x_to(m, 1 - m))
  }

  WireFinder {
    length,
    check_count,
    factors: List.filled_by(length, i => symbol_factors(field, inverses[i])),
    lowering: Box.of(LinearMap.new(lowered)),
    degree: proof_only(field.degree),
  }
}

fn symbol_factors(field: Field, inverse: u64) -> Lanes {
  proved require fits(inverse, field.degree)
  claim every j in 0..8 { result[j] == raised(field.degree, inverse, max(j - 1, 0)) }

  lanes_of(j => field.square_often(inverse, max(j - 1, 0)))
}

// Returns the locator and the value of an error on one wire that has this syndrome. Once in a while
// a wrong guess makes it miss one, so none doesn't rule that out. `bits` is as for a field's
// product.
internal inline fn WireFinder.find<bits>(
  self,
  field: Field,
  syndrome: Lanes,
  squares: Lanes,
) -> (u64, u64)? {
  proved require field.degree == @degree
    and field.suits(bits)
    and field.are_squared(syndrome, squares)
  claim if result is some(found) { @is_answer(syndrome, found) }
  claim never panics

  symbols = likely_shifts<bits>(field, syndrome[0], syndrome[1]) & low_bits(@length)
  if symbols != 0 {
    return @on_symbol<bits>(field, syndrome, first_set_bit(symbols))
  }

  places = likely_shifts<bits>(field, syndrome[1], squares[0]) & field.mask
  if places != 0 {
    return @on_bit<bits>(field, syndrome, squares, first_set_bit(places))
  }

  none
}

inline fn WireFinder.on_symbol<bits>(
  self,
  field: Field,
  syndrome: Lanes,
  i: Exponent,
) -> (u64, u64)? {
  proved require field.degree == @degree
    and field.suits(bits)
    and all_fit(syndrome, @degree)
    and i < @length
  claim if result is some(found) { @is_answer(syndrome, found) }

  factors = @factors[i]
  prove every j in 0..8 {
    factors[j] == raised(@degree, x_to(@degree, -i), max(j - 1, 0))
  }

  products = lanes_of(j => field.product<bits>(syndrome[j], factors[j]))
  if not @is_one_behind(products, syndrome) { return none }
  prove every j in 0..8 { products[j] == times(@degree, syndrome[j], factors[j]) }
  proof symbol_has_the_items(@degree, syndrome, i, @check_count)
  proof fields.x_to_small(@degree, i)
  proof vectors.bits_of_unit(i, @length)
  (u64(1) << i, products[0])
}

inline fn WireFinder.on_bit<bits>(
  self,
  field: Field,
  syndrome: Lanes,
  squares: Lanes,
  b: Exponent,
) -> (u64, u64)? {
  proved require field.degree == @degree
    and field.suits(bits)
    and field.are_squared(syndrome, squares)
    and b < @degree
  claim if result is some(found) { @is_answer(syndrome, found) }

  products = lanes_of(j => field.shifted<bits>(syndrome[j], b))
  prove every j in 0..8 { products[j] == times(@degree, syndrome[j], x_to(@degree, b)) }
  if not @is_one_behind(products, squares) { return none }
  locator = field.shifted<bits>(@lowering.apply<bits>(syndrome[0]), field.degree - 1 - b)
  if locator > low_bits(@length) { return none }
  prove locator == times(@degree, syndrome[0], x_to(@degree, -b)) by {
    prove @lowering.image(syndrome[0]) == times(@degree, syndrome[0], x_to(@degree, 1 - @degree))
    polynomials.shifts_add(@degree, syndrome[0], 1 - @degree, @degree - 1 - b)
  }

  proof bit_has_the_items(@degree, syndrome, b, @check_count)
  proof fields.x_to_small(@degree, b)
  proof vectors.first_bits_by_mask(locator, @length)
  (locator, u64(1) << b)
}

// Whether behind[j + 1] is ahead[j], all the way along the syndrome.
inline fn WireFinder.is_one_behind(self, behind: Lanes, ahead: Lanes) -> Bool {
  claim if result {
    every j in 1..@check_count { behind[j] == ahead[j - 1] }
  }

  lanes_where(j => behind[j] != ahead[(j + 7) % 8]) & low_bits(@check_count) <= 1
}

// Returns a mask of the i for which from * x^i seems to be `to`. Eight long steps from one and
// eight short steps from the other try all 64, and are compared by their hashes.
inline fn likely_shifts<bits>(field: Field, from: u64, to: u64) -> u64 {
  // One long step has to land on x^(m - 1), since `shifted` goes no further.
  first = (field.degree - 1) % 8
  long = lanes_of(k => hash(field.shifted<bits>(from, first + 8 * k)))
  short = lanes_of(k => hash(field.shifted<bits>(to, 7 - k)))
  var differences = [u8(0); 64]
  for byte in 6..8 {
    var left = [u8(0); 64], right = [u8(0); 64]
    for i in 0..64 { left[i] = u8.wrap(long[i / 8] >> (8 * byte)) }
    for i in 0..64 { right[i] = u8.wrap(short[i % 8] >> (8 * byte)) }
    for i in 0..64 { differences[i] |= left[i] ^ right[i] }
  }

  bitmask_x64(i => differences[i] == 0) >> (7 - first)
}

// Its top bytes depend on every bit.
inline fn hash(element: u64) -> u64 { element *% 0x9e37_79b9_7f4a_7c15 }
