// Recognizes the usual damage, which is on one wire, without dividing.
//
// If only symbol i is wrong, each item j + 1 of the syndrome is item j times (x^i)^(2^j). If only
// bit b of the symbols is wrong, item j + 1 times x^b is the square of item j. So the first two
// items suggest a wire, and the rest confirm it.

import masks { bitmask_x64, first_set_bit }
import ../grid/words { Lanes, lanes_of, lanes_where, low_bits }
import ./field { Exponent, Field }
import ./linear { LinearMap }

pub type WireFinder {
  length: Size,
  check_count: Size,
  // For each symbol, the first factor takes the syndrome's first item to the wrong bits, and each
  // other takes its item to the one before.
  factors: List<Lanes>,
  // Divides by x^(m - 1).
  lowering: Box<LinearMap>,
} where 1 <= length <= 64, 1 <= check_count <= 8

pub fn WireFinder.new(field: Field, length: Size, check_count: Size) -> WireFinder {
  require 1 <= length <= field.degree, 1 <= check_count <= 8

  inverses = field.powers_of(field.inverse(2), field.degree)
  WireFinder {
    length,
    check_count,
    factors: inverses[..length].map(
      inverse => lanes_of(j => field.square_often(inverse, max(j - 1, 0)))
    ),
    lowering: Box.of(LinearMap.new(inverses.reversed())),
  }
}

// Returns the locator and the value of an error on one wire that has this syndrome. Once in a while
// a wrong guess makes it miss one, so none doesn't rule that out. `bits` is as for a field's
// product.
pub inline fn WireFinder.find<bits>(
  self,
  field: Field,
  syndrome: Lanes,
  squares: Lanes,
) -> (u64, u64)? {
  symbols = likely_shifts<bits>(field, syndrome[0], syndrome[1]) & low_bits(@length)
  if symbols != 0 {
    return @on_symbol<bits>(field, syndrome, first_set_bit(symbols))
  }

  places = likely_shifts<bits>(field, syndrome[1], squares[0]) & field.mask
  if places != 0 {
    return @on_bit<bits>(field, syndrome, squares, first_set_bit(places))
  }

  none
}

inline fn WireFinder.on_symbol<bits>(
  self,
  field: Field,
  syndrome: Lanes,
  i: Exponent,
) -> (u64, u64)? {
  factors = @factors[i]
  products = lanes_of(j => field.product<bits>(syndrome[j], factors[j]))
  if not @is_one_behind(products, syndrome) { return none }
  (u64(1) << i, products[0])
}

inline fn WireFinder.on_bit<bits>(
  self,
  field: Field,
  syndrome: Lanes,
  squares: Lanes,
  b: Exponent,
) -> (u64, u64)? {
  if not @is_one_behind(lanes_of(j => field.shifted<bits>(syndrome[j], b)), squares) { return none }
  locator = field.shifted<bits>(@lowering.apply<bits>(syndrome[0]), field.degree - 1 - b)
  if locator > low_bits(@length) { return none }
  (locator, u64(1) << b)
}

// Whether behind[j + 1] is ahead[j], all the way along the syndrome.
inline fn WireFinder.is_one_behind(self, behind: Lanes, ahead: Lanes) -> Bool {
  lanes_where(j => behind[j] != ahead[(j + 7) % 8]) & low_bits(@check_count) <= 1
}

// Returns a mask of the i for which from * x^i seems to be `to`. Eight long steps from one and
// eight short steps from the other try all 64, and are compared by their hashes.
inline fn likely_shifts<bits>(field: Field, from: u64, to: u64) -> u64 {
  // One long step has to land on x^(m - 1), since `shifted` goes no further.
  first = (field.degree - 1) % 8
  long = lanes_of(k => hash(field.shifted<bits>(from, first + 8 * k)))
  short = lanes_of(k => hash(field.shifted<bits>(to, 7 - k)))
  var differences = [u8(0); 64]
  for byte in 6..8 {
    var left = [u8(0); 64], right = [u8(0); 64]
    for i in 0..64 { left[i] = u8.wrap(long[i / 8] >> (8 * byte)) }
    for i in 0..64 { right[i] = u8.wrap(short[i % 8] >> (8 * byte)) }
    for i in 0..64 { differences[i] |= left[i] ^ right[i] }
  }

  bitmask_x64(i => differences[i] == 0) >> (7 - first)
}

// Its top bytes depend on every bit.
inline fn hash(element: u64) -> u64 { element *% 0x9e37_79b9_7f4a_7c15 }
