// The same code as gabidulin.stet, made faster for symbols of up to 16 bits and a strength up to 2.
// The whole syndrome then fits in one word, and an error can be read from tables of logarithms.

import ../grid/words { lanes_of }
import ../theory/decoding { Diagnosis }
import ../theory/ring { Degree }
import ./field { Field }
import ./gabidulin { Length }
import ./solver { Error, FactoringCode, Solver }

pub const max_degree = field.max_tabled_degree
pub const max_strength = 2

// What each value of the first byte of a symbol adds to a product, which has 16 bits for each item.
type ByteTable = [u64; 256]

pub type Small {
  field: Field,
  strength: Int,
  // These take the data to its checks, and a whole word to its syndrome.
  generator: List<ByteTable>,
  parity: List<ByteTable>,
  // A symbol's second byte shares the table of its first, so that they all fit in the fastest
  // cache. These two then multiply that byte's part of each item by x^8.
  raising: List<ByteTable>,
  // At the logarithm of c^4, the logarithms of two roots of w^3 + w + c, if it has three. Otherwise
  // the second is 0. It's empty at strength 1.
  cubic_roots: List<(u16, u16)>,
  solver: Solver,
}

pub fn Small.new(degree: Degree, length: Length, strength: Int) -> Small {
  require 1 <= strength <= max_strength, 2 * strength < length <= degree <= max_degree

  field = Field.new(degree)
  weights = gabidulin.weights(field, 0, length, 2 * strength)
  checks = gabidulin.generator_rows(field, length, 2 * strength)
  Small {
    strength,
    generator: checks.map(row => byte_table(field, row)),
    parity: weights.map(row => byte_table(field, row)),
    raising: [3, 4].map(times => byte_table(field, [field.square_often(2, times)])),
    cubic_roots: if strength == 2 { all_cubic_roots(field) } else { [] },
    solver: Solver.new(field, length, strength),
    field,
  }
}

// A bit beyond the degree adds nothing.
fn byte_table(field: Field, row: [u64]) -> ByteTable {
  var table = [u64(0); 256]
  for bit in 0..8 {
    var packed: u64 = 0
    for j, item in row {
      packed |= field.multiply(item, (u64(1) << bit) & field.mask) << (16 * j)
    }

    for lower in 0..1 << bit { table[(1 << bit) + lower] = table[lower] ^ packed }
  }

  table
}

fn all_cubic_roots(field: Field) -> List<(u16, u16)> {
  var roots = List.filled(field.order() + 1, (u16(0), u16(0)))
  for w in 1..field.order() {
    // w^3 + w is w * (w + 1)^2.
    edit found = roots[field.wrap(4 * w + 8 * field.log_of_one_plus(w))]
    found = (u16(w), found.0)
  }

  roots
}

pub Small is FactoringCode {
  inline fn write_checks(self, data: [u64], edit checks: [u64]) {
    packed = @multiply(@generator, data)
    (checks[0], checks[1]) = (item(packed, 0), item(packed, 1))
    if @strength == 2 { (checks[2], checks[3]) = (item(packed, 2), item(packed, 3)) }
  }

  inline fn diagnose(self, word: [u64], edit error: Error) -> Diagnosis {
    syndrome = @multiply(@parity, word)
    if syndrome == 0 { return :sound }
    is_found = if @strength == 1 {
      @find_one(syndrome, edit error)
    } else {
      @find_two(syndrome, edit error)
    }

    if is_found and (error.locators[0] | error.locators[1]).bit_width() <= word.size {
      :correctable
    } else {
      :hopeless
    }
  }
}

inline fn Small.multiply(self, tables: [ByteTable], vector: [u64]) -> u64 {
  used = tables[..vector.size]
  var low: u64 = 0, high: u64 = 0
  if @field.degree <= 8 {
    for i, table in used { low ^= table[u8.wrap(vector[i])] }
    return low
  }

  high_mask = u8(@field.mask >> 8)
  for i, table in used {
    low ^= table[u8.wrap(vector[i])]
    high ^= table[u8.wrap(vector[i] >> 8) & high_mask]
  }

  for j in 0..4 {
    part = item(high, j)
    low ^= (@raising[0][u8.wrap(part)] ^ @raising[1][u8(part >> 8)]) <<% (16 * j)
  }

  low
}

inline fn item(packed: u64, at: Size) -> u64 {
  require at < 4

  (packed >> (16 * at)) & 0xffff
}

// An error of rank 1 has a syndrome that starts with value * locator and value * locator^2. This
// and `find_two` may give locators with bits beyond the word's length.
inline fn Small.find_one(self, syndrome: u64, edit error: Error) -> Bool {
  if item(syndrome, 0) == 0 or item(syndrome, 1) == 0 { return false }

  (first, second) = (@field.log(item(syndrome, 0)), @field.log(item(syndrome, 1)))
  error.rank = 1
  error.locators[0] = @field.power(second - first)
  error.values[0] = @field.power(2 * first - second)
  true
}

// This is solver.stet's method, worked out by hand for a strength of 2. All the numbers here are
// logarithms.
inline fn Small.find_two(self, syndrome: u64, edit error: Error) -> Bool {
  for j in 0..4 {
    if item(syndrome, j) == 0 { return @find_with_zeros(syndrome, edit error) }
  }

  (s0, s1) = (@field.log(item(syndrome, 0)), @field.log(item(syndrome, 1)))
  (s2, s3) = (@field.log(item(syndrome, 2)), @field.log(item(syndrome, 3)))

  // Each of the three minors is a sum of two products, and these are their ratios.
  one = @field.order()
  (high, low) = (@field.wrap(s2 + 2 * s0 - 3 * s1), @field.wrap(s3 + 2 * s1 - 3 * s2))
  middle = @field.wrap(high + low)
  if high == one and low == one { return @find_one(syndrome, edit error) }
  if high == one or middle == one or low == one { return @find_with_zeros(syndrome, edit error) }

  // The locators and their sum are the roots of z^3 + sqrt(a) z + sqrt(b). Scaling z by the fourth
  // root of a makes that one of the table's cubics.
  leading = @field.log_of_one_plus(high)
  a = @field.wrap(2 * (s2 - s1) + @field.log_of_one_plus(middle) - leading)
  b = @field.wrap(3 * (s2 - s1) + @field.log_of_one_plus(low) - leading)
  (first_root, second_root) = @cubic_roots[@field.wrap(2 * b - 3 * a)]
  if second_root == 0 { return false }

  (scale, product) = (@field.halve(@field.halve(a)), @field.halve(b))
  (first, second) = (scale + Int(first_root), scale + Int(second_root))
  error.rank = 2
  (error.locators[0], error.locators[1]) = (@field.power(first), @field.power(second))
  error.values[0] = @field.power(s1 + second - product) ^ @field.power(s0 + 2 * second - product)
  error.values[1] = @field.power(s1 + first - product) ^ @field.power(s0 + 2 * first - product)
  true
}

// 0 has no logarithm.
simd fn Small.find_with_zeros(self, syndrome: u64, edit error: Error) -> Bool {
  @solver.solve(@field, lanes_of(j => if j < 4 { item(syndrome, j) } else { 0 }), edit error)
}
