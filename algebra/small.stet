// The same code as gabidulin.stet, made faster for symbols of up to 16 bits and a strength up to 2.
// The whole syndrome then fits in one word, and an error can be read from tables of logarithms.

part proofs/small

import ../grid/words { lanes_of }
import ../theory/decoding { Diagnosis, Shape }
import ../theory/encoding { are_weights, column_sum, is_generator }
import ../theory/fields { order_of, x_to }
import ../theory/pairs { cross, is_pair_root, minor_of, one_pair, pair_terms, share, two_pairs }
import ../theory/polynomials
import ../theory/ranks { Factors }
import ../theory/recurrences { value_at }
import ../theory/ring { Degree, square, times }
import ../theory/syndromes { check_sum, is_syndrome, units }
import ../theory/vectors { all_fit, first_bits, fits, nth, pick }
import ./encoder { Encoder }
import ./field { Field }
import ./gabidulin { Length }
import ./solver { Error, FactoringCode, Solver }

pub const max_degree = field.max_tabled_degree
pub const max_strength = 2

// What each value of the first byte of a symbol adds to a product, which has 16 bits for each item.
type ByteTable = [u64; 256]

pub type Small {
  pub readonly field: Field,
  strength: Int,
  // These take the data to its checks, and a whole word to its syndrome.
  generator: List<ByteTable>,
  parity: List<ByteTable>,
  // A symbol's second byte shares the table of its first, so that they all fit in the fastest
  // cache. These two then multiply that byte's part of each item by x^8.
  raising: List<ByteTable>,
  // At the logarithm of c^4, the logarithms of two roots of w^3 + w + c, if it has three. Otherwise
  // the second is 0. It's empty at strength 1.
  cubic_roots: List<(u16, u16)>,
  solver: Solver,
  generator_rows: ProofOnly<List<List<u64>>>,
  parity_rows: ProofOnly<List<List<u64>>>,
}
  claim @field.degree <= max_degree and @strength <= max_strength
  claim @solver.shape()
    == Shape { degree: @field.degree, length: @parity.size, strength: @strength }
  claim @generator.size + 2 * @strength == @parity.size
  claim are_byte_tables(@field.degree, @generator, @generator_rows)
  claim is_generator(@field.degree, @generator_rows, 2 * @strength)
  claim are_byte_tables(@field.degree, @parity, @parity_rows)
  claim are_weights(@field.degree, @parity_rows, 0, 2 * @strength)
  claim are_byte_tables(@field.degree, @raising, [
    [x_to(@field.degree, 8)],
    [x_to(@field.degree, 16)],
  ])
  claim if @strength == 2 {
    @cubic_roots.size == order_of(@field.degree) + 1
      and are_cubic_roots(@field.degree, @cubic_roots, order_of(@field.degree))
  }

pub fn Small.new(degree: Degree, length: Length, strength: Int) -> Small {
  require 1 <= strength <= max_strength, 2 * strength < length <= degree <= max_degree
  claim result.shape() == Shape { degree, length, strength }

  field = Field.new(degree)
  weights = gabidulin.weights(field, 0, length, 2 * strength)
  checks = gabidulin.generator_rows(field, length, 2 * strength)
  shifts: List<List<u64>> = [[field.square_often(2, 3)], [field.square_often(2, 4)]]
  prove shifts == [[x_to(degree, 8)], [x_to(degree, 16)]] by {
    fields.x_to_small(degree, 1)
    fields.x_to_raised(degree, 1, 4)
  }

  Small {
    strength,
    generator: byte_tables(field, checks),
    parity: byte_tables(field, weights),
    raising: byte_tables(field, shifts),
    cubic_roots: if strength == 2 { all_cubic_roots(field) } else { [] },
    solver: Solver.new(field, length, strength),
    field,
    generator_rows: proof_only(checks),
    parity_rows: proof_only(weights),
  }
}

fn byte_tables(field: Field, rows: [List<u64>]) -> List<ByteTable> {
  proved require field.degree <= max_degree
  proved require every i in 0..rows.size { rows[i].size <= 4 and all_fit(rows[i], field.degree) }
  claim are_byte_tables(field.degree, result, rows)

  List.filled_by(rows.size, i => byte_table(field, rows[i]))
}

// A bit beyond the degree adds nothing.
fn byte_table(field: Field, row: [u64]) -> ByteTable {
  spec m = field.degree
  proved require m <= max_degree and row.size <= 4 and all_fit(row, m)
  claim is_byte_table(m, result, row)

  var table = [u64(0); 256]
  for bit in 0..8 {
    invariant every byte in 0..1 << bit { is_packed(m, table[byte], row, u64(byte)) }

    (packed, step) = (packed_products(field, row, u64(1) << bit), 1 << bit)
    for lower in 0..step {
      invariant every byte in 0..step + lower { is_packed(m, table[byte], row, u64(byte)) }

      prove u64(step + lower) == u64(lower) ^ (u64(1) << bit)
      proof packed_words_add(m, row, table[lower], u64(lower), packed, u64(1) << bit)
      table[step + lower] = table[lower] ^ packed
    }
  }

  table
}

inline fn packed_products(field: Field, row: [u64], factor: u64) -> u64 {
  spec m = field.degree
  proved require m <= max_degree and row.size <= 4 and all_fit(row, m)
  claim is_packed(m, result, row, factor)

  var packed: u64 = 0
  proof vectors.first_bits_by_mask(factor, m)
  for j, entry in row {
    invariant every k in 0..4 {
      item(packed, k) == if k < j { times(m, factor, nth(row, k)) } else { 0 }
    }

    product = field.multiply(factor & field.mask, entry)
    proof {
      ring.ignores_high_bits(m, factor, entry)
      item_moves_up(m, product, j)
      items_add(packed, product <<% (16 * j))
    }

    packed ^= product << (16 * j)
  }

  packed
}

fn all_cubic_roots(field: Field) -> List<(u16, u16)> {
  spec m = field.degree
  proved require 5 <= m <= max_degree
  claim result.size == order_of(m) + 1 and are_cubic_roots(m, result, order_of(m))

  var roots = List.filled(field.order() + 1, (u16(0), u16(0)))
  for w in 1..field.order() {
    invariant every log in 1..roots.size { are_last_roots(m, roots[log], x_to(m, log), w) }

    // w^3 + w is w * (w + 1)^2.
    plus_one = field.log_of_one_plus(w)
    at = field.wrap(4 * w + 8 * plus_one)
    proof cubic_has_a_logarithm(m, w, plus_one)
    prove every log in 1..roots.size { (x_to(m, log) == cubic_at(m, w)) == (log == at) } by {
      logarithms_differ(m, log, at)
    }

    roots[at] = (u16(w), roots[at].0)
  }

  roots
}

pub Small is Encoder {
  max_strength = max_strength

  spec fn shape(self) -> Shape { @solver.shape() }

  inline fn write_checks(self, data: [u64], edit checks: [u64]) {
    packed = @multiply(@generator, @generator_rows, data)
    (checks[0], checks[1]) = (item(packed, 0), item(packed, 1))
    if @strength == 2 { (checks[2], checks[3]) = (item(packed, 2), item(packed, 3)) }
    prove every j in 0..checks.size { checks[j] == unpacked(packed)[j] }
    proof encoding.generator_makes_checks(@field.degree, @generator_rows, checks.size, data, checks)
  }
}

pub Small is FactoringCode {
  inline fn diagnose(self, word: [u64], edit error: Error) -> Diagnosis {
    syndrome = @syndrome(word)
    proof decoding.syndrome_stands_for_word(@shape(), word, unpacked(syndrome))
    if syndrome == 0 { return :sound }
    is_found = if @strength == 1 {
      @find_one(syndrome, edit error)
    } else {
      @find_two(syndrome, edit error)
    }

    proof unfold is_candidate(@shape(), unpacked(syndrome), error, is_found)
    proof both_fit(error.locators[0], error.locators[1], word.size)
    if is_found and (error.locators[0] | error.locators[1]).bit_width() <= word.size {
      :correctable
    } else {
      :hopeless
    }
  }
}

pub fn Small.write_syndrome(self, word: [u64], edit syndrome: [u64]) {
  proved require word.size == @shape().length and syndrome.size == 2 * @shape().strength
  claim is_syndrome(@shape().degree, word, syndrome)
  claim never panics

  packed = @syndrome(word)
  for j in 0..syndrome.size { syndrome[j] = item(packed, j) }
}

inline fn Small.syndrome(self, word: [u64]) -> u64 {
  spec m = @field.degree
  proved require word.size == @parity.size
  claim every j in 0..8 {
    unpacked(result)[j] == if j < 2 * @strength { check_sum(m, word, j) } else { 0 }
  }

  claim (result == 0) == @shape().has_codeword(word)

  packed = @multiply(@parity, @parity_rows, word)
  prove every j in 0..4 {
    unpacked(packed)[j] == if j < 2 * @strength { check_sum(m, word, j) } else { 0 }
  } by {
    encoding.weights_make_the_syndrome(
      m,
      @parity_rows,
      0,
      2 * @strength,
      units(),
      word,
      j,
      word.size,
    )
  }

  proof zero_has_zero_items(packed)
  packed
}

inline fn Small.multiply(
  self,
  tables: [ByteTable],
  rows: ProofOnly<List<List<u64>>>,
  vector: [u64],
) -> u64 {
  spec m = @field.degree
  proved require vector.size == tables.size and are_byte_tables(m, tables, rows)
  claim every j in 0..4 {
    unpacked(result)[j] == column_sum(m, rows, 0, vector, j, vector.size)
  }

  used = tables[..vector.size]
  var low: u64 = 0, high: u64 = 0
  if @field.degree <= 8 {
    for i, table in used {
      invariant is_split_sum(m, rows, vector, i, low, 0)

      proof sum_gains_a_symbol(m, rows, vector, i, table, low, 0, u8.wrap(vector[i]), 0)
      low ^= table[u8.wrap(vector[i])]
    }

    return low
  }

  high_mask = u8(@field.mask >> 8)
  for i, table in used {
    invariant is_split_sum(m, rows, vector, i, low, high)

    (first, second) = (u8.wrap(vector[i]), u8.wrap(vector[i] >> 8) & high_mask)
    proof sum_gains_a_symbol(m, rows, vector, i, table, low, high, first, second)
    low ^= table[first]
    high ^= table[second]
  }

  spec before = low
  for j in 0..4 {
    invariant every k in 0..4 {
      item(low, k) == item(before, k) ^ if k < j { times(m, item(high, k), x_to(m, 8)) } else { 0 }
    }

    part = item(high, j)
    moved = @raising[0][u8.wrap(part)] ^ @raising[1][u8(part >> 8)]
    proof {
      part_is_raised(m, @raising, part)
      item_moves_up(m, moved, j)
      items_add(low, moved <<% (16 * j))
    }

    low ^= moved <<% (16 * j)
  }

  low
}

inline fn item(packed: u64, at: Size) -> u64 {
  require at < 4

  (packed >> (16 * at)) & 0xffff
}

// An error of rank 1 has a syndrome that starts with value * locator and value * locator^2. This
// and `find_two` may give locators with bits beyond the word's length.
inline fn Small.find_one(self, syndrome: u64, edit error: Error) -> Bool {
  spec m = @field.degree
  spec s = unpacked(syndrome)
  proved require @is_ready(syndrome, error)
  proved require @strength == 1
    or (s[0] != 0 and s[1] != 0 and minor_of(m, s, 0, 1) == 0 and minor_of(m, s, 1, 2) == 0)
  claim is_candidate(@shape(), s, error, result)

  proof decoding.rank_one_has_one_locator(@shape(), s, 0)
  if item(syndrome, 0) == 0 or item(syndrome, 1) == 0 { return false }

  (first, second) = (@field.log(item(syndrome, 0)), @field.log(item(syndrome, 1)))
  error.rank = 1
  error.locators[0] = @field.power(second - first)
  error.values[0] = @field.power(2 * first - second)
  proof one_pair_is_a_candidate(@shape(), s, error, first, second)
  true
}

// This is solver.stet's method, worked out by hand for a strength of 2. All the numbers here are
// logarithms.
inline fn Small.find_two(self, syndrome: u64, edit error: Error) -> Bool {
  spec m = @field.degree
  spec s = unpacked(syndrome)
  proved require @is_ready(syndrome, error) and @strength == 2
  claim is_candidate(@shape(), s, error, result)

  for j in 0..4 {
    invariant every k in 0..j { s[k] != 0 }

    if item(syndrome, j) == 0 { return @find_with_zeros(syndrome, edit error) }
  }

  prove every j in 0..4 { item(syndrome, j) == s[j] and s[j] != 0 and fits(s[j], m) }
  (s0, s1) = (@field.log(item(syndrome, 0)), @field.log(item(syndrome, 1)))
  (s2, s3) = (@field.log(item(syndrome, 2)), @field.log(item(syndrome, 3)))

  // Each of the three minors is a sum of two products, and these are their ratios.
  one = @field.order()
  (high, low) = (@field.wrap(s2 + 2 * s0 - 3 * s1), @field.wrap(s3 + 2 * s1 - 3 * s2))
  middle = @field.wrap(high + low)
  proof minors_have_ratios(m, s, [s0, s1, s2, s3], high, middle, low)
  if high == one and low == one { return @find_one(syndrome, edit error) }
  if high == one or middle == one or low == one { return @find_with_zeros(syndrome, edit error) }

  // The locators and their sum are the roots of z^3 + sqrt(a) z + sqrt(b). Scaling z by the fourth
  // root of a makes that one of the table's cubics.
  leading = @field.log_of_one_plus(high)
  (next, last) = (@field.log_of_one_plus(middle), @field.log_of_one_plus(low))
  a = @field.wrap(2 * (s2 - s1) + next - leading)
  b = @field.wrap(3 * (s2 - s1) + last - leading)
  spec top = 3 * s1 + leading
  prove has_polynomial(m, s, top, a, b) by {
    fields.x_to_sum(m, 3 * s1, leading)
    fields.x_to_sum(m, s1 + 2 * s2, next)
    fields.x_to_sum(m, 3 * s2, last)
    logarithm_stands_in(m, a, 2 * (s2 - s1) + next - leading, 1, top)
    logarithm_stands_in(m, b, 3 * (s2 - s1) + last - leading, 1, top)
  }

  @solve_cubic(proof_only(s), proof_only(top), (s0, s1), a, b, edit error)
}

// `logs` are those of the syndrome's first two items.
inline fn Small.solve_cubic(
  self,
  s: ProofOnly<List<u64>>,
  top: ProofOnly<Int>,
  logs: (Int, Int),
  a: Int,
  b: Int,
  edit error: Error,
) -> Bool {
  spec m = @field.degree
  spec order = order_of(m)
  proved require @strength == 2
    and error.is_blank()
    and all_fit(s, m)
    and has_polynomial(m, s, top, a, b)
  proved require nth(s, 0) == x_to(m, logs.0) and nth(s, 1) == x_to(m, logs.1)
  proved require 0 <= logs.0 < order and 0 <= logs.1 < order and 1 <= a <= order and 1 <= b <= order
  claim is_candidate(@shape(), s, error, result)

  (first_root, second_root) = @cubic_roots[@field.wrap(2 * b - 3 * a)]
  if second_root == 0 {
    proof {
      half = @field.halve(a)
      (scale, product) = (@field.halve(half), @field.halve(b))
      halves_stand_in(m, s, top, a, b, half, scale, product)
      prove are_last_roots(m, (first_root, second_root), x_to(m, 4 * product - 12 * scale), order)
      one_root_is_too_few(@shape(), s, top, scale, product, first_root)
    }

    return false
  }

  // A refusal is quicker for not working these out first.
  half = @field.halve(a)
  (scale, product) = (@field.halve(half), @field.halve(b))
  proof halves_stand_in(m, s, top, a, b, half, scale, product)
  prove are_last_roots(m, (first_root, second_root), x_to(m, 4 * product - 12 * scale), order)
  (s0, s1) = logs
  (first, second) = (scale + Int(first_root), scale + Int(second_root))
  error.rank = 2
  (error.locators[0], error.locators[1]) = (@field.power(first), @field.power(second))
  error.values[0] = @field.power(s1 + second - product) ^ @field.power(s0 + 2 * second - product)
  error.values[1] = @field.power(s1 + first - product) ^ @field.power(s0 + 2 * first - product)
  proof {
    roots_solve_the_cubic(m, s, top, scale, product, first_root)
    roots_solve_the_cubic(m, s, top, scale, product, second_root)
    logarithms_differ(m, first, second)
    fields.x_to_is_not_zero(m, top)
    sum_of_roots_has_an_inverse(m, first, second, scale, product)
    two_pairs_are_a_candidate(@shape(), s, error, s0, s1, first, second, product)
  }

  true
}

// 0 has no logarithm.
simd fn Small.find_with_zeros(self, syndrome: u64, edit error: Error) -> Bool {
  proved require @is_ready(syndrome, error)
  claim is_candidate(@shape(), unpacked(syndrome), error, result)

  items = lanes_of(j => if j < 4 { item(syndrome, j) } else { 0 })
  prove items == unpacked(syndrome)
  @solver.solve(@field, items, edit error)
}
