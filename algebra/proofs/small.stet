// Why the byte tables give the code's sums, and why the logarithms give its errors.

part of small

spec fn is_byte_table(m: Degree, table: ByteTable, row: [u64]) -> Bool {
  opaque

  every byte in 0..256 { is_packed(m, table[byte], row, u64(byte)) }
}

// Whether a word has the products of a row's first four items with one factor.
spec fn is_packed(m: Degree, packed: u64, row: [u64], factor: u64) -> Bool {
  opaque

  every j in 0..4 { item(packed, j) == times(m, factor, nth(row, j)) }
}

spec fn are_byte_tables(m: Degree, tables: [ByteTable], rows: [List<u64>]) -> Bool {
  tables.size == rows.size and every i in 0..rows.size { is_byte_table(m, tables[i], rows[i]) }
}

spec fn unpacked(packed: u64) -> [u64] {
  opaque

  claim result.size == 8 and every j in 0..8 {
    result[j] == if j < 4 { item(packed, j) } else { 0 }
  }

  [item(packed, 0), item(packed, 1), item(packed, 2), item(packed, 3), 0, 0, 0, 0]
}

proof fn zero_has_zero_items(packed: u64) {
  spec items = unpacked(packed)
  claim (packed == 0) == (items[0] == 0 and items[1] == 0 and items[2] == 0 and items[3] == 0)
}

proof fn both_fit(a: u64, b: u64, count: Int) {
  require 1 <= count <= 64
  claim ((a | b).bit_width() <= count) == (fits(a, count) and fits(b, count))
}

proof fn items_add(a: u64, b: u64) {
  claim every j in 0..4 { item(a ^ b, j) == item(a, j) ^ item(b, j) }
}

proof fn item_moves_up(m: Degree, value: u64, at: Int) {
  require m <= max_degree, fits(value, m), 0 <= at < 4
  claim value < 1 << 16 and every j in 0..4 {
    item(value <<% (16 * at), j) == if j == at { value } else { 0 }
  }
}

proof fn packed_words_add(m: Degree, row: [u64], a: u64, a_factor: u64, b: u64, b_factor: u64) {
  require is_packed(m, a, row, a_factor), is_packed(m, b, row, b_factor)
  claim is_packed(m, a ^ b, row, a_factor ^ b_factor)

  prove every j in 0..4 { item(a ^ b, j) == times(m, a_factor ^ b_factor, nth(row, j)) } by {
    ring.distributes(m, nth(row, j), a_factor, b_factor)
  }
}

proof fn bytes_add_up(m: Degree, a: u64, factor: u64) {
  require m <= max_degree

  spec high = first_bits(a, m) >> 8
  claim times(m, a, factor)
    == times(m, a & 255, factor) ^ times(m, times(m, high, factor), x_to(m, 8))
  claim high < 256 and (m > 8 or high == 0)

  whole = first_bits(a, m)
  prove whole == first_bits(a & 255, m) ^ (high <<% 8) and fits(high <<% 8, m) and fits(high, m)
  polynomials.residue_shifts(m, high, 8)
  ring.distributes(m, factor, first_bits(a & 255, m), high <<% 8)
  ring.swaps(m, high, x_to(m, 8), factor)
}

// Whether the first bytes' part, plus x^8 times the second bytes', is the product so far.
spec fn is_split_sum(
  m: Degree,
  rows: [List<u64>],
  vector: [u64],
  count: Int,
  low: u64,
  high: u64,
) -> Bool {
  opaque

  every j in 0..4 {
    fits(item(high, j), m)
      and item(low, j) ^ times(m, item(high, j), x_to(m, 8))
        == column_sum(m, rows, 0, vector, j, count)
  }
}

proof fn sum_gains_a_symbol(
  m: Degree,
  rows: [List<u64>],
  vector: [u64],
  i: Int,
  table: ByteTable,
  low: u64,
  high: u64,
  first: u8,
  second: u8,
) {
  require m <= max_degree,
    0 <= i < rows.size,
    is_byte_table(m, table, rows[i]),
    is_split_sum(m, rows, vector, i, low, high)
  require first == nth(vector, i) & 255, second == first_bits(nth(vector, i), m) >> 8
  claim is_split_sum(m, rows, vector, i + 1, low ^ table[first], high ^ table[second])
    and table[0] == 0

  prove is_packed(m, table[first], rows[i], first)
    and is_packed(m, table[second], rows[i], second)
    and is_packed(m, table[0], rows[i], 0)

  items_add(low, table[first])
  items_add(high, table[second])
  prove every j in 0..4 {
    fits(item(high ^ table[second], j), m)
      and item(low ^ table[first], j) ^ times(m, item(high ^ table[second], j), x_to(m, 8))
        == column_sum(m, rows, 0, vector, j, i + 1)
  } by {
    (entry, up) = (nth(rows[i], j), x_to(m, 8))
    (from_first, from_second) = (times(m, first, entry), times(m, second, entry))
    prove item(table[first], j) == from_first
      and item(table[second], j) == from_second
      and fits(item(high, j), m)
    prove item(low, j) ^ times(m, item(high, j), up) == column_sum(m, rows, 0, vector, j, i)
    bytes_add_up(m, nth(vector, i), entry)
    vectors.sum_fits(item(high, j), from_second, m)
    ring.distributes(m, up, item(high, j), from_second)
    vectors.sums_regroup(
      item(low, j),
      from_first,
      times(m, item(high, j), up),
      times(m, from_second, up),
    )
  }
}

proof fn part_is_raised(m: Degree, raising: [ByteTable], part: u64) {
  require m <= max_degree, fits(part, m), are_byte_tables(m, raising, [[x_to(m, 8)], [x_to(m, 16)]])
  claim part >> 8 < 256
    and raising[0][Int(part & 255)] ^ raising[1][Int(part >> 8)] == times(m, part, x_to(m, 8))

  bytes_add_up(m, part, x_to(m, 8))
  polynomials.shifts_add(m, part >> 8, 8, 8)
  table_has_one_item(m, raising[0], x_to(m, 8), part & 255)
  table_has_one_item(m, raising[1], x_to(m, 16), part >> 8)
}

proof fn table_has_one_item(m: Degree, table: ByteTable, entry: u64, byte: u64) {
  require is_byte_table(m, table, [entry]), byte < 256
  claim table[Int(byte)] == times(m, byte, entry)

  found = table[Int(byte)]
  prove is_packed(m, found, [entry], byte)
}

// The fourth power of w^3 + w, for the w that has this logarithm.
spec fn cubic_at(m: Degree, w: Int) -> u64 {
  opaque

  x_to(m, 12 * w) ^ x_to(m, 4 * w)
}

// Whether an entry has the last two logarithms below `end` at which the cubic has this value.
spec fn are_last_roots(m: Degree, found: (u16, u16), value: u64, end: Int) -> Bool {
  found.0 < end
    and (found.0 == 0 or cubic_at(m, found.0) == value)
    and if found.1 == 0 {
      every w in 1..end { cubic_at(m, w) != value or w == found.0 }
    } else {
      found.1 < found.0 and cubic_at(m, found.1) == value
    }
}

spec fn are_cubic_roots(m: Degree, roots: [(u16, u16)], end: Int) -> Bool {
  opaque

  every log in 1..roots.size { are_last_roots(m, roots[log], x_to(m, log), end) }
}

proof fn logarithms_differ(m: Degree, i: Int, j: Int) {
  require m <= max_degree, i - j < order_of(m), j - i < order_of(m)
  claim (x_to(m, i) == x_to(m, j)) == (i == j)

  if i != j { fields.powers_differ(m, min(i, j), max(i, j)) }
}

// x^i + x^j = x^k
spec fn is_sum(m: Degree, i: Int, j: Int, k: Int) -> Bool { x_to(m, i) ^ x_to(m, j) == x_to(m, k) }

proof fn sum_scales(m: Degree, i: Int, j: Int, k: Int, n: Int) {
  claim is_sum(m, i + n, j + n, k + n) == is_sum(m, i, j, k)

  fields.x_to_sum(m, i, n)
  fields.x_to_sum(m, j, n)
  fields.x_to_sum(m, k, n)
  ring.distributes(m, x_to(m, n), x_to(m, i), x_to(m, j))
  fields.x_to_is_not_zero(m, n)
  fields.cancels_right(m, x_to(m, i) ^ x_to(m, j), x_to(m, k), x_to(m, n))
}

proof fn sum_squares(m: Degree, i: Int, j: Int, k: Int) {
  claim is_sum(m, 2 * i, 2 * j, 2 * k) == is_sum(m, i, j, k)

  fields.x_to_sum(m, i, i)
  fields.x_to_sum(m, j, j)
  ring.square_adds(m, x_to(m, i), x_to(m, j))
  fields.squares_differ(m, x_to(m, i) ^ x_to(m, j), x_to(m, k))
}

// One logarithm can stand in for another of the same element, `count` times over.
proof fn logarithm_stands_in(m: Degree, i: Int, j: Int, count: Int, rest: Int) {
  require x_to(m, i) == x_to(m, j), count >= 0
  claim x_to(m, count * i + rest) == x_to(m, count * j + rest)

  if count > 0 {
    logarithm_stands_in(m, i, j, count - 1, rest)
    fields.x_to_sum(m, (count - 1) * i + rest, i)
    fields.x_to_sum(m, (count - 1) * j + rest, j)
  }
}

proof fn cubic_has_a_logarithm(m: Degree, w: Int, plus_one: Int) {
  require x_to(m, plus_one) == x_to(m, w) ^ 1
  claim cubic_at(m, w) == x_to(m, 4 * w + 8 * plus_one)

  sum_squares(m, w, 0, plus_one)
  sum_squares(m, 2 * w, 0, 2 * plus_one)
  sum_squares(m, 4 * w, 0, 4 * plus_one)
  sum_scales(m, 8 * w, 0, 8 * plus_one, 4 * w)
}

// What a search that ignores the word's length has to give.
spec fn is_candidate(shape: Shape, s: [u64], error: Error, is_found: Bool) -> Bool {
  opaque

  if is_found and fits(error.locators[0], shape.length) and fits(error.locators[1], shape.length) {
    error.is_answer(shape, s)
  } else {
    not shape.has_error(s, shape.strength)
  }
}

spec fn Small.is_ready(self, syndrome: u64, error: Error) -> Bool {
  all_fit(unpacked(syndrome), @field.degree)
    and not @solver.shape().has_error(unpacked(syndrome), 0)
    and error.is_blank()
}

proof fn one_pair_is_a_candidate(shape: Shape, s: [u64], error: Error, first: Int, second: Int) {
  spec m = shape.degree

  require shape.is_valid(), all_fit(s, m), nth(s, 0) == x_to(m, first), nth(s, 1) == x_to(m, second)
  require shape.strength == 1
    or (shape.strength == 2 and minor_of(m, s, 0, 1) == 0 and minor_of(m, s, 1, 2) == 0)
  require error.rank == 1,
    error.locators[0] == x_to(m, second - first),
    error.values[0] == x_to(m, 2 * first - second)
  require every l in 1..8 { error.locators[l] == 0 }

  claim is_candidate(shape, s, error, true)

  (z, v) = (error.locators[0], error.values[0])
  fields.x_to_is_not_zero(m, second)
  prove share(m, z, v, 0) == nth(s, 0) and share(m, z, v, 1) == nth(s, 1) by {
    fields.x_to_sum(m, 2 * first - second, second - first)
    fields.x_to_sum(m, first, second - first)
    pairs.next_share(m, z, v, 0)
  }

  if shape.strength == 2 {
    minor_sets_next_item(m, s, z, v, 0)
    minor_sets_next_item(m, s, z, v, 1)
  }

  prove every j in 0..2 * shape.strength { one_pair(z, v).item(m, j) == nth(s, j) } by {
    pairs.items_are_shares(m, (z, 0), (v, 0), j)
  }

  decoding.only_zeros_need_no_error(shape, s)
  decoding.only_error_fits(shape, s, one_pair(z, v))
}

proof fn minor_sets_next_item(m: Degree, s: [u64], z: u64, v: u64, j: Int) {
  require j >= 0, all_fit(s, m), nth(s, j) != 0, minor_of(m, s, j, j + 1) == 0
  require share(m, z, v, j) == nth(s, j), share(m, z, v, j + 1) == nth(s, j + 1)
  claim share(m, z, v, j + 2) == nth(s, j + 2)

  pairs.one_pair_has_no_minor(m, z, v, j, j + 1)
  (q, other) = (square(m, nth(s, j)), times(m, nth(s, j + 1), square(m, nth(s, j + 1))))
  prove other ^ times(m, share(m, z, v, j + 2), q) == 0 and other ^ times(m, nth(s, j + 2), q) == 0
  fields.cancels_right(m, share(m, z, v, j + 2), nth(s, j + 2), q)
}

// A minor is one of its products, times 1 plus their ratio.
proof fn minor_has_a_ratio(m: Degree, a: Int, b: Int, c: Int, d: Int, ratio: Int) {
  require x_to(m, ratio) == x_to(m, b + 2 * c - a - 2 * d)
  claim cross(m, x_to(m, a), x_to(m, b), square(m, x_to(m, c)), square(m, x_to(m, d)))
    == times(m, x_to(m, a + 2 * d), x_to(m, ratio) ^ 1)

  fields.x_to_sum(m, c, c)
  fields.x_to_sum(m, d, d)
  fields.x_to_sum(m, a, 2 * d)
  fields.x_to_sum(m, b, 2 * c)
  fields.x_to_sum(m, a + 2 * d, b + 2 * c - a - 2 * d)
  ring.distributes(m, x_to(m, a + 2 * d), x_to(m, ratio), 1)
  ring.times_one(m, x_to(m, a + 2 * d))
}

// Whether the locators' polynomial is x^top * (z^8 + x^a z^4 + x^b z^2).
spec fn has_polynomial(m: Degree, s: [u64], top: Int, a: Int, b: Int) -> Bool {
  minor_of(m, s, 0, 1) == x_to(m, top)
    and minor_of(m, s, 0, 2) == x_to(m, top + a)
    and minor_of(m, s, 1, 2) == x_to(m, top + b)
}

proof fn minors_have_ratios(m: Degree, s: [u64], logs: [Int; 4], high: Int, middle: Int, low: Int) {
  require m <= max_degree, every j in 0..4 { nth(s, j) == x_to(m, logs[j]) }
  require x_to(m, high) == x_to(m, logs[2] + 2 * logs[0] - 3 * logs[1])
  require x_to(m, low) == x_to(m, logs[3] + 2 * logs[1] - 3 * logs[2]),
    x_to(m, middle) == x_to(m, high + low)
  claim minor_of(m, s, 0, 1) == times(m, x_to(m, 3 * logs[1]), x_to(m, high) ^ 1)
  claim minor_of(m, s, 0, 2) == times(m, x_to(m, logs[1] + 2 * logs[2]), x_to(m, middle) ^ 1)
  claim minor_of(m, s, 1, 2) == times(m, x_to(m, 3 * logs[2]), x_to(m, low) ^ 1)
  claim if high == order_of(m) and low == order_of(m) {
    minor_of(m, s, 0, 1) == 0 and minor_of(m, s, 1, 2) == 0
  }

  fields.x_to_repeats(m, 0, 1)
  fields.x_to_small(m, 0)
  fields.x_to_sum(m, high, low)
  fields.x_to_sum(m, logs[2] + 2 * logs[0] - 3 * logs[1], logs[3] + 2 * logs[1] - 3 * logs[2])
  minor_has_a_ratio(m, logs[1], logs[2], logs[0], logs[1], high)
  minor_has_a_ratio(m, logs[1], logs[3], logs[0], logs[2], middle)
  minor_has_a_ratio(m, logs[2], logs[3], logs[1], logs[2], low)
}

proof fn halves_stand_in(
  m: Degree,
  s: [u64],
  top: Int,
  a: Int,
  b: Int,
  half: Int,
  scale: Int,
  product: Int,
) {
  require has_polynomial(m, s, top, a, b)
  require x_to(m, 2 * half) == x_to(m, a),
    x_to(m, 2 * scale) == x_to(m, half),
    x_to(m, 2 * product) == x_to(m, b)
  claim has_polynomial(m, s, top, 4 * scale, 2 * product)
    and x_to(m, 2 * b - 3 * a) == x_to(m, 4 * product - 12 * scale)

  logarithm_stands_in(m, 2 * scale, half, 2, 0)
  logarithm_stands_in(m, 4 * scale, a, 1, top)
  logarithm_stands_in(m, 2 * product, b, 1, top)
  logarithm_stands_in(m, 2 * product, b, 2, -3 * a)
  logarithm_stands_in(m, 4 * scale, a, 3, 4 * product - 3 * a - 12 * scale)
}

proof fn roots_solve_the_cubic(m: Degree, s: [u64], top: Int, scale: Int, product: Int, w: Int) {
  spec z = scale + w

  require has_polynomial(m, s, top, 4 * scale, 2 * product)

  claim is_pair_root(m, s, x_to(m, z)) == is_sum(m, 3 * z, 2 * scale + z, product)
  claim is_pair_root(m, s, x_to(m, z)) == (cubic_at(m, w) == x_to(m, 4 * product - 12 * scale))

  (high, middle, low) = (top + 8 * z, top + 4 * scale + 4 * z, top + 2 * product + 2 * z)
  prove value_at(m, pair_terms(m, s), 3, 3, x_to(m, z))
      == x_to(m, high) ^ x_to(m, middle) ^ x_to(m, low) by {
    fields.x_to_raised(m, z, 1)
    fields.x_to_raised(m, z, 2)
    fields.x_to_raised(m, z, 3)
    fields.x_to_sum(m, top, 8 * z)
    fields.x_to_sum(m, top + 4 * scale, 4 * z)
    fields.x_to_sum(m, top + 2 * product, 2 * z)
  }

  prove is_pair_root(m, s, x_to(m, z)) == is_sum(m, high, middle, low)
  sum_scales(m, 6 * z, 4 * scale + 2 * z, 2 * product, top + 2 * z)
  sum_scales(m, 3 * w, w, product - 3 * scale, 3 * scale)
  sum_squares(m, 3 * w, w, product - 3 * scale)
  sum_squares(m, 6 * w, 2 * w, 2 * product - 6 * scale)
}

// The product of a cubic's roots is its last term.
proof fn roots_multiply(m: Degree, y: u64, z: u64, p: u64, c: u64) {
  require fits(y, m), fits(z, m), fits(c, m), y != z
  require times(m, square(m, y), y) ^ times(m, p, y) == c,
    times(m, square(m, z), z) ^ times(m, p, z) == c
  claim times(m, y ^ z, times(m, y, z)) == c

  (sum, both) = (y ^ z, times(m, y, z))
  prove times(m, c, z) == times(m, square(m, y), both) ^ times(m, p, both) by {
    ring.distributes(m, z, times(m, square(m, y), y), times(m, p, y))
    ring.associates(m, square(m, y), y, z)
    ring.associates(m, p, y, z)
  }

  prove times(m, c, y) == times(m, square(m, z), both) ^ times(m, p, both) by {
    ring.distributes(m, y, times(m, square(m, z), z), times(m, p, z))
    ring.associates(m, square(m, z), z, y)
    ring.associates(m, p, z, y)
    ring.commutes(m, y, z)
  }

  prove times(m, times(m, sum, both), sum)
      == times(m, square(m, y), both) ^ times(m, square(m, z), both) by {
    ring.swaps(m, sum, both, sum)
    ring.square_adds(m, y, z)
    ring.distributes(m, both, square(m, y), square(m, z))
  }

  ring.distributes(m, c, y, z)
  prove times(m, times(m, sum, both), sum) == times(m, c, sum)
  fields.cancels_right(m, times(m, sum, both), c, sum)
}

proof fn value_has_its_share(m: Degree, s0: Int, s1: Int, own: Int, other: Int, product: Int) {
  spec value = x_to(m, s1 + other - product) ^ x_to(m, s0 + 2 * other - product)
  spec inverse = x_to(m, own + other - product)
  claim fits(value, m)
    and times(m, value, x_to(m, own))
      == times(m, x_to(m, s1) ^ times(m, x_to(m, s0), x_to(m, other)), inverse)

  ring.distributes(
    m,
    x_to(m, own),
    x_to(m, s1 + other - product),
    x_to(m, s0 + 2 * other - product),
  )
  fields.x_to_sum(m, s1 + other - product, own)
  fields.x_to_sum(m, s0 + 2 * other - product, own)
  fields.x_to_sum(m, s0, other)
  ring.distributes(m, inverse, x_to(m, s1), x_to(m, s0 + other))
  fields.x_to_sum(m, s1, own + other - product)
  fields.x_to_sum(m, s0 + other, own + other - product)
}

proof fn sum_of_roots_has_an_inverse(m: Degree, first: Int, second: Int, scale: Int, product: Int) {
  spec y = x_to(m, first)
  spec z = x_to(m, second)

  require y != z,
    is_sum(m, 3 * first, 2 * scale + first, product),
    is_sum(m, 3 * second, 2 * scale + second, product)

  claim times(m, y ^ z, x_to(m, first + second - product)) == 1

  fields.x_to_sum(m, first, first)
  fields.x_to_sum(m, 2 * first, first)
  fields.x_to_sum(m, 2 * scale, first)
  fields.x_to_sum(m, second, second)
  fields.x_to_sum(m, 2 * second, second)
  fields.x_to_sum(m, 2 * scale, second)
  roots_multiply(m, y, z, x_to(m, 2 * scale), x_to(m, product))
  fields.x_to_sum(m, first, second)
  fields.x_to_sum(m, first + second, -product)
  ring.associates(m, y ^ z, times(m, y, z), x_to(m, -product))
  fields.x_to_is_not_zero(m, product)
}

proof fn two_pairs_are_a_candidate(
  shape: Shape,
  s: [u64],
  error: Error,
  s0: Int,
  s1: Int,
  first: Int,
  second: Int,
  product: Int,
) {
  spec m = shape.degree
  spec z = (x_to(m, first), x_to(m, second))

  require shape.is_valid(),
    shape.strength == 2,
    all_fit(s, m),
    nth(s, 0) == x_to(m, s0),
    nth(s, 1) == x_to(m, s1)
  require minor_of(m, s, 0, 1) != 0, is_pair_root(m, s, z.0), is_pair_root(m, s, z.1)
  require times(m, z.0 ^ z.1, x_to(m, first + second - product)) == 1
  require error.rank == 2,
    error.locators[0] == z.0,
    error.locators[1] == z.1,
    every l in 2..8 { error.locators[l] == 0 }
  require error.values[0] == x_to(m, s1 + second - product) ^ x_to(m, s0 + 2 * second - product)
  require error.values[1] == x_to(m, s1 + first - product) ^ x_to(m, s0 + 2 * first - product)

  claim is_candidate(shape, s, error, true)

  v = (error.values[0], error.values[1])
  value_has_its_share(m, s0, s1, first, second, product)
  value_has_its_share(m, s0, s1, second, first, product)
  pairs.two_values_solve(m, z, v, nth(s, 0), nth(s, 1), x_to(m, first + second - product))
  pairs.pair_of_roots_is_enough(m, s, z, v)
  pairs.minor_needs_two(m, m, s, 4)
  pairs.minor_needs_two(m, shape.length, s, 4)
  decoding.only_error_fits(shape, s, two_pairs(z, v))
}

proof fn root_is_in_the_table(
  m: Degree,
  s: [u64],
  top: Int,
  scale: Int,
  product: Int,
  only: u16,
  z: u64,
) {
  require m <= max_degree,
    has_polynomial(m, s, top, 4 * scale, 2 * product),
    z != 0,
    fits(z, m),
    is_pair_root(m, s, z)
  require are_last_roots(m, (only, 0), x_to(m, 4 * product - 12 * scale), order_of(m))
  claim z == x_to(m, scale + only)

  scaled = times(m, z, x_to(m, -scale))
  polynomials.shift_is_undone(m, z, scale)
  fields.has_a_logarithm(m, scaled)
  prove every w in 0..order_of(m) {
    if x_to(m, w) == scaled { z == x_to(m, scale + only) }
  } by {
    fields.x_to_sum(m, w, scale)
    roots_solve_the_cubic(m, s, top, scale, product, w)
    fields.x_to_is_not_zero(m, 4 * product - 12 * scale)
    prove cubic_at(m, 0) == 0
  }
}

proof fn one_root_is_too_few(
  shape: Shape,
  s: [u64],
  top: Int,
  scale: Int,
  product: Int,
  only: u16,
) {
  spec m = shape.degree

  require shape.is_valid(),
    shape.strength == 2,
    m <= max_degree,
    all_fit(s, m),
    has_polynomial(m, s, top, 4 * scale, 2 * product)
  require are_last_roots(m, (only, 0), x_to(m, 4 * product - 12 * scale), order_of(m))

  claim not shape.has_error(s, 2)

  if shape.has_error(s, 2) {
    fields.x_to_is_not_zero(m, top)
    pairs.minor_needs_two(m, shape.length, s, 4)
    decoding.has_a_least_error(shape, s, 2)
    pairs.pair_terms_hold(m, s)
    prove every least: Factors { not shape.is_least_error(s, least, 2) } by {
      recurrences.locators_are_roots(m, pair_terms(m, s), 3, 3, s, 0, least)
      vectors.all_fit_more(least.locators, shape.length, m)
      prove every l in 0..2 { least.locators[l] == x_to(m, scale + only) } by {
        vectors.independent_is_not_zero(least.locators, l)
        root_is_in_the_table(m, s, top, scale, product, only, least.locators[l])
      }

      prove pick(least.locators, 3, 2) == least.locators[0] ^ least.locators[1]
      vectors.has_no_zero_sum(least.locators, 3)
    }
  }
}
