// The terms and the lemmas that prove the field's arithmetic equal to its definition.

part of field

spec fn are_terms_of(m: Degree, a: Exponent, b: Exponent, c: Exponent) -> Bool {
  opaque

  1 <= c <= b <= a
    and 2 * a <= m
    and moduli[m - 3] == (u64(1) << a) ^ (u64(1) << b) ^ (u64(1) << c) ^ 1
}

spec fn is_modulus_of(m: Degree, modulus: u64) -> Bool {
  opaque

  modulus == (u64(2) <<% (m - 1)) | moduli[m - 3] and moduli[m - 3] >> (m - 1) == 0
}

spec fn are_tables_of(m: Degree, logarithms: [u16], powers: [u16]) -> Bool {
  opaque

  logarithms.size == powers.size == order_of(m) + 1
    and (every i in 0..powers.size { powers[i] == x_to(m, i) })
    and every a in 1..powers.size { logarithms[a] < order_of(m) and x_to(m, logarithms[a]) == a }
}

// The range in which `wrap` is used.
pub spec fn Field.can_wrap(self, log: Int) -> Bool {
  order = order_of(@degree)
  @degree <= max_tabled_degree
    and -4 * order < log
    and log <= if @degree < 5 { 4 * order } else { 12 * order }
}

proof fn casting_out(m: Degree, n: Int) {
  require m <= max_tabled_degree, 0 <= n < 1 << 24
  claim n == (n & order_of(m)) + (n >> m) + (n >> m) * order_of(m) by { cases m }
}

proof fn wrapping_works(field: Field, log: Int, positive: Int, near: Int, wrapped: Int) {
  spec m = field.degree

  require field.can_wrap(log), positive == log + 4 * order_of(m)
  require near == (positive & order_of(m)) + (positive >> m),
    wrapped == (near & order_of(m)) + (near >> m)

  claim 1 <= wrapped <= order_of(m) and x_to(m, wrapped) == x_to(m, log)

  prove 1 <= near <= 2 * order_of(m) and 1 <= wrapped <= order_of(m) by bits
  fields.x_to_repeats(m, log, 4)
  casting_out(m, positive)
  fields.x_to_repeats(m, near, positive >> m)
  casting_out(m, near)
  fields.x_to_repeats(m, wrapped, near >> m)
}

// A polynomial's terms from x^m up, divided by that.
spec fn excess_of(m: Degree, high: u64, low: u64) -> u64 {
  (high <<% (64 - m)) | (low >> (m - 1) >> 1)
}

spec fn quotient_of(m: Degree, a: Exponent, b: Exponent, c: Exponent, excess: u64) -> u64 {
  require 1 <= c <= b <= a < m

  excess ^ (excess >> (m - a)) ^ (excess >> (m - b)) ^ (excess >> (m - c))
}

proof fn modulus_vanishes(m: Degree, a: Exponent, b: Exponent, c: Exponent, q: u64) {
  require are_terms_of(m, a, b, c), fits(q, m)
  claim times(m, q, x_to(m, m))
    == times(m, q, x_to(m, a)) ^ times(m, q, x_to(m, b)) ^ times(m, q, x_to(m, c)) ^ q

  prove x_to(m, m) == x_to(m, a) ^ x_to(m, b) ^ x_to(m, c) ^ 1 by {
    fields.x_to_small(m, m - 1)
    ring.x_is_two(m, x_to(m, m - 1))
    prove times_x(m, u64(1) << (m - 1)) == moduli[m - 3]
  }

  ring.distributes_over_four(m, q, x_to(m, a), x_to(m, b), x_to(m, c), 1)
  ring.times_one(m, q)
}

proof fn excess_splits_off(m: Degree, high: u64, low: u64) {
  require is_reducible(m, high, low)

  spec excess = excess_of(m, high, low)
  claim fits(excess, m)
  claim wide_residue(m, high, low) == first_bits(low, m) ^ times(m, excess, x_to(m, m))

  if m < 64 {
    prove fits(excess, m)
      and excess >> (63 - m) >> 1 == high
      and low == first_bits(low, m) ^ (excess <<% m)

    polynomials.wide_residue_shifts(m, excess, m)
    polynomials.wide_residues_add(m, 0, first_bits(low, m), high, excess <<% m)
    prove wide_residue(m, high, low)
      == wide_residue(m, 0 ^ high, first_bits(low, m) ^ (excess <<% m))
  }
}

proof fn shift_splits(m: Degree, q: u64, shift: Exponent) {
  require 1 <= shift < m, fits(q, m)
  claim times(m, q, x_to(m, shift))
    == first_bits(q <<% shift, m) ^ times(m, q >> (m - shift), x_to(m, m))

  (high, low) = (q >> (m - shift), first_bits(q, m - shift))
  prove q == low ^ (high <<% (m - shift)) and low <<% shift == first_bits(q <<% shift, m)
  vectors.shifted_fits(q, m, m - shift)
  shift_multiplies(m, low, shift)
  shift_multiplies(m, high, m - shift)
  polynomials.shifts_add(m, high, m - shift, shift)
  ring.distributes(m, x_to(m, shift), low, high <<% (m - shift))
}

// Each gap is at least half the degree, so two of them shift everything out.
proof fn quotient_has_same_top(
  m: Degree,
  a: Exponent,
  b: Exponent,
  c: Exponent,
  excess: u64,
  gap: Exponent,
) {
  require 1 <= c <= b <= a < m, 2 * a <= m, a <= gap, fits(excess, m)
  claim fits(quotient_of(m, a, b, c, excess), m)
  claim quotient_of(m, a, b, c, excess) >> gap == excess >> gap

  shifts_out(m, excess, a, gap)
  shifts_out(m, excess, b, gap)
  shifts_out(m, excess, c, gap)
  low_terms_add(m, excess, excess >> (m - a), excess >> (m - b), excess >> (m - c), gap)
}

proof fn shifts_out(m: Degree, excess: u64, term: Exponent, gap: Exponent) {
  require 1 <= term < m, term <= gap, fits(excess, m)
  claim fits(excess >> (m - term), m) and excess >> (m - term) >> gap == 0

  vectors.shifted_fits(excess, m, m - term)
  vectors.shifted_fits(excess >> (m - term), term, gap)
  vectors.fits_more(excess >> (m - term), term, m)
}

proof fn low_terms_add(m: Degree, a: u64, b: u64, c: u64, d: u64, gap: Exponent) {
  require fits(a, m),
    fits(b, m),
    fits(c, m),
    fits(d, m),
    b >> gap == 0,
    c >> gap == 0,
    d >> gap == 0
  claim fits(a ^ b ^ c ^ d, m) and (a ^ b ^ c ^ d) >> gap == a >> gap
}

proof fn first_bits_of_five(m: Degree, a: u64, b: u64, c: u64, d: u64, e: u64) {
  claim first_bits(a ^ b ^ c ^ d ^ e, m)
    == first_bits(a, m)
      ^ (first_bits(b, m) ^ first_bits(c, m) ^ first_bits(d, m) ^ first_bits(e, m))
}

proof fn carries_cancel(
  sum: u64,
  q: u64,
  a: u64,
  b: u64,
  c: u64,
  a_carry: u64,
  b_carry: u64,
  c_carry: u64,
) {
  require sum ^ a_carry ^ b_carry ^ c_carry == (a ^ a_carry) ^ (b ^ b_carry) ^ (c ^ c_carry) ^ q
  claim sum == q ^ a ^ b ^ c
}

proof fn reduction_works(
  m: Degree,
  a: Exponent,
  b: Exponent,
  c: Exponent,
  high: u64,
  low: u64,
  q: u64,
) {
  require 1 <= c <= b <= a < m, are_terms_of(m, a, b, c), is_reducible(m, high, low)
  require q == quotient_of(m, a, b, c, excess_of(m, high, low))
  claim wide_residue(m, high, low) == first_bits(low ^ q ^ (q <<% a) ^ (q <<% b) ^ (q <<% c), m)

  excess = excess_of(m, high, low)
  excess_splits_off(m, high, low)
  quotient_has_same_top(m, a, b, c, excess, m - a)
  quotient_has_same_top(m, a, b, c, excess, m - b)
  quotient_has_same_top(m, a, b, c, excess, m - c)
  modulus_vanishes(m, a, b, c, q)
  shift_splits(m, q, a)
  shift_splits(m, q, b)
  shift_splits(m, q, c)
  top = x_to(m, m)
  ring.distributes_over_four(
    m,
    top,
    excess,
    excess >> (m - a),
    excess >> (m - b),
    excess >> (m - c),
  )
  carries_cancel(
    times(m, excess, top),
    q,
    first_bits(q <<% a, m),
    first_bits(q <<% b, m),
    first_bits(q <<% c, m),
    times(m, q >> (m - a), top),
    times(m, q >> (m - b), top),
    times(m, q >> (m - c), top),
  )
  first_bits_of_five(m, low, q, q <<% a, q <<% b, q <<% c)
}

spec fn nibbles_are_within(word: u64, most: Int) -> Bool {
  every k in 0..16 { (word >> (4 * k)) & 15 <= most }
}

proof fn nibbles_never_carry(sum: u64, a: u64, most: Int) {
  require 0 <= most < 8, nibbles_are_within(sum, most), a & 0x1111_1111 == a
  claim nibbles_are_within((sum <<% 4) +% a, most + 1)
    and ((sum <<% 4) +% a) & comb == ((sum & comb) <<% 4) ^ a by bits
}

proof fn first_combs_multiply(a: u64, b: u64, nibbles: Int) {
  require 0 <= nibbles <= 8, a & 0x1111_1111 == a, b & 0x1111_1111 == b, b >> (4 * nibbles) == 0
  claim nibbles_are_within(a *% b, nibbles) and (a *% b) & comb == carryless(a, b)
  decreases nibbles

  if nibbles > 0 {
    first_combs_multiply(a, b >> 4, nibbles - 1)
    last = if b & 1 == 1 { a } else { 0 }
    prove b == 16 * (b >> 4) + (b & 1) and a <= 0x1111_1111 and b <= 0x1111_1111
    prove a *% b == a * b and a *% (b >> 4) == a * (b >> 4)
    nibbles_never_carry(a *% (b >> 4), last, nibbles - 1)
    polynomials.carryless_shifts_right(a, b >> 1, 3)
  }
}

proof fn products_shift(a: u64, b: u64, i: Int, j: Int) {
  require 0 <= i < 4, 0 <= j < 4, a <= 0x1111_1111, b <= 0x1111_1111
  claim (a <<% i) *% (b <<% j) == (a *% b) <<% (i + j) by { cases i, j }
}

proof fn combs_multiply(a: u64, b: u64, i: Int, j: Int) {
  require 0 <= i < 4,
    0 <= j < 4,
    a & (u64(0x1111_1111) <<% i) == a,
    b & (u64(0x1111_1111) <<% j) == b
  claim carryless(a, b) == (a *% b) & (comb <<% ((i + j) % 4))
  claim a *% b == a * b

  (c, d) = (a >> i, b >> j)
  prove c <<% i == a and d <<% j == b and a <= 0xffff_ffff and b <= 0xffff_ffff
  first_combs_multiply(c, d, 8)
  products_shift(c, d, i, j)
  polynomials.carryless_shifts_right(a, b, j)
  polynomials.carryless_shifts_left(c, d, i)
  prove a *% b == (c *% d) <<% (i + j)
}

spec fn comb_product(a: u64, i: Int, b: u64) -> u64 {
  require 0 <= i < 4, a <= 0xffff_ffff

  (b0, b1, b2, b3) = deal(b)
  woven_from(i, u64(a * b0), u64(a * b1), u64(a * b2), u64(a * b3))
}

spec fn woven_from(i: Int, a: u64, b: u64, c: u64, d: u64) -> u64 {
  match i {
    0 => woven(a, b, c, d)
    1 => woven(d, a, b, c)
    2 => woven(c, d, a, b)
    else => woven(b, c, d, a)
  }
}

proof fn combs_weave(a: u64, b: u64, c: u64, d: u64, i: Int) {
  require 0 <= i < 4
  claim woven_from(i, a, b, c, d)
    == (a & (comb <<% (i % 4)))
      ^ (b & (comb <<% ((i + 1) % 4)))
      ^ (c & (comb <<% ((i + 2) % 4)))
      ^ (d & (comb <<% ((i + 3) % 4)))
}

// Takes every fourth bit from each of four words.
spec fn woven(a: u64, b: u64, c: u64, d: u64) -> u64 {
  opaque

  (a & comb) | (b & (comb <<% 1)) | (c & (comb <<% 2)) | (d & (comb <<% 3))
}

proof fn weaves_add(a: u64, b: u64, c: u64, d: u64, e: u64, f: u64, g: u64, h: u64) {
  about woven(a ^ e, b ^ f, c ^ g, d ^ h)
  claim woven(a ^ e, b ^ f, c ^ g, d ^ h) == woven(a, b, c, d) ^ woven(e, f, g, h)
}

proof fn comb_multiplies_word(a: u64, i: Int, b: u64) {
  require 0 <= i < 4, a & (u64(0x1111_1111) <<% i) == a
  claim carryless(a, b & 0xffff_ffff) == comb_product(a, i, b)

  (b0, b1, b2, b3) = deal(b)
  prove b & 0xffff_ffff == b0 ^ b1 ^ b2 ^ b3
  polynomials.carryless_adds_right(a, b0, b1)
  polynomials.carryless_adds_right(a, b0 ^ b1 ^ b2, b3)
  combs_multiply(a, b0, i, 0)
  combs_multiply(a, b1, i, 1)
  combs_multiply(a, b2, i, 2)
  combs_multiply(a, b3, i, 3)
  combs_weave(a *% b0, a *% b1, a *% b2, a *% b3, i)
}

proof fn combs_multiply_words(a: u64, b: u64) {
  claim carryless(a & 0xffff_ffff, b & 0xffff_ffff)
    == comb_product(a & 0x1111_1111, 0, b)
      ^ comb_product(a & 0x2222_2222, 1, b)
      ^ comb_product(a & 0x4444_4444, 2, b)
      ^ comb_product(a & 0x8888_8888, 3, b)

  (a0, a1, a2, a3) = deal(a)
  prove a & 0xffff_ffff == a0 ^ a1 ^ a2 ^ a3
  polynomials.carryless_adds_left(a0, a1, b & 0xffff_ffff)
  polynomials.carryless_adds_left(a0 ^ a1, a2, b & 0xffff_ffff)
  polynomials.carryless_adds_left(a0 ^ a1 ^ a2, a3, b & 0xffff_ffff)
  comb_multiplies_word(a0, 0, b)
  comb_multiplies_word(a1, 1, b)
  comb_multiplies_word(a2, 2, b)
  comb_multiplies_word(a3, 3, b)
}

proof fn squarings_are_picked(m: Degree, images: [u64], count: Int, a: u64, width: Int) {
  require 0 <= width <= m, every i in 0..m { nth(images, i) == raised(m, unit(i), count) }
  claim pick(images, a, width) == raised(m, first_bits(a, width), count)

  ring.raised_adds(m, first_bits(a, width - 1), unit(width - 1), count)
  if width > 0 {
    squarings_are_picked(m, images, count, a, width - 1)
    vectors.one_more_bit(a, width - 1)
  }
}

proof fn halves_add_up(m: Degree, a: u64) {
  claim residue(m, a) == residue(m, a & 0xffff_ffff) ^ times(m, residue(m, a >> 32), x_to(m, 32))
  claim fits(a & 0xffff_ffff, 32) and fits(a >> 32, 32)
  claim if fits(a, m) {
    fits(a & 0xffff_ffff, min(m, 32)) and fits(a >> 32, max(m - 32, 0))
  }

  polynomials.residues_add(m, a & 0xffff_ffff, a >> 32 <<% 32)
  polynomials.residue_shifts(m, a >> 32, 32)
}

proof fn binomials_multiply(m: Degree, a0: u64, a1: u64, b0: u64, b1: u64, x: u64) {
  claim times(m, a0 ^ times(m, a1, x), b0 ^ times(m, b1, x))
    == times(m, a0, b0)
      ^ times(m, times(m, a1, b1), times(m, x, x))
      ^ times(m, times(m, a0, b1) ^ times(m, a1, b0), x)

  (a_high, b_high) = (times(m, a1, x), times(m, b1, x))
  ring.distributes(m, b0 ^ b_high, a0, a_high)
  ring.distributes(m, a0, b0, b_high)
  ring.distributes(m, a_high, b0, b_high)
  ring.distributes(m, x, times(m, a0, b1), times(m, a1, b0))
  ring.regroups(m, a1, x, b1, x)
  ring.associates(m, a0, b1, x)
  ring.swaps(m, a1, x, b0)
}

// A product is made of its factors' halves.
proof fn halves_multiply(m: Degree, a: u64, b: u64, high: u64, middle: u64, low: u64) {
  spec a0 = a & 0xffff_ffff
  spec b0 = b & 0xffff_ffff

  require fits(a, m), fits(b, m), high == carryless(a >> 32, b >> 32), low == carryless(a0, b0)
  require middle == carryless(a0, b >> 32) ^ carryless(a >> 32, b0)

  claim wide_residue(m, high ^ (middle >> 32), low ^ (middle <<% 32)) == times(m, a, b)
  claim is_reducible(m, high ^ (middle >> 32), low ^ (middle <<% 32))
  claim if m <= 32 { high == 0 and middle == 0 }

  (a1, b1) = (a >> 32, b >> 32)
  halves_add_up(m, a)
  halves_add_up(m, b)
  prove is_reducible(m, high, low)
      and is_reducible(m, middle >> 32, middle <<% 32)
      and (m > 32 or high == 0 and middle == 0) by {
    if m <= 32 {
      prove a1 == 0 and b1 == 0
      polynomials.carryless_adds_left(0, 0, b0)
      polynomials.carryless_fits(a0, b0, m, m)
    } else {
      polynomials.carryless_fits(a1, b1, m - 32, m - 32)
      polynomials.carryless_fits(a0, b1, 32, m - 32)
      polynomials.carryless_fits(a1, b0, m - 32, 32)
      vectors.shifted_fits(middle, m, 32)
      vectors.fits_more(middle >> 32, m - 32, 2 * m - 64)
    }
  }

  polynomials.residues_multiply(m, a0, b0)
  polynomials.residues_multiply(m, a0, b1)
  polynomials.residues_multiply(m, a1, b0)
  polynomials.residues_multiply(m, a1, b1)
  prove middle >> 31 >> 1 == middle >> 32
  polynomials.wide_residue_shifts(m, middle, 32)
  polynomials.wide_residues_add(m, high, low, middle >> 32, middle <<% 32)
  fields.x_to_sum(m, 32, 32)
  binomials_multiply(m, residue(m, a0), residue(m, a1), residue(m, b0), residue(m, b1), x_to(m, 32))
}

proof fn karatsuba(a0: u64, a1: u64, b0: u64, b1: u64) {
  claim carryless(a0 ^ a1, b0 ^ b1) ^ carryless(a1, b1) ^ carryless(a0, b0)
    == carryless(a0, b1) ^ carryless(a1, b0)

  polynomials.carryless_adds_left(a0, a1, b0 ^ b1)
  polynomials.carryless_adds_right(a0, b0, b1)
  polynomials.carryless_adds_right(a1, b0, b1)
}

proof fn carryless_commutes(a: u64, b: u64) {
  claim carryless(a, b) == carryless(b, a)
  decreases b

  polynomials.carryless_adds_left(0, 0, a)
  if b != 0 {
    carryless_commutes(a, b >> 1)
    polynomials.carryless_shifts_left(b >> 1, a, 1)
    polynomials.carryless_adds_left(b >> 1 <<% 1, b & 1, a)
    prove b == (b >> 1 <<% 1) ^ (b & 1)
    carryless_of_one(a)
    prove carryless(b & 1, a) == if b & 1 == 1 { a } else { 0 }
  }
}

proof fn carryless_of_one(a: u64) {
  claim carryless(1, a) == a
  decreases a

  if a != 0 { carryless_of_one(a >> 1) }
}

spec fn Remainder.polynomial(self) -> u64 { ((@tail >> 1) | (u64(1) << 63)) >> (63 - @degree) }

// It's an element, which is `a` times its factor.
spec fn Remainder.is_multiple(self, m: Degree, a: u64) -> Bool {
  @degree < m and @tail <<% @degree == 0 and @polynomial() == times(m, a, @factor)
}

// Each polynomial times the other's factor has a degree of at most m, and just one of them reaches
// that, since they add up to the modulus.
spec fn are_balanced(m: Degree, u: Remainder, v: Remainder) -> Bool {
  fits(u.factor, m - v.degree + 1)
    and fits(v.factor, m - u.degree + 1)
    and has_bit(u.factor, m - v.degree) != has_bit(v.factor, m - u.degree)
}

proof fn shift_multiplies(m: Degree, word: u64, shift: Exponent) {
  require shift < m, fits(word, m - shift)
  claim word <<% shift == times(m, word, x_to(m, shift))

  prove word <<% shift >> shift == word

  vectors.shifted_fits(word, m - shift, shift)
  vectors.fits_more(word, m - shift, m)
  polynomials.residue_shifts(m, word, shift)
}

proof fn leading_terms_cancel(high: Remainder, low: Remainder) {
  require 1 <= low.degree <= high.degree,
    high.tail <<% high.degree == 0,
    low.tail <<% low.degree == 0
  claim (high.tail ^ low.tail) >> (64 - high.degree)
    == high.polynomial() ^ (low.polynomial() <<% (high.degree - low.degree)) by bits
  claim (high.tail ^ low.tail) <<% high.degree == 0 by bits
  claim low.polynomial() <= u64.max_value() >> (63 - low.degree) by bits
}

proof fn euclid_step(m: Degree, a: u64, high: Remainder, low: Remainder) {
  require 1 <= low.degree <= high.degree, high.is_multiple(m, a), low.is_multiple(m, a)
  require are_balanced(m, high, low), a != 0, fits(a, m)

  spec gap = high.degree - low.degree
  spec factor = high.factor ^ (low.factor <<% gap)
  spec sum = high.tail ^ low.tail
  claim sum != 0 and sum <<% high.degree == 0 and sum >> (64 - high.degree) == times(m, a, factor)
  claim fits(factor, m - low.degree + 1) and has_bit(factor, m - low.degree)

  leading_terms_cancel(high, low)
  vectors.shifted_fits(low.factor, m - high.degree + 1, gap)
  prove fits(factor, m - low.degree + 1)
  prove has_bit(low.factor <<% gap, m - low.degree) == has_bit(low.factor, m - high.degree)
  vectors.bit_of_sum(high.factor, low.factor <<% gap, m - low.degree)
  vectors.fits_more(low.polynomial(), low.degree + 1, m - gap)
  shift_multiplies(m, low.polynomial(), gap)
  shift_multiplies(m, low.factor, gap)
  ring.associates(m, a, low.factor, x_to(m, gap))
  ring.distributes(m, a, high.factor, low.factor <<% gap)
  fields.no_zero_divisors(m, a, factor)
}
