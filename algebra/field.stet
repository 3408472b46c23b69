// Arithmetic in GF(2^m), for any m from 3 to 64.
//
// An element is a polynomial in x, held in one word, where bit i is the coefficient of x^i. Adding
// two elements is `^`.
//
// The functions that have a size parameter `bits` use no table and no branch, so a loop over Lanes
// that calls them becomes vector code. `bits` is 32 for a degree up to 32, 64 for the degree 64,
// whose modulus is then a constant, and 63 for any degree at all.

part proofs/field

import ../theory/fields { order_of, x_to }
import ../theory/polynomials { carryless, is_reducible, residue, wide_residue }
import ../theory/ring { Degree, moduli, power, raised, square, times, times_x }
import ../theory/vectors { all_fit, first_bits, fits, nth, pick, unit }
import ../grid/words { Lanes, lanes_of }
import ./linear { LinearMap }

// Fields up to this size multiply by logarithms, whose tables take 4 bytes for each element.
pub const max_tabled_degree = fields.max_primitive_degree

pub type Exponent = Int where 0 <= it < 64

pub type Field {
  pub readonly degree: Degree,
  // The modulus is x^m + x^a + x^b + x^c + 1, for these (a, b, c). In a trinomial they're all
  // equal.
  terms: (Exponent, Exponent, Exponent),
  // How far each of those is below x^m.
  gaps: (Exponent, Exponent, Exponent),
  // The bits that an element may have.
  pub readonly mask: u64,
  // The modulus, without its top term if that's x^64.
  modulus: u64,
  // These are empty unless the field is small. powers[i] is x^i, up to the order, where it's 1
  // again.
  logarithms: List<u16>,
  powers: List<u16>,
}
  claim @mask == u64.max_value() >> (64 - @degree) and is_modulus_of(@degree, @modulus)
  claim are_terms_of(@degree, @terms.0, @terms.1, @terms.2)
  claim @gaps.0 == @degree - @terms.0
    and @gaps.1 == @degree - @terms.1
    and @gaps.2 == @degree - @terms.2
  claim if @degree <= max_tabled_degree { are_tables_of(@degree, @logarithms, @powers) }

// Whether this size parameter suits the field.
pub spec fn Field.suits(self, bits: Int) -> Bool {
  bits == 63 or (bits == 32 and @degree <= 32) or (bits == 64 and @degree == 64)
}

// Whether it's the one that the decoders use for the field.
pub spec fn Field.has_size(self, bits: Int) -> Bool {
  @suits(bits) and (bits == 64) == (@degree == 64)
}

// Whether each item is an element, and has its square at the same place in `squares`.
pub spec fn Field.are_squared(self, items: [u64], squares: [u64]) -> Bool {
  all_fit(items, @degree)
    and every j in 0..items.size { nth(squares, j) == square(@degree, items[j]) }
}

pub fn Field.new(degree: Degree) -> Field {
  claim result.degree == degree

  middle = moduli[degree - 3] ^ 1
  a = middle.bit_width() - 1
  c = middle.trailing_zeros()
  b = (middle ^ (u64(1) << a) ^ (u64(1) << c)).trailing_zeros()
  mask = u64.max_value() >> (64 - degree)
  modulus = (mask +% 1) | middle | 1
  prove are_terms_of(degree, a, b, c) and is_modulus_of(degree, modulus)
  var logarithms = List<u16>(), powers = List<u16>()
  if degree <= max_tabled_degree { (logarithms, powers) = tables(degree, modulus) }
  Field {
    degree,
    terms: (a, b, c),
    gaps: (degree - a, degree - b, degree - c),
    mask,
    modulus,
    logarithms,
    powers,
  }
}

fn tables(degree: Degree, modulus: u64) -> (List<u16>, List<u16>) {
  require degree <= max_tabled_degree
  proved require is_modulus_of(degree, modulus)
  claim are_tables_of(degree, result.0, result.1)

  order = (1 << degree) - 1
  prove order == order_of(degree)
  var logarithms = List.filled(order + 1, u16(0)), powers = List.filled(order + 1, u16(1))
  var element: u64 = 1
  proof fields.x_to_small(degree, 0)
  for i in 0..order {
    invariant element == x_to(degree, i) and powers[order] == 1
    invariant every k in 0..i { powers[k] == x_to(degree, k) }
    invariant every k in 0..i {
      logarithms.get(powers[k]) is some(log) and log < order and x_to(degree, log) == powers[k]
    }

    logarithms[Int(element)] = u16(i)
    powers[i] = u16(element)
    proof fields.x_to_next(degree, i)
    element = shift_once(degree, modulus, element)
  }

  proof fields.x_to_repeats(degree, 0, 1)
  prove every a in 1..order + 1 { logarithms[a] < order and x_to(degree, logarithms[a]) == a } by {
    fields.has_a_logarithm(degree, u64(a))
  }

  (logarithms, powers)
}

// This and the next five are only for a field with tables. The order is the number of elements that
// aren't 0, and logarithms are the same if they differ by that.
pub inline fn Field.order(self) -> Int {
  proved require @degree <= max_tabled_degree
  claim result == order_of(@degree)

  Int(u16(@mask))
}

pub inline fn Field.log(self, a: u64) -> Int {
  require a != 0
  proved require @degree <= max_tabled_degree and fits(a, @degree)
  claim 0 <= result < order_of(@degree) and x_to(@degree, result) == a

  @logarithms[Int(a)]
}

pub inline fn Field.power(self, log: Int) -> u64 {
  proved require @can_wrap(log)
  claim result == x_to(@degree, log)

  @powers[@wrap(log)]
}

// Brings a logarithm into the range from 1 to the order. The order is 2^m - 1, so this is like
// casting out nines. It works from above -4 times the order to 2^m - 4 times it.
pub inline fn Field.wrap(self, log: Int) -> Int {
  proved require @can_wrap(log)
  claim 1 <= result <= order_of(@degree) and x_to(@degree, result) == x_to(@degree, log)

  positive = log + 4 * @order()
  near = (positive & @order()) + (positive >> @degree)
  wrapped = (near & @order()) + (near >> @degree)
  proof wrapping_works(self, log, positive, near, wrapped)
  wrapped
}

// Returns the logarithm of a square root. Both are from 1 to the order.
pub inline fn Field.halve(self, log: Int) -> Int {
  proved require @degree <= max_tabled_degree and 1 <= log <= order_of(@degree)
  claim 1 <= result <= order_of(@degree) and x_to(@degree, 2 * result) == x_to(@degree, log)

  proof fields.x_to_repeats(@degree, log, 1)
  (log + (log & 1) * @order()) >> 1
}

// This is Zech's logarithm.
pub inline fn Field.log_of_one_plus(self, log: Int) -> Int {
  proved require @degree <= max_tabled_degree and 1 <= log < order_of(@degree)
  claim 0 <= result < order_of(@degree) and x_to(@degree, result) == x_to(@degree, log) ^ 1

  proof fields.x_to_small(@degree, 0)
  proof fields.powers_differ(@degree, 0, log)
  @log(@powers[log] ^ 1)
}

pub inline fn Field.times_x(self, a: u64) -> u64 {
  claim if fits(a, @degree) { result == times(@degree, a, 2) }

  shift_once(@degree, @modulus, a)
}

inline fn shift_once(degree: Degree, modulus: u64, a: u64) -> u64 {
  proved require is_modulus_of(degree, modulus)
  claim if fits(a, degree) { result == times(degree, a, 2) } by {
    ring.x_is_two(degree, a)
    vectors.first_bits_by_mask(a, degree)
  }

  (a <<% 1) ^ (modulus & (u64(0) -% (a >> (degree - 1))))
}

pub inline fn Field.multiply(self, a: u64, b: u64) -> u64 {
  proved require fits(a, @degree) and fits(b, @degree)
  claim result == times(@degree, a, b)

  if @degree > max_tabled_degree { return @multiply_wide(a, b) }
  if a == 0 or b == 0 { return 0 }
  (first, second) = (@log(a), @log(b))
  sum = first + second
  proof fields.x_to_sum(@degree, first, second)
  proof fields.x_to_repeats(@degree, sum - order_of(@degree), 1)
  @powers[if sum > @order() { sum - @order() } else { sum }]
}

fn Field.multiply_wide(self, a: u64, b: u64) -> u64 {
  claim if fits(a, @degree) and fits(b, @degree) { result == times(@degree, a, b) }

  if @degree <= 32 { @product<32>(a, b) } else { @product<63>(a, b) }
}

pub inline fn Field.square(self, a: u64) -> u64 {
  proved require fits(a, @degree)
  claim result == square(@degree, a)

  if @degree <= max_tabled_degree { @multiply(a, a) } else { @squared<63>(a) }
}

// Returns 1, a, a^2 and so on.
pub fn Field.powers_of(self, a: u64, count: Size) -> List<u64> {
  proved require fits(a, @degree)
  claim result.size == count and every i in 0..count { result[i] == power(@degree, a, i) }

  var powers = List.filled(count, u64(1))
  for i in 1..count { powers[i] = @multiply(powers[i - 1], a) }

  powers
}

// Returns 1, 1 / x, 1 / x^2 and so on.
pub fn Field.inverse_powers(self, count: Size) -> List<u64> {
  claim result.size == count and every i in 0..count { result[i] == x_to(@degree, -i) }

  inverse = @inverse(2)
  prove every i in 0..count { power(@degree, inverse, i) == x_to(@degree, -i) } by {
    fields.x_to_small(@degree, 1)
    fields.x_to_is_not_zero(@degree, 1)
    fields.cancels_factor(@degree, 2, inverse, x_to(@degree, -1))
    fields.power_of_inverse_x(@degree, inverse, i)
  }

  @powers_of(inverse, count)
}

// Returns a^(2^count).
pub fn Field.square_often(self, a: u64, count: Size) -> u64 {
  proved require fits(a, @degree)
  claim result == raised(@degree, a, count)

  var conjugate = a
  for done in 0..count {
    invariant conjugate == raised(@degree, a, done)

    conjugate = @square(conjugate)
  }

  conjugate
}

// The same for each of the first `length` powers of x.
pub fn Field.raised_bits(self, length: Size, count: Size) -> List<u64> {
  require length <= @degree
  claim result.size == length
  claim every i in 0..length { result[i] == raised(@degree, unit(i), count) } by {
    ring.power_of_x(@degree, i)
    ring.raised_power(@degree, 2, i, count)
  }

  @powers_of(@square_often(2, count), length)
}

// The same as a map. `degree` squarings bring an element back, so one fewer is its square root.
pub fn Field.squaring_map(self, count: Size) -> LinearMap {
  claim result.is_squaring(@degree, count)

  images = @raised_bits(@degree, count)
  prove every a: u64 {
    if fits(a, @degree) { pick(images, a, @degree) == raised(@degree, a, count) }
  } by {
    squarings_are_picked(@degree, images, count, a, @degree)
  }

  LinearMap.new(images)
}

pub inline fn Field.product<bits>(self, a: u64, b: u64) -> u64 {
  claim if @suits(bits) and fits(a, @degree) and fits(b, @degree) { result == times(@degree, a, b) }

  low = short_product(a, b)
  spec crossed = carryless(a & 0xffff_ffff, b >> 32) ^ carryless(a >> 32, b & 0xffff_ffff)
  proof if fits(a, @degree) and fits(b, @degree) {
    halves_multiply(@degree, a, b, carryless(a >> 32, b >> 32), crossed, low)
  }

  if bits == 32 { return @reduce<bits>(0, low) }

  // Karatsuba's method makes the product from three of half the size.
  high = short_product(a >> 32, b >> 32)
  middle = short_product(a ^ (a >> 32), b ^ (b >> 32)) ^ high ^ low
  prove high == carryless(a >> 32, b >> 32) and middle == crossed by {
    prove (a ^ (a >> 32)) & 0xffff_ffff == (a & 0xffff_ffff) ^ (a >> 32)
    prove (b ^ (b >> 32)) & 0xffff_ffff == (b & 0xffff_ffff) ^ (b >> 32)
    karatsuba(a & 0xffff_ffff, a >> 32, b & 0xffff_ffff, b >> 32)
  }

  @reduce<bits>(high ^ (middle >> 32), low ^ (middle <<% 32))
}

pub inline fn Field.squared<bits>(self, a: u64) -> u64 {
  claim if @suits(bits) and fits(a, @degree) { result == square(@degree, a) } by {
    (high, low) = (a >> 32, a & 0xffff_ffff)
    carryless_commutes(high, low)
    halves_multiply(@degree, a, a, carryless(high, high), 0, carryless(low, low))
  }

  @reduce<bits>(if bits == 32 { 0 } else { short_square(a >> 32) }, short_square(a))
}

pub inline fn Field.squared_lanes<bits>(self, lanes: Lanes) -> Lanes {
  proved require @suits(bits) and all_fit(lanes, @degree)
  claim every k in 0..8 { result[k] == square(@degree, lanes[k]) }

  lanes_of(k => @squared<bits>(lanes[k]))
}

// Returns a * x^shift, if the shift is below the degree.
pub inline fn Field.shifted<bits>(self, a: u64, shift: Exponent) -> u64 {
  claim if @suits(bits) and fits(a, @degree) and shift < @degree {
    result == times(@degree, a, x_to(@degree, shift))
  } by {
    polynomials.shift_is_reducible(@degree, a, shift)
    polynomials.wide_residue_shifts(@degree, a, shift)
  }

  @reduce<bits>(a >> (63 - shift) >> 1, a <<% shift)
}

pub fn Field.inverse(self, a: u64) -> u64 {
  require 0 < a <= @mask
  claim fits(result, @degree) and times(@degree, a, result) == 1
  claim never panics

  spec m = @degree
  proof vectors.first_bits_by_mask(a, m)
  if @degree <= max_tabled_degree {
    log = @log(a)
    proof fields.x_to_repeats(m, -log, 1)
    proof fields.x_to_is_not_zero(m, log)
    return @powers[@order() - log]
  }

  proof ring.times_one(m, a)
  if a == 1 { return 1 }

  // This is the extended Euclidean algorithm, in which each of u and v is always `a` times its
  // factor. The modulus may not fit in a word, but the first step cancels its top term.
  first_shift = @degree + 1 - a.bit_width()
  prove @modulus ^ (a <<% first_shift) == times(m, a, u64(1) << first_shift)
      and @modulus ^ (a <<% first_shift) != 0 by {
    vectors.fits_by_width(a, m + 1 - first_shift)
    shift_multiplies(m, a, first_shift - 1)
    prove @times_x(a <<% (first_shift - 1)) == @modulus ^ (a <<% first_shift)
    fields.x_to_small(m, 1)
    fields.x_to_small(m, first_shift)
    polynomials.shifts_add(m, a, first_shift - 1, 1)
    fields.no_zero_divisors(m, a, x_to(m, first_shift))
  }

  proof vectors.first_bits_by_mask(@modulus ^ (a <<% first_shift), m)
  var u = Remainder.new(@modulus ^ (a <<% first_shift), u64(1) << first_shift)
  var v = Remainder.new(a, 1)
  proof vectors.bits_of_unit(first_shift, first_shift + 1)
  proof vectors.bits_of_unit(0, m - u.degree + 1)
  while u.degree > 0 {
    decreases u.degree + v.degree
    invariant u.is_multiple(m, a) and v.is_multiple(m, a) and v.degree > 0 and are_balanced(m, u, v)

    proof if u.degree < v.degree { euclid_step(m, a, v, u) } else { euclid_step(m, a, u, v) }

    // Either is as likely as the other to be the higher, so this is written to need no branch.
    is_lower = u.degree < v.degree
    high_factor = if is_lower { v.factor } else { u.factor }
    (high, low) = (max(u.degree, v.degree), min(u.degree, v.degree))
    sum = u.tail ^ v.tail
    v = Remainder {
      degree: low,
      tail: if is_lower { u.tail } else { v.tail },
      factor: if is_lower { u.factor } else { v.factor },
    }

    u = Remainder.below(high, sum, high_factor ^ (v.factor <<% (high - low)))
    proof vectors.fits_more(v.factor, m - high + 1, m - u.degree + 1)
    proof vectors.bits_of_first_bits(v.factor, m - high + 1)
  }

  proof vectors.fits_more(u.factor, m - v.degree + 1, m)
  u.factor
}

// A polynomial whose terms after the first are at the top of `tail`. Two of those are always lined
// up, so their leading terms cancel without a shift.
data Remainder { degree: Exponent, tail: u64, factor: u64 }

inline fn Remainder.new(polynomial: u64, factor: u64) -> Remainder {
  Remainder.below(64, polynomial, factor)
}

// The top bit of `terms` is the one just below x^`degree`.
inline fn Remainder.below(degree: Size, terms: u64, factor: u64) -> Remainder {
  proved require 1 <= degree <= 64 and terms != 0 and (degree == 64 or terms <<% degree == 0)
  claim result.degree == degree - 1 - terms.leading_zeros() and result.factor == factor
  claim result.tail <<% result.degree == 0 and result.polynomial() == terms >> (64 - degree)

  zeros = terms.leading_zeros()
  Remainder { degree: degree - 1 - zeros, tail: terms <<% 1 <<% zeros, factor }
}

// Returns the remainder of a product of two elements, given as its high and low words.
pub inline fn Field.reduce<bits>(self, high: u64, low: u64) -> u64 {
  claim if @suits(bits) and is_reducible(@degree, high, low) {
    result == wide_residue(@degree, high, low)
  }

  if bits == 64 { return reduce64(high, low) }

  (a, b, c) = @terms
  top = @degree - 1
  excess = if bits == 32 { low >> top >> 1 } else { (high <<% (63 - top)) | (low >> top >> 1) }
  quotient = excess ^ (excess >> @gaps.0) ^ (excess >> @gaps.1) ^ (excess >> @gaps.2)
  proof if @suits(bits) and is_reducible(@degree, high, low) {
    prove 1 <= c <= b <= a < @degree
    prove excess == excess_of(@degree, high, low)
    reduction_works(@degree, a, b, c, high, low, quotient)
    vectors.first_bits_by_mask(
      low ^ quotient ^ (quotient <<% a) ^ (quotient <<% b) ^ (quotient <<% c),
      @degree,
    )
  }

  (low ^ quotient ^ (quotient <<% a) ^ (quotient <<% b) ^ (quotient <<% c)) & @mask
}

// The same for the degree 64, where x^64 is x^4 + x^3 + x + 1, or (x + 1) * (x^3 + 1).
pub inline fn reduce64(high: u64, low: u64) -> u64 {
  claim result == wide_residue(64, high, low)

  quotient = high ^ (high >> 60) ^ (high >> 61) ^ (high >> 63)
  proof reduction_works(64, 4, 3, 1, high, low, quotient)
  partial = quotient ^ (quotient <<% 1)
  low ^ partial ^ (partial <<% 3)
}

const comb: u64 = 0x1111_1111_1111_1111

// Deals the low 32 bits of a word into four, each of which keeps every fourth bit.
inline fn deal(a: u64) -> (u64, u64, u64, u64) {
  (a & 0x1111_1111, a & 0x2222_2222, a & 0x4444_4444, a & 0x8888_8888)
}

// Multiplies the low 32 bits of two polynomials with integer products. Each factor keeps only every
// fourth bit, so a sum of up to eight bits has room for its carries, which are then masked away.
inline fn short_product(a: u64, b: u64) -> u64 {
  claim result == carryless(a & 0xffff_ffff, b & 0xffff_ffff)

  (a0, a1, a2, a3) = deal(a)
  (b0, b1, b2, b3) = deal(b)
  proof combs_multiply_words(a, b)
  sum0 = (a0 * b0) ^ (a1 * b3) ^ (a2 * b2) ^ (a3 * b1)
  sum1 = (a0 * b1) ^ (a1 * b0) ^ (a2 * b3) ^ (a3 * b2)
  sum2 = (a0 * b2) ^ (a1 * b1) ^ (a2 * b0) ^ (a3 * b3)
  sum3 = (a0 * b3) ^ (a1 * b2) ^ (a2 * b1) ^ (a3 * b0)
  prove woven(sum0, sum1, sum2, sum3) == carryless(a & 0xffff_ffff, b & 0xffff_ffff)
  (sum0 & comb) | (sum1 & (comb << 1)) | (sum2 & (comb << 2)) | (sum3 & (comb << 3))
}

// The same for a square, in which the cross terms cancel.
inline fn short_square(a: u64) -> u64 {
  claim result == carryless(a & 0xffff_ffff, a & 0xffff_ffff)

  prove short_product(a, a) == carryless(a & 0xffff_ffff, a & 0xffff_ffff)
  (a0, a1, a2, a3) = deal(a)
  (((a0 * a0) ^ (a2 * a2)) & comb) | (((a1 * a1) ^ (a3 * a3)) & (comb << 2))
}
