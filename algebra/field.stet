// Arithmetic in GF(2^m), for any m from 3 to 64.
//
// An element is a polynomial in x, held in one word, where bit i is the coefficient of x^i. Adding
// two elements is `^`.
//
// The functions that have a size parameter `bits` use no table and no branch, so a loop over Lanes
// that calls them becomes vector code. `bits` is 32 for a degree up to 32, 64 for the degree 64,
// whose modulus is then a constant, and 63 for any degree at all.

import ../theory/ring { Degree, moduli }
import ./linear { LinearMap }

// Fields up to this size multiply by logarithms, whose tables take 4 bytes for each element.
pub const max_tabled_degree = 16

pub type Exponent = Int where 0 <= it < 64

pub type Field {
  pub readonly degree: Degree,
  // The modulus is x^m + x^a + x^b + x^c + 1, for these (a, b, c). In a trinomial they're all
  // equal.
  terms: (Exponent, Exponent, Exponent),
  // How far each of those is below x^m.
  gaps: (Exponent, Exponent, Exponent),
  // The bits that an element may have.
  pub readonly mask: u64,
  // The modulus, without its top term if that's x^64.
  modulus: u64,
  // These are empty unless the field is small. powers[i] is x^i, up to the order, where it's 1
  // again.
  logarithms: List<u16> = [],
  powers: List<u16> = [],
}

pub fn Field.new(degree: Degree) -> Field {
  claim result.degree == degree

  middle = moduli[degree - 3] ^ 1
  a = middle.bit_width() - 1
  c = middle.trailing_zeros()
  b = (middle ^ (u64(1) << a) ^ (u64(1) << c)).trailing_zeros()
  mask = u64.max_value() >> (64 - degree)
  var field = Field {
    degree,
    terms: (a, b, c),
    gaps: (degree - a, degree - b, degree - c),
    mask,
    modulus: (mask +% 1) | middle | 1,
  }

  if degree <= max_tabled_degree { field.fill_tables() }
  field
}

fn Field.fill_tables(edit self) {
  require @degree <= max_tabled_degree

  order = @order()
  @logarithms = List.filled(order + 1, u16(0))
  @powers = List.filled(order + 1, u16(1))
  var power: u64 = 1
  for i in 0..order {
    @logarithms[Int(power)] = u16(i)
    @powers[i] = u16(power)
    power = @times_x(power)
  }
}

// This and the next five are only for a field with tables. The order is the number of elements that
// aren't 0, and logarithms are the same if they differ by that.
pub inline fn Field.order(self) -> Int { Int(u16(@mask)) }

pub inline fn Field.log(self, a: u64) -> Int {
  require a != 0

  @logarithms[Int(a)]
}

pub inline fn Field.power(self, log: Int) -> u64 { @powers[@wrap(log)] }

// Brings a logarithm into the range from 1 to the order. The order is 2^m - 1, so this is like
// casting out nines. It works from above -4 times the order to 2^m - 4 times it.
pub inline fn Field.wrap(self, log: Int) -> Int {
  positive = log + 4 * @order()
  near = (positive & @order()) + (positive >> @degree)
  (near & @order()) + (near >> @degree)
}

// Returns the logarithm of a square root. Both are from 1 to the order.
pub inline fn Field.halve(self, log: Int) -> Int { (log + (log & 1) * @order()) >> 1 }

// This is Zech's logarithm. The argument has to be from 1 to below the order.
pub inline fn Field.log_of_one_plus(self, log: Int) -> Int { @log(@powers[log] ^ 1) }

pub inline fn Field.times_x(self, a: u64) -> u64 {
  (a <<% 1) ^ (@modulus & (u64(0) -% (a >> (@degree - 1))))
}

pub inline fn Field.multiply(self, a: u64, b: u64) -> u64 {
  if @degree > max_tabled_degree { return @multiply_wide(a, b) }
  if a == 0 or b == 0 { return 0 }
  sum = @log(a) + @log(b)
  @powers[if sum > @order() { sum - @order() } else { sum }]
}

fn Field.multiply_wide(self, a: u64, b: u64) -> u64 {
  if @degree <= 32 { @product<32>(a, b) } else { @product<63>(a, b) }
}

pub inline fn Field.square(self, a: u64) -> u64 {
  if @degree <= max_tabled_degree { @multiply(a, a) } else { @squared<63>(a) }
}

// Returns 1, a, a^2 and so on.
pub fn Field.powers_of(self, a: u64, count: Size) -> List<u64> {
  var powers = List.filled(count, u64(1))
  for i in 1..count { powers[i] = @multiply(powers[i - 1], a) }
  powers
}

// Returns a^(2^times).
pub fn Field.square_often(self, a: u64, times: Size) -> u64 {
  var power = a
  for _ in 0..times { power = @square(power) }
  power
}

// The same as a map. `degree` squarings bring an element back, so one fewer is its square root.
pub fn Field.squaring_map(self, times: Size) -> LinearMap {
  images = @powers_of(@square_often(2, times), @degree)
  LinearMap.new(@degree, bit => images[bit.trailing_zeros()])
}

pub inline fn Field.product<bits>(self, a: u64, b: u64) -> u64 {
  low = short_product(a, b)
  if bits == 32 { return @reduce<bits>(0, low) }

  // Karatsuba's method makes the product from three of half the size.
  high = short_product(a >> 32, b >> 32)
  middle = short_product(a ^ (a >> 32), b ^ (b >> 32)) ^ high ^ low
  @reduce<bits>(high ^ (middle >> 32), low ^ (middle <<% 32))
}

pub inline fn Field.squared<bits>(self, a: u64) -> u64 {
  @reduce<bits>(if bits == 32 { 0 } else { short_square(a >> 32) }, short_square(a))
}

// Returns a * x^shift, if the shift is below the degree.
pub inline fn Field.shifted<bits>(self, a: u64, shift: Exponent) -> u64 {
  @reduce<bits>(a >> (63 - shift) >> 1, a <<% shift)
}

pub fn Field.inverse(self, a: u64) -> u64 {
  require 0 < a <= @mask

  if @degree <= max_tabled_degree { return @powers[@order() - @log(a)] }
  if a == 1 { return 1 }

  // This is the extended Euclidean algorithm, in which each of u and v is always `a` times its
  // factor. The modulus may not fit in a word, but the first step cancels its top term.
  first_shift = @degree + 1 - a.bit_width()
  var u = Remainder.new(@modulus ^ (a <<% first_shift), u64(1) << first_shift)
  var v = Remainder.new(a, 1)
  while u.degree > 0 {
    decreases u.degree + v.degree

    // Either is as likely as the other to be the higher, so this is written to need no branch.
    is_lower = u.degree < v.degree
    high_factor = if is_lower { v.factor } else { u.factor }
    (high, low) = (max(u.degree, v.degree), min(u.degree, v.degree))
    sum = u.tail ^ v.tail
    v = Remainder {
      degree: low,
      tail: if is_lower { u.tail } else { v.tail },
      factor: if is_lower { u.factor } else { v.factor },
    }

    u = Remainder.below(high, sum, high_factor ^ (v.factor <<% (high - low)))
  }

  u.factor
}

// A polynomial whose terms after the first are at the top of `tail`. Two of those are always lined
// up, so their leading terms cancel without a shift.
data Remainder { degree: Exponent, tail: u64, factor: u64 }

inline fn Remainder.new(polynomial: u64, factor: u64) -> Remainder {
  Remainder.below(64, polynomial, factor)
}

// The top bit of `terms` is the one just below x^`degree`.
inline fn Remainder.below(degree: Size, terms: u64, factor: u64) -> Remainder {
  zeros = terms.leading_zeros()
  Remainder { degree: degree - 1 - zeros, tail: terms <<% 1 <<% zeros, factor }
}

// Returns the remainder of a product of two elements, given as its high and low words.
pub inline fn Field.reduce<bits>(self, high: u64, low: u64) -> u64 {
  if bits == 64 { return reduce64(high, low) }

  (a, b, c) = @terms
  top = @degree - 1
  excess = if bits == 32 { low >> top >> 1 } else { (high <<% (63 - top)) | (low >> top >> 1) }
  quotient = excess ^ (excess >> @gaps.0) ^ (excess >> @gaps.1) ^ (excess >> @gaps.2)
  (low ^ quotient ^ (quotient <<% a) ^ (quotient <<% b) ^ (quotient <<% c)) & @mask
}

// The same for the degree 64, where x^64 is x^4 + x^3 + x + 1, or (x + 1) * (x^3 + 1).
pub inline fn reduce64(high: u64, low: u64) -> u64 {
  quotient = high ^ (high >> 60) ^ (high >> 61) ^ (high >> 63)
  partial = quotient ^ (quotient <<% 1)
  low ^ partial ^ (partial <<% 3)
}

const comb: u64 = 0x1111_1111_1111_1111

// Deals the low 32 bits of a word into four, each of which keeps every fourth bit.
inline fn deal(a: u64) -> (u64, u64, u64, u64) {
  (a & 0x1111_1111, a & 0x2222_2222, a & 0x4444_4444, a & 0x8888_8888)
}

// Multiplies the low 32 bits of two polynomials with integer products. Each factor keeps only every
// fourth bit, so a sum of up to eight bits has room for its carries, which are then masked away.
inline fn short_product(a: u64, b: u64) -> u64 {
  (a0, a1, a2, a3) = deal(a)
  (b0, b1, b2, b3) = deal(b)
  sum0 = (a0 * b0) ^ (a1 * b3) ^ (a2 * b2) ^ (a3 * b1)
  sum1 = (a0 * b1) ^ (a1 * b0) ^ (a2 * b3) ^ (a3 * b2)
  sum2 = (a0 * b2) ^ (a1 * b1) ^ (a2 * b0) ^ (a3 * b3)
  sum3 = (a0 * b3) ^ (a1 * b2) ^ (a2 * b1) ^ (a3 * b0)
  (sum0 & comb) | (sum1 & (comb << 1)) | (sum2 & (comb << 2)) | (sum3 & (comb << 3))
}

// The same for a square, in which the cross terms cancel.
inline fn short_square(a: u64) -> u64 {
  (a0, a1, a2, a3) = deal(a)
  (((a0 * a0) ^ (a2 * a2)) & comb) | (((a1 * a1) ^ (a3 * a3)) & (comb << 2))
}
