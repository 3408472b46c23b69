// What the claims mean by arithmetic in GF(2^m), and the laws that make it a commutative ring.
//
// An element is a polynomial in x, held in one word, where bit i is the coefficient of x^i. Adding
// two elements is `^`. A product ignores its factors' bits from m up, so the laws hold for any
// words.

import ./vectors { first_bits, fits, unit }

pub type Degree = Int where 3 <= it <= 64

// The modulus of each degree m, from 3 up, without its term x^m. Each is primitive, and has three
// or five terms, of which the second is at most x^(m/2), as `Field.reduce` needs. Stored grids
// depend on these, so they can never change.
pub const moduli: [u64; 62] = [
  0x3, 0x3, 0x5, 0x3, 0x3, 0x1d, 0x11, 0x9, 0x5, 0x53, 0x1b, 0x2b,
  0x3, 0x2d, 0x9, 0x81, 0x27, 0x9, 0x5, 0x3, 0x21, 0x1b, 0x9, 0x47,
  0x27, 0x9, 0x5, 0x53, 0x9, 0xc5, 0x2001, 0x119, 0x5, 0x801, 0x53, 0x63,
  0x11, 0x39, 0x9, 0x99, 0x59, 0x65, 0x1b, 0x1c1, 0x21, 0x291, 0x201, 0x1d,
  0x4b, 0x9, 0x47, 0x149, 0x1000001, 0x95, 0x81, 0x80001, 0x95, 0x3, 0x27, 0x69,
  0x3, 0x1b,
]

pub spec fn times_x(m: Degree, a: u64) -> u64 {
  opaque

  claim fits(result, m)

  first_bits((a <<% 1) ^ if has_bit(a, m - 1) { moduli[m - 3] } else { 0 }, m)
}

// The element `a` times any polynomial `b`, by Horner's rule.
pub spec fn horner(m: Degree, a: u64, b: u64) -> u64 {
  decreases b

  if b == 0 { return 0 }
  times_x(m, horner(m, a, b >> 1)) ^ if b & 1 == 1 { a } else { 0 }
}

pub spec fn times(m: Degree, a: u64, b: u64) -> u64 {
  opaque

  claim fits(result, m)

  horner_fits(m, first_bits(a, m), first_bits(b, m))
  horner(m, first_bits(a, m), first_bits(b, m))
}

pub spec fn square(m: Degree, a: u64) -> u64 { times(m, a, a) }

// a^(2^count)
pub spec fn raised(m: Degree, a: u64, count: Int) -> u64 {
  claim fits(result, m)

  if count <= 0 { first_bits(a, m) } else { square(m, raised(m, a, count - 1)) }
}

pub spec fn power(m: Degree, a: u64, exponent: Int) -> u64 {
  claim fits(result, m)

  if exponent <= 0 { 1 } else { times(m, power(m, a, exponent - 1), a) }
}

// After the step `prove by_reordering(m)`, the prover reorders factors by itself. That would swamp
// a proof that has many products, so it's only done on request.
pub spec fn by_reordering(m: Degree) -> Bool {
  opaque

  claim result

  m <= 64
}

pub proof fn times_x_adds(m: Degree, a: u64, b: u64) {
  claim times_x(m, a ^ b) == times_x(m, a) ^ times_x(m, b)
  claim times_x(m, 0) == 0
}

pub proof fn horner_fits(m: Degree, a: u64, b: u64) {
  require fits(a, m)
  claim fits(horner(m, a, b), m)
}

pub proof fn horner_adds(m: Degree, a: u64, b: u64, c: u64) {
  claim horner(m, a, b ^ c) == horner(m, a, b) ^ horner(m, a, c)
  decreases b

  if b != 0 {
    horner_adds(m, a, b >> 1, c >> 1)
    times_x_adds(m, horner(m, a, b >> 1), horner(m, a, c >> 1))
    prove (b ^ c) >> 1 == (b >> 1) ^ (c >> 1)
    horner_step(m, a, b)
    horner_step(m, a, c)
    horner_step(m, a, b ^ c)
    prove times_x(m, horner(m, a, (b ^ c) >> 1))
      == times_x(m, horner(m, a, b >> 1)) ^ times_x(m, horner(m, a, c >> 1))
  }
}

pub proof fn horner_step(m: Degree, a: u64, b: u64) {
  claim horner(m, a, b) == times_x(m, horner(m, a, b >> 1)) ^ if b & 1 == 1 { a } else { 0 }
}

proof fn horner_adds_elements(m: Degree, a: u64, b: u64, c: u64) {
  claim horner(m, a ^ b, c) == horner(m, a, c) ^ horner(m, b, c)
  decreases c

  if c != 0 {
    horner_adds_elements(m, a, b, c >> 1)
    times_x_adds(m, horner(m, a, c >> 1), horner(m, b, c >> 1))
  }
}

proof fn horner_shifts(m: Degree, a: u64, b: u64) {
  claim horner(m, times_x(m, a), b) == times_x(m, horner(m, a, b))
  decreases b

  times_x_adds(m, times_x(m, horner(m, a, b >> 1)), a)
  if b != 0 { horner_shifts(m, a, b >> 1) }
}

pub proof fn horner_of_one(m: Degree, b: u64) {
  require fits(b, m)
  claim horner(m, 1, b) == b
  decreases b

  if b != 0 {
    horner_of_one(m, b >> 1)
    prove times_x(m, b >> 1) == b & ~u64(1)
  }
}

proof fn horner_associates(m: Degree, a: u64, b: u64, c: u64) {
  claim horner(m, horner(m, a, b), c) == horner(m, horner(m, a, c), b)
  decreases b

  horner_adds_elements(m, 0, 0, c)
  if b != 0 {
    horner_associates(m, a, b >> 1, c)
    horner_adds_elements(m, times_x(m, horner(m, a, b >> 1)), a, c)
    horner_shifts(m, horner(m, a, b >> 1), c)
  }
}

pub proof fn commutes(m: Degree, a: u64, b: u64) {
  about by_reordering(m), times(m, a, b)
  claim times(m, a, b) == times(m, b, a)

  horner_of_one(m, first_bits(a, m))
  horner_associates(m, 1, first_bits(a, m), first_bits(b, m))
}

pub proof fn swaps(m: Degree, a: u64, b: u64, c: u64) {
  claim times(m, times(m, a, b), c) == times(m, times(m, a, c), b)

  horner_associates(m, first_bits(a, m), first_bits(b, m), first_bits(c, m))
}

pub proof fn associates(m: Degree, a: u64, b: u64, c: u64) {
  about by_reordering(m), times(m, times(m, a, b), c)
  claim times(m, times(m, a, b), c) == times(m, a, times(m, b, c))

  commutes(m, a, b)
  swaps(m, b, a, c)
  commutes(m, a, times(m, b, c))
}

pub proof fn distributes(m: Degree, a: u64, b: u64, c: u64) {
  claim times(m, a, b ^ c) == times(m, a, b) ^ times(m, a, c)
  claim times(m, b ^ c, a) == times(m, b, a) ^ times(m, c, a)

  horner_adds(m, first_bits(a, m), first_bits(b, m), first_bits(c, m))
  horner_adds_elements(m, first_bits(b, m), first_bits(c, m), first_bits(a, m))
}

pub proof fn distributes_over_four(m: Degree, factor: u64, a: u64, b: u64, c: u64, d: u64) {
  claim times(m, factor, a ^ b ^ c ^ d)
    == times(m, factor, a) ^ times(m, factor, b) ^ times(m, factor, c) ^ times(m, factor, d)
  claim times(m, a ^ b ^ c ^ d, factor)
    == times(m, a, factor) ^ times(m, b, factor) ^ times(m, c, factor) ^ times(m, d, factor)

  distributes(m, factor, a, b)
  distributes(m, factor, a ^ b, c)
  distributes(m, factor, a ^ b ^ c, d)
}

pub proof fn times_zero(m: Degree, a: u64, b: u64) {
  about times(m, a, b)
  claim if a == 0 or b == 0 { times(m, a, b) == 0 }

  commutes(m, a, b)
}

pub proof fn times_one(m: Degree, a: u64) {
  claim times(m, a, 1) == first_bits(a, m) and times(m, 1, a) == first_bits(a, m)

  prove first_bits(1, m) == 1

  horner_of_one(m, first_bits(a, m))
}

pub proof fn x_is_two(m: Degree, a: u64) {
  require fits(a, m)
  claim times_x(m, a) == times(m, a, 2)

  prove first_bits(2, m) == 2

  unfold horner(m, a, 2) 3
}

pub proof fn ignores_high_bits(m: Degree, a: u64, b: u64) {
  claim times(m, first_bits(a, m), b) == times(m, a, b)
  claim times(m, b, first_bits(a, m)) == times(m, b, a)
}

pub proof fn regroups(m: Degree, a: u64, b: u64, c: u64, d: u64) {
  claim times(m, times(m, a, b), times(m, c, d)) == times(m, times(m, a, c), times(m, b, d))

  prove by_reordering(m)
}

pub proof fn square_adds(m: Degree, a: u64, b: u64) {
  claim square(m, a ^ b) == square(m, a) ^ square(m, b)

  distributes(m, a ^ b, a, b)
  distributes(m, a, a, b)
  distributes(m, b, a, b)

  // The two cross terms are equal, so they cancel.
  commutes(m, a, b)
}

pub proof fn raised_adds(m: Degree, a: u64, b: u64, count: Int) {
  claim raised(m, a ^ b, count) == raised(m, a, count) ^ raised(m, b, count)
  claim raised(m, 0, count) == 0

  if count > 0 {
    raised_adds(m, a, b, count - 1)
    square_adds(m, raised(m, a, count - 1), raised(m, b, count - 1))
  }
}

pub proof fn raised_multiplies(m: Degree, a: u64, b: u64, count: Int) {
  claim raised(m, times(m, a, b), count) == times(m, raised(m, a, count), raised(m, b, count))
  claim raised(m, 1, count) == 1

  if count > 0 {
    raised_multiplies(m, a, b, count - 1)
    (c, d) = (raised(m, a, count - 1), raised(m, b, count - 1))
    regroups(m, c, d, c, d)
  }
}

pub proof fn raised_twice(m: Degree, a: u64, first: Int, second: Int) {
  require first >= 0, second >= 0
  claim raised(m, raised(m, a, first), second) == raised(m, a, first + second)

  if second > 0 { raised_twice(m, a, first, second - 1) }
}

pub proof fn exponents_add(m: Degree, a: u64, i: Int, j: Int) {
  require i >= 0, j >= 0
  claim power(m, a, i + j) == times(m, power(m, a, i), power(m, a, j))

  if j > 0 {
    exponents_add(m, a, i, j - 1)
    associates(m, power(m, a, i), power(m, a, j - 1), a)
  } else {
    times_one(m, power(m, a, i))
  }
}

pub proof fn raised_power(m: Degree, a: u64, i: Int, count: Int) {
  claim raised(m, power(m, a, i), count) == power(m, raised(m, a, count), i)

  raised_multiplies(m, power(m, a, i - 1), a, count)
  if i > 0 { raised_power(m, a, i - 1, count) }
}

pub proof fn power_of_x(m: Degree, i: Int) {
  require 0 <= i < m
  claim power(m, 2, i) == unit(i)

  if i > 0 {
    power_of_x(m, i - 1)
    x_is_two(m, unit(i - 1))
    prove times_x(m, unit(i - 1)) == unit(i)
  }
}

pub proof fn ends_swap(m: Degree, a: u64, b: u64, c: u64) {
  claim times(m, times(m, a, b), c) == times(m, times(m, c, b), a)

  prove by_reordering(m)
}

pub proof fn fronts_swap(m: Degree, a: u64, b: u64, c: u64) {
  claim times(m, a, times(m, b, c)) == times(m, b, times(m, a, c))

  prove by_reordering(m)
}
