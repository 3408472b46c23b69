// Polynomials that are too long to be elements, as a product is before it's reduced.

import ./fields { x_to }
import ./ring { Degree, horner, times, times_x }
import ./vectors { first_bits, fits }

// The element that a polynomial of one word stands for.
pub spec fn residue(m: Degree, word: u64) -> u64 {
  opaque

  claim fits(result, m)
  claim if fits(word, m) { result == word }

  prove fits(1, m)

  ring.horner_fits(m, 1, word)
  if fits(word, m) { ring.horner_of_one(m, word) }
  horner(m, 1, word)
}

// The same for a polynomial of two words.
pub spec fn wide_residue(m: Degree, high: u64, low: u64) -> u64 {
  opaque

  claim if high == 0 { result == residue(m, low) }
  claim if low == 0 { result == times(m, residue(m, high), x_to(m, 64)) }

  prove residue(m, 0) == 0

  residue(m, low) ^ times(m, residue(m, high), x_to(m, 64))
}

// Whether it's short enough to be reduced in one step.
pub spec fn is_reducible(m: Degree, high: u64, low: u64) -> Bool {
  fits(high, 2 * m - 64) and fits(low, 2 * m)
}

// The low word of the product of two polynomials.
pub spec fn carryless(a: u64, b: u64) -> u64 {
  decreases b

  if b == 0 {
    0
  } else {
    (carryless(a, b >> 1) <<% 1) ^ if b & 1 == 1 { a } else { 0 }
  }
}

pub proof fn residues_add(m: Degree, a: u64, b: u64) {
  claim residue(m, a ^ b) == residue(m, a) ^ residue(m, b)

  ring.horner_adds(m, 1, a, b)
}

pub proof fn wide_residues_add(m: Degree, high: u64, low: u64, more_high: u64, more_low: u64) {
  claim wide_residue(m, high ^ more_high, low ^ more_low)
    == wide_residue(m, high, low) ^ wide_residue(m, more_high, more_low)
  claim if is_reducible(m, high, low) and is_reducible(m, more_high, more_low) {
    is_reducible(m, high ^ more_high, low ^ more_low)
  }

  residues_add(m, low, more_low)
  ring.distributes(m, x_to(m, 64), residue(m, high), residue(m, more_high))
  vectors.sums_regroup(
    residue(m, low),
    residue(m, more_low),
    times(m, residue(m, high), x_to(m, 64)),
    times(m, residue(m, more_high), x_to(m, 64)),
  )
}

pub proof fn residue_shifts(m: Degree, word: u64, shift: Int) {
  require 0 <= shift < 64, word <<% shift >> shift == word
  claim residue(m, word <<% shift) == times(m, residue(m, word), x_to(m, shift))

  if shift == 0 {
    ring.times_one(m, residue(m, word))
  } else {
    residue_shifts(m, word, shift - 1)
    before = word <<% (shift - 1)
    prove word <<% shift >> 1 == before and (word <<% shift) & 1 == 0
    ring.horner_step(m, 1, word <<% shift)
    prove residue(m, word <<% shift) == times_x(m, residue(m, before))
    ring.x_is_two(m, residue(m, before))
    fields.x_to_next(m, shift - 1)
    ring.associates(m, residue(m, word), x_to(m, shift - 1), 2)
  }
}

pub proof fn shifts_add(m: Degree, a: u64, i: Int, j: Int) {
  claim times(m, times(m, a, x_to(m, i)), x_to(m, j)) == times(m, a, x_to(m, i + j))

  fields.x_to_sum(m, i, j)
  ring.associates(m, a, x_to(m, i), x_to(m, j))
}

pub proof fn wide_residue_shifts(m: Degree, word: u64, shift: Int) {
  require 0 <= shift < 64
  claim wide_residue(m, word >> (63 - shift) >> 1, word <<% shift)
    == times(m, residue(m, word), x_to(m, shift))

  (high, low) = (word >> (63 - shift) >> 1, word <<% shift >> shift)
  prove low <<% shift == word <<% shift
  residue_shifts(m, low, shift)
  if shift > 0 {
    top = high <<% (64 - shift)
    prove word == low ^ top and top >> (64 - shift) == high
    residue_shifts(m, high, 64 - shift)
    shifts_add(m, residue(m, high), 64 - shift, shift)
    residues_add(m, low, top)
    ring.distributes(m, x_to(m, shift), residue(m, low), residue(m, top))
  }
}

pub proof fn shift_is_reducible(m: Degree, word: u64, shift: Int) {
  require 0 <= shift < m, fits(word, m)
  claim is_reducible(m, word >> (63 - shift) >> 1, word <<% shift)

  unfold first_bits(word, m)
}

proof fn carryless_step(a: u64, b: u64) {
  claim carryless(a, b) == (carryless(a, b >> 1) <<% 1) ^ if b & 1 == 1 { a } else { 0 }
}

pub proof fn carryless_adds_left(a: u64, b: u64, c: u64) {
  claim carryless(a ^ b, c) == carryless(a, c) ^ carryless(b, c)
  decreases c

  if c != 0 { carryless_adds_left(a, b, c >> 1) }
}

pub proof fn carryless_adds_right(a: u64, b: u64, c: u64) {
  claim carryless(a, b ^ c) == carryless(a, b) ^ carryless(a, c)
  decreases b

  if b != 0 {
    carryless_adds_right(a, b >> 1, c >> 1)
    prove (b ^ c) >> 1 == (b >> 1) ^ (c >> 1)
    carryless_step(a, b)
    carryless_step(a, c)
    carryless_step(a, b ^ c)
  }
}

pub proof fn carryless_shifts_left(a: u64, b: u64, shift: Int) {
  require 0 <= shift < 4
  claim carryless(a <<% shift, b) == carryless(a, b) <<% shift
  decreases b

  if b != 0 { carryless_shifts_left(a, b >> 1, shift) }
}

pub proof fn carryless_shifts_right(a: u64, b: u64, shift: Int) {
  require 0 <= shift < 4, b >> shift <<% shift == b
  claim carryless(a, b) == carryless(a, b >> shift) <<% shift
  decreases shift

  if shift > 0 {
    carryless_step(a, b)
    carryless_shifts_right(a, b >> 1, shift - 1)
    prove carryless(a, b >> 1) == carryless(a, b >> shift) <<% (shift - 1)
  }
}

pub proof fn carryless_fits(a: u64, b: u64, a_width: Int, b_width: Int) {
  require 0 <= a_width <= 32, 0 <= b_width <= 32, fits(a, a_width), fits(b, b_width)
  claim fits(carryless(a, b), a_width + b_width)
  decreases b

  if b != 0 {
    carryless_fits(a, b >> 1, a_width, b_width - 1)
    vectors.shifted_fits(carryless(a, b >> 1), a_width + b_width - 1, 1)
    vectors.fits_more(a, a_width, a_width + b_width)
    vectors.first_bits_add(carryless(a, b >> 1) <<% 1, a, a_width + b_width)
  }
}

pub proof fn residues_multiply(m: Degree, a: u64, b: u64) {
  require fits(a, 32), fits(b, 32)
  claim residue(m, carryless(a, b)) == times(m, residue(m, a), residue(m, b))
  decreases b

  prove residue(m, 0) == 0

  if b != 0 {
    residues_multiply(m, a, b >> 1)
    carryless_fits(a, b >> 1, 32, 31)
    before = carryless(a, b >> 1)
    residue_shifts(m, before, 1)
    residue_shifts(m, b >> 1, 1)
    ring.associates(m, residue(m, a), residue(m, b >> 1), x_to(m, 1))
    if b & 1 == 1 {
      prove b == (b >> 1 <<% 1) ^ 1 and fits(1, m)
      residues_add(m, before <<% 1, a)
      residues_add(m, b >> 1 <<% 1, 1)
      ring.distributes(m, residue(m, a), residue(m, b >> 1 <<% 1), 1)
      ring.times_one(m, residue(m, a))
    }
  }
}

pub proof fn shift_is_undone(m: Degree, a: u64, n: Int) {
  require fits(a, m)
  claim times(m, times(m, a, x_to(m, -n)), x_to(m, n)) == a

  fields.x_to_is_not_zero(m, n)
  fields.divides(m, a, x_to(m, n), x_to(m, -n))
}
