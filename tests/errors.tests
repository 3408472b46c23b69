// Errors of low rank and their syndromes, worked out a bit at a time.

import random { Rng }
import ../grid/wires { Wires }
import ./plain

// A sum of random outer products, so its rank is at most `rank`. Some factors are single bits, as a
// broken wire's are, since those make the zeros that a decoder can trip on.
pub fn any_error(degree: Int, length: Int, rank: Int, edit rng: Rng) -> List<u64> {
  var locators = List<u64>(), values = List<u64>()
  for _ in 0..rank {
    locators.push(any_factor(length, edit rng))
    values.push(any_factor(degree, edit rng))
  }

  sum_of_products(length, locators, values)
}

fn any_factor(bits: Int, edit rng: Rng) -> u64 {
  if rng.chance(0.3) { u64(1) << rng.below(bits) } else { plain.low_bits(rng.next(), bits) }
}

// Adds values[l] to each symbol i for which locators[l] has bit i.
pub fn sum_of_products(length: Int, locators: [u64], values: [u64]) -> List<u64> {
  var error = List.filled(length, u64(0))
  for l, value in values {
    for i in 0..length {
      if plain.bit(locators[l], i) { error[i] ^= value }
    }
  }

  error
}

// It has two items for each unit of strength, and then zeros.
pub fn plain_syndrome(degree: Int, strength: Int, word: [u64]) -> [u64; 8] {
  var syndrome = [u64(0); 8]
  locators = List.filled_by(word.size, i => u64(1) << i)
  syndrome[..2 * strength].copy_from(plain.moore_sums(degree, locators, word, 2 * strength))
  syndrome
}

// Chooses `count` different wires. Sets of only rows and of only columns are common.
pub fn any_wires(rows: Int, columns: Int, count: Int, edit rng: Rng) -> Wires {
  row_count = rng.between(max(0, count - columns), min(count, rows))
  Wires {
    rows: any_mask(rows, row_count, edit rng),
    columns: any_mask(columns, count - row_count, edit rng),
  }
}

fn any_mask(width: Int, count: Int, edit rng: Rng) -> u64 {
  var mask: u64 = 0
  for bit in rng.sample(List.filled_by(width, i => i), count) { mask |= u64(1) << bit }
  mask
}

// Random bits on these wires, though some of the wires are left sound.
pub fn noise_on(wires: Wires, rows: Int, columns: Int, edit rng: Rng) -> List<u64> {
  noisy_rows = wires.rows & (rng.next() | rng.next())
  noisy_columns = wires.columns & (rng.next() | rng.next())
  List.filled_by(rows, row => {
    noise = plain.low_bits(rng.next(), columns)
    if plain.bit(noisy_rows, row) { noise } else { noise & noisy_columns }
  })
}
