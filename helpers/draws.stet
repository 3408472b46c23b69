// Draws random wires and damage, for the tests.

import crosswire { Code, Wires }
import random { Rng }
import ./plain

// A sum of random outer products, so its rank is at most `rank`. Some factors are single bits, as a
// broken wire's are, since those make the zeros that a decoder can trip on.
pub fn any_error(degree: Int, length: Int, rank: Int, edit rng: Rng) -> List<u64> {
  var locators = List<u64>(), values = List<u64>()
  for _ in 0..rank {
    locators.push(any_factor(length, edit rng))
    values.push(any_factor(degree, edit rng))
  }

  plain.sum_of_products(length, locators, values)
}

fn any_factor(bits: Int, edit rng: Rng) -> u64 {
  if rng.chance(0.3) { u64(1) << rng.below(bits) } else { plain.low_bits(rng.next(), bits) }
}

// Chooses `count` different wires. Sets of only rows and of only columns are common.
pub fn any_wires(rows: Int, columns: Int, count: Int, edit rng: Rng) -> Wires {
  row_count = rng.between(max(0, count - columns), min(count, rows))
  Wires {
    rows: any_mask(rows, row_count, edit rng),
    columns: any_mask(columns, count - row_count, edit rng),
  }
}

fn any_mask(width: Int, count: Int, edit rng: Rng) -> u64 {
  var mask: u64 = 0
  for bit in rng.sample(List.filled_by(width, i => i), count) { mask |= u64(1) << bit }
  mask
}

// Random bits on these wires, though some of the wires are left sound.
pub fn noise_on(wires: Wires, rows: Int, columns: Int, edit rng: Rng) -> List<u64> {
  noisy_rows = wires.rows & (rng.next() | rng.next())
  noisy_columns = wires.columns & (rng.next() | rng.next())
  List.filled_by(rows, row => {
    noise = plain.low_bits(rng.next(), columns)
    if plain.bit(noisy_rows, row) { noise } else { noise & noisy_columns }
  })
}

pub fn any_data(code: Code, edit rng: Rng) -> List<u64> {
  List.filled_by(code.data_rows, _ => plain.low_bits(rng.next(), code.data_columns))
}

pub fn encoded(code: Code, data: [u64]) -> List<u64> {
  var grid = List.filled(code.rows, u64.max_value())
  code.encode(data, edit grid)
  grid
}

// Breaks `count` wires, which may repeat. Each is stuck at 0 or 1, inverted, noisy or wrong in one
// bit.
pub fn damaged(code: Code, grid: [u64], count: Int, edit rng: Rng) -> List<u64> {
  var broken = copy grid
  for _ in 0..count {
    is_row = rng.chance(0.5)
    (wire, length) = if is_row {
      (rng.below(code.rows), code.columns)
    } else {
      (rng.below(code.columns), code.rows)
    }

    (fault, spot) = (rng.below(5), rng.below(length))
    for at in 0..length {
      (row, column) = if is_row { (wire, at) } else { (at, wire) }
      is_set = plain.bit(broken[row], column)
      flips = [is_set, not is_set, true, rng.chance(0.5), at == spot]
      if flips[fault] { broken[row] ^= u64(1) << column }
    }
  }

  broken
}

pub type AnySide = Int where 3 <= it <= 64
