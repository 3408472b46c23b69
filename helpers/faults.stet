// The ways in which the tests and the benchmarks damage a grid.

import crosswire { Code, Wires }
import random { Rng }
import ./draws { any_wires }
import ./plain

// Which of a broken wire's bits are flipped.
//
// - `inverted`: all of them.
// - `noisy`: each has one chance in two.
// - `sparse`: each has one chance in eight.
// - `flaky`: like `noisy`, but one wire in four is left sound.
// - `one_bit`: just one.
pub type Fault = inverted | noisy | sparse | flaky | one_bit

// Chooses the bits that are wrong in one read of a grid of this size.
pub fn wrong_bits(rows: Int, columns: Int, wires: Wires, fault: Fault, edit rng: Rng) -> List<u64> {
  if fault is :one_bit { return one_bit_of_each(rows, columns, wires, edit rng) }

  var broken = wires
  if fault is :flaky {
    broken.rows &= rng.next() | rng.next()
    broken.columns &= rng.next() | rng.next()
  }

  List.filled_by(rows, row => {
    var flips = if fault is :inverted { u64.max_value() } else { rng.next() }
    if fault is :sparse { flips &= rng.next() & rng.next() }
    plain.low_bits(if broken.has_row(row) { flips } else { flips & broken.columns }, columns)
  })
}

fn one_bit_of_each(rows: Int, columns: Int, wires: Wires, edit rng: Rng) -> List<u64> {
  var bits = List.filled_by(rows, row => {
    if wires.has_row(row) { u64(1) << rng.below(columns) } else { 0 }
  })

  for column in 0..columns {
    if wires.has_column(column) { bits[rng.below(rows)] |= u64(1) << column }
  }

  bits
}

pub fn damaged(code: Code, grid: [u64], wires: Wires, fault: Fault, edit rng: Rng) -> List<u64> {
  plain.xor(grid, wrong_bits(code.rows, code.columns, wires, fault, edit rng))
}

// Sets the bits of the wires that are also `on`, and clears those of the rest. Where two cross, the
// row wins. Unlike a Fault, this spoils only the bits that differ, so it depends on the data.
pub fn stuck(code: Code, grid: [u64], wires: Wires, on: Wires) -> List<u64> {
  List.filled_by(code.rows, row => {
    if not wires.has_row(row) {
      return (grid[row] & ~wires.columns) | (on.columns & wires.columns)
    }

    if on.has_row(row) { plain.low_bits(u64.max_value(), code.columns) } else { 0 }
  })
}

// Breaks `count` wires one after another, which may repeat. Each is stuck on or off, inverted,
// noisy or wrong in one bit.
pub fn worn(code: Code, take grid: List<u64>, count: Int, edit rng: Rng) -> List<u64> {
  for _ in 0..count {
    wire = any_wires(code.rows, code.columns, 1, edit rng, :any_share)
    grid = match rng.below(5) {
      0 => stuck(code, grid, wire, on: wire)
      1 => stuck(code, grid, wire, on: Wires {})
      2 => damaged(code, grid, wire, :inverted, edit rng)
      3 => damaged(code, grid, wire, :noisy, edit rng)
      else => damaged(code, grid, wire, :one_bit, edit rng)
    }
  }

  grid
}

pub type Direction = left | right | up | down

// Moves every bit by one place. A rotation brings those that fall off one edge in at the other.
pub fn slipped(
  code: Code,
  grid: [u64],
  direction: Direction = :left,
  is_rotation: Bool = false,
) -> List<u64> {
  match direction {
    :left | :right => grid.map(row => moved(row, code.columns, direction is :left, is_rotation))
    :up | :down => {
      columns = plain.transposed(grid, code.columns)
        .map(column => moved(column, code.rows, direction is :down, is_rotation))
      plain.transposed(columns, code.rows)
    }
  }
}

fn moved(word: u64, size: Int, is_upward: Bool, is_rotation: Bool) -> u64 {
  (kept, lost) = if is_upward {
    (word <<% 1, word >> (size - 1))
  } else {
    (word >> 1, word <<% (size - 1))
  }

  plain.low_bits(if is_rotation { kept | lost } else { kept }, size)
}
