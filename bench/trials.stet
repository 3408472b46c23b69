// Random data and faults, for the measurements beside this file.

import crosswire { Code, Wires }
import random { Rng }

pub fn random_data(code: Code, edit rng: Rng) -> List<u64> {
  List.filled_by(code.data_rows, _ => rng.next() >> (64 - code.data_columns))
}

// Adds random wires to a set until it has `count`.
pub fn grown(code: Code, take wires: Wires, count: Int, edit rng: Rng) -> Wires {
  while wires.count() < count {
    wire = rng.below(code.rows + code.columns)
    wires = if wire < code.rows {
      wires.with_row(wire)
    } else {
      wires.with_column(wire - code.rows)
    }
  }

  wires
}

// Sets the bits of the `stuck` wires that are also `on`, and clears those of the rest. Where two
// cross, the row wins.
pub fn stick(code: Code, edit grid: [u64], stuck: Wires, on: Wires) {
  for row in 0..code.rows {
    grid[row] = (grid[row] & ~stuck.columns) | (on.columns & stuck.columns)
    if stuck.has_row(row) {
      grid[row] = if on.has_row(row) { u64.max_value() >> (64 - code.columns) } else { 0 }
    }
  }
}
