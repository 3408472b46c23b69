// Draws codes, data and wires, for the tests and the benchmarks. faults.stet does the damage.
//
// The published rates follow from the numbers that these draw, so test/rates.sh shows any
// change.

import crosswire { Code, Wires }
import random { Rng }
import ./plain

// The data and the grid of most worked cases, which are 8 by 8 at strength 2.
pub const sample_data: [u64; 4] = [0x12, 0x34, 0x56, 0x78]
pub const sample_grid: [u64; 8] = [0x12, 0x34, 0x56, 0x78, 0x64, 0xb6, 0x4a, 0xfe]

pub type AnySide = Int where 3 <= it <= 64

pub fn any_code(rows: Int, columns: Int, max_strength: Int, edit rng: Rng) -> Code {
  Code.new(rows, columns, rng.between(1, min((min(rows, columns) - 1) / 2, max_strength)))
}

// A switch panel's data is mostly zeros.
pub type Contents = random_bits | one_bit | no_bits

// Returns data for all but the last `spare_rows`, which a checksum can then take.
pub fn any_data(
  code: Code,
  edit rng: Rng,
  contents: Contents = :random_bits,
  spare_rows: Int = 0,
) -> List<u64> {
  var data = List.filled(code.data_rows, u64(0))
  size = code.data_rows - spare_rows
  match contents {
    :random_bits => for edit row in data { row = rng.next() >> (64 - code.data_columns) }
    :one_bit => if size > 0 {
      row = rng.below(size)
      data[row] = u64(1) << rng.below(code.data_columns)
    }
    :no_bits => {}
  }

  data.truncate(size)
  data
}

// The grid starts with every bit set, so that a test sees any that `encode` doesn't write.
pub fn encoded(code: Code, data: [u64]) -> List<u64> {
  var grid = List.filled(code.rows, u64.max_value())
  code.encode(data, edit grid)
  grid
}

// How a set of wires is shared between rows and columns. With `even`, each wire is as likely as any
// other, which suits a rate. With `any_share`, each number of rows is, so sets that are all of one
// kind are common, which suits a test.
pub type Mix = even | any_share | only_rows | only_columns

// Returns `count` different wires, which include any that are given.
pub fn any_wires(
  rows: Int,
  columns: Int,
  count: Int,
  edit rng: Rng,
  mix: Mix = :even,
  including: Wires = Wires {},
) -> Wires {
  // The rows are numbered first, and the columns come after them.
  match mix {
    :even => grown(including, count, rows, 0, rows + columns, edit rng)
    :only_rows => grown(including, count, rows, 0, rows, edit rng)
    :only_columns => grown(including, count, rows, rows, rows + columns, edit rng)
    :any_share => {
      row_count = rng.between(max(0, count - columns), min(count, rows))
      some_rows = grown(including, row_count, rows, 0, rows, edit rng)
      grown(some_rows, count, rows, rows, rows + columns, edit rng)
    }
  }
}

// Adds wires whose numbers are from `first` to just under `end`, until the set has `count`.
fn grown(take wires: Wires, count: Int, rows: Int, first: Int, end: Int, edit rng: Rng) -> Wires {
  while wires.count() < count {
    wire = first + rng.below(end - first)
    wires = if wire < rows { wires.with_row(wire) } else { wires.with_column(wire - rows) }
  }

  wires
}

// A sum of random outer products, so its rank is at most `rank`. Some factors are single bits, as a
// broken wire's are, since those make the zeros that a decoder can trip on.
pub fn any_error(degree: Int, length: Int, rank: Int, edit rng: Rng) -> List<u64> {
  var locators = List<u64>(), values = List<u64>()
  for _ in 0..rank {
    locators.push(any_factor(length, edit rng))
    values.push(any_factor(degree, edit rng))
  }

  plain.sum_of_products(length, locators, values)
}

fn any_factor(bits: Int, edit rng: Rng) -> u64 {
  if rng.chance(0.3) { u64(1) << rng.below(bits) } else { plain.low_bits(rng.next(), bits) }
}
