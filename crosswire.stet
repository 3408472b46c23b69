// Restores a grid of bits after whole rows and columns go bad together, without being told which
// ones.
//
//     code = crosswire.Code.new(rows: 8, columns: 8, strength: 2)
//     var grid = [u64(0); 8], data = [u64(0); 4]
//     code.encode([0x12, 0x34, 0x56, 0x78], edit grid)
//     grid[1] = 0xff
//     wires = code.decode(edit grid, edit data)  // row 1
//
// A grid is a word for each row, in which bit c is column c. The data is a smaller grid, which is
// stored as it is from row 0 and column 0.
//
// If you know some of the broken wires, `decode_known` repairs each for half as much strength.
//
// This file and known_wires.stet have the public calls and their claims. terms.stet defines the
// words of those claims, and codec/ does the work.

pub module

must not panic

part known_wires, terms
part codec/decode, codec/decode_known, codec/encode, codec/inner, codec/symbols
part proofs/crosswire, proofs/known_wires

import ./algebra/encoder { Encoder }
import ./algebra/field { Field }
import ./algebra/gabidulin { Gabidulin }
import ./algebra/known_solver
import ./algebra/light { Light }
import ./algebra/small { Small }
import ./algebra/solver { Error, FactoringCode }
import ./grid/damage { Damage, flips_are_symbols }
import ./grid/transpose { append_columns, is_appended, is_transposed, transpose }
import ./grid/wires { is_best_cover, is_preferred, smallest_cover, smallest_cover_favoring }
import ./grid/words { Lanes, low_bits }
import ./theory/allowance { has_rank_off, is_inside, is_rest, row_off, struck_out }
import ./theory/decoding { Diagnosis, Shape }
import ./theory/encoding { are_checks, syndrome_of }
import ./theory/ranks { Factors }
import ./theory/ring { Degree }
import ./theory/spans { all_lie_in, lies_in }
import ./theory/syndromes { check_sum, is_syndrome, units }
import ./theory/vectors { all_fit, clear_by, column_in, first_bits, fits, nth, unit, without_bit }

pub type Wires = wires.Wires

const max_side = 64

pub type Side = Int where 1 <= it <= max_side

pub type ShapeError = bad_side(Int) | bad_strength(Int)

ShapeError is Shown {
  fn text(self) -> Text {
    match self {
      :bad_side(side) => "a grid's side has to be from 3 to 64 bits, and not {side}"
      :bad_strength(strength) => "the strength has to be at least 1, and under half the grid's shorter side, and not {strength}"
    }
  }
}

// A row of the data has a bit set beyond the last data column, where it would be lost.
pub data DataTooWide { row: Int }

DataTooWide is Shown {
  fn text(self) -> Text {
    "row {@row} of the data has a bit beyond the last data column"
  }
}

pub data TooDamaged {}

TooDamaged is Shown {
  fn text(self) -> Text { "the grid has more damage than the code can repair" }
}

// Which repairs a decode may make.
//
// - `few_wires`: those on no more wires than the strength.
// - `low_rank`: also any other whose rank is no more than the strength, such as many rows that were
//   all inverted. It's far likelier to mistake heavier damage for one of those, and return wrong
//   data.
pub type Accept = few_wires | low_rank

// A code for grids of one shape. It holds lookup tables, so make it once and use it for many grids.
pub type Code {
  pub readonly rows: Side,
  pub readonly columns: Side,
  // How many broken rows and columns, in total, it's sure to repair.
  pub readonly strength: Int,
  pub readonly data_rows: Side,
  pub readonly data_columns: Side,
  inner: Inner,
}
  where 0 < 2 * strength < min(rows, columns),
    data_rows == if rows > columns { rows } else { rows - 2 * strength },
    data_columns == if rows > columns { columns - 2 * strength } else { columns }
  // The inner code has the grid's sides and the stated strength.
  claim @inner.shape()
    == Shape { degree: max(@rows, @columns), length: min(@rows, @columns), strength: @strength }

// Each side may be from 3 to 64 bits. Each unit of strength costs two rows, or two columns if the
// grid is taller than it's wide.
pub fn Code.new(rows: Int, columns: Int, strength: Int) -> Code fails ShapeError {
  claim succeeds == (rows <= 64 and columns <= 64 and 0 < 2 * strength < min(rows, columns))
  claim if succeeds {
    result.rows == rows and result.columns == columns and result.strength == strength
  }

  claim never panics
  claim terminates

  if rows < 3 or rows > max_side { fail :bad_side(rows) }
  if columns < 3 or columns > max_side { fail :bad_side(columns) }
  if strength < 1 or strength > (min(rows, columns) - 1) / 2 { fail :bad_strength(strength) }

  is_tall = rows > columns
  Code {
    rows,
    columns,
    strength,
    data_rows: if is_tall { rows } else { rows - 2 * strength },
    data_columns: if is_tall { columns - 2 * strength } else { columns },
    inner: Inner.new(max(rows, columns), min(rows, columns), strength),
  }
}

// Overwrites `grid` with the data and its check bits.
pub fn Code.encode(self, data: [u64], edit grid: [u64]) fails DataTooWide {
  require data.size == @data_rows, grid.size == @rows

  // It refuses just the data that has a bit beyond the last data column, and names the first such
  // row.
  claim succeeds == all_fit(data, @data_columns)
  claim if fails DataTooWide { row } {
    0 <= row < data.size
      and all_fit(data[..row], @data_columns)
      and not fits(data[row], @data_columns)
  }

  claim if fails { grid == old grid }

  // It writes the only valid grid that has the data, with no bit beyond the last column.
  claim if succeeds { @stores(data, grid) and all_fit(grid, @columns) }
  claim every other: List<u64> {
    if succeeds and @stores(data, other) { @is_same(grid, other) }
  } by {
    only_one_grid_stores(self, data, grid, other)
  }

  claim never allocates
  claim never panics
  claim terminates

  match @inner {
    :small(code) => @encode_by(code, data, edit grid)
    :light(code) => @encode_by(code, data, edit grid)
    :general(code) => @encode_by(code, data, edit grid)
  }
}

// Repairs `grid`, writes its data to `data`, and returns a smallest set of wires that covers the
// bits that it corrected. If it fails, it changes nothing. A word's bits beyond the last column
// aren't part of the grid, and are left alone.
pub fn Code.decode(self, edit grid: [u64], edit data: [u64], accept: Accept = :few_wires) -> Wires
    fails TooDamaged {
  require grid.size == @rows, data.size == @data_rows

  // Damage within the strength is always corrected exactly.
  claim every stored: List<u64> {
    if @is_within_reach(stored, old grid, accept) { succeeds and @is_same(grid, stored) }
  } by {
    few_wires_have_low_rank(self, stored, old grid, accept)
    if succeeds { only_one_grid_is_near(self, grid, stored, old grid) }
  }

  claim if fails { grid == old grid and data == old data }
  claim if succeeds { @stores(data, grid) and @is_near(grid, old grid) }
  claim @has_same_spare_bits(old grid, grid)

  // The wires cover the corrected bits, no smaller set does, and no set that's as small has another
  // row.
  claim if succeeds { explains(result, old grid, grid) }
  claim if succeeds {
    every other: Wires {
      if explains(other, old grid, grid) { result.count() <= other.count() }
    }
  }

  claim if succeeds {
    every other: Wires {
      if explains(other, old grid, grid) and other.count() == result.count() {
        other.has_only_rows_of(result)
      }
    }
  }

  claim if succeeds and accept is :few_wires { result.count() <= @strength }
  claim if succeeds { @has_data_bits(data, grid) }

  claim never allocates
  claim never panics
  claim terminates

  match @inner {
    :small(code) => @decode_factoring(code, edit grid, edit data, accept)
    :light(code) => @decode_factoring(code, edit grid, edit data, accept)
    :general(code) => @decode_general(code, edit grid, edit data, accept)
  }
}
