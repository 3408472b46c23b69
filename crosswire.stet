// Restores a grid of bits after whole rows and columns go bad together, without being told which
// ones.
//
//     code = crosswire.Code.new(rows: 8, columns: 8, strength: 2)
//     var grid = [u64(0); 8], data = [u64(0); 4]
//     code.encode([0x12, 0x34, 0x56, 0x78], edit grid)
//     grid[1] = 0xff
//     wires = code.decode(edit grid, edit data)  // row 1
//
// A grid is a word for each row, in which bit c is column c. The data is a smaller grid, which is
// stored as it is from row 0 and column 0.

pub module

import ./algebra/gabidulin { Gabidulin }
import ./algebra/light { Light }
import ./algebra/small { Small }
import ./algebra/solver { Error, FactoringCode }
import ./grid/damage { Damage }
import ./grid/transpose { append_columns, transpose }
import ./grid/wires { smallest_cover }
import ./grid/words { low_bits }
import ./theory/decoding { Diagnosis }

pub type Wires = wires.Wires

const max_side = 64

pub type Side = Int where 1 <= it <= max_side

pub type ShapeError = bad_side(Int) | bad_strength(Int)

ShapeError is Shown {
  fn text(self) -> Text {
    match self {
      :bad_side(side) => "a grid's side has to be from 3 to 64 bits, and not {side}"
      :bad_strength(strength) => "the strength has to be at least 1, and under half the grid's shorter side, and not {strength}"
    }
  }
}

// A row of the data has a bit set beyond the last data column, where it would be lost.
pub data DataTooWide { row: Int }

DataTooWide is Shown {
  fn text(self) -> Text {
    "row {@row} of the data has a bit beyond the last data column"
  }
}

pub data TooDamaged {}

TooDamaged is Shown {
  fn text(self) -> Text { "the grid has more damage than the code can repair" }
}

// Which repairs a decode may make.
//
// - `few_wires`: those on no more wires than the strength.
// - `low_rank`: also any other whose rank is no more than the strength, such as many rows that were
//   all inverted. It's far likelier to mistake heavier damage for one of those, and return wrong
//   data.
pub type Accept = few_wires | low_rank

// One Gabidulin code, in the fastest form that suits its size. Its symbols are the grid's rows, or
// the columns if those are longer, since it can't have more symbols than a symbol has bits.
type Inner = small(Small) | light(Light) | general(Gabidulin)

fn Inner.new(degree: Int, length: Int, strength: Int) -> Inner {
  require 0 < 2 * strength < length <= degree <= max_side

  if strength <= small.max_strength and degree <= small.max_degree {
    return :small(Small.new(degree, length, strength))
  }

  if strength <= light.max_strength { return :light(Light.new(degree, length, strength)) }
  :general(Gabidulin.new(degree, length, strength))
}

// A code for grids of one shape. It holds lookup tables, so make it once and use it for many grids.
pub type Code {
  pub readonly rows: Side,
  pub readonly columns: Side,
  // How many broken rows and columns, in total, it's sure to repair.
  pub readonly strength: Int,
  pub readonly data_rows: Side,
  pub readonly data_columns: Side,
  inner: Inner,
}
  where 0 < 2 * strength < min(rows, columns),
    data_rows == if rows > columns { rows } else { rows - 2 * strength },
    data_columns == if rows > columns { columns - 2 * strength } else { columns }

// Each side may be from 3 to 64 bits. Each unit of strength costs two rows, or two columns if the
// grid is taller than it's wide.
pub fn Code.new(rows: Int, columns: Int, strength: Int) -> Code fails ShapeError {
  claim succeeds == (rows <= 64 and columns <= 64 and 0 < 2 * strength < min(rows, columns))
  claim if succeeds {
    result.rows == rows and result.columns == columns and result.strength == strength
  }

  if rows < 3 or rows > max_side { fail :bad_side(rows) }
  if columns < 3 or columns > max_side { fail :bad_side(columns) }
  if strength < 1 or strength > (min(rows, columns) - 1) / 2 { fail :bad_strength(strength) }

  is_tall = rows > columns
  Code {
    rows,
    columns,
    strength,
    data_rows: if is_tall { rows } else { rows - 2 * strength },
    data_columns: if is_tall { columns - 2 * strength } else { columns },
    inner: Inner.new(max(rows, columns), min(rows, columns), strength),
  }
}

// Overwrites `grid` with the data and its check bits.
pub fn Code.encode(self, data: [u64], edit grid: [u64]) fails DataTooWide {
  require data.size == @data_rows, grid.size == @rows
  claim if fails { grid == old grid }
  claim never allocates

  match @inner {
    :small(code) => @encode_factoring(code, data, edit grid)
    :light(code) => @encode_factoring(code, data, edit grid)
    :general(code) => @encode_general(code, data, edit grid)
  }
}

// Repairs `grid`, writes its data to `data`, and returns a smallest set of wires that covers the
// bits that it corrected. If it fails, it changes nothing. A word's bits beyond the last column
// aren't part of the grid, and are left alone.
pub fn Code.decode(self, edit grid: [u64], edit data: [u64], accept: Accept = :few_wires) -> Wires
    fails TooDamaged {
  require grid.size == @rows, data.size == @data_rows
  claim if fails { grid == old grid and data == old data }
  claim if succeeds { explains(result, old grid, grid) }
  claim if succeeds {
    every other: Wires {
      if explains(other, old grid, grid) { result.count() <= other.count() }
    }
  }

  claim if succeeds and accept is :few_wires { result.count() <= @strength }
  claim if succeeds {
    every row in 0..@data_rows {
      every column in 0..64 {
        has_bit(data[row], column) == (column < @data_columns and has_bit(grid[row], column))
      }
    }
  }

  claim never allocates
  claim terminates

  match @inner {
    :small(code) => @decode_factoring(code, edit grid, edit data, accept)
    :light(code) => @decode_factoring(code, edit grid, edit data, accept)
    :general(code) => @decode_general(code, edit grid, edit data, accept)
  }
}

// Whether each bit that differs between two grids is on one of the wires.
pub spec fn explains(broken: Wires, before: [u64], after: [u64]) -> Bool {
  before.size == after.size and every row in 0..before.size {
    every column in 0..64 {
      if has_bit(before[row], column) != has_bit(after[row], column) {
        has_bit(broken.rows, row) or has_bit(broken.columns, column)
      }
    }
  }
}

simd fn Code.encode_factoring(self, code: any FactoringCode, data: [u64], edit grid: [u64]) {
  require data.size == @data_rows, grid.size == @rows

  @check_data(data)
  if not @is_tall() {
    words.copy_masked(data, u64.max_value(), edit grid[..data.size])
    return code.write_checks(data, edit grid[@data_rows..])
  }

  var symbols = [u64(0); max_side]
  transpose(data, edit symbols[..@data_columns])
  var checks = [u64(0); 8]
  code.write_checks(symbols[..@data_columns], edit checks[..2 * @strength])
  append_columns(data, @data_columns, checks, edit grid)
}

simd fn Code.encode_general(self, code: Gabidulin, data: [u64], edit grid: [u64]) {
  require data.size == @data_rows, grid.size == @rows

  @check_data(data)
  if not @is_tall() {
    grid[..@data_rows].copy_from(data)
    return code.encode(edit grid)
  }

  var symbols = [u64(0); max_side]
  transpose(data, edit symbols[..@data_columns])
  code.encode(edit symbols[..@columns])
  transpose(symbols[..@columns], edit grid)
}

inline fn Code.check_data(self, data: [u64]) {
  mask = low_bits(@data_columns)
  if not words.all_within(data, mask) and data.find_where(word => word > mask) is some(row) {
    fail DataTooWide { row }
  }
}

simd fn Code.decode_factoring(
  self,
  code: any FactoringCode,
  edit grid: [u64],
  edit data: [u64],
  accept: Accept,
) -> Wires {
  require grid.size == @rows, data.size == @data_rows

  words.prefetch_ahead(grid)
  var error = Error {}
  diagnosis = @with_symbols(grid, word => code.diagnose(word, edit error))
  broken = match diagnosis {
    :sound => Wires {}
    :hopeless => fail TooDamaged {}
    :correctable => match error.rank {
      1 => @repair<1>(error, edit grid, accept)
      2 => @repair<2>(error, edit grid, accept)
      3 => @repair<3>(error, edit grid, accept)
      else => @repair<4>(error, edit grid, accept)
    }
  }

  @load_data(grid, edit data)
  broken
}

simd fn Code.decode_general(
  self,
  code: Gabidulin,
  edit grid: [u64],
  edit data: [u64],
  accept: Accept,
) -> Wires {
  require grid.size == @rows, data.size == @data_rows

  var error = [u64(0); max_side], broken = Wires {}
  match @with_symbols(grid, word => code.diagnose(word, edit error[..word.size])) {
    :sound => {}
    :hopeless => fail TooDamaged {}
    :correctable => {
      if @is_tall() {
        by_column = error
        transpose(by_column[..@columns], edit error[..@rows])
      }

      broken = smallest_cover(error[..@rows])
      if not @allows(broken, accept) { fail TooDamaged {} }
      for row in 0..@rows {
        invariant every r in 0..@rows {
          grid[r] == if r < row { (old grid)[r] ^ error[r] } else { (old grid)[r] }
        }

        grid[row] ^= error[row]
      }
    }
  }

  @load_data(grid, edit data)
  broken
}

inline fn Code.repair<rank>(self, error: Error, edit grid: [u64], accept: Accept) -> Wires {
  require grid.size == @rows

  var damage = Damage { rows: [u64(0); rank], columns: [u64(0); rank] }
  for l in 0..rank {
    (locator, value) = (error.locators[l], error.values[l])
    (damage.rows[l], damage.columns[l]) = if @is_tall() {
      (value, locator)
    } else {
      (locator, value)
    }
  }

  broken = damage.wires(@rows)
  if not @allows(broken, accept) { fail TooDamaged {} }
  damage.flip(edit grid)
  broken
}

inline fn Code.allows(self, broken: Wires, accept: Accept) -> Bool {
  accept is :low_rank or broken.count() <= @strength
}

inline fn Code.is_tall(self) -> Bool { @rows > @columns }

inline fn Code.with_symbols(self, grid: [u64], diagnose: fn([u64]) -> Diagnosis) -> Diagnosis {
  require grid.size == @rows

  if not @is_tall() { return diagnose(grid) }
  var symbols = [u64(0); max_side]
  transpose(grid, edit symbols[..@columns])
  diagnose(symbols[..@columns])
}

inline fn Code.load_data(self, grid: [u64], edit data: [u64]) {
  require data.size <= grid.size

  words.copy_masked(grid, low_bits(@data_columns), edit data)
}
