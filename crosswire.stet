// Restores a grid of bits after whole rows and columns go bad together, without being told which
// ones.
//
//     code = crosswire.Code.new(rows: 8, columns: 8, strength: 2)
//     var grid = [u64(0); 8], data = [u64(0); 4]
//     code.encode([0x12, 0x34, 0x56, 0x78], edit grid)
//     grid[1] = 0xff
//     wires = code.decode(edit grid, edit data)  // row 1
//
// A grid is a word for each row, in which bit c is column c. The data is a smaller grid, which is
// stored as it is from row 0 and column 0.
//
// If you know some of the broken wires, `decode_known` repairs each for half as much strength.

pub module

must not panic

part known_wires, proofs/crosswire, proofs/known_wires

import ./algebra/known_solver
import ./algebra/field { Field }
import ./algebra/gabidulin { Gabidulin }
import ./algebra/light { Light }
import ./algebra/small { Small }
import ./algebra/solver { Error, FactoringCode }
import ./grid/damage { Damage, flips_are_symbols }
import ./grid/transpose { append_columns, is_appended, is_transposed, transpose }
import ./grid/wires { smallest_cover, smallest_cover_favoring }
import ./grid/words { Lanes, low_bits }
import ./theory/allowance { has_rank_off, is_inside, is_rest, row_off, struck_out }
import ./theory/decoding { Diagnosis, Shape }
import ./theory/encoding { are_checks, syndrome_of }
import ./theory/ranks { Factors }
import ./theory/ring { Degree }
import ./theory/spans { all_lie_in, lies_in }
import ./theory/syndromes { check_sum, is_syndrome, units }
import ./theory/vectors { all_fit, clear_by, column_in, first_bits, fits, nth, unit, without_bit }

pub type Wires = wires.Wires

const max_side = 64

pub type Side = Int where 1 <= it <= max_side

pub type ShapeError = bad_side(Int) | bad_strength(Int)

ShapeError is Shown {
  fn text(self) -> Text {
    match self {
      :bad_side(side) => "a grid's side has to be from 3 to 64 bits, and not {side}"
      :bad_strength(strength) => "the strength has to be at least 1, and under half the grid's shorter side, and not {strength}"
    }
  }
}

// A row of the data has a bit set beyond the last data column, where it would be lost.
pub data DataTooWide { row: Int }

DataTooWide is Shown {
  fn text(self) -> Text {
    "row {@row} of the data has a bit beyond the last data column"
  }
}

pub data TooDamaged {}

TooDamaged is Shown {
  fn text(self) -> Text { "the grid has more damage than the code can repair" }
}

// Which repairs a decode may make.
//
// - `few_wires`: those on no more wires than the strength.
// - `low_rank`: also any other whose rank is no more than the strength, such as many rows that were
//   all inverted. It's far likelier to mistake heavier damage for one of those, and return wrong
//   data.
pub type Accept = few_wires | low_rank

// One Gabidulin code, in the fastest form that suits its size. Its symbols are the grid's rows, or
// the columns if those are longer, since it can't have more symbols than a symbol has bits.
type Inner = small(Small) | light(Light) | general(Gabidulin)

fn Inner.new(degree: Int, length: Int, strength: Int) -> Inner {
  require 0 < 2 * strength < length <= degree <= max_side

  if strength <= small.max_strength and degree <= small.max_degree {
    return :small(Small.new(degree, length, strength))
  }

  if strength <= light.max_strength { return :light(Light.new(degree, length, strength)) }
  :general(Gabidulin.new(degree, length, strength))
}

// A code for grids of one shape. It holds lookup tables, so make it once and use it for many grids.
pub type Code {
  pub readonly rows: Side,
  pub readonly columns: Side,
  // How many broken rows and columns, in total, it's sure to repair.
  pub readonly strength: Int,
  pub readonly data_rows: Side,
  pub readonly data_columns: Side,
  inner: Inner,
}
  where 0 < 2 * strength < min(rows, columns),
    data_rows == if rows > columns { rows } else { rows - 2 * strength },
    data_columns == if rows > columns { columns - 2 * strength } else { columns }
  // The inner code has the grid's sides and the stated strength.
  claim @inner.shape()
    == Shape { degree: max(@rows, @columns), length: min(@rows, @columns), strength: @strength }

// Each side may be from 3 to 64 bits. Each unit of strength costs two rows, or two columns if the
// grid is taller than it's wide.
pub fn Code.new(rows: Int, columns: Int, strength: Int) -> Code fails ShapeError {
  claim succeeds == (rows <= 64 and columns <= 64 and 0 < 2 * strength < min(rows, columns))
  claim if succeeds {
    result.rows == rows and result.columns == columns and result.strength == strength
  }

  claim never panics
  claim terminates

  if rows < 3 or rows > max_side { fail :bad_side(rows) }
  if columns < 3 or columns > max_side { fail :bad_side(columns) }
  if strength < 1 or strength > (min(rows, columns) - 1) / 2 { fail :bad_strength(strength) }

  is_tall = rows > columns
  Code {
    rows,
    columns,
    strength,
    data_rows: if is_tall { rows } else { rows - 2 * strength },
    data_columns: if is_tall { columns - 2 * strength } else { columns },
    inner: Inner.new(max(rows, columns), min(rows, columns), strength),
  }
}

// Overwrites `grid` with the data and its check bits.
pub fn Code.encode(self, data: [u64], edit grid: [u64]) fails DataTooWide {
  require data.size == @data_rows, grid.size == @rows

  // It refuses just the data that has a bit beyond the last data column, and names the first such
  // row.
  claim succeeds == all_fit(data, @data_columns)
  claim if fails DataTooWide { row } {
    0 <= row < data.size
      and all_fit(data[..row], @data_columns)
      and not fits(data[row], @data_columns)
  }

  claim if fails { grid == old grid }

  // It writes the only valid grid that has the data, with no bit beyond the last column.
  claim if succeeds { @stores(data, grid) and all_fit(grid, @columns) }
  claim every other: List<u64> {
    if succeeds and @stores(data, other) { @is_same(grid, other) }
  } by {
    only_one_grid_stores(self, data, grid, other)
  }

  claim never allocates
  claim never panics
  claim terminates

  match @inner {
    :small(code) => @encode_factoring(code, data, edit grid)
    :light(code) => @encode_factoring(code, data, edit grid)
    :general(code) => @encode_general(code, data, edit grid)
  }
}

// Repairs `grid`, writes its data to `data`, and returns a smallest set of wires that covers the
// bits that it corrected. If it fails, it changes nothing. A word's bits beyond the last column
// aren't part of the grid, and are left alone.
pub fn Code.decode(self, edit grid: [u64], edit data: [u64], accept: Accept = :few_wires) -> Wires
    fails TooDamaged {
  require grid.size == @rows, data.size == @data_rows

  // Damage within the strength is always corrected exactly.
  claim every stored: List<u64> {
    if @is_within_reach(stored, old grid, accept) { succeeds and @is_same(grid, stored) }
  } by {
    few_wires_have_low_rank(self, stored, old grid, accept)
    if succeeds { only_one_grid_is_near(self, grid, stored, old grid) }
  }

  claim if fails { grid == old grid and data == old data }
  claim if succeeds { @stores(data, grid) and @is_near(grid, old grid) }
  claim @has_same_spare_bits(old grid, grid)

  // The wires cover the corrected bits, no smaller set does, and no set that's as small has another
  // row.
  claim if succeeds { explains(result, old grid, grid) }
  claim if succeeds {
    every other: Wires {
      if explains(other, old grid, grid) { result.count() <= other.count() }
    }
  }

  claim if succeeds {
    every other: Wires {
      if explains(other, old grid, grid) and other.count() == result.count() {
        other.has_only_rows_of(result)
      }
    }
  }

  claim if succeeds and accept is :few_wires { result.count() <= @strength }
  claim if succeeds {
    every row in 0..@data_rows {
      every column in 0..64 {
        has_bit(data[row], column) == (column < @data_columns and has_bit(grid[row], column))
      }
    }
  }

  claim never allocates
  claim never panics
  claim terminates

  match @inner {
    :small(code) => @decode_factoring(code, edit grid, edit data, accept)
    :light(code) => @decode_factoring(code, edit grid, edit data, accept)
    :general(code) => @decode_general(code, edit grid, edit data, accept)
  }
}

// Whether each bit that differs between two grids is on one of the wires.
pub spec fn explains(broken: Wires, before: [u64], after: [u64]) -> Bool {
  before.size == after.size and every row in 0..before.size {
    every column in 0..64 {
      if has_bit(before[row], column) != has_bit(after[row], column) {
        has_bit(broken.rows, row) or has_bit(broken.columns, column)
      }
    }
  }
}

// Whether a grid meets the code's equations, as every one that `encode` writes does.
pub spec fn Code.is_valid(self, grid: [u64]) -> Bool {
  grid.size == @rows and @shape().has_codeword(@symbols(grid))
}

// Whether a grid is valid, and has this data from row 0 and column 0.
pub spec fn Code.stores(self, data: [u64], grid: [u64]) -> Bool {
  @is_valid(grid)
    and data.size == @data_rows
    and every row in 0..@data_rows { data[row] == first_bits(grid[row], @data_columns) }
}

// Whether two grids are the same off these wires. Bits beyond the last column don't count.
pub spec fn Code.differs_only_on(self, broken: Wires, a: [u64], b: [u64]) -> Bool {
  a.size == b.size and every row in 0..a.size {
    every column in 0..@columns {
      has_bit(a[row], column) == has_bit(b[row], column)
        or has_bit(broken.rows, row)
        or has_bit(broken.columns, column)
    }
  }
}

pub spec fn Code.is_same(self, a: [u64], b: [u64]) -> Bool { @differs_only_on(Wires {}, a, b) }

// Whether they have the same bits beyond the last column.
pub spec fn Code.has_same_spare_bits(self, a: [u64], b: [u64]) -> Bool {
  a.size == b.size and every row in 0..a.size {
    every column in @columns..64 { has_bit(a[row], column) == has_bit(b[row], column) }
  }
}

// Whether their difference has a rank of no more than the strength.
pub spec fn Code.is_near(self, stored: [u64], grid: [u64]) -> Bool {
  opaque

  any damage: Factors {
    damage.count() <= @strength and damage.separates(@columns, grid, stored)
  }
}

// Whether `stored` is valid, and `grid` is that with damage of a kind that `accept` allows.
pub spec fn Code.is_within_reach(self, stored: [u64], grid: [u64], accept: Accept) -> Bool {
  @is_valid(stored)
    and ((any broken: Wires {
      broken.count() <= @strength and @differs_only_on(broken, stored, grid)
    }) or (accept is :low_rank and @is_near(stored, grid)))
}

spec fn Code.shape(self) -> Shape {
  Shape { degree: max(@rows, @columns), length: min(@rows, @columns), strength: @strength }
}

spec fn Code.symbols(self, grid: [u64]) -> [u64] {
  if @is_tall() {
    range_list(0, @columns).map(column => column_in(grid, column, @rows))
  } else {
    grid
  }
}

simd fn Code.encode_factoring(self, code: any FactoringCode, data: [u64], edit grid: [u64]) {
  require data.size == @data_rows, grid.size == @rows
  proved require code.shape() == @shape()

  @check_data(data)
  if not @is_tall() {
    words.copy_masked(data, u64.max_value(), edit grid[..data.size])
    code.write_checks(data, edit grid[@data_rows..])
    proof encoding.checks_make_a_codeword(@columns, @strength, grid, data, grid[@data_rows..])
    return
  }

  var symbols = [u64(0); max_side]
  transpose(data, edit symbols[..@data_columns])
  var checks = [u64(0); 8]
  code.write_checks(symbols[..@data_columns], edit checks[..2 * @strength])
  append_columns(data, @data_columns, checks, edit grid)
  proof appended_checks_are_stored(self, data, symbols[..@data_columns], checks, grid)
}

simd fn Code.encode_general(self, code: Gabidulin, data: [u64], edit grid: [u64]) {
  require data.size == @data_rows, grid.size == @rows
  proved require code.shape() == @shape()

  @check_data(data)
  if not @is_tall() {
    grid[..@data_rows].copy_from(data)
    return code.encode(edit grid)
  }

  var symbols = [u64(0); max_side]
  transpose(data, edit symbols[..@data_columns])
  code.encode(edit symbols[..@columns])
  transpose(symbols[..@columns], edit grid)
  proof codeword_is_stored(self, data, symbols[..@columns], grid)
}

inline fn Code.check_data(self, data: [u64]) {
  claim succeeds == all_fit(data, @data_columns)
  claim if fails DataTooWide { row } {
    0 <= row < data.size
      and all_fit(data[..row], @data_columns)
      and not fits(data[row], @data_columns)
  }

  mask = low_bits(@data_columns)
  prove every word: u64 {
    fits(word, @data_columns) == (word <= mask) and (word <= mask) == (word & ~mask == 0)
  }

  if not words.all_within(data, mask) and data.find_where(word => word > mask) is some(row) {
    fail DataTooWide { row }
  }
}

simd fn Code.decode_factoring(
  self,
  code: any FactoringCode,
  edit grid: [u64],
  edit data: [u64],
  accept: Accept,
) -> Wires {
  require grid.size == @rows, data.size == @data_rows
  proved require code.shape() == @shape()
  claim if succeeds {
    @is_repair(old grid, grid, result) and @allows(result, accept) and @is_loaded(grid, data)
  }

  claim if fails {
    grid == old grid and data == old data and @may_refuse(grid, accept)
  }

  claim never panics

  words.prefetch_ahead(grid)
  var error = Error {}
  diagnosis = @with_symbols(grid, word => code.diagnose(word, edit error))
  proof diagnosis_settles_it(self, grid, diagnosis, accept)
  broken = match diagnosis {
    :sound => Wires {}
    :hopeless => fail TooDamaged {}
    :correctable => match error.rank {
      1 => @repair<1>(error, edit grid, accept)
      2 => @repair<2>(error, edit grid, accept)
      3 => @repair<3>(error, edit grid, accept)
      else => @repair<4>(error, edit grid, accept)
    }
  }

  @load_data(grid, edit data)
  broken
}

simd fn Code.decode_general(
  self,
  code: Gabidulin,
  edit grid: [u64],
  edit data: [u64],
  accept: Accept,
) -> Wires {
  require grid.size == @rows, data.size == @data_rows
  proved require code.shape() == @shape()
  claim if succeeds {
    @is_repair(old grid, grid, result) and @allows(result, accept) and @is_loaded(grid, data)
  }

  claim if fails {
    grid == old grid and data == old data and @may_refuse(grid, accept)
  }

  claim never panics

  var error = [u64(0); max_side]
  diagnosis = @find_wrong_bits(code, grid, edit error)
  proof diagnosis_settles_it(self, grid, diagnosis, accept)
  broken = match diagnosis {
    :sound => Wires {}
    :hopeless => fail TooDamaged {}
    :correctable => @repair_bits(error[..@rows], edit grid, accept)
  }

  @load_data(grid, edit data)
  broken
}

// If the grid can be corrected, this leaves a word in `error` for each row.
inline fn Code.find_wrong_bits(
  self,
  code: Gabidulin,
  grid: [u64],
  edit error: [u64; max_side],
) -> Diagnosis {
  require grid.size == @rows
  proved require code.shape() == @shape()
  claim @shape().allows(@symbols(grid), result)
  claim if result is :correctable { @are_wrong_bits(error[..@rows], grid) }

  diagnosis = @with_symbols(grid, word => code.diagnose(word, edit error[..word.size]))
  spec by_symbol = error[..@shape().length]
  if diagnosis is :correctable and @is_tall() {
    by_column = error
    transpose(by_column[..@columns], edit error[..@rows])
  }

  proof if diagnosis is :correctable {
    error_has_the_wrong_bits(self, grid, by_symbol, error[..@rows])
  }

  diagnosis
}

inline fn Code.repair_bits(self, bits: [u64], edit grid: [u64], accept: Accept) -> Wires {
  require grid.size == @rows, bits.size == @rows
  proved require @are_wrong_bits(bits, grid)
  claim if succeeds {
    @is_repair(old grid, grid, result) and @allows(result, accept)
  }

  claim if fails { grid == old grid and @may_refuse(grid, accept) }

  broken = smallest_cover(bits)
  proof wrong_bits_settle_it(self, bits, grid, broken)
  if not @allows(broken, accept) { fail TooDamaged {} }
  for row in 0..@rows { grid[row] ^= bits[row] }

  prove grid == flipped(old grid, bits)
  broken
}

inline fn Code.repair<rank>(self, error: Error, edit grid: [u64], accept: Accept) -> Wires {
  spec syndrome = syndrome_of(@shape().degree, @symbols(old grid))
  require grid.size == @rows
  proved require error.rank == rank and error.is_answer(@shape(), syndrome)
  claim if succeeds {
    @is_repair(old grid, grid, result) and @allows(result, accept)
  }

  claim if fails { grid == old grid and @may_refuse(grid, accept) }

  var damage = Damage { rows: [u64(0); rank], columns: [u64(0); rank] }
  for l in 0..rank {
    (locator, value) = (error.locators[l], error.values[l])
    (damage.rows[l], damage.columns[l]) = if @is_tall() {
      (value, locator)
    } else {
      (locator, value)
    }
  }

  spec factors = @turned(error.factors())
  prove factors.locators == damage.rows
    and factors.values == damage.columns
    and @accounts_for(factors, grid)
  proof ranks.least_error_is_reduced(
    @shape().degree,
    @shape().length,
    syndrome,
    2 * @strength,
    error.factors(),
  )
  broken = damage.wires(@rows)
  proof patches_are_the_damage(damage, factors, @rows, broken)
  proof too_many_wires_are_refused(self, factors, grid, broken)
  if not @allows(broken, accept) { fail TooDamaged {} }

  damage.flip(edit grid)
  proof patches_undo_the_damage(damage, factors, old grid, grid)
  proof damage_is_repaired(self, factors, old grid, grid, broken)
  broken
}

inline fn Code.allows(self, broken: Wires, accept: Accept) -> Bool {
  accept is :low_rank or broken.count() <= @strength
}

inline fn Code.is_tall(self) -> Bool { @rows > @columns }

inline fn Code.with_symbols(self, grid: [u64], diagnose: fn([u64]) -> Diagnosis) -> Diagnosis {
  require grid.size == @rows

  if not @is_tall() { return diagnose(grid) }
  var symbols = [u64(0); max_side]
  @read_columns(grid, edit symbols[..@columns])
  diagnose(symbols[..@columns])
}

inline fn Code.read_columns(self, grid: [u64], edit symbols: [u64]) {
  proved require @is_tall() and grid.size == @rows and symbols.size == @columns
  claim symbols == @symbols(grid) by { transposing_gives_symbols(self, grid, symbols) }

  transpose(grid, edit symbols)
}

inline fn Code.load_data(self, grid: [u64], edit data: [u64]) {
  require data.size <= grid.size
  claim @is_loaded(grid, data)

  words.copy_masked(grid, low_bits(@data_columns), edit data)
}
