// All the turning of a tall grid is here. The inner code's symbols are a wide grid's rows, but a
// tall one's columns, so data and wires are turned on the way in, and checks and errors on the way
// out.

part of crosswire

inline fn Code.is_tall(self) -> Bool { @rows > @columns }

// Gives `diagnose` the grid's symbols.
inline fn Code.with_symbols(self, grid: [u64], diagnose: fn([u64]) -> Diagnosis) -> Diagnosis {
  require grid.size == @rows

  if not @is_tall() { return diagnose(grid) }
  var symbols = [u64(0); max_side]
  transpose(grid, edit symbols[..@columns])
  proof transposing_gives_symbols(self, grid, symbols[..@columns])
  diagnose(symbols[..@columns])
}

// The same, for a method that writes an error with a word for each symbol. If the grid can be
// corrected, this leaves that error in `bits`, with a word for each row.
inline fn Code.find_wrong_bits(
  self,
  grid: [u64],
  edit bits: [u64],
  diagnose: fn([u64], edit [u64]) -> Diagnosis,
) -> Diagnosis {
  require grid.size == @rows, bits.size == @rows

  if not @is_tall() { return diagnose(grid, edit bits) }
  var error = [u64(0); max_side]
  diagnosis = @with_symbols(grid, word => diagnose(word, edit error[..@columns]))
  if diagnosis is :correctable {
    transpose(error[..@columns], edit bits)
    proof symbols_turn_back(self, error[..@columns], bits)
  }

  diagnosis
}

// Writes a tall grid, where `write_checks` gives the checks of the data's columns.
inline fn Code.encode_tall(
  self,
  data: [u64],
  edit grid: [u64],
  write_checks: fn([u64], edit [u64]),
) {
  proved require @is_tall() and data.size == grid.size == @rows and all_fit(data, @data_columns)
  claim @stores(data, grid) and all_fit(grid, @columns)

  // There's room to read eight checks after any data.
  var word = [u64(0); max_side + 8]
  transpose(data, edit word[..@data_columns])
  write_checks(word[..@data_columns], edit word[@data_columns..@columns])
  spec symbols = word[..@columns]
  proof encoding.checks_make_a_codeword(
    @rows,
    @strength,
    symbols,
    word[..@data_columns],
    word[@data_columns..@columns],
  )

  // A few checks are quicker to append to the data than to turn back with it.
  if 2 * @strength <= 8 {
    checks = words.lanes_of(k => word[@data_columns + k])
    append_columns(data, @data_columns, checks, edit grid)
    proof appending_transposes(data, symbols, @data_columns, checks, grid)
  } else {
    transpose(word[..@columns], edit grid)
  }

  proof codeword_is_stored(self, data, symbols, grid)
}

// The damage to the grid, given an error in its symbols.
inline fn Code.damage_of<rank>(self, error: Error) -> Damage<rank> {
  var damage = Damage { rows: [u64(0); rank], columns: [u64(0); rank] }
  for l in 0..rank {
    (locator, value) = (error.locators[l], error.values[l])
    (damage.rows[l], damage.columns[l]) = if @is_tall() {
      (value, locator)
    } else {
      (locator, value)
    }
  }

  damage
}

// The known wires, as rows and columns of the grid's symbols.
inline fn Code.by_symbol(self, known: Wires) -> Wires {
  if @is_tall() { turned_wires(known) } else { known }
}

fn turned_wires(known: Wires) -> Wires { Wires { rows: known.columns, columns: known.rows } }
