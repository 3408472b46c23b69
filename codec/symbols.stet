// All the turning of a tall grid is here. The inner code's symbols are a wide grid's rows, but a
// tall one's columns, so data and wires are turned on the way in, and checks and errors on the way
// out.

part of crosswire

inline fn Code.is_tall(self) -> Bool { @rows > @columns }

// Gives `diagnose` the grid's symbols.
inline fn Code.with_symbols(self, grid: [u64], diagnose: fn([u64]) -> Diagnosis) -> Diagnosis {
  require grid.size == @rows

  if not @is_tall() { return diagnose(grid) }
  var symbols = [u64(0); max_side]
  transpose(grid, edit symbols[..@columns])
  proof transposing_gives_symbols(self, grid, symbols[..@columns])
  diagnose(symbols[..@columns])
}

// The same, for a method that writes an error with a word for each symbol. If the grid can be
// corrected, this leaves that error in `bits`, with a word for each row.
inline fn Code.find_wrong_bits(
  self,
  grid: [u64],
  edit bits: [u64; max_side],
  diagnose: fn([u64], edit [u64]) -> Diagnosis,
) -> Diagnosis {
  require grid.size == @rows

  diagnosis = @with_symbols(grid, word => diagnose(word, edit bits[..word.size]))
  if diagnosis is :correctable and @is_tall() {
    by_column = bits
    transpose(by_column[..@columns], edit bits[..@rows])
    proof symbols_turn_back(self, by_column[..@columns], bits[..@rows])
  }

  diagnosis
}

// Writes a tall grid, where `write_checks` gives the checks of the data's columns.
inline fn Code.encode_tall<max_strength>(
  self,
  data: [u64],
  edit grid: [u64],
  write_checks: fn([u64], edit [u64]),
) {
  proved require @is_tall() and data.size == grid.size == @rows and all_fit(data, @data_columns)
  proved require @strength <= max_strength
  claim @stores(data, grid) and all_fit(grid, @columns)

  var word = [u64(0); max_side]
  transpose(data, edit word[..@data_columns])

  // A few checks are quicker to append to the data than to turn back with it.
  if 2 * max_strength <= 8 {
    var checks = [u64(0); 8]
    write_checks(word[..@data_columns], edit checks[..2 * @strength])
    append_columns(data, @data_columns, checks, edit grid)
    proof appended_checks_are_stored(self, data, word[..@data_columns], checks, grid)
    return
  }

  write_checks(word[..@data_columns], edit word[@data_columns..@columns])
  transpose(word[..@columns], edit grid)
  proof {
    (symbols, checks) = (word[..@data_columns], word[@data_columns..@columns])
    encoding.checks_make_a_codeword(@rows, @strength, word[..@columns], symbols, checks)
    codeword_is_stored(self, data, word[..@columns], grid)
  }
}

// The damage to the grid, given an error in its symbols.
inline fn Code.damage_of<rank>(self, error: Error) -> Damage<rank> {
  var damage = Damage { rows: [u64(0); rank], columns: [u64(0); rank] }
  for l in 0..rank {
    (locator, value) = (error.locators[l], error.values[l])
    (damage.rows[l], damage.columns[l]) = if @is_tall() {
      (value, locator)
    } else {
      (locator, value)
    }
  }

  damage
}

// The known wires, as rows and columns of the grid's symbols.
inline fn Code.by_symbol(self, known: Wires) -> Wires {
  if @is_tall() { turned_wires(known) } else { known }
}

fn turned_wires(known: Wires) -> Wires { Wires { rows: known.columns, columns: known.rows } }
