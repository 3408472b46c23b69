// All the turning of a tall grid is here. The inner code's symbols are a wide grid's rows, but a
// tall one's columns, so data and wires are turned on the way in, and checks and errors on the way
// out.

part of crosswire

inline fn Code.is_tall(self) -> Bool { @rows > @columns }

// Gives `diagnose` the grid's symbols. Put no claim or proof step in this function or the next, or
// the closure would have to be proved without what its caller knows.
inline fn Code.with_symbols(self, grid: [u64], diagnose: fn([u64]) -> Diagnosis) -> Diagnosis {
  require grid.size == @rows

  if not @is_tall() { return diagnose(grid) }
  var symbols = [u64(0); max_side]
  @rows_to_symbols(grid, edit symbols[..@columns])
  diagnose(symbols[..@columns])
}

// The same, for a method that writes an error with a word for each symbol. If the grid can be
// corrected, this leaves that error in `bits`, with a word for each row.
inline fn Code.find_wrong_bits(
  self,
  grid: [u64],
  edit bits: [u64],
  diagnose: fn([u64], edit [u64]) -> Diagnosis,
) -> Diagnosis {
  require grid.size == @rows, bits.size == @rows

  if not @is_tall() { return diagnose(grid, edit bits) }

  // `bits` holds the symbols until it's needed, which saves stack.
  var error = [u64(0); max_side]
  @rows_to_symbols(grid, edit bits[..@columns])
  diagnosis = diagnose(bits[..@columns], edit error[..@columns])
  if diagnosis is :correctable { @symbols_to_rows(error[..@columns], edit bits) }
  diagnosis
}

inline fn Code.rows_to_symbols(self, grid: [u64], edit symbols: [u64]) {
  proved require @is_tall() and grid.size == @rows and symbols.size == @columns
  claim symbols == @symbols(grid) by { transposing_gives_symbols(self, grid, symbols) }

  transpose(grid, edit symbols)
}

inline fn Code.symbols_to_rows(self, symbols: [u64], edit grid: [u64]) {
  proved require @is_tall() and grid.size == @rows and symbols.size == @columns
  claim if all_fit(symbols, @rows) { symbols == @symbols(grid) and all_fit(grid, @columns) } by {
    symbols_turn_back(self, symbols, grid)
  }

  transpose(symbols, edit grid)
}

inline fn Code.encode_tall<Method: Encoder>(self, code: Method, data: [u64], edit grid: [u64]) {
  proved require @is_tall() and code.shape() == @shape()
  proved require data.size == grid.size == @rows and all_fit(data, @data_columns)
  claim @stores(data, grid) and all_fit(grid, @columns)

  var word = [u64(0); max_side]
  transpose(data, edit word[..@data_columns])

  // A few checks are quicker to append to the data than to turn back with it. This asks the
  // method's limit and not the strength, so that each method's copy has just one of the branches.
  if 2 * Method.max_strength <= 8 {
    var checks = [u64(0); 8]
    code.write_checks(word[..@data_columns], edit checks[..2 * @strength])
    append_columns(data, @data_columns, checks, edit grid)
    proof appended_checks_are_stored(self, data, word[..@data_columns], checks, grid)
    return
  }

  code.write_checks(word[..@data_columns], edit word[@data_columns..@columns])
  transpose(word[..@columns], edit grid)
  proof {
    (symbols, checks) = (word[..@data_columns], word[@data_columns..@columns])
    encoding.checks_make_a_codeword(@rows, @strength, word[..@columns], symbols, checks)
    codeword_is_stored(self, data, word[..@columns], grid)
  }
}

// The damage to the grid, given an error in its symbols.
inline fn Code.damage_of<rank>(self, error: Error) -> Damage<rank> {
  var damage = Damage { rows: [u64(0); rank], columns: [u64(0); rank] }
  for l in 0..rank {
    (locator, value) = (error.locators[l], error.values[l])
    (damage.rows[l], damage.columns[l]) = if @is_tall() {
      (value, locator)
    } else {
      (locator, value)
    }
  }

  damage
}

// The known wires, as rows and columns of the grid's symbols.
inline fn Code.by_symbol(self, known: Wires) -> Wires {
  if @is_tall() { turned_wires(known) } else { known }
}

fn turned_wires(known: Wires) -> Wires { Wires { rows: known.columns, columns: known.rows } }
