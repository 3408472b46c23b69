// Turns a tall grid, so that the inner code only sees wide ones.

part of crosswire

inline fn Code.is_tall(self) -> Bool { @rows > @columns }

inline fn Code.with_symbols(self, grid: [u64], diagnose: fn([u64]) -> Diagnosis) -> Diagnosis {
  require grid.size == @rows

  if not @is_tall() { return diagnose(grid) }
  var symbols = [u64(0); max_side]
  @read_columns(grid, edit symbols[..@columns])
  diagnose(symbols[..@columns])
}

inline fn Code.read_columns(self, grid: [u64], edit symbols: [u64]) {
  proved require @is_tall() and grid.size == @rows and symbols.size == @columns
  claim symbols == @symbols(grid) by { transposing_gives_symbols(self, grid, symbols) }

  transpose(grid, edit symbols)
}

inline fn Code.encode_tall(
  self,
  data: [u64],
  edit grid: [u64],
  write_checks: fn([u64], edit [u64]),
) {
  proved require @is_tall() and data.size == grid.size == @rows and all_fit(data, @data_columns)
  claim @stores(data, grid) and all_fit(grid, @columns)

  // There's room to read eight checks after any data.
  var word = [u64(0); max_side + 8]
  transpose(data, edit word[..@data_columns])
  write_checks(word[..@data_columns], edit word[@data_columns..@columns])
  spec symbols = word[..@columns]
  proof encoding.checks_make_a_codeword(
    @rows,
    @strength,
    symbols,
    word[..@data_columns],
    word[@data_columns..@columns],
  )

  // A few checks are quicker to append to the data than to turn back with it.
  if 2 * @strength <= 8 {
    checks = words.lanes_of(k => word[@data_columns + k])
    append_columns(data, @data_columns, checks, edit grid)
    proof appending_transposes(data, symbols, @data_columns, checks, grid)
  } else {
    transpose(word[..@columns], edit grid)
  }

  proof codeword_is_stored(self, data, symbols, grid)
}

fn turned_wires(known: Wires) -> Wires { Wires { rows: known.columns, columns: known.rows } }
