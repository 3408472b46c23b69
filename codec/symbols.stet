// Turns a tall grid, so that the inner code only sees wide ones.

part of crosswire

inline fn Code.is_tall(self) -> Bool { @rows > @columns }

inline fn Code.with_symbols(self, grid: [u64], diagnose: fn([u64]) -> Diagnosis) -> Diagnosis {
  require grid.size == @rows

  if not @is_tall() { return diagnose(grid) }
  var symbols = [u64(0); max_side]
  @read_columns(grid, edit symbols[..@columns])
  diagnose(symbols[..@columns])
}

inline fn Code.read_columns(self, grid: [u64], edit symbols: [u64]) {
  proved require @is_tall() and grid.size == @rows and symbols.size == @columns
  claim symbols == @symbols(grid) by { transposing_gives_symbols(self, grid, symbols) }

  transpose(grid, edit symbols)
}

fn turned_wires(known: Wires) -> Wires { Wires { rows: known.columns, columns: known.rows } }
