// How `encode` works.

part of crosswire

simd fn Code.encode_factoring(self, code: any FactoringCode, data: [u64], edit grid: [u64]) {
  require data.size == @data_rows, grid.size == @rows
  proved require code.shape() == @shape()

  @check_data(data)
  if not @is_tall() {
    words.copy_masked(data, u64.max_value(), edit grid[..data.size])
    code.write_checks(data, edit grid[@data_rows..])
    proof encoding.checks_make_a_codeword(@columns, @strength, grid, data, grid[@data_rows..])
    return
  }

  var symbols = [u64(0); max_side]
  transpose(data, edit symbols[..@data_columns])
  var checks = [u64(0); 8]
  code.write_checks(symbols[..@data_columns], edit checks[..2 * @strength])
  append_columns(data, @data_columns, checks, edit grid)
  proof appended_checks_are_stored(self, data, symbols[..@data_columns], checks, grid)
}

simd fn Code.encode_general(self, code: Gabidulin, data: [u64], edit grid: [u64]) {
  require data.size == @data_rows, grid.size == @rows
  proved require code.shape() == @shape()

  @check_data(data)
  if not @is_tall() {
    grid[..@data_rows].copy_from(data)
    return code.encode(edit grid)
  }

  var symbols = [u64(0); max_side]
  transpose(data, edit symbols[..@data_columns])
  code.encode(edit symbols[..@columns])
  transpose(symbols[..@columns], edit grid)
  proof codeword_is_stored(self, data, symbols[..@columns], grid)
}

inline fn Code.check_data(self, data: [u64]) {
  claim succeeds == all_fit(data, @data_columns)
  claim if fails DataTooWide { row } {
    0 <= row < data.size
      and all_fit(data[..row], @data_columns)
      and not fits(data[row], @data_columns)
  }

  mask = low_bits(@data_columns)
  prove every word: u64 {
    fits(word, @data_columns) == (word <= mask) and (word <= mask) == (word & ~mask == 0)
  }

  if not words.all_within(data, mask) and data.find_where(word => word > mask) is some(row) {
    fail DataTooWide { row }
  }
}
