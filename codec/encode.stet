// How `encode` works.

part of crosswire

simd fn Code.encode_by(self, code: any Encoder, data: [u64], edit grid: [u64]) {
  require data.size == @data_rows, grid.size == @rows
  proved require code.shape() == @shape()

  @check_data(data)
  if @is_tall() { return @encode_tall(code, data, edit grid) }

  words.copy_masked(data, u64.max_value(), edit grid[..data.size])
  code.write_checks(data, edit grid[@data_rows..])
  proof encoding.checks_make_a_codeword(@columns, @strength, grid, data, grid[@data_rows..])
}

inline fn Code.check_data(self, data: [u64]) {
  claim succeeds == all_fit(data, @data_columns)
  claim if fails DataTooWide { row } {
    0 <= row < data.size
      and all_fit(data[..row], @data_columns)
      and not fits(data[row], @data_columns)
  }

  mask = low_bits(@data_columns)
  prove every word: u64 {
    fits(word, @data_columns) == (word <= mask) and (word <= mask) == (word & ~mask == 0)
  }

  if not words.all_within(data, mask) and data.find_where(word => word > mask) is some(row) {
    fail DataTooWide { row }
  }
}
