import crosswire

fn main() {
  // Any two wires of this 8 by 8 grid may break. That leaves four rows for data.
  code = crosswire.Code.new(rows: 8, columns: 8, strength: 2)
  var grid = [u64(0); 8], data = [u64(0); 4]
  code.encode([0x12, 0x34, 0x56, 0x78], edit grid)

  grid[1] = 0xff                          // Row 1 sticks on.
  for edit row in grid { row ^= 1 << 5 }  // Column 5 is inverted.

  wires = code.decode(edit grid, edit data) catch e {
    Log.line("{e}")  // The grid and the data are as they were.
    return
  }

  Console.print("{wires}")                                    // row 1, column 5
  Console.print("{data.map(word => word.hex(2)).join(" ")}")  // 12 34 56 78
}
