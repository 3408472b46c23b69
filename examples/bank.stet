import crosswire { Accept, Code, Wires }

// What's known of the wires that a bank of grids shares. Use it with one code.
pub type Bank { pub readonly known: Wires, wrong_before: [u64; 64] }

pub fn Bank.new() -> Bank { Bank { known: Wires {}, wrong_before: [0; 64] } }

pub fn Bank.read(
  edit self,
  code: Code,
  edit grid: [u64],
  edit data: [u64],
  accept: Accept = :few_wires,
) {
  var received = [u64(0); 64]
  received[..code.rows].copy_from(grid)
  new_wires = code.decode_known(edit grid, edit data, @known, accept).new_wires

  // Learn nothing from more wires than the allowance. That keeps the set under twice the strength.
  if @known.count() + 2 * new_wires.count() > 2 * code.strength { return }

  var rows = u64(0), columns = u64(0), columns_with_one = u64(0)
  for row in 0..code.rows {
    if @known.has_row(row) { continue }
    wrong = (received[row] ^ grid[row]) & ~@known.columns
    wrong_again = wrong & @wrong_before[row]
    @wrong_before[row] |= wrong

    if wrong_again.count_ones() >= 2 { rows |= u64(1) << row }
    columns |= wrong_again & columns_with_one
    columns_with_one |= wrong_again
  }

  @known = @known.union(Wires { rows: rows & new_wires.rows, columns: columns & new_wires.columns })
}

fn main() {
  code = Code.new(rows: 8, columns: 8, strength: 2)
  var bank = Bank.new(), grid = [u64(0); 8], data = [u64(0); 4]

  // Row 1 sticks on. Later column 5 is inverted too, and then column 0.
  for inverted in [u64(0), 0, 0b10_0000, 0b10_0000, 0b10_0001, 0b10_0001] {
    code.encode([0x12, 0x34, 0x56, 0x78], edit grid)
    grid[1] = 0xff
    for edit row in grid { row ^= inverted }

    bank.read(code, edit grid, edit data) catch e {
      Log.line("{e}")  // The grid and the data are as they were.
      continue
    }

    Console.print("{data.map(word => word.hex(2)).join(" ")}, known: {bank.known}")
  }
}
