import crosswire { Accept, Code, Repair, Wires }

// What's known of the wires that a bank of grids shares.
pub type Bank { pub readonly known: Wires = Wires {} }

pub fn Bank.new() -> Bank { Bank {} }

pub fn Bank.read(
  edit self,
  code: Code,
  edit grid: [u64],
  edit data: [u64],
  accept: Accept = :few_wires,
) -> Repair {
  repair = code.decode_known(edit grid, edit data, @known, accept)
  @known = @known.union(repair.new_wires)
  repair
}

fn main() {
  code = Code.new(rows: 8, columns: 8, strength: 2)
  var bank = Bank.new(), grid = [u64(0); 8], data = [u64(0); 4]

  // Row 1 sticks on. Later column 5 is inverted too, and then column 0.
  for inverted in [u64(0), 0b10_0000, 0b10_0001] {
    code.encode([0x12, 0x34, 0x56, 0x78], edit grid)
    grid[1] = 0xff
    for edit row in grid { row ^= inverted }

    repair = bank.read(code, edit grid, edit data) catch e {
      Log.line("{e}")  // The grid and the data are as they were.
      continue
    }

    Console.print("{data.map(word => word.hex(2)).join(" ")}, new: {repair.new_wires}")
  }
}
