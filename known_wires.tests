// Worked cases of decoding with known wires. Unless they say otherwise, they're 8 by 8 at
// strength 2.

import random
import ./helpers/draws { any_data, encoded, sample_data, sample_grid }
import ./helpers/faults { damaged }

fn wires(rows: [Int], columns: [Int]) -> Wires {
  var set = Wires {}
  for row in rows { set = set.with_row(row) }
  for column in columns { set = set.with_column(column) }
  set
}

fn restored(received: [u64], known: Wires, accept: Accept = :few_wires) -> Repair {
  var grid = copy received, data = [u64(7); 4]
  repair = Code.new(8, 8, 2).decode_known(edit grid, edit data, known, accept)
  expect grid == sample_grid and data == sample_data
  repair
}

fn check_too_damaged(received: [u64], known: Wires) {
  var grid = copy received, data = [u64(7); 4]
  expect Code.new(8, 8, 2).decode_known(edit grid, edit data, known) fails TooDamaged {}
  expect grid == received and data == [7; 4]
}

fn check_bad_set(code: Code, known: Wires, reason: BadWires) {
  var grid = encoded(code, List.filled(code.data_rows, u64(1)))
  var data = List.filled(code.data_rows, u64(7))
  for flips in [u64(0), 1] {
    grid[0] ^= flips
    received = copy grid
    _ = code.decode_known(edit grid, edit data, known) catch BadWires(found) {
      expect found == reason and grid == received and data.all(word => word == 7)
      continue
    }

    panic("the set was accepted")
  }
}

test "twice the strength in known wires is repaired" {
  received: [u64; 8] = [0x36, 0xdb, 0x72, 0x5c, 0x40, 0x92, 0x24, 0xda]
  known = wires([1, 6], [2, 5])
  expect restored(received, known) == Repair { wires: known, new_wires: Wires {} }
  check_too_damaged(received, Wires {})
}

test "a third broken wire is repaired once the other two are known" {
  var known = Wires {}
  first = restored([0x12, 0xff, 0x56, 0x78, 0x64, 0xb6, 0x4a, 0xfe], known)
  expect first == Repair { wires: wires([1], []), new_wires: wires([1], []) }

  known = known.union(first.new_wires)
  second = restored([0x32, 0xdf, 0x76, 0x58, 0x44, 0x96, 0x6a, 0xde], known)
  expect second == Repair { wires: wires([1], [5]), new_wires: wires([], [5]) }

  received: [u64; 8] = [0x33, 0xdf, 0x77, 0x59, 0x45, 0x97, 0x6b, 0xdf]
  check_too_damaged(received, known)
  known = known.union(second.new_wires)
  expect restored(received, known)
    == Repair { wires: wires([1], [0, 5]), new_wires: wires([], [0]) }
}

test "a sound wire that's named isn't reported, but spends strength" {
  expect restored(sample_grid, wires([0, 7], [3]))
    == Repair { wires: Wires {}, new_wires: Wires {} }
  check_too_damaged([0x32, 0xdf, 0x76, 0x58, 0x44, 0x96, 0x6a, 0xde], wires([7], []))
}

test "the wires needn't be the known ones and the new ones" {
  expect restored([0x92, 0x34, 0x56, 0x5c, 0x64, 0xb6, 0x4a, 0xfe], wires([], [2, 5]))
    == Repair { wires: wires([0, 3], []), new_wires: wires([0], []) }
}

test "damage of low rank off the known wires is only repaired on request" {
  received: [u64; 8] = [0xcd, 0x00, 0x89, 0x87, 0x9b, 0x49, 0x95, 0x01]
  check_too_damaged(received, wires([1], [5]))
  expect restored(received, wires([1], [5]), :low_rank)
    == Repair { wires: Wires { rows: 0xff }, new_wires: Wires { rows: 0xfd } }
}

test "with twice the strength known, nothing is left to check with" {
  var grid: [u64; 8] = [0x13, 0x34, 0x56, 0x78, 0x64, 0xb6, 0x4a, 0xfe], data = [u64(0); 4]
  check_too_damaged(grid, wires([4, 5, 6], []))
  known = wires([4, 5, 6, 7], [])
  expect Code.new(8, 8, 2).decode_known(edit grid, edit data, known)
    == Repair { wires: known, new_wires: Wires {} }
  expect grid == [0x13, 0x34, 0x56, 0x78, 0x77, 0x28, 0xf2, 0xf8]
  expect data == [0x13, 0x34, 0x56, 0x78]
}

test "a bad set is refused, whether or not the grid is damaged" {
  code = Code.new(8, 8, 2)
  check_bad_set(code, wires([0, 1, 2, 3, 4], []), :too_many(count: 5, limit: 4))
  check_bad_set(code, wires([], [8, 63]), :column_outside(8))
  check_bad_set(code, wires([0, 1, 2, 3, 4, 9, 12], [8]), :row_outside(9))
}

test "a bad set is judged by the grid's own sides" {
  check_bad_set(Code.new(6, 4, 1), wires([5], [4]), :column_outside(4))
  check_bad_set(Code.new(4, 6, 1), wires([4], [5]), :row_outside(4))
  all = Wires { rows: u64.max_value(), columns: u64.max_value() }
  check_bad_set(Code.new(64, 63, 31), all, :column_outside(63))
  check_bad_set(Code.new(64, 64, 31), all, :too_many(count: 128, limit: 62))
}

expect "{BadWires.row_outside(9)}" == "known row 9 is outside the grid"
expect "{BadWires.column_outside(8)}" == "known column 8 is outside the grid"
expect "{BadWires.too_many(5, 4)}" == "5 wires are known, and the limit is 4"

test "a tall grid's known row and column are repaired" {
  var grid: [u64; 6] = [0x80, 0x8b, 0x8a, 0x82, 0x8c, 0x8b], data = [u64(0); 6]
  known = wires([3], [0])
  expect Code.new(6, 4, 1).decode_known(edit grid, edit data, known)
    == Repair { wires: known, new_wires: Wires {} }
  expect grid == [0x81, 0x8a, 0x8b, 0x8c, 0x8d, 0x8a] and data == [1, 2, 3, 0, 1, 2]
}

test "a tall grid of strength 5 is repaired with four known wires and three new ones" {
  code = Code.new(12, 11, 5)
  written: [u64; 12] = [1, 0, 1, 1, 0, 0, 1, 0, 1, 1, 1, 0]
  sound = encoded(code, written)
  expect sound
    == [0x67d, 0x104, 0x31b, 0x2f9, 0x3b0, 0x080, 0x24f, 0x02a, 0x34f, 0x065, 0x259, 0x76a]

  received: [u64; 12] = [
    0x58d, 0x50b, 0x714, 0x6f6, 0x7bf, 0x48f, 0x640, 0x425, 0x740, 0x46a, 0x656, 0x49a,
  ]
  var grid = copy received, data = [u64(7); 12]
  expect code.decode_known(edit grid, edit data, wires([0, 11], [0])) fails TooDamaged {}
  expect grid == received and data == [7; 12]

  expect code.decode_known(edit grid, edit data, wires([0, 11], [0, 1]))
    == Repair { wires: wires([0, 11], [0, 1, 2, 3, 10]), new_wires: wires([], [2, 3, 10]) }
  expect grid == sound and data == written
}

test "the largest grid is repaired with 60 known wires and a new one" {
  code = Code.new(64, 64, 31)
  var rng = random.new(1), data = [u64(0); 2]
  written = any_data(code, edit rng)
  sound = encoded(code, written)

  known = wires(List.filled_by(30, i => i), List.filled_by(30, i => 34 + i))
  var grid = damaged(code, sound, known, :noisy, edit rng)
  grid[63] = ~grid[63]
  expect code.decode_known(edit grid, edit data, known).new_wires == wires([63], [])
  expect grid == sound and data == written
}

test "a single bit is blamed on its column, if that's known and its row isn't" {
  received: [u64; 8] = [0x12, 0x34, 0x56, 0x58, 0x64, 0xb6, 0x4a, 0xfe]
  row = wires([3], [])
  expect restored(received, wires([], [5])) == Repair { wires: wires([], [5]), new_wires: Wires {} }
  expect restored(received, wires([], [2])) == Repair { wires: row, new_wires: row }
  expect restored(received, Wires {}) == Repair { wires: row, new_wires: row }
  expect restored(received, wires([3], [5])) == Repair { wires: row, new_wires: Wires {} }
}

test "each known wire that spoiled a bit is blamed, and no other" {
  expect restored([0x12, 0x3f, 0x56, 0x7c, 0x64, 0xb6, 0x6a, 0xfe], wires([1], [2, 5, 7]))
    == Repair { wires: wires([1], [2, 5]), new_wires: Wires {} }
  expect restored([0x12, 0x34, 0x72, 0x78, 0x64, 0xb6, 0x6e, 0xfe], wires([], [2, 5]))
    == Repair { wires: wires([], [2, 5]), new_wires: Wires {} }
}

test "a new wire is blamed along with a known one" {
  expect restored([0x92, 0x34, 0x56, 0x58, 0x64, 0xb6, 0x4a, 0xfe], wires([], [5]))
    == Repair { wires: wires([0], [5]), new_wires: wires([0], []) }
  expect restored([0x12, 0x34, 0x56, 0x78, 0x45, 0xb6, 0x4a, 0xff], wires([], [5]))
    == Repair { wires: wires([], [0, 5]), new_wires: wires([], [0]) }
}

test "a known wire is blamed in a repair of low rank" {
  expect restored([0x11, 0x37, 0x56, 0x78, 0x44, 0xb6, 0x4a, 0xfe], wires([], [5]), :low_rank)
    == Repair { wires: wires([0, 1], [5]), new_wires: wires([0, 1], []) }
}

test "a tall grid's known column is blamed" {
  var grid: [u64; 6] = [0x01, 0x0a, 0x0b, 0x0c, 0x0c, 0x0a], data = [u64(0); 6]
  expect Code.new(6, 4, 1).decode_known(edit grid, edit data, wires([], [0]))
    == Repair { wires: wires([], [0]), new_wires: Wires {} }
  expect grid == [0x01, 0x0a, 0x0b, 0x0c, 0x0d, 0x0a] and data == [1, 2, 3, 0, 1, 2]
}

test "the largest grid's 62 known columns are blamed for a bit each" {
  code = Code.new(64, 64, 31)
  var rng = random.new(1), data = [u64(0); 2]
  written = any_data(code, edit rng)
  sound = encoded(code, written)

  var grid = copy sound
  for row in 0..62 { grid[row] ^= u64(1) << (row + 2) }

  known = wires([], List.filled_by(62, i => i + 2))
  expect code.decode_known(edit grid, edit data, known)
    == Repair { wires: known, new_wires: Wires {} }
  expect grid == sound and data == written
}

test "a sound wire is still blamed where the known ones would make a larger set" {
  // One row covers the bits of two known columns, and then one column those of two known rows.
  expect restored([0x12, 0x34, 0x56, 0x5c, 0x64, 0xb6, 0x4a, 0xfe], wires([], [2, 5]))
    == Repair { wires: wires([3], []), new_wires: Wires {} }
  expect restored([0x12, 0x34, 0x56, 0x58, 0x64, 0xb6, 0x6a, 0xfe], wires([3, 6], []))
    == Repair { wires: wires([], [5]), new_wires: Wires {} }

  // That doesn't stop column 0 from getting the blame for its bit of row 7.
  expect restored([0x12, 0x34, 0x56, 0x5c, 0x64, 0xb6, 0x4a, 0xff], wires([], [0, 2, 5]))
    == Repair { wires: wires([3], [0]), new_wires: Wires {} }
}

test "of the 64 ways for two known columns to flip a bit each, 8 blame a row" {
  known = wires([], [2, 5])
  var row_blames = 0
  for first in 0..8 {
    for second in 0..8 {
      var received = copy sample_grid
      received[first] ^= 1 << 2
      received[second] ^= 1 << 5
      repair = restored(received, known)
      blamed = if first == second { wires([first], []) } else { known }
      expect repair == Repair { wires: blamed, new_wires: Wires {} }
      if repair.wires.rows != 0 { row_blames += 1 }
    }
  }

  expect row_blames == 8
}
