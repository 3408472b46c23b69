import random { Rng }
import ./helpers/draws { AnySide, any_code, any_data, encoded, sample_data }
import ./helpers/faults { slipped, worn }
import ./helpers/plain

fn check_repair(code: Code, data: [u64], received: [u64]) {
  stored = encoded(code, data)
  var grid = copy received, found = List.filled(code.data_rows, u64.max_value())
  broken = code.decode(edit grid, edit found)
  expect grid == stored and found == data

  error = plain.xor(received, stored)
  expect plain.covers(broken.rows, broken.columns, error) and broken.count() <= code.strength
  if code.rows <= 8 { expect broken.count() == plain.smallest_cover(error).0 }
}

fn check_repairs(code: Code, edit rng: Rng) {
  data = any_data(code, edit rng)
  for count in 0..=code.strength {
    check_repair(code, data, worn(code, encoded(code, data), count, edit rng))
  }
}

test "a stuck row and an inverted column are repaired and named" {
  code = Code.new(rows: 8, columns: 8, strength: 2)
  var grid = [u64(0); 8], data = [u64(0); 4]
  code.encode(sample_data, edit grid)
  grid[1] = 0xff
  for edit row in grid { row ^= 1 << 5 }
  expect "{code.decode(edit grid, edit data)}" == "row 1, column 5"
  expect data == sample_data
}

test "the format, worked by hand" {
  // In GF(8), the checks of the data 1 solve 1 + a x + b x^2 = 0 and 1 + a x^2 + b x^4 = 0, which
  // gives a = x and b = x^2 + x.
  expect encoded(Code.new(3, 3, 1), [1]) == [1, 0b010, 0b110]
}

test "a tall grid is stored as the transpose of a wide one" {
  var rng = random.new(4)
  (tall, wide) = (Code.new(37, 11, 2), Code.new(11, 37, 2))
  expect (tall.data_rows, tall.data_columns) == (37, 7)
  data = any_data(wide, edit rng)
  expect encoded(tall, plain.transposed(data, 37)) == plain.transposed(encoded(wide, data), 37)
}

test "every way to break one wire of a small grid is repaired" {
  (rows, columns) = each((3, 3), (4, 6), (6, 4), (7, 7))
  code = Code.new(rows, columns, 1)
  var rng = random.new(5)
  data = any_data(code, edit rng)
  stored = encoded(code, data)
  for row in 0..rows {
    for flips in 0..1 << columns {
      var grid = copy stored
      grid[row] ^= u64(flips)
      check_repair(code, data, grid)
    }
  }

  for column in 0..columns {
    for flips in 0..1 << rows {
      check_repair(
        code,
        data,
        List.filled_by(rows, row => stored[row] ^ (u64((flips >> row) & 1) << column)),
      )
    }
  }
}

test "damage within the strength is repaired" (rows: AnySide, columns: AnySide, seed: Int) {
  var rng = random.new(seed)
  check_repairs(any_code(rows, columns, max_strength: 4, edit rng), edit rng)
}

test "the largest grid is repaired at the greatest strength" {
  var rng = random.new(1)
  check_repairs(Code.new(64, each(63, 64), 31), edit rng)
}

test "heavier damage is refused with nothing changed, or leaves a valid grid" {
  (rows, columns, strength) =
    each((4, 4, 1), (5, 5, 2), (8, 8, 2), (6, 18, 2), (18, 6, 2), (16, 64, 3))
  accept = each(Accept.all)
  code = Code.new(rows, columns, strength)
  var rng = random.new(2), refusals = 0
  for _ in 0..200 {
    received = worn(code, encoded(code, any_data(code, edit rng)), strength + 2, edit rng)
    var grid = copy received, data = List.filled(code.data_rows, u64(7))
    broken = code.decode(edit grid, edit data, accept) catch _ {
      expect grid == received and data.all(word => word == 7)
      refusals += 1
      continue
    }

    error = plain.xor(grid, received)
    expect grid == encoded(code, data)
    expect plain.covers(broken.rows, broken.columns, error) and plain.rank(error) <= strength
    if accept is :few_wires { expect broken.count() <= strength }
  }

  expect refusals > 0
}

test "damage of low rank on many wires is only repaired on request" {
  code = Code.new(8, 8, 1)
  stored = encoded(code, [1, 2, 3, 4, 5, 6])
  var grid = copy stored, data = [u64(0); 6]
  for row in [0, 3, 7] { grid[row] ^= 0xff }
  expect code.decode(edit grid, edit data) fails TooDamaged {}
  expect "{code.decode(edit grid, edit data, :low_rank)}" == "row 0, row 3, row 7"
  expect grid == stored
}

test "damage of low rank in a tall grid is only repaired on request" {
  code = Code.new(6, 4, 1)
  stored = encoded(code, [1, 2, 3, 0, 1, 2])
  expect stored == [0x1, 0xa, 0xb, 0xc, 0xd, 0xa]

  received: [u64; 6] = [0x4, 0xf, 0xe, 0x9, 0x8, 0xf]
  var grid = copy received, data = [u64(7); 6]
  expect code.decode(edit grid, edit data) fails TooDamaged {}
  expect grid == received and data == [7; 6]
  expect "{code.decode(edit grid, edit data, :low_rank)}" == "column 0, column 2"
  expect grid == stored and data == [1, 2, 3, 0, 1, 2]
}

// The README warns of these, which follow from the stored format.
test "at strength 1, two stray bits can pass for a broken row, however large the grid" {
  code = Code.new(64, 64, 1)
  var grid = encoded(code, [0; 62]), data = [u64(0); 62]
  grid[0] ^= 0b1000
  grid[2] ^= 0b0001
  expect "{code.decode(edit grid, edit data)}" == "row 1"
  expect data[..3] == [0b1000, 0b0110, 0b0001]
}

test "a grid that has lost every bit passes for an undamaged one" {
  var grid = [u64(0); 16], data = [u64(7); 8]
  expect Code.new(16, 16, 4).decode(edit grid, edit data).count() == 0
  expect data == [0; 8]
}

test "three rows stuck off can take away a lone bit, and pass for two others" {
  code = Code.new(16, 16, 2)
  var data = [u64(0); 12]
  data[0] = 1
  var grid = encoded(code, data)
  expect grid[12..] == [0x9971, 0xb40d, 0x4422, 0x5d4d]

  for row in [0, 12, 13] { grid[row] = 0 }
  expect "{code.decode(edit grid, edit data)}" == "row 14, row 15"
  expect data == [0; 12]
}

test "a grid that has slipped by one bit passes for one with four broken columns" {
  code = Code.new(16, 16, 4)
  stored = encoded(code, [0x1234, 0x5678, 0x9abc, 0xdef0, 0, 0, 0, 0])
  var grid = slipped(code, stored), data = [u64(0); 8]
  expect "{code.decode(edit grid, edit data)}" == "column 0, column 2, column 3, column 5"
  expect data == [0x2468, 0xacf0, 0x3555, 0xbdcd, 0, 0, 0, 0]
}

test "bits beyond the last column are left alone" {
  (rows, columns) = each((5, 7), (7, 7), (7, 5), (40, 9))
  count = each(0, 2)
  code = Code.new(rows, columns, 2)
  var rng = random.new(3)
  data = any_data(code, edit rng)
  stored = encoded(code, data)
  outside = List.filled_by(rows, _ => rng.next() <<% columns)
  var grid = plain.xor(worn(code, stored, count, edit rng), outside), found = copy data
  _ = code.decode(edit grid, edit found)
  expect grid == plain.xor(stored, outside) and found == data
}

test "data that wouldn't fit is refused" {
  var grid = [u64(9); 4]
  expect Code.new(4, 8, 1).encode([0xff, 0x100], edit grid) fails DataTooWide { row: 1 }
  expect grid == [9, 9, 9, 9]
}

test "a tall grid's data is narrower than the grid" {
  var grid = [u64(9); 6]
  expect Code.new(6, 4, 1).encode([1, 2, 4, 0, 8, 2], edit grid) fails DataTooWide { row: 2 }
  expect grid == [9; 6]
  expect "{DataTooWide { row: 2 }}" == "row 2 of the data has a bit beyond the last data column"
}

expect Code.new(2, 8, 1) fails :bad_side(2)
expect Code.new(8, 65, 1) fails :bad_side(65)
expect Code.new(8, 8, 0) fails :bad_strength(0)
expect Code.new(8, 16, 4) fails :bad_strength(4)
expect Code.new(8, 8, Int.max_value()) fails :bad_strength(_)

fn refusal(rows: Int, columns: Int, strength: Int) -> Text {
  _ = Code.new(rows, columns, strength) catch e { return "{e}" }
  "accepted"
}

test "the first fault of a shape is the one named" {
  expect refusal(2, 65, 0) == "a grid's side has to be from 3 to 64 bits, and not 2"
  expect refusal(8, 65, 0) == "a grid's side has to be from 3 to 64 bits, and not 65"
  expect refusal(9, 6, 3)
    == "the strength has to be at least 1, and under half the grid's shorter side, and not 3"
}
