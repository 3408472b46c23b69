import random { Rng }
import ./tests/plain
import ./tests/reference { Reference }

fn any_data(code: Code, edit rng: Rng) -> List<u64> {
  List.filled_by(code.data_rows, _ => plain.low_bits(rng.next(), code.data_columns))
}

fn encoded(code: Code, data: [u64]) -> List<u64> {
  var grid = List.filled(code.rows, u64.max_value())
  code.encode(data, edit grid)
  grid
}

// Breaks `count` wires, which may repeat. Each is stuck at 0 or 1, inverted, noisy or wrong in one
// bit.
fn damaged(code: Code, grid: [u64], count: Int, edit rng: Rng) -> List<u64> {
  var broken = copy grid
  for _ in 0..count {
    is_row = rng.chance(0.5)
    (wire, length) = if is_row {
      (rng.below(code.rows), code.columns)
    } else {
      (rng.below(code.columns), code.rows)
    }

    (fault, spot) = (rng.below(5), rng.below(length))
    for at in 0..length {
      (row, column) = if is_row { (wire, at) } else { (at, wire) }
      is_set = plain.bit(broken[row], column)
      flips = [is_set, not is_set, true, rng.chance(0.5), at == spot]
      if flips[fault] { broken[row] ^= u64(1) << column }
    }
  }

  broken
}

fn check_repair(code: Code, data: [u64], received: [u64]) {
  stored = encoded(code, data)
  var grid = copy received, found = List.filled(code.data_rows, u64.max_value())
  broken = code.decode(edit grid, edit found)
  expect grid == stored and found == data

  error = plain.xor(received, stored)
  expect plain.covers(broken.rows, broken.columns, error) and broken.count() <= code.strength
  if code.rows <= 8 { expect broken.count() == plain.smallest_cover(error).0 }
}

fn check_repairs(code: Code, edit rng: Rng) {
  data = any_data(code, edit rng)
  for count in 0..=code.strength {
    check_repair(code, data, damaged(code, encoded(code, data), count, edit rng))
  }
}

test "a stuck row and an inverted column are repaired and named" {
  code = Code.new(rows: 8, columns: 8, strength: 2)
  var grid = [u64(0); 8], data = [u64(0); 4]
  code.encode([0x12, 0x34, 0x56, 0x78], edit grid)
  grid[1] = 0xff
  for edit row in grid { row ^= 1 << 5 }
  expect "{code.decode(edit grid, edit data)}" == "row 1, column 5"
  expect data == [0x12, 0x34, 0x56, 0x78]
}

test "the format, worked by hand" {
  // In GF(8), the checks of the data 1 solve 1 + a x + b x^2 = 0 and 1 + a x^2 + b x^4 = 0, which
  // gives a = x and b = x^2 + x.
  expect encoded(Code.new(3, 3, 1), [1]) == [1, 0b010, 0b110]
}

test "a tall grid is stored as the transpose of a wide one" {
  var rng = random.new(4)
  (tall, wide) = (Code.new(37, 11, 2), Code.new(11, 37, 2))
  expect (tall.data_rows, tall.data_columns) == (37, 7)
  data = any_data(wide, edit rng)
  expect encoded(tall, plain.transposed(data, 37)) == plain.transposed(encoded(wide, data), 37)
}

test "every way to break one wire of a small grid is repaired" {
  (rows, columns) = each((3, 3), (4, 6), (6, 4), (7, 7))
  code = Code.new(rows, columns, 1)
  var rng = random.new(5)
  data = any_data(code, edit rng)
  stored = encoded(code, data)
  for row in 0..rows {
    for flips in 0..1 << columns {
      var grid = copy stored
      grid[row] ^= u64(flips)
      check_repair(code, data, grid)
    }
  }

  for column in 0..columns {
    for flips in 0..1 << rows {
      check_repair(
        code,
        data,
        List.filled_by(rows, row => stored[row] ^ (u64((flips >> row) & 1) << column)),
      )
    }
  }
}

type AnySide = Int where 3 <= it <= 64

test "damage within the strength is repaired" (rows: AnySide, columns: AnySide, seed: Int) {
  var rng = random.new(seed)
  check_repairs(
    Code.new(rows, columns, rng.between(1, min((min(rows, columns) - 1) / 2, 4))),
    edit rng,
  )
}

test "the largest grid is repaired at the greatest strength" {
  var rng = random.new(1)
  check_repairs(Code.new(64, each(63, 64), 31), edit rng)
}

test "heavier damage is refused with nothing changed, or leaves a valid grid" {
  (rows, columns, strength) =
    each((4, 4, 1), (5, 5, 2), (8, 8, 2), (6, 18, 2), (18, 6, 2), (16, 64, 3))
  accept = each(Accept.all)
  code = Code.new(rows, columns, strength)
  var rng = random.new(2), refusals = 0
  for _ in 0..200 {
    received = damaged(code, encoded(code, any_data(code, edit rng)), strength + 2, edit rng)
    var grid = copy received, data = List.filled(code.data_rows, u64(7))
    broken = code.decode(edit grid, edit data, accept) catch _ {
      expect grid == received and data.all(word => word == 7)
      refusals += 1
      continue
    }

    error = plain.xor(grid, received)
    expect grid == encoded(code, data)
    expect plain.covers(broken.rows, broken.columns, error) and plain.rank(error) <= strength
    if accept is :few_wires { expect broken.count() <= strength }
  }

  expect refusals > 0
}

// Flips the bits where some rows cross some columns, which adds at most 1 to the damage's rank.
fn flip_crossings(code: Code, edit grid: [u64], edit rng: Rng) {
  (rows, columns) = (any_lines(code.rows, edit rng), any_lines(code.columns, edit rng))
  for row in 0..code.rows {
    if plain.bit(rows, row) { grid[row] ^= columns }
  }
}

fn any_lines(count: Int, edit rng: Rng) -> u64 {
  if rng.chance(0.5) { return plain.low_bits(rng.next(), count) }
  (u64(1) << rng.below(count)) | (u64(1) << rng.below(count))
}

fn check_same_decode(code: Code, reference: Reference, received: [u64]) {
  repair = reference.repair(received)
  for accept in Accept.all {
    var grid = copy received, data = List.filled(code.data_rows, u64(7))
    if repair is some((repaired, broken))
        and (accept is :low_rank or broken.count() <= code.strength) {
      expect code.decode(edit grid, edit data, accept) == broken
      expect grid == repaired
      expect data == repaired[..code.data_rows].map(row => plain.low_bits(row, code.data_columns))
    } else {
      expect code.decode(edit grid, edit data, accept) fails TooDamaged {}
      expect grid == received and data.all(word => word == 7)
    }
  }
}

// The damage is from none to too much, on wires and off them, and the unused bits hold noise.
fn check_same_answers(rows: Int, columns: Int, strength: Int, trials: Int, edit rng: Rng) {
  code = Code.new(rows, columns, strength)
  reference = Reference.new(rows, columns, strength)
  for _ in 0..trials {
    data = any_data(code, edit rng)
    stored = encoded(code, data)
    expect stored == reference.encode(data)

    var grid = damaged(code, stored, rng.between(0, strength + 1), edit rng)
    while rng.chance(0.25) { flip_crossings(code, edit grid, edit rng) }
    for edit row in grid { row |= rng.next() & ~low_bits(columns) }
    check_same_decode(code, reference, grid)
  }
}

test "the benchmark's shapes get the reference's answers" {
  (rows, columns, strength) = each((8, 8, 1), (16, 16, 2), (16, 32, 3), (64, 16, 2), (64, 64, 4))
  var rng = random.new(6)
  check_same_answers(rows, columns, strength, 150, edit rng)
}

// Zeros and ties, which a shortcut can trip on, are only common in a small field.
test "the smallest grids of each strength get the reference's answers" {
  strength = each(1..=5)
  (more_rows, more_columns) = each((0, 0), (1, 0), (0, 1), (1, 1))
  var rng = random.new(7)
  side = 2 * strength + 1
  check_same_answers(side + more_rows, side + more_columns, strength, 150, edit rng)
}

test "any shape gets the reference's answers" (rows: AnySide, columns: AnySide, seed: Int) {
  var rng = random.new(seed)
  strength = rng.between(1, min((min(rows, columns) - 1) / 2, 5))
  check_same_answers(rows, columns, strength, 8, edit rng)
}

test "damage of low rank on many wires is only repaired on request" {
  code = Code.new(8, 8, 1)
  stored = encoded(code, [1, 2, 3, 4, 5, 6])
  var grid = copy stored, data = [u64(0); 6]
  for row in [0, 3, 7] { grid[row] ^= 0xff }
  expect code.decode(edit grid, edit data) fails TooDamaged {}
  expect "{code.decode(edit grid, edit data, :low_rank)}" == "row 0, row 3, row 7"
  expect grid == stored
}

test "damage of low rank in a tall grid is only repaired on request" {
  code = Code.new(6, 4, 1)
  stored = encoded(code, [1, 2, 3, 0, 1, 2])
  expect stored == [0x1, 0xa, 0xb, 0xc, 0xd, 0xa]

  received: [u64; 6] = [0x4, 0xf, 0xe, 0x9, 0x8, 0xf]
  var grid = copy received, data = [u64(7); 6]
  expect code.decode(edit grid, edit data) fails TooDamaged {}
  expect grid == received and data == [7; 6]
  expect "{code.decode(edit grid, edit data, :low_rank)}" == "column 0, column 2"
  expect grid == stored and data == [1, 2, 3, 0, 1, 2]
}

// The README warns of these, which follow from the stored format.
test "at strength 1, two stray bits can pass for a broken row, however large the grid" {
  code = Code.new(64, 64, 1)
  var grid = encoded(code, [0; 62]), data = [u64(0); 62]
  grid[0] ^= 0b1000
  grid[2] ^= 0b0001
  expect "{code.decode(edit grid, edit data)}" == "row 1"
  expect data[..3] == [0b1000, 0b0110, 0b0001]
}

test "a grid that has lost every bit passes for an undamaged one" {
  var grid = [u64(0); 16], data = [u64(7); 8]
  expect Code.new(16, 16, 4).decode(edit grid, edit data).count() == 0
  expect data == [0; 8]
}

test "three rows stuck off can take away a lone bit, and pass for two others" {
  code = Code.new(16, 16, 2)
  var data = [u64(0); 12]
  data[0] = 1
  var grid = encoded(code, data)
  expect grid[12..] == [0x9971, 0xb40d, 0x4422, 0x5d4d]

  for row in [0, 12, 13] { grid[row] = 0 }
  expect "{code.decode(edit grid, edit data)}" == "row 14, row 15"
  expect data == [0; 12]
}

test "a grid that has slipped by one bit passes for one with four broken columns" {
  code = Code.new(16, 16, 4)
  stored = encoded(code, [0x1234, 0x5678, 0x9abc, 0xdef0, 0, 0, 0, 0])
  var grid = stored.map(row => (row << 1) & 0xffff), data = [u64(0); 8]
  expect "{code.decode(edit grid, edit data)}" == "column 0, column 2, column 3, column 5"
  expect data == [0x2468, 0xacf0, 0x3555, 0xbdcd, 0, 0, 0, 0]
}

test "bits beyond the last column are left alone" {
  (rows, columns) = each((5, 7), (7, 7), (7, 5), (40, 9))
  count = each(0, 2)
  code = Code.new(rows, columns, 2)
  var rng = random.new(3)
  data = any_data(code, edit rng)
  stored = encoded(code, data)
  outside = List.filled_by(rows, _ => rng.next() <<% columns)
  var grid = plain.xor(damaged(code, stored, count, edit rng), outside), found = copy data
  _ = code.decode(edit grid, edit found)
  expect grid == plain.xor(stored, outside) and found == data
}

test "data that wouldn't fit is refused" {
  var grid = [u64(9); 4]
  expect Code.new(4, 8, 1).encode([0xff, 0x100], edit grid) fails DataTooWide { row: 1 }
  expect grid == [9, 9, 9, 9]
}

test "a tall grid's data is narrower than the grid" {
  var grid = [u64(9); 6]
  expect Code.new(6, 4, 1).encode([1, 2, 4, 0, 8, 2], edit grid) fails DataTooWide { row: 2 }
  expect grid == [9; 6]
  expect "{DataTooWide { row: 2 }}" == "row 2 of the data has a bit beyond the last data column"
}

expect Code.new(2, 8, 1) fails :bad_side(2)
expect Code.new(8, 65, 1) fails :bad_side(65)
expect Code.new(8, 8, 0) fails :bad_strength(0)
expect Code.new(8, 16, 4) fails :bad_strength(4)
expect Code.new(8, 8, Int.max_value()) fails :bad_strength(_)

fn refusal(rows: Int, columns: Int, strength: Int) -> Text {
  _ = Code.new(rows, columns, strength) catch e { return "{e}" }
  "accepted"
}

test "the first fault of a shape is the one named" {
  expect refusal(2, 65, 0) == "a grid's side has to be from 3 to 64 bits, and not 2"
  expect refusal(8, 65, 0) == "a grid's side has to be from 3 to 64 bits, and not 65"
  expect refusal(9, 6, 3)
    == "the strength has to be at least 1, and under half the grid's shorter side, and not 3"
}
