import crosswire { TooDamaged }
import random
import system { FakeStdout }
import ../helpers/draws { AnySide, Contents, any_code, any_data, any_wires, encoded }
import ../helpers/faults { Direction, Fault, damaged, slipped }
import ../helpers/plain

test "the example accepts the repaired grid, and rejects the others" {
  var stdout = FakeStdout.new()
  code = with Console = edit stdout { main() }
  expect code == 0
  expect stdout.out.utf8_lossy().lines() == [
    "two inverted columns: 1234 5678 9abc def0 0000 0000",
    "slipped: rejected",
    "wiped: rejected",
  ]
}

fn zeros(code: Code) -> List<u64> { List.filled(code.data_rows - check_rows, u64(0)) }

fn sample(code: Code) -> List<u64> {
  var payload = zeros(code)
  payload[..4].copy_from([0x1234, 0x5678, 0x9abc, 0xdef0])
  payload
}

test "the checksum is stored as it always was" {
  expect store(Code.new(16, 16, 4), [0x1234, 0x5678, 0x9abc, 0xdef0, 0, 0]) == [
    0x1234, 0x5678, 0x9abc, 0xdef0, 0x0000, 0x0000, 0x8b93, 0x091d,
    0x8b6c, 0xbed1, 0x0934, 0x2d61, 0x110b, 0x6842, 0xd56c, 0xdb2b,
  ]
}

test "in a tall grid, a stuck column is accepted, and a valid grid of other data isn't" {
  code = Code.new(8, 6, 1)
  expect store(code, [1, 2, 3, 4, 5, 6]) == [0x31, 0x32, 0x13, 0x24, 0x05, 0x06, 0x09, 0x0d]
  expect load(code, [0x31, 0x32, 0x33, 0x24, 0x25, 0x26, 0x29, 0x2d]) == [1, 2, 3, 4, 5, 6]

  var other: List<u64> = [0x10, 0x22, 0x13, 0x34, 0x15, 0x26, 0x29, 0x0d], data = [u64(0); 8]
  expect load(code, other) fails BadChecksum {}
  expect code.decode(edit other, edit data).count() == 0
}

test "a slip is rejected" {
  code = Code.new(16, 16, 4)
  grid = slipped(code, store(code, sample(code)), each(:left, :right), each(false, true))
  expect load(code, grid) fails BadChecksum {}
}

test "a grid of zeros is rejected" {
  expect load(Code.new(16, 16, 4), List.filled(16, u64(0))) fails BadChecksum {}
}

test "two inverted rows and two inverted columns are repaired and accepted" {
  code = Code.new(16, 16, 4)
  var grid = store(code, sample(code))
  for row in [0, 9] { grid[row] ^= 0xffff }
  for edit row in grid { row ^= (1 << 3) | (1 << 15) }
  expect load(code, grid) == sample(code)
}

test "none of 10,000 slips of the largest grid is accepted" {
  code = Code.new(64, 64, 4)
  var rng = random.new(1)
  for _ in 0..10_000 {
    grid = slipped(code, store(code, any_data(code, edit rng, spare_rows: check_rows)))
    expect load(code, grid) fails BadChecksum {}
  }
}

test "data of zeros is accepted" {
  code = Code.new(64, 64, 4)
  expect load(code, store(code, zeros(code))) == zeros(code)
}

test "damage within the strength gives the data" (rows: AnySide, columns: AnySide, seed: Int) {
  var rng = random.new(seed)
  code = any_code(rows, columns, max_strength: 6, edit rng)
  if code.data_rows < check_rows { return }
  for contents in Contents.all {
    payload = any_data(code, edit rng, contents, spare_rows: check_rows)
    for fault in Fault.all {
      broken = any_wires(rows, columns, code.strength, edit rng)
      expect load(code, damaged(code, store(code, payload), broken, fault, edit rng)) == payload
    }
  }
}

test "a wiped grid is never taken for data" (rows: AnySide, columns: AnySide, seed: Int) {
  var rng = random.new(seed)
  code = any_code(rows, columns, max_strength: 6, edit rng)
  if code.data_rows < check_rows { return }
  wiped = List.filled(rows, u64(0))
  expect load(code, wiped) fails BadChecksum {}
  for fault in Fault.all {
    broken = any_wires(rows, columns, code.strength, edit rng)
    expect load(code, damaged(code, wiped, broken, fault, edit rng)) fails BadChecksum {}
  }

  expect load(code, List.filled(rows, plain.low_bits(u64.max_value(), columns))) fails TooDamaged {}
}

// A short checksum of zeros could be 0 by chance, in just a few shapes.
test "a wiped grid is rejected on every narrow shape" {
  for rows in 3..=64 {
    for columns in 3..=6 {
      code = Code.new(rows, columns, 1)
      if code.data_rows < check_rows { continue }
      expect load(code, List.filled(rows, u64(0))) fails BadChecksum {}
    }
  }
}

fn gives_other_data(code: Code, grid: [u64], payload: [u64]) -> Bool {
  found = load(code, grid) catch _ { return false }
  found != payload
}

// Any checksum lets some wrong data through. With these sides, that's too rare to be drawn.
type LongSide = Int where 36 <= it <= 64

test "no slip gives other data than was stored" (rows: LongSide, columns: LongSide, seed: Int) {
  var rng = random.new(seed)
  code = any_code(rows, columns, max_strength: 6, edit rng)
  for contents in Contents.all {
    payload = any_data(code, edit rng, contents, spare_rows: check_rows)
    for direction in Direction.all {
      for is_rotation in [false, true] {
        var grid = store(code, payload)
        for _ in 0..2 {
          grid = slipped(code, grid, direction, is_rotation)
          expect not gives_other_data(code, grid, payload)
        }
      }
    }
  }
}

// These have room for a strength of 4.
type RoomySide = Int where 9 <= it <= 64

test "at strength 4, a slip along the longer side decodes" (
  rows: RoomySide,
  columns: RoomySide,
  seed: Int,
) {
  var rng = random.new(seed)
  code = Code.new(rows, columns, 4)
  stored = encoded(code, any_data(code, edit rng))
  var data = List.filled(code.data_rows, u64(0))
  for direction in Direction.all {
    (side, other_side) = if direction is :left | :right { (columns, rows) } else { (rows, columns) }
    if side < other_side { continue }
    for is_rotation in [false, true] {
      var grid = slipped(code, stored, direction, is_rotation)
      expect code.decode(edit grid, edit data) succeeds
    }
  }
}
