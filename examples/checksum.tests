import crosswire { TooDamaged }
import random { Rng }
import system { FakeStdout }
import ../helpers/plain

test "the example accepts the repaired grid, and rejects the others" {
  var stdout = FakeStdout.new()
  code = with Console = edit stdout { main() }
  expect code == 0
  expect stdout.out.utf8_lossy().lines() == [
    "two inverted columns: 1234 5678 9abc def0 0000 0000",
    "slipped: rejected",
    "wiped: rejected",
  ]
}

type Direction = left | right | up | down

// Moves every bit by one place. A rotation brings those that fall off one edge in at the other.
fn slipped(code: Code, grid: [u64], direction: Direction, is_rotation: Bool) -> List<u64> {
  match direction {
    :left | :right => grid.map(row => moved(row, code.columns, direction is :left, is_rotation))
    :up | :down => {
      columns = plain.transposed(grid, code.columns)
        .map(column => moved(column, code.rows, direction is :down, is_rotation))
      plain.transposed(columns, code.rows)
    }
  }
}

fn moved(word: u64, size: Int, is_upward: Bool, is_rotation: Bool) -> u64 {
  (kept, lost) = if is_upward {
    (word <<% 1, word >> (size - 1))
  } else {
    (word >> 1, word <<% (size - 1))
  }

  plain.low_bits(if is_rotation { kept | lost } else { kept }, size)
}

fn zeros(code: Code) -> List<u64> { List.filled(code.data_rows - check_rows, u64(0)) }

fn any_payload(code: Code, edit rng: Rng) -> List<u64> {
  zeros(code).map(_ => plain.low_bits(rng.next(), code.data_columns))
}

fn sample(code: Code) -> List<u64> {
  var payload = zeros(code)
  payload[..4].copy_from([0x1234, 0x5678, 0x9abc, 0xdef0])
  payload
}

test "the checksum is stored as it always was" {
  expect store(Code.new(16, 16, 4), [0x1234, 0x5678, 0x9abc, 0xdef0, 0, 0]) == [
    0x1234, 0x5678, 0x9abc, 0xdef0, 0x0000, 0x0000, 0x8b93, 0x091d,
    0x8b6c, 0xbed1, 0x0934, 0x2d61, 0x110b, 0x6842, 0xd56c, 0xdb2b,
  ]
}

test "in a tall grid, a stuck column is accepted, and a valid grid of other data isn't" {
  code = Code.new(8, 6, 1)
  expect store(code, [1, 2, 3, 4, 5, 6]) == [0x31, 0x32, 0x13, 0x24, 0x05, 0x06, 0x09, 0x0d]
  expect load(code, [0x31, 0x32, 0x33, 0x24, 0x25, 0x26, 0x29, 0x2d]) == [1, 2, 3, 4, 5, 6]

  var other: List<u64> = [0x10, 0x22, 0x13, 0x34, 0x15, 0x26, 0x29, 0x0d], data = [u64(0); 8]
  expect load(code, other) fails BadChecksum {}
  expect code.decode(edit other, edit data).count() == 0
}

test "a slip is rejected" {
  code = Code.new(16, 16, 4)
  grid = slipped(code, store(code, sample(code)), each(:left, :right), each(false, true))
  expect load(code, grid) fails BadChecksum {}
}

test "a grid of zeros is rejected" {
  expect load(Code.new(16, 16, 4), List.filled(16, u64(0))) fails BadChecksum {}
}

test "two inverted rows and two inverted columns are repaired and accepted" {
  code = Code.new(16, 16, 4)
  var grid = store(code, sample(code))
  for row in [0, 9] { grid[row] ^= 0xffff }
  for edit row in grid { row ^= (1 << 3) | (1 << 15) }
  expect load(code, grid) == sample(code)
}

test "none of 10,000 slips of the largest grid is accepted" {
  code = Code.new(64, 64, 4)
  var rng = random.new(1)
  for _ in 0..10_000 {
    grid = slipped(code, store(code, any_payload(code, edit rng)), :left, is_rotation: false)
    expect load(code, grid) fails BadChecksum {}
  }
}

test "data of zeros is accepted" {
  code = Code.new(64, 64, 4)
  expect load(code, store(code, zeros(code))) == zeros(code)
}

type AnySide = Int where 3 <= it <= 64

// Returns none if the shape has too few rows of data to hold the checksum.
fn any_code(rows: Int, columns: Int, edit rng: Rng) -> Code? {
  code = Code.new(rows, columns, rng.between(1, min((min(rows, columns) - 1) / 2, 6)))
  if code.data_rows >= check_rows { code } else { none }
}

type Contents = random_bits | one_bit | no_bits

fn payload_of(code: Code, contents: Contents, edit rng: Rng) -> List<u64> {
  if contents is :random_bits { return any_payload(code, edit rng) }
  var payload = zeros(code)
  if contents is :one_bit and not payload.is_empty() {
    row = rng.below(payload.size)
    payload[row] = u64(1) << rng.below(code.data_columns)
  }

  payload
}

// Adds noise to as many wires as the strength, which may repeat.
fn damaged(code: Code, take grid: List<u64>, edit rng: Rng) -> List<u64> {
  for _ in 0..code.strength {
    wire = rng.below(code.rows + code.columns)
    if wire < code.rows {
      grid[wire] ^= plain.low_bits(rng.next(), code.columns)
    } else {
      for edit row in grid { row ^= (rng.next() & 1) << (wire - code.rows) }
    }
  }

  grid
}

test "damage within the strength gives the data" (rows: AnySide, columns: AnySide, seed: Int) {
  var rng = random.new(seed)
  code = any_code(rows, columns, edit rng) else return
  for contents in Contents.all {
    payload = payload_of(code, contents, edit rng)
    expect load(code, damaged(code, store(code, payload), edit rng)) == payload
  }
}

test "a wiped grid is never taken for data" (rows: AnySide, columns: AnySide, seed: Int) {
  var rng = random.new(seed)
  code = any_code(rows, columns, edit rng) else return
  wiped = List.filled(rows, u64(0))
  expect load(code, wiped) fails BadChecksum {}
  expect load(code, damaged(code, wiped, edit rng)) fails BadChecksum {}
  expect load(code, List.filled(rows, plain.low_bits(u64.max_value(), columns))) fails TooDamaged {}
}

// A short checksum of zeros could be 0 by chance, in just a few shapes.
test "a wiped grid is rejected on every narrow shape" {
  for rows in 3..=64 {
    for columns in 3..=6 {
      code = Code.new(rows, columns, 1)
      if code.data_rows < check_rows { continue }
      expect load(code, List.filled(rows, u64(0))) fails BadChecksum {}
    }
  }
}

fn gives_other_data(code: Code, grid: [u64], payload: [u64]) -> Bool {
  found = load(code, grid) catch _ { return false }
  found != payload
}

// Any checksum lets some wrong data through. With these sides, that's too rare to be drawn.
type LongSide = Int where 36 <= it <= 64

test "no slip gives other data than was stored" (rows: LongSide, columns: LongSide, seed: Int) {
  var rng = random.new(seed)
  code = any_code(rows, columns, edit rng) else panic("no room for the checksum")
  for contents in Contents.all {
    payload = payload_of(code, contents, edit rng)
    for direction in Direction.all {
      for is_rotation in [false, true] {
        var grid = store(code, payload)
        for _ in 0..2 {
          grid = slipped(code, grid, direction, is_rotation)
          expect not gives_other_data(code, grid, payload)
        }
      }
    }
  }
}

// These have room for a strength of 4.
type RoomySide = Int where 9 <= it <= 64

test "at strength 4, a slip along the longer side decodes" (
  rows: RoomySide,
  columns: RoomySide,
  seed: Int,
) {
  var rng = random.new(seed)
  code = Code.new(rows, columns, 4)
  var stored = List.filled(rows, u64(0)), data = List.filled(code.data_rows, u64(0))
  code.encode(data.map(_ => plain.low_bits(rng.next(), code.data_columns)), edit stored)
  for direction in Direction.all {
    (side, other_side) = if direction is :left | :right { (columns, rows) } else { (rows, columns) }
    if side < other_side { continue }
    for is_rotation in [false, true] {
      var grid = slipped(code, stored, direction, is_rotation)
      expect code.decode(edit grid, edit data) succeeds
    }
  }
}
