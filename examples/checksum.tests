import crosswire { TooDamaged }
import random { Rng }
import ../tests/plain

type Direction = left | right | up | down

// Moves every bit by one place. A rotation brings those that fall off one edge in at the other.
fn slipped(code: Code, grid: [u64], direction: Direction, is_rotation: Bool) -> List<u64> {
  match direction {
    :left | :right => grid.map(row => moved(row, code.columns, direction is :left, is_rotation))
    :up | :down => {
      columns = plain.transposed(grid, code.columns)
        .map(column => moved(column, code.rows, direction is :down, is_rotation))
      plain.transposed(columns, code.rows)
    }
  }
}

fn moved(word: u64, size: Int, is_upward: Bool, is_rotation: Bool) -> u64 {
  (kept, lost) = if is_upward {
    (word <<% 1, word >> (size - 1))
  } else {
    (word >> 1, word <<% (size - 1))
  }

  plain.low_bits(if is_rotation { kept | lost } else { kept }, size)
}

fn zeros(code: Code) -> List<u64> { List.filled(code.data_rows - check_rows, u64(0)) }

fn any_payload(code: Code, edit rng: Rng) -> List<u64> {
  zeros(code).map(_ => plain.low_bits(rng.next(), code.data_columns))
}

fn sample(code: Code) -> List<u64> {
  var payload = zeros(code)
  payload[..4].copy_from([0x1234, 0x5678, 0x9abc, 0xdef0])
  payload
}

test "a slip is rejected" {
  code = Code.new(16, 16, 4)
  grid = slipped(code, store(code, sample(code)), each(:left, :right), each(false, true))
  expect load(code, grid) fails BadChecksum {}
}

test "a grid of zeros is rejected" {
  expect load(Code.new(16, 16, 4), List.filled(16, u64(0))) fails BadChecksum {}
}

test "two inverted rows and two inverted columns are repaired and accepted" {
  code = Code.new(16, 16, 4)
  var grid = store(code, sample(code))
  for row in [0, 9] { grid[row] ^= 0xffff }
  for edit row in grid { row ^= (1 << 3) | (1 << 15) }
  expect load(code, grid) == sample(code)
}

test "none of 10,000 slips of the largest grid is accepted" {
  code = Code.new(64, 64, 4)
  var rng = random.new(1)
  for _ in 0..10_000 {
    grid = slipped(code, store(code, any_payload(code, edit rng)), :left, is_rotation: false)
    expect load(code, grid) fails BadChecksum {}
  }
}

test "data of zeros is accepted" {
  code = Code.new(64, 64, 4)
  expect load(code, store(code, zeros(code))) == zeros(code)
}
