import crosswire { Code }

// The checksum takes the last rows of the data, and the others are yours.
pub const check_rows = 1

pub data BadChecksum {}

fn with_checksum(code: Code, payload: [u64]) -> List<u64> {
  var sum = u64(0), data = copy payload
  for word in payload { sum ^= word }
  data.push(sum)
  data
}

pub fn store(code: Code, payload: [u64]) -> List<u64> {
  require payload.size == code.data_rows - check_rows

  var grid = List.filled(code.rows, u64(0))
  code.encode(with_checksum(code, payload), edit grid)
  grid
}

// A decode that's fooled rewrites its grid, so this one works on a copy of yours.
pub fn load(code: Code, take grid: List<u64>) -> List<u64> {
  var data = List.filled(code.data_rows, u64(0))
  _ = code.decode(edit grid, edit data)
  payload = copy data[..code.data_rows - check_rows]
  if with_checksum(code, payload) != data { fail BadChecksum {} }
  payload
}
