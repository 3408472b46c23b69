import crosswire { Code }
import splitmix

// The checksum takes the last rows of the data, and the payload has the rest.
pub const check_rows = 2

pub data BadChecksum {}

fn with_checksum(code: Code, payload: [u64]) -> List<u64> {
  var hash = u64(0), data = copy payload
  for word in payload { hash = splitmix.mix(hash ^ word) }
  for _ in 0..check_rows {
    // The 1 means that data of all zeros never passes, however narrow it is.
    data.push((splitmix.next(edit hash) >> (64 - code.data_columns)) | 1)
  }

  data
}

pub fn store(code: Code, payload: [u64]) -> List<u64> {
  require payload.size == code.data_rows - check_rows

  var grid = List.filled(code.rows, u64(0))
  code.encode(with_checksum(code, payload), edit grid)
  grid
}

// A decode that's fooled rewrites its grid, so this leaves yours alone and repairs a copy.
pub fn load(code: Code, take grid: List<u64>) -> List<u64> {
  require code.data_rows >= check_rows

  var data = List.filled(code.data_rows, u64(0))
  _ = code.decode(edit grid, edit data)
  payload = copy data[..code.data_rows - check_rows]
  if with_checksum(code, payload) != data { fail BadChecksum {} }
  payload
}

fn main() {
  code = Code.new(rows: 16, columns: 16, strength: 4)
  stored = store(code, [0x1234, 0x5678, 0x9abc, 0xdef0, 0, 0])
  reads = [
    ("two inverted columns", stored.map(row => row ^ 0x8008)),
    ("slipped", stored.map(row => (row << 1) & 0xffff)),
    ("wiped", stored.map(_ => u64(0))),
  ]

  for (name, grid) in reads {
    payload = load(code, grid) catch _ {
      Console.print("{name}: rejected")
      continue
    }

    Console.print("{name}: {payload.map(word => word.hex(4)).join(" ")}")
  }
}
