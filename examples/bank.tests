import system { FakeLog, FakeStdout }

test "the example's bank outlives three wires" {
  var stdout = FakeStdout.new()
  code = with Console = edit stdout, Log = FakeLog.new() { main() }
  expect code == 0
  expect stdout.out.utf8_lossy().lines()
    == ["12 34 56 78, new: row 1", "12 34 56 78, new: column 5", "12 34 56 78, new: column 0"]
}

const stored: [u64; 8] = [0x12, 0x34, 0x56, 0x78, 0x64, 0xb6, 0x4a, 0xfe]

// Expects each of `times` reads of an 8 by 8 grid at strength 2 to give the stored data.
fn Bank.check_reads(edit self, received: [u64], times: Int = 1, accept: Accept = :few_wires) {
  for _ in 0..times {
    var grid = copy received, data = [u64(0); 4]
    _ = @read(Code.new(8, 8, 2), edit grid, edit data, accept)
    expect data == [0x12, 0x34, 0x56, 0x78]
  }
}

test "a column that spoils a bit at a time makes no row known" {
  times = each(1, 3)
  var bank = Bank.new()
  bank.check_reads([0x32, 0x34, 0x56, 0x78, 0x64, 0xb6, 0x4a, 0xfe], times)
  bank.check_reads([0x12, 0x14, 0x56, 0x78, 0x64, 0xb6, 0x4a, 0xfe], times)
  bank.check_reads([0x12, 0x34, 0x76, 0x78, 0x64, 0xb6, 0x4a, 0xfe], times)
  bank.check_reads([0x12, 0x34, 0x56, 0x58, 0x64, 0xb6, 0x4a, 0xfe], times)
  bank.check_reads([0x32, 0x14, 0x76, 0x58, 0x44, 0x96, 0x6a, 0xde], times)
  expect bank.known.rows == 0
}

test "a stray bit is repaired after four rows were inverted" {
  var bank = Bank.new()
  bank.check_reads([0x12, 0x34, 0x56, 0x78, 0x9b, 0x49, 0xb5, 0x01], times: 3, accept: :low_rank)
  bank.check_reads([0x13, 0x34, 0x56, 0x78, 0x64, 0xb6, 0x4a, 0xfe], accept: :low_rank)
}

test "a sound grid is read after every row was inverted" {
  var bank = Bank.new()
  bank.check_reads([0xed, 0xcb, 0xa9, 0x87, 0x9b, 0x49, 0xb5, 0x01], times: 3, accept: :low_rank)
  bank.check_reads(stored, accept: :low_rank)
}

test "a bank outlives three wires that fail one by one" {
  accept = each(Accept.all)
  var bank = Bank.new()
  bank.check_reads([0x12, 0xff, 0x56, 0x78, 0x64, 0xb6, 0x4a, 0xfe], times: 3, accept: accept)
  bank.check_reads([0x32, 0xdf, 0x76, 0x58, 0x44, 0x96, 0x6a, 0xde], times: 3, accept: accept)
  bank.check_reads([0x33, 0xde, 0x77, 0x59, 0x45, 0x97, 0x6b, 0xdf], times: 3, accept: accept)
  expect bank.known == Wires {}.with_row(1).with_column(0).with_column(5)
}
