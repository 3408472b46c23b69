import crosswire { TooDamaged }
import random { Rng }
import system { FakeLog, FakeStdout }
import ../helpers/draws { Mix, any_code, any_data, any_wires, encoded, sample_data, sample_grid }
import ../helpers/faults { Fault, slipped, wrong_bits }
import ../helpers/plain

test "the example's bank outlives three wires" {
  var stdout = FakeStdout.new()
  code = with Console = edit stdout, Log = FakeLog.new() { main() }
  expect code == 0
  expect stdout.out.utf8_lossy().lines() == [
    "12 34 56 78, known: no wires",
    "12 34 56 78, known: row 1",
    "12 34 56 78, known: row 1",
    "12 34 56 78, known: row 1, column 5",
    "12 34 56 78, known: row 1, column 5",
    "12 34 56 78, known: row 1, column 0, column 5",
  ]
}

// Expects each of `times` reads of an 8 by 8 grid at strength 2 to give the stored data.
fn Bank.check_reads(edit self, received: [u64], times: Int = 1, accept: Accept = :few_wires) {
  for _ in 0..times {
    var grid = copy received, data = [u64(0); 4]
    @read(Code.new(8, 8, 2), edit grid, edit data, accept)
    expect data == sample_data
  }
}

test "a column that spoils a bit at a time makes no row known" {
  times = each(1, 3)
  var bank = Bank.new()
  bank.check_reads([0x32, 0x34, 0x56, 0x78, 0x64, 0xb6, 0x4a, 0xfe], times)
  bank.check_reads([0x12, 0x14, 0x56, 0x78, 0x64, 0xb6, 0x4a, 0xfe], times)
  bank.check_reads([0x12, 0x34, 0x76, 0x78, 0x64, 0xb6, 0x4a, 0xfe], times)
  bank.check_reads([0x12, 0x34, 0x56, 0x58, 0x64, 0xb6, 0x4a, 0xfe], times)
  bank.check_reads([0x32, 0x14, 0x76, 0x58, 0x44, 0x96, 0x6a, 0xde], times)
  expect bank.known.rows == 0
}

test "a stray bit is repaired after four rows were inverted" {
  var bank = Bank.new()
  bank.check_reads([0x12, 0x34, 0x56, 0x78, 0x9b, 0x49, 0xb5, 0x01], times: 3, accept: :low_rank)
  bank.check_reads([0x13, 0x34, 0x56, 0x78, 0x64, 0xb6, 0x4a, 0xfe], accept: :low_rank)
}

test "a sound grid is read after every row was inverted" {
  var bank = Bank.new()
  bank.check_reads([0xed, 0xcb, 0xa9, 0x87, 0x9b, 0x49, 0xb5, 0x01], times: 3, accept: :low_rank)
  bank.check_reads(sample_grid, accept: :low_rank)
}

test "a bank outlives three wires that fail one by one" {
  accept = each(Accept.all)
  var bank = Bank.new()
  bank.check_reads([0x12, 0xff, 0x56, 0x78, 0x64, 0xb6, 0x4a, 0xfe], times: 3, accept: accept)
  bank.check_reads([0x32, 0xdf, 0x76, 0x58, 0x44, 0x96, 0x6a, 0xde], times: 3, accept: accept)
  bank.check_reads([0x33, 0xde, 0x77, 0x59, 0x45, 0x97, 0x6b, 0xdf], times: 3, accept: accept)
  expect bank.known == Wires {}.with_row(1).with_column(0).with_column(5)
}

fn Bank.check_refuses(edit self, received: [u64]) {
  var grid = copy received, data = [u64(0); 4]
  expect @read(Code.new(8, 8, 2), edit grid, edit data) fails TooDamaged {}
}

test "a refused read teaches a bank nothing, and makes it forget nothing" {
  one_wire: [u64; 8] = [0x12, 0xff, 0x56, 0x78, 0x64, 0xb6, 0x4a, 0xfe]
  three_wires: [u64; 8] = [0x33, 0xde, 0x77, 0x59, 0x45, 0x97, 0x6b, 0xdf]
  var bank = Bank.new()
  bank.check_reads(one_wire)
  expect bank.known == Wires {}
  bank.check_refuses(three_wires)
  expect bank.known == Wires {}

  bank.check_reads(one_wire)
  expect bank.known == Wires {}.with_row(1)
  for _ in 0..2 {
    bank.check_refuses(three_wires)
    expect bank.known == Wires {}.with_row(1)
  }
}

// The README warns of these three.
test "two columns that both spoil one row twice make that sound row known" {
  var bank = Bank.new()
  bank.check_reads([0x12, 0x34, 0x56, 0x5c, 0x64, 0xb6, 0x4a, 0xfe], times: 2)
  expect bank.known == Wires {}.with_row(3)
}

test "known wires can make a bank refuse what low rank alone would repair" {
  code = Code.new(8, 8, 2)
  var bank = Bank.new(), grid = copy sample_grid, data = [u64(0); 4]
  for row in 0..3 {
    grid[row] ^= 0xff
    bank.check_reads(grid, times: 2, accept: :low_rank)
  }

  grid[3] ^= 0xff
  expect bank.read(code, edit grid, edit data, :low_rank) fails TooDamaged {}
  _ = code.decode(edit grid, edit data, :low_rank)
  expect grid == sample_grid
}

test "two slips make sound columns known" {
  code = Code.new(16, 16, 4)
  var bank = Bank.new(), data = [u64(0); 8]
  for _ in 0..2 {
    var grid = slipped(code, encoded(code, [0x1234, 0x5678, 0x9abc, 0xdef0, 0, 0, 0, 0]))
    bank.read(code, edit grid, edit data)
  }

  expect "{bank.known}" == "column 0, column 2, column 3, column 5"
}

type SmallSide = Int where 3 <= it <= 20

// Each of these can spoil several bits of a wire, which is what the rule learns from.
const wire_faults: [Fault; 3] = [:inverted, :noisy, :sparse]

// Stores new data, and reads it with these bits wrong. Returns whether the grid came back.
fn Bank.survives(edit self, code: Code, wrong: [u64], accept: Accept, edit rng: Rng) -> Bool {
  sound = encoded(code, any_data(code, edit rng))
  var grid = plain.xor(sound, wrong), data = List.filled(code.data_rows, u64(0))
  @read(code, edit grid, edit data, accept) catch _ { return false }
  grid == sound
}

test "the set never grows to twice the strength" (
  rows: SmallSide,
  columns: SmallSide,
  accept: Accept,
  seed: Int,
) {
  var rng = random.new(seed), bank = Bank.new(), broken = Wires {}
  code = any_code(rows, columns, max_strength: 4, edit rng)
  for _ in 0..20 {
    // Wires break and heal, one at a time or many at once.
    if rng.chance(0.3) { broken = Wires {} }
    for _ in 0..if rng.chance(0.7) { 1 } else { rng.between(2, 8) } {
      broken = broken.union(any_wires(rows, columns, 1, edit rng))
    }

    fault = wire_faults[rng.below(wire_faults.size)]
    for _ in 0..3 {
      wrong = wrong_bits(rows, columns, broken, fault, edit rng)
      _ = bank.survives(code, wrong, accept, edit rng)
      expect bank.known.count() < 2 * code.strength
    }
  }
}

test "bits that are wrong just once make no wire known" (
  rows: SmallSide,
  columns: SmallSide,
  accept: Accept,
  seed: Int,
) {
  var rng = random.new(seed), bank = Bank.new(), used = List.filled(rows, u64(0))
  code = any_code(rows, columns, max_strength: 4, edit rng)

  // With a strength to spare, one wire is really broken, and is in every read.
  broken = if code.strength > 1 { any_wires(rows, columns, 1, edit rng) } else { Wires {} }
  fault = wire_faults[rng.below(wire_faults.size)]
  for _ in 0..20 {
    // The strays come back to one wire, but never to the same bit of it.
    wire = any_wires(rows, columns, 1, edit rng)
    for _ in 0..3 {
      var wrong = wrong_bits(rows, columns, broken, fault, edit rng)
      stray_fault = wire_faults[rng.below(wire_faults.size)]
      for row, bits in wrong_bits(rows, columns, wire, stray_fault, edit rng) {
        wrong[row] |= bits & ~used[row]
        used[row] |= bits
      }

      expect bank.survives(code, wrong, accept, edit rng)
      expect bank.known.union(broken) == broken
    }
  }
}

test "many inverted wires cost a bank nothing" (rows: SmallSide, columns: SmallSide, seed: Int) {
  var rng = random.new(seed), bank = Bank.new()
  code = any_code(rows, columns, max_strength: 4, edit rng)
  count = rng.between(code.strength + 1, min(rows, columns))
  mix = if rng.chance(0.5) { Mix.only_rows } else { :only_columns }
  inverted = any_wires(rows, columns, count, edit rng, mix)
  for _ in 0..3 {
    wrong = wrong_bits(rows, columns, inverted, :inverted, edit rng)
    expect bank.survives(code, wrong, :low_rank, edit rng)
  }

  // It still has its whole strength.
  others = any_wires(rows, columns, code.strength, edit rng)
  wrong = wrong_bits(rows, columns, others, :noisy, edit rng)
  expect bank.survives(code, wrong, :low_rank, edit rng)
}

// So the tests above can't be met by keeping no wires.
test "wires that are inverted one by one become known" (
  rows: SmallSide,
  columns: SmallSide,
  accept: Accept,
  seed: Int,
) {
  var rng = random.new(seed), bank = Bank.new(), broken = Wires {}
  code = any_code(rows, columns, max_strength: 4, edit rng)
  while broken.count() < 2 * code.strength - 1 {
    broken = broken.union(any_wires(rows, columns, 1, edit rng))
    for _ in 0..2 {
      wrong = wrong_bits(rows, columns, broken, :inverted, edit rng)
      expect bank.survives(code, wrong, accept, edit rng)
    }

    expect bank.known == broken
  }
}
