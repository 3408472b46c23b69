// Measures every rate that the package publishes, for several kinds of data and damage, and prints
// the tables just as docs/rates.md has them. Each figure starts from the same seed, so a new one
// doesn't move the others.

import crc
import crosswire { Accept, Code, Wires }
import random { Rng }
import ../examples/bank { Bank }
import ../examples/checksum
import ../helpers/draws { Contents, Mix, any_data, any_wires, encoded }
import ../helpers/faults { damaged, slipped, stuck }

const measured_contents: [Contents; 2] = [:random_bits, :one_bit]

fn count<E>(trial_count: Int, happens: fn(edit Rng) -> Bool fails E) -> Int {
  var rng = random.new(1), total = 0
  for _ in 0..trial_count {
    if happens(edit rng) { total += 1 }
  }

  total
}

// The share of 100,000 trials, rounded to one or two significant digits.
fn rate<E>(happens: fn(edit Rng) -> Bool fails E) -> Text {
  total = count(100_000, happens)
  if total == 0 { return "not seen" }
  if total == 100_000 { return "always" }
  if total >= 99_500 { return "nearly always" }
  places = if total >= 9950 { 0 } else if total >= 95 { 1 } else if total >= 10 { 2 } else { 3 }
  "{(F64(total) / 1000.0).to_fixed(places)}%"
}

fn gives_wrong_data(
  code: Code,
  data: [u64],
  take received: List<u64>,
  known: Wires = Wires {},
  accept: Accept = :few_wires,
) -> Bool {
  var found = List.filled(code.data_rows, u64(0))
  _ = code.decode_known(edit received, edit found, known, accept) catch _ { return false }
  found != data
}

fn print_row(cells: [Text]) { Console.print("| {cells.join(" | ")} |") }

table Usage   | title: Str                   | contents: Contents | changes: Bool {
  new_random  | "Random, and new each read"  | :random_bits       | true
  same_random | "Random, and never changed"  | :random_bits       | false
  new_bit     | "One bit set, new each read" | :one_bit           | true
}

table Keeping | title: Str {
  by_rule     | "By the rule"
  low_rank    | "By the rule, with `:low_rank`"
  at_once     | "At once"
}

// Three wires stick on or off one by one, with this many reads after each.
fn loses_a_read(code: Code, usage: Usage, keeping: Keeping, reads: Int, edit rng: Rng) -> Bool {
  var bank = Bank.new(), every_new_wire = Wires {}, broken = Wires {}
  var data = any_data(code, edit rng, usage.contents), found = List.filled(code.data_rows, u64(0))
  on = Wires { rows: rng.next(), columns: rng.next() }
  for stuck_count in 1..=3 {
    broken = any_wires(code.rows, code.columns, stuck_count, edit rng, including: broken)
    for _ in 0..reads {
      if usage.changes { data = any_data(code, edit rng, usage.contents) }
      var grid = stuck(code, encoded(code, data), broken, on)
      {
        match keeping {
          :by_rule => bank.read(code, edit grid, edit found)
          :low_rank => bank.read(code, edit grid, edit found, :low_rank)
          :at_once => {
            repair = code.decode_known(edit grid, edit found, every_new_wire)
            every_new_wire = every_new_wire.union(repair.new_wires)
          }
        }
      } catch _ {
        return true
      }

      if found != data { return true }
    }
  }

  false
}

fn print_lost_banks() {
  code = Code.new(8, 8, 2)
  print_row(["Data", "A new wire is kept", "2 reads", "3", "5", "10", "30"])
  for usage in Usage.all {
    for keeping in Keeping.all {
      losses = [2, 3, 5, 10, 30].map(reads => {
        lost = count(10_000, (edit rng) => loses_a_read(code, usage, keeping, reads, edit rng))
        "{(lost + 5) / 10}"
      })

      print_row([usage.title, keeping.title] + losses)
    }
  }
}

fn slip_rate(code: Code, contents: Contents, is_rotation: Bool) -> Text {
  rate((edit rng) => {
    data = any_data(code, edit rng, contents)
    gives_wrong_data(code, data, slipped(code, encoded(code, data), :left, is_rotation))
  })
}

fn print_slips() {
  print_row(["Grid", "Strength", "Shifted", "Rotated", "Shifted, with one bit set"])
  shapes = [(8, 2), (15, 1), (15, 2), (16, 2), (16, 3), (16, 4), (32, 3), (64, 4)]
  for (side, strength) in shapes {
    code = Code.new(side, side, strength)
    print_row([
      "{side} by {side}",
      "{strength}",
      slip_rate(code, :random_bits, is_rotation: false),
      slip_rate(code, :random_bits, is_rotation: true),
      slip_rate(code, :one_bit, is_rotation: false),
    ])
  }
}

table SimpleChecksum | title: Str {
  xor                | "The XOR of the rows"
  sum                | "Their sum"
  crc                | "A CRC that starts from 0 (CRC-16/XMODEM)"
}

const xmodem = crc.HighCrc.of(0x1021, 16)

fn SimpleChecksum.of(self, rows: [u64]) -> u64 {
  var total = u64(0)
  for row in rows {
    total = match self {
      :xor => total ^ row
      :sum => (total + row) & 0xffff
      :crc => xmodem.update_raw(u32(total), u16(row).be_bytes())
    }
  }

  total
}

// The last row of the data holds the checksum.
fn simple_miss_rate(code: Code, simple: SimpleChecksum, contents: Contents) -> Text {
  last = code.data_rows - 1
  rate((edit rng) => {
    var data = any_data(code, edit rng, contents, spare_rows: 1)
    data.push(simple.of(data))
    var grid = slipped(code, encoded(code, data)), found = List.filled(code.data_rows, u64(0))
    _ = code.decode(edit grid, edit found) catch _ { return false }
    found != data and found[last] == simple.of(found[..last])
  })
}

fn example_miss_rate(code: Code, contents: Contents) -> Text {
  rate((edit rng) => {
    payload = any_data(code, edit rng, contents, spare_rows: checksum.check_rows)
    grid = slipped(code, checksum.store(code, payload))
    found = checksum.load(code, grid) catch _ { return false }
    found != payload
  })
}

fn print_missed_slips() {
  code = Code.new(16, 16, 4)
  print_row(["Checksum", "Random data", "One bit set"])
  for simple in SimpleChecksum.all {
    print_row(
      [simple.title] + measured_contents.map(contents => simple_miss_rate(code, simple, contents))
    )
  }

  print_row(
    ["[The README's](../README.md#a-checksum)"]
      + measured_contents.map(contents => example_miss_rate(code, contents))
  )
}

// What's wrong with a read. Stray bits fall anywhere, and each counts as a wire.
type Harm = noise | stuck_off | stray_bits

// The harm is on the known wires, and on `excess` more others than the allowance.
data Overload {
  harm: Harm,
  contents: Contents = :random_bits,
  excess: Int = 1,
  known_count: Int = 0,
  known_mix: Mix = :even,
  accept: Accept = :few_wires,
}

fn with_stray_bits(code: Code, take grid: List<u64>, stray_count: Int, edit rng: Rng) -> List<u64> {
  var spots = Set<Int>()
  while spots.size < stray_count { spots.add(rng.below(code.rows * code.columns)) }
  for spot in spots { grid[spot / code.columns] ^= u64(1) << (spot % code.columns) }

  grid
}

fn overload_rate(code: Code, overload: Overload) -> Text {
  allowance = (2 * code.strength - overload.known_count) / 2
  broken_count = overload.known_count + allowance + overload.excess
  rate((edit rng) => {
    data = any_data(code, edit rng, overload.contents)
    known = any_wires(code.rows, code.columns, overload.known_count, edit rng, overload.known_mix)
    broken = any_wires(code.rows, code.columns, broken_count, edit rng, including: known)
    grid = match overload.harm {
      :noise => damaged(code, encoded(code, data), broken, :noisy, edit rng)
      :stuck_off => stuck(code, encoded(code, data), broken, on: Wires {})
      :stray_bits => with_stray_bits(code, encoded(code, data), broken_count, edit rng)
    }

    gives_wrong_data(code, data, grid, known, overload.accept)
  })
}

// Prints a row for each of several square grids, and a column for each overload.
fn print_overloads(columns: [(Str, Overload)]) {
  print_row(["Grid", "Strength"] + columns.map(((title, _)) => "{title}"))
  for (side, strength) in [(4, 1), (8, 1), (16, 1), (64, 1), (8, 2), (16, 2), (32, 3)] {
    code = Code.new(side, side, strength)
    rates = columns.map(((_, overload)) => overload_rate(code, overload))
    print_row(["{side} by {side}", "{strength}"] + rates)
  }
}

fn print_noise() {
  print_overloads([
    ("Noisy wires", Overload { harm: :noise }),
    ("Stray bits", Overload { harm: :stray_bits }),
    ("Noisy wires, with `:low_rank`", Overload { harm: :noise, accept: :low_rank }),
  ])
}

fn print_outages() {
  one_bit = Overload { harm: :stuck_off, contents: :one_bit }
  print_overloads([
    ("Random data", Overload { harm: :stuck_off }),
    ("One bit set", one_bit),
    ("One bit set, with `:low_rank`", Overload { ..one_bit, accept: :low_rank }),
  ])
}

// A rate for each number of known wires, from 0 to twice the strength.
fn rates_by_known_count(code: Code, overload: Overload) -> List<Text> {
  List.filled_by(2 * code.strength + 1, known_count => {
    overload_rate(code, Overload { ..overload, known_count })
  })
}

// Rows and columns that cross leave more checks than rows alone.
table Knowing   | title: Str               | mix: Mix   | accept: Accept {
  rows          | "rows"                   | :only_rows | :few_wires
  any_wires     | "any"                    | :even      | :few_wires
  low_rank_rows | "rows, with `:low_rank`" | :only_rows | :low_rank
}

fn print_known_noise(excess: Int) {
  print_row(["Grid", "Strength", "Known wires", "k = 0", "1", "2", "3", "4", "5", "6"])
  for (side, strength) in [(8, 2), (16, 2), (64, 2), (16, 3)] {
    for knowing in Knowing.all {
      if knowing is :low_rank_rows and side != 16 { continue }
      overload = Overload { harm: :noise, excess, known_mix: knowing.mix, accept: knowing.accept }
      var rates = rates_by_known_count(Code.new(side, side, strength), overload)
      rates.grow_to(7, "")
      print_row(["{side} by {side}", "{strength}", knowing.title] + rates)
    }
  }
}

fn print_known_outages() {
  print_row(["Grid", "k = 0", "1", "2", "3", "4"])
  overload = Overload { harm: :stuck_off, contents: :one_bit, excess: 2 }
  for side in [8, 16, 64] {
    print_row(["{side} by {side}"] + rates_by_known_count(Code.new(side, side, 2), overload))
  }
}

// What the known wires do. No other wire is broken.
table KnownFault | title: Str                                         | contents: Contents {
  stuck          | "Three are stuck on or off, and the data is random" | :random_bits
  stuck_off      | "Three are stuck off, and the data has one bit set" | :one_bit
  one_bit_each   | "Two columns each flip one bit, whatever the data" | :one_bit
}

fn blames_a_sound_wire(code: Code, fault: KnownFault, edit rng: Rng) -> Bool {
  var data = any_data(code, edit rng, fault.contents), grid = encoded(code, data), known = Wires {}
  match fault {
    :stuck | :stuck_off => {
      known = any_wires(code.rows, code.columns, 3, edit rng)
      on = if fault is :stuck { Wires { rows: rng.next(), columns: rng.next() } } else { Wires {} }
      grid = stuck(code, grid, known, on)
    }
    :one_bit_each => {
      known = any_wires(code.rows, code.columns, 2, edit rng, :only_columns)
      grid = damaged(code, grid, known, :one_bit, edit rng)
    }
  }

  known.union(code.decode_known(edit grid, edit data, known).wires) != known
}

fn print_sound_blames() {
  codes = [Code.new(8, 8, 2), Code.new(16, 16, 2)]
  print_row(["The known wires", "8 by 8", "16 by 16"])
  for fault in KnownFault.all {
    print_row(
      [fault.title]
        + codes.map(code => rate((edit rng) => blames_a_sound_wire(code, fault, edit rng)))
    )
  }
}

fn main() {
  print_noise()
  print_outages()
  print_slips()
  print_missed_slips()
  print_known_noise(excess: 2)
  print_known_noise(excess: 1)
  print_known_outages()
  print_lost_banks()
  print_sound_blames()
}
