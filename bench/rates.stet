// Measures the README's rates that depend on what the data is, and prints their tables just as it
// has them. Each figure starts from the same seed, so a new one doesn't move the others.

import crosswire { Code, Wires }
import random { Rng }
import ../examples/bank { Bank }
import ./trials { grown, random_data, stick }

// A switch panel's data is mostly zeros.
type Contents = random_bits | one_bit

fn any_data(code: Code, contents: Contents, edit rng: Rng) -> List<u64> {
  if contents is :random_bits { return random_data(code, edit rng) }
  var data = List.filled(code.data_rows, u64(0))
  row = rng.below(code.data_rows)
  data[row] = u64(1) << rng.below(code.data_columns)
  data
}

fn encoded(code: Code, data: [u64]) -> List<u64> {
  var grid = List.filled(code.rows, u64(0))
  code.encode(data, edit grid)
  grid
}

fn count<E>(trial_count: Int, happens: fn(edit Rng) -> Bool fails E) -> Int {
  var rng = random.new(1), total = 0
  for _ in 0..trial_count {
    if happens(edit rng) { total += 1 }
  }

  total
}

fn print_row(cells: [Text]) { Console.print("| {cells.join(" | ")} |") }

table Usage   | title: Str                   | contents: Contents | changes: Bool {
  new_random  | "Random, and new each read"  | :random_bits       | true
  same_random | "Random, and never changed"  | :random_bits       | false
  new_bit     | "One bit set, new each read" | :one_bit           | true
}

table Keeping | title: Str {
  by_rule     | "By the rule"
  low_rank    | "By the rule, with `:low_rank`"
  at_once     | "At once"
}

// Three wires stick on or off one by one, with this many reads after each.
fn loses_a_read(code: Code, usage: Usage, keeping: Keeping, reads: Int, edit rng: Rng) -> Bool {
  var bank = Bank.new(), every_new_wire = Wires {}, stuck = Wires {}
  var data = any_data(code, usage.contents, edit rng), found = List.filled(code.data_rows, u64(0))
  on = Wires { rows: rng.next(), columns: rng.next() }
  for stuck_count in 1..=3 {
    stuck = grown(code, stuck, stuck_count, edit rng)
    for _ in 0..reads {
      if usage.changes { data = any_data(code, usage.contents, edit rng) }
      var grid = encoded(code, data)
      stick(code, edit grid, stuck, on)
      {
        match keeping {
          :by_rule => bank.read(code, edit grid, edit found)
          :low_rank => bank.read(code, edit grid, edit found, :low_rank)
          :at_once => {
            repair = code.decode_known(edit grid, edit found, every_new_wire)
            every_new_wire = every_new_wire.union(repair.new_wires)
          }
        }
      } catch _ {
        return true
      }

      if found != data { return true }
    }
  }

  false
}

fn print_lost_banks() {
  code = Code.new(8, 8, 2)
  print_row(["Data", "A new wire is kept", "2 reads", "3", "5", "10", "30"])
  for usage in Usage.all {
    for keeping in Keeping.all {
      losses = [2, 3, 5, 10, 30].map(reads => {
        lost = count(10_000, (edit rng) => loses_a_read(code, usage, keeping, reads, edit rng))
        "{(lost + 5) / 10}"
      })

      print_row([usage.title, keeping.title] + losses)
    }
  }
}

fn main() { print_lost_banks() }
