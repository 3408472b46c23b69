// Repairs a grid of every shape at every strength, with as many broken wires as the strength
// allows, and with each smaller number that the decoder has a shortcut for. Then it does so with
// some of the wires known.
import crosswire { Code }
import random { Rng }
import ../helpers/draws { any_data, any_wires, encoded }
import ../helpers/faults { damaged }

data WrongRepair { rows: Int, columns: Int, strength: Int }

fn is_repaired(code: Code, broken_count: Size, known_count: Size, edit rng: Rng) -> Bool {
  data = any_data(code, edit rng)
  stored = encoded(code, data)
  known = any_wires(code.rows, code.columns, known_count, edit rng)
  broken = any_wires(code.rows, code.columns, broken_count, edit rng, including: known)

  var grid = damaged(code, stored, broken, :noisy, edit rng)
  var found = List.filled(code.data_rows, u64(0))
  if known_count == 0 {
    _ = code.decode(edit grid, edit found) catch _ { return false }
  } else {
    _ = code.decode_known(edit grid, edit found, known) catch _ { return false }
  }

  grid == stored and found == data
}

fn main() {
  var rng = random.new(1)
  for rows in 3..=64 {
    for columns in 3..=64 {
      for strength in 1..=(min(rows, columns) - 1) / 2 {
        code = Code.new(rows, columns, strength)
        for trial in 0..8 {
          count = if trial < 4 { min(trial, strength) } else { strength }
          if not is_repaired(code, count, 0, edit rng) {
            fail WrongRepair { rows, columns, strength }
          }
        }

        for known_count in [rng.between(1, 2 * strength - 1), 2 * strength] {
          count = known_count + (2 * strength - known_count) / 2
          if not is_repaired(code, count, known_count, edit rng) {
            fail WrongRepair { rows, columns, strength }
          }
        }
      }
    }
  }
}
