// Times many reads with one set of known wires.
import crosswire { Code, Wires }
import random { Rng }
import extra/timing
import ../helpers/draws { any_data, any_wires, encoded }
import ../helpers/faults { damaged }

const shapes = [(8, 8, 2), (16, 16, 2), (32, 32, 4), (64, 16, 2), (64, 64, 4), (64, 64, 31)]
const bank_size = 4096

// Spoils one bit of each of the first columns, in as many rows, so any of those might be blamed.
fn barely_spoiled(code: Code, count: Size, edit rng: Rng) -> List<u64> {
  var grid = encoded(code, any_data(code, edit rng))
  for column, row in rng.sample(List.filled_by(code.rows, i => i), count) {
    grid[row] ^= u64(1) << column
  }

  grid
}

fn first_wires(rows: Int, columns: Int) -> Wires {
  Wires { rows: (u64(1) << rows) - 1, columns: (u64(1) << columns) - 1 }
}

fn print_times(code: Code, edit rng: Rng) {
  Console.print("{code.rows} by {code.columns} at strength {code.strength}")
  (rows, columns) = (code.rows, code.columns)
  (pair, most) = (first_wires(1, 1), first_wires(code.strength, code.strength))

  // Each case has the known wires, and then the broken ones.
  cases = [
    ("undamaged", pair, Wires {}),
    ("a row", first_wires(1, 0), first_wires(1, 0)),
    ("a row and a column", pair, pair),
    ("those and a new wire", pair, any_wires(rows, columns, 3, edit rng, including: pair)),
    (
      "those and the allowance",
      pair,
      any_wires(rows, columns, code.strength + 1, edit rng, including: pair),
    ),
    ("twice the strength", most, most),
  ]
  banks = cases.map(((_, _, broken)) => {
    timing.inputs(List.filled_by(bank_size, _ => {
      damaged(code, encoded(code, any_data(code, edit rng)), broken, :noisy, edit rng)
    }))
  })

  many_columns = first_wires(0, 2 * code.strength)
  sparse_bank = timing.inputs(
    List.filled_by(bank_size, _ => barely_spoiled(code, many_columns.count(), edit rng))
  )

  var grid = List.filled(code.rows, u64(0)), data = List.filled(code.data_rows, u64(0))
  report = timing.run(timing.Options { time_per_case: 500ms }, (edit bench) => {
    for i, (name, known, _) in cases {
      bench.time(name, banks[i], input => {
        grid.copy_from(input)
        code.decode_known(edit grid, edit data, known)
      })
    }

    bench.time("as many columns, a bit each", sparse_bank, input => {
      grid.copy_from(input)
      code.decode_known(edit grid, edit data, many_columns)
    })
  })

  Console.print(report.text())
}

fn main() {
  var rng = random.new(1)
  for (rows, columns, strength) in shapes {
    print_times(Code.new(rows, columns, strength), edit rng)
  }
}
