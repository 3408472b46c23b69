// Times many reads with one set of known wires, and counts how often a sound wire gets the blame,
// and how often damage beyond the allowance gives wrong data.
import crosswire { Accept, Code, TooDamaged, Wires }
import random { Rng }
import extra/timing
import ../helpers/draws { Mix, any_data, any_wires, encoded }
import ../helpers/faults { damaged, stuck }

const shapes = [(8, 8, 2), (16, 16, 2), (32, 32, 4), (64, 16, 2), (64, 64, 4), (64, 64, 31)]
const bank_size = 4096
const trial_count = 100_000

// Spoils one bit of each of the first columns, in as many rows, so any of those might be blamed.
fn barely_spoiled(code: Code, count: Size, edit rng: Rng) -> List<u64> {
  var grid = encoded(code, any_data(code, edit rng))
  for column, row in rng.sample(List.filled_by(code.rows, i => i), count) {
    grid[row] ^= u64(1) << column
  }

  grid
}

fn first_wires(rows: Int, columns: Int) -> Wires {
  Wires { rows: (u64(1) << rows) - 1, columns: (u64(1) << columns) - 1 }
}

fn print_times(code: Code, edit rng: Rng) {
  Console.print("{code.rows} by {code.columns} at strength {code.strength}")
  (rows, columns) = (code.rows, code.columns)
  (pair, most) = (first_wires(1, 1), first_wires(code.strength, code.strength))

  // Each case has the known wires, and then the broken ones.
  cases = [
    ("undamaged", pair, Wires {}),
    ("a row", first_wires(1, 0), first_wires(1, 0)),
    ("a row and a column", pair, pair),
    ("those and a new wire", pair, any_wires(rows, columns, 3, edit rng, including: pair)),
    (
      "those and the allowance",
      pair,
      any_wires(rows, columns, code.strength + 1, edit rng, including: pair),
    ),
    ("twice the strength", most, most),
  ]
  banks = cases.map(((_, _, broken)) => {
    timing.inputs(List.filled_by(bank_size, _ => {
      damaged(code, encoded(code, any_data(code, edit rng)), broken, :noisy, edit rng)
    }))
  })

  many_columns = first_wires(0, 2 * code.strength)
  sparse_bank = timing.inputs(
    List.filled_by(bank_size, _ => barely_spoiled(code, many_columns.count(), edit rng))
  )

  var grid = List.filled(code.rows, u64(0)), data = List.filled(code.data_rows, u64(0))
  report = timing.run(timing.Options { time_per_case: 500ms }, (edit bench) => {
    for i, (name, known, _) in cases {
      bench.time(name, banks[i], input => {
        grid.copy_from(input)
        code.decode_known(edit grid, edit data, known)
      })
    }

    bench.time("as many columns, a bit each", sparse_bank, input => {
      grid.copy_from(input)
      code.decode_known(edit grid, edit data, many_columns)
    })
  })

  Console.print(report.text())
}

// Three wires are stuck on or off, and all of them are known.
fn count_sound_blames(code: Code, edit rng: Rng) -> Int {
  var data = List.filled(code.data_rows, u64(0)), blames = 0
  for _ in 0..trial_count {
    known = any_wires(code.rows, code.columns, 3, edit rng)
    on = Wires { rows: rng.next(), columns: rng.next() }
    var grid = stuck(code, encoded(code, any_data(code, edit rng)), known, on)
    repair = code.decode_known(edit grid, edit data, known)
    if known.union(repair.wires) != known { blames += 1 }
  }

  blames
}

// There's noise on the known wires, and on `excess` more others than the allowance.
data Trial { known_count: Size, mix: Mix, excess: Size, accept: Accept }

fn count_mistakes(code: Code, trial: Trial, edit rng: Rng) -> Int {
  allowance = (2 * code.strength - trial.known_count) / 2
  var data = List.filled(code.data_rows, u64(0)), mistakes = 0
  for _ in 0..trial_count {
    known = any_wires(code.rows, code.columns, trial.known_count, edit rng, trial.mix)
    count = trial.known_count + allowance + trial.excess
    broken = any_wires(code.rows, code.columns, count, edit rng, including: known)
    block = any_data(code, edit rng)
    var grid = damaged(code, encoded(code, block), broken, :noisy, edit rng)
    _ = code.decode_known(edit grid, edit data, known, trial.accept) catch TooDamaged(_) {
      continue
    }

    if data != block { mistakes += 1 }
  }

  mistakes
}

fn print_mistakes(code: Code, edit rng: Rng) {
  Console.print("{code.rows} by {code.columns} at strength {code.strength}")
  for accept in Accept.all {
    for mix in [Mix.only_rows, :even] {
      for excess in 1..=2 {
        counts = List.filled_by(2 * code.strength + 1, known_count => {
          count_mistakes(code, Trial { known_count, mix, excess, accept }, edit rng)
        })

        Console.print("  {accept.name}, {mix.name}, {excess} too many: {counts}")
      }
    }
  }
}

fn main() {
  var rng = random.new(1)
  for (rows, columns, strength) in shapes {
    print_times(Code.new(rows, columns, strength), edit rng)
  }

  Console.print("Reads that blame a sound wire, in {trial_count} trials:")
  for side in [8, 16] {
    Console.print("  {side} by {side}: {count_sound_blames(Code.new(side, side, 2), edit rng)}")
  }

  Console.print("Wrong data in {trial_count} trials, for each number of known wires from 0 up:")
  for (side, strength) in [(8, 2), (16, 2), (64, 2), (16, 3)] {
    print_mistakes(Code.new(side, side, strength), edit rng)
  }
}
