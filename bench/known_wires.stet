// Times many reads with one set of known wires, and counts how often a sound wire gets the blame,
// and how often damage beyond the allowance gives wrong data.
import crosswire { Accept, Code, TooDamaged, Wires }
import random { Rng }
import extra/timing
import ./trials { grown, random_data, stick }

const shapes = [(8, 8, 2), (16, 16, 2), (32, 32, 4), (64, 16, 2), (64, 64, 4), (64, 64, 31)]
const bank_size = 4096
const trial_count = 100_000

// Encodes the data, and adds noise to the broken wires.
fn received(code: Code, data: [u64], broken: Wires, edit rng: Rng) -> List<u64> {
  var grid = List.filled(code.rows, u64(0))
  code.encode(data, edit grid)
  for row in 0..code.rows {
    noise = rng.next() >> (64 - code.columns)
    grid[row] ^= if broken.has_row(row) { noise } else { noise & broken.columns }
  }

  grid
}

// Spoils one bit of each of the first columns, in as many rows, so any of those might be blamed.
fn barely_spoiled(code: Code, count: Size, edit rng: Rng) -> List<u64> {
  var grid = received(code, random_data(code, edit rng), Wires {}, edit rng)
  for column, row in rng.sample(List.filled_by(code.rows, i => i), count) {
    grid[row] ^= u64(1) << column
  }

  grid
}

fn first_wires(rows: Int, columns: Int) -> Wires {
  Wires { rows: (u64(1) << rows) - 1, columns: (u64(1) << columns) - 1 }
}

fn print_times(code: Code, edit rng: Rng) {
  Console.print("{code.rows} by {code.columns} at strength {code.strength}")
  (pair, most) = (first_wires(1, 1), first_wires(code.strength, code.strength))

  // Each case has the known wires, and then the broken ones.
  cases = [
    ("undamaged", pair, Wires {}),
    ("a row", first_wires(1, 0), first_wires(1, 0)),
    ("a row and a column", pair, pair),
    ("those and a new wire", pair, grown(code, pair, 3, edit rng)),
    ("those and the allowance", pair, grown(code, pair, code.strength + 1, edit rng)),
    ("twice the strength", most, most),
  ]
  banks = cases.map(((_, _, broken)) => {
    timing.inputs(
      List.filled_by(bank_size, _ => received(code, random_data(code, edit rng), broken, edit rng))
    )
  })

  columns = first_wires(0, 2 * code.strength)
  sparse_bank =
    timing.inputs(List.filled_by(bank_size, _ => barely_spoiled(code, columns.count(), edit rng)))

  var grid = List.filled(code.rows, u64(0)), data = List.filled(code.data_rows, u64(0))
  report = timing.run(timing.Options { time_per_case: 500ms }, (edit bench) => {
    for i, (name, known, _) in cases {
      bench.time(name, banks[i], input => {
        grid.copy_from(input)
        code.decode_known(edit grid, edit data, known)
      })
    }

    bench.time("as many columns, a bit each", sparse_bank, input => {
      grid.copy_from(input)
      code.decode_known(edit grid, edit data, columns)
    })
  })

  Console.print(report.text())
}

// Three wires are stuck on or off, and all of them are known.
fn count_sound_blames(code: Code, edit rng: Rng) -> Int {
  var data = List.filled(code.data_rows, u64(0)), blames = 0
  for _ in 0..trial_count {
    stuck = grown(code, Wires {}, 3, edit rng)
    on = Wires { rows: rng.next(), columns: rng.next() }
    var grid = received(code, random_data(code, edit rng), Wires {}, edit rng)
    stick(code, edit grid, stuck, on)
    repair = code.decode_known(edit grid, edit data, stuck)
    if stuck.union(repair.wires) != stuck { blames += 1 }
  }

  blames
}

// Which wires are known. Rows and columns that cross leave more checks than rows alone.
type Choice = only_rows | any_wires

fn any_known(code: Code, choice: Choice, count: Size, edit rng: Rng) -> Wires {
  if choice is :any_wires { return grown(code, Wires {}, count, edit rng) }
  var known = Wires {}
  while known.count() < count { known = known.with_row(rng.below(code.rows)) }
  known
}

// There's noise on the known wires, and on `excess` more others than the allowance.
data Trial { known_count: Size, choice: Choice, excess: Size, accept: Accept }

fn count_mistakes(code: Code, trial: Trial, edit rng: Rng) -> Int {
  allowance = (2 * code.strength - trial.known_count) / 2
  var data = List.filled(code.data_rows, u64(0)), mistakes = 0
  for _ in 0..trial_count {
    known = any_known(code, trial.choice, trial.known_count, edit rng)
    broken = grown(code, known, trial.known_count + allowance + trial.excess, edit rng)
    block = random_data(code, edit rng)
    var grid = received(code, block, broken, edit rng)
    _ = code.decode_known(edit grid, edit data, known, trial.accept) catch TooDamaged(_) {
      continue
    }

    if data != block { mistakes += 1 }
  }

  mistakes
}

fn print_mistakes(code: Code, edit rng: Rng) {
  Console.print("{code.rows} by {code.columns} at strength {code.strength}")
  for accept in Accept.all {
    for choice in Choice.all {
      for excess in 1..=2 {
        counts = List.filled_by(2 * code.strength + 1, known_count => {
          count_mistakes(code, Trial { known_count, choice, excess, accept }, edit rng)
        })

        Console.print("  {accept.name}, {choice.name}, {excess} too many: {counts}")
      }
    }
  }
}

fn main() {
  var rng = random.new(1)
  for (rows, columns, strength) in shapes {
    print_times(Code.new(rows, columns, strength), edit rng)
  }

  Console.print("Reads that blame a sound wire, in {trial_count} trials:")
  for side in [8, 16] {
    Console.print("  {side} by {side}: {count_sound_blames(Code.new(side, side, 2), edit rng)}")
  }

  Console.print("Wrong data in {trial_count} trials, for each number of known wires from 0 up:")
  for (side, strength) in [(8, 2), (16, 2), (64, 2), (16, 3)] {
    print_mistakes(Code.new(side, side, strength), edit rng)
  }
}
