// Times the codec on random grids of several shapes, and counts how often damage beyond the
// strength is mistaken for damage within it.
import crosswire { Accept, Code }
import random { Rng }
import extra/timing
import ../helpers/draws { any_data, any_wires, encoded }
import ../helpers/faults { damaged }

const shapes = [
  (8, 8, 1),
  (8, 8, 2),
  (16, 16, 2),
  (32, 32, 4),
  (64, 16, 2),
  (64, 64, 1),
  (64, 64, 4),
  (64, 64, 31),
]

// Encodes the data, and flips `count` different bits.
fn with_stray_bits(code: Code, data: [u64], count: Size, edit rng: Rng) -> List<u64> {
  var grid = encoded(code, data), spots = Set<Int>()
  while spots.size < count { spots.add(rng.below(code.rows * code.columns)) }
  for spot in spots { grid[spot / code.columns] ^= u64(1) << (spot % code.columns) }

  grid
}

fn print_times(rows: Int, columns: Int, strength: Int, edit rng: Rng) {
  start = Clock.monotonic()
  code = Code.new(rows, columns, strength)
  Console.print("{rows} by {columns} at strength {strength}, set up in {Clock.monotonic() - start}")

  blocks = List.filled_by(512, _ => any_data(code, edit rng))
  cases = [("sound", 0), ("one wire", 1), ("full strength", strength)]
  inputs = cases.map(((_, count)) => {
    timing.inputs(blocks.map(block => {
      broken = any_wires(rows, columns, count, edit rng)
      damaged(code, encoded(code, block), broken, :noisy, edit rng)
    }))
  })

  block_inputs = timing.inputs(blocks)
  var grid = List.filled(rows, u64(0)), data = List.filled(code.data_rows, u64(0))
  report = timing.run(timing.Options { time_per_case: 200ms }, (edit bench) => {
    bench.time("encode", block_inputs, block => {
      code.encode(block, edit grid)
      grid[rows - 1]
    })

    for i, (name, _) in cases {
      bench.time(name, inputs[i], input => {
        grid.copy_from(input)
        code.decode(edit grid, edit data)
      })
    }
  })

  Console.print(report.text())
}

type Fault = noisy_wires | stray_bits

fn print_mistakes(side: Int, strength: Int, fault: Fault, accept: Accept, edit rng: Rng) {
  trials = 100_000
  code = Code.new(side, side, strength)
  var data = List.filled(code.data_rows, u64(0)), mistakes = 0
  for _ in 0..trials {
    block = any_data(code, edit rng)
    var grid = match fault {
      :noisy_wires => damaged(
        code,
        encoded(code, block),
        any_wires(side, side, strength + 1, edit rng),
        :noisy,
        edit rng,
      )
      :stray_bits => with_stray_bits(code, block, strength + 1, edit rng)
    }

    _ = code.decode(edit grid, edit data, accept) catch _ { continue }
    if data != block { mistakes += 1 }
  }

  Console.print("{side} by {side} at strength {strength}, {accept.name}: {mistakes} of {trials}")
}

fn main() {
  var rng = random.new(1)
  for (rows, columns, strength) in shapes { print_times(rows, columns, strength, edit rng) }

  for fault in Fault.all {
    Console.print("Wrong data, with one too many {fault.name}:")
    for side in [4, 8, 16, 32, 64] {
      for strength in 1..=min(3, (side - 1) / 2) {
        for accept in Accept.all { print_mistakes(side, strength, fault, accept, edit rng) }
      }
    }
  }
}
