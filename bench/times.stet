// Times `encode` and `decode` on random grids of several shapes.
import crosswire { Code }
import random { Rng }
import extra/timing
import ../helpers/draws { any_data, any_wires, encoded }
import ../helpers/faults { damaged }

const shapes = [
  (8, 8, 1),
  (8, 8, 2),
  (16, 16, 2),
  (32, 32, 4),
  (64, 16, 2),
  (64, 64, 1),
  (64, 64, 4),
  (64, 64, 31),
]

fn print_times(rows: Int, columns: Int, strength: Int, edit rng: Rng) {
  start = Clock.monotonic()
  code = Code.new(rows, columns, strength)
  Console.print("{rows} by {columns} at strength {strength}, set up in {Clock.monotonic() - start}")

  blocks = List.filled_by(512, _ => any_data(code, edit rng))
  cases = [("sound", 0), ("one wire", 1), ("full strength", strength)]
  inputs = cases.map(((_, count)) => {
    timing.inputs(blocks.map(block => {
      broken = any_wires(rows, columns, count, edit rng)
      damaged(code, encoded(code, block), broken, :noisy, edit rng)
    }))
  })

  block_inputs = timing.inputs(blocks)
  var grid = List.filled(rows, u64(0)), data = List.filled(code.data_rows, u64(0))
  report = timing.run(timing.Options { time_per_case: 200ms }, (edit bench) => {
    bench.time("encode", block_inputs, block => {
      code.encode(block, edit grid)
      grid[rows - 1]
    })

    for i, (name, _) in cases {
      bench.time(name, inputs[i], input => {
        grid.copy_from(input)
        code.decode(edit grid, edit data)
      })
    }
  })

  Console.print(report.text())
}

fn main() {
  var rng = random.new(1)
  for (rows, columns, strength) in shapes { print_times(rows, columns, strength, edit rng) }
}
