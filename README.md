# crosswire
Restores a grid of bits after whole rows and columns go bad together, without being told which ones. It's for memory grids, scanned switch panels and anything else in which one broken wire spoils a whole line. It uses a Gabidulin code, which measures damage by the rank of the error matrix, so a broken wire counts as one error however many bits it spoils.

Add it to a program with `stet add PATH/TO/crosswire local/crosswire`, and then:

```stet
import local/crosswire

fn main() {
  // Any two wires of this 8 by 8 grid may break. That leaves four rows for data.
  code = crosswire.Code.new(rows: 8, columns: 8, strength: 2)
  var grid = [u64(0); 8], data = [u64(0); 4]
  code.encode([0x12, 0x34, 0x56, 0x78], edit grid)

  grid[1] = 0xff  // Row 1 sticks on.
  for edit row in grid { row ^= 1 << 5 }  // Column 5 is inverted.

  wires = code.decode(edit grid, edit data) catch e {
    Log.line("{e}")  // The grid and the data are as they were.
    return
  }

  Console.print("{wires}")  // row 1, column 5
  Console.print("{data.map(word => word.hex(2)).join(" ")}")  // 12 34 56 78
}
```

demo/main.stet repairs a picture. To see it, run `stet build demo/main.stet -o tmp/demo && tmp/demo`.

## Calls
A grid is a `u64` for each row, in which bit c is column c. The data is a smaller grid, of `code.data_rows` by `code.data_columns`, and is stored as it is from row 0 and column 0. You own both buffers, and one of the wrong size panics.

| Call | What it does |
|-|-|
| `Code.new(rows, columns, strength)` | Builds the tables for one shape, in up to a millisecond or so. Each side is from 3 to 64 bits, and the strength is at least 1 and under half the shorter side. Each unit of strength costs two rows, or two columns if the grid is taller than it's wide. |
| `code.encode(data, edit grid)` | Writes the data and its checks. It fails if the data has a bit that wouldn't fit. |
| `code.decode(edit grid, edit data)` | Repairs the grid, writes its data, and returns a smallest set of wires that covers the corrected bits. It fails with `TooDamaged` if no repair on `strength` wires or fewer would do. |
| `code.decode(edit grid, edit data, :low_rank)` | Also repairs damage on more wires, if its rank is within the strength, such as many rows that were all inverted. See the risk below. |
| `wires.count()`, `has_row(r)`, `has_column(c)` | Read the set. `wires.rows` and `wires.columns` are the same as bit masks. |

The wires explain the bits that were wrong, and needn't be the ones that broke. A stuck column that happens to spoil just one bit is reported as that bit's row.

## Damage beyond the strength
Heavier damage is usually refused, but it can look like light damage to some other grid, and then a decode returns wrong data. This is how often that happened in 100,000 trials, with noise on one wire too many:

| Grid | Strength | By default | With `:low_rank` |
|-|-:|-:|-:|
| 8 by 8 | 1 | 5% | 98% |
| 8 by 8 | 2 | 0.08% | 15% |
| 16 by 16 | 1 | 0.04% | nearly always |
| 16 by 16 | 2 | not seen | 16% |
| 32 by 32 | 3 | not seen | 0.6% |

If that matters, raise the strength, or keep a checksum in the data.

## Speed
These are from bench/main.stet, on one core of an AMD EPYC with AVX-512. They vary by a tenth or so from run to run.

| Grid | Strength | Encode | Decode, undamaged | One broken wire | As many as the strength |
|-|-:|-:|-:|-:|-:|
| 8 by 8 | 2 | 8 ns | 10 ns | 26 ns | 53 ns |
| 16 by 16 | 2 | 17 ns | 25 ns | 44 ns | 83 ns |
| 32 by 32 | 4 | 63 ns | 83 ns | 140 ns | 630 ns |
| 64 by 16 | 2 | 69 ns | 55 ns | 110 ns | 260 ns |
| 64 by 64 | 4 | 120 ns | 91 ns | 140 ns | 960 ns |
| 64 by 64 | 31 | 92 ns | 110 ns | 6 µs | 87 µs |

bench/banks.stet times a whole caller, which encodes five banks of 50,000 grids and decodes each three times. A round of that spends about 90 ms in the codec, or twice as long with only AVX2.

A code chooses its method from its shape, and they all give the same answers:
- The quickest is for sides of up to 16 bits and a strength up to 2 (algebra/small.stet).
- Any other code with a strength up to 4 uses vector code (algebra/light.stet). There a longer side of exactly 64 bits needs almost no tables, and is quicker than one a little under that.
- Above strength 4, a repair takes several times as long (algebra/gabidulin.stet).

A code's tables take from about 10 KB to 800 KB, depending on its shape.

## What's proved, and what's tested
These are proved, for every shape and whatever the grid holds:
- A decode that fails leaves the grid and the data untouched.
- Every bit that a decode changes is on one of the wires that it names, and no smaller set of wires covers those bits. By default it names no more than the strength.
- The data that it writes is the data part of the grid that it leaves.
- Encoding and decoding never allocate, and a decode never runs forever.
- `Code.new` accepts exactly the shapes and strengths above.

The algebra is only tested. That includes the main promise, that damage on no more wires than the strength is corrected exactly, and that a decode which succeeds leaves a valid grid. The tests try random damage on every shape at every strength, and every way to break one wire of a few small grids. They compare the field arithmetic and the code's equations with plain versions that work a bit at a time. They also compare the faster methods' grids, data, wires and refusals with the general method's, on damage within the strength and beyond it. Which of several equally small sets of wires is named is only tested.

That no grid can make a decode panic is also only tested. Some indexes, and that nothing is divided by zero, are checked at run time.
