# Speed and stack

## Speed
These times are from bench/times.stet, on one core of an AMD EPYC with AVX-512. That machine is shared. These are from a quiet moment, and at a busy one they're all nearly twice as long.

| Grid | Strength | Encode | Decode, undamaged | One broken wire | As many as the strength |
|-|-:|-:|-:|-:|-:|
| 8 by 8 | 2 | 6 ns | 8 ns | 21 ns | 40 ns |
| 16 by 16 | 2 | 14 ns | 23 ns | 37 ns | 65 ns |
| 32 by 32 | 4 | 48 ns | 63 ns | 100 ns | 480 ns |
| 64 by 16 | 2 | 55 ns | 44 ns | 82 ns | 210 ns |
| 64 by 64 | 4 | 90 ns | 71 ns | 110 ns | 740 ns |
| 64 by 64 | 31 | 72 ns | 86 ns | 4.7 µs | 68 µs |

bench/banks.stet times a whole caller, which encodes five banks of 50,000 grids and decodes each three times. A round of that has spent from 90 to 150 ms in the codec, or nearly twice as long with only AVX2.

A code chooses its method from its shape, and they all give the same answers:
- The quickest is for sides of up to 16 bits and a strength up to 2 (algebra/small.stet).
- Any other code with a strength up to 4 uses vector code (algebra/light.stet). There a longer side of exactly 64 bits needs almost no tables, and is quicker than one a little under that.
- Above strength 4, a repair takes several times as long (algebra/gabidulin.stet).

A code's tables take from about 10 KB to 800 KB, depending on its shape.

### With one set of known wires
These are from bench/known_times.stet, on the same machine at the same quiet moment. Each is the time for one read, when 4,096 different grids are read over and over with one set. A set needs no preparing and no tables, so nothing is spent on making or changing one.

| Grid | Strength | Undamaged | One known row | A known row and column | Those, and a new wire | Twice the strength, half of them rows |
|-|-:|-:|-:|-:|-:|-:|
| 8 by 8 | 2 | 14 ns | 110 ns | 240 ns | 460 ns | 410 ns |
| 16 by 16 | 2 | 24 ns | 140 ns | 310 ns | 650 ns | 670 ns |
| 32 by 32 | 4 | 73 ns | 360 ns | 830 ns | 2.2 µs | 2.9 µs |
| 64 by 16 | 2 | 44 ns | 330 ns | 1.4 µs | 2.6 µs | 3.3 µs |
| 64 by 64 | 4 | 72 ns | 490 ns | 1.8 µs | 5.7 µs | 7.3 µs |
| 64 by 64 | 31 | 110 ns | 4.7 µs | 9.0 µs | 20 µs | 140 µs |

So 2,000 reads of 16 by 16 with three broken wires take about 1.3 ms. A repair with known wires uses one method for every shape (algebra/known_solver.stet), which is slower than the shortcuts of `decode`. An empty set does use those.

## Stack
Encoding and decoding never allocate, but they keep their working arrays on the stack. This is the most that each call takes on x86-64, for any shape and damage. A KB is 1,000 bytes here.

| Call | At most | The compiler's count, in bytes | The deepest that was measured |
|-|-:|-:|-:|
| `Code.new` | 38 KB | 37,376 | 35,936 |
| `code.encode` | 9 KB | 8,528 | 2,496 |
| `code.decode` | 39 KB | 37,984 | 37,920 |
| `code.decode_known` | 44 KB | 43,888 | 43,808 |

The count is of the package's own frames in a C library (bench/stack.stet), and covers each version of the vector code. bench/stack.c measured every shape and strength on an AMD EPYC under Linux, with AVX-512 and with only AVX2. A call on `Wires`, other than printing it, takes under 100 bytes.

Add room for your own frames, for signals or interrupts, and for your allocator, which `Code.new` calls. Another processor or version of Stet may need more, so look in the header that `stet build bench/stack.stet --lib c -o DIR` writes, with your `--target`.
