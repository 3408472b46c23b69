# Speed and stack

## Speed
These times are from bench/times.stet, on one core of an AMD EPYC with AVX-512. That machine is shared, and at a busy moment they're all about a third longer.

| Grid | Strength | Encode | Decode, undamaged | One broken wire | As many as the strength |
|-|-:|-:|-:|-:|-:|
| 8 by 8 | 2 | 8 ns | 10 ns | 26 ns | 53 ns |
| 16 by 16 | 2 | 17 ns | 25 ns | 44 ns | 83 ns |
| 32 by 32 | 4 | 63 ns | 83 ns | 140 ns | 630 ns |
| 64 by 16 | 2 | 69 ns | 55 ns | 110 ns | 260 ns |
| 64 by 64 | 4 | 120 ns | 91 ns | 140 ns | 960 ns |
| 64 by 64 | 31 | 92 ns | 110 ns | 6 µs | 87 µs |

bench/banks.stet times a whole caller, which encodes five banks of 50,000 grids and decodes each three times. A round of that spends about 90 ms in the codec, or twice as long with only AVX2.

A code chooses its method from its shape, and they all give the same answers:
- The quickest is for sides of up to 16 bits and a strength up to 2 (algebra/small.stet).
- Any other code with a strength up to 4 uses vector code (algebra/light.stet). There a longer side of exactly 64 bits needs almost no tables, and is quicker than one a little under that.
- Above strength 4, a repair takes several times as long (algebra/gabidulin.stet).

A code's tables take from about 10 KB to 800 KB, depending on its shape.

### With one set of known wires
These are from bench/known_times.stet, on the same machine. Each is the time for one read, when 4,096 different grids are read over and over with one set. A set needs no preparing and no tables, so nothing is spent on making or changing one.

| Grid | Strength | Undamaged | One known row | A known row and column | Those, and a new wire | Twice the strength, half of them rows |
|-|-:|-:|-:|-:|-:|-:|
| 8 by 8 | 2 | 18 ns | 140 ns | 300 ns | 590 ns | 500 ns |
| 16 by 16 | 2 | 29 ns | 170 ns | 390 ns | 820 ns | 810 ns |
| 32 by 32 | 4 | 91 ns | 440 ns | 1.0 µs | 2.6 µs | 3.6 µs |
| 64 by 16 | 2 | 53 ns | 410 ns | 1.7 µs | 3.2 µs | 4.0 µs |
| 64 by 64 | 4 | 87 ns | 590 ns | 2.1 µs | 6.9 µs | 8.9 µs |
| 64 by 64 | 31 | 140 ns | 5.8 µs | 11 µs | 24 µs | 170 µs |

So 2,000 reads of 16 by 16 with three broken wires take about 2 ms. A repair with known wires uses one method for every shape (algebra/known_solver.stet), which is slower than the shortcuts of `decode`. An empty set does use those.

## Stack
Encoding and decoding never allocate, but they keep their working arrays on the stack. This is the most that each call takes on x86-64, for any shape and damage. A KB is 1,000 bytes here.

| Call | At most | The compiler's count, in bytes | The deepest that was measured |
|-|-:|-:|-:|
| `Code.new` | 38 KB | 37,376 | 35,936 |
| `code.encode` | 9 KB | 8,528 | 2,496 |
| `code.decode` | 38 KB | 37,424 | 37,408 |
| `code.decode_known` | 44 KB | 43,888 | 43,808 |

The count is of the package's own frames in a C library (bench/stack.stet), and covers each version of the vector code. bench/stack.c measured every shape and strength on an AMD EPYC under Linux, with AVX-512 and with only AVX2. A call on `Wires`, other than printing it, takes under 100 bytes.

Add room for your own frames, for signals or interrupts, and for your allocator, which `Code.new` calls. Another processor or version of Stet may need more, so look in the header that `stet build bench/stack.stet --lib c -o DIR` writes, with your `--target`.
