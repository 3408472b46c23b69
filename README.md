# crosswire
Restores a grid of bits after whole rows and columns go bad together, without being told which ones. It's for memory grids, scanned switch panels and anything else in which one broken wire spoils a whole line. It uses a Gabidulin code, which measures damage by the rank of the error matrix, so a broken wire counts as one error however many bits it spoils. If you do [know some of the broken wires](#known-wires), each counts as half.

Add it to a program with `stet add PATH/TO/crosswire local/crosswire`, and then:

```stet
import local/crosswire

fn main() {
  // Any two wires of this 8 by 8 grid may break. That leaves four rows for data.
  code = crosswire.Code.new(rows: 8, columns: 8, strength: 2)
  var grid = [u64(0); 8], data = [u64(0); 4]
  code.encode([0x12, 0x34, 0x56, 0x78], edit grid)

  grid[1] = 0xff                          // Row 1 sticks on.
  for edit row in grid { row ^= 1 << 5 }  // Column 5 is inverted.

  wires = code.decode(edit grid, edit data) catch e {
    Log.line("{e}")  // The grid and the data are as they were.
    return
  }

  Console.print("{wires}")                                    // row 1, column 5
  Console.print("{data.map(word => word.hex(2)).join(" ")}")  // 12 34 56 78
}
```

Your program's first `stet release` proves the package's claims again, which takes about three minutes on four cores.

demo/main.stet repairs a picture. To see it, run `stet build demo/main.stet -o tmp/demo && tmp/demo`.

## Calls
A grid is a `u64` for each row, in which bit c is column c. The data is a smaller grid, of `code.data_rows` by `code.data_columns`, and is stored as it is from row 0 and column 0. You own both buffers, and one of the wrong size panics. A call can take up to [44 KB of stack](#stack).

| Call | What it does |
|-|-|
| `Code.new(rows, columns, strength)` | Builds the tables for one shape, in up to a millisecond or so. Each side is from 3 to 64 bits, and the strength is at least 1 and under half the shorter side. Each unit of strength costs two rows, or two columns if the grid is taller than it's wide. |
| `code.encode(data, edit grid)` | Writes the data and its checks. It fails if the data has a bit that wouldn't fit. |
| `code.decode(edit grid, edit data)` | Repairs the grid, writes its data, and returns a smallest set of wires that covers the corrected bits. It fails with `TooDamaged` if no repair on `strength` wires or fewer would do. |
| `code.decode(edit grid, edit data, :low_rank)` | Also repairs damage on more wires, if its rank is within the strength, such as many rows that were all inverted. See the risk below. |
| `code.decode_known(edit grid, edit data, known)` | Decodes with a set of wires that you know are bad, and returns `wires` and `new_wires`. It takes `:low_rank` too. See [Known wires](#known-wires). |
| `Wires {}`, `wires.with_row(r)`, `with_column(c)`, `union(other)` | The empty set, and a set with more wires in it. `r` and `c` have to be from 0 to 63. |
| `wires.count()`, `has_row(r)`, `has_column(c)` | Read the set. `r` and `c` have to be from 0 to 63. `wires.rows` and `wires.columns` are the same as bit masks. |

The wires explain the bits that were wrong, and needn't be the ones that broke. A stuck column that happens to spoil just one bit is reported as that bit's row, unless you [say that it's bad](#which-wire-gets-the-blame).

## Known wires
A wire that you name costs half as much strength as one that the decoder has to find. With k known wires, the *allowance* is (2 × strength − k) / 2, rounded down, and that many others may be broken too.

- The decode succeeds exactly when a valid grid differs from yours only on the known wires and at most the allowance of others. With `:low_rank`, it's exactly when the difference, with the known wires struck out, has a rank within the allowance.
- A known wire's bits may be right or wrong. **Naming a sound wire still spends strength,** and the decode doesn't try again without your set. A new wire can be sound, so don't just add each read's new wires to your set. See [Keeping known wires](#keeping-known-wires).
- `repair.new_wires` is a smallest set that covers the corrected bits that are on no known wire. A tie goes to the set with the most rows.
- `repair.wires` is a smallest set that covers every corrected bit, and [blames known wires where it can](#which-wire-gets-the-blame).
- An empty set gives the answer of `decode`, with all its wires new.

It fails with the first of these that applies. `catch BadWires(reason)` and `catch TooDamaged(_)` tell the two types apart.

| Failure | When |
|-|-|
| `BadWires.row_outside(row)` | A known row is outside the grid. It names the lowest. |
| `BadWires.column_outside(column)` | The same, for a column. |
| `BadWires.too_many(count, limit)` | More wires are known than twice the strength. |
| `TooDamaged` | No valid grid is within the allowance. Only this one depends on what the grid holds. |

### Keeping known wires
One read can't always say which wire broke, so this example has a rule: **a new wire becomes known when a read corrects two of its bits that have both been corrected before.** Bits on known wires don't count, and nor does a read with more new wires than the allowance, which only `:low_rank` accepts. So a bit that's wrong just once never makes a wire known, and the set stays under twice the strength.

```stet
import local/crosswire { Accept, Code, Wires }

// What's known of the wires that a bank of grids shares. Use it with one code.
pub type Bank { pub readonly known: Wires, wrong_before: [u64; 64] }

pub fn Bank.new() -> Bank { Bank { known: Wires {}, wrong_before: [0; 64] } }

pub fn Bank.read(
  edit self,
  code: Code,
  edit grid: [u64],
  edit data: [u64],
  accept: Accept = :few_wires,
) {
  var received = [u64(0); 64]
  received[..code.rows].copy_from(grid)
  new_wires = code.decode_known(edit grid, edit data, @known, accept).new_wires

  // Learn nothing from more wires than the allowance. That keeps the set under twice the strength.
  if @known.count() + 2 * new_wires.count() > 2 * code.strength { return }

  var rows = u64(0), columns = u64(0), columns_with_one = u64(0)
  for row in 0..code.rows {
    if @known.has_row(row) { continue }
    wrong = (received[row] ^ grid[row]) & ~@known.columns
    wrong_again = wrong & @wrong_before[row]
    @wrong_before[row] |= wrong

    if wrong_again.count_ones() >= 2 { rows |= u64(1) << row }
    columns |= wrong_again & columns_with_one
    columns_with_one |= wrong_again
  }

  @known = @known.union(Wires { rows: rows & new_wires.rows, columns: columns & new_wires.columns })
}

fn main() {
  code = Code.new(rows: 8, columns: 8, strength: 2)
  var bank = Bank.new(), grid = [u64(0); 8], data = [u64(0); 4]

  // Row 1 sticks on. Later column 5 is inverted too, and then column 0.
  for inverted in [u64(0), 0, 0b10_0000, 0b10_0000, 0b10_0001, 0b10_0001] {
    code.encode([0x12, 0x34, 0x56, 0x78], edit grid)
    grid[1] = 0xff
    for edit row in grid { row ^= inverted }

    bank.read(code, edit grid, edit data) catch e {
      Log.line("{e}")  // The grid and the data are as they were.
      continue
    }

    Console.print("{data.map(word => word.hex(2)).join(" ")}, known: {bank.known}")
  }
}
```

This bank of strength 2 outlives three wires, because they fail one by one. It prints the same data six times, and each wire becomes known on its second read.

The rule can still go wrong:
- **It can be too late.** It takes two reads at least, and never learns a wire that spoils just one bit in each. Until it's known, a wire costs a whole unit of strength, as it does in `decode`.
- **It can learn a sound wire,** if two unknown wires that cross it keep spoiling just its bits. It also does if one read has two stray bits on a wire, and both have been wrong before.
- **It believes a read that gave wrong data,** whose corrected bits aren't the ones that were wrong. So damage beyond the allowance can teach it a sound wire, even if no bit is really wrong twice, and two [slips](#slips) can make four sound columns known. If you keep a [checksum](#a-checksum), test it straight after `decode_known`, before the bank learns anything.
- **It never forgets.** A known wire spends strength even if it heals, or if it's one of many inverted rows that `:low_rank` would count as one. So a read that `decode` would repair can be refused, or [give wrong data](#with-known-wires), which is far likelier with `:low_rank`. Start a new `Bank` when you mend a wire.

This is how many banks in 1,000 lost a read, to a refusal or to wrong data, when three wires stuck on or off one by one, with so many reads after each. They were 8 by 8 at strength 2, and bench/rates.stet ran 10,000 for each figure. Keeping each new wire at once can do better if wires fail only two or three reads apart, or if the data never changes, but any stray bit then spends strength for good.

| Data | A new wire is kept | 2 reads | 3 | 5 | 10 | 30 |
|-|-|-:|-:|-:|-:|-:|
| Random, and new each read | By the rule | 409 | 83 | 1 | 0 | 0 |
| Random, and new each read | By the rule, with `:low_rank` | 409 | 83 | 1 | 0 | 0 |
| Random, and new each read | At once | 61 | 66 | 64 | 65 | 65 |
| Random, and never changed | By the rule | 66 | 66 | 66 | 66 | 66 |
| Random, and never changed | By the rule, with `:low_rank` | 66 | 66 | 66 | 66 | 66 |
| Random, and never changed | At once | 0 | 0 | 0 | 0 | 0 |
| One bit set, new each read | By the rule | 332 | 212 | 120 | 89 | 87 |
| One bit set, new each read | By the rule, with `:low_rank` | 334 | 211 | 120 | 89 | 87 |
| One bit set, new each read | At once | 178 | 208 | 207 | 196 | 203 |

### Which wire gets the blame
A corrected bit is on a row and a column, so there's often a choice. `repair.wires` is chosen by these rules, in order, which are [proved](#whats-proved-and-whats-tested):

1. It's a smallest set that covers every corrected bit. So a known wire with no corrected bit is never in it.
2. Of those sets, it has the fewest wires that are neither known nor new. So a known wire gets the blame in place of such a wire that crosses it, unless that would make the set larger.
3. If there's still a choice, it has the most rows.

| Corrected bits | Known wires | `repair.wires` |
|-|-|-|
| Row 3's bit of column 5 | column 5 | column 5 |
| The same | row 3, column 5 | row 3 |
| Columns 2 and 5 of both rows 2 and 6 | columns 2 and 5 | columns 2 and 5 |
| Row 3's bits of columns 2 and 5 | columns 2 and 5 | row 3 |

**A sound wire is still blamed where the known and new ones would make a larger set,** as in the last line. How often depends on the damage. With random data at strength 2, three known wires that are stuck on or off spoil about half their bits, and a sound wire is seldom blamed.

Wires that spoil few bits make it far more common. **If two known columns each flip one bit, it's one read in 8** at 8 by 8, since that's how often the two bits share a row. These rates are from 100,000 reads of bench/rates.stet, also at strength 2:

| The known wires | 8 by 8 | 16 by 16 |
|-|-:|-:|
| Three are stuck on or off, and the data is random | 0.03% | not seen |
| Three are stuck off, and the data has one bit set | 1.4% | 1.5% |
| Two columns each flip one bit, whatever the data | 12% | 6.2% |

To keep those out of a tally, only count a wire that's also in `known.union(repair.new_wires)`. A new wire can be sound too, as when a column that you haven't named spoils just one bit, and that bit's row is called new.

## Damage beyond the strength
Heavier damage can look like light damage to some other grid, and then a decode returns wrong data, with no failure. Noise is usually refused, but **a [slip](#slips) or a wiped grid can pass every time, and only a [checksum](#a-checksum) will tell you.**

This is how often a decode gave wrong data in 100,000 trials of bench/rates.stet, with one wire more than the strength full of noise, and with one stray bit more than the strength. **The data was random, and these rates don't hold for stuck wires if [your data is mostly zeros](#data-thats-mostly-zeros).**

| Grid | Strength | Noisy wires | Stray bits | Noisy wires, with `:low_rank` |
|-|-:|-:|-:|-:|
| 4 by 4 | 1 | 26% | 16% | 68% |
| 8 by 8 | 1 | 5.3% | 3.3% | 98% |
| 16 by 16 | 1 | 0.04% | 2.0% | nearly always |
| 64 by 64 | 1 | not seen | 0.7% | always |
| 8 by 8 | 2 | 0.07% | 0.03% | 15% |
| 16 by 16 | 2 | not seen | not seen | 17% |
| 32 by 32 | 3 | not seen | not seen | 0.6% |

So at strength 1, a larger grid does little to stop two stray bits from passing for a broken wire. A higher strength helps against noise and stray bits, but not against slips.

**A grid of zeros is valid,** at any strength. One that has lost all its bits, or was never written, decodes as data of zeros with no broken wires.

### Data that's mostly zeros
A stuck wire only spoils the bits that differ from its level, so it acts like noise only if the data is random. On a switch panel, a few wires that stick off can clear most of the bits that are set, and what's left passes for a damaged grid of zeros. At 16 by 16 and strength 2, store a 1 in row 0, and clear rows 0, 12 and 13. You get zeros, and rows 14 and 15 get the blame. Zeros never pass [the checksum below](#a-checksum).

This is how often a decode gave wrong data in 100,000 trials of bench/rates.stet, with one wire more than the strength stuck off. "One bit set" is data of zeros with a single 1, in a random place.

| Grid | Strength | Random data | One bit set | One bit set, with `:low_rank` |
|-|-:|-:|-:|-:|
| 4 by 4 | 1 | 26% | 32% | 43% |
| 8 by 8 | 1 | 5.3% | 5.0% | 23% |
| 16 by 16 | 1 | 0.04% | 1.1% | 12% |
| 64 by 64 | 1 | not seen | 0.06% | 6.0% |
| 8 by 8 | 2 | 0.07% | 3.4% | 8.9% |
| 16 by 16 | 2 | not seen | 0.3% | 3.2% |
| 32 by 32 | 3 | not seen | 0.01% | 0.06% |

### Slips
A scan that's one clock out moves every bit by one place. If that's along the grid's longer side, or either side of a square, the result is within four wires of another valid grid, and in some shapes within one or two. So **raising the strength makes this worse, and from strength 4 up such a slip always decodes.** At 16 by 16 and strength 4, store `1234 5678 9abc def0 0 0 0 0` and shift each row left. You get `2468 acf0 3555 bdcd 0 0 0 0`, and four sound columns get the blame.

This is how often moving each row left gave wrong data, in 100,000 trials of bench/rates.stet. The data was random, unless the heading says otherwise:

| Grid | Strength | Shifted | Rotated | Shifted, with one bit set |
|-|-:|-:|-:|-:|
| 8 by 8 | 2 | 15% | 15% | 78% |
| 15 by 15 | 1 | 0.04% | always | 87% |
| 15 by 15 | 2 | always | always | always |
| 16 by 16 | 2 | 0.2% | 0.2% | 63% |
| 16 by 16 | 3 | 1.1% | always | 63% |
| 16 by 16 | 4 | always | always | always |
| 32 by 32 | 3 | not seen | always | 64% |
| 64 by 64 | 4 | always | always | always |

**Simple checksums miss slips,** because they slip along with the data. Don't use the XOR of the rows, their sum, or a CRC that starts from 0 and isn't inverted. All three are also 0 for data of zeros, so they accept a wiped grid. This is how often each accepted that shift, at 16 by 16 and strength 4:

| Checksum | Random data | One bit set |
|-|-:|-:|
| The XOR of the rows | always | always |
| Their sum | 0.7% | always |
| A CRC that starts from 0 (CRC-16/XMODEM) | 0.4% | 57% |
| [The one below](#a-checksum) | not seen | not seen |

### With known wires
**At twice the strength, nothing is left to check with, so every grid decodes.** One more broken wire then gives wrong data, with no failure and no new wire. Retire a bank before its set gets that large, or keep a [checksum](#a-checksum) in the data.

Strictly, that's so when the known wires are all rows of a wide grid, all columns of a tall one, or all of one kind in a square one. A row and a column share a bit, and a shorter wire has fewer, so other sets leave some check bits over. Each of those refuses half of all grids. In a square grid there's only one for each crossing, so two rows and two columns still let one grid in 16 through.

This is how often bench/rates.stet got wrong data in 100,000 trials. The data was random, and there was noise on the k known wires, and on two more others than the allowance.

| Grid | Strength | Known wires | k = 0 | 1 | 2 | 3 | 4 | 5 | 6 |
|-|-:|-|-:|-:|-:|-:|-:|-:|-:|
| 8 by 8 | 2 | rows | 0.1% | 0.02% | 2.9% | 0.4% | nearly always |  |  |
| 8 by 8 | 2 | any | 0.1% | 0.01% | 2.0% | 0.1% | 17% |  |  |
| 16 by 16 | 2 | rows | not seen | not seen | 0.04% | not seen | always |  |  |
| 16 by 16 | 2 | any | not seen | not seen | 0.03% | 0.001% | 19% |  |  |
| 16 by 16 | 2 | rows, with `:low_rank` | 17% | 0.001% | 25% | not seen | always |  |  |
| 64 by 64 | 2 | rows | not seen | not seen | not seen | not seen | always |  |  |
| 64 by 64 | 2 | any | not seen | not seen | not seen | not seen | 21% |  |  |
| 16 by 16 | 3 | rows | not seen | not seen | not seen | not seen | 0.02% | 0.003% | always |
| 16 by 16 | 3 | any | not seen | not seen | not seen | not seen | 0.005% | not seen | 2.5% |
| 16 by 16 | 3 | rows, with `:low_rank` | 0.6% | not seen | 1.0% | not seen | 6.1% | 0.003% | always |

An odd k is safer, since the half unit of strength that's rounded away still checks the answer. With just one wire more than the allowance, an odd k gave no wrong data at all, and an even k gave about as much as above:

| Grid | Strength | Known wires | k = 0 | 1 | 2 | 3 | 4 | 5 | 6 |
|-|-:|-|-:|-:|-:|-:|-:|-:|-:|
| 8 by 8 | 2 | rows | 0.07% | not seen | 2.4% | not seen | 96% |  |  |
| 8 by 8 | 2 | any | 0.07% | not seen | 1.7% | not seen | 15% |  |  |
| 16 by 16 | 2 | rows | not seen | not seen | 0.03% | not seen | nearly always |  |  |
| 16 by 16 | 2 | any | not seen | not seen | 0.02% | not seen | 19% |  |  |
| 16 by 16 | 2 | rows, with `:low_rank` | 17% | not seen | 25% | not seen | nearly always |  |  |
| 64 by 64 | 2 | rows | not seen | not seen | not seen | not seen | always |  |  |
| 64 by 64 | 2 | any | not seen | not seen | not seen | not seen | 21% |  |  |
| 16 by 16 | 3 | rows | not seen | not seen | not seen | not seen | 0.02% | not seen | nearly always |
| 16 by 16 | 3 | any | not seen | not seen | not seen | not seen | 0.004% | not seen | 2.4% |
| 16 by 16 | 3 | rows, with `:low_rank` | 0.5% | not seen | 1.1% | not seen | 6.2% | not seen | nearly always |

With one bit set, and the same number of wires stuck off, bench/rates.stet got these rates at strength 2. The known wires were any rows and columns.

| Grid | k = 0 | 1 | 2 | 3 | 4 |
|-|-:|-:|-:|-:|-:|
| 8 by 8 | 12% | 0.6% | 4.1% | 0.1% | 15% |
| 16 by 16 | 1.2% | 0.02% | 0.1% | 0.001% | 16% |
| 64 by 64 | 0.03% | not seen | not seen | not seen | 15% |

## A checksum
The package adds no checksum of its own. This one is a hash that scrambles each row, so it doesn't follow a slip, and it's never 0:

```stet
import local/crosswire { Code }
import splitmix

// The checksum takes the last rows of the data, and the payload has the rest.
pub const check_rows = 2

pub data BadChecksum {}

fn with_checksum(code: Code, payload: [u64]) -> List<u64> {
  var hash = u64(0), data = copy payload
  for word in payload { hash = splitmix.mix(hash ^ word) }
  for _ in 0..check_rows {
    // The 1 means that data of all zeros never passes, however narrow it is.
    data.push((splitmix.next(edit hash) >> (64 - code.data_columns)) | 1)
  }

  data
}

pub fn store(code: Code, payload: [u64]) -> List<u64> {
  require payload.size == code.data_rows - check_rows

  var grid = List.filled(code.rows, u64(0))
  code.encode(with_checksum(code, payload), edit grid)
  grid
}

// A decode that's fooled rewrites its grid, so this leaves yours alone and repairs a copy.
pub fn load(code: Code, take grid: List<u64>) -> List<u64> {
  require code.data_rows >= check_rows

  var data = List.filled(code.data_rows, u64(0))
  _ = code.decode(edit grid, edit data)
  payload = copy data[..code.data_rows - check_rows]
  if with_checksum(code, payload) != data { fail BadChecksum {} }
  payload
}

fn main() {
  code = Code.new(rows: 16, columns: 16, strength: 4)
  stored = store(code, [0x1234, 0x5678, 0x9abc, 0xdef0, 0, 0])
  reads = [
    ("two inverted columns", stored.map(row => row ^ 0x8008)),
    ("slipped", stored.map(row => (row << 1) & 0xffff)),
    ("wiped", stored.map(_ => u64(0))),
  ]

  for (name, grid) in reads {
    payload = load(code, grid) catch _ {
      Console.print("{name}: rejected")
      continue
    }

    Console.print("{name}: {payload.map(word => word.hex(4)).join(" ")}")
  }
}
```

It prints the payload for the first read, and `rejected` for the other two.

- Damage within the strength still gives your payload, and a wiped grid is always rejected.
- Other wrong data passes by chance, up to about once in 2^n times, where n is `check_rows × (code.data_columns - 1)`. That's once in a billion here, but once in 16,000 at 8 by 8. If your data is narrow, raise `check_rows`.
- It's for accidents. Anyone who can write the grid can also make its checksum match.

## Speed
These are from bench/times.stet, on one core of an AMD EPYC with AVX-512. They vary by a tenth or so from run to run.

| Grid | Strength | Encode | Decode, undamaged | One broken wire | As many as the strength |
|-|-:|-:|-:|-:|-:|
| 8 by 8 | 2 | 8 ns | 10 ns | 26 ns | 53 ns |
| 16 by 16 | 2 | 17 ns | 25 ns | 44 ns | 83 ns |
| 32 by 32 | 4 | 63 ns | 83 ns | 140 ns | 630 ns |
| 64 by 16 | 2 | 69 ns | 55 ns | 110 ns | 260 ns |
| 64 by 64 | 4 | 120 ns | 91 ns | 140 ns | 960 ns |
| 64 by 64 | 31 | 92 ns | 110 ns | 6 µs | 87 µs |

bench/banks.stet times a whole caller, which encodes five banks of 50,000 grids and decodes each three times. A round of that spends about 90 ms in the codec, or twice as long with only AVX2.

A code chooses its method from its shape, and they all give the same answers:
- The quickest is for sides of up to 16 bits and a strength up to 2 (algebra/small.stet).
- Any other code with a strength up to 4 uses vector code (algebra/light.stet). There a longer side of exactly 64 bits needs almost no tables, and is quicker than one a little under that.
- Above strength 4, a repair takes several times as long (algebra/gabidulin.stet).

A code's tables take from about 10 KB to 800 KB, depending on its shape.

### With one set of known wires
These are from bench/known_times.stet, on the same core. Each is the time for one read, when 4,096 different grids are read over and over with one set. A set needs no preparing and no tables, so nothing is spent on making or changing one.

| Grid | Strength | Undamaged | One known row | A known row and column | Those, and a new wire | Twice the strength, half of them rows |
|-|-:|-:|-:|-:|-:|-:|
| 8 by 8 | 2 | 18 ns | 140 ns | 300 ns | 590 ns | 500 ns |
| 16 by 16 | 2 | 29 ns | 170 ns | 390 ns | 820 ns | 810 ns |
| 32 by 32 | 4 | 91 ns | 440 ns | 1.0 µs | 2.6 µs | 3.6 µs |
| 64 by 16 | 2 | 53 ns | 410 ns | 1.7 µs | 3.2 µs | 4.0 µs |
| 64 by 64 | 4 | 87 ns | 590 ns | 2.1 µs | 6.9 µs | 8.9 µs |
| 64 by 64 | 31 | 140 ns | 5.8 µs | 11 µs | 24 µs | 170 µs |

So 2,000 reads of 16 by 16 with three broken wires take about 2 ms. A repair with known wires uses one method for every shape (algebra/known_solver.stet), which is slower than the shortcuts of `decode`. An empty set does use those.

The table was measured before known wires got the blame. On another processor, that left these times within a few percent, and added about a tenth to reads in which each known column had spoiled just one bit.

## Stack
Encoding and decoding never allocate, but they keep their working arrays on the stack. This is the most that each call takes on x86-64, for any shape and damage. A KB is 1,000 bytes here.

| Call | At most | The compiler's count, in bytes | The deepest that was measured |
|-|-:|-:|-:|
| `Code.new` | 38 KB | 37,376 | 35,936 |
| `code.encode` | 9 KB | 8,528 | 2,496 |
| `code.decode` | 39 KB | 38,832 | 38,816 |
| `code.decode_known` | 44 KB | 43,824 | 43,744 |

The count is of the package's own frames in a C library (bench/stack.stet), and covers each version of the vector code. bench/stack.c measured every shape and strength on an Intel Xeon under Linux, with AVX-512 and with only AVX2. A call on `Wires`, other than printing it, takes under 100 bytes.

Add room for your own frames, for signals or interrupts, and for your allocator, which `Code.new` calls. Another processor or version of Stet may need more, so look in the header that `stet build bench/stack.stet --lib c -o DIR` writes, with your `--target`.

## What's proved, and what's tested
A *valid* grid is one that `encode` writes for some data, apart from any bits beyond the last column. With [too much damage](#damage-beyond-the-strength), a decode can succeed with a valid grid that isn't the one you stored. And what's proved of the wires is that they explain the corrected bits, not that they're the ones that broke.

These are proved of `Code.new`, `encode` and `decode`, for every shape and whatever the grid holds, through all three methods and their shortcuts:
- Damage on no more wires than the strength is always corrected exactly: you get back the grid and the data that you stored. With `:low_rank`, so is any damage whose rank is within the strength.
- However bad the damage, a decode that succeeds leaves a grid that's the encoding of the data that it writes.
- A decode that fails leaves the grid and the data untouched. No decode changes a bit beyond the last column.
- Every bit that a decode changes is on one of the wires that it names, and no smaller set of wires covers those bits. Of several equally small sets, it names the one with the most rows. Without `:low_rank`, it names no more wires than the strength.
- `encode` writes the only grid that has the data and meets the code's equations, with no bit beyond the last column. It fails exactly when the data has a bit that wouldn't fit, and then names the first such row and leaves the grid untouched.
- `Code.new` accepts exactly the shapes and strengths above.
- None of those three calls panics or runs forever, given buffers of the right size. Encoding and decoding never allocate, except perhaps in a JavaScript build, where that isn't checked.

These are proved of `decode_known`, for every shape, grid and set:
- Say that you name k of the grid's wires, broken or not, and u others are broken. If k + 2u is at most twice the strength, you get back exactly the grid and the data that you stored.
- Unless it refuses your set, it succeeds exactly when a valid grid differs from yours only on the known wires and at most the [allowance](#known-wires) of others. With `:low_rank`, the allowance limits the rank of the difference off the known wires instead. It leaves that valid grid, and writes its data.
- `wires` covers every corrected bit, and `new_wires` covers those on no known wire. No smaller set would do for either.
- `wires` follows the [three rules of blame](#which-wire-gets-the-blame). So each wire in it has a corrected bit, and it names only known and new wires unless that would take a larger set.
- Of several equally small sets, `new_wires` is the one with the most rows. No new wire is a known one. Without `:low_rank`, there are no more new wires than the allowance.
- It refuses a set exactly when that has a wire outside the grid, or more wires than twice the strength. It gives the reason and the numbers in the table of failures.
- Any failure leaves the grid and the data untouched, and no bit beyond the last column ever changes.
- An empty set gives the answer of `decode`, with all its wires new.
- It never panics or runs forever, given buffers of the right size. It never allocates, with the same exception for JavaScript.

The claims are on those calls, in crosswire.stet and known_wires.stet, and terms.stet defines their words. proved.stet has the laws that join two calls, and those about the defaults. The mathematics is in theory/, and a module's own lemmas are in the proofs/ folder beside it.

### Where the proofs stop
- They're about the source. They trust the compiler and the standard library's claims, and assume that memory doesn't run out.
- That each modulus makes a field rests on a check of each one, which the compiler runs when it builds (theory/fields.stet).
- The package meets its own `must not panic`, but a module of yours that has that line can't call it, since Stet doesn't prove some of the package's guards again there. Write `must only panic explicitly`, and `claim never panics` on your function, as slow/importer.sh does.

### Only tested
- **The stored format.** The proofs would hold for another Gabidulin code too. format.tests fixes a wide grid and a tall one for each way of encoding, and test/fixed_answers.stet fixes a digest of a grid of every shape at every strength.
- **That each version of the vector code gives the same answers.** `stet test --scripts` checks that digest, and others of decodes within the strength and beyond it, with known wires and without, on the versions for AVX-512, AVX2 and an older x86-64. It skips the first on a processor without AVX-512, and the last without gdb. Nothing has been run on arm64.
- **That a shortcut finds the damage that it's for.** One that missed would only cost time.
- **That every grid decodes with twice the strength known,** or what share of them does. That's tested on every grid of three tiny shapes for a few sets, and on random grids of other shapes.
- **How a set of wires or a bad set's failure is printed,** and which reason `Code.new` gives for a refusal.
- **The examples, and what's said of the checksum and of the rule for keeping known wires.** The programs above are those in examples/, letter for letter apart from the package's name in the import, and their tests draw shapes, damage and runs of reads.
- **That a slip always decodes from strength 4 up.** That's tested on drawn shapes at strength 4.
- **The most stack that each call takes.** test/readme_stack.sh checks it against the compiler's count and a measurement, on Linux on x86-64.
- **That a program that imports the package can be released.** slow/importer.sh checks that. The gate doesn't run it, so run it after changing a proof, or after `stet prove --prune`.

The rates of wrong data, lost reads and sound wires blamed, and the speeds above, are only measured. test/readme_rates.sh measures the rates again.

Tests also back up the proofs. They try random damage on every shape at every strength, and every way to break one wire of a few small grids. They compare the field arithmetic and the code's equations with plain versions that work a bit at a time, the faster methods' answers with the general method's, `decode_known` with a search of every valid grid of some small codes, and its blame with a search of every set of rows.
