# crosswire
This package restores a grid of bits after whole rows and columns go bad together, without being told which ones. It's for memory grids, scanned switch panels and anything else in which one broken wire spoils a whole line. It uses a Gabidulin code, in which a broken wire counts as one error however many bits it spoils.

## Repairing a grid
Add the package to your program with `stet add PATH/TO/crosswire local/crosswire`. **The first `stet add` is slow,** and has taken nine minutes on four cores. Your program's first `stet release` is slow too, since it proves the package's claims again, which takes about three minutes.

```stet
import local/crosswire

fn main() {
  // Any two wires of this 8 by 8 grid may break. That leaves four rows for data.
  code = crosswire.Code.new(rows: 8, columns: 8, strength: 2)
  var grid = [u64(0); 8], data = [u64(0); 4]
  code.encode([0x12, 0x34, 0x56, 0x78], edit grid)

  grid[1] = 0xff                          // Row 1 sticks on.
  for edit row in grid { row ^= 1 << 5 }  // Column 5 is inverted.

  wires = code.decode(edit grid, edit data) catch e {
    Log.line("{e}")  // The grid and the data are as they were.
    return
  }

  Console.print("{wires}")                                    // row 1, column 5
  Console.print("{data.map(word => word.hex(2)).join(" ")}")  // 12 34 56 78
}
```

A grid is a `u64` for each row, in which bit c is column c. Each side can be from 3 to 64 bits. The *strength* is how many broken wires the code is sure to repair, and has to be at least 1 and under half the shorter side. Each unit of it costs two rows, or two columns if the grid is taller than it's wide. What's left holds your data, which is stored as it is.

`decode` repairs the grid, writes its data, and returns a smallest set of wires that covers the bits that it corrected. If it can't, it fails and changes nothing. The wires explain those bits, and needn't be the ones that broke. For example, a stuck column that spoils just one bit is reported as that bit's row.

You own both buffers, and one of the wrong size panics. Encoding and decoding never allocate, but a call can take up to 44 KB of stack. A small grid decodes in tens of nanoseconds.

To see a picture repaired, run `stet build demo/main.stet -o tmp/demo && tmp/demo` in this folder. Three other pages have the details:
- [The calls](docs/calls.md) describes each call and failure, and which wire gets the blame.
- [The rates](docs/rates.md) says how often each of the risks below comes about.
- [Speed and stack](docs/speed.md) gives the time and the memory that each call takes.

## Too much damage can give wrong data
Damage beyond the strength can look like light damage to some other grid. A decode then returns wrong data, with no failure, and only a [checksum](#a-checksum) will tell you.

- **Noise is usually refused, but not always.** With one noisy wire too many, a grid of 8 by 8 gave wrong data in 5.3% of reads at strength 1, and in 0.07% at strength 2. At strength 1, two stray bits can pass for a broken wire however large the grid is.
- **Data that's mostly zeros comes back wrong more often.** On a switch panel, a few wires that stick off can clear most of the bits that are set. With one bit set, that 0.07% becomes 3.4%.
- **A grid of zeros is valid.** One that has been wiped, or was never written, decodes as data of zeros with no broken wires.
- **A slip can pass every time.** A scan that's one clock out moves every bit by one place. From strength 4 up, a slip along the longer side, or either side of a square, always decodes. So raising the strength makes this risk worse.
- **The option `:low_rank` makes wrong data far likelier.** It lets a decode also repair damage on more wires than the strength, if the damage's rank as a matrix is within it, as when many rows are all inverted.

## A checksum
The package adds no checksum of its own. **Don't use the XOR of the rows, their sum, or a CRC that starts from 0 and isn't inverted.** Those can slip along with the data, and they all accept a wiped grid. This one is a hash that scrambles each row, and it's never 0:

```stet
import local/crosswire { Code }
import splitmix

// The checksum takes the last rows of the data, and the payload has the rest.
pub const check_rows = 2

pub data BadChecksum {}

fn with_checksum(code: Code, payload: [u64]) -> List<u64> {
  var hash = u64(0), data = copy payload
  for word in payload { hash = splitmix.mix(hash ^ word) }
  for _ in 0..check_rows {
    // The 1 means that data of all zeros never passes, however narrow it is.
    data.push((splitmix.next(edit hash) >> (64 - code.data_columns)) | 1)
  }

  data
}

pub fn store(code: Code, payload: [u64]) -> List<u64> {
  require payload.size == code.data_rows - check_rows

  var grid = List.filled(code.rows, u64(0))
  code.encode(with_checksum(code, payload), edit grid)
  grid
}

// A decode that's fooled rewrites its grid, so this leaves yours alone and repairs a copy.
pub fn load(code: Code, take grid: List<u64>) -> List<u64> {
  require code.data_rows >= check_rows

  var data = List.filled(code.data_rows, u64(0))
  _ = code.decode(edit grid, edit data)
  payload = copy data[..code.data_rows - check_rows]
  if with_checksum(code, payload) != data { fail BadChecksum {} }
  payload
}

fn main() {
  code = Code.new(rows: 16, columns: 16, strength: 4)
  stored = store(code, [0x1234, 0x5678, 0x9abc, 0xdef0, 0, 0])
  reads = [
    ("two inverted columns", stored.map(row => row ^ 0x8008)),
    ("slipped", stored.map(row => (row << 1) & 0xffff)),
    ("wiped", stored.map(_ => u64(0))),
  ]

  for (name, grid) in reads {
    payload = load(code, grid) catch _ {
      Console.print("{name}: rejected")
      continue
    }

    Console.print("{name}: {payload.map(word => word.hex(4)).join(" ")}")
  }
}
```

It prints the payload for the first read, and `rejected` for the other two.

Damage within the strength still gives your payload, and a wiped grid is always rejected. Other wrong data passes by chance, up to about once in 2^n times, where n is `check_rows × (code.data_columns - 1)`. That's once in a billion here, but once in 16,000 at 8 by 8, so raise `check_rows` if your data is narrow. It only guards against accidents, since anyone who can write the grid can also make its checksum match.

## Known wires
If you know that some wires are bad, pass them to `code.decode_known(edit grid, edit data, known)`. Each costs half as much strength as a wire that the decoder has to find. So with k known wires, (2 × strength − k) / 2 others may be broken too. That number, rounded down, is the *allowance*. The call returns `wires`, which cover every corrected bit, and `new_wires`, which cover those that are on no known wire.

- **Naming a sound wire still spends strength,** and the decode doesn't try again without your set.
- **A sound wire can get the blame, and can be called new.** So don't just add each read's new wires to your set. If two known columns of 8 by 8 each flip one bit, a sound row is blamed in one read in 8.
- **With twice the strength known, little or nothing is left to check with.** Every grid then decodes if those wires are all rows of a wide grid, all columns of a tall one, or all of one kind in a square one. Other sets leave some check bits, each of which refuses half of all grids. So one more broken wire can give wrong data, with no failure and no new wire. Replace the hardware before your set gets that large, or keep a checksum.

### Keeping known wires
A *bank* is a group of grids that share their wires. One read can't always say which wire broke, so this example has a rule: **a new wire becomes known when a read corrects two of its bits that have both been corrected before.** Bits on known wires don't count. Nor does a read that's refused, or one with more new wires than the allowance, which only `:low_rank` accepts. That keeps the set under twice the strength.

```stet
import local/crosswire { Accept, Code, Wires }

// What's known of the wires that a bank of grids shares. Use it with one code.
pub type Bank { pub readonly known: Wires, wrong_before: [u64; 64] }

pub fn Bank.new() -> Bank { Bank { known: Wires {}, wrong_before: [0; 64] } }

pub fn Bank.read(
  edit self,
  code: Code,
  edit grid: [u64],
  edit data: [u64],
  accept: Accept = :few_wires,
) {
  var received = [u64(0); 64]
  received[..code.rows].copy_from(grid)
  new_wires = code.decode_known(edit grid, edit data, @known, accept).new_wires

  // Learn nothing from more wires than the allowance. That keeps the set under twice the strength.
  if @known.count() + 2 * new_wires.count() > 2 * code.strength { return }

  var rows = u64(0), columns = u64(0), columns_with_one = u64(0)
  for row in 0..code.rows {
    if @known.has_row(row) { continue }
    wrong = (received[row] ^ grid[row]) & ~@known.columns
    wrong_again = wrong & @wrong_before[row]
    @wrong_before[row] |= wrong

    if wrong_again.count_ones() >= 2 { rows |= u64(1) << row }
    columns |= wrong_again & columns_with_one
    columns_with_one |= wrong_again
  }

  @known = @known.union(Wires { rows: rows & new_wires.rows, columns: columns & new_wires.columns })
}

fn main() {
  code = Code.new(rows: 8, columns: 8, strength: 2)
  var bank = Bank.new(), grid = [u64(0); 8], data = [u64(0); 4]

  // Row 1 sticks on. Later column 5 is inverted too, and then column 0.
  for inverted in [u64(0), 0, 0b10_0000, 0b10_0000, 0b10_0001, 0b10_0001] {
    code.encode([0x12, 0x34, 0x56, 0x78], edit grid)
    grid[1] = 0xff
    for edit row in grid { row ^= inverted }

    bank.read(code, edit grid, edit data) catch e {
      Log.line("{e}")  // The grid and the data are as they were.
      continue
    }

    Console.print("{data.map(word => word.hex(2)).join(" ")}, known: {bank.known}")
  }
}
```

This bank of strength 2 outlives three wires, because they fail one by one. It prints the same data six times, and each wire becomes known on its second read.

The rule can still go wrong:
- **It believes a read that gave wrong data.** So long as no read does, a bit that's wrong just once never makes a wire known. But damage beyond the allowance can teach it a sound wire, and two slips can make four sound columns known. If you keep a checksum, test it straight after `decode_known`, before the bank learns anything.
- **It can be too late.** It takes two reads at least, and never learns a wire that spoils just one bit in each. Until it's known, a wire costs a whole unit of strength.
- **It can learn a sound wire,** if two unknown wires that cross it keep spoiling just its bits. It also does if one read has two stray bits on a wire, and both have been wrong before.
- **It never forgets.** A known wire spends strength even if it heals, or if it's one of many inverted rows that `:low_rank` would count as one. So a read that `decode` would repair can be refused, or give wrong data, which is far likelier with `:low_rank`. Start a new `Bank` when you mend a wire.

## What's proved, and what's tested
The compiler proves these for every shape, grid and set of known wires. For `decode`, take the set to be empty. A *valid* grid is one that `encode` writes for some data, apart from any bits beyond the last column.

- If you name k of the grid's wires, u others are broken, and k + 2u is at most twice the strength, you get back exactly the grid and the data that you stored. With `:low_rank`, u can instead be the rank of the damage that's off the known wires.
- Unless your set is refused, a decode succeeds exactly when a valid grid is that close to yours. It leaves that grid, and writes its data. After too much damage, that needn't be the grid that you stored.
- A decode that fails leaves the grid and the data untouched. No decode changes a bit beyond the last column.
- The wires that it names cover every corrected bit, and no smaller set does. The same goes for the new wires and the corrected bits that are on no known wire, and no new wire is a known one. Ties follow [the rules of blame](docs/calls.md#which-wire-gets-the-blame). Without `:low_rank`, there are no more new wires than the allowance.
- `decode_known` refuses a set exactly when that has a wire outside the grid, or more wires than twice the strength, and it gives [the first reason that applies](docs/calls.md#known-wires). With an empty set, it gives the answer of `decode`, with all its wires new.
- `encode` writes the only grid that has the data and meets the code's equations, with no bit beyond the last column. It fails exactly when the data has a bit that wouldn't fit, and then names the first such row and leaves the grid untouched.
- `Code.new` accepts exactly the sides and strengths above.
- None of those four calls panics or runs forever, given buffers of the right size. Encoding and decoding never allocate, except perhaps in a JavaScript build, where that isn't checked.

The claims are in crosswire.stet, known_wires.stet and proved.stet. They're about the source, so they trust the compiler and the standard library's claims, and assume that memory doesn't run out. They also rest on a check of each field's modulus, which the compiler runs when it builds.

A module of yours that says `must not panic` can't call the package, since Stet doesn't prove some of the package's guards again there. Write `must only panic explicitly` instead, and put `claim never panics` on your function, as slow/importer.sh does.

These are only tested:
- The stored format doesn't change. The tests fix some whole grids, and a digest of one for every shape and strength.
- The vector code gives the same answers with AVX-512, with AVX2 and on an older x86-64. The first test is skipped on a processor without AVX-512, and the last without gdb. Nothing has been run on arm64.
- The three programs above run as shown, and the checksum and the bank do what's said of them. Their tests draw shapes, damage and runs of reads.
- A slip along the longer side decodes, which is tested at strength 4. The share of grids that decodes with twice the strength known is tested on every grid of three tiny shapes, and on random grids of others.
- Wires and failures are printed correctly, and `Code.new` gives the right reason for a refusal.
- Each shortcut finds the damage that it's for. One that missed would only cost time.
- No call takes more stack than is stated, on Linux on x86-64.
- A program that imports the package can be released.

The rates and the speeds are only measured. Tests also back up the proofs, by trying random damage on every shape and strength, and by comparing the answers with slow and obvious versions.
