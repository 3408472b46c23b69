# Reviews

## 2027-01-08, of bd7efbc
**No bug found.**

### What I tried
- 23 million decodes, over all 41,664 shapes and strengths, on the AVX-512 and AVX2 builds. A separate
  checker in C found the ranks, and found the best sets of wires by a minimum cut. It agreed on every
  grid, data, refusal, `wires` and `new_wires`. The damage was noisy, stuck, inverted, sparse with many
  ties, or of low rank, both within the allowance and beyond it. There was noise beyond the last column,
  and each buffer lay against unmapped memory. No decode took over 3 ms.
- The ticket's eight cases, bad shapes, bad sets, data that's too wide, and eight tasks sharing a code.
- The README's two examples in an importing program, and slow/importer.sh without `--fresh`.
- The README's first table of wrong data, measured again. It holds for random data.
- Not tried: arm64, x86-64 without AVX2, JavaScript and Wasm.

### Gaps for the owner to decide
None of these breaks a promise of SPEC.md, and README.md or NOTES.md warns of each kind. Rows are in hex.
Unless it says otherwise, the grid is 8 by 8 at strength 2, and was stored as `12 34 56 78 64 b6 4a fe`.

1. **Beyond the strength, data that's mostly zeros comes back wrong far more often than the README's
   table says.** The table is for random data. With one data bit set, as for one closed switch, and one
   wire more than the strength stuck off, 200,000 trials gave these rates. For example, at 16 by 16,
   store a 1 in row 0 and clear rows 0, 12 and 13. The decode returns zeros, and blames rows 14 and 15.

   | Grid | Strength | Random data | One bit set |
   |-|-:|-:|-:|
   | 16 by 16 | 1 | 0.04% | 1.1% |
   | 8 by 8 | 2 | 0.07% | 3.5% |
   | 16 by 16 | 2 | not seen | 0.3% |
   | 32 by 32 | 3 | not seen | 0.01% |

2. **Other wrong data with no failure.** A grid that has lost every bit decodes as zeros with no wires. At
   64 by 64 and strength 1, zeros with just row 0's bit 3 and row 2's bit 0 flipped decode as data that
   starts `08 06 01`. With rows 4 to 7 known, `13 34 56 78 64 b6 4a fe` decodes as `13 34 56 78` with no
   new wire, though only one bit was wrong. Should the package offer the checksum that the README advises?
3. **The README's loop, which adds each read's new wires to the known ones, can ruin a bank that `decode`
   would still repair.** If column 5 spoils just row 0's bit, and then row 1's and row 2's in later reads,
   those three sound rows become known. Spoiling row 3's bit or the whole column is then `TooDamaged`.
   With `:low_rank` it takes one read. Inverting rows 4 to 7 makes all four known, so the next stray bit
   gives wrong data, as in 2. Inverting every row makes eight known, so even a sound grid is then refused.
   The README warns of stray bits but not of `:low_rank`. Should the example guard against these?
4. **A sound wire can still be blamed in place of known ones,** which is the open question in NOTES.md.
   `12 34 56 5c 64 b6 4a fe`, with columns 2 and 5 known, names row 3. The README's 49 in 100,000 is for
   stuck wires and random data. If two known columns each flip one bit at random, it's one read in 8.
   Also, `12 34 56 59 64 b6 4a fe` from columns 0 and 5, with only column 5 known, names row 3 and calls
   it new, so the README's filter for tallies counts that sound row.

## 2027-01-08, of 538ae4c
**No bug found.** I looked where the review above didn't, and its four gaps still stand.

### What I tried
- The ticket's "only the wires may change", against the code from before it (f4cde39), in 2.2 million
  decodes over every shape and strength. Only `wires` ever differed, and then it was as small and had
  fewer wires that were neither known nor new. Times were mostly within a tenth of the old ones, on nine
  patterns of damage, and about the same with an empty set.
- Those decodes again, called from C, on a release and on x86-64 without AVX2, and a sample of them on
  `--dev`, `--min` and `--no-avx512` builds and under valgrind. All gave the same answers.
- `stet test --js` and `--wasm`, and the digests of test/fixed_answers.stet on both.
- slow/importer.sh with `--fresh`, and `stet prove deps` in an importer.
- Codes that are built and used in a `const`, a copied code, grids that are slices of one buffer, extreme
  arguments to `Code.new`, the demo, and the README's sizes of tables.
- Every grid of eight tiny shapes at strength 1, with every pair of known wires. The share that decodes
  is just what the README says.
- Faults of the whole grid: shifted, rotated, mirrored, inverted, half rewritten, or with two rows swapped.
- Not tried: arm64, which builds for Linux but can't be run here, and macOS and Windows.

### Gaps for the owner to decide
Neither breaks a promise of SPEC.md.

5. **From strength 4 up, a grid that has slipped by one place gave wrong data every time, with no
   failure.** A scan that's one clock out would do that. At 16 by 16 and strength 4, store
   `1234 5678 9abc def0 0 0 0 0`, and shift each row left by one bit. `decode` returns
   `2468 acf0 3555 bdcd 0 0 0 0`, and blames columns 0, 2, 3 and 5, which are sound. A slip along the longer
   side did the same in ten trials of ten, on each of the 30,856 codes of strength 4 or more. These are the
   rates of wrong data, in 10,000 trials of random data:

   | Grid | Strength | Each row shifted left | Each row rotated left |
   |-|-:|-:|-:|
   | 8 by 8 | 2 | 14% | 15% |
   | 16 by 16 | 2 | 0.3% | 0.2% |
   | 16 by 16 | 4 | 100% | 100% |
   | 32 by 32 | 3 | not seen | 100% |
   | 64 by 64 | 4 | 100% | 100% |

   It's beyond the strength, and the slipped grid lies within four wires of a valid one, so the decoder
   has to accept it. But the README says that heavier damage is usually refused, and both of its cures can
   fail here. Raising the strength makes it worse. A checksum that's the XOR of the data's rows still
   matched in all 10,000 shifted reads of 64 by 64. Should the README warn of slips, and name a checksum?
6. **The README doesn't say how much stack a decode needs,** which matters to firmware, since it says that
   decoding never allocates. The header of a C library that wraps it gives about 39 KB for `decode` and
   44 KB for `decode_known`, on x86-64. Small codes used far less, and 64 by 64 at strength 31 about that.
