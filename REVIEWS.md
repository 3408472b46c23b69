# Reviews

## 2027-01-08, of bd7efbc
**No bug found.**

### What I tried
- 23 million decodes, over all 41,664 shapes and strengths, on the AVX-512 and AVX2 builds. A separate
  checker in C found the ranks, and found the best sets of wires by a minimum cut. It agreed on every
  grid, data, refusal, `wires` and `new_wires`. The damage was noisy, stuck, inverted, sparse with many
  ties, or of low rank, both within the allowance and beyond it. There was noise beyond the last column,
  and each buffer lay against unmapped memory. No decode took over 3 ms.
- The ticket's eight cases, bad shapes, bad sets, data that's too wide, and eight tasks sharing a code.
- The README's two examples in an importing program, and slow/importer.sh without `--fresh`.
- The README's first table of wrong data, measured again. It holds for random data.
- Not tried: arm64, x86-64 without AVX2, JavaScript and Wasm.

### Gaps for the owner to decide
None of these breaks a promise of SPEC.md, and README.md or NOTES.md warns of each kind. Rows are in hex.
Unless it says otherwise, the grid is 8 by 8 at strength 2, and was stored as `12 34 56 78 64 b6 4a fe`.

1. **Beyond the strength, data that's mostly zeros comes back wrong far more often than the README's
   table says.** The table is for random data. With one data bit set, as for one closed switch, and one
   wire more than the strength stuck off, 200,000 trials gave these rates. For example, at 16 by 16,
   store a 1 in row 0 and clear rows 0, 12 and 13. The decode returns zeros, and blames rows 14 and 15.

   | Grid | Strength | Random data | One bit set |
   |-|-:|-:|-:|
   | 16 by 16 | 1 | 0.04% | 1.1% |
   | 8 by 8 | 2 | 0.07% | 3.5% |
   | 16 by 16 | 2 | not seen | 0.3% |
   | 32 by 32 | 3 | not seen | 0.01% |

2. **Other wrong data with no failure.** A grid that has lost every bit decodes as zeros with no wires. At
   64 by 64 and strength 1, zeros with just row 0's bit 3 and row 2's bit 0 flipped decode as data that
   starts `08 06 01`. With rows 4 to 7 known, `13 34 56 78 64 b6 4a fe` decodes as `13 34 56 78` with no
   new wire, though only one bit was wrong. Should the package offer the checksum that the README advises?
3. **The README's loop, which adds each read's new wires to the known ones, can ruin a bank that `decode`
   would still repair.** If column 5 spoils just row 0's bit, and then row 1's and row 2's in later reads,
   those three sound rows become known. Spoiling row 3's bit or the whole column is then `TooDamaged`.
   With `:low_rank` it takes one read. Inverting rows 4 to 7 makes all four known, so the next stray bit
   gives wrong data, as in 2. Inverting every row makes eight known, so even a sound grid is then refused.
   The README warns of stray bits but not of `:low_rank`. Should the example guard against these?
4. **A sound wire can still be blamed in place of known ones,** which is the open question in NOTES.md.
   `12 34 56 5c 64 b6 4a fe`, with columns 2 and 5 known, names row 3. The README's 49 in 100,000 is for
   stuck wires and random data. If two known columns each flip one bit at random, it's one read in 8.
   Also, `12 34 56 59 64 b6 4a fe` from columns 0 and 5, with only column 5 known, names row 3 and calls
   it new, so the README's filter for tallies counts that sound row.
