# The rates
This page says how often the risks in [README.md](../README.md) come about. bench/rates.stet measures every table, and test/rates.sh checks that they're still what it prints. A percentage is from 100,000 trials, so "not seen" and "always" are about those trials alone. "One bit set" is data of zeros with a single 1, in a random place.

## Noise and stray bits
This is how often a decode gave wrong data, with one wire more than the strength full of noise, and with one stray bit more than the strength. **The data was random, and these rates don't hold for stuck wires if [your data is mostly zeros](#data-thats-mostly-zeros).**

| Grid | Strength | Noisy wires | Stray bits | Noisy wires, with `:low_rank` |
|-|-:|-:|-:|-:|
| 4 by 4 | 1 | 26% | 16% | 68% |
| 8 by 8 | 1 | 5.3% | 3.3% | 98% |
| 16 by 16 | 1 | 0.04% | 2.0% | nearly always |
| 64 by 64 | 1 | not seen | 0.7% | always |
| 8 by 8 | 2 | 0.07% | 0.03% | 15% |
| 16 by 16 | 2 | not seen | not seen | 17% |
| 32 by 32 | 3 | not seen | not seen | 0.6% |

So at strength 1, a larger grid does little to stop two stray bits from passing for a broken wire. A higher strength helps against noise and stray bits, but not against slips.

## Data that's mostly zeros
A stuck wire only spoils the bits that differ from its level, so it acts like noise only if the data is random. On a switch panel, a few wires that stick off can clear most of the bits that are set, and what's left passes for a damaged grid of zeros. At 16 by 16 and strength 2, store a 1 in row 0, and clear rows 0, 12 and 13. You get zeros, and rows 14 and 15 get the blame. Zeros never pass [the README's checksum](../README.md#a-checksum).

This is how often a decode gave wrong data, with one wire more than the strength stuck off.

| Grid | Strength | Random data | One bit set | One bit set, with `:low_rank` |
|-|-:|-:|-:|-:|
| 4 by 4 | 1 | 26% | 32% | 43% |
| 8 by 8 | 1 | 5.3% | 5.0% | 23% |
| 16 by 16 | 1 | 0.04% | 1.1% | 12% |
| 64 by 64 | 1 | not seen | 0.06% | 6.0% |
| 8 by 8 | 2 | 0.07% | 3.4% | 8.9% |
| 16 by 16 | 2 | not seen | 0.3% | 3.2% |
| 32 by 32 | 3 | not seen | 0.01% | 0.06% |

## Slips
A scan that's one clock out moves every bit by one place. If that's along the grid's longer side, or either side of a square, the result is within four wires of another valid grid, and in some shapes within one or two. At 16 by 16 and strength 4, store `1234 5678 9abc def0 0 0 0 0` and shift each row left. You get `2468 acf0 3555 bdcd 0 0 0 0`, and four sound columns get the blame.

This is how often moving each row left gave wrong data. The data was random, unless the heading says otherwise.

| Grid | Strength | Shifted | Rotated | Shifted, with one bit set |
|-|-:|-:|-:|-:|
| 8 by 8 | 2 | 15% | 15% | 78% |
| 15 by 15 | 1 | 0.04% | always | 87% |
| 15 by 15 | 2 | always | always | always |
| 16 by 16 | 2 | 0.2% | 0.2% | 63% |
| 16 by 16 | 3 | 1.1% | always | 63% |
| 16 by 16 | 4 | always | always | always |
| 32 by 32 | 3 | not seen | always | 64% |
| 64 by 64 | 4 | always | always | always |

Simple checksums miss slips, because they slip along with the data. This is how often each accepted that shift, at 16 by 16 and strength 4.

| Checksum | Random data | One bit set |
|-|-:|-:|
| The XOR of the rows | always | always |
| Their sum | 0.7% | always |
| A CRC that starts from 0 (CRC-16/XMODEM) | 0.4% | 57% |
| [The README's](../README.md#a-checksum) | not seen | not seen |

## Wrong data with known wires
This is how often a decode gave wrong data with k known wires. The data was random, and there was noise on the known wires, and on two more others than the allowance.

| Grid | Strength | Known wires | k = 0 | 1 | 2 | 3 | 4 | 5 | 6 |
|-|-:|-|-:|-:|-:|-:|-:|-:|-:|
| 8 by 8 | 2 | rows | 0.1% | 0.02% | 2.9% | 0.4% | nearly always |  |  |
| 8 by 8 | 2 | any | 0.1% | 0.01% | 2.0% | 0.1% | 17% |  |  |
| 16 by 16 | 2 | rows | not seen | not seen | 0.04% | not seen | always |  |  |
| 16 by 16 | 2 | any | not seen | not seen | 0.03% | 0.001% | 19% |  |  |
| 16 by 16 | 2 | rows, with `:low_rank` | 17% | 0.001% | 25% | not seen | always |  |  |
| 64 by 64 | 2 | rows | not seen | not seen | not seen | not seen | always |  |  |
| 64 by 64 | 2 | any | not seen | not seen | not seen | not seen | 21% |  |  |
| 16 by 16 | 3 | rows | not seen | not seen | not seen | not seen | 0.02% | 0.003% | always |
| 16 by 16 | 3 | any | not seen | not seen | not seen | not seen | 0.005% | not seen | 2.5% |
| 16 by 16 | 3 | rows, with `:low_rank` | 0.6% | not seen | 1.0% | not seen | 6.1% | 0.003% | always |

At twice the strength, "any" is lower than "rows" because a row and a column share a bit, which leaves a check bit over. So does each bit by which a wire is shorter than the grid's longer side. In a square grid there's only one for each crossing, so two rows and two columns still let one grid in 16 through.

An odd k is safer, since the half unit of strength that's rounded away still checks the answer. With just one wire more than the allowance, an odd k gave no wrong data at all, and an even k gave about as much as above.

| Grid | Strength | Known wires | k = 0 | 1 | 2 | 3 | 4 | 5 | 6 |
|-|-:|-|-:|-:|-:|-:|-:|-:|-:|
| 8 by 8 | 2 | rows | 0.07% | not seen | 2.4% | not seen | 96% |  |  |
| 8 by 8 | 2 | any | 0.07% | not seen | 1.7% | not seen | 15% |  |  |
| 16 by 16 | 2 | rows | not seen | not seen | 0.03% | not seen | nearly always |  |  |
| 16 by 16 | 2 | any | not seen | not seen | 0.02% | not seen | 19% |  |  |
| 16 by 16 | 2 | rows, with `:low_rank` | 17% | not seen | 25% | not seen | nearly always |  |  |
| 64 by 64 | 2 | rows | not seen | not seen | not seen | not seen | always |  |  |
| 64 by 64 | 2 | any | not seen | not seen | not seen | not seen | 21% |  |  |
| 16 by 16 | 3 | rows | not seen | not seen | not seen | not seen | 0.02% | not seen | nearly always |
| 16 by 16 | 3 | any | not seen | not seen | not seen | not seen | 0.004% | not seen | 2.4% |
| 16 by 16 | 3 | rows, with `:low_rank` | 0.5% | not seen | 1.1% | not seen | 6.2% | not seen | nearly always |

These rates are for data with one bit set, at strength 2. The known wires were any rows and columns, and they were stuck off, as were two more others than the allowance.

| Grid | k = 0 | 1 | 2 | 3 | 4 |
|-|-:|-:|-:|-:|-:|
| 8 by 8 | 12% | 0.6% | 4.1% | 0.1% | 15% |
| 16 by 16 | 1.2% | 0.02% | 0.1% | 0.001% | 16% |
| 64 by 64 | 0.03% | not seen | not seen | not seen | 15% |

## Banks that lose a read
This is how many banks in 1,000 lost a read, to a refusal or to wrong data, when three wires stuck on or off one by one, with so many reads after each. They were 8 by 8 at strength 2, and 10,000 were tried for each figure.

"The rule" is [the README's](../README.md#keeping-known-wires). Keeping each new wire at once can do better if wires fail only two or three reads apart, or if the data never changes, but any stray bit then spends strength for good.

| Data | A new wire is kept | 2 reads | 3 | 5 | 10 | 30 |
|-|-|-:|-:|-:|-:|-:|
| Random, and new each read | By the rule | 409 | 83 | 1 | 0 | 0 |
| Random, and new each read | By the rule, with `:low_rank` | 409 | 83 | 1 | 0 | 0 |
| Random, and new each read | At once | 61 | 66 | 64 | 65 | 65 |
| Random, and never changed | By the rule | 66 | 66 | 66 | 66 | 66 |
| Random, and never changed | By the rule, with `:low_rank` | 66 | 66 | 66 | 66 | 66 |
| Random, and never changed | At once | 0 | 0 | 0 | 0 | 0 |
| One bit set, new each read | By the rule | 332 | 212 | 120 | 89 | 87 |
| One bit set, new each read | By the rule, with `:low_rank` | 334 | 211 | 120 | 89 | 87 |
| One bit set, new each read | At once | 178 | 208 | 207 | 196 | 203 |

## Sound wires that get the blame
This is how often `repair.wires` had [a sound wire](calls.md#which-wire-gets-the-blame) at strength 2, when all the broken ones were known. It's rare if those spoil about half their bits, and far more common if they spoil few. If two known columns each flip one bit, it happens whenever the two bits share a row.

| The known wires | 8 by 8 | 16 by 16 |
|-|-:|-:|
| Three are stuck on or off, and the data is random | 0.03% | not seen |
| Three are stuck off, and the data has one bit set | 1.4% | 1.5% |
| Two columns each flip one bit, whatever the data | 12% | 6.2% |
