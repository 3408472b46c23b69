# The calls
[README.md](../README.md) has examples of these, and warns of their risks.

A grid is a `u64` for each row, in which bit c is column c. A word's bits beyond the last column aren't part of the grid, so a decode ignores them and leaves them alone, and `encode` clears them. The data is a smaller grid, of `code.data_rows` by `code.data_columns`, and is stored as it is from row 0 and column 0.

| Call | What it does |
|-|-|
| `Code.new(rows, columns, strength)` | Builds the tables for one shape, in up to a millisecond or so. Each side is from 3 to 64 bits, and the strength is at least 1 and under half the shorter side. Each unit of strength costs two rows, or two columns if the grid is taller than it's wide. |
| `code.encode(data, edit grid)` | Writes the data and its checks. It fails if the data has a bit that wouldn't fit. |
| `code.decode(edit grid, edit data)` | Repairs the grid, writes its data, and returns a smallest set of wires that covers the corrected bits. It fails with `TooDamaged` if no repair on `strength` wires or fewer would do. |
| `code.decode(edit grid, edit data, :low_rank)` | Also repairs damage on more wires, if its rank is within the strength, such as many rows that were all inverted. That makes [wrong data](rates.md#noise-and-stray-bits) far likelier. |
| `code.decode_known(edit grid, edit data, known)` | Decodes with a set of wires that you know are bad, and returns `wires` and `new_wires`. It takes `:low_rank` too. See [Known wires](#known-wires). |
| `Wires {}`, `wires.with_row(r)`, `with_column(c)`, `union(other)` | The empty set, and a set with more wires in it. `r` and `c` have to be from 0 to 63. |
| `wires.count()`, `has_row(r)`, `has_column(c)` | Read the set. `r` and `c` have to be from 0 to 63. `wires.rows` and `wires.columns` are the same as bit masks. |

## Known wires
With k known wires, the *allowance* is (2 × strength − k) / 2, rounded down. A known wire's bits may be right or wrong.

`decode_known` succeeds exactly when a valid grid differs from yours only on the known wires and at most the allowance of others. With `:low_rank`, it's exactly when the difference, with the known wires struck out, has a rank within the allowance. An empty set gives the answer of `decode`, with all its wires new.

It fails with the first of these that applies. `catch BadWires(reason)` and `catch TooDamaged(_)` tell the two types apart.

| Failure | When |
|-|-|
| `BadWires.row_outside(row)` | A known row is outside the grid. It names the lowest. |
| `BadWires.column_outside(column)` | The same, for a column. |
| `BadWires.too_many(count, limit)` | More wires are known than twice the strength. |
| `TooDamaged` | No valid grid is within the allowance. Only this one depends on what the grid holds. |

## Which wire gets the blame
A corrected bit is on a row and a column, so there's often a choice. Of the smallest sets that cover the corrected bits, `decode` returns the one with the most rows. `repair.new_wires` is chosen in the same way, for the corrected bits that are on no known wire.

`repair.wires` is chosen by these rules, in order:

1. It's a smallest set that covers every corrected bit. So a known wire with no corrected bit is never in it.
2. Of those sets, it has the fewest wires that are neither known nor new. So a known wire gets the blame in place of such a wire that crosses it, unless that would make the set larger.
3. If there's still a choice, it has the most rows.

| Corrected bits | Known wires | `repair.wires` |
|-|-|-|
| Row 3's bit of column 5 | column 5 | column 5 |
| The same | row 3, column 5 | row 3 |
| Columns 2 and 5 of both rows 2 and 6 | columns 2 and 5 | columns 2 and 5 |
| Row 3's bits of columns 2 and 5 | columns 2 and 5 | row 3 |

**A sound wire is still blamed where the known and new ones would make a larger set,** as in the last line. [How often](rates.md#sound-wires-that-get-the-blame) depends on the damage. To keep those out of a tally, only count a wire that's also in `known.union(repair.new_wires)`. A new wire can be sound too, as when a column that you haven't named spoils just one bit, and that bit's row is called new.
