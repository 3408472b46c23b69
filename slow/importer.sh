#!/bin/sh
# Checks that a program that imports this package can be released. Its release proves the package's
# claims again, without proofs/found/ and by a shorter search, so they can pass here and fail there.
# Run this from the project's top after changing a proof. Pass --fresh, which takes a quarter of
# an hour, since a cached proof can hide one that a new search wouldn't find.
set -eu

package=$(pwd)
program=$(mktemp -d)
trap 'rm -rf "$program"' EXIT
cd "$program"
stet new . tool empty
stet add "$package" local/crosswire

readme_example() {
  awk -v wanted="$1" '/^```/ { inside = $0 == "```stet" && ++seen == wanted; next } inside' \
    "$package/README.md"
}

readme_example 1 > src/main.stet
stet release "$@"
test "$(out/main)" = "row 1, column 5
12 34 56 78"

readme_example 2 > src/main.stet
stet release "$@"
test "$(out/main)" = "two inverted columns: 1234 5678 9abc def0 0000 0000
slipped: rejected
wiped: rejected"

readme_example 3 > src/main.stet
stet release "$@"
test "$(out/main)" = "12 34 56 78, known: no wires
12 34 56 78, known: row 1
12 34 56 78, known: row 1
12 34 56 78, known: row 1, column 5
12 34 56 78, known: row 1, column 5
12 34 56 78, known: row 1, column 0, column 5"

# A program that relies on the claims of all four calls, and so on every lemma that those need.
cat > src/main.stet <<'END'
must only panic explicitly

import lemmas
import local/crosswire { Code, Wires }

fn read_back(code: Code, data: [u64], row: Size, noise: u64) -> Bool {
  require data.size == code.data_rows, row < code.rows
  claim if succeeds { result }
  claim never panics
  claim terminates

  var stored = List.filled(code.rows, u64(0)), found = List.filled(code.data_rows, u64(0))
  code.encode(data, edit stored)
  var grid = copy stored
  grid[row] ^= noise
  prove code.differs_only_on(Wires { rows: u64(1) << row }, stored, grid)
  prove code.is_within_reach(stored, grid, :few_wires)
  _ = code.decode(edit grid, edit found) catch _ { return false }
  prove every r in 0..data.size { found[r] == data[r] } by {
    lemmas.same_bits_are_equal(found[r], data[r])
  }

  found == data
}

fn is_restored(code: Code, data: [u64], noise: u64) -> Bool {
  require data.size == code.data_rows
  claim if succeeds { result }
  claim never panics
  claim terminates

  var stored = List.filled(code.rows, u64(0)), found = List.filled(code.data_rows, u64(0))
  code.encode(data, edit stored)
  prove every r in 0..data.size {
    every c in 0..64 { has_bit(data[r], c) == (c < code.data_columns and has_bit(stored[r], c)) }
  }

  var grid = copy stored
  grid[0] ^= noise
  grid[2] = noise
  known = Wires {}.with_row(0).with_row(2)
  prove code.differs_only_on(known.union(Wires {}), stored, grid)
  prove code.can_use(known) and code.is_within_allowance(known, stored, grid, :few_wires)
  _ = code.decode_known(edit grid, edit found, known) catch _ { return false }
  prove every r in 0..data.size {
    every c in 0..code.data_columns { has_bit(grid[r], c) == has_bit(stored[r], c) }
  }

  prove every r in 0..data.size {
    every c in 0..64 { has_bit(found[r], c) == (c < code.data_columns and has_bit(stored[r], c)) }
  }

  prove every r in 0..data.size { found[r] == data[r] } by {
    lemmas.same_bits_are_equal(found[r], data[r])
  }

  found == data
}

fn panel_code() -> Code {
  claim succeeds and result.rows == 8 and result.data_rows == 4
  claim never panics
  claim terminates

  Code.new(rows: 8, columns: 8, strength: 2)
}

fn main() -> u8 {
  data: [u64; 4] = [0x12, 0x34, 0x56, 0x78]
  code = panel_code()
  if read_back(code, data, 1, 0xff) and is_restored(code, data, 0xff) { 0 } else { 1 }
}
END
stet release
out/main
