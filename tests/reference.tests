// The codec without its shortcuts, for the tests to compare with. Whatever the shape, it uses the
// general code, turns a tall grid a bit at a time, and finds the wires by a matching.

import ../algebra/gabidulin { Gabidulin }
import ../grid/wires { Wires, smallest_cover }
import ./plain

pub type Reference { rows: Size, columns: Size, inner: Gabidulin }

pub fn Reference.new(rows: Size, columns: Size, strength: Int) -> Reference {
  Reference {
    rows,
    columns,
    inner: Gabidulin.new(max(rows, columns), min(rows, columns), strength),
  }
}

pub fn Reference.encode(self, data: [u64]) -> List<u64> {
  var word = @to_word(data)
  word.grow_to(@inner.length, 0)
  @inner.encode(edit word)
  @to_grid(word)
}

// Returns the valid grid that's within the strength in rank, and the wires on which it differs.
pub fn Reference.repair(self, grid: [u64]) -> (List<u64>, Wires)? {
  var error = List.filled(@inner.length, u64(0))
  if @inner.diagnose(@to_word(grid), edit error) is :hopeless { return none }
  wrong_bits = @to_grid(error)
  (plain.xor(grid, wrong_bits), smallest_cover(wrong_bits))
}

fn Reference.to_word(self, grid: [u64]) -> List<u64> {
  if @rows > @columns { plain.transposed(grid, @columns) } else { copy grid }
}

fn Reference.to_grid(self, word: [u64]) -> List<u64> {
  if @rows > @columns { plain.transposed(word, @rows) } else { copy word }
}
