// Finds the fewest rows and columns that cover the set bits of a grid.
//
// By König's theorem, that's as many as the most bits that can be chosen with no two on one wire.
// So this matches rows with columns by augmenting paths, and reads the cover from the searches that
// fail.

import masks { clear_first_set_bit, first_set_bit }

type Line = Int where 0 <= it < 64

// A set of rows and columns. Bit i of a mask stands for row or column i.
pub data Wires { rows: u64 = 0, columns: u64 = 0 }

pub fn Wires.count(self) -> Int { @rows.count_ones() + @columns.count_ones() }

pub fn Wires.has_row(self, row: Line) -> Bool { (@rows >> row) & 1 == 1 }

pub fn Wires.has_column(self, column: Line) -> Bool { (@columns >> column) & 1 == 1 }

Wires is Shown {
  fn text(self) -> Text {
    var names = List<Text>()
    for row in 0..64 {
      if @has_row(row) { names.push("row {row}") }
    }

    for column in 0..64 {
      if @has_column(column) { names.push("column {column}") }
    }

    if names.is_empty() { "no wires" } else { names.join(", ") }
  }
}

// Where several sets are equally small, this returns the one with the most rows.
pub fn smallest_cover(bits: [u64]) -> Wires {
  require bits.size <= 64

  var matching = Matching {}, columns: u64 = 0
  for row, word in bits {
    if word & ~columns != 0 { columns = matching.add_row(bits, row, columns) }
  }

  var rows: u64 = 0
  for row, word in bits {
    rows |= if word & ~columns != 0 { u64(1) << row } else { 0 }
  }

  Wires { rows, columns }
}

type Slot = u8 where it < 64

// Pairs of a row and a column that cross at a set bit. No wire is in two pairs.
type Matching { taken: u64 = 0, row_of: [Slot; 64] = [0; 64], column_of: [Slot; 64] = [0; 64] }

// Tries to pair the row `start` with a column, by moving other rows to other columns if it has to.
// If it can't, the columns that it reached are wanted by more rows than they can serve, so every
// smallest cover has them. It returns `crowded` with those added, and later searches can skip them.
fn Matching.add_row(edit self, bits: [u64], start: Line, crowded: u64) -> u64 {
  var visited: [Slot; 64] = [0; 64], count: Size = 0
  var row = start, seen = crowded, waiting: u64 = 0
  loop {
    decreases 64 - count

    visited[count] = u8(row)
    count += 1
    fresh = bits[row] & ~seen
    free = fresh & ~@taken
    if free != 0 {
      @move_along(bits, visited[..count], first_set_bit(free))
      return crowded
    }

    seen |= fresh
    waiting |= fresh
    if waiting == 0 { return seen }
    row = @row_of[first_set_bit(waiting)]
    waiting = clear_first_set_bit(waiting)
  }
}

// Gives a free column to the last visited row that can take it, and that row's old column to an
// earlier one, and so on, back to the first row, which had none.
fn Matching.move_along(edit self, bits: [u64], visited: [Slot], free: Line) {
  @taken |= u64(1) << free
  var column: Slot = u8(free)
  for row in reverse visited {
    if (bits[row] >> column) & 1 == 1 {
      @row_of[column] = row
      swap(edit column, edit @column_of[row])
    }
  }
}
