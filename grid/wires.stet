// Finds the fewest rows and columns that cover the set bits of a grid.
//
// By König's theorem, that's as many as the most bits that can be chosen with no two on one wire.
// So this matches rows with columns by augmenting paths, and reads the cover from the searches that
// fail.

part proofs/favored, proofs/wires

import masks { clear_first_set_bit, first_set_bit }
import ../theory/spans { lies_in }
import ../theory/vectors { nth, without_bit }

type Line = Int where 0 <= it < 64

// A set of rows and columns. Bit i of a mask stands for row or column i.
pub data Wires { rows: u64 = 0, columns: u64 = 0 }

pub fn Wires.count(self) -> Int { @rows.count_ones() + @columns.count_ones() }

// This and the next three take a number from 0 to 63.
pub fn Wires.has_row(self, row: Line) -> Bool {
  claim result == has_bit(@rows, row)

  (@rows >> row) & 1 == 1
}

pub fn Wires.has_column(self, column: Line) -> Bool {
  claim result == has_bit(@columns, column)

  (@columns >> column) & 1 == 1
}

// Returns the set with this row added.
pub fn Wires.with_row(self, row: Line) -> Wires {
  claim result.columns == @columns
  claim every r in 0..64 { has_bit(result.rows, r) == (has_bit(@rows, r) or r == row) }

  Wires { ..self, rows: @rows | (u64(1) << row) }
}

pub fn Wires.with_column(self, column: Line) -> Wires {
  claim result.rows == @rows
  claim every c in 0..64 {
    has_bit(result.columns, c) == (has_bit(@columns, c) or c == column)
  }

  Wires { ..self, columns: @columns | (u64(1) << column) }
}

// Returns the wires that are in either set.
pub fn Wires.union(self, other: Wires) -> Wires {
  claim every i in 0..64 {
    has_bit(result.rows, i) == (has_bit(@rows, i) or has_bit(other.rows, i))
      and has_bit(result.columns, i) == (has_bit(@columns, i) or has_bit(other.columns, i))
  }

  Wires { rows: @rows | other.rows, columns: @columns | other.columns }
}

Wires is Shown {
  fn text(self) -> Text {
    var names = List<Text>()
    for row in 0..64 {
      if @has_row(row) { names.push("row {row}") }
    }

    for column in 0..64 {
      if @has_column(column) { names.push("column {column}") }
    }

    if names.is_empty() { "no wires" } else { names.join(", ") }
  }
}

// Whether each set bit of a grid is on one of the wires.
pub spec fn Wires.covers(self, bits: [u64]) -> Bool {
  every row in 0..bits.size {
    every column in 0..64 {
      if has_bit(bits[row], column) { has_bit(@rows, row) or has_bit(@columns, column) }
    }
  }
}

pub spec fn Wires.has_only_rows_of(self, other: Wires) -> Bool {
  every row in 0..64 {
    if has_bit(@rows, row) { has_bit(other.rows, row) }
  }
}

// Whether a set has fewer wires than the other, or as many and every row that the other has.
pub spec fn is_preferred(wires: Wires, other: Wires) -> Bool {
  wires.count() < other.count()
    or (wires.count() == other.count() and other.has_only_rows_of(wires))
}

// Whether it's a smallest set that covers the bits, and of those the one with the most rows.
pub spec fn is_best_cover(wires: Wires, bits: [u64]) -> Bool {
  opaque

  wires.covers(bits) and every other: Wires {
    if other.covers(bits) { is_preferred(wires, other) }
  }
}

// How many of these wires aren't in the other set.
pub spec fn Wires.count_outside(self, other: Wires) -> Int {
  (@rows & ~other.rows).count_ones() + (@columns & ~other.columns).count_ones()
}

// Whether it has fewer wires than the other set, or as many and fewer that aren't favored, or as
// many of those too and every row that the other has.
pub spec fn Wires.is_chosen_over(self, other: Wires, favored: Wires) -> Bool {
  if @count() != other.count() { return @count() < other.count() }
  (mine, others) = (@count_outside(favored), other.count_outside(favored))
  mine < others or (mine == others and other.has_only_rows_of(self))
}

// Where several sets are equally small, this returns the one with the most rows.
pub fn smallest_cover(bits: [u64]) -> Wires {
  require bits.size <= 64
  claim result.covers(bits)
  claim every other: Wires {
    if other.covers(bits) { result.count() <= other.count() }
  }

  claim every other: Wires {
    if other.covers(bits) and other.count() <= result.count() { other.has_only_rows_of(result) }
  }

  claim never panics

  var matching = Matching {}
  found = cover_with(matching.fill(bits), bits)
  prove every other: Wires {
    if other.covers(bits) { found.count() <= other.count() }
  } by {
    if other.covers(bits) { each_pair_needs_a_wire(matching, found, other) }
  }

  prove every other: Wires {
    if other.covers(bits) and other.count() <= found.count() { other.has_only_rows_of(found) }
  } by {
    ties_have_no_other_rows(matching, bits, found, other)
  }

  found
}

// Of the smallest sets, this returns one with the fewest wires that aren't favored, and of those,
// the one with the most rows.
//
// It starts from the set with the most rows, in which a row can only be traded for columns. Those
// may not be favored either, so choosing which rows to trade is a second, smaller, cover.
pub fn smallest_cover_favoring(favored: Wires, bits: [u64]) -> Wires {
  require bits.size <= 64
  claim result.covers(bits)
  claim every other: Wires {
    if other.covers(bits) { result.is_chosen_over(other, favored) }
  }

  claim never panics

  var matching = Matching {}
  start = cover_with(matching.fill(bits), bits)
  unwanted = start.rows & ~favored.rows
  if unwanted == 0 {
    prove every other: Wires {
      if other.covers(bits) { start.is_chosen_over(other, favored) }
    } by {
      favored_rows_need_no_trade(matching, bits, favored, start, other)
    }

    return start
  }

  // For each unwanted row, the columns of a cover without it, and the unwanted ones that it gains.
  var trades = [u64(0); 64], costs = [u64(0); 64]
  for row in 0..bits.size {
    invariant every r in 0..64 {
      if r < row and has_bit(unwanted, r) {
        matching.is_trade(bits, r, start.columns, trades[r])
      } else {
        trades[r] == 0
      }
    }

    invariant are_costs(costs, trades, start.columns | favored.columns)

    if (unwanted >> row) & 1 == 1 {
      trades[row] = matching.columns_without(bits, row, start.columns)
      costs[row] = trades[row] & ~(start.columns | favored.columns)
    }
  }

  kept = smallest_cover(costs[..bits.size])
  var columns = start.columns
  for row in 0..bits.size {
    invariant matching.is_largest(bits, bits.size, columns)
    invariant has_trades(columns, start.columns, trades, kept.rows, row)

    if not kept.has_row(row) { columns |= trades[row] }
  }

  found = cover_with(columns, bits)
  prove every other: Wires {
    if other.covers(bits) { found.is_chosen_over(other, favored) }
  } by {
    closed_cover_is_smallest(matching, bits, found, other)
    closed_cover_is_smallest(matching, bits, found, start)
    if other.count() == found.count() {
      smallest_cover_is_closed(matching, bits, start, other)
      best_trades_win(matching, bits, favored, start, trades, costs, kept, found, other)
    }
  }

  found
}

// These columns, and the rows that have a bit on some other.
inline fn cover_with(columns: u64, bits: [u64]) -> Wires {
  require bits.size <= 64
  claim result.columns == columns and every r in 0..64 {
    has_bit(result.rows, r) == (r < bits.size and not lies_in(bits[r], columns))
  }

  var rows: u64 = 0
  for row, word in bits {
    // The claim holds of the rows so far.
    invariant every r in 0..64 {
      has_bit(rows, r) == (r < row and not lies_in(bits[r], columns))
    }

    rows |= if word & ~columns != 0 { u64(1) << row } else { 0 }
  }

  Wires { rows, columns }
}

type Slot = u8 where it < 64

// Pairs of a row and a column that cross at a set bit. No wire is in two pairs.
type Matching { taken: u64 = 0, row_of: [Slot; 64] = [0; 64], column_of: [Slot; 64] = [0; 64] }

// Makes as many pairs as there can be, and returns the columns that every smallest cover has.
inline fn Matching.fill(edit self, bits: [u64]) -> u64 {
  require bits.size <= 64
  proved require @taken == 0
  claim @is_largest(bits, bits.size, result) and @is_forced(bits, bits.size, result)

  var columns: u64 = 0
  for row, word in bits {
    // The pairs and the columns are right for the rows so far.
    invariant @is_largest(bits, row, columns) and @is_forced(bits, row, columns)

    proof moves_keep_it_forced(self, self, bits, row, columns)
    if word & ~columns != 0 { columns = @add_row(bits, row, columns) }
  }

  columns
}

// Returns the columns that a smallest cover needs if it's to leave out this row, or 0 if it
// can't. It has just one wire of each pair, so each column that it gains costs it another row.
fn Matching.columns_without(self, bits: [u64], row: Line, crowded: u64) -> u64 {
  require row < bits.size <= 64
  proved require @is_largest(bits, bits.size, crowded) and bits[row] != 0
  claim @is_trade(bits, row, crowded, result)

  var columns = crowded | bits[row], done = crowded
  while columns != done {
    decreases 64 - done.count_ones()
    invariant lies_in(crowded, done) and lies_in(done, columns) and lies_in(bits[row], columns)
    invariant every c in 0..64 {
      if has_bit(done, c) { has_bit(@taken, c) and lies_in(bits[@row_of[c]], columns) }
    }

    invariant every other: u64 {
      if @leaves_out(bits, row, crowded, other) { lies_in(columns, other) }
    }

    if columns & ~@taken != 0 { return 0 }
    column = first_set_bit(columns & ~done)
    done |= u64(1) << column
    columns |= bits[@row_of[column]]
  }

  columns
}

// Tries to pair the row `start` with a column, by moving other rows to other columns if it has to.
// If it can't, the columns that it reached are wanted by more rows than they can serve, so every
// smallest cover has them. It returns `crowded` with those added, and later searches can skip them.
fn Matching.add_row(edit self, bits: [u64], start: Line, crowded: u64) -> u64 {
  require start < bits.size <= 64
  proved require @is_largest(bits, start, crowded) and @is_forced(bits, start, crowded)
  claim @is_largest(bits, start + 1, result)
  claim @is_forced(bits, start + 1, result)

  var visited: [Slot; 64] = [0; 64], count: Size = 0
  var row = start, seen = crowded, waiting: u64 = 0
  loop {
    decreases 64 - count

    // The search has seen only taken columns, each through a visited row. Those whose own rows are
    // still to be visited are waiting.
    invariant lies_in(crowded, seen) and lies_in(waiting, seen) and lies_in(seen, @taken)
    invariant every c in 0..64 { not (has_bit(waiting, c) and has_bit(crowded, c)) }
    invariant every c in 0..64 {
      if has_bit(seen, c) and not has_bit(crowded, c) { is_reached(bits, visited[..count], c) }
    }

    // A visited row has no bit outside the seen columns.
    invariant every c in 0..64 {
      if has_bit(seen, c) and not has_bit(waiting, c) and @row_of[c] != row {
        lies_in(bits[@row_of[c]], seen)
      }
    }

    invariant if count == 0 { row == start } else { lies_in(bits[start], seen) }

    // No row is visited twice, since its column has stopped waiting.
    invariant @is_search(bits, visited[..count] + [u8(row)], start, crowded)
    invariant every k in 1..count {
      not has_bit(waiting, @column_of[visited[k]]) and has_bit(seen, @column_of[visited[k]])
    }

    invariant if count > 0 {
      not has_bit(waiting, @column_of[row]) and has_bit(seen, @column_of[row])
    }

    // Every smallest cover has what it has seen, if the search fails.
    invariant @forces(bits, start, crowded, seen, row)

    proof pigeonhole_in_range(visited[..count] + [u8(row)], slot => Int(slot), 0, 64)
    visited[count] = u8(row)
    count += 1
    fresh = bits[row] & ~seen
    free = fresh & ~@taken
    if free != 0 {
      @move_along(bits, visited[..count], first_set_bit(free), proof_only(crowded))
      proof moves_keep_it_forced(old self, self, bits, start, crowded)
      return crowded
    }

    spec seen_before = seen
    seen |= fresh
    waiting |= fresh
    if waiting == 0 {
      proof search_forces_more(self, bits, start, crowded, seen_before, row, seen, row)
      proof failed_search_is_forced(self, bits, start, crowded, seen, row)
      return seen
    }

    prove has_bit(seen, first_set_bit(waiting))
    proof search_forces_more(
      self,
      bits,
      start,
      crowded,
      seen_before,
      row,
      seen,
      @row_of[first_set_bit(waiting)],
    )
    row = @row_of[first_set_bit(waiting)]
    waiting = clear_first_set_bit(waiting)
  }
}

// Gives a free column to the last visited row that can take it, and that row's old column to an
// earlier one, and so on, back to the first row, which had none.
fn Matching.move_along(
  edit self,
  bits: [u64],
  visited: [Slot],
  free: Line,
  crowded: ProofOnly<u64>,
) {
  proved require visited.size > 0 and visited[0] < bits.size <= 64
  proved require @is_largest(bits, visited[0], crowded)
    and @is_search(bits, visited, visited[0], crowded)
  proved require not has_bit(@taken, free) and is_reached(bits, visited, free)
  claim @is_largest(bits, visited[0] + 1, crowded)
  claim every c in 0..64 {
    if has_bit(crowded, c) { @row_of[c] == (old self).row_of[c] }
  }

  spec before = self
  spec start = visited[0]
  @taken |= u64(1) << free
  var column: Slot = u8(free)
  for k, row in reverse visited {
    // The crowded columns, and the rows that are still to come, are as they were.
    invariant every c in 0..64 {
      if has_bit(crowded, c) { @row_of[c] == before.row_of[c] }
    }

    invariant every j in 0..k { @column_of[visited[j]] == before.column_of[visited[j]] }

    // Until the first row takes it, `column` is the only one without a row, and no row loses out.
    invariant if k > 0 {
      has_bit(@taken, column)
        and not has_bit(crowded, column)
        and is_reached(bits, visited[..k], column)
    }

    invariant every c in 0..64 {
      if has_bit(@taken, c) and (k == 0 or c != column) { @is_sound(bits, c, start + Int(k == 0)) }
    }

    invariant every r in 0..64 {
      if before.is_paired(r) { @is_paired(r) and (k == 0 or @column_of[r] != column) }
    }

    invariant k > 0 or @is_paired(start)

    if (bits[row] >> column) & 1 == 1 {
      @row_of[column] = row
      swap(edit column, edit @column_of[row])
    }
  }
}
