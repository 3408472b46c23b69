// The terms and the lemma that prove a cover smallest.

part of wires

spec fn is_reached(bits: [u64], visited: [Slot], column: Int) -> Bool {
  any j in 0..visited.size { visited[j] < bits.size and has_bit(bits[visited[j]], column) }
}

spec fn Matching.is_paired(self, row: Int) -> Bool {
  0 <= row < 64 and has_bit(@taken, @column_of[row]) and @row_of[@column_of[row]] == row
}

// The column's row is one of the first `done`, is paired with it in turn, and crosses it at a set
// bit.
spec fn Matching.is_sound(self, bits: [u64], column: Int, done: Int) -> Bool {
  0 <= column < 64
    and @row_of[column] < done <= bits.size
    and @column_of[@row_of[column]] == column
    and has_bit(bits[@row_of[column]], column)
}

// The matching is of the first `done` rows, and `crowded` shows that none is larger: it has all the
// bits of the rows that are left out, and of the rows that its own columns are paired with.
spec fn Matching.is_largest(self, bits: [u64], done: Int, crowded: u64) -> Bool {
  0 <= done <= bits.size
    and (every c in 0..64 {
      if has_bit(@taken, c) { @is_sound(bits, c, done) }
    })
    and (every c in 0..64 {
      if has_bit(crowded, c) { has_bit(@taken, c) and lies_in(bits[@row_of[c]], crowded) }
    })
    and every r in 0..done { @is_paired(r) or lies_in(bits[r], crowded) }
}

// Each row after the first is new, and has a column that an earlier one could take.
spec fn Matching.is_search(self, bits: [u64], visited: [Slot], start: Int, crowded: u64) -> Bool {
  visited.size > 0
    and visited[0] == start
    and (every k in 1..visited.size {
      @is_paired(visited[k])
        and not has_bit(crowded, @column_of[visited[k]])
        and is_reached(bits, visited[..k], @column_of[visited[k]])
    })
    and every k in 0..visited.size {
      every j in 0..k { visited[j] != visited[k] }
    }
}

// Each wire of `found` is in a pair of its own, and `other` has a wire of each of those pairs.
proof fn each_pair_needs_a_wire(matching: Matching, found: Wires, other: Wires) {
  require every r in 0..64 {
    if has_bit(found.rows, r) {
      matching.row_of[matching.column_of[r]] == r
        and not has_bit(found.columns, matching.column_of[r])
        and (has_bit(other.rows, r) or has_bit(other.columns, matching.column_of[r]))
    }
  }

  require every c in 0..64 {
    if has_bit(found.columns, c) {
      matching.column_of[matching.row_of[c]] == c
        and (has_bit(other.columns, c) or has_bit(other.rows, matching.row_of[c]))
    }
  }

  claim found.count() <= other.count()
  decreases found.count()

  if found.rows != 0 {
    r = first_set_bit(found.rows)
    each_pair_needs_a_wire(
      matching,
      Wires { ..found, rows: without_bit(found.rows, r) },
      without_pair(other, r, matching.column_of[r]),
    )
  } else if found.columns != 0 {
    c = first_set_bit(found.columns)
    each_pair_needs_a_wire(
      matching,
      Wires { ..found, columns: without_bit(found.columns, c) },
      without_pair(other, matching.row_of[c], c),
    )
  }
}

spec fn without_pair(wires: Wires, row: Line, column: Line) -> Wires {
  Wires { rows: without_bit(wires.rows, row), columns: without_bit(wires.columns, column) }
}

// Whether one of the first rows has only crowded columns, and was given none of them.
spec fn Matching.is_left_out(self, bits: [u64], row: Int, crowded: u64) -> Bool {
  opaque

  lies_in(nth(bits, row), crowded)
    and every c in 0..64 { not (has_bit(crowded, c) and @row_of[c] == row) }
}

// Whether some columns have all the bits of the rows that are left out, and of the rows that
// they're paired with among `seen`.
spec fn Matching.is_closed(
  self,
  bits: [u64],
  done: Int,
  crowded: u64,
  seen: u64,
  columns: u64,
) -> Bool {
  opaque

  (every r in 0..done {
    if @is_left_out(bits, r, crowded) { lies_in(nth(bits, r), columns) }
  })
    and every c in 0..64 {
      if has_bit(seen, c) and has_bit(columns, c) { lies_in(nth(bits, @row_of[c]), columns) }
    }
}

// Whether all such sets of columns have the crowded ones.
spec fn Matching.is_forced(self, bits: [u64], done: Int, crowded: u64) -> Bool {
  opaque

  every columns: u64 {
    if @is_closed(bits, done, crowded, crowded, columns) { lies_in(crowded, columns) }
  }
}

// The same during a search from the row `start`, which has got to `row`.
spec fn Matching.forces(self, bits: [u64], start: Int, crowded: u64, seen: u64, row: Int) -> Bool {
  opaque

  every columns: u64 {
    if @is_closed(bits, start, crowded, seen, columns) and lies_in(nth(bits, start), columns) {
      lies_in(seen, columns) and lies_in(nth(bits, row), columns)
    }
  }
}

proof fn search_forces_more(
  matching: Matching,
  bits: [u64],
  start: Int,
  crowded: u64,
  seen: u64,
  row: Int,
  more: u64,
  next: Int,
) {
  require matching.forces(bits, start, crowded, seen, row)
  require every c in 0..64 {
    has_bit(more, c) == (has_bit(seen, c) or has_bit(nth(bits, row), c))
  }

  require next == row or any c in 0..64 { has_bit(more, c) and matching.row_of[c] == next }
  claim matching.forces(bits, start, crowded, more, next)
}

proof fn failed_search_is_forced(
  matching: Matching,
  bits: [u64],
  start: Int,
  crowded: u64,
  seen: u64,
  row: Int,
) {
  require matching.forces(bits, start, crowded, seen, row),
    matching.is_largest(bits, start, crowded)
  require lies_in(crowded, seen), lies_in(seen, matching.taken), lies_in(nth(bits, start), seen)
  claim matching.is_forced(bits, start + 1, seen)

  prove matching.is_left_out(bits, start, seen)
  prove every r in 0..start {
    if matching.is_left_out(bits, r, crowded) { matching.is_left_out(bits, r, seen) }
  }

  prove every columns: u64 {
    if matching.is_closed(bits, start + 1, seen, seen, columns) { lies_in(seen, columns) }
  }
}

proof fn moves_keep_it_forced(
  before: Matching,
  after: Matching,
  bits: [u64],
  done: Int,
  crowded: u64,
) {
  require before.is_forced(bits, done, crowded)
  require every c in 0..64 {
    if has_bit(crowded, c) { after.row_of[c] == before.row_of[c] }
  }

  claim after.is_forced(bits, done + 1, crowded)

  prove every r in 0..done {
    if before.is_left_out(bits, r, crowded) { after.is_left_out(bits, r, crowded) }
  }

  prove every columns: u64 {
    if after.is_closed(bits, done + 1, crowded, crowded, columns) { lies_in(crowded, columns) }
  } by {
    prove before.is_closed(bits, done, crowded, crowded, columns)
  }
}

spec fn Matching.gives(self, bits: [u64], found: Wires) -> Bool {
  bits.size <= 64 and @is_largest(bits, bits.size, found.columns) and every r in 0..64 {
    has_bit(found.rows, r) == (r < bits.size and not lies_in(bits[r], found.columns))
  }
}

// A smallest cover has no row that no pair needs.
proof fn row_is_needed(matching: Matching, bits: [u64], found: Wires, other: Wires, row: Line) {
  require matching.gives(bits, found), other.covers(bits), other.count() <= found.count()
  claim if has_bit(other.rows, row) {
    matching.is_paired(row) and not has_bit(other.columns, matching.column_of[row])
  }

  if not matching.is_paired(row) or has_bit(other.columns, matching.column_of[row]) {
    each_pair_needs_a_wire(matching, found, Wires { ..other, rows: without_bit(other.rows, row) })
  }
}

proof fn ties_have_no_other_rows(matching: Matching, bits: [u64], found: Wires, other: Wires) {
  require matching.gives(bits, found), matching.is_forced(bits, bits.size, found.columns)
  require other.covers(bits), other.count() <= found.count()
  claim other.has_only_rows_of(found)

  crowded = found.columns
  prove every r in 0..bits.size {
    if matching.is_left_out(bits, r, crowded) { lies_in(nth(bits, r), other.columns) }
  } by {
    prove not matching.is_paired(r)
    row_is_needed(matching, bits, found, other, r)
  }

  prove every c in 0..64 {
    if has_bit(crowded, c) and has_bit(other.columns, c) {
      lies_in(nth(bits, matching.row_of[c]), other.columns)
    }
  } by {
    row_is_needed(matching, bits, found, other, matching.row_of[c])
  }

  prove matching.is_closed(bits, bits.size, crowded, crowded, other.columns)
  prove lies_in(crowded, other.columns)
  prove every r in 0..64 {
    if has_bit(other.rows, r) { has_bit(found.rows, r) }
  } by {
    row_is_needed(matching, bits, found, other, r)
  }
}
