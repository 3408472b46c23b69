// The terms and the lemma that prove a cover smallest.

part of wires

spec fn is_within(part: u64, whole: u64) -> Bool {
  every k in 0..64 {
    if has_bit(part, k) { has_bit(whole, k) }
  }
}

spec fn is_reached(bits: [u64], visited: [Slot], column: Int) -> Bool {
  any j in 0..visited.size { visited[j] < bits.size and has_bit(bits[visited[j]], column) }
}

spec fn Matching.is_paired(self, row: Int) -> Bool {
  0 <= row < 64 and has_bit(@taken, @column_of[row]) and @row_of[@column_of[row]] == row
}

// The column's row is one of the first `done`, is paired with it in turn, and crosses it at a set
// bit.
spec fn Matching.is_sound(self, bits: [u64], column: Int, done: Int) -> Bool {
  0 <= column < 64
    and @row_of[column] < done <= bits.size
    and @column_of[@row_of[column]] == column
    and has_bit(bits[@row_of[column]], column)
}

// The matching is of the first `done` rows, and `crowded` shows that none is larger: it has all the
// bits of the rows that are left out, and of the rows that its own columns are paired with.
spec fn Matching.is_largest(self, bits: [u64], done: Int, crowded: u64) -> Bool {
  0 <= done <= bits.size
    and (every c in 0..64 {
      if has_bit(@taken, c) { @is_sound(bits, c, done) }
    })
    and (every c in 0..64 {
      if has_bit(crowded, c) { has_bit(@taken, c) and is_within(bits[@row_of[c]], crowded) }
    })
    and every r in 0..done { @is_paired(r) or is_within(bits[r], crowded) }
}

// Each row after the first is new, and has a column that an earlier one could take.
spec fn Matching.is_search(self, bits: [u64], visited: [Slot], start: Int, crowded: u64) -> Bool {
  visited.size > 0
    and visited[0] == start
    and (every k in 1..visited.size {
      @is_paired(visited[k])
        and not has_bit(crowded, @column_of[visited[k]])
        and is_reached(bits, visited[..k], @column_of[visited[k]])
    })
    and every k in 0..visited.size {
      every j in 0..k { visited[j] != visited[k] }
    }
}

// Each wire of `found` is in a pair of its own, and `other` has a wire of each of those pairs.
proof fn each_pair_needs_a_wire(matching: Matching, found: Wires, other: Wires) {
  require every r in 0..64 {
    if has_bit(found.rows, r) {
      matching.row_of[matching.column_of[r]] == r
        and not has_bit(found.columns, matching.column_of[r])
        and (has_bit(other.rows, r) or has_bit(other.columns, matching.column_of[r]))
    }
  }

  require every c in 0..64 {
    if has_bit(found.columns, c) {
      matching.column_of[matching.row_of[c]] == c
        and (has_bit(other.columns, c) or has_bit(other.rows, matching.row_of[c]))
    }
  }

  claim found.count() <= other.count()
  decreases found.count()

  if found.rows != 0 {
    r = first_set_bit(found.rows)
    each_pair_needs_a_wire(
      matching,
      Wires { ..found, rows: without_bit(found.rows, r) },
      without_pair(other, r, matching.column_of[r]),
    )
  } else if found.columns != 0 {
    c = first_set_bit(found.columns)
    each_pair_needs_a_wire(
      matching,
      Wires { ..found, columns: without_bit(found.columns, c) },
      without_pair(other, matching.row_of[c], c),
    )
  }
}

spec fn without_pair(wires: Wires, row: Line, column: Line) -> Wires {
  Wires { rows: without_bit(wires.rows, row), columns: without_bit(wires.columns, column) }
}

spec fn without_bit(mask: u64, at: Line) -> u64 {
  claim result.count_ones() == mask.count_ones() - Int(has_bit(mask, at))
  claim every k in 0..64 { has_bit(result, k) == (has_bit(mask, k) and k != at) }

  mask & ~(u64(1) << at)
}
