// The terms and the lemmas that prove a cover the best of the smallest.
//
// A smallest cover is set by its columns, and those are just the ones that show a matching to be
// largest. So the union of two such sets of columns is another, and trades can be combined.

part of wires

// Whether these are the columns of a smallest cover that has the crowded ones, and not the row.
spec fn Matching.leaves_out(self, bits: [u64], row: Int, crowded: u64, columns: u64) -> Bool {
  @is_largest(bits, bits.size, columns)
    and lies_in(crowded, columns)
    and lies_in(nth(bits, row), columns)
}

// Whether `trade` is the least such set of columns, or 0 if there's none.
spec fn Matching.is_trade(self, bits: [u64], row: Int, crowded: u64, trade: u64) -> Bool {
  opaque

  (trade == 0 or @leaves_out(bits, row, crowded, trade)) and every other: u64 {
    if @leaves_out(bits, row, crowded, other) { trade != 0 and lies_in(trade, other) }
  }
}

spec fn are_costs(costs: [u64; 64], trades: [u64; 64], free: u64) -> Bool {
  every r in 0..64 { costs[r] == trades[r] & ~free }
}

// Whether these are the crowded columns, and the trades of the first rows that aren't kept.
spec fn has_trades(columns: u64, crowded: u64, trades: [u64; 64], kept: u64, done: Int) -> Bool {
  every c in 0..64 {
    has_bit(columns, c)
      == (has_bit(crowded, c)
        or any r in 0..64 { r < done and not has_bit(kept, r) and has_bit(trades[r], c) })
  }
}

proof fn closed_cover_is_smallest(matching: Matching, bits: [u64], found: Wires, other: Wires) {
  require matching.gives(bits, found), other.covers(bits)
  claim found.count() <= other.count()

  each_pair_needs_a_wire(matching, found, other)
}

proof fn smallest_cover_is_closed(matching: Matching, bits: [u64], start: Wires, other: Wires) {
  require matching.gives(bits, start), matching.is_forced(bits, bits.size, start.columns)
  require other.covers(bits), other.count() <= start.count()
  claim matching.gives(bits, other) and lies_in(start.columns, other.columns)

  prove every c in 0..64 {
    if has_bit(other.columns, c) { has_bit(matching.taken, c) }
  } by {
    if not has_bit(matching.taken, c) {
      each_pair_needs_a_wire(matching, start, Wires {
        ..other,
        columns: without_bit(other.columns, c),
      })
    }
  }

  prove every r in 0..64 {
    if has_bit(other.rows, r) {
      matching.is_paired(r) and not has_bit(other.columns, matching.column_of[r])
    }
  } by {
    row_is_needed(matching, bits, start, other, r)
  }

  ties_have_no_other_rows(matching, bits, start, other)
}

// Counts can be compared a bit at a time.
proof fn counts_compare(a: u64, b: u64, c: u64, d: u64) {
  require every k in 0..64 {
    Int(has_bit(a, k)) + Int(has_bit(b, k)) <= Int(has_bit(c, k)) + Int(has_bit(d, k))
  }

  claim a.count_ones() + b.count_ones() <= c.count_ones() + d.count_ones()
  decreases a.count_ones() + b.count_ones()

  if a != 0 or b != 0 {
    k = first_set_bit(if a != 0 { a } else { b })
    counts_compare(without_bit(a, k), without_bit(b, k), without_bit(c, k), without_bit(d, k))
  }
}

proof fn favored_rows_need_no_trade(
  matching: Matching,
  bits: [u64],
  favored: Wires,
  start: Wires,
  other: Wires,
) {
  require matching.gives(bits, start), matching.is_forced(bits, bits.size, start.columns)
  require start.rows & ~favored.rows == 0, other.covers(bits)
  claim start.is_chosen_over(other, favored)

  closed_cover_is_smallest(matching, bits, start, other)
  if other.count() == start.count() {
    smallest_cover_is_closed(matching, bits, start, other)
    counts_compare(start.columns & ~favored.columns, 0, other.columns & ~favored.columns, 0)
  }
}

// The unwanted wires that `other` needn't have had make a cover of the costs, so they're no better
// than `kept`. And those that `found` needn't have had are all in `kept`.
proof fn best_trades_win(
  matching: Matching,
  bits: [u64],
  favored: Wires,
  start: Wires,
  trades: [u64; 64],
  costs: [u64; 64],
  kept: Wires,
  found: Wires,
  other: Wires,
) {
  require matching.gives(bits, start), matching.gives(bits, found), matching.gives(bits, other)
  require lies_in(start.columns, other.columns), other.count() == found.count()
  require every r in 0..64 {
    if has_bit(start.rows, r) and not has_bit(favored.rows, r) {
      matching.is_trade(bits, r, start.columns, trades[r])
    } else {
      trades[r] == 0
    }
  }

  require are_costs(costs, trades, start.columns | favored.columns)
  require is_best_cover(kept, costs[..bits.size])
  require has_trades(found.columns, start.columns, trades, kept.rows, bits.size)
  claim found.is_chosen_over(other, favored)

  prove every r in 0..64 {
    if has_bit(start.rows, r) and not has_bit(favored.rows, r) and not has_bit(other.rows, r) {
      trades[r] != 0 and lies_in(trades[r], other.columns)
    }
  } by {
    prove matching.leaves_out(bits, r, start.columns, other.columns)
  }

  prove every r in 0..64 {
    if trades[r] != 0 and not has_bit(kept.rows, r) { not has_bit(found.rows, r) }
  } by {
    prove lies_in(trades[r], found.columns)
  }

  rival = Wires {
    rows: other.rows & masks.bitmask_x64(r => trades[r] != 0),
    columns: other.columns & ~(start.columns | favored.columns),
  }

  prove rival.covers(costs[..bits.size])
  counts_compare(found.rows & ~favored.rows, rival.rows, other.rows & ~favored.rows, kept.rows)
  counts_compare(
    found.columns & ~favored.columns,
    rival.columns,
    other.columns & ~favored.columns,
    kept.columns,
  )
  prove if rival.has_only_rows_of(kept) { other.has_only_rows_of(found) } by {
    prove lies_in(found.columns, other.columns)
  }
}
