// Damage of low rank, which is kept as its factors so that neither undoing it nor naming its wires
// has to look at each bit.

part proofs/damage

import ../theory/ranks { symbol_of }
import ../theory/vectors {
  all_fit, are_independent, canceling, column_in, first_bits, pick, unit, with_bit, without_bit,
}
import ./wires { Wires, smallest_cover }
import ./words { Lanes, lanes_of }

// Each patch flips the bits where its rows cross its columns. The masks of rows are independent,
// and so are the masks of columns.
pub data Damage<rank> { rows: [u64; rank], columns: [u64; rank] }

// Whether an odd number of the first `count` patches have this bit.
pub spec fn Damage.flips<rank>(self, row: Int, column: Int, count: Int) -> Bool {
  if count <= 0 or count > rank { return false }
  is_in_last = has_bit(@rows[count - 1], row) and has_bit(@columns[count - 1], column)
  @flips(row, column, count - 1) != is_in_last
}

pub inline fn Damage.flip<rank>(self, edit grid: [u64]) {
  require grid.size <= 64
  claim every r in 0..grid.size {
    every c in 0..64 {
      has_bit(grid[r], c) == (has_bit((old grid)[r], c) != @flips(r, c, rank))
    }
  }

  for block in 0..grid.size / 8 {
    invariant every r in 0..grid.size {
      every c in 0..64 {
        has_bit(grid[r], c) == (has_bit((old grid)[r], c) != (r < 8 * block and @flips(r, c, rank)))
      }
    }

    words.set_block(edit grid, block, @flipped_block(words.block(grid, block), block))
  }

  for row in grid.size / 8 * 8..grid.size { grid[row] = @flipped_row(grid[row], row) }
}

inline fn Damage.flipped_block<rank>(self, before: Lanes, block: Size) -> Lanes {
  require block < 8
  claim every k in 0..8 {
    every c in 0..64 {
      has_bit(result[k], c) == (has_bit(before[k], c) != @flips(8 * block + k, c, rank))
    }
  }

  var lanes = before
  for patch in 0..rank {
    invariant every k in 0..8 {
      every c in 0..64 {
        has_bit(lanes[k], c) == (has_bit(before[k], c) != @flips(8 * block + k, c, patch))
      }
    }

    lanes = flipped_lanes(lanes, u8.wrap(@rows[patch] >> (8 * block)), @columns[patch])
  }

  lanes
}

inline fn flipped_lanes(lanes: Lanes, chosen: u8, bits: u64) -> Lanes {
  claim every k in 0..8 {
    result[k] == if has_bit(chosen, k) { lanes[k] ^ bits } else { lanes[k] }
  }

  lanes_of(k => if (chosen >> k) & 1 == 1 { lanes[k] ^ bits } else { lanes[k] })
}

inline fn Damage.flipped_row<rank>(self, before: u64, row: Size) -> u64 {
  require row < 64
  claim every c in 0..64 {
    has_bit(result, c) == (has_bit(before, c) != @flips(row, c, rank))
  }

  var word = before
  for patch in 0..rank {
    invariant every c in 0..64 {
      has_bit(word, c) == (has_bit(before, c) != @flips(row, c, patch))
    }

    word ^= if (@rows[patch] >> row) & 1 == 1 { @columns[patch] } else { 0 }
  }

  word
}

// Whether each bit that it flips in the first `height` rows is on one of the wires.
pub spec fn Damage.is_on<rank>(self, wires: Wires, height: Int) -> Bool {
  every r in 0..height {
    every c in 0..64 {
      if @flips(r, c, rank) { has_bit(wires.rows, r) or has_bit(wires.columns, c) }
    }
  }
}

// Whether it takes at least `count` wires to cover those bits.
pub spec fn Damage.needs<rank>(self, count: Int, height: Int) -> Bool {
  every wires: Wires {
    if @is_on(wires, height) { count <= wires.count() }
  }
}

// Whether no cover that's as small as this one has any other row.
pub spec fn Damage.has_most_rows<rank>(self, found: Wires, height: Int) -> Bool {
  every wires: Wires {
    if @is_on(wires, height) and wires.count() <= found.count() { wires.has_only_rows_of(found) }
  }
}

pub spec fn Damage.is_independent<rank>(self) -> Bool {
  are_independent(@rows) and are_independent(@columns)
}

// Returns what `smallest_cover` would for the flipped bits, in a grid of `height` rows.
pub inline fn Damage.wires<rank>(self, height: Size) -> Wires {
  require 1 <= height <= 64
  claim @is_on(result, height) and @needs(result.count(), height)
  claim if @is_independent() and all_fit(@rows, height) { @has_most_rows(result, height) }

  // No cover has fewer wires than the rank. One that has just as many can only use rows that make a
  // patch by themselves, so if there's any, there's one with all of those rows.
  (separate, own) = @separated()
  var found = Wires {}
  for patch in 0..rank {
    invariant every r in 0..64 {
      every c in 0..64 {
        if separate.flips(r, c, patch) { has_bit(found.rows, r) or has_bit(found.columns, c) }
      }
    }

    invariant every p in 0..patch {
      every r in 0..64 {
        if has_bit(separate.rows[p], r) and separate.rows[p].count_ones() == 1 {
          has_bit(found.rows, r)
        }
      }
    }

    is_one_row = separate.rows[patch].count_ones() == 1
    found.rows |= if is_one_row { separate.rows[patch] } else { 0 }
    found.columns |= if is_one_row { 0 } else { separate.columns[patch] }
  }

  if found.count() == rank and separate.needs_a_wire_each(height) {
    prove every wires: Wires {
      if @is_independent()
          and all_fit(@rows, height)
          and @is_on(wires, height)
          and wires.count() <= rank {
        wires.has_only_rows_of(found)
      }
    } by {
      nothing_flips_below(self, height, rank)
      prove separate.is_on(wires, 64)
      prove every r in 0..64 {
        if has_bit(wires.rows, r) { has_bit(found.rows, r) }
      } by {
        tie_has_only_whole_patches(separate, own, wires, r)
      }
    }

    found
  } else {
    @matched_wires(height)
  }
}

// If a patch has a row that's in no other, a cover has either that row or all of the patch's
// columns, so this tries each way of choosing. It's always true of independent patches once they're
// separated, but asking is cheap, and means that a cover is the smallest whatever the algebra gave.
inline fn Damage.needs_a_wire_each<rank>(self, height: Size) -> Bool {
  require 1 <= height <= 64, rank <= 4
  claim if result { @needs(rank, height) }

  if rank == 1 {
    (row, column) = (@rows[0].trailing_zeros(), @columns[0].trailing_zeros())
    prove if row < height and column < 64 { @flips(row, column, rank) }
    return row < height and column < 64
  }

  own_rows = @own_rows(height)
  for block in 0..((1 << rank) + 7) / 8 {
    invariant every choice in 0..8 * block { @chosen(own_rows, u64(choice), rank).count() >= rank }

    if not @are_enough(own_rows, block) { return false }
  }

  prove every wires: Wires {
    if @is_on(wires, height) { rank <= wires.count() }
  } by {
    if @is_on(wires, height) { cover_has_a_choice(self, own_rows, height, wires) }
  }

  true
}

inline fn Damage.own_rows<rank>(self, height: Size) -> [u64; rank] {
  require 1 <= height <= 64
  claim every patch in 0..rank { @owns(patch, result[patch], height) }

  var own_rows = [u64(0); rank]
  for patch in 0..rank { own_rows[patch] = @own_row(patch, height) }

  own_rows
}

inline fn Damage.own_row<rank>(self, patch: Size, height: Size) -> u64 {
  require patch < rank, 1 <= height <= 64
  claim @owns(patch, result, height)

  var rows = @rows[patch] & words.low_bits(height)
  for other in 0..rank {
    invariant every r in 0..64 {
      if has_bit(rows, r) {
        r < height and has_bit(@rows[patch], r) and every c in 0..64 {
          @flips(r, c, other) == (patch < other and has_bit(@columns[patch], c))
        }
      }
    }

    if other != patch { rows &= ~@rows[other] }
  }

  words.lowest_bit(rows)
}

// Tries a block of eight choices side by side. Each has the columns of the patches that its number
// has a bit for, and the own rows of the rest.
inline fn Damage.are_enough<rank>(self, own_rows: [u64; rank], block: Size) -> Bool {
  require block < 2, rank <= 4
  claim if result {
    every choice in 8 * block..8 * block + 8 {
      @chosen(own_rows, u64(choice), rank).count() >= rank
    }
  }

  var rows = [u64(0); 8], columns = [u64(0); 8]
  for patch in 0..rank {
    invariant every k in 0..8 {
      Wires { rows: rows[k], columns: columns[k] } == @chosen(own_rows, u64(8 * block + k), patch)
    }

    (own_row, patch_columns) = (own_rows[patch], @columns[patch])
    rows = lanes_of(k => rows[k] | if is_chosen(u64(8 * block + k), patch) { 0 } else { own_row })
    columns = lanes_of(
      k => columns[k] | if is_chosen(u64(8 * block + k), patch) { patch_columns } else { 0 }
    )
  }

  words.lanes_where(k => rows[k].count_ones() + columns[k].count_ones() < rank) == 0
}

inline fn is_chosen(choice: u64, patch: Size) -> Bool {
  require patch < 64
  claim result == has_bit(choice, patch)

  (choice >> patch) & 1 == 1
}

simd fn Damage.matched_wires<rank>(self, height: Size) -> Wires {
  require 1 <= height <= 64
  claim @is_on(result, height) and @needs(result.count(), height)
  claim @has_most_rows(result, height)

  var bits = [u64(0); 64]
  @flip(edit bits[..height])
  smallest_cover(bits[..height])
}

// Returns the same damage as patches that each have a row that's in no other, and those rows.
inline fn Damage.separated<rank>(self) -> (Damage<rank>, ProofOnly<List<Int>>) {
  claim result.0.is_like(self)
  claim if @is_independent() {
    result.0.is_independent() and result.1.size == rank and are_own_rows(result.0.rows, result.1)
  }

  var damage = self
  spec var own = List<Int>()
  for patch in 0..rank {
    invariant damage.is_like(self)
      and own.size == patch
      and every p in 0..patch { 0 <= own[p] <= 64 }
    invariant if @is_independent() { damage.is_independent() and are_own_rows(damage.rows, own) }

    own_row = words.lowest_bit(damage.rows[patch])
    spec row = damage.rows[patch].trailing_zeros()
    proof if @is_independent() {
      vectors.independent_is_not_zero(damage.rows, patch)
      words.lowest_bit_comes_off(damage.rows[patch])
    }

    for other in 0..rank {
      invariant if @is_independent() {
        damage.is_independent()
          and are_own_rows(damage.rows, own)
          and has_bit(damage.rows[patch], row)
          and every q in 0..other { q == patch or not has_bit(damage.rows[q], row) }
      }

      if other != patch {
        prove if @is_independent() {
          (damage.rows[other] & own_row != 0) == has_bit(damage.rows[other], row)
        }

        damage.trade(patch, other, damage.rows[other] & own_row != 0)
      }
    }

    spec own = own + [row]
  }

  (damage, proof_only(own))
}

// Adds one patch's rows to another's, and makes up for that in the first one's columns.
inline fn Damage.trade<rank>(edit self, patch: Size, other: Size, is_wanted: Bool) {
  require patch < rank, other < rank, patch != other
  claim @is_like(old self) by {
    if is_wanted { trade_flips_alike(old self, self, patch, other, rank) }
  }

  claim if (old self).is_independent() { @is_independent() } by {
    adding_keeps_independence(old @rows, other, patch, @rows)
    adding_keeps_independence(old @columns, patch, other, @columns)
  }

  claim every q in 0..rank {
    every r in 0..64 {
      has_bit(@rows[q], r)
        == (has_bit((old @rows)[q], r)
          != (q == other and is_wanted and has_bit((old @rows)[patch], r)))
    }
  }

  @rows[other] ^= if is_wanted { @rows[patch] } else { 0 }
  @columns[patch] ^= if is_wanted { @columns[other] } else { 0 }
}
