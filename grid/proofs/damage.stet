// The terms and the lemmas that prove a cover smallest from the damage's factors.

part of damage

spec fn Damage.is_like<rank>(self, other: Damage<rank>) -> Bool {
  every r in 0..64 {
    every c in 0..64 { @flips(r, c, rank) == other.flips(r, c, rank) }
  }
}

// The mask has at most one row, whose flipped bits are just the patch's columns.
spec fn Damage.owns<rank>(self, patch: Int, mask: u64, height: Int) -> Bool {
  0 <= patch < rank and every r in 0..64 {
    if has_bit(mask, r) {
      r == mask.trailing_zeros()
        and r < height
        and every c in 0..64 { @flips(r, c, rank) == has_bit(@columns[patch], c) }
    }
  }
}

// The wires that a choice takes from the first `count` patches.
spec fn Damage.chosen<rank>(self, own_rows: [u64; rank], choice: u64, count: Int) -> Wires {
  claim every k in 0..64 {
    if has_bit(result.rows, k) {
      any p in 0..rank { not has_bit(choice, p) and has_bit(own_rows[p], k) }
    }
  }

  claim every k in 0..64 {
    if has_bit(result.columns, k) {
      any p in 0..rank { has_bit(choice, p) and has_bit(@columns[p], k) }
    }
  }

  if count <= 0 or count > rank { return Wires {} }
  before = @chosen(own_rows, choice, count - 1)
  if has_bit(choice, count - 1) {
    Wires { ..before, columns: before.columns | @columns[count - 1] }
  } else {
    Wires { ..before, rows: before.rows | own_rows[count - 1] }
  }
}

// A cover has all the wires of one choice: the columns of the patches whose own rows it lacks.
proof fn cover_has_a_choice<rank>(
  damage: Damage<rank>,
  own_rows: [u64; rank],
  height: Int,
  cover: Wires,
) {
  require rank <= 4, damage.is_on(cover, height)
  require every p in 0..rank { damage.owns(p, own_rows[p], height) }
  require every choice in 0..1 << rank {
    damage.chosen(own_rows, u64(choice), rank).count() >= rank
  }

  claim rank <= cover.count()

  choice = missed_patches(own_rows, cover.rows, rank)
  chosen = damage.chosen(own_rows, choice, rank)
  part_has_fewer_bits(chosen.rows, cover.rows)
  part_has_fewer_bits(chosen.columns, cover.columns)
}

// A mask of the first `count` patches whose own row isn't among `rows`.
spec fn missed_patches(own_rows: [u64], rows: u64, count: Size) -> u64 {
  require count <= own_rows.size, count <= 4
  claim result < u64(1) << count
  claim every p in 0..count { has_bit(result, p) == (own_rows[p] & ~rows != 0) }

  if count == 0 { return 0 }
  last = if own_rows[count - 1] & ~rows != 0 { u64(1) << (count - 1) } else { 0 }
  missed_patches(own_rows, rows, count - 1) | last
}

proof fn part_has_fewer_bits(part: u64, whole: u64) {
  require every k in 0..64 {
    if has_bit(part, k) { has_bit(whole, k) }
  }

  claim part.count_ones() <= whole.count_ones()
}

pub proof fn flips_are_symbols<rank>(damage: Damage<rank>, row: Int, column: Int, count: Int) {
  require count <= rank
  claim damage.flips(row, column, count)
    == has_bit(symbol_of(damage.rows, damage.columns, row, count), column)

  if count > 0 {
    flips_are_symbols(damage, row, column, count - 1)
    vectors.bit_of_sum(
      symbol_of(damage.rows, damage.columns, row, count - 1),
      damage.columns[count - 1],
      column,
    )
  }
}

// Whether each of the first patches has the row that's listed for it, and no other patch has.
spec fn are_own_rows(rows: [u64], own: [Int]) -> Bool {
  every p in 0..own.size {
    every q in 0..rows.size { has_bit(rows[q], own[p]) == (p == q) }
  }
}

// A mask of patches, among the first `count`, whose listed row isn't one of `rows`.
spec fn uncovered(listed: [Int], rows: u64, count: Int) -> u64 {
  opaque

  require 0 <= count <= listed.size <= 64
  require every p in 0..listed.size {
    0 <= listed[p] < 64 and every q in 0..p { listed[q] != listed[p] }
  }

  claim result.count_ones() + rows.count_ones() >= count
  claim every p in 0..64 {
    if has_bit(result, p) { p < count and not has_bit(rows, listed[p]) }
  }

  decreases count

  if count == 0 { return 0 }
  before = uncovered(listed, without_bit(rows, listed[count - 1]), count - 1)
  if has_bit(rows, listed[count - 1]) { before } else { with_bit(before, count - 1) }
}

// Independent rows of a grid take a wire each.
proof fn independent_rows_need_wires(bits: [u64], listed: [Int], cover: Wires) {
  require are_independent(bits), bits.size == listed.size <= 64
  require every p in 0..listed.size {
    0 <= listed[p] < 64 and every q in 0..p { listed[q] != listed[p] }
  }

  require every p in 0..bits.size {
    every c in 0..64 {
      if has_bit(bits[p], c) { has_bit(cover.rows, listed[p]) or has_bit(cover.columns, c) }
    }
  }

  claim bits.size <= cover.count()

  among = uncovered(listed, cover.rows, listed.size)
  if bits.size > cover.count() {
    vectors.bits_of_first_bits(among, bits.size)
    vectors.same_bits(first_bits(among, bits.size), among)
    mask = canceling(bits, among, cover.columns)
    sum = pick(bits, mask, bits.size)

    prove every c in 0..64 { not has_bit(sum, c) } by {
      if not has_bit(cover.columns, c) { vectors.pick_lacks_bit(bits, mask, bits.size, c) }
    }

    vectors.has_no_zero_sum(bits, mask)
    vectors.part_fits(mask, among, bits.size)
  }
}

// A cover with no more wires than the rank can only use a row that makes a patch by itself.
// Otherwise the damage would have the same rank without that row.
proof fn tie_has_only_whole_patches<rank>(
  damage: Damage<rank>,
  own: [Int],
  cover: Wires,
  row: Int,
) {
  require rank <= 64,
    own.size == rank,
    are_own_rows(damage.rows, own),
    are_independent(damage.columns)
  require damage.is_on(cover, 64), cover.count() <= rank, has_bit(cover.rows, row)
  claim any p in 0..rank {
    has_bit(damage.rows[p], row) and damage.rows[p].count_ones() == 1
  }

  fewer = Wires { ..cover, rows: without_bit(cover.rows, row) }
  prove every p in 0..rank {
    has_bit(damage.rows[p], own[p]) and every q in 0..p { own[q] != own[p] }
  }

  prove every p in 0..rank {
    every c in 0..64 {
      has_bit(damage.columns[p], c) == damage.flips(own[p], c, rank)
    }
  }

  if own.find(row) is some(patch) {
    if damage.rows[patch].count_ones() != 1 {
      others = without_bit(damage.rows[patch], row)
      second = others.trailing_zeros()
      prove others != 0 and has_bit(others, second)
      summands = column_in(damage.rows, second, rank)
      sum = pick(damage.columns, summands, rank)
      ranks.symbol_is_picked(damage.rows, damage.columns, second, summands, rank)
      prove every c in 0..64 { has_bit(sum, c) == damage.flips(second, c, rank) } by {
        flips_are_symbols(damage, second, c, rank)
      }

      vectors.replacing_keeps_independence(damage.columns, patch, summands)
      independent_rows_need_wires(
        damage.columns.with_item_at(patch, sum),
        own.with_item_at(patch, second),
        fewer,
      )
    }
  } else {
    independent_rows_need_wires(damage.columns, own, fewer)
  }
}

// Each of the two patches changes where the first one's rows cross the other's columns.
proof fn trade_flips_alike<rank>(
  before: Damage<rank>,
  after: Damage<rank>,
  patch: Int,
  other: Int,
  count: Int,
) {
  require 0 <= patch < rank, 0 <= other < rank, patch != other, count <= rank
  require every p in 0..rank {
    after.rows[p] == (if p == other { before.rows[p] ^ before.rows[patch] } else { before.rows[p] })
      and after.columns[p]
        == (if p == patch { before.columns[p] ^ before.columns[other] } else { before.columns[p] })
  }

  claim every r in 0..64 {
    every c in 0..64 {
      (after.flips(r, c, count) != before.flips(r, c, count))
        == ((patch < count) != (other < count)
          and has_bit(before.rows[patch], r)
          and has_bit(before.columns[other], c))
    }
  }

  if count > 0 { trade_flips_alike(before, after, patch, other, count - 1) }
}

proof fn adding_keeps_independence(before: [u64], to: Int, from: Int, after: [u64]) {
  require 0 <= to < before.size, 0 <= from < before.size, to != from
  require after == before or after == before.with_item_at(to, before[to] ^ before[from])
  claim if are_independent(before) { are_independent(after) }

  if are_independent(before) {
    vectors.picks_add(before, unit(to), unit(from), before.size)
    vectors.pick_one(before, to, before.size)
    vectors.pick_one(before, from, before.size)
    vectors.replacing_keeps_independence(before, to, unit(to) ^ unit(from))
  }
}

proof fn nothing_flips_below<rank>(damage: Damage<rank>, height: Int, count: Int) {
  require all_fit(damage.rows, height), count <= rank
  claim every r in height..64 {
    every c in 0..64 { not damage.flips(r, c, count) }
  }

  if count > 0 {
    nothing_flips_below(damage, height, count - 1)
    vectors.bits_of_first_bits(damage.rows[count - 1], height)
  }
}
