// The terms and the lemmas that prove a cover smallest from the damage's factors.

part of damage

spec fn Damage.is_like<rank>(self, other: Damage<rank>) -> Bool {
  every r in 0..64 {
    every c in 0..64 { @flips(r, c, rank) == other.flips(r, c, rank) }
  }
}

// The mask has at most one row, whose flipped bits are just the patch's columns.
spec fn Damage.owns<rank>(self, patch: Int, mask: u64, height: Int) -> Bool {
  0 <= patch < rank and every r in 0..64 {
    if has_bit(mask, r) {
      r == mask.trailing_zeros()
        and r < height
        and every c in 0..64 { @flips(r, c, rank) == has_bit(@columns[patch], c) }
    }
  }
}

// The wires that a choice takes from the first `count` patches.
spec fn Damage.chosen<rank>(self, own_rows: [u64; rank], choice: u64, count: Int) -> Wires {
  claim every k in 0..64 {
    if has_bit(result.rows, k) {
      any p in 0..rank { not has_bit(choice, p) and has_bit(own_rows[p], k) }
    }
  }

  claim every k in 0..64 {
    if has_bit(result.columns, k) {
      any p in 0..rank { has_bit(choice, p) and has_bit(@columns[p], k) }
    }
  }

  if count <= 0 or count > rank { return Wires {} }
  before = @chosen(own_rows, choice, count - 1)
  if has_bit(choice, count - 1) {
    Wires { ..before, columns: before.columns | @columns[count - 1] }
  } else {
    Wires { ..before, rows: before.rows | own_rows[count - 1] }
  }
}

// A cover has all the wires of one choice: the columns of the patches whose own rows it lacks.
proof fn cover_has_a_choice<rank>(
  damage: Damage<rank>,
  own_rows: [u64; rank],
  height: Int,
  cover: Wires,
) {
  require rank <= 4, damage.is_on(cover, height)
  require every p in 0..rank { damage.owns(p, own_rows[p], height) }
  require every choice in 0..1 << rank {
    damage.chosen(own_rows, u64(choice), rank).count() >= rank
  }

  claim rank <= cover.count()

  choice = missed_patches(own_rows, cover.rows, rank)
  chosen = damage.chosen(own_rows, choice, rank)
  part_has_fewer_bits(chosen.rows, cover.rows)
  part_has_fewer_bits(chosen.columns, cover.columns)
}

// A mask of the first `count` patches whose own row isn't among `rows`.
spec fn missed_patches(own_rows: [u64], rows: u64, count: Size) -> u64 {
  require count <= own_rows.size, count <= 4
  claim result < u64(1) << count
  claim every p in 0..count { has_bit(result, p) == (own_rows[p] & ~rows != 0) }

  if count == 0 { return 0 }
  last = if own_rows[count - 1] & ~rows != 0 { u64(1) << (count - 1) } else { 0 }
  missed_patches(own_rows, rows, count - 1) | last
}

proof fn part_has_fewer_bits(part: u64, whole: u64) {
  require every k in 0..64 {
    if has_bit(part, k) { has_bit(whole, k) }
  }

  claim part.count_ones() <= whole.count_ones()
}
