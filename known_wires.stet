// Decodes a grid when the caller knows some of the broken wires.

part of crosswire

// What `decode_known` corrected. Where there's still a choice, each set is the one with the most
// rows.
pub data Repair {
  // A smallest set that covers every corrected bit, with as few wires as can be that are neither
  // known nor new.
  wires: Wires,
  // A smallest set that covers the corrected bits that are on no known wire.
  new_wires: Wires,
}

// Why a set of known wires can't be used with a code, whatever the grid holds.
pub type BadWires = row_outside(Int) | column_outside(Int) | too_many(count: Int, limit: Int)

BadWires is Shown {
  fn text(self) -> Text {
    match self {
      :row_outside(row) => "known row {row} is outside the grid"
      :column_outside(column) => "known column {column} is outside the grid"
      :too_many(count, limit) => "{count} wires are known, and the limit is {limit}"
    }
  }
}

// Like `decode`, but each of the `known` wires costs half as much strength as another, even if its
// bits are right. With k of them, it repairs up to (2 * strength - k) / 2 others, which is also the
// rank that `:low_rank` accepts off the known wires.
//
// With twice the strength known, little or nothing is left to check with, so any other damage is
// likely to give wrong data.
pub fn Code.decode_known(
  self,
  edit grid: [u64],
  edit data: [u64],
  known: Wires,
  accept: Accept = :few_wires,
) -> Repair fails BadWires | TooDamaged {
  require grid.size == @rows, data.size == @data_rows

  // A bad set is refused whatever the grid holds, for the first of these reasons that applies.
  claim (fails BadWires(_)) == not @can_use(known)
  claim if fails BadWires(reason) {
    match reason {
      :row_outside(row) => is_lowest_outside(known.rows, @rows, row)
      :column_outside(column) =>
        fits(known.rows, @rows) and is_lowest_outside(known.columns, @columns, column)
      :too_many(count, limit) =>
        is_inside(known, @rows, @columns) and count == known.count() and limit == 2 * @strength
    }
  }

  // Otherwise it succeeds exactly when a valid grid is within the allowance, and restores that.
  claim every stored: List<u64> {
    if @can_use(known) and @is_within_allowance(known, stored, old grid, accept) {
      succeeds and @is_same(grid, stored)
    }
  }

  claim if succeeds {
    @is_within_allowance(known, grid, old grid, accept) and @stores(data, grid)
  }

  claim if fails { grid == old grid and data == old data }
  claim @has_same_spare_bits(old grid, grid)

  claim if succeeds {
    is_best_blame(known.union(result.new_wires), result.wires, old grid, grid)
  }

  // So no corrected bit goes without a wire, and no wire is blamed without a corrected bit.
  claim if succeeds {
    explains(result.wires, old grid, grid) and each_has_a_change(result.wires, old grid, grid)
  } by {
    best_blame_has_no_idle_wire(known.union(result.new_wires), result.wires, old grid, grid)
  }

  // And only known and new wires are blamed, unless that would take a larger set.
  claim if succeeds {
    spares_other_wires(known.union(result.new_wires), result.wires, old grid, grid)
  } by {
    best_blame_spares_other_wires(known.union(result.new_wires), result.wires, old grid, grid)
  }

  claim if succeeds { is_best_addition(known, result.new_wires, old grid, grid) }
  claim if succeeds {
    result.new_wires.rows & known.rows == 0 and result.new_wires.columns & known.columns == 0
  } by {
    best_addition_is_new(known, result.new_wires, old grid, grid)
  }

  claim if succeeds and accept is :few_wires { result.new_wires.count() <= @allowance(known) }
  claim if succeeds {
    every row in 0..@data_rows {
      every column in 0..64 {
        has_bit(data[row], column) == (column < @data_columns and has_bit(grid[row], column))
      }
    }
  }

  claim never allocates
  claim never panics
  claim terminates

  @check_known(known)
  if known == Wires {} { return @decode_unaided(edit grid, edit data, accept) }

  repair = @repair_known(edit grid, known, accept)
  @load_data(grid, edit data)
  repair
}

pub spec fn Code.can_use(self, known: Wires) -> Bool {
  is_inside(known, @rows, @columns) and known.count() <= 2 * @strength
}

// Whether this is the mask's lowest bit from `side` up.
pub spec fn is_lowest_outside(mask: u64, side: Int, wire: Int) -> Bool {
  wire >= side and has_bit(mask, wire) and every lower in side..wire { not has_bit(mask, lower) }
}

// How many other wires may be broken, when these are known.
pub spec fn Code.allowance(self, known: Wires) -> Int { (2 * @strength - known.count()) / 2 }

// Whether `stored` is valid, and `grid` is that with any damage on the known wires, and other
// damage of a kind that `accept` allows.
pub spec fn Code.is_within_allowance(
  self,
  known: Wires,
  stored: [u64],
  grid: [u64],
  accept: Accept,
) -> Bool {
  opaque

  @is_valid(stored)
    and ((any others: Wires {
      others.count() <= @allowance(known) and @differs_only_on(known.union(others), stored, grid)
    }) or (accept is :low_rank and @is_near_off(known, stored, grid)))
}

// Whether their difference, with the known wires struck out, has a rank within the allowance.
pub spec fn Code.is_near_off(self, known: Wires, stored: [u64], grid: [u64]) -> Bool {
  has_rank_off(known, @difference(stored, grid), @columns, @allowance(known))
}

pub spec fn Code.difference(self, a: [u64], b: [u64]) -> [u64] {
  opaque

  claim result.size == a.size and all_fit(result, @columns)
  claim every row in 0..a.size { result[row] == first_bits(a[row] ^ nth(b, row), @columns) }

  range_list(0, a.size).map(row => first_bits(nth(a, row) ^ nth(b, row), @columns))
}

// Whether the known wires and the added ones cover the bits that differ, no fewer added ones would,
// and no set that's as small has another row.
pub spec fn is_best_addition(known: Wires, added: Wires, before: [u64], after: [u64]) -> Bool {
  opaque

  explains(known.union(added), before, after) and every other: Wires {
    if explains(known.union(other), before, after) {
      added.count() < other.count()
        or (added.count() == other.count() and other.has_only_rows_of(added))
    }
  }
}

// Whether the blamed wires cover the bits that differ, and no fewer would. Of the sets that are as
// small, none has fewer wires that aren't suspects, and none with as few has another row.
pub spec fn is_best_blame(suspects: Wires, blamed: Wires, before: [u64], after: [u64]) -> Bool {
  opaque

  explains(blamed, before, after) and every other: Wires {
    if explains(other, before, after) { blamed.is_chosen_over(other, suspects) }
  }
}

// Whether each of the wires has a bit that differs.
pub spec fn each_has_a_change(blamed: Wires, before: [u64], after: [u64]) -> Bool {
  opaque

  (every row in 0..64 {
    if has_bit(blamed.rows, row) { row < before.size and nth(before, row) != nth(after, row) }
  })
    and every column in 0..64 {
      if has_bit(blamed.columns, column) {
        any row in 0..before.size {
          has_bit(before[row], column) != has_bit(nth(after, row), column)
        }
      }
    }
}

// Whether just suspects are blamed, if a set of them that's no larger covers the bits that differ.
pub spec fn spares_other_wires(
  suspects: Wires,
  blamed: Wires,
  before: [u64],
  after: [u64],
) -> Bool {
  opaque

  every other: Wires {
    if explains(other, before, after)
        and other.count() <= blamed.count()
        and suspects.union(other) == suspects {
      suspects.union(blamed) == suspects
    }
  }
}

fn Code.check_known(self, known: Wires) fails BadWires {
  if lowest_outside(known.rows, @rows) is some(row) { fail :row_outside(row) }
  if lowest_outside(known.columns, @columns) is some(column) { fail :column_outside(column) }
  if known.count() > 2 * @strength { fail :too_many(known.count(), 2 * @strength) }
}

fn lowest_outside(mask: u64, side: Side) -> Int? {
  claim (result is none) == fits(mask, side)
  claim if result is some(wire) { is_lowest_outside(mask, side, wire) }

  outside = mask & ~low_bits(side)
  proof vectors.first_bits_by_mask(mask, side)
  if outside == 0 { none } else { outside.trailing_zeros() }
}

// With no known wires, `decode` gives the answer sooner.
fn Code.decode_unaided(self, edit grid: [u64], edit data: [u64], accept: Accept) -> Repair
    fails TooDamaged {
  require grid.size == @rows, data.size == @data_rows
  claim if succeeds {
    @is_known_repair(Wires {}, old grid, grid, result, accept) and @stores(data, grid)
  }

  claim if fails {
    grid == old grid and data == old data and @has_no_answer(Wires {}, grid, accept)
  }

  prove every stored: List<u64> {
    @is_within_allowance(Wires {}, stored, grid, accept) == @is_within_reach(stored, grid, accept)
  } by {
    // This lets the claims of `decode` stand for those above.
    no_wires_change_nothing(self, stored, grid, accept)
  }

  broken = @decode(edit grid, edit data, accept)
  proof {
    repair_is_best_addition(old grid, grid, broken)
    repair_is_best_blame(old grid, grid, broken)
    prove @differs_only_on(broken, grid, old grid)
    no_wires_change_nothing(self, grid, old grid, accept)
  }

  Repair { wires: broken, new_wires: broken }
}

fn Code.repair_known(self, edit grid: [u64], known: Wires, accept: Accept) -> Repair
    fails TooDamaged {
  require grid.size == @rows
  proved require @can_use(known)
  claim if succeeds { @is_known_repair(known, old grid, grid, result, accept) }
  claim if fails { grid == old grid and @has_no_answer(known, grid, accept) }
  claim never panics

  var found = [u64(0); max_side]
  diagnosis = @find_bits_knowing(known, grid, edit found[..@rows])
  if diagnosis is :hopeless { fail TooDamaged {} }

  if diagnosis is :sound {
    proof valid_grid_is_the_answer(self, known, grid, accept)
    return Repair { wires: Wires {}, new_wires: Wires {} }
  }

  bits = found[..@rows]
  new_wires = smallest_cover_off(known, bits)
  proof only_bits_settle_it(self, known, grid, bits, new_wires, accept)
  if accept is :few_wires and known.count() + 2 * new_wires.count() > 2 * @strength {
    fail TooDamaged {}
  }

  broken = smallest_cover_favoring(known.union(new_wires), bits)
  proof {
    allowed_bits_are_an_answer(self, known, grid, bits, new_wires, accept)
    best_cover_is_best_addition(known, new_wires, grid, bits)
    favored_cover_is_best_blame(known.union(new_wires), broken, grid, bits)
  }

  for row in 0..@rows { grid[row] ^= bits[row] }

  prove grid == flipped(old grid, bits)
  Repair { wires: broken, new_wires }
}

fn smallest_cover_off(known: Wires, bits: [u64]) -> Wires {
  require bits.size <= max_side
  claim is_best_cover(result, struck_out(known, bits))

  var rest = [u64(0); max_side]
  for row in 0..bits.size {
    rest[row] = if known.has_row(row) { 0 } else { bits[row] & ~known.columns }
  }

  prove rest[..bits.size] == struck_out(known, bits)
  smallest_cover(rest[..bits.size])
}

// If the grid can be corrected, this writes the bits that are wrong in each row.
fn Code.find_bits_knowing(self, known: Wires, grid: [u64], edit bits: [u64]) -> Diagnosis {
  require grid.size == @rows, bits.size == @rows
  proved require @can_use(known)
  claim (result is :sound) == @is_valid(grid)
  claim if result is :correctable { @are_allowed_bits(known, grid, bits) }
  claim every real: List<u64> {
    if @are_allowed_bits(known, grid, real) and result is not :sound {
      result is :correctable and bits == real
    }
  }

  claim never panics

  diagnosis = if @is_tall() {
    @diagnose_columns(known, grid, edit bits)
  } else {
    @diagnose_knowing(known, grid, edit bits)
  }

  proof if diagnosis is :correctable { allowed_bits_are_an_error(self, known, grid, bits) }
  prove every real: List<u64> {
    if @are_allowed_bits(known, grid, real) and diagnosis is not :sound {
      diagnosis is :correctable and bits == real
    }
  } by {
    allowed_bits_are_an_error(self, known, grid, real)
    symbols_set_the_bits(self, bits, real)
  }

  diagnosis
}

fn Code.diagnose_columns(self, known: Wires, grid: [u64], edit bits: [u64]) -> Diagnosis {
  require grid.size == @rows, bits.size == @rows
  proved require @is_tall() and @can_use(known)
  claim @is_diagnosis(turned_wires(known), @symbols(grid), result, @symbols(bits))
  claim if result is :correctable { all_fit(bits, @columns) }

  var symbols = [u64(0); max_side], error = [u64(0); max_side]
  @read_columns(grid, edit symbols[..@columns])
  diagnosis = @diagnose_knowing(turned_wires(known), symbols[..@columns], edit error[..@columns])
  if diagnosis is :correctable {
    transpose(error[..@columns], edit bits)
    proof symbols_turn_back(self, error[..@columns], bits)
  }

  diagnosis
}

fn turned_wires(known: Wires) -> Wires { Wires { rows: known.columns, columns: known.rows } }

// Looks for the one error that leaves a codeword when it's taken from `word`, and whose rank off
// the known wires is within the allowance. `error` holds it if the result is :correctable.
fn Code.diagnose_knowing(self, known: Wires, word: [u64], edit error: [u64]) -> Diagnosis {
  spec m = @shape().degree
  require error.size == word.size <= max_side
  proved require word.size == @shape().length
    and is_inside(known, word.size, m)
    and known.count() <= 2 * @strength
  claim @is_diagnosis(known, word, result, error)
  claim never panics

  var syndrome = [u64(0); max_side]
  count = 2 * @strength
  if @inner.is_sound(word, edit syndrome[..count]) { return :sound }

  if not known_solver.find_off_columns(@inner.field(), known, syndrome[..count], edit error) {
    return :hopeless
  }

  if known.columns != 0 { @add_known_columns(known, word, edit error) }
  prove every real: List<u64> {
    if @is_allowed_error(known, word, real) { error == real }
  } by {
    no_wires_strike_nothing(real)
  }

  if @inner.is_sound_without(error, word, edit syndrome[..count]) {
    :correctable
  } else {
    :hopeless
  }
}

// Completes an error, given its part that's off the known columns.
fn Code.add_known_columns(self, known: Wires, word: [u64], edit error: [u64]) {
  spec m = @shape().degree
  require error.size == word.size <= max_side
  proved require word.size == @shape().length
    and known.columns != 0
    and fits(known.columns, m)
    and known.count() <= 2 * @strength
  proved require all_fit(error, m) and has_rank_off(known, error, m, @allowance(known))
  claim all_fit(error, m) and has_rank_off(known, error, m, @allowance(known))
  claim every real: List<u64> {
    if @is_allowed_error(known, word, real)
        and old error == struck_out(Wires { columns: known.columns }, real) {
      error == real
    }
  }

  var syndrome = [u64(0); max_side], added = [u64(0); max_side]
  count = 2 * @strength
  _ = @inner.is_sound_without(error, word, edit syndrome[..count])
  known_solver.find_on_columns(
    @inner.field(),
    known.columns,
    syndrome[..count],
    edit added[..word.size],
  )
  for i in 0..word.size { error[i] ^= added[i] }

  proof known_columns_add_no_rank(known, old error, added[..word.size], error, m, @allowance(known))
  prove every real: List<u64> {
    if @is_allowed_error(known, word, real)
        and old error == struck_out(Wires { columns: known.columns }, real) {
      error == real
    }
  } by {
    prove added[..word.size]
      == part_on_columns(@shape(), known.columns, word, real, old error, syndrome[..count])
  }
}

// Writes a word's syndrome, and returns whether that's 0.
fn Inner.is_sound(self, word: [u64], edit syndrome: [u64]) -> Bool {
  proved require word.size == @shape().length and syndrome.size == 2 * @shape().strength
  claim is_syndrome(@shape().degree, word, syndrome) and result == @shape().has_codeword(word)

  match self {
    :small(code) => code.write_syndrome(word, edit syndrome)
    :light(code) => code.write_syndrome(word, edit syndrome)
    :general(code) => code.write_syndrome(word, edit syndrome)
  }

  syndrome.all(item => item == 0)
}

// The same, for the word with an error taken from it.
fn Inner.is_sound_without(self, error: [u64], word: [u64], edit syndrome: [u64]) -> Bool {
  spec m = @shape().degree
  require error.size == word.size <= max_side
  proved require word.size == @shape().length and syndrome.size == 2 * @shape().strength
  claim all_fit(syndrome, m) and is_syndrome_without(m, error, word, syndrome)
  claim result == have_same_syndrome(@shape(), word, error)

  var corrected = [u64(0); max_side]
  for i in 0..word.size { corrected[i] = word[i] ^ error[i] }

  spec sum = corrected[..word.size]
  prove every j in 0..syndrome.size {
    check_sum(m, sum, j) == check_sum(m, word, j) ^ check_sum(m, error, j)
      and (check_sum(m, sum, j) == 0) == (check_sum(m, word, j) == check_sum(m, error, j))
  } by {
    syndromes.check_sums_add(m, word, error, sum, j)
  }

  @is_sound(corrected[..word.size], edit syndrome)
}

fn Inner.field(self) -> read Field {
  claim result.degree == @shape().degree

  match self {
    :small(code) => code.field
    :light(code) => code.field
    :general(code) => code.field
  }
}
