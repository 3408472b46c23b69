// Compares `encode` and `decode` with a codec that has no shortcuts. Whatever the shape, it uses
// the general code, turns a tall grid a bit at a time, and finds the wires by a matching.

import random { Rng }
import ./algebra/gabidulin { Gabidulin }
import ./crosswire { Accept, Code, TooDamaged, Wires }
import ./grid/wires { smallest_cover }
import ./helpers/draws { AnySide, any_code, any_data, encoded }
import ./helpers/faults { worn }
import ./helpers/plain

type Reference { rows: Size, columns: Size, inner: Gabidulin }

fn Reference.new(rows: Size, columns: Size, strength: Int) -> Reference {
  Reference {
    rows,
    columns,
    inner: Gabidulin.new(max(rows, columns), min(rows, columns), strength),
  }
}

fn Reference.encode(self, data: [u64]) -> List<u64> {
  var word = @to_word(data)
  word.grow_to(@inner.length, 0)
  data_count = @inner.length - 2 * @inner.strength
  @inner.write_checks(word[..data_count], edit word[data_count..])
  @to_grid(word)
}

// Returns the valid grid that's within the strength in rank, and the wires on which it differs.
fn Reference.repair(self, grid: [u64]) -> (List<u64>, Wires)? {
  var error = List.filled(@inner.length, u64(0))
  if @inner.diagnose(@to_word(grid), edit error) is :hopeless { return none }
  wrong_bits = @to_grid(error)
  (plain.xor(grid, wrong_bits), smallest_cover(wrong_bits))
}

fn Reference.to_word(self, grid: [u64]) -> List<u64> {
  if @rows > @columns { plain.transposed(grid, @columns) } else { copy grid }
}

fn Reference.to_grid(self, word: [u64]) -> List<u64> {
  if @rows > @columns { plain.transposed(word, @rows) } else { copy word }
}

// Flips the bits where some rows cross some columns, which adds at most 1 to the damage's rank.
fn flip_crossings(code: Code, edit grid: [u64], edit rng: Rng) {
  (rows, columns) = (any_lines(code.rows, edit rng), any_lines(code.columns, edit rng))
  for row in 0..code.rows {
    if plain.bit(rows, row) { grid[row] ^= columns }
  }
}

fn any_lines(count: Int, edit rng: Rng) -> u64 {
  if rng.chance(0.5) { return plain.low_bits(rng.next(), count) }
  (u64(1) << rng.below(count)) | (u64(1) << rng.below(count))
}

fn check_same_decode(code: Code, reference: Reference, received: [u64]) {
  repair = reference.repair(received)
  for accept in Accept.all {
    var grid = copy received, data = List.filled(code.data_rows, u64(7))
    if repair is some((repaired, broken))
        and (accept is :low_rank or broken.count() <= code.strength) {
      expect code.decode(edit grid, edit data, accept) == broken
      expect grid == repaired
      expect data == repaired[..code.data_rows].map(row => plain.low_bits(row, code.data_columns))
    } else {
      expect code.decode(edit grid, edit data, accept) fails TooDamaged {}
      expect grid == received and data.all(word => word == 7)
    }
  }
}

// The damage is from none to too much, on wires and off them, and the unused bits hold noise.
fn check_same_answers(code: Code, trials: Int, edit rng: Rng) {
  reference = Reference.new(code.rows, code.columns, code.strength)
  for _ in 0..trials {
    data = any_data(code, edit rng)
    stored = encoded(code, data)
    expect stored == reference.encode(data)

    var grid = worn(code, stored, rng.between(0, code.strength + 1), edit rng)
    while rng.chance(0.25) { flip_crossings(code, edit grid, edit rng) }
    for edit row in grid {
      row |= rng.next() & ~plain.low_bits(u64.max_value(), code.columns)
    }

    check_same_decode(code, reference, grid)
  }
}

test "the benchmark's shapes get the reference's answers" {
  (rows, columns, strength) = each((8, 8, 1), (16, 16, 2), (16, 32, 3), (64, 16, 2), (64, 64, 4))
  var rng = random.new(6)
  check_same_answers(Code.new(rows, columns, strength), 150, edit rng)
}

// Zeros and ties, which a shortcut can trip on, are only common in a small field.
test "the smallest grids of each strength get the reference's answers" {
  strength = each(1..=5)
  (more_rows, more_columns) = each((0, 0), (1, 0), (0, 1), (1, 1))
  var rng = random.new(7)
  side = 2 * strength + 1
  check_same_answers(Code.new(side + more_rows, side + more_columns, strength), 150, edit rng)
}

test "any shape gets the reference's answers" (rows: AnySide, columns: AnySide, seed: Int) {
  var rng = random.new(seed)
  check_same_answers(any_code(rows, columns, max_strength: 5, edit rng), 8, edit rng)
}
