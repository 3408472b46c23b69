// Compares `decode_known` with a model that tries every valid grid of a small code.

import random { Rng }
import ./crosswire { Accept, Code, Repair, TooDamaged, Wires }
import ./grid/wires { smallest_cover, smallest_cover_favoring }
import ./helpers/draws { AnySide, any_code, any_data, any_error, any_wires, encoded }
import ./helpers/faults { wrong_bits }
import ./helpers/plain

fn all_valid_grids(code: Code) -> List<List<u64>> {
  List.filled_by(1 << (code.data_rows * code.data_columns), number => {
    data = List.filled_by(code.data_rows, row => u64(number) >> (row * code.data_columns))
    encoded(code, data.map(word => plain.low_bits(word, code.data_columns)))
  })
}

fn struck_out(known: Wires, bits: [u64]) -> List<u64> {
  List.filled_by(bits.size, row => if plain.bit(known.rows, row) {
    0
  } else {
    bits[row] & ~known.columns
  })
}

fn is_acceptable(code: Code, known: Wires, accept: Accept, difference: [u64]) -> Bool {
  allowance = (2 * code.strength - known.count()) / 2
  rest = struck_out(known, difference)

  // No cover is smaller than the rank, which is much quicker to find.
  plain.rank(rest) <= allowance
    and (accept is :low_rank or plain.smallest_cover(rest).0 <= allowance)
}

// How many more check bits the grid has than bits on the known wires.
fn checks_left(code: Code, known: Wires) -> Int {
  (code.rows - known.rows.count_ones()) * (code.columns - known.columns.count_ones())
    - code.data_rows * code.data_columns
}

fn check_best_cover(wires: Wires, bits: [u64]) {
  expect plain.covers(wires.rows, wires.columns, bits)
  expect (wires.count(), wires.rows.count_ones()) == plain.smallest_cover(bits)
}

fn check_blame(known: Wires, repair: Repair, corrected: [u64]) {
  (rows, columns) = (repair.wires.rows, repair.wires.columns)
  suspects = known.union(repair.new_wires)
  expect plain.covers(rows, columns, corrected)
  expect repair.wires.count() == plain.smallest_cover(corrected).0
  expect (rows, columns) == plain.favored_cover(suspects.rows, suspects.columns, corrected)
}

// Returns whether the decode succeeded. `spare` has the bits beyond the last column.
fn check_decode(
  code: Code,
  valid: [List<u64>],
  received: [u64],
  spare: [u64],
  known: Wires,
  accept: Accept,
) -> Bool {
  answers = valid.filter(other => is_acceptable(code, known, accept, plain.xor(other, received)))
  expect answers.size <= 1
  if checks_left(code, known) == 0 { expect answers.size == 1 }

  var grid = plain.xor(received, spare), data = List.filled(code.data_rows, u64(7))
  [answer] = answers else {
    expect code.decode_known(edit grid, edit data, known, accept) fails TooDamaged {}
    expect grid == plain.xor(received, spare) and data.all(word => word == 7)
    return false
  }

  repair = code.decode_known(edit grid, edit data, known, accept)
  expect grid == plain.xor(answer, spare)
  expect data == answer[..code.data_rows].map(row => plain.low_bits(row, code.data_columns))
  check_best_cover(repair.new_wires, struck_out(known, plain.xor(answer, received)))
  check_blame(known, repair, plain.xor(answer, received))
  true
}

// Noise on the known wires, and from no other damage to too much, on wires or of low rank.
fn any_damage(code: Code, known: Wires, edit rng: Rng) -> List<u64> {
  count = rng.between(0, (2 * code.strength - known.count()) / 2 + 2)
  other = if rng.chance(0.5) {
    wires = any_wires(code.rows, code.columns, count, edit rng, :any_share)
    wrong_bits(code.rows, code.columns, wires, :flaky, edit rng)
  } else {
    any_error(code.columns, code.rows, count, edit rng)
  }

  plain.xor(wrong_bits(code.rows, code.columns, known, :flaky, edit rng), other)
}

test "a decode with known wires gets the model's answer" {
  (rows, columns, strength, trials) = each(
    (3, 3, 1, 300),
    (4, 4, 1, 200),
    (3, 7, 1, 200),
    (5, 4, 1, 60),
    (5, 5, 2, 500),
    (6, 5, 2, 300),
    (5, 6, 2, 300),
    (7, 7, 3, 200),
    (8, 7, 3, 100),
    (9, 9, 4, 50),
    (11, 11, 5, 20),
  )
  accept = each(Accept.all)
  code = Code.new(rows, columns, strength)
  valid = all_valid_grids(code)
  var rng = random.new(1), successes = 0
  for _ in 0..trials {
    known = any_wires(rows, columns, rng.between(0, 2 * strength), edit rng, :any_share)
    received = plain.xor(valid[rng.below(valid.size)], any_damage(code, known, edit rng))
    spare = List.filled_by(rows, _ => rng.next() <<% columns)
    successes += Int(check_decode(code, valid, received, spare, known, accept))
  }

  expect 0 < successes < trials
}

// Noise seldom leaves a choice of wires, but a bit or two on each wire often does.
test "a few bits on the known wires are blamed as the model says" {
  (rows, columns, strength) = each((4, 4, 1), (8, 8, 2), (9, 5, 2), (5, 64, 2), (9, 9, 4))
  accept = each(Accept.all)
  code = Code.new(rows, columns, strength)
  var rng = random.new(1), data = List.filled(code.data_rows, u64(0)), changes = 0
  for _ in 0..300 {
    known = any_wires(rows, columns, rng.between(1, 2 * strength), edit rng, :any_share)
    others = any_wires(rows, columns, (2 * strength - known.count()) / 2, edit rng, :any_share)
    broken = known.union(others)
    damage = wrong_bits(rows, columns, broken, :flaky, edit rng).map(word => word & rng.next())

    // A grid of zeros is valid.
    var grid = copy damage
    repair = code.decode_known(edit grid, edit data, known, accept)
    expect grid.all(word => word == 0)
    check_blame(known, repair, damage)
    changes += Int(repair.wires != smallest_cover(damage))
  }

  expect changes > 0
}

// Wires that cross share a bit, and those along the shorter side have fewer, so they leave checks.
test "with twice the strength known, each check bit that's left refuses half of all grids" {
  (rows, columns, known, left) = each(
    (3, 3, Wires { rows: 0b101 }, 0),
    (3, 3, Wires { columns: 0b011 }, 0),
    (3, 3, Wires { rows: 0b010, columns: 0b100 }, 1),
    (3, 4, Wires { rows: 0b011 }, 0),
    (3, 4, Wires { columns: 0b1001 }, 2),
    (4, 3, Wires { columns: 0b110 }, 0),
    (4, 3, Wires { rows: 0b1000, columns: 0b001 }, 2),
  )
  code = Code.new(rows, columns, 1)
  var data = List.filled(code.data_rows, u64(0)), successes = 0
  for number in 0..1 << (rows * columns) {
    var grid = List.filled_by(rows, row => plain.low_bits(u64(number) >> (row * columns), columns))
    _ = code.decode_known(edit grid, edit data, known) catch TooDamaged(_) { continue }
    successes += 1
  }

  expect checks_left(code, known) == left and successes == 1 << (rows * columns - left)
}

// A larger code has too many grids to try, so the stored one stands for them.
test "any shape makes just the repairs that are allowed" (
  rows: AnySide,
  columns: AnySide,
  seed: Int,
  accept: Accept,
) {
  var rng = random.new(seed)
  code = any_code(rows, columns, max_strength: 6, edit rng)
  written = any_data(code, edit rng)
  stored = encoded(code, written)
  for count in 0..=2 * code.strength {
    known = any_wires(rows, columns, count, edit rng, :any_share)
    damage = any_damage(code, known, edit rng)
    spare = List.filled_by(rows, _ => rng.next() <<% (columns - 1) <<% 1)
    received = plain.xor(plain.xor(stored, damage), spare)
    may_restore = is_within_allowance(code, known, accept, damage)

    var grid = copy received, data = List.filled(code.data_rows, u64(7))
    repair = code.decode_known(edit grid, edit data, known, accept) catch TooDamaged(_) {
      expect not may_restore and checks_left(code, known) > 0
      expect grid == received and data.all(word => word == 7)
      continue
    }

    corrected = plain.xor(grid, received)
    expect grid == plain.xor(encoded(code, data), spare) and (data == written) == may_restore
    expect is_within_allowance(code, known, accept, corrected)
    new_wires = smallest_cover(struck_out(known, corrected))
    blamed = smallest_cover_favoring(known.union(new_wires), corrected)
    expect repair == Repair { wires: blamed, new_wires }
    expect blamed.count() == smallest_cover(corrected).count()
  }
}

// The same as `is_acceptable`, with the package's own cover, since the plain one is too slow here.
fn is_within_allowance(code: Code, known: Wires, accept: Accept, difference: [u64]) -> Bool {
  rest = struck_out(known, difference)
  cost = if accept is :low_rank { plain.rank(rest) } else { smallest_cover(rest).count() }
  known.count() + 2 * cost <= 2 * code.strength
}
