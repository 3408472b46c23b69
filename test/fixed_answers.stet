// Checks that every shape, at every strength, stores the same grids and gives the same answers as
// it always has. The scripts beside this one run it again on each version of the vector code.
//
// The digests also fix every number that's drawn, so this uses nothing from helpers/.
import crosswire { Accept, Code, Wires }
import random { Rng }

// These are from the first version of the codec, which had one method and no shortcuts. The stored
// format may never change, so nor may the first of them.
const fixed = Digests { grids: 0xd023_6651_0d96_6582, answers: 0xbb41_642b_e8a3_2b58 }

// The answers are from the first version of `decode_known`, and the wires from the first that
// blamed known ones.
const fixed_known = KnownDigests { answers: 0xbac8_21ef_0e75_9620, wires: 0x7ade_7796_8563_452b }

data Digests { grids: u64 = 0, answers: u64 = 0 }

// The wires that get the blame are kept apart from the rest of each answer.
data KnownDigests { answers: u64 = 0, wires: u64 = 0 }

type Change = stored_grids(u64) | answers(u64) | known_answers(u64) | blamed_wires(u64)

fn mix(edit digest: u64, words: [u64]) {
  for word in words {
    digest = ((digest ^ word) *% 0x9e37_79b9_7f4a_7c15).rotate_left(29) +% 1
  }
}

// Flips the bits where some rows cross some columns, which is usually on just one wire.
fn spoil(code: Code, edit grid: [u64], edit rng: Rng) {
  var rows = rng.next(), columns = rng.next()
  match rng.below(5) {
    0 | 1 => rows = u64(1) << rng.below(code.rows)
    2 | 3 => columns = u64(1) << rng.below(code.columns)
    else => {}
  }

  for row in 0..code.rows {
    if (rows >> row) & 1 == 1 { grid[row] ^= columns }
  }
}

fn Digests.add(edit self, code: Code, edit rng: Rng) {
  var data = List.filled_by(code.data_rows, _ => rng.next() >> (64 - code.data_columns))
  var stored = List.filled(code.rows, u64.max_value())
  code.encode(data, edit stored)
  mix(edit @grids, stored)

  // Stronger codes are slow to decode, and all use the same method.
  if code.strength > 6 and rng.below(16) > 0 { return }
  for count in [1, 2, code.strength - 1, code.strength, code.strength + 1] {
    var grid = copy stored
    for _ in 0..count { spoil(code, edit grid, edit rng) }
    wires = code.decode(edit grid, edit data, Accept.all[rng.below(2)]) catch _ { continue }
    mix(edit @answers, [u64(count), wires.rows, wires.columns])
    mix(edit @answers, grid)
    mix(edit @answers, data)
  }
}

fn KnownDigests.add(edit self, code: Code, edit rng: Rng) {
  if code.strength > 6 and rng.below(16) > 0 { return }
  var known = Wires {}
  for _ in 0..rng.between(1, 2 * code.strength) {
    known = if rng.chance(0.5) {
      known.with_row(rng.below(code.rows))
    } else {
      known.with_column(rng.below(code.columns))
    }
  }

  var grid = List.filled_by(
    code.rows,
    row => rng.next() & if known.has_row(row) { u64.max_value() } else { known.columns },
  )
  for _ in 0..rng.between(0, (2 * code.strength - known.count()) / 2 + 1) {
    spoil(code, edit grid, edit rng)
  }

  var data = List.filled(code.data_rows, u64(0))
  repair = code.decode_known(edit grid, edit data, known, Accept.all[rng.below(2)]) catch _ {
    return
  }

  mix(edit @wires, [repair.wires.rows, repair.wires.columns])
  mix(edit @answers, [repair.new_wires.rows, repair.new_wires.columns])
  mix(edit @answers, grid)
  mix(edit @answers, data)
}

fn main() {
  var found = Digests {}, rng = random.new(1)
  var known = KnownDigests {}, known_rng = random.new(2)
  for rows in 3..=64 {
    for columns in 3..=64 {
      for strength in 1..=(min(rows, columns) - 1) / 2 {
        code = Code.new(rows, columns, strength)
        found.add(code, edit rng)
        known.add(code, edit known_rng)
      }
    }
  }

  if found.grids != fixed.grids { fail Change.stored_grids(found.grids) }
  if found.answers != fixed.answers { fail Change.answers(found.answers) }
  if known.answers != fixed_known.answers { fail Change.known_answers(known.answers) }
  if known.wires != fixed_known.wires { fail Change.blamed_wires(known.wires) }
}
