import random
import ../helpers/plain

expect smallest_cover([]) == Wires {}
expect smallest_cover([0b010, 0b111, 0b010]) == Wires { rows: 0b010, columns: 0b010 }
expect smallest_cover([0, 0b100]) == Wires { rows: 0b10 }
expect "{Wires { rows: 0b101, columns: 1 << 63 }}" == "row 0, row 2, column 63"
expect "{Wires {}}" == "no wires"

test "wires are added by number and sets are joined, and none counts twice" {
  first = Wires {}.with_row(0).with_column(63).with_row(0)
  second = Wires {}.with_row(63).with_column(0).with_column(63)
  expect "{first}" == "row 0, column 63"
  expect "{first.union(second)}" == "row 0, row 63, column 0, column 63"
  expect first.union(Wires {}) == first
}

fn check_cover(bits: [u64]) {
  wires = smallest_cover(bits)
  expect plain.covers(wires.rows, wires.columns, bits)
  expect (wires.count(), wires.rows.count_ones()) == plain.smallest_cover(bits)
}

test "every grid of 4 by 4 gets a smallest cover" {
  for number in 0..1 << 16 {
    check_cover(List.filled_by(4, row => u64(number >> (4 * row)) & 15))
  }
}

// Sparse grids need the longest paths.
test "sparse grids get a smallest cover" (seed: Int) {
  var rng = random.new(seed)
  first = rng.below(64)
  check_cover(List.filled_by(9, _ => (rng.next() & rng.next() & 0x1ff).rotate_left(first)))
}

test "a path may pass through every row" {
  // Each row takes its lower column, until the last row needs the first one's.
  var bits = List.filled_by(63, row => u64(3) << row)
  bits.push(1)
  expect smallest_cover(bits) == Wires { rows: u64.max_value() }
}

test "the largest grid with every bit set" {
  expect smallest_cover([u64.max_value(); 64]) == Wires { rows: u64.max_value() }
  expect smallest_cover([u64.max_value() >> 1; 64]) == Wires { columns: u64.max_value() >> 1 }
}

fn check_favored_cover(favored: Wires, bits: [u64]) {
  wires = smallest_cover_favoring(favored, bits)
  expect (wires.rows, wires.columns) == plain.favored_cover(favored.rows, favored.columns, bits)
}

test "every grid of 3 by 3 gets the best cover, whichever wires are favored" {
  for number in 0..1 << 9 {
    bits = List.filled_by(3, row => u64(number >> (3 * row)) & 7)
    for set in 0..64 {
      check_favored_cover(Wires { rows: u64(set & 7), columns: u64(set >> 3) }, bits)
    }
  }
}

// With a bit on most of a diagonal and few others, there are many smallest covers to choose from.
test "grids with many ties get the best cover" (seed: Int) {
  var rng = random.new(seed)
  for _ in 0..10 {
    first = rng.below(64)
    bits = List.filled_by(8, row => {
      stray = rng.next() & rng.next() & rng.next() & 0xff
      (stray | (u64(Int(rng.chance(0.9))) << row)).rotate_left(first)
    })

    check_favored_cover(Wires { rows: rng.next(), columns: rng.next() }, bits)
  }
}

test "a column that isn't favored is worth two such rows, but not one" {
  ring: [u64; 4] = [0b0011, 0b0110, 0b1100, 0b1001]
  expect smallest_cover_favoring(Wires { rows: 0b1100, columns: 0b0111 }, ring)
    == Wires { columns: 0b1111 }
  expect smallest_cover_favoring(Wires { rows: 0b1110, columns: 0b0111 }, ring)
    == Wires { rows: 0b1111 }
}

test "a trade may pass through every row, and fail at the last" {
  all = u64.max_value()
  var bits = List.filled_by(63, row => u64(3) << row)
  favored = Wires { rows: all - 1, columns: all }
  expect smallest_cover_favoring(favored, bits) == Wires { rows: all >> 1 }

  bits.push(1 << 63)
  expect smallest_cover_favoring(favored, bits) == Wires { columns: all }
}
